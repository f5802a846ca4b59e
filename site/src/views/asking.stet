// Asking a farmer how their soil is, and what came of it.
import icons { Icon }
import ../rules/calendar { Day }
import ../rules/district { Field }
import ../rules/questions { Question }
import ../rules/wording
import ../session
import ./labels { Farmer }

view AskButton(field: Field, words: Str) {
  <button
    class="small"
    aria-label="{words}: {field.farmer}"
    disabled={not session.log.can_ask(field.id)}
    on.click={session.play([:ask(field.id)])}
  >
    <Icon name={icons.message_circle_question_mark}/>{words}
  </button>
}

pub fn allowance() -> Text {
  if session.log.is_noon() { return "Questions go only at 06:00" }
  "{session.log.questions.left().with_noun("question", "questions")} left today"
}

// What came of a question that was asked on `day`.
fn outcome(question: Question, day: Day) -> Text {
  if question.answer is some(feel) { return "Says {feel.name}" }
  if day == session.today and session.log.awaits_noon() {
    "Answer due at noon"
  } else {
    "No answer"
  }
}

// The part of a field's card that has its latest question, and the button for another.
pub view FieldQuestion(field: Field) {
  live is_asked_today = session.log.questions.to(field.id) is not none

  <div class="asking" tabindex="-1">
    if @is_asked_today {
      <p class="question">
        <Icon name={icons.message_circle_question_mark}/><span>{wording.question(field.id)}</span>
      </p>
    }
    if session.log.latest_question(field.id) is some((day, question)) {
      <small class="answer">
        "Asked on {calendar.short_date(day)} · " <strong>{outcome(question, day)}</strong>
      </small>
    }
    if not @is_asked_today and not session.log.is_noon() and not session.log.is_over() {
      <div class="row">
        <AskButton field={field} words="Ask about the soil"/>
        <small class="muted">{allowance()}</small>
      </div>
    }
  </div>
}

// The last cell of a row on the shortlist.
pub view QuestionCell(field: Field) {
  if session.log.questions.to(field.id) is not none {
    <strong>"Asked"</strong>
  } else if session.log.can_ask(field.id) {
    <AskButton field={field} words="Ask"/>
  } else {
    <span class="muted">"Not asked"</span>
  }
}

pub view TodaysQuestions() {
  <section id="questions">
    <h2>"Today's questions"</h2>
    if session.log.questions.asked.is_empty() {
      <p class="muted">
        if session.log.is_noon() {
          "Nobody was asked."
        } else {
          "Ask a farmer how their soil is, here or from their field's card. Answers come at noon."
        }
      </p>
    }
    <ul>
      for question in session.log.questions.asked {
        <li class.answered={question.answer is not none}>
          <Farmer field={district.all_fields[question.field]}/>
          <span class="outcome">{outcome(question, session.today)}</span>
        </li>
      }
    </ul>
  </section>
}
