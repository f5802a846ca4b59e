// Today's drafts, with the driest fields first.
import ../commands
import ../rules/advice { Situation }
import ../rules/calendar
import ../session
import ./help { Welcome }
import ./labels { Chip, VillageLink }
import ./messages { Conversation }

// A row stays where it is once it's sent, so that a second click can't land on another farmer's.
live listed = session.situations
  .filter(situation => situation.draft() is not none or situation.standing is not none)
  .sorted_by(situation => situation.days_left())

fn summary() -> Text {
  waits = session.drafts.count(draft => draft.advice is :wait)
  "{session.drafts.size - waits} to irrigate · {waits} to wait · {session.log.outbox.messages.size} sent"
}

// It's only hidden while a village is open, so that it keeps its place in the list.
pub view Queue() {
  <section
    id="queue"
    class="panel"
    aria-label="Today's messages"
    hidden={session.selected is not none}
  >
    <header id="drafts" tabindex="-1">
      <hgroup>
        <h2>"Today's messages"</h2>
        <p role="status">{summary()}</p>
      </hgroup>
      <button
        class="primary"
        disabled={session.drafts.is_empty()}
        on.click={commands.approve_all()}
      >
        "Approve all"
      </button>
    </header>
    <div class="panel-body" key={session.today}>
      if session.today == calendar.first_advice_day { <Welcome/> }
      if @listed.is_empty() { <p class="empty">"Nobody needs a message today."</p> }
      for situation in @listed key situation.field.id { <Row situation={situation}/> }
    </div>
  </section>
}

view Row(situation: Situation) {
  live planting = situation.field.planting

  <article id="queued-{situation.field.id}">
    <header>
      <div>
        <h3>{situation.field.farmer}</h3>
        <small class="muted">
          <VillageLink village={situation.field.village()}/>
          " · {@planting.crop.label}, {@planting.stage(situation.day).name}"
          if situation.is_habit_still_ahead() { " · usually waters today" }
        </small>
      </div>
      <Chip situation={situation}/>
    </header>
    <Conversation situation={situation}/>
  </article>
}
