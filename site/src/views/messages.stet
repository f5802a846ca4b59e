// A farmer's messages for today: those that were sent, the draft, and the buttons to send more.
import icons { Icon }
import ../commands
import ../rules/advice { Situation }
import ../rules/calendar
import ../rules/outbox { Advice, Message }
import ../rules/wording
import ../session

pub view Conversation(situation: Situation) {
  live farmer = situation.field.farmer
  live sent =
    session.log.outbox.messages.filter(message => message.draft.field == situation.field.id)

  <div class="conversation" tabindex="-1">
    for i, message in @sent key i { <Bubble message={message} is_sent={true}/> }
    if situation.draft() is some(draft) {
      <Bubble message={situation.preview(draft)} is_sent={false}/>
    }
    if situation.missed_habit_hours() is some(hours) {
      <small class="muted">
        "May have pumped from habit at {calendar.clock(hours.from)}, so a message may be too late."
      </small>
    }
    <div class="row choices">
      if situation.draft() is some(draft) {
        <button
          class="small"
          aria-label="Approve for {@farmer}"
          on.click={session.play([:send(draft)])}
        >
          <Icon name={icons.send}/>"Approve"
        </button>
      } else if situation.standing is some(message) {
        <span class="receipt">
          <Icon name={icons.check_check}/>"Sent at {calendar.clock(message.sent_at)}"
        </span>
      }
      for draft in situation.alternatives() key verb(draft.advice) {
        words = offer(situation, draft.advice)
        <button
          class="small ghost"
          aria-label="{words}: {@farmer}"
          on.click={commands.overrule(draft)}
        >
          {words}
        </button>
      }
      if situation.have_advised_hours_begun() {
        <small class="muted">"Too late to correct: the hours have begun."</small>
      }
    </div>
  </div>
}

view Bubble(message: Message, is_sent: Bool) {
  <p
    class="sms {verb(message.draft.advice)}"
    class.sent={is_sent}
    class.correction={message.is_correction}
  >
    <Icon name={if message.draft.advice is :wait { icons.hourglass } else { icons.droplet }}/>
    <span>{wording.sms(message)}</span>
  </p>
}

table verb(advice: Advice) -> Literal {
  :irrigate(_) => "irrigate"
  :wait        => "wait"
}

fn offer(situation: Situation, advice: Advice) -> Text {
  if situation.standing is not none { return "Correct to {verb(advice)}" }
  if situation.draft() is none { "Say {verb(advice)}" } else { "Say {verb(advice)} instead" }
}
