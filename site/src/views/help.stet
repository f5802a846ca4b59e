// How to use the desk: a welcome on the first day, and a fuller guide on request.
import widgets/dialog
import widgets/shortcuts { Command }

pub type Shortcut = approve_all | move_on | help

pub const keys: List<Command<Shortcut>> = [
  Command { id: :approve_all, label: "Approve all", keys: "shift+a" },
  Command { id: :move_on, label: "End the day, or wait for noon", keys: "shift+n" },
  Command { id: :help, label: "Show this guide", keys: "?" },
]

pub view Welcome() {
  <aside class="welcome">
    <p>
      <strong>"You advise 120 farmers through ten weeks of monsoon."</strong>
      " Keep their crops from thirst, without wasting a watering."
    </p>
    <p>
      "The drafts below are only as good as the gauges. Open a village marked "
      <b>"!"</b>
      " before you approve them, and then end the day."
    </p>
  </aside>
}

pub view Guide(on.close) {
  <dialog.Dialog class="guide" aria-label="How it works" on.close={on.close()}>
    <h2 tabindex="-1" autofocus>"How it works"</h2>
    <dl class="topics">
      <dt>"Estimates"</dt>
      <dd>
        "Rain and pumps fill a field's soil, and the crop empties it, fastest while it flowers. Where a gauge is missing or silent, rain is borrowed from the nearest ones, and the figure is hatched and marked ≈. With no gauge in reach, some rain is assumed, and the figure ends with a question mark."
      </dd>
      <dt>"Dry spells"</dt>
      <dd>
        "A village's dry spell is the days since it last had 3 mm or more, up to and including yesterday, or every day since 21 June if it hasn't. It goes by the rain that the desk uses, so it's marked ≈ if any was borrowed, and a day with no gauge in reach ends it with a question mark."
      </dd>
      <dt>"Messages"</dt>
      <dd>
        "Left alone, a farmer waters once a week unless it has just rained. Most follow your advice, and some reply. Advice to irrigate names hours when the village has power. If you change your mind, the second message is marked as a correction."
      </dd>
      <dt>"Gauges"</dt>
      <dd>
        "Some clog and read zero, and some read far too high. But storms are patchy, so an odd gauge may be right. Silence one, and its last week is reworked from its neighbours. The bars at the top of the page are each day's rain, by the trusted gauges."
      </dd>
      <dt>"Workers"</dt>
      <dd>
        "You have two, every morning. Each measures one village's fields, mends its gauge and calls at noon. By then the morning's power is nearly over, so send what's urgent first. If one finds a crop thirsty after you said to wait, the desk drafts a correction."
      </dd>
      <dt>"Questions"</dt>
      <dd>
        "At 06:00 you can ask up to six farmers how their soil is, once each, from a field's card or from the fields in doubt. Those could be thirsty, at the low end of their range, and have no advice to irrigate. The day then stops at noon, when about two in three answer dry, damp or wet. An answer moves the estimate, and the desk may correct its own advice, but never yours. It clears no mark, and a worker's measurement outranks it. A question isn't advice, and can't be withdrawn."
      </dd>
      <dt>"The review"</dt>
      <dd>
        "It counts wasted waterings and days of thirsty crops. Can you beat an adviser who approves everything unread, on both?"
      </dd>
    </dl>
    <shortcuts.Sheet class="wide-only" commands={keys}/>
    <footer><button class="primary" on.click={on.close()}>"Close"</button></footer>
  </dialog.Dialog>
}
