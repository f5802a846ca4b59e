// The main screen: the map, and beside it the day's messages or the village that's open.
import ../session
import ./briefing { Briefing }
import ./map { DistrictMap }
import ./queue { Queue }
import ./village { VillagePanel }

pub view Desk() {
  if not session.log.is_over() { <Jumps/> }
  <div class="desk">
    <DistrictMap/>
    if session.selected is some(open) { <VillagePanel key={open} village={open}/> }
    if not session.log.is_over() {
      <Queue/>
      <Briefing/>
    } else if session.selected is none {
      <p class="empty">
        "The season is over. Open a village to see what was really in its fields."
      </p>
    }
  </div>
}

// Where the columns stack, the day's work is a long way under the map.
view Jumps() {
  fn jump(id: Str) {
    // An open village hides the drafts.
    if id == "drafts" { session.close_village() }
    Window.focus(id)
    Window.scroll_to(id)
  }

  <nav class="jumps" aria-label="On the Desk">
    <button on.click={jump("drafts")}>"Drafts"</button>
    <button on.click={jump("gauges-to-check")}>"Gauges to check"</button>
    <button on.click={jump("shortlist")}>"Fields in doubt"</button>
  </nav>
}
