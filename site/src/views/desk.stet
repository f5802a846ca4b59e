// The main screen: the map, and beside it the day's messages or the village that's open.
import ../session
import ./briefing { Briefing }
import ./map { DistrictMap }
import ./queue { Queue }
import ./village { VillagePanel }

pub view Desk() {
  <div class="desk">
    <DistrictMap/>
    if session.selected is some(open) { <VillagePanel key={open} village={open}/> }
    if not session.log.is_over() {
      <Queue/>
      <Briefing/>
    } else if session.selected is none {
      <p class="empty">
        "The season is over. Open a village to see what was really in its fields."
      </p>
    }
  </div>
}
