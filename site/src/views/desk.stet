// The main screen: the map, and beside it the day's messages or the village that's open.
import ../session
import ./map { DistrictMap }
import ./queue { Queue }
import ./village { VillagePanel }

pub view Desk() {
  <div class="desk">
    <DistrictMap/>
    if session.selected is some(open) { <VillagePanel key={open} village={open}/> }
    if not session.log.is_over() { <Queue/> }
  </div>
}
