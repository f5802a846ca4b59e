import widgets/dialog
import ./session
import ./views/map { DistrictMap }
import ./views/masthead { Masthead }
import ./views/queue { Queue }

view Page() {
  <div class="console">
    <Masthead/>
    <main>
      <div class="desk">
        <DistrictMap/>
        if not session.log.is_over() { <Queue/> }
      </div>
    </main>
    <dialog.ConfirmDialog/>
  </div>
}
