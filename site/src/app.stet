import widgets/dialog
import ./views/desk { Desk }
import ./views/masthead { Masthead }

view Page() {
  <div class="console">
    <Masthead/>
    <main>
      <Desk/>
    </main>
    <dialog.ConfirmDialog/>
  </div>
}
