import widgets/dialog
import widgets/toasts
import widgets/tooltips
import ./session
import ./views/desk { Desk }
import ./views/masthead { Masthead }

view Page() {
  <div class="console">
    <Masthead/>
    <main>
      if session.is_unreadable {
        <p class="alert warning">"Your saved season couldn't be read, so this is a new one."</p>
      }
      <Desk/>
    </main>
    <dialog.ConfirmDialog/>
    <toasts.ToastList/>
    <tooltips.Tooltips/>
  </div>
}
