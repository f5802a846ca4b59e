import widgets/dialog
import widgets/toasts
import widgets/tooltips
import ./views/desk { Desk }
import ./views/masthead { Masthead }

view Page() {
  <div class="console">
    <Masthead/>
    <main>
      <Desk/>
    </main>
    <dialog.ConfirmDialog/>
    <toasts.ToastList/>
    <tooltips.Tooltips/>
  </div>
}
