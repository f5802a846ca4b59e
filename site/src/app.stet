import widgets/dialog
import widgets/tabs
import widgets/toasts
import widgets/tooltips
import ./session { Screen }
import ./views/desk { Desk }
import ./views/masthead { Masthead }
import ./views/report { Report }
import ./views/season_menu { SeasonMenu }
import ./views/tables { FieldTable, GaugeTable, MessageTable }

view Page() {
  <div class="console">
    <Masthead/>
    <main>
      if session.is_unreadable {
        <p class="alert warning">"Your saved season couldn't be read, so this is a new one."</p>
      }
      <div class="toolbar">
        <tabs.Tabs
          id="screens"
          aria-label="Screens"
          items={Screen.all}
          selected={session.screen}
          on.select={session.show(value)}
        >
          view label(screen) { {screen.label} }
        </tabs.Tabs>
        <SeasonMenu/>
      </div>
      <tabs.Panel id="screens">
        match session.screen {
          :desk => <Desk/>
          :fields => <FieldTable/>
          :gauges => <GaugeTable/>
          :sent => <MessageTable/>
          :review => <Report/>
        }
      </tabs.Panel>
    </main>
    <dialog.ConfirmDialog/>
    <toasts.ToastList/>
    <tooltips.Tooltips/>
  </div>
}
