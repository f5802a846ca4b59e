import widgets/dialog
import widgets/shortcuts
import widgets/tabs
import widgets/toasts
import widgets/tooltips
import ./commands
import ./session { Screen }
import ./views/desk { Desk }
import ./views/help { Guide, Shortcut }
import ./views/masthead { Masthead }
import ./views/report { Report }
import ./views/season_menu { SeasonMenu }
import ./views/tables { FieldTable, GaugeTable, MessageTable }

var shows_guide = false

live shows_drafts =
  session.screen == :desk and session.selected is none and not session.log.is_over()

fn run(shortcut: Shortcut) {
  match shortcut {
    // A key never approves drafts that aren't on the screen.
    :approve_all => if @shows_drafts { commands.approve_all() }
    :move_on => if not session.log.is_over() { commands.move_on() }
    :help => @shows_guide = true
  }
}

view Page() {
  var listener = shortcuts.Listener()

  <div
    class="console"
    on.keydown={
      if @listener.press(event, help.keys) is some(pressed) and not event.repeat { run(pressed) }
    }
  >
    <Masthead/>
    <main>
      if session.is_unreadable {
        <p class="alert warning">"Your saved season couldn't be read, so this is a new one."</p>
      }
      <Toolbar/>
      <tabs.Panel id="screens">
        match session.screen {
          :desk => <Desk/>
          :fields => <FieldTable/>
          :gauges => <GaugeTable/>
          :sent => <MessageTable/>
          :review => <Report/>
        }
      </tabs.Panel>
    </main>
    if @shows_guide { <Guide on.close={@shows_guide = false}/> }
    <dialog.ConfirmDialog/>
    <toasts.ToastList/>
    <tooltips.Tooltips/>
  </div>
}

view Toolbar() {
  <div class="toolbar">
    <tabs.Tabs
      id="screens"
      aria-label="Screens"
      items={Screen.all}
      selected={session.screen}
      on.select={session.show(value)}
    >
      view label(screen) { {screen.label} }
    </tabs.Tabs>
    <button class="ghost" on.click={@shows_guide = true}>"How it works"</button>
    <SeasonMenu/>
  </div>
}
