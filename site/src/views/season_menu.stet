// Skipping ahead, and starting again.
import icons { Icon }
import widgets/dialog
import widgets/menus { Menu, MenuItem }
import ../commands
import ../rules/calendar
import ../session { Seed }

pub view SeasonMenu() {
  var is_choosing = false

  <Menu class="ghost">
    view label() { "Season" <Icon name={icons.chevron_down}/> }
    if not session.log.is_over() {
      <MenuItem on.click={commands.skip_to(min(session.today + 7, calendar.review_day))}>
        "Skip a week…"
      </MenuItem>
      <MenuItem on.click={commands.skip_to(calendar.review_day)}>"Skip to the review…"</MenuItem>
    }
    <MenuItem on.click={@is_choosing = true}>"New season…"</MenuItem>
  </Menu>
  if @is_choosing { <NewSeason on.close={@is_choosing = false}/> }
}

pub view NewSeason(on.close) {
  var seed: Seed? = session.seed

  fn start() {
    session.start(@seed else return)
    on.close()
  }

  <dialog.Dialog aria-label="New season" on.close={on.close()}>
    <form on.submit={start()}>
      <h2>"New season"</h2>
      <p>"This replaces the season that you have now."</p>
      <label>
        "Monsoon"
        <input id="seed" inputmode="numeric" value={edit @seed}/>
        <small>
          "From 1 to 9999. The same number brings the same weather, so you can try to do better."
        </small>
      </label>
      <footer>
        <button type="button" class="ghost" on.click={@seed = 1 + Random.below(9999)}>
          "Surprise me"
        </button>
        <button type="button" on.click={on.close()}>"Cancel"</button>
        <button class="primary" disabled={@seed is none}>"Start"</button>
      </footer>
    </form>
  </dialog.Dialog>
}
