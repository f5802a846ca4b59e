// The page's state. Just a seed and the adviser's moves are saved. All the rest is replayed from
// them, through the same rules as when they were made.
import json { Json }
import storage
import widgets/toasts
import ./rules/district { Village }
import ./rules/dry_spell
import ./rules/survey { Survey }
import ./world/season { Monsoon, Move, Season }

pub type Seed = Int where 1 <= it <= 9999, "Choose a monsoon from 1 to 9999."

// This monsoon's first morning has a little of everything.
const first_seed = 254

// The same width is in style.css.
const stacked_columns = "(max-width: 60rem)"

pub data Saved { seed: Seed, moves: List<Move> = [] }
Saved is Json

live saved = storage.slot("season", Saved { seed: first_seed })

pub table Screen | label: Str {
  desk           | "Desk"
  fields         | "Fields"
  gauges         | "Gauges"
  sent           | "Sent"
  review         | "Review"
}

pub var screen = Screen.desk

// The village that's open beside the map.
pub var selected: Village? = none

pub live is_unreadable = @saved.is_unreadable
pub live seed = @saved.value.seed
pub live progress = @saved.value
pub live monsoon = Monsoon(@seed)
pub live played = Season(@monsoon, moves: @saved.value.moves)
pub live log = @played.logbook
pub live today = @log.today()
pub live noon_calls = @log.visits_on(@today)
pub live surveyed = Survey(@log)
pub live dry_spells = Village.all.map(village => dry_spell.of_village(@surveyed, village, @today))
pub live situations = @played.situations(@monsoon, @surveyed)
pub live drafts = @situations.filter_map(situation => situation.draft())

pub fn show(wanted: Screen) { @screen = wanted }

pub fn select(village: Village) {
  @selected = village
  @screen = :desk

  // Where the columns stack, the panel is taller than the screen, and the focus alone would show
  // its middle. It may also be open already, and far from the control that asked for it.
  if Window.matches_media(stacked_columns) {
    Window.focus("village")
    Window.scroll_to("village")
  }
}

pub fn close_village() { @selected = none }

pub fn start(chosen: Seed) {
  @saved.set(Saved { seed: chosen })
  close_village()
  show(:desk)
}

// The moves were chosen for what this tab shows, so they're dropped if another tab has changed it.
pub fn play(take made: List<Move>) {
  shown = @progress
  was_played = @saved.change(latest => {
    if latest != shown { return false }
    latest.moves.extend(made)
    true
  })

  if not was_played { say_overtaken() }
}

pub fn say_overtaken() {
  toasts.show("The season has moved on in another tab, so that wasn't done.", kind: :warning)
}
