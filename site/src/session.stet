// The page's state. It's just a seed and the adviser's moves, and all the rest follows from them.
import ./rules/district { Village }
import ./rules/survey { Survey }
import ./world/season { Monsoon, Move, Season }

// This monsoon's first morning has a little of everything.
const first_seed = 254

pub var seed = first_seed
var moves: List<Move> = []

// The village that's open beside the map.
pub var selected: Village? = none

pub live monsoon = Monsoon(@seed)
pub live played = Season(@monsoon, moves: @moves)
pub live log = @played.logbook
pub live today = @log.today()
pub live noon_calls = @log.visits.filter(call => call.day == @today)
pub live surveyed = Survey(@log)
pub live situations = @played.situations(@monsoon, @surveyed)
pub live drafts = @situations.filter_map(situation => situation.draft())

pub fn select(village: Village?) { @selected = village }

pub fn play(made: [Move]) { @moves.extend(made) }
