// The rota by which the four feeders share out the power for pumps.
import json { Json }
import ./calendar { Day, Hour }
import ./district { Feeder, Village }

pub const pumped_mm_per_hour = 10

// From the start of one hour up to the start of another.
pub data Hours { from: Hour, to: Hour } where from < to
Hours is Json

pub fn Hours.pumped_mm(self) -> Size { (@to - @from) * pumped_mm_per_hour }

pub fn Hours.label(self) -> Text {
  claim shows_hours(result, @from, @to)

  "{calendar.clock(@from)}–{calendar.clock(@to)}"
}

// Whether a reader would take `text` for those hours. The dash is three bytes.
pub spec fn shows_hours(text: [u8], from: Int, to: Int) -> Bool {
  text.size == 13
    and calendar.shows_hour(text[..5], from)
    and text[5..8] == "–".bytes
    and calendar.shows_hour(text[8..], to)
}

pub table Shift | label: Str  | from: Hour | to: Hour {
  morning       | "Morning"   | 7          | 13
  afternoon     | "Afternoon" | 13         | 19
  night         | "Night"     | 22         | 28
}

pub fn Shift.hours(self) -> Hours { Hours { from: @from, to: @to } }

// Each feeder is shut down for one day a week. Monday is 0.
table shutdown_weekday(feeder: Feeder) -> Int {
  :hill   => 1
  :temple => 3
  :market => 4
  :river  => 6
}

// Every Monday, each feeder moves on to the next shift.
pub fn shift(feeder: Feeder, day: Size) -> Shift? {
  if day % 7 == shutdown_weekday(feeder) { return none }
  Shift.all[(Int(feeder) + day / 7) % Shift.all.size]
}

pub fn is_on(village: Village, day: Size, hour: Int) -> Bool {
  claim result == is_posted(village.feeder, day, hour)

  shift(village.feeder, day) is some(today) and today.from <= hour < today.to
}

// The rota as README.md gives it. It shares nothing with `shift`, so that a slip there shows.
spec fn is_posted(feeder: Feeder, day: Size, hour: Int) -> Bool {
  (starts_by_week, weekday_off) = match feeder {
    :hill => ([7, 13, 22], 1)
    :temple => ([13, 22, 7], 3)
    :market => ([22, 7, 13], 4)
    :river => ([7, 13, 22], 6)
  }

  start = starts_by_week[day / 7 % 3]
  day % 7 != weekday_off and start <= hour < start + 6
}

// What's left of the day's power at `now`.
pub fn hours_left(village: Village, day: Day, now: Hour) -> Hours? {
  claim every hour in now..calendar.dawn + 24 {
    is_on(village, day, hour) == (result is some(left) and left.from <= hour < left.to)
  }

  claim if result is some(left) { left.from >= now }

  today = try shift(village.feeder, day)
  if now >= today.to { return none }
  Hours { from: max(now, today.from), to: today.to }
}
