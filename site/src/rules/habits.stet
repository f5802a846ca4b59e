// When farmers water if nobody advises them, which is what a message to wait is for.
import ./district { Field }
import ./power { Hours }

// Each farmer waters on one day of the week, unless the field has had this much lately.
const soaking_mm = 15
pub const memory_days = 3
const usual_hours = 3

// Monday is 0. Nobody picks the day when their feeder is shut down.
pub fn usual_weekday(field: Field) -> Size {
  choice = field.id * 3 % 7
  if power.shift(field.village().feeder, choice) is none { (choice + 6) % 7 } else { choice }
}

// They start as the power comes on. `recent_mm` is what the field had from rain and its pump in the
// last `memory_days`.
pub fn watering(field: Field, day: Size, recent_mm: Int) -> Hours? {
  if day % 7 != usual_weekday(field) or recent_mm >= soaking_mm { return none }
  shift = power.shift(field.village().feeder, day) else panic("a usual weekday has power")
  Hours { from: shift.from, to: shift.from + usual_hours }
}

expect district.all_fields.all(
  field => power.shift(field.village().feeder, usual_weekday(field)) is not none
)
