// When farmers water if nobody advises them, which is what a message to wait is for.
import ./district { Field }
import ./power

// Each farmer waters on one day of the week, unless the field has had this much lately.
const soaking_mm = 15
pub const memory_days = 3
const usual_mm = 3 * power.pumped_mm_per_hour

// Monday is 0. Nobody picks the day when their feeder is shut down.
pub fn usual_weekday(field: Field) -> Size {
  choice = field.id * 3 % 7
  if power.shift(field.village().feeder, choice) is none { (choice + 6) % 7 } else { choice }
}

// `recent_mm` is what the field had from rain and its pump in the last `memory_days`.
pub fn watering_mm(field: Field, day: Size, recent_mm: Int) -> Size {
  if day % 7 == usual_weekday(field) and recent_mm < soaking_mm { usual_mm } else { 0 }
}

expect district.all_fields.all(
  field => power.shift(field.village().feeder, usual_weekday(field)) is not none
)
