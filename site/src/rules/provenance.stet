// What the logbook alone says of where a figure came from, which is what the survey is proved
// against. None of it runs. It mustn't share the survey's sums, or one slip would change both.
import ./calendar { Day }
import ./district { Field, Village }
import ./logbook { ClosedDay, Logbook }
import ./moisture { Estimate }
import ./rain { Rain }

// What the village's own gauge read that day, if it reported and is trusted.
pub spec fn own_mm(log: Logbook, village: Village, day: Day) -> Size? {
  if log.is_set_aside(village, day) { none } else { log.reported(village, day) }
}

pub spec fn had_to_borrow(log: Logbook, village: Village, day: Day) -> Bool {
  own_mm(log, village, day) is none and any said in log.past[day].readings {
    rain.is_neighbour(village, said.gauge) and not log.is_set_aside(said.gauge, day)
  }
}

pub spec fn had_to_assume(log: Logbook, village: Village, day: Day) -> Bool {
  own_mm(log, village, day) is none and not had_to_borrow(log, village, day)
}

// Rain is put down to the right source, and is nil only if a trusted gauge in reach said so.
pub spec fn is_fair_rain(fell: Rain, log: Logbook, village: Village, day: Day) -> Bool {
  match fell.source {
    :own_gauge => own_mm(log, village, day) is some(mm) and fell.mm == mm
    :borrowed(_) => had_to_borrow(log, village, day) and any said in log.past[day].readings {
      rain.is_neighbour(village, said.gauge)
        and not log.is_set_aside(said.gauge, day)
        and said.mm <= fell.mm
    }
    :assumed => had_to_assume(log, village, day) and fell.mm > 0
  }
}

// What a worker found in the field that morning.
pub spec fn measurement(log: Logbook, field: Field, day: Day) -> Size? {
  logbook.found_in(field, log.visits_on(day))
}

pub spec fn reported_mm(closed: ClosedDay, field: Field) -> Int {
  if closed.report(field.id) is some(:watered(mm)) { mm } else { 0 }
}

// The morning's water, if the field had only what its own gauge read and its farmer reported.
pub spec fn own_water(log: Logbook, field: Field, day: Day) -> Int {
  require day <= log.past.size

  if day == 0 { return field.planting.soil.first_water() }
  if measurement(log, field, day) is some(water) { return water }
  rained = own_mm(log, field.village(), day - 1) else 0
  pumped = reported_mm(log.past[day - 1], field)
  left = own_water(log, field, day - 1) + rained + pumped - field.planting.daily_use(day - 1)
  max(0, min(left, field.planting.soil.capacity))
}

// A day of borrowed rain calls for the borrowed mark, until the field is measured or would have
// filled without it.
pub spec fn needs_borrowed_mark(log: Logbook, field: Field, day: Day) -> Bool {
  require day <= log.past.size

  if day == 0 or measurement(log, field, day) is not none { return false }
  had_to_borrow(log, field.village(), day - 1)
    or (needs_borrowed_mark(log, field, day - 1)
      and own_water(log, field, day) < field.planting.soil.capacity)
}

// A day of assumed rain calls for the assumed mark, for just as long.
pub spec fn needs_assumed_mark(log: Logbook, field: Field, day: Day) -> Bool {
  require day <= log.past.size

  if day == 0 or measurement(log, field, day) is not none { return false }
  had_to_assume(log, field.village(), day - 1)
    or (needs_assumed_mark(log, field, day - 1)
      and own_water(log, field, day) < field.planting.soil.capacity)
}

pub spec fn is_fair_estimate(estimate: Estimate, log: Logbook, field: Field, day: Day) -> Bool {
  if day > 0 and measurement(log, field, day) is some(water) {
    return estimate == moisture.measured(water)
  }

  (estimate.is_borrowed() or not needs_borrowed_mark(log, field, day))
    and (estimate.is_assumed() or not needs_assumed_mark(log, field, day))
    and estimate.basis.sure_water <= own_water(log, field, day)
}
