// Every village's rain and every field's water, day by day, as the logbook suggests them.
//
// It's worked out afresh from day 0, so silencing a gauge also mends the estimates that it spoiled.
import ./calendar { Day }
import ./district { Field, FieldId, Village }
import ./habits
import ./logbook { ClosedDay, Logbook, Visit, found_in }
import ./moisture { Estimate, Pumped }
import ./provenance { is_fair_estimate, is_fair_rain }
import ./rain { Rain }

// Each is by day, and then by village or field.
pub type Survey {
  rains: List<List<Rain>>,
  pumps: List<List<Pumped>>,
  mornings: List<List<Estimate>>,
}

pub fn Survey.new(logbook: Logbook) -> Survey {
  claim result.is_up_to_date(logbook)

  first = district.all_fields.map(field => moisture.measured(field.planting.soil.first_water()))
  var survey = Survey { rains: [], pumps: [], mornings: [first] }
  survey.catch_up(logbook)
  survey
}

pub fn Survey.rain(self, village: Village, day: Int) -> read Rain { @rains[day][Int(village)] }

pub fn Survey.pumped(self, field: FieldId, day: Int) -> Pumped { @pumps[day][field] }

pub fn Survey.estimate(self, field: FieldId, day: Int) -> Estimate { @mornings[day][field] }

// On each day that it covers, every village's rain and every field's marks are as the logbook has
// them.
pub spec fn Survey.follows(self, logbook: Logbook) -> Bool {
  @rains.size <= logbook.today()
    and @pumps.size == @rains.size
    and @mornings.size == @rains.size + 1
    and (every day in 0..@rains.size { are_fair_rains(@rains[day], logbook, day) })
    and (every day in 0..@mornings.size { are_fair_estimates(@mornings[day], logbook, day) })
}

pub spec fn Survey.is_up_to_date(self, logbook: Logbook) -> Bool {
  @follows(logbook) and @rains.size == logbook.today()
}

// What that means for the figures that the page asks for, on any day of any season.
pub proof fn figures_follow_the_logbook(
  survey: Survey,
  logbook: Logbook,
  field: FieldId,
  day: Day,
) {
  require survey.is_up_to_date(logbook) and day <= logbook.today()

  spec village = district.village_of(field)
  claim day == logbook.today() or is_fair_rain(survey.rain(village, day), logbook, village, day)
  claim if provenance.needs_borrowed_mark(logbook, district.all_fields[field], day) {
    survey.estimate(field, day).is_borrowed()
  }

  claim if provenance.needs_assumed_mark(logbook, district.all_fields[field], day) {
    survey.estimate(field, day).is_assumed()
  }
}

spec fn are_fair_rains(rains: [Rain], logbook: Logbook, day: Day) -> Bool {
  rains.size == Village.all.size
    and every village: Village { is_fair_rain(rains[Int(village)], logbook, village, day) }
}

spec fn are_fair_pumps(pumps: [Pumped], closed: ClosedDay) -> Bool {
  pumps.size == district.field_count and every id in 0..district.field_count {
    pumps[id].least == provenance.reported_mm(closed, district.all_fields[id])
  }
}

spec fn are_fair_estimates(estimates: [Estimate], logbook: Logbook, day: Day) -> Bool {
  estimates.size == district.field_count and every id in 0..district.field_count {
    is_fair_estimate(estimates[id], logbook, district.all_fields[id], day)
  }
}

// Adds the days that have closed since. Start a new survey if more than that has changed.
pub fn Survey.catch_up(edit self, logbook: Logbook) {
  claim if (old self).follows(logbook) { @is_up_to_date(logbook) }

  for day in @rains.size..logbook.today() { @add_day(logbook, day) }
}

fn Survey.add_day(edit self, logbook: Logbook, day: Day) {
  require day == @rains.size and day < logbook.today()
  claim @rains.size == day + 1
  claim if (old self).follows(logbook) { @follows(logbook) }

  closed = logbook.past[day]
  @rains.push(estimate_rains(logbook, day))
  @pumps.push(district.all_fields.map(field => @guess_pumping(field, closed)))
  @mornings.push(@next_mornings(logbook, day))
}

fn estimate_rains(logbook: Logbook, day: Day) -> List<Rain> {
  require day < logbook.today()
  claim are_fair_rains(result, logbook, day)

  readings = logbook.trusted_readings(day)
  var rains = List<Rain>()
  for done, village in Village.all {
    invariant rains.size == done
    invariant every i in 0..done { is_fair_rain(rains[i], logbook, Village.all[i], day) }

    fell = rain.estimate(village, readings)
    prove is_fair_rain(fell, logbook, village, day)
    rains.push(fell)
  }

  rains
}

fn Survey.next_mornings(self, logbook: Logbook, day: Day) -> List<Estimate> {
  require day < logbook.today()
  spec is_ready = day < min(@mornings.size, min(@rains.size, @pumps.size))
    and are_fair_estimates(@mornings[day], logbook, day)
    and are_fair_rains(@rains[day], logbook, day)
    and are_fair_pumps(@pumps[day], logbook.past[day])
  claim if is_ready { are_fair_estimates(result, logbook, day + 1) }

  // A measurement outranks an answer, and with neither, a field's estimate is as the night left it.
  claim result.size == district.field_count
  claim every id, field in district.all_fields {
    result[id]
      == match (
        provenance.measurement(logbook, field, day + 1),
        logbook.answer(field.id, day + 1),
      ) {
        (some(water), _) => moisture.measured(water)
        (none, some(feel)) => @next_morning(field, logbook, day).felt(field.planting.soil, feel)
        (none, none) => @next_morning(field, logbook, day)
      }
  }

  visits = logbook.visits_on(day + 1)
  var estimates = List<Estimate>()
  for done, field in district.all_fields {
    invariant if is_ready {
      every id in 0..done {
        is_fair_estimate(estimates[id], logbook, district.all_fields[id], day + 1)
      }
    }

    proof district.each_field_is_in_the_village_that_lists_it(done, field.village())
    estimate = match found_in(field, visits) {
      some(water) => moisture.measured(water)
      none => with_answer(@next_morning(field, logbook, day), field, logbook, day + 1)
    }

    estimates.push(estimate)
  }

  estimates
}

pub data RecentMm { least: Int, likeliest: Int }

// What a field had from rain and its pump, in the days that its farmer remembers on `day`.
pub fn Survey.recent_mm(self, field: Field, day: Int) -> RecentMm {
  var least = 0, likeliest = 0
  for earlier in max(0, day - habits.memory_days)..day {
    fell = @rain(field.village(), earlier)
    pumped = @pumped(field.id, earlier)
    least += fell.low + pumped.least
    likeliest += fell.mm + pumped.mm
  }

  RecentMm { least, likeliest }
}

// A farmer who says nothing is taken to have followed the advice, or else to have kept to habit.
fn Survey.guess_pumping(self, field: Field, closed: ClosedDay) -> Pumped {
  claim result.least == provenance.reported_mm(closed, field)

  match closed.report(field.id) {
    some(:watered(mm)) => return Pumped { least: mm, mm, most: mm }
    some(:did_not_water | :soil_is(_)) => return Pumped {}
    none => {}
  }

  sent = closed.outbox
  day = sent.day
  RecentMm { least, likeliest } = @recent_mm(field, day)
  could_be_habit =
    sent.pump_hours(field.id, habits.watering(field, day, 0)) != sent.pump_hours(field.id, none)
  Pumped {
    mm: sent.pump_hours(field.id, habits.watering(field, day, likeliest))?.pumped_mm() else 0,
    most: sent.pump_hours(field.id, habits.watering(field, day, least))?.pumped_mm() else 0,
    // The guess looks back past a measurement or a filling that has cleared the borrowed mark.
    is_borrowed: could_be_habit and @has_borrowed_lately(field.village(), day),
  }
}

fn Survey.has_borrowed_lately(self, village: Village, day: Int) -> Bool {
  @rains[max(0, day - habits.memory_days)..day].any(
    fell => fell[Int(village)].source is :borrowed(_)
  )
}

fn Survey.next_morning(self, field: Field, logbook: Logbook, day: Day) -> Estimate {
  require day < logbook.today()
  spec was = @estimate(field.id, day)
  spec fell = @rain(field.village(), day)
  claim if is_fair_estimate(was, logbook, field, day)
      and is_fair_rain(fell, logbook, field.village(), day)
      and @pumped(field.id, day).least == provenance.reported_mm(logbook.past[day], field)
      and provenance.measurement(logbook, field, day + 1) is none {
    is_fair_estimate(result, logbook, field, day + 1)
  }

  // A field gets its own village's rain, unless its farmer's word overrules the sum.
  claim logbook.past[day].report(field.id) is some(:soil_is(_))
    or result.best == field.planting.water_after(day, was.best, fell.mm + @pumped(field.id, day).mm)

  before = @estimate(field.id, day)
  after = before.after(field.planting, day, @rain(field.village(), day), @pumped(field.id, day))
  some(:soil_is(feel)) = logbook.past[day].report(field.id) else return after
  after.felt(field.planting.soil, feel)
}

// An answer at noon is about the soil at dawn, so it comes after last night's reply.
fn with_answer(estimate: Estimate, field: Field, logbook: Logbook, day: Day) -> Estimate {
  require day <= logbook.today()

  feel = logbook.answer(field.id, day) else return estimate
  estimate.felt(field.planting.soil, feel)
}

// Take two desks whose logbooks differ only in questions that a farmer didn't answer. From the same
// estimates, they reach the same for that field the next morning, marks and all.
pub proof fn an_unanswered_question_changes_no_estimate(
  survey: Survey,
  ours: Logbook,
  theirs: Logbook,
  id: FieldId,
  day: Day,
) {
  require day < ours.today() and day < theirs.today()
  require ours.visits == theirs.visits
  require ours.past[day] == ClosedDay { ..theirs.past[day], questions: ours.past[day].questions }
  require ours.answer(id, day + 1) == theirs.answer(id, day + 1)

  spec field = district.all_fields[id]
  claim survey.guess_pumping(field, ours.past[day]) == survey.guess_pumping(field, theirs.past[day])
  claim if survey.next_morning(field, ours, day) returns _
      and survey.next_morning(field, theirs, day) returns _
      and survey.next_mornings(ours, day) returns asked {
    if survey.next_mornings(theirs, day) returns unasked { asked[id] == unasked[id] }
  }

  district.each_field_is_in_the_village_that_lists_it(id, field.village())
}
