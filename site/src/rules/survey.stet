// Every village's rain and every field's water, day by day, as the logbook suggests them.
//
// It's worked out afresh from day 0, so silencing a gauge also mends the estimates that it spoiled.
import ./district { Field, FieldId, Village }
import ./habits
import ./logbook { ClosedDay, Logbook, Visit }
import ./moisture { Estimate, Pumped }
import ./rain { Rain }

// Each is by day, and then by village or field.
pub type Survey {
  rains: List<List<Rain>>,
  pumps: List<List<Pumped>>,
  mornings: List<List<Estimate>>,
}

pub fn Survey.new(logbook: Logbook) -> Survey {
  first = district.all_fields.map(field => moisture.measured(field.planting.soil.first_water()))
  var survey = Survey { rains: [], pumps: [], mornings: [first] }
  survey.catch_up(logbook)
  survey
}

pub fn Survey.rain(self, village: Village, day: Int) -> read Rain { @rains[day][Int(village)] }

pub fn Survey.pumped(self, field: FieldId, day: Int) -> Pumped { @pumps[day][field] }

pub fn Survey.estimate(self, field: FieldId, day: Int) -> Estimate { @mornings[day][field] }

// Adds the days that have closed since. Start a new survey if more than that has changed.
pub fn Survey.catch_up(edit self, logbook: Logbook) {
  for day in @rains.size..logbook.today() {
    (closed, readings) = (logbook.past[day], logbook.trusted_readings(day))
    @rains.push(Village.all.map(village => rain.estimate(village, readings)))
    @pumps.push(district.all_fields.map(field => @guess_pumping(field, closed)))
    @mornings.push(district.all_fields.map(field => @next_morning(field, closed)))
    for visit in logbook.visits {
      if visit.day == day + 1 { @take_measurements(visit) }
    }
  }
}

// The least and the likeliest that a field had in the days that its farmer remembers on `day`.
pub fn Survey.recent_mm(self, field: Field, day: Int) -> (Int, Int) {
  var least = 0, likeliest = 0
  for earlier in max(0, day - habits.memory_days)..day {
    fell = @rain(field.village(), earlier)
    pumped = @pumped(field.id, earlier)
    least += fell.low + pumped.least
    likeliest += fell.mm + pumped.mm
  }

  (least, likeliest)
}

// A farmer who says nothing is taken to have followed the advice, or else to have kept to habit.
fn Survey.guess_pumping(self, field: Field, closed: ClosedDay) -> Pumped {
  match closed.report(field.id) {
    some(:watered(mm)) => return Pumped { least: mm, mm, most: mm }
    some(:did_not_water | :soil_is(_)) => return Pumped {}
    none => {}
  }

  if closed.outbox.standing(field.id) is not none {
    advised = closed.outbox.pump_hours(field.id)?.pumped_mm() else 0
    return Pumped { mm: advised, most: advised }
  }

  day = closed.outbox.day
  (least, likeliest) = @recent_mm(field, day)
  Pumped {
    mm: habits.watering_mm(field, day, likeliest),
    most: habits.watering_mm(field, day, least),
    // The guess looks back past a measurement or a filling that has cleared the field's label.
    is_borrowed: day % 7 == habits.usual_weekday(field)
      and @has_borrowed_lately(field.village(), day),
  }
}

fn Survey.has_borrowed_lately(self, village: Village, day: Int) -> Bool {
  @rains[max(0, day - habits.memory_days)..day].any(
    fell => fell[Int(village)].source is :borrowed(_)
  )
}

fn Survey.next_morning(self, field: Field, closed: ClosedDay) -> Estimate {
  day = closed.outbox.day
  before = @estimate(field.id, day)
  after = before.after(field.planting, day, @rain(field.village(), day), @pumped(field.id, day))
  some(:soil_is(feel)) = closed.report(field.id) else return after
  after.felt(field.planting.soil, feel)
}

fn Survey.take_measurements(edit self, visit: Visit) {
  for i, field in visit.village.fields() {
    @mornings[visit.day][field.id] = moisture.measured(visit.water[i])
  }
}
