// Every village's rain and every field's water, day by day, as the logbook suggests them.
//
// It's worked out afresh from day 0, so silencing a gauge also mends the estimates that it spoiled.
import ./district { Field, FieldId, Village }
import ./logbook { ClosedDay, Logbook }
import ./moisture { Estimate, Pumped }
import ./rain { Rain }

// `rains` is by day and then village, and `mornings` by day and then field.
pub type Survey { rains: List<List<Rain>>, mornings: List<List<Estimate>> }

pub fn Survey.new(logbook: Logbook) -> Survey {
  first = district.all_fields.map(field => moisture.measured(field.planting.soil.first_water()))
  var survey = Survey { rains: [], mornings: [first] }
  survey.catch_up(logbook)
  survey
}

pub fn Survey.rain(self, village: Village, day: Int) -> read Rain { @rains[day][Int(village)] }

pub fn Survey.estimate(self, field: FieldId, day: Int) -> Estimate { @mornings[day][field] }

// Adds the days that have closed since. Start a new survey if more than that has changed.
pub fn Survey.catch_up(edit self, logbook: Logbook) {
  for day in @rains.size..logbook.today() {
    readings = logbook.trusted_readings(day)
    rains = Village.all.map(village => rain.estimate(village, readings))
    var morning = district.all_fields.map(
      field => next_morning(
        field,
        @estimate(field.id, day),
        rains[Int(field.village())],
        logbook.past[day],
      )
    )

    for visit in logbook.visits {
      if visit.day != day + 1 { continue }
      for i, field in visit.village.fields() {
        morning[field.id] = moisture.measured(visit.water[i])
      }
    }

    @rains.push(rains)
    @mornings.push(morning)
  }
}

fn next_morning(field: Field, before: Estimate, fell: Rain, closed: ClosedDay) -> Estimate {
  after = before.after(field.planting, closed.outbox.day, fell, pumped(field.id, closed))
  if closed.report(field.id) is some(:soil_is(feel)) {
    after.felt(field.planting.soil, feel)
  } else {
    after
  }
}

// A farmer who doesn't say otherwise is taken to have followed the advice.
pub fn pumped(field: FieldId, closed: ClosedDay) -> Pumped {
  match closed.report(field) {
    some(:watered(mm)) => Pumped { mm }
    some(:did_not_water) => Pumped {}
    some(:soil_is(_)) | none => {
      hours = closed.outbox.pump_hours(field) else return Pumped {}
      Pumped { mm: hours.pumped_mm(), is_confirmed: false }
    }
  }
}
