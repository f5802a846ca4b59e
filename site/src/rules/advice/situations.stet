// Each farmer's situation, as the logbook and the survey have it.
part of advice

// The forecast for today and tomorrow together.
pub table Outlook | label: Str {
  dry             | "Dry"
  showers         | "Showers"
  good_rain       | "Good rain"
}

// All that bears on one farmer's advice. `by_habit` is when they may water today if they're left
// alone, and `standing` is the last thing they were told today. `is_measured` says that a worker
// has measured the field today.
pub data Situation {
  field: Field,
  day: Day,
  hour: Hour,
  estimate: Estimate,
  outlook: Outlook,
  by_habit: Hours? = none,
  standing: Message? = none,
  was_told_at_dawn: Bool = false,
  is_measured: Bool = false,
}

pub fn Situation.days_left(self) -> Size { @field.planting.days_left(@estimate.best, @day) }

// `forecast` has an outlook for each village.
pub fn situations(logbook: Logbook, survey: Survey, forecast: [Outlook]) -> List<Situation> {
  claim result.size == district.field_count
  claim every id, situation in result {
    situation.field == district.all_fields[id]
      and (situation.day, situation.hour) == (logbook.today(), logbook.hour)
      and situation.standing == logbook.outbox.standing(situation.field.id)
      and situation.estimate == survey.estimate(situation.field.id, logbook.today())
      and situation.is_measured
        == (provenance.measurement(logbook, situation.field, logbook.today()) is not none)
  }

  // Every screen and draft takes its estimate from here, so this ties their marks to the readings.
  claim if survey.is_up_to_date(logbook) {
    every situation in result {
      situation.estimate.is_borrowed()
        or not provenance.needs_borrowed_mark(logbook, situation.field, logbook.today())
    }
  }

  claim if survey.is_up_to_date(logbook) {
    every situation in result {
      situation.estimate.is_assumed()
        or not provenance.needs_assumed_mark(logbook, situation.field, logbook.today())
    }
  }

  // Only from noon, and whatever she sends then, she's told of a usual watering that has passed.
  claim every situation in result {
    (situation.missed_habit_hours() is not none)
      == (logbook.hour == 12
        and (situation.by_habit is some(hours) and hours.from < 12)
        and every message in logbook.outbox.messages {
          message.draft.field != situation.field.id or message.sent_at != 6
        })
  }

  day = logbook.today()
  visits = logbook.visits_on(day)

  // The survey's claims go by a field's position in the list, which is also its number.
  prove every id in 0..district.field_count {
    if survey.is_up_to_date(logbook) {
      provenance.is_fair_estimate(
        survey.estimate(district.all_fields[id].id, day),
        logbook,
        district.all_fields[id],
        day,
      )
    }
  } by {
    district.each_field_is_in_the_village_that_lists_it(id, district.village_of(id))
  }

  district.all_fields.map(field => Situation {
    field,
    day,
    hour: logbook.hour,
    estimate: survey.estimate(field.id, day),
    outlook: forecast[Int(field.village())],
    // This goes by the least recent water, since a needless message costs less than a watering.
    by_habit: habits.watering(field, day, survey.recent_mm(field, day).least),
    standing: logbook.outbox.standing(field.id),
    was_told_at_dawn: logbook.outbox.messages.any(
      message => message.draft.field == field.id and message.sent_at == calendar.dawn
    ),
    is_measured: found_in(field, visits) is not none,
  })
}
