// What the desk would tell each farmer today. It only proposes, and the outbox has the last word.
import ./calendar { Day, Hour }
import ./district { Field, FieldId }
import ./habits
import ./logbook { Logbook, found_in }
import ./moisture { Estimate }
import ./outbox { Advice, Draft, Message, Reason }
import ./power { Hours }
import ./provenance
import ./survey { Survey }
import ./wording

const widest_margin_mm = 6

// The forecast for today and tomorrow together.
pub table Outlook | label: Str {
  dry             | "Dry"
  showers         | "Showers"
  good_rain       | "Good rain"
}

// All that bears on one farmer's advice. `by_habit` is when they may water today if they're left
// alone, and `standing` is the last thing they were told today. `is_measured` says that a worker
// has measured the field today.
pub data Situation {
  field: Field,
  day: Day,
  hour: Hour,
  estimate: Estimate,
  outlook: Outlook,
  by_habit: Hours? = none,
  standing: Message? = none,
  was_told_at_dawn: Bool = false,
  is_measured: Bool = false,
}

// `forecast` has an outlook for each village.
pub fn situations(logbook: Logbook, survey: Survey, forecast: [Outlook]) -> List<Situation> {
  claim result.size == district.field_count
  claim every id, situation in result {
    situation.field == district.all_fields[id]
      and (situation.day, situation.hour) == (logbook.today(), logbook.hour)
      and situation.standing == logbook.outbox.standing(situation.field.id)
      and situation.estimate == survey.estimate(situation.field.id, logbook.today())
      and situation.is_measured
        == (provenance.measurement(logbook, situation.field, logbook.today()) is not none)
  }

  // Every screen and draft takes its estimate from here, so this ties their marks to the readings.
  claim if survey.is_up_to_date(logbook) {
    every situation in result {
      situation.estimate.is_borrowed()
        or not provenance.needs_borrowed_mark(logbook, situation.field, logbook.today())
    }
  }

  claim if survey.is_up_to_date(logbook) {
    every situation in result {
      situation.estimate.is_assumed()
        or not provenance.needs_assumed_mark(logbook, situation.field, logbook.today())
    }
  }

  // Only from noon, and whatever she sends then, she's told of a usual watering that has passed.
  claim every situation in result {
    (situation.may_have_pumped() is not none)
      == (logbook.hour == 12
        and (situation.by_habit is some(hours) and hours.from < 12)
        and every message in logbook.outbox.messages {
          message.draft.field != situation.field.id or message.sent_at != 6
        })
  }

  day = logbook.today()
  visits = logbook.visits_on(day)

  // The survey's claims go by a field's position in the list, which is also its number.
  prove every id in 0..district.field_count {
    if survey.is_up_to_date(logbook) {
      provenance.is_fair_estimate(
        survey.estimate(district.all_fields[id].id, day),
        logbook,
        district.all_fields[id],
        day,
      )
    }
  } by {
    district.each_field_is_in_the_village_that_lists_it(id, district.village_of(id))
  }

  district.all_fields.map(field => Situation {
    field,
    day,
    hour: logbook.hour,
    estimate: survey.estimate(field.id, day),
    outlook: forecast[Int(field.village())],
    // This goes by the least recent water, since a needless message costs less than a watering.
    by_habit: habits.watering(field, day, survey.recent_mm(field, day).0),
    standing: logbook.outbox.standing(field.id),
    was_told_at_dawn: logbook.outbox.messages.any(
      message => message.draft.field == field.id and message.sent_at == calendar.dawn
    ),
    is_measured: found_in(field, visits) is not none,
  })
}

pub fn Situation.days_left(self) -> Size { @field.planting.days_left(@estimate.best, @day) }

pub fn Situation.would_water_anyway(self) -> Bool {
  @by_habit is some(hours) and hours.from >= @hour
}

// The farmer's usual hours, if they began before any message could change them.
pub fn Situation.may_have_pumped(self) -> Hours? {
  if @was_told_at_dawn or @would_water_anyway() { none } else { @by_habit }
}

// The message that's waiting for the adviser's approval, if any.
pub fn Situation.draft(self) -> Draft? {
  claim if result is some(draft) { @is_sendable(draft) }

  // A crop that's thought to be thirsty is never passed over while there's power to be had, even if
  // the desk has already told its farmer to wait.
  spec is_thirsty = @field.planting.is_thirsty(@estimate.best, @day)
  spec is_open = match @standing {
    none => true
    some(sent) => sent.draft.advice is :wait and sent.draft.reason != :advisers_call
  }

  claim if is_thirsty and is_open and @power_left() is not none {
    result?.advice is some(:irrigate(_))
  }

  // It argues with the adviser just when a worker has found a crop thirsty since she said to wait,
  // and there's power left.
  claim if @standing is some(sent) and sent.draft.reason == :advisers_call {
    (result is not none)
      == (sent.draft.advice is :wait
        and sent.sent_at < calendar.noon
        and @is_measured
        and is_thirsty
        and @has_power_to_come())
  }

  // A farmer is told that there's no power only if there's none.
  claim every hour in calendar.dawn..calendar.dawn + 24 {
    match result?.reason {
      some(:no_power) => hour < @hour or not power.is_on(@field.village(), @day, hour)
      some(:before_shutdown) => not power.is_on(@field.village(), @day + 1, hour)
      else => true
    }
  }

  best = @recommendation()
  is_needed = if @standing is some(sent) {
    // The desk corrects itself when it changes its mind, but the adviser only on a worker's word.
    (best.advice is :wait) != (sent.draft.advice is :wait)
      and (sent.draft.reason != :advisers_call or @is_disproved(sent))
      and not @has_pump_started()
  } else {
    best.reason != :enough_water or @would_water_anyway()
  }

  if is_needed { best } else { none }
}

// A correction for a thirsty crop is just what its farmer would have been sent as a first message.
pub proof fn a_thirsty_crop_is_corrected_as_it_would_be_advised(situation: Situation) {
  require situation.field.planting.is_thirsty(situation.estimate.best, situation.day)
  claim if situation.draft() is some(draft) {
    Situation { ..situation, standing: none }.draft() == draft
  }
}

// Whoever told a farmer at dawn to wait, the desk doesn't keep quiet once the logbook shows that
// their crop is thirsty, while it could still be watered.
pub proof fn a_crop_that_is_found_thirsty_gets_a_draft(
  log: Logbook,
  survey: Survey,
  forecast: [Outlook],
  id: FieldId,
  hour: Int,
) {
  spec field = district.all_fields[id]

  require survey.is_up_to_date(log) and log.today() >= calendar.first_advice_day
  require log.outbox.standing(id) is some(sent)
    and sent.draft.advice is :wait
    and sent.sent_at < calendar.noon
  require provenance.measurement(log, field, log.today()) is some(water)
    and field.planting.is_thirsty(water, log.today())
  require hour >= log.hour and power.is_on(field.village(), log.today(), hour)

  claim if situations(log, survey, forecast) returns all {
    all[id].draft()?.advice is some(:irrigate(_))
  }

  district.each_field_is_in_the_village_that_lists_it(id, field.village())
}

// Whether it will be too late, by then, to send the draft as it is, or for it to be heeded.
pub fn Situation.lapses_by(self, hour: Hour) -> Bool {
  // When the farmer is expected to pump, if they hear no more.
  spec planned = match @standing?.draft.advice {
    none => @by_habit
    some(:irrigate(hours)) => some(hours)
    some(:wait) => none
  }

  // A draft is too late once it has gone or changed, or that pump has started, whatever it says.
  claim result
    == (@draft() is some(draft)
      and (Situation { ..self, hour }.draft() != draft
        or (planned is some(hours) and @hour <= hours.from < hour)))

  draft = @draft() else return false
  later = Situation { ..self, hour }
  later.draft() != draft
    or (@standing is none and @would_water_anyway() and not later.would_water_anyway())
}

// What the adviser can send on her own judgment, besides the draft.
pub fn Situation.alternatives(self) -> List<Draft> {
  claim every draft in result { @is_sendable(draft) and draft.reason == :advisers_call }

  // Until the hours that a message named have begun, she's offered whichever of "wait" and
  // "irrigate" is neither drafted nor standing, and "irrigate" only while power is left.
  spec standing = @standing?.draft.advice
  spec proposed = @draft()?.advice
  spec is_in_time = not (standing is some(:irrigate(hours)) and hours.from < @hour)
  claim result.any(draft => draft.advice is :wait)
    == (is_in_time and standing is not some(:wait) and proposed is not some(:wait))
  claim result.any(draft => draft.advice is :irrigate(_))
    == (is_in_time
      and standing is not some(:irrigate(_))
      and proposed is not some(:irrigate(_))
      and @has_power_to_come())

  var choices = List<Draft>()
  if @has_pump_started() { return choices }
  (told, drafted) = (@standing?.draft.advice, @draft()?.advice)
  if told is not some(:irrigate(_))
      and drafted is not some(:irrigate(_))
      and @refill() is some(hours) {
    choices.push(@write(:irrigate(hours), :advisers_call))
  }

  if told is not some(:wait) and drafted is not some(:wait) {
    choices.push(@write(:wait, :advisers_call))
  }

  choices
}

// This goes by the rota, and not by `power_left`, so that a slip there shows.
spec fn Situation.has_power_to_come(self) -> Bool {
  any hour in @hour..calendar.dawn + 24 { power.is_on(@field.village(), @day, hour) }
}

// The outbox will take it, and it has just its estimate's marks.
spec fn Situation.is_sendable(self, draft: Draft) -> Bool {
  draft.field == @field.id
    and outbox.can_be_followed(draft, @day, @hour)
    and @standing?.draft.advice != draft.advice
    and draft.is_borrowed == @estimate.is_borrowed()
    and draft.is_assumed == @estimate.is_assumed()
}

// Nothing that the desk drafts leaves her stuck with it. Either she can send the opposite, or the
// farmer has already been told that.
pub proof fn she_can_overrule_any_draft(situation: Situation, draft: Draft) {
  require situation.draft() == draft
  require draft.advice is :irrigate(_) or situation.has_power_to_come()
  claim (situation.standing is some(sent)
      and (sent.draft.advice is :wait) != (draft.advice is :wait))
    or situation.alternatives().any(own => (own.advice is :wait) != (draft.advice is :wait))
}

// Whatever she sends, drafted or her own, tells the farmer if its estimate assumes rain.
pub proof fn a_farmer_hears_of_assumed_rain(situation: Situation, draft: Draft) {
  require situation.draft() == draft or situation.alternatives().has(draft)
  claim if situation.estimate.is_assumed() {
    wording.sms(situation.preview(draft)).contains("(Estimate assumes some rain.)")
  }
}

// The message that a draft would become, if it were sent now.
pub fn Situation.preview(self, draft: Draft) -> Message {
  Message { draft, sent_at: @hour, is_correction: @standing is not none }
}

pub fn Situation.has_pump_started(self) -> Bool {
  @standing?.draft.advice is some(:irrigate(hours)) and hours.from < @hour
}

// Whether it said to wait, and a worker has since found the crop thirsty. Workers call at noon.
fn Situation.is_disproved(self, sent: Message) -> Bool {
  sent.draft.advice is :wait and sent.sent_at < calendar.noon and @is_measured and @days_left() == 0
}

// Thirst can't be undone, so the vaguer an estimate is, the sooner the desk waters.
fn Situation.safe_days(self) -> Size {
  margin = min((@estimate.best - @estimate.low) / 3, widest_margin_mm)
  @field.planting.days_left(@estimate.best - margin, @day)
}

fn Situation.recommendation(self) -> Draft {
  safe_days = @safe_days()
  is_last_chance = safe_days == 2 and power.shift(@field.village().feeder, @day + 1) is none
  if safe_days > 1 and not is_last_chance { return @write(:wait, :enough_water) }
  if @days_left() > 0 and @outlook == :good_rain { return @write(:wait, :rain_coming) }
  hours = @refill() else return @write(:wait, :no_power)
  @write(:irrigate(hours), if is_last_chance { :before_shutdown } else { :running_dry })
}

fn Situation.power_left(self) -> Hours? { power.hours_left(@field.village(), @day, @hour) }

// The first hours of power, as many as will nearly fill the soil.
fn Situation.refill(self) -> Hours? {
  left = try @power_left()
  wanted = max(1, (@field.planting.soil.capacity - @estimate.best) / power.pumped_mm_per_hour)
  Hours { from: left.from, to: min(left.to, left.from + wanted) }
}

fn Situation.write(self, advice: Advice, reason: Reason) -> Draft {
  Draft {
    field: @field.id,
    advice,
    reason,
    is_borrowed: @estimate.is_borrowed(),
    is_assumed: @estimate.is_assumed(),
  }
}
