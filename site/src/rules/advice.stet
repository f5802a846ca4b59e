// What the desk would tell each farmer today. It only proposes, and the outbox has the last word.
//
// This file drafts, and `recommendation` is the rule. The other jobs are in its parts:
// - situations gathers what bears on each farmer's advice.
// - choices has what the adviser can send on her own judgment.
// - too_late judges what a message can no longer change.
// - proofs has the rules that span those.
import ./calendar { Day, Hour }
import ./district { Field, FieldId }
import ./habits
import ./logbook { Logbook, found_in }
import ./moisture { Estimate }
import ./outbox { Advice, Draft, Message, Reason }
import ./power { Hours }
import ./provenance
import ./survey { Survey }
import ./wording

part advice/situations, advice/choices, advice/too_late, advice/proofs

const widest_margin_mm = 6

// What the desk thinks best for the field, whatever its farmer has been told.
fn Situation.recommendation(self) -> Draft {
  safe_days = @safe_days()
  is_last_chance = safe_days == 2 and power.shift(@field.village().feeder, @day + 1) is none
  if safe_days > 1 and not is_last_chance { return @write(:wait, :enough_water) }
  if @days_left() > 0 and @outlook == :good_rain { return @write(:wait, :rain_coming) }
  hours = @refill() else return @write(:wait, :no_power)
  @write(:irrigate(hours), if is_last_chance { :before_shutdown } else { :running_dry })
}

// Thirst can't be undone, so the vaguer an estimate is, the sooner the desk waters.
fn Situation.safe_days(self) -> Size {
  margin = min((@estimate.best - @estimate.low) / 3, widest_margin_mm)
  @field.planting.days_left(@estimate.best - margin, @day)
}

// The first hours of power, as many as will nearly fill the soil.
fn Situation.refill(self) -> Hours? {
  left = try @power_left()
  wanted = max(1, (@field.planting.soil.capacity - @estimate.best) / power.pumped_mm_per_hour)
  Hours { from: left.from, to: min(left.to, left.from + wanted) }
}

fn Situation.power_left(self) -> Hours? { power.hours_left(@field.village(), @day, @hour) }

fn Situation.write(self, advice: Advice, reason: Reason) -> Draft {
  Draft {
    field: @field.id,
    advice,
    reason,
    is_borrowed: @estimate.is_borrowed(),
    is_assumed: @estimate.is_assumed(),
  }
}

// The message that's waiting for the adviser's approval, if any.
pub fn Situation.draft(self) -> Draft? {
  claim if result is some(draft) { @is_sendable(draft) }

  // A crop that's thought to be thirsty is never passed over while there's power to be had, even if
  // the desk has already told its farmer to wait.
  spec is_thirsty = @field.planting.is_thirsty(@estimate.best, @day)
  spec is_open = match @standing {
    none => true
    some(sent) => sent.draft.advice is :wait and sent.draft.reason != :advisers_call
  }

  claim if is_thirsty and is_open and @power_left() is not none {
    result?.advice is some(:irrigate(_))
  }

  // It argues with the adviser just when a worker has found a crop thirsty since she said to wait,
  // and there's power left.
  claim if @standing is some(sent) and sent.draft.reason == :advisers_call {
    (result is not none)
      == (sent.draft.advice is :wait
        and sent.sent_at < calendar.noon
        and @is_measured
        and is_thirsty
        and @has_power_to_come())
  }

  // A farmer is told that there's no power only if there's none.
  claim every hour in calendar.dawn..calendar.dawn + 24 {
    match result?.reason {
      some(:no_power) => hour < @hour or not power.is_on(@field.village(), @day, hour)
      some(:before_shutdown) => not power.is_on(@field.village(), @day + 1, hour)
      else => true
    }
  }

  best = @recommendation()
  is_needed = if @standing is some(sent) {
    // The desk corrects itself when it changes its mind, but the adviser only on a worker's word.
    (best.advice is :wait) != (sent.draft.advice is :wait)
      and (sent.draft.reason != :advisers_call or @is_disproved(sent))
      and not @have_advised_hours_begun()
  } else {
    best.reason != :enough_water or @is_habit_still_ahead()
  }

  if is_needed { best } else { none }
}

// Whether it said to wait, and a worker has since found the crop thirsty. Workers call at noon.
fn Situation.is_disproved(self, sent: Message) -> Bool {
  sent.draft.advice is :wait and sent.sent_at < calendar.noon and @is_measured and @days_left() == 0
}

// The message that a draft would become, if it were sent now.
pub fn Situation.preview(self, draft: Draft) -> Message {
  Message { draft, sent_at: @hour, is_correction: @standing is not none }
}
