// A message changes a farmer's plan only until their pump starts, whether by habit or by advice.
part of advice

pub fn Situation.would_water_anyway(self) -> Bool {
  @by_habit is some(hours) and hours.from >= @hour
}

// The farmer's usual hours, if they began before any message could change them.
pub fn Situation.may_have_pumped(self) -> Hours? {
  if @was_told_at_dawn or @would_water_anyway() { none } else { @by_habit }
}

pub fn Situation.has_pump_started(self) -> Bool {
  @standing?.draft.advice is some(:irrigate(hours)) and hours.from < @hour
}

// Whether it will be too late, by then, to send the draft as it is, or for it to be heeded.
pub fn Situation.lapses_by(self, hour: Hour) -> Bool {
  // When the farmer is expected to pump, if they hear no more.
  spec planned = match @standing?.draft.advice {
    none => @by_habit
    some(:irrigate(hours)) => some(hours)
    some(:wait) => none
  }

  // A draft is too late once it has gone or changed, or that pump has started, whatever it says.
  claim result
    == (@draft() is some(draft)
      and (Situation { ..self, hour }.draft() != draft
        or (planned is some(hours) and @hour <= hours.from < hour)))

  draft = @draft() else return false
  later = Situation { ..self, hour }
  later.draft() != draft
    or (@standing is none and @would_water_anyway() and not later.would_water_anyway())
}
