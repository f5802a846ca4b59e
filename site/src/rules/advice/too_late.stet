// A message changes a farmer's plan only until their pump starts, whether by habit or by advice.
part of advice

// The farmer is expected to water from habit today, and those hours haven't begun.
pub fn Situation.is_habit_still_ahead(self) -> Bool {
  @by_habit is some(hours) and hours.from >= @hour
}

// The farmer's usual hours, if they began before any message could change them.
pub fn Situation.missed_habit_hours(self) -> Hours? {
  if @was_told_at_dawn or @is_habit_still_ahead() { none } else { @by_habit }
}

// Their last message said to irrigate, and it's too late to correct it.
pub fn Situation.have_advised_hours_begun(self) -> Bool {
  @standing?.draft.advice is some(:irrigate(hours)) and hours.from < @hour
}

// Whether it will be too late, by then, to send the draft as it is, or for it to be heeded.
pub fn Situation.lapses_by(self, hour: Hour) -> Bool {
  // When the farmer is expected to pump, if they hear no more.
  spec planned = match @standing?.draft.advice {
    none => @by_habit
    some(:irrigate(hours)) => some(hours)
    some(:wait) => none
  }

  // A draft is too late once it has gone or changed, or that pump has started, whatever it says.
  claim result
    == (@draft() is some(draft)
      and (Situation { ..self, hour }.draft() != draft
        or (planned is some(hours) and @hour <= hours.from < hour)))

  draft = @draft() else return false
  later = Situation { ..self, hour }
  later.draft() != draft
    or (@standing is none and @is_habit_still_ahead() and not later.is_habit_still_ahead())
}
