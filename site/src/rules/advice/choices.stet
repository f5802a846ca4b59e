// How the adviser can overrule the desk.
part of advice

// What the adviser can send on her own judgment, besides the draft.
pub fn Situation.alternatives(self) -> List<Draft> {
  claim every draft in result { @is_sendable(draft) and draft.reason == :advisers_call }

  // Until the hours that a message named have begun, she's offered whichever of "wait" and
  // "irrigate" is neither drafted nor standing, and "irrigate" only while power is left.
  spec standing = @standing?.draft.advice
  spec proposed = @draft()?.advice
  spec is_in_time = not (standing is some(:irrigate(hours)) and hours.from < @hour)
  claim result.any(draft => draft.advice is :wait)
    == (is_in_time and standing is not some(:wait) and proposed is not some(:wait))
  claim result.any(draft => draft.advice is :irrigate(_))
    == (is_in_time
      and standing is not some(:irrigate(_))
      and proposed is not some(:irrigate(_))
      and @has_power_to_come())

  var choices = List<Draft>()
  if @have_advised_hours_begun() { return choices }
  (told, drafted) = (@standing?.draft.advice, @draft()?.advice)
  if told is not some(:irrigate(_))
      and drafted is not some(:irrigate(_))
      and @refill() is some(hours) {
    choices.push(@write(:irrigate(hours), :advisers_call))
  }

  if told is not some(:wait) and drafted is not some(:wait) {
    choices.push(@write(:wait, :advisers_call))
  }

  choices
}
