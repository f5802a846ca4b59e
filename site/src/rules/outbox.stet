// One day's messages to farmers. Nothing reaches a farmer except through an Outbox, so its claims
// hold for whatever the desk drafts, the adviser clicks or a saved season contains.
import json { Json }
import ./calendar { Day, Hour }
import ./district { FieldId }
import ./power { Hours }

pub type Advice = irrigate(Hours) | wait

pub type Reason =
  | running_dry
  | before_shutdown
  | rain_coming
  | no_power
  | enough_water
  | advisers_call  // She chose it herself, and the desk didn't draft it.

// `is_borrowed` and `is_assumed` are the marks of the estimate behind it. They're two fields, and
// not a Marks, because drafts are saved in this form. Older saves lack `is_assumed`, and their
// messages went without its note.
pub data Draft {
  field: FieldId,
  advice: Advice,
  reason: Reason,
  is_borrowed: Bool,
  is_assumed: Bool = false,
}

Advice is Json
Reason is Json
Draft is Json

pub data Message { draft: Draft, sent_at: Hour, is_correction: Bool }

pub type Refusal = no_power | already_told

pub type Outbox { pub readonly day: Day, pub readonly messages: List<Message> }
  // Advice to irrigate names only hours that are still to come, and when that village has power.
  claim every message in @messages { can_be_followed(message.draft, @day, message.sent_at) }
  // If two of a farmer's messages differ, even just in their hours, the later is a correction.
  claim every later in 0..@messages.size {
    every earlier in 0..later {
      @messages[later].is_correction
        or @messages[earlier].draft.field != @messages[later].draft.field
        or @messages[earlier].draft.advice == @messages[later].draft.advice
    }
  }

pub spec fn can_be_followed(draft: Draft, day: Day, sent_at: Hour) -> Bool {
  :irrigate(hours) = draft.advice else return true
  hours.from >= sent_at and every hour in hours.from..hours.to {
    power.is_on(district.village_of(draft.field), day, hour)
  }
}

pub fn Outbox.new(day: Day) -> Outbox { Outbox { day, messages: [] } }

// The last thing that a farmer was told today.
pub fn Outbox.standing(self, field: FieldId) -> Message? {
  @messages.last_where(message => message.draft.field == field)
}

// The outbox marks corrections itself, so that no caller can forget to.
pub fn Outbox.send(edit self, draft: Draft, now: Hour) {
  spec earlier = old @standing(draft.field)
  claim succeeds == (can_be_followed(draft, @day, now) and earlier?.draft.advice != draft.advice)
  claim if fails { identical(self, old self) }
  claim if succeeds {
    @messages
      == old @messages + [Message { draft, sent_at: now, is_correction: earlier is not none }]
  }

  if draft.advice is :irrigate(hours) {
    left = power.hours_left(district.village_of(draft.field), @day, now) else fail Refusal.no_power
    if hours.from < left.from or hours.to > left.to { fail Refusal.no_power }
  }

  standing = @standing(draft.field)
  if standing?.draft.advice == draft.advice { fail Refusal.already_told }
  @messages.push(Message { draft, sent_at: now, is_correction: standing is not none })
}

// The hours when a farmer who does as they're told will pump, given those that they'd pick by
// habit. A message changes their plan only if it comes before its hours begin.
pub fn Outbox.pump_hours(self, field: FieldId, by_habit: Hours?) -> Hours? {
  claim if result is some(hours) and result != by_habit {
    every hour in hours.from..hours.to { power.is_on(district.village_of(field), @day, hour) }
  }

  var planned = by_habit
  for message in @messages {
    if message.draft.field != field { continue }
    if planned is some(hours) and hours.from < message.sent_at { break }
    planned = if message.draft.advice is :irrigate(hours) { hours } else { none }
  }

  planned
}
