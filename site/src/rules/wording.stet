// The text that arrives on a farmer's phone. The outbox's rules are no use if the words leave out
// what they guarantee, so the claims go on to here.
import ./calendar
import ./district { FieldId }
import ./outbox { Advice, Message, Outbox, Reason }
import ./power

pub fn sms(message: Message) -> Text {
  claim if message.is_correction { result.starts_with("CORRECTION") }
  claim if message.draft.advice is :irrigate(hours) { result.contains(hours.label()) }
  claim if message.draft.advice is :wait { result.contains("wait, don't irrigate today.") }
  claim result.contains(district.all_fields[message.draft.field].farmer)
  claim if message.draft.is_borrowed { result.ends_with("(Estimate uses neighbours' gauges.)") }
  claim match (message.draft.is_assumed, message.draft.is_borrowed) {
    (true, false) => result.ends_with("(Estimate assumes some rain.)")
    (true, true) =>
      result.ends_with("(Estimate assumes some rain.) (Estimate uses neighbours' gauges.)")
    else => true
  }

  draft = message.draft
  mark = if message.is_correction { "CORRECTION to today's last message. " } else { "" }
  assumed = if draft.is_assumed { " (Estimate assumes some rain.)" } else { "" }
  borrowed = if draft.is_borrowed { " (Estimate uses neighbours' gauges.)" } else { "" }
  farmer = district.all_fields[draft.field].farmer
  "{mark}{farmer}: {instruction(draft.advice)} {explanation(draft.reason)}{assumed}{borrowed}"
}

// A farmer who goes by the digits in a message never finds the power off. `from` and `to` are any
// hours of the working day that those digits could be taken for.
pub proof fn the_digits_name_hours_with_power(sent: Outbox, message: Message, from: Int, to: Int) {
  require sent.messages.has(message)
  require calendar.dawn <= from < calendar.dawn + 24 and calendar.dawn < to <= calendar.dawn + 24
  claim if message.draft.advice is :irrigate(hours) and power.shows_hours(hours.label(), from, to) {
    sms(message).contains("irrigate today, {hours.label()},")
      and message.sent_at <= from < to
      and every hour in from..to {
        power.is_on(district.village_of(message.draft.field), sent.day, hour)
      }
  }
}

pub fn question(field: FieldId) -> Text {
  "{district.all_fields[field].farmer}: how is your soil this morning? Reply dry, damp or wet."
}

fn instruction(advice: Advice) -> Text {
  match advice {
    :irrigate(hours) => "irrigate today, {hours.label()}, while the power is on."
    :wait => "wait, don't irrigate today."
  }
}

table explanation(reason: Reason) -> Str {
  :running_dry     => "Your field is running dry."
  :before_shutdown => "There's no power tomorrow."
  :rain_coming     => "Good rain is forecast."
  :no_power        => "Your field is running dry, but there's no power until tomorrow."
  :enough_water    => "Your soil has enough water for now."
  :advisers_call   => "Your adviser has looked at your field's figures."
}
