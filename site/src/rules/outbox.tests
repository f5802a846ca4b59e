// Fields 0 to 2 are in Ambodi, which has power from 07:00 to 13:00 on day 0, and none on day 1.
fn irrigate(field: FieldId, from: Hour, to: Hour) -> Draft {
  Draft { field, advice: :irrigate(Hours { from, to }), reason: :running_dry, is_borrowed: false }
}

fn wait(field: FieldId) -> Draft {
  Draft { field, advice: :wait, reason: :enough_water, is_borrowed: false }
}

test "advice to irrigate is refused if any hour has no power, or has passed" {
  var outbox = Outbox(0), shutdown = Outbox(1)
  expect outbox.send(irrigate(0, 6, 9), 6) fails Refusal.no_power
  expect outbox.send(irrigate(0, 10, 14), 6) fails Refusal.no_power
  expect outbox.send(irrigate(0, 11, 13), 12) fails Refusal.no_power
  expect shutdown.send(irrigate(0, 7, 13), 6) fails Refusal.no_power
  outbox.send(irrigate(0, 7, 13), 6)
  expect outbox.messages.size == 1
}

test "each change of advice is a correction, even a change back or a change of hours" {
  var outbox = Outbox(0)
  for draft in [irrigate(0, 7, 10), wait(1), wait(0), irrigate(0, 7, 10), irrigate(0, 8, 11)] {
    outbox.send(draft, 6)
  }

  expect outbox.messages.map(message => message.is_correction) == [false, false, true, true, true]
}

test "a farmer isn't told the same thing twice running" {
  var outbox = Outbox(0)
  outbox.send(wait(0), 6)
  expect outbox.send(Draft { ..wait(0), reason: :rain_coming }, 12) fails Refusal.already_told
}

test "a correction stops a pump only if it hasn't started" {
  var outbox = Outbox(0)
  for field in 0..2 { outbox.send(irrigate(field, 7, 10), 6) }
  outbox.send(wait(0), 6)
  outbox.send(wait(1), 12)
  expect outbox.pump_hours(0, none) is none and outbox.pump_hours(2, none) is none
  expect outbox.pump_hours(1, none) == Hours { from: 7, to: 10 }
}
