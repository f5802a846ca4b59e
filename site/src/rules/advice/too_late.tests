// What a farmer who heeds the desk pumps, if the draft is sent at `hour`. The outbox may refuse it.
fn Situation.pumps_if_sent(self, hour: Hour) -> Hours? {
  var sent = outbox.Outbox(@day)
  if @standing is some(message) { sent.send(message.draft, message.sent_at) }
  if @draft() is some(draft) {
    sent.send(draft, hour) catch :no_power | :already_told {}
  }

  sent.pump_hours(@field.id, @by_habit)
}

// In three weeks, field 0 has each shift of power, on its farmer's usual day and on others.
test "a draft that can wait for noon has the same effect on the pump then as at dawn" {
  (outlook, recent_mm) = (each(Outlook.dry, Outlook.good_rain), each(0, 15))
  var kept = 0
  for day in 0..21 {
    for water in 0..=60 {
      by_habit = habits.watering(district.all_fields[0], day, recent_mm)
      fresh = Situation { ..holding(water, day: day), outlook, by_habit }
      var cases: List<Situation> = [fresh, fresh.told(:wait, :enough_water)]
      if fresh.refill() is some(hours) { cases.push(fresh.told(:irrigate(hours), :running_dry)) }
      for situation in cases {
        if situation.draft() is none or situation.lapses_by(12) { continue }
        expect situation.pumps_if_sent(12) == situation.pumps_if_sent(6)
        kept += 1
      }
    }
  }

  expect kept > 0
}
