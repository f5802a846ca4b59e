import ./outbox { Draft }
import ./power { Hours }

test "a first message has no marks that it doesn't need" {
  advice = Advice.irrigate(Hours { from: 22, to: 26 })
  draft = Draft { field: 0, advice, reason: :running_dry, is_borrowed: false }
  expect sms(Message { draft, sent_at: 6, is_correction: false })
    == "Sunita Pawar: irrigate today, 22:00–02:00, while the power is on. Your field is running dry."
}

test "a correction that rests on a borrowed estimate says both" {
  draft = Draft { field: 1, advice: :wait, reason: :rain_coming, is_borrowed: true }
  expect sms(Message { draft, sent_at: 12, is_correction: true })
    == "CORRECTION to today's last message. Ramesh Jadhav: wait, don't irrigate today."
      + " Good rain is forecast. (Estimate uses neighbours' gauges.)"
}
