import ./outbox { Draft }
import ./power { Hours }

test "a first message has no marks that it doesn't need" {
  advice = Advice.irrigate(Hours { from: 22, to: 26 })
  draft = Draft { field: 0, advice, reason: :running_dry, is_borrowed: false }
  expect sms(Message { draft, sent_at: 6, is_correction: false })
    == "Sunita Pawar: irrigate today, 22:00–02:00, while the power is on. Your field is running dry."
}

test "a correction that rests on a borrowed estimate says both" {
  draft = Draft { field: 1, advice: :wait, reason: :rain_coming, is_borrowed: true }
  expect sms(Message { draft, sent_at: 12, is_correction: true })
    == "CORRECTION to today's last message. Ramesh Jadhav: wait, don't irrigate today."
      + " Good rain is forecast. (Estimate uses neighbours' gauges.)"
}

test "a text speaks of a power cut only for the two reasons that are proved to have one" {
  expect Reason.all.filter(reason => explanation(reason).contains("power"))
    == [:before_shutdown, :no_power]
  expect explanation(:before_shutdown).ends_with("no power tomorrow.")
  expect explanation(:no_power).ends_with("no power until tomorrow.")
}

fn digits(draft: Draft) -> List<u8> {
  sms(Message { draft, sent_at: 6, is_correction: true }).bytes.filter(byte => byte.is_digit())
}

test "the only digits in a message are those of the hours to irrigate" {
  on_the_clock = "06 07 08 09 10 11 12 13 14 15 16 17 18 19 20 21 22 23 00 01 02 03 04 05 06"
  written = on_the_clock.words().list()
  for reason in Reason.all {
    waiting = Draft { field: 0, advice: :wait, reason, is_borrowed: true, is_assumed: true }
    expect digits(waiting).is_empty()
    for from in 6..30 {
      for to in from + 1..=30 {
        expect digits(Draft { ..waiting, advice: :irrigate(Hours { from, to }) })
          == "{written[from - 6]}00{written[to - 6]}00".bytes
      }
    }
  }
}
