import test_tabs { css, open_tab, role }
import ../rules/wording
import ../world/season { Monsoon, Move, Season }
import ./helpers {
  ask_from_card, gauge_statuses, go_on_to_noon, go_on_to_tomorrow, open_after, open_village,
  say_wait, silence_gauges, skip_weeks,
}

with test_tabs

test "the fields are listed driest first, and lead to their villages" {
  tab = open_tab("/")
  tab.click(role(:tab, "Fields"))
  expect tab.texts(css("tbody tr:first-child > *"))[..6]
    == ["Baban Gaikwad", "Anjvel", "Maize", "Thirsty", "16", "25"]
  tab.click(css("tbody tr:first-child button"))
  expect tab.texts(css("#village h2")) == ["Anjvel"]
}

test "a borrowed figure keeps its mark, whichever columns are hidden" {
  (kept, own, borrowed) = each(
    ("Water, mm", "25", "≈ 28"),
    ("Doubt, mm", "8", "≈ 32"),
    ("Until thirsty", "1 day left", "≈ 1 day left borrowed rain"),
  )
  tab = open_tab("/")
  tab.click(role(:tab, "Fields"))
  tab.click("Columns")
  for name in ["Village", "Crop", "Until thirsty", "Water, mm", "Doubt, mm", "Basis"] {
    if name != kept { tab.click(role(:checkbox, name)) }
  }

  expect tab.texts(css("tbody tr:nth-child(2) > *")) == ["Prakash Chavan", own]
  expect tab.texts(css("tbody tr:nth-child(3) > *")) == ["Usha Mane", borrowed]
  expect tab.has_text(css(".lead"), "A figure marked ≈ uses rain borrowed from neighbours.")
}

test "a gauge's fortnight tells silence from a dry day" {
  tab = open_tab("/")
  tab.click(role(:tab, "Gauges"))
  expect tab.count(css(".reported")) == 25
  tab.type(css("input[type=search]"), "Yelvan")
  expect tab.texts(css(".reported > *")).join(" ") == "5 0 0 0 0 0 2 0 0 0 – 0 0 21"
  expect tab.attribute(css(".reported .silent"), "data-tip") == "1 Jul: no report"
}

// Vakodi's gauge only looks high beside Mogri's zeros.
test "each gauge has its status, and silencing one can clear its neighbour" {
  tab = open_tab("/")
  before = gauge_statuses(tab)
  expect before.filter(row => not row.ends_with(": Reporting"))
    == ["Palsodi: Silent for 2 days", "Mogri: Stuck at zero?", "Vakodi: Reading too high?"]
  expect before.count(row => row.ends_with(": Reporting")) == 22
  silence_gauges(tab, [:mogri])
  after = gauge_statuses(tab)
  expect after.has("Mogri: Silenced by you") and after.has("Vakodi: Reporting")
}

test "the log has each day's messages, with the newest first" {
  tab = open_tab("/")
  tab.click(role(:tab, "Sent"))
  expect tab.is_visible("Nothing has been sent yet.")
  tab.click(role(:tab, "Desk"))
  for step in ["Approve for Baban Gaikwad", "Correct to wait: Baban Gaikwad", "Send it"] {
    tab.click(step)
  }

  go_on_to_tomorrow(tab)
  tab.click("Approve for Baban Gaikwad")
  tab.click(role(:tab, "Sent"))
  expect tab.texts(css("tbody tr > :nth-child(1)"))
    == ["6 Jul, 06:00", "5 Jul, 06:00", "5 Jul, 06:00"]
  expect tab.texts(css("tbody tr > :nth-child(3)")) == ["Irrigate", "Correction", "Irrigate"]
}

test "the log has each message's whole text, beside its farmer's village" {
  tab = open_tab("/")
  for step in [
    "Approve for Baban Gaikwad",
    "Approve for Usha Mane",
    "Correct to wait: Baban Gaikwad",
    "Send it",
  ] {
    tab.click(step)
  }

  // Today's messages and earlier days' reach the table by different ways.
  if each(false, true) { go_on_to_tomorrow(tab) }
  tab.click(role(:tab, "Sent"))
  expect tab.texts(css("tbody tr > :nth-child(2)")) == ["Anjvel", "Shivni", "Anjvel"]
  expect tab.texts(css("tbody tr > :nth-child(4)")) == [
    "CORRECTION to today's last message. Baban Gaikwad: wait, don't irrigate today. Your adviser has looked at your field's figures.",
    "Usha Mane: irrigate today, 13:00–16:00, while the power is on. Your field is running dry. (Estimate uses neighbours' gauges.)",
    "Baban Gaikwad: irrigate today, 13:00–17:00, while the power is on. Your field is running dry.",
  ]
}

test "with the oldest first, a correction comes after the message that it corrects" {
  tab = open_tab("/")
  for step in ["Approve for Baban Gaikwad", "Correct to wait: Baban Gaikwad", "Send it"] {
    tab.click(step)
  }

  tab.click(role(:tab, "Sent"))
  tab.click(css("th button", text: "Sent"))
  expect tab.attribute(css("th:first-child"), "aria-sort") == "ascending"
  expect tab.texts(css("tbody tr > :nth-child(3)")) == ["Irrigate", "Correction"]
}

test "however it's sorted by time, the log has every message in the order that it went" {
  monsoon = Monsoon(254)
  opening = [Move.send_worker(:mogri)]
  var played = Season(monsoon, moves: opening)
  moves = opening + played.approve_until(monsoon, 18)
  sent = played.logbook.past.flat_map(closed => closed.outbox.messages.map(it => wording.sms(it)))

  tab = open_after(moves)
  tab.click(role(:tab, "Sent"))
  tab.type("Rows per page", "100")
  for expected in [sent.reversed(), sent, sent.reversed()] {
    expect tab.texts(css("tbody tr > :nth-child(4)")) == expected
    tab.click(css("th button", text: "Sent"))
  }
}

test "the dates of a gauge's readings can be read without a mouse" {
  tab = open_tab("/")
  tab.click(role(:tab, "Gauges"))
  expect tab.has_text(css("thead"), "21 Jun") and tab.has_text(css("thead"), "4 Jul")
}

test "every tooltip is on a button, or on a reading that has its date in the heading above" {
  tab = open_tab("/")
  skip_weeks(tab, 1)
  open_village(tab, :mogri)
  for screen in ["Desk", "Fields", "Sent", "Review", "Gauges"] {
    tab.click(role(:tab, screen))
    expect tab.count(css("[data-tip]:not(button)")) == tab.count(css(".reported > *"))
  }

  dates = tab.texts(css("thead .days > *"))
  expect dates.size == 14
  for i, date in dates {
    expect tab.count(css(".reported > :nth-child({i + 1})[data-tip^='{date}:']")) == 25
  }
}

test "a question has its own row, between a message and its correction" {
  tab = open_tab("/")
  tab.click("Approve for Lata Rathod")
  ask_from_card(tab, :mogri, "Lata Rathod")
  go_on_to_noon(tab)
  tab.click(css("#field-75 button", text: "Approve"))
  if each(false, true) { go_on_to_tomorrow(tab) }
  tab.click(role(:tab, "Sent"))
  expect tab.texts(css("tbody tr > *")).chunks(4).map(row => row.join(" | ")) == [
    "5 Jul, 12:00 | Mogri | Correction | CORRECTION to today's last message. Lata Rathod: wait, don't irrigate today. Your soil has enough water for now.",
    "5 Jul, 06:00 | Mogri | Question | Lata Rathod: how is your soil this morning? Reply dry, damp or wet.",
    "5 Jul, 06:00 | Mogri | Irrigate | Lata Rathod: irrigate today, 22:00–00:00, while the power is on. Your field is running dry.",
  ]
}

test "however it's sorted by time, the log has questions among messages just as they went" {
  day = [Move.ask(9), :ask(2), say_wait(9), :ask(5)]
    + List.filled_by(9, i => say_wait(20 + i))
    + [Move.ask(1), say_wait(3), :ask(0), :move_on, say_wait(0)]
  moves = day + [Move.move_on] + day
  sent = moves.filter_map(move => match move {
    :ask(field) => some("{district.all_fields[field].farmer}: how")
    :send(draft) => some("{district.all_fields[draft.field].farmer}: wait,")
    else => none
  })

  tab = open_after(moves)
  tab.click(role(:tab, "Sent"))
  tab.type("Rows per page", "100")
  for expected in [sent.reversed(), sent, sent.reversed()] {
    shown = tab.texts(css("tbody tr > :nth-child(4)"))
    expect shown.map(sms => sms.words().list()[..3].join(" ")) == expected
    tab.click(css("th button", text: "Sent"))
  }
}
