import test_tabs { BrowserTab, css, open_tab }
import ../rules/district { Field, Village }
import ../rules/habits
import ../rules/power
import ../rules/survey { Survey }
import ../world/season { Monsoon, Move, Season }
import ./helpers { go_on_to_noon, open_after, open_village, say, say_wait, send_worker, skip_weeks }

with test_tabs

test "at noon she can still correct her wait, or advise a farmer who has heard nothing" {
  tab = open_tab("/")
  for step in ["Say wait instead: Prakash Chavan", "Approve all"] { tab.click(step) }
  open_village(tab, :ghotvi)
  for step in ["Send worker: Ghotvi", "Wait for noon"] { tab.click(step) }
  expect tab.texts(css("#field-63 .estimate")) == ["25 of 60 mm. Measured this morning."]
  expect tab.texts(css("#field-63 .chip-figure")) == ["1 day left"]
  expect tab.count(css("#field-63 .sms:not(.sent)")) == 0
  expect tab.texts(css("#field-63 button")) == ["Correct to irrigate"]
  expect tab.texts(css("#field-64 button")) == ["Say irrigate", "Say wait"]

  tab.click(css("#field-63 button"))
  for step in ["Send it", "Say irrigate: Usha Rathod"] { tab.click(step) }
  expect tab.has_text(css("#field-63 .sms.correction"), "irrigate today, 13:00–16:00,")
  expect tab.has_text(css("#field-64 .sms.sent"), "irrigate today, 13:00–14:00,")
}

// On 6 July, Hill has no power, Temple has the morning, Market the afternoon and River the night.
// A third of the farmers have been told to wait, and a third to irrigate if they have power.
fn open_6_july(hour: Int) -> BrowserTab {
  var moves: List<Move> = [:move_on]
  for field in district.all_fields {
    match (field.place(), power.shift(field.village().feeder, 15)) {
      (1, _) => moves.push(say_wait(field.id))
      (2, some(shift)) => moves.push(say(field.id, :irrigate(shift.hours())))
      else => {}
    }
  }

  if hour == 12 {
    moves += [Move.send_worker(:anjvel), :send_worker(:mogri), :move_on]
  }

  open_after(moves)
}

fn gist(sms: Str) -> Text {
  if sms.contains(": wait,") { "wait" } else { "irrigate" }
}

// Going by just the messages that it shows, a card or a row has the buttons that she's due. Returns
// what they offer.
fn expect_choices(tab: BrowserTab, place: Str, field: Field, hour: Int) -> List<Text> {
  standing = tab.texts(css("{place} .sms.sent")).last() else ""
  drafted = tab.texts(css("{place} .sms:not(.sent)"))
  taken = (drafted + [standing]).filter(sms => sms != "").map(sms => gist(sms))
  has_begun = hour == 12 and standing.contains("irrigate today, 07:00")
  possible: List<Text> = if field.village().feeder == :hill {
    ["wait"]
  } else {
    ["irrigate", "wait"]
  }

  due = possible.filter(word => not has_begun and not taken.has(word))
  offered = tab.texts(css("{place} .choices .ghost:not([disabled])"))
  expect offered.size == due.size
  for i, word in due { expect offered[i].contains(word) }
  expect tab.count(css("{place} button:not([disabled])", text: "Approve")) == drafted.size
  due
}

test "every card and row offers whatever isn't drafted or standing, until the hours have begun" {
  set_time_limit(120s)
  hour = each(6, 12)
  tab = open_6_july(hour)
  var seen = Set<List<Text>>()
  for field in district.all_fields {
    row = "#queued-{field.id}"
    if tab.count(css(row)) == 1 { seen.add(expect_choices(tab, row, field, hour)) }
  }

  for village in Village.all {
    open_village(tab, village)
    for field in village.fields() {
      seen.add(expect_choices(tab, "#field-{field.id}", field, hour))
    }
  }

  // Neither, either and both.
  expect seen.size == 4
}

// There's a village here from each feeder.
test "each choice that she's offered is sent, and she can then change her mind again" {
  set_time_limit(120s)
  hour = each(6, 12)
  tab = open_6_july(hour)
  for village in [Village.ambodi, :palsodi, :anjvel, :mogri] {
    open_village(tab, village)
    for field in village.fields() {
      card = "#field-{field.id}"
      for _ in 0..2 {
        due = expect_choices(tab, card, field, hour)
        chosen = due.last() else break
        before = tab.count(css("{card} .sms.sent"))
        tab.click(css("{card} .choices .ghost:last-child"))
        if before > 0 { tab.click("Send it") }
        expect tab.texts(css("{card} .sms.sent"))[before..].map(sms => gist(sms)) == [chosen]
      }
    }
  }
}

const may_have_pumped = "May have pumped from habit at 07:00, so a message may be too late."

// Sunita Pawar has field 0 in Ambodi, and Ganesh Kamble has field 7 in Chinchur.
test "at noon, a farmer whose usual watering has passed has a note, even once a message is sent" {
  tab = open_tab("/")
  skip_weeks(tab, 1)
  send_worker(tab, :palsodi)
  expect tab.is_visible("Monday 12 July") and not tab.has_text(css("#queue"), may_have_pumped)
  go_on_to_noon(tab)
  expect tab.has_text(css("#queued-0"), may_have_pumped)
  expect tab.has_text(css("#queued-0 .sms"), "irrigate today, 12:00–13:00")
  salma = tab.texts(css("#queue article", showing: "Salma Shinde"))[0]
  expect salma.contains("usually waters today") and not salma.contains(may_have_pumped)

  tab.click("Approve for Sunita Pawar")
  expect tab.has_text(css("#queued-0"), may_have_pumped)
  open_village(tab, :ambodi)
  expect tab.has_text(css("#field-0"), may_have_pumped)
  open_village(tab, :chinchur)
  for step in ["Say wait: Ganesh Kamble", "Correct to irrigate: Ganesh Kamble"] {
    expect tab.has_text(css("#field-7"), may_have_pumped)
    tab.click(step)
  }

  tab.click("Send it")
  expect tab.has_text(css("#field-7"), may_have_pumped)
}

test "a farmer who had a message at 06:00 has no note at noon, even once it's corrected" {
  tab = open_tab("/")
  skip_weeks(tab, 1)
  send_worker(tab, :palsodi)
  tab.click("Approve for Ganesh Kamble")
  go_on_to_noon(tab)
  expect not tab.has_text(css("#queued-7"), may_have_pumped)
  open_village(tab, :chinchur)
  expect not tab.has_text(css("#field-7"), may_have_pumped)
  for step in ["Correct to irrigate: Ganesh Kamble", "Send it"] { tab.click(step) }
  expect not tab.has_text(css("#field-7"), may_have_pumped)
}

test "the note at noon outlasts a measurement, and comes and goes with a silence" {
  tab = open_tab("/")
  skip_weeks(tab, 1)
  send_worker(tab, :ambodi)
  go_on_to_noon(tab)
  open_village(tab, :ambodi)
  expect tab.texts(css("#field-0 .estimate")) == ["29 of 60 mm. Measured this morning."]
  expect tab.has_text(css("#field-0"), may_have_pumped)

  open_village(tab, :ranjni)
  prakash = css("#village article", showing: "Prakash Kamble")
  expect not tab.texts(prakash)[0].contains(may_have_pumped)
  tab.click(css("#village button", text: "Silence gauge"))
  expect tab.texts(prakash)[0].contains(may_have_pumped)
  tab.click(css("#village button", text: "Trust gauge"))
  expect not tab.texts(prakash)[0].contains(may_have_pumped)
}

// On these days some farmers have had rain, and some gauges are wrong. She tells every fifth farmer
// to wait at dawn, and every third at noon, and asks a question so that the day stops there.
test "the note is on just the cards and rows of unadvised farmers expected to pump that morning" {
  set_time_limit(120s)
  (day, is_noon) = each((Size(21), false), (Size(21), true), (Size(37), true), (Size(58), true))
  var moves = List.filled(day - 14, Move.move_on) + List.filled_by(24, i => say_wait(i * 5))
  if is_noon {
    moves += [Move.ask(7), :move_on] + List.filled_by(40, i => say_wait(i * 3))
  }

  survey = Survey(Season(Monsoon(254), moves: moves).logbook)
  due = district.all_fields.map(
    field => is_noon
      and field.id % 5 != 0
      and habits.usual_weekday(field) == day % 7
      and power.is_on(field.village(), day, 7)
      and survey.recent_mm(field, day).least < 15
  )
  expect due.has(true) == is_noon

  tab = open_after(moves)
  for field in district.all_fields {
    rows = tab.texts(css("#queued-{field.id}"))
    expect rows.all(row => row.contains(may_have_pumped) == due[field.id])
  }

  for village in Village.all {
    open_village(tab, village)
    for field in village.fields() {
      expect tab.has_text(css("#field-{field.id}"), may_have_pumped) == due[field.id]
    }
  }
}
