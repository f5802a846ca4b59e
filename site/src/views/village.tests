import test_tabs { BrowserTab, css, open_blank_tab, open_tab, role }
import ./helpers {
  click_past_any_warning, click_village, go_on_to_noon, go_on_to_tomorrow, open_village,
  send_worker, silence_gauges, skip_to_review, skip_weeks,
}

with test_tabs

fn open_at(village: Village) -> BrowserTab {
  tab = open_tab("/")
  click_village(tab, village)
  tab
}

test "a silent gauge shows dashes, and its village names the gauges that it borrows from" {
  tab = open_at(:palsodi)
  expect tab.texts(css("#village hgroup p")) == ["Power today: 07:00–13:00 · Tomorrow: 07:00–13:00"]
  expect tab.is_visible("Gauge: Silent for 2 days")
  expect tab.texts(css(".reported > *")) == ["0", "0", "0", "0", "0", "–", "–"]
  expect tab.texts(css(".used > *")) == ["0", "0", "0", "0", "0", "≈0", "≈14"]
  expect tab.is_visible("Yesterday's 14 mm is borrowed from Gulvadi (11), Yelvan (21).")
  expect not tab.is_visible("Approve all")
  tab.press("escape")
  expect tab.is_visible("Approve all") and tab.is_focused(css("#map-palsodi"))
}

// Gulvadi and Yelvan are the only gauges within 10 km of Palsodi.
test "with no gauge in reach, a silent day is shown as assumed, and not as dry" {
  tab = open_tab("/")
  tab.click(role(:tab, "Gauges"))
  for step in ["Silence gauge: Gulvadi", "Silence gauge: Yelvan", "Palsodi"] { tab.click(step) }
  expect tab.texts(css(".used > *")) == ["0", "0", "0", "0", "0", "5?", "5?"]
  expect tab.count(css(".used .tone-no_rain")) == 5 and tab.count(css(".used .tone-unknown")) == 2
  expect tab.texts(css(".source"))
    == ["No trusted gauge within 10 km reported yesterday, so a usual 5 mm is assumed."]
  expect tab.texts(css("#village .chip-figure small")) == ["assumed rain"; 3]
  expect tab.texts(css(".estimate")).count(said => said.contains("Rain assumed on 2 of")) == 3
}

// Mogri weighs Yelvan's 21 mm by 475, Vakodi's 27 by 288 and Nandvel's 5 by 187, which gives 19.7.
// Lata filled her field on day 1 and said so, and her estimate rests on the days since.
test "silencing a clogged gauge withdraws the draft that it caused, and trusting it undoes that" {
  tab = open_at(:mogri)
  before = "34 of 60 mm, but could be 7 to 37. Rests on 13 days of the village's own gauge."
  expect tab.texts(css("#field-75 .estimate")) == [before]
    and tab.count(css("#field-75 .sms.irrigate")) == 1
  tab.click(css("#village button", text: "Silence gauge"))
  expect tab.count(css(".reported s")) == 7 and tab.texts(css(".used > *"))[6] == "≈20"
  expect tab.texts(css("#field-75 strong")) == ["54 of 60 mm"]
    and tab.count(css("#field-75 .sms")) == 0
  expect tab.has_text(css("#field-75"), "Rain borrowed from neighbours on 7 of 13 days.")
  tab.click(css("#village button", text: "Trust gauge"))
  expect tab.texts(css("#field-75 .estimate")) == [before]
}

test "a worker's report at noon brings a correction, in time for the night's power" {
  tab = open_at(:mogri)
  tab.click(css("#field-75 button", text: "Approve"))
  tab.click(css("#village button", text: "Send worker"))
  expect tab.count(css("#map-mogri .worker")) == 1
  go_on_to_noon(tab)
  expect tab.is_visible("12:00 · day 1 of 70")
    and tab.has_text(css("#rain"), "The gauge was clogged")
  expect tab.texts(css("#field-75 .estimate")) == ["54 of 60 mm. Measured this morning."]
  expect tab.texts(css("#field-75 .sms.correction:not(.sent)"))[0].starts_with("CORRECTION")
  tab.click(css("#field-75 button", text: "Approve"))
  expect tab.texts(css("#field-75 .sms.sent")) == [
    "Lata Rathod: irrigate today, 22:00–00:00, while the power is on. Your field is running dry.",
    "CORRECTION to today's last message. Lata Rathod: wait, don't irrigate today. Your soil has enough water for now.",
  ]
}

test "there's no third worker, until one is recalled" {
  tab = open_at(:ambodi)
  tab.click("Send worker: Ambodi")
  click_village(tab, :belkhed)
  tab.click("Send worker: Belkhed")
  click_village(tab, :kusmur)
  expect tab.is_disabled("No worker free: Kusmur")
  click_village(tab, :ambodi)
  tab.click("Recall worker: Ambodi")
  expect tab.is_enabled("Send worker: Ambodi") and tab.count(css(".worker")) == 1
}

test "on a shutdown day, the adviser isn't offered irrigation" {
  tab = open_at(:ambodi)
  expect tab.is_visible("Say irrigate: Ramesh Jadhav")
  expect tab.texts(css("#field-1 .reply")) == ["Replied on 1 Jul: “I gave it about 30 mm.”"]
  go_on_to_tomorrow(tab)
  expect tab.is_visible("Approve all")
  click_village(tab, :ambodi)
  expect tab.has_text(css("#village hgroup"), "Power today: none · Tomorrow: 22:00–04:00")
  expect not tab.has_text(css("#village"), "Say irrigate")
}

test "advice for the morning can't be corrected at noon" {
  tab = open_at(:palsodi)
  tab.click("Say irrigate: Salma Gaikwad")
  expect tab.is_visible("Correct to wait: Salma Gaikwad")
  tab.click(css("#village button", text: "Send worker"))
  go_on_to_noon(tab)
  expect tab.has_text(css("#field-37"), "Too late to correct")
    and tab.count(css("#field-37 button")) == 0
}

// This soil holds 60 mm, so each millimetre is one unit up from the chart's floor at 68.
test "a field's chart runs from its first water to today's estimate, and hides the truth" {
  tab = open_at(:mogri)
  best = tab.attribute(css("#field-75 .best"), "d") else ""
  expect best.starts_with("M0,26.0 ") and best.ends_with(" 420,34.0")
  expect (tab.attribute(css("#field-75 .range"), "d") else "").contains("420,31.0 420,61.0")
  expect (tab.attribute(css("#field-75 .thirst"), "d") else "").contains("420,44.0 420,68.0")
  expect tab.count(css(".truth")) == 0

  // She reported her first Tuesday's watering, but not her second.
  expect tab.attribute(css("#field-75 .pump:not(.guessed)"), "cx") == "60"
  expect tab.attribute(css("#field-75 .pump.guessed"), "cx") == "270"
}

// Belkhed has no gauge, so the fortnight that its charts show is all borrowed.
test "a chart's borrowed estimates are still marked once today's has been measured" {
  tab = open_tab("/")
  tab.click("Approve all")
  click_village(tab, :belkhed)
  for step in ["Send worker: Belkhed", "Wait for noon"] { tab.click(step) }
  expect tab.texts(css("#field-3 .estimate")) == ["90 of 90 mm. Measured this morning."]
  expect tab.has_text(css("#field-3"), "borrowed")
}

test "a day's rain that's borrowed from one gauge leaves a range in a field that was just measured" {
  tab = open_tab("/")
  silence_gauges(tab, [:gulvadi, :mohtek])
  send_worker(tab, :erandvi)
  for button in ["Wait for noon", "End the day"] { click_past_any_warning(tab, button) }
  open_village(tab, :erandvi)
  expect tab.texts(css(".source")) == ["Yesterday's 15 mm is borrowed from Devtala (15)."]
  expect tab.texts(css("#village article", showing: "Shobha Jadhav"))[0]
    .contains("51 of 60 mm, but could be 43 to 60.")
}

// Tukaram Gaikwad really has 45 mm.
test "after days of borrowing from one gauge, a field's range reaches its real water" {
  set_time_limit(120s)
  tab = open_tab("/")
  skip_weeks(tab, 7)
  open_village(tab, :gulvadi)
  expect tab.is_visible("Monday 23 August")
  expect tab.texts(css("#village article", showing: "Tukaram Gaikwad"))[0]
    .contains("54 of 60 mm, but could be 40 to 55.")
  skip_to_review(tab)
  expect tab.texts(css(".measure strong")) == ["152", "230"]
}

// Its name and power hours are on the screen and below the masthead, and its gauge's card is next.
fn expect_top_of_panel(tab: BrowserTab, village: Village, height: Int) {
  bar = tab.bounding_box(css(".masthead"))
  (heading, card) = (tab.bounding_box(css("#village hgroup")), tab.bounding_box(css("#rain h3")))
  expect tab.texts(css("#village h2")) == [village.label]
  expect heading.y >= bar.y + bar.height
  expect heading.y + heading.height <= card.y and card.y + card.height <= F64(height)
}

fn open_on_screen(width: Int, height: Int) -> BrowserTab {
  tab = open_blank_tab()
  tab.add_touch_screen()
  tab.resize(width, height)
  tab.visit("/")
  tab
}

test "on a phone, a tap on the map opens a village at its name" {
  set_time_limit(120s)
  tab = open_on_screen(390, 844)
  tab.tap(css("#map-ambodi .name"))
  expect_top_of_panel(tab, :ambodi, 844)
}

test "on a phone, each of the forty villages opens at its name" {
  set_time_limit(180s)
  (width, height) = each((390, 844), (375, 667), (844, 390))
  tab = open_on_screen(width, height)
  for village in Village.all {
    tab.scroll_by(css(".masthead"), 0.0, -20000.0)
    tab.tap(css("#map-{village.name} .name"))
    expect_top_of_panel(tab, village, height)
  }
}

// Each is a screen, and a control on it that opens a village.
const ways_in: List<(Text, Text)> = [
  ("Desk", "#map-palsodi"),
  ("Desk", ".gauge-to-check:nth-of-type(1) .link"),
  ("Desk", "#shortlist tbody tr:first-child .link"),
  ("Desk", "#replies li:last-child .link"),
  ("Fields", "tbody tr:last-child .link"),
  ("Gauges", "tbody tr:last-child .link"),
]

test "a village opens at its name from anywhere, on any screen, even if it's open already" {
  set_time_limit(180s)
  (width, height) = each((390, 844), (375, 667), (844, 390), (320, 568), (1280, 720))
  tab = open_on_screen(width, height)
  tab.tap(css("#queued-103 .link"))
  expect_top_of_panel(tab, :anjvel, height)
  for (screen, selector) in ways_in {
    for uses_keys in [false, true] {
      tab.click(role(:tab, screen))
      control = css(selector)
      words = tab.texts(control)[0]
      village = Village.all.first_where(it => words.contains(it.label)) else panic("no village")
      if uses_keys { tab.press_in(control, "enter") } else { tab.tap(control) }
      expect_top_of_panel(tab, village, height)
    }
  }
}
