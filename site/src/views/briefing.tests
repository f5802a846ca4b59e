import test_tabs { BrowserTab, css, open_tab, role }
import ../rules/district { Village }
import ../world/season { Move }
import ./helpers {
  approve_days, ask_from_card, click_past_any_warning, gauge_statuses, go_on_to_noon,
  go_on_to_tomorrow, open_after, open_village, send_worker, skip_to_review, skip_weeks,
}

with test_tabs

// Vakodi's gauge is sound, and only looks high because its neighbour at Mogri is clogged.
test "the gauges to check are listed with their evidence, until a worker has been" {
  tab = open_tab("/")
  expect tab.texts(css("#gauges-to-check p")) == [
    "Palsodi has been silent for 2 days.",
    "Mogri has lately read 0 mm, against 20 nearby.",
    "Vakodi has lately read 27 mm, against 2 nearby.",
  ]
  tab.click("Send worker: Vakodi")
  expect tab.has_text(css("#workers"), "1 is free.")
  tab.click("Send worker: Mogri")
  go_on_to_noon(tab)
  expect tab.texts(css("#workers p")) == [
    "Vakodi: The fields were measured, and the gauge was sound.",
    "Mogri: The fields were measured. The gauge was clogged, and read zero. It's mended now.",
  ]
  expect tab.count(css(".toast")) == 2
  expect tab.texts(css("#gauges-to-check p")) == ["Palsodi has been silent for 2 days."]
}

test "a silenced gauge stays on the list, so that it isn't forgotten" {
  tab = open_tab("/")
  tab.click("Silence gauge: Mogri")
  expect tab.has_text(css("#gauges-to-check"), "Mogri is silenced.")
    and tab.is_visible("Trust gauge: Mogri")
}

test "last night's replies are shown with their senders" {
  tab = open_tab("/")
  expect tab.texts(css("#replies q")).size == 8
  expect tab.texts(css("#replies li:last-child > *"))
    == ["Mud sticks to my feet.", "Sanjay Shinde, Dahivel"]
}

test "a silenced gauge that has sent nothing isn't said to have read 0 mm" {
  tab = open_tab("/")
  tab.click("Silence gauge: Palsodi")
  skip_weeks(tab, 1)
  expect tab.texts(css("#gauges-to-check p")).has("Palsodi is silenced.")
}

test "a double click stops at noon, when a gauge with a new battery leaves the list" {
  tab = open_tab("/")
  tab.click("Approve all")
  tab.click("Send worker: Palsodi")
  tab.double_click(css(".onward"))
  expect tab.is_visible("12:00 · day 1 of 70") and tab.count(css("dialog")) == 0
  expect tab.count(css("#gauges-to-check p")) == 2
}

// In monsoon 2, Vakodi read 25 mm on day 44, when its neighbours were all silent.
test "a gauge's total says so when it leaves out days that can't be compared" {
  moves = List.filled(37, Move.move_on) + [Move.silence(:vakodi)]
  tab = open_after(moves, seed: 2)
  expect tab.texts(css("#gauges-to-check p", showing: "Vakodi")) == [
    "Vakodi is silenced. It has lately read 0 mm, against 50 nearby, on the 6 days that can be compared.",
  ]
}

test "at noon it's too late to send a worker, and at dawn they can both be out" {
  tab = open_tab("/")
  ask_from_card(tab, :mogri, "Lata Rathod")
  go_on_to_noon(tab)
  buttons = css("#gauges-to-check .buttons > :first-child")
  expect tab.texts(buttons) == ["Too late today"; 3] and tab.is_visible("None went out today.")
  for gauge in ["Palsodi", "Mogri", "Vakodi"] {
    expect tab.is_disabled(css("#gauges-to-check [aria-label='Too late today: {gauge}']"))
  }

  go_on_to_tomorrow(tab)
  expect tab.texts(buttons) == ["Send worker"; 3]
  for step in ["Send worker: Palsodi", "Send worker: Mogri"] { tab.click(step) }
  expect tab.texts(buttons) == ["Recall worker", "Recall worker", "No worker free"]
}

test "once the workers have called, it's too late in an open village and on the Gauges screen" {
  tab = open_tab("/")
  for step in ["Send worker: Palsodi", "Send worker: Mogri"] { tab.click(step) }
  go_on_to_noon(tab)
  open_village(tab, :mogri)
  expect tab.is_disabled(css("#village button", text: "Too late today"))
  tab.click(role(:tab, "Gauges"))
  expect tab.texts(css("tbody .buttons > :first-child")) == ["Too late today"; 25]
}

// She sends a worker and goes on to noon. The village is left open.
fn hear_from(tab: BrowserTab, village: Village) -> Text {
  send_worker(tab, village)
  click_past_any_warning(tab, "Wait for noon")
  open_village(tab, village)
  tab.texts(css("#workers p"))[0].strip_prefix("{village.label}: ") else panic("no report")
}

const sound = "The fields were measured, and the gauge was sound."

const had_been_loose =
  "The fields were measured. The gauge had been loose, and read too high, but is sound now."

const had_been_clogged =
  "The fields were measured. The gauge had been clogged, and read zero, but is sound now."

// Ranjni's gauge was loose until 7 August.
test "the first worker finds a gauge that has come right by itself, and its week is set aside" {
  set_time_limit(120s)
  tab = open_tab("/")
  skip_weeks(tab, 5)
  expect tab.is_visible("Monday 9 August") and hear_from(tab, :ranjni) == had_been_loose
  expect tab.has_text(css("#rain"), "Visited on 9 Aug. {had_been_loose}")
  expect tab.texts(css(".reported s")) == ["9", "0", "16", "76", "0", "21", "0"]
  expect tab.texts(css(".used > *")) == ["≈0", "≈0", "≈0", "≈32", "≈0", "≈0", "≈12"]
  tab.click("Close Ranjni")
  approve_days(tab, 1)
  expect tab.is_visible("Tuesday 10 August") and hear_from(tab, :ranjni) == sound
  skip_to_review(tab)
  expect tab.texts(css("#faults li", showing: "Ranjni"))[0]
    .ends_with("From 8 Jul, for 31 days, and no worker mended it")
}

// Palsodi's battery was flat until 22 July. Ranjni's reading for 11 August was lost on the way.
test "a worker finds a misreading for seven days after it ends, and never a battery that was flat" {
  set_time_limit(120s)
  (village, days, date, report, set_aside) = each(
    (Village.ranjni, 40, "Saturday 14 August", had_been_loose, 6),
    (Village.ranjni, 41, "Sunday 15 August", sound, 0),
    (Village.mogri, 28, "Monday 2 August", had_been_clogged, 7),
    (Village.palsodi, 21, "Monday 26 July", sound, 0),
  )
  tab = open_tab("/")
  skip_weeks(tab, days / 7)
  approve_days(tab, days % 7)
  expect tab.is_visible(date) and hear_from(tab, village) == report
  expect tab.count(css(".reported s")) == set_aside
}

test "workers report on a flat battery and on a village with no gauge, and nobody is asked" {
  tab = open_tab("/")
  for village in [Village.palsodi, :belkhed] { send_worker(tab, village) }
  expect tab.texts(css("#workers p")) == [
    "One is riding to Palsodi, and will call at noon.",
    "One is riding to Belkhed, and will call at noon.",
  ]
  open_village(tab, :belkhed)
  expect tab.texts(css("#rain h3")) == ["No gauge here"]
  expect tab.texts(css("#rain button")) == ["Recall worker"]
  go_on_to_noon(tab)
  expect tab.texts(css("#workers p")) == [
    "Palsodi: The fields were measured. The gauge had a flat battery. It's mended now.",
    "Belkhed: The fields were measured.",
  ]
  expect tab.is_visible("Nobody was asked.") and tab.is_visible("Questions go only at 06:00")
}

test "a gauge that's silent for one day isn't one to check, and nor is one that's mended" {
  tab = open_tab("/")
  skip_weeks(tab, 1)
  expect tab.is_visible("Monday 12 July")
  expect gauge_statuses(tab).has("Kavthal: Silent for 1 day")
  expect tab.texts(css("#gauges-to-check .link")) == ["Palsodi"]
  for village in [Village.palsodi, :ranjni] { send_worker(tab, village) }
  go_on_to_noon(tab)
  expect tab.texts(css("#workers p"))[1]
    == "Ranjni: The fields were measured. The gauge was loose, and read too high. It's mended now."
  expect tab.texts(css("#gauges-to-check p")) == ["None looks wrong today."]
}
