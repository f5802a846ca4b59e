import json
import test_tabs { css, open_tab, role }
import ../world/season { Move }
import ./helpers { ask_from_card, go_on_to_noon }

with test_tabs

// Vakodi's gauge is sound, and only looks high because its neighbour at Mogri is clogged.
test "doubtful gauges are listed with their evidence, until a worker has been" {
  tab = open_tab("/")
  expect tab.texts(css("#doubts p")) == [
    "Palsodi has been silent for 2 days.",
    "Mogri has lately read 0 mm, against 20 nearby.",
    "Vakodi has lately read 27 mm, against 2 nearby.",
  ]
  tab.click("Send worker: Vakodi")
  expect tab.has_text(css("#workers"), "1 is free.")
  tab.click("Send worker: Mogri")
  for step in ["Wait for noon", "Go on"] { tab.click(step) }
  expect tab.texts(css("#workers p")) == [
    "Vakodi: The fields were measured, and the gauge was sound.",
    "Mogri: The fields were measured. The gauge was clogged, and read zero. It's mended now.",
  ]
  expect tab.count(css(".toast")) == 2
  expect tab.texts(css("#doubts p")) == ["Palsodi has been silent for 2 days."]
}

test "a silenced gauge stays on the list, so that it isn't forgotten" {
  tab = open_tab("/")
  tab.click("Silence gauge: Mogri")
  expect tab.has_text(css("#doubts"), "Mogri is silenced.") and tab.is_visible("Trust gauge: Mogri")
}

test "last night's replies are shown with their senders" {
  tab = open_tab("/")
  expect tab.texts(css("#replies q")).size == 8
  expect tab.texts(css("#replies li:last-child > *"))
    == ["Mud sticks to my feet.", "Sanjay Shinde, Dahivel"]
}

test "a silenced gauge that has sent nothing isn't said to have read 0 mm" {
  tab = open_tab("/")
  for step in ["Silence gauge: Palsodi", "Season", "Skip a week…", "Skip"] { tab.click(step) }
  expect tab.texts(css("#doubts p")).has("Palsodi is silenced.")
}

test "a double click stops at noon, when a gauge with a new battery leaves the list" {
  tab = open_tab("/")
  tab.click("Approve all")
  tab.click("Send worker: Palsodi")
  tab.double_click(css(".onward"))
  expect tab.is_visible("12:00 · day 1 of 70") and tab.count(css("dialog")) == 0
  expect tab.count(css("#doubts p")) == 2
}

// In monsoon 2, Vakodi read 25 mm on day 44, when its neighbours were all silent.
test "a gauge's total says so when it leaves out days that can't be compared" {
  moves = List.filled(37, Move.move_on) + [Move.silence(:vakodi)]
  tab = open_tab("/")
  tab.store(:local, "season", "\{\"seed\": 2, \"moves\": {json.encode(moves)}}")
  expect tab.texts(css("#doubts p", showing: "Vakodi")) == [
    "Vakodi is silenced. It has lately read 0 mm, against 50 nearby, on the 6 days that can be compared.",
  ]
}

test "at noon it's too late to send a worker, and at dawn they can both be out" {
  tab = open_tab("/")
  ask_from_card(tab, "mogri", "Lata Rathod")
  go_on_to_noon(tab)
  buttons = css("#doubts .buttons > :first-child")
  expect tab.texts(buttons) == ["Too late today"; 3] and tab.is_visible("None went out today.")
  for gauge in ["Palsodi", "Mogri", "Vakodi"] {
    expect tab.is_disabled(css("#doubts [aria-label='Too late today: {gauge}']"))
  }

  for step in ["End the day", "Go on"] { tab.click(step) }
  expect tab.texts(buttons) == ["Send worker"; 3]
  for step in ["Send worker: Palsodi", "Send worker: Mogri"] { tab.click(step) }
  expect tab.texts(buttons) == ["Recall worker", "Recall worker", "No worker free"]
}

test "once the workers have called, it's too late in an open village and on the Gauges screen" {
  tab = open_tab("/")
  for step in ["Send worker: Palsodi", "Send worker: Mogri"] { tab.click(step) }
  go_on_to_noon(tab)
  tab.press_in(css("#map-mogri"), "enter")
  expect tab.is_disabled(css("#village button", text: "Too late today"))
  tab.click(role(:tab, "Gauges"))
  expect tab.texts(css("tbody .buttons > :first-child")) == ["Too late today"; 25]
}
