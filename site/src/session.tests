import test_tabs { css, open_tab }

with test_tabs

test "a reload keeps the day, the messages, the silences and the workers" {
  tab = open_tab("/")
  tab.click("Approve for Baban Gaikwad")
  tab.click("Silence gauge: Mogri")
  tab.click("Send worker: Palsodi")
  before = tab.screen()
  tab.reload()
  expect tab.screen() == before and tab.is_visible("Correct to wait: Baban Gaikwad")
}

test "a second tab's conflicting advice goes out as a correction" {
  (first, second) = (open_tab("/"), open_tab("/"))
  first.click("Approve for Baban Gaikwad")
  second.click("Correct to wait: Baban Gaikwad")
  second.click("Send it")
  expect first.count(css(".sms.sent")) == 2 and first.count(css(".sms.correction")) == 1
}

test "two tabs that end the same day end just one" {
  (first, second) = (open_tab("/"), open_tab("/"))
  for tab in [first, second] { tab.click("End the day") }
  for tab in [first, second] { tab.click("Go on") }
  expect first.is_visible("Tuesday 6 July") and second.has_text(css(".toast"), "another tab")
}

test "yesterday's draft isn't sent from a tab that has fallen behind" {
  tab = open_tab("/")
  tab.store(:local, "season", json.encode(Saved { seed: 254, moves: [:move_on] }), is_heard: false)
  tab.click("Approve for Baban Gaikwad")
  expect tab.is_visible("Tuesday 6 July") and tab.count(css(".sms.sent")) == 0
}

test "a save that can't be read gives a new season, and says so" {
  tab = open_tab("/")
  tab.store(:local, "season", `{"seed": -3}`)
  tab.reload()
  expect tab.is_visible("Monday 5 July") and tab.has_text(css(".alert"), "couldn't be read")
}
