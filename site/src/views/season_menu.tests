import test_tabs { BrowserTab, css, open_tab }

with test_tabs

fn choose(tab: BrowserTab, item: Str) {
  tab.click("Season")
  tab.click(item)
}

test "skipping a week asks first, and hears the workers who are out" {
  tab = open_tab("/")
  tab.click("Send worker: Mogri")
  choose(tab, "Skip a week…")
  tab.click("Cancel")
  expect tab.is_visible("Monday 5 July")
  choose(tab, "Skip a week…")
  tab.click("Skip")
  expect tab.is_visible("Monday 12 July")
  tab.click(css("#map-mogri"))
  expect tab.has_text(css("#rain"), "Visited on 5 Jul.")
}

test "skipping the whole season is the same as approving every draft unchecked" {
  tab = open_tab("/")
  choose(tab, "Skip to the review…")
  tab.click("Skip")
  expect tab.texts(css(".verdict")) == [
    "You did better than giving no advice, and did just the same as approving every draft unchecked.",
  ]
  expect tab.texts(css(".measure strong")) == ["152", "230"]
  tab.click("Play again")
  tab.click("Start")
  expect tab.is_visible("5 to irrigate · 18 to wait · 0 sent")
}

test "a new season needs a real monsoon, and replaces the old one only when it's started" {
  tab = open_tab("/")
  tab.click("Approve all")
  choose(tab, "New season…")
  for mistake in ["", "0", "wet"] {
    tab.type(css("#seed"), mistake)
    expect tab.is_disabled("Start")
  }

  tab.click("Cancel")
  expect tab.count(css(".sms.sent")) == 23
  choose(tab, "New season…")
  tab.type(css("#seed"), "10")
  tab.click("Start")
  expect tab.count(css(".sms.sent")) == 0
  expect tab.has_text(css("#doubts"), "Kavthal has been silent for 4 days.")
}
