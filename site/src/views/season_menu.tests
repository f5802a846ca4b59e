import test_tabs { css, open_tab }
import ./helpers { click_village, skip_to_review, skip_weeks }

with test_tabs

test "skipping a week asks first, and hears the workers who are out" {
  tab = open_tab("/")
  tab.click("Send worker: Mogri")
  for step in ["Season", "Skip a week…", "Cancel"] { tab.click(step) }
  expect tab.is_visible("Monday 5 July")
  skip_weeks(tab, 1)
  expect tab.is_visible("Monday 12 July")
  click_village(tab, :mogri)
  expect tab.has_text(css("#rain"), "Visited on 5 Jul.")
}

test "skipping the whole season is the same as approving every draft unchecked" {
  tab = open_tab("/")
  skip_to_review(tab)
  expect tab.texts(css(".verdict")) == [
    "You did better than giving no advice, and did just the same as approving every draft unchecked.",
  ]
  expect tab.texts(css(".measure strong")) == ["152", "230"]
  tab.click("Play again")
  tab.click("Start")
  expect tab.is_visible("5 to irrigate · 18 to wait · 0 sent")
}

test "a new season needs a real monsoon, and replaces the old one only when it's started" {
  tab = open_tab("/")
  tab.click("Approve all")
  for step in ["Season", "New season…"] { tab.click(step) }
  for mistake in ["", "0", "wet"] {
    tab.type(css("#seed"), mistake)
    expect tab.is_disabled("Start")
  }

  tab.click("Cancel")
  expect tab.count(css(".sms.sent")) == 23
  for step in ["Season", "New season…"] { tab.click(step) }
  tab.type(css("#seed"), "10")
  tab.click("Start")
  expect tab.count(css(".sms.sent")) == 0
  expect tab.has_text(css("#gauges-to-check"), "Kavthal has been silent for 4 days.")
}
