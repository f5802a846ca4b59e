import test_tabs { css, open_tab, role }
import ./views/helpers { card_estimate, click_village, skip_to_review }

with test_tabs

test "the day in README.md runs as it's shown" {
  tab = open_tab("/")
  expect tab.is_visible("Monday 5 July") and tab.is_visible("5 to irrigate · 18 to wait · 0 sent")
  tab.click("Approve all")

  expect tab.is_visible("Mogri has lately read 0 mm, against 20 nearby.")
  click_village(tab, :mogri)
  expect card_estimate(tab, 75) == "34 of 60 mm, but could be 7 to 37"
  expect tab.texts(css("#field-75 .sms.sent")) == [
    "Lata Rathod: irrigate today, 22:00–00:00, while the power is on. Your field is running dry.",
  ]

  tab.click(css("#village button", text: "Send worker"))
  tab.click("Wait for noon")
  expect tab.texts(css("#workers p"))
    == ["Mogri: The fields were measured. The gauge was clogged, and read zero. It's mended now."]
  expect tab.texts(css("#field-75 .estimate")) == ["54 of 60 mm. Measured this morning."]
  expect tab.texts(css("#field-75 .sms:not(.sent)")) == [
    "CORRECTION to today's last message. Lata Rathod: wait, don't irrigate today. Your soil has enough water for now.",
  ]

  tab.click(css("#field-75 button", text: "Approve"))
  tab.click("End the day")
  expect tab.is_visible("Tuesday 6 July")
}

test "a day can be played from the keyboard, and the welcome lasts just that day" {
  tab = open_tab("/")
  tab.press("shift+a")
  expect tab.count(css(".sms.sent")) == 23 and tab.count(css(".welcome")) == 1
  tab.press("shift+n")
  expect tab.is_visible("Tuesday 6 July") and tab.count(css(".welcome")) == 0
}

test "keys don't approve drafts that are out of sight, or act while searching" {
  tab = open_tab("/")
  tab.click(role(:tab, "Fields"))
  tab.press("shift+a")
  tab.press_in(css("input[type=search]"), "shift+n")
  tab.click(role(:tab, "Desk"))
  expect tab.is_visible("5 to irrigate · 18 to wait · 0 sent")
}

test "no key, on any screen, changes what's saved once the season is over" {
  tab = open_tab("/")
  skip_to_review(tab)
  finished = tab.stored(:local, "season")
  for screen in Screen.all {
    tab.click(role(:tab, screen.label))
    for command in help.keys {
      for key in [command.keys[..], "escape"] { tab.press(key) }
      expect tab.stored(:local, "season") == finished
    }
  }
}

test "the guide opens and closes" {
  tab = open_tab("/")
  tab.click("How it works")
  expect tab.is_visible("Estimates") and tab.has_text(css(".guide"), "ask up to six farmers")
  expect tab.has_text(css(".guide"), "dry spell is the days since it last had 3 mm or more")
  tab.click("Close")
  expect not tab.is_visible("Estimates")
}

test "a question mark opens the guide" {
  tab = open_tab("/")
  tab.press("?")
  expect tab.texts(css("dialog h2")) == ["How it works"]
  tab.click("Close")
  expect tab.count(css("dialog")) == 0
}

test "once the season is over, the header and the Desk say so" {
  tab = open_tab("/")
  skip_to_review(tab)
  tab.click(role(:tab, "Desk"))
  expect tab.texts(css(".date > *")) == ["Monday 13 September", "The season is over"]
  expect tab.is_visible("The season is over. Open a village to see what was really in its fields.")
}

test "every screen fits a phone, at the season's start and at its end" {
  set_time_limit(120s)
  tab = open_tab("/")
  tab.resize(375, 740)
  for is_over in [false, true] {
    if is_over { skip_to_review(tab) }
    for screen in Screen.all {
      tab.click(role(:tab, screen.label))
      expect not tab.overflows_horizontally(css("html"))
    }
  }
}

test "clicking about at random breaks nothing" {
  set_time_limit(120s)
  open_tab("/").run_random_steps(60)
}
