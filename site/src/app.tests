import test_tabs { css, open_tab, role }
import ./views/helpers { skip_to_review }

with test_tabs

test "a day can be played from the keyboard, and the welcome lasts just that day" {
  tab = open_tab("/")
  tab.press("shift+a")
  expect tab.count(css(".sms.sent")) == 23 and tab.count(css(".welcome")) == 1
  tab.press("shift+n")
  expect tab.is_visible("Tuesday 6 July") and tab.count(css(".welcome")) == 0
}

test "keys don't approve drafts that are out of sight, or act while searching" {
  tab = open_tab("/")
  tab.click(role(:tab, "Fields"))
  tab.press("shift+a")
  tab.press_in(css("input[type=search]"), "shift+n")
  tab.click(role(:tab, "Desk"))
  expect tab.is_visible("5 to irrigate · 18 to wait · 0 sent")
}

test "no key, on any screen, changes what's saved once the season is over" {
  tab = open_tab("/")
  skip_to_review(tab)
  finished = tab.stored(:local, "season")
  for screen in Screen.all {
    tab.click(role(:tab, screen.label))
    for command in help.keys {
      for key in [command.keys[..], "escape"] { tab.press(key) }
      expect tab.stored(:local, "season") == finished
    }
  }
}

test "the guide opens and closes" {
  tab = open_tab("/")
  tab.click("How it works")
  expect tab.is_visible("Estimates") and tab.has_text(css(".guide"), "ask up to six farmers")
  expect tab.has_text(css(".guide"), "dry spell is the days since it last had 3 mm or more")
  tab.click("Close")
  expect not tab.is_visible("Estimates")
}

test "a question mark opens the guide" {
  tab = open_tab("/")
  tab.press("?")
  expect tab.texts(css("dialog h2")) == ["How it works"]
  tab.click("Close")
  expect tab.count(css("dialog")) == 0
}

test "once the season is over, the header and the Desk say so" {
  tab = open_tab("/")
  skip_to_review(tab)
  tab.click(role(:tab, "Desk"))
  expect tab.texts(css(".date > *")) == ["Monday 13 September", "The season is over"]
  expect tab.is_visible("The season is over. Open a village to see what was really in its fields.")
}

test "every screen fits a phone, at the season's start and at its end" {
  set_time_limit(120s)
  tab = open_tab("/")
  tab.resize(375, 740)
  for is_over in [false, true] {
    if is_over { skip_to_review(tab) }
    for screen in Screen.all {
      tab.click(role(:tab, screen.label))
      expect not tab.overflows_horizontally(css("html"))
    }
  }
}

test "clicking about at random breaks nothing" {
  set_time_limit(120s)
  open_tab("/").run_random_steps(60)
}
