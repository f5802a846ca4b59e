// Steps that the tests of several screens take.
import test_tabs { BrowserTab, css }
import ../rules/district { Village }

pub fn ask_from_card(tab: BrowserTab, village: Str, farmer: Str) {
  tab.press_in(css("#map-{village}"), "enter")
  tab.click("Ask about the soil: {farmer}")
}

// For a morning with drafts that can't wait.
pub fn go_on_to_noon(tab: BrowserTab) {
  for step in ["Wait for noon", "Go on"] { tab.click(step) }
}

// A card's estimate and range, without what they rest on.
pub fn figures(tab: BrowserTab, field: Int) -> Text {
  tab.texts(css("#field-{field} .estimate"))[0].cut('.').0
}

pub fn skip_weeks(tab: BrowserTab, count: Int) {
  for _ in 0..count {
    for step in ["Season", "Skip a week…", "Skip"] { tab.click(step) }
  }
}

pub fn skip_to_review(tab: BrowserTab) {
  for step in ["Season", "Skip to the review…", "Skip"] { tab.click(step) }
}

pub fn approve_days(tab: BrowserTab, count: Int) {
  for _ in 0..count {
    for key in ["shift+a", "shift+n"] { tab.press(key) }
  }
}

// From the Desk, which is left showing the drafts.
pub fn send_worker(tab: BrowserTab, village: Village) {
  tab.press_in(css("#map-{village.name}"), "enter")
  tab.click(css("#village button", text: "Send worker"))
  tab.click("Close {village.label}")
}
