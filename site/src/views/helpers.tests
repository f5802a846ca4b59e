// The steps that page tests share.
//
// Unless it says otherwise, a page test plays monsoon 254, which the page opens with. On its first
// morning, Monday 5 July, which is day 14:
// - Mogri's gauge is clogged, which makes Vakodi's look too high, and Palsodi's has been silent for
//   two days. Belkhed has no gauge.
// - There are 23 drafts, 5 to irrigate and 18 to wait, and 2 of them can't wait for noon.
// - Baban Gaikwad of Anjvel has the driest field, which is number 103.
// - Lata Rathod of Mogri has field 75. Her draft is to irrigate, but her soil is really wet.
// - Sunita Pawar of Ambodi has field 0, and waters on Mondays.
// - Temple feeder has the morning's power, Market the afternoon's, and Hill and River the night's.
import json
import test_tabs { BrowserTab, css, open_tab }
import ../rules/district { Village }
import ../world/season { Move }

pub fn open_saved(saved: Str) -> BrowserTab {
  tab = open_tab("/")
  tab.store(:local, "season", saved)
  tab
}

// The save is written out here, and not by the page's own type, so that a change to its form shows.
pub fn open_after(moves: [Move], seed: Int = 254) -> BrowserTab {
  open_saved("\{\"seed\": {seed}, \"moves\": {json.encode(moves)}}")
}

pub fn ask_from_card(tab: BrowserTab, village: Str, farmer: Str) {
  tab.press_in(css("#map-{village}"), "enter")
  tab.click("Ask about the soil: {farmer}")
}

// For a morning with drafts that can't wait.
pub fn go_on_to_noon(tab: BrowserTab) {
  for step in ["Wait for noon", "Go on"] { tab.click(step) }
}

// A card's estimate and range, without what they rest on.
pub fn figures(tab: BrowserTab, field: Int) -> Text {
  tab.texts(css("#field-{field} .estimate"))[0].cut('.').0
}

pub fn skip_weeks(tab: BrowserTab, count: Int) {
  for _ in 0..count {
    for step in ["Season", "Skip a week…", "Skip"] { tab.click(step) }
  }
}

pub fn skip_to_review(tab: BrowserTab) {
  for step in ["Season", "Skip to the review…", "Skip"] { tab.click(step) }
}

pub fn approve_days(tab: BrowserTab, count: Int) {
  for _ in 0..count {
    for key in ["shift+a", "shift+n"] { tab.press(key) }
  }
}

// From the Desk, which is left showing the drafts.
pub fn send_worker(tab: BrowserTab, village: Village) {
  tab.press_in(css("#map-{village.name}"), "enter")
  tab.click(css("#village button", text: "Send worker"))
  tab.click("Close {village.label}")
}
