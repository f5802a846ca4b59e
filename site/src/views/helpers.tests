// The steps that page tests share.
//
// Unless it says otherwise, a page test plays monsoon 254, which the page opens with. On its first
// morning, Monday 5 July, which is day 14:
// - Mogri's gauge is clogged, which makes Vakodi's look too high, and Palsodi's has been silent for
//   two days. Belkhed has no gauge.
// - There are 23 drafts, 5 to irrigate and 18 to wait, and 2 of them can't wait for noon.
// - Baban Gaikwad of Anjvel has the driest field, which is number 103.
// - Lata Rathod of Mogri has field 75. Her draft is to irrigate, but her soil is really wet.
// - Sunita Pawar of Ambodi has field 0, and waters on Mondays.
// - Temple feeder has the morning's power, Market the afternoon's, and Hill and River the night's.
import json
import test_tabs { BrowserTab, css, open_tab, role }
import ../rules/district { FieldId, Village }
import ../rules/outbox { Advice, Draft }
import ../world/season { Move }

pub fn open_saved(saved: Str) -> BrowserTab {
  tab = open_tab("/")
  tab.store(:local, "season", saved)
  tab
}

// The save is written out here, and not by the page's own type, so that a change to its form shows.
pub fn open_after(moves: [Move], seed: Int = 254) -> BrowserTab {
  open_saved("\{\"seed\": {seed}, \"moves\": {json.encode(moves)}}")
}

// A message of the adviser's own, as a move for `open_after`.
pub fn say(field: FieldId, advice: Advice) -> Move {
  :send(Draft { field, advice, reason: :advisers_call, is_borrowed: false })
}

pub fn say_wait(field: FieldId) -> Move { say(field, :wait) }

// From the map, by the keyboard.
pub fn open_village(tab: BrowserTab, village: Village) {
  tab.press_in(css("#map-{village.name}"), "enter")
}

pub fn click_village(tab: BrowserTab, village: Village) { tab.click(css("#map-{village.name}")) }

// The village is left open.
pub fn ask_from_card(tab: BrowserTab, village: Village, farmer: Str) {
  open_village(tab, village)
  tab.click("Ask about the soil: {farmer}")
}

// From the Desk, which is left showing the drafts.
pub fn send_worker(tab: BrowserTab, village: Village) {
  open_village(tab, village)
  tab.click(css("#village button", text: "Send worker"))
  tab.click("Close {village.label}")
}

// From the Gauges screen, and then back to the Desk.
pub fn silence_gauges(tab: BrowserTab, gauges: [Village]) {
  tab.click(role(:tab, "Gauges"))
  for gauge in gauges { tab.click("Silence gauge: {gauge.label}") }
  tab.click(role(:tab, "Desk"))
}

// It fails unless she's warned of drafts that can't wait.
pub fn go_on_to_noon(tab: BrowserTab) {
  for step in ["Wait for noon", "Go on"] { tab.click(step) }
}

// It fails unless she's warned of drafts that will be dropped.
pub fn go_on_to_tomorrow(tab: BrowserTab) {
  for step in ["End the day", "Go on"] { tab.click(step) }
}

pub fn click_past_any_warning(tab: BrowserTab, button: Str) {
  tab.click(button)
  if tab.is_visible("Go on") { tab.click("Go on") }
}

pub fn approve_days(tab: BrowserTab, count: Int) {
  for _ in 0..count {
    for key in ["shift+a", "shift+n"] { tab.press(key) }
  }
}

pub fn skip_weeks(tab: BrowserTab, count: Int) {
  for _ in 0..count {
    for step in ["Season", "Skip a week…", "Skip"] { tab.click(step) }
  }
}

pub fn skip_to_review(tab: BrowserTab) {
  for step in ["Season", "Skip to the review…", "Skip"] { tab.click(step) }
}

// What's written under a village's name, on the layer that's showing.
pub fn map_figure(tab: BrowserTab, village: Village) -> Text {
  [figure] = tab.texts(css("#map-{village.name} .figure")) else panic("a village has one figure")
  figure
}

// A card's estimate and range, without what they rest on.
pub fn card_estimate(tab: BrowserTab, field: FieldId) -> Text {
  tab.texts(css("#field-{field} .estimate"))[0].cut('.').0
}

// Each row of the Gauges screen, as in "Mogri: Reporting". It goes back to the Desk.
pub fn gauge_statuses(tab: BrowserTab) -> List<Text> {
  tab.click(role(:tab, "Gauges"))
  cells = tab.texts(css("tbody tr > :nth-child(-n+2)"))
  tab.click(role(:tab, "Desk"))
  cells.chunks(2).map(row => row.join(": "))
}
