// Steps that the tests of several screens take.
import test_tabs { BrowserTab, css }

pub fn ask_from_card(tab: BrowserTab, village: Str, farmer: Str) {
  tab.press_in(css("#map-{village}"), "enter")
  tab.click("Ask about the soil: {farmer}")
}

// For a morning with drafts that can't wait.
pub fn go_on_to_noon(tab: BrowserTab) {
  for step in ["Wait for noon", "Go on"] { tab.click(step) }
}

// A card's estimate and range, without what they rest on.
pub fn figures(tab: BrowserTab, field: Int) -> Text {
  tab.texts(css("#field-{field} .estimate"))[0].cut('.').0
}
