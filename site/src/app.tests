// These play monsoon 10, which the page opens with. On its first morning, Vadsar's gauge is clogged
// and Kavthal's has been silent for four days. Yesterday, Chinchur and Devtala had 48 mm, Mohtek
// 34, Umbrol 13, Jambhli 7, Yelvan 6 and Ambodi 1.
import test_tabs { BrowserTab, css, open_tab }

with test_tabs

fn figure(tab: BrowserTab, village: Str) -> Text { tab.texts(css("#map-{village} .figure"))[0] }

// Ambodi's maize was full at 60 mm, and has since had 1 and used 8. At 4 a day, 53 mm goes below 24
// on the eighth morning.
test "the map shows how long each village's driest field will last" {
  tab = open_tab("/")
  expect tab.count(css(".village")) == 40
  expect figure(tab, "ambodi") == "8 days"
  expect tab.count(css("#map-ambodi.tone-moist")) == 1
    and tab.count(css("#map-ambodi .hatching")) == 0
  expect figure(tab, "belkhed").starts_with("≈") and tab.count(css("#map-belkhed .hatching")) == 1
}

// Kavthal weighs Umbrol, Chinchur and Jambhli by 352, 264 and 237, which gives 22.2 mm.
test "a silent gauge's rain is borrowed and labelled, and isn't shown as zero" {
  tab = open_tab("/")
  tab.click("Rain")
  expect ["chinchur", "ranjni", "kavthal"].map(village => figure(tab, village))
    == ["48 mm", "0 mm", "≈ 22 mm"]
  expect tab.attribute(css("#map-kavthal"), "aria-label") == "Kavthal: 22 mm, borrowed"
  expect tab.count(css(".hatching")) == 15 + 1
  expect tab.texts(css("#map-kavthal .gauge, #map-vadsar .gauge")) == ["?", "!"]
}

test "the map shows the forecast and the power hours" {
  tab = open_tab("/")
  tab.click("Forecast")
  expect ["ambodi", "hivrani", "ranjni"].map(village => figure(tab, village))
    == ["Dry", "Showers", "Good rain"]
  tab.click("Power")
  expect ["ambodi", "vadsar", "shivni"].map(village => figure(tab, village))
    == ["22:00–04:00", "07:00–13:00", "13:00–19:00"]
}
