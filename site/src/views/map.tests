import test_tabs { BoundingBox, BrowserTab, css, open_tab }
import ../world/season { Move }
import ./helpers { map_figure, open_after, silence_gauges }

with test_tabs

// Ambodi's maize has 38 mm. At 6 a day, that goes below 24 on the third morning.
test "the map shows how long each village's driest field will last" {
  tab = open_tab("/")
  expect tab.count(css(".village")) == 40
  expect map_figure(tab, :ambodi) == "3 days" and map_figure(tab, :anjvel) == "Thirsty"
  expect tab.count(css("#map-ambodi.tone-fair")) == 1
    and tab.count(css("#map-ambodi .hatching")) == 0
  expect map_figure(tab, :belkhed).starts_with("≈")
    and tab.count(css("#map-belkhed .hatching")) == 1
}

// Palsodi weighs Gulvadi's 11 mm by 275 and Yelvan's 21 by 100, which gives 13.7.
test "a silent gauge's rain is borrowed and marked, and isn't shown as zero" {
  tab = open_tab("/")
  tab.click("Rain")
  expect [Village.chinchur, :ranjni, :palsodi].map(village => map_figure(tab, village))
    == ["24 mm", "0 mm", "≈ 14 mm"]
  expect tab.attribute(css("#map-palsodi"), "aria-label") == "Palsodi: 14 mm, borrowed"
  expect tab.count(css(".hatching")) == 15 + 1 and tab.count(css(".tank")) == 0
  expect tab.texts(css("#map-palsodi .gauge, #map-mogri .gauge")) == ["?", "!"]
}

test "the map shows the forecast and the power hours" {
  tab = open_tab("/")
  tab.click("Forecast")
  expect [Village.erandvi, :hivrani, :ambodi].map(village => map_figure(tab, village))
    == ["Dry", "Showers", "Good rain"]
  tab.click("Power")
  expect [Village.ambodi, :vadsar, :shivni].map(village => map_figure(tab, village))
    == ["22:00–04:00", "07:00–13:00", "13:00–19:00"]
}

test "the map shows which villages have no power, on the day of their feeder's shutdown" {
  tab = open_tab("/")
  for step in ["Approve all", "End the day", "Power"] { tab.click(step) }
  expect tab.is_visible("Tuesday 6 July") and map_figure(tab, :ambodi) == "No power"
  expect Village.all.count(village => map_figure(tab, village) == "No power") == 10
  expect tab.texts(css(".map .key li:has(.swatch)"))
    == ["Morning", "Afternoon", "Night", "Shutdown"]
}

test "with every gauge silenced, the rain is unknown everywhere and dry nowhere" {
  tab = open_tab("/")
  silence_gauges(tab, district.gauged_villages)
  tab.click("Rain")
  expect tab.texts(css(".village .figure")).count(shown => shown == "Unknown") == 40
  expect tab.count(css(".strip .unknown")) == 7 and tab.count(css(".strip .fell")) == 7
  expect tab.has_text(css("#queued-0 .chip-figure"), "assumed rain")
}

// Ambodi's fields hold 42, 48 and 38 mm of 60. Yesterday's 24 readings add up to 256 mm, and five
// times the square root of their mean is 16.3. With silent Palsodi as a zero, it would be 16.0.
test "the tanks and the rain bars are drawn to scale" {
  tab = open_tab("/")
  expect tab.attribute(css("#map-ambodi .water[x='-11']"), "height")?.to_float() == 7.0
  expect tab.attribute(css("#map-ambodi .water[x='-3']"), "height")?.to_float() == 8.0
  expect (tab.attribute(css(".fell[x='13']"), "height") else "").starts_with("16.3")
}

test "each village's land has the colour of its figure" {
  tab = open_tab("/")
  for layer in Layer.all {
    tab.click(layer.label)
    for i, village in Village.all {
      land = css(".land:nth-child({i + 1})")
      tone = (tab.attribute(land, "class") else "").words()
        .list()
        .first_where(it => it.starts_with("tone-"))
      expect tab.count(css("#map-{village.name}.{tone else "none"}")) == 1
      expect tab.attribute(land, "d") == tab.attribute(css("#map-{village.name} .border"), "d")
    }
  }
}

// A line's box has some room above and below its letters, which a neighbour may share.
fn collide(a: BoundingBox, b: BoundingBox) -> Bool {
  min(a.x + a.width, b.x + b.width) - max(a.x, b.x) > 2.0
    and min(a.y + a.height, b.y + b.height) - max(a.y, b.y) > 6.0
}

// Letters of 11 px have a box of 12.
fn expect_readable(tab: BrowserTab, width: Int) {
  words = tab.bounding_boxes(css(".village .name, .village .figure"))
  expect words.size == 80 and not tab.overflows_horizontally(css("html"))
  for i, box in words {
    expect box.height >= 12.0 and box.x >= 0.0 and box.x + box.width <= F64(width)
    other = words[..i].find_where(earlier => collide(box, earlier)) else continue
    panic("at {width} px, {Village.all[i / 2].label} runs into {Village.all[other / 2].label}")
  }
}

// Silencing gauges makes the soil's figures as long as they get.
test "on a phone, every name and figure is large enough to read, on the screen and in the clear" {
  set_time_limit(120s)
  tab = open_tab("/")
  silence_gauges(tab, district.gauged_villages[..14])
  for (width, height) in [(360, 740), (430, 900), (667, 375)] {
    tab.resize(width, height)
    for layer in Layer.all {
      tab.click(layer.label)
      expect_readable(tab, width)
    }
  }

  tab.resize(360, 740)
  tab.click(css("#map-mogri .name"))
  expect tab.texts(css("#village h2")) == ["Mogri"]
}

// Monsoon 24 has a long break up to day 72. Every gauge is silenced as it begins, for one day.
test "on a phone, the longest dry spells can be read too, with both of their marks" {
  set_time_limit(120s)
  moves = List.filled(46, Move.move_on)
    + district.gauged_villages.map(gauge => Move.silence(gauge))
    + [Move.move_on]
    + district.gauged_villages.map(gauge => Move.trust(gauge))
    + [Move.move_on; 11]
  tab = open_after(moves, seed: 24)
  tab.click("Dry spell")
  expect tab.count(css(".village .figure"), showing: "≈ 11 days?") >= 15
  for (width, height) in [(360, 740), (430, 900), (667, 375)] {
    tab.resize(width, height)
    expect_readable(tab, width)
  }
}

test "on a phone, the five layers' buttons fit in one row" {
  set_time_limit(120s)
  tab = open_tab("/")
  for width in [320, 360, 430] {
    tab.resize(width, 740)
    buttons = tab.bounding_boxes(css(".map .segmented button"))
    expect buttons.size == 5 and not tab.overflows_horizontally(css("html"))
    expect buttons.all(box => box.y == buttons[0].y and box.x + box.width <= F64(width))
  }
}
