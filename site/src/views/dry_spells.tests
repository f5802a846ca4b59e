// Dry spells as the page shows them, in monsoon 254.
import test_tabs { BrowserTab, css, open_tab, role }
import ../rules/calendar
import ../rules/district { Village }
import ../rules/logbook { Logbook }
import ../rules/rain
import ../world/season { Monsoon, Move, Season }
import ./helpers {
  ask_from_card, go_on_to_noon, map_figure, open_after, open_village, send_worker, silence_gauges,
  skip_to_review, skip_weeks,
}

with test_tabs

fn open_layer() -> BrowserTab {
  tab = open_tab("/")
  tab.click("Dry spell")
  tab
}

// What the key says of a village's colour.
fn shade(tab: BrowserTab, village: Village) -> Text {
  classes = tab.attribute(css("#map-{village.name}"), "class") else panic("a village has classes")
  tone = classes.words().list().first_where(it => it.starts_with("tone-")) else panic("no tone")
  tab.texts(css(".map .key li:has(.{tone})"))[0]
}

// Opens a village, and reads the line under its week of rain.
fn line(tab: BrowserTab, village: Village) -> Text {
  open_village(tab, village)
  tab.texts(css("#village .rain-week + .spell"))[0]
}

test "the layer comes after the rain, with its caption and its key" {
  tab = open_layer()
  expect tab.texts(css(".map .segmented button"))
    == ["Soil water", "Rain", "Dry spell", "Forecast", "Power"]
  expect tab.is_visible("Days since the last rainy day, of 3 mm or more")
  expect tab.texts(css(".map .key li"))[..6] == [
    "0–2",
    "3–6",
    "7–13",
    "14 or more",
    "≈ Uses rain borrowed from neighbours",
    "A figure that ends with ? rests on assumed rain",
  ]
}

test "a village shows the days since its last rainy day" {
  tab = open_layer()
  expect map_figure(tab, :ranjni) == "7 days" and shade(tab, :ranjni) == "7–13"
  expect line(tab, :ranjni) == "Dry spell: 7 days. Last rainy day: 27 Jun, 16 mm."
  expect map_figure(tab, :chinchur) == "0 days"
  tab.click("Power")
  expect tab.is_visible("Dry spell: 7 days. Last rainy day: 27 Jun, 16 mm.")
  expect line(tab, :chinchur) == "Dry spell: 0 days. Last rainy day: 4 Jul, 24 mm."
}

// Mogri's gauge is clogged, but the desk hasn't been told so.
test "with no rainy day the spell is the whole record, which is one more than after 21 June" {
  tab = open_layer()
  expect map_figure(tab, :ambodi) == "14 days" and shade(tab, :ambodi) == "14 or more"
  expect line(tab, :ambodi) == "Dry spell: 14 days. No rainy day on record."
  expect map_figure(tab, :mogri) == "13 days" and shade(tab, :mogri) == "7–13"
  expect line(tab, :mogri) == "Dry spell: 13 days. Last rainy day: 21 Jun, 8 mm."
}

test "a day of 3 mm is rainy, and one of 2 mm lengthens the spell" {
  tab = open_layer()
  expect map_figure(tab, :sonvadi) == "0 days" and map_figure(tab, :anjvel) == "7 days"
  for step in ["Approve all", "End the day"] { tab.click(step) }
  expect [Village.sonvadi, :ambodi, :anjvel].map(village => map_figure(tab, village))
    == ["1 day", "0 days", "8 days"]
  expect line(tab, :sonvadi) == "Dry spell: 1 day. Last rainy day: 4 Jul, 3 mm."
}

// Both will have had rain by tomorrow morning.
test "at noon, a spell still ends with yesterday" {
  tab = open_layer()
  ask_from_card(tab, :mogri, "Lata Rathod")
  go_on_to_noon(tab)
  expect map_figure(tab, :ambodi) == "14 days" and map_figure(tab, :ranjni) == "7 days"
}

test "spells follow a skip, and are the same after a reload" {
  tab = open_layer()
  skip_weeks(tab, 2)
  expect map_figure(tab, :mogri) == "27 days"
  expect map_figure(tab, :yelvan) == "2 days" and shade(tab, :yelvan) == "0–2"
  expect map_figure(tab, :takvel) == "3 days" and shade(tab, :takvel) == "3–6"
  before = tab.texts(css(".village .figure"))
  tab.reload()
  tab.click("Dry spell")
  expect before.size == 40 and tab.texts(css(".village .figure")) == before
}

// Nandvel's gauge has been clogged for weeks, which the review gives away and the map doesn't.
test "the review's counts are as they were, and the spells outlast the season" {
  tab = open_layer()
  skip_to_review(tab)
  expect tab.texts(css(".measure strong")) == ["152", "230"]
  tab.click(role(:tab, "Desk"))
  expect map_figure(tab, :bhendol) == "24 days" and map_figure(tab, :nandvel) == "23 days"
  expect line(tab, :bhendol) == "Dry spell: 24 days. Last rainy day: 19 Aug, 9 mm."
}

// Dahivel's gauge sent nothing on 28 June and 3 July. Devtala's only gap was before its last rain.
test "a spell that uses borrowed rain is marked and hatched" {
  tab = open_layer()
  expect [Village.hivrani, :palsodi, :dahivel, :devtala].map(village => map_figure(tab, village))
    == ["≈ 7 days", "≈ 0 days", "≈ 13 days", "0 days"]
  expect tab.name_of(css("#map-dahivel")) == "Dahivel: 13 days, borrowed"
  expect tab.count(css("#map-dahivel .hatching")) == 1 and tab.count(css(".hatching")) == 15 + 2
  expect line(tab, :dahivel)
    == "Dry spell: ≈ 13 days. Last rainy day: 21 Jun, 12 mm. Uses rain borrowed from neighbours."
  expect line(tab, :palsodi)
    == "Dry spell: ≈ 0 days. Last rainy day: 4 Jul, ≈ 14 mm. Uses rain borrowed from neighbours."
}

test "a spell is reworked when its gauge is silenced, and when it's trusted again" {
  tab = open_layer()
  tab.click("Silence gauge: Mogri")
  expect map_figure(tab, :mogri) == "≈ 0 days"
  tab.click("Trust gauge: Mogri")
  expect map_figure(tab, :mogri) == "13 days"
}

test "with every gauge silenced, no village is said to have been dry" {
  tab = open_layer()
  silence_gauges(tab, district.gauged_villages)
  expect tab.texts(css(".village .figure")) == ["0 days?"; 40]
  expect tab.name_of(css("#map-ambodi")) == "Ambodi: 0 days, assumed"
}

test "a spell that ends at assumed rain says that it may be longer" {
  tab = open_layer()
  tab.click(role(:tab, "Gauges"))
  for step in ["Silence gauge: Jambhli", "Silence gauge: Ambodi", "Ambodi"] { tab.click(step) }
  expect map_figure(tab, :ambodi) == "0 days?"
  expect line(tab, :ambodi)
    == "Dry spell: 0 days? Last rainy day: 4 Jul, 5 mm assumed. No trusted gauge in reach reported that day, so the spell may be longer."
}

// A plain version, which counts forwards from 21 June and doesn't use the survey.
fn counted(log: Logbook, village: Village) -> (Int, Text, Text) {
  var days = 0, mark = "", query = "", last = "No rainy day on record."
  for day in 0..log.today() {
    fell = rain.estimate(village, log.trusted_readings(day))
    days += 1
    if fell.mm > 2 {
      days = 0
      mark = ""
      query = if fell.source is :assumed { "?" } else { "" }
      last = "Last rainy day: {calendar.short_date(day)}, "
    }

    if fell.source is :borrowed(_) { mark = "≈ " }
  }

  (days, "{mark}{days} {if days == 1 { "day" } else { "days" }}{query}", last)
}

// Three gauges are silenced and then trusted again, which leaves the north-east a gap. It's noon,
// and a worker has just found Mogri's gauge clogged.
test "every village's spell is the same on the map, in its panel and counted from the logbook" {
  set_time_limit(120s)

  // Only while Palsodi's battery is flat does a spell have both marks.
  (days_played, kinds_of_mark) = each((14, 4), (20, 3))
  gauges = [Village.gulvadi, :palsodi, :yelvan]
  moves = List.filled(days_played, Move.move_on)
    + gauges.map(gauge => Move.silence(gauge))
    + [Move.move_on]
    + gauges.map(gauge => Move.trust(gauge))
    + [Move.move_on, :move_on, :send_worker(:mogri), :move_on]
  log = Season(Monsoon(254), moves: moves).logbook
  tab = open_after(moves)
  tab.click("Dry spell")
  var marks = Set<(Bool, Bool)>()
  for village in Village.all {
    (days, length, last) = counted(log, village)
    expect map_figure(tab, village) == length
    band = [3, 7, 14].count(least => days >= least)
    expect shade(tab, village) == ["0–2", "3–6", "7–13", "14 or more"][band]
    stop = if length.ends_with("?") { "" } else { "." }
    expect line(tab, village).starts_with("Dry spell: {length}{stop} {last}")
    _ = marks.add((length.starts_with("≈"), length.ends_with("?")))
  }

  expect marks.size == kinds_of_mark
}
