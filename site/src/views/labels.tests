// Reads every field's and village's labels off each screen, on a day when some estimates are the
// village's own, some borrowed and some assumed.
import json
import test_tabs { BrowserTab, css, open_tab, role }
import ../rules/logbook { Logbook }
import ../rules/survey { Survey }
import ../world/season { Monsoon, Move, Season }

with test_tabs

// It's noon on that day. Three silenced gauges leave the north-east with none in reach.
fn open_midseason(day: Int = 30) -> (BrowserTab, Logbook) {
  monsoon = Monsoon(254)
  var begun = Season(monsoon)
  moves = begun.approve_until(monsoon, day)
    + [Move.silence(:gulvadi), :silence(:palsodi), :silence(:yelvan)]
    + [Move.send_worker(:shivni), :move_on]
  tab = open_tab("/")
  tab.store(:local, "season", "\{\"seed\": 254, \"moves\": {json.encode(moves)}}")
  (tab, Season(monsoon, moves: moves).logbook)
}

fn expect_chip(chip: Str, is_borrowed: Bool) {
  expect chip.starts_with("≈") == is_borrowed and chip.ends_with("borrowed rain") == is_borrowed
}

test "the Fields screen marks each figure of a borrowed estimate, and no others" {
  set_time_limit(120s)
  (tab, log) = open_midseason()
  survey = Survey(log)
  tab.click(role(:tab, "Fields"))
  var marks = List<Bool>()
  for page in 1..=5 {
    if page > 1 { tab.click("Next page") }
    for row in tab.texts(css("tbody tr > *")).chunks(7) {
      [farmer, village, _, chip, water, doubt, basis] = row else panic("a row has seven cells")
      field =
        district.all_fields.first_where(it => it.farmer == farmer) else panic("no such farmer")
      estimate = survey.estimate(field.id, 30)
      mark = if estimate.is_borrowed() { "≈ " } else { "" }
      expect village == field.village().label
      expect water == "{mark}{estimate.best}" and doubt == "{mark}{estimate.high - estimate.low}"
      expect basis.contains("borrowed") == estimate.is_borrowed()
      expect basis.contains("assumed") == (estimate.basis.assumed_days > 0)
      expect_chip(chip, estimate.is_borrowed())
      marks.push(estimate.is_borrowed())
    }
  }

  expect marks.size == 120 and marks.has(true) and marks.has(false)
}

test "the map, the queue and each village's cards mark just the borrowed estimates" {
  set_time_limit(120s)
  (tab, log) = open_midseason()
  survey = Survey(log)
  var queued = List<Bool>()
  for field in district.all_fields {
    is_borrowed = survey.estimate(field.id, 30).is_borrowed()
    [sms] = tab.texts(css("#queued-{field.id} .sms")) else continue
    expect sms.ends_with("(Estimate uses neighbours' gauges.)") == is_borrowed
    expect_chip(tab.texts(css("#queued-{field.id} .chip-figure"))[0], is_borrowed)
    queued.push(is_borrowed)
  }

  expect queued.has(true) and queued.has(false)
  for village in Village.all {
    marks = village.fields().map(field => survey.estimate(field.id, 30).is_borrowed())
    expect tab.has_text(css("#map-{village.name} .figure"), "≈") == marks.has(true)
    expect (tab.count(css("#map-{village.name} .hatching")) == 1) == marks.has(true)
    tab.press_in(css("#map-{village.name}"), "enter")
    expect tab.texts(css("#village .estimate")).map(said => said.contains("borrowed")) == marks
    chips = tab.texts(css("#village .chip-figure"))
    for i, is_borrowed in marks { expect_chip(chips[i], is_borrowed) }
  }
}

fn number(text: Str) -> F64 { text.to_float() else panic("a path has numbers") }

// The x of each point in a path such as "M0,38 15,38M45,38 75,38", with a list for each stroke.
fn strokes(path: Text?) -> List<List<F64>> {
  drawn = (path else "").split('M').list()
  drawn[1..].map(stroke => stroke.words().list().map(point => number(point.cut(',').0)))
}

test "every chart hatches just the mornings whose estimates were borrowed" {
  set_time_limit(120s)
  (first, last) = each((9, 30), (0, 84))
  (tab, log) = open_midseason(day: last)
  survey = Survey(log)
  var mixed = 0
  for village in Village.all {
    tab.press_in(css("#map-{village.name}"), "enter")
    for field in village.fields() {
      marks =
        List.filled_by(last - first + 1, i => survey.estimate(field.id, first + i).is_borrowed())
      chart = "#field-{field.id} .water-chart"
      expect tab.has_text(css(chart), "borrowed") == marks.has(true)
      expect tab.name_of(css(chart)).contains("borrowed") == marks.has(true)
      mornings = strokes(tab.attribute(css("{chart} .best"), "d"))[0]
      hatched = strokes(tab.attribute(css("{chart} .borrowed-days"), "d"))
      expect mornings.map(x => hatched.any(ends => ends[0] <= x <= ends[1])) == marks
      if marks.has(true) and marks.has(false) { mixed += 1 }
    }
  }

  expect mixed > 0
}

// What "Desk uses" should say, going by the readings. Only a borrowed amount is the survey's.
fn used(log: Logbook, survey: Survey, village: Village, day: Int) -> Text {
  trusted = log.past[day].readings.filter(said => said.gauge is not :gulvadi | :palsodi | :yelvan)
  if trusted.first_where(said => said.gauge == village) is some(own) { return "{own.mm}" }
  has_lender = trusted.any(said => village.squared_distance(said.gauge) <= 100 * 100)
  if has_lender { "≈{survey.rain(village, day).mm}" } else { "5?" }
}

test "each village's week of rain tells its own readings from borrowed and assumed ones" {
  set_time_limit(120s)
  (tab, log) = open_midseason()
  survey = Survey(log)
  tab.click("Rain")
  var seen = List<Text>()
  for village in Village.all {
    week = List.filled_by(7, i => used(log, survey, village, 23 + i))
    on_map = if week[6] == "5?" { "Unknown" } else { "{week[6].replace("≈", "≈ ")} mm" }
    expect tab.texts(css("#map-{village.name} .figure")) == [on_map]
    tab.press_in(css("#map-{village.name}"), "enter")
    expect tab.texts(css(".used > *")) == week
    expect tab.texts(css(".used > .borrowed")) == week.filter(shown => shown.starts_with("≈"))
    seen.extend(week)
  }

  expect seen.has("0") and seen.has("≈0") and seen.has("5?")
}
