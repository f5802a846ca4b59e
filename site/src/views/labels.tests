// Reads every field's and village's marks off each screen, on a day when some estimates are the
// village's own, some borrowed, some assumed and some both.
import test_tabs { BrowserTab, css, open_tab, role }
import ../rules/logbook { Logbook }
import ../rules/moisture { Estimate }
import ../rules/survey { Survey }
import ../world/season { Monsoon, Move, Season }
import ./helpers { go_on_to_noon, map_figure, open_after, open_saved, open_village, silence_gauges }

with test_tabs

// It's noon on that day. Three silenced gauges leave the north-east with none in reach.
fn open_midseason(day: Int = 30) -> (BrowserTab, Logbook) {
  monsoon = Monsoon(254)
  var begun = Season(monsoon)
  moves = begun.approve_until(monsoon, day)
    + [Move.silence(:gulvadi), :silence(:palsodi), :silence(:yelvan)]
    + [Move.send_worker(:shivni), :move_on]
  (open_after(moves), Season(monsoon, moves: moves).logbook)
}

fn expect_chip(chip: Str, estimate: Estimate) {
  (is_borrowed, is_assumed) = marks_of(estimate)
  expect chip.starts_with("≈") == is_borrowed and chip.ends_with("borrowed rain") == is_borrowed
  expect chip.contains("? assumed rain") == is_assumed and chip.has('?') == is_assumed
  expect chip.contains("assumed") == is_assumed
}

fn marks_of(estimate: Estimate) -> (Bool, Bool) {
  (estimate.is_borrowed(), estimate.basis.assumed_days > 0)
}

// There are four kinds: with neither mark, with either and with both.
fn has_every_kind(seen: [(Bool, Bool)]) -> Bool { Set.of(seen).size == 4 }

test "the Fields screen marks each figure of a borrowed or assumed estimate, and no others" {
  set_time_limit(120s)
  (tab, log) = open_midseason()
  survey = Survey(log)
  tab.click(role(:tab, "Fields"))
  var seen = List<(Bool, Bool)>()
  for page in 1..=5 {
    if page > 1 { tab.click("Next page") }
    for row in tab.texts(css("tbody tr > *")).chunks(7) {
      [farmer, village, _, chip, water, width, basis] = row else panic("a row has seven cells")
      field =
        district.all_fields.first_where(it => it.farmer == farmer) else panic("no such farmer")
      estimate = survey.estimate(field.id, 30)
      mark = if estimate.is_borrowed() { "≈ " } else { "" }
      query = if basis.contains("assumed") { "?" } else { "" }
      expect village == field.village().label
      expect water == "{mark}{estimate.best}{query}"
      expect width == "{mark}{estimate.high - estimate.low}{query}"
      expect basis.contains("borrowed") == estimate.is_borrowed()
      expect basis.contains("assumed") == (estimate.basis.assumed_days > 0)
      expect_chip(chip, estimate)
      seen.push(marks_of(estimate))
    }
  }

  expect seen.size == 120 and has_every_kind(seen)
}

test "the map, the queue and each village's cards mark just the borrowed and assumed estimates" {
  set_time_limit(120s)
  (tab, log) = open_midseason()
  survey = Survey(log)
  var queued = List<Bool>()
  for field in district.all_fields {
    estimate = survey.estimate(field.id, 30)
    is_borrowed = estimate.is_borrowed()
    [sms] = tab.texts(css("#queued-{field.id} .sms")) else continue
    expect sms.ends_with("(Estimate uses neighbours' gauges.)") == is_borrowed
    expect_chip(tab.texts(css("#queued-{field.id} .chip-figure"))[0], estimate)
    queued.push(is_borrowed)
  }

  expect queued.has(true) and queued.has(false)
  for village in Village.all {
    estimates = village.fields().map(field => survey.estimate(field.id, 30))
    marks = estimates.map(estimate => estimate.is_borrowed())
    expect tab.has_text(css("#map-{village.name} .figure"), "≈") == marks.has(true)
    expect (tab.count(css("#map-{village.name} .hatching")) == 1) == marks.has(true)
    open_village(tab, village)
    expect tab.texts(css("#village .estimate")).map(said => said.contains("borrowed")) == marks
    chips = tab.texts(css("#village .chip-figure"))
    for i, estimate in estimates { expect_chip(chips[i], estimate) }
    is_assumed = tab.count(css("#village .estimate"), showing: "assumed") > 0
    expect map_figure(tab, village).ends_with("?") == is_assumed
    expect tab.name_of(css("#map-{village.name}")).contains("assumed") == is_assumed
  }
}

test "every message, drafted or her own, has the notes that its field's card calls for" {
  set_time_limit(120s)
  (tab, _) = open_midseason()
  var seen = List<(Bool, Bool)>()
  for village in [Village.gulvadi, :palsodi, :yelvan, :borvel, :nimsar, :ambodi] {
    open_village(tab, village)
    for field in village.fields() {
      card = tab.texts(css("#field-{field.id} .estimate"))[0]
      (is_borrowed, is_assumed) = (card.contains("borrowed"), card.contains("assumed"))
      var notes = if is_assumed { " (Estimate assumes some rain.)" } else { "" }
      if is_borrowed { notes.add(" (Estimate uses neighbours' gauges.)") }
      var texts = tab.texts(css("#field-{field.id} .sms"))
      tab.click(css("#field-{field.id} .choices .ghost:last-child"))
      texts += tab.texts(css("#field-{field.id} .sms.sent"))
      for sms in texts {
        expect sms.ends_with(".{notes}")
          and sms.bytes.count(it => it == '(') == notes.bytes.count(it => it == '(')
        seen.push((is_borrowed, is_assumed))
      }
    }
  }

  expect has_every_kind(seen)
}

fn number(text: Str) -> F64 { text.to_float() else panic("a path has numbers") }

// The x of each point in a path such as "M0,38 15,38M45,38 75,38", with a list for each stroke.
fn strokes(path: Text?) -> List<List<F64>> {
  drawn = (path else "").split('M').list()
  drawn[1..].map(stroke => stroke.words().list().map(point => number(point.cut(',').0)))
}

// Whether each morning on a field's chart lies under one kind of mark.
fn marked_mornings(tab: BrowserTab, field: Int, mark: Str) -> List<Bool> {
  mornings = strokes(tab.attribute(css("#field-{field} .water-chart .best"), "d"))[0]
  marked = strokes(tab.attribute(css("#field-{field} .water-chart .{mark}"), "d"))
  mornings.map(x => marked.any(ends => ends[0] <= x <= ends[1]))
}

test "every chart marks just the mornings whose estimates were borrowed, and just those assumed" {
  set_time_limit(120s)
  (first, last) = each((9, 30), (0, 84))
  (tab, log) = open_midseason(day: last)
  survey = Survey(log)
  var mixed = 0, seen = List<(Bool, Bool)>()
  for village in Village.all {
    open_village(tab, village)
    for field in village.fields() {
      mornings =
        List.filled_by(last - first + 1, i => marks_of(survey.estimate(field.id, first + i)))
      chart = css("#field-{field.id} .water-chart")
      for (kind, marks) in [
        ("borrowed", mornings.map(it => it.0)),
        ("assumed", mornings.map(it => it.1)),
      ] {
        expect tab.has_text(chart, kind) == marks.has(true)
        expect tab.name_of(chart).contains(kind) == marks.has(true)
        expect marked_mornings(tab, field.id, "{kind}-days") == marks
      }

      if mornings.any(it => it.0) and mornings.any(it => not it.0) { mixed += 1 }
      seen.extend(mornings)
    }
  }

  expect mixed > 0 and has_every_kind(seen)
}

// What "Desk uses" should say, going by the readings. Only a borrowed amount is the survey's.
fn used(log: Logbook, survey: Survey, village: Village, day: Int) -> Text {
  trusted = log.past[day].readings.filter(said => said.gauge is not :gulvadi | :palsodi | :yelvan)
  if trusted.first_where(said => said.gauge == village) is some(own) { return "{own.mm}" }
  has_lender = trusted.any(said => village.squared_distance(said.gauge) <= 100 * 100)
  if has_lender { "≈{survey.rain(village, day).mm}" } else { "5?" }
}

test "each village's week of rain tells its own readings from borrowed and assumed ones" {
  set_time_limit(120s)
  (tab, log) = open_midseason()
  survey = Survey(log)
  tab.click("Rain")
  var seen = List<Text>()
  for village in Village.all {
    week = List.filled_by(7, i => used(log, survey, village, 23 + i))
    on_map = if week[6] == "5?" { "Unknown" } else { "{week[6].replace("≈", "≈ ")} mm" }
    expect map_figure(tab, village) == on_map
    open_village(tab, village)
    expect tab.texts(css(".used > *")) == week
    expect tab.texts(css(".used > .borrowed")) == week.filter(shown => shown.starts_with("≈"))
    seen.extend(week)
  }

  expect seen.has("0") and seen.has("≈0") and seen.has("5?")
}

// Each of these gauges is silenced on 5 July, which is day 14.
fn open_silencing(gauges: [Village]) -> BrowserTab {
  tab = open_tab("/")
  silence_gauges(tab, gauges)
  tab
}

// A farmer's "Until thirsty", "Water" and "Doubt" on the Fields screen.
fn look_up(tab: BrowserTab, farmer: Str) -> List<Text> {
  tab.click(role(:tab, "Fields"))
  tab.type(css("input[type=search]"), farmer)
  cells = tab.texts(css("tbody tr > *"))
  tab.click(role(:tab, "Desk"))
  cells[3..6]
}

const sunita_waits = "Sunita Pawar: wait, don't irrigate today. Your soil has enough water for now."

// Jambhli has the only other gauge in Ambodi's reach.
test "the map and the Fields screen mark a figure that rests on assumed rain" {
  tab = open_silencing([:ambodi, :jambhli])
  expect map_figure(tab, :ambodi) == "2 days?"
  expect tab.count(css(".village .figure"), showing: "?") == 1
  expect tab.name_of(css("#map-ambodi")) == "Ambodi: 2 days, assumed"
  expect tab.count(css(".map .key li"), showing: "assumed rain") == 1
  expect look_up(tab, "Sunita Pawar")[1] == "60?"
}

test "a figure that rests on both borrowed and assumed rain says both" {
  tab = open_silencing([:gulvadi])
  expect map_figure(tab, :gulvadi) == "≈ 8 days?"
  expect tab.name_of(css("#map-gulvadi")) == "Gulvadi: 8 days, borrowed, assumed"
  figures = look_up(tab, "Tukaram Gaikwad")
  expect figures[0].ends_with(" left? assumed rain borrowed rain") and figures[1] == "≈ 54?"
}

test "a measurement clears the mark of assumed rain from today's figures" {
  tab = open_silencing([:ambodi, :jambhli])
  tab.click("Send worker: Ambodi")
  go_on_to_noon(tab)
  expect map_figure(tab, :ambodi) == "2 days"
  expect look_up(tab, "Sunita Pawar")[1] == "39"
}

// The chart begins on 21 June, so 29 June is its ninth morning.
test "a chart marks the mornings that rest on assumed rain, even once today's has been measured" {
  tab = open_silencing([:ambodi, :jambhli])
  open_village(tab, :ambodi)
  expect tab.has_text(css("#field-0 .water-chart"), "assumed rain")
  expect marked_mornings(tab, 0, "assumed-days") == List.filled_by(15, day => day >= 8)
  expect not marked_mornings(tab, 0, "borrowed-days").has(true)
  tab.click(css("#village button", text: "Send worker"))
  go_on_to_noon(tab)
  expect marked_mornings(tab, 0, "assumed-days") == List.filled_by(15, day => 8 <= day < 14)
}

test "a draft says that it assumes rain, and keeps those words once it's sent" {
  sms = "{sunita_waits} (Estimate assumes some rain.)"
  tab = open_silencing([:ambodi, :jambhli])
  expect tab.texts(css("#queued-0 .sms")) == [sms]
  tab.click("Approve for Sunita Pawar")
  tab.click("Send worker: Ambodi")
  go_on_to_noon(tab)
  if each(false, true) { tab.reload() }
  open_village(tab, :ambodi)
  expect tab.texts(css("#field-0 .estimate")) == ["39 of 60 mm. Measured this morning."]
  expect tab.texts(css("#field-0 .sms.sent")) == [sms]
  tab.click(role(:tab, "Sent"))
  expect tab.texts(css("tbody tr > :nth-child(4)")) == [sms]
}

test "the adviser's own message has the note on assumed rain, and then the one on borrowed rain" {
  tab = open_silencing([:gulvadi])
  open_village(tab, :gulvadi)
  tab.click("Say wait: Tukaram Gaikwad")
  expect tab.texts(css("#village .sms.sent")) == [
    "Tukaram Gaikwad: wait, don't irrigate today. Your adviser has looked at your field's figures. (Estimate assumes some rain.) (Estimate uses neighbours' gauges.)",
  ]
}

test "a season that was saved before messages had that note opens, and they don't gain it" {
  saved = `{"seed":254,"moves":[{"silence":"ambodi"},{"silence":"jambhli"},`
    + `{"send":{"field":0,"advice":"wait","reason":"enough_water","is_borrowed":false}}]}`
  tab = open_saved(saved)
  tab.reload()
  expect tab.texts(css(".sms.sent")) == [sunita_waits]
  expect map_figure(tab, :ambodi) == "2 days?"
}
