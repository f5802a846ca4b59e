import ../rules/gauge_checks
import ../rules/power { Hours }
import ../rules/rain { Reading }

test "replaying the moves gives the same season" {
  monsoon = Monsoon(1)
  opening = [Move.silence(:ambodi), :send_worker(:mogri)]
  var season = Season(monsoon, moves: opening)
  moves = season.approve_until(monsoon, 30)
  expect season.logbook.today() == 30 and season == Season(monsoon, moves: opening + moves)
}

test "approving for a week sends what approving each day would" {
  monsoon = Monsoon(2)
  var at_once = Season(monsoon, moves: [:silence(:ambodi), :send_worker(:mogri)])
  var daily = copy at_once
  _ = at_once.approve_until(monsoon, 21)
  while daily.logbook.today() < 21 {
    for move in approvals(daily.situations(monsoon, Survey(daily.logbook))) {
      daily.play(monsoon, move)
    }

    daily.play(monsoon, :move_on)
  }

  expect at_once == daily
}

test "a worker reports the true water at noon, and mends the gauge" {
  monsoon = Monsoon(1)
  broken = monsoon.network.breakdowns[0].gauge
  season = Season(monsoon, moves: [:send_worker(broken), :move_on])
  water = broken.fields().map(field => season.farms[field.id].days[13].water)
  expect season.logbook.hour == 12
  expect season.logbook.visits
    == [Visit { day: 14, village: broken, water, found: :mended(:clogged) }]
}

type DaysAfterFault = Int where -3 <= it <= 9

// Workers call on each broken gauge around the day when it would come right by itself.
test "once a worker has called, the desk trusts none of that gauge's false readings from the week" (
  seed: u16,
  first: DaysAfterFault,
  others: List<DaysAfterFault>,
) {
  monsoon = Monsoon(seed)
  var season = Season(monsoon)
  for today in 14..84 {
    for broken in monsoon.network.breakdowns {
      is_due = today - broken.to == first or others.any(days => today - broken.to == days)
      if is_due { season.play(monsoon, :send_worker(broken.gauge)) }
    }

    if season.logbook.awaits_noon() { season.play(monsoon, :move_on) }
    for visit in season.logbook.visits_on(today) {
      for day in today - 7..today {
        said = season.logbook.trusted_readings(day).first_where(it => it.gauge == visit.village)
        expect said is none or said?.mm == monsoon.weather.fell(visit.village, day)
      }
    }

    season.play(monsoon, :move_on)
  }
}

test "advice for hours without power is never sent" {
  advice = outbox.Advice.irrigate(Hours { from: 19, to: 22 })
  draft = Draft { field: 0, advice, reason: :running_dry, is_borrowed: false }
  expect Season(Monsoon(1), moves: [:send(draft)]).logbook.outbox.messages.is_empty()
}

test "nothing changes once the season is over" {
  monsoon = Monsoon(1)
  over = Season(monsoon, moves: [Move.move_on; 70])
  expect over.logbook.is_over()
  expect over == Season(monsoon, moves: [Move.move_on; 71] + [Move.silence(:ambodi)])
}

test "with sound gauges, the truth is inside the desk's range nine times in ten" {
  var monsoon = Monsoon(each(1, 2, 10))
  monsoon.network.breakdowns.clear()
  var season = Season(monsoon)
  _ = season.approve_until(monsoon, 84)
  survey = Survey(season.logbook)
  var inside = 0
  for day in 14..84 {
    for field in 0..120 {
      estimate = survey.estimate(field, day)
      if estimate.low <= season.farms[field].morning_water(day) <= estimate.high { inside += 1 }
    }
  }

  expect inside >= 70 * 120 * 9 / 10
}

// She sends no messages, so every farmer goes by habit, but her workers mend the worrying gauges.
fn mending_season(monsoon: Monsoon) -> Logbook {
  var played = Season(monsoon)
  while not played.logbook.is_over() {
    for gauge in district.gauged_villages {
      is_worrying = gauge_checks.status(played.logbook, gauge).is_worrying()
      if is_worrying { played.play(monsoon, :send_worker(gauge)) }
    }

    played.play(monsoon, :move_on)
  }

  played.logbook
}

// That season again, with every gauge but the village's own reading `mm` whenever it reported.
fn with_other_gauges_at(mm: Size, log: Logbook, village: Village) -> Logbook {
  var changed = Logbook()
  for day, closed in log.past {
    changed.reach_noon(visits: log.visits.filter(visit => visit.day == day))
    readings =
      closed.readings.map(said => if said.gauge == village { said } else { Reading { ..said, mm } })
    changed.close_day(readings, closed.replies)
  }

  changed
}

test "all season, an estimate with no borrowed mark owes nothing to what the neighbours' gauges read" {
  set_time_limit(120s)
  log = mending_season(Monsoon(each(254, 1)))
  (real, mm) = (Survey(log), Size(each(0, 60)))
  var unmarked = 0, moved = 0
  for village in district.gauged_villages {
    changed = Survey(with_other_gauges_at(mm, log, village))
    for field in village.fields() {
      for day in 14..84 {
        estimate = real.estimate(field.id, day)
        if estimate != changed.estimate(field.id, day) { moved += 1 }
        if estimate.is_borrowed() { continue }
        unmarked += 1
        expect estimate == changed.estimate(field.id, day)
      }
    }
  }

  // Marking everything, or ignoring the neighbours, would pass the rest.
  expect unmarked > 75 * 70 / 2 and moved > 0
}

// Ganesh Kamble waters on Mondays, and on day 21 his village has power only from 07:00 to 13:00.
test "a message at noon doesn't undo the watering that a farmer did that morning" {
  monsoon = Monsoon(254)
  wait = Move.send(Draft { field: 7, advice: :wait, reason: :enough_water, is_borrowed: false })
  to_noon = [Move.send_worker(:mogri), :move_on]
  days: List<List<Move>> = [[wait] + to_noon, to_noon + [wait], to_noon]
  ends = days.map(moves => {
    Season(monsoon, moves: [Move.move_on; 7] + moves + [Move.move_on]).farms[7].days[21]
  })

  expect ends.map(end => (end.pumped_mm, end.is_wasted)) == [(0, false), (30, true), (30, true)]
}

test "in a drought, the desk knows what each obedient farmer pumped, however late it advised them" {
  var monsoon = Monsoon(254)
  for edit fell in monsoon.weather.rain { fell.fill(0) }
  for edit luck in monsoon.luck { luck.fill(Luck {}) }
  monsoon.network = Network { breakdowns: [], dropped: List.filled(84, []) }
  var season = Season(monsoon)
  is_late = each(false, true)
  for day in 14..35 {
    if is_late {
      for move in [Move.send_worker(:mogri), :move_on] { season.play(monsoon, move) }
    }

    _ = season.approve_until(monsoon, day + 1)
  }

  survey = Survey(season.logbook)
  for field in 0..120 {
    for day, real in season.farms[field].days {
      expect survey.pumped(field, day).mm == real.pumped_mm

      // It doesn't tell a farmer with enough water to wait, once the pump has run.
      told = season.logbook.past[day].outbox.standing(field)
      expect told?.draft.reason != :enough_water or real.pumped_mm == 0
    }
  }
}

// She gives every farmer that she can the same advice, and her workers go round the district.
test "day after day, the desk argues only with a dawn wait for a crop that a worker finds thirsty" {
  set_time_limit(120s)
  monsoon = Monsoon(254)
  (says_wait, is_late) = each((true, false), (true, true), (false, false))
  var season = Season(monsoon), corrected = 0
  for day in 14..44 {
    visited = [Village.all[day * 2 % 40], Village.all[day * 2 % 40 + 1]]
    for village in visited { season.play(monsoon, :send_worker(village)) }
    if is_late { season.play(monsoon, :move_on) }
    for situation in season.situations(monsoon, Survey(season.logbook)) {
      choices = situation.alternatives() + [situation.draft()].filter_map(draft => draft)
      chosen = choices.first_where(draft => (draft.advice is :wait) == says_wait) else continue
      season.play(monsoon, :send(Draft { ..chosen, reason: :advisers_call }))
    }

    if not is_late { season.play(monsoon, :move_on) }
    for situation in season.situations(monsoon, Survey(season.logbook)) {
      if situation.standing is none { continue }
      field = situation.field
      is_due = says_wait
        and not is_late
        and visited.has(field.village())
        and field.planting.is_thirsty(season.farms[field.id].morning_water(day), day)
        and power.shift(field.village().feeder, day) is not none
      expect situation.draft()?.reason == if is_due { some(:running_dry) } else { none }
      if is_due { corrected += 1 }
    }

    season.play(monsoon, :move_on)
  }

  expect (corrected > 0) == (says_wait and not is_late)
}

// A saved season may hold any moves at all.
test "after any moves in any monsoon, approving the drafts sends them all, and leaves none" (
  seed: u16,
  moves: List<Move>,
) {
  monsoon = Monsoon(seed)
  var season = Season(monsoon, moves: moves)
  if season.logbook.is_over() { return }
  approved = approvals(season.situations(monsoon, Survey(season.logbook)))
  sent_before = season.logbook.outbox.messages.size
  for move in approved { season.play(monsoon, move) }
  expect season.logbook.outbox.messages[sent_before..].map(sent => Move.send(sent.draft))
    == approved
  expect approvals(season.situations(monsoon, Survey(season.logbook))).is_empty()
}

test "each kind of move is read back as the page has been saving it" {
  saved = `[{"silence":"mogri"},{"trust":"mogri"},{"send_worker":"mogri"},`
    + `{"recall_worker":"mogri"},{"send":{"field":103,"advice":{"irrigate":{"from":13,"to":17}},`
    + `"reason":"running_dry","is_borrowed":false}},{"send":{"field":103,"advice":"wait",`
    + `"reason":"advisers_call","is_borrowed":false}},"move_on"]`
  log = Season(Monsoon(254), moves: json.decode<List<Move>>(saved)).logbook
  expect log.past[14].outbox.messages.map(sent => sent.is_correction) == [false, true]
}

test "a question is read back as the page saves it" {
  log = Season(Monsoon(254), moves: json.decode<List<Move>>(`[{"ask":75},"move_on"]`)).logbook
  expect log.hour == 12 and log.questions.to(75)?.answer == :wet
}

// Six farmers are asked each day, so everyone has a turn in twenty days.
test "a farmer answers by the real water at dawn, on just the days that they'd report a watering" {
  monsoon = Monsoon(each(254, 1))
  var season = Season(monsoon), heard = List<Text>()
  for day in 14..84 {
    for i in 0..6 { season.play(monsoon, :ask((day * 6 + i) % 120)) }
    season.play(monsoon, :move_on)
    for question in season.logbook.questions.asked {
      water = season.farms[question.field].days[day - 1].water
      full = district.all_fields[question.field].planting.soil.capacity
      word = if water * 100 < full * 45 {
        "dry"
      } else if water * 4 < full * 3 {
        "damp"
      } else {
        "wet"
      }

      said = question.answer?.name else "nothing"
      expect said == if monsoon.luck[day][question.field].replies { word } else { "nothing" }
      heard.push(said)
    }

    season.play(monsoon, :move_on)
  }

  expect heard.size == 420 and Set.of(heard).size == 4

  // Asking changed nobody's pumping, and nobody's replies at night.
  unasked = Season(monsoon, moves: [Move.move_on; 70])
  expect season.farms == unasked.farms
  expect season.logbook.past.map(closed => closed.replies)
    == unasked.logbook.past.map(closed => closed.replies)
}

test "all season, questions that get no answer change no estimate, mark or message" {
  set_time_limit(120s)
  monsoon = Monsoon(each(254, 1))
  opening = [Move.silence(:gulvadi), :silence(:yelvan), :send_worker(:mogri)]
  var asking = Season(monsoon, moves: opening), unasked = Season(monsoon, moves: opening)
  for day in 14..84 {
    for i in 0..120 {
      field = (day * 17 + i) % 120
      if not monsoon.luck[day][field].replies { asking.play(monsoon, :ask(field)) }
    }

    _ = asking.approve_until(monsoon, day + 1)
  }

  _ = unasked.approve_until(monsoon, 84)
  expect asking.logbook.past.sum(closed => closed.questions.asked.size) == 420
  expect Survey(asking.logbook) == Survey(unasked.logbook)
  expect asking.logbook.past.map(closed => closed.outbox)
    == unasked.logbook.past.map(closed => closed.outbox)
}

test "skipping ahead from a question sends what approving at dawn, at noon and each day would" {
  monsoon = Monsoon(254)
  var at_once = Season(monsoon, moves: [:ask(75)])
  var daily = copy at_once
  _ = at_once.approve_until(monsoon, 21)
  while daily.logbook.today() < 21 {
    for move in approvals(daily.situations(monsoon, Survey(daily.logbook))) + [Move.move_on] {
      daily.play(monsoon, move)
    }
  }

  expect at_once == daily and at_once.logbook.past[14].outbox.standing(75)?.is_correction == true
}

test "day after day, no answer makes the desk argue with her" {
  set_time_limit(120s)
  monsoon = Monsoon(254)
  var season = Season(monsoon), thirsty = 0
  for day in 14..44 {
    for field in 0..120 {
      draft = Draft { field, advice: :wait, reason: :advisers_call, is_borrowed: false }
      season.play(monsoon, :send(draft))
    }

    for i in 0..6 { season.play(monsoon, :ask((day * 6 + i) % 120)) }
    season.play(monsoon, :move_on)
    situations = season.situations(monsoon, Survey(season.logbook))
    expect approvals(situations).is_empty()
    thirsty += season.logbook.questions.asked.count(
      question => question.answer == :dry and situations[question.field].days_left() == 0
    )
    season.play(monsoon, :move_on)
  }

  expect thirsty > 0
}
