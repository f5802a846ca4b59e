import ./logbook { Reply, Report, Visit }
import ./moisture { Feel }
import ./outbox { Draft }
import ./power { Hours }
import ./rain { Reading }

// Ambodi's three fields begin with 42 mm, and use 3, 3 and 4 a day. Field 3 is in Belkhed, which
// has no gauge. It begins with 63 mm, and uses 3 a day.
fn best_guesses(logbook: Logbook) -> List<Int> {
  survey = Survey(logbook)
  List.filled_by(4, field => survey.estimate(field, logbook.today()).best)
}

// Day 0 is field 0's usual day for watering, so its farmer is told to wait.
fn first_day() -> Logbook {
  var logbook = Logbook()
  logbook.send(Draft { field: 0, advice: :wait, reason: :enough_water, is_borrowed: false })
  logbook
}

test "a farmer who hears nothing and says nothing has probably kept to habit" {
  var logbook = Logbook()
  logbook.close_day([Reading { gauge: :ambodi, mm: 0 }], [])
  estimate = Survey(logbook).estimate(0, 1)
  expect (estimate.low, estimate.best) == (39, 60)
}

test "a field gets its own gauge's rain, or a neighbour's with the borrowed mark" {
  var logbook = first_day()
  logbook.close_day([Reading { gauge: :ambodi, mm: 10 }], [])
  expect best_guesses(logbook) == [49, 49, 48, 70]
  expect not Survey(logbook).estimate(0, 1).is_borrowed()
  expect Survey(logbook).estimate(3, 1).is_borrowed()
}

test "a day when every gauge is silent isn't a dry one" {
  var logbook = first_day()
  logbook.close_day([], [])
  expect best_guesses(logbook) == [44, 44, 43, 65]
}

test "silencing a gauge reworks the days that it spoiled" {
  var logbook = first_day()
  logbook.close_day([Reading { gauge: :ambodi, mm: 0 }, Reading { gauge: :jambhli, mm: 15 }], [])
  expect best_guesses(logbook)[0] == 39
  logbook.silence(:ambodi)
  expect best_guesses(logbook)[0] == 54 and Survey(logbook).estimate(0, 1).is_borrowed()
}

test "advice counts as followed, unless the farmer says otherwise" {
  var logbook = first_day()
  for field in 0..3 {
    advice = outbox.Advice.irrigate(Hours { from: 7, to: 9 })
    logbook.send(Draft { field, advice, reason: :running_dry, is_borrowed: false })
  }

  replies = [
    Reply { field: 1, report: :did_not_water },
    Reply { field: 2, report: :watered(10) },
    Reply { field: 3, report: :soil_is(:dry) },
  ]
  logbook.close_day([Reading { gauge: :ambodi, mm: 0 }], replies)
  expect best_guesses(logbook) == [59, 39, 48, 20]
}

test "a worker's measurement replaces the estimate, and later days build on it" {
  var logbook = first_day()
  logbook.close_day([], [])
  logbook.reach_noon(visits: [
    Visit { day: 1, village: :ambodi, water: [10, 20, 30], found: :sound },
  ])
  expect best_guesses(logbook) == [10, 20, 30, 65]
  logbook.close_day([Reading { gauge: :ambodi, mm: 0 }], [])
  expect best_guesses(logbook) == [7, 16, 26, 62]  // Field 1 has begun to use 4 a day.
}

// Day 7 is field 0's usual day, and its farmer skips it after 15 mm.
test "a watering that's guessed from borrowed rain brings that mark back after a measurement" {
  (borrowed_mm, best) = each((Size(14), 47), (Size(15), 17))
  var logbook = Logbook()
  for _ in 0..6 { logbook.close_day([Reading { gauge: :ambodi, mm: 0 }], []) }
  logbook.close_day([Reading { gauge: :jambhli, mm: borrowed_mm }], [])
  logbook.reach_noon(visits: [
    Visit { day: 7, village: :ambodi, water: [20, 20, 20], found: :sound },
  ])
  expect not Survey(logbook).estimate(0, 7).is_borrowed()
  logbook.close_day([Reading { gauge: :ambodi, mm: 0 }], [])
  survey = Survey(logbook)
  expect survey.estimate(0, 8).best == best and survey.estimate(0, 8).is_borrowed()
  expect not survey.estimate(1, 8).is_borrowed()
}

// Day 21 is field 0's usual day, and its power comes on at 07:00.
test "a message settles the guess at a habit, and drops the borrowed mark, only if it came in time" {
  (is_late, borrowed_mm) = (each(false, true), Size(each(14, 15)))
  var logbook = Logbook()
  for _ in 0..20 { logbook.close_day([Reading { gauge: :ambodi, mm: 0 }], []) }
  logbook.close_day([Reading { gauge: :jambhli, mm: borrowed_mm }], [])
  if is_late { logbook.reach_noon() }
  logbook.send(Draft { field: 0, advice: :wait, reason: :enough_water, is_borrowed: true })
  logbook.close_day([], [])
  mm = Size(if is_late and borrowed_mm == 14 { 30 } else { 0 })

  // One gauge's 15 mm could have been 7, which is too little to skip a watering for.
  most = Size(if is_late { 30 } else { 0 })
  expect Survey(logbook).pumped(0, 21) == Pumped { mm, most, is_borrowed: is_late }
}

test "no reply clears the borrowed mark, short of a watering that fills the field" (
  report: Report,
) {
  var logbook = first_day()
  logbook.close_day([Reading { gauge: :jambhli, mm: 10 }], [])
  logbook.close_day([Reading { gauge: :ambodi, mm: 0 }], [Reply { field: 0, report }])

  // Without the borrowed rain, two days' use and a millimetre of drift leave 35 mm of 60.
  is_filled = report is :watered(mm) and mm >= 25
  expect Survey(logbook).estimate(0, 2).is_borrowed() == not is_filled
}

// Day 7 is field 0's usual day, and the 15 mm assumed for the three days before is enough to skip
// it.
test "a watering that's guessed from assumed rain doesn't bring that mark back" {
  var logbook = Logbook()
  for _ in 0..7 { logbook.close_day([], []) }
  expect Survey(logbook).estimate(0, 7).is_assumed()
  logbook.reach_noon(visits: [
    Visit { day: 7, village: :ambodi, water: [20, 20, 20], found: :sound },
  ])
  logbook.close_day([Reading { gauge: :ambodi, mm: 0 }], [])
  estimate = Survey(logbook).estimate(0, 8)
  expect (estimate.best, estimate.high) == (17, 48) and not estimate.is_assumed()
}

fn figures(logbook: Logbook, field: FieldId) -> (Int, Int, Int) {
  estimate = Survey(logbook).estimate(field, logbook.today())
  (estimate.low, estimate.best, estimate.high)
}

// In 60 mm of soil, dry is up to 27 mm, and wet is from 45.
test "an answer comes after last night's reply, and later days build on it" {
  var logbook = first_day()
  logbook.close_day(
    [Reading { gauge: :ambodi, mm: 0 }],
    [Reply { field: 0, report: :soil_is(:wet) }],
  )
  logbook.ask(0)
  expect figures(logbook, 0) == (45, 52, 60)
  logbook.reach_noon(answers: [some(:dry)])
  expect figures(logbook, 0) == (0, 13, 27)
  logbook.close_day([Reading { gauge: :ambodi, mm: 10 }], [])
  expect figures(logbook, 0) == (5, 20, 36)  // The rain and the day each widen it by 1 mm.
}

test "a worker's measurement outranks the same day's answer, but not the next day's" {
  var logbook = first_day()
  logbook.close_day([], [])
  logbook.ask(0)
  logbook.reach_noon(
    visits: [Visit { day: 1, village: :ambodi, water: [30, 30, 30], found: :sound }],
    answers: [some(:wet)],
  )
  expect Survey(logbook).estimate(0, 1) == moisture.measured(30)
  logbook.close_day([Reading { gauge: :ambodi, mm: 0 }], [])
  logbook.ask(0)
  logbook.reach_noon(answers: [some(:wet)])
  expect figures(logbook, 0) == (45, 52, 60)
}

test "an answer clears neither mark" {
  var logbook = first_day()
  logbook.close_day([Reading { gauge: :jambhli, mm: 10 }], [])
  logbook.close_day([], [])
  logbook.ask(0)
  logbook.reach_noon(answers: [some(each(Feel.dry, Feel.damp, Feel.wet))])
  estimate = Survey(logbook).estimate(0, 2)
  expect estimate.is_borrowed() and estimate.is_assumed()
}

// Jambhli's 15 mm would make it 54 on the morning of the answer, and 51 on the next.
test "an earlier day's answer still counts once a silence or a mended gauge reworks that day" {
  var logbook = first_day()
  logbook.close_day([Reading { gauge: :ambodi, mm: 0 }, Reading { gauge: :jambhli, mm: 15 }], [])
  logbook.ask(0)
  logbook.reach_noon(answers: [some(:damp)])
  logbook.close_day([Reading { gauge: :ambodi, mm: 0 }, Reading { gauge: :jambhli, mm: 0 }], [])
  expect Survey(logbook).estimate(0, 1).best == 39
  if each(false, true) {
    logbook.silence(:ambodi)
  } else {
    logbook.reach_noon(visits: [
      Visit { day: 2, village: :ambodi, water: [9, 9, 9], found: :mended(:clogged) },
    ])
  }

  expect Survey(logbook).estimate(0, 1).best == 36
}
