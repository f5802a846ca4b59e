import ./logbook { Logbook, Visit }
import ./rain { Reading }

// Jambhli has the only other gauge in Ambodi's reach.
type Heard = own(mm: Size) | neighbours(mm: Size) | nothing

fn logbook_of(days: [Heard]) -> Logbook {
  var log = Logbook()
  for heard in days {
    readings: List<Reading> = match heard {
      :own(mm) => [Reading { gauge: :ambodi, mm }, Reading { gauge: :jambhli, mm: 40 }]
      :neighbours(mm) => [Reading { gauge: :jambhli, mm }]
      :nothing => [Reading { gauge: :kusmur, mm: 0 }]
    }

    log.close_day(readings, [])
  }

  log
}

// Ambodi's spell, the day and amount of its last rain, and its marks.
fn summary(log: Logbook) -> Text {
  spell = of_village(Survey(log), :ambodi, log.today())
  var said = "{spell.days}"
  if spell.last_rainy is some(rainy) { said.add(" since {rainy.fell.mm} mm on day {rainy.day}") }
  if spell.is_borrowed { said.add(", borrowed") }
  if spell.is_assumed() { said.add(", assumed") }
  said
}

fn after(days: [Heard]) -> Text { summary(logbook_of(days)) }

test "3 mm ends a spell, and 2 mm doesn't, even day after day" {
  expect after([:own(9), :own(0), :own(3)]) == "0 since 3 mm on day 2"
  expect after([:own(9), :own(3), :own(2), :own(2)]) == "2 since 3 mm on day 1"
}

test "with no rainy day, the spell is every day on record" {
  expect after([]) == "0"
  expect after([:own(0), :own(2), :own(0)]) == "3"
  expect after([:own(8), :own(2), :own(0)]) == "2 since 8 mm on day 0"
}

test "borrowed rain marks a spell on its dry days or its rainy day, but not before" {
  expect after([:own(9), :neighbours(2), :own(0)]) == "2 since 9 mm on day 0, borrowed"
  expect after([:own(9), :neighbours(3), :own(0)]) == "1 since 3 mm on day 1, borrowed"
  expect after([:neighbours(0), :own(0)]) == "2, borrowed"
  expect after([:neighbours(9), :own(3), :own(0)]) == "1 since 3 mm on day 1"
}

test "a day with no reading in reach isn't dry, and marks the spell until it really rains" {
  expect after([:own(0), :nothing, :own(0)]) == "1 since 5 mm on day 1, assumed"
  expect after([:nothing, :neighbours(0)]) == "1 since 5 mm on day 0, borrowed, assumed"
  expect after([:nothing, :own(4), :own(0)]) == "1 since 4 mm on day 1"
}

test "silencing a gauge, or finding it clogged, reworks its spell" {
  var log = logbook_of([:own(0), :own(0)])
  expect summary(log) == "2"
  if each(false, true) {
    log.silence(:ambodi)
  } else {
    log.reach_noon(visits: [
      Visit { day: 2, village: :ambodi, water: [9, 9, 9], found: :mended(:clogged) },
    ])
  }

  expect summary(log) == "0 since 40 mm on day 1, borrowed"
}
