import ./logbook { Visit }
import ./rain { Reading }

// Each day has Ambodi's reading, if it reported, and that of its neighbour Jambhli.
fn after(days: [(Size?, Size)]) -> Logbook {
  var log = Logbook()
  for (own, neighbour) in days {
    var readings: List<Reading> = [Reading { gauge: :jambhli, mm: neighbour }]
    if own is some(mm) { readings.push(Reading { gauge: :ambodi, mm }) }
    log.close_day(readings, [])
  }

  log
}

test "a gauge is worrying when it's far from its neighbours, and not before" {
  expect status(after([(0, 10), (0, 4)]), :ambodi) == :reporting
  expect status(after([(0, 10), (0, 5)]), :ambodi) == :reads_zero
  expect status(after([(39, 10)]), :ambodi) == :reporting
  expect status(after([(40, 10)]), :ambodi) == :reads_high
}

test "a gauge that was silent through a storm isn't accused of reading zero" {
  log = after([(none, 50), (0, 2)])
  expect compare(log, :ambodi) == Comparison { days: 1, own_mm: 0, neighbours_mm: 2 }
  expect status(log, :ambodi) == :reporting
}

test "silence is counted back to the last reading" {
  expect status(after([(none, 0), (3, 0), (none, 0), (none, 0)]), :ambodi) == :silent(2)
}

test "a worker's visit clears the worry" {
  var log = after([(0, 30)])
  log.reach_noon(visits: [Visit { day: 1, village: :ambodi, water: [], found: :sound }])
  expect status(log, :ambodi) == :reporting
}

test "a gauge that read a storm while its neighbours were silent isn't accused of reading zero" {
  var log = after([(0, 20)])
  log.close_day([Reading { gauge: :ambodi, mm: 25 }], [])
  expect status(log, :ambodi) == :reporting
}
