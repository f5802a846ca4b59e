// What Ambodi's gauge sends on days 0 to 4, when 10 mm falls on each.
fn sent(fault: Fault, visits: [Visit] = []) -> List<Size?> {
  breakdown = Breakdown { gauge: :ambodi, fault, from: 1, to: 3 }
  network = Network { breakdowns: [breakdown], dropped: [[], [], [], [], [:ambodi]] }
  List.filled_by(5, day => {
    readings = network.readings([10; 40], day, visits)
    readings.first_where(reading => reading.gauge == :ambodi)?.mm
  })
}

test "each fault shows in its own way, and a lost reading is no reading" {
  expect sent(:flat_battery) == [10, none, none, 10, none]
  expect sent(:clogged) == [10, 0, 0, 10, none]
  expect sent(:loose) == [10, 20, 36, 10, none]
}

test "a visit mends a fault, but doesn't prevent a later one" {
  visit = Visit { day: 2, village: :ambodi, water: [], found: :sound }
  expect sent(:clogged, visits: [visit]) == [10, 0, 10, 10, none]
  expect sent(:clogged, visits: [Visit { ..visit, day: 0 }]) == [10, 0, 0, 10, none]
}
