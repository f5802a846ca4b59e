fn said(gauge: Village, mm: Size) -> Reading { Reading { gauge, mm } }

test "a village's own gauge is believed, even when it says that no rain fell" {
  expect estimate(:ambodi, [said(:jambhli, 40), said(:ambodi, 0)])
    == Rain { mm: 0, low: 0, high: 0, source: :own_gauge }
  expect estimate(:ambodi, [said(:ambodi, 12)])
    == Rain { mm: 12, low: 10, high: 14, source: :own_gauge }
}

test "a silent gauge borrows, and its silent neighbours don't water the figure down" {
  expect estimate(:kavthal, [said(:umbrol, 30)])
    == Rain { mm: 30, low: 15, high: 60, source: :borrowed([said(:umbrol, 30)]) }
}

fn kavthals_range(readings: [Reading]) -> (Int, Int) {
  fell = estimate(:kavthal, readings)
  (fell.low, fell.high)
}

test "one lender's range is from half its reading, rounded down, to twice, but two can agree" {
  expect kavthals_range([said(:umbrol, 15)]) == (7, 30)
  expect kavthals_range([said(:umbrol, 0)]) == (0, 0)
  expect kavthals_range([said(:umbrol, 15), said(:kusmur, 40)]) == (7, 30)  // That's out of reach.
  expect kavthals_range([said(:umbrol, 15), said(:jambhli, 15)]) == (15, 15)
}

// From Belkhed, the squared distances are 2917, 3298, 4325 and 4490. The first three give weights
// of 342, 303 and 231, and (342 * 60 + 303 * 10) / 876 is 26.9.
test "only the three nearest gauges lend, and the nearest counts most" {
  nearest = [said(:chinchur, 60), said(:jambhli, 10), said(:kavthal, 0)]
  readings = [said(:ambodi, 99), said(:kavthal, 0), said(:chinchur, 60), said(:jambhli, 10)]
  expect estimate(:belkhed, readings)
    == Rain { mm: 27, low: 0, high: 60, source: :borrowed(nearest) }
}

test "with no gauge in reach, a usual day is assumed and never a dry one" {
  assumed = Rain { mm: 5, low: 0, high: 25, source: :assumed }
  expect estimate(:ambodi, []) == assumed
  expect estimate(:ambodi, [said(:kusmur, 0)]) == assumed
}

test "every village has a neighbour's gauge to borrow from" (village: Village) {
  expect district.gauged_villages.any(gauge => is_neighbour(village, gauge))
}
