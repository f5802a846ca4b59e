// On days 40 to 64 this is flowering, and uses 7 mm a day of the soil's 90.
const maize = Planting { soil: :loam, crop: :maize, sown: -10 }
const borrowed = Rain { mm: 12, low: 2, high: 30, source: :borrowed([]) }

fn own(mm: Int) -> Rain { Rain { mm, low: mm, high: mm, source: :own_gauge } }

fn Estimate.range(self) -> (Int, Int, Int) { (@low, @best, @high) }

test "borrowed rain widens the range to what the neighbours had" {
  expect measured(50).after(maize, 40, borrowed, Pumped {}).range() == (45, 55, 73)
}

test "the range widens on every other day" {
  expect measured(50).after(maize, 41, own(0), Pumped {}).range() == (42, 43, 44)
}

test "a watering that isn't confirmed may not have happened" {
  confirmed = Pumped { least: 30, mm: 30, most: 30 }
  expect measured(40).after(maize, 40, own(0), confirmed).range() == (63, 63, 63)
  unconfirmed = Pumped { mm: 30, most: 30 }
  expect measured(40).after(maize, 40, own(0), unconfirmed).range() == (33, 63, 63)
}

test "the borrowed mark outlasts a shower, and goes when the village's own rain fills the field" {
  marked = measured(50).after(maize, 40, borrowed, Pumped {})

  // 45 mm fills the field only with the help of the borrowed 12.
  nearly = marked.after(maize, 42, own(45), Pumped {})
  expect nearly.best == 90 and nearly.is_borrowed()
  expect marked.after(maize, 42, own(54), Pumped {}).basis == Basis { days: 1, sure_water: 90 }
}

test "a farmer's word narrows or replaces the estimate" {
  estimate = Estimate { low: 30, best: 55, high: 60, basis: Basis { sure_water: 30 } }
  expect estimate.felt(:loam, :damp).range() == (40, 55, 60)
  expect estimate.felt(:loam, :wet).range() == (67, 78, 90)
  expect estimate.felt(:loam, :dry).range() == (0, 20, 40)
}

test "the borrowed mark stays while the low end of the range still rests on borrowed rain" {
  marked = measured(50).after(maize, 41, Rain { ..borrowed, low: 0 }, Pumped {})
  nearly = marked.after(maize, 42, own(54), Pumped {})
  expect nearly.range() == (89, 90, 90) and nearly.is_borrowed()
}
