const maize = Planting { soil: :loam, crop: :maize, sown: -10 }

test "a crop drinks most, and is soonest thirsty, while it flowers" {
  days = [14, 15, 40, 65]
  expect days.map(day => maize.stage(day)) == [:seedling, :growing, :flowering, :ripening]
  expect days.map(day => maize.daily_use(day)) == [4, 6, 7, 4]
  expect days.map(day => maize.thirst_line(day)) == [36, 36, 45, 27]
}

test "soil neither overfills nor goes below empty" {
  expect maize.water_after(40, 50, 10) == 53
  expect maize.water_after(40, 80, 60) == 90
  expect maize.water_after(40, 3, 0) == 0
}

test "a crop that's just on its line has one day left" {
  expect [44, 45, 51, 52].map(water => maize.days_left(water, 40)) == [0, 1, 1, 2]
}
