test "a feeder moves to the next shift each Monday" {
  expect [6, 7, 14, 21].map(day => shift(:hill, day)?.label else "")
    == ["Morning", "Afternoon", "Night", "Morning"]
}

test "a feeder is off for just one day in any week" (feeder: Feeder, start: Day) {
  expect List.filled_by(7, day => shift(feeder, start + day)).count(today => today is none) == 1
}

test "hours that have passed aren't offered" {
  expect hours_left(:ambodi, 0, 6) == Hours { from: 7, to: 13 }
  expect hours_left(:ambodi, 0, 12) == Hours { from: 12, to: 13 }
  expect hours_left(:ambodi, 0, 13) is none
  expect hours_left(:ambodi, 1, 6) is none
}

expect Shift.night.hours().label() == "22:00–04:00"
