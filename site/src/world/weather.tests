test "a storm is heaviest at its centre, and stops at its edge" {
  storm = Storm { x: 104.0, y: 46.0, radius: 100.0, peak_mm: 20.0 }
  expect [Village.ambodi, :belkhed, :chinchur].map(village => rainfall([storm], village))
    == [22, 11, 0]
}

test "a monsoon is uneven from day to day, and from village to village" {
  var rng = random.new(each(1..=10))
  weather = Weather(edit rng, 84)
  expect weather.rain.any(day => day.all(mm => mm == 0))
  expect weather.rain.any(day => day.any(mm => mm == 0) and day.any(mm => mm >= 30))
  expect 150 <= weather.rain.sum(day => day.sum()) / 40 <= 700
}
