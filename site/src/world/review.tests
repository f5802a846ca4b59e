import ../rules/gauge_checks
import ../rules/survey { Survey }

// Each morning she sends the workers to worrying gauges, or else to the vaguest estimates.
fn careful_season(monsoon: Monsoon) -> Season {
  var played = Season(monsoon)
  while not played.logbook.is_over() {
    situations = played.situations(monsoon, Survey(played.logbook))
    worrying = district.gauged_villages.filter(
      gauge => gauge_checks.status(played.logbook, gauge).is_worrying()
    )
    vaguest =
      situations.sorted_by(it => it.estimate.low - it.estimate.high).map(it => it.field.village())
    for village in worrying + vaguest { played.play(monsoon, :send_worker(village)) }
    for move in season.approvals(situations) { played.play(monsoon, move) }
    played.play(monsoon, :move_on)
  }

  played
}

test "care pays: it beats both no advice and unchecked advice, on both counts" {
  monsoon = Monsoon(each(1, 2, 10, 254))
  (careful, yardsticks) = (running_totals(careful_season(monsoon))[70], Yardsticks(monsoon))
  expect careful.against(yardsticks.no_advice[70]) == :better
  expect careful.against(yardsticks.unchecked[70]) == :better
}

test "the totals are those of the adviser's days, and the villages add up to them" {
  played = Season(Monsoon(3), moves: [Move.move_on; 70])
  hers = played.farms.flat_map(farm => farm.days[14..84].map(day => day))
  total = running_totals(played)[70]
  expect total.waterings == hers.count(day => day.pumped_mm > 0)
  expect total.wasted == hers.count(day => day.is_wasted)
  expect total.thirsty_days == hers.count(day => day.is_thirsty)
  expect total.wasted == Village.all.sum(village => village_total(played, village).wasted)
}

test "a day is judged once its five days are over, or when the season is" {
  expect [calendar.Day(14), 18, 19, 83, 84].map(today => judged_days(today)) == [0, 0, 1, 65, 70]
}

test "a verdict weighs both counts" {
  other = Tally { wasted: 5, thirsty_days: 5 }
  counts = [(5, 5), (5, 4), (6, 5), (4, 6), (6, 4)]
  expect counts.map(((wasted, thirsty_days)) => Tally { wasted, thirsty_days }.against(other))
    == [:level, :better, :worse, :less_waste_more_thirst, :less_thirst_more_waste]
}

// These counts change only with the simulation, or with what the desk drafts.
test "a season with workers, a silence and no questions keeps its counts" {
  monsoon = Monsoon(254)
  var played = Season(monsoon)
  for day in 14..84 {
    played.play(monsoon, :send_worker(Village.all[day % 40]))
    if day == 20 { played.play(monsoon, :silence(:yelvan)) }
    _ = played.approve_until(monsoon, day + 1)
  }

  expect running_totals(played)[70] == Tally { waterings: 439, wasted: 131, thirsty_days: 173 }
}
