import test_tabs { css, open_tab, role }
import ../rules/district { Village }
import ../world/season { Monsoon, Move, Season }
import ./helpers { go_on_to_noon, go_on_to_tomorrow, open_after, silence_gauges, skip_to_review }

with test_tabs

fn share(by_field: [Int], village: Village) -> Int {
  village.fields().sum(field => by_field[field.id])
}

test "the review holds back the days that can't be judged yet" {
  tab = open_after([Move.move_on; 4])
  tab.click(role(:tab, "Review"))
  expect tab.has_text(css(".report"), "Come back then.")
  go_on_to_tomorrow(tab)
  expect tab.has_text(css(".span"), "5 Jul to 5 Jul") and tab.count(css("#faults")) == 0
  expect tab.has_text(css(".verdict"), "You did just the same as giving no advice")
}

// She mends one gauge, approves everything for five weeks and then sends nothing, so that her
// counts differ from both yardsticks'.
test "the last day leads to a review of what really happened" {
  monsoon = Monsoon(254)
  opening = [Move.send_worker(:mogri)]
  var begun = Season(monsoon, moves: opening)
  moves = opening + begun.approve_until(monsoon, 49) + [Move.move_on; 34]
  ended = Season(monsoon, moves: moves + [Move.move_on])
  wastes = ended.farms.map(farm => farm.days[14..].count(day => day.is_wasted))
  thirsts = ended.farms.map(farm => farm.days[14..].count(day => day.is_thirsty))

  tab = open_after(moves)
  go_on_to_tomorrow(tab)
  expect tab.is_visible("The season's review") and not tab.is_visible("End the day")
  expect tab.texts(css(".measure strong")) == ["{wastes.sum()}", "{thirsts.sum()}"]
  expect tab.texts(css("#waste dd")) == ["{wastes.sum()}", "152", "552"]
  expect tab.texts(css("#thirst dd")) == ["{thirsts.sum()}", "230", "341"]

  // 152 of 552 is 41 of the chart's 150.
  expect (tab.attribute(css("#waste > svg .unchecked"), "d") else "").ends_with(" 500,108.7")

  waterings = ended.farms.map(farm => farm.days[14..].count(day => day.pumped_mm > 0))
  expect tab.texts(css(".span"))
    == ["Monsoon 254, 5 Jul to 12 Sep · {waterings.sum()} waterings in all"]
  worst = Village.all.sorted_by(village => -share(thirsts, village))[0]
  rain = List.filled_by(70, day => monsoon.weather.fell(worst, 14 + day)).sum()
  expect tab.texts(css("tbody tr:first-child > *")).join(" ")
    == "{worst.label} {rain} {share(waterings, worst)} {share(wastes, worst)} {share(thirsts, worst)}"
  expect tab.texts(css("#faults small"))[..2] == [
    "From 25 Jun, until your worker mended it on 5 Jul",
    "From 3 Jul, for 20 days, and no worker mended it",
  ]

  tab.click(css("#faults button", text: "Mogri"))
  expect (tab.attribute(css("#field-75 .truth"), "d") else "").contains(" 70,14.0 ")
  expect tab.count(css("#village article button")) == 0
}

test "the verdict weighs both counts against each yardstick" {
  set_time_limit(120s)
  (silenced, wasted, thirsty, verdict) = each(
    (Village.mogri, "139", "241", "had less waste but more thirst than"),
    (Village.ambodi, "157", "227", "had less thirst but more waste than"),
    (Village.chinchur, "153", "250", "did worse than"),
  )
  tab = open_tab("/")
  silence_gauges(tab, [silenced])
  skip_to_review(tab)
  expect tab.texts(css(".measure strong")) == [wasted, thirsty]
  expect tab.texts(css(".verdict"))
    == ["You did better than giving no advice, and {verdict} approving every draft unchecked."]
}

// Anil Gaikwad doesn't answer, and Lata Rathod does.
test "skipping to the review hears the answer that's due, and asks nothing more" {
  (field, answered, wasted) =
    each((district.FieldId(59), 0, "152"), (district.FieldId(75), 1, "149"))
  tab = open_after([:ask(field)])
  skip_to_review(tab)
  expect tab.texts(css(".questions"))
    == ["1 question asked and {answered} answered. The two yardsticks ask none."]
  expect tab.texts(css("#waste dd")) == [wasted, "152", "552"]
  expect tab.texts(css("#thirst dd")) == ["230", "230", "341"]
}

test "the review counts today's questions, though it can't judge today's waterings" {
  tab = open_tab("/")
  tab.click("Ask the top of the list")
  tab.click(role(:tab, "Review"))
  expect tab.texts(css(".questions"))[0]
    .starts_with("6 questions asked and 0 answered, up to today.")
  go_on_to_noon(tab)
  expect tab.texts(css(".questions"))[0]
    .starts_with("6 questions asked and 4 answered, up to today.")
}

// The longest season: every day she asks six farmers, sends both workers and stops at noon.
test "a season with every question asked opens, with all of them in the review and the log" {
  set_time_limit(120s)
  monsoon = Monsoon(254)
  var played = Season(monsoon), moves = List<Move>(), answered = 0
  for day in 14..84 {
    fields = List.filled_by(6, i => district.FieldId((day * 6 + i) % 120))
    answered += fields.count(field => monsoon.luck[day][field].replies)
    workers = [Village.all[day % 40], Village.all[(day + 20) % 40]]
    morning = fields.map(field => Move.ask(field)) + workers.map(to => Move.send_worker(to))
    for move in morning { played.play(monsoon, move) }
    moves += morning + played.approve_until(monsoon, day + 1)
  }

  tab = open_after(moves)
  tab.click(role(:tab, "Review"))
  expect tab.texts(css(".questions"))[0].starts_with("420 questions asked and {answered} answered.")
  tab.click(role(:tab, "Sent"))
  tab.type(css("input[type=search]"), "how is your soil this morning")
  expect tab.has_text(css("main"), "of 420")
}
