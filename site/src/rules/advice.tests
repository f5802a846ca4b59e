// Field 0 holds 60 mm, uses 3 a day, and is thirsty below 24. In the first week, its power is from
// 07:00 to 13:00, and is shut down on day 1.
fn holding(water: Int, day: Day = 2) -> Situation {
  estimate = moisture.measured(water)
  Situation { field: district.all_fields[0], day, hour: 6, estimate, outlook: :dry }
}

fn Situation.gist(self) -> (Advice, Reason)? { @draft().map(draft => (draft.advice, draft.reason)) }

fn Situation.told(self, advice: Advice, reason: Reason) -> Situation {
  Situation { ..self, standing: @preview(@write(advice, reason)) }
}

fn irrigate(from: Hour, to: Hour) -> Advice { :irrigate(Hours { from, to }) }

test "a field is watered on its last day before thirst, for as long as it takes to fill" {
  expect holding(27).gist() is none
  expect holding(26).gist() == (irrigate(7, 10), :running_dry)
  expect holding(0).gist() == (irrigate(7, 13), :running_dry)
  expect Situation { ..holding(0), hour: 12 }.gist() == (irrigate(12, 13), :running_dry)
}

test "watering comes a day early before a shutdown, and never during one" {
  expect holding(27, day: 0).gist() == (irrigate(7, 10), :before_shutdown)
  expect holding(10, day: 1).gist() == (:wait, :no_power)
  expect holding(10, day: 1).alternatives().is_empty()
}

test "a good forecast is worth waiting for, unless the crop is already thirsty" {
  expect Situation { ..holding(24), outlook: :good_rain }.gist() == (:wait, :rain_coming)
  expect Situation { ..holding(23), outlook: :good_rain }.gist() == (irrigate(7, 10), :running_dry)
}

test "a farmer who would water a moist field from habit is told to wait" {
  usual = Situation { ..holding(50), by_habit: Hours { from: 7, to: 10 } }
  expect usual.gist() == (:wait, :enough_water)
  expect Situation { ..usual, hour: 12 }.gist() is none
}

test "the desk corrects its own advice, but not the adviser's, and not too late" {
  expect holding(10).told(:wait, :enough_water).gist() == (irrigate(7, 12), :running_dry)
  expect holding(10).told(:wait, :advisers_call).gist() is none
  mistaken = holding(55).told(irrigate(7, 10), :running_dry)
  expect mistaken.gist() == (:wait, :enough_water)
  too_late = Situation { ..mistaken, hour: 12 }
  expect too_late.gist() is none and too_late.alternatives().is_empty()
}

test "her wait is corrected for a crop that's measured thirsty, unless there's no power left" {
  at_noon = Situation { ..holding(23).told(:wait, :advisers_call), hour: 12, is_measured: true }
  expect at_noon.gist() == (irrigate(12, 13), :running_dry)
  expect Situation { ..at_noon, outlook: :good_rain }.gist() == at_noon.gist()
  expect Situation { ..at_noon, estimate: moisture.measured(24) }.gist() is none
  expect Situation { ..at_noon, day: 1 }.gist() is none
}

test "a vague estimate is watered sooner, but by no more than 6 mm" {
  vague = Estimate { ..moisture.measured(32), low: 0 }
  expect Situation { ..holding(32), estimate: vague }.gist() == (irrigate(7, 9), :running_dry)
  expect Situation { ..holding(33), estimate: Estimate { ..vague, best: 33, high: 33 } }.gist()
    is none
}

// Field 108 is thirsty below 52 mm on day 38. It flowers on day 39, which raises that to 65, and
// its feeder is shut down then.
test "a crop that will flower and be thirsty tomorrow is watered today" {
  eve = Situation { ..holding(64, day: 38), field: district.all_fields[108] }
  expect eve.field.planting.is_thirsty(64, 39)
    and power.shift(eve.field.village().feeder, 39) is none
  expect (eve.days_left(), eve.draft()?.reason) == (1, some(:running_dry))
}
