// The season's review, which counts what really happened in the fields.
import ../rules/calendar
import ../rules/district { Village }
import ./farms { Outcome }
import ./season { Monsoon, Move, Season }

// `thirsty_days` counts each field on each day that it ended thirsty.
pub data Tally { waterings: Int = 0, wasted: Int = 0, thirsty_days: Int = 0 }

fn Tally.add(edit self, outcome: Outcome) {
  if outcome.pumped_mm > 0 { @waterings += 1 }
  if outcome.is_wasted { @wasted += 1 }
  if outcome.is_thirsty { @thirsty_days += 1 }
}

// The district's totals after none, one, two and so on of the adviser's days.
pub fn running_totals(played: Season) -> List<Tally> {
  var total = Tally {}, totals: List<Tally> = [Tally {}]
  for day in calendar.first_advice_day..played.logbook.today() {
    for farm in played.farms { total.add(farm.days[day]) }
    totals.push(total)
  }

  totals
}

pub fn village_total(played: Season, village: Village) -> Tally {
  var total = Tally {}
  for field in village.fields() {
    for outcome in played.farms[field.id].days[calendar.first_advice_day..] { total.add(outcome) }
  }

  total
}

// How many questions have been asked so far, and how many answered. They give nothing away, so
// these counts don't run behind.
pub fn question_counts(played: Season) -> (Int, Int) {
  log = played.logbook
  asked = log.past.flat_map(closed => closed.questions.asked) + log.questions.asked
  (asked.size, asked.count(question => question.answer is not none))
}

// How many of the adviser's days can be shown. Whether a watering was wasted depends on the days
// after it, so showing the latest would give away rain that hasn't fallen yet.
pub fn judged_days(today: calendar.Day) -> Int {
  if today == calendar.review_day { return calendar.advice_days }
  max(0, today - calendar.first_advice_day - farms.hindsight_days + 1)
}

// How the same monsoon would have gone with no messages at all, and with every draft approved
// unread. Each has running totals.
pub data Yardsticks { no_advice: List<Tally>, unchecked: List<Tally> }

pub fn Yardsticks.new(monsoon: Monsoon) -> Yardsticks {
  var unchecked = Season(monsoon)
  _ = unchecked.approve_until(monsoon, calendar.review_day)
  Yardsticks {
    no_advice: running_totals(Season(monsoon, moves: [Move.move_on; calendar.advice_days])),
    unchecked: running_totals(unchecked),
  }
}

// The two counts are never added into one score, since either is easy to lower at the other's cost.
pub type Verdict = level | better | worse | less_waste_more_thirst | less_thirst_more_waste

pub fn Tally.against(self, other: Tally) -> Verdict {
  (waste, thirst) = (@wasted - other.wasted, @thirsty_days - other.thirsty_days)
  if waste == 0 and thirst == 0 { return :level }
  if waste <= 0 and thirst <= 0 { return :better }
  if waste >= 0 and thirst >= 0 { return :worse }
  if waste < 0 { :less_waste_more_thirst } else { :less_thirst_more_waste }
}
