// The shortlist of fields that could be thirsty, and that nobody is about to water. The page calls
// them "Fields in doubt".
import ./advice { Situation }
import ./calendar
import ./district { Field, FieldId }
import ./logbook { Logbook }

// The one that could be furthest below its thirst line comes first.
pub fn pick(situations: [Situation]) -> List<Situation> {
  claim is_permutation(result, situations.filter(situation => belongs(situation)))
  claim every i in 1..result.size { may_come_before(result[i - 1], result[i]) }

  situations
    .filter(situation => is_listed(situation))
    .sorted_by(situation => (-shortfall(situation), situation.field.farmer[..]))
}

spec fn belongs(situation: Situation) -> Bool {
  situation.field.planting.is_thirsty(situation.estimate.low, situation.day)
    and not (situation.draft() is some(draft) and draft.advice != :wait)
    and not (situation.standing is some(sent) and sent.draft.advice != :wait)
}

spec fn may_come_before(first: Situation, second: Situation) -> Bool {
  lead = (first.field.planting.thirst_line(first.day) - first.estimate.low)
    - (second.field.planting.thirst_line(second.day) - second.estimate.low)
  lead > 0 or (lead == 0 and first.field.farmer <= second.field.farmer)
}

fn is_listed(situation: Situation) -> Bool {
  shortfall(situation) > 0
    and situation.draft()?.advice is not some(:irrigate(_))
    and situation.standing?.draft.advice is not some(:irrigate(_))
}

// How far the low end of its range is below its thirst line.
fn shortfall(situation: Situation) -> Int {
  situation.field.planting.thirst_line(situation.day) - situation.estimate.low
}

// Whom today's remaining questions go to, if they're spent from the top of the list.
pub fn top(listed: [Situation], logbook: Logbook) -> List<FieldId> {
  spec asked = logbook.questions.asked
  spec open = listed
    .map(situation => situation.field.id)
    .filter(
      field => not asked.any(question => question.field == field)
        and not logbook.workers_out.has(district.village_of(field))
    )
  claim if logbook.hour == calendar.noon {
    result.is_empty()
  } else {
    result == open[..min(open.size, 6 - asked.size)]
  }

  var chosen =
    listed.map(situation => situation.field.id).filter(field => is_worth_asking(field, logbook))
  chosen.truncate(logbook.questions.left())
  chosen
}

// A worker's measurement would outrank the answer.
fn is_worth_asking(field: FieldId, logbook: Logbook) -> Bool {
  logbook.can_ask(field) and not logbook.workers_out.has(district.village_of(field))
}
