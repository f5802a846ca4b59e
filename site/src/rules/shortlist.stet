// The fields in doubt: those that could be thirsty, and that nobody is about to water.
import ./advice { Situation }
import ./district { Field, FieldId }
import ./logbook { Logbook }

// The most doubtful comes first.
pub fn in_doubt(situations: [Situation]) -> List<Situation> {
  situations
    .filter(situation => is_in_doubt(situation))
    .sorted_by(situation => (-shortfall(situation), situation.field.farmer[..]))
}

fn is_in_doubt(situation: Situation) -> Bool {
  shortfall(situation) > 0
    and situation.draft()?.advice is not some(:irrigate(_))
    and situation.standing?.draft.advice is not some(:irrigate(_))
}

// How far the low end of its range is below its thirst line.
fn shortfall(situation: Situation) -> Int {
  situation.field.planting.thirst_line(situation.day) - situation.estimate.low
}

// Whom today's remaining questions go to, if they're spent from the top of the list.
pub fn top(listed: [Situation], logbook: Logbook) -> List<FieldId> {
  var chosen =
    listed.map(situation => situation.field.id).filter(field => is_worth_asking(field, logbook))
  chosen.truncate(logbook.questions.left())
  chosen
}

// A worker's measurement would outrank the answer.
fn is_worth_asking(field: FieldId, logbook: Logbook) -> Bool {
  logbook.can_ask(field) and not logbook.workers_out.has(district.village_of(field))
}
