import ./moisture { Estimate }
import ./outbox { Advice, Draft, Message }
import ./power { Hours }

// On day 2 every crop is a seedling, and thirsty below 40%. With its best guess at the brim, a
// field gets no draft.
fn vague(id: FieldId, below_line: Int) -> Situation {
  field = district.all_fields[id]
  full = field.planting.soil.capacity
  estimate = Estimate { ..moisture.measured(full), low: full * 4 / 10 - below_line }
  Situation { field, day: 2, hour: 6, estimate, outlook: :dry }
}

fn farmers(situations: [Situation]) -> List<Text> {
  pick(situations).map(situation => situation.field.farmer)
}

fn told(situation: Situation, advice: Advice) -> Situation {
  draft = Draft { field: situation.field.id, advice, reason: :running_dry, is_borrowed: false }
  Situation { ..situation, standing: situation.preview(draft) }
}

test "a field is listed once its low end is under the thirst line, and not on it" {
  expect farmers([]).is_empty() and farmers([vague(0, 0)]).is_empty()
  expect farmers([vague(0, 1)]) == ["Sunita Pawar"]
}

// Vitthal's soil holds 90 mm and the others' 60, so his low end is the highest.
test "the furthest below its own line comes first, and ties go by the name as it's written" {
  expect farmers([vague(0, 5), vague(1, 5), vague(2, 5), vague(3, 6)])
    == ["Vitthal Shinde", "Asha Kale", "Ramesh Jadhav", "Sunita Pawar"]
}

test "a field is left out while irrigating is drafted for it, or is its last advice" {
  dry = Situation { ..vague(0, 0), estimate: moisture.measured(10) }
  expect farmers([dry, told(dry, :wait)]).is_empty()

  // The desk would now say to wait, but that hasn't been sent.
  watering = told(vague(0, 5), :irrigate(Hours { from: 7, to: 9 }))
  expect watering.draft()?.advice == :wait and farmers([watering]).is_empty()

  // Day 1 has no power, so the draft is to wait.
  expect farmers([told(vague(0, 5), :wait), Situation { ..dry, day: 1 }]).size == 2
}

test "the top of the list passes over the asked and the visited, and stops with the questions" {
  listed = List.filled_by(12, i => vague(11 - i, 5))
  var logbook = Logbook()
  expect top(listed, logbook) == [11, 10, 9, 8, 7, 6] and top(listed[..2], logbook) == [11, 10]
  for field in [FieldId(10), 50] { logbook.ask(field) }
  logbook.send_worker(:chinchur)  // It has fields 6 to 8.
  expect top(listed, logbook) == [11, 9, 5, 4]
  logbook.reach_noon(answers: [none, none])
  expect top(listed, logbook).is_empty()
}
