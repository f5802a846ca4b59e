// What the tables' rows hold. This is apart from their views, so that claims can cover it.
import fields
import ../rules/advice { Situation }
import ../rules/calendar { Day }
import ../rules/district { FieldId }
import ../rules/marks { Marks }
import ../rules/outbox { Message, Outbox }
import ../rules/questions { Questions }
import ../rules/wording
import ./phrases { shows_marks }

pub data FieldRow {
  id: FieldId,
  farmer: Text,
  village: Text,
  crop: Text,
  days_left: Int,
  water: Int,
  range_width: Int,
  basis: Text,
  marks: Marks,
}

pub FieldRow is fields.Fields

pub fn FieldRow.new(situation: Situation) -> FieldRow {
  claim result.id == situation.field.id and result.water == situation.estimate.best
  claim result.marks == situation.estimate.marks()

  (field, estimate) = (situation.field, situation.estimate)
  FieldRow {
    id: field.id,
    farmer: field.farmer,
    village: field.village().label,
    crop: field.planting.crop.label,
    days_left: situation.days_left(),
    water: estimate.best,
    range_width: estimate.high - estimate.low,
    basis: phrases.basis(estimate.basis),
    marks: estimate.marks(),
  }
}

// The adviser can hide any other column, so each figure has marks of its own.
pub fn FieldRow.figure(self, mm: Int) -> Text {
  claim shows_marks(result, @marks)

  phrases.marked("{mm}", @marks)
}

pub data ShortlistRow { id: FieldId, farmer: Text, water: Text, range: Text }
pub ShortlistRow is fields.Fields

pub fn ShortlistRow.new(situation: Situation) -> ShortlistRow {
  claim shows_marks(result.water, situation.estimate.marks())
  claim shows_marks(result.range, situation.estimate.marks())

  estimate = situation.estimate
  ShortlistRow {
    id: situation.field.id,
    farmer: situation.field.farmer,
    water: phrases.marked("{estimate.best}", estimate.marks()),
    range: phrases.marked("{estimate.low} to {estimate.high}", estimate.marks()),
  }
}

// Sorting by `id` puts messages and questions in the order that they were sent.
pub data MessageRow { id: Text, day: Day, time: Text, village: Text, kind: Text, sms: Text }
pub MessageRow is fields.Fields

pub fn message_rows(sent: Outbox) -> List<MessageRow> {
  claim result.size == sent.messages.size
  claim every i in 0..result.size { result[i].records(sent.messages[i], sent.day) }

  var rows = List<MessageRow>()
  for i, message in sent.messages {
    gist = if message.draft.advice is :wait { "Wait" } else { "Irrigate" }
    rows.push(MessageRow {
      id: place_in_log(sent.day, i + 1),
      day: sent.day,
      time: calendar.clock(message.sent_at),
      village: district.village_of(message.draft.field).label,
      kind: if message.is_correction { "Correction" } else { gist },
      sms: wording.sms(message),
    })
  }

  rows
}

pub fn question_rows(questions: Questions, day: Day) -> List<MessageRow> {
  claim result.size == questions.asked.size
  claim every i, question in questions.asked {
    result[i].kind == "Question" and result[i].sms == wording.question(question.field)
  }

  var rows = List<MessageRow>()
  for i, question in questions.asked {
    rows.push(MessageRow {
      id: "{place_in_log(day, question.messages_before)}-{i}",
      day,
      time: calendar.clock(calendar.dawn),
      village: district.village_of(question.field).label,
      kind: "Question",
      sms: wording.question(question.field),
    })
  }

  rows
}

fn place_in_log(day: Day, messages_sent: Int) -> Text {
  "{day.zero_pad(2)}-{messages_sent.zero_pad(9)}"
}

// One day's rows for the Sent screen, with the oldest first.
pub fn sent_rows(sent: Outbox, questions: Questions) -> List<MessageRow> {
  // No question takes the place of a message, so none hides a correction.
  claim result.size == sent.messages.size + questions.asked.size
  claim every message in sent.messages {
    any row in result { row.records(message, sent.day) }
  }

  claim every question in questions.asked {
    any row in result {
      row.kind == "Question" and row.sms == wording.question(question.field)
    }
  }

  (message_rows(sent) + question_rows(questions, sent.day)).sorted_by(row => row.id[..])
}

// The row has the farmer's own text and village. Either column alone shows that it's a correction.
spec fn MessageRow.records(self, message: Message, day: Day) -> Bool {
  @day == day
    and @sms == wording.sms(message)
    and @village == district.village_of(message.draft.field).label
    and (not message.is_correction or @sms.starts_with("CORRECTION"))
    and (@kind == "Correction") == message.is_correction
}
