// One day's questions to farmers about their soil. They aren't advice, so they're kept apart from
// the outbox, which is all that pumps, drafts and corrections go by.
import ./district { FieldId }
import ./moisture { Feel }

pub const daily_limit = 6

// `messages_before` is how many of the day's messages had gone when it was asked.
pub data Question { key field: FieldId, messages_before: Size, answer: Feel? = none }

pub type Questions { pub readonly asked: List<Question> }
  // No more than six farmers are asked in a day, and none of them twice.
  claim @asked.size <= 6
  claim every later in 0..@asked.size {
    every earlier in 0..later { @asked[earlier].field != @asked[later].field }
  }

pub fn Questions.new() -> Questions { Questions { asked: [] } }

pub fn Questions.left(self) -> Size { daily_limit - @asked.size }

pub fn Questions.to(self, field: FieldId) -> Question? {
  @asked.first_where(question => question.field == field)
}

pub fn Questions.has_room_for(self, field: FieldId) -> Bool { @left() > 0 and @to(field) is none }

pub fn Questions.ask(edit self, field: FieldId, messages_before: Size) {
  spec was = old @asked
  spec is_allowed = was.size < 6 and every question in was { question.field != field }
  claim @asked == if is_allowed { was + [Question { field, messages_before }] } else { was }

  if @has_room_for(field) { @asked.push(Question { field, messages_before }) }
}

// `answers` has what each farmer who was asked said, if anything, in the order of asking.
pub fn Questions.hear(edit self, answers: [Feel?]) {
  require answers.size == @asked.size
  claim @asked.size == answers.size
  claim every i, answer in answers { @asked[i] == Question { ..old @asked[i], answer } }

  for i, answer in answers { @asked[i].answer = answer }
}
