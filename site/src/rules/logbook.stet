// All that the adviser's desk has heard and done. Every estimate is worked out from this alone, so
// none can depend on what's really in the fields.
import ./calendar { Day, Hour }
import ./district { Field, FieldId, Village }
import ./moisture { Feel }
import ./outbox { Draft, Outbox }
import ./questions { Question, Questions }
import ./rain { Reading }

pub const worker_count = 2

// A bad gauge is noticed late, so distrusting it also sets aside this many days before.
pub const set_aside_days = 7

pub type Report = watered(mm: Size) | did_not_water | soil_is(Feel)
pub data Reply { key field: FieldId, report: Report }

// A clogged gauge reports 0 mm whatever falls, and a loose one reports far too much. `misreads`
// says that the fault leaves false readings in the logbook.
pub table Fault | misreads: Bool {
  flat_battery  | false
  clogged       | true
  loose         | true
}

pub type Misreading = Fault where it.misreads

// What a worker makes of a gauge. One that came right by itself had misread in the last week.
pub type Finding = sound | mended(Fault) | came_right(Misreading)

pub fn Finding.is_misreading(self) -> Bool {
  match self {
    :sound => false
    :mended(fault) => fault.misreads
    :came_right(fault) => fault.misreads
  }
}

// `water` has what was measured in each of the village's fields.
pub data Visit { day: Day, village: Village, water: List<Size>, found: Finding }

// The water that the last of these visits to its village found in a field.
pub fn found_in(field: Field, visits: [Visit]) -> Size? {
  claim if result is some(water) {
    any visit in visits {
      visit.village == field.village() and visit.water.get(field.place()) == water
    }
  }

  visit = try visits.last_where(call => call.village == field.village())
  visit.water.get(field.place())
}

// `readings` has all that the gauges sent, whether or not they're trusted.
pub data ClosedDay {
  outbox: Outbox,
  questions: Questions,
  readings: List<Reading>,
  replies: List<Reply>,
}

pub fn ClosedDay.report(self, field: FieldId) -> Report? {
  @replies.first_where(reply => reply.field == field)?.report
}

data Silence { gauge: Village, began: Day, ended: Day? = none }

pub type Logbook {
  pub readonly past: List<ClosedDay> = [],
  pub readonly outbox: Outbox,
  pub readonly questions: Questions,
  pub readonly hour: Hour = calendar.dawn,
  pub readonly workers_out: List<Village> = [],
  pub readonly visits: List<Visit> = [],
  silences: List<Silence> = [],
}
  // Each day has just one outbox, so what holds of an outbox holds of all that day's messages.
  claim @outbox.day == @past.size
  claim every day in 0..@past.size { @past[day].outbox.day == day }
  // Nothing is unsent during a day, which would let a conflicting message pass for the first.
  claim every method {
    @outbox.day > old @outbox.day
      or (@outbox.day == old @outbox.day
        and @outbox.messages.size >= old @outbox.messages.size
        and @outbox.messages[..old @outbox.messages.size] == old @outbox.messages)
  }
  // A day that's over is never rewritten, and the clock never goes back to hours that have passed.
  claim every method { (old @past).is_prefix_of(@past) }
  claim every method { @outbox.day > old @outbox.day or @hour >= old @hour }
  claim @hour == calendar.dawn or @hour == calendar.noon
  claim @workers_out.size <= worker_count
  // No question is withdrawn during a day, which would make room for a seventh or a second.
  claim every method {
    @outbox.day > old @outbox.day
      or (@questions.asked.size >= old @questions.asked.size
        and every i, question in old @questions.asked {
          @questions.asked[i].field == question.field
        })
  }
  // None is asked at noon, and none is answered before then.
  claim every method {
    old @hour == calendar.dawn or @questions.asked.size <= old @questions.asked.size
  }
  claim @hour == calendar.noon or every question in @questions.asked { question.answer is none }

pub fn Logbook.new() -> Logbook { Logbook { outbox: Outbox(0), questions: Questions() } }

pub fn Logbook.today(self) -> Day { @outbox.day }

pub fn Logbook.is_over(self) -> Bool { @today() == calendar.review_day }

// The desk's clock stops only at dawn and at noon, so if it isn't one, it's the other.
pub fn Logbook.is_noon(self) -> Bool { @hour == calendar.noon }

pub fn Logbook.send(edit self, draft: Draft) {
  claim succeeds
    == (outbox.can_be_followed(draft, @today(), @hour)
      and old @outbox.standing(draft.field)?.draft.advice != draft.advice)

  // The outbox judges a message by the hour that it's given, so that has to be the real one.
  claim if succeeds {
    @outbox.messages.last() is some(sent) and sent.draft == draft and sent.sent_at == @hour
  }

  @outbox.send(draft, @hour)
}

pub fn Logbook.close_day(edit self, take readings: List<Reading>, take replies: List<Reply>) {
  require not @is_over()
  claim @questions.asked.is_empty()
  claim @past
    == old @past + [ClosedDay { outbox: old @outbox, questions: old @questions, readings, replies }]

  tomorrow = Outbox(@today() + 1)
  @past.push(ClosedDay {
    outbox: replace(edit @outbox, tomorrow),
    questions: replace(edit @questions, Questions()),
    readings,
    replies,
  })

  @hour = calendar.dawn
}

pub fn Logbook.is_silenced(self, gauge: Village) -> Bool {
  @silences.any(silence => silence.gauge == gauge and silence.ended is none)
}

pub fn Logbook.silence(edit self, gauge: Village) {
  if gauge.has_gauge and not @is_silenced(gauge) {
    @silences.push(Silence { gauge, began: @today() })
  }
}

// Readings that were set aside stay so, unless she changes her mind on the same day.
pub fn Logbook.trust(edit self, gauge: Village) {
  today = @today()
  @silences.retain(silence => silence.gauge != gauge or silence.began != today)
  for edit silence in @silences {
    if silence.gauge == gauge and silence.ended is none { silence.ended = today }
  }
}

pub fn Logbook.is_set_aside(self, gauge: Village, day: Int) -> Bool {
  // A gauge that a worker finds misreading loses the seven days before, even if it's sound by then.
  claim every visit in @visits {
    if visit.village == gauge
        and visit.found is :mended(:clogged | :loose) | :came_right(_)
        and 1 <= visit.day - day <= 7 {
      result
    }
  }

  is_in_silence = @silences.any(
    silence => silence.gauge == gauge
      and silence.began - set_aside_days <= day < (silence.ended else @today())
  )
  was_found_wrong = @visits.any(
    visit => visit.village == gauge
      and visit.found.is_misreading()
      and visit.day - set_aside_days <= day < visit.day
  )
  is_in_silence or was_found_wrong
}

// What a gauge sent for a day that's over, or none if it was silent.
pub fn Logbook.reported(self, gauge: Village, day: Int) -> Size? {
  claim match result {
    some(mm) => @past[day].readings.has(Reading { gauge, mm })
    none => every reading in @past[day].readings { reading.gauge != gauge }
  }

  @past[day].readings.first_where(reading => reading.gauge == gauge)?.mm
}

pub fn Logbook.trusted_readings(self, day: Int) -> List<Reading> {
  // Silencing a gauge takes its reading away, and never puts another number in its place.
  claim every reading in result { @past[day].readings.has(reading) }
  claim every reading in @past[day].readings {
    result.has(reading) == not @is_set_aside(reading.gauge, day)
  }

  @past[day].readings.filter(reading => not @is_set_aside(reading.gauge, day))
}

pub fn Logbook.visits_on(self, day: Int) -> List<Visit> {
  claim every visit in @visits { result.has(visit) == (visit.day == day) }

  @visits.filter(visit => visit.day == day)
}

// Workers set off at dawn, and each can reach one village by noon.
pub fn Logbook.has_free_worker(self) -> Bool { not @is_noon() and @workers_out.size < worker_count }

pub fn Logbook.send_worker(edit self, village: Village) {
  if @has_free_worker() and not @workers_out.has(village) { @workers_out.push(village) }
}

pub fn Logbook.recall_worker(edit self, village: Village) {
  @workers_out.retain(other => other != village)
}

// Questions go at dawn, so that the answers can come by noon.
pub fn Logbook.can_ask(self, field: FieldId) -> Bool {
  not @is_noon() and @questions.has_room_for(field)
}

pub fn Logbook.ask(edit self, field: FieldId) {
  // At dawn, anyone can be asked who hasn't been, until six have.
  spec was = old @questions.asked
  claim (@questions.to(field) is not none)
    == (was.any(question => question.field == field) or (@hour == calendar.dawn and was.size < 6))

  // It isn't advice, and the outbox never hears of it.
  claim identical(self, Logbook { ..old self, questions: @questions })

  if @can_ask(field) { @questions.ask(field, @outbox.messages.size) }
}

// Moves the clock on to noon, when the workers call and the farmers answer. `answers` has what each
// farmer who was asked said, if anything, in the order of asking.
pub fn Logbook.reach_noon(edit self, visits: [Visit] = [], answers: [Feel?] = []) {
  require answers.size == @questions.asked.size
  claim identical(self, Logbook {
    ..old self,
    questions: @questions,
    visits: @visits,
    workers_out: [],
    hour: calendar.noon,
  })

  claim @visits == old @visits + visits
  claim every i, question in old @questions.asked {
    @answer(question.field, @today()) == answers[i]
  }

  @visits.extend(visits)
  @workers_out.clear()
  @questions.hear(answers)
  @hour = calendar.noon
}

// Whether a worker's call or a farmer's answer is still to come today.
pub fn Logbook.awaits_noon(self) -> Bool {
  not @workers_out.is_empty() or (not @is_noon() and not @questions.asked.is_empty())
}

// What a farmer said of their soil that morning, if they were asked and have answered.
pub fn Logbook.answer(self, field: FieldId, day: Day) -> Feel? {
  require day <= @today()
  spec asked = if day < @past.size { @past[day].questions.asked } else { @questions.asked }
  claim every feel: Feel {
    (result == feel) == any it in asked { it.field == field and it.answer == feel }
  }

  question = if day == @today() { @questions.to(field) } else { @past[day].questions.to(field) }
  question?.answer
}

// The last question that a farmer was asked, and its day.
pub fn Logbook.latest_question(self, field: FieldId) -> (Day, Question)? {
  if @questions.to(field) is some(question) { return (@today(), question) }
  closed = try @past.last_where(day => day.questions.to(field) is not none)
  (closed.outbox.day, try closed.questions.to(field))
}
