// A season joins the desk to the world. It depends on nothing but a seed and the adviser's moves.
import json { Json }
import random
import ../rules/advice { Situation }
import ../rules/calendar
import ../rules/district { FieldId, Village }
import ../rules/logbook { Logbook, Reply, Visit }
import ../rules/outbox { Draft }
import ../rules/survey { Survey }
import ./farms { Farm, Luck }
import ./gauges { Network }
import ./weather { Weather }

// All that's settled by chance. `quirks` is by field, and `luck` by day and then field.
pub data Monsoon { weather: Weather, network: Network, quirks: List<Int>, luck: List<List<Luck>> }

pub fn Monsoon.new(seed: Int) -> Monsoon {
  var rng = random.new(seed)
  Monsoon {
    weather: Weather(edit rng, calendar.review_day + farms.hindsight_days),
    network: Network(edit rng),
    quirks: List.filled_by(district.field_count, _ => rng.between(-1, 1)),
    luck: List.filled_by(
      calendar.review_day,
      _ => List.filled_by(district.field_count, _ => Luck(edit rng)),
    ),
  }
}

pub type Move =
  | send(Draft)
  | silence(Village)
  | trust(Village)
  | send_worker(Village)
  | recall_worker(Village)
  | ask(FieldId)
  | move_on  // To noon if any workers or questions are out, and otherwise to the next dawn.

Move is Json

pub type Season { pub readonly logbook: Logbook, pub readonly farms: List<Farm> }

pub fn Season.new(monsoon: Monsoon, moves: [Move] = []) -> Season {
  var season = Season {
    logbook: Logbook(),
    farms: district.all_fields.map(field => Farm(field, monsoon.quirks[field.id])),
  }

  for _ in 0..calendar.first_advice_day { season.end_day(monsoon) }
  for move in moves { season.play(monsoon, move) }
  season
}

// A move that the rules refuse changes nothing. The page offers none, but a saved season that has
// been edited by hand may hold some.
pub fn Season.play(edit self, monsoon: Monsoon, move: Move) {
  if @logbook.is_over() { return }
  match move {
    :send(draft) => @logbook.send(draft) catch :no_power | :already_told {}
    :silence(gauge) => @logbook.silence(gauge)
    :trust(gauge) => @logbook.trust(gauge)
    :send_worker(village) => @logbook.send_worker(village)
    :recall_worker(village) => @logbook.recall_worker(village)
    :ask(field) => @logbook.ask(field)
    :move_on if @logbook.awaits_noon() => @reach_noon(monsoon)
    :move_on => @end_day(monsoon)
  }
}

fn Season.reach_noon(edit self, monsoon: Monsoon) {
  day = @logbook.today()
  visits = @logbook.workers_out.map(village => @inspect(monsoon, village))
  answers = @logbook.questions.asked.map(
    question => @farms[question.field].answer(day, monsoon.luck[day][question.field])
  )
  @logbook.reach_noon(visits: visits, answers: answers)
}

fn Season.inspect(self, monsoon: Monsoon, village: Village) -> Visit {
  // A worker never vouches for false readings that nobody has found, and never blames a good gauge.
  claim result.found.is_misreading()
    == monsoon.network.has_misread_unseen(village, @logbook.today(), @logbook.visits)

  day = @logbook.today()
  water = village.fields().map(field => @farms[field.id].morning_water(day))
  Visit { day, village, water, found: monsoon.network.inspect(village, day, @logbook.visits) }
}

fn Season.end_day(edit self, monsoon: Monsoon) {
  // No number is ever written in the logbook for a gauge that was silent.
  spec ended = old @logbook.today()
  claim every reading in @logbook.past[ended].readings {
    not monsoon.network.is_silent(reading.gauge, ended, old @logbook.visits)
  }

  day = @logbook.today()
  var replies = List<Reply>()
  for field in 0..district.field_count {
    reply = @farms[field].pass_day(monsoon.weather, @logbook.outbox, monsoon.luck[day][field])
    if reply is some(report) { replies.push(Reply { field, report }) }
  }

  readings = monsoon.network.readings(monsoon.weather.rain[day], day, @logbook.visits)
  @logbook.close_day(readings, replies)
}

pub fn Season.situations(self, monsoon: Monsoon, survey: Survey) -> List<Situation> {
  advice.situations(@logbook, survey, monsoon.weather.forecasts[@logbook.today()])
}

pub fn approvals(situations: [Situation]) -> List<Move> {
  situations.filter_map(situation => situation.draft().map(draft => Move.send(draft)))
}

// Approves every draft unread until the dawn of `day`, and returns the moves that it made.
pub fn Season.approve_until(edit self, monsoon: Monsoon, day: Int) -> List<Move> {
  var survey = Survey(@logbook), made = List<Move>()
  while @logbook.today() < min(day, calendar.review_day) {
    for move in approvals(@situations(monsoon, survey)) + [Move.move_on] {
      @play(monsoon, move)
      made.push(move)
    }

    // Catching up only adds days. What's heard at noon changes this morning's estimates, and a
    // gauge that's found wrong changes the last week's, so those have to be worked out again.
    if @logbook.is_noon() { survey = Survey(@logbook) } else { survey.catch_up(@logbook) }
  }

  made
}
