import ../rules/outbox { Advice, Draft }
import ../rules/power { Hours }
import ../rules/calendar

const two_hours = Advice.irrigate(Hours { from: 7, to: 9 })

// Field 0 begins with 42 mm, uses 3 a day, and is thirsty below 24. Its farmer waters on Mondays,
// such as day 0. This gives each day's advice, with 30 mm of rain on `rainy_day` alone.
fn play(advices: [Advice?], rainy_day: Int = -1, luck: Luck = Luck {}) -> (List<Outcome>, Report?) {
  rain = List.filled_by(20, day => List.filled(40, Size(if day == rainy_day { 30 } else { 0 })))
  weather = Weather { rain, forecasts: [] }
  var farm = Farm(district.all_fields[0], 0), reply: Report? = none
  for day, told in advices {
    var sent = Outbox(day)
    if told is some(advice) {
      sent.send(Draft { field: 0, advice, reason: :advisers_call, is_borrowed: false }, 6)
    }

    reply = farm.pass_day(weather, sent, luck)
  }

  (farm.days, reply)
}

test "without advice a farmer waters weekly, unless it has just rained" {
  expect play([none; 8]).0.map(day => day.pumped_mm) == [30, 0, 0, 0, 0, 0, 0, 30]
  expect play([none; 8], rainy_day: 4).0[7].pumped_mm == 0
  expect play([none; 8], rainy_day: 3).0[7].pumped_mm == 30
}

test "a farmer who's told to wait does, until the crop is thirsty and after" {
  days = play([some(:wait); 8]).0
  expect days.map(day => day.water) == [39, 36, 33, 30, 27, 24, 21, 18]
  expect days.find_where(day => day.is_thirsty) == 6
}

test "a watering is wasted if the soil or the rain would have lasted five days" {
  third_day: List<Advice?> = [some(:wait), none, two_hours]
  expect play([two_hours]).0[0].is_wasted
  expect play(third_day).0[2] == Outcome { water: 53, wetted_mm: 20, pumped_mm: 20 }
  expect play(third_day, rainy_day: 6).0[2].is_wasted
  expect not play(third_day, rainy_day: 7).0[2].is_wasted
}

test "a reply says what really happened" {
  expect play([two_hours]).1 is none
  expect play([two_hours], luck: Luck { replies: true }).1 == :watered(20)
  ignoring = Luck { replies: true, heeds_advice: false }
  expect play([none, none, two_hours], luck: ignoring).1 == :did_not_water
  expect play([some(:wait)], luck: Luck { replies: true, feels_soil: true }).1 == :soil_is(:damp)
}

// What a field's pump gives after a dry spell, if its farmer is sent these at dawn and at noon.
fn pumped_mm(field: Field, day: calendar.Day, at_dawn: Advice?, at_noon: Advice?) -> Int {
  var farm = Farm { field, quirk: 0, days: List.filled(day, Outcome { water: 0 }) }
  var sent = Outbox(day)
  for (told, hour) in [(at_dawn, calendar.Hour(6)), (at_noon, calendar.Hour(12))] {
    advice = told else continue
    draft = Draft { field: field.id, advice, reason: :advisers_call, is_borrowed: false }
    sent.send(draft, hour) catch :no_power | :already_told {}
  }

  _ = farm.pass_day(drought, sent, Luck {})
  farm.days[0].pumped_mm
}

const drought = Weather { rain: List.filled(90, List.filled(40, Size(0))), forecasts: [] }

fn powered_hours(field: Field, day: Size, from: Int) -> Int {
  List.filled_by(30 - from, i => from + i).count(hour => power.is_on(field.village(), day, hour))
}

// The rota repeats after three weeks.
test "a pump runs only with power, and a message changes only what's pumped after it" {
  var advices: List<Advice?> = [none, some(:wait)]
  for (from, to) in [(7, 13), (12, 13), (13, 15), (22, 28)] {
    advices.push(:irrigate(Hours { from, to }))
  }

  day = calendar.Day(each(0..21))
  for field in district.all_fields {
    for at_dawn in advices {
      left_alone = pumped_mm(field, day, at_dawn, none)
      for at_noon in advices {
        mm = pumped_mm(field, day, at_dawn, at_noon)
        expect mm <= 10 * powered_hours(field, day, 6)
        expect (mm - left_alone).abs() <= 10 * powered_hours(field, day, 12)
      }
    }
  }
}

// The desk judges thirst each morning and the review each evening, and either ends the count.
test "with no rain or pump, a field lasts just as many days as the desk says" (
  id: district.FieldId,
  from: calendar.Day,
  fullness: u8,
) {
  field = district.all_fields[id]
  water = field.planting.soil.capacity * fullness / 255
  var farm = Farm { field, quirk: 0, days: List.filled(from, Outcome { water }) }, lasted = 0
  promised = field.planting.days_left(farm.morning_water(from), from)
  for day in from..calendar.review_day {
    if field.planting.is_thirsty(farm.morning_water(day), day) { break }
    var sent = Outbox(day)
    sent.send(Draft { field: id, advice: :wait, reason: :advisers_call, is_borrowed: false }, 6)
    _ = farm.pass_day(drought, sent, Luck {})
    lasted += 1
    if farm.days[day].is_thirsty { break }
  }

  expect lasted == min(promised, calendar.review_day - from)
}
