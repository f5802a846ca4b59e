// What really happens in a field during a day, and what its farmer tells the desk about it.
import random { Rng }
import ../rules/district { Field }
import ../rules/habits
import ../rules/logbook { Report }
import ../rules/moisture { Feel }
import ../rules/outbox { Outbox }
import ../rules/power { Hours }
import ./weather { Weather }

// A watering is wasted if the crop would have gone this many days without thirst anyway.
pub const hindsight_days = 5

// One farmer's luck for one day. It's drawn before the season starts, so that every way of advising
// meets the same luck.
pub data Luck { heeds_advice: Bool = true, replies: Bool = false, feels_soil: Bool = false }

pub fn Luck.new(edit rng: Rng) -> Luck {
  roll = rng.below(1000)
  Luck { heeds_advice: roll % 10 != 0, replies: roll < 650, feels_soil: roll < 40 }
}

// `water` is what the soil holds at the day's end, and `wetted_mm` is rain and pumping together.
pub data Outcome {
  water: Size,
  wetted_mm: Size = 0,
  pumped_mm: Size = 0,
  is_wasted: Bool = false,
  is_thirsty: Bool = false,
}

// `quirk` is how many more millimetres than the tables say this field loses on every other day.
pub type Farm { field: Field, quirk: Int, pub readonly days: List<Outcome> = [] }

pub fn Farm.new(take field: Field, quirk: Int) -> Farm { Farm { field, quirk } }

pub fn Farm.morning_water(self, day: Int) -> Size {
  if day == 0 { @field.planting.soil.first_water() } else { @days[day - 1].water }
}

// Returns the farmer's reply, if there is one.
pub fn Farm.pass_day(edit self, weather: Weather, outbox: Outbox, luck: Luck) -> Report? {
  day = outbox.day
  pumped_mm = @choose_watering(outbox, luck)?.pumped_mm() else 0
  wetted_mm = pumped_mm + weather.fell(@field.village(), day)
  water = @water_after(day, @morning_water(day), wetted_mm)
  is_wasted = pumped_mm > 0 and @would_last_unwatered(weather, day)
  is_thirsty = @field.planting.is_thirsty(water, day)
  @days.push(Outcome { water, wetted_mm, pumped_mm, is_wasted, is_thirsty })

  if not luck.replies { return none }
  if pumped_mm > 0 { return :watered(pumped_mm) }
  if outbox.pump_hours(@field.id, none) is not none { return :did_not_water }
  if luck.feels_soil { :soil_is(@feel(water)) } else { none }
}

// What the farmer says if they're asked about their soil that morning.
pub fn Farm.answer(self, day: Int, luck: Luck) -> Feel? {
  if luck.replies { @feel(@morning_water(day)) } else { none }
}

fn Farm.choose_watering(self, outbox: Outbox, luck: Luck) -> Hours? {
  // A pump runs only while its village has power, whether or not the farmer heeds the desk.
  claim if result is some(hours) {
    every hour in hours.from..hours.to { power.is_on(@field.village(), outbox.day, hour) }
  }

  recent_mm = @days[max(0, @days.size - habits.memory_days)..].sum(outcome => outcome.wetted_mm)
  by_habit = habits.watering(@field, outbox.day, recent_mm)
  if luck.heeds_advice { outbox.pump_hours(@field.id, by_habit) } else { by_habit }
}

fn Farm.water_after(self, day: Int, water: Int, added: Int) -> Size {
  @field.planting.water_after(day, water, added - @quirk * (day % 2))
}

fn Farm.would_last_unwatered(self, weather: Weather, from: Int) -> Bool {
  var water = @morning_water(from)
  for day in from..from + hindsight_days {
    water = @water_after(day, water, weather.fell(@field.village(), day))
    if @field.planting.is_thirsty(water, day) { return false }
  }

  true
}

fn Farm.feel(self, water: Int) -> Feel {
  percent = water * 100 / @field.planting.soil.capacity
  Feel.all.first_where(feel => percent < feel.to_percent) else :wet
}
