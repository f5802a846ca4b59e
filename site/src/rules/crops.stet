// How much water a soil holds and a crop needs, in whole millimetres. The figures are plausible
// for the Deccan, but they're made up.

// `capacity` is the most water that roots can draw on. Any more drains away.
pub table Soil | label: Str        | capacity: Size {
  sandy        | "red sandy soil"  | 60
  loam         | "loam"            | 90
  black        | "deep black soil" | 130
}

// The sowing rains left every field this full on day 0.
pub fn Soil.first_water(self) -> Size { @capacity * 7 / 10 }

// `stage_days` is how long each stage lasts before ripening, and `peak_use` is what a day of
// flowering takes from the soil.
pub table Crop | label: Str  | stage_days: Size | peak_use: Size {
  soybean      | "Soybean"   | 24               | 6
  maize        | "Maize"     | 25               | 7
  groundnut    | "Groundnut" | 22               | 5
  cotton       | "Cotton"    | 32               | 6
  chilli       | "Chilli"    | 28               | 5
}

// A crop is thirsty when its soil is less than `thirst_percent` full.
pub table Stage | use_percent: Size | thirst_percent: Size {
  seedling      | 55                | 40
  growing       | 80                | 40
  flowering     | 100               | 50
  ripening      | 60                | 30
}

pub fn Crop.stage(self, age: Int) -> Stage {
  if age < @stage_days { return :seedling }
  if age < 2 * @stage_days { return :growing }
  if age < 3 * @stage_days { :flowering } else { :ripening }
}

// One crop in one soil. `sown` is a day, and is negative since sowing came before the records.
pub data Planting { soil: Soil, crop: Crop, sown: Int }

pub fn Planting.stage(self, day: Int) -> Stage { @crop.stage(day - @sown) }

pub fn Planting.daily_use(self, day: Int) -> Size {
  (@crop.peak_use * @stage(day).use_percent + 50) / 100
}

pub fn Planting.thirst_line(self, day: Int) -> Size {
  @soil.capacity * @stage(day).thirst_percent / 100
}

pub fn Planting.is_thirsty(self, water: Int, day: Int) -> Bool { water < @thirst_line(day) }

// The water in the soil on the morning after `day`, given what rain and pumps added.
pub fn Planting.water_after(self, day: Int, water: Int, added: Int) -> Size {
  claim result <= @soil.capacity

  (water + added - @daily_use(day)).clamp(0, @soil.capacity)
}

// After how many days with no rain or pump the crop will be thirsty, or 0 if it already is.
pub fn Planting.days_left(self, water: Int, day: Int) -> Size {
  claim (result == 0) == @is_thirsty(water, day)

  var left = water, days: Size = 0
  while not @is_thirsty(left, day + days) {
    left -= @daily_use(day + days)

    // A day that ends thirsty counts, even if the crop ripens and needs less by the morning.
    if @is_thirsty(left, day + days) { return days + 1 }
    days += 1
  }

  days
}
