// The desk's running estimate of the water in one field: a bucket that rain and pumps fill, and
// that the crop empties.
import ./crops { Planting, Soil }
import ./marks { Marks }
import ./rain { Rain }

// Millimetres of water in the soil. The truth is likely to lie from `low` to `high`.
pub data Estimate { low: Size, best: Size, high: Size, basis: Basis } where low <= best <= high

// The days of rain that an estimate rests on, and how many of them had no reading of their own.
// `sure_water` is what the soil holds even if every borrowed figure was wrong.
pub data Basis {
  days: Int = 0,
  borrowed_days: Size = 0,
  assumed_days: Size = 0,
  has_borrowed_guess: Bool = false,  // A watering was guessed from borrowed rain.
  sure_water: Int,
}

// What a pump probably added. That's only certain if the farmer has replied. `is_borrowed` says
// that it's a guess at their habit, which went by rain that was borrowed.
pub data Pumped { least: Size = 0, mm: Size = 0, most: Size = 0, is_borrowed: Bool = false }
  where least <= mm <= most

// What a farmer says of a handful of soil, and how full that means it is.
pub table Feel | from_percent: Size | to_percent: Size {
  dry          | 0                  | 45
  damp         | 45                 | 75
  wet          | 75                 | 100
}

pub fn measured(water: Size) -> Estimate {
  Estimate { low: water, best: water, high: water, basis: Basis { sure_water: water } }
}

pub fn Estimate.is_borrowed(self) -> Bool { @basis.borrowed_days > 0 or @basis.has_borrowed_guess }

pub fn Estimate.is_assumed(self) -> Bool { @basis.assumed_days > 0 }

pub fn Estimate.marks(self) -> Marks {
  claim result.is_borrowed == @is_borrowed() and result.is_assumed == @is_assumed()

  Marks { is_borrowed: @is_borrowed(), is_assumed: @is_assumed() }
}

// The estimate for the morning after `day`.
pub fn Estimate.after(self, planting: Planting, day: Int, rain: Rain, pumped: Pumped) -> Estimate {
  claim result.best == planting.water_after(day, @best, rain.mm + pumped.mm)
  claim if rain.source is :borrowed(_) { result.is_borrowed() }
  claim if rain.source is :assumed { result.is_assumed() }

  // Each mark stays until the field is sure to be full, whatever fell on the days with no reading.
  spec is_surely_full = rain.source is :own_gauge
    and @basis.sure_water + rain.low + pumped.least >= planting.soil.capacity
  claim if (@is_borrowed() or pumped.is_borrowed) and not result.is_borrowed() { is_surely_full }
  claim if @is_assumed() and not result.is_assumed() { is_surely_full }

  // No crop drinks exactly as the tables say, so the range widens even in dry weather.
  drift = if day % 2 == 0 { 0 } else { 1 }
  Estimate {
    low: planting.water_after(day, @low, rain.low + pumped.least - drift),
    best: planting.water_after(day, @best, rain.mm + pumped.mm),
    high: planting.water_after(day, @high, rain.high + pumped.most + drift),
    basis: @basis.after(planting, day, rain, pumped, drift),
  }
}

fn Basis.after(
  self,
  planting: Planting,
  day: Int,
  rain: Rain,
  pumped: Pumped,
  drift: Int,
) -> Basis {
  sure_rain = if rain.source is :own_gauge { rain.low } else { 0 }
  sure_water = planting.water_after(day, @sure_water, sure_rain + pumped.least - drift)

  // Once a field is surely full, the days before make no difference to it.
  var basis = if rain.source is :own_gauge and sure_water == planting.soil.capacity {
    Basis { sure_water }
  } else {
    Basis { ..self, sure_water, has_borrowed_guess: @has_borrowed_guess or pumped.is_borrowed }
  }

  basis.days += 1
  match rain.source {
    :own_gauge => {}
    :borrowed(_) => basis.borrowed_days += 1
    :assumed => basis.assumed_days += 1
  }

  basis
}

// A farmer's word narrows an estimate that agrees with it, and replaces one that doesn't.
pub fn Estimate.felt(self, soil: Soil, feel: Feel) -> Estimate {
  claim result.is_borrowed() == @is_borrowed()
  claim result.is_assumed() == @is_assumed()

  // Afterwards the whole range is what the farmer said, in whole millimetres.
  claim result.low * 100 + 100 > soil.capacity * feel.from_percent
  claim result.high * 100 <= soil.capacity * feel.to_percent

  (from, to) = (soil.capacity * feel.from_percent / 100, soil.capacity * feel.to_percent / 100)
  (low, best, high) = if from <= @best <= to {
    (max(@low, from), @best, min(@high, to))
  } else {
    (from, (from + to) / 2, to)
  }

  // Borrowed rain may have decided which of those it was, so only `from` is sure.
  Estimate { low, best, high, basis: Basis { ..@basis, sure_water: min(@basis.sure_water, from) } }
}

// Take two desks that differ only in the figures that they borrow. If one shows an estimate with no
// borrowed mark, the other shows just the same, so no borrowed figure is hidden in it.
spec fn agree_unless_marked_borrowed(ours: Estimate, theirs: Estimate) -> Bool {
  ours.basis == theirs.basis
    and ours.basis.sure_water <= min(ours.low, theirs.low)
    and (ours.is_borrowed() or ours == theirs)
}

pub proof fn a_day_hides_no_borrowing(
  desks: (Estimate, Estimate),
  planting: Planting,
  day: Int,
  rains: (Rain, Rain),
  pumps: (Pumped, Pumped),
) {
  require agree_unless_marked_borrowed(desks.0, desks.1)
  require rains.0.low >= 0 and rains.1.low >= 0
  require rains.0 == rains.1 or (rains.0.source is :borrowed(_) and rains.1.source is :borrowed(_))
  require pumps.0 == pumps.1
    or (pumps.0.is_borrowed and pumps.1.is_borrowed and pumps.0.least == pumps.1.least)
  claim if desks.0.after(planting, day, rains.0, pumps.0) returns ours {
    if desks.1.after(planting, day, rains.1, pumps.1) returns theirs {
      agree_unless_marked_borrowed(ours, theirs)
    }
  }
}

pub proof fn a_reply_hides_no_borrowing(ours: Estimate, theirs: Estimate, soil: Soil, feel: Feel) {
  require agree_unless_marked_borrowed(ours, theirs)
  claim agree_unless_marked_borrowed(ours.felt(soil, feel), theirs.felt(soil, feel))
}
