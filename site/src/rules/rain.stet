// How much rain fell on a village, going by a patchy network of gauges.
//
// Two of the brief's rules start here: a silent gauge is never read as no rain, and a figure that's
// borrowed from neighbours says so.
import ./district { Village }
import ./marks { Marks }

// A gauge that's more than 10 km away says too little about a village's rain.
pub const reach_km = 10
const most_lenders = 3

// What's assumed when no gauge within reach reports: an ordinary monsoon day, and a wet one.
pub const usual_mm = 5
const wet_day_mm = 25

// A day's readings hold only the gauges that reported and are trusted. A silent gauge has no entry,
// so there's no number for any code to mistake for a dry day.
pub data Reading { gauge: Village, mm: Size }

// Where a figure came from, which travels with it to wherever it's shown.
pub type Source = own_gauge | borrowed(lenders: List<Reading>) | assumed

// `mm` is the best guess, and the truth is likely to lie from `low` to `high`.
pub data Rain { mm: Int, low: Int, high: Int, source: Source } where low <= mm <= high

pub fn Rain.marks(self) -> Marks {
  Marks { is_borrowed: @source is :borrowed(_), is_assumed: @source is :assumed }
}

pub fn is_neighbour(village: Village, other: Village) -> Bool {
  other != village and village.squared_distance(other) <= (reach_km * 10) * (reach_km * 10)
}

pub fn estimate(village: Village, readings: [Reading]) -> Rain {
  spec has_own = readings.any(reading => reading.gauge == village)
  spec has_neighbour = readings.any(reading => is_neighbour(village, reading.gauge))

  // The source tells the truth about where the figure came from.
  claim match result.source {
    :own_gauge => any reading in readings { reading.gauge == village and reading.mm == result.mm }
    :borrowed(_) => not has_own and result == borrow(village, readings)
    :assumed => not has_own and not has_neighbour and result.mm == usual_mm
  }

  // However many gauges are silent, a day counts as dry only if a gauge in or near the village
  // really said 0 mm.
  claim result.mm > 0 or any reading in readings {
    reading.mm == 0 and (reading.gauge == village or is_neighbour(village, reading.gauge))
  }

  if readings.first_where(reading => reading.gauge == village) is some(own) {
    // A gauge stands in one spot, and the fields round it get a little more or less.
    spread = own.mm / 6
    return Rain { mm: own.mm, low: own.mm - spread, high: own.mm + spread, source: :own_gauge }
  }

  borrow(village, readings) else Rain { mm: usual_mm, low: 0, high: wet_day_mm, source: :assumed }
}

// What the nearest neighbours' gauges suggest, leaving out the village's own.
pub fn borrow(village: Village, readings: [Reading]) -> Rain? {
  claim (result is none) == not readings.any(reading => is_neighbour(village, reading.gauge))
  claim if result is some(rain) {
    rain.source is :borrowed(lenders)
      and (every lender in lenders { readings.has(lender) and is_neighbour(village, lender.gauge) })
      and (any lender in lenders { lender.mm <= rain.mm })
      and (any lender in lenders { lender.mm >= rain.mm })
  }

  // Up to three gauges lend. The range spans their readings, or is half to twice a lone one.
  claim if result is some(rain) and rain.source is :borrowed(lenders) {
    lenders.size == min(3, readings.count(reading => is_neighbour(village, reading.gauge)))
      and match lenders {
        [only] => (rain.low, rain.mm, rain.high) == (only.mm / 2, only.mm, only.mm * 2)
        else => (every lender in lenders { rain.low <= lender.mm <= rain.high })
          and (any lender in lenders { lender.mm == rain.low })
          and (any lender in lenders { lender.mm == rain.high })
      }
  }

  var lenders = readings.filter(reading => is_neighbour(village, reading.gauge))
  lenders.sort_by(lender => village.squared_distance(lender.gauge))
  lenders.truncate(most_lenders)
  (low, high) = try likely_range(lenders)
  Rain { mm: weighted_mean(village, lenders), low, high, source: :borrowed(lenders) }
}

fn likely_range(lenders: [Reading]) -> (Int, Int)? {
  least = (try lenders.min_by(lender => lender.mm)).mm
  greatest = (try lenders.max_by(lender => lender.mm)).mm

  // One gauge has no other to disagree with, which doesn't make it right.
  if lenders.size == 1 { (least / 2, greatest * 2) } else { (least, greatest) }
}

// A gauge at half the distance counts four times as much.
fn weighted_mean(village: Village, lenders: [Reading]) -> Int {
  require not lenders.is_empty()
  spec low = lenders.min_by(lender => lender.mm)?.mm else 0
  spec high = lenders.max_by(lender => lender.mm)?.mm else 0
  claim low <= result <= high

  var total = 0, weights = 0
  for done, lender in lenders {
    invariant weights >= done and low * weights <= total <= high * weights

    weight = max(1, 1_000_000 / village.squared_distance(lender.gauge))
    total += weight * lender.mm
    weights += weight
  }

  (total + weights / 2) / weights
}

// A lone reading is never surer of a neighbour's rain than of its own village's, and if it's of
// any rain at all, it's never taken as exact.
pub proof fn a_lone_reading_is_less_sure_elsewhere(village: Village, said: Reading) {
  require is_neighbour(village, said.gauge)
  claim if estimate(village, [said]) returns away and estimate(said.gauge, [said]) returns home {
    away.low <= home.low and away.high >= home.high and (said.mm == 0 or away.low < away.high)
  }
}
