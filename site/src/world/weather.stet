// The rain that really falls, and the forecast that half foresees it.
import random { Rng }
import ../rules/advice { Outlook }
import ../rules/district { Village }

// A spell lasts from `shortest` to `longest` days, each with up to `most_storms`.
table Spell | shortest: Int | longest: Int | fewest_storms: Int | most_storms: Int | size: F64 {
  active    | 2             | 4            | 1                  | 3                | 1.45
  patchy    | 5             | 9            | 0                  | 2                | 1.0
  lull      | 7             | 13           | 0                  | 1                | 0.55
}

// `x`, `y` and `radius` are in the villages' units, and `peak_mm` falls at the centre.
data Storm { x: F64, y: F64, radius: F64, peak_mm: F64 }

// Both are by day and then village.
pub data Weather { rain: List<List<Size>>, forecasts: List<List<Outlook>> }

pub fn Weather.new(edit rng: Rng, days: Size) -> Weather {
  storms = spells(edit rng, days + 1).map(spell => brew(edit rng, spell))
  var weather = Weather { rain: [], forecasts: [] }
  for day in 0..days {
    foreseen = foresee(edit rng, storms[day] + storms[day + 1])
    weather.rain.push(Village.all.map(village => rainfall(storms[day], village)))
    weather.forecasts.push(Village.all.map(village => outlook(rainfall(foreseen, village))))
  }

  weather
}

pub fn Weather.fell(self, village: Village, day: Int) -> Size { @rain[day][Int(village)] }

// Every season opens with patchy weather, so that the adviser's first morning has choices in it.
fn spells(edit rng: Rng, days: Size) -> List<Spell> {
  var by_day = List.filled(17, Spell.patchy)
  while by_day.size < days {
    for spell in rng.sample(Spell.all, Spell.all.size) {
      by_day.grow_by(rng.between(spell.shortest, spell.longest), spell)
    }
  }

  by_day
}

fn brew(edit rng: Rng, spell: Spell) -> List<Storm> {
  count = rng.between(spell.fewest_storms, spell.most_storms)
  List.filled_by(count, _ => Storm {
    x: 480.0 * rng.float(),
    y: 350.0 * rng.float(),
    radius: (80.0 + 90.0 * rng.float()) * spell.size,
    peak_mm: (12.0 + 30.0 * rng.float()) * spell.size,
  })
}

// Forecasters miss some storms, misplace the rest, and now and then promise one that never comes.
fn foresee(edit rng: Rng, storms: [Storm]) -> List<Storm> {
  var foreseen: List<Storm> = if rng.chance(0.15) { brew(edit rng, :patchy) } else { [] }
  for storm in storms {
    if rng.chance(0.15) { continue }
    foreseen.push(Storm {
      ..storm,
      x: storm.x + 25.0 * rng.normal(),
      y: storm.y + 25.0 * rng.normal(),
    })
  }

  foreseen
}

fn rainfall(storms: [Storm], village: Village) -> Size {
  var mm = 0.0
  for storm in storms {
    (east, south) = (F64(village.x) - storm.x, F64(village.y) - storm.y)
    mm += storm.peak_mm
      * max(0.0, 1.0 - (east * east + south * south) / (storm.radius * storm.radius))
  }

  // The east lies in the rain shadow of the hills.
  (mm * (1.2 - F64(village.x) / 1000.0)).round().to_int_clamped(0, 300)
}

table outlook(two_days_mm: Size) -> Outlook {
  0..=3  => :dry
  4..=17 => :showers
  else   => :good_rain
}
