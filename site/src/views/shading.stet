// How each layer of the map colours and labels a village.
import ../rules/advice { Situation }
import ../rules/dry_spell { DrySpell }
import ../rules/marks { Marks, unmarked }
import ../rules/power
import ../rules/rain { Rain }
import ./phrases { shows_marks }

pub table Layer | label: Str   | caption: Str {
  soil          | "Soil water" | "Days until the driest field is thirsty"
  rain          | "Rain"       | "Yesterday's rain"
  dry_spell     | "Dry spell"  | "Days since the last rainy day, of 3 mm or more"
  forecast      | "Forecast"   | "Today and tomorrow"
  power         | "Power"      | "Today's hours for pumps"
}

// Each tone's colour is in style.css, as `.tone-NAME`.
pub table Tone | layer: Layer | label: Str {
  thirsty      | :soil        | "Thirsty"
  drying       | :soil        | "1–2"
  fair         | :soil        | "3–5"
  moist        | :soil        | "6–8"
  soaked       | :soil        | "9 or more"
  no_rain      | :rain        | "0 mm"
  light_rain   | :rain        | "1–9"
  steady_rain  | :rain        | "10–24"
  heavy_rain   | :rain        | "25 or more"
  unknown      | :rain        | "No reading in reach"
  brief_spell  | :dry_spell   | "0–2"
  short_spell  | :dry_spell   | "3–6"
  long_spell   | :dry_spell   | "7–13"
  drought      | :dry_spell   | "14 or more"
  dry          | :forecast    | "Dry"
  showers      | :forecast    | "Showers"
  good_rain    | :forecast    | "Good rain"
  morning      | :power       | "Morning"
  afternoon    | :power       | "Afternoon"
  night        | :power       | "Night"
  shutdown     | :power       | "Shutdown"
}

pub data Shade { tone: Tone, figure: Text, marks: Marks }

pub fn Shade.label(self) -> Text {
  claim if @marks.is_borrowed { result.starts_with("≈") }
  claim if @marks.is_assumed { result.ends_with("?") }

  phrases.marked(@figure, @marks)
}

// The label for a screen reader, with words in place of the marks.
pub fn Shade.spoken(self) -> Text {
  borrowed = if @marks.is_borrowed { ", borrowed" } else { "" }
  assumed = if @marks.is_assumed { ", assumed" } else { "" }
  "{@figure}{borrowed}{assumed}"
}

// `fields` are those of one village.
pub fn of_village(layer: Layer, fields: [Situation], yesterday: Rain, spell: DrySpell) -> Shade {
  // The map draws every field's water, so any one of them brings its marks.
  claim if layer == :soil {
    result.marks.is_borrowed == fields.any(field => field.estimate.is_borrowed())
      and result.marks.is_assumed == fields.any(field => field.estimate.is_assumed())
      and shows_marks(result.label(), result.marks)
  }

  claim if layer == :rain { result == of_rain(yesterday) }
  claim if layer == :dry_spell { result == of_dry_spell(spell) }

  driest = fields.min_by(field => field.days_left()) else panic("every village has fields")
  match layer {
    :soil => of_days_left(
      driest.days_left(),
      "",
      marks.combined(fields.map(field => field.estimate.marks())),
    )
    :rain => of_rain(yesterday)
    :dry_spell => of_dry_spell(spell)
    :forecast => Shade {
      tone: outlook_tone(driest.outlook),
      figure: driest.outlook.label,
      marks: unmarked,
    }
    :power => of_power(power.shift(driest.field.village().feeder, driest.day))
  }
}

pub fn of_soil(situation: Situation) -> Shade {
  claim result.marks == situation.estimate.marks() and shows_marks(result.label(), result.marks)

  of_days_left(situation.days_left(), " left", situation.estimate.marks())
}

fn of_days_left(days: Size, ending: Str, marks: Marks) -> Shade {
  figure = if days == 0 { "Thirsty" } else { "{days.with_noun("day", "days")}{ending}" }
  Shade { tone: soil_tone(days), figure, marks }
}

pub fn of_rain(fell: Rain) -> Shade {
  claim result.marks.is_borrowed == (fell.source is :borrowed(_))
  claim if fell.source is :assumed { result.tone == :unknown and result.figure == "Unknown" }
  claim if fell.source is not :assumed { result.figure == "{fell.mm} mm" }
  claim if result.tone == :no_rain { fell.mm == 0 }

  // Assumed rain is given no number here, so there's none to mark.
  if fell.source is :assumed {
    return Shade { tone: :unknown, figure: "Unknown", marks: unmarked }
  }

  Shade { tone: rain_tone(fell.mm), figure: "{fell.mm} mm", marks: fell.marks() }
}

fn of_dry_spell(spell: DrySpell) -> Shade {
  claim result.figure == if spell.days == 1 { "1 day" } else { "{spell.days} days" }
  claim result.marks == spell.marks() and shows_marks(result.label(), result.marks)

  // The open village's line gives the same spell as the map, with the same marks.
  claim phrases.spell_line(spell)
    .starts_with("Dry spell: {result.label()}{if spell.is_assumed() { " " } else { ". " }}")

  Shade {
    tone: spell_tone(spell.days),
    figure: spell.days.with_noun("day", "days"),
    marks: spell.marks(),
  }
}

pub fn of_power(shift: power.Shift?) -> Shade {
  today = shift else return Shade { tone: :shutdown, figure: "No power", marks: unmarked }
  Shade { tone: shift_tone(today), figure: today.hours().label(), marks: unmarked }
}

table soil_tone(days_left: Size) -> Tone {
  0     => :thirsty
  1..=2 => :drying
  3..=5 => :fair
  6..=8 => :moist
  else  => :soaked
}

pub table rain_tone(mm: Int) -> Tone {
  0       => :no_rain
  1..=9   => :light_rain
  10..=24 => :steady_rain
  else    => :heavy_rain
}

table spell_tone(days: Size) -> Tone {
  0..=2  => :brief_spell
  3..=6  => :short_spell
  7..=13 => :long_spell
  else   => :drought
}

table outlook_tone(outlook: advice.Outlook) -> Tone {
  :dry       => :dry
  :showers   => :showers
  :good_rain => :good_rain
}

table shift_tone(shift: power.Shift) -> Tone {
  :morning   => :morning
  :afternoon => :afternoon
  :night     => :night
}
