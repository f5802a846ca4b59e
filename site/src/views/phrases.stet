// The sentences that tell the adviser where a figure came from.
import ../rules/calendar
import ../rules/district { Village }
import ../rules/dry_spell { DrySpell }
import ../rules/logbook { Fault, Report, Visit }
import ../rules/marks { Marks }
import ../rules/moisture { Basis }
import ../rules/rain { Rain, Reading }

// An estimate's figure, with the marks for the rain that it rests on.
pub fn marked(figure: Str, marks: Marks) -> Text {
  "{if marks.is_borrowed { "≈ " } else { "" }}{figure}{if marks.is_assumed { "?" } else { "" }}"
}

// Whether a reader would see just those marks on `text`.
pub spec fn shows_marks(text: Str, marks: Marks) -> Bool {
  text.starts_with("≈") == marks.is_borrowed and text.ends_with("?") == marks.is_assumed
}

// The rain that the estimates use for one day. Only the village's own reading goes unmarked.
pub fn desk_uses(fell: Rain) -> Text {
  claim result.contains("{fell.mm}")
  claim result.starts_with("≈") == (fell.source is :borrowed(_))
  claim result.ends_with("?") == (fell.source is :assumed)

  match fell.source {
    :own_gauge => "{fell.mm}"
    :borrowed(_) => "≈{fell.mm}"
    :assumed => "{fell.mm}?"
  }
}

// The adviser sees a zero only if a gauge said so, and a bare one only if it was the village's own.
pub proof fn silence_is_never_written_as_zero(village: Village, readings: [Reading]) {
  claim if rain.estimate(village, readings) returns fell {
    match desk_uses(fell) {
      "0" => readings.has(Reading { gauge: village, mm: 0 })
      "≈0" => any said in readings { said.mm == 0 and rain.is_neighbour(village, said.gauge) }
      else => fell.mm > 0
    }
  }
}

pub fn rain_source(fell: Rain) -> Text {
  claim if fell.source is :borrowed(_) { result.contains("borrowed") }
  claim if fell.source is :assumed { result.contains("assumed") }

  match fell.source {
    :own_gauge => "Yesterday's {fell.mm} mm is from the village's own gauge."
    :borrowed(lenders) => {
      names = lenders.map(lender => "{lender.gauge.label} ({lender.mm})").join(", ")
      "Yesterday's {fell.mm} mm is borrowed from {names}."
    }
    :assumed => "No trusted gauge within {rain.reach_km} km reported yesterday, so a usual {fell.mm} mm is assumed."
  }
}

pub fn spell_line(spell: DrySpell) -> Text {
  days = spell.days.with_noun("day", "days")
  length = marked(days, spell.marks())
  stop = if spell.is_assumed() { "" } else { "." }
  note = if spell.is_borrowed { " Uses rain borrowed from neighbours." } else { "" }
  "Dry spell: {length}{stop} {last_rainy_day(spell)}{note}"
}

fn last_rainy_day(spell: DrySpell) -> Text {
  rainy = spell.last_rainy else return "No rainy day on record."
  amount = match rainy.fell.source {
    :own_gauge => "{rainy.fell.mm} mm."
    :borrowed(_) => "≈ {rainy.fell.mm} mm."
    :assumed => "{rainy.fell.mm} mm assumed. No trusted gauge in reach reported that day, so the spell may be longer."
  }

  "Last rainy day: {calendar.short_date(rainy.day)}, {amount}"
}

pub fn basis(of: Basis) -> Text {
  claim if of.days > 0 and (of.borrowed_days > 0 or of.has_borrowed_guess) {
    result.contains("borrowed")
  }

  claim if of.days > 0 and of.assumed_days > 0 { result.contains("assumed") }

  if of.days == 0 { return "Measured this morning." }
  if of.borrowed_days > 0 or not of.has_borrowed_guess { return rain_basis(of) }
  "{rain_basis(of)} Whether the farmer watered is guessed from borrowed rain."
}

fn rain_basis(of: Basis) -> Text {
  days = of.days.with_noun("day", "days")
  match (of.borrowed_days, of.assumed_days) {
    (0, 0) => "Rests on {days} of the village's own gauge."
    (borrowed, 0) => "Rain borrowed from neighbours on {borrowed} of {days}."
    (0, assumed) => "Rain assumed on {assumed} of {days}, with no gauge in reach."
    (borrowed, assumed) =>
      "Rain borrowed from neighbours on {borrowed} of {days}, and assumed on {assumed}."
  }
}

pub fn reply(report: Report) -> Text {
  match report {
    :watered(mm) => "I gave it about {mm} mm."
    :did_not_water => "I couldn't water today."
    :soil_is(:dry) => "The soil crumbles in my hand."
    :soil_is(:damp) => "The soil is still damp."
    :soil_is(:wet) => "Mud sticks to my feet."
  }
}

// `was` gives the tense, which is "had been" for a gauge that has come right by itself.
pub fn fault(found: Fault, was: Str = "was") -> Text {
  match found {
    :flat_battery => "had a flat battery"
    :clogged => "{was} clogged, and read zero"
    :loose => "{was} loose, and read too high"
  }
}

pub fn finding(visit: Visit) -> Text {
  if not visit.village.has_gauge { return "The fields were measured." }
  match visit.found {
    :sound => "The fields were measured, and the gauge was sound."
    :mended(found) => "The fields were measured. The gauge {fault(found)}. It's mended now."
    :came_right(found) =>
      "The fields were measured. The gauge {fault(found, was: "had been")}, but is sound now."
  }
}

expect basis(Basis { days: 9, borrowed_days: 2, assumed_days: 1, sure_water: 0 })
  == "Rain borrowed from neighbours on 2 of 9 days, and assumed on 1."

expect basis(Basis { days: 1, has_borrowed_guess: true, sure_water: 0 })
  == "Rests on 1 day of the village's own gauge. Whether the farmer watered is guessed from borrowed rain."

expect rain_source(rain.estimate(:ambodi, []))
  == "No trusted gauge within 10 km reported yesterday, so a usual 5 mm is assumed."
