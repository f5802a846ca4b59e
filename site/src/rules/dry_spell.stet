// How long a village has gone without rain, going by the rain that the estimates use.
import ./calendar { Day }
import ./district { Village }
import ./logbook { Logbook }
import ./marks { Marks }
import ./provenance
import ./rain { Rain }
import ./survey { Survey }

pub const rainy_mm = 3

pub data RainyDay { day: Day, fell: Rain }

// It's borrowed if rain was on any of its days, or on the rainy day before them.
pub data DrySpell { days: Day, last_rainy: RainyDay?, is_borrowed: Bool }

// Nobody knows whether its last rainy day really had rain, so it may be longer.
pub fn DrySpell.is_assumed(self) -> Bool {
  @last_rainy is some(rainy) and rainy.fell.source is :assumed
}

pub fn DrySpell.marks(self) -> Marks {
  claim result.is_borrowed == @is_borrowed and result.is_assumed == @is_assumed()

  Marks { is_borrowed: @is_borrowed, is_assumed: @is_assumed() }
}

// The spell up to and including the day before `today`.
pub fn of_village(survey: Survey, village: Village, today: Day) -> DrySpell {
  spec began = today - result.days
  claim every day in began..today {
    survey.rain(village, day).mm < 3 and survey.rain(village, day).source is not :assumed
  }

  claim match result.last_rainy {
    none => began == 0
    some(rainy) => rainy.day == began - 1
      and rainy.fell == survey.rain(village, rainy.day)
      and (rainy.fell.mm >= 3 or rainy.fell.source is :assumed)
  }

  claim result.is_borrowed
    == any day in max(0, began - 1)..today { survey.rain(village, day).source is :borrowed(_) }

  var is_borrowed = false
  for day in reverse 0..today {
    fell = survey.rain(village, day)
    if fell.source is :borrowed(_) { is_borrowed = true }

    // However little rain is assumed for it, a day with no reading in reach isn't a dry one.
    if fell.mm >= rainy_mm or fell.source is :assumed {
      return DrySpell { days: today - 1 - day, last_rainy: RainyDay { day, fell }, is_borrowed }
    }
  }

  DrySpell { days: today, last_rainy: none, is_borrowed }
}

// What the adviser can rely on, in terms of what the gauges sent.
pub proof fn a_spell_follows_the_logbook(survey: Survey, log: Logbook, village: Village, day: Day) {
  require survey.is_up_to_date(log) and day < log.today()

  // Silence never passes for a dry day: some trusted gauge in reach really read under 3 mm.
  claim if of_village(survey, village, log.today()) returns spell
      and day >= log.today() - spell.days {
    any said in log.past[day].readings {
      said.mm < 3
        and not log.is_set_aside(said.gauge, day)
        and (said.gauge == village or rain.is_neighbour(village, said.gauge))
    }
  }

  // No spell runs on through rain that the village's own trusted gauge read.
  claim if of_village(survey, village, log.today()) returns spell
      and provenance.own_mm(log, village, day) is some(mm)
      and mm >= 3 {
    spell.days < log.today() - day
  }

  // A spell with no mark is that gauge's own, on each of its days and on the rainy one before.
  claim if of_village(survey, village, log.today()) returns spell
      and not spell.is_borrowed
      and not spell.is_assumed()
      and day >= log.today() - spell.days - 1 {
    provenance.own_mm(log, village, day) is some(mm)
      and (mm < 3) == (day >= log.today() - spell.days)
  }

  // Its last rainy day is called assumed just when no trusted gauge in reach reported.
  claim if of_village(survey, village, log.today()) returns spell
      and day == log.today() - spell.days - 1 {
    spell.is_assumed() == provenance.had_to_assume(log, village, day)
  }
}
