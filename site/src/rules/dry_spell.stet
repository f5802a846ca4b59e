// How long a village has gone without rain, going by the rain that the estimates use.
import ./calendar { Day }
import ./district { Village }
import ./rain { Rain }
import ./survey { Survey }

pub const rainy_mm = 3

pub data RainyDay { day: Day, fell: Rain }

// It's borrowed if rain was on any of its days, or on the rainy day before them.
pub data DrySpell { days: Size, last_rainy: RainyDay?, is_borrowed: Bool }

// Nobody knows whether its last rainy day really had rain, so it may be longer.
pub fn DrySpell.is_assumed(self) -> Bool {
  @last_rainy is some(rainy) and rainy.fell.source is :assumed
}

// The spell up to and including the day before `today`.
pub fn of_village(survey: Survey, village: Village, today: Day) -> DrySpell {
  var is_borrowed = false
  for day in reverse 0..today {
    fell = survey.rain(village, day)
    if fell.source is :borrowed(_) { is_borrowed = true }

    // However little rain is assumed for it, a day with no reading in reach isn't a dry one.
    if fell.mm >= rainy_mm or fell.source is :assumed {
      return DrySpell { days: today - 1 - day, last_rainy: RainyDay { day, fell }, is_borrowed }
    }
  }

  DrySpell { days: today, last_rainy: none, is_borrowed }
}
