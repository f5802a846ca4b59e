// What the gauges make of the rain, with all that goes wrong with them.
import random { Rng }
import ../rules/calendar
import ../rules/district { Feeder, Village }
import ../rules/logbook { Fault, Finding, Misreading, Visit }
import ../rules/rain { Reading }

// It lasts from day `from` up to day `to`, unless a worker comes sooner.
pub data Breakdown { key gauge: Village, fault: Fault, from: Int, to: Int } where from < to

// `dropped` has each day's readings that were lost on their way to the desk.
pub data Network { breakdowns: List<Breakdown>, dropped: List<List<Village>> }

const faults: List<Fault> = [
  :clogged, :flat_battery, :loose, :clogged, :loose, :flat_battery, :clogged, :loose, :flat_battery,
  :clogged,
]

pub fn Network.new(edit rng: Rng) -> Network {
  var breakdowns = List<Breakdown>()
  for i, gauge in rng.sample(district.gauged_villages, faults.size) {
    from = 4 + 6 * i + rng.below(4)
    breakdowns.push(Breakdown { gauge, fault: faults[i], from, to: from + rng.between(20, 40) })
  }

  Network { breakdowns, dropped: List.filled_by(calendar.review_day, _ => drop_some(edit rng)) }
}

// Now and then a phone mast fails, and a whole corner of the district goes quiet.
fn drop_some(edit rng: Rng) -> List<Village> {
  cut_off = if rng.chance(0.04) { rng.choice(Feeder.all) } else { none }
  district.gauged_villages.filter(gauge => rng.chance(0.02) or cut_off == gauge.feeder)
}

pub fn Breakdown.mended_on(self, visits: [Visit]) -> calendar.Day? {
  visits.first_where(visit => visit.village == @gauge and @from <= visit.day < @to)?.day
}

fn Network.breakdown_of(self, gauge: Village) -> read Breakdown? {
  @breakdowns.first_where(breakdown => breakdown.gauge == gauge)
}

pub fn Network.fault(self, gauge: Village, day: Int, visits: [Visit]) -> Fault? {
  breakdown = try @breakdown_of(gauge)
  ends: Int = breakdown.mended_on(visits) else breakdown.to
  if breakdown.from <= day < ends { breakdown.fault } else { none }
}

// What a worker finds today, after those who have called already.
pub fn Network.inspect(self, gauge: Village, today: calendar.Day, visits: [Visit]) -> Finding {
  // The report names the fault that the gauge has now, or else one that it had lately.
  claim match result {
    :sound => @fault(gauge, today, visits) is none
    :mended(fault) => @fault(gauge, today, visits) == fault
    :came_right(fault) => @fault(gauge, today, visits) is none
      and any day in today - 7..today { @fault(gauge, day, visits) == fault }
  }

  if @fault(gauge, today, visits) is some(fault) { return :mended(fault) }
  breakdown = @breakdown_of(gauge) else return :sound
  misreading = Misreading.of(breakdown.fault) else return :sound
  is_recent = today - logbook.set_aside_days < breakdown.to <= today
  was_seen = visits.any(visit => visit.village == gauge and breakdown.from <= visit.day <= today)
  if not is_recent or was_seen { return :sound }
  prove @fault(gauge, breakdown.to - 1, visits) == misreading
  :came_right(misreading)
}

// It's misreading today, or was on one of the last seven days, and no worker has called since.
pub spec fn Network.has_misread_unseen(self, gauge: Village, today: Int, visits: [Visit]) -> Bool {
  any day in today - 7..=today {
    @fault(gauge, day, visits) is some(:clogged | :loose)
      and every visit in visits { visit.village != gauge or not (day < visit.day <= today) }
  }
}

// Its reading for the day was lost on the way, or it had no battery to send one.
pub spec fn Network.is_silent(self, gauge: Village, day: Int, visits: [Visit]) -> Bool {
  @dropped[day].has(gauge) or @fault(gauge, day, visits) == :flat_battery
}

// What reaches the desk, given the rain that fell on each village.
pub fn Network.readings(self, fell: [Size], day: Int, visits: [Visit]) -> List<Reading> {
  claim every reading in result { not @is_silent(reading.gauge, day, visits) }
  claim every gauge in district.gauged_villages {
    @is_silent(gauge, day, visits) or result.any(reading => reading.gauge == gauge)
  }

  district.gauged_villages.filter_map(gauge => {
    if @dropped[day].has(gauge) { return none }
    mm = try misread(fell[Int(gauge)], @fault(gauge, day, visits), day)
    some(Reading { gauge, mm })
  })
}

fn misread(mm: Size, fault: Fault?, day: Int) -> Size? {
  claim (result is none) == (fault == :flat_battery)

  match fault {
    none => mm
    some(:flat_battery) => none
    some(:clogged) => 0
    // The wind tips a loose bucket even on a dry day.
    some(:loose) => 2 * mm + [9, 0, 16, 4, 0, 21][day % 6]
  }
}
