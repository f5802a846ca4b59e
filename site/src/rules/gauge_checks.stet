// Which gauges deserve a second look. Storms are patchy, so an odd reading may well be true, and
// the desk leaves it to the adviser to silence a gauge.
import ./district { Village }
import ./logbook { Logbook }
import ./rain

pub type Status = reporting | silent(days: Int) | reads_zero | reads_high | silenced

// A gauge's rain against its neighbours', over the recent days on which both reported.
pub data Comparison { days: Int = 0, own_mm: Int = 0, neighbours_mm: Int = 0 }

// A worker has vouched for the gauge, or found what was wrong, up to the day of the last visit.
fn first_recent_day(log: Logbook, gauge: Village) -> Int {
  visited = log.visits.last_where(visit => visit.village == gauge)?.day else 0
  max(visited, log.today() - logbook.set_aside_days)
}

pub fn compare(log: Logbook, gauge: Village) -> Comparison {
  var totals = Comparison {}
  for day in first_recent_day(log, gauge)..log.today() {
    own = log.reported(gauge, day) else continue
    borrowed = rain.borrow(gauge, log.trusted_readings(day)) else continue
    totals.days += 1
    totals.own_mm += own
    totals.neighbours_mm += borrowed.mm
  }

  totals
}

pub fn status(log: Logbook, gauge: Village) -> Status {
  // Whoever else was silent, a gauge that has lately read any rain isn't said to be stuck at zero.
  claim if result == :reads_zero {
    every day in first_recent_day(log, gauge)..log.today() {
      log.reported(gauge, day) is none | some(0)
    }
  }

  if log.is_silenced(gauge) { return :silenced }
  silent_days = count_silent_days(log, gauge)
  if silent_days > 0 { return :silent(silent_days) }

  totals = compare(log, gauge)
  if totals.neighbours_mm >= 15 and not has_read_rain(log, gauge) { return :reads_zero }
  if totals.own_mm >= 2 * totals.neighbours_mm + 20 { :reads_high } else { :reporting }
}

fn has_read_rain(log: Logbook, gauge: Village) -> Bool {
  for day in first_recent_day(log, gauge)..log.today() {
    if log.reported(gauge, day) is some(mm) and mm > 0 { return true }
  }

  false
}

fn count_silent_days(log: Logbook, gauge: Village) -> Int {
  var days = 0
  while days < log.today() and log.reported(gauge, log.today() - 1 - days) is none { days += 1 }
  days
}

// One lost reading is common, and isn't worth a worker's morning.
pub fn Status.is_worrying(self) -> Bool {
  match self {
    :reporting | :silenced => false
    :silent(days) => days > 1
    :reads_zero | :reads_high => true
  }
}

pub fn Status.label(self) -> Text {
  match self {
    :reporting => "Reporting"
    :silent(days) => "Silent for {days.with_noun("day", "days")}"
    :reads_zero => "Stuck at zero?"
    :reads_high => "Reading too high?"
    :silenced => "Silenced by you"
  }
}
