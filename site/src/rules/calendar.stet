// The days of the season, and the hours of a day.
import time

// The gauges have been reporting for two weeks when the adviser takes over.
pub const first_advice_day = 14
pub const review_day = 84
pub const advice_days = review_day - first_advice_day

// Day 0 is Monday 21 June.
pub type Day = Int where 0 <= it <= review_day

// A working day runs from one dawn to the next, so that a night's power belongs to a single day.
// Hour 26 is two in the morning.
pub type Hour = Int where dawn <= it <= dawn + 24

pub const dawn = 6
pub const noon = 12

const weekdays = ["Monday", "Tuesday", "Wednesday", "Thursday", "Friday", "Saturday", "Sunday"]
const months_from_june = ["June", "July", "August", "September"]

pub fn weekday(day: Day) -> Str { weekdays[day % 7] }

fn date(day: Day) -> time.Date {
  time.Date { year: 2027, month: 6, day: 21 }.plus_days(day) else panic("the season is in 2027")
}

pub fn long_date(day: Day) -> Text {
  "{weekday(day)} {date(day).day} {months_from_june[date(day).month - 6]}"
}

pub fn short_date(day: Day) -> Text {
  "{date(day).day} {months_from_june[date(day).month - 6].first_bytes(3)}"
}

pub fn clock(hour: Hour) -> Text {
  claim shows_hour(result, hour)

  "{(hour % 24).zero_pad(2)}:00"
}

// Whether a reader would take `text` for that hour, on a 24-hour clock.
pub spec fn shows_hour(text: [u8], hour: Int) -> Bool {
  [tens, ones, ':', '0', '0'] = text else return false
  tens is '0'..='9'
    and ones is '0'..='9'
    and (Int(tens) - '0') * 10 + (Int(ones) - '0') == if hour < 24 { hour } else { hour - 24 }
}

expect long_date(first_advice_day) == "Monday 5 July"
expect short_date(review_day) == "13 Sep"
expect clock(7) == "07:00" and clock(26) == "02:00"
