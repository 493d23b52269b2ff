// Dates and times in Japan. A day's plan counts whole minutes from that day's midnight.
import time { Date }

// Japan has no daylight saving time.
const ahead_of_utc = 9h

pub const minutes_per_day = 1440

pub type Minute = Int where 0 <= it < minutes_per_day

// A time of day, which is written as 09:05.
pub data ClockTime { minute: Minute }

pub ClockTime is Shown {
  fn text(self) -> Text { "{(@minute / 60).zero_pad(2)}:{(@minute % 60).zero_pad(2)}" }
}

pub ClockTime is FromText {
  misfit = "must be a time such as 09:05"
  fn read(text: Str) -> ClockTime? {
    if text.size != 5 { return none }
    parsed = try time.TimeOfDay.parse(text)
    ClockTime { minute: parsed.hour * 60 + parsed.minute }
  }
}

pub fn today(now: Moment) -> Date { time.date(now + ahead_of_utc) }

// The minutes from the start of `date` to `now`, rounded down. That's negative before the date, and
// over a day's worth after it.
pub fn minute_on(date: Date, now: Moment) -> Int {
  (now + ahead_of_utc - date.start_of_day()).ms().floor_div(60_000)
}
