// Times on the water keeper's clock, to the minute.
import time

// Minutes since the start of 1970, within the years 0 to 9999 that a date can have.
pub type Minute = Int where earliest <= it <= latest

const minutes_per_day = 24 * 60
pub const earliest = -719_528 * minutes_per_day
pub const latest = 2_932_897 * minutes_per_day - 1

// Reads a time such as "06:30" on the given day.
pub fn parse(date: time.Date, text: Str) -> Minute? {
  (hour_digits, some(minute_digits)) = text.cut(':') else return none
  if hour_digits.size > 2 or minute_digits.size != 2 { return none }
  hour = try hour_digits.parse_digits(10)
  minute = try minute_digits.parse_digits(10)
  if hour > 23 or minute > 59 { return none }
  date.day_number() * minutes_per_day + Int(hour) * 60 + Int(minute)
}

fn day(at: Minute) -> Int { at.floor_div(minutes_per_day) }

fn time_text(at: Minute) -> Text {
  since_midnight = at.floor_mod(minutes_per_day)
  "{(since_midnight / 60).zero_pad(2)}:{(since_midnight % 60).zero_pad(2)}"
}

pub fn text(at: Minute) -> Text { "{time.Date.from_day_number(day(at))} {time_text(at)}" }

// Leaves out the date if it's that of `known`, a time that the reader has just seen.
pub fn text_near(at: Minute, known: Minute) -> Text {
  if day(at) == day(known) { time_text(at) } else { text(at) }
}

pub fn span_text(start: Minute, end: Minute) -> Text { "{text(start)} to {text_near(end, start)}" }
