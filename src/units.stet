// Volumes, flows and travel times, as the water keeper writes them.
import ./clock { Minute }

pub type Liters = Int where it >= 0

// A number that was read from a file, in liters, minutes or liters an hour. The limit is far above
// any oasis's, and lets a flow be added up over the whole calendar without overflow.
pub type Amount = Int where 0 <= it <= max_amount

pub const max_amount = 10_000_000_000

// Some or all of the water that was admitted in one minute.
pub type MinuteLiters = Int where 0 <= it <= most_in_a_minute

pub const most_in_a_minute = max_amount / 60 + 1

// No replay can have admitted more than this, which shows that its totals fit in an Int.
pub fn most_before(at: Minute) -> Liters { most_in_a_minute * (at - clock.earliest) }

// A part of all the water in one replay.
pub type TotalLiters = Int where 0 <= it <= most_in_all

pub const most_in_all = most_in_a_minute * (clock.latest - clock.earliest)

pub data Rate { liters_per_hour: Amount }

// The whole liters that flow in one minute. Liters that don't divide evenly go to the first minutes
// of each hour, so an hour's total is exact and a lower rate never gives more in any minute.
pub fn Rate.liters_in(self, minute: Int) -> MinuteLiters {
  claim result == @exact_liters_in(minute)

  @liters_per_hour / 60 + if minute.floor_mod(60) < @liters_per_hour % 60 { 1 } else { 0 }
}

pub spec fn Rate.exact_liters_in(self, minute: Int) -> Int {
  (@liters_per_hour + 59 - minute.floor_mod(60)) / 60
}

// The total of `liters_in` over `start..end`.
pub fn Rate.liters_between(self, start: Minute, end: Minute) -> Liters {
  require start <= end

  @liters_before(end) - @liters_before(start)
}

fn Rate.liters_before(self, minute: Minute) -> Int {
  odd_liters = @liters_per_hour % 60
  minute * (@liters_per_hour / 60)
    + minute.floor_div(60) * odd_liters
    + min(minute.floor_mod(60), odd_liters)
}

// How many whole minutes this flow takes to give so much, or none if it never would.
pub fn Rate.minutes_for(self, liters: Liters) -> i128? {
  if @liters_per_hour == 0 { return none }
  i128(liters) * 60 / @liters_per_hour
}

pub table Measure | example: Str                             | smallest_unit: Str {
  volume          | "1500 L or 1.5 m3"                       | "liters"
  duration        | "20 min or 1.5 h"                        | "minutes"
  flow            | "12.5 L/s, 750 L/min, 30 L/h or 45 m3/h" | "liters an hour"
}

// How many of the measure's smallest unit make one of `unit`.
table unit_size(measure: Measure, unit: Str) -> Int? {
  :volume   | "l"     => 1
  :volume   | "m3"    => 1000
  :duration | "min"   => 1
  :duration | "h"     => 60
  :flow     | "l/h"   => 1
  :flow     | "l/min" => 60
  :flow     | "l/s"   => 3600
  :flow     | "m3/h"  => 1000
  _         | _       => none
}

pub type BadAmount =
  | malformed
  | not_whole
  | too_large
  | ambiguous(thousands: Text, decimal: Text)  // how to write each of its meanings

// Reads a number and its unit, such as "12.5 L/s", into the measure's smallest unit.
pub fn Measure.parse(self, text: Str) -> Amount {
  unit_start = text.skip(0, number_chars)
  size = unit_size(self, text[unit_start..].trim().lower_ascii()) else fail BadAmount.malformed
  (whole, after_point) = text[..unit_start].cut('.')
  fraction = after_point else ""
  if whole.is_empty() or fraction.has('.') { fail BadAmount.malformed }
  if fraction.size == 3 and whole.size <= 3 and not whole.starts_with("0") {
    unit = text[unit_start..]
    fail BadAmount.ambiguous("{whole}{fraction}{unit}", "{whole}.{fraction}0{unit}")
  }

  scale = 10.checked_pow(fraction.size) else fail BadAmount.not_whole
  digits = "{whole}{fraction}".to_int() else fail BadAmount.too_large
  amount = digits.mul_div(size, scale, :floor) else fail BadAmount.too_large
  if digits.mul_div(size, scale, :ceiling) != amount { fail BadAmount.not_whole }
  Amount.of(amount) else fail BadAmount.too_large
}

const number_chars = ascii_set("0123456789.")
