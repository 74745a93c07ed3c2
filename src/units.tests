import random
import server/scenarios { CommandResult }
import ./main { run_tool }
import ./samples { example_log, example_oasis, example_settlement }

expect Measure.flow.parse("12.5 L/s") == 45_000
expect Measure.flow.parse("750l/min") == 45_000
expect Measure.flow.parse("45 m3/h") == 45_000
expect Measure.flow.parse("0 L/h") == 0
expect Measure.volume.parse("1.5 m3") == 1500
expect Measure.volume.parse("10000000000 L") == 10_000_000_000
expect Measure.duration.parse("1.5 h") == 90
expect Measure.volume.parse("0.500 m3") == 500
expect Measure.volume.parse("1.5000 m3") == 1500
expect Measure.volume.parse("1200.000 L") == 1200

expect Measure.duration.parse("1.5 min") fails :not_whole
expect Measure.volume.parse("10000000001 L") fails :too_large
expect Measure.flow.parse("9223372036854775807 L/s") fails :too_large
expect Measure.flow.parse("99999999999999999999 L/s") fails :too_large

test "an amount is a plain number and a unit of the right kind" {
  expect Measure.volume.parse(each("", "5", "L", "-5 L", "5 min", "1.2.3 L", "5é")) fails :malformed
}

test "a point that may be between thousands is a mistake, in either file" with scenarios {
  (usual, written, place, thousands, decimal) = each(
    ("flow 20 L/s", "flow 1.200 L/min", "log.txt:6", "1200 L/min", "1.2000 L/min"),
    ("fill 1500 L", "fill 1.500 m3", "oasis.txt:3", "1500 m3", "1.5000 m3"),
    ("fill 3000 L", "fill 3.000 L", "oasis.txt:1", "3000 L", "3.0000 L"),
  )
  advice =
    "write '{thousands}' if the point marks thousands, or '{decimal}' if it's a decimal point"
  stderr = "whose-turn: {place}: '{written[5..]}' can be read two ways, so {advice}\n"
  (oasis, log) = (example_oasis.replace(usual, written), example_log.replace(usual, written))
  expect run_tool(oasis, log, each("", "--settle")) == CommandResult { exit_code: 1, stderr }
}

test "a point that can't be between thousands is a decimal point, in either file" with scenarios {
  oasis =
    example_oasis.replace("fill 1500 L", "fill 1.5000 m3").replace("fill 300 L", "fill 0.300 m3")
  log = example_log.replace("flow 20 L/s", "flow 1200.000 L/min")
  expect oasis.contains("1.5000") and oasis.contains("0.300") and log.contains("1200.000")
  expect run_tool(oasis, log, "--settle") == CommandResult { stdout: example_settlement }
}

// Each unit, and how many of its measure's smallest unit it holds.
const every_unit: List<(Measure, Text, Int)> = [
  (:volume, "L", 1),
  (:volume, "m3", 1000),
  (:duration, "min", 1),
  (:duration, "h", 60),
  (:flow, "L/h", 1),
  (:flow, "L/min", 60),
  (:flow, "L/s", 3600),
  (:flow, "m3/h", 1000),
]

type Group = Int where 0 <= it <= 999

test "a number with points between its thousands is never read as another" (
  high: Group,
  low: Group,
) {
  (measure, unit, size) = each(every_unit)
  number = high * each(1, 1000, 1_000_000) + each(0, 500, low)
  amount = measure.parse("{number.with_commas().replace(",", ".")} {unit}") catch _ {
    expect number >= 1000
    return
  }

  expect amount == number * size
}

test "a decimal that doesn't look like thousands is read exactly, if it's whole" (seed: u64) {
  var rng = random.new(seed)
  for (measure, unit, size) in every_unit {
    for before in 1..=4 {
      for after in 1..=4 { check_decimal(edit rng, before, after, measure, unit, size) }
    }
  }
}

// Draws a number with so many digits before its point, and so many after it.
fn check_decimal(
  edit rng: random.Rng,
  before: Int,
  after: Int,
  measure: Measure,
  unit: Str,
  size: Int,
) {
  scale = 10.pow(after)
  (whole, fraction) = (rng.below(10.pow(rng.below(before + 1))), rng.below(10) * scale / 10)
  number = "{whole.zero_pad(before)}.{fraction.zero_pad(after)}"
  digits = whole * scale + fraction
  if number == digits.with_commas().replace(",", ".") {
    expect measure.parse("{number} {unit}") fails :ambiguous(_, _)
  } else if digits * size % scale == 0 {
    expect measure.parse("{number} {unit}") == digits * size / scale
  } else {
    expect measure.parse("{number} {unit}") fails :not_whole
  }
}

test "a span's liters are those of its minutes" (rate: Rate, start: i16, length: u8) {
  end = Int(start) + length
  var total = 0
  for minute in Int(start)..end { total += rate.liters_in(minute) }
  expect rate.liters_between(start, end) == total
}

test "any hour has exactly an hour's water" (rate: Rate, minute: Minute) {
  start = min(minute, clock.latest - 60)
  expect rate.liters_between(start, start + 60) == rate.liters_per_hour
}
