expect Measure.flow.parse("12.5 L/s") == 45_000
expect Measure.flow.parse("750l/min") == 45_000
expect Measure.flow.parse("45 m3/h") == 45_000
expect Measure.flow.parse("0 L/h") == 0
expect Measure.volume.parse("1.5 m3") == 1500
expect Measure.volume.parse("10000000000 L") == 10_000_000_000
expect Measure.duration.parse("1.5 h") == 90

expect Measure.duration.parse("1.5 min") fails :not_whole
expect Measure.volume.parse("10000000001 L") fails :too_large
expect Measure.flow.parse("9223372036854775807 L/s") fails :too_large
expect Measure.flow.parse("99999999999999999999 L/s") fails :too_large

test "an amount is a plain number and a unit of the right kind" {
  expect Measure.volume.parse(each("", "5", "L", "-5 L", "5 min", "1.2.3 L", "5é")) fails :malformed
}

test "a span's liters are those of its minutes" (rate: Rate, start: i16, length: u8) {
  end = Int(start) + length
  var total = 0
  for minute in Int(start)..end { total += rate.liters_in(minute) }
  expect rate.liters_between(start, end) == total
}

test "any hour has exactly an hour's water" (rate: Rate, minute: Minute) {
  start = min(minute, clock.latest - 60)
  expect rate.liters_between(start, start + 60) == rate.liters_per_hour
}
