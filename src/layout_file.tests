test "a layout is a tree, and travel times add up along it" {
  oasis = parse("""
    source spring, usual 100 L/min, travel 20 min
    channel east, from spring, travel 0.25 h, fill 1.5 m3, seep 10 L/min, width 3
    garden Lalla Aïcha, from East, travel 5 min
    garden Brahim, from spring, travel 0 min
    """)
  expect oasis.places[1].stretch == Stretch {
    name: "east",
    kind: :channel,
    travel: 15,
    fill: 1500,
    seep: Rate { liters_per_hour: 600 },
    width: 3,
  }

  expect oasis.places[0].branches == [1, 3]
  expect oasis.find("LALLA AÏCHA") == 2
  expect oasis.minutes_to_end(2) == 40
  expect oasis.minutes_to_end(3) == 20
}

test "a layout begins with its source" {
  (file, reason) = each(
    ("source a, travel 1 min", "the source needs its usual flow, such as 'usual 20 L/s'"),
    ("# nothing", "the layout is empty"),
    ("garden a, travel 1 min", "the layout must begin with its source"),
    ("source a, from a, travel 1 min", "the source can't have a 'from'"),
  )
  expect parse(file) fails BadLine { number: 1, reason }
}

test "a bad stretch is refused with its line" {
  (line, reason) = each(
    ("pond b, from s, travel 1 min", "expected source, channel or garden"),
    ("garden, from s, travel 1 min", "the garden needs a name"),
    ("source b, travel 1 min", "there can be only one source"),
    ("garden A, from s, travel 1 min", "the name 'A' is taken"),
    ("garden b, travel 1 min", "'from' is missing"),
    ("garden b, travel 1 min, usual 1 L/s", "only the source has a usual flow"),
    ("garden b, from s", "'travel' is missing"),
    ("channel b, from b, travel 1 min", "no earlier line names 'b'"),
    ("garden b, from a, travel 1 min", "'a' is a garden, so it has no branches"),
    ("garden b, from s, from s", "'from' is given twice"),
    ("garden b, depth 2", "expected from, usual, travel, fill, seep or width, but found 'depth'"),
    ("garden b, width 0", "a width is a whole number from 1 to 1,000,000"),
    ("garden b, travel 5", "expected a duration such as 20 min or 1.5 h, but found '5'"),
    ("garden b, fill 0.5 L", "'0.5 L' isn't a whole number of liters"),
    ("garden b, seep 9999999 L/s", "'9999999 L/s' is too large"),
  )
  file = "source s, usual 100 L/min, travel 1 min\ngarden a, from s, travel 1 min\n{line}"
  expect parse(file) fails BadLine { number: 3, reason }
}

test "a layout may have as many stretches as the limit, and no more" {
  file = "source s, usual 100 L/min, travel 1 min\ngarden a, from s, travel 1 min"
  expect parse(file, max_stretches: 2).places.size == 2
  expect parse(file, max_stretches: 1) fails BadLine {
    number: 2,
    reason: "the layout has too many lines",
  }
}
