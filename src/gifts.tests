import random
import ./harness
import ./logbook { Logbook }
import ./model { Slot, World }
import ./model_gifts

// The entries begin on line 3.
fn first_day(entries: Str) -> Logbook {
  oasis = """
    source s, usual 100 L/min, travel 1 min
    garden a, from s, travel 1 min
    garden b, from s, travel 1 min
    garden c, from s, travel 1 min
    """
  harness.parse(oasis, "1970-01-01\n00:00 flow 1 L/s\n{entries}").log
}

test "a gift is a turn, and so is what's left on each side of it" {
  expect first_day("01:00 turn a, until 02:00\n01:10 give b, until 01:20").turns == [
    Turn { garden: 1, start: 60, end: 70, line: 3 },
    Turn { garden: 2, start: 70, end: 80, line: 4, giver: 1 },
    Turn { garden: 1, start: 80, end: 120, line: 3 },
  ]
}

test "a whole turn may be given, on an earlier line and past midnight" {
  expect first_day(
    "23:00 give b, until 1970-01-02 01:00\n23:00 turn a, until 1970-01-02 01:00"
  ).turns == [Turn { garden: 2, start: 1380, end: 1500, line: 3, giver: 1 }]
}

test "a gift doesn't carry the replay further" {
  expect first_day("01:00 turn a, until 03:00\n02:00 give b, until 03:00\n01:30 no change").end
    == 90
}

test "a bad gift is refused with its line" {
  turns = "01:00 turn a, until 02:00\n02:00 turn a, until 03:00\n04:00 turn b, until 05:00"
  outside = "a gift must lie wholly within one turn"
  (entries, number, reason) = each(
    ("00:30 give c, until 01:30", 6, outside),
    ("01:30 give c, until 02:01", 6, outside),
    ("03:00 give c, until 04:00", 6, outside),
    ("05:00 give c, until 05:01", 6, outside),
    ("04:00 give b, until 04:30", 6, "this gift is to the garden that holds the turn on line 5"),
    (
      "01:29 give b, until 01:40\n01:00 give c, until 01:30",
      6,
      "this gift overlaps the one on line 7",
    ),
    (
      "01:00 give b, until 01:40\n01:00 give c, until 01:30",
      7,
      "this gift overlaps the one on line 6",
    ),
  )
  expect first_day("{turns}\n{entries}") fails BadLine { number, reason }
}

test "a gift with a mistyped year is refused on its own line" {
  gift = "{each("1070", "9070")}-01-01\n01:10 give b, until 01:20"
  expect first_day("01:00 turn a, until 02:00\n{gift}") fails BadLine { number: 5, .. }
}

fn report_on(world: World, gifts: [Slot]) -> Text {
  harness.parse(world.layout_text(), model_gifts.log_text(world, gifts)).report_text()
}

test "the report is just as if the turns had been written out" (seed: u64) {
  world = model.random_world(seed)
  gifts = model_gifts.random_gifts(world, seed)
  expect report_on(world, gifts) == report_on(model_gifts.written_out(world, gifts), [])
}

test "gifts at any times are refused just if one breaks a rule, and the earliest is named" (
  seed: u64,
) {
  world = model.random_world(seed)
  var rng = random.new(seed), gifts = List<Slot>()
  for _ in 0..rng.between(1, 4) {
    start = rng.below(world.end + 10)
    gifts.push(Slot { garden: world.ditches.size - 1, start, end: start + rng.between(1, 12) })
  }

  first_line = World { ..world, slots: [] }.log_text().lines().size + 1
  var wrong = List<(Int, Int)>()
  for index, gift in gifts {
    is_within = world.slots.any(
      slot => slot.garden != gift.garden and slot.start <= gift.start and gift.end <= slot.end
    )
    overlaps = gifts[..index].any(other => other.start <= gift.start < other.end)
      or gifts[index + 1..].any(other => other.start < gift.start < other.end)
    if overlaps or not is_within { wrong.push((gift.start, first_line + index)) }
  }

  if wrong.min() is some((_, number)) {
    expect report_on(world, gifts) fails BadLine { number, .. }
  } else {
    expect report_on(world, gifts) == report_on(model_gifts.written_out(world, gifts), [])
  }
}
