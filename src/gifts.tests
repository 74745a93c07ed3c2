import random
import server/scenarios { CommandResult }
import ./harness
import ./logbook { Logbook }
import ./main { run_tool }
import ./model { Slot, World }
import ./model_gifts
import ./samples { three_gardens, two_gardens }

// The entries begin on line 3.
fn first_day(entries: Str) -> Logbook {
  oasis = """
    source s, usual 100 L/min, travel 1 min
    garden a, from s, travel 1 min
    garden b, from s, travel 1 min
    garden c, from s, travel 1 min
    """
  harness.parse(oasis, "1970-01-01\n00:00 flow 1 L/s\n{entries}").log
}

test "a gift is a turn, and so is what's left on each side of it" {
  expect first_day("01:00 turn a, until 02:00\n01:10 give b, until 01:20").turns == [
    Turn { garden: 1, start: 60, end: 70, line: 3 },
    Turn { garden: 2, start: 70, end: 80, line: 4, giver: 1 },
    Turn { garden: 1, start: 80, end: 120, line: 3 },
  ]
}

test "time that's given is reported as a turn" with scenarios {
  log = """
    2027-03-01
    06:00 flow 100 L/min
    06:10 open Brahim
    06:40 close Brahim
    06:45 open Aicha
    07:00 close Aicha
    07:00 open Brahim
    08:10 no change
    06:00 turn Brahim, until 08:00
    06:30 give Aicha, until 06:50
    """
  stdout = """
    Replay of 2027-03-01 06:00 to 08:10

    Aicha: 10 min from the source, 1,500 L in all
      Agreed turn                Watered                     Amount  Whose turn
      2027-03-01 06:30 to 06:50  2027-03-01 06:45 to 07:00  1,500 L  own

      Turn of 2027-03-01 06:30: 1,500 L arrived of 2,000 L due, 500 L short
        500 L  gate Aicha opened at 06:45 (line 5), 5 min late

    Brahim: 10 min from the source, 10,000 L in all
      Agreed turn                Watered                     Amount  Whose turn
      2027-03-01 06:00 to 06:30  2027-03-01 06:10 to 06:40  3,000 L  own
      2027-03-01 06:50 to 08:00  2027-03-01 07:00 to 08:10  7,000 L  own

      Turn of 2027-03-01 06:00: 3,000 L arrived of 3,000 L due, no shortfall

      Turn of 2027-03-01 06:50: 7,000 L arrived of 7,000 L due, no shortfall

    Driss: 10 min from the source, 0 L in all
      No turns, and no water.

    All the water
      Delivered to gardens    11,500 L
      Lost by seepage              0 L
      Lost by spilling           500 L
      Still in the channels    1,000 L
      Admitted at the source  13,000 L

    """
  expect run_tool(three_gardens, log) == CommandResult { stdout }
}

test "a whole turn may be given, on an earlier line and past midnight" {
  expect first_day(
    "23:00 give b, until 1970-01-02 01:00\n23:00 turn a, until 1970-01-02 01:00"
  ).turns == [Turn { garden: 2, start: 1380, end: 1500, line: 3, giver: 1 }]
}

test "a gift doesn't carry the replay further" {
  expect first_day("01:00 turn a, until 03:00\n02:00 give b, until 03:00\n01:30 no change").end
    == 90
}

test "a bad gift is refused with its line" {
  turns = "01:00 turn a, until 02:00\n02:00 turn a, until 03:00\n04:00 turn b, until 05:00"
  outside = "a gift must lie wholly within one turn"
  (entries, number, reason) = each(
    ("00:30 give c, until 01:30", 6, outside),
    ("01:30 give c, until 02:01", 6, outside),
    ("03:00 give c, until 04:00", 6, outside),
    ("05:00 give c, until 05:01", 6, outside),
    ("04:00 give b, until 04:30", 6, "this gift is to the garden that holds the turn on line 5"),
    (
      "01:29 give b, until 01:40\n01:00 give c, until 01:30",
      6,
      "this gift overlaps the one on line 7",
    ),
    (
      "01:00 give b, until 01:40\n01:00 give c, until 01:30",
      7,
      "this gift overlaps the one on line 6",
    ),
  )
  expect first_day("{turns}\n{entries}") fails BadLine { number, reason }
}

test "of two gifts that overlap, the later one is a mistake in the log" with scenarios {
  log = """
    2027-03-01
    06:00 flow 100 L/min
    06:00 turn Brahim, until 08:00
    08:00 turn Driss, until 09:00
    06:30 give Aicha, until 07:00
    06:45 give Driss, until 06:55
    10:00 no change
    """
  stderr = "whose-turn: log.txt:6: this gift overlaps the one on line 5\n"
  expect run_tool(three_gardens, log) == CommandResult { exit_code: 1, stderr }
}

test "a gift with a mistyped year is refused on its own line" {
  gift = "{each("1070", "9070")}-01-01\n01:10 give b, until 01:20"
  expect first_day("01:00 turn a, until 02:00\n{gift}") fails BadLine { number: 5, .. }
}

test "a gift that ends in a mistyped year is refused for not lying within a turn" with scenarios {
  log = """
    2027-03-01
    06:00 flow 100 L/min
    06:00 turn Aicha, until 08:00
    07:00 give Brahim, until 2072-03-01 07:30
    09:00 no change
    """
  stderr = "whose-turn: log.txt:4: a gift must lie wholly within one turn\n"
  expect run_tool(two_gardens, log, "--settle") == CommandResult { exit_code: 1, stderr }
}

fn report_on(world: World, gifts: [Slot]) -> Text {
  harness.parse(world.layout_text(), model_gifts.log_text(world, gifts)).report_text()
}

test "the report is just as if the turns had been written out" (seed: u64) {
  world = model.random_world(seed)
  gifts = model_gifts.random_gifts(world, seed)
  expect report_on(world, gifts) == report_on(model_gifts.written_out(world, gifts), [])
}

test "gifts at any times are refused just if one breaks a rule, and the earliest is named" (
  seed: u64,
) {
  world = model.random_world(seed)
  var rng = random.new(seed), gifts = List<Slot>()
  for _ in 0..rng.between(1, 4) {
    start = rng.below(world.end + 10)
    gifts.push(Slot { garden: world.ditches.size - 1, start, end: start + rng.between(1, 12) })
  }

  first_line = World { ..world, slots: [] }.log_text().lines().size + 1
  var wrong = List<(Int, Int)>()
  for index, gift in gifts {
    is_within = world.slots.any(
      slot => slot.garden != gift.garden and slot.start <= gift.start and gift.end <= slot.end
    )
    overlaps = gifts[..index].any(other => other.start <= gift.start < other.end)
      or gifts[index + 1..].any(other => other.start < gift.start < other.end)
    if overlaps or not is_within { wrong.push((gift.start, first_line + index)) }
  }

  if wrong.min() is some((_, number)) {
    expect report_on(world, gifts) fails BadLine { number, .. }
  } else {
    expect report_on(world, gifts) == report_on(model_gifts.written_out(world, gifts), [])
  }
}
