// Stretches that the log says were full at its start.
import server/scenarios { CommandResult }
import ./harness
import ./main { run_tool }
import ./model
import ./printout
import ./samples { example_oasis }

test "the first turn loses nothing to filling channels that start full" with scenarios {
  log = """
    2027-03-01
    06:00 flow 20 L/s
    06:00 full Aicha
    06:00 turn Aicha, until 09:00
    06:00 open east
    06:00 open Aicha
    10:00 no change
    """
  stdout = """
    Replay of 2027-03-01 06:00 to 10:00

    Aicha: 40 min from the source, 233,600 L in all
      Agreed turn                Watered                       Amount  Whose turn
      2027-03-01 06:00 to 09:00  2027-03-01 06:40 to 09:40  210,240 L  own
                                 2027-03-01 09:40 to 10:00   23,360 L  nobody's

      Turn of 2027-03-01 06:00: 210,240 L arrived of 216,000 L due, 5,760 L short
        5,760 L  seepage on the way

    Brahim: 43 min from the source, 0 L in all
      No turns, and no water.

    Driss: 50 min from the source, 0 L in all
      No turns, and no water.

    All the water
      Delivered to gardens    233,600 L
      Lost by seepage           7,410 L
      Lost by spilling              0 L
      Still in the channels    46,990 L
      Admitted at the source  288,000 L

    """
  expect run_tool(example_oasis, log) == CommandResult { stdout }
}

const forked_oasis = """
  source seguia, usual 100 L/min, travel 10 min, fill 500 L
  channel east, from seguia, travel 5 min, fill 300 L
  garden Aicha, from east, travel 5 min, fill 180 L, seep 10 L/min
  garden Brahim, from seguia, travel 5 min, fill 200 L
  """

test "a stretch below the one that's named full starts dry" with scenarios {
  log = """
    2027-03-01
    06:00 full EAST
    06:00 flow 100 L/min
    06:00 turn Aicha, until 07:00
    06:00 open east
    06:00 open Aicha
    07:20 no change
    """
  stdout = """
    Replay of 2027-03-01 06:00 to 07:20

    Aicha: 20 min from the source, 5,220 L in all
      Agreed turn                Watered                     Amount  Whose turn
      2027-03-01 06:00 to 07:00  2027-03-01 06:22 to 07:20  5,220 L  own

      Turn of 2027-03-01 06:00: 5,220 L arrived of 6,000 L due, 780 L short
        600 L  seepage on the way
        180 L  filling dry channels

    Brahim: 15 min from the source, 0 L in all
      No turns, and no water.

    All the water
      Delivered to gardens    5,220 L
      Lost by seepage           650 L
      Lost by spilling            0 L
      Still in the channels   2,130 L
      Admitted at the source  8,000 L

    """
  expect run_tool(forked_oasis, log) == CommandResult { stdout }
}

test "a stretch that starts full seeps behind a late gate, which answers for filling it again"
    with scenarios {
  log = """
    2027-03-01
    06:00 flow 100 L/min
    06:00 turn Aicha, until 07:00
    06:00 full Aicha
    06:00 open east
    06:24 open Aicha
    07:20 no change
    """
  stdout = """
    Replay of 2027-03-01 06:00 to 07:20

    Aicha: 20 min from the source, 4,500 L in all
      Agreed turn                Watered                     Amount  Whose turn
      2027-03-01 06:00 to 07:00  2027-03-01 06:30 to 07:20  4,500 L  own

      Turn of 2027-03-01 06:00: 4,500 L arrived of 6,000 L due, 1,500 L short
        900 L  gate Aicha opened at 06:24 (line 6), 9 min late
        600 L  seepage on the way

    Brahim: 15 min from the source, 0 L in all
      No turns, and no water.

    All the water
      Delivered to gardens    4,500 L
      Lost by seepage           650 L
      Lost by spilling          900 L
      Still in the channels   1,950 L
      Admitted at the source  8,000 L

    """
  expect run_tool(forked_oasis, log) == CommandResult { stdout }
}

test "a stretch that starts full begins to seep even if the first reading is 0" with scenarios {
  oasis = """
    source seguia, usual 100 L/min, travel 10 min, fill 300 L, seep 10 L/min
    garden Aicha, from seguia, travel 5 min, seep 5 L/min
    garden Brahim, from seguia, travel 5 min, fill 200 L, seep 5 L/min
    """
  log = """
    2027-03-01
    06:00 flow 0 L/min
    06:00 full Brahim
    06:00 open Aicha
    06:20 flow 100 L/min
    06:20 turn Aicha, until 07:20
    07:40 no change
    """
  stdout = """
    Replay of 2027-03-01 06:00 to 07:40

    Aicha: 15 min from the source, 5,335 L in all
      Agreed turn                Watered                     Amount  Whose turn
      2027-03-01 06:20 to 07:20  2027-03-01 06:37 to 07:35  4,910 L  own
                                 2027-03-01 07:35 to 07:40    425 L  nobody's

      Turn of 2027-03-01 06:20: 4,910 L arrived of 6,000 L due, 1,090 L short
        890 L  seepage on the way
        200 L  filling dry channels

    Brahim: 15 min from the source, 0 L in all
      No turns, and no water.

    All the water
      Delivered to gardens    5,335 L
      Lost by seepage         1,340 L
      Lost by spilling            0 L
      Still in the channels   1,325 L
      Admitted at the source  8,000 L

    """
  expect run_tool(oasis, log) == CommandResult { stdout }
}

test "a settlement starts from the full stretches, however often each is named" with scenarios {
  log = """
    2027-03-01
    06:00 flow 100 L/min
    06:00 turn Aicha, until 07:00
    06:00 full Aicha
    06:00 full Brahim
    06:00 full seguia
    06:00 full Aicha
    06:00 open east
    06:00 open Aicha
    06:30 open Brahim
    06:50 close Brahim
    07:20 no change
    """
  stdout = """
    Settling up for 2027-03-01 06:00 to 07:20

    Garden      Due  Arrived  Taken from it  It took  It gave  Given to it       Net
    Aicha   6,000 L  4,400 L        1,000 L      0 L      0 L          0 L   1,000 L
    Brahim      0 L      0 L            0 L  1,000 L      0 L          0 L  -1,000 L

    Brahim took 1,000 L of Aicha's

    Brahim owes Aicha 1,000 L, or 10 min

    """
  expect run_tool(forked_oasis, log, "--settle") == CommandResult { stdout }
}

test "a full at the wrong time, or of an unknown stretch, is a mistake in the log" with scenarios {
  top = "06:00 flow 100 L/min\n06:00 turn Aicha, until 07:00"
  wrong_time = "'full' must be in the same minute as the first flow reading, 2027-03-01 06:00"
  (entries, mistake) = each(
    ("{top}\n06:30 flow 90 L/min\n06:30 full east", "5: {wrong_time}"),
    ("05:59 full east\n06:00 flow 100 L/min", "2: {wrong_time}"),
    ("{top}\n06:00 full west", "4: the layout has no 'west'"),
  )
  log = "2027-03-01\n{entries}\n07:20 no change"
  stderr = "whose-turn: log.txt:{mistake}\n"
  expect run_tool(forked_oasis, log) == CommandResult { exit_code: 1, stderr }
}

test "the largest stretches may start full, at either end of the calendar" with scenarios {
  most = "10000000000"
  date = each("0000-01-01", "9999-12-31")
  oasis = """
    source spring, usual 1 L/min, travel {most} min, fill {most} L, seep {most} L/h
    garden far, from spring, travel {most} min, fill {most} L, seep {most} L/h
    """
  entries = "00:00 flow 1 L/min\n00:00 full far\n00:00 turn far, until 02:00\n23:59 no change"
  expect run_tool(oasis, "{date}\n{entries}").stdout.lines().last_items(4) == [
    "  Lost by seepage         1,439 L",
    "  Lost by spilling            0 L",
    "  Still in the channels       0 L",
    "  Admitted at the source  1,439 L",
  ]
}

test "a ditch that starts full stays full until water could come, and no gate is charged sooner" {
  (end, charged) = each(("04:00", 800), ("02:01", 80), ("02:00", 0), ("01:10", 0))
  oasis = """
    source spring, usual 100 L/min, travel 0 min
    channel east, from spring, travel 60 min
    garden Aicha, from east, travel 5 min, fill 500 L, seep 20 L/min
    """
  log = """
    1970-01-01
    01:00 flow 100 L/min
    01:00 full Aicha
    01:00 turn Aicha, until 01:10
    01:00 open Aicha
    {end} no change
    """
  expect harness.parse(oasis, log).charges()
    == if charged == 0 { [] } else { [("east closed", charged)] }
}

test "a well-kept first turn with ample flow loses nothing to filling a way that starts full" (
  seed: u64,
) {
  world = model.random_world(seed)
  first = model.Slot { ..world.slots[0], start: 0 }
  ample = model.World { ..world, usual: 9000, flows: [(0, 9000)], slots: [first] }
  turn = printout.of(model.World { ..ample, full: [first.garden] }.well_kept()).turns[0]
  expect turn.short == turn.put_down_to("seepage on the way")
}

test "where nothing seeps, a ditch that starts full is like one that needs no filling" (seed: u64) {
  var world = model.random_world(seed)
  for edit ditch in world.ditches { ditch.seep = 0 }
  var shallow = copy world
  for id, edit ditch in shallow.ditches {
    if world.starts_full(id) { ditch.fill = 0 }
  }

  expect printout.of(world) == printout.of(shallow)
}
