// Water that hadn't come to the garden's gate when the log ended.
import server/scenarios { CommandResult }
import ./account { Account }
import ./harness
import ./main { run_tool }
import ./model
import ./samples { aicha_turn }
import ./takings

test "water that's still on its way isn't short" {
  turn = aicha_turn("01:00 open Aicha", end: "01:30").first_account()
  expect (turn.due, turn.received, turn.traveling, turn.shortfall()) == (3000, 1500, 1500, 0)
}

// Water is due at Aicha's gate an hour after it has passed Brahim's.
const long_channel = """
  source s, usual 100 L/min, travel 10 min
  garden Brahim, from s, travel 0 min
  channel east, from s, travel 60 min
  garden Aicha, from east, travel 5 min
  """

test "a log that ends early charges no gate for water that a dry ditch might have swallowed"
    with scenarios {
  log = """
    2027-03-01
    06:00 flow 100 L/min
    06:00 turn Aicha, until 07:00
    06:00 open east
    06:50 open Brahim
    07:10 close Brahim
    """
  stdout = """
    Replay of 2027-03-01 06:00 to 07:10

    Brahim: 10 min from the source, 1,000 L in all
      Agreed turn  Watered                     Amount  Whose turn
                   2027-03-01 06:50 to 07:10  1,000 L  Aicha's

    Aicha: 75 min from the source, 0 L in all
      Agreed turn                Watered       Amount  Whose turn
      2027-03-01 06:00 to 07:00  no water yet

      Turn of 2027-03-01 06:00: 0 L arrived of 6,000 L due, 5,000 L on its way, 1,000 L short
        1,000 L  turned aside near the log's end, but might not have arrived

    All the water
      Delivered to gardens    1,000 L
      Lost by seepage             0 L
      Lost by spilling            0 L
      Still in the channels   6,000 L
      Admitted at the source  7,000 L

    """
  expect run_tool("{long_channel}, fill 3000 L", log) == CommandResult { stdout }
}

// Half of what Brahim takes was due at Aicha's gate before the log's last minute.
const half_seen = """
  2027-03-01
  06:00 flow 100 L/min
  06:00 turn Aicha, until 07:00
  06:00 open east
  06:00 open Aicha
  06:45 open Brahim
  07:05 close Brahim
  07:55 no change
  """

test "a gate is charged only for water that was due at the garden's gate in time" with scenarios {
  stdout = """
    Replay of 2027-03-01 06:00 to 07:55

    Brahim: 10 min from the source, 1,000 L in all
      Agreed turn  Watered                     Amount  Whose turn
                   2027-03-01 06:45 to 07:05  1,000 L  Aicha's

    Aicha: 75 min from the source, 1,400 L in all
      Agreed turn                Watered                     Amount  Whose turn
      2027-03-01 06:00 to 07:00  2027-03-01 07:15 to 07:50  1,400 L  own

      Turn of 2027-03-01 06:00: 1,400 L arrived of 6,000 L due, 1,000 L on its way, 3,600 L short
        2,700 L  seepage on the way
          500 L  turned aside near the log's end, but might not have arrived
          400 L  gate Brahim opened at 06:45 (line 6) and closed at 07:05 (line 7)
        Its water also reached Brahim (1,000 L).

    All the water
      Delivered to gardens     2,400 L
      Lost by seepage          2,600 L
      Lost by spilling             0 L
      Still in the channels    6,500 L
      Admitted at the source  11,500 L

    """
  expect run_tool("{long_channel}, seep 60 L/min", half_seen) == CommandResult { stdout }
}

test "nobody owes for later water, even with no fill or seepage" with scenarios {
  stdout = """
    Settling up for 2027-03-01 06:00 to 07:55

    Garden      Due  Arrived  Taken from it  It took  It gave  Given to it     Net
    Brahim      0 L      0 L            0 L    500 L      0 L          0 L  -500 L
    Aicha   6,000 L  3,750 L          500 L      0 L      0 L          0 L   500 L

    Brahim took 500 L of Aicha's

    Brahim owes Aicha 500 L, or 5 min

    """
  expect run_tool(long_channel, half_seen, "--settle") == CommandResult { stdout }
}

test "gardens share a closed gate's row by what they got of the water that was in time"
    with scenarios {
  oasis = """
    source seguia, usual 100 L/min, travel 0 min
    channel east, from seguia, travel 60 min
    garden Aicha, from east, travel 0 min
    garden Brahim, from seguia, travel 0 min
    garden Driss, from seguia, travel 0 min
    """
  log = """
    2027-03-01
    06:00 flow 100 L/min
    06:00 turn Aicha, until 07:00
    06:00 open Brahim
    06:15 close Brahim
    06:15 open Driss
    07:20 no change
    """
  stdout = """
    Settling up for 2027-03-01 06:00 to 07:20

    Garden      Due  Arrived  Taken from it  It took  It gave  Given to it       Net
    Aicha   6,000 L      0 L        2,000 L      0 L      0 L          0 L   2,000 L
    Brahim      0 L      0 L            0 L  1,500 L      0 L          0 L  -1,500 L
    Driss       0 L      0 L            0 L    500 L      0 L          0 L    -500 L

    Brahim took 1,500 L of Aicha's
    Driss took 500 L of Aicha's

    Brahim owes Aicha 1,500 L, or 15 min
    Driss owes Aicha 500 L, or 5 min

    """
  expect run_tool(oasis, log, "--settle") == CommandResult { stdout }
}

// East stays closed, and only the water admitted before 01:10 was due at Aicha's gate by 02:10.
test "a garden that got only later water has no share in the gate's row" {
  oasis = """
    source spring, usual 100 L/min, travel 0 min
    channel east, from spring, travel 60 min
    garden Brahim, from spring, travel 0 min
    garden Driss, from spring, travel 0 min
    garden Aicha, from east, travel 0 min
    """
  log = """
    2027-03-01
    01:00 flow 100 L/min
    01:00 turn Aicha, until 02:00
    01:00 open Brahim
    01:10 close Brahim
    01:10 open Driss
    02:10 no change
    """
  owed = takings.owed_for(harness.parse(oasis, log).first_account())
  expect (owed.get(2) else 0, owed.get(3) else 0) == (1000, 0)
}

test "a neighbor isn't blamed for a trickle that would never have arrived, if the log ends first" {
  oasis = """
    source spring, usual 100 L/min, travel 10 min
    channel east, from spring, travel 60 min
    garden Brahim, from spring, travel 5 min
    garden Aicha, from east, travel 5 min, {each("seep 20 L/min", "fill 1000 L")}
    """
  log = """
    1970-01-01
    01:00 flow 16 L/min
    01:00 turn Aicha, until 02:00
    01:00 open east
    01:00 open Aicha
    01:00 open Brahim
    {each("04:00", "02:10")} no change
    """
  expect harness.parse(oasis, log).charges() == []
}

test "a log that ends sooner never puts more on the gates" (seed: u64) {
  steady = model.random_world(seed)
  world = each(steady, steady.with_droughts(seed))
  later = harness.parse_world(world.seen_through()).outcome().accounts
  for index, account in harness.parse_world(world).outcome().accounts {
    expect account.blame.charges.values().sum() <= later[index].blame.charges.values().sum()
  }
}

test "carrying a log further never lowers what any gate is charged" (seed: u64) {
  steady = model.random_world(seed)
  world = each(steady, steady.with_droughts(seed))
  var earlier = List<Account>()
  for end in 0..=world.end {
    later = harness.parse_world(world.cut_at(end)).outcome().accounts
    for index, account in earlier {
      for spell, liters in account.blame.charges {
        expect liters <= (later[index].blame.charges.get(spell) else 0)
      }
    }

    earlier = later
  }
}
