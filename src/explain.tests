import server/scenarios { CommandResult }
import ./harness
import ./main { run_tool }
import ./samples { two_gardens }

fn explained(entries: Str, ditch: Str = "") -> List<Text> {
  day = samples.aicha_turn(entries, ditch)
  text(day.oasis, day.log, day.first_account()).lines().map(line => "{line.trim()}")
}

test "each way that a gate can be wrong is told with its change" {
  (entries, reason) = each(
    ("", "6,000 L  gate Aicha wasn't opened"),
    ("02:10 open Aicha", "6,000 L  gate Aicha wasn't opened"),
    ("01:25 open Aicha", "1,500 L  gate Aicha opened at 01:25 (line 5), 15 min late"),
    (
      "01:00 open Aicha\n02:00 close Aicha",
      "1,000 L  gate Aicha closed at 02:00 (line 6), 10 min early",
    ),
    (
      "00:00 open Aicha\n00:30 close Aicha",
      "6,000 L  gate Aicha closed at 00:30 (line 6) and left closed",
    ),
    (
      "01:00 open Aicha\n01:30 close Aicha\n01:35 open Aicha",
      "500 L  gate Aicha closed at 01:30 (line 6) and reopened at 01:35 (line 7)",
    ),
    (
      "01:00 open Aicha\n00:30 open Brahim",
      "3,000 L  gate Brahim opened at 00:30 (line 6) and left open",
    ),
    (
      "01:00 open Aicha\n01:30 open Brahim\n01:40 close Brahim",
      "500 L  gate Brahim opened at 01:30 (line 6) and closed at 01:40 (line 7)",
    ),
  )
  expect explained(entries)[1] == reason
}

test "a gate is left open if it's only closed after the turn's water has gone by" with scenarios {
  log = """
    2027-03-01
    06:00 flow 100 L/min
    06:00 turn Aicha, until 07:00
    07:00 turn Brahim, until 08:00
    06:00 open Aicha
    06:30 flow 60 L/min
    06:50 open Brahim
    07:00 flow 120 L/min
    07:40 close Aicha
    08:30 close Brahim
    """
  stdout = """
    Replay of 2027-03-01 06:00 to 08:30

    Aicha: 15 min from the source, 6,000 L in all
      Agreed turn                Watered                     Amount  Whose turn
      2027-03-01 06:00 to 07:00  2027-03-01 06:15 to 07:15  4,200 L  own
                                 2027-03-01 07:15 to 07:45  1,800 L  Brahim's

      Turn of 2027-03-01 06:00: 4,200 L arrived of 6,000 L due, 1,800 L short
        1,200 L  low flow at the source, lowest as read at 06:30 (line 6)
          600 L  gate Brahim opened at 06:50 (line 7) and left open
        Its water also reached Brahim (600 L).

    Brahim: 15 min from the source, 7,800 L in all
      Agreed turn                Watered                     Amount  Whose turn
                                 2027-03-01 06:55 to 07:15    600 L  Aicha's
      2027-03-01 07:00 to 08:00  2027-03-01 07:15 to 08:15  5,400 L  own
                                 2027-03-01 08:15 to 08:30  1,800 L  nobody's

      Turn of 2027-03-01 07:00: 5,400 L arrived of 6,000 L due, 600 L short
         1,800 L  gate Aicha opened at 06:00 (line 5) and closed at 07:40 (line 9)
        -1,200 L  made up by high flow at the source
        Its water also reached Aicha (1,800 L).

    All the water
      Delivered to gardens    13,800 L
      Lost by seepage              0 L
      Lost by spilling             0 L
      Still in the channels    1,800 L
      Admitted at the source  15,600 L

    """
  expect run_tool(two_gardens, log) == CommandResult { stdout }
}

test "an entry that's undone in the same minute isn't cited" {
  expect explained("01:25 open Aicha\n01:25 close Aicha")[1] == "6,000 L  gate Aicha wasn't opened"
  expect explained("01:00 open Aicha\n01:00 open Brahim\n01:30 close Brahim\n01:30 open Brahim")[1]
    == "3,000 L  gate Brahim opened at 01:00 (line 6) and left open"
}

test "a full turn needs no reasons" {
  expect explained("01:00 open Aicha")
    == ["Turn of 2027-03-01 01:00: 6,000 L arrived of 6,000 L due, no shortfall"]
}

test "high flow is set against the other reasons" {
  expect explained("01:00 open Aicha\n01:00 flow 105 L/min", ", fill 50 L, seep 10 L/min") == [
    "Turn of 2027-03-01 01:00: 5,650 L arrived of 6,000 L due, 350 L short",
    "600 L  seepage on the way",
    "50 L  filling dry channels",
    "-300 L  made up by high flow at the source",
  ]
}

test "water that's turned aside near the log's end names no gate" {
  oasis = """
    source spring, usual 100 L/min, travel 0 min
    channel east, from spring, travel 60 min
    garden Aicha, from east, travel 5 min, seep 20 L/min
    """
  date = each("2027-03-01", "9999-12-31")
  entries = "23:00 flow 100 L/min\n23:00 turn Aicha, until 23:10\n23:10 no change"
  day = harness.parse(oasis, "{date}\n{entries}")
  rows = reasons(day.oasis, day.log, day.first_account()).map(row => (row.liters, row.words))
  doubt: Text = "turned aside near the log's end, but might not have arrived"
  expect rows == [(1000, doubt)]
}

test "a neighbor isn't named when low flow would have left the garden dry anyway" {
  expect explained("01:00 open Aicha\n01:00 open Brahim\n01:00 flow 10 L/min", ", seep 10 L/min")
    == [
      "Turn of 2027-03-01 01:00: 0 L arrived of 6,000 L due, 6,000 L short",
      "5,400 L  low flow at the source, lowest as read at 01:00 (line 7)",
      "600 L  seepage on the way",
    ]
}
