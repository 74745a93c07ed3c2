import ./harness
import ./samples

fn explained(entries: Str, ditch: Str = "") -> List<Text> {
  day = samples.aicha_turn(entries, ditch)
  text(day.oasis, day.log, day.first_account()).lines().map(line => "{line.trim()}")
}

test "each way that a gate can be wrong is told with its change" {
  (entries, reason) = each(
    ("", "6,000 L  gate Aicha wasn't opened"),
    ("02:10 open Aicha", "6,000 L  gate Aicha wasn't opened"),
    ("01:25 open Aicha", "1,500 L  gate Aicha opened at 01:25 (line 5), 15 min late"),
    (
      "01:00 open Aicha\n02:00 close Aicha",
      "1,000 L  gate Aicha closed at 02:00 (line 6), 10 min early",
    ),
    (
      "00:00 open Aicha\n00:30 close Aicha",
      "6,000 L  gate Aicha closed at 00:30 (line 6) and left closed",
    ),
    (
      "01:00 open Aicha\n01:30 close Aicha\n01:35 open Aicha",
      "500 L  gate Aicha closed at 01:30 (line 6) and reopened at 01:35 (line 7)",
    ),
    (
      "01:00 open Aicha\n00:30 open Brahim",
      "3,000 L  gate Brahim opened at 00:30 (line 6) and left open",
    ),
    (
      "01:00 open Aicha\n01:30 open Brahim\n01:40 close Brahim",
      "500 L  gate Brahim opened at 01:30 (line 6) and closed at 01:40 (line 7)",
    ),
  )
  expect explained(entries)[1] == reason
}

test "an entry that's undone in the same minute isn't cited" {
  expect explained("01:25 open Aicha\n01:25 close Aicha")[1] == "6,000 L  gate Aicha wasn't opened"
  expect explained("01:00 open Aicha\n01:00 open Brahim\n01:30 close Brahim\n01:30 open Brahim")[1]
    == "3,000 L  gate Brahim opened at 01:00 (line 6) and left open"
}

test "a full turn needs no reasons" {
  expect explained("01:00 open Aicha")
    == ["Turn of 2027-03-01 01:00: 6,000 L arrived of 6,000 L due, no shortfall"]
}

test "high flow is set against the other reasons" {
  expect explained("01:00 open Aicha\n01:00 flow 105 L/min", ", fill 50 L, seep 10 L/min") == [
    "Turn of 2027-03-01 01:00: 5,650 L arrived of 6,000 L due, 350 L short",
    "600 L  seepage on the way",
    "50 L  filling dry channels",
    "-300 L  made up by high flow at the source",
  ]
}

test "water that's turned aside near the log's end names no gate" {
  oasis = """
    source spring, usual 100 L/min, travel 0 min
    channel east, from spring, travel 60 min
    garden Aicha, from east, travel 5 min, seep 20 L/min
    """
  date = each("2027-03-01", "9999-12-31")
  entries = "23:00 flow 100 L/min\n23:00 turn Aicha, until 23:10\n23:10 no change"
  day = harness.parse(oasis, "{date}\n{entries}")
  rows = reasons(day.oasis, day.log, day.first_account()).map(row => (row.liters, row.words))
  doubt: Text = "turned aside near the log's end, but might not have arrived"
  expect rows == [(1000, doubt)]
}

test "a neighbor isn't named when low flow would have left the garden dry anyway" {
  expect explained("01:00 open Aicha\n01:00 open Brahim\n01:00 flow 10 L/min", ", seep 10 L/min")
    == [
      "Turn of 2027-03-01 01:00: 0 L arrived of 6,000 L due, 6,000 L short",
      "5,400 L  low flow at the source, lowest as read at 01:00 (line 7)",
      "600 L  seepage on the way",
    ]
}
