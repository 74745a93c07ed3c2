import server/scenarios { CommandResult }
import ./harness
import ./main { run_tool }
import ./samples { example_oasis, two_gardens }

const small_oasis = "source s, usual 100 L/min, travel 1 min\ngarden a, from s, travel 1 min"

// On this date, a Minute is the number of minutes since midnight.
fn first_day(entries: Str) -> Logbook { harness.parse(small_oasis, "1970-01-01\n{entries}").log }

test "entries take effect in order of time, whatever their order in the file" {
  log = first_day("01:00 close a\n00:30 flow 2 L/h\n00:10 open A\n00:05 flow 1 L/h")
  expect (log.start(), log.end) == (5, 60)
  expect [9, 10, 59, 60].map(at => log.gates[1].is_open(at)) == [false, true, true, false]
  expect [5, 29, 30].map(at => log.reading_at(at).flow.liters_per_hour) == [1, 1, 2]
}

test "of entries in the same minute, the last one holds" {
  log = first_day("00:00 flow 1 L/h\n00:00 flow 2 L/h\n00:00 open a\n00:00 close a")
  expect log.reading_at(0).line == 3
  expect not log.gates[1].is_open(0)
}

test "opening an open gate changes nothing" {
  log = first_day("00:00 flow 1 L/h\n00:01 close a\n00:02 open a\n00:03 open a")
  expect log.gates[1].changes == [GateChange { at: 2, line: 4 }]
}

test "a turn may pass midnight, and doesn't extend the record" {
  log = first_day("00:00 flow 1 L/h\n23:00 turn a, until 1970-01-02 01:00\n02:00 no change")
  expect log.turns == [Turn { garden: 1, start: 1380, end: 1500, line: 3 }]
  expect log.end == 120
}

test "an entry after midnight that's under the old date moves back a day" with scenarios {
  log = """
    2027-03-01
    22:00 flow 100 L/min
    22:00 turn Aicha, until 2027-03-02 01:30
    22:00 open Aicha
    23:00 open Brahim
    00:10 close Brahim   # under the old date, so it's before he opened it
    2027-03-02
    02:00 no change
    """
  stdout = """
    Settling up for 2027-03-01 22:00 to 2027-03-02 02:00

    Garden       Due   Arrived  Taken from it  It took  It gave  Given to it       Net
    Aicha   21,000 L  13,000 L        8,000 L      0 L      0 L          0 L   8,000 L
    Brahim       0 L       0 L            0 L  8,000 L      0 L          0 L  -8,000 L

    Brahim took 8,000 L of Aicha's

    Brahim owes Aicha 8,000 L, or 80 min

    """
  expect run_tool(two_gardens, log, "--settle") == CommandResult { stdout }
}

test "a log needs a date and a reading" {
  (file, reason) = each(
    ("", "the log has no flow reading"),
    ("06:00 flow 1 L/s", "expected a date such as 2027-03-01, on a line of its own"),
  )
  expect harness.parse(small_oasis, file) fails BadLine { number: 1, reason }
}

test "a bad entry is refused with its line" {
  (line, reason) = each(
    ("1970-02-30", "expected a time such as 06:30, or just a date such as 2027-03-01"),
    ("06:00 dig a", "expected flow, full, open, close, turn, give or 'no change' after the time"),
    ("06:00 open b", "the layout has no 'b'"),
    ("05:00 full b", "the layout has no 'b'"),
    ("06:00 close s", "the source has no gate, so record its flow instead"),
    ("09:00 turn a", "expected a turn such as '06:00 turn Aicha, until 09:00'"),
    ("09:00 turn s, until 10:00", "'s' isn't a garden"),
    ("09:00 turn a, until noon", "expected an end such as 09:00 or 2027-03-02 01:30"),
    (
      "09:00 turn a, until 09:00",
      "a turn must end after it starts, so give the end a date if it's on a later day",
    ),
    ("07:00 give a", "expected a gift such as '06:00 give Aicha, until 09:00'"),
    ("07:00 give s, until 08:00", "'s' isn't a garden"),
    (
      "07:00 give a, until 07:00",
      "a gift must end after it starts, so give the end a date if it's on a later day",
    ),
    ("08:59 turn a, until 10:00", "this turn overlaps the one on line 3"),
    ("04:59 turn a, until 06:00", "this turn starts before the first flow reading"),
  )
  expect first_day("05:00 flow 1 L/s\n06:00 turn a, until 09:00\n{line}") fails BadLine {
    number: 4,
    reason,
  }
}

test "a mistyped year is refused, and not replayed for millennia" {
  expect first_day("05:00 flow 1 L/s\n9070-01-02\n05:00 no change") fails BadLine {
    number: 4,
    reason: "this is over 10 years after the entry on line 2, so check both dates",
  }
}

test "whichever date has the wrong year, the log is refused or lasts a few years" (year: u16) {
  days = ["05:00 flow 1 L/s", "05:00 open a", "05:00 flow 2 L/s", "05:00 no change"]
  wrong = each(0..days.size)
  var file = ""
  for day, entry in days {
    file += "{(if day == wrong { Int(year) % 10_000 } else { 2027 }).zero_pad(4)}-03-0{day + 1}\n{entry}\n"
  }

  log = (harness.parse(small_oasis, file).log) catch BadLine(_) {
    expect not (2018 <= year % 10_000 <= 2036)
    return
  }

  expect log.end - log.start() < 11 * 365 * 24 * 60
}

test "entries may be ten years apart, and no more" {
  expect first_day("05:00 flow 1 L/s\n1980-01-02\n05:00 no change").end == 3653 * 1440 + 300
  expect first_day("05:00 flow 1 L/s\n1980-01-02\n05:01 no change") fails BadLine { number: 4, .. }
}

const too_long = "this turn ends over 10 years after it starts, so check both dates"

test "a turn may last ten years, and no more" {
  top = "05:00 flow 1 L/s\n05:00 turn a, until 1980-01-02"
  expect first_day("{top} 05:00").turns[0].end == 3653 * 1440 + 300
  expect first_day("{top} 05:01") fails BadLine { number: 3, reason: too_long }
}

test "a turn of ten years is reported as far as the log goes" with scenarios {
  log = """
    2027-03-01
    06:00 flow 100 L/min
    06:00 turn Aicha, until 2037-03-01 06:00
    06:00 open Aicha
    07:00 no change
    """
  stdout = """
    Replay of 2027-03-01 06:00 to 07:00

    Aicha: 15 min from the source, 4,500 L in all
      Agreed turn                           Watered                     Amount  Whose turn
      2027-03-01 06:00 to 2037-03-01 06:00  2027-03-01 06:15 to 07:00  4,500 L  own

      Turn of 2027-03-01 06:00: 4,500 L arrived of 6,000 L due so far, 1,500 L on its way, no shortfall

    Brahim: 15 min from the source, 0 L in all
      No turns, and no water.

    All the water
      Delivered to gardens    4,500 L
      Lost by seepage             0 L
      Lost by spilling            0 L
      Still in the channels   1,500 L
      Admitted at the source  6,000 L

    """
  expect run_tool(two_gardens, log) == CommandResult { stdout }
}

test "a mistyped year at a turn's end is a mistake in the log" with scenarios {
  log = """
    2027-03-01
    06:00 flow 20 L/s
    06:00 open east
    06:00 open Aicha
    06:00 turn Aicha, until 2072-03-01 09:00
    09:20 close east
    09:20 open Driss
    15:00 no change
    """
  stderr =
    "whose-turn: log.txt:5: this turn ends over 10 years after it starts, so check both dates\n"
  expect run_tool(example_oasis, log, "--settle") == CommandResult { exit_code: 1, stderr }
}

type YearsOff = Int where 11 <= it <= 1970

test "a turn with a wrong year at either end is named, whatever it overlaps" (off: YearsOff) {
  (start, end) = each((1970, 1970 + off), (1970 - off, 1970))
  turn = "{start.zero_pad(4)}-01-01\n06:00 turn a, until {end}-01-01 09:00"
  other = each("", "09:00 turn a, until 10:00", "05:00 turn a, until 07:00")
  expect first_day("05:00 flow 1 L/s\n{other}\n{turn}") fails BadLine {
    number: 5,
    reason: too_long,
  }
}

test "any stretch may be named full, on a line before or after the first reading" {
  log = first_day("04:00 open a\n05:00 full A\n05:00 flow 1 L/s\n05:00 FULL s")
  expect log.full == [1, 0]
  expect (log.start(), log.end) == (300, 300)
}

test "a full at any other time is refused on its own line, even with a mistyped year" {
  (date, at) = each(
    ("1970-01-01", "04:59"),
    ("1970-01-01", "05:01"),
    ("1970-01-01", "06:00"),
    ("1970-01-02", "05:00"),
    ("1907-01-01", "05:00"),
  )
  expect first_day("05:00 flow 1 L/s\n06:00 flow 2 L/s\n{date}\n{at} full a") fails BadLine {
    number: 5,
    reason: "'full' must be in the same minute as the first flow reading, 1970-01-01 05:00",
  }

  expect first_day("05:00 flow 1 L/s\n9170-01-01\n05:00 full a") fails BadLine { number: 4, .. }
}

test "a gap is named before turns that overlap, or a full at the wrong time" with scenarios {
  log = """
    2027-03-01
    06:00 flow 100 L/min
    06:00 turn Aicha, until 08:00
    07:00 turn Brahim, until 09:00
    07:00 full Aicha
    2072-03-01
    10:00 no change
    """
  stderr =
    "whose-turn: log.txt:7: this is over 10 years after the entry on line 5, so check both dates\n"
  expect run_tool(two_gardens, log) == CommandResult { exit_code: 1, stderr }
}

// A mistake of each kind, in the order that they're named, and with the start of its message.
const mistakes: List<(Text, Text)> = [
  ("23:00 turn a, until 1990-01-01 00:00", "this turn ends over 10 years"),
  ("1990-01-01\n00:00 no change\n1970-01-01", "this is over 10 years"),
  ("07:00 turn a, until 09:00", "this turn overlaps"),
  ("04:00 turn a, until 05:00", "this turn starts before"),
  ("03:00 full a", "'full' must be"),
  ("02:00 give a, until 03:00", "a gift must lie"),
]

test "of mistakes of two kinds, the same one is named wherever it is in the file" {
  for index, (first, message) in mistakes {
    for (other, _) in mistakes[index + 1..] {
      for entries in ["{first}\n{other}", "{other}\n{first}"] {
        _ = first_day("05:00 flow 1 L/s\n06:00 turn a, until 08:00\n{entries}") catch mistake {
          expect mistake.reason.starts_with(message)
          continue
        }

        panic("the log is refused")
      }
    }
  }
}

test "a missing reading is named after turns that overlap, and before a full or a gift" {
  entries = "03:00 full a\n02:00 give a, until 03:00\n06:00 turn a, until 08:00"
  expect first_day(entries) fails BadLine { number: 1, reason: "the log has no flow reading" }
  expect first_day("{entries}\n07:00 turn a, until 09:00") fails BadLine { number: 5, .. }
}
