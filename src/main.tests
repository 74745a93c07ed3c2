// These tests run the real main on a simulated machine.
import random
import server/scenarios { CommandResult, run_command }
import ./harness
import ./samples { example_log, example_oasis, example_settlement }

// Runs the command on a machine that has the files `oasis.txt` and `log.txt`.
pub fn run_tool(
  oasis: Str,
  log: Str,
  options: Str = "",
  operands: Str = "oasis.txt log.txt",
) -> CommandResult {
  var outcome: CommandResult? = none
  scenarios.run(main, autostart: false, files: [("oasis.txt", oasis), ("log.txt", log)], () => {
    outcome = run_command("{options} {operands}")
  })

  outcome else panic("the command has run")
}

const night_oasis = """
  source spring, usual 100 L/min, travel 10 min, fill 150 L
  garden Aicha, from spring, travel 5 min
  garden Brahim, from spring, travel 20 min
  garden Fallow, from spring, travel 1 min
  """

const night_log = """
  2027-03-01
  21:50 flow 100 L/min
  21:50 open Aicha
  22:00 turn Aicha, until 23:00
  23:00 turn Brahim, until 2027-03-02 00:30
  22:30 open Brahim
  22:40 close Brahim
  23:10 close Aicha
  23:10 open Brahim
  2027-03-02
  00:00 flow 60 L/min
  00:20 no change
  06:00 turn Aicha, until 07:00
  """

test "each garden's episodes are printed beside its turns" with scenarios {
  expect run_tool(night_oasis, night_log) == CommandResult {
    stdout: """
      Replay of 2027-03-01 21:50 to 2027-03-02 00:20

      Aicha: 15 min from the source, 6,350 L in all
        Agreed turn                Watered                     Amount  Whose turn
                                   2027-03-01 22:06 to 22:15    850 L  nobody's
        2027-03-01 22:00 to 23:00  2027-03-01 22:15 to 23:15  5,500 L  own
        2027-03-02 06:00 to 07:00  no water yet

        Turn of 2027-03-01 22:00: 5,500 L arrived of 6,000 L due, 500 L short
          500 L  gate Brahim opened at 22:30 (line 6) and closed at 22:40 (line 7)
          Its water also reached Brahim (500 L).

      Brahim: 30 min from the source, 5,500 L in all
        Agreed turn                           Watered                                Amount  Whose turn
                                              2027-03-01 22:50 to 23:00               500 L  Aicha's
        2027-03-01 23:00 to 2027-03-02 00:30  2027-03-01 23:30 to 2027-03-02 00:20  5,000 L  own

        Turn of 2027-03-01 23:00: 5,000 L arrived of 8,000 L due so far, 2,200 L on its way, 800 L short
          800 L  low flow at the source, lowest as read at 2027-03-02 00:00 (line 11)

      Fallow: 11 min from the source, 0 L in all
        No turns, and no water.

      All the water
        Delivered to gardens    11,850 L
        Lost by seepage              0 L
        Lost by spilling             0 L
        Still in the channels    2,350 L
        Admitted at the source  14,200 L

      """,
  }
}

test "the largest amounts give a report, at either end of the calendar" with scenarios {
  most = "10000000000"
  date = each("0000-01-01", "9999-12-31")
  oasis = """
    source spring, usual {most} L/h, travel 0 min, fill {most} L
    garden near, from spring, travel 0 min, seep {most} L/h, width 1000000
    garden far, from spring, travel {most} min, width 1000000
    """
  log = """
    {date}
    00:00 flow {most} L/h
    00:00 turn near, until 02:00
    02:00 turn far, until 23:59
    00:00 open near
    03:00 close near
    03:00 open far
    23:00 no change
    """
  printed = run_tool(oasis, log).stdout
  expect printed.contains("02:00  no water\n") and printed.contains("23:59  no water yet\n")
  expect printed.contains(" 10,000,000,000 L  gate far opened at 03:00 (line 7), 60 min late")
  expect printed.ends_with("Admitted at the source  230,000,000,000 L\n")
}

test "a mistake in a file is reported with its place" with scenarios {
  expect run_tool(night_oasis, "2027-03-01\n06:00 open Aisha\n")
    == CommandResult { exit_code: 1, stderr: "whose-turn: log.txt:2: the layout has no 'Aisha'\n" }
  expect run_tool(night_oasis, night_log, operands: "log.txt oasis.txt") == CommandResult {
    exit_code: 1,
    stderr: "whose-turn: log.txt:1: expected source, channel or garden\n",
  }
}

test "a missing file or operand exits with 2" with scenarios {
  expect run_tool(night_oasis, night_log, operands: "oasis.txt x")
    == CommandResult { exit_code: 2, stderr: "whose-turn: \"x\": no such file or folder\n" }
  expect run_tool(night_oasis, night_log, operands: "oasis.txt").exit_code == 2
}

test "a damaged file is read or refused, without a crash" (
  in_layout: Bool,
  position: u16,
  new_byte: u8?,
) {
  var damaged = copy (if in_layout { night_oasis } else { night_log }).bytes
  at = Int(position) % damaged.size
  if new_byte is some(byte) { damaged[at] = byte } else { damaged.truncate(at) }
  file = damaged.utf8_lossy()
  (oasis, log) = if in_layout { (file[..], night_log) } else { (night_oasis, file[..]) }
  _ = harness.parse(oasis, log) catch BadLine(_) { return }
}

test "a point that may be between thousands is a mistake, in either file" with scenarios {
  (usual, written, place, thousands, decimal) = each(
    ("flow 20 L/s", "flow 1.200 L/min", "log.txt:6", "1200 L/min", "1.2000 L/min"),
    ("fill 1500 L", "fill 1.500 m3", "oasis.txt:3", "1500 m3", "1.5000 m3"),
    ("fill 3000 L", "fill 3.000 L", "oasis.txt:1", "3000 L", "3.0000 L"),
  )
  advice =
    "write '{thousands}' if the point marks thousands, or '{decimal}' if it's a decimal point"
  stderr = "whose-turn: {place}: '{written[5..]}' can be read two ways, so {advice}\n"
  (oasis, log) = (example_oasis.replace(usual, written), example_log.replace(usual, written))
  expect run_tool(oasis, log, each("", "--settle")) == CommandResult { exit_code: 1, stderr }
}

test "a point that can't be between thousands is a decimal point, in either file" with scenarios {
  oasis =
    example_oasis.replace("fill 1500 L", "fill 1.5000 m3").replace("fill 300 L", "fill 0.300 m3")
  log = example_log.replace("flow 20 L/s", "flow 1200.000 L/min")
  expect oasis.contains("1.5000") and oasis.contains("0.300") and log.contains("1200.000")
  expect run_tool(oasis, log, "--settle") == CommandResult { stdout: example_settlement }
}

test "a mistyped year at a turn's end is a mistake in the log" with scenarios {
  log = """
    2027-03-01
    06:00 flow 20 L/s
    06:00 open east
    06:00 open Aicha
    06:00 turn Aicha, until 2072-03-01 09:00
    09:20 close east
    09:20 open Driss
    15:00 no change
    """
  stderr =
    "whose-turn: log.txt:5: this turn ends over 10 years after it starts, so check both dates\n"
  expect run_tool(example_oasis, log, "--settle") == CommandResult { exit_code: 1, stderr }
}

const aicha = "عائشة"

test "an Arabic name is found, and printed, without its direction marks" with scenarios {
  oasis = example_oasis.replace("Aicha", "{aicha}\u{200e}")
  log = example_log
    .replace("turn Aicha", "turn \u{2067}{aicha}\u{2069}")
    .replace("06:00 open Aicha", "\u{200f}06:00 open {aicha} \u{200e}")
    .replace("close Aicha", "close {aicha}")
  stdout = example_settlement.replace("Aicha", aicha)
  expect run_tool(oasis, log, "--settle") == CommandResult { stdout }
}

const direction_marks =
  "\u{61c}\u{200e}\u{200f}\u{202a}\u{202b}\u{202c}\u{202d}\u{202e}\u{2066}\u{2067}\u{2068}\u{2069}"

// Puts marks in a file, from a few up to some at every place, including both ends.
fn with_marks(file: Str, seed: u64) -> Text {
  var rng = random.new(seed), chars = file.char_list()
  (marks, spacing) = (direction_marks.char_list(), 4.pow(rng.below(4)))
  for at in reverse 0..=file.char_count() {
    if rng.below(spacing) > 0 { continue }
    for _ in 0..=rng.below(2) { chars.insert(at, marks[rng.below(marks.size)]) }
  }

  Text.from_chars(chars)
}

test "direction marks never change a report, a settlement or a mistake" (seed: u64) with scenarios {
  oasis = "\u{feff}" + example_oasis.replace("Aicha", aicha).replace("\n", "\r\n")
  (last_line, exit_code) = each(("", 0), ("15:00 open Fatima", 1), ("15:00 flow 1.200 L/min", 1))
  log = "{example_log.replace("Aicha", aicha)}{last_line}"
  options = each("", "--settle")
  plain = run_tool(oasis, log, options)
  expect plain.exit_code == exit_code
  expect run_tool(with_marks(oasis, seed), with_marks(log, seed), options) == plain
}
