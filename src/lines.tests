import random
import server/scenarios { CommandResult }
import ./main { run_tool }
import ./samples { example_log, example_oasis, example_settlement }

test "a name matches in any case, but not with a curly apostrophe" with scenarios {
  oasis = """
    source seguia, usual 100 L/min, travel 10 min
    garden M'barek, from seguia, travel 5 min
    """
  log = """
    2027-03-01
    06:00 flow 100 L/min
    06:00 turn m'barek, until 07:00
    06:00 open M’barek
    08:00 no change
    """
  stderr = "whose-turn: log.txt:4: the layout has no 'M’barek'\n"
  expect run_tool(oasis, log) == CommandResult { exit_code: 1, stderr }
}

test "a name with a no-break space is another name" with scenarios {
  oasis = example_oasis.replace("Aicha", "Lalla Aicha")
  log = example_log.replace("Aicha", "Lalla\u{a0}Aicha")
  stderr = "whose-turn: log.txt:2: the layout has no 'Lalla\u{a0}Aicha'\n"
  expect run_tool(oasis, log) == CommandResult { exit_code: 1, stderr }
}

const aicha = "عائشة"

test "an Arabic name is found, and printed, without its direction marks" with scenarios {
  oasis = example_oasis.replace("Aicha", "{aicha}\u{200e}")
  log = example_log
    .replace("turn Aicha", "turn \u{2067}{aicha}\u{2069}")
    .replace("06:00 open Aicha", "\u{200f}06:00 open {aicha} \u{200e}")
    .replace("close Aicha", "close {aicha}")
  stdout = example_settlement.replace("Aicha", aicha)
  expect run_tool(oasis, log, "--settle") == CommandResult { stdout }
}

const direction_marks =
  "\u{61c}\u{200e}\u{200f}\u{202a}\u{202b}\u{202c}\u{202d}\u{202e}\u{2066}\u{2067}\u{2068}\u{2069}"

// Puts marks in a file, from a few up to some at every place, including both ends.
fn with_marks(file: Str, seed: u64) -> Text {
  var rng = random.new(seed), chars = file.char_list()
  (marks, spacing) = (direction_marks.char_list(), 4.pow(rng.below(4)))
  for at in reverse 0..=file.char_count() {
    if rng.below(spacing) > 0 { continue }
    for _ in 0..=rng.below(2) { chars.insert(at, marks[rng.below(marks.size)]) }
  }

  Text.from_chars(chars)
}

test "direction marks never change a report, a settlement or a mistake" (seed: u64) with scenarios {
  oasis = "\u{feff}" + example_oasis.replace("Aicha", aicha).replace("\n", "\r\n")
  (last_line, exit_code) = each(("", 0), ("15:00 open Fatima", 1), ("15:00 flow 1.200 L/min", 1))
  log = "{example_log.replace("Aicha", aicha)}{last_line}"
  options = each("", "--settle")
  plain = run_tool(oasis, log, options)
  expect plain.exit_code == exit_code
  expect run_tool(with_marks(oasis, seed), with_marks(log, seed), options) == plain
}
