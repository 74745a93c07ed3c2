// Runs the real main on a simulated machine. These tests are of the command as a whole, and those
// of each rule are in that rule's own file.
import server/scenarios { CommandResult, run_command }
import ./harness

// Runs the command on a machine that has the files `oasis.txt` and `log.txt`.
pub fn run_tool(
  oasis: Str,
  log: Str,
  options: Str = "",
  operands: Str = "oasis.txt log.txt",
) -> CommandResult {
  var outcome: CommandResult? = none
  scenarios.run(main, autostart: false, files: [("oasis.txt", oasis), ("log.txt", log)], () => {
    outcome = run_command("{options} {operands}")
  })

  outcome else panic("the command has run")
}

const night_oasis = """
  source spring, usual 100 L/min, travel 10 min, fill 150 L
  garden Aicha, from spring, travel 5 min
  garden Brahim, from spring, travel 20 min
  garden Fallow, from spring, travel 1 min
  """

const night_log = """
  2027-03-01
  21:50 flow 100 L/min
  21:50 open Aicha
  22:00 turn Aicha, until 23:00
  23:00 turn Brahim, until 2027-03-02 00:30
  22:30 open Brahim
  22:40 close Brahim
  23:10 close Aicha
  23:10 open Brahim
  2027-03-02
  00:00 flow 60 L/min
  00:20 no change
  06:00 turn Aicha, until 07:00
  """

test "each garden's episodes are printed beside its turns" with scenarios {
  expect run_tool(night_oasis, night_log) == CommandResult {
    stdout: """
      Replay of 2027-03-01 21:50 to 2027-03-02 00:20

      Aicha: 15 min from the source, 6,350 L in all
        Agreed turn                Watered                     Amount  Whose turn
                                   2027-03-01 22:06 to 22:15    850 L  nobody's
        2027-03-01 22:00 to 23:00  2027-03-01 22:15 to 23:15  5,500 L  own
        2027-03-02 06:00 to 07:00  no water yet

        Turn of 2027-03-01 22:00: 5,500 L arrived of 6,000 L due, 500 L short
          500 L  gate Brahim opened at 22:30 (line 6) and closed at 22:40 (line 7)
          Its water also reached Brahim (500 L).

      Brahim: 30 min from the source, 5,500 L in all
        Agreed turn                           Watered                                Amount  Whose turn
                                              2027-03-01 22:50 to 23:00               500 L  Aicha's
        2027-03-01 23:00 to 2027-03-02 00:30  2027-03-01 23:30 to 2027-03-02 00:20  5,000 L  own

        Turn of 2027-03-01 23:00: 5,000 L arrived of 8,000 L due so far, 2,200 L on its way, 800 L short
          800 L  low flow at the source, lowest as read at 2027-03-02 00:00 (line 11)

      Fallow: 11 min from the source, 0 L in all
        No turns, and no water.

      All the water
        Delivered to gardens    11,850 L
        Lost by seepage              0 L
        Lost by spilling             0 L
        Still in the channels    2,350 L
        Admitted at the source  14,200 L

      """,
  }
}

test "the largest amounts give a report, at either end of the calendar" with scenarios {
  most = "10000000000"
  date = each("0000-01-01", "9999-12-31")
  oasis = """
    source spring, usual {most} L/h, travel 0 min, fill {most} L
    garden near, from spring, travel 0 min, seep {most} L/h, width 1000000
    garden far, from spring, travel {most} min, width 1000000
    """
  log = """
    {date}
    00:00 flow {most} L/h
    00:00 turn near, until 02:00
    02:00 turn far, until 23:59
    00:00 open near
    03:00 close near
    03:00 open far
    23:00 no change
    """
  printed = run_tool(oasis, log).stdout
  expect printed.contains("02:00  no water\n") and printed.contains("23:59  no water yet\n")
  expect printed.contains(" 10,000,000,000 L  gate far opened at 03:00 (line 7), 60 min late")
  expect printed.ends_with("Admitted at the source  230,000,000,000 L\n")
}

test "a mistake in a file is reported with its place" with scenarios {
  expect run_tool(night_oasis, "2027-03-01\n06:00 open Aisha\n")
    == CommandResult { exit_code: 1, stderr: "whose-turn: log.txt:2: the layout has no 'Aisha'\n" }
  expect run_tool(night_oasis, night_log, operands: "log.txt oasis.txt") == CommandResult {
    exit_code: 1,
    stderr: "whose-turn: log.txt:1: expected source, channel or garden\n",
  }
}

test "a missing file or operand exits with 2" with scenarios {
  expect run_tool(night_oasis, night_log, operands: "oasis.txt x")
    == CommandResult { exit_code: 2, stderr: "whose-turn: \"x\": no such file or folder\n" }
  expect run_tool(night_oasis, night_log, operands: "oasis.txt").exit_code == 2
}

test "a damaged file is read or refused, without a crash" (
  in_layout: Bool,
  position: u16,
  new_byte: u8?,
) {
  var damaged = copy (if in_layout { night_oasis } else { night_log }).bytes
  at = Int(position) % damaged.size
  if new_byte is some(byte) { damaged[at] = byte } else { damaged.truncate(at) }
  file = damaged.utf8_lossy()
  (oasis, log) = if in_layout { (file[..], night_log) } else { (night_oasis, file[..]) }
  _ = harness.parse(oasis, log) catch BadLine(_) { return }
}
