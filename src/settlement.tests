// These tests run the command with --settle.
import server/scenarios { CommandResult }
import ./main { run_tool }
import ./samples { example_oasis, three_gardens }

test "takers share a gate's row, and then the shortfall" with scenarios {
  oasis = """
    source seguia, usual 100 L/min, travel 0 min
    garden Aicha, from seguia, travel 0 min, seep 9 L/min
    garden Brahim, from seguia, travel 0 min
    garden Driss, from seguia, travel 0 min, width 2
    """
  log = """
    2027-03-01
    06:00 flow 90 L/min
    06:00 turn Aicha, until 06:10
    06:00 open Brahim
    06:00 open Driss
    06:10 turn Brahim, until 06:20
    06:10 flow 200 L/min
    06:10 open Aicha
    06:30 no change
    """
  stdout = """
    Settling up for 2027-03-01 06:00 to 06:30

    Garden      Due  Arrived  Taken from it  It took  It gave  Given to it     Net
    Aicha   1,000 L      0 L          810 L    145 L      0 L          0 L   665 L
    Brahim  1,000 L    500 L          499 L    270 L      0 L          0 L   229 L
    Driss       0 L      0 L            0 L    894 L      0 L          0 L  -894 L

    Driss took 540 L of Aicha's
    Driss took 354 L of Brahim's
    Brahim took 270 L of Aicha's
    Aicha took 145 L of Brahim's

    Driss owes Aicha 665 L, or 6 min
    Driss owes Brahim 229 L, or 2 min

    """
  expect run_tool(oasis, log, "--settle") == CommandResult { stdout }
}

test "nobody owes for low flow, or for a gate that only spilled" with scenarios {
  oasis = """
    source seguia, usual 100 L/min, travel 0 min
    garden Aicha, from seguia, travel 5 min, seep 20 L/min
    garden Brahim, from seguia, travel 0 min
    """
  log = """
    2027-03-01
    06:00 flow 16 L/min
    06:00 turn Aicha, until 08:00
    06:00 open Aicha
    06:00 open Brahim
    07:00 close Brahim
    07:00 flow 100 L/min
    07:30 close Aicha
    09:00 no change
    """
  stdout = """
    Settling up for 2027-03-01 06:00 to 09:00

    Garden       Due  Arrived  Taken from it  It took  It gave  Given to it  Net
    Aicha   12,000 L  2,400 L            0 L      0 L      0 L          0 L  0 L
    Brahim       0 L      0 L            0 L      0 L      0 L          0 L  0 L

    Nobody owes anything.

    """
  expect run_tool(oasis, log, "--settle") == CommandResult { stdout }
}

test "debts that go round in a ring cancel, and a gift repays" with scenarios {
  log = """
    2027-03-01
    06:00 flow 100 L/min
    06:00 turn Aicha, until 07:00
    07:00 turn Brahim, until 08:00
    08:00 turn Driss, until 09:07
    09:00 give Aicha, until 09:07
    06:00 open Aicha
    06:20 open Driss
    06:35 close Driss
    07:00 close Aicha
    07:00 open Brahim
    08:00 close Brahim
    08:00 open Driss
    09:00 close Driss
    09:00 open Aicha
    09:30 no change
    """
  stdout = """
    Settling up for 2027-03-01 06:00 to 09:30

    Garden      Due  Arrived  Taken from it  It took  It gave  Given to it    Net
    Aicha   6,700 L  4,950 L        1,750 L  1,000 L      0 L        700 L   50 L
    Brahim  6,000 L  5,000 L        1,000 L  1,000 L      0 L          0 L    0 L
    Driss   6,000 L  5,000 L        1,000 L  1,750 L    700 L          0 L  -50 L

    Aicha took 1,000 L of Driss's
    Brahim took 1,000 L of Aicha's
    Driss took 1,000 L of Brahim's
    Driss took 750 L of Aicha's

    Driss owes Aicha 50 L

    """
  expect run_tool(three_gardens, log, "--settle") == CommandResult { stdout }
}

test "a gift is worth what was admitted before the log ended" with scenarios {
  oasis = """
    source seguia, usual 100 L/min, travel 10 min
    garden Aicha, from seguia, travel 0 min
    garden Brahim, from seguia, travel 0 min
    garden Driss, from seguia, travel 0 min
    garden Fatima, from seguia, travel 0 min
    """
  log = """
    2027-03-01
    06:00 flow 50 L/min
    06:00 turn Driss, until 07:00
    07:00 turn Fatima, until 08:00
    08:00 turn Aicha, until 09:00
    06:00 give Brahim, until 07:00
    07:30 give Aicha, until 08:00
    08:30 give Driss, until 09:00
    06:10 open Brahim
    07:10 close Brahim
    07:10 open Fatima
    07:30 flow 150 L/min
    07:40 close Fatima
    07:40 open Aicha
    07:50 no change
    """
  stdout = """
    Settling up for 2027-03-01 06:00 to 07:50

    Garden      Due  Arrived  Taken from it  It took  It gave  Given to it       Net
    Aicha   2,000 L  1,500 L            0 L      0 L      0 L      3,000 L  -3,000 L
    Brahim  6,000 L  3,000 L            0 L      0 L      0 L      3,000 L  -3,000 L
    Driss       0 L      0 L            0 L      0 L  3,000 L          0 L   3,000 L
    Fatima  3,000 L  1,500 L            0 L      0 L  3,000 L          0 L   3,000 L

    Aicha owes Driss 3,000 L, or 30 min
    Brahim owes Fatima 3,000 L, or 30 min

    """
  expect run_tool(oasis, log, "--settle") == CommandResult { stdout }
}

test "each log is settled alone" with scenarios {
  night = "03:00 flow 20 L/s\n03:00 turn Aicha, until 06:00\n03:00 open east\n03:00 open Aicha"
  morning =
    "06:00 flow 20 L/s\n06:00 open east\n06:00 close Aicha\n06:00 open Brahim\n12:00 no change"
  gift = "06:00 flow 20 L/s\n09:00 turn Brahim, until 11:00\n09:00 give Aicha, until 09:46"
  (entries, ending) = each(
    ("{night}\n{morning}", "Brahim owes Aicha 40,445 L, or 33 min"),
    ("{night}\n06:00 no change", "Nobody owes anything."),
    ("{morning}\n06:00 full Aicha", "Nobody owes anything."),
    ("{gift}\n12:00 no change", "Aicha owes Brahim 55,200 L, or 46 min"),
  )
  expect run_tool(example_oasis, "2027-03-08\n{entries}", "--settle").stdout.lines().last()
    == ending
}

test "a turn that repays an earlier log's debt makes no new one" with scenarios {
  log = """
    2027-03-08
    06:00 flow 20 L/s
    06:00 turn Aicha, until 09:00
    09:00 turn Aicha, until 09:46   # Brahim repays last week
    09:46 turn Brahim, until 11:00
    06:00 open east
    06:00 open Aicha
    10:21 close Aicha
    10:21 open Brahim
    12:00 no change
    """
  stdout = """
    Settling up for 2027-03-08 06:00 to 12:00

    Garden        Due    Arrived  Taken from it  It took  It gave  Given to it  Net
    Aicha   271,200 L  259,194 L            0 L      0 L      0 L          0 L  0 L
    Brahim   88,800 L   85,958 L            0 L      0 L      0 L          0 L  0 L
    Driss         0 L        0 L            0 L      0 L      0 L          0 L  0 L

    Nobody owes anything.

    """
  expect run_tool(example_oasis, log, "--settle") == CommandResult { stdout }
}

test "a mistake in the log stops a settlement too" with scenarios {
  log = """
    2027-03-01
    06:00 flow 100 L/min
    06:00 turn Brahim, until 08:00
    08:00 turn Driss, until 09:00
    07:30 give Aicha, until 08:01
    10:00 no change
    """
  stderr = "whose-turn: log.txt:5: a gift must lie wholly within one turn\n"
  expect run_tool(three_gardens, log, "--settle") == CommandResult { exit_code: 1, stderr }
}
