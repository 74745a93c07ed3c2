// The layouts and logs that several files of tests share.
import ./harness { Parsed }

// The files of README.md's example.
pub const example_oasis: Str = embed "../example/oasis.txt"
pub const example_log: Str = embed "../example/log.txt"
pub const example_settlement: Str = embed "../example/settlement.txt"

pub const two_gardens = """
  source seguia, usual 100 L/min, travel 10 min
  garden Aicha, from seguia, travel 5 min
  garden Brahim, from seguia, travel 5 min
  """

pub const three_gardens = """
  source seguia, usual 100 L/min, travel 10 min
  garden Aicha, from seguia, travel 0 min
  garden Brahim, from seguia, travel 0 min
  garden Driss, from seguia, travel 0 min
  """

// Aicha's turn is from 01:00 to 02:00, so its water is at her gate and Brahim's from 01:10 to
// 02:10. The entries begin on line 5, and `ditch` has more clauses for her line of the layout.
pub fn aicha_turn(entries: Str, ditch: Str = "", flow: Int = 100, end: Str = "03:00") -> Parsed {
  oasis = """
    source spring, usual 100 L/min, travel 10 min
    garden Aicha, from spring, travel 5 min{ditch}
    garden Brahim, from spring, travel 5 min
    """
  log = """
    2027-03-01
    01:00 flow {flow} L/min
    01:00 turn Aicha, until 02:00
    {end} no change
    {entries}
    """
  harness.parse(oasis, log)
}
