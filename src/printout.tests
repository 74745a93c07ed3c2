// Reads the report on one of the model's worlds back from its text, as a grower would.
import ./harness
import ./model { Slot, World }

pub data Row { liters: Int, reason: Text }

pub data TurnSection {
  slot: Slot,
  arrived: Int,
  due: Int,
  traveling: Int,
  short: Int,
  rows: List<Row> = [],
  elsewhere: List<(Int, Int)> = [],  // each other garden, and its liters
}

pub data Watering { start: Int, end: Int, liters: Int, whose: Text }
pub data GardenSection { id: Int, total: Int, episodes: List<Watering> }

pub data Printout {
  gardens: List<GardenSection> = [],
  turns: List<TurnSection> = [],
  balance: Map<Text, Int> = Map(),
}

pub fn of(world: World) -> Printout {
  text = harness.parse_world(world).report_text()
  var found = Printout {}
  for section in text.split_text("\n\n").list()[1..] {
    lines = section.lines().map(line => line.trim())
    if lines[0] == "All the water" {
      for line in lines[1..] {
        found.balance[line.cut_text("  ").0] = number_before(line, " L")
      }
    } else if lines[0].starts_with("Turn of") {
      garden = found.gardens.last() else panic("a turn is printed under a garden")
      found.turns.push(read_turn(world, garden.id, lines))
    } else {
      found.gardens.push(read_garden(lines))
    }
  }

  found
}

// The liters in the rows whose reason begins this way.
pub fn TurnSection.put_down_to(self, reason: Str) -> Int {
  @rows.filter(row => row.reason.starts_with(reason)).sum(row => row.liters)
}

pub fn TurnSection.charges(self) -> Map<Text, Int> {
  Map.of(@rows.filter(row => row.gate() is not none), row => (row.reason, row.liters))
}

// Words such as "opened at 01:25 (line 5)".
pub data Citation { verb: Text, at: Int, line: Int }

pub fn Row.citations(self) -> List<Citation> {
  words = @reason.words().list()
  var found = List<Citation>()
  for index, word in words {
    if word != "(line" { continue }
    at = minute(words[index - 1])
    found.push(Citation { verb: words[index - 3], at, line: number(words[index + 1]) })
  }

  found
}

pub fn Row.gate(self) -> Int? { ditch_id((try @reason.strip_prefix("gate ")).cut(' ').0) }

fn read_garden(lines: [Str]) -> GardenSection {
  GardenSection {
    id: ditch_id(lines[0].cut(':').0),
    total: number_before(lines[0], " L in all"),
    episodes: lines[1..].filter(line => line.contains(" L")).map(read_watering),
  }
}

fn read_watering(line: Str) -> Watering {
  words = line.words().list()
  [start, "to", end, liters, "L", whose] = words.last_items(6) else panic("the row has an episode")
  Watering { start: minute(start), end: minute(end), liters: number(liters), whose }
}

fn read_turn(world: World, garden: Int, lines: [Str]) -> TurnSection {
  summary = lines[0]
  slot = world.slots.first_where(
    slot => slot.garden == garden and summary.contains(" {model.hours(slot.start)}:")
  ) else panic("the turn is one of this garden's")

  var turn = TurnSection {
    slot,
    arrived: number_before(summary, " L arrived"),
    due: number_before(summary, " L due"),
    traveling: if summary.contains("its way") {
      number_before(summary, " L on its way")
    } else {
      0
    },
    short: if summary.ends_with("no shortfall") { 0 } else { number_before(summary, " L short") },
  }

  for line in lines[1..] {
    if line.strip_prefix("Its water also reached ") is some(gardens) {
      for entry in gardens.split_text(", ") {
        turn.elsewhere.push((ditch_id(entry.cut(' ').0), number_before(entry, " L")))
      }
    } else {
      reason = line.cut_text(" L  ").1 else panic("a row has an amount and a reason")
      turn.rows.push(Row { liters: number_before(line, " L"), reason })
    }
  }

  turn
}

fn minute(time: Str) -> Int { number(time[..2]) * 60 + number(time[3..]) }
fn ditch_id(name: Str) -> Int { number(name.trim_prefix("d")) }

fn number_before(line: Str, words: Str) -> Int {
  (before, some(_)) = line.cut_text(words) else panic("the line has those words")
  number(before.words().last() else panic("something comes before them"))
}

fn number(word: Str) -> Int {
  word.trim_chars(punctuation).replace(",", "").to_int() else panic("the word is a number")
}

const punctuation = ascii_set("(),")
