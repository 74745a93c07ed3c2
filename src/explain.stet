// Words a turn's account: how much arrived, and the reasons for any shortfall.
import unicode
import ./account { Account }
import ./clock { Minute }
import ./layout { Delay, Layout }
import ./logbook { GateChange, Logbook, Turn }
import ./route { Spell }
import ./wording { Figure, indented, liters, name }

pub fn text(oasis: Layout, log: Logbook, account: Account) -> Text {
  proved require account.fits(oasis, log)

  rows: List<List<Text>> =
    reasons(oasis, log, account).map(reason => [liters(reason.liters), reason.words])
  details = unicode.format_table(rows, [:right]) + other_gardens(oasis, account)
  "{summary(log, account)}\n{indented(details)}"
}

fn summary(log: Logbook, account: Account) -> Text {
  spec short = account.due - account.received - account.traveling
  claim result.ends_with(if short > 0 { ", {liters(short)} short" } else { ", no shortfall" })

  var line = "Turn of {clock.text(account.turn.start)}: {liters(account.received)} arrived"
  line += " of {liters(account.due)} due"
  if account.turn.end > log.end { line += " so far" }
  if account.traveling > 0 { line += ", {liters(account.traveling)} on its way" }
  line
    + if account.shortfall() > 0 {
      ", {liters(account.shortfall())} short"
    } else {
      ", no shortfall"
    }
}

spec fn total(rows: [Figure]) -> Int { rows.sum(row => row.liters) }

// The liters in the rows whose words begin this way.
spec fn put_down_to(rows: [Figure], words: Str) -> Int {
  rows.sum(row => if row.words.starts_with(words) { row.liters } else { 0 })
}

fn reasons(oasis: Layout, log: Logbook, account: Account) -> List<Figure> {
  proved require account.fits(oasis, log)
  spec short = account.due - account.received - account.traveling
  claim total(result) == max(short, 0)

  // Low flow is printed against the source, and gates have only what the account charged them.
  claim if short > 0 {
    put_down_to(result, "low flow at the source") == max(account.due - account.admitted, 0)
      and put_down_to(result, "gate ") == account.blame.total()
  }

  if account.shortfall() <= 0 { return [] }
  largest_first(blameless_reasons(log, account) + gate_reasons(oasis, log, account))
}

fn largest_first(rows: [Figure]) -> List<Figure> {
  claim total(result) == total(rows)
  claim every words: Text { put_down_to(result, words) == put_down_to(rows, words) }

  rows.filter(row => row.liters != 0).sorted_by(row => -row.liters)
}

fn blameless_reasons(log: Logbook, account: Account) -> List<Figure> {
  require account.turn.start >= log.start()
  claim total(result)
    == account.due - account.admitted + account.filled + account.seeped + account.doubtful
  claim put_down_to(result, "low flow at the source") == max(account.due - account.admitted, 0)
  claim put_down_to(result, "gate ") == 0

  [
    Figure { liters: account.source_shortfall(), words: source_reason(log, account) },
    Figure { liters: account.filled, words: "filling dry channels" },
    Figure { liters: account.seeped, words: "seepage on the way" },
    Figure {
      liters: account.doubtful,
      words: "turned aside near the log's end, but might not have arrived",
    },
  ]
}

fn gate_reasons(oasis: Layout, log: Logbook, account: Account) -> List<Figure> {
  proved require account.fits(oasis, log)
  claim total(result) == account.blame.total()
  claim put_down_to(result, "low flow at the source") == 0
  claim put_down_to(result, "gate ") == total(result)

  account.blame.charges.map((spell, amount) => Figure {
    liters: amount,
    words: gate_reason(name(oasis, spell.gate), gate_story(oasis, log, account.turn, spell)),
  })
}

fn gate_reason(gate: Str, story: Str) -> Text {
  claim result.starts_with("gate ") and not result.starts_with("low flow at the source")

  words = "gate {gate} {story}"
  proof same_first_letter(words, "low flow at the source")
  words
}

proof fn same_first_letter(words: Str, prefix: Str) {
  claim if prefix.size > 0 and words.starts_with(prefix) { words[0] == prefix[0] }
}

fn source_reason(log: Logbook, account: Account) -> Text {
  require account.turn.start >= log.start()
  claim result.starts_with("low flow at the source") == (account.due >= account.admitted)
  claim not result.starts_with("gate ")

  if account.source_shortfall() < 0 { return "made up by high flow at the source" }
  lowest = log.lowest_reading(account.turn)
  "low flow at the source, lowest as read at {cite(account.turn, lowest.at, lowest.line)}"
}

// Names the change that put a gate wrong, or the one that came too late to put it right.
fn gate_story(oasis: Layout, log: Logbook, turn: Turn, spell: Spell) -> Text {
  proved require spell.fits(oasis, log)

  delay = oasis.places[spell.gate].minutes_to_head
  (began, next) = log.gates[spell.gate].changes_around(spell.changes)

  // A change that came after the turn's water had gone by is no part of the story.
  var ended: GateChange? = none
  if next is some(change) and change.at < turn.end + delay { ended = change }
  if spell.is_open() {
    open_story(turn, began else panic("gates start closed"), ended)
  } else {
    closed_story(turn, delay, began, ended)
  }
}

fn open_story(turn: Turn, opening: GateChange, closing: GateChange?) -> Text {
  ending = if closing is some(change) {
    "closed at {cite_change(turn, change)}"
  } else {
    "left open"
  }

  "opened at {cite_change(turn, opening)} and {ending}"
}

fn closed_story(turn: Turn, delay: Delay, closing: GateChange?, opening: GateChange?) -> Text {
  (water_came, water_gone) = (turn.start + delay, turn.end + delay)
  match (closing, opening) {
    (some(closed), some(opened)) if closed.at >= water_came =>
      "closed at {cite_change(turn, closed)} and reopened at {cite_change(turn, opened)}"
    (some(closed), none) if closed.at >= water_came =>
      "closed at {cite_change(turn, closed)}, {water_gone - closed.at} min early"
    (_, some(opened)) => "opened at {cite_change(turn, opened)}, {opened.at - water_came} min late"
    (some(closed), none) => "closed at {cite_change(turn, closed)} and left closed"
    (none, none) => "wasn't opened"
  }
}

fn cite_change(turn: Turn, change: GateChange) -> Text { cite(turn, change.at, change.line) }

fn cite(turn: Turn, at: Minute, line: Int) -> Text {
  "{clock.text_near(at, turn.start)} (line {line})"
}

fn other_gardens(oasis: Layout, account: Account) -> Text {
  proved require account.names_others(oasis) and account.strayed() <= account.admitted

  // Naming a neighbor when no gate cost the garden anything would read as blame.
  if account.elsewhere.is_empty() or account.blame.charges.is_empty() { return "" }
  gardens =
    account.elsewhere.map((garden, gain) => "{name(oasis, garden)} ({liters(gain.liters())})")
  "Its water also reached {gardens.join(", ")}.\n"
}
