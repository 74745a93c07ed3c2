// Reads a log, in which a date is followed by that day's entries:
//
//   2027-03-01
//   05:00 flow 20 L/s
//   05:00 full Aicha
//   06:00 turn Aicha, until 09:00
//   06:20 open Aicha
//   08:00 give Brahim, until 08:30
import time
import ./clock { Minute }
import ./gifts
import ./layout { Layout, ReachId }
import ./lines { BadLine, Line }
import ./logbook { Gate, GateChange, Logbook, Reading, Turn }
import ./units { Rate }

type Event =
  | flow(Rate)
  | full(ReachId)
  | open(ReachId)
  | close(ReachId)
  | no_change
  | turn(Turn)
  | give(Turn)

data Entry { at: Minute, line: Int, event: Event }

spec fn Event.fits(self, oasis: Layout) -> Bool {
  match self {
    :full(reach) | :open(reach) | :close(reach) => reach < oasis.places.size
    :turn(turn) => turn.fits(oasis) and is_within_ten_years(turn)
    :give(gift) => gift.fits(oasis)
    :flow(_) | :no_change => true
  }
}

spec fn is_within_ten_years(turn: Turn) -> Bool { turn.end - turn.start <= 3653 * 24 * 60 }

pub fn parse(file: Str, oasis: Layout) -> Logbook {
  claim if succeeds { result.fits(oasis) }

  // No garden holds the water for decades because of a mistyped year.
  claim if succeeds {
    every turn in result.turns { is_within_ten_years(turn) }
  }

  entries = parse_entries(file, oasis).sorted_by(entry => entry.at)
  check_gaps(entries)
  var turns = List<Turn>(), given = List<Turn>(), readings = List<Reading>()
  var gates = List.filled(oasis.places.size, Gate.new())
  for index, entry in entries {
    invariant every gate in gates {
      every change in gate.changes { index > 0 and change.at <= entries[index - 1].at }
    }

    invariant if readings.first() is some(reading) {
      entries.any(each => each.event is :flow(_) and each.at == reading.at)
    }

    invariant logbook.are_in_order(turns) and every turn in turns { turn.fits(oasis) }
    invariant every turn in turns { is_within_ten_years(turn) }
    invariant every gift in given { gift.fits(oasis) }

    Entry { at, line, event } = entry
    match event {
      :flow(flow) => readings.push(Reading { at, flow, line })
      :open(gate) => gates[gate].set(true, GateChange { at, line })
      :close(gate) => gates[gate].set(false, GateChange { at, line })
      :full(_) | :no_change => {}
      :turn(turn) => add_turn(edit turns, turn)
      :give(gift) => given.push(gift)
    }
  }

  first = readings.first() else fail BadLine { number: 1, reason: "the log has no flow reading" }
  if turns.first() is some(turn) and turn.start < first.at {
    fail BadLine { number: turn.line, reason: "this turn starts before the first flow reading" }
  }

  full = named_full(entries, first.at)

  // Turns and gifts are agreed in advance, so they don't show how far the keeper's record goes.
  last = entries.last_where(entry => not (entry.event is :turn(_) | :give(_)))
    else panic("there's a reading")
  prove first.at <= last.at
  Logbook { turns: gifts.hand_over(turns, given), readings, gates, full, end: last.at }
}

fn named_full(entries: [Entry], start: Minute) -> List<ReachId> {
  claim fails == entries.any(entry => entry.event is :full(_) and entry.at != start)
  claim if succeeds {
    every id: ReachId {
      result.has(id) == entries.any(entry => entry.event == :full(id))
    }
  }

  var named = List<ReachId>()
  for entry in entries {
    :full(reach) = entry.event else continue
    if entry.at != start {
      reason = "'full' must be in the same minute as the first flow reading, {clock.text(start)}"
      fail BadLine { number: entry.line, reason }
    }

    named.push(reach)
  }

  named
}

// Ten years, in minutes. Every minute of a log is replayed, so a mistyped year could take hours.
const max_gap = 3653 * 24 * 60

fn check_gaps(entries: [Entry]) {
  // A gift or a `full` that comes before everything else is refused later, on its own line.
  first = entries.find_where(entry => not (entry.event is :give(_) | :full(_))) else return
  for index in first + 1..entries.size {
    (earlier, later) = (entries[index - 1], entries[index])
    if later.at - earlier.at > max_gap {
      reason = "this is over 10 years after the entry on line {earlier.line}, so check both dates"
      fail BadLine { number: later.line, reason }
    }
  }
}

fn add_turn(edit turns: List<Turn>, turn: Turn) {
  if turns.last() is some(earlier) and turn.start < earlier.end {
    fail BadLine { number: turn.line, reason: "this turn overlaps the one on line {earlier.line}" }
  }

  turns.push(turn)
}

fn parse_entries(file: Str, oasis: Layout) -> List<Entry> {
  claim if succeeds {
    every entry in result { entry.event.fits(oasis) }
  }

  var entries = List<Entry>(), today: time.Date? = none
  for line in lines.entries(file) {
    if time.Date.parse(line.text) is some(date) {
      today = date
    } else {
      date = today else fail line.bad("expected a date such as 2027-03-01, on a line of its own")
      entries.push(parse_entry(line, date, oasis))
    }
  }

  entries
}

fn parse_entry(line: Line, date: time.Date, oasis: Layout) -> Entry {
  claim if succeeds { result.event.fits(oasis) }

  (time_text, action) = lines.keyword(line.text)
  at = clock.parse(date, time_text)
    else fail line.bad("expected a time such as 06:30, or just a date such as 2027-03-01")
  (verb, rest) = lines.keyword(action)
  event: Event = match verb {
    "flow" => :flow(line.rate(rest))
    "full" => :full(find_reach(line, rest, oasis))
    "open" => :open(find_gate(line, rest, oasis))
    "close" => :close(find_gate(line, rest, oasis))
    "turn" => :turn(parse_turn(line, :turn, rest, date, at, oasis))
    "give" => :give(parse_turn(line, :gift, rest, date, at, oasis))
    "no" if rest.equals_no_case_ascii("change") => :no_change
    else =>
      fail line.bad("expected flow, full, open, close, turn, give or 'no change' after the time")
  }

  Entry { at, line: line.number, event }
}

fn find_reach(line: Line, name: Str, oasis: Layout) -> ReachId {
  oasis.find(name) else fail line.bad("the layout has no '{name}'")
}

fn find_gate(line: Line, name: Str, oasis: Layout) -> ReachId {
  gate = find_reach(line, name, oasis)
  if gate == layout.source {
    fail line.bad("the source has no gate, so record its flow instead")
  }

  gate
}

// A gift is written like a turn.
table TurnKind | verb: Str {
  turn         | "turn"
  gift         | "give"
}

fn parse_turn(
  line: Line,
  kind: TurnKind,
  text: Str,
  date: time.Date,
  start: Minute,
  oasis: Layout,
) -> Turn {
  (name, clause) = text.cut(',')
  ("until", end_text) = lines.keyword(clause else "")
    else fail line.bad("expected a {kind.name} such as '06:00 {kind.verb} Aicha, until 09:00'")
  garden = find_reach(line, name, oasis)
  if not oasis.is_garden(garden) { fail line.bad("'{name}' isn't a garden") }
  end = parse_end(end_text, date)
    else fail line.bad("expected an end such as 09:00 or 2027-03-02 01:30")
  if end <= start {
    fail line.bad(
      "a {kind.name} must end after it starts, so give the end a date if it's on a later day"
    )
  }

  // A gift that's this long is refused later, since it can't lie within a turn.
  if kind == :turn and end - start > max_gap {
    fail line.bad("this turn ends over 10 years after it starts, so check both dates")
  }

  Turn { garden, start, end, line: line.number }
}

fn parse_end(text: Str, today: time.Date) -> Minute? {
  (first, rest) = lines.keyword(text)
  if rest.is_empty() { return clock.parse(today, first) }
  clock.parse(try time.Date.parse(first), rest)
}
