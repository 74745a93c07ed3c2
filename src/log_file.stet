// Reads a log, in which a date is followed by that day's entries:
//
//   2027-03-01
//   05:00 flow 20 L/s
//   05:00 full Aicha
//   06:00 turn Aicha, until 09:00
//   06:20 open Aicha
//   08:00 give Brahim, until 08:30
import time
import ./clock { Minute }
import ./gifts
import ./layout { Layout, StretchId }
import ./lines { BadLine, Line }
import ./logbook { Gate, GateChange, Logbook, Reading, Turn }
import ./units { Rate }

const ten_years = 3653 * 24 * 60  // in minutes

// Between one entry and the next. Every minute of a log is replayed, so a mistyped year could take
// hours.
const max_gap = ten_years

// A mistyped year at a turn's end leaves no gap, but would give one garden the water for decades.
const max_turn_length = ten_years

type Event =
  | flow(Rate)
  | full(StretchId)
  | open(StretchId)
  | close(StretchId)
  | no_change
  | turn(Turn)
  | give(Turn)

data Entry { at: Minute, line: Int, event: Event }

spec fn Event.fits(self, oasis: Layout) -> Bool {
  match self {
    :full(stretch) | :open(stretch) | :close(stretch) => stretch < oasis.places.size
    :turn(turn) => turn.fits(oasis) and is_within_ten_years(turn)
    :give(gift) => gift.fits(oasis)
    :flow(_) | :no_change => true
  }
}

spec fn are_sorted(entries: [Entry]) -> Bool {
  every later in 0..entries.size {
    every earlier in 0..later { entries[earlier].at <= entries[later].at }
  }
}

spec fn has_reading_at(entries: [Entry], at: Minute) -> Bool {
  any entry in entries { entry.event is :flow(_) and entry.at == at }
}

spec fn is_within_ten_years(turn: Turn) -> Bool { turn.end - turn.start <= 3653 * 24 * 60 }

pub fn parse(file: Str, oasis: Layout) -> Logbook {
  claim if succeeds { result.fits(oasis) }

  // No garden holds the water for decades because of a mistyped year.
  claim if succeeds {
    every turn in result.turns { is_within_ten_years(turn) }
  }

  // Only one mistake is named, so the order of these steps is a rule, which NOTES.md gives. The
  // first goes through the lines in the file's order, and the others go in order of time.
  entries = parse_entries(file, oasis).sorted_by(entry => entry.at)
  check_gaps(from_beginning(entries))
  agreed = agreed_turns(entries)
  readings = flow_readings(entries)
  start = readings[0].at
  check_first_turn(agreed, start)
  full = named_full(entries, start)
  turns = gifts.hand_over(agreed, given_time(entries))

  Logbook {
    turns,
    readings,
    gates: gate_changes(entries, oasis),
    full,
    end: last_observed(entries, proof_only(start)),
  }
}

// A gift needs a turn before it, and a `full` needs a reading, so a log can't begin with either.
fn from_beginning(entries: [Entry]) -> [Entry] {
  first = entries.find_where(entry => not (entry.event is :give(_) | :full(_))) else entries.size
  entries[first..]
}

fn check_gaps(entries: [Entry]) {
  for index in 1..entries.size {
    (earlier, later) = (entries[index - 1], entries[index])
    if later.at - earlier.at > max_gap {
      reason = "this is over 10 years after the entry on line {earlier.line}, so check both dates"
      fail BadLine { number: later.line, reason }
    }
  }
}

fn agreed_turns(entries: [Entry]) -> List<Turn> {
  claim if succeeds {
    logbook.are_in_order(result)
      and every turn in result { entries.any(entry => entry.event == :turn(turn)) }
  }

  var turns = List<Turn>()
  for entry in entries {
    :turn(turn) = entry.event else continue
    if turns.last() is some(earlier) and turn.start < earlier.end {
      reason = "this turn overlaps the one on line {earlier.line}"
      fail BadLine { number: turn.line, reason }
    }

    turns.push(turn)
  }

  turns
}

fn flow_readings(entries: [Entry]) -> List<Reading> {
  proved require are_sorted(entries)
  claim if succeeds {
    result.size > 0
      and has_reading_at(entries, result[0].at)
      and every i in 1..result.size { result[i - 1].at <= result[i].at }
  }

  var readings = List<Reading>()
  for entry in entries {
    if entry.event is :flow(flow) {
      readings.push(Reading { at: entry.at, flow, line: entry.line })
    }
  }

  if readings.is_empty() {
    fail BadLine { number: 1, reason: "the log has no flow reading" }
  }

  readings
}

fn check_first_turn(turns: [Turn], start: Minute) {
  if turns.first() is some(turn) and turn.start < start {
    fail BadLine { number: turn.line, reason: "this turn starts before the first flow reading" }
  }
}

fn named_full(entries: [Entry], start: Minute) -> List<StretchId> {
  claim fails == entries.any(entry => entry.event is :full(_) and entry.at != start)
  claim if succeeds {
    every id: StretchId {
      result.has(id) == entries.any(entry => entry.event == :full(id))
    }
  }

  var named = List<StretchId>()
  for entry in entries {
    :full(stretch) = entry.event else continue
    if entry.at != start {
      reason = "'full' must be in the same minute as the first flow reading, {clock.text(start)}"
      fail BadLine { number: entry.line, reason }
    }

    named.push(stretch)
  }

  named
}

fn given_time(entries: [Entry]) -> List<Turn> {
  entries.filter_map(entry => if entry.event is :give(gift) { gift } else { none })
}

fn gate_changes(entries: [Entry], oasis: Layout) -> List<Gate> {
  proved require are_sorted(entries) and every entry in entries { entry.event.fits(oasis) }
  claim result.size == oasis.places.size

  var gates = List.filled(oasis.places.size, Gate.new())
  for index, entry in entries {
    invariant every gate in gates {
      every change in gate.changes { index > 0 and change.at <= entries[index - 1].at }
    }

    change = GateChange { at: entry.at, line: entry.line }
    if entry.event is :open(gate) { gates[gate].set(true, change) }
    if entry.event is :close(gate) { gates[gate].set(false, change) }
  }

  gates
}

// Turns and gifts are agreed in advance, so they don't show how far the keeper's record goes.
fn last_observed(entries: [Entry], start: ProofOnly<Minute>) -> Minute {
  proved require are_sorted(entries) and has_reading_at(entries, start)
  claim result >= start

  last = entries.last_where(entry => not (entry.event is :turn(_) | :give(_)))
    else panic("there's a reading")
  last.at
}

fn parse_entries(file: Str, oasis: Layout) -> List<Entry> {
  claim if succeeds {
    every entry in result { entry.event.fits(oasis) }
  }

  var entries = List<Entry>(), today: time.Date? = none
  for line in lines.entries(file) {
    if time.Date.parse(line.text) is some(date) {
      today = date
    } else {
      date = today else fail line.bad("expected a date such as 2027-03-01, on a line of its own")
      entries.push(parse_entry(line, date, oasis))
    }
  }

  entries
}

fn parse_entry(line: Line, date: time.Date, oasis: Layout) -> Entry {
  claim if succeeds { result.event.fits(oasis) }

  (time_text, action) = lines.keyword(line.text)
  at = clock.parse(date, time_text)
    else fail line.bad("expected a time such as 06:30, or just a date such as 2027-03-01")
  (verb, rest) = lines.keyword(action)
  event: Event = match verb {
    "flow" => :flow(line.rate(rest))
    "full" => :full(find_stretch(line, rest, oasis))
    "open" => :open(find_gate(line, rest, oasis))
    "close" => :close(find_gate(line, rest, oasis))
    "turn" => :turn(parse_turn(line, rest, date, at, oasis))
    "give" => :give(parse_span(line, :gift, rest, date, at, oasis))
    "no" if rest.equals_no_case_ascii("change") => :no_change
    else =>
      fail line.bad("expected flow, full, open, close, turn, give or 'no change' after the time")
  }

  Entry { at, line: line.number, event }
}

fn find_stretch(line: Line, name: Str, oasis: Layout) -> StretchId {
  oasis.find(name) else fail line.bad("the layout has no '{name}'")
}

fn find_gate(line: Line, name: Str, oasis: Layout) -> StretchId {
  gate = find_stretch(line, name, oasis)
  if gate == layout.source {
    fail line.bad("the source has no gate, so record its flow instead")
  }

  gate
}

fn parse_turn(line: Line, text: Str, date: time.Date, start: Minute, oasis: Layout) -> Turn {
  turn = parse_span(line, :turn, text, date, start, oasis)
  if turn.end - turn.start > max_turn_length {
    fail line.bad("this turn ends over 10 years after it starts, so check both dates")
  }

  turn
}

// A turn and a gift are both written as a garden and a span of time.
table SpanKind | verb: Str {
  turn         | "turn"
  gift         | "give"
}

fn parse_span(
  line: Line,
  kind: SpanKind,
  text: Str,
  date: time.Date,
  start: Minute,
  oasis: Layout,
) -> Turn {
  (name, clause) = text.cut(',')
  ("until", end_text) = lines.keyword(clause else "")
    else fail line.bad("expected a {kind.name} such as '06:00 {kind.verb} Aicha, until 09:00'")
  garden = find_stretch(line, name, oasis)
  if not oasis.is_garden(garden) { fail line.bad("'{name}' isn't a garden") }
  end = parse_end(end_text, date)
    else fail line.bad("expected an end such as 09:00 or 2027-03-02 01:30")
  if end <= start {
    fail line.bad(
      "a {kind.name} must end after it starts, so give the end a date if it's on a later day"
    )
  }

  Turn { garden, start, end, line: line.number }
}

fn parse_end(text: Str, today: time.Date) -> Minute? {
  (first, rest) = lines.keyword(text)
  if rest.is_empty() { return clock.parse(today, first) }
  clock.parse(try time.Date.parse(first), rest)
}
