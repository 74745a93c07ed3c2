// What the water keeper wrote down: agreed turns, flow readings, gate changes and what was full.
import ./clock { Minute }
import ./layout { Layout, StretchId }
import ./units { MinuteLiters, Rate }

// A turn owns the water that's admitted at the source in `start..end`.
pub data Turn {
  garden: StretchId,
  start: Minute,
  end: Minute,
  line: Int,
  giver: StretchId? = none,  // whose time this was, if it's a gift
} where start < end

pub spec fn Turn.fits(self, oasis: Layout) -> Bool {
  @garden < oasis.places.size and if @giver is some(giver) { giver < oasis.places.size }
}

pub data Reading { at: Minute, flow: Rate, line: Int }
pub data GateChange { at: Minute, line: Int }

// A gate starts closed, so its changes open and close it alternately. No two are in one minute.
pub type Gate { pub readonly changes: List<GateChange> }
  claim every later in 0..@changes.size {
    every earlier in 0..later { @changes[earlier].at < @changes[later].at }
  }

// The turns and the readings are in order of time.
pub data Logbook {
  turns: List<Turn>,
  readings: List<Reading>,
  gates: List<Gate>,      // by stretch
  full: List<StretchId>,  // those that were named as full at the start
  end: Minute,            // of the last observation, after which nothing is known
} where readings.size > 0 and every i in 1..readings.size { readings[i - 1].at <= readings[i].at }

pub fn Gate.new() -> Gate { Gate { changes: [] } }

// How many changes have taken effect by that minute.
pub fn Gate.changes_by(self, at: Minute) -> Size {
  claim result == @changes.count(change => change.at <= at)

  @changes.partition_point(change => change.at <= at)
}

pub fn Gate.next_change(self, after: Minute) -> GateChange? { @changes.get(@changes_by(after)) }

pub fn is_open_after(changes: Size) -> Bool { changes % 2 == 1 }

pub spec fn Gate.stands_open(self, at: Int) -> Bool {
  @changes.count(change => change.at <= at) % 2 == 1
}

pub fn Gate.is_open(self, at: Minute) -> Bool {
  claim result == @stands_open(at)

  is_open_after(@changes_by(at))
}

// The changes that began and ended the time that the gate spent after so many of them.
pub fn Gate.changes_around(self, changes: Size) -> (GateChange?, GateChange?) {
  require changes <= @changes.size
  spec open = changes % 2 == 1
  claim if result.0 is some(began) { @moves(began, open) }
  claim if result.1 is some(ended) { @moves(ended, not open) }
  claim every at: Int {
    (@changes.count(change => change.at <= at) == changes)
      == ((result.0?.at else at) <= at < (result.1?.at else (at + 1)))
  }

  (@changes.get(changes - 1), @changes.get(changes))
}

// Whether this change really opened the gate, or really closed it.
pub spec fn Gate.moves(self, change: GateChange, open: Bool) -> Bool {
  @changes.has(change) and @stands_open(change.at) == open and @stands_open(change.at - 1) != open
}

// An entry that leaves the gate as it was is dropped, and so is one that's undone in the same
// minute, so that neither can take the blame.
pub fn Gate.set(edit self, open: Bool, change: GateChange) {
  require if @changes.last() is some(last) { last.at <= change.at }
  claim every at: Int {
    @stands_open(at) == if at < change.at { (old self).stands_open(at) } else { open }
  }

  if is_open_after(@changes.size) == open { return }
  if @changes.last()?.at == change.at { _ = @changes.pop() } else { @changes.push(change) }
}

pub fn Logbook.start(self) -> Minute {
  claim @readings.all(each => result <= each.at) and @readings.any(each => result == each.at)

  @readings[0].at
}

// Whether this is a log of that oasis, with turns that follow one another from its start on.
pub spec fn Logbook.fits(self, oasis: Layout) -> Bool {
  @gates.size == oasis.places.size
    and @start() <= @end
    and are_in_order(@turns)
    and every id in @full { id < oasis.places.size }
    and every turn in @turns { turn.fits(oasis) and turn.start >= @start() }
}

pub spec fn are_in_order(turns: [Turn]) -> Bool {
  every later in 0..turns.size {
    every earlier in 0..later { turns[earlier].end <= turns[later].start }
  }
}

// A reading holds until the next one.
pub fn Logbook.reading_at(self, at: Minute) -> Reading {
  require at >= @start()
  claim @readings.has(result) and result.at <= at
  claim every other in @readings { other.at <= result.at or other.at > at }
  claim result.flow.exact_liters_in(at) == @recorded_liters(at)

  @readings[@readings.partition_point(reading => reading.at <= at) - 1]
}

pub spec fn Logbook.recorded_liters(self, minute: Int) -> Int {
  taken = @readings.count(reading => reading.at <= minute)
  latest = @readings.get(taken - 1) else return 0
  latest.flow.exact_liters_in(minute)
}

pub fn Logbook.admitted_in(self, minute: Minute) -> MinuteLiters {
  require minute >= @start()
  claim result == @recorded_liters(minute)

  @reading_at(minute).flow.liters_in(minute)
}

// The lowest of the readings that held during a turn.
pub fn Logbook.lowest_reading(self, turn: Turn) -> Reading {
  require turn.start >= @start()
  claim @readings.has(result) and result.at < turn.end
  claim every other in @readings { other.at <= result.at or other.at > turn.start }
  claim every minute in turn.start..min(turn.end, @end) {
    result.flow.exact_liters_in(minute) <= @recorded_liters(minute)
  }

  var lowest = @reading_at(turn.start)
  for minute in turn.start..min(turn.end, @end) {
    reading = @reading_at(minute)
    if reading.flow.liters_per_hour < lowest.flow.liters_per_hour { lowest = reading }
  }

  lowest
}
