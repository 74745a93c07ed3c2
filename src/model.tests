// A slow, plain oasis to compare the replay with. It calls none of the program's code. Where the
// replay follows one minute's water all the way down, this advances a clock, and moves the water in
// every channel one step at each tick.
import random

// Ditch 0 is the source, and each other one comes after its parent. Rates are in liters an hour.
pub data Ditch { parent: Int, is_garden: Bool, travel: Int, fill: Int, seep: Int, width: Int }
pub data Move { at: Int, gate: Int, open: Bool }
pub data Slot { garden: Int, start: Int, end: Int }

pub data World {
  usual: Int,
  ditches: List<Ditch>,
  flows: List<(Int, Int)>,  // when, and the rate
  moves: List<Move>,
  slots: List<Slot>,
  full: List<Int>,  // the ditches that the log names
  end: Int,
}

pub fn random_world(seed: u64) -> World {
  var rng = random.new(seed)
  ditches = random_ditches(edit rng)
  end = rng.between(1, 150)
  gardens = List.filled_by(ditches.size, id => id).filter(id => ditches[id].is_garden)

  var flows: List<(Int, Int)> = [(0, rng.below(9000))], moves = List<Move>(), slots = List<Slot>()
  for _ in 0..rng.below(5) {
    most = if rng.chance(0.5) { 500 } else { 9000 }
    flows.push((rng.below(end), rng.below(most)))
  }

  for gate in 1..ditches.size {
    moves.push(Move { at: 0, gate, open: rng.chance(0.7) })
    for _ in 0..rng.below(6) {
      moves.push(Move { at: rng.below(end), gate, open: rng.chance(0.6) })
    }
  }

  var start = rng.below(5)
  while start < end + 10 {
    slot = Slot { garden: gardens[rng.below(gardens.size)], start, end: start + rng.between(1, 50) }
    slots.push(slot)
    start = slot.end + rng.below(3)
  }

  flows.sort_by(flow => flow.0)
  moves.sort_by(move => move.at)
  usual = rng.below(9000)
  var full = List<Int>()
  while rng.chance(0.5) { full.push(rng.below(ditches.size)) }
  World { usual, ditches, flows, moves, slots, full, end }
}

fn random_ditches(edit rng: random.Rng) -> List<Ditch> {
  var ditches = List<Ditch>(), channels: List<Int> = [0]
  count = rng.between(2, 9)
  for id in 0..count {
    is_garden = id == count - 1 or (id > 0 and rng.chance(0.5))
    ditches.push(Ditch {
      parent: channels[rng.below(channels.size)],
      is_garden,
      travel: rng.below(9),
      fill: rng.below(3) * rng.below(150),
      seep: rng.below(3) * rng.below(400),
      width: rng.between(1, 4),
    })

    if not is_garden { channels.push(id) }
  }

  ditches
}

pub fn World.layout_text(self) -> Text {
  var file = ""
  for id, ditch in @ditches {
    kind = if ditch.is_garden { "garden" } else { "channel" }
    file += if id == 0 {
      "source d0, usual {@usual} L/h"
    } else {
      "{kind} d{id}, from d{ditch.parent}"
    }

    file += ", travel {ditch.travel} min, fill {ditch.fill} L"
    file += ", seep {ditch.seep} L/h, width {ditch.width}\n"
  }

  file
}

pub fn World.log_text(self) -> Text {
  var file = "1970-01-01\n{hours(@end)} no change\n"
  for id in @full { file += "00:00 full d{id}\n" }
  for (at, rate) in @flows { file += "{hours(at)} flow {rate} L/h\n" }
  for slot in @slots {
    file += "{hours(slot.start)} turn d{slot.garden}, until {hours(slot.end)}\n"
  }

  for move in @moves {
    verb = if move.open { "open" } else { "close" }
    file += "{hours(move.at)} {verb} d{move.gate}\n"
  }

  file
}

pub fn hours(at: Int) -> Text { "{(at / 60).zero_pad(2)}:{(at % 60).zero_pad(2)}" }

// Deals an hour's liters round its minutes, starting with the first.
pub fn in_minute(rate: Int, at: Int) -> Int { (rate + 59 - at % 60) / 60 }

pub fn World.reading(self, at: Int) -> (Int, Int) {
  @flows.last_where(flow => flow.0 <= at) else panic("there's a reading at 0")
}

pub fn World.admitted(self, at: Int) -> Int { in_minute(@reading(at).1, at) }

// The minutes of a turn that have passed.
pub fn World.minutes_of(self, slot: Slot) -> List<Int> {
  List.filled_by(@end, at => at).filter(at => slot.start <= at < slot.end)
}

// Whether a minute's water was due at the garden's own gate before the log's last minute.
pub fn World.is_in_time(self, slot: Slot, minute: Int) -> Bool {
  minute + @delay_to_gate(slot.garden) < @end
}

pub fn World.minutes_in_time(self, slot: Slot) -> List<Int> {
  @minutes_of(slot).filter(minute => @is_in_time(slot, minute))
}

pub fn World.is_open(self, gate: Int, at: Int) -> Bool {
  @moves.last_where(move => move.gate == gate and move.at <= at)?.open else false
}

pub fn World.delay_to_gate(self, id: Int) -> Int {
  parent = @ditches[id].parent
  if id == 0 { 0 } else { @delay_to_gate(parent) + @ditches[parent].travel }
}

pub fn World.leads_to(self, id: Int, garden: Int) -> Bool {
  id == garden or (garden != 0 and @leads_to(id, @ditches[garden].parent))
}

pub fn World.starts_full(self, id: Int) -> Bool { @full.any(named => @leads_to(id, named)) }

// The ditches from the source to a garden.
pub fn World.route(self, garden: Int) -> List<Int> {
  List.filled_by(@ditches.size, id => id).filter(id => @leads_to(id, garden))
}

// A perfect keeper sets each gate for the `favored` turn while its water goes by.
fn World.lets_through(self, gate: Int, at: Int, favored: Slot?) -> Bool {
  if favored is some(slot) and slot.start <= at - @delay_to_gate(gate) < slot.end {
    return @leads_to(gate, slot.garden)
  }

  @is_open(gate, at)
}

// The same world, with a source that keeps dropping to a trickle and recovering within a turn.
pub fn World.with_droughts(self, seed: u64) -> World {
  var rng = random.new(seed), flows = List<(Int, Int)>(), at = 0
  while at < @end {
    flows.push((at, rng.below(if flows.size % 2 == 0 { 9000 } else { 600 })))
    at += rng.between(1, 12)
  }

  World { ..self, flows }
}

// The same world, as its log stood at an earlier minute. The turns were agreed in advance.
pub fn World.cut_at(self, end: Int) -> World {
  flows = @flows.filter(flow => flow.0 <= end)
  World { ..self, flows, moves: @moves.filter(move => move.at <= end), end }
}

// The same world, with a log that goes on until every turn's water has had time to arrive.
pub fn World.seen_through(self) -> World {
  World { ..self, end: max(@end, @slots.last()?.end else 0) + @ditches.sum(ditch => ditch.travel) }
}

// The same world, with every gate set for each turn just as its water gets there.
pub fn World.well_kept(self) -> World {
  var moves = List<Move>()
  for slot in @slots {
    for gate in 1..@ditches.size {
      at = slot.start + @delay_to_gate(gate)
      if at < @end {
        moves.push(Move { at, gate, open: @leads_to(gate, slot.garden) })
      }
    }
  }

  World { ..self, moves: moves.sorted_by(move => move.at) }
}

pub data Slug { admitted_at: Int, liters: Int }
pub data Arrival { garden: Int, at: Int, slug: Slug }

// One minute at the head of a ditch: what came in and ran on, and what stood there.
pub data Tick { inflow: Int, passed: Int, stood_before: Int, stood_after: Int }

pub data Ending {
  arrivals: List<Arrival> = [],
  moving: List<List<Slug>>,  // by ditch, with a slug for each minute of its length
  standing: List<Int>,
  ticks: List<List<Tick>>,  // by ditch and minute
  seeped: Int = 0,
  spilled: Int = 0,
}

const dry = Slug { admitted_at: -1, liters: 0 }

pub fn World.play(self, favored: Slot? = none) -> Ending {
  var state = Ending {
    moving: @ditches.map(ditch => List.filled(ditch.travel, dry)),
    standing: List.filled_by(@ditches.size, id => if @starts_full(id) {
      @ditches[id].fill
    } else {
      0
    }),
    ticks: List.filled(@ditches.size, List<Tick>()),
  }

  for now in 0..@end {
    var inflows = List.filled(@ditches.size, dry)
    inflows[0] = Slug { admitted_at: now, liters: @admitted(now) }
    for id, ditch in @ditches {
      seep = if @starts_full(id) and now < @delay_to_gate(id) { 0 } else { ditch.seep }
      slug = state.advance(id, Ditch { ..ditch, seep }, now, inflows[id])
      if slug.liters == 0 { continue }
      if ditch.is_garden {
        state.arrivals.push(Arrival { garden: id, at: now, slug })
        continue
      }

      open = List
        .filled_by(@ditches.size, gate => gate)
        .filter(
          gate => gate > 0 and @ditches[gate].parent == id and @lets_through(gate, now, favored)
        )
      var left = slug.liters
      for index, gate in open {
        liters = left * @ditches[gate].width / open[index..].sum(other => @ditches[other].width)
        inflows[gate] = Slug { ..slug, liters }
        left -= liters
      }

      state.spilled += left
    }
  }

  state
}

// Moves one ditch on by a minute, and returns what comes out of its end.
fn Ending.advance(edit self, id: Int, ditch: Ditch, now: Int, inflow: Slug) -> Slug {
  stood_before = @standing[id]
  water = stood_before + inflow.liters
  left = max(water - in_minute(ditch.seep, now), 0)
  @seeped += water - left
  @standing[id] = min(left, ditch.fill)
  passed = left - @standing[id]
  @ticks[id].push(Tick { inflow: inflow.liters, passed, stood_before, stood_after: @standing[id] })
  @moving[id].push(Slug { ..inflow, liters: passed })
  @moving[id].remove(0)
}

// What stands in the ditches that started dry.
pub fn World.counted_standing(self, ending: Ending) -> Int {
  List.filled_by(@ditches.size, id => if @starts_full(id) { 0 } else { ending.standing[id] }).sum()
}

// All that seeped, less the water from before the log that was never replaced.
pub fn World.counted_seepage(self, ending: Ending) -> Int {
  full = List.filled_by(@ditches.size, id => id).filter(id => @starts_full(id))
  ending.seeped - full.sum(id => @ditches[id].fill - ending.standing[id])
}

// How much of a turn's water a garden got.
pub fn Ending.received(self, garden: Int, slot: Slot) -> Int {
  @arrivals
    .filter(
      arrival => arrival.garden == garden and slot.start <= arrival.slug.admitted_at < slot.end
    )
    .sum(arrival => arrival.slug.liters)
}

// How much of a turn's water has reached its garden, or is still heading there.
pub fn World.saved(self, ending: Ending, slot: Slot) -> Int {
  heading = @route(slot.garden)
    .flat_map(id => ending.moving[id])
    .filter(slug => slot.start <= slug.admitted_at < slot.end)
  ending.received(slot.garden, slot) + heading.sum(slug => slug.liters)
}
