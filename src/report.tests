// These tests look only at the printed text of reports on random oases.
import ./model
import ./model_blame
import ./printout

test "each turn that has begun is printed once, under its garden" (seed: u64) {
  world = model.random_world(seed)
  printed = printout.of(world).turns.map(turn => turn.slot)
  expect printed.sorted_by(slot => slot.start) == world.slots.filter(slot => slot.start < world.end)
}

test "the printed reasons add up to the printed shortfall, the largest first" (seed: u64) {
  for turn in printout.of(model.random_world(seed)).turns {
    amounts = turn.rows.map(row => row.liters)
    expect turn.short == max(turn.due - turn.arrived - turn.traveling, 0)
    expect amounts.sum() == turn.short
    expect amounts.is_empty() == (turn.short == 0)
    expect amounts.reversed().is_sorted() and not amounts.has(0)
  }
}

test "the printed balance adds up, and so do the gardens and their episodes" (seed: u64) {
  printed = printout.of(model.random_world(seed))
  admitted = printed.balance["Admitted at the source"]
  expect printed.balance.values().sum() - admitted == admitted
  expect printed.gardens.sum(garden => garden.total) == printed.balance["Delivered to gardens"]
  for garden in printed.gardens {
    expect garden.episodes.sum(episode => episode.liters) == garden.total
  }
}

test "each line of the printed balance is the model's" (seed: u64) {
  world = model.random_world(seed)
  ending = world.play()
  balance = printout.of(world).balance
  moving = ending.moving.sum(slugs => slugs.sum(slug => slug.liters))
  expect balance["Delivered to gardens"] == ending.arrivals.sum(arrival => arrival.slug.liters)
  expect balance["Lost by seepage"] == world.counted_seepage(ending)
  expect balance["Lost by spilling"] == ending.spilled
  expect balance["Still in the channels"] == world.counted_standing(ending) + moving
}

test "the printed episodes are the model's, and none starts before water could get there" (
  seed: u64,
) {
  world = model.random_world(seed)
  ending = world.play()
  for garden in printout.of(world).gardens {
    arrivals = ending.arrivals.filter(arrival => arrival.garden == garden.id)
    expect garden.episodes.sum(episode => episode.end - episode.start) == arrivals.size
    for episode in garden.episodes {
      during = arrivals.filter(arrival => episode.start <= arrival.at < episode.end)
      expect episode.start >= world.route(garden.id).sum(id => world.ditches[id].travel)
      expect during.size == episode.end - episode.start
      expect during.sum(arrival => arrival.slug.liters) == episode.liters
      expect during.all(arrival => owner(world, arrival) == episode.whose)
    }
  }
}

fn owner(world: model.World, arrival: model.Arrival) -> Text {
  at = arrival.slug.admitted_at
  turn = world.slots.first_where(slot => slot.start <= at < slot.end) else return "nobody's"
  if turn.garden == arrival.garden { "own" } else { "d{turn.garden}'s" }
}

test "the source is printed with the usual flow less the recorded flow" (seed: u64) {
  world = model.random_world(seed)
  for turn in printout.of(world).turns {
    minutes = world.minutes_of(turn.slot)
    expect turn.due == minutes.sum(at => model.in_minute(world.usual, at))
    if turn.short == 0 { continue }
    missing = turn.due - minutes.sum(at => world.admitted(at))
    expect turn.put_down_to("low flow at the source") == max(missing, 0)
    expect turn.put_down_to("made up by high flow at the source") == min(missing, 0)
  }
}

test "however low the flow, a well-kept turn names no gate and no neighbor" (seed: u64) {
  steady = model.random_world(seed)
  world = each(steady, steady.with_droughts(seed))
  for turn in printout.of(world.well_kept()).turns {
    expect not turn.rows.any(row => row.reason.contains("gate"))
    expect turn.elsewhere.is_empty()
  }
}

test "seepage and filling are what a perfect keeper would have lost to each" (seed: u64) {
  world = model.random_world(seed)
  for turn in printout.of(world).turns {
    if turn.short == 0 { continue }
    best = world.play(favored: turn.slot)
    var filled = 0, kept = 0
    for id in world.route(turn.slot.garden) {
      for admitted_at in world.minutes_of(turn.slot) {
        tick = best.ticks[id].get(admitted_at + world.delay_to_gate(id)) else break
        filled += max(tick.stood_after - tick.stood_before, 0)
        kept += tick.inflow - tick.passed
      }
    }

    expect turn.put_down_to("filling dry channels") == filled
    expect turn.put_down_to("seepage on the way") == kept - filled
  }
}

test "a turn that a gate harmed names each garden that got its water, and how much" (seed: u64) {
  world = model.random_world(seed)
  ending = world.play()
  for turn in printout.of(world).turns {
    slot = turn.slot
    others = List
      .filled_by(world.ditches.size, id => (id, ending.received(id, slot)))
      .filter(((id, amount)) => id != slot.garden and amount > 0)
    was_harmed = not model_blame.charges(world, slot).is_empty()
    expect turn.arrived == ending.received(slot.garden, slot)
    expect turn.arrived + turn.traveling == world.saved(ending, slot)
    expect turn.elsewhere.sorted() == if was_harmed { others } else { [] }
  }
}

test "a cited line of the log is that gate's, and really moved it at that time" (seed: u64) {
  world = model.random_world(seed)
  log_text = world.log_text()
  for row in printout.of(world).turns.flat_map(turn => turn.rows) {
    gate = row.gate() else continue
    for cited in row.citations() {
      verb = if cited.verb == "closed" { "close" } else { "open" }
      expect log_text.lines()[cited.line - 1] == "{model.hours(cited.at)} {verb} d{gate}"
      expect model_blame.changes_at(world, gate, cited.at)
      expect world.is_open(gate, cited.at) == (verb == "open")
    }
  }
}

test "a gate is told with the changes around a time that it was wrong" (seed: u64) {
  world = model.random_world(seed)
  for turn in printout.of(world).turns {
    for row in turn.rows {
      gate = row.gate() else continue
      wrong = world.minutes_of(turn.slot)
        .map(at => at + world.delay_to_gate(gate))
        .filter(at => world.is_open(gate, at) != world.leads_to(gate, turn.slot.garden))
      expect wrong.any(at => model_blame.story(world, turn.slot, gate, at) == row.reason)
    }
  }
}

test "low flow cites the turn's lowest reading, which is below the usual flow" (seed: u64) {
  world = model.random_world(seed)
  log_text = world.log_text()
  for turn in printout.of(world).turns {
    row = turn.rows.first_where(each_row => each_row.reason.starts_with("low flow")) else continue
    first = world.minutes_of(turn.slot).min_by(at => world.reading(at).1) else panic("it has begun")
    (read_at, rate) = world.reading(first)
    cited = row.citations()[0]
    expect cited.at == read_at and rate < world.usual
    expect log_text.lines()[cited.line - 1] == "{model.hours(read_at)} flow {rate} L/h"
  }
}

test "each gate is charged the model's liters, for the model's changes and lines" (seed: u64) {
  steady = model.random_world(seed)
  world = each(steady, steady.with_droughts(seed))
  for turn in printout.of(world).turns {
    if turn.short > 0 {
      expect turn.charges() == model_blame.charges(world, turn.slot)
    }
  }
}

test "a gate is charged what it added to the loss, whatever the other gates did afterward" (
  seed: u64,
) {
  steady = model.random_world(seed).seen_through()
  world = each(steady, steady.with_droughts(seed))
  real = world.play()
  for turn in printout.of(world).turns {
    if turn.short == 0 { continue }
    lapses = model_blame.lapses(world, real, turn.slot)
    charges = turn.charges()
    for story in Set.of(lapses.flat_map(lapse => lapse.stories) + charges.keys()) {
      alone = lapses.filter(lapse => lapse.stories == [story]).sum(lapse => lapse.liters)
      in_all = lapses.filter(lapse => lapse.stories.has(story)).sum(lapse => lapse.liters)
      expect alone <= (charges.get(story) else 0) <= in_all
    }
  }
}

// The next two tests would hold under any fair way of sharing a loss.
test "no gate is charged more than it turned away" (seed: u64) {
  world = model.random_world(seed)
  real = world.play()
  for turn in printout.of(world).turns {
    most = model_blame.turned_away(world, real, turn.slot)
    for story, amount in turn.charges() { expect amount <= most[story] }
  }
}

test "where the channels keep nothing, a gate is charged all that it turned away in time" (
  seed: u64,
) {
  var world = model.random_world(seed)
  world.ditches = world.ditches.map(ditch => model.Ditch { ..ditch, fill: 0, seep: 0 })
  real = world.play()
  for turn in printout.of(world).turns {
    if turn.short > 0 {
      expect turn.charges() == model_blame.turned_away(world, real, turn.slot)
    }
  }
}
