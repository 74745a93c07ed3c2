// These tests look only at the printed text of reports on random oases.
import ./model
import ./printout

test "each turn that has begun is printed once, under its garden" (seed: u64) {
  world = model.random_world(seed)
  printed = printout.of(world).turns.map(turn => turn.slot)
  expect printed.sorted_by(slot => slot.start) == world.slots.filter(slot => slot.start < world.end)
}

test "the printed reasons add up to the printed shortfall, the largest first" (seed: u64) {
  for turn in printout.of(model.random_world(seed)).turns {
    amounts = turn.rows.map(row => row.liters)
    expect turn.short == max(turn.due - turn.arrived - turn.traveling, 0)
    expect amounts.sum() == turn.short
    expect amounts.is_empty() == (turn.short == 0)
    expect amounts.reversed().is_sorted() and not amounts.has(0)
  }
}

test "the printed balance adds up, and so do the gardens and their episodes" (seed: u64) {
  printed = printout.of(model.random_world(seed))
  admitted = printed.balance["Admitted at the source"]
  expect printed.balance.values().sum() - admitted == admitted
  expect printed.gardens.sum(garden => garden.total) == printed.balance["Delivered to gardens"]
  for garden in printed.gardens { expect garden.episodes.sum() == garden.total }
}

test "each line of the printed balance is the model's" (seed: u64) {
  world = model.random_world(seed)
  ending = world.play()
  balance = printout.of(world).balance
  moving = ending.moving.sum(slugs => slugs.sum(slug => slug.liters))
  expect balance["Delivered to gardens"] == ending.arrivals.sum(arrival => arrival.slug.liters)
  expect balance["Lost by seepage"] == ending.seeped
  expect balance["Lost by spilling"] == ending.spilled
  expect balance["Still in the channels"] == ending.standing.sum() + moving
}

test "the source is printed with the usual flow less the recorded flow" (seed: u64) {
  world = model.random_world(seed)
  for turn in printout.of(world).turns {
    minutes = world.minutes_of(turn.slot)
    expect turn.due == minutes.sum(at => model.in_minute(world.usual, at))
    if turn.short == 0 { continue }
    missing = turn.due - minutes.sum(at => world.admitted(at))
    expect turn.put_down_to("low flow at the source") == max(missing, 0)
    expect turn.put_down_to("made up by high flow at the source") == min(missing, 0)
  }
}

test "however low the flow, a well-kept turn names no gate and no neighbor" (seed: u64) {
  for turn in printout.of(model.random_world(seed).well_kept()).turns {
    expect not turn.rows.any(row => row.reason.contains("gate"))
    expect turn.elsewhere.is_empty()
  }
}

test "seepage and filling are what a perfect keeper would have lost to each" (seed: u64) {
  world = model.random_world(seed)
  for turn in printout.of(world).turns {
    if turn.short == 0 { continue }
    best = world.play(favored: turn.slot)
    var filled = 0, kept = 0
    for id in world.route(turn.slot.garden) {
      for admitted_at in world.minutes_of(turn.slot) {
        tick = best.ticks[id].get(admitted_at + world.delay_to_gate(id)) else break
        filled += max(tick.stood_after - tick.stood_before, 0)
        kept += tick.inflow - tick.passed
      }
    }

    expect turn.put_down_to("filling dry channels") == filled
    expect turn.put_down_to("seepage on the way") == kept - filled
  }
}

test "a turn that a gate harmed names each garden that got its water, and how much" (seed: u64) {
  world = model.random_world(seed)
  ending = world.play()
  for turn in printout.of(world).turns {
    slot = turn.slot
    others = List
      .filled_by(world.ditches.size, id => (id, ending.received(id, slot)))
      .filter(((id, amount)) => id != slot.garden and amount > 0)
    was_harmed = world.saved(world.play(favored: slot), slot) > world.saved(ending, slot)
    expect turn.arrived == ending.received(slot.garden, slot)
    expect turn.arrived + turn.traveling == world.saved(ending, slot)
    expect turn.elsewhere.sorted() == if was_harmed { others } else { [] }
  }
}
