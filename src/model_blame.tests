// What the report should say about the gates of one of the model's worlds. Like the model, this
// calls none of the program's code.
import ./model { Ending, Slot, Slug, Tick, World, hours }

pub fn changes_at(world: World, gate: Int, at: Int) -> Bool {
  world.is_open(gate, at) != world.is_open(gate, at - 1)
}

// The reason to give for a gate that was wrong for a turn in the minute `at`.
pub fn story(world: World, slot: Slot, gate: Int, at: Int) -> Text {
  delay = world.delay_to_gate(gate)
  (came, gone) = (slot.start + delay, slot.end + delay)
  times = world.moves.map(move => move.at).filter(time => changes_at(world, gate, time))
  since: Int? = times.last_where(time => time <= at)
  until: Int? = times.first_where(time => at < time < gone)
  first = if since is some(time) { cite(world, gate, time) } else { "" }
  second = if until is some(time) { cite(world, gate, time) } else { "" }

  words = if world.is_open(gate, at) {
    "opened at {first} and " + if until is none { "left open" } else { "closed at {second}" }
  } else if since is some(time) and time >= came {
    ending = if until is none { ", {gone - time} min early" } else { " and reopened at {second}" }
    "closed at {first}{ending}"
  } else if until is some(time) {
    "opened at {second}, {time - came} min late"
  } else if since is none {
    "wasn't opened"
  } else {
    "closed at {first} and left closed"
  }

  "gate d{gate} {words}"
}

// Of a minute's entries for a gate, cites the last that didn't just repeat the one before it.
fn cite(world: World, gate: Int, at: Int) -> Text {
  var number = 0, latest = ""
  for index, line in world.log_text().lines() {
    if line.starts_with(hours(at)) and line.ends_with(" d{gate}") and line != latest {
      number = index + 1
      latest = line
    }
  }

  "{hours(at)} (line {number})"
}

// Liters of the water admitted in one minute, and the reason that would be printed for them.
data Share { minute: Int, story: Text, liters: Int }

// What was kept out of a ditch on the route, at its own fork, of the water admitted in `minute`.
fn kept_out(world: World, real: Ending, slot: Slot, id: Int, minute: Int) -> List<Share> {
  at = minute + world.delay_to_gate(id)
  if id == 0 or at >= world.end { return [] }
  parent = world.ditches[id].parent
  var amounts = List<(Int, Int)>()
  if world.is_open(id, at) {
    for other in 1..world.ditches.size {
      if other != id and world.ditches[other].parent == parent {
        amounts.push((other, real.ticks[other][at].inflow))
      }
    }
  } else {
    amounts.push((id, real.ticks[parent][minute + world.delay_to_gate(parent)].passed))
  }

  amounts
    .filter(amount => amount.1 > 0)
    .map(((gate, liters)) => Share { minute, story: story(world, slot, gate, at), liters })
}

// All that each gate turned away of the water that was in time, whether or not it would have
// arrived.
pub fn turned_away(world: World, real: Ending, slot: Slot) -> Map<Text, Int> {
  var shares = List<Share>()
  for id in world.route(slot.garden) {
    for minute in world.minutes_in_time(slot) { shares += kept_out(world, real, slot, id, minute) }
  }

  totals(shares)
}

// A minute of a turn's water that another garden got, and where and when it was turned away.
pub data Stray { garden: Int, gate: Int, at: Int, liters: Int, is_in_time: Bool }

pub fn strays(world: World, real: Ending, slot: Slot) -> List<Stray> {
  var found = List<Stray>()
  for arrival in real.arrivals {
    Slug { admitted_at, liters } = arrival.slug
    if arrival.garden == slot.garden or not (slot.start <= admitted_at < slot.end) { continue }
    (meant, went) = (world.route(slot.garden), world.route(arrival.garden))
    shared = meant.count(id => went.has(id))
    at = admitted_at + world.delay_to_gate(meant[shared])
    gate = if world.is_open(meant[shared], at) { went[shared] } else { meant[shared] }
    is_in_time = world.is_in_time(slot, admitted_at)
    found.push(Stray { garden: arrival.garden, gate, at, liters, is_in_time })
  }

  found
}

// A part of a turn in which the same gates turned its water away, and what that added to its loss.
pub data Lapse { stories: List<Text>, liters: Int }

// This knows no rule for sharing a loss. It only asks what a perfect keeper would have saved, by
// taking over at the start of each lapse and not at its end.
pub fn lapses(world: World, real: Ending, slot: Slot) -> List<Lapse> {
  var found = List<Lapse>()
  var saved_later = world.saved(real, slot)
  var wrong = List<(Int, List<Text>)>()
  for minute in world.minutes_of(slot) {
    shares = world.route(slot.garden).flat_map(id => kept_out(world, real, slot, id, minute))
    stories = shares.map(share => share.story)
    if wrong.last()?.1 != stories { wrong.push((minute, stories)) }
  }

  for (start, stories) in wrong.reversed() {
    saved = world.saved(world.play(favored: Slot { ..slot, start }), slot)
    found.push(Lapse { stories, liters: saved - saved_later })
    saved_later = saved
  }

  found
}

// What each gate should be charged for a turn. Where the program takes each minute down the route,
// this takes the whole turn through each ditch, from two finished plays of the world.
pub fn charges(world: World, slot: Slot) -> Map<Text, Int> {
  (real, best) = (world.play(), world.play(favored: slot))
  minutes = world.minutes_in_time(slot)
  var missing = Map.of(minutes, minute => (minute, List<Share>()))
  for id in world.route(slot.garden) {
    var deficit = List<Share>()
    for minute in minutes {
      at = minute + world.delay_to_gate(id)
      (was, could) = (real.ticks[id][at], best.ticks[id][at])
      loss = could.passed - was.passed
      deficit += missing[minute] + kept_out(world, real, slot, id, minute)
      deficit = draw_earliest(edit deficit, loss + could.stood_after - was.stood_after)
      missing[minute] = draw_earliest(edit deficit, loss)
    }
  }

  totals(minutes.flat_map(minute => missing[minute]))
}

// Removes up to `most` liters from the shares, a minute at a time, and returns what it removed.
fn draw_earliest(edit shares: List<Share>, most: Int) -> List<Share> {
  var drawn = List<Share>(), rest = List<Share>()
  for minute in Set.of(shares.map(share => share.minute).sorted()) {
    var together = totals(shares.filter(share => share.minute == minute))
      .map((text, liters) => Share { minute, story: text, liters })
    drawn += draw(edit together, most - drawn.sum(share => share.liters))
    rest += together
  }

  shares = rest
  drawn
}

// Removes up to `most` liters from the shares, in proportion, and returns what it removed.
fn draw(edit shares: List<Share>, most: Int) -> List<Share> {
  var left = min(most, shares.sum(share => share.liters)), drawn = List<Share>()
  for at in 0..shares.size {
    liters = left * shares[at].liters / shares[at..].sum(share => share.liters)
    if liters > 0 { drawn.push(Share { ..shares[at], liters }) }
    shares[at].liters -= liters
    left -= liters
  }

  shares.retain(share => share.liters > 0)
  drawn
}

fn totals(shares: [Share]) -> Map<Text, Int> {
  var found = Map<Text, Int>()
  for share in shares { found.get_or_insert(share.story, 0) += share.liters }
  found
}
