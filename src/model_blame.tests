// What the report should say about the gates of one of the model's worlds. Like the model, this
// calls none of the program's code.
import ./model { Slot, World, hours }

pub fn changes_at(world: World, gate: Int, at: Int) -> Bool {
  world.is_open(gate, at) != world.is_open(gate, at - 1)
}

// The reason to give for a gate that was wrong for a turn in the minute `at`.
pub fn story(world: World, slot: Slot, gate: Int, at: Int) -> Text {
  delay = world.delay_to_gate(gate)
  (came, gone) = (slot.start + delay, slot.end + delay)
  times = world.moves.map(move => move.at).filter(time => changes_at(world, gate, time))
  since: Int? = times.last_where(time => time <= at)
  until: Int? = times.first_where(time => at < time < gone)
  first = if since is some(time) { cite(world, gate, time) } else { "" }
  second = if until is some(time) { cite(world, gate, time) } else { "" }

  words = if world.is_open(gate, at) {
    "opened at {first} and " + if until is none { "left open" } else { "closed at {second}" }
  } else if since is some(time) and time >= came {
    ending = if until is none { ", {gone - time} min early" } else { " and reopened at {second}" }
    "closed at {first}{ending}"
  } else if until is some(time) {
    "opened at {second}, {time - came} min late"
  } else if since is none {
    "wasn't opened"
  } else {
    "closed at {first} and left closed"
  }

  "gate d{gate} {words}"
}

// Of a minute's entries for a gate, cites the last that didn't just repeat the one before it.
fn cite(world: World, gate: Int, at: Int) -> Text {
  var number = 0, latest = ""
  for index, line in world.log_text().lines() {
    if line.starts_with(hours(at)) and line.ends_with(" d{gate}") and line != latest {
      number = index + 1
      latest = line
    }
  }

  "{hours(at)} (line {number})"
}
