// The way from the source to one garden, and which gates turned water away from it.
import ./clock { Minute }
import ./layout { Layout, ReachId }
import ./logbook { Gate, Logbook }
import ./network { Network }
import ./runs { Runs, Stretch }

// The time that a gate spent in one position, after it had been changed `changes` times.
pub data Spell { gate: ReachId, changes: Size }

pub fn Spell.is_open(self) -> Bool { logbook.is_open_after(@changes) }

pub type Route { stretches: List<Stretch> }  // from the source down

// Both runs find the beds just as wet as they really are in `channels`.
pub fn Route.new(oasis: Layout, channels: Network, garden: ReachId) -> Route {
  var stretches = List<Stretch>(), next: ReachId? = garden
  while next is some(id) {
    stretches.push(Stretch.new(id, channels.beds[id]))
    next = oasis.places[id].parent
  }

  stretches.reverse()
  Route { stretches }
}

// Follows one minute's water to the garden, or until the log ends. Minutes have to come in order.
pub fn Route.follow(edit self, oasis: Layout, log: Logbook, minute: Minute) -> Runs {
  var water = Runs.new(log.admitted_in(minute))
  for edit stretch in @stretches {
    place = oasis.places[stretch.id]
    at = minute + place.minutes_to_head
    if at >= log.end { break }
    pass_gate(edit water, oasis, log.gates, stretch.id, at)
    water.cross(edit stretch, place.reach, at)
  }

  water
}

// Where the route's own gate was closed, that's the cause, whichever other gate the water then went
// through.
fn pass_gate(edit water: Runs, oasis: Layout, gates: [Gate], gate: ReachId, at: Minute) {
  parent = oasis.places[gate].parent else return
  own = spell_at(gates, gate, at)
  if not own.is_open() {
    water.divert(own, water.actual)
    return
  }

  parcels = network.fork(oasis, gates, parent, at, water.actual)
  for index, parcel in parcels {
    invariant parcels[index..].sum(each => each.liters) <= water.actual

    if parcel.reach != gate {
      water.divert(spell_at(gates, parcel.reach, at), parcel.liters)
    }
  }
}

fn spell_at(gates: [Gate], gate: ReachId, at: Minute) -> Spell {
  Spell { gate, changes: gates[gate].changes_by(at) }
}
