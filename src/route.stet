// The way from the source to one garden, and which gate turned water away from it.
import ./clock { Minute }
import ./layout { Layout, ReachId }
import ./logbook { Gate, GateChange }
import ./network { Portion }

// The time that a gate spent in one position, after it had been changed `changes` times.
pub data Spell { gate: ReachId, changes: Size }

type Bearing =
  | arrived
  | on_course(next: ReachId)
  | astray(missed: ReachId, taken: ReachId)  // the two gates at the fork where it left the route

pub type Route { bearings: List<Bearing> }  // by reach

pub fn Route.new(oasis: Layout, garden: ReachId) -> Route {
  var on_route = Map.of_pairs([(garden, Bearing.arrived)]), reach = garden
  while oasis.places[reach].parent is some(parent) {
    on_route[parent] = :on_course(reach)
    reach = parent
  }

  var bearings = List<Bearing>()
  for id, place in oasis.places {
    if on_route.get(id) is some(bearing) {
      bearings.push(bearing)
      continue
    }

    parent = place.parent else panic("the source is on every route")
    bearings.push(match bearings[parent] {
      :arrived => panic("a garden has no branches")
      :on_course(next) => :astray(next, id)
      :astray(missed, taken) => :astray(missed, taken)
    })
  }

  Route { bearings }
}

// The gates as they'd stand if they sent all the water along this route from `start` on.
pub fn Route.clear_gates(self, start: Minute) -> List<Gate> {
  var open = Gate.new()
  open.set(true, GateChange { at: start, line: 0 })
  @bearings.map(bearing => if bearing is :astray(_, _) { Gate.new() } else { open })
}

// The spell that turned away a portion of the water admitted in `minute`, if any did. Where the
// route's own gate was closed, that's the cause, whichever other gate the water then went through.
pub fn Route.diverter(
  self,
  oasis: Layout,
  gates: [Gate],
  minute: Minute,
  portion: Portion,
) -> Spell? {
  match @bearings[portion.reach] {
    :on_course(next) if portion.fate == :spilled => spell_met(oasis, gates, minute, next)
    :on_course(_) | :arrived => none
    :astray(missed, taken) => {
      own = spell_met(oasis, gates, minute, missed)
      if own.is_open() { spell_met(oasis, gates, minute, taken) } else { own }
    }
  }
}

pub fn Spell.is_open(self) -> Bool { logbook.is_open_after(@changes) }

// How the water admitted in `minute` found a gate.
fn spell_met(oasis: Layout, gates: [Gate], minute: Minute, gate: ReachId) -> Spell {
  Spell { gate, changes: gates[gate].changes_by(minute + oasis.places[gate].minutes_to_head) }
}
