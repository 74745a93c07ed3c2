// The way from the source to one garden, and which gates turned water away from it.
import ./clock { Minute }
import ./layout { Layout, StretchId }
import ./logbook { Gate, Logbook, Turn }
import ./network { Network }
import ./runs { Runs, Leg }

// The time that a gate spent in one position, after it had been changed `changes` times.
pub data Spell { gate: StretchId, changes: Size }

pub fn Spell.is_open(self) -> Bool { logbook.is_open_after(@changes) }

pub spec fn Spell.fits(self, oasis: Layout, log: Logbook) -> Bool {
  @gate < oasis.places.size and @gate < log.gates.size and @changes <= log.gates[@gate].changes.size
}

// Whether some of a turn's water, on reaching the gate, would find it in this spell.
pub spec fn is_met(oasis: Layout, gates: [Gate], turn: Turn, spell: Spell) -> Bool {
  place = oasis.places.get(spell.gate) else return false
  gate = gates.get(spell.gate) else return false
  any at in turn.start + place.minutes_to_head..turn.end + place.minutes_to_head {
    gate.changes.count(change => change.at <= at) == spell.changes
  }
}

// Whether a turn met the gate closed on the way to its garden, or open at a fork on that way.
pub spec fn stood_wrong(oasis: Layout, gates: [Gate], turn: Turn, spell: Spell) -> Bool {
  place = oasis.places.get(spell.gate) else return false
  fork = place.parent else return false
  is_met(oasis, gates, turn, spell)
    and oasis.leads_to(fork, turn.garden)
    and (spell.changes % 2 == 1) != oasis.leads_to(spell.gate, turn.garden)
}

pub spec fn blames_fairly(water: Runs, oasis: Layout, gates: [Gate], turn: Turn) -> Bool {
  every lost in water.missing { stood_wrong(oasis, gates, turn, lost.spell) }
}

pub type Route {
  pub readonly turn: Turn,
  legs: List<Leg>,  // from the source down
}

// Whether this is the way to the turn's garden, and only gates that stood wrong are in its
// deficits.
pub spec fn Route.is_fair(self, oasis: Layout, gates: [Gate]) -> Bool {
  every leg in @legs {
    oasis.leads_to(leg.id, @turn.garden) and every spell: Spell {
      if leg.deficit.has(spell) { stood_wrong(oasis, gates, @turn, spell) }
    }
  }
}

pub spec fn Route.is_ready(self, oasis: Layout, minute: Int) -> Bool {
  every leg in @legs {
    oasis.places.get(leg.id) is some(place)
      and leg.is_ready(place.stretch, minute + place.minutes_to_head)
  }
}

// Both runs find the beds just as wet as they really are in `channels`.
pub fn Route.new(oasis: Layout, channels: Network, turn: Turn) -> Route {
  proved require channels.fits(oasis) and turn.garden < oasis.places.size
  claim result.is_ready(oasis, channels.now)
  claim result.turn == turn and every gates: List<Gate> { result.is_fair(oasis, gates) }

  var legs = List<Leg>(), id = turn.garden
  loop {
    invariant if id < oasis.places.size { oasis.leads_to(id, turn.garden) }

    legs.push(Leg.new(id, channels.beds[id]))
    parent = oasis.places[id].parent else break
    proof layout.one_way(oasis, parent, id, turn.garden)
    id = parent
  }

  legs.reverse()
  Route { turn, legs }
}

// Follows one minute's water to the garden, or until the log ends. Minutes have to come in order.
pub fn Route.follow(edit self, oasis: Layout, log: Logbook, minute: Minute) -> Runs {
  proved require log.fits(oasis) and minute >= log.start() and @is_ready(oasis, minute)
  proved require @turn.fits(oasis) and @turn.start <= minute < @turn.end
  proved require @is_fair(oasis, log.gates)
  claim @is_ready(oasis, minute + 1)
  claim @turn == old @turn and result.admitted == log.recorded_liters(minute)
  claim @is_fair(oasis, log.gates) and blames_fairly(result, oasis, log.gates, @turn)

  var water = Runs.new(minute, log.admitted_in(minute))
  for edit leg in @legs {
    invariant @is_fair(oasis, log.gates) and blames_fairly(water, oasis, log.gates, @turn)

    place = oasis.places[leg.id]
    at = minute + place.minutes_to_head
    if at >= log.end { break }
    pass_gate(edit water, oasis, log.gates, proof_only(@turn), leg.id, at)
    water.cross(edit leg, place.stretch, at)
  }

  water
}

// Which gate answers for the water that leaves the route at a fork.
type Fault =
  | own_gate(Spell)  // for all of it, whichever other gate it then went through
  | other_gates      // each for what went through it

// A gate's charge and a garden's debt both go by this, so the debt is in the row that was charged.
fn fault_at(gates: [Gate], own_gate: StretchId, at: Minute) -> Fault {
  require own_gate < gates.size

  own = spell_at(gates, own_gate, at)
  if own.is_open() { :other_gates } else { :own_gate(own) }
}

// Takes from the water what didn't go through the route's own gate at a fork.
fn pass_gate(
  edit water: Runs,
  oasis: Layout,
  gates: [Gate],
  turn: ProofOnly<Turn>,
  gate: StretchId,
  at: Minute,
) {
  proved require gates.size == oasis.places.size
  proved require gate < oasis.places.size and oasis.leads_to(gate, turn.garden)
  proved require turn.start <= at - oasis.places[gate].minutes_to_head < turn.end
  proved require blames_fairly(water, oasis, gates, turn)
  claim blames_fairly(water, oasis, gates, turn)

  parent = oasis.places[gate].parent else return
  proof layout.one_way(oasis, parent, gate, turn.garden)
  prove is_met(oasis, gates, turn, spell_at(gates, gate, at))
  match fault_at(gates, gate, at) {
    :own_gate(spell) => water.divert(spell, water.actual)
    :other_gates => {
      parcels = network.fork(oasis, gates, parent, at, water.actual)
      for index, parcel in parcels {
        invariant parcels[index..].sum(each => each.liters) <= water.actual

        if parcel.stretch == gate { continue }
        water.divert(spell_at(gates, parcel.stretch, at), parcel.liters)
      }
    }
  }
}

// What turns a turn's water aside toward another garden, until the water admitted in `until`.
pub data Detour { spell: Spell, until: Int }

// Finds what turned aside the water of this minute that reached `garden`.
pub fn detour(
  oasis: Layout,
  log: Logbook,
  turn: Turn,
  minute: Minute,
  garden: StretchId,
) -> Detour {
  proved require log.gates.size == oasis.places.size
    and max(turn.garden, garden) < oasis.places.size
  proved require minute + oasis.places[garden].minutes_to_head <= clock.latest

  (own_gate, other_gate) = oasis.parting(turn.garden, garden)
  delay = oasis.places[other_gate].minutes_to_head
  at = minute + delay
  spell = match fault_at(log.gates, own_gate, at) {
    :own_gate(own) => own
    :other_gates => spell_at(log.gates, other_gate, at)
  }

  var until = Int(turn.end)
  for gate in [own_gate, other_gate] {
    if log.gates[gate].next_change(at) is some(next) { until = min(until, next.at - delay) }
  }

  Detour { spell, until }
}

fn spell_at(gates: [Gate], gate: StretchId, at: Minute) -> Spell {
  require gate < gates.size

  Spell { gate, changes: gates[gate].changes_by(at) }
}
