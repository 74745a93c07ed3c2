// What became of one turn's water.
//
// Each minute of a turn is run twice at the flow that was really recorded: with the gates as they
// stood, and with a clear route to the garden. Gates are blamed only for the difference.
import ./blame { Blame }
import ./clock { Minute }
import ./layout { Layout, StretchId }
import ./logbook { Logbook, Turn }
import ./network { Portion }
import ./route { Detour }
import ./runs { Runs }
import ./units { Liters }

// What another garden received of the turn's water while one detour lasted.
pub data Stray { detour: Detour, liters: Liters }

pub spec fn liters_of(strays: [Stray]) -> Int { strays.sum(stray => stray.liters) }

// All that another garden received of the turn's water.
pub data Gain {
  strays: List<Stray> = [],  // of the water that was in time
  late: Liters = 0,          // of the later water, which nobody owes
}

pub spec fn Gain.total(self) -> Int { liters_of(@strays) + @late }

pub fn Gain.liters(self) -> Liters {
  proved require @total() <= Int.max_value()
  claim result == @total()

  var liters = @late
  for stray in @strays { liters += stray.liters }
  liters
}

pub type Account {
  pub readonly turn: Turn,
  pub readonly due: Liters = 0,  // at the usual flow, for as much of the turn as has passed
  pub readonly admitted: Liters = 0,
  pub readonly received: Liters = 0,
  pub readonly traveling: Liters = 0,  // toward the garden, when the log ended
  pub readonly filled: Liters = 0,     // what dry beds would have kept even on a clear route
  pub readonly seeped: Liters = 0,     // what would have seeped even on a clear route
  pub readonly doubtful: Liters = 0,   // turned away too near the log's end to be charged
  pub readonly blame: Blame,
  pub readonly elsewhere: Map<StretchId, Gain>,
}
  // Every liter that a turn is short has exactly one reason.
  claim @due - @received - @traveling
    == (@due - @admitted) + @filled + @seeped + @doubtful + @blame.total()

  // Gates are never blamed for water that the source didn't give, or that the garden got.
  claim @blame.total() <= @admitted - @received

pub fn Account.new(turn: Turn) -> Account { Account { turn, blame: Blame.new(), elsewhere: Map() } }

// Whether the layout and the log have all that the account refers to.
pub spec fn Account.fits(self, oasis: Layout, log: Logbook) -> Bool {
  @turn.start >= log.start()
    and every spell, _ in @blame.charges { spell.fits(oasis, log) }
    and @fits_layout(oasis)
}

pub spec fn Account.fits_layout(self, oasis: Layout) -> Bool {
  @turn.fits(oasis) and @names_others(oasis) and @strayed() <= @admitted
}

pub spec fn Account.names_others(self, oasis: Layout) -> Bool {
  every garden, _ in @elsewhere { garden < oasis.places.size and garden != @turn.garden }
}

// This is negative if the garden gets more than it's due.
pub fn Account.shortfall(self) -> Int { @due - @received - @traveling }

// This is negative if the source gave more than usual.
pub fn Account.source_shortfall(self) -> Int { @due - @admitted }

pub spec fn Account.strayed(self) -> Int { @elsewhere.values().sum(gain => gain.total()) }

pub spec fn Account.strayed_to(self, garden: StretchId) -> Int {
  if @elsewhere.get(garden) is some(gain) { gain.total() } else { 0 }
}

// Whether other gardens have gained no more since `before` than these portions brought them.
pub spec fn Account.strays_within(self, before: Account, portions: [Portion]) -> Bool {
  @strayed() <= before.strayed() + network.liters_of(portions) and every garden: StretchId {
    @strayed_to(garden) <= before.strayed_to(garden) + network.delivered_to(portions, garden)
  }
}

// Adds one minute's water, as it ran down the route and as it ended up in the whole oasis. Minutes
// have to come in order.
pub fn Account.add_minute(
  edit self,
  oasis: Layout,
  log: Logbook,
  minute: Minute,
  water: Runs,
  portions: [Portion],
) {
  spec due = oasis.usual_flow.exact_liters_in(minute)
  proved require max(@due + due, @admitted + water.admitted) <= Int.max_value()
  proved require @strayed() + network.liters_of(portions) <= Int.max_value()
  proved require log.gates.size == oasis.places.size and @turn.garden < oasis.places.size
  proved require every portion in portions {
    network.can_enter(oasis, log.gates, minute, portion.stretch, portion.at)
  }

  claim @turn == old @turn
    and @due == old @due + due
    and @admitted == old @admitted + water.admitted
  claim @strays_within(old self, portions)
  claim if (old self).names_others(oasis) { @names_others(oasis) }

  // Gates answer for the whole loss if the water was due at the garden's own gate before the log's
  // last minute, and otherwise for none of it.
  claim @blame.total() - (old @blame).total()
    == if minute + oasis.places[@turn.garden].minutes_to_head < log.end {
      water.clear - water.actual
    } else {
      0
    }

  // The log can't tell whether later water would have arrived, so no gate is charged for it, and
  // nobody owes it.
  is_in_time = minute + oasis.places[@turn.garden].minutes_to_head < log.end
  if is_in_time {
    @add_strays(oasis, log, minute, portions)
    @blame.charge(water.missing)
  } else {
    @add_late_gains(proof_only(oasis), portions)
    @doubtful += water.clear - water.actual
  }

  has_arrived = minute + oasis.minutes_to_end(@turn.garden) < log.end
  if has_arrived { @received += water.actual } else { @traveling += water.actual }
  @due += oasis.usual_flow.liters_in(minute)
  @admitted += water.admitted
  @filled += water.filled
  @seeped += water.seeped
}

fn Account.went_elsewhere(self, portion: Portion) -> Bool {
  portion.fate == :delivered and portion.stretch != @turn.garden
}

// Traces what other gardens got of one minute's water to the gates that turned it aside.
fn Account.add_strays(edit self, oasis: Layout, log: Logbook, minute: Minute, portions: [Portion]) {
  proved require @strayed() + network.liters_of(portions) <= Int.max_value()
  proved require log.gates.size == oasis.places.size and @turn.garden < oasis.places.size
  proved require every portion in portions {
    network.can_enter(oasis, log.gates, minute, portion.stretch, portion.at)
  }

  claim @strays_within(old self, portions)
  claim if (old self).names_others(oasis) { @names_others(oasis) }

  for index, portion in portions {
    invariant @strays_within(old self, portions[..index])

    if not @went_elsewhere(portion) { continue }
    edit strays = @elsewhere.get_or_insert(portion.stretch, Gain {}).strays

    // Finding the detour afresh each minute would slow down a replay with many gates open.
    if edit strays.last() is some(last) and minute < last.detour.until {
      last.liters += portion.liters
    } else {
      detour = route.detour(oasis, log, @turn, minute, portion.stretch)
      strays.push(Stray { detour, liters: portion.liters })
    }
  }
}

fn Account.add_late_gains(edit self, oasis: ProofOnly<Layout>, portions: [Portion]) {
  proved require @strayed() + network.liters_of(portions) <= Int.max_value()
  proved require every portion in portions { portion.stretch < oasis.places.size }
  claim @strays_within(old self, portions)
  claim if (old self).names_others(oasis) { @names_others(oasis) }

  for index, portion in portions {
    invariant @strays_within(old self, portions[..index])

    if @went_elsewhere(portion) {
      @elsewhere.get_or_insert(portion.stretch, Gain {}).late += portion.liters
    }
  }
}
