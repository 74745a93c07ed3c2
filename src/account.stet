// What became of one turn's water.
//
// Each minute of a turn is run twice at the flow that was really recorded: with the gates as they
// stood, and with a clear route to the garden. Gates are blamed only for the difference.
import ./blame { Blame, Diversion }
import ./layout { ReachId }
import ./logbook { Turn }
import ./network { Fate, Portion, liters_with }
import ./route { Spell }
import ./units { Liters }

pub type Account {
  pub readonly turn: Turn,
  pub readonly due: Liters = 0,  // at the usual flow, for as much of the turn as has passed
  pub readonly admitted: Liters = 0,
  pub readonly received: Liters = 0,
  pub readonly traveling: Liters = 0,  // toward the garden, when the log ended
  pub readonly filled: Liters = 0,     // what dry beds would have kept even on a clear route
  pub readonly seeped: Liters = 0,     // what would have seeped even on a clear route
  pub readonly blame: Blame,
  pub readonly elsewhere: Map<ReachId, Liters>,  // what other gardens got of it
}
  // Every liter that a turn is short has exactly one reason.
  claim @due - @received - @traveling == (@due - @admitted) + @filled + @seeped + @blame.total()

  // Gates are never blamed for water that the source didn't give, or that the garden got.
  claim @blame.total() <= @admitted - @received

pub fn Account.new(turn: Turn) -> Account { Account { turn, blame: Blame.new(), elsewhere: Map() } }

// This is negative if the garden gets more than it's due.
pub fn Account.shortfall(self) -> Int { @due - @received - @traveling }

// This is negative if the source gave more than usual.
pub fn Account.source_shortfall(self) -> Int { @due - @admitted }

// Ties the account's claims to the two figures that the report asks for.
pub proof fn reasons_add_up(tally: Account) {
  claim tally.source_shortfall() + tally.admitted == tally.due
  claim tally.shortfall()
    == tally.source_shortfall() + tally.filled + tally.seeped + tally.blame.total()
}

// One minute's water, followed down the channels both ways.
pub data Runs { due: Liters, admitted: Liters, actual: List<Portion>, clear: List<Portion> }

pub fn Account.add_minute(edit self, runs: Runs, diverter: fn(Portion) -> Spell?) {
  require total(runs.clear, :spilled) == 0
  proved require network.liters_of(runs.clear) == runs.admitted
  claim @turn == old @turn
    and @due == old @due + runs.due
    and @admitted == old @admitted + runs.admitted

  proof fates_add_up(runs.clear)
  var on_course = List<Portion>(), diversions = List<Diversion>()
  for portion in runs.actual {
    if diverter(portion) is some(spell) {
      diversions.push(Diversion { spell, liters: portion.liters })
      if portion.fate == :delivered { @elsewhere.get_or_insert(portion.reach, 0) += portion.liters }
    } else {
      on_course.push(portion)
    }
  }

  received = total(on_course, :delivered)
  traveling = total(on_course, :traveling)
  possible = total(runs.clear, :delivered) + total(runs.clear, :traveling)
  @blame.add_minute(diversions, loss: possible - received - traveling)
  @due += runs.due
  @admitted += runs.admitted
  @received += received
  @traveling += traveling
  @filled += total(runs.clear, :filled)
  @seeped += total(runs.clear, :seeped)
}

fn total(portions: [Portion], fate: Fate) -> Liters {
  claim result == liters_with(portions, fate)

  portions.sum(portion => if portion.fate == fate { portion.liters } else { 0 })
}

proof fn fates_add_up(portions: [Portion]) {
  claim network.liters_of(portions)
    == liters_with(portions, :delivered)
      + liters_with(portions, :seeped)
      + liters_with(portions, :filled)
      + liters_with(portions, :spilled)
      + liters_with(portions, :traveling)
}
