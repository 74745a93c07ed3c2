// What became of one turn's water.
//
// Each minute of a turn is run twice at the flow that was really recorded: with the gates as they
// stood, and with a clear route to the garden. Gates are blamed only for the difference.
import ./blame { Blame }
import ./layout { ReachId }
import ./logbook { Turn }
import ./network { Portion }
import ./runs { Runs }
import ./units { Liters }

pub type Account {
  pub readonly turn: Turn,
  pub readonly due: Liters = 0,  // at the usual flow, for as much of the turn as has passed
  pub readonly admitted: Liters = 0,
  pub readonly received: Liters = 0,
  pub readonly traveling: Liters = 0,  // toward the garden, when the log ended
  pub readonly filled: Liters = 0,     // what dry beds would have kept even on a clear route
  pub readonly seeped: Liters = 0,     // what would have seeped even on a clear route
  pub readonly blame: Blame,
  pub readonly elsewhere: Map<ReachId, Liters>,  // what other gardens got of it
}
  // Every liter that a turn is short has exactly one reason.
  claim @due - @received - @traveling == (@due - @admitted) + @filled + @seeped + @blame.total()

  // Gates are never blamed for water that the source didn't give, or that the garden got.
  claim @blame.total() <= @admitted - @received

pub fn Account.new(turn: Turn) -> Account { Account { turn, blame: Blame.new(), elsewhere: Map() } }

// This is negative if the garden gets more than it's due.
pub fn Account.shortfall(self) -> Int { @due - @received - @traveling }

// This is negative if the source gave more than usual.
pub fn Account.source_shortfall(self) -> Int { @due - @admitted }

// Ties the account's claims to the two figures that the report asks for.
pub proof fn reasons_add_up(tally: Account) {
  claim tally.source_shortfall() + tally.admitted == tally.due
  claim tally.shortfall()
    == tally.source_shortfall() + tally.filled + tally.seeped + tally.blame.total()
}

pub fn Account.add_minute(edit self, due: Liters, water: Runs, has_arrived: Bool) {
  claim @turn == old @turn
    and @due == old @due + due
    and @admitted == old @admitted + water.admitted

  @blame.charge(water.missing)
  @due += due
  @admitted += water.admitted
  if has_arrived { @received += water.actual } else { @traveling += water.actual }
  @filled += water.filled
  @seeped += water.seeped
}

// Notes what other gardens got of one minute's water.
pub fn Account.add_strays(edit self, portions: [Portion]) {
  for portion in portions {
    if portion.fate == :delivered and portion.reach != @turn.garden {
      @elsewhere.get_or_insert(portion.reach, 0) += portion.liters
    }
  }
}
