// Adds up every turn's debts and gifts, by garden and by pair of gardens.
import ./account { Account }
import ./layout { Layout, ReachId }
import ./paybacks { Payback }
import ./takings
import ./units { Liters }

pub data Position {
  due: Liters = 0,
  arrived: Liters = 0,
  taken_from: Liters = 0,
  took: Liters = 0,
  gave: Liters = 0,
  was_given: Liters = 0,
}

// This is positive if the garden is owed water.
pub fn Position.net(self) -> Int { @taken_from + @gave - @took - @was_given }

// What one garden owes another for all of its turns, before any canceling.
pub data Debt { taker: ReachId, holder: ReachId, liters: Liters }

pub data Settlement {
  positions: List<Position>,  // by reach
  debts: List<Debt>,          // the largest first
  paybacks: List<Payback>,
}

pub fn of(oasis: Layout, accounts: [Account]) -> Settlement {
  var positions = List.filled(oasis.places.size, Position {})
  var pairs = Map<(ReachId, ReachId), Liters>()
  for tally in accounts {
    holder = tally.turn.garden
    positions[holder].due += tally.due
    positions[holder].arrived += tally.received
    if tally.turn.giver is some(giver) {
      positions[giver].gave += tally.admitted
      positions[holder].was_given += tally.admitted
    }

    for taker, liters in takings.owed_for(tally) {
      positions[holder].taken_from += liters
      positions[taker].took += liters
      if liters > 0 { pairs.get_or_insert((taker, holder), 0) += liters }
    }
  }

  debts = pairs
    .map(((taker, holder), liters) => Debt { taker, holder, liters })
    .sorted_by(debt => (-debt.liters, debt.taker, debt.holder))
  Settlement {
    positions,
    debts,
    paybacks: paybacks.plan(positions.map(position => position.net())),
  }
}
