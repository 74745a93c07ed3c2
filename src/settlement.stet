// Adds up every turn's debts and gifts, by garden and by pair of gardens.
import ./account { Account }
import ./clock
import ./layout { Layout, StretchId }
import ./paybacks { Payback }
import ./replay
import ./takings { Takings }
import ./units { Liters, TotalLiters, most_in_all }

pub data Position {
  due: TotalLiters = 0,
  arrived: TotalLiters = 0,
  taken_from: TotalLiters = 0,
  took: TotalLiters = 0,
  gave: TotalLiters = 0,
  was_given: TotalLiters = 0,
}

// This is positive if the garden is owed water.
pub fn Position.net(self) -> Int { @taken_from + @gave - @took - @was_given }

// What one garden owes another for all of its turns, before any canceling.
pub data Debt { taker: StretchId, holder: StretchId, liters: Liters }

pub data Settlement {
  positions: List<Position>,  // by stretch
  debts: List<Debt>,          // the largest first
  paybacks: List<Payback>,
}

pub spec fn Settlement.fits(self, oasis: Layout) -> Bool {
  @positions.size == oasis.places.size
    and every debt in @debts { max(debt.taker, debt.holder) < oasis.places.size }
    and every payback in @paybacks { max(payback.payer, payback.payee) < oasis.places.size }
}

// A total over the garden's own turns.
spec fn held(accounts: [Account], garden: Int, liters: fn(Account) -> Int) -> Int {
  accounts.sum(account => if account.turn.garden == garden { liters(account) } else { 0 })
}

spec fn most_owed(account: Account) -> Int {
  min(account.blame.total(), max(account.due - account.received - account.traveling, 0))
}

// Whether a garden's position has the totals of its turns and gifts, and debts that they allow.
spec fn Position.follows(self, accounts: [Account], garden: StretchId) -> Bool {
  @due == held(accounts, garden, account => account.due)
    and @arrived == held(accounts, garden, account => account.received)
    and @gave
      == accounts.sum(account => if account.turn.giver == garden { account.admitted } else { 0 })
    and @was_given == held(accounts, garden, account => if account.turn.giver is none {
      0
    } else {
      account.admitted
    })
    and @taken_from <= held(accounts, garden, most_owed)
    and @took <= accounts.sum(account => account.strayed_to(garden))
}

pub fn of(oasis: Layout, accounts: [Account]) -> Settlement {
  proved require replay.can_add_up(accounts, clock.latest)
  proved require every account in accounts { account.fits_layout(oasis) }
  claim result.fits(oasis)
  claim every garden, position in result.positions { position.follows(accounts, garden) }

  // The nets add up to zero, and the paybacks bring every one to zero.
  claim result.positions.sum(position => position.net()) == 0
  claim paybacks.settle(result.paybacks, result.positions.map(position => position.net()))

  var ledger = Ledger { positions: List.filled(oasis.places.size, Position {}), pairs: Map() }
  for index, account in accounts {
    invariant ledger.positions.size == oasis.places.size and ledger.is_within(accounts[..index])
    invariant every garden, position in ledger.positions {
      position.follows(accounts[..index], garden)
    }

    ledger.add_turn(account)
    ledger.add_debts(account.turn.garden, takings.owed_for(account))
  }

  Ledger { positions, pairs } = take ledger
  debts = pairs
    .map(((taker, holder), liters) => Debt { taker, holder, liters })
    .sorted_by(debt => (-debt.liters, debt.taker, debt.holder))
  planned = paybacks.plan(positions.map(position => position.net()))
  Settlement { positions, debts, paybacks: planned }
}

// The totals so far.
type Ledger {
  positions: List<Position>,
  pairs: Map<(StretchId, StretchId), Liters>,  // by taker and holder
}
  claim @positions.sum(position => position.net()) == 0
  claim every pair, _ in @pairs { max(pair.0, pair.1) < @positions.size }

spec fn Ledger.owed(self) -> Int { @pairs.values().sum() }

// Whether the totals are within those of these accounts, which shows that they can't overflow.
spec fn Ledger.is_within(self, accounts: [Account]) -> Bool {
  admitted = accounts.sum(account => account.admitted)
  @owed() <= admitted and every position in @positions {
    position.due <= accounts.sum(account => account.due)
      and max(position.arrived, max(position.gave, position.was_given)) <= admitted
      and max(position.taken_from, position.took) <= @owed()
  }
}

fn Ledger.add_turn(edit self, account: Account) {
  proved require max(account.turn.garden, account.turn.giver else 0) < @positions.size
  proved require every position in @positions {
    position.due + account.due <= most_in_all
      and max(position.arrived, max(position.gave, position.was_given)) + account.admitted
        <= most_in_all
  }

  holder = account.turn.garden
  @positions[holder].due += account.due
  @positions[holder].arrived += account.received
  if account.turn.giver is some(giver) {
    @positions[giver].gave += account.admitted
    @positions[holder].was_given += account.admitted
  }
}

fn Ledger.add_debts(edit self, holder: StretchId, owed: Takings) {
  proved require holder < @positions.size
    and every taker, liters in owed { liters == 0 or taker < @positions.size }
  proved require @owed() + takings.total(owed) <= most_in_all
  proved require every position in @positions { max(position.taken_from, position.took) <= @owed() }
  claim @owed() == (old self).owed() + takings.total(owed)
  claim @positions.size == (old @positions).size and every garden, position in @positions {
    before = (old @positions)[garden]
    position == Position { ..before, taken_from: position.taken_from, took: position.took }
      and position.taken_from
        == before.taken_from + (if garden == holder { takings.total(owed) } else { 0 })
      and position.took == before.took + takings.part(owed, garden)
  }

  for taker, liters in owed {
    spec done = takings.total(owed) - _rest.entry_list().sum(entry => entry.value)

    invariant @owed() == (old self).owed() + done
    invariant @positions.size == (old @positions).size and every garden, position in @positions {
      before = (old @positions)[garden]
      position == Position { ..before, taken_from: position.taken_from, took: position.took }
        and position.taken_from == before.taken_from + (if garden == holder { done } else { 0 })
        and position.took
          == before.took + (if _rest.has(garden) { 0 } else { takings.part(owed, garden) })
    }

    if liters == 0 { continue }
    @positions[holder].taken_from += liters
    @positions[taker].took += liters
    @pairs.get_or_insert((taker, holder), 0) += liters
  }
}
