// What other gardens owe for one turn: the water that gates cost it, as far as they received it.
import ./account { Account, Stray, liters_of }
import ./layout { StretchId }
import ./route { Spell }
import ./units { Liters }

// Liters by garden.
pub type Takings = Map<StretchId, Liters>

// What gardens received of each gate's row.
type Rows = Map<Spell, Takings>

pub spec fn total(takings: Takings) -> Int { takings.values().sum() }
pub spec fn part(takings: Takings, garden: StretchId) -> Int { takings.get(garden) else 0 }

spec fn total_in(rows: Rows) -> Int { rows.values().sum(row => total(row)) }

spec fn part_in(rows: Rows, garden: StretchId) -> Int {
  rows.values().sum(row => part(row, garden))
}

pub fn owed_for(account: Account) -> Takings {
  proved require account.strayed() <= Int.max_value()

  // No garden owes more of a turn than it received of it.
  claim every garden: StretchId { part(result, garden) <= account.strayed_to(garden) }

  // A turn is never owed more than gates cost it, or than it's short.
  claim total(result) <= account.blame.total()
  claim total(result) <= max(account.due - account.received - account.traveling, 0)

  var rows = received_by_row(account), totals = Takings()
  for spell, charge in account.blame.charges {
    invariant total(totals) + _rest.entry_list().sum(entry => entry.value) <= account.blame.total()
    invariant total_in(rows) <= Int.max_value()
    invariant every garden: StretchId {
      part(totals, garden) + part_in(rows, garden) <= account.strayed_to(garden)
    }

    received = rows.swap_remove(spell) else continue
    add(edit totals, limited_to(received, charge))
  }

  // High flow can leave a turn less short than its gates' rows, or not short at all.
  limited_to(totals, max(account.shortfall(), 0))
}

fn add(edit totals: Takings, more: Takings) {
  proved require total(totals) + total(more) <= Int.max_value()
  claim total(totals) == total(old totals) + total(more)
  claim every garden: StretchId {
    part(totals, garden) == part(old totals, garden) + part(more, garden)
  }

  for garden, liters in more { totals.get_or_insert(garden, 0) += liters }
}

// What other gardens received of the water that was in time, in all and by garden.
spec fn traced(account: Account) -> Int {
  account.elsewhere.values().sum(gain => liters_of(gain.strays))
}

spec fn traced_to(account: Account, garden: StretchId) -> Int {
  if account.elsewhere.get(garden) is some(gain) { liters_of(gain.strays) } else { 0 }
}

fn received_by_row(account: Account) -> Rows {
  proved require account.strayed() <= Int.max_value()
  claim total_in(result) == traced(account) <= account.strayed()
  claim every garden: StretchId { part_in(result, garden) == traced_to(account, garden) }

  var rows = Rows()
  for garden, gain in account.elsewhere {
    invariant total_in(rows) + _rest.entry_list().sum(entry => liters_of(entry.value.strays))
      == traced(account)
    invariant total_in(rows) + _rest.entry_list().sum(entry => entry.value.total())
      <= account.strayed()
    invariant every id: StretchId {
      part_in(rows, id) == if _rest.has(id) { 0 } else { traced_to(account, id) }
    }

    add_to_rows(edit rows, garden, gain.strays)
  }

  rows
}

fn add_to_rows(edit rows: Rows, garden: StretchId, strays: [Stray]) {
  proved require total_in(rows) + liters_of(strays) <= Int.max_value()
  claim total_in(rows) == total_in(old rows) + liters_of(strays)
  claim every id: StretchId {
    part_in(rows, id) == part_in(old rows, id) + if id == garden { liters_of(strays) } else { 0 }
  }

  for index, stray in strays {
    invariant total_in(rows) == total_in(old rows) + liters_of(strays[..index])
    invariant every id: StretchId {
      part_in(rows, id)
        == part_in(old rows, id) + if id == garden { liters_of(strays[..index]) } else { 0 }
    }

    rows.get_or_insert(stray.detour.spell, Takings()).get_or_insert(garden, 0) += stray.liters
  }
}

// If the takings come to more than the limit, they share it in proportion. Unlike in
// `shares.divide`, each is rounded down, and nobody gets the odd liters.
fn limited_to(takings: Takings, limit: Liters) -> Takings {
  proved require total(takings) <= Int.max_value()
  claim total(result) <= limit and total(result) <= total(takings)
  claim every garden: StretchId { part(result, garden) <= part(takings, garden) }
  claim every garden: StretchId {
    part(result, garden)
      == if total(takings) <= limit {
        part(takings, garden)
      } else {
        part(takings, garden) * limit / total(takings)
      }
  }

  var whole = 0
  for _, liters in takings { whole += liters }
  if whole <= limit { return takings }
  var shares = Takings()
  for garden, liters in takings {
    invariant total(shares) * whole
      <= (whole - _rest.entry_list().sum(entry => entry.value)) * limit
    invariant every id: StretchId {
      part(shares, id) == if _rest.has(id) { 0 } else { part(takings, id) * limit / whole }
    }

    shares[garden] = Int(i128(liters) * limit / whole)
  }

  shares
}
