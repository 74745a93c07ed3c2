// What other gardens owe for one turn: the water that gates cost it, as far as they received it.
import ./account { Account }
import ./layout { ReachId }
import ./route { Spell }
import ./units { Liters }

// Liters by garden.
pub type Takings = Map<ReachId, Liters>

pub fn owed_for(tally: Account) -> Takings {
  var rows = received_by_row(tally), totals = Takings()
  for spell, charge in tally.blame.charges {
    received = rows.swap_remove(spell) else continue
    for garden, liters in limited_to(received, charge) { totals.get_or_insert(garden, 0) += liters }
  }

  // High flow can leave a turn less short than its gates' rows, or not short at all.
  limited_to(totals, max(tally.shortfall(), 0))
}

fn received_by_row(tally: Account) -> Map<Spell, Takings> {
  var rows = Map<Spell, Takings>()
  for garden, strays in tally.elsewhere {
    for stray in strays {
      rows.get_or_insert(stray.detour.spell, Takings()).get_or_insert(garden, 0) += stray.liters
    }
  }

  rows
}

// If the takings come to more than the limit, they share it in proportion. Unlike in
// `shares.divide`, each is rounded down, and nobody gets the odd liters.
fn limited_to(takings: Takings, limit: Liters) -> Takings {
  total = takings.values().sum()
  if total <= limit { return takings }
  var shares = Takings()
  for garden, liters in takings { shares[garden] = Int(i128(liters) * limit / total) }
  shares
}
