const east = Spell { gate: 1, changes: 1 }
const west = Spell { gate: 2, changes: 1 }

// Each minute has its diversions, which the bed would have had all of, and the loss below the bed.
fn charged(minutes: [(List<Diversion>, Liters)]) -> Map<Spell, Liters> {
  var debts = Debts.new(), blame = Blame.new()
  for (diversions, loss) in minutes {
    debts.add(diversions, cost: diversions.sum(diversion => diversion.liters))
    blame.charge(debts.collect(loss))
  }

  blame.charges
}

fn took(spell: Spell, liters: Liters) -> Diversion { Diversion { spell, liters } }

test "gates that are wrong together share the loss in proportion" {
  expect charged([([took(east, 60), took(west, 30)], 60)]) == Map.of_pairs([(east, 40), (west, 20)])
}

test "a diversion that cost nothing isn't charged for a later one" {
  expect charged([([took(east, 5)], 0), ([took(west, 50)], 50)]) == Map.of_pairs([(west, 50)])
}

test "a loss that comes late goes to the latest diversions first" {
  expect charged([([took(east, 50)], 0), ([took(west, 50)], 10), ([], 45)])
    == Map.of_pairs([(west, 50), (east, 5)])
}

test "a gate owes a bed only what it cost it" {
  var debts = Debts.new()
  debts.add([took(east, 50)], cost: 50)
  debts.add([took(west, 50)], cost: 10)
  expect debts.collect(30) == [took(west, 10), took(east, 20)]
}
