const east = Spell { gate: 1, changes: 1 }
const west = Spell { gate: 2, changes: 1 }

test "gates that are wrong together share the loss in proportion" {
  var blame = Blame.new()
  blame.add_minute(
    [Diversion { spell: east, liters: 60 }, Diversion { spell: west, liters: 30 }],
    60,
  )
  expect blame.charges == Map.of_pairs([(east, 40), (west, 20)])
}

test "a diversion that cost nothing isn't charged for a later one" {
  var blame = Blame.new()
  blame.add_minute([Diversion { spell: east, liters: 5 }], 0)
  blame.add_minute([Diversion { spell: west, liters: 50 }], 50)
  expect blame.charges == Map.of_pairs([(west, 50)])
}

test "a loss that comes late goes to the latest diversions first" {
  var blame = Blame.new()
  blame.add_minute([Diversion { spell: east, liters: 50 }], 0)
  blame.add_minute([Diversion { spell: west, liters: 50 }], 10)
  blame.add_minute([], 45)
  expect blame.charges == Map.of_pairs([(west, 50), (east, 5)])
}
