const east = Spell { gate: 1, changes: 1 }
const west = Spell { gate: 2, changes: 1 }

fn took(minute: Minute, spell: Spell, liters: Liters) -> Diversion {
  Diversion { minute, spell, liters }
}

fn owing(diversions: [Diversion]) -> Debts {
  var debts = Debts.new()
  debts.add(diversions)
  debts
}

test "gates that are wrong together share the loss in proportion" {
  var debts = owing([took(0, east, 60), took(0, west, 30)])
  expect debts.collect(60) == [took(0, east, 40), took(0, west, 20)]
}

test "a diversion that cost nothing isn't charged for a later one" {
  var debts = owing([took(0, east, 5)])
  debts.forgive(5)
  debts.add([took(1, west, 50)])
  expect debts.collect(50) == [took(1, west, 50)]
}

test "a loss that comes late goes to the earliest diversions first, whenever they reached the bed" {
  var debts = owing([took(0, east, 30), took(1, west, 50), took(0, east, 20)])
  expect debts.collect(10) == [took(0, east, 10)]
  expect debts.collect(45) == [took(0, east, 40), took(1, west, 5)]
}

test "a gate owes a bed only what it cost it" {
  var debts = owing([took(0, east, 50), took(1, west, 50)])
  debts.forgive(40)
  expect debts.collect(60) == [took(0, east, 50), took(1, west, 10)]
}
