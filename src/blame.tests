const east = Spell { gate: 1, changes: 1 }
const west = Spell { gate: 2, changes: 1 }

fn took(minute: Minute, spell: Spell, liters: Liters) -> Diversion {
  Diversion { minute, spell, liters }
}

fn deficit_of(diversions: [Diversion]) -> Deficit {
  var deficit = Deficit.new()
  deficit.add(diversions)
  deficit
}

test "gates that are wrong together share the loss in proportion" {
  var deficit = deficit_of([took(0, east, 60), took(0, west, 30)])
  expect deficit.take_earliest(60) == [took(0, east, 40), took(0, west, 20)]
}

test "a diversion that cost nothing isn't charged for a later one" {
  var deficit = deficit_of([took(0, east, 5)])
  deficit.drop_latest(5)
  deficit.add([took(1, west, 50)])
  expect deficit.take_earliest(50) == [took(1, west, 50)]
}

test "a loss that comes late goes to the earliest diversions first, whenever they reached the bed" {
  var deficit = deficit_of([took(0, east, 30), took(1, west, 50), took(0, east, 20)])
  expect deficit.take_earliest(10) == [took(0, east, 10)]
  expect deficit.take_earliest(45) == [took(0, east, 40), took(1, west, 5)]
}

test "a gate answers for only as much as it cost the bed" {
  var deficit = deficit_of([took(0, east, 50), took(1, west, 50)])
  deficit.drop_latest(40)
  expect deficit.take_earliest(60) == [took(0, east, 50), took(1, west, 10)]
}
