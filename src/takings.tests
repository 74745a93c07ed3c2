import ./harness
import ./model { World }
import ./model_settlement
import ./printout

// What Brahim and Driss owe for Aicha's hour, in which her ditch would have lost 600 L.
fn owed(flow: Int, entries: Str) -> (Int, Int) {
  oasis = """
    source spring, usual 100 L/min, travel 0 min
    garden Aicha, from spring, travel 0 min, seep 10 L/min
    garden Brahim, from spring, travel 0 min, seep 5 L/min
    garden Driss, from spring, travel 30 min
    """
  top = "2027-03-01\n01:00 flow {flow} L/min\n01:00 turn Aicha, until 02:00\n02:00 no change"
  takings = owed_for(harness.parse(oasis, "{top}\n{entries}").first_account())
  (takings.get(2) else 0, takings.get(3) else 0)
}

test "a garden owes what it received, and not what seeped, spilled or is on its way" {
  expect owed(100, "01:00 open Aicha\n01:00 open Brahim") == (60 * 45, 0)
  expect owed(100, "01:00 open Aicha\n01:00 open Driss") == (0, 30 * 50)
  expect owed(100, "") == (0, 0)
}

test "a garden owes no more than the gate cost the turn" {
  expect owed(100, "01:00 open Brahim") == (60 * 90, 0)
}

test "what a garden got through one row doesn't pay for another" {
  expect owed(100, "01:00 open Brahim\n01:10 close Brahim\n01:10 open Aicha\n01:20 close Aicha")
    == (10 * 90, 0)
}

test "nobody owes for a trickle that would never have arrived" {
  expect owed(10, "01:00 open Brahim") == (0, 0)
}

test "at high flow, only the shortfall is owed" {
  expect owed(200, "01:00 open Aicha\n01:00 open Brahim") == (600, 0)
  expect owed(220, "01:00 open Aicha\n01:00 open Brahim") == (0, 0)
}

test "shares are each rounded down, even of the largest amounts" {
  expect limited_to(Map.of_pairs([(1, 410), (2, 1000)]), 500).values() == [145, 354]
  half = Int.max_value() / 2
  expect limited_to(Map.of_pairs([(1, half), (2, half)]), half).values() == [half / 2, half / 2]
}

// By turn, and then by ditch.
fn all_owed(world: World) -> List<List<Int>> {
  harness.parse_world(world).outcome().accounts.map(account => {
    takings = owed_for(account)
    List.filled_by(world.ditches.size, id => Int(takings.get(id) else 0))
  })
}

test "each turn's debts are the model's, and within what its printed section allows" (seed: u64) {
  steady = model.random_world(seed)
  world = each(steady, steady.with_droughts(seed))
  (real, by_turn) = (world.play(), all_owed(world))
  for turn in printout.of(world).turns {
    debts = by_turn[world.slots.find(turn.slot) else panic("it's one of the world's turns")]
    expect debts == model_settlement.debts(world, real, turn)
    expect debts.sum() <= min(turn.short, turn.put_down_to("gate "))
    for id, liters in debts { expect liters <= real.received(id, turn.slot) }
  }
}

test "however low the flow, nobody owes for a well-kept turn" (seed: u64) {
  world = model.random_world(seed).with_droughts(seed).well_kept()
  expect all_owed(world).all(debts => debts.sum() == 0)
}
