// Settles one of the model's worlds as the keeper would by hand, from the rows of its printed
// report.
import ./model { Ending, World }
import ./model_blame
import ./printout { TurnSection }

// What each ditch owes for a turn.
pub fn debts(world: World, real: Ending, turn: TurnSection) -> List<Int> {
  strays = model_blame.strays(world, real, turn.slot)
  var owed = List.filled(world.ditches.size, 0)
  for row in turn.rows {
    var received = List.filled(world.ditches.size, 0)
    for stray in strays {
      if model_blame.story(world, turn.slot, stray.gate, stray.at) == row.reason {
        received[stray.garden] += stray.liters
      }
    }

    if row.gate() is none { continue }
    for id, liters in at_most(received, row.liters) { owed[id] += liters }
  }

  at_most(owed, turn.short)
}

fn at_most(amounts: [Int], most: Int) -> List<Int> {
  amounts.map(amount => if amounts.sum() > most { amount * most / amounts.sum() } else { amount })
}

// Who pays, who is paid, and how much.
pub fn paybacks(nets: [Int]) -> List<(Int, Int, Int)> {
  var left = copy nets, found = List<(Int, Int, Int)>()
  while left.any(net => net != 0) {
    var lowest = 0, highest = 0
    for id, net in left {
      if net < left[lowest] { lowest = id }
      if net > left[highest] { highest = id }
    }

    liters = min(-left[lowest], left[highest])
    found.push((lowest, highest, liters))
    left[lowest] += liters
    left[highest] -= liters
  }

  found
}
