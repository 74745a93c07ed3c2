// Settles one of the model's worlds as the keeper would by hand, from the rows of its printed
// report.
import ./model { Ending, Slot, World, hours }
import ./model_blame
import ./model_gifts
import ./printout { TurnSection }

// What each ditch owes for a turn.
pub fn debts(world: World, real: Ending, turn: TurnSection) -> List<Int> {
  strays = model_blame.strays(world, real, turn.slot).filter(stray => stray.is_in_time)
  var owed = List.filled(world.ditches.size, 0)
  for row in turn.rows {
    var received = List.filled(world.ditches.size, 0)
    for stray in strays {
      if model_blame.story(world, turn.slot, stray.gate, stray.at) == row.reason {
        received[stray.garden] += stray.liters
      }
    }

    if row.gate() is none { continue }
    for id, liters in at_most(received, row.liters) { owed[id] += liters }
  }

  at_most(owed, turn.short)
}

fn at_most(amounts: [Int], most: Int) -> List<Int> {
  amounts.map(amount => if amounts.sum() > most { amount * most / amounts.sum() } else { amount })
}

// Who pays, who is paid, and how much.
pub fn paybacks(nets: [Int]) -> List<(Int, Int, Int)> {
  var left = copy nets, found = List<(Int, Int, Int)>()
  while left.any(net => net != 0) {
    var lowest = 0, highest = 0
    for id, net in left {
      if net < left[lowest] { lowest = id }
      if net > left[highest] { highest = id }
    }

    liters = min(-left[lowest], left[highest])
    found.push((lowest, highest, liters))
    left[lowest] += liters
    left[highest] -= liters
  }

  found
}

// The lines of the settlement, with one space between the table's cells.
pub fn lines(agreed: World, gifts: [Slot]) -> List<Text> {
  world = model_gifts.written_out(agreed, gifts)
  (real, turns) = (world.play(), printout.of(world).turns)
  ids = List.filled_by(world.ditches.size, id => id)

  var took = List.filled(ids.size, List.filled(ids.size, 0))  // by taker and holder
  for turn in turns {
    for taker, amount in debts(world, real, turn) { took[taker][turn.slot.garden] += amount }
  }

  var found: List<Text> = ["Settling up for 1970-01-01 00:00 to {hours(world.end)}", ""]
  found.push("Garden Due Arrived Taken from it It took It gave Given to it Net")
  var nets = List<Int>()
  for id in ids {
    own = turns.filter(turn => turn.slot.garden == id)
    (due, arrived) = (own.sum(turn => turn.due), own.sum(turn => turn.arrived))
    taken = took.sum(by_holder => by_holder[id])
    gave = worth(
      world,
      gifts.filter(gift => model_gifts.covering(agreed.slots, gift.start)?.garden == id),
    )
    given = worth(world, gifts.filter(gift => gift.garden == id))
    nets.push(taken + gave - took[id].sum() - given)
    cells: List<Int> = [due, arrived, taken, took[id].sum(), gave, given, nets[id]]
    if world.ditches[id].is_garden { found.push("d{id} {cells.map(liters).join(" ")}") }
  }

  found + debt_lines(took) + payback_lines(world, nets)
}

fn worth(world: World, gifts: [Slot]) -> Int {
  gifts.flat_map(gift => world.minutes_of(gift)).sum(at => world.admitted(at))
}

fn debt_lines(took: [List<Int>]) -> List<Text> {
  var found = List<(Int, Text)>()
  for taker, by_holder in took {
    for holder, amount in by_holder {
      if amount > 0 {
        found.push((amount, "d{taker} took {liters(amount)} of d{holder}'s"))
      }
    }
  }

  if found.is_empty() { [] } else { [""] + found.sorted_by(row => -row.0).map(row => row.1) }
}

fn payback_lines(world: World, nets: [Int]) -> List<Text> {
  var found: List<Text> = [""]
  for (payer, payee, amount) in paybacks(nets) {
    time = if 0 < world.usual <= amount * 60 { ", or {amount * 60 / world.usual} min" } else { "" }
    found.push("d{payer} owes d{payee} {liters(amount)}{time}")
  }

  if found.size == 1 { found.push("Nobody owes anything.") }
  found
}

fn liters(amount: Int) -> Text { "{amount.with_commas()} L" }
