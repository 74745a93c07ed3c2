// Cuts the time that was given away out of the agreed turns.
import ./lines { BadLine }
import ./logbook { Turn }

// Returns the turns as if they had been written out. Both lists are in order of their starts.
pub fn hand_over(agreed: [Turn], gifts: [Turn]) -> List<Turn> {
  var turns = List<Turn>(), next = 0
  for turn in agreed {
    var kept_from = turn.start
    while gifts.get(next) is some(gift) and gift.start < turn.end {
      check(gift, turn, gifts.get(next - 1))
      if kept_from < gift.start {
        turns.push(Turn { ..turn, start: kept_from, end: gift.start })
      }

      turns.push(Turn { ..gift, giver: turn.garden })
      kept_from = gift.end
      next += 1
    }

    if kept_from < turn.end { turns.push(Turn { ..turn, start: kept_from }) }
  }

  if gifts.get(next) is some(gift) { fail outside_a_turn(gift) }
  turns
}

fn check(gift: Turn, turn: Turn, previous: Turn?) {
  if gift.start < turn.start or gift.end > turn.end { fail outside_a_turn(gift) }
  if previous is some(earlier) and gift.start < earlier.end {
    fail BadLine { number: gift.line, reason: "this gift overlaps the one on line {earlier.line}" }
  }

  if gift.garden == turn.garden {
    reason = "this gift is to the garden that holds the turn on line {turn.line}"
    fail BadLine { number: gift.line, reason }
  }
}

fn outside_a_turn(gift: Turn) -> BadLine {
  BadLine { number: gift.line, reason: "a gift must lie wholly within one turn" }
}
