// Cuts the time that was given away out of the agreed turns.
import ./lines { BadLine }
import ./logbook { Turn }

spec fn minutes(turns: [Turn]) -> Int { turns.sum(turn => turn.end - turn.start) }

// Whether a turn is a part of the agreed one that its holder kept, or gave to another garden.
pub spec fn is_cut_from(turn: Turn, agreed: Turn, gifts: [Turn]) -> Bool {
  agreed.start <= turn.start
    and turn.end <= agreed.end
    and if turn.garden == agreed.garden {
      turn.giver == agreed.giver
    } else {
      turn.giver == agreed.garden and any gift in gifts { is_same_time(turn, gift) }
    }
}

pub spec fn is_same_time(turn: Turn, gift: Turn) -> Bool {
  turn.garden == gift.garden and turn.start == gift.start and turn.end == gift.end
}

// Returns the turns as if they had been written out. Both lists are in order of their starts.
pub fn hand_over(agreed: [Turn], gifts: [Turn]) -> List<Turn> {
  proved require logbook.are_in_order(agreed)

  // No minute is lost or held twice, and only the gifts change hands.
  claim if succeeds {
    logbook.are_in_order(result) and minutes(result) == minutes(agreed)
  }

  claim if succeeds {
    every part in result {
      any turn in agreed { is_cut_from(part, turn, gifts) }
    }
  }

  claim if succeeds {
    every gift in gifts {
      any part in result { is_same_time(part, gift) }
    }
  }

  var turns = List<Turn>(), next = 0
  for index, turn in agreed {
    invariant logbook.are_in_order(turns) and minutes(turns) == minutes(agreed[..index])

    invariant 0 <= next <= gifts.size and every done in 0..next {
      any part in turns { is_same_time(part, gifts[done]) }
    }

    var kept_from = turn.start
    while gifts.get(next) is some(gift) and gift.start < turn.end {
      invariant logbook.are_in_order(turns) and every part in turns { part.end <= kept_from }
      invariant minutes(turns) == minutes(agreed[..index]) + kept_from - turn.start
      invariant turn.start <= kept_from <= turn.end
      invariant kept_from == turn.start or (next > 0 and kept_from == gifts[next - 1].end)

      check(gift, turn, gifts.get(next - 1))
      if kept_from < gift.start {
        turns.push(Turn { ..turn, start: kept_from, end: gift.start })
      }

      turns.push(Turn { ..gift, giver: turn.garden })
      kept_from = gift.end
      next += 1
    }

    if kept_from < turn.end { turns.push(Turn { ..turn, start: kept_from }) }
  }

  if gifts.get(next) is some(gift) { fail outside_a_turn(gift) }
  turns
}

fn check(gift: Turn, turn: Turn, previous: Turn?) {
  if gift.start < turn.start or gift.end > turn.end { fail outside_a_turn(gift) }
  if previous is some(earlier) and gift.start < earlier.end {
    fail BadLine { number: gift.line, reason: "this gift overlaps the one on line {earlier.line}" }
  }

  if gift.garden == turn.garden {
    reason = "this gift is to the garden that holds the turn on line {turn.line}"
    fail BadLine { number: gift.line, reason }
  }
}

fn outside_a_turn(gift: Turn) -> BadLine {
  BadLine { number: gift.line, reason: "a gift must lie wholly within one turn" }
}
