// Words a settlement for the keeper.
import unicode
import ./clock
import ./layout { Layout }
import ./logbook { Logbook }
import ./paybacks { Payback }
import ./settlement { Debt, Position, Settlement }
import ./wording { liters, name }

pub fn text(oasis: Layout, log: Logbook, settled: Settlement) -> Text {
  proved require settled.fits(oasis)

  sections: List<Text> = [
    "Settling up for {clock.span_text(log.start(), log.end)}\n",
    positions_table(oasis, settled.positions),
    settled.debts.map(debt => debt_line(oasis, debt)).join(""),
    payback_lines(oasis, settled.paybacks),
  ]
  sections.filter(section => not section.is_empty()).join("\n")
}

fn positions_table(oasis: Layout, positions: [Position]) -> Text {
  proved require positions.size == oasis.places.size

  var rows: List<List<Text>> = [
    ["Garden", "Due", "Arrived", "Taken from it", "It took", "It gave", "Given to it", "Net"],
  ]
  for garden, position in positions {
    if not oasis.is_garden(garden) { continue }
    Position { due, arrived, taken_from, took, gave, was_given } = position
    amounts: List<Int> = [due, arrived, taken_from, took, gave, was_given, position.net()]
    rows.push([name(oasis, garden)] + amounts.map(liters))
  }

  unicode.format_table(rows, [:left, :right, :right, :right, :right, :right, :right, :right])
}

fn debt_line(oasis: Layout, debt: Debt) -> Text {
  proved require max(debt.taker, debt.holder) < oasis.places.size

  "{name(oasis, debt.taker)} took {liters(debt.liters)} of {name(oasis, debt.holder)}'s\n"
}

fn payback_lines(oasis: Layout, planned: [Payback]) -> Text {
  proved require every payback in planned { max(payback.payer, payback.payee) < oasis.places.size }

  if planned.is_empty() { return "Nobody owes anything.\n" }
  planned.map(payback => payback_line(oasis, payback)).join("")
}

fn payback_line(oasis: Layout, payback: Payback) -> Text {
  proved require max(payback.payer, payback.payee) < oasis.places.size

  line = "{name(oasis, payback.payer)} owes {name(oasis, payback.payee)} {liters(payback.liters)}"
  if oasis.usual_flow.minutes_for(payback.liters) is some(minutes) and minutes > 0 {
    "{line}, or {minutes} min\n"
  } else {
    "{line}\n"
  }
}
