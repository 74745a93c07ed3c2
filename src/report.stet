// Words the outcome of a replay for the growers.
import unicode
import ./clock
import ./explain
import ./layout { Layout, StretchId }
import ./logbook { Logbook, Turn }
import ./network { Balance }
import ./replay { Outcome }
import ./watering { Episode }
import ./wording { Figure, indented, liters, name }

pub fn text(oasis: Layout, log: Logbook, outcome: Outcome) -> Text {
  proved require outcome.fits(oasis, log)
  proved require watering.watered(outcome.episodes) == outcome.balance.delivered

  var sections: List<Text> = ["Replay of {clock.span_text(log.start(), log.end)}\n"]
  for garden, episodes in outcome.episodes {
    if not oasis.is_garden(garden) { continue }
    accounts = outcome.accounts.filter(account => account.turn.garden == garden)
    turns = accounts.map(account => account.turn)
    sections.push(
      heading(oasis, garden, episodes) + watering_table(oasis, log, garden, turns, episodes)
    )
    for account in accounts {
      if account.turn.start < log.end { sections.push(indented(explain.text(oasis, log, account))) }
    }
  }

  sections.push(balance_table(outcome.balance))
  sections.join("\n")
}

fn heading(oasis: Layout, garden: StretchId, episodes: [Episode]) -> Text {
  require garden < oasis.places.size
  proved require episodes.sum(episode => episode.liters) <= Int.max_value()

  total = liters(episodes.sum(episode => episode.liters))
  "{name(oasis, garden)}: {oasis.minutes_to_end(garden)} min from the source, {total} in all\n"
}

// Each turn is beside the first episode that it brought, or has a row to itself if it brought none.
fn watering_table(
  oasis: Layout,
  log: Logbook,
  garden: StretchId,
  turns: [Turn],
  episodes: [Episode],
) -> Text {
  require garden < oasis.places.size
  proved require every episode in episodes { episode.fits(oasis) }

  var rows = List<(Int, List<Text>)>(), shown = Set<Turn>()
  for episode in episodes {
    agreed = if episode.turn is some(turn) and turn.garden == garden and shown.add(turn) {
      clock.span_text(turn.start, turn.end)
    } else {
      ""
    }

    watered = clock.span_text(episode.start, episode.end)
    rows.push(
      (episode.start, [agreed, watered, liters(episode.liters), whose(oasis, garden, episode)])
    )
  }

  for turn in turns {
    if shown.has(turn) { continue }
    delay = oasis.minutes_to_end(garden)
    watered = if turn.end + delay > log.end { "no water yet" } else { "no water" }
    rows.push((turn.start + delay, [clock.span_text(turn.start, turn.end), watered]))
  }

  if rows.is_empty() { return "  No turns, and no water.\n" }
  var cells: List<List<Text>> = [["Agreed turn", "Watered", "Amount", "Whose turn"]]
  for row in rows.sorted_by(each_row => each_row.0) { cells.push(row.1) }
  indented(unicode.format_table(cells, [:left, :left, :right]))
}

fn whose(oasis: Layout, garden: StretchId, episode: Episode) -> Text {
  proved require episode.fits(oasis)

  turn = episode.turn else return "nobody's"
  if turn.garden == garden { "own" } else { "{name(oasis, turn.garden)}'s" }
}

fn balance_table(balance: Balance) -> Text {
  rows: List<List<Text>> = balance_rows(balance).map(row => [row.words, liters(row.liters)])
  "All the water\n{indented(unicode.format_table(rows, [:left, :right]))}"
}

fn balance_rows(balance: Balance) -> List<Figure> {
  // The last row is the water admitted, and the others add up to it.
  claim result.last() is some(total)
    and total.liters == balance.admitted
    and result[..result.size - 1].sum(row => row.liters) == total.liters

  [
    Figure { words: "Delivered to gardens", liters: balance.delivered },
    Figure { words: "Lost by seepage", liters: balance.seeped },
    Figure { words: "Lost by spilling", liters: balance.spilled },
    Figure { words: "Still in the channels", liters: balance.standing + balance.traveling },
    Figure { words: "Admitted at the source", liters: balance.admitted },
  ]
}
