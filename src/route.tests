import ./harness { Parsed }

// What turned Aicha's first minute of water away, and how much of it.
fn causes(entries: Str) -> List<Text> {
  layout_text = """
    source spring, usual 100 L/min, travel 10 min
    channel east, from spring, travel 10 min, seep 10 L/min
    channel west, from spring, travel 10 min
    garden Aicha, from east, travel 1 min
    garden Driss, from west, travel 1 min
    """
  log_text = "1970-01-01\n00:00 flow 1 L/s\n01:00 no change\n{entries}"
  Parsed { oasis, log } = harness.parse(layout_text, log_text)
  turn = Turn { garden: 3, start: 0, end: 1, line: 0 }
  var way = Route.new(oasis, Network.new(oasis, [], 0, log.end), turn)
  way.follow(oasis, log, 0).missing
    .map(lost => "{oasis.name(lost.spell.gate)} after {lost.spell.changes}: {lost.liters}")
}

const clear = "00:00 open east\n00:00 open Aicha"

expect causes(clear).is_empty()
expect causes("00:00 open east") == ["Aicha after 0: 50"]
expect causes("{clear}\n00:10 open west") == ["west after 1: 30"]
expect causes("{clear}\n00:11 open west").is_empty()
expect causes("{clear}\n00:10 close east\n00:10 open west") == ["east after 2: 50"]

expect causes("00:00 open east\n00:00 open west\n00:00 open Driss")
  == ["west after 1: 30", "Aicha after 0: 20"]
