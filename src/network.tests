import ./harness { Parsed }

// Admits 100 L in each of the first three minutes, and returns the last one's portions.
fn three_minutes(entries: Str, full: [StretchId] = []) -> (List<Portion>, Balance) {
  layout_text = """
    source spring, usual 100 L/min, travel 10 min, fill 120 L, seep 10 L/min
    garden near, from spring, travel 1 min, width 2
    garden far, from spring, travel 30 min
    """
  Parsed { oasis, log } = harness.parse(layout_text, "1970-01-01\n00:00 flow 100 L/min\n{entries}")
  var network = Network.new(oasis, full, 0, log.end)
  for minute in 0..2 { _ = network.admit(oasis, log.gates, minute, 100) }
  portions = network.admit(oasis, log.gates, 2, 100)
  (portions.sorted_by(portion => portion.stretch), network.balance(oasis))
}

const seepage = Portion { stretch: 0, at: 2, liters: 10, fate: :seeped }

test "open gates divide the water by their widths" {
  (portions, balance) = three_minutes("00:00 open near\n00:00 open far\n00:14 no change")
  expect portions == [
    seepage,
    Portion { stretch: 1, at: 12, liters: 60, fate: :delivered },
    Portion { stretch: 2, at: 12, liters: 30, fate: :traveling },
  ]
  expect (balance.admitted, balance.delivered, balance.seeped) == (300, 100, 140)
  expect (balance.spilled, balance.standing, balance.traveling) == (0, 10, 50)
}

test "a gate counts as it stands when the water gets there" {
  (portions, _) =
    three_minutes("00:00 open near\n00:12 close near\n00:12 open far\n01:00 no change")
  expect portions == [seepage, Portion { stretch: 2, at: 12, liters: 90, fate: :delivered }]
}

test "water spills where no gate is open" {
  (portions, balance) = three_minutes("01:00 no change")
  expect portions == [seepage, Portion { stretch: 0, at: 2, liters: 90, fate: :spilled }]
  expect (balance.seeped, balance.spilled) == (150, 150)
}

test "a bed that starts full keeps no water, and its fill isn't in the balance" {
  (_, balance) = three_minutes("00:03 no change", full: [each(0..3)])
  expect (balance.admitted, balance.seeped, balance.standing, balance.traveling)
    == (300, 30, 0, 270)
}

test "a first fill that seeps away, in part or whole, isn't a loss of admitted water" {
  (_, balance) = three_minutes("{each("00:05", "01:00")} no change", full: [0])
  expect (balance.seeped, balance.standing, balance.spilled + balance.traveling) == (30, 0, 270)
}
