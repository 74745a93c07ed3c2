import ./harness
import ./model
import ./model_gifts
import ./model_settlement

fn printed(layout_text: Str, log_text: Str) -> List<Text> {
  whole = harness.parse(layout_text, log_text).settlement_text()
  whole.lines().map(line => line.words().list().join(" "))
}

test "the printed settlement is the model's" (seed: u64) {
  steady = model.random_world(seed)
  world = each(steady, steady.with_droughts(seed))
  gifts = each(List<model.Slot>(), model_gifts.random_gifts(world, seed))
  expect printed(world.layout_text(), model_gifts.log_text(world, gifts))
    == model_settlement.lines(world, gifts)
}

fn two_gardens(usual: Str) -> Text {
  "source s, usual {usual}, travel 0 min\ngarden a, from s, travel 0 min\ngarden b, from s, travel 0 min"
}

test "a payback has minutes only if there's a whole one at the usual flow" {
  (usual, flow, ending) = each(
    ("0 L/h", "100 L/min", "100 L"),
    ("6001 L/h", "100 L/min", "100 L"),
    ("6000 L/h", "100 L/min", "100 L, or 1 min"),
    ("90 L/h", "100 L/min", "100 L, or 66 min"),
    ("1 L/h", "10000000000 L/h", "166,666,667 L, or 10000000020 min"),
  )
  log = "2027-03-01\n06:00 flow {flow}\n06:00 turn a, until 07:00\n06:00 give b, until 06:01\n07:00 no change"
  expect printed(two_gardens(usual), log).last() == "b owes a {ending}"
}

test "debts both ways are each listed, and cancel" {
  log = """
    2027-03-01
    06:00 flow 100 L/min
    06:00 turn a, until 07:00
    07:00 turn b, until 08:00
    06:00 open a
    06:00 open b
    08:00 no change
    """
  expect printed(two_gardens("100 L/min"), log).last_items(4)
    == ["a took 3,000 L of b's", "b took 3,000 L of a's", "", "Nobody owes anything."]
}

test "an oasis with no gardens has nothing to settle" {
  expect printed("source s, usual 1 L/s, travel 0 min", "2027-03-01\n06:00 flow 1 L/s") == [
    "Settling up for 2027-03-01 06:00 to 06:00",
    "",
    "Garden Due Arrived Taken from it It took It gave Given to it Net",
    "",
    "Nobody owes anything.",
  ]
}
