import ./units { Rate }

const ditch = Stretch {
  name: "ditch",
  kind: :channel,
  travel: 1,
  fill: 100,
  seep: Rate { liters_per_hour: 600 },
}

test "a dry bed fills before it passes water on" {
  var bed = Bed { as_of: 0 }
  expect bed.carry(ditch, 0, 70) == Passage { seeped: 10, filled: 60, passed: 0 }
  expect bed.carry(ditch, 1, 70) == Passage { seeped: 10, filled: 40, passed: 20 }
  expect bed.carry(ditch, 2, 70) == Passage { seeped: 10, filled: 0, passed: 60 }
}

test "a bed that was left without water has to be filled again" {
  var bed = Bed { standing: 100, kept: 100, as_of: 0 }
  expect bed.carry(ditch, 3, 200) == Passage { seeped: 10, filled: 30, passed: 160 }
  expect bed.carry(ditch, 500, 200) == Passage { seeped: 10, filled: 100, passed: 90 }
  expect bed.kept - bed.counted_standing() == 130
}

test "a trickle doesn't keep a bed full" {
  var bed = Bed { standing: 100, kept: 100, as_of: 0 }
  expect bed.carry(ditch, 0, 4) == Passage { seeped: 4, filled: 0, passed: 0 }
  expect bed.standing == 94
}

test "a bed that starts full keeps only what has seeped since water could first come" {
  var bed = Bed.full(ditch, as_of: 0, seeps_from: 20)
  (at, filled) = each((20, 0), (21, 10), (500, 100))
  expect bed.carry(ditch, at, 200) == Passage { seeped: 10, filled, passed: 190 - filled }
  expect bed.kept == filled
}

test "a bed that starts full loses nothing before it begins to seep, and its fill isn't counted" {
  var bed = Bed.full(ditch, as_of: 0, seeps_from: 20)
  (at, standing) = each((5, 100), (20, 100), (21, 90))
  bed.drain_until(ditch, at)
  expect (bed.standing, bed.counted_standing()) == (standing, 0)
}
