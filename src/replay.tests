import ./harness
import ./model
import ./model_blame
import ./samples { aicha_turn }

const honest = "01:10 open Aicha\n02:10 close Aicha\n02:10 open Brahim"
const leaky_ditch = ", fill 300 L, seep 20 L/min"

test "gates that are changed just as the water arrives deliver the whole turn" {
  day = aicha_turn(honest)
  turn = day.first_account()
  expect (turn.received, turn.shortfall()) == (6000, 0)
  expect day.charges().is_empty()
}

test "low flow alone blames no gate" (flow: u8) {
  day = aicha_turn(honest, leaky_ditch, flow)
  expect day.first_account().source_shortfall() == (100 - Int(flow)) * 60
  expect day.charges().is_empty()
}

test "in a drought, a neighbor answers only for what they took" {
  day = aicha_turn("{honest}\n01:20 open Brahim\n01:30 close Brahim", flow: 40)
  turn = day.first_account()
  expect (turn.shortfall(), turn.source_shortfall()) == (3800, 3600)
  expect day.charges() == [("Brahim open", 200)]
}

test "a neighbor isn't blamed for a trickle that would never have arrived" {
  day = aicha_turn("{honest}\n01:00 open Brahim", ", seep 20 L/min", flow: 16)
  turn = day.first_account()
  expect (turn.received, turn.source_shortfall(), turn.seeped) == (0, 5040, 960)
  expect turn.elsewhere[2].liters() == 480
  expect day.charges().is_empty()
}

test "a handover on the hour gives away the tail of the turn" {
  day = aicha_turn("01:00 open Aicha\n02:00 close Aicha\n02:00 open Brahim")
  expect day.charges() == [("Aicha closed", 1000)]
  expect day.first_account().elsewhere[2].liters() == 1000
}

test "a gate that lets a ditch dry out answers for filling it again" {
  day = aicha_turn("{honest}\n01:20 close Aicha\n01:40 open Aicha", leaky_ditch)
  turn = day.first_account()
  expect (turn.filled, turn.seeped) == (300, 1200)
  expect day.charges() == [("Aicha closed", 20 * 80 + 300)]
}

test "a neighbor who takes a trickle from a ditch that's already dry doesn't answer for it" {
  drought = "01:10 flow 20 L/min\n01:25 open Brahim\n01:35 close Brahim\n01:30 flow 100 L/min"
  day = aicha_turn("01:20 open Aicha\n{drought}", leaky_ditch)
  expect day.charges() == [("Aicha closed", 10 * 80)]
}

// Aicha's gate opens 3 minutes late, so her ditch lacks the 270 L that would have filled it. Then
// the source drops to a trickle that never gets past east, and recovers at 01:40.
fn charged_after_drought(east: Str, entries: Str) -> List<(Text, Int)> {
  oasis = """
    source spring, usual 100 L/min, travel 0 min
    channel east, from spring, travel 0 min, seep 10 L/min{east}
    garden Brahim, from spring, travel 0 min
    garden Aicha, from east, travel 0 min, fill 270 L
    """
  log = """
    1970-01-01
    00:50 flow 100 L/min
    00:50 open east
    01:00 turn Aicha, until 02:00
    01:03 open Aicha
    01:03 flow 10 L/min
    01:40 flow 100 L/min
    03:00 no change
    {entries}
    """
  harness.parse(oasis, log).charges()
}

test "a neighbor who takes a trickle doesn't answer for a ditch that another gate left dry" {
  expect charged_after_drought("", each("", "01:10 open Brahim\n01:40 close Brahim"))
    == [("Aicha closed", 270)]
}

test "a neighbor doesn't answer for a channel that the drought then dried anyway" {
  theft = "01:10 open Brahim\n01:20 close Brahim"
  expect charged_after_drought(", fill 50 L", theft).sorted()
    == [("Aicha closed", 270), ("Brahim open", 50)]
  expect charged_after_drought(", fill 50 L", "{theft}\n01:20 flow 0 L/min")
    == [("Aicha closed", 270)]
}

// Brahim takes half of a trickle that Aicha's ditch would have soaked up, which lowers east by
// 300 L. The trickle would have made that good by 02:30, but the keeper shuts east until it's dry.
test "a neighbor who takes a trickle doesn't answer for a channel that's shut off afterward" {
  oasis = """
    source spring, usual 100 L/min, travel 0 min
    channel east, from spring, travel 0 min, fill 1000 L, seep 20 L/min
    garden Brahim, from spring, travel 0 min
    garden Aicha, from east, travel 0 min, seep 20 L/min
    """
  log = """
    1970-01-01
    00:00 flow 100 L/min
    00:00 open east
    00:00 open Aicha
    01:00 turn Aicha, until 05:00
    01:00 flow 30 L/min
    02:00 close east
    02:50 open east
    04:00 flow 100 L/min
    06:00 no change
    {each("", "01:00 open Brahim\n02:00 close Brahim")}
    """
  expect harness.parse(oasis, log).charges() == [("east closed", 240)]
}

test "the balance is the model's" (seed: u64) {
  world = model.random_world(seed)
  ending = world.play()
  balance = harness.parse_world(world).outcome().balance
  expect balance.admitted == List.filled_by(world.end, at => world.admitted(at)).sum()
  expect balance.delivered == ending.arrivals.sum(arrival => arrival.slug.liters)
  expect balance.seeped == world.counted_seepage(ending) and balance.spilled == ending.spilled
  expect balance.standing == world.counted_standing(ending)
  expect balance.traveling == ending.moving.sum(slugs => slugs.sum(slug => slug.liters))
}

test "the episodes are the model's arrivals" (seed: u64) {
  world = model.random_world(seed)
  ending = world.play()
  parsed = harness.parse_world(world)
  for garden, episodes in parsed.outcome().episodes {
    arrivals = ending.arrivals.filter(arrival => arrival.garden == garden)
    expect episodes.sum(episode => episode.end - episode.start) == arrivals.size
    for episode in episodes {
      during = arrivals.filter(arrival => episode.start <= arrival.at < episode.end)
      expect during.size == episode.end - episode.start
      expect during.sum(arrival => arrival.slug.liters) == episode.liters
      for arrival in during {
        owner: Turn? =
          parsed.log.turns.first_where(turn => turn.start <= arrival.slug.admitted_at < turn.end)
        expect episode.turn == owner
      }
    }
  }
}

test "gates are blamed for just what a perfect keeper would have saved" (seed: u64) {
  world = model.random_world(seed)
  ending = world.play()
  outcome = harness.parse_world(world).outcome()
  for index, slot in world.slots {
    account = outcome.accounts[index]
    saved = world.saved(ending, slot)
    expect account.received == ending.received(slot.garden, slot)
    expect account.received + account.traveling == saved
    expect account.blame.charges.values().sum() + account.doubtful
      == world.saved(world.play(favored: slot), slot) - saved
    if slot.end + world.delay_to_gate(slot.garden) <= world.end { expect account.doubtful == 0 }

    var missing = 0
    for at in slot.start..min(slot.end, world.end) {
      missing += model.in_minute(world.usual, at) - world.admitted(at)
    }

    expect account.source_shortfall() == missing
  }
}

test "a blamed gate stood the wrong way while the turn's water was there" (seed: u64) {
  world = model.random_world(seed)
  parsed = harness.parse_world(world)
  for account in parsed.outcome().accounts {
    turn = account.turn
    for spell, _ in account.blame.charges {
      first = turn.start + world.delay_to_gate(spell.gate)
      minutes = List
        .filled_by(turn.end - turn.start, i => first + i)
        .filter(
          at => parsed.log.gates[spell.gate].changes.count(change => change.at <= at)
            == spell.changes
        )
      should_be_open = world.leads_to(spell.gate, turn.garden)
      expect not minutes.is_empty()
      expect minutes.all(at => world.is_open(spell.gate, at) != should_be_open)
    }
  }
}

test "what another garden got is traced to the gate that turned it away" (seed: u64) {
  world = model.random_world(seed)
  ending = world.play()
  for index, account in harness.parse_world(world).outcome().accounts {
    slot = world.slots[index]
    var traced = Map<(Int, route.Spell?), Int>(), expected = Map<(Int, route.Spell?), Int>()
    for garden, gain in account.elsewhere {
      if gain.late > 0 { traced[(garden, none)] = gain.late }
      for stray in gain.strays {
        traced.get_or_insert((garden, stray.detour.spell), 0) += stray.liters
      }
    }

    for stray in model_blame.strays(world, ending, slot) {
      changes = List
        .filled_by(stray.at + 1, at => at)
        .count(at => model_blame.changes_at(world, stray.gate, at))
      spell: route.Spell? = if stray.is_in_time {
        route.Spell { gate: stray.gate, changes }
      } else {
        none
      }

      expected.get_or_insert((stray.garden, spell), 0) += stray.liters
    }

    expect traced == expected
  }
}
