// Gifts in one of the model's worlds. Like the model, this calls none of the program's code.
import random
import ./model { Slot, World, hours }

// Gifts that the world's turns allow, in no order. Many touch each other, or an end of their turn.
pub fn random_gifts(world: World, seed: u64) -> List<Slot> {
  var rng = random.new(seed), gifts = List<Slot>()
  for slot in world.slots {
    var start = slot.start
    while start < slot.end {
      end = min(start + rng.between(1, 30), slot.end)
      garden = rng.below(world.ditches.size)
      if world.ditches[garden].is_garden and garden != slot.garden {
        gifts.push(Slot { garden, start, end })
      }

      start = end
    }
  }

  rng.shuffle(edit gifts)
  gifts
}

// The turns and gifts come last, so that they don't change the lines that a report cites.
pub fn log_text(world: World, gifts: [Slot]) -> Text {
  World { ..world, slots: [] }.log_text() + entries("give", gifts) + entries("turn", world.slots)
}

fn entries(verb: Str, slots: [Slot]) -> Text {
  slots.map(slot => "{hours(slot.start)} {verb} d{slot.garden}, until {hours(slot.end)}\n").join("")
}

pub fn covering(slots: [Slot], at: Int) -> Slot? {
  slots.first_where(slot => slot.start <= at < slot.end)
}

// The same world, with a turn for each run of minutes that one entry decides.
pub fn written_out(world: World, gifts: [Slot]) -> World {
  var slots = List<Slot>(), previous: Slot? = none
  for at in 0..(world.slots.last()?.end else 0) {
    entry = covering(gifts, at) else covering(world.slots, at)
    if entry is some(slot) {
      if entry != previous { slots.push(Slot { garden: slot.garden, start: at, end: at }) }
      slots[slots.size - 1].end += 1
    }

    previous = entry
  }

  World { ..world, slots }
}
