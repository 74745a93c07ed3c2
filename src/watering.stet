// Records the water that each garden got, as episodes.
import ./clock { Minute }
import ./layout { Layout, StretchId }
import ./logbook { Logbook, Turn }
import ./network { Portion }
import ./promises { are_possible, could_arrive }
import ./units { Liters }

// An unbroken run of water into a garden, all of it admitted in one turn or all outside any.
pub data Episode { turn: Turn?, start: Minute, end: Minute, liters: Liters } where start < end

pub fn record_deliveries(
  edit episodes: List<List<Episode>>,
  oasis: Layout,
  log: ProofOnly<Logbook>,
  turn: Turn?,
  portions: [Portion],
) {
  proved require belong_to(oasis, episodes)
  proved require if turn is some(agreed) { agreed.garden < oasis.places.size }
  proved require watered(episodes) + network.liters_with(portions, :delivered) <= Int.max_value()
  proved require every portion in portions { network.is_deliverable(oasis, portion, log.end) }
  proved require every portion in portions {
    portion.stretch < oasis.places.size
      and could_arrive(
        oasis,
        log,
        portion.stretch,
        turn,
        portion.at + oasis.places[portion.stretch].stretch.travel,
      )
  }

  claim if are_possible(oasis, log, old episodes) { are_possible(oasis, log, episodes) }
  claim belong_to(oasis, episodes) and were_recorded(portions, turn, old episodes, episodes)
  claim watered(episodes) == watered(old episodes) + network.liters_with(portions, :delivered)

  for index, portion in portions {
    invariant were_recorded(portions[..index], turn, old episodes, episodes)

    if portion.fate != :delivered { continue }
    start = portion.at + oasis.places[portion.stretch].stretch.travel
    episode = Episode { turn, start, end: start + 1, liters: portion.liters }
    record(edit episodes[portion.stretch], episode)
  }
}

fn record(edit episodes: List<Episode>, next: Episode) {
  proved require episodes.sum(episode => episode.liters) + next.liters <= Int.max_value()
  claim episodes.sum(episode => episode.liters)
    == (old episodes).sum(episode => episode.liters) + next.liters

  if edit episodes.last() is some(last) and last.end == next.start and last.turn == next.turn {
    last.end = next.end
    last.liters += next.liters
  } else {
    episodes.push(next)
  }
}

pub spec fn watered(episodes: [List<Episode>]) -> Int {
  episodes.sum(garden => garden.sum(episode => episode.liters))
}

// What a garden's episodes hold of one turn's water.
pub spec fn watered_by(episodes: [List<Episode>], garden: Int, turn: Turn) -> Int {
  its_episodes = episodes.get(garden) else return 0
  its_episodes.sum(episode => if episode.turn == turn { episode.liters } else { 0 })
}

pub spec fn have_grown(before: [List<Episode>], after: [List<Episode>]) -> Bool {
  every garden: StretchId {
    every turn: Turn {
      watered_by(before, garden, turn) <= watered_by(after, garden, turn)
    }
  }
}

// Only gardens have episodes, so the report leaves none out.
pub spec fn belong_to(oasis: Layout, episodes: [List<Episode>]) -> Bool {
  episodes.size == oasis.places.size and every garden, its_episodes in episodes {
    every episode in its_episodes { oasis.is_garden(garden) and episode.fits(oasis) }
  }
}

pub spec fn Episode.fits(self, oasis: Layout) -> Bool {
  if @turn is some(turn) { turn.garden < oasis.places.size } else { true }
}

pub spec fn were_recorded(
  portions: [Portion],
  turn: Turn?,
  before: [List<Episode>],
  after: [List<Episode>],
) -> Bool {
  every garden: StretchId {
    every agreed: Turn {
      watered_by(after, garden, agreed) - watered_by(before, garden, agreed)
        == if turn == agreed { network.delivered_to(portions, garden) } else { 0 }
    }
  }
}
