// The owner's rules for a replay, in the terms that `replay.run` claims them. These are never
// built, and must stay separate from the code that they check, however alike they look.
import ./account { Account }
import ./layout { Layout, StretchId }
import ./logbook { Logbook, Turn }
import ./network
import ./route
import ./watering { Episode, watered_by }

// The recorded flow of every minute, from the replay's start.
pub spec fn recorded_until(log: Logbook, end: Int) -> Int {
  range_list(log.start(), end).sum(minute => log.recorded_liters(minute))
}

// Whether water could have arrived in every minute of every episode.
pub spec fn are_possible(oasis: Layout, log: Logbook, episodes: [List<Episode>]) -> Bool {
  every garden, its_episodes in episodes {
    every episode in its_episodes {
      every at in episode.start..episode.end { could_arrive(oasis, log, garden, episode.turn, at) }
    }
  }
}

// Whether water that reaches a garden in the minute `at` had time to travel there, since the replay
// and its turn began, and found every gate on the way open.
pub spec fn could_arrive(oasis: Layout, log: Logbook, garden: Int, turn: Turn?, at: Int) -> Bool {
  place = oasis.places.get(garden) else return false
  admitted_at = at - place.stretch.travel - place.minutes_to_head
  if turn is some(agreed) and not (agreed.start <= admitted_at < agreed.end) { return false }
  admitted_at >= log.start() and network.way_is_open(oasis, log.gates, admitted_at, garden)
}

// A turn's account is of the usual flow and the recorded flow, in the minutes of it that have
// passed.
pub spec fn follows_readings(oasis: Layout, log: Logbook, account: Account, until: Int) -> Bool {
  minutes = range_list(account.turn.start, until)
  account.due == minutes.sum(minute => oasis.usual_flow.exact_liters_in(minute))
    and account.admitted == minutes.sum(minute => log.recorded_liters(minute))
}

// Whether every gate that's charged stood the wrong way for the turn's water.
pub spec fn is_fair(oasis: Layout, log: Logbook, account: Account) -> Bool {
  every spell, _ in account.blame.charges {
    route.stood_wrong(oasis, log.gates, account.turn, spell)
  }
}

// Whether gates are charged only out of the water that was due at the garden's own gate before the
// log's last minute, and only later water is in doubt.
pub spec fn waits_for_water(oasis: Layout, log: Logbook, account: Account, until: Int) -> Bool {
  place = oasis.places.get(account.turn.garden) else return false
  in_time = range_list(account.turn.start, until)
    .sum(minute => if minute + place.minutes_to_head < log.end {
      log.recorded_liters(minute)
    } else {
      0
    })

  account.blame.total() <= in_time - account.received
    and account.doubtful <= account.admitted - in_time
}

// Whether each garden's episodes show all that the account says it got of the turn.
pub spec fn strays_were_received(episodes: [List<Episode>], account: Account) -> Bool {
  every garden: StretchId {
    account.strayed_to(garden) <= watered_by(episodes, garden, account.turn)
  }
}
