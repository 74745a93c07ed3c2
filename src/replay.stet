// Runs the whole log through the channels, and records what each garden got.
import ./account { Account }
import ./clock { Minute }
import ./layout { Layout, StretchId }
import ./logbook { Logbook, Turn }
import ./network { Balance, Network, Portion }
import ./route { Route }
import ./units
import ./watering { Episode, belong_to, have_grown, watered, watered_by, were_recorded }

pub data Outcome {
  episodes: List<List<Episode>>,  // by stretch
  accounts: List<Account>,        // by turn
  balance: Balance,
}

type Replay { network: Network, episodes: List<List<Episode>> }
  claim watered(@episodes) == @network.totals.delivered

pub spec fn strays_were_received(episodes: [List<Episode>], account: Account) -> Bool {
  every garden: StretchId {
    account.strayed_to(garden) <= watered_by(episodes, garden, account.turn)
  }
}

// Whether water that reaches a garden in the minute `at` had time to travel there, since the replay
// and its turn began, and found every gate on the way open.
pub spec fn could_arrive(oasis: Layout, log: Logbook, garden: Int, turn: Turn?, at: Int) -> Bool {
  place = oasis.places.get(garden) else return false
  admitted_at = at - place.stretch.travel - place.minutes_to_head
  if turn is some(agreed) and not (agreed.start <= admitted_at < agreed.end) { return false }
  admitted_at >= log.start() and network.way_is_open(oasis, log.gates, admitted_at, garden)
}

pub spec fn are_possible(oasis: Layout, log: Logbook, episodes: [List<Episode>]) -> Bool {
  every garden, its_episodes in episodes {
    every episode in its_episodes {
      every at in episode.start..episode.end { could_arrive(oasis, log, garden, episode.turn, at) }
    }
  }
}

// A turn's account is of the usual flow and the recorded flow, in the minutes of it that have
// passed.
pub spec fn follows_readings(oasis: Layout, log: Logbook, account: Account, until: Int) -> Bool {
  minutes = range_list(account.turn.start, until)
  account.due == minutes.sum(minute => oasis.usual_flow.exact_liters_in(minute))
    and account.admitted == minutes.sum(minute => log.recorded_liters(minute))
}

pub spec fn is_fair(oasis: Layout, log: Logbook, account: Account) -> Bool {
  every spell, _ in account.blame.charges {
    route.stood_wrong(oasis, log.gates, account.turn, spell)
  }
}

// Whether gates are charged only out of the water that was due at the garden's own gate before the
// log's last minute, and only later water is in doubt.
pub spec fn waits_for_water(oasis: Layout, log: Logbook, account: Account, until: Int) -> Bool {
  place = oasis.places.get(account.turn.garden) else return false
  in_time = range_list(account.turn.start, until)
    .sum(minute => if minute + place.minutes_to_head < log.end {
      log.recorded_liters(minute)
    } else {
      0
    })

  account.blame.total() <= in_time - account.received
    and account.doubtful <= account.admitted - in_time
}

pub spec fn recorded_until(log: Logbook, end: Int) -> Int {
  range_list(log.start(), end).sum(minute => log.recorded_liters(minute))
}

// Whether the log has been replayed up to this minute, or to its end if that comes first.
spec fn Replay.is_at(self, oasis: Layout, log: Logbook, minute: Int) -> Bool {
  log.fits(oasis)
    and @network.fits(oasis)
    and belong_to(oasis, @episodes)
    and minute >= log.start()
    and @network.now == min(minute, log.end)
    and @network.end == log.end
    and @network.admitted == recorded_until(log, @network.now)
}

// Whether the layout and the log have all that the outcome refers to.
pub spec fn Outcome.fits(self, oasis: Layout, log: Logbook) -> Bool {
  belong_to(oasis, @episodes) and every account in @accounts { account.fits(oasis, log) }
}

// Turns don't overlap, so their totals are within what one replay could admit by that minute.
pub spec fn can_add_up(accounts: [Account], until: Minute) -> Bool {
  accounts.sum(account => account.due) <= units.most_before(until)
    and accounts.sum(account => account.admitted) <= units.most_before(until)
}

pub fn run(oasis: Layout, log: Logbook) -> Outcome {
  proved require log.fits(oasis)
  claim result.fits(oasis, log) and can_add_up(result.accounts, clock.latest)

  // The water admitted is the recorded flow of every minute, counted once.
  claim result.balance.admitted == recorded_until(log, log.end)

  // The episodes hold all the water that was delivered, and no more.
  claim watered(result.episodes) == result.balance.delivered

  // No garden receives water before it could have traveled there, or through a closed gate.
  claim are_possible(oasis, log, result.episodes)

  // Each turn has an account, in which the source's part of a shortfall depends on no gate.
  claim result.accounts.size == log.turns.size
  claim every index, account in result.accounts {
    account.turn == log.turns[index]
      and follows_readings(oasis, log, account, min(account.turn.end, log.end))
  }

  // A gate is only blamed if it stood the wrong way when the turn's water reached it.
  claim every account in result.accounts { is_fair(oasis, log, account) }

  // No gate is charged for water that the log doesn't follow as far as the garden's own gate.
  claim every account in result.accounts {
    waits_for_water(oasis, log, account, min(account.turn.end, log.end))
  }

  // No garden is said to have got more of another's turn than its own episodes show.
  claim every account in result.accounts { strays_were_received(result.episodes, account) }

  var replay = Replay {
    network: Network.new(oasis, log.full, log.start(), log.end),
    episodes: List.filled(oasis.places.size, List<Episode>()),
  }

  var accounts = List<Account>(), now = log.start()
  for index, turn in log.turns {
    invariant replay.is_at(oasis, log, now)
    invariant now == if index == 0 { log.start() } else { log.turns[index - 1].end }
    invariant can_add_up(accounts, now)
    invariant every account in accounts { strays_were_received(replay.episodes, account) }

    replay.run_gap(oasis, log, now, turn.start)
    accounts.push(replay.run_turn(oasis, log, turn))
    now = turn.end
  }

  replay.run_gap(oasis, log, now, log.end)
  Outcome { balance: replay.network.balance(oasis), episodes: replay.episodes, accounts }
}

// Admits water that's nobody's turn.
fn Replay.run_gap(edit self, oasis: Layout, log: Logbook, start: Minute, end: Minute) {
  proved require @is_at(oasis, log, start) and min(start, log.end) <= end
  claim @is_at(oasis, log, end) and have_grown(old @episodes, @episodes)
  claim if are_possible(oasis, log, old @episodes) { are_possible(oasis, log, @episodes) }

  for minute in start..min(end, log.end) { _ = @run_minute(oasis, log, minute, none) }
}

fn Replay.run_turn(edit self, oasis: Layout, log: Logbook, turn: Turn) -> Account {
  proved require @is_at(oasis, log, turn.start) and turn.fits(oasis)
  claim @is_at(oasis, log, turn.end) and have_grown(old @episodes, @episodes)
  claim strays_were_received(@episodes, result)
  claim result.turn == turn and follows_readings(oasis, log, result, min(turn.end, log.end))
  claim is_fair(oasis, log, result) and result.fits(oasis, log)
  claim waits_for_water(oasis, log, result, min(turn.end, log.end))
  claim max(result.due, result.admitted)
    <= units.most_before(turn.end) - units.most_before(turn.start)
  claim if are_possible(oasis, log, old @episodes) { are_possible(oasis, log, @episodes) }

  var way = Route.new(oasis, @network, turn), account = Account.new(turn)
  for minute in turn.start..min(turn.end, log.end) {
    invariant @is_at(oasis, log, minute)
    invariant account.turn == turn and follows_readings(oasis, log, account, minute)
    invariant waits_for_water(oasis, log, account, minute)
    invariant account.strayed() <= account.admitted
      and max(account.due, account.admitted)
        <= units.most_before(minute) - units.most_before(turn.start)
    invariant way.is_ready(oasis, minute) and account.names_others(oasis)
    invariant have_grown(old @episodes, @episodes) and strays_were_received(@episodes, account)

    // A gate can be charged later for a bed's deficit, so the deficits have to be fair too.
    invariant is_fair(oasis, log, account) and way.is_fair(oasis, log.gates) and way.turn == turn

    water = way.follow(oasis, log, minute)
    portions = @run_minute(oasis, log, minute, turn)
    account.add_minute(oasis, log, minute, water, portions)
  }

  account
}

fn Replay.run_minute(
  edit self,
  oasis: Layout,
  log: Logbook,
  minute: Minute,
  turn: Turn?,
) -> List<Portion> {
  require if turn is some(agreed) {
    agreed.start <= minute < agreed.end and agreed.garden < oasis.places.size
  }

  proved require @is_at(oasis, log, minute) and minute < log.end
  claim @is_at(oasis, log, minute + 1) and network.liters_of(result) == log.recorded_liters(minute)
  claim every portion in result {
    network.can_enter(oasis, log.gates, minute, portion.stretch, portion.at)
  }

  claim if are_possible(oasis, log, old @episodes) { are_possible(oasis, log, @episodes) }
  claim were_recorded(result, turn, old @episodes, @episodes)

  portions = @network.admit(oasis, log.gates, minute, log.admitted_in(minute))
  watering.record_deliveries(edit @episodes, oasis, proof_only(log), turn, portions)
  portions
}
