// Runs the whole log through the channels, and records what each garden got. The claims on `run`
// are the owner's rules for a replay, and promises.stet defines their terms.
import ./account { Account }
import ./clock { Minute }
import ./layout { Layout, StretchId }
import ./logbook { Logbook, Turn }
import ./network { Balance, Network, Portion }
import ./promises {
  are_possible, follows_readings, is_fair, recorded_until, strays_were_received, waits_for_water,
}
import ./route { Route }
import ./units
import ./watering { Episode, belong_to, have_grown, watered, were_recorded }

pub data Outcome {
  episodes: List<List<Episode>>,  // by stretch
  accounts: List<Account>,        // by turn
  balance: Balance,
}

pub fn run(oasis: Layout, log: Logbook) -> Outcome {
  proved require log.fits(oasis)

  // The water admitted is the recorded flow of every minute, counted once.
  claim result.balance.admitted == recorded_until(log, log.end)

  // The episodes hold all the water that was delivered, and no more.
  claim watered(result.episodes) == result.balance.delivered

  // No garden receives water before it could have traveled there, or through a closed gate.
  claim are_possible(oasis, log, result.episodes)

  // Each turn has an account, in which the source's part of a shortfall depends on no gate.
  claim result.accounts.size == log.turns.size
  claim every index, account in result.accounts {
    account.turn == log.turns[index]
      and follows_readings(oasis, log, account, min(account.turn.end, log.end))
  }

  // A gate is only blamed if it stood the wrong way when the turn's water reached it.
  claim every account in result.accounts { is_fair(oasis, log, account) }

  // No gate is charged for water that the log doesn't follow as far as the garden's own gate.
  claim every account in result.accounts {
    waits_for_water(oasis, log, account, min(account.turn.end, log.end))
  }

  // No garden is said to have got more of another's turn than its own episodes show.
  claim every account in result.accounts { strays_were_received(result.episodes, account) }

  // The report and the settlement need this to show that they can't crash.
  claim result.fits(oasis, log) and can_add_up(result.accounts, clock.latest)

  var replay = Replay {
    network: Network.new(oasis, log.full, log.start(), log.end),
    episodes: List.filled(oasis.places.size, List<Episode>()),
  }

  var accounts = List<Account>(), now = log.start()
  for index, turn in log.turns {
    invariant replay.is_at(oasis, log, now)
    invariant now == if index == 0 { log.start() } else { log.turns[index - 1].end }
    invariant can_add_up(accounts, now)
    invariant every account in accounts { strays_were_received(replay.episodes, account) }

    replay.run_gap(oasis, log, now, turn.start)
    accounts.push(replay.run_turn(oasis, log, turn))
    now = turn.end
  }

  replay.run_gap(oasis, log, now, log.end)
  Outcome { balance: replay.network.balance(oasis), episodes: replay.episodes, accounts }
}

type Replay { network: Network, episodes: List<List<Episode>> }
  claim watered(@episodes) == @network.totals.delivered

// Admits water that's nobody's turn.
fn Replay.run_gap(edit self, oasis: Layout, log: Logbook, start: Minute, end: Minute) {
  proved require @is_at(oasis, log, start) and min(start, log.end) <= end
  claim @is_at(oasis, log, end) and have_grown(old @episodes, @episodes)
  claim if are_possible(oasis, log, old @episodes) { are_possible(oasis, log, @episodes) }

  for minute in start..min(end, log.end) { _ = @run_minute(oasis, log, minute, none) }
}

fn Replay.run_turn(edit self, oasis: Layout, log: Logbook, turn: Turn) -> Account {
  proved require @is_at(oasis, log, turn.start) and turn.fits(oasis)
  claim @is_at(oasis, log, turn.end) and have_grown(old @episodes, @episodes)
  claim strays_were_received(@episodes, result)
  claim result.turn == turn and follows_readings(oasis, log, result, min(turn.end, log.end))
  claim is_fair(oasis, log, result) and result.fits(oasis, log)
  claim waits_for_water(oasis, log, result, min(turn.end, log.end))
  claim max(result.due, result.admitted)
    <= units.most_before(turn.end) - units.most_before(turn.start)
  claim if are_possible(oasis, log, old @episodes) { are_possible(oasis, log, @episodes) }

  var way = Route.new(oasis, @network, turn), account = Account.new(turn)
  for minute in turn.start..min(turn.end, log.end) {
    invariant @is_at(oasis, log, minute)
    invariant account.turn == turn and follows_readings(oasis, log, account, minute)
    invariant waits_for_water(oasis, log, account, minute)
    invariant account.strayed() <= account.admitted
      and max(account.due, account.admitted)
        <= units.most_before(minute) - units.most_before(turn.start)
    invariant way.is_ready(oasis, minute) and account.names_others(oasis)
    invariant have_grown(old @episodes, @episodes) and strays_were_received(@episodes, account)

    // A gate can be charged later for a bed's deficit, so the deficits have to be fair too.
    invariant is_fair(oasis, log, account) and way.is_fair(oasis, log.gates) and way.turn == turn

    water = way.follow(oasis, log, minute)
    portions = @run_minute(oasis, log, minute, turn)
    account.add_minute(oasis, log, minute, water, portions)
  }

  account
}

fn Replay.run_minute(
  edit self,
  oasis: Layout,
  log: Logbook,
  minute: Minute,
  turn: Turn?,
) -> List<Portion> {
  require if turn is some(agreed) {
    agreed.start <= minute < agreed.end and agreed.garden < oasis.places.size
  }

  proved require @is_at(oasis, log, minute) and minute < log.end
  claim @is_at(oasis, log, minute + 1) and network.liters_of(result) == log.recorded_liters(minute)
  claim every portion in result {
    network.can_enter(oasis, log.gates, minute, portion.stretch, portion.at)
  }

  claim if are_possible(oasis, log, old @episodes) { are_possible(oasis, log, @episodes) }
  claim were_recorded(result, turn, old @episodes, @episodes)

  portions = @network.admit(oasis, log.gates, minute, log.admitted_in(minute))
  watering.record_deliveries(edit @episodes, oasis, proof_only(log), turn, portions)
  portions
}

// The rest of this file states no rule of the owner's. It only carries the proofs along.

// Whether the layout and the log have all that the outcome refers to.
pub spec fn Outcome.fits(self, oasis: Layout, log: Logbook) -> Bool {
  belong_to(oasis, @episodes) and every account in @accounts { account.fits(oasis, log) }
}

// Turns don't overlap, so their totals are within what one replay could admit by that minute.
pub spec fn can_add_up(accounts: [Account], until: Minute) -> Bool {
  accounts.sum(account => account.due) <= units.most_before(until)
    and accounts.sum(account => account.admitted) <= units.most_before(until)
}

// Whether the log has been replayed up to this minute, or to its end if that comes first.
spec fn Replay.is_at(self, oasis: Layout, log: Logbook, minute: Int) -> Bool {
  log.fits(oasis)
    and @network.fits(oasis)
    and belong_to(oasis, @episodes)
    and minute >= log.start()
    and @network.now == min(minute, log.end)
    and @network.end == log.end
    and @network.admitted == recorded_until(log, @network.now)
}
