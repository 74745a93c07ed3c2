// Runs the whole log through the channels, and records what each garden got.
import ./account { Account, Runs }
import ./clock { Minute }
import ./layout { Layout }
import ./logbook { Logbook, Turn }
import ./network { Balance, Network, Portion }
import ./route { Route }
import ./units { Liters }

// An unbroken run of water into a garden, all of it admitted in one turn or all outside any.
pub data Episode { turn: Turn?, start: Minute, end: Minute, liters: Liters }

pub data Outcome {
  episodes: List<List<Episode>>,  // by reach
  accounts: List<Account>,        // by turn
  balance: Balance,
}

type Replay { network: Network, episodes: List<List<Episode>> }
  claim watered(@episodes) == @network.totals.delivered

pub spec fn watered(episodes: [List<Episode>]) -> Int {
  episodes.sum(garden => garden.sum(episode => episode.liters))
}

pub fn run(oasis: Layout, log: Logbook) -> Outcome {
  // The episodes hold all the water that was delivered, and no more.
  claim watered(result.episodes) == result.balance.delivered

  var replay = Replay {
    network: Network.new(oasis, log.start(), log.end),
    episodes: List.filled(oasis.places.size, List<Episode>()),
  }

  var accounts = List<Account>(), now = log.start()
  for turn in log.turns {
    replay.run_gap(oasis, log, now, turn.start)
    accounts.push(replay.run_turn(oasis, log, turn))
    now = turn.end
  }

  replay.run_gap(oasis, log, now, log.end)
  Outcome { balance: replay.network.balance(oasis), episodes: replay.episodes, accounts }
}

// Admits water that's nobody's turn.
fn Replay.run_gap(edit self, oasis: Layout, log: Logbook, start: Minute, end: Minute) {
  for minute in start..min(end, log.end) { _ = @run_minute(oasis, log, minute, none) }
}

fn Replay.run_turn(edit self, oasis: Layout, log: Logbook, turn: Turn) -> Account {
  way = Route.new(oasis, turn.garden)
  clear_gates = way.clear_gates(turn.start)

  // The clear run finds the beds just as wet as the turn really did.
  var clear_network = copy @network, tally = Account.new(turn)
  for minute in turn.start..min(turn.end, log.end) {
    due = oasis.usual_flow.liters_in(minute)
    admitted = log.admitted_in(minute)
    actual = @run_minute(oasis, log, minute, turn)
    clear = clear_network.admit(oasis, clear_gates, minute, admitted)
    tally.add_minute(
      Runs { due, admitted, actual, clear },
      portion => way.diverter(oasis, log.gates, minute, portion),
    )
  }

  tally
}

fn Replay.run_minute(
  edit self,
  oasis: Layout,
  log: Logbook,
  minute: Minute,
  turn: Turn?,
) -> List<Portion> {
  portions = @network.admit(oasis, log.gates, minute, log.admitted_in(minute))
  record_deliveries(edit @episodes, oasis, turn, portions)
  portions
}

fn record_deliveries(
  edit episodes: List<List<Episode>>,
  oasis: Layout,
  turn: Turn?,
  portions: [Portion],
) {
  claim watered(episodes) == watered(old episodes) + network.liters_with(portions, :delivered)

  for at, portion in portions {
    invariant watered(episodes)
      == watered(old episodes) + network.liters_with(portions[..at], :delivered)

    if portion.fate != :delivered { continue }
    start = portion.at + oasis.places[portion.reach].reach.travel
    episode = Episode { turn, start, end: start + 1, liters: portion.liters }
    record(edit episodes[portion.reach], episode)
  }
}

fn record(edit episodes: List<Episode>, next: Episode) {
  claim episodes.sum(episode => episode.liters)
    == (old episodes).sum(episode => episode.liters) + next.liters

  if edit episodes.last() is some(last) and last.end == next.start and last.turn == next.turn {
    last.end = next.end
    last.liters += next.liters
  } else {
    episodes.push(next)
  }
}
