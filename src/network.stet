// Follows each minute's water from the source to wherever it ends up.
//
// There's only one way to each reach, and it always takes the same time, so one minute's water
// never overtakes another's. That lets us follow a minute all the way down before admitting the
// next, and visit only the reaches that it wets.
import ./bed { Bed }
import ./clock { Minute }
import ./shares { divide }
import ./layout { Layout, ReachId }
import ./logbook { Gate }
import ./units { Liters }

pub type Fate =
  | delivered
  | seeped
  | filled     // stayed in a bed that wasn't full
  | spilled    // came to the end of a channel, and found no gate open
  | traveling  // hadn't come to the end of its reach when the log ended

// Water that entered a reach in the minute `at`.
data Parcel { reach: ReachId, at: Minute, liters: Liters }

// A part of one minute's water, with the last reach that it entered, and when.
pub data Portion { reach: ReachId, at: Minute, liters: Liters, fate: Fate }

pub data Balance {
  admitted: Liters,
  delivered: Liters,
  seeped: Liters,
  spilled: Liters,
  standing: Liters,
  traveling: Liters,
}

data Totals {
  delivered: Liters = 0,
  seeped: Liters = 0,
  spilled: Liters = 0,
  traveling: Liters = 0,
}

pub type Network { beds: List<Bed>, end: Minute, admitted: Liters = 0, totals: Totals = Totals {} }

// Every channel starts dry, and time stops at `end`.
pub fn Network.new(oasis: Layout, start: Minute, end: Minute) -> Network {
  Network { beds: List.filled(oasis.places.size, Bed { as_of: start }), end }
}

// Admits one minute's water. Minutes have to come in order.
pub fn Network.admit(
  edit self,
  oasis: Layout,
  gates: [Gate],
  minute: Minute,
  liters: Liters,
) -> List<Portion> {
  require minute < @end

  portions = follow(edit @beds, oasis, gates, @end, minute, liters)
  @admitted += liters
  @totals.add(portions)
  portions
}

// Where all the water is when time stops.
pub fn Network.balance(self, oasis: Layout) -> Balance {
  Totals { delivered, seeped, spilled, traveling } = @totals
  var standing = 0, drained = 0
  for id, last_seen in @beds {
    var current = last_seen
    current.drain_until(oasis.places[id].reach, @end)
    standing += current.standing
    drained += current.drained
  }

  Balance { admitted: @admitted, delivered, seeped: seeped + drained, spilled, standing, traveling }
}

fn Totals.add(edit self, portions: [Portion]) {
  for portion in portions {
    match portion.fate {
      :delivered => @delivered += portion.liters
      :seeped => @seeped += portion.liters
      :filled => {}  // The beds count this.
      :spilled => @spilled += portion.liters
      :traveling => @traveling += portion.liters
    }
  }
}

fn follow(
  edit beds: List<Bed>,
  oasis: Layout,
  gates: [Gate],
  end: Minute,
  minute: Minute,
  liters: Liters,
) -> List<Portion> {
  var pending: List<Parcel> = [Parcel { reach: layout.source, at: minute, liters }]
  var portions = List<Portion>()
  while pending.pop() is some(parcel) {
    passage = beds[parcel.reach].carry(oasis.places[parcel.reach].reach, parcel.at, parcel.liters)
    settle(edit portions, Parcel { ..parcel, liters: passage.seeped }, :seeped)
    settle(edit portions, Parcel { ..parcel, liters: passage.filled }, :filled)
    if passage.passed == 0 { continue }

    running = Parcel { ..parcel, liters: passage.passed }
    match outlet(oasis, gates, end, running) {
      :ends(fate) => settle(edit portions, running, fate)
      :divides(branches) => pending.extend(branches)
    }
  }

  portions
}

fn settle(edit portions: List<Portion>, parcel: Parcel, fate: Fate) {
  Parcel { reach, at, liters } = parcel
  if liters > 0 { portions.push(Portion { reach, at, liters, fate }) }
}

type Outlet = ends(Fate) | divides(List<Parcel>)

// What happens to a parcel that runs the length of its reach.
fn outlet(oasis: Layout, gates: [Gate], end: Minute, parcel: Parcel) -> Outlet {
  place = oasis.places[parcel.reach]
  arrival = parcel.at + place.reach.travel
  if arrival >= end { return :ends(:traveling) }
  if place.reach.kind == :garden { return :ends(:delivered) }

  open = place.branches.filter(branch => gates[branch].is_open(arrival))
  if open.is_empty() { return :ends(:spilled) }
  parts = divide(parcel.liters, open.map(branch => oasis.places[branch].reach.width))
  :divides(List.filled_by(open.size, i => Parcel { reach: open[i], at: arrival, liters: parts[i] }))
}
