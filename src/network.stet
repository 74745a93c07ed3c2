// Follows each minute's water from the source to wherever it ends up.
//
// There's only one way to each stretch, and it always takes the same time, so one minute's water
// never overtakes another's. That lets us follow a minute all the way down before admitting the
// next, and visit only the stretches that it wets.
import ./bed { Bed }
import ./clock { Minute }
import ./shares { divide }
import ./layout { Layout, StretchId }
import ./logbook { Gate }
import ./units { Liters, MinuteLiters }

pub type Fate =
  | delivered
  | seeped
  | filled     // stayed in a bed that wasn't full
  | spilled    // came to the end of a channel, and found no gate open
  | traveling  // hadn't come to the end of its stretch when the log ended

// Water that entered a stretch in the minute `at`.
pub data Parcel { stretch: StretchId, at: Minute, liters: MinuteLiters }

// A part of one minute's water, with the last stretch that it entered, and when.
pub data Portion { stretch: StretchId, at: Minute, liters: MinuteLiters, fate: Fate }

pub type Balance {
  pub readonly admitted: Liters,
  pub readonly delivered: Liters,
  pub readonly seeped: Liters,
  pub readonly spilled: Liters,
  pub readonly standing: Liters,
  pub readonly traveling: Liters,
}
  // Water delivered, lost and still in the channels equals water admitted.
  claim @delivered + (@seeped + @spilled) + (@standing + @traveling) == @admitted

pub data Totals {
  delivered: Liters = 0,
  seeped: Liters = 0,
  spilled: Liters = 0,
  traveling: Liters = 0,
}

pub type Network {
  pub readonly beds: List<Bed>,
  pub readonly now: Minute,  // the next minute to admit
  pub readonly end: Minute,
  pub readonly admitted: Liters = 0,
  pub readonly totals: Totals = Totals {},
}
  claim @totals.sum() + kept(@beds) == @admitted
  claim @admitted <= units.most_before(@now)

spec fn Totals.sum(self) -> Int { @delivered + @seeped + @spilled + @traveling }
spec fn kept(beds: [Bed]) -> Int { beds.sum(each => each.kept) }

pub spec fn liters_with(portions: [Portion], fate: Fate) -> Int {
  portions.sum(portion => if portion.fate == fate { portion.liters } else { 0 })
}

pub spec fn liters_of(portions: [Portion]) -> Int { portions.sum(portion => portion.liters) }

pub spec fn delivered_to(portions: [Portion], garden: Int) -> Int {
  portions.sum(each => if each.fate == :delivered and each.stretch == garden {
    each.liters
  } else {
    0
  })
}

// Whether water admitted in `minute` finds every gate open, down to the head of this stretch.
pub spec fn way_is_open(oasis: Layout, gates: [Gate], minute: Int, stretch: Int) -> Bool {
  decreases stretch

  place = oasis.places.get(stretch) else return false
  parent = place.parent else return stretch == layout.source
  gate = gates.get(stretch) else return false
  gate.stands_open(minute + place.minutes_to_head) and way_is_open(oasis, gates, minute, parent)
}

// Whether water admitted in `minute` can enter this stretch in the minute `at`.
pub spec fn can_enter(oasis: Layout, gates: [Gate], minute: Int, stretch: Int, at: Int) -> Bool {
  place = oasis.places.get(stretch) else return false
  at == minute + place.minutes_to_head and way_is_open(oasis, gates, minute, stretch)
}

// Nothing is delivered but to a garden, or after the log ends.
pub spec fn is_deliverable(oasis: Layout, portion: Portion, end: Int) -> Bool {
  place = oasis.places.get(portion.stretch) else return false
  portion.fate != :delivered
    or (place.stretch.kind == :garden and portion.at + place.stretch.travel < end)
}

// Whether these are the layout's beds, and no water admitted from `minute` on has been through
// them.
pub spec fn are_ready(oasis: Layout, beds: [Bed], minute: Int, end: Int) -> Bool {
  beds.size == oasis.places.size and every id, place in oasis.places {
    beds[id].is_ready(place.stretch, minute + place.minutes_to_head) and beds[id].as_of <= end
  }
}

pub spec fn Network.fits(self, oasis: Layout) -> Bool { are_ready(oasis, @beds, @now, @end) }

// The stretches on the way to those in `full` start full, and the others dry. Time stops at `end`.
pub fn Network.new(oasis: Layout, full: [StretchId], start: Minute, end: Minute) -> Network {
  proved require every id in full { id < oasis.places.size }
  claim if start <= end { result.fits(oasis) }
  claim result.admitted == 0 and result.beds.size == oasis.places.size
  claim every id, place in oasis.places {
    result.beds[id].as_of == start
      and if full.any(named => oasis.leads_to(id, named)) {
        result.beds[id].standing == place.stretch.fill
          and result.beds[id].start == :full(min(start + place.minutes_to_head, clock.latest))
      } else {
        result.beds[id].standing == 0 and result.beds[id].start == :dry
      }
  }

  starts_full = oasis.ways_to(full)
  beds = List.filled_by(oasis.places.size, id => {
    place = oasis.places[id]
    first_water = min(start + place.minutes_to_head, clock.latest)
    if starts_full[id] { Bed.full(place.stretch, start, first_water) } else { Bed { as_of: start } }
  })

  Network { beds, now: start, end }
}

// Admits one minute's water. Minutes have to come in order.
pub fn Network.admit(
  edit self,
  oasis: Layout,
  gates: [Gate],
  minute: Minute,
  liters: MinuteLiters,
) -> List<Portion> {
  require minute == @now and minute < @end
  proved require @fits(oasis) and gates.size == oasis.places.size
  claim @fits(oasis) and @now == minute + 1 and @end == old @end
  claim every portion in result { can_enter(oasis, gates, minute, portion.stretch, portion.at) }
  claim every portion in result { is_deliverable(oasis, portion, @end) }
  claim liters_of(result) == liters
  claim @admitted == old @admitted + liters
  claim @totals.delivered == old @totals.delivered + liters_with(result, :delivered)

  portions = follow(edit @beds, oasis, gates, @end, minute, liters)
  @now = minute + 1
  @admitted += liters
  @totals.add(portions)
  portions
}

// Where all the admitted water is when time stops.
pub fn Network.balance(self, oasis: Layout) -> Balance {
  proved require @fits(oasis)
  claim result.admitted == @admitted and result.delivered == @totals.delivered

  Totals { delivered, seeped, spilled, traveling } = @totals
  var standing = 0, drained = 0
  for id, last_seen in @beds {
    invariant standing + drained == kept(@beds[..id])

    var current = last_seen
    current.drain_until(oasis.places[id].stretch, @end)
    standing += current.counted_standing()
    drained += current.kept - current.counted_standing()
  }

  Balance { admitted: @admitted, delivered, seeped: seeped + drained, spilled, standing, traveling }
}

fn Totals.add(edit self, portions: [Portion]) {
  proved require @sum() + liters_of(portions) <= Int.max_value()
  claim @sum() + liters_with(portions, :filled) == (old self).sum() + liters_of(portions)
  claim @delivered == old @delivered + liters_with(portions, :delivered)

  for portion in portions {
    match portion.fate {
      :delivered => @delivered += portion.liters
      :seeped => @seeped += portion.liters
      :filled => {}  // The beds count this.
      :spilled => @spilled += portion.liters
      :traveling => @traveling += portion.liters
    }
  }
}

spec fn was_crossed(oasis: Layout, beds: [Bed], minute: Int, id: Int) -> Bool {
  place = oasis.places.get(id) else return false
  beds.get(id) is some(its_bed) and its_bed.as_of > minute + place.minutes_to_head
}

spec fn is_fed(oasis: Layout, beds: [Bed], minute: Int, id: Int) -> Bool {
  place = oasis.places.get(id) else return false
  parent = place.parent else return true
  was_crossed(oasis, beds, minute, parent)
}

// The pending parcels are each in a different stretch, just below those that this minute's water
// has crossed. So no bed is crossed twice in a minute.
spec fn is_front(oasis: Layout, beds: [Bed], minute: Int, pending: [Parcel]) -> Bool {
  are_apart(pending)
    and every next in pending {
      is_fed(oasis, beds, minute, next.stretch)
        and not was_crossed(oasis, beds, minute, next.stretch)
    }
    and every id in 0..beds.size {
      if was_crossed(oasis, beds, minute, id) { is_fed(oasis, beds, minute, id) }
    }
}

pub spec fn are_apart(parcels: [Parcel]) -> Bool {
  every later in 0..parcels.size {
    every earlier in 0..later { parcels[earlier].stretch != parcels[later].stretch }
  }
}

fn follow(
  edit beds: List<Bed>,
  oasis: Layout,
  gates: [Gate],
  end: Minute,
  minute: Minute,
  liters: MinuteLiters,
) -> List<Portion> {
  proved require minute < end and gates.size == oasis.places.size
  proved require are_ready(oasis, beds, minute, end)
  claim are_ready(oasis, beds, minute + 1, end)
  claim every portion in result { can_enter(oasis, gates, minute, portion.stretch, portion.at) }
  claim every portion in result { is_deliverable(oasis, portion, end) }
  claim liters_of(result) == liters
  claim kept(beds) == kept(old beds) + liters_with(result, :filled)

  var pending: List<Parcel> = [Parcel { stretch: layout.source, at: minute, liters }]
  var portions = List<Portion>()
  while pending.pop() is some(parcel) {
    invariant every next in pending { can_enter(oasis, gates, minute, next.stretch, next.at) }
    invariant every done in portions { can_enter(oasis, gates, minute, done.stretch, done.at) }
    invariant liters_of(portions) + pending.sum(each => each.liters) == liters
    invariant kept(beds) == kept(old beds) + liters_with(portions, :filled)
    invariant are_ready(oasis, beds, minute + 1, end) and every next in pending { next.at < end }
    invariant is_front(oasis, beds, minute, pending)

    passage =
      beds[parcel.stretch].carry(oasis.places[parcel.stretch].stretch, parcel.at, parcel.liters)
    add_portion(edit portions, Parcel { ..parcel, liters: passage.seeped }, :seeped)
    add_portion(edit portions, Parcel { ..parcel, liters: passage.filled }, :filled)
    if passage.passed == 0 { continue }

    running = Parcel { ..parcel, liters: passage.passed }
    match outlet(oasis, gates, end, running) {
      :ends(fate) => add_portion(edit portions, running, fate)
      :divides(branches) => pending.extend(branches)
    }
  }

  portions
}

fn add_portion(edit portions: List<Portion>, parcel: Parcel, fate: Fate) {
  Parcel { stretch, at, liters } = parcel
  if liters > 0 { portions.push(Portion { stretch, at, liters, fate }) }
}

type Outlet = ends(Fate) | divides(List<Parcel>)

// What happens to a parcel that runs the length of its stretch.
fn outlet(oasis: Layout, gates: [Gate], end: Minute, parcel: Parcel) -> Outlet {
  proved require parcel.stretch < oasis.places.size and gates.size == oasis.places.size
  claim if result is :divides(branches) { branches.sum(each => each.liters) == parcel.liters }

  place = oasis.places[parcel.stretch]
  arrival = parcel.at + place.stretch.travel
  if arrival >= end { return :ends(:traveling) }
  if place.stretch.kind == :garden { return :ends(:delivered) }

  branches = fork(oasis, gates, parcel.stretch, arrival, parcel.liters)
  if branches.is_empty() { :ends(:spilled) } else { :divides(branches) }
}

// Divides the water that comes to the end of a stretch in the minute `at` among the open gates
// there.
pub fn fork(
  oasis: Layout,
  gates: [Gate],
  stretch: StretchId,
  at: Minute,
  liters: MinuteLiters,
) -> List<Parcel> {
  proved require stretch < oasis.places.size and gates.size == oasis.places.size
  claim are_apart(result)
  claim result.is_empty() == not oasis.places[stretch].branches.any(id => gates[id].stands_open(at))
  claim every parcel in result {
    oasis.places[stretch].branches.has(parcel.stretch)
      and gates[parcel.stretch].stands_open(at)
      and parcel.at == at
  }

  claim result.is_empty() or result.sum(each => each.liters) == liters

  open = oasis.places[stretch].branches.filter(branch => gates[branch].is_open(at))
  if open.is_empty() { return [] }
  parts = divide(liters, open.map(branch => oasis.places[branch].stretch.width))
  List.filled_by(open.size, i => Parcel { stretch: open[i], at, liters: parts[i] })
}
