// A stretch's bed has to fill before water runs on, and it seeps for as long as it's wet.
import ./clock { Minute }
import ./layout { Stretch }
import ./units { Amount, Liters, MinuteLiters }

// How a bed was when the log began.
pub type Start =
  | dry
  | full(seeps_from: Minute)  // It loses nothing before this minute.

// A bed keeps at most one minute's water in each minute, which shows that `kept` can't overflow.
// And if it started dry, all that stands in it is water that it kept.
pub data Bed {
  start: Start = :dry,
  standing: Amount = 0,
  kept: Liters = 0,  // all of the log's water that has gone to fill it, even if that seeped later
  as_of: Minute,     // the first minute that isn't counted yet
} where kept <= units.most_before(as_of) and (start != :dry or standing <= kept)

pub fn Bed.full(stretch: Stretch, as_of: Minute, seeps_from: Minute) -> Bed {
  Bed { start: :full(seeps_from), standing: stretch.fill, as_of }
}

// How much of the water that it kept counts as still in the channel, and not as seepage.
pub fn Bed.counted_standing(self) -> Liters {
  match @start {
    :dry => @standing

    // Its fill was never admitted, and it only keeps water to replace what has seeped.
    :full(_) => 0
  }
}

// What became of one minute's inflow.
pub data Passage { seeped: MinuteLiters, filled: MinuteLiters, passed: MinuteLiters }

// Whether this is a bed that the stretch could have, at or before the minute `at`.
pub spec fn Bed.is_ready(self, stretch: Stretch, at: Int) -> Bool {
  @as_of <= at and @standing <= stretch.fill and if @start is :full(seeps_from) { seeps_from <= at }
}

// Lets time pass with no inflow.
pub fn Bed.drain_until(edit self, stretch: Stretch, at: Minute) {
  require @as_of <= at

  from = match @start {
    :dry => @as_of
    :full(seeps_from) => max(@as_of, seeps_from)
  }

  if from < at { @drain(stretch.seep.liters_between(from, at)) }
  @as_of = at
}

pub fn Bed.carry(edit self, stretch: Stretch, at: Minute, inflow: MinuteLiters) -> Passage {
  proved require @is_ready(stretch, at) and at < clock.latest
  claim @is_ready(stretch, at + 1) and @as_of == at + 1
  claim result.seeped + result.filled + result.passed == inflow
  claim @kept == old @kept + result.filled

  @drain_until(stretch, at)
  seepage = stretch.seep.liters_in(at)
  seeped = min(inflow, seepage)
  @drain(seepage - seeped)
  filled = min(inflow - seeped, stretch.fill - @standing)
  @as_of = at + 1
  @kept += filled
  @standing += filled
  Passage { seeped, filled, passed: inflow - seeped - filled }
}

fn Bed.drain(edit self, seepage: Liters) { @standing -= min(@standing, seepage) }
