// A stretch's bed has to fill before water runs on, and it seeps for as long as it's wet.
import ./clock { Minute }
import ./layout { Stretch }
import ./units { Amount, Liters, MinuteLiters }

pub data Bed {
  standing: Amount = 0,
  drained: Liters = 0,  // all the water that has stood here and then seeped away
  prefill: Amount = 0,  // what stood here when the log began
  as_of: Minute,        // the first minute that isn't counted yet
} where prefill - standing <= drained <= units.most_before(as_of) + prefill - standing

// A bed that was filled before the log, and loses nothing before the minute `until`.
pub fn Bed.full(stretch: Stretch, until: Minute) -> Bed {
  Bed { standing: stretch.fill, prefill: stretch.fill, as_of: until }
}

// How much of the log's own water has gone to fill this bed.
pub fn Bed.kept(self) -> Liters { @standing + @drained - @prefill }

// What became of one minute's inflow.
pub data Passage { seeped: MinuteLiters, filled: MinuteLiters, passed: MinuteLiters }

// Whether this is a bed that the stretch could have, at or before the minute `at`.
pub spec fn Bed.is_ready(self, stretch: Stretch, at: Int) -> Bool {
  @as_of <= at and @standing <= stretch.fill
}

// Lets time pass with no inflow.
pub fn Bed.drain_until(edit self, stretch: Stretch, at: Minute) {
  require @as_of <= at

  @drain(stretch.seep.liters_between(@as_of, at))
  @as_of = at
}

pub fn Bed.carry(edit self, stretch: Stretch, at: Minute, inflow: MinuteLiters) -> Passage {
  proved require @is_ready(stretch, at) and at < clock.latest
  claim @is_ready(stretch, at + 1) and @as_of == at + 1
  claim result.seeped + result.filled + result.passed == inflow
  claim @standing + @drained == old @standing + old @drained + result.filled

  @drain_until(stretch, at)
  seepage = stretch.seep.liters_in(at)
  seeped = min(inflow, seepage)
  @drain(seepage - seeped)
  filled = min(inflow - seeped, stretch.fill - @standing)
  @as_of = at + 1
  @standing += filled
  Passage { seeped, filled, passed: inflow - seeped - filled }
}

fn Bed.drain(edit self, seepage: Liters) {
  liters = min(@standing, seepage)
  @standing -= liters
  @drained += liters
}
