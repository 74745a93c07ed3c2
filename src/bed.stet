// A reach's bed has to fill before water runs on, and it seeps for as long as it's wet.
import ./clock { Minute }
import ./layout { Reach }
import ./units { Liters }

pub data Bed {
  standing: Liters = 0,
  drained: Liters = 0,  // all the water that has stood here and then seeped away
  as_of: Minute,        // the first minute that isn't counted yet
}

// What became of one minute's inflow.
pub data Passage { seeped: Liters, filled: Liters, passed: Liters }

// Lets time pass with no inflow.
pub fn Bed.drain_until(edit self, reach: Reach, at: Minute) {
  @drain(reach.seep.liters_between(@as_of, at))
  @as_of = at
}

pub fn Bed.carry(edit self, reach: Reach, at: Minute, inflow: Liters) -> Passage {
  claim result.seeped + result.filled + result.passed == inflow
  claim @standing + @drained == old @standing + old @drained + result.filled

  @drain_until(reach, at)
  seepage = reach.seep.liters_in(at)
  seeped = min(inflow, seepage)
  @drain(seepage - seeped)
  filled = min(inflow - seeped, reach.fill - @standing)
  @standing += filled
  @as_of = at + 1
  Passage { seeped, filled, passed: inflow - seeped - filled }
}

fn Bed.drain(edit self, seepage: Liters) {
  liters = min(@standing, seepage)
  @standing -= liters
  @drained += liters
}
