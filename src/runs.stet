// One minute's water, run down a garden's route twice, side by side: with the gates as they stood,
// and with the route clear.
import ./bed { Bed }
import ./blame { Deficit, Diversion, blames }
import ./clock { Minute }
import ./layout { Stretch, StretchId }
import ./route { Spell }
import ./units { Liters, MinuteLiters }

pub type Runs {
  minute: Minute,  // when it was admitted
  pub readonly admitted: MinuteLiters,
  pub readonly actual: Liters,  // what has really come this far
  pub readonly clear: Liters,   // what would have on a clear route
  pub readonly missing: List<Diversion> = [],
  pub readonly seeped: Liters = 0,  // on the clear route
  pub readonly filled: Liters = 0,  // on the clear route
}
  claim @clear + @seeped + @filled == @admitted

  // Every liter of the difference is some gate's doing.
  claim @actual + blame.liters_of(@missing) == @clear

// The part of a route that runs through one stretch, with its bed as each run has left it.
pub type Leg { pub readonly id: StretchId, actual: Bed, clear: Bed, pub readonly deficit: Deficit }
  claim @actual.start == @clear.start and @actual.as_of == @clear.as_of

  // The real bed is never the wetter one, and gates answer for just what it lacks.
  claim 0 <= @clear.standing - @actual.standing == @deficit.total()

pub fn Leg.new(id: StretchId, found: Bed) -> Leg {
  Leg { id, actual: found, clear: found, deficit: Deficit.new() }
}

pub spec fn Leg.is_ready(self, stretch: Stretch, at: Int) -> Bool { @clear.is_ready(stretch, at) }

pub fn Runs.new(minute: Minute, admitted: MinuteLiters) -> Runs {
  Runs { minute, admitted, actual: admitted, clear: admitted }
}

pub fn Runs.divert(edit self, spell: Spell, liters: Liters) {
  proved require liters <= @actual

  @actual -= liters
  if liters > 0 { @missing.push(Diversion { minute: @minute, spell, liters }) }
}

// Takes both runs through a leg that they enter in the minute `at`.
pub fn Runs.cross(edit self, edit leg: Leg, stretch: Stretch, at: Minute) {
  proved require leg.is_ready(stretch, at) and at < clock.latest
  claim leg.id == old leg.id and leg.is_ready(stretch, at + 1)
  claim every spell: Spell {
    if leg.deficit.has(spell) or blames(@missing, spell) {
      (old leg).deficit.has(spell) or blames(old @missing, spell)
    }
  }

  lacked = leg.clear.standing - leg.actual.standing
  actual = leg.actual.carry(stretch, at, @actual)
  clear = leg.clear.carry(stretch, at, @clear)
  lacks = leg.clear.standing - leg.actual.standing

  // The missing water counts only as far as it would have run on, or left the bed wetter.
  loss = clear.passed - actual.passed
  leg.deficit.add(@missing)
  leg.deficit.drop_latest(lacked + (@clear - @actual) - (loss + lacks))
  @missing = leg.deficit.take_earliest(loss)
  @actual = actual.passed
  @clear = clear.passed
  @seeped += clear.seeped
  @filled += clear.filled
}
