// Charges a garden's loss to the gates that caused it.
//
// A gate isn't simply charged what it turned away, since some of that would have seeped or stayed
// in a dry bed, and when the source is low that may be all of it. A loss can also come after its
// cause, while a bed that was starved fills up again.
import ./clock { Minute }
import ./route { Spell }
import ./shares { divide }
import ./units { Liters }

// What a gate turned away of the water that was admitted in one minute.
pub data Diversion { minute: Minute, spell: Spell, liters: Liters } where liters > 0

pub spec fn liters_of(diversions: [Diversion]) -> Int { diversions.sum(each => each.liters) }

pub spec fn blames(diversions: [Diversion], spell: Spell) -> Bool {
  any diversion in diversions { diversion.spell == spell }
}

// The water that gates have kept from one bed, and that hasn't been missed below it yet.
//
// Each minute's part lowers the bed from where the earlier ones left it. So the earliest is the
// first to be missed when the bed should run over, and the latest is the first to stop mattering
// when the bed runs dry. That way, no gate's charge depends on what other gates did afterward.
pub type Deficit { by_minute: Deque<Withheld> }  // the latest last
  claim @total() <= Int.max_value()

data Withheld { minute: Minute, diversions: List<Diversion> } where diversions.size > 0

pub fn Deficit.new() -> Deficit { Deficit { by_minute: Deque() } }

pub spec fn Deficit.total(self) -> Int {
  @by_minute.items().sum(withheld => liters_of(withheld.diversions))
}

pub spec fn Deficit.has(self, spell: Spell) -> Bool {
  any withheld in @by_minute.items() { blames(withheld.diversions, spell) }
}

pub fn Deficit.add(edit self, diversions: [Diversion]) {
  proved require @total() + liters_of(diversions) <= Int.max_value()
  claim @total() == (old self).total() + liters_of(diversions)
  claim every spell: Spell {
    if @has(spell) { (old self).has(spell) or blames(diversions, spell) }
  }

  for diversion in diversions { @insert(diversion) }
}

fn Deficit.insert(edit self, next: Diversion) {
  proved require @total() + next.liters <= Int.max_value()
  claim @total() == (old self).total() + next.liters
  claim every spell: Spell {
    if @has(spell) { (old self).has(spell) or spell == next.spell }
  }

  var at = @by_minute.size
  while at > 0 and @by_minute[at - 1].minute > next.minute { at -= 1 }
  if at > 0 and @by_minute[at - 1].minute == next.minute {
    merge(edit @by_minute[at - 1].diversions, next)
  } else {
    @by_minute.insert(at, Withheld { minute: next.minute, diversions: [next] })
  }
}

// Drops the latest part of the deficit, in proportion among the diversions of one minute.
pub fn Deficit.drop_latest(edit self, liters: Liters) {
  proved require liters <= @total()
  claim @total() == (old self).total() - liters
  claim every spell: Spell {
    if @has(spell) { (old self).has(spell) }
  }

  var left = liters
  while left > 0 {
    invariant left >= 0 and @total() - left == (old self).total() - liters

    Withheld { minute, diversions } = @by_minute.pop_back() else panic("the deficit is that large")
    whole = diversions.sum(diversion => diversion.liters)
    if whole > left {
      @by_minute.push_back(Withheld { minute, diversions: split(diversions, whole - left).0 })
    }

    left -= min(left, whole)
  }
}

// Puts a loss below the bed down to the earliest part, in proportion among the diversions of one
// minute.
pub fn Deficit.take_earliest(edit self, loss: Liters) -> List<Diversion> {
  proved require loss <= @total()
  claim liters_of(result) == loss and @total() == (old self).total() - loss
  claim every spell: Spell {
    if @has(spell) or blames(result, spell) { (old self).has(spell) }
  }

  var causes = List<Diversion>(), left = loss
  while left > 0 {
    invariant left >= 0 and liters_of(causes) + left == loss
    invariant @total() - left == (old self).total() - loss

    Withheld { minute, diversions } = @by_minute.pop_front() else panic("the deficit is that large")
    liters = min(left, diversions.sum(diversion => diversion.liters))
    (missed, rest) = split(diversions, liters)
    causes.append(missed)
    if not rest.is_empty() { @by_minute.push_front(Withheld { minute, diversions: rest }) }
    left -= liters
  }

  causes
}

// Takes so many liters from the diversions in proportion, and returns those and the rest.
fn split(diversions: [Diversion], liters: Liters) -> (List<Diversion>, List<Diversion>) {
  proved require diversions.size > 0 and liters <= liters_of(diversions) <= Int.max_value()
  claim liters_of(result.0) == liters and liters_of(result.1) == liters_of(diversions) - liters
  claim every part in result.0 { blames(diversions, part.spell) }
  claim every part in result.1 { blames(diversions, part.spell) }

  var taken = List<Diversion>(), rest = List<Diversion>()
  parts = divide(liters, diversions.map(diversion => diversion.liters))
  for at, part in parts {
    invariant liters_of(taken) + liters_of(rest) == liters_of(diversions[..at])

    whole = diversions[at]
    if part > 0 { taken.push(Diversion { ..whole, liters: part }) }
    if part < whole.liters {
      rest.push(Diversion { ..whole, liters: whole.liters - part })
    }
  }

  (taken, rest)
}

inline fn merge(edit diversions: List<Diversion>, next: Diversion) {
  if diversions.find_where(diversion => diversion.spell == next.spell) is some(at) {
    diversions[at] = Diversion { ..next, liters: diversions[at].liters + next.liters }
  } else {
    diversions.push(next)
  }
}

pub type Blame { pub readonly charges: Map<Spell, Liters> }

pub fn Blame.new() -> Blame { Blame { charges: Map() } }

pub spec fn Blame.total(self) -> Int { @charges.values().sum() }

pub fn Blame.charge(edit self, losses: [Diversion]) {
  proved require @total() + liters_of(losses) <= Int.max_value()
  claim @total() == (old self).total() + liters_of(losses)
  claim every spell, _ in @charges { (old @charges).has(spell) or blames(losses, spell) }

  for loss in losses { @charges.get_or_insert(loss.spell, 0) += loss.liters }
}
