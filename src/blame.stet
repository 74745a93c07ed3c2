// Charges a garden's loss to the gates that caused it.
//
// A gate isn't simply charged what it turned away, since some of that would have seeped or stayed
// in a dry bed, and when the source is low that may be all of it. A loss can also come after its
// cause, while a bed that was starved fills up again.
import ./route { Spell }
import ./shares { divide }
import ./units { Amount, Liters, MinuteLiters }

pub data Diversion { spell: Spell, liters: MinuteLiters } where liters > 0

pub spec fn liters_of(diversions: [Diversion]) -> Int { diversions.sum(each => each.liters) }

pub spec fn blames(diversions: [Diversion], spell: Spell) -> Bool {
  any diversion in diversions { diversion.spell == spell }
}

// The water that gates have kept from one bed, and that hasn't been missed below it yet.
pub type Debts { by_minute: List<List<Diversion>> }  // the latest last
  claim every diversions in @by_minute { 0 < liters_of(diversions) <= units.most_in_a_minute }

pub fn Debts.new() -> Debts { Debts { by_minute: [] } }

pub spec fn Debts.total(self) -> Int { @by_minute.sum(diversions => liters_of(diversions)) }

pub spec fn Debts.has(self, spell: Spell) -> Bool {
  any diversions in @by_minute { blames(diversions, spell) }
}

// Shares what one minute's diversions cost the bed among them, in proportion.
pub fn Debts.add(edit self, diversions: [Diversion], cost: MinuteLiters) {
  proved require cost <= liters_of(diversions) <= units.most_in_a_minute
  claim @total() == (old self).total() + cost
  claim every spell: Spell {
    if @has(spell) { (old self).has(spell) or blames(diversions, spell) }
  }

  if cost > 0 { @by_minute.push(split(diversions, cost).0) }
}

// Puts a loss below the bed down to the latest debts first, and in proportion among those of one
// minute.
pub fn Debts.collect(edit self, loss: MinuteLiters) -> List<Diversion> {
  proved require loss <= @total()
  claim liters_of(result) == loss and @total() == (old self).total() - loss
  claim every spell: Spell {
    if @has(spell) or blames(result, spell) { (old self).has(spell) }
  }

  var causes = List<Diversion>(), left = loss
  while left > 0 {
    invariant left >= 0 and liters_of(causes) + left == loss
    invariant @total() - left == (old self).total() - loss
    invariant every spell: Spell {
      if @has(spell) or blames(causes, spell) { (old self).has(spell) }
    }

    latest = @by_minute.pop() else panic("gates can't cost a garden more than they turned away")
    liters = min(left, latest.sum(diversion => diversion.liters))
    (paid, rest) = split(latest, liters)
    for diversion in paid { merge(edit causes, diversion) }
    if not rest.is_empty() { @by_minute.push(rest) }
    left -= liters
  }

  causes
}

// Takes so many liters from the diversions in proportion, and returns those and the rest.
fn split(diversions: [Diversion], liters: MinuteLiters) -> (List<Diversion>, List<Diversion>) {
  proved require diversions.size > 0 and liters <= liters_of(diversions) <= units.most_in_a_minute
  claim liters_of(result.0) == liters and liters_of(result.1) == liters_of(diversions) - liters
  claim every part in result.0 { blames(diversions, part.spell) }
  claim every part in result.1 { blames(diversions, part.spell) }

  var taken = List<Diversion>(), rest = List<Diversion>()
  parts = divide(liters, diversions.map(diversion => Amount(diversion.liters)))
  for at, part in parts {
    invariant liters_of(taken) + liters_of(rest) == liters_of(diversions[..at])

    Diversion { spell, liters: diverted } = diversions[at]
    if part > 0 { taken.push(Diversion { spell, liters: part }) }
    if part < diverted { rest.push(Diversion { spell, liters: diverted - part }) }
  }

  (taken, rest)
}

inline fn merge(edit diversions: List<Diversion>, next: Diversion) {
  if diversions.find_where(diversion => diversion.spell == next.spell) is some(at) {
    diversions[at] = Diversion { ..next, liters: diversions[at].liters + next.liters }
  } else {
    diversions.push(next)
  }
}

pub type Blame { pub readonly charges: Map<Spell, Liters> }

pub fn Blame.new() -> Blame { Blame { charges: Map() } }

pub spec fn Blame.total(self) -> Int { @charges.values().sum() }

pub fn Blame.charge(edit self, losses: [Diversion]) {
  proved require @total() + liters_of(losses) <= Int.max_value()
  claim @total() == (old self).total() + liters_of(losses)
  claim every spell, _ in @charges { (old @charges).has(spell) or blames(losses, spell) }

  for loss in losses { @charges.get_or_insert(loss.spell, 0) += loss.liters }
}
