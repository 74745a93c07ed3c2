// Charges a garden's loss to the gates that caused it.
//
// A gate isn't simply charged what it turned away, since some of that would have seeped or stayed
// in a dry bed, and when the source is low that may be all of it. A loss can also come after its
// cause, while a bed that was starved fills up again.
import ./route { Spell }
import ./shares { divide }
import ./units { Liters }

pub data Diversion { spell: Spell, liters: Liters }

pub type Blame {
  pub readonly charges: Map<Spell, Liters>,
  uncharged: List<List<Diversion>>,  // by minute, the latest last
}

pub fn Blame.new() -> Blame { Blame { charges: Map(), uncharged: [] } }

pub spec fn Blame.total(self) -> Int { @charges.values().sum() }

// Takes what gates turned away in one minute, and how much less the garden got because of gates.
// The loss goes to the latest diversions first, and in proportion among those of one minute.
pub fn Blame.add_minute(edit self, take diversions: List<Diversion>, loss: Liters) {
  claim @total() == (old self).total() + loss

  if not diversions.is_empty() { @uncharged.push(diversions) }
  var left = loss
  while left > 0 {
    invariant left >= 0 and @total() + left == (old self).total() + loss

    latest = @uncharged.pop() else panic("gates can't cost a garden more than they turned away")
    liters = min(left, latest.sum(diversion => diversion.liters))
    @charge(latest, liters)
    left -= liters
  }
}

fn Blame.charge(edit self, diversions: [Diversion], liters: Liters) {
  claim @total() == (old self).total() + liters

  var rest = List<Diversion>()
  parts = divide(liters, diversions.map(diversion => diversion.liters))
  for at, part in parts {
    invariant @total() == (old self).total() + parts[..at].sum()

    Diversion { spell, liters: diverted } = diversions[at]
    if part > 0 { @charges.get_or_insert(spell, 0) += part }
    if part < diverted { rest.push(Diversion { spell, liters: diverted - part }) }
  }

  if not rest.is_empty() { @uncharged.push(rest) }
}
