// Who pays whom, so that every garden ends up even.
import ./layout { ReachId }
import ./units { Liters }

pub data Payback { payer: ReachId, payee: ReachId, liters: Liters }

// What a garden still has to pay, or to be paid.
data Unsettled { garden: ReachId, liters: Liters } where liters > 0

fn goes_first(a: Unsettled, b: Unsettled) -> Bool {
  a.liters > b.liters or (a.liters == b.liters and a.garden < b.garden)
}

// The nets are by reach. The lowest pays the highest, again and again.
pub fn plan(nets: [Int]) -> List<Payback> {
  var payers = Heap<Unsettled>(), payees = Heap<Unsettled>()
  for garden, net in nets {
    enqueue(edit payers, garden, -net)
    enqueue(edit payees, garden, net)
  }

  var paybacks = List<Payback>()
  while payers.pop(goes_first) is some(payer) {
    payee = payees.pop(goes_first) else panic("the nets add up to zero")
    liters = min(payer.liters, payee.liters)
    paybacks.push(Payback { payer: payer.garden, payee: payee.garden, liters })
    enqueue(edit payers, payer.garden, payer.liters - liters)
    enqueue(edit payees, payee.garden, payee.liters - liters)
  }

  paybacks
}

fn enqueue(edit queue: Heap<Unsettled>, garden: ReachId, liters: Int) {
  if liters > 0 { queue.push(Unsettled { garden, liters }, goes_first) }
}
