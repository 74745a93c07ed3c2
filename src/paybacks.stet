// Who pays whom, so that every garden ends up even.
import ./layout { StretchId }
import ./units { Liters }

pub data Payback { payer: StretchId, payee: StretchId, liters: Liters } where liters > 0

// What a garden still has to pay, or to be paid.
data Unsettled { garden: StretchId, liters: Liters } where liters > 0

fn goes_first(a: Unsettled, b: Unsettled) -> Bool {
  a.liters > b.liters or (a.liters == b.liters and a.garden < b.garden)
}

spec fn total(queue: Heap<Unsettled>) -> Int { queue.items().sum(each => each.liters) }

spec fn part(queue: Heap<Unsettled>, garden: Int) -> Int {
  queue.items().sum(each => if each.garden == garden { each.liters } else { 0 })
}

pub spec fn paid_by(paybacks: [Payback], garden: Int) -> Int {
  paybacks.sum(each => if each.payer == garden { each.liters } else { 0 })
}

pub spec fn paid_to(paybacks: [Payback], garden: Int) -> Int {
  paybacks.sum(each => if each.payee == garden { each.liters } else { 0 })
}

// Whether each garden pays just what it owes, or is paid just what it's owed.
pub spec fn settle(paybacks: [Payback], nets: [Int]) -> Bool {
  every each in paybacks { each.payer < nets.size and each.payee < nets.size }
    and every garden, net in nets {
      paid_by(paybacks, garden) == max(-net, 0) and paid_to(paybacks, garden) == max(net, 0)
    }
}

// The nets are by stretch. The lowest pays the highest, again and again.
pub fn plan(nets: [Int]) -> List<Payback> {
  proved require nets.sum() == 0 and every net in nets { net > Int.min_value() }
  claim settle(result, nets)

  var payers = Heap<Unsettled>(), payees = Heap<Unsettled>()
  for garden, net in nets {
    invariant total(payees) - total(payers) == nets[..garden].sum()
    invariant every id, its_net in nets {
      part(payers, id) == (if id < garden { max(-its_net, 0) } else { 0 })
        and part(payees, id) == (if id < garden { max(its_net, 0) } else { 0 })
    }

    enqueue(edit payers, garden, -net)
    enqueue(edit payees, garden, net)
  }

  var paybacks = List<Payback>()
  while dequeue(edit payers) is some(payer) {
    invariant total(payers) == total(payees)
    invariant every each in payers.items() { each.garden < nets.size }
    invariant every each in payees.items() { each.garden < nets.size }
    invariant every each in paybacks { each.payer < nets.size and each.payee < nets.size }
    invariant every garden, net in nets {
      paid_by(paybacks, garden) + part(payers, garden) == max(-net, 0)
        and paid_to(paybacks, garden) + part(payees, garden) == max(net, 0)
    }

    payee = dequeue(edit payees) else panic("the nets add up to zero")
    liters = min(payer.liters, payee.liters)
    paybacks.push(Payback { payer: payer.garden, payee: payee.garden, liters })
    enqueue(edit payers, payer.garden, payer.liters - liters)
    enqueue(edit payees, payee.garden, payee.liters - liters)
  }

  paybacks
}

fn enqueue(edit queue: Heap<Unsettled>, garden: StretchId, liters: Int) {
  claim total(queue) == total(old queue) + max(liters, 0)
  claim every id: Int {
    part(queue, id) == part(old queue, id) + if id == garden { max(liters, 0) } else { 0 }
  }

  claim every each in queue.items() { each.garden == garden or (old queue).items().has(each) }

  if liters > 0 { queue.push(Unsettled { garden, liters }, goes_first) }
}

fn dequeue(edit queue: Heap<Unsettled>) -> Unsettled? {
  claim (result is none) == (total(old queue) == 0)
  claim total(queue) == total(old queue) - (result?.liters else 0)
  claim every id: Int {
    part(queue, id)
      == part(old queue, id)
        - if result is some(first) and first.garden == id { first.liters } else { 0 }
  }

  queue.pop(goes_first)
}
