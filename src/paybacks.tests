import ./model_settlement

fn planned(nets: [Int]) -> List<(Int, Int, Int)> {
  plan(nets).map(payback => (Int(payback.payer), Int(payback.payee), Int(payback.liters)))
}

expect planned([]).is_empty() and planned([0, 0]).is_empty()

test "ties go to the earlier in the layout" {
  expect planned([-3, -3, 3, 3]) == [(0, 2, 3), (1, 3, 3)]
}

test "the lowest and the highest are chosen again after each payback" {
  expect planned([-10, -7, 9, 8]) == [(0, 2, 9), (1, 3, 7), (0, 3, 1)]
}

test "the paybacks are the model's, and leave everyone even" (others: List<i8>) {
  scale = each(1, 40)  // Small nets often tie.
  var nets = others.map(net => Int(net) / scale)
  nets.push(-nets.sum())
  expect planned(nets) == model_settlement.paybacks(nets)
  for payback in plan(nets) {
    nets[payback.payer] += payback.liters
    nets[payback.payee] -= payback.liters
  }

  expect nets.all(net => net == 0)
}
