// Divides whole liters in proportion, as among the open gates at a fork.
import ./units { Liters }

// Each share in turn is its part of what's left, rounded down. Unlike giving the odd liters to the
// largest remainders, this never makes a share larger when there's less to divide.
pub fn divide(water: Liters, weights: [Int]) -> List<Liters> {
  require weights.size > 0 and weights.all(weight => weight > 0)
  proved require weights.sum() <= Int.max_value()
  claim never panics
  claim result.size == weights.size
  claim result.sum() == water
  claim if water <= weights.sum() {
    every at, share in result { share <= weights[at] }
  }

  // Each share is at least its exact part, rounded down, so none can swallow another.
  claim every at, share in result { (share + 1) * weights.sum() > water * weights[at] }

  var shares = List<Liters>(), water_left: Liters = water, weight_left = weights.sum()
  for at, weight in weights {
    invariant shares.sum() + water_left == water
    invariant weight_left == weights[at..].sum()
    invariant at < weights.size or water_left == 0
    invariant water_left * weights.sum() >= water * weight_left
    invariant if water <= weights.sum() {
      water_left <= weight_left and every done, part in shares { part <= weights[done] }
    }

    prove weight <= weight_left
    share = Int(i128(water_left) * weight / weight_left)
    shares.push(share)
    water_left -= share
    weight_left -= weight
  }

  shares
}

expect divide(900, [2, 1]) == [600, 300]
expect divide(11, [1, 1, 1]) == [3, 4, 4]
expect divide(0, [5]) == [0]

test "no share grows when there's less water" (water: u16, last: u32, others: List<u32>) {
  weights = (others + [last]).map(weight => Int(weight) + 1)
  more = divide(Int(water) + 1, weights)
  for at, share in divide(water, weights) { expect share <= more[at] }
}
