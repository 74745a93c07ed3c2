// How the open gates at a fork divide the water.
import ./layout { Width }
import ./units { Liters }

// Each gate in turn takes its part of what's left, rounded down. Unlike giving the odd liters to
// the largest remainders, this never gives a gate more when there's less to divide.
pub fn divide(water: Liters, widths: [Width]) -> List<Liters> {
  require widths.size > 0
  claim result.size == widths.size
  claim result.sum() == water

  var shares = List<Liters>(), water_left = water, width_left = widths.sum()
  for at, width in widths {
    invariant shares.sum() + water_left == water
    invariant width_left == widths[at..].sum()
    invariant at < widths.size or water_left == 0

    share = water_left * width / width_left
    shares.push(share)
    water_left -= share
    width_left -= width
  }

  shares
}

expect divide(900, [2, 1]) == [600, 300]
expect divide(11, [1, 1, 1]) == [3, 4, 4]
expect divide(0, [5]) == [0]

test "no gate gets more when there's less water" (water: u16, first: Width, others: List<Width>) {
  widths = others + [first]
  more = divide(Int(water) + 1, widths)
  for at, share in divide(water, widths) { expect share <= more[at] }
}
