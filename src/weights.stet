// How much each fault matters, and so each look-alike pair.
import ./faults { Pair }
import ./pairs { PairSet }

pub type Weight = Int where 1 <= it <= 1_000_000

// In the order of the faults.
pub data Weights { by_fault: List<Weight> }

pub fn Weights.equal(fault_count: Size) -> Weights {
  Weights { by_fault: List.filled(fault_count, 1) }
}

// A pair weighs as much as the heavier of its two faults.
pub inline fn Weights.of(self, pair: Pair) -> Weight {
  max(@by_fault[pair.first], @by_fault[pair.second])
}

pub fn Weights.total(self, weighed: PairSet) -> Int {
  var total = 0
  weighed.for_each(pair => { total += @of(pair) })
  total
}

test "each pair weighs as much as its heavier fault" {
  group = pairs.Group { first: 0, word: 0, seconds: 0b1110 }
  expect Weights { by_fault: [5, 1, 5, 70] }.total(PairSet { parts: [[group]] }) == 5 + 5 + 70
}
