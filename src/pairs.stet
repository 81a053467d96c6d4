// A set of pairs of faults, packed into bits, since thousands of faults make millions of pairs.
import ./bits
import ./faults { Pair }

// The pairs of the fault `first` with the fault `64 * word + k`, for each bit k in `seconds`.
pub data Group { first: u32, word: u32, seconds: u64 }

// The groups are in order of `first` and then `word`, and none is empty. They stay in the parts
// that they were found in, which saves copying them.
pub data PairSet { parts: List<List<Group>> }

pub fn count_in(groups: [Group]) -> Int { groups.sum(group => group.seconds.count_ones()) }

pub fn PairSet.count(self) -> Int { @parts.sum(groups => count_in(groups)) }

pub fn PairSet.group_count(self) -> Int { @parts.sum(groups => groups.size) }

// Visits the pairs in order.
pub fn PairSet.for_each<E>(self, visit: fn(Pair) fails E) {
  for groups in @parts {
    for group in groups {
      bits.each_bit(group.seconds, bit => {
        visit(Pair { first: group.first, second: 64 * Int(group.word) + bit })
      })
    }
  }
}

pub fn PairSet.list(self) -> List<Pair> {
  var pairs = List<Pair>()
  @for_each(pair => pairs.push(pair))
  pairs
}

test "a group's bits stand for pairs" {
  pairs = PairSet { parts: [[], [Group { first: 5, word: 2, seconds: (1 << 63) | 1 }]] }
  expect pairs.count() == 2
  expect pairs.list() == [Pair { first: 5, second: 128 }, Pair { first: 5, second: 191 }]
}
