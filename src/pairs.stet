// A set of pairs of faults, packed into bits, since thousands of faults make millions of pairs.
import masks
import ./faults { Pair }

// The pairs of the fault `first` with the fault `64 * word + k`, for each bit k in `seconds`.
pub data Group { first: u32, word: u32, seconds: u64 }

// The groups are in order of `first` and then `word`, and none is empty.
pub data PairSet { groups: List<Group> = [] }

pub fn PairSet.is_empty(self) -> Bool { @groups.is_empty() }

pub fn PairSet.count(self) -> Int { @groups.sum(group => group.seconds.count_ones()) }

// Returns a subset. `keep` gives the bits of each group that stay.
pub fn PairSet.narrowed(self, keep: fn(Group) -> u64) -> PairSet {
  var groups = List<Group>()
  for group in @groups {
    seconds = group.seconds & keep(group)
    if seconds != 0 { groups.push(Group { ..group, seconds }) }
  }

  PairSet { groups }
}

// Visits the pairs in order.
pub fn PairSet.for_each<E>(self, visit: fn(Pair) fails E) {
  for group in @groups {
    var rest = Group { ..group }
    while rest.seconds != 0 {
      visit(rest.first_pair())
      rest.seconds = masks.clear_first_set_bit(rest.seconds)
    }
  }
}

pub fn Group.first_pair(self) -> Pair {
  require @seconds != 0

  Pair { first: @first, second: 64 * Int(@word) + masks.first_set_bit(@seconds) }
}

pub fn PairSet.list(self) -> List<Pair> {
  var pairs = List<Pair>()
  @for_each(pair => pairs.push(pair))
  pairs
}

test "a group's bits stand for pairs" {
  pairs = PairSet { groups: [Group { first: 5, word: 2, seconds: (1 << 63) | 1 }] }
  expect pairs.count() == 2
  expect pairs.list() == [Pair { first: 5, second: 128 }, Pair { first: 5, second: 191 }]
}
