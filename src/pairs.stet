// A set of pairs of faults, packed into bits, since thousands of faults make millions of pairs.
import ./bits
import ./buckets
import ./faults { Pair }

// The pairs of the fault `first` with the fault `64 * word + k`, for each bit k in `seconds`.
pub data Group { first: u32, word: u32, seconds: u64 }

// The groups stay in the parts that they were found in, which saves copying them. The functions
// that find them claim that they're in order of `first` and then `word`.
pub data PairSet { parts: List<List<Group>> }

pub spec fn Group.has(self, first: Int, second: Int) -> Bool {
  first == @first and second >= 0 and second / 64 == @word and has_bit(@seconds, second % 64)
}

pub spec fn has_pair(groups: [Group], first: Int, second: Int) -> Bool {
  any group in groups { group.has(first, second) }
}

pub spec fn Group.is_before(self, other: Group) -> Bool {
  @first < other.first or (@first == other.first and @word < other.word)
}

pub spec fn are_in_order(groups: [Group]) -> Bool {
  every later in 0..groups.size {
    every earlier in 0..later { groups[earlier].is_before(groups[later]) }
  }
}

// Groups that are in order repeat no pair.
pub proof fn no_pair_is_repeated(groups: [Group], first: Int, second: Int) {
  require are_in_order(groups)
  claim every later in 0..groups.size {
    every earlier in 0..later {
      not (groups[earlier].has(first, second) and groups[later].has(first, second))
    }
  }
}

pub spec fn joined(parts: [List<Group>]) -> [Group] { parts.flat_map(part => part) }

pub spec fn PairSet.has(self, first: Int, second: Int) -> Bool {
  any part in @parts { has_pair(part, first, second) }
}

pub spec fn are_parts_in_order(parts: [List<Group>]) -> Bool {
  (every part in parts { are_in_order(part) }) and every later in 0..parts.size {
    every earlier in 0..later {
      every a in parts[earlier] {
        every b in parts[later] { a.is_before(b) }
      }
    }
  }
}

// These pairs are in order if the others are, so none is repeated.
pub spec fn PairSet.keeps_order_of(self, others: PairSet) -> Bool {
  if are_parts_in_order(others.parts) { are_parts_in_order(@parts) }
}

pub proof fn joining_keeps_groups(parts: [List<Group>]) {
  claim every group in joined(parts) {
    any part in parts { part.has(group) }
  }

  claim every part in parts {
    every group in part { joined(parts).has(group) }
  }

  if parts.size > 0 { joining_keeps_groups(parts[..parts.size - 1]) }
}

pub proof fn joining_keeps_order(parts: [List<Group>]) {
  require are_parts_in_order(parts)
  claim are_in_order(joined(parts))

  if parts.size > 0 { joining_keeps_order(parts[..parts.size - 1]) }
}

pub spec fn are_in_order_for_each_fault(groups: [Group]) -> Bool {
  every later in 0..groups.size {
    every earlier in 0..later {
      groups[earlier].first != groups[later].first or groups[earlier].word < groups[later].word
    }
  }
}

// Sorts the groups by their first faults, which must be among the `count` from `start`.
pub fn sorted(groups: [Group], start: Size, count: Size) -> List<Group> {
  claim every group in result { groups.has(group) }
  claim every group in groups { result.has(group) }
  claim if are_in_order_for_each_fault(groups) { are_in_order(result) }

  var sizes = List<Size>.filled(count, 0)
  for group in groups { sizes[group.first - start] += 1 }

  var by_fault = buckets.with_room(sizes, Group { first: 0, word: 0, seconds: 0 })
  for at, next in groups {
    invariant every fault, bucket in by_fault.contents {
      every group in bucket {
        group.first == start + fault and any done in 0..at { groups[done] == group }
      }
    }

    invariant every done in 0..at {
      0 <= groups[done].first - start < count
        and by_fault.contents[groups[done].first - start].has(groups[done])
    }

    by_fault.push(next.first - start, next)
  }

  proof joining_keeps_groups(by_fault.contents)
  proof if are_in_order_for_each_fault(groups) { joining_keeps_order(by_fault.contents) }
  by_fault.into_list()
}

// The pair must come after all those in the groups.
pub fn add_pair(edit groups: List<Group>, pair: Pair) {
  seconds = u64(1) << (pair.second % 64)
  group = Group { first: u32(pair.first), word: u32(pair.second / 64), seconds }
  if edit groups.last() is some(last) and last.first == group.first and last.word == group.word {
    last.seconds |= seconds
    return
  }

  groups.push(group)
}

pub fn count_in(groups: [Group]) -> Int { groups.sum(group => group.seconds.count_ones()) }

pub fn PairSet.count(self) -> Int { @parts.sum(groups => count_in(groups)) }

pub fn PairSet.group_count(self) -> Int { @parts.sum(groups => groups.size) }

// Visits the pairs in order.
pub fn PairSet.for_each<E>(self, visit: fn(Pair) fails E) {
  for groups in @parts {
    for group in groups {
      bits.each_bit(group.seconds, bit => {
        visit(Pair { first: group.first, second: 64 * Int(group.word) + bit })
      })
    }
  }
}

pub fn PairSet.list(self) -> List<Pair> {
  var pairs = List<Pair>()
  @for_each(pair => pairs.push(pair))
  pairs
}

test "a group's bits stand for pairs" {
  pairs = PairSet { parts: [[], [Group { first: 5, word: 2, seconds: (1 << 63) | 1 }]] }
  expect pairs.count() == 2
  expect pairs.list() == [Pair { first: 5, second: 128 }, Pair { first: 5, second: 191 }]
}
