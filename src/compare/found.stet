// The last stage: pairs are gathered for one word of probes, and then moved into groups.
part of compare

// The pairs that a block has with one word of probes.
type Found {
  seconds: [u64; plane_bits] = [0; plane_bits],  // For each fault, its probes.
  paired: Plane = empty_plane,                   // The faults that have any.
}
  claim every fault in 0..plane_bits { is_set(@paired, fault) == (@seconds[fault] != 0) }

spec fn Found.has(self, fault: Int, bit: Int) -> Bool {
  opaque
  0 <= fault < plane_bits and has_bit(@seconds[fault], bit)
}

inline fn Found.add_when(edit self, is_pair: Bool, first: Size, second: masks.Lane64) {
  claim every fault in 0..plane_bits {
    every bit in 0..64 {
      @has(fault, bit)
        == ((old self).has(fault, bit) or (is_pair and fault == first and bit == second))
    }
  }

  bits.set_bit_when(is_pair, edit @paired, first)
  @seconds[first] = with_bit_if(@seconds[first], second, is_pair)
}

// The groups are of the block at `start` and the words before `word`, and are ready to sort.
spec fn are_collected(groups: [Group], start: Int, word: Int) -> Bool {
  pairs.are_in_order_for_each_fault(groups) and every group in groups {
    group.seconds != 0 and start <= group.first < start + plane_bits and group.word < word
  }
}

spec fn Found.has_pair(self, start: Int, word: Int, first: Int, second: Int) -> Bool {
  second >= 0 and second / 64 == word and @has(first - start, second % 64)
}

inline fn Found.move_pairs(edit self, edit groups: List<Group>, start: Size, word: Size) {
  proved require are_collected(groups, start, word)
  claim are_collected(groups, start, word + 1)
  claim every fault in 0..plane_bits {
    every bit in 0..64 { not @has(fault, bit) }
  }

  claim every first: Int {
    every second: Int {
      has_pair(groups, first, second)
        == (has_pair(old groups, first, second) or (old self).has_pair(start, word, first, second))
    }
  }

  paired = replace(edit @paired, empty_plane)
  for k in 0..plane_words {
    invariant are_moved(old self, old groups, @seconds, groups, start, word, 64 * k)

    var rest = paired[k]
    spec var done = 64 * k
    while rest != 0 {
      invariant 64 * k <= done <= 64 * k + 64
      invariant every bit in 0..64 {
        has_bit(rest, bit) == (64 * k + bit >= done and is_set(paired, 64 * k + bit))
      }

      invariant are_moved(old self, old groups, @seconds, groups, start, word, done)

      fault = 64 * k + take_first_bit(edit rest)
      seconds = replace(edit @seconds[fault], 0)
      groups.push(Group { first: u32(start + fault), word: u32(word), seconds })
      spec done = fault + 1
    }

    prove every skipped in done..64 * k + 64 { not is_set(paired, skipped) }
  }
}

// What was found for the first `done` faults has been cleared from `seconds`, and added to the
// earlier groups.
spec fn are_moved(
  found: Found,
  earlier: [Group],
  seconds: [u64; plane_bits],
  groups: [Group],
  start: Int,
  word: Int,
  done: Int,
) -> Bool {
  are_collected(groups, start, word + 1)
    and (every group in groups { group.word < word or group.first < start + done })
    and (every fault in 0..plane_bits {
      seconds[fault] == if fault < done { 0 } else { found.seconds[fault] }
    })
    and every first: Int {
      every second: Int {
        has_pair(groups, first, second)
          == (has_pair(earlier, first, second)
            or (first < start + done and found.has_pair(start, word, first, second)))
      }
    }
}
