// Judges a choice of monitors against the look-alike pairs and the priced list themselves. It reads
// nothing from cover.stet, so a mistake in a table can't hide a bad choice.
import parallel
import ./bits { is_set, take_first_bit }
import ./offers { PricedList }
import ./pairs { Group, PairSet, are_in_order, are_parts_in_order, has_pair }

pub spec fn is_separable(list: PricedList, first: Int, second: Int) -> Bool {
  opaque
  any offer in 0..list.names.size { list.separates(offer, first, second) }
}

// `chosen` has a bit for each offer.
pub spec fn is_separated(list: PricedList, chosen: [u64], first: Int, second: Int) -> Bool {
  opaque
  any offer in 0..list.names.size {
    is_set(chosen, offer) and list.separates(offer, first, second)
  }
}

// The offer separates the two faults, and no other chosen one does.
pub spec fn is_alone(list: PricedList, chosen: [u64], offer: Int, first: Int, second: Int) -> Bool {
  opaque
  list.separates(offer, first, second) and every other in 0..list.names.size {
    other == offer or not (is_set(chosen, other) and list.separates(other, first, second))
  }
}

// Returns the pairs that the choice leaves, or none if it misses a pair that an affordable offer
// separates, or has a monitor to spare. `affordable` has the offers that the money left would buy.
pub fn pairs_left(
  lookalikes: PairSet,
  list: PricedList,
  chosen: [u64],
  affordable: [u64],
) -> PairSet? {
  claim if result is some(left) and are_parts_in_order(lookalikes.parts) {
    are_parts_in_order(left.parts)
  }

  claim if result is some(left) {
    every first: Int {
      every second: Int {
        left.has(first, second)
          == (lookalikes.has(first, second) and not is_separated(list, chosen, first, second))
      }
    }
  }

  claim if result is not none {
    every first: Int {
      every second: Int {
        if lookalikes.has(first, second) and is_separated(list, affordable, first, second) {
          is_separated(list, chosen, first, second)
        }
      }
    }
  }

  claim if result is not none {
    every offer in 0..list.names.size {
      if is_set(chosen, offer) {
        any part in lookalikes.parts { is_needed(part, list, chosen, offer) }
      }
    }
  }

  findings = parallel.filled_by(lookalikes.parts.size, at => {
    examine(lookalikes.parts[at], list, chosen, affordable)
  })

  if findings.any(finding => finding.is_missing_a_pair) { return none }
  for next in 0..list.names.size {
    if bits.get_bit(chosen, next) and not findings.any(finding => finding.is_needed[next]) {
      return none
    }
  }

  PairSet { parts: findings.map(finding => finding.left) }
}

pub spec fn is_needed(groups: [Group], list: PricedList, chosen: [u64], offer: Int) -> Bool {
  opaque
  any group in groups { is_needed_by(group, list, chosen, offer) }
}

pub spec fn is_needed_by(group: Group, list: PricedList, chosen: [u64], offer: Int) -> Bool {
  opaque
  any second: Int {
    group.has(group.first, second) and is_alone(list, chosen, offer, group.first, second)
  }
}

// What one part of the pairs shows.
data Finding { left: List<Group>, is_missing_a_pair: Bool, is_needed: List<Bool> }

simd fn examine(groups: [Group], list: PricedList, chosen: [u64], affordable: [u64]) -> Finding {
  claim if are_in_order(groups) { are_in_order(result.left) }
  claim every kept in result.left {
    any group in groups { kept.first == group.first and kept.word == group.word }
  }

  claim every first: Int {
    every second: Int {
      has_pair(result.left, first, second)
        == (has_pair(groups, first, second) and not is_separated(list, chosen, first, second))
    }
  }

  claim result.is_missing_a_pair
    or every group in groups { is_covered(group, list, chosen, affordable) }
  claim result.is_needed.size == list.names.size
  claim every offer in 0..list.names.size {
    if result.is_needed[offer] { is_needed(groups, list, chosen, offer) }
  }

  var left = List<Group>(), is_missing_a_pair = false, needed = List.filled(list.names.size, false)
  for at, group in groups {
    invariant every kept in left {
      any done in 0..at {
        kept.first == groups[done].first and kept.word == groups[done].word
      }
    }

    (seconds, is_missing) = examine_group(group, list, chosen, affordable, edit needed)
    if seconds != 0 { left.push(Group { ..group, seconds }) }
    if is_missing { is_missing_a_pair = true }
  }

  Finding { left, is_missing_a_pair, is_needed: needed }
}

spec fn is_covered(group: Group, list: PricedList, chosen: [u64], affordable: [u64]) -> Bool {
  every second: Int {
    if group.has(group.first, second) and is_separated(list, affordable, group.first, second) {
      is_separated(list, chosen, group.first, second)
    }
  }
}

// Returns the group's pairs that the choice leaves, and whether an affordable offer separates any.
inline fn examine_group(
  group: Group,
  list: PricedList,
  chosen: [u64],
  affordable: [u64],
  edit needed: [Bool],
) -> (u64, Bool) {
  claim every bit in 0..64 {
    has_bit(result.0, bit)
      == (has_bit(group.seconds, bit)
        and not is_separated(list, chosen, group.first, 64 * group.word + bit))
  }

  claim result.1 or is_covered(group, list, chosen, affordable)
  claim every offer in 0..needed.size {
    if needed[offer] {
      (old needed)[offer] or is_needed_by(group, list, chosen, offer)
    }
  }

  var rest = group.seconds, left: u64 = 0, is_missing = false
  while rest != 0 {
    invariant every bit in 0..64 {
      if has_bit(rest, bit) { has_bit(group.seconds, bit) }
    }

    invariant every bit in 0..64 {
      has_bit(left, bit)
        == (has_bit(group.seconds, bit)
          and not has_bit(rest, bit)
          and not is_separated(list, chosen, group.first, 64 * group.word + bit))
    }

    invariant is_missing or every second: Int {
      if group.has(group.first, second) and is_separated(list, affordable, group.first, second) {
        has_bit(rest, second % 64) or is_separated(list, chosen, group.first, second)
      }
    }

    next = take_first_bit(edit rest)
    match verdict(list, chosen, affordable, group.first, 64 * Int(group.word) + next) {
      :out_of_reach => left = bits.with_bit_if(left, next, true)
      :missed => (left, is_missing) = (bits.with_bit_if(left, next, true), true)
      :only_by(offer) => needed[offer] = true
      :by_several => {}
    }
  }

  (left, is_missing)
}

type Verdict = out_of_reach | missed | only_by(Size) | by_several

inline fn verdict(
  list: PricedList,
  chosen: [u64],
  affordable: [u64],
  first: Size,
  second: Size,
) -> Verdict {
  require chosen.size == list.width(), affordable.size == list.width()
  claim if result is :out_of_reach { not is_separated(list, affordable, first, second) }
  claim (result is :only_by(_) | :by_several) == is_separated(list, chosen, first, second)
  claim if result is :only_by(offer) { is_alone(list, chosen, offer, first, second) }

  var so_far = Verdict.out_of_reach
  for word, wanted in chosen {
    invariant if so_far is :out_of_reach {
      every offer in 0..64 * word {
        not (is_set(affordable, offer) and list.separates(offer, first, second))
      }
    }

    invariant every offer in 0..64 * word {
      if is_set(chosen, offer) and list.separates(offer, first, second) {
        so_far is :only_by(only) and only == offer
      }
    }

    offered = list.separating(first, second, word)
    var picked = offered & wanted
    if picked != 0 {
      offer = 64 * word + take_first_bit(edit picked)
      if picked != 0 or so_far is :only_by(_) { return :by_several }
      so_far = :only_by(offer)
    } else if offered & affordable[word] != 0 and so_far is :out_of_reach {
      so_far = :missed
    }
  }

  so_far
}
