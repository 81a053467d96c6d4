// The recovery that each fault needs, numbered so that two are quick to compare.
import ./names { NameSet, Names }

// `needed` has the name of each fault's recovery, as it was given.
pub type Recoveries {
  pub readonly needed: ProofOnly<List<List<u8>>> = proof_only([]),
  pub readonly numbers: List<u32> = [],  // For each fault, a number in `known`.
  pub readonly known: NameSet = NameSet(),
}
  // A fault's number stands for the recovery that it needs.
  claim @numbers.size == @needed.size
  claim every fault in 0..@needed.size {
    @numbers[fault] < @known.names.items.size
      and @known.names.items[@numbers[fault]] == @needed[fault]
  }

// Two faults have the same number just when they need the same recovery.
pub proof fn numbers_match_names(recoveries: Recoveries) {
  claim every a in 0..recoveries.needed.size {
    every b in 0..recoveries.needed.size {
      (recoveries.numbers[a] == recoveries.numbers[b])
        == (recoveries.needed[a] == recoveries.needed[b])
    }
  }
}

pub fn Recoveries.new(expected_count: Size) -> Recoveries {
  claim result.needed.size == 0

  var recoveries = Recoveries {}
  recoveries.numbers.reserve_exact(expected_count)
  recoveries
}

pub fn Recoveries.of(needed: Names) -> Recoveries {
  claim result.needed == needed.items

  var recoveries = Recoveries(needed.count())
  for fault in 0..needed.count() { recoveries.push(needed.get(fault)) }

  recoveries
}

pub inline fn Recoveries.name_for(self, fault: Size) -> [u8] {
  claim fault < @needed.size and result == @needed[fault]

  @known.get(@numbers[fault])
}

pub inline fn Recoveries.push(edit self, name: [u8]) {
  claim @needed == old @needed + [name]

  @numbers.push(@known.add(name))
  @needed = proof_only(@needed + [name])
}

// Adds faults that were numbered separately, and looks up each of their recoveries only once.
pub fn Recoveries.extend(edit self, more: Recoveries) {
  claim @needed == old @needed + more.needed

  renumbered = add_all(edit @known, more.known.names)
  for at, number in more.numbers {
    invariant @numbers.size == old @numbers.size + at
    invariant every fault in 0..@numbers.size {
      @numbers[fault] < @known.names.items.size
        and @known.names.items[@numbers[fault]] == (@needed + more.needed)[fault]
    }

    @numbers.push(renumbered[number])
  }

  @needed = proof_only(@needed + more.needed)
}

fn add_all(edit known: NameSet, more: Names) -> List<u32> {
  claim (old known.names.items).is_prefix_of(known.names.items) and result.size == more.items.size
  claim every at, number in result {
    number < known.names.items.size and known.names.items[number] == more.items[at]
  }

  var numbers = List<u32>()
  for next in 0..more.count() { numbers.push(known.add(more.get(next))) }

  numbers
}

test "a recovery has one number, whichever piece it came in" {
  var first = Recoveries(0), second = Recoveries(0)
  for name in ["reset", "vent"] { first.push(name) }
  for name in ["vent", "Reset", "reset", "vent"] { second.push(name) }
  first.extend(second)
  expect first.numbers == [0, 1, 1, 2, 0, 1]
  expect first.name_for(3) == "Reset".bytes
}
