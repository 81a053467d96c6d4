// Diagnoses many samples at once, with SIMD. This is what the `diagnose` command runs.
import ./bits { take_first_bit }
import ./buckets { Buckets }
import ./compare
import ./design { Design }
import ./faults { Sample, are_apart, could_raise }
import ./names { NameSet }
import ./pairs { Group, PairSet, has_pair }
import ./recoveries { Recoveries, numbers_match_names }
import ./signatures { Signatures }

// The readings are in the order of the spacecraft's monitors.
pub data Samples { names: NameSet, readings: Signatures } where readings.count == names.count()

// The samples' names must all differ.
pub fn Samples.of(monitor_count: Size, plain: [Sample]) -> Samples {
  // Packing changes no name or reading.
  claim result.readings.count == plain.size
  claim every at, sample in plain { result.readings.responses[at] == sample.readings }
  claim every at, sample in plain { result.names.names.items[at] == sample.name.bytes }

  Samples {
    names: NameSet.of(plain.map(sample => sample.name)),
    readings: Signatures.of(monitor_count, plain.map(sample => sample.readings[..])),
  }
}

// Each sample's candidates, as positions in the list of faults.
pub type Candidates { pub readonly by_sample: Buckets<u32> }

pub fn Candidates.new(design: Design, samples: Samples) -> Candidates {
  claim result.by_sample.contents.size == samples.readings.count

  // Each candidate is a listed fault. They're in the list's order, so none is repeated.
  claim every candidates in result.by_sample.contents {
    are_rising(candidates) and every fault in candidates { fault < design.signatures.count }
  }

  // A listed fault is a candidate just when no reading contradicts it.
  claim every sample, readings in samples.readings.responses {
    every fault, signature in design.signatures.responses {
      is_among(result.by_sample.contents[sample], fault) == not are_apart(signature, readings)
    }
  }

  fits = compare.find_fits(design.signatures, samples.readings)
  Candidates { by_sample: sort_by_sample(fits, samples.readings.count) }
}

pub spec fn is_among(candidates: [u32], fault: Int) -> Bool {
  any candidate in candidates { candidate == fault }
}

pub spec fn are_rising(candidates: [u32]) -> Bool {
  every later in 0..candidates.size {
    every earlier in 0..later { candidates[earlier] < candidates[later] }
  }
}

fn sort_by_sample(fits: PairSet, sample_count: Size) -> Buckets<u32> {
  proved require pairs.are_parts_in_order(fits.parts)
  claim result.contents.size == sample_count
  claim every candidates in result.contents { are_rising(candidates) }
  claim every sample, candidates in result.contents {
    every fault: Int { is_among(candidates, fault) == fits.has(fault, sample) }
  }

  var sizes = List<Size>.filled(sample_count, 0)
  fits.for_each(pair => { sizes[pair.second] += 1 })

  var by_sample = buckets.with_room(sizes, u32(0))
  for at, groups in fits.parts {
    invariant every sample, candidates in by_sample.contents {
      every fault: Int {
        is_among(candidates, fault)
          == any done in 0..at { has_pair(fits.parts[done], fault, sample) }
      }
    }

    add_groups(edit by_sample, groups)
  }

  by_sample
}

// The group's fault comes after all the candidates that its samples have so far.
spec fn comes_next(group: Group, contents: [List<u32>]) -> Bool {
  every sample, candidates in contents {
    every fault: Int {
      if sample / 64 == group.word and is_among(candidates, fault) { fault < group.first }
    }
  }
}

inline fn add_groups(edit by_sample: Buckets<u32>, groups: [Group]) {
  proved require pairs.are_in_order(groups)
  proved require every group in groups { comes_next(group, by_sample.contents) }
  proved require every candidates in by_sample.contents { are_rising(candidates) }
  claim by_sample.contents.size == old by_sample.contents.size
  claim every candidates in by_sample.contents { are_rising(candidates) }
  claim every sample, before in old by_sample.contents {
    every fault: Int {
      is_among(by_sample.contents[sample], fault)
        == (is_among(before, fault) or has_pair(groups, fault, sample))
    }
  }

  for at, group in groups {
    invariant every sample, before in old by_sample.contents {
      every fault: Int {
        is_among(by_sample.contents[sample], fault)
          == (is_among(before, fault) or has_pair(groups[..at], fault, sample))
      }
    }

    add_group(edit by_sample, group)
  }
}

inline fn add_group(edit by_sample: Buckets<u32>, group: Group) {
  proved require comes_next(group, by_sample.contents)
  proved require every candidates in by_sample.contents { are_rising(candidates) }
  claim by_sample.contents.size == old by_sample.contents.size
  claim every candidates in by_sample.contents { are_rising(candidates) }
  claim every sample, before in old by_sample.contents {
    every fault: Int {
      is_among(by_sample.contents[sample], fault)
        == (is_among(before, fault) or group.has(fault, sample))
    }
  }

  var rest = group.seconds
  while rest != 0 {
    invariant by_sample.contents.size == old by_sample.contents.size
    invariant every bit in 0..64 {
      if has_bit(rest, bit) { has_bit(group.seconds, bit) }
    }

    invariant every sample, before in old by_sample.contents {
      is_added = group.has(group.first, sample) and not has_bit(rest, sample % 64)
      by_sample.contents[sample] == if is_added { before + [group.first] } else { before }
    }

    by_sample.push(64 * Int(group.word) + take_first_bit(edit rest), group.first)
  }
}

pub fn Candidates.for_sample(self, sample: Size) -> [u32] {
  claim sample < @by_sample.contents.size and result == @by_sample.contents[sample]

  @by_sample.get(sample)
}

// Cuts the samples into runs that have about `count` samples and candidates in all.
pub fn Candidates.runs(self, count: Size) -> List<(Size, Size)> {
  // Each run begins where the last one ended, so no sample is left out or repeated.
  claim are_end_to_end(result, @by_sample.contents.size)

  var runs = List<(Size, Size)>(), from: Size = 0, size = 0
  for sample in 0..@by_sample.count() {
    invariant are_end_to_end(runs, from) and from <= sample

    size += 1 + @for_sample(sample).size
    if sample + 1 == @by_sample.count() or size >= count {
      runs.push((from, sample + 1))
      (from, size) = (sample + 1, 0)
    }
  }

  runs
}

pub spec fn are_end_to_end(runs: [(Size, Size)], end: Size) -> Bool {
  (if runs.size == 0 { end == 0 } else { runs[0].0 == 0 and runs[runs.size - 1].1 == end })
    and (every run in runs { run.0 < run.1 })
    and every at in 1..runs.size { runs[at].0 == runs[at - 1].1 }
}

pub type Advice = recommend([u8]) | candidates_disagree | no_candidates

pub fn advise(recoveries: Recoveries, candidates: [u32]) -> Advice {
  from recoveries
  require every at in candidates { at < recoveries.numbers.size }

  // A recovery is recommended just when there are candidates and every one of them needs it.
  claim match result {
    :recommend(recovery) => candidates.size > 0
      and every at in candidates { recoveries.needed[at] == recovery }
    :candidates_disagree => any a in candidates {
      any b in candidates { recoveries.needed[a] != recoveries.needed[b] }
    }
    :no_candidates => candidates.size == 0
  }

  // Comparing the recoveries' numbers is as good as comparing their names.
  proof numbers_match_names(recoveries)
  first = candidates.first() else return :no_candidates
  numbers = recoveries.numbers
  if candidates.any(at => numbers[at] != numbers[first]) { return :candidates_disagree }
  :recommend(recoveries.name_for(first))
}

// The harm that must never happen. Say that the fault at `culprit` really left the monitors in
// `tripped` tripped, and that any of the sample's readings were lost. It stays a candidate, and
// nothing else's recovery is recommended.
pub proof fn the_wrong_recovery_is_never_recommended(
  design: Design,
  samples: Samples,
  sample: Size,
  culprit: Size,
  tripped: [Bool],
) {
  require culprit < design.signatures.count, sample < samples.readings.count
  require could_raise(design.signatures.responses[culprit], tripped)
  require could_raise(samples.readings.responses[sample], tripped)
  claim if Candidates(design, samples) returns found { is_among(found.for_sample(sample), culprit) }

  claim if Candidates(design, samples) returns found {
    if advise(design.catalog.recoveries, found.for_sample(sample)) returns :recommend(recovery) {
      recovery == design.catalog.recoveries.needed[culprit]
    }
  }

  prove not are_apart(design.signatures.responses[culprit], samples.readings.responses[sample])
}
