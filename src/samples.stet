// Diagnoses many samples at once, with SIMD. diagnose.stet says what the answers must be.
import ./compare
import ./design { Design }
import ./diagnose { Sample }
import ./faults { are_distinguishable }
import ./names { NameSet }
import ./recoveries { Recoveries, numbers_match_names }
import ./signatures { Signatures }

// The readings are in the order of the spacecraft's monitors.
pub data Samples { names: NameSet, readings: Signatures } where readings.count == names.count()

// The samples' names must all differ.
pub fn Samples.of(monitor_count: Size, plain: [Sample]) -> Samples {
  Samples {
    names: NameSet.of(plain.map(sample => sample.name)),
    readings: Signatures.of(monitor_count, plain.map(sample => sample.readings[..])),
  }
}

// Each sample's candidates, as positions in the list of faults.
pub type Candidates { faults: List<u32>, starts: List<Size> }

pub fn Candidates.new(design: Design, samples: Samples) -> Candidates {
  // A fault is a candidate just when no reading contradicts it.
  tested claim every sample in 0..samples.readings.count {
    every fault in 0..design.signatures.count {
      result.for_sample(sample).has(u32(fault))
        == not are_distinguishable(design.signatures.plain(fault), samples.readings.plain(sample))
    }
  }

  fits = compare.find_fits(design.signatures, samples.readings)

  // This is a counting sort. Filling a sample's places moves its start to the next one's.
  var starts = List<Size>.filled(samples.readings.count + 2, 0)
  fits.for_each(pair => { starts[pair.second + 2] += 1 })
  for at in 1..starts.size { starts[at] += starts[at - 1] }
  var faults = List.filled(starts[starts.size - 1], u32(0))
  fits.for_each(pair => {
    faults[starts[pair.second + 1]] = u32(pair.first)
    starts[pair.second + 1] += 1
  })

  Candidates { faults, starts }
}

// They're in the order of the faults.
pub fn Candidates.for_sample(self, sample: Size) -> [u32] {
  @faults[@starts[sample]..@starts[sample + 1]]
}

// Cuts the samples into runs that have about `count` samples and candidates in all.
pub fn Candidates.runs(self, count: Size) -> List<(Size, Size)> {
  var runs = List<(Size, Size)>(), from: Size = 0
  sample_count = @starts.size - 2
  for to in 1..=sample_count {
    if to == sample_count or @starts[to] - @starts[from] + to - from >= count {
      runs.push((from, to))
      from = to
    }
  }

  runs
}

pub type Advice = recommend([u8]) | candidates_disagree | no_candidates

pub fn advise(recoveries: Recoveries, candidates: [u32]) -> Advice {
  from recoveries
  require every at in candidates { at < recoveries.numbers.size }

  // A recovery is recommended just when there are candidates and every one of them needs it.
  claim match result {
    :recommend(recovery) => candidates.size > 0
      and every at in candidates { recoveries.needed[at] == recovery }
    :candidates_disagree => any a in candidates {
      any b in candidates { recoveries.needed[a] != recoveries.needed[b] }
    }
    :no_candidates => candidates.size == 0
  }

  proof numbers_match_names(recoveries)
  first = candidates.first() else return :no_candidates
  numbers = recoveries.numbers
  if candidates.any(at => numbers[at] != numbers[first]) { return :candidates_disagree }
  :recommend(recoveries.name_for(first))
}
