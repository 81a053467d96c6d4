// Compares every fault with every other fault, or with every sample of alarms, with SIMD.
//
// A block of 512 faults is turned sideways, so that each monitor has a *plane* of the faults that
// leave it quiet. Each of the other signatures is then a *probe*. The planes of the monitors that a
// probe trips are just the faults that those monitors tell apart from it, so four vector
// instructions usually rule out all but a few of the block. Those *suspects* are checked the other
// way round, for a monitor that they trip and the probe leaves quiet.
part compare/suspects, compare/sift, compare/crowds, compare/found

import masks
import parallel
import ./bits {
  Plane, empty_plane, is_clear, is_set, plane_bits, plane_words, take_first_bit, with_bit_if,
}
import ./design { Design }
import ./faults { Response, are_apart, is_quiet_at, trips_against }
import ./pairs { Group, PairSet, has_pair }
import ./recoveries { numbers_match_names }
import ./signatures { Batch, Quad, Signatures, meets_quiet }
import ./trips { Trips }

// With this many suspects in one word, planes may be quicker than checking each suspect.
const crowd = 12

// Two listed faults, in the list's order, that need different recoveries and that no monitor tells
// apart.
pub spec fn look_alike(design: Design, first: Int, second: Int) -> Bool {
  0 <= first < second < design.signatures.count
    and design.catalog.recoveries.needed[first] != design.catalog.recoveries.needed[second]
    and not are_apart(design.signatures.responses[first], design.signatures.responses[second])
}

pub fn find_lookalikes(design: Design) -> PairSet {
  // No pair is missing or invented. They're in order, so none is repeated.
  claim every first: Int {
    every second: Int {
      result.has(first, second) == look_alike(design, first, second)
    }
  }

  claim pairs.are_parts_in_order(result.parts)

  parts = parallel.filled_by(block_count(design.signatures), block => lookalikes_in(block, design))
  prove every first: Int {
    every second: Int {
      if look_alike(design, first, second) { has_pair(parts[first / plane_bits], first, second) }
    }
  }

  PairSet { parts }
}

pub fn block_count(faults: Signatures) -> Size {
  // Every fault is in a block.
  claim every fault in 0..faults.count { fault / plane_bits < result }

  faults.count.ceil_div(plane_bits)
}

// Returns those of the pairs whose first fault is in one block.
pub fn lookalikes_in(block: Size, design: Design) -> List<Group> {
  // No pair is missing or invented. They're in order, so none is repeated.
  claim every first: Int {
    every second: Int {
      has_pair(result, first, second)
        == (look_alike(design, first, second) and first / plane_bits == block)
    }
  }

  claim pairs.are_in_order(result)
  claim every group in result { group.seconds != 0 and group.first / plane_bits == block }

  // The block compares recoveries by their numbers, which is as good as by their names.
  proof numbers_match_names(design.catalog.recoveries)
  Block(design.signatures, block * plane_bits, design.catalog.recoveries.numbers)
    .pairs_with(design.signatures)
}

// A listed fault that none of a sample's readings contradicts.
pub spec fn is_fit(faults: Signatures, samples: Signatures, fault: Int, sample: Int) -> Bool {
  0 <= fault < faults.count
    and 0 <= sample < samples.count
    and not are_apart(faults.responses[fault], samples.responses[sample])
}

// Returns every fault and sample that no monitor tells apart, as the first and second of a pair.
pub fn find_fits(faults: Signatures, samples: Signatures) -> PairSet {
  require faults.monitor_count == samples.monitor_count
  claim every first: Int {
    every second: Int {
      result.has(first, second) == is_fit(faults, samples, first, second)
    }
  }

  claim pairs.are_parts_in_order(result.parts)

  parts = parallel.filled_by(block_count(faults), block => fits_in(block, faults, samples))
  prove every first: Int {
    every second: Int {
      if is_fit(faults, samples, first, second) {
        has_pair(parts[first / plane_bits], first, second)
      }
    }
  }

  PairSet { parts }
}

fn fits_in(block: Size, faults: Signatures, samples: Signatures) -> List<Group> {
  claim every first: Int {
    every second: Int {
      has_pair(result, first, second)
        == (is_fit(faults, samples, first, second) and first / plane_bits == block)
    }
  }

  claim pairs.are_in_order(result)
  claim every group in result { group.first / plane_bits == block }

  Block(faults, block * plane_bits, none).pairs_with(samples)
}

// If there are `recoveries`, the probes are the faults themselves. A fault is then only paired with
// later ones that need another recovery.
type Block {
  start: Size,
  faults: Batch,
  recoveries: [u32]?,
  quiet: List<Plane>,  // For each monitor, the faults that leave it quiet.
  trips: Trips,
  max_suspects: Int,  // If a probe has more than this, the planes of `trips` are quicker.
}
  claim @faults.responses.size <= plane_bits and @trips.responses == @faults.responses
  claim every monitor in 0..@quiet.size {
    every fault in 0..@faults.responses.size {
      is_set(@quiet[monitor], fault) == is_quiet_at(@faults.responses[fault], monitor)
    }
  }

fn Block.new(all: Signatures, start: Size, recoveries: [u32]?) -> Block {
  from recoveries
  claim result.start == start and result.recoveries == recoveries
  claim start <= all.count and result.faults.monitor_count == all.monitor_count
  claim result.faults.responses == all.responses[start..min(start + plane_bits, all.count)]

  batch = all.joined(start, min(start + plane_bits, all.count))
  quiet = quiet_planes(batch)
  all_trips = Trips(batch)

  // Checking a suspect's quad takes about as long as applying two planes.
  quad_count = batch.count() + batch.later_quads.size
  max_suspects = all_trips.monitor_count() * batch.count() / (2 * quad_count)
  Block { start, faults: batch, recoveries, quiet, trips: all_trips, max_suspects }
}

fn quiet_planes(batch: Batch) -> List<Plane> {
  claim every monitor in 0..result.size {
    every fault in 0..batch.responses.size {
      is_set(result[monitor], fault) == is_quiet_at(batch.responses[fault], monitor)
    }
  }

  var planes = List.filled(64 * batch.width(), empty_plane)
  bits.to_planes(batch.quiet, batch.width(), edit planes)
  planes
}

// Up to 64 probes of one batch, whose numbers are all in one word.
data Run { batch: read Batch, from: Size, count: Size where it <= 64, first_number: Size }
  where from + count <= batch.count() and first_number % 64 + count <= 64

spec fn Block.signature(self, fault: Int) -> [Response] {
  if 0 <= fault < @faults.responses.size { @faults.responses[fault] } else { [] }
}

spec fn Run.signature(self, probe: Int) -> [Response] {
  if 0 <= @from + probe < @batch.responses.size { @batch.responses[@from + probe] } else { [] }
}

// A fault is compared with every sample, but only with later faults.
spec fn Block.is_compared(self, fault: Int, number: Int) -> Bool {
  0 <= fault < @faults.responses.size and (@recoveries is none or @start + fault < number)
}

// Working space for one run after another. How many suspects a probe has can't be predicted, so
// each stage leaves masks or a list for the next, and seldom branches.
type Work {
  suspects: Suspects = Suspects {},
  queue: Queue = Queue {},
  likely: [u16; 2 * plane_bits] = [0; 2 * plane_bits],
  is_apart: [Bool; 2 * plane_bits] = [false; 2 * plane_bits],
}

spec fn Block.matches(self, probes: Signatures, first: Int, second: Int) -> Bool {
  @is_compared(first - @start, second)
    and 0 <= second < probes.count
    and not are_apart(@signature(first - @start), probes.responses[second])
    and differ(@recoveries, first, second)
}

simd fn Block.pairs_with(self, probes: Signatures) -> List<Group> {
  claim every first: Int {
    every second: Int {
      has_pair(result, first, second) == @matches(probes, first, second)
    }
  }

  claim pairs.are_in_order(result)
  claim every group in result {
    group.seconds != 0 and @start <= group.first < @start + plane_bits
  }

  var work = Work {}, found = Found {}, groups = List<Group>(), batch_start: Size = 0
  var number = if @recoveries is none { 0 } else { @start }
  for at, batch in probes.batches {
    invariant batch_start == probes.starts[at] and batch_start <= number
    invariant @has_reached(probes, number, found, groups)

    batch_end = batch_start + batch.count()
    while number < batch_end {
      count = min(batch_end - number, 64 - number % 64)
      run = Run { batch, from: number - batch_start, count, first_number: number }
      @advance(probes, run, edit work, edit found, edit groups)
      number += count
    }

    batch_start = batch_end
  }

  pairs.sorted(groups, @start, plane_bits)
}

// The pairs with the probes before `number` are in the groups, but for those with a word of probes
// that isn't finished, which are in `found`.
spec fn Block.has_reached(
  self,
  probes: Signatures,
  number: Int,
  found: Found,
  groups: [Group],
) -> Bool {
  opaque
  word = if number < probes.count { number / 64 } else { number / 64 + 1 }
  are_collected(groups, @start, word)
    and (every first: Int {
      every second: Int {
        has_pair(groups, first, second) == (@matches(probes, first, second) and second / 64 < word)
      }
    })
    and every fault in 0..plane_bits {
      every bit in 0..64 {
        found.has(fault, bit)
          == (64 * word + bit < number and @matches(probes, @start + fault, 64 * word + bit))
      }
    }
}

inline fn Block.advance(
  self,
  probes: Signatures,
  run: Run,
  edit work: Work,
  edit found: Found,
  edit groups: List<Group>,
) {
  proved require run.count > 0, run.first_number + run.count <= probes.count
  proved require every probe in 0..run.count {
    run.signature(probe) == probes.responses[run.first_number + probe]
  }

  proved require @has_reached(probes, run.first_number, found, groups)
  claim @has_reached(probes, run.first_number + run.count, found, groups)

  (word, end) = (run.first_number / 64, run.first_number + run.count)
  @compare_run(edit work, edit found, run)
  prove every fault in 0..plane_bits {
    every bit in 0..64 {
      found.has(fault, bit)
        == (64 * word + bit < end and @matches(probes, @start + fault, 64 * word + bit))
    }
  }

  if end % 64 == 0 or end == probes.count { found.move_pairs(edit groups, @start, word) }
}

// Adds just the run's pairs to those found.
inline fn Block.compare_run(self, edit work: Work, edit found: Found, run: Run) {
  require run.batch.monitor_count == @faults.monitor_count
  claim every fault in 0..plane_bits {
    every bit in 0..64 {
      found.has(fault, bit)
        == ((old found).has(fault, bit) or @is_pair(run, bit - run.first_number % 64, fault))
    }
  }

  @find_suspects(edit work.suspects, run)
  @check_suspects(edit work, edit found, run)
}

spec fn differ(recoveries: [u32]?, first: Int, second: Int) -> Bool {
  numbers = recoveries else return true
  0 <= first < numbers.size and 0 <= second < numbers.size and numbers[first] != numbers[second]
}

spec fn Block.is_pair(self, run: Run, probe: Int, fault: Int) -> Bool {
  opaque

  claim if result {
    @is_suspect(run, probe, fault) and 0 <= probe < run.count and 0 <= fault < plane_bits
  }

  @is_suspect(run, probe, fault)
    and not trips_against(@signature(fault), run.signature(probe))
    and differ(@recoveries, @start + fault, run.first_number + probe)
}

// Nothing that was found is lost, and only the run's pairs are added.
spec fn Block.only_adds_pairs(self, run: Run, before: Found, after: Found) -> Bool {
  every fault in 0..plane_bits {
    every bit in 0..64 {
      after.has(fault, bit) == before.has(fault, bit)
        or (after.has(fault, bit) and @is_pair(run, bit - run.first_number % 64, fault))
    }
  }
}

// It's a pair that has yet to be found.
spec fn Block.is_owed(self, run: Run, found: Found, probe: Int, fault: Int) -> Bool {
  @is_pair(run, probe, fault) and not found.has(fault, run.first_number % 64 + probe)
}

// Pairs each probe with those of its suspects that trip none of its quiet monitors.
simd fn Block.check_suspects(self, edit work: Work, edit found: Found, run: Run) {
  require run.batch.monitor_count == @faults.monitor_count
  proved require every probe in 0..run.count { work.suspects.is_current(probe) }
  proved require every probe in 0..64 {
    every fault in 0..plane_bits {
      work.suspects.has(probe, fault) == @is_suspect(run, probe, fault)
    }
  }

  claim @only_adds_pairs(run, old found, found)
  claim every probe in 0..64 {
    every fault in 0..plane_bits { not @is_owed(run, found, probe, fault) }
  }

  var (word_count, crowded) = work.queue.fill(work.suspects)
  if crowded != 0 {
    @settle_crowded(edit work.suspects, edit found, run, crowded)
    word_count = work.queue.fill(work.suspects).0
  }

  var likely_count: Size = 0
  while word_count > 0 {
    invariant @only_adds_pairs(run, old found, found) and (word_count > 0 or likely_count == 0)
    invariant every probe in 0..64 {
      every fault in 0..plane_bits {
        if work.queue.has(word_count, probe, fault)
            or is_likely(work.likely, likely_count, probe, fault) {
          @is_suspect(run, probe, fault)
        } else {
          not @is_owed(run, found, probe, fault)
        }
      }
    }

    (word_count, likely_count) =
      @sift(run, edit work.queue, word_count, edit work.likely, likely_count)
    if word_count == 0 or likely_count > plane_bits {
      @check_likely(run, work.likely, likely_count, edit work.is_apart, edit found)
      likely_count = 0
    }
  }
}

// Pairs a probe with one of its suspects, unless they're apart or need the same recovery.
inline fn Block.decide(
  self,
  edit found: Found,
  run: Run,
  probe: Size,
  fault: Size,
  is_apart: Bool,
) {
  proved require @is_suspect(run, probe, fault)
  proved require is_apart == trips_against(@signature(fault), run.signature(probe))
  claim @only_adds_pairs(run, old found, found) and not @is_owed(run, found, probe, fault)

  number = run.first_number + probe
  is_pair = (not is_apart) & @may_pair(fault, number)
  found.add_when(is_pair, fault, number % 64)
}

inline fn Block.may_pair(self, fault: Size, number: Size) -> Bool {
  claim result == differ(@recoveries, @start + fault, number)

  recovery_of = @recoveries else return true
  recovery_of[@start + fault] != recovery_of[number]
}
