// Compares every fault with every other fault, or with every sample of alarms, with SIMD.
//
// A block of 512 faults is turned sideways, so that each monitor has a *plane* of the faults that
// leave it quiet. Each of the other signatures is then a *probe*. The planes of the monitors that a
// probe trips are just the faults that those monitors tell apart from it, so four vector
// instructions usually rule out all but a few of the block. Those *suspects* are checked the other
// way round, for a monitor that they trip and the probe leaves quiet.
import masks
import parallel
import ./bits {
  Plane, each_bit, empty_plane, is_clear, is_set, plane_bits, plane_words, take_first_bit,
  with_bit_if,
}
import ./design { Design }
import ./faults { Response, are_apart, is_quiet_at, trips_against, trips_at }
import ./pairs { Group, PairSet, has_pair }
import ./recoveries { numbers_match_names }
import ./signatures { Batch, Quad, Signatures, meets_quiet }
import ./trips { Trips }

// With this many suspects in one word, planes may be quicker than checking each suspect.
const crowd = 12

// Two listed faults, in the list's order, that need different recoveries and that no monitor tells
// apart.
pub spec fn look_alike(design: Design, first: Int, second: Int) -> Bool {
  0 <= first < second < design.signatures.count
    and design.catalog.recoveries.needed[first] != design.catalog.recoveries.needed[second]
    and not are_apart(design.signatures.responses[first], design.signatures.responses[second])
}

pub fn find_lookalikes(design: Design) -> PairSet {
  // No pair is missing or invented. They're in order, so none is repeated.
  claim every first: Int {
    every second: Int {
      result.has(first, second) == look_alike(design, first, second)
    }
  }

  claim pairs.are_parts_in_order(result.parts)

  parts = parallel.filled_by(block_count(design.signatures), block => lookalikes_in(block, design))
  prove every first: Int {
    every second: Int {
      if look_alike(design, first, second) { has_pair(parts[first / plane_bits], first, second) }
    }
  }

  PairSet { parts }
}

pub fn block_count(faults: Signatures) -> Size {
  // Every fault is in a block.
  claim every fault in 0..faults.count { fault / plane_bits < result }

  faults.count.ceil_div(plane_bits)
}

// Returns those of the pairs whose first fault is in one block.
pub fn lookalikes_in(block: Size, design: Design) -> List<Group> {
  // No pair is missing or invented. They're in order, so none is repeated.
  claim every first: Int {
    every second: Int {
      has_pair(result, first, second)
        == (look_alike(design, first, second) and first / plane_bits == block)
    }
  }

  claim pairs.are_in_order(result)
  claim every group in result { group.seconds != 0 and group.first / plane_bits == block }

  proof numbers_match_names(design.catalog.recoveries)
  Block(design.signatures, block * plane_bits, design.catalog.recoveries.numbers)
    .pairs_with(design.signatures)
}

// A listed fault that none of a sample's readings contradicts.
pub spec fn is_fit(faults: Signatures, samples: Signatures, fault: Int, sample: Int) -> Bool {
  0 <= fault < faults.count
    and 0 <= sample < samples.count
    and not are_apart(faults.responses[fault], samples.responses[sample])
}

// Returns every fault and sample that no monitor tells apart, as the first and second of a pair.
pub fn find_fits(faults: Signatures, samples: Signatures) -> PairSet {
  require faults.monitor_count == samples.monitor_count
  claim every first: Int {
    every second: Int {
      result.has(first, second) == is_fit(faults, samples, first, second)
    }
  }

  claim pairs.are_parts_in_order(result.parts)

  parts = parallel.filled_by(block_count(faults), block => fits_in(block, faults, samples))
  prove every first: Int {
    every second: Int {
      if is_fit(faults, samples, first, second) {
        has_pair(parts[first / plane_bits], first, second)
      }
    }
  }

  PairSet { parts }
}

fn fits_in(block: Size, faults: Signatures, samples: Signatures) -> List<Group> {
  claim every first: Int {
    every second: Int {
      has_pair(result, first, second)
        == (is_fit(faults, samples, first, second) and first / plane_bits == block)
    }
  }

  claim pairs.are_in_order(result)
  claim every group in result { group.first / plane_bits == block }

  Block(faults, block * plane_bits, none).pairs_with(samples)
}

// If there are `recoveries`, the probes are the faults themselves. A fault is then only paired with
// later ones that need another recovery.
type Block {
  start: Size,
  faults: Batch,
  recoveries: [u32]?,
  quiet: List<Plane>,  // For each monitor, the faults that leave it quiet.
  trips: Trips,
  max_suspects: Int,  // If a probe has more than this, the planes of `trips` are quicker.
}
  claim @faults.responses.size <= plane_bits and @trips.responses == @faults.responses
  claim every monitor in 0..@quiet.size {
    every fault in 0..@faults.responses.size {
      is_set(@quiet[monitor], fault) == is_quiet_at(@faults.responses[fault], monitor)
    }
  }

fn Block.new(all: Signatures, start: Size, recoveries: [u32]?) -> Block {
  from recoveries
  claim result.start == start and result.recoveries == recoveries
  claim start <= all.count and result.faults.monitor_count == all.monitor_count
  claim result.faults.responses == all.responses[start..min(start + plane_bits, all.count)]

  batch = all.joined(start, min(start + plane_bits, all.count))
  quiet = quiet_planes(batch)
  all_trips = Trips(batch)

  // Checking a suspect's quad takes about as long as applying two planes.
  quad_count = batch.count() + batch.later_quads.size
  max_suspects = all_trips.monitor_count() * batch.count() / (2 * quad_count)
  Block { start, faults: batch, recoveries, quiet, trips: all_trips, max_suspects }
}

fn quiet_planes(batch: Batch) -> List<Plane> {
  claim every monitor in 0..result.size {
    every fault in 0..batch.responses.size {
      is_set(result[monitor], fault) == is_quiet_at(batch.responses[fault], monitor)
    }
  }

  var planes = List.filled(64 * batch.width(), empty_plane)
  prove batch.quiet.size / batch.width() == batch.responses.size
  bits.to_planes(batch.quiet, batch.width(), edit planes)
  planes
}

// Up to 64 probes of one batch, whose numbers are all in one word.
data Run { batch: read Batch, from: Size, count: Size where it <= 64, first_number: Size }
  where from + count <= batch.count() and first_number % 64 + count <= 64

spec fn Block.signature(self, fault: Int) -> [Response] {
  if 0 <= fault < @faults.responses.size { @faults.responses[fault] } else { [] }
}

spec fn Run.signature(self, probe: Int) -> [Response] {
  if 0 <= @from + probe < @batch.responses.size { @batch.responses[@from + probe] } else { [] }
}

// A fault is compared with every sample, but only with later faults.
spec fn Block.is_compared(self, fault: Int, number: Int) -> Bool {
  0 <= fault < @faults.responses.size and (@recoveries is none or @start + fault < number)
}

spec fn Block.is_suspect(self, run: Run, probe: Int, fault: Int) -> Bool {
  opaque

  claim if result {
    0 <= probe < run.count and 0 <= fault < @faults.responses.size
  }

  0 <= probe < run.count
    and @is_compared(fault, run.first_number + probe)
    and not trips_against(run.signature(probe), @signature(fault))
}

// Each probe's suspects, and which of its words have any.
type Suspects { left: [Plane; 64] = [empty_plane; 64], used: [u8; 64] = [0; 64] }

spec fn Suspects.has(self, probe: Int, fault: Int) -> Bool {
  opaque
  0 <= probe < 64 and is_set(@left[probe], fault) and has_bit(@used[probe], fault / 64)
}

// Whether the probe's plane is current, and not left over from an earlier run.
spec fn Suspects.is_current(self, probe: Int) -> Bool {
  opaque
  0 <= probe < 64
    and every fault in 0..plane_bits { @has(probe, fault) == is_set(@left[probe], fault) }
}

inline fn Suspects.get(self, probe: Size) -> Plane {
  proved require @is_current(probe)
  claim every fault in 0..plane_bits { is_set(result, fault) == @has(probe, fault) }

  @left[probe]
}

inline fn Suspects.set(edit self, probe: Size, left: Plane) {
  claim every other in 0..64 {
    every fault in 0..plane_bits {
      @has(other, fault)
        == if other == probe { is_set(left, fault) } else { (old self).has(other, fault) }
    }
  }

  claim every other in 0..64 {
    if other == probe or (old self).is_current(other) { @is_current(other) }
  }

  var used: u64 = 0
  for k in 0..plane_words {
    invariant every done in 0..k { left[done] == 0 or has_bit(used, done) }

    used |= if left[k] != 0 { u64(1) << k } else { 0 }
  }

  @left[probe] = left
  @used[probe] = u8.wrap(used)
  prove every k in 0..8 { has_bit(u8.wrap(used), k) == has_bit(used, k) } by bits
}

// Working space for one run after another. How many suspects a probe has can't be predicted, so
// each stage leaves masks or a list for the next, and seldom branches.
type Work {
  suspects: Suspects = Suspects {},
  queue: Queue = Queue {},
  likely: [u16; 2 * plane_bits] = [0; 2 * plane_bits],
  is_apart: [Bool; 2 * plane_bits] = [false; 2 * plane_bits],
}

spec fn Block.matches(self, probes: Signatures, first: Int, second: Int) -> Bool {
  @is_compared(first - @start, second)
    and 0 <= second < probes.count
    and not are_apart(@signature(first - @start), probes.responses[second])
    and differ(@recoveries, first, second)
}

simd fn Block.pairs_with(self, probes: Signatures) -> List<Group> {
  claim every first: Int {
    every second: Int {
      has_pair(result, first, second) == @matches(probes, first, second)
    }
  }

  claim pairs.are_in_order(result)
  claim every group in result {
    group.seconds != 0 and @start <= group.first < @start + plane_bits
  }

  var work = Work {}, found = Found {}, groups = List<Group>(), batch_start: Size = 0
  var number = if @recoveries is none { 0 } else { @start }
  for at, batch in probes.batches {
    invariant batch_start == probes.starts[at] and batch_start <= number
    invariant @has_reached(probes, number, found, groups)

    batch_end = batch_start + batch.count()
    while number < batch_end {
      invariant batch_start <= number and @has_reached(probes, number, found, groups)

      count = min(batch_end - number, 64 - number % 64)
      run = Run { batch, from: number - batch_start, count, first_number: number }
      @advance(probes, run, edit work, edit found, edit groups)
      number += count
    }

    batch_start = batch_end
  }

  prove every first: Int {
    every second: Int {
      has_pair(groups, first, second) == @matches(probes, first, second)
    }
  }

  pairs.sorted(groups, @start, plane_bits)
}

// The pairs with the probes before `number` are in the groups, but for those with a word of probes
// that isn't finished, which are in `found`.
spec fn Block.has_reached(
  self,
  probes: Signatures,
  number: Int,
  found: Found,
  groups: [Group],
) -> Bool {
  opaque
  word = if number < probes.count { number / 64 } else { number / 64 + 1 }
  are_collected(groups, @start, word)
    and (every first: Int {
      every second: Int {
        has_pair(groups, first, second) == (@matches(probes, first, second) and second / 64 < word)
      }
    })
    and every fault in 0..plane_bits {
      every bit in 0..64 {
        found.has(fault, bit)
          == (64 * word + bit < number and @matches(probes, @start + fault, 64 * word + bit))
      }
    }
}

// The groups are of the block at `start` and the words before `word`, and are ready to sort.
spec fn are_collected(groups: [Group], start: Int, word: Int) -> Bool {
  pairs.are_in_order_for_each_fault(groups) and every group in groups {
    group.seconds != 0 and start <= group.first < start + plane_bits and group.word < word
  }
}

inline fn Block.advance(
  self,
  probes: Signatures,
  run: Run,
  edit work: Work,
  edit found: Found,
  edit groups: List<Group>,
) {
  proved require run.count > 0, run.first_number + run.count <= probes.count
  proved require every probe in 0..run.count {
    run.signature(probe) == probes.responses[run.first_number + probe]
  }

  proved require @has_reached(probes, run.first_number, found, groups)
  claim @has_reached(probes, run.first_number + run.count, found, groups)

  (word, end) = (run.first_number / 64, run.first_number + run.count)
  @compare_run(edit work, edit found, run)
  prove every fault in 0..plane_bits {
    every bit in 0..64 {
      found.has(fault, bit)
        == (64 * word + bit < end and @matches(probes, @start + fault, 64 * word + bit))
    }
  }

  if end % 64 == 0 or end == probes.count { found.move_pairs(edit groups, @start, word) }
}

// Adds just the run's pairs to those found.
inline fn Block.compare_run(self, edit work: Work, edit found: Found, run: Run) {
  require run.batch.monitor_count == @faults.monitor_count
  claim every fault in 0..plane_bits {
    every bit in 0..64 {
      found.has(fault, bit)
        == ((old found).has(fault, bit) or @is_pair(run, bit - run.first_number % 64, fault))
    }
  }

  @find_suspects(edit work.suspects, run)
  @check_suspects(edit work, edit found, run)
}

// Applies each probe's trips.
simd fn Block.find_suspects(self, edit suspects: Suspects, run: Run) {
  require run.batch.monitor_count == @faults.monitor_count
  claim every probe in 0..64 {
    every fault in 0..plane_bits { suspects.has(probe, fault) == @is_suspect(run, probe, fault) }
  }

  claim every probe in 0..run.count { suspects.is_current(probe) }

  @apply_first_trips(edit suspects, run)
  if @recoveries is not none and run.first_number < @start + plane_bits {
    suspects.keep_earlier(run.count, run.first_number - @start)
  }

  spec before = suspects
  var longer = with_later_trips(run, suspects)
  prove every probe in 0..run.count {
    every fault in 0..@faults.responses.size {
      trips_against(run.signature(probe), @signature(fault))
        == (run.is_first_quiet(probe, @signature(fault))
          or run.is_later_quiet(probe, @signature(fault)))
    }
  } by {
    outline_and_later_trips_decide(run, probe, @signature(fault))
  }

  while longer != 0 {
    invariant every probe in 0..run.count { suspects.is_current(probe) }
    invariant every probe in 0..64 {
      if has_bit(longer, probe) { probe < run.count }
    }

    invariant every probe in 0..64 {
      every fault in 0..plane_bits {
        suspects.has(probe, fault)
          == (before.has(probe, fault)
            and (has_bit(longer, probe) or not run.is_later_quiet(probe, @signature(fault))))
      }
    }

    next = take_first_bit(edit longer)
    var left = suspects.get(next)
    @apply_later_trips(edit left, run, next)
    suspects.set(next, left)
  }
}

// Whether a fault with this signature leaves one of the probe's first four trips quiet.
spec fn Run.is_first_quiet(self, probe: Int, signature: [Response]) -> Bool {
  0 <= @from + probe < @batch.outlines.size
    and meets_quiet(@batch.outlines[@from + probe].first_trips, signature)
}

// Or one of the others.
spec fn Run.is_later_quiet(self, probe: Int, signature: [Response]) -> Bool {
  opaque
  any quad in signatures.quads_at(@batch.later_quads, @batch.later_starts, @from + probe) {
    meets_quiet(quad, signature)
  }
}

proof fn outline_and_later_trips_decide(run: Run, probe: Int, signature: [Response]) {
  require 0 <= probe < run.count, signature.size == run.batch.monitor_count
  claim trips_against(run.signature(probe), signature)
    == (run.is_first_quiet(probe, signature) or run.is_later_quiet(probe, signature))

  (batch, at) = (run.batch, run.from + probe)
  later = signatures.quads_at(batch.later_quads, batch.later_starts, at)
  signatures.quads_decide(batch.outlines[at].first_trips, later, batch.responses[at], signature)
}

inline fn Block.apply_first_trips(self, edit suspects: Suspects, run: Run) {
  claim every probe in 0..run.count { suspects.is_current(probe) }
  claim every probe in 0..64 {
    every fault in 0..plane_bits {
      suspects.has(probe, fault)
        == (probe < run.count
          and fault < @faults.count()
          and not run.is_first_quiet(probe, @signature(fault)))
    }
  }

  everyone = bits.first_bits_of_plane(@faults.count())
  suspects.used = [0; 64]
  for next, outline in run.batch.outlines[run.from..run.from + run.count] {
    invariant every probe in 0..next { suspects.is_current(probe) }
    invariant every probe in 0..64 {
      every fault in 0..plane_bits {
        suspects.has(probe, fault)
          == (probe < next
            and fault < @faults.count()
            and not run.is_first_quiet(probe, @signature(fault)))
      }
    }

    var left = copy everyone
    @rule_out(edit left, outline.first_trips)
    suspects.set(next, left)
  }
}

// Keeps the faults that come before each probe. The first probe has `earlier_count` before it.
inline fn Suspects.keep_earlier(edit self, probe_count: Size, earlier_count: Int) {
  require probe_count <= 64
  proved require every probe in 0..probe_count { @is_current(probe) }
  claim every probe in 0..probe_count { @is_current(probe) }
  claim every probe in 0..64 {
    every fault in 0..plane_bits {
      @has(probe, fault)
        == ((old self).has(probe, fault)
          and (probe >= probe_count or fault < earlier_count + probe))
    }
  }

  for next in 0..probe_count {
    invariant every probe in 0..probe_count { @is_current(probe) }
    invariant every probe in 0..64 {
      every fault in 0..plane_bits {
        @has(probe, fault)
          == ((old self).has(probe, fault) and (probe >= next or fault < earlier_count + probe))
      }
    }

    var left = @get(next)
    bits.keep_only(edit left, bits.first_bits_of_plane(earlier_count + next))
    @set(next, left)
  }
}

// Returns the probes that have suspects, and more trips than their outlines hold.
inline fn with_later_trips(run: Run, suspects: Suspects) -> u64 {
  claim every probe in run.count..64 { not has_bit(result, probe) }
  claim every probe in 0..run.count {
    has_bit(result, probe)
      or signatures.quads_at(run.batch.later_quads, run.batch.later_starts, run.from + probe).size
        == 0
      or every fault in 0..plane_bits { not suspects.has(probe, fault) }
  }

  starts = run.batch.later_starts[run.from..=run.from + run.count]
  if starts[0] == starts[run.count] { return 0 }
  var longer: u64 = 0
  for next in 0..run.count {
    invariant every probe in 0..64 {
      has_bit(longer, probe) == (probe < next and starts[probe] != starts[probe + 1])
    }

    longer = with_bit_if(longer, next, starts[next] != starts[next + 1])
  }

  longer & masks.bitmask_x64(probe => suspects.used[probe] != 0)
}

inline fn Block.apply_later_trips(self, edit left: Plane, run: Run, probe: Size) {
  claim every fault in 0..plane_bits {
    if is_set(left, fault) { is_set(old left, fault) }
  }

  claim every fault in 0..@faults.responses.size {
    is_set(left, fault)
      == (is_set(old left, fault) and not run.is_later_quiet(probe, @signature(fault)))
  }

  later = run.batch.later_trips(run.from + probe)
  for at, quad in later {
    invariant every fault in 0..plane_bits {
      if is_set(left, fault) { is_set(old left, fault) }
    }

    invariant every fault in 0..@faults.responses.size {
      is_set(left, fault)
        == (is_set(old left, fault)
          and every done in 0..at { not meets_quiet(later[done], @signature(fault)) })
    }

    @rule_out(edit left, quad)
    if is_clear(left) { break }
  }
}

inline fn Block.rule_out(self, edit left: Plane, quad: Quad) {
  claim every fault in 0..plane_bits {
    if is_set(left, fault) { is_set(old left, fault) }
  }

  claim every fault in 0..@faults.responses.size {
    is_set(left, fault) == (is_set(old left, fault) and not meets_quiet(quad, @signature(fault)))
  }

  bits.remove_all(edit left, @quiet[quad[0]])
  bits.remove_all(edit left, @quiet[quad[1]])
  bits.remove_all(edit left, @quiet[quad[2]])
  bits.remove_all(edit left, @quiet[quad[3]])
}

spec fn differ(recoveries: [u32]?, first: Int, second: Int) -> Bool {
  numbers = recoveries else return true
  0 <= first < numbers.size and 0 <= second < numbers.size and numbers[first] != numbers[second]
}

spec fn Block.is_pair(self, run: Run, probe: Int, fault: Int) -> Bool {
  opaque

  claim if result {
    @is_suspect(run, probe, fault) and 0 <= probe < run.count and 0 <= fault < plane_bits
  }

  @is_suspect(run, probe, fault)
    and not trips_against(@signature(fault), run.signature(probe))
    and differ(@recoveries, @start + fault, run.first_number + probe)
}

// Nothing that was found is lost, and only the run's pairs are added.
spec fn Block.only_adds_pairs(self, run: Run, before: Found, after: Found) -> Bool {
  every fault in 0..plane_bits {
    every bit in 0..64 {
      after.has(fault, bit) == before.has(fault, bit)
        or (after.has(fault, bit) and @is_pair(run, bit - run.first_number % 64, fault))
    }
  }
}

// It's a pair that has yet to be found.
spec fn Block.is_owed(self, run: Run, found: Found, probe: Int, fault: Int) -> Bool {
  @is_pair(run, probe, fault) and not found.has(fault, run.first_number % 64 + probe)
}

// Pairs each probe with those of its suspects that trip none of its quiet monitors.
simd fn Block.check_suspects(self, edit work: Work, edit found: Found, run: Run) {
  require run.batch.monitor_count == @faults.monitor_count
  proved require every probe in 0..run.count { work.suspects.is_current(probe) }
  proved require every probe in 0..64 {
    every fault in 0..plane_bits {
      work.suspects.has(probe, fault) == @is_suspect(run, probe, fault)
    }
  }

  claim @only_adds_pairs(run, old found, found)
  claim every probe in 0..64 {
    every fault in 0..plane_bits { not @is_owed(run, found, probe, fault) }
  }

  var (word_count, crowded) = work.queue.fill(work.suspects)
  if crowded != 0 {
    @settle_crowded(edit work.suspects, edit found, run, crowded)
    word_count = work.queue.fill(work.suspects).0
  }

  var likely_count: Size = 0
  while word_count > 0 {
    invariant @only_adds_pairs(run, old found, found) and (word_count > 0 or likely_count == 0)
    invariant every probe in 0..64 {
      every fault in 0..plane_bits {
        if work.queue.has(word_count, probe, fault)
            or is_likely(work.likely, likely_count, probe, fault) {
          @is_suspect(run, probe, fault)
        } else {
          not @is_owed(run, found, probe, fault)
        }
      }
    }

    (word_count, likely_count) =
      @sift(run, edit work.queue, word_count, edit work.likely, likely_count)
    if word_count == 0 or likely_count > plane_bits {
      @check_likely(run, work.likely, likely_count, edit work.is_apart, edit found)
      likely_count = 0
    }
  }
}

// The words of a run's planes that have suspects. A word's place is its probe times 8, plus its
// position in the plane.
type Queue {
  words: [u64; plane_bits] = [0; plane_bits],
  places: [u16; plane_bits] = [0; plane_bits],
}

spec fn is_in_word(word: u64, place: Int, probe: Int, fault: Int) -> Bool {
  opaque
  place == 8 * probe + fault / 64 and has_bit(word, fault % 64)
}

spec fn Queue.has(self, count: Int, probe: Int, fault: Int) -> Bool {
  opaque
  any at in 0..plane_bits {
    at < count and is_in_word(@words[at], @places[at], probe, fault)
  }
}

inline fn Queue.put(edit self, at: Size, word: u64, place: u16) {
  claim every other in at + 1..plane_bits {
    @words[other] == (old @words)[other] and @places[other] == (old @places)[other]
  }

  claim every probe in 0..64 {
    every fault in 0..plane_bits { @has(at, probe, fault) == (old self).has(at, probe, fault) }
  }

  claim every probe in 0..64 {
    every fault in 0..plane_bits {
      @has(at + 1, probe, fault)
        == ((old self).has(at, probe, fault) or is_in_word(word, place, probe, fault))
    }
  }

  (@words[at], @places[at]) = (word, place)
}

// Lists the words that have suspects. Returns how many there are, and the probes that have a crowd.
inline fn Queue.fill(edit self, suspects: Suspects) -> (Size, u64) {
  claim every probe in 0..64 {
    every fault in 0..plane_bits { @has(result.0, probe, fault) == suspects.has(probe, fault) }
  }

  var count: Size = 0, crowded: u64 = 0
  for eighth in 0..8 {
    invariant every probe in 0..64 {
      every fault in 0..plane_bits {
        @has(count, probe, fault) == (suspects.has(probe, fault) and probe < 8 * eighth)
      }
    }

    var rest = suspects.used_places(eighth)
    while rest != 0 {
      invariant every bit in 0..64 {
        if has_bit(rest, bit) { suspects.is_used(64 * eighth + bit) }
      }

      invariant every probe in 0..64 {
        every fault in 0..plane_bits {
          @has(count, probe, fault)
            == (suspects.has(probe, fault)
              and probe < 8 * eighth + 8
              and not has_bit(rest, 8 * probe + fault / 64 - 64 * eighth))
        }
      }

      place = 64 * eighth + take_first_bit(edit rest)
      word = suspects.word_at(place)
      @put(count, word, u16(place))
      crowded |= u64(word.count_ones() >= crowd) << (place / 8)
      count += 1
    }
  }

  (count, crowded)
}

spec fn Suspects.is_used(self, place: Int) -> Bool {
  opaque
  0 <= place < plane_bits and has_bit(@used[place / 8], place % 8)
}

// Returns which words of eight probes' planes have suspects.
inline fn Suspects.used_places(self, eighth: Size) -> u64 {
  require eighth < 8
  claim every bit in 0..64 { has_bit(result, bit) == @is_used(64 * eighth + bit) }
  claim every probe in 8 * eighth..8 * eighth + 8 {
    every fault in 0..plane_bits {
      if @has(probe, fault) { has_bit(result, 8 * probe + fault / 64 - 64 * eighth) }
    }
  }

  bits.word_of(@used[8 * eighth..8 * eighth + 8])
}

inline fn Suspects.word_at(self, place: Size) -> u64 {
  proved require @is_used(place)
  claim every probe in 0..64 {
    every fault in 0..plane_bits {
      is_in_word(result, place, probe, fault)
        == (place == 8 * probe + fault / 64 and @has(probe, fault))
    }
  }

  @left[place / 8][place % 8]
}

// Each of the likely suspects is a probe times 512, plus a fault.
spec fn is_likely(likely: [u16], count: Int, probe: Int, fault: Int) -> Bool {
  opaque
  any at in 0..likely.size {
    at < count and likely[at] / plane_bits == probe and likely[at] % plane_bits == fault
  }
}

inline fn put_likely(edit likely: [u16], at: Size, suspect: u16) {
  claim every probe in 0..64 {
    every fault in 0..plane_bits {
      is_likely(likely, at, probe, fault) == is_likely(old likely, at, probe, fault)
    }
  }

  claim every probe in 0..64 {
    every fault in 0..plane_bits {
      is_likely(likely, at + 1, probe, fault)
        == (is_likely(old likely, at, probe, fault) or suspect == plane_bits * probe + fault)
    }
  }

  likely[at] = suspect
}

// Takes one suspect from every word. Most are cleared by their folded trips, and the others become
// likely. Returns the new counts of words and of likely suspects.
inline fn Block.sift(
  self,
  run: Run,
  edit queue: Queue,
  word_count: Size,
  edit likely: [u16],
  likely_count: Size,
) -> (Size, Size) {
  proved require run.batch.monitor_count == @faults.monitor_count
  claim every probe in 0..64 {
    every fault in 0..plane_bits {
      was_there = (old queue).has(word_count, probe, fault)
        or is_likely(old likely, likely_count, probe, fault)
      if queue.has(result.0, probe, fault) or is_likely(likely, result.1, probe, fault) {
        was_there
      } else {
        not (was_there and @is_pair(run, probe, fault))
      }
    }
  }

  outlines = run.batch.outlines[run.from..run.from + run.count]
  var kept: Size = 0, count = likely_count
  for at in 0..word_count {
    invariant kept <= at and every later in at..plane_bits {
      queue.words[later] == (old queue).words[later]
        and queue.places[later] == (old queue).places[later]
    }

    invariant every probe in 0..64 {
      every fault in 0..plane_bits {
        was_there =
          (old queue).has(at, probe, fault) or is_likely(old likely, likely_count, probe, fault)
        if queue.has(kept, probe, fault) or is_likely(likely, count, probe, fault) {
          was_there
        } else {
          not (was_there and @is_pair(run, probe, fault))
        }
      }
    }

    (word, place) = (queue.words[at], queue.places[at])
    prove every probe in 0..64 {
      every fault in 0..plane_bits {
        (old queue).has(at + 1, probe, fault)
          == ((old queue).has(at, probe, fault) or is_in_word(word, place, probe, fault))
      }
    }

    (suspect, rest) = first_suspect(word, place)
    may_trip = outlines[place / 8].may_trip
    might_fit = @trips.might_fit(suspect % plane_bits, may_trip)
    prove if @is_pair(run, place / 8, suspect % plane_bits) { might_fit } by {
      trips.folding_is_safe(@signature(suspect % plane_bits), run.signature(place / 8), may_trip)
    }

    put_likely(edit likely, count, u16(suspect))
    count += Int(might_fit)
    queue.put(kept, rest, place)
    kept += Int(rest != 0)
  }

  (kept, count)
}

// Also returns the rest of the word.
inline fn first_suspect(word: u64, place: u16) -> (Size, u64) {
  claim result.0 / plane_bits == place / 8
  claim every probe in 0..64 {
    every fault in 0..plane_bits {
      is_in_word(word, place, probe, fault)
        == (result.0 == plane_bits * probe + fault or is_in_word(result.1, place, probe, fault))
    }
  }

  var rest = word
  suspect = 64 * Int(place) + take_first_bit(edit rest)
  (suspect, rest)
}

// The probes' rows are seldom in the cache. With no branch between them, they're fetched together.
inline fn Block.check_likely(
  self,
  run: Run,
  likely: [u16],
  count: Size,
  edit is_apart: [Bool],
  edit found: Found,
) {
  require count <= likely.size, count <= is_apart.size
  proved require every probe in 0..64 {
    every fault in 0..plane_bits {
      if is_likely(likely, count, probe, fault) { @is_suspect(run, probe, fault) }
    }
  }

  claim @only_adds_pairs(run, old found, found)
  claim every probe in 0..64 {
    every fault in 0..plane_bits {
      if is_likely(likely, count, probe, fault) { not @is_owed(run, found, probe, fault) }
    }
  }

  for at in 0..count {
    invariant every done in 0..at {
      is_apart[done] == trips_against(
        @signature(likely[done] % plane_bits),
        run.signature(likely[done] / plane_bits),
      )
    }

    is_apart[at] =
      @faults.trips_against(likely[at] % plane_bits, run.batch, run.from + likely[at] / plane_bits)
  }

  for at in 0..count {
    invariant @only_adds_pairs(run, old found, found)
    invariant every done in 0..at {
      not @is_owed(run, found, likely[done] / plane_bits, likely[done] % plane_bits)
    }

    (probe, fault) = (masks.Lane64(likely[at] / plane_bits), Int(likely[at]) % plane_bits)
    prove is_likely(likely, count, probe, fault)
    @decide(edit found, run, probe, fault, is_apart[at])
  }
}

// Pairs a probe with one of its suspects, unless they're apart or need the same recovery.
inline fn Block.decide(
  self,
  edit found: Found,
  run: Run,
  probe: Size,
  fault: Size,
  is_apart: Bool,
) {
  proved require @is_suspect(run, probe, fault)
  proved require is_apart == trips_against(@signature(fault), run.signature(probe))
  claim @only_adds_pairs(run, old found, found) and not @is_owed(run, found, probe, fault)

  number = run.first_number + probe
  is_pair = (not is_apart) & @may_pair(fault, number)
  prove is_pair == @is_pair(run, probe, fault) and number % 64 == run.first_number % 64 + probe
  found.add_when(is_pair, fault, number % 64)
}

inline fn Block.may_pair(self, fault: Size, number: Size) -> Bool {
  claim result == differ(@recoveries, @start + fault, number)

  recovery_of = @recoveries else return true
  recovery_of[@start + fault] != recovery_of[number]
}

// If a probe has many suspects, applies its quiet monitors by planes, and pairs those that are
// left.
inline fn Block.settle_crowded(
  self,
  edit suspects: Suspects,
  edit found: Found,
  run: Run,
  crowded: u64,
) {
  proved require every probe in 0..64 {
    every fault in 0..plane_bits { suspects.has(probe, fault) == @is_suspect(run, probe, fault) }
  }

  proved require every probe in 0..run.count { suspects.is_current(probe) }
  claim @only_adds_pairs(run, old found, found)
  claim every probe in 0..64 {
    every fault in 0..plane_bits {
      if suspects.has(probe, fault) {
        @is_suspect(run, probe, fault)
      } else {
        not @is_owed(run, found, probe, fault)
      }
    }
  }

  var rest = crowded & bits.first_bits(run.count)
  while rest != 0 {
    invariant @only_adds_pairs(run, old found, found)
    invariant every probe in 0..64 {
      if has_bit(rest, probe) { probe < run.count and suspects.is_current(probe) }
    }

    invariant every probe in 0..64 {
      every fault in 0..plane_bits {
        if suspects.has(probe, fault) {
          @is_suspect(run, probe, fault)
        } else {
          not @is_owed(run, found, probe, fault)
        }
      }
    }

    next = take_first_bit(edit rest)
    left = suspects.get(next)
    if bits.count_in(left) <= @max_suspects { continue }
    @settle(edit found, run, next, left)
    suspects.set(next, empty_plane)
  }
}

inline fn Block.settle(self, edit found: Found, run: Run, probe: Size, suspects: Plane) {
  proved require every fault in 0..plane_bits {
    if is_set(suspects, fault) { @is_suspect(run, probe, fault) }
  }

  claim @only_adds_pairs(run, old found, found)
  claim every fault in 0..plane_bits {
    if is_set(suspects, fault) { not @is_owed(run, found, probe, fault) }
  }

  var left = suspects
  @trips.rule_out(edit left, run.batch, run.from + probe)
  prove every fault in 0..plane_bits {
    if is_set(left, fault) {
      @fits(run, probe, fault)
    } else {
      not (is_set(suspects, fault) and @is_pair(run, probe, fault))
    }
  }

  if is_clear(left) { return }
  for k in 0..plane_words {
    invariant @only_adds_pairs(run, old found, found)
    invariant every fault in 0..64 * k {
      if is_set(left, fault) { not @is_owed(run, found, probe, fault) }
    }

    @pair_word(edit found, run, probe, k, left[k])
  }
}

spec fn Block.fits(self, run: Run, probe: Int, fault: Int) -> Bool {
  @is_suspect(run, probe, fault) and not trips_against(@signature(fault), run.signature(probe))
}

// `fitting` is word `k` of a plane of faults that no monitor tells apart from the probe.
inline fn Block.pair_word(self, edit found: Found, run: Run, probe: Size, k: Size, fitting: u64) {
  proved require every fault in 64 * k..64 * k + 64 {
    if has_bit(fitting, fault % 64) { @fits(run, probe, fault) }
  }

  claim @only_adds_pairs(run, old found, found)
  claim every fault in 64 * k..64 * k + 64 {
    if has_bit(fitting, fault % 64) { not @is_owed(run, found, probe, fault) }
  }

  var rest = fitting
  if rest.count_ones() >= crowd { rest &= @might_differ(k, run.first_number + probe) }
  while rest != 0 {
    invariant @only_adds_pairs(run, old found, found)
    invariant every bit in 0..64 {
      if has_bit(rest, bit) { has_bit(fitting, bit) }
    }

    invariant every fault in 64 * k..64 * k + 64 {
      if has_bit(fitting, fault % 64) and @is_owed(run, found, probe, fault) {
        has_bit(rest, fault % 64)
      }
    }

    @decide(edit found, run, probe, 64 * k + take_first_bit(edit rest), false)
  }
}

// Returns at least the faults in word `k` that need another recovery than the probe does.
inline fn Block.might_differ(self, k: Size, number: Size) -> u64 {
  claim every fault in 64 * k..64 * k + 64 {
    if differ(@recoveries, @start + fault, number) { has_bit(result, fault % 64) }
  }

  recovery_of = @recoveries else return bits.first_bits(64)
  theirs = recovery_of.slice(@start + 64 * k, @start + 64 * k + 64) else return bits.first_bits(64)
  recovery = recovery_of[number]
  masks.bitmask_x64(bit => theirs[bit] != recovery)
}

// The pairs that a block has with one word of probes.
type Found {
  seconds: [u64; plane_bits] = [0; plane_bits],  // For each fault, its probes.
  paired: Plane = empty_plane,                   // The faults that have any.
}
  claim every fault in 0..plane_bits { is_set(@paired, fault) == (@seconds[fault] != 0) }

spec fn Found.has(self, fault: Int, bit: Int) -> Bool {
  opaque
  0 <= fault < plane_bits and has_bit(@seconds[fault], bit)
}

inline fn Found.add_when(edit self, is_pair: Bool, first: Size, second: masks.Lane64) {
  claim every fault in 0..plane_bits {
    every bit in 0..64 {
      @has(fault, bit)
        == ((old self).has(fault, bit) or (is_pair and fault == first and bit == second))
    }
  }

  bits.set_bit_when(is_pair, edit @paired, first)
  @seconds[first] = with_bit_if(@seconds[first], second, is_pair)
}

spec fn Found.has_pair(self, start: Int, word: Int, first: Int, second: Int) -> Bool {
  second >= 0 and second / 64 == word and @has(first - start, second % 64)
}

inline fn Found.move_pairs(edit self, edit groups: List<Group>, start: Size, word: Size) {
  proved require are_collected(groups, start, word)
  claim are_collected(groups, start, word + 1)
  claim every fault in 0..plane_bits {
    every bit in 0..64 { not @has(fault, bit) }
  }

  claim every first: Int {
    every second: Int {
      has_pair(groups, first, second)
        == (has_pair(old groups, first, second) or (old self).has_pair(start, word, first, second))
    }
  }

  paired = replace(edit @paired, empty_plane)
  for k in 0..plane_words {
    invariant are_moved(old self, old groups, @seconds, groups, start, word, 64 * k)

    var rest = paired[k]
    spec var done = 64 * k
    while rest != 0 {
      invariant 64 * k <= done <= 64 * k + 64
      invariant every bit in 0..64 {
        has_bit(rest, bit) == (64 * k + bit >= done and is_set(paired, 64 * k + bit))
      }

      invariant are_moved(old self, old groups, @seconds, groups, start, word, done)

      fault = 64 * k + take_first_bit(edit rest)
      prove every skipped in done..fault { not is_set(paired, skipped) }
      prove are_moved(old self, old groups, @seconds, groups, start, word, fault)
      seconds = replace(edit @seconds[fault], 0)
      groups.push(Group { first: u32(start + fault), word: u32(word), seconds })
      spec done = fault + 1
    }

    prove every skipped in done..64 * k + 64 { not is_set(paired, skipped) }
  }
}

// What was found for the first `done` faults has been cleared from `seconds`, and added to the
// earlier groups.
spec fn are_moved(
  found: Found,
  earlier: [Group],
  seconds: [u64; plane_bits],
  groups: [Group],
  start: Int,
  word: Int,
  done: Int,
) -> Bool {
  are_collected(groups, start, word + 1)
    and (every group in groups { group.word < word or group.first < start + done })
    and (every fault in 0..plane_bits {
      seconds[fault] == if fault < done { 0 } else { found.seconds[fault] }
    })
    and every first: Int {
      every second: Int {
        has_pair(groups, first, second)
          == (has_pair(earlier, first, second)
            or (first < start + done and found.has_pair(start, word, first, second)))
      }
    }
}
