// Compares every fault with every other fault, or with every sample of alarms, with SIMD.
//
// A block of 512 faults is turned sideways, so that each monitor has a *plane* of the faults that
// leave it quiet. Each of the other signatures is then a *probe*. The planes of the monitors that a
// probe trips are just the faults that those monitors tell apart from it, so four vector
// instructions usually rule out all but a few of the block. Those *suspects* are checked the other
// way round, for a monitor that they trip and the probe leaves quiet.
import masks
import parallel
import ./bits {
  Plane, each_bit, empty_plane, is_clear, is_set, plane_bits, plane_words, take_first_bit,
  with_bit_if,
}
import ./design { Design }
import ./faults { Response, is_quiet_at, trips_against, trips_at }
import ./pairs { Group, PairSet }
import ./signatures { Batch, Quad, Signatures, meets_quiet }
import ./trips { Trips }

// With this many suspects in one word, planes may be quicker than checking each suspect.
const crowd = 12

// Returns every pair that needs different recoveries and that no monitor tells apart.
pub fn find_lookalikes(design: Design) -> PairSet {
  parts = parallel.filled_by(block_count(design.signatures), block => lookalikes_in(block, design))
  PairSet { parts }
}

pub fn block_count(faults: Signatures) -> Size { faults.count.ceil_div(plane_bits) }

// Returns those of the pairs whose first fault is in one block.
pub fn lookalikes_in(block: Size, design: Design) -> List<Group> {
  Block(design.signatures, block * plane_bits, design.catalog.recoveries.numbers)
    .pairs_with(design.signatures)
}

// Returns every fault and sample that no monitor tells apart, as the first and second of a pair.
pub fn find_fits(faults: Signatures, samples: Signatures) -> PairSet {
  require faults.monitor_count == samples.monitor_count

  parts = parallel.filled_by(block_count(faults), block => {
    Block(faults, block * plane_bits, none).pairs_with(samples)
  })

  PairSet { parts }
}

// If there are `recoveries`, the probes are the faults themselves. A fault is then only paired with
// later ones that need another recovery.
type Block {
  start: Size,
  faults: Batch,
  recoveries: [u32]?,
  quiet: List<Plane>,  // For each monitor, the faults that leave it quiet.
  trips: Trips,
  max_suspects: Int,  // If a probe has more than this, the planes of `trips` are quicker.
}
  claim @faults.responses.size <= plane_bits and @trips.responses == @faults.responses
  claim every monitor in 0..@quiet.size {
    every fault in 0..@faults.responses.size {
      is_set(@quiet[monitor], fault) == is_quiet_at(@faults.responses[fault], monitor)
    }
  }

fn Block.new(all: Signatures, start: Size, recoveries: [u32]?) -> Block {
  from recoveries
  claim result.start == start and result.recoveries == recoveries
  claim start <= all.count and result.faults.monitor_count == all.monitor_count
  claim result.faults.responses == all.responses[start..min(start + plane_bits, all.count)]

  batch = all.joined(start, min(start + plane_bits, all.count))
  quiet = quiet_planes(batch)
  all_trips = Trips(batch)

  // Checking a suspect's quad takes about as long as applying two planes.
  quad_count = batch.count() + batch.later_quads.size
  max_suspects = all_trips.monitor_count() * batch.count() / (2 * quad_count)
  Block { start, faults: batch, recoveries, quiet, trips: all_trips, max_suspects }
}

fn quiet_planes(batch: Batch) -> List<Plane> {
  claim every monitor in 0..result.size {
    every fault in 0..batch.responses.size {
      is_set(result[monitor], fault) == is_quiet_at(batch.responses[fault], monitor)
    }
  }

  var planes = List.filled(64 * batch.width(), empty_plane)
  prove batch.quiet.size / batch.width() == batch.responses.size
  bits.to_planes(batch.quiet, batch.width(), edit planes)
  planes
}

// Up to 64 probes of one batch, whose numbers are all in one word.
data Run { batch: read Batch, from: Size, count: Size where it <= 64, first_number: Size }
  where from + count <= batch.count() and first_number % 64 + count <= 64

spec fn Block.signature(self, fault: Int) -> [Response] {
  if 0 <= fault < @faults.responses.size { @faults.responses[fault] } else { [] }
}

spec fn Run.signature(self, probe: Int) -> [Response] {
  if 0 <= @from + probe < @batch.responses.size { @batch.responses[@from + probe] } else { [] }
}

// A fault is compared with every sample, but only with later faults.
spec fn Block.is_compared(self, fault: Int, number: Int) -> Bool {
  0 <= fault < @faults.responses.size and (@recoveries is none or @start + fault < number)
}

spec fn Block.is_suspect(self, run: Run, probe: Int, fault: Int) -> Bool {
  0 <= probe < run.count
    and @is_compared(fault, run.first_number + probe)
    and not trips_against(run.signature(probe), @signature(fault))
}

// Each probe's suspects, and which of its words have any.
type Suspects { left: [Plane; 64] = [empty_plane; 64], used: [u8; 64] = [0; 64] }

spec fn Suspects.has(self, probe: Int, fault: Int) -> Bool {
  opaque
  0 <= probe < 64 and is_set(@left[probe], fault) and has_bit(@used[probe], fault / 64)
}

// Whether the probe's plane is current, and not left over from an earlier run.
spec fn Suspects.is_current(self, probe: Int) -> Bool {
  opaque
  0 <= probe < 64
    and every fault in 0..plane_bits { @has(probe, fault) == is_set(@left[probe], fault) }
}

inline fn Suspects.get(self, probe: Size) -> Plane {
  proved require @is_current(probe)
  claim every fault in 0..plane_bits { is_set(result, fault) == @has(probe, fault) }

  @left[probe]
}

inline fn Suspects.set(edit self, probe: Size, left: Plane) {
  claim every other in 0..64 {
    every fault in 0..plane_bits {
      @has(other, fault)
        == if other == probe { is_set(left, fault) } else { (old self).has(other, fault) }
    }
  }

  claim every other in 0..64 {
    if other == probe or (old self).is_current(other) { @is_current(other) }
  }

  var used: u64 = 0
  for k in 0..plane_words {
    invariant every done in 0..k { left[done] == 0 or has_bit(used, done) }

    used |= if left[k] != 0 { u64(1) << k } else { 0 }
  }

  @left[probe] = left
  @used[probe] = u8.wrap(used)
  prove every k in 0..8 { has_bit(u8.wrap(used), k) == has_bit(used, k) } by bits
}

// Working space for one run after another. How many suspects a probe has can't be predicted, so
// each stage leaves masks or a list for the next, and seldom branches.
type Work {
  suspects: Suspects = Suspects {},
  words: [u64; plane_bits] = [0; plane_bits],  // Those words, and where they are in `left`.
  places: [u16; plane_bits] = [0; plane_bits],
  likely: [u16; 2 * plane_bits] = [0; 2 * plane_bits],  // Each is a probe times 512, plus a fault.
  is_apart: [Bool; 2 * plane_bits] = [false; 2 * plane_bits],
  paired: Plane = empty_plane,  // The faults that have a pair in this word of probes.
  seconds: [u64; plane_bits] = [0; plane_bits],  // For each fault, its probes in this word.
}

simd fn Block.pairs_with(self, probes: Signatures) -> List<Group> {
  var work = Work {}, groups = List<Group>(), batch_start: Size = 0
  var number = if @recoveries is none { 0 } else { @start }
  for batch in probes.batches {
    batch_end = batch_start + batch.count()
    while number < batch_end {
      count = min(batch_end - number, 64 - number % 64)
      run = Run { batch, from: number - batch_start, count, first_number: number }
      @find_suspects(edit work.suspects, run)
      @check_suspects(edit work, run)
      number += count
      if number % 64 == 0 or number == probes.count {
        work.move_pairs(edit groups, @start, run.first_number / 64)
      }
    }

    batch_start = batch_end
  }

  pairs.sorted(groups, @start, plane_bits)
}

// Applies each probe's trips.
simd fn Block.find_suspects(self, edit suspects: Suspects, run: Run) {
  require run.batch.monitor_count == @faults.monitor_count
  claim every probe in 0..64 {
    every fault in 0..plane_bits { suspects.has(probe, fault) == @is_suspect(run, probe, fault) }
  }

  @apply_first_trips(edit suspects, run)
  if @recoveries is not none and run.first_number < @start + plane_bits {
    suspects.keep_earlier(run.count, run.first_number - @start)
  }

  spec before = suspects
  var longer = with_later_trips(run, suspects)
  prove every probe in 0..run.count {
    every fault in 0..@faults.responses.size {
      trips_against(run.signature(probe), @signature(fault))
        == (run.is_first_quiet(probe, @signature(fault))
          or run.is_later_quiet(probe, @signature(fault)))
    }
  } by {
    outline_and_later_trips_decide(run, probe, @signature(fault))
  }

  while longer != 0 {
    invariant every probe in 0..64 {
      if has_bit(longer, probe) { probe < run.count and suspects.is_current(probe) }
    }

    invariant every probe in 0..64 {
      every fault in 0..plane_bits {
        suspects.has(probe, fault)
          == (before.has(probe, fault)
            and (has_bit(longer, probe) or not run.is_later_quiet(probe, @signature(fault))))
      }
    }

    next = take_first_bit(edit longer)
    var left = suspects.get(next)
    @apply_later_trips(edit left, run, next)
    suspects.set(next, left)
  }
}

// Whether a fault with this signature leaves one of the probe's first four trips quiet.
spec fn Run.is_first_quiet(self, probe: Int, signature: [Response]) -> Bool {
  0 <= @from + probe < @batch.outlines.size
    and meets_quiet(@batch.outlines[@from + probe].first_trips, signature)
}

// Or one of the others.
spec fn Run.is_later_quiet(self, probe: Int, signature: [Response]) -> Bool {
  opaque
  any quad in signatures.quads_at(@batch.later_quads, @batch.later_starts, @from + probe) {
    meets_quiet(quad, signature)
  }
}

proof fn outline_and_later_trips_decide(run: Run, probe: Int, signature: [Response]) {
  require 0 <= probe < run.count, signature.size == run.batch.monitor_count
  claim trips_against(run.signature(probe), signature)
    == (run.is_first_quiet(probe, signature) or run.is_later_quiet(probe, signature))

  (batch, at) = (run.batch, run.from + probe)
  later = signatures.quads_at(batch.later_quads, batch.later_starts, at)
  signatures.quads_decide(batch.outlines[at].first_trips, later, batch.responses[at], signature)
}

inline fn Block.apply_first_trips(self, edit suspects: Suspects, run: Run) {
  claim every probe in 0..run.count { suspects.is_current(probe) }
  claim every probe in 0..64 {
    every fault in 0..plane_bits {
      suspects.has(probe, fault)
        == (probe < run.count
          and fault < @faults.count()
          and not run.is_first_quiet(probe, @signature(fault)))
    }
  }

  everyone = bits.first_bits_of_plane(@faults.count())
  suspects.used = [0; 64]
  for next, outline in run.batch.outlines[run.from..run.from + run.count] {
    invariant every probe in 0..next { suspects.is_current(probe) }
    invariant every probe in 0..64 {
      every fault in 0..plane_bits {
        suspects.has(probe, fault)
          == (probe < next
            and fault < @faults.count()
            and not run.is_first_quiet(probe, @signature(fault)))
      }
    }

    var left = copy everyone
    @rule_out(edit left, outline.first_trips)
    suspects.set(next, left)
  }
}

// Keeps the faults that come before each probe. The first probe has `earlier_count` before it.
inline fn Suspects.keep_earlier(edit self, probe_count: Size, earlier_count: Int) {
  require probe_count <= 64
  proved require every probe in 0..probe_count { @is_current(probe) }
  claim every probe in 0..probe_count { @is_current(probe) }
  claim every probe in 0..64 {
    every fault in 0..plane_bits {
      @has(probe, fault)
        == ((old self).has(probe, fault)
          and (probe >= probe_count or fault < earlier_count + probe))
    }
  }

  for next in 0..probe_count {
    invariant every probe in 0..probe_count { @is_current(probe) }
    invariant every probe in 0..64 {
      every fault in 0..plane_bits {
        @has(probe, fault)
          == ((old self).has(probe, fault) and (probe >= next or fault < earlier_count + probe))
      }
    }

    var left = @get(next)
    bits.keep_only(edit left, bits.first_bits_of_plane(earlier_count + next))
    @set(next, left)
  }
}

// Returns the probes that have suspects, and more trips than their outlines hold.
inline fn with_later_trips(run: Run, suspects: Suspects) -> u64 {
  claim every probe in run.count..64 { not has_bit(result, probe) }
  claim every probe in 0..run.count {
    has_bit(result, probe)
      or signatures.quads_at(run.batch.later_quads, run.batch.later_starts, run.from + probe).size
        == 0
      or every fault in 0..plane_bits { not suspects.has(probe, fault) }
  }

  starts = run.batch.later_starts[run.from..=run.from + run.count]
  if starts[0] == starts[run.count] { return 0 }
  var longer: u64 = 0
  for next in 0..run.count {
    invariant every probe in 0..64 {
      has_bit(longer, probe) == (probe < next and starts[probe] != starts[probe + 1])
    }

    longer = with_bit_if(longer, next, starts[next] != starts[next + 1])
  }

  longer & masks.bitmask_x64(probe => suspects.used[probe] != 0)
}

inline fn Block.apply_later_trips(self, edit left: Plane, run: Run, probe: Size) {
  claim every fault in 0..plane_bits {
    if is_set(left, fault) { is_set(old left, fault) }
  }

  claim every fault in 0..@faults.responses.size {
    is_set(left, fault)
      == (is_set(old left, fault) and not run.is_later_quiet(probe, @signature(fault)))
  }

  later = run.batch.later_trips(run.from + probe)
  for at, quad in later {
    invariant every fault in 0..plane_bits {
      if is_set(left, fault) { is_set(old left, fault) }
    }

    invariant every fault in 0..@faults.responses.size {
      is_set(left, fault)
        == (is_set(old left, fault)
          and every done in 0..at { not meets_quiet(later[done], @signature(fault)) })
    }

    @rule_out(edit left, quad)
    if is_clear(left) { break }
  }
}

inline fn Block.rule_out(self, edit left: Plane, quad: Quad) {
  claim every fault in 0..plane_bits {
    if is_set(left, fault) { is_set(old left, fault) }
  }

  claim every fault in 0..@faults.responses.size {
    is_set(left, fault) == (is_set(old left, fault) and not meets_quiet(quad, @signature(fault)))
  }

  bits.remove_all(edit left, @quiet[quad[0]])
  bits.remove_all(edit left, @quiet[quad[1]])
  bits.remove_all(edit left, @quiet[quad[2]])
  bits.remove_all(edit left, @quiet[quad[3]])
}

// Pairs each probe with those of its suspects that trip none of its quiet monitors.
simd fn Block.check_suspects(self, edit work: Work, run: Run) {
  var (word_count, crowded) = work.list_words()
  if crowded != 0 {
    each_bit(crowded, probe => @settle(edit work, run, probe))
    word_count = work.list_words().0
  }

  // Each round takes one suspect from every word, and most are cleared by their folded trips.
  outlines = run.batch.outlines[run.from..run.from + run.count]
  var likely_count: Size = 0
  while word_count > 0 {
    var kept: Size = 0
    for at in 0..word_count {
      (word, place) = (work.words[at], work.places[at])
      suspect = 64 * Int(place) + masks.first_set_bit(word)
      work.likely[likely_count] = u16(suspect)
      likely_count += Int(@trips.might_fit(suspect % plane_bits, outlines[place / 8].may_trip))

      rest = masks.clear_first_set_bit(word)
      (work.words[kept], work.places[kept]) = (rest, place)
      kept += Int(rest != 0)
    }

    word_count = kept
    if word_count == 0 or likely_count > plane_bits {
      @check_likely(edit work, run, replace(edit likely_count, 0))
    }
  }
}

// The probes' rows are seldom in the cache. With no branch between them, they're fetched together.
inline fn Block.check_likely(self, edit work: Work, run: Run, count: Size) {
  for at in 0..count {
    work.is_apart[at] = @faults.trips_against(
      work.likely[at] % plane_bits,
      run.batch,
      run.from + work.likely[at] / plane_bits,
    )
  }

  for at in 0..count {
    (probe, fault) = (Int(work.likely[at]) / plane_bits, Int(work.likely[at]) % plane_bits)
    is_pair = (not work.is_apart[at]) & @may_pair(fault, run, probe)
    work.add_pair(fault, run.first_number + probe, is_pair)
  }
}

inline fn Block.may_pair(self, fault: Size, run: Run, probe: Size) -> Bool {
  recovery_of = @recoveries else return true
  recovery_of[@start + fault] != recovery_of[run.first_number + probe]
}

// Lists the words that have suspects. Returns how many there are, and the probes that have a crowd.
inline fn Work.list_words(edit self) -> (Size, u64) {
  var count: Size = 0, crowded: u64 = 0
  for eighth in 0..8 {
    each_bit(@suspects.used.load_le64(8 * eighth), bit => {
      place = 64 * eighth + bit
      word = @suspects.left[place / 8][place % 8]
      (@words[count], @places[count]) = (word, u16(place))
      crowded |= u64(word.count_ones() >= crowd) << (place / 8)
      count += 1
    })
  }

  (count, crowded)
}

// If the probe has many suspects, applies its quiet monitors by planes, and pairs those that are
// left.
inline fn Block.settle(self, edit work: Work, run: Run, probe: Size) {
  var left = copy work.suspects.left[probe]
  if bits.count_in(left) <= @max_suspects { return }
  work.suspects.used[probe] = 0

  @trips.rule_out(edit left, run.batch, run.from + probe)
  if is_clear(left) { return }
  for k in 0..plane_words {
    if left[k].count_ones() >= crowd and @recoveries is some(recovery_of) {
      recovery = recovery_of[run.first_number + probe]
      if recovery_of.slice(@start + 64 * k, @start + 64 * k + 64) is some(theirs) {
        left[k] &= masks.bitmask_x64(bit => theirs[bit] != recovery)
      }
    }

    each_bit(left[k], bit => {
      work.add_pair(64 * k + bit, run.first_number + probe, @may_pair(64 * k + bit, run, probe))
    })
  }
}

inline fn Work.add_pair(edit self, fault: Size, second: Size, is_pair: Bool) {
  @paired[fault / 64] |= u64(is_pair) << (fault % 64)
  @seconds[fault] |= u64(is_pair) << (second % 64)
}

inline fn Work.move_pairs(edit self, edit groups: List<Group>, start: Size, word: Size) {
  for k in 0..plane_words {
    each_bit(replace(edit @paired[k], 0), bit => {
      seconds = replace(edit @seconds[64 * k + bit], 0)
      groups.push(Group { first: u32(start + 64 * k + bit), word: u32(word), seconds })
    })
  }
}
