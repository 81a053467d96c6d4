// Compares every fault with every other fault, or with every sample of alarms, with SIMD.
//
// A block of 512 faults is turned sideways, so that each monitor has a *plane* of the faults that
// leave it quiet. Each of the other signatures is then a *probe*. The planes of the monitors that a
// probe trips are just the faults that those monitors tell apart from it, so four vector
// instructions usually rule out all but a few of the block. Those *suspects* are checked the other
// way round, for a monitor that they trip and the probe leaves quiet.
import masks
import parallel
import ./bits { Plane, each_bit, empty_plane, is_clear, plane_bits, plane_words, set_bit }
import ./design { Design }
import ./pairs { Group, PairSet }
import ./signatures { Batch, Folded, Quad, Signatures }

// With this many suspects in one word, planes may be quicker than checking each suspect.
const crowd = 12

// Returns every pair that needs different recoveries and that no monitor tells apart.
pub fn find_lookalikes(design: Design) -> PairSet {
  parts = parallel.filled_by(block_count(design.signatures), block => lookalikes_in(block, design))
  PairSet { parts }
}

pub fn block_count(faults: Signatures) -> Size { faults.count.ceil_div(plane_bits) }

// Returns those of the pairs whose first fault is in one block.
pub fn lookalikes_in(block: Size, design: Design) -> List<Group> {
  Block(design.signatures, block * plane_bits, design.catalog.recoveries.numbers)
    .pairs_with(design.signatures)
}

// Returns every fault and sample that no monitor tells apart, as the first and second of a pair.
pub fn find_fits(faults: Signatures, samples: Signatures) -> PairSet {
  require faults.monitor_count == samples.monitor_count

  parts = parallel.filled_by(block_count(faults), block => {
    Block(faults, block * plane_bits, none).pairs_with(samples)
  })

  PairSet { parts }
}

// If there are `recoveries`, the probes are the faults themselves. A fault is then only paired with
// later ones that need another recovery.
type Block {
  start: Size,
  faults: Batch,
  recoveries: [u32]?,
  quiet: List<Plane>,  // For each monitor, the faults that leave it quiet.
  trips: List<Plane>,  // And those that trip it.
  tripped: List<u64>,  // A row of the monitors that any of the faults trips.
  folded_trips: [Folded; plane_bits] = [[0, 0]; plane_bits],
  max_suspects: Int = 0,  // If a probe has more than this, the planes of `trips` are quicker.
}

fn Block.new(all: Signatures, start: Size, recoveries: [u32]?) -> Block {
  from recoveries

  faults = all.joined(start, min(start + plane_bits, all.count))
  width = faults.width()
  var block = Block {
    start,
    faults,
    recoveries,
    quiet: List.filled(64 * width, empty_plane),
    trips: List.filled(64 * width, empty_plane),
    tripped: List.filled(width, 0),
  }

  bits.to_planes(block.faults.quiet, width, edit block.quiet)
  var quad_count = 0
  for fault in 0..block.faults.count() {
    block.add_trips(fault, block.faults.outlines[fault].first_trips)
    for at in 0..block.faults.later_trips(fault).size {
      block.add_trips(fault, block.faults.later_trips(fault)[at])
    }

    quad_count += 1 + block.faults.later_trips(fault).size
  }

  // Checking a suspect's quad takes about as long as applying two planes.
  tripped_count = block.tripped.sum(word => word.count_ones())
  block.max_suspects = tripped_count * block.faults.count() / (2 * quad_count)
  block
}

inline fn Block.add_trips(edit self, fault: Size, quad: Quad) {
  for monitor in quad {
    is_real = u64(monitor < @faults.monitor_count)
    set_bit(edit @trips[monitor], fault)
    @tripped[monitor / 64] |= is_real << (monitor % 64)
    @folded_trips[fault][monitor / 64 % 2] |= is_real << (monitor % 64)
  }
}

// Up to 64 probes of one batch, whose numbers are all in one word.
data Run { batch: read Batch, from: Size, count: Size where it <= 64, first_number: Size }

// Working space for one run after another. How many suspects a probe has can't be predicted, so
// each stage leaves masks or a list for the next, and seldom branches.
type Work {
  left: [Plane; 64] = [empty_plane; 64],       // Each probe's suspects.
  used: [u8; 64] = [0; 64],                    // Which of each probe's words have any.
  words: [u64; plane_bits] = [0; plane_bits],  // Those words, and where they are in `left`.
  places: [u16; plane_bits] = [0; plane_bits],
  likely: [u16; 2 * plane_bits] = [0; 2 * plane_bits],  // Each is a probe times 512, plus a fault.
  is_apart: [Bool; 2 * plane_bits] = [false; 2 * plane_bits],
  paired: Plane = empty_plane,  // The faults that have a pair in this word of probes.
  seconds: [u64; plane_bits] = [0; plane_bits],  // For each fault, its probes in this word.
}

simd fn Block.pairs_with(self, probes: Signatures) -> List<Group> {
  var work = Work {}, groups = List<Group>(), batch_start: Size = 0
  var number = if @recoveries is none { 0 } else { @start }
  for batch in probes.batches {
    batch_end = batch_start + batch.count()
    while number < batch_end {
      count = min(batch_end - number, 64 - number % 64)
      run = Run { batch, from: number - batch_start, count, first_number: number }
      @find_suspects(edit work, run)
      @check_suspects(edit work, run)
      number += count
      if number % 64 == 0 or number == probes.count {
        work.move_pairs(edit groups, @start, run.first_number / 64)
      }
    }

    batch_start = batch_end
  }

  pairs.sorted(groups, @start, plane_bits)
}

// Applies each probe's trips.
simd fn Block.find_suspects(self, edit work: Work, run: Run) {
  everyone = bits.first_bits_of_plane(@faults.count())
  quiet = @quiet[..]
  work.used = [0; 64]
  for probe, outline in run.batch.outlines[run.from..run.from + run.count] {
    var left = copy everyone
    rule_out(edit left, quiet, outline.first_trips)
    work.keep(probe, left)
  }

  if @recoveries is not none and run.first_number < @start + plane_bits {
    for probe in 0..run.count {
      var left = bits.first_bits_of_plane(run.first_number + probe - @start)
      for k in 0..plane_words { left[k] &= work.left[probe][k] }
      work.keep(probe, left)
    }
  }

  starts = run.batch.later_starts[run.from..=run.from + run.count]
  if starts[0] == starts[run.count] { return }
  var longer: u64 = 0
  for probe in 0..run.count { longer |= u64(starts[probe] != starts[probe + 1]) << probe }
  each_bit(longer & masks.bitmask_x64(probe => work.used[probe] != 0), probe => {
    var left = copy work.left[probe]
    for quad in run.batch.later_trips(run.from + probe) {
      rule_out(edit left, quiet, quad)
      if is_clear(left) { break }
    }

    work.keep(probe, left)
  })
}

inline fn rule_out(edit left: Plane, quiet: [Plane], trips: Quad) {
  for i in 0..4 {
    plane = quiet[trips[i]]
    for k in 0..plane_words { left[k] &= ~plane[k] }
  }
}

inline fn Work.keep(edit self, probe: Size, left: Plane) {
  var used: u64 = 0
  for k in 0..plane_words {
    used |= if left[k] != 0 { u64(1) << k } else { 0 }
  }

  @left[probe] = left
  @used[probe] = u8.wrap(used)
}

// Pairs each probe with those of its suspects that trip none of its quiet monitors.
simd fn Block.check_suspects(self, edit work: Work, run: Run) {
  var (word_count, crowded) = work.list_words()
  if crowded != 0 {
    each_bit(crowded, probe => @settle(edit work, run, probe))
    word_count = work.list_words().0
  }

  // Each round takes one suspect from every word, and most are cleared by their folded trips.
  outlines = run.batch.outlines[run.from..run.from + run.count]
  var likely_count: Size = 0
  while word_count > 0 {
    var kept: Size = 0
    for at in 0..word_count {
      (word, place) = (work.words[at], work.places[at])
      suspect = 64 * Int(place) + masks.first_set_bit(word)
      (trips, may_trip) = (@folded_trips[suspect % plane_bits], outlines[place / 8].may_trip)
      work.likely[likely_count] = u16(suspect)
      likely_count += Int((trips[0] & ~may_trip[0]) | (trips[1] & ~may_trip[1]) == 0)

      rest = masks.clear_first_set_bit(word)
      (work.words[kept], work.places[kept]) = (rest, place)
      kept += Int(rest != 0)
    }

    word_count = kept
    if word_count == 0 or likely_count > plane_bits {
      @check_likely(edit work, run, replace(edit likely_count, 0))
    }
  }
}

// The probes' rows are seldom in the cache. With no branch between them, they're fetched together.
inline fn Block.check_likely(self, edit work: Work, run: Run, count: Size) {
  for at in 0..count {
    work.is_apart[at] = @faults.trips_against(
      work.likely[at] % plane_bits,
      run.batch,
      run.from + work.likely[at] / plane_bits,
    )
  }

  for at in 0..count {
    (probe, fault) = (Int(work.likely[at]) / plane_bits, Int(work.likely[at]) % plane_bits)
    is_pair = (not work.is_apart[at]) & @may_pair(fault, run, probe)
    work.add_pair(fault, run.first_number + probe, is_pair)
  }
}

inline fn Block.may_pair(self, fault: Size, run: Run, probe: Size) -> Bool {
  recovery_of = @recoveries else return true
  recovery_of[@start + fault] != recovery_of[run.first_number + probe]
}

// Lists the words that have suspects. Returns how many there are, and the probes that have a crowd.
inline fn Work.list_words(edit self) -> (Size, u64) {
  var count: Size = 0, crowded: u64 = 0
  for eighth in 0..8 {
    each_bit(@used.load_le64(8 * eighth), bit => {
      place = 64 * eighth + bit
      word = @left[place / 8][place % 8]
      (@words[count], @places[count]) = (word, u16(place))
      crowded |= u64(word.count_ones() >= crowd) << (place / 8)
      count += 1
    })
  }

  (count, crowded)
}

// If the probe has many suspects, applies its quiet monitors by planes, and pairs those that are
// left.
inline fn Block.settle(self, edit work: Work, run: Run, probe: Size) {
  var left = copy work.left[probe]
  if bits.count_in(left) <= @max_suspects { return }
  work.used[probe] = 0

  trips = @trips[..]
  for word, quiet in run.batch.quiet_row(run.from + probe) {
    each_bit(quiet & @tripped[word], bit => {
      plane = trips[64 * word + bit]
      for k in 0..plane_words { left[k] &= ~plane[k] }
    })

    if is_clear(left) { return }
  }

  for k in 0..plane_words {
    if left[k].count_ones() >= crowd and @recoveries is some(recovery_of) {
      recovery = recovery_of[run.first_number + probe]
      if recovery_of.slice(@start + 64 * k, @start + 64 * k + 64) is some(theirs) {
        left[k] &= masks.bitmask_x64(bit => theirs[bit] != recovery)
      }
    }

    each_bit(left[k], bit => {
      work.add_pair(64 * k + bit, run.first_number + probe, @may_pair(64 * k + bit, run, probe))
    })
  }
}

inline fn Work.add_pair(edit self, fault: Size, second: Size, is_pair: Bool) {
  @paired[fault / 64] |= u64(is_pair) << (fault % 64)
  @seconds[fault] |= u64(is_pair) << (second % 64)
}

inline fn Work.move_pairs(edit self, edit groups: List<Group>, start: Size, word: Size) {
  for k in 0..plane_words {
    each_bit(replace(edit @paired[k], 0), bit => {
      seconds = replace(edit @seconds[64 * k + bit], 0)
      groups.push(Group { first: u32(start + 64 * k + bit), word: u32(word), seconds })
    })
  }
}
