// Compares every fault with every other fault, or with every sample of alarms, with SIMD.
//
// A block of 512 faults is turned sideways, so that each monitor has a *plane* of the faults that
// leave it quiet. Each of the other signatures is then a *probe*. The planes of the monitors that a
// probe trips are just the faults that those monitors tell apart from it, so four vector
// instructions usually rule out all but a few of the block. Those are checked the other way round,
// for a monitor that they trip and the probe leaves quiet.
import masks
import parallel
import ./bits { Plane, each_bit, empty_plane, is_clear, plane_bits, plane_words, set_bit }
import ./design { Design }
import ./pairs { Group, PairSet }
import ./signatures { Quad, Signatures, is_any_quiet }

// Checking one fault against one quad takes about as long as applying this many planes.
const planes_per_check = 4

// Returns every pair that needs different recoveries and that no monitor tells apart.
pub fn find_lookalikes(design: Design) -> PairSet {
  compare(design.signatures, design.signatures, design.recovery_of)
}

// Returns every fault and sample that no monitor tells apart, as the first and second of a pair.
pub fn find_fits(faults: Signatures, samples: Signatures) -> PairSet {
  compare(faults, samples, none)
}

// If there are `recoveries`, the probes are the faults themselves. A fault is then only paired with
// later ones that need another recovery.
fn compare(faults: Signatures, probes: Signatures, recoveries: [u32]?) -> PairSet {
  require faults.monitor_count == probes.monitor_count

  parts = parallel.filled_by(faults.count().ceil_div(plane_bits), number => {
    Block(faults, number * plane_bits, recoveries).pairs_with(faults, probes, recoveries)
  })

  PairSet { groups: parts.flatten() }
}

type Block {
  start: Size,
  count: Size where it <= plane_bits,
  quiet: List<Plane>,
  trips: List<Plane>,
  tripped: List<u64>,  // A row of the monitors that any of the block's faults trips.
  first_trips: [Quad; plane_bits],
  recoveries: [u32; plane_bits],
  max_checks: Int,  // If more faults than this are left, the planes of `trips` are quicker.
}

fn Block.new(faults: Signatures, start: Size, recovery_of: [u32]?) -> Block {
  count = min(faults.count() - start, plane_bits)
  width = faults.width()
  var quiet = List.filled(64 * width, empty_plane), trips = List.filled(64 * width, empty_plane)
  bits.to_planes(faults.quiet[start * width..(start + count) * width], width, edit quiet)

  var tripped = List.filled(width, u64(0)), first_trips = [[u32(0); 4]; plane_bits], quad_count = 0
  for fault in 0..count {
    first_trips[fault] = faults.first_trips(start + fault)
    for quad in faults.trips(start + fault) {
      quad_count += 1
      for monitor in quad {
        set_bit(edit trips[monitor], fault)
        set_bit(edit tripped, monitor)
      }
    }
  }

  var recoveries = [u32(0); plane_bits]
  if recovery_of is some(all) { recoveries[..count].copy_from(all[start..start + count]) }
  max_checks = tripped.sum(word => word.count_ones()) * count / (quad_count * planes_per_check)
  Block { start, count, quiet, trips, tripped, first_trips, recoveries, max_checks }
}

// The faults in one word of a block that are still to be checked against one probe.
data Suspects { faults: u64 = 0, word: u8 = 0, probe: u8 = 0 }

// A block's pairs with a run of 64 probes. The lists are kept from run to run to save allocating.
type Run {
  left: [Plane; 64] = [empty_plane; 64],  // For each probe, the faults that aren't yet ruled out.
  suspects: [Suspects; plane_bits] = [Suspects {}; plane_bits],
  paired: Plane = empty_plane,  // The faults that have a pair in this run.
  // For each fault, the probes that it's paired with.
  seconds: [u64; plane_bits] = [0; plane_bits],
}

simd fn Block.pairs_with(
  self,
  faults: Signatures,
  probes: Signatures,
  recoveries: [u32]?,
) -> List<Group> {
  var run = Run {}, groups = List<Group>()
  first_word = if recoveries is none { 0 } else { @start / 64 }
  for word in first_word..probes.count().ceil_div(64) {
    @pair_run(edit run, 64 * word, faults, probes, recoveries)
    if is_clear(run.paired) { continue }
    for k in 0..plane_words {
      each_bit(run.paired[k], bit => {
        seconds = replace(edit run.seconds[64 * k + bit], 0)
        groups.push(Group { first: u32(@start + 64 * k + bit), word: u32(word), seconds })
      })
    }

    run.paired = empty_plane
  }

  @in_order(groups)
}

// Finds the block's pairs with the 64 probes from `first_probe`.
inline fn Block.pair_run(
  self,
  edit run: Run,
  first_probe: Size,
  faults: Signatures,
  probes: Signatures,
  recoveries: [u32]?,
) {
  probe_count = min(probes.count() - first_probe, 64)
  everyone = bits.first_bits_of_plane(@count)
  is_own_block = recoveries is not none and first_probe < @start + @count
  quiet = @quiet[..]
  for probe in 0..probe_count {
    second = first_probe + probe
    var left = if is_own_block { bits.first_bits_of_plane(second - @start) } else { everyone }
    rule_out(edit left, quiet, probes.first_trips(second))
    if is_crowded(left) and @settle(edit left, probes, second) {
      for k in 0..plane_words {
        each_bit(left[k] & @other_recoveries(k, second, recoveries), bit => {
          run.add_pair(64 * k + bit, probe)
        })
      }

      left = empty_plane
    }

    run.left[probe] = left
  }

  for probe in probe_count..64 { run.left[probe] = empty_plane }

  // How many faults a word has can't be predicted, so each round checks one from every word.
  var suspect_count = run.list_suspects()
  while suspect_count > 0 {
    var kept: Size = 0
    for at in 0..suspect_count {
      var suspects = run.suspects[at]
      fault = 64 * Int(suspects.word) + masks.first_set_bit(suspects.faults)
      second = first_probe + suspects.probe
      suspects.faults = masks.clear_first_set_bit(suspects.faults)
      run.suspects[kept] = suspects
      kept += Int(suspects.faults != 0)
      if is_any_quiet(@first_trips[fault], probes.quiet_row(second)) { continue }

      first = @start + fault
      if recoveries is some(recovery_of) and recovery_of[first] == recovery_of[second] { continue }
      if faults.later_trips_fit(first, probes.quiet_row(second))
          and probes.later_trips_fit(second, faults.quiet_row(first)) {
        run.add_pair(fault, suspects.probe)
      }
    }

    suspect_count = kept
  }
}

// Applies the probe's other trips. If many faults are still left, it applies the probe's quiet
// monitors too, and returns true, since just the faults that look like the probe are then left.
inline fn Block.settle(self, edit left: Plane, probes: Signatures, probe: Size) -> Bool {
  for quad in probes.trips(probe)[1..] {
    rule_out(edit left, @quiet, quad)
    if is_clear(left) { return false }
  }

  if bits.count_in(left) <= @max_checks { return false }
  trips = @trips[..]
  for word, quiet in probes.quiet_row(probe) {
    var monitors = quiet & @tripped[word]
    while monitors != 0 {
      plane = trips[64 * word + masks.first_set_bit(monitors)]
      for k in 0..plane_words { left[k] &= ~plane[k] }
      monitors = masks.clear_first_set_bit(monitors)
    }
  }

  not is_clear(left)
}

// Returns the bits of the faults in word `k` whose recovery lets them be paired with `second`.
inline fn Block.other_recoveries(self, k: Size, second: Size, recoveries: [u32]?) -> u64 {
  require k < plane_words

  recovery = (recoveries else return ~u64(0))[second]
  masks.bitmask_x64(bit => @recoveries[64 * k + bit] != recovery)
}

inline fn rule_out(edit left: Plane, quiet: [Plane], trips: Quad) {
  for i in 0..4 {
    plane = quiet[trips[i]]
    for k in 0..plane_words { left[k] &= ~plane[k] }
  }
}

// Whether some word has four faults or more. Planes may then be quicker than checking each fault.
inline fn is_crowded(left: Plane) -> Bool {
  var rest = left
  for _ in 0..3 {
    for k in 0..plane_words { rest[k] &= rest[k] -% 1 }
  }

  not is_clear(rest)
}

// Lists the words of `left` that aren't empty, and returns how many there are.
inline fn Run.list_suspects(edit self) -> Size {
  var count: Size = 0
  for eighth in 0..8 {
    var words: u64 = 0
    for probe in 0..8 {
      left = @left[8 * eighth + probe]
      var used: u64 = 0
      for k in 0..plane_words {
        used |= if left[k] != 0 { u64(1) << k } else { 0 }
      }

      words |= used << (8 * probe)
    }

    while words != 0 {
      at = 64 * eighth + masks.first_set_bit(words)
      @suspects[count] = Suspects {
        faults: @left[at / 8][at % 8],
        word: u8(at % 8),
        probe: u8(at / 8),
      }

      count += 1
      words = masks.clear_first_set_bit(words)
    }
  }

  count
}

inline fn Run.add_pair(edit self, fault: Size, probe: Size) {
  set_bit(edit @paired, fault)
  @seconds[fault] |= u64(1) << probe
}

// Sorts the groups by their first fault. Each fault's groups keep their order.
fn Block.in_order(self, groups: [Group]) -> List<Group> {
  var places = [0; plane_bits + 1]
  for group in groups { places[group.first - @start + 1] += 1 }
  for fault in 0..plane_bits { places[fault + 1] += places[fault] }

  var sorted = copy groups
  for group in groups {
    edit place = places[group.first - @start]
    sorted[place] = group
    place += 1
  }

  sorted
}
