// Finds the faults that could look alike but need different recoveries, with SIMD.
//
// The signatures are stored sideways. A *plane* has one bit for each of a block of 512 faults, and
// a monitor has two planes: the faults that definitely trip it, and those that definitely don't. If
// a fault trips a monitor, that monitor's quiet plane is just the faults that it's told apart from.
// So one vector instruction compares a fault with hundreds of others on one monitor, and a monitor
// that might do either costs nothing.
import parallel
import ./faults { Response, Spacecraft }
import ./pairs { Group, PairSet }

const block_words = 8
const block_faults = 64 * block_words

// How many planes are applied before looking whether any of the block's faults are left.
const planes_per_check = 8

type Plane = [u64; block_words]

// Signatures stored sideways. In a block, monitor m has the planes 2m for trips and 2m + 1 for
// quiet.
type Planes {
  blocks: List<List<Plane>>,
  fullest_first: List<u32>,  // Every plane's number, by how many faults it holds.
}

fn Planes.new(signatures: [[Response]], monitor_count: Size) -> Planes {
  blocks = parallel.filled_by(signatures.size.ceil_div(block_faults), block => {
    block_of(signatures[block * block_faults..].first_items(block_faults), monitor_count)
  })

  var fullest_first = List.filled_by(2 * monitor_count, plane => u32(plane))
  fullest_first.sort_by_int(plane => {
    -blocks.sum(block => block[plane].sum(word => word.count_ones()))
  })

  Planes { blocks, fullest_first }
}

fn block_of(signatures: [[Response]], monitor_count: Size) -> List<Plane> {
  require signatures.size <= block_faults

  var planes = List.filled(2 * monitor_count, [u64(0); block_words])
  for fault, signature in signatures {
    for monitor, response in signature {
      planes[2 * monitor][fault / 64] |= u64(response is :trips) << (fault % 64)
      planes[2 * monitor + 1][fault / 64] |= u64(response is :quiet) << (fault % 64)
    }
  }

  planes
}

// Returns the planes whose faults are told apart from this signature. The fullest come first, so
// that most blocks are emptied after a few.
fn Planes.opposing(self, signature: [Response]) -> List<u32> {
  @fullest_first.filter(plane => {
    signature[plane / 2] == if plane % 2 == 0 { Response.quiet } else { Response.trips }
  })
}

// Numbers the recoveries, and spells each fault's in binary as a signature with no `either`. Two
// of these can be told apart just when the recoveries differ, so planes compare recoveries too.
fn recovery_planes_and_codes(craft: Spacecraft) -> (Planes, List<List<Response>>) {
  var numbers = Map<Text, u64>()
  for fault in craft.faults { _ = numbers.get_or_insert(fault.recovery, u64(numbers.size)) }

  width = u64(numbers.size).bit_width()
  codes = craft.faults.map(fault => {
    number = numbers.get(fault.recovery) else panic("every recovery was numbered")
    List.filled_by(width, bit => if (number >> bit) & 1 == 1 { Response.trips } else { :quiet })
  })

  (Planes(codes.map(code => code[..]), width), codes)
}

// Returns every pair that needs different recoveries and that no monitor tells apart.
pub fn find_lookalikes(craft: Spacecraft) -> PairSet {
  alarms = Planes(craft.faults.map(fault => fault.signature[..]), craft.monitors.size)
  (recoveries, codes) = recovery_planes_and_codes(craft)
  rows = parallel.filled_by(craft.faults.size, fault => {
    later_lookalikes(
      fault,
      recoveries,
      recoveries.opposing(codes[fault]),
      alarms,
      alarms.opposing(craft.faults[fault].signature),
    )
  })

  var groups = List<Group>()
  for row in take rows { groups.append(row) }
  PairSet { groups }
}

// Returns the faults after `fault` that are in one of the planes `other_recoveries`, and in none of
// the planes `told_apart`. The last block's unused bits are in no plane, so they're never returned.
simd fn later_lookalikes(
  fault: Size,
  recoveries: Planes,
  other_recoveries: [u32],
  alarms: Planes,
  told_apart: [u32],
) -> List<Group> {
  var groups = List<Group>()
  for block in fault / block_faults..alarms.blocks.size {
    var left = [u64(0); block_words]
    recovery_planes = recoveries.blocks[block][..]
    for plane in other_recoveries {
      for k in 0..block_words { left[k] |= recovery_planes[plane][k] }
    }

    if not rule_out(edit left, alarms.blocks[block], told_apart) { continue }
    for k in 0..block_words {
      word = block * block_words + k
      seconds = left[k] & bits_after(fault, word)
      if seconds != 0 {
        groups.push(Group { first: u32(fault), word: u32(word), seconds })
      }
    }
  }

  groups
}

// Removes the faults of the chosen planes from `left`, and returns whether any remain.
inline fn rule_out(edit left: Plane, planes: [Plane], chosen: [u32]) -> Bool {
  var at: Size = 0
  while at + planes_per_check <= chosen.size {
    for step in 0..planes_per_check {
      plane = planes[chosen[at + step]]
      for k in 0..block_words { left[k] &= ~plane[k] }
    }

    if is_clear(left) { return false }
    at += planes_per_check
  }

  for plane in chosen[at..] {
    for k in 0..block_words { left[k] &= ~planes[plane][k] }
  }

  not is_clear(left)
}

inline fn is_clear(plane: Plane) -> Bool {
  var bits: u64 = 0
  for k in 0..block_words { bits |= plane[k] }
  bits == 0
}

// Returns the bits of this word that stand for faults later than `fault`.
inline fn bits_after(fault: Size, word: Int) -> u64 {
  if word < fault / 64 { return 0 }
  if word > fault / 64 { return ~u64(0) }
  ~u64(1) <<% (fault % 64)
}
