// Many names in one piece of memory, and a table that finds them.

pub type Names { bytes: List<u8> = [], starts: List<Size> = [0] }

pub fn Names.new() -> Names { Names {} }

pub inline fn Names.count(self) -> Size { @starts.size - 1 }

pub inline fn Names.get(self, at: Size) -> [u8] { @bytes[@starts[at]..@starts[at + 1]] }

pub inline fn Names.push(edit self, name: [u8]) {
  @bytes.extend(name)
  @starts.push(@bytes.size)
}

pub fn Names.list(self) -> List<Text> { List.filled_by(@count(), at => @get(at).utf8_lossy()) }

// Names that all differ, numbered in the order that they were added.
pub type NameSet {
  pub readonly names: Names = Names {},
  slots: List<u32>,  // A hash table of numbers plus one, which is never more than half full.
}

// It grows if it gets more names than expected.
pub fn NameSet.new(expected_count: Size = 0) -> NameSet {
  NameSet { slots: List.filled(2 << u64(expected_count).bit_width(), 0) }
}

pub fn NameSet.of(names: [Text]) -> NameSet {
  var set = NameSet(names.size)
  for name in names { _ = set.add(name) }
  set
}

pub inline fn NameSet.count(self) -> Size { @names.count() }

pub inline fn NameSet.get(self, at: Size) -> [u8] { @names.get(at) }

pub fn NameSet.find(self, name: [u8]) -> Size? { Size.of(Int(@slots[@slot_for(name)]) - 1) }

// Returns the name's number, which is a new one unless it was added before.
pub fn NameSet.add(edit self, name: [u8]) -> u32 {
  if 2 * @count() >= @slots.size { @grow() }
  slot = @slot_for(name)
  if @slots[slot] == 0 {
    @names.push(name)
    @slots[slot] = u32(@count())
  }

  @slots[slot] - 1
}

fn NameSet.grow(edit self) {
  @slots = List.filled(4 * @slots.size, 0)
  for at in 0..@count() { @slots[@slot_for(@get(at))] = u32(at + 1) }
}

// Returns the slot that has the name, or else the empty one where it belongs.
inline fn NameSet.slot_for(self, name: [u8]) -> Size {
  last = u64(@slots.size - 1)
  var slot = hash(name) & last
  while @slots[Int(slot)] != 0 and @get(@slots[Int(slot)] - 1) != name { slot = (slot + 1) & last }
  Size(slot)
}

inline fn hash(name: [u8]) -> u64 {
  if name.size < 8 { return mix(name.load_le64_padded()) }
  var state = u64(name.size)
  for at in 0..name.size - 8 by 8 { state = mix(state ^ name.load_le64(at)) }
  mix(state ^ name.load_le64(name.size - 8))
}

inline fn mix(bits: u64) -> u64 {
  odd: u64 = 0x9e37_79b9_7f4a_7c15
  (bits *% odd) ^ bits.mul_high(odd)
}

test "a name keeps the number that it first got" (names: List<Text>, absent: Text) {
  var set = NameSet(), seen = List<Text>()
  for name in names + names {
    seen.push_unique(name)
    expect seen[set.add(name)] == name
  }

  expect set.names.list() == seen
  for name in names + [absent] { expect set.find(name) == seen.find(name) }
}
