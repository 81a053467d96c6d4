// Many names in one piece of memory, and a table that finds them.

pub type Names { bytes: List<u8> = [], starts: List<Size> = [0] }

pub fn Names.new() -> Names { Names {} }

pub inline fn Names.count(self) -> Size { @starts.size - 1 }

pub inline fn Names.get(self, at: Size) -> [u8] { @bytes[@starts[at]..@starts[at + 1]] }

pub inline fn Names.push(edit self, name: [u8]) {
  @bytes.extend(name)
  @starts.push(@bytes.size)
}

fn Names.extend(edit self, more: Names) {
  for start in more.starts[1..] { @starts.push(@bytes.size + start) }
  @bytes.extend(more.bytes)
}

pub fn Names.list(self) -> List<Text> { List.filled_by(@count(), at => @get(at).utf8_lossy()) }

// Names that all differ, numbered in the order that they were added.
//
// `slots` is a hash table that's never more than half full. A slot's low bits hold a name's number.
// The rest are from its hash, so a name is seldom fetched only to be found different.
pub type NameSet { pub readonly names: Names = Names {}, slots: List<u32> }

// This isn't 0, since new memory that's read before it's written is mapped twice.
const vacant = u32.max_value()

// It grows if it gets more names than expected.
pub fn NameSet.new(expected_count: Size = 0) -> NameSet {
  NameSet { slots: List.filled(2 << u64(expected_count).bit_width(), vacant) }
}

pub fn NameSet.of(names: [Text]) -> NameSet {
  var set = NameSet(names.size)
  for name in names { _ = set.add(name) }
  set
}

pub inline fn NameSet.count(self) -> Size { @names.count() }

pub inline fn NameSet.get(self, at: Size) -> [u8] { @names.get(at) }

pub fn NameSet.find(self, name: [u8]) -> Size? {
  entry = @slots[@slot_for(name, hash(name))]
  if entry == vacant { none } else { entry & @low_bits() }
}

// Returns the name's number, which is a new one unless it was added before.
pub fn NameSet.add(edit self, name: [u8]) -> u32 {
  @make_room(1)
  code = hash(name)
  slot = @slot_for(name, code)
  if @slots[slot] == vacant {
    @slots[slot] = @entry(@count(), code)
    @names.push(name)
  }

  @slots[slot] & @low_bits()
}

// Adds them all, and returns whether each was new. If not, the set is of no further use.
pub fn NameSet.add_new(edit self, more: Names) -> Bool {
  @make_room(more.count())
  first = @count()
  @names.extend(more)
  @enter_from(first)
}

inline fn NameSet.make_room(edit self, more: Size) {
  if 2 * (@count() + more) <= @slots.size { return }
  @slots = NameSet(2 * (@count() + more)).slots
  _ = @enter_from(0)
}

// Puts the names from `first` in the table, and returns whether each was new.
fn NameSet.enter_from(edit self, first: Size) -> Bool {
  codes = List.filled_by(@count() - first, at => hash(@get(first + at)))
  for code in codes { @slots.prefetch(code & @low_bits()) }
  for at, code in codes {
    slot = @slot_for(@get(first + at), code)
    if @slots[slot] != vacant { return false }
    @slots[slot] = @entry(first + at, code)
  }

  true
}

inline fn NameSet.low_bits(self) -> u32 { u32(@slots.size - 1) }

inline fn NameSet.entry(self, number: Size, code: u32) -> u32 {
  (code & ~@low_bits()) | u32(number)
}

// Returns the slot that has the name, or else the vacant one where it belongs.
inline fn NameSet.slot_for(self, name: [u8], code: u32) -> Size {
  low_bits = @low_bits()
  var slot = code & low_bits
  while @slots[slot] != vacant {
    if (@slots[slot] ^ code) <= low_bits and @get(@slots[slot] & low_bits) == name { break }
    slot = (slot +% 1) & low_bits
  }

  slot
}

inline fn hash(name: [u8]) -> u32 {
  if name.size < 8 { return u32.wrap(mix(name.load_le64_padded())) }
  var state = u64(name.size)
  for at in 0..name.size - 8 by 8 { state = mix(state ^ name.load_le64(at)) }
  u32.wrap(mix(state ^ name.load_le64(name.size - 8)))
}

inline fn mix(bits: u64) -> u64 {
  odd: u64 = 0x9e37_79b9_7f4a_7c15
  (bits *% odd) ^ bits.mul_high(odd)
}

test "a name keeps the number that it first got" (names: List<Text>, absent: Text) {
  var set = NameSet(), seen = List<Text>()
  for name in names + names {
    seen.push_unique(name)
    expect seen[set.add(name)] == name
  }

  expect set.names.list() == seen
  for name in names + [absent] { expect set.find(name) == seen.find(name) }
}

test "many names are added at once only if all are new" (first: List<Text>, more: List<Text>) {
  var set = NameSet.of(first), names = Names()
  for name in more { names.push(name) }
  all = set.names.list() + more
  is_new = set.add_new(names)
  expect is_new == (Set.of(all).size == all.size)
  if is_new {
    for at, name in all { expect set.find(name) == at }
  }
}
