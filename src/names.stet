// Many names in one piece of memory, and a table that finds them.

// `items` is what the bytes stand for.
pub type Names {
  pub readonly items: ProofOnly<List<List<u8>>> = proof_only([]),
  bytes: List<u8> = [],
  starts: List<Size> = [0],
}
  claim @starts.size == @items.size + 1 and @starts[@items.size] == @bytes.size
  claim every at in 0..@items.size {
    @starts[at] <= @starts[at + 1] <= @bytes.size
      and @items[at] == @bytes[@starts[at]..@starts[at + 1]]
  }

pub fn Names.new() -> Names { Names {} }

pub inline fn Names.count(self) -> Size { @starts.size - 1 }

pub inline fn Names.get(self, at: Size) -> [u8] {
  claim at < @items.size and result == @items[at]

  @bytes[@starts[at]..@starts[at + 1]]
}

pub inline fn Names.push(edit self, name: [u8]) {
  claim @items == old @items + [name]

  @bytes.extend(name)
  @starts.push(@bytes.size)
  @items = proof_only(@items + [name])
}

pub fn Names.list(self) -> List<Text> { List.filled_by(@count(), at => @get(at).utf8_lossy()) }

// Names that all differ, numbered in the order that they were added.
//
// `slots` is a hash table that's never more than half full. A slot's low bits hold a name's number.
// The rest are from its hash, so a name is seldom fetched only to be found different.
pub type NameSet {
  pub readonly names: Names = Names {},
  slots: List<u32>,
  codes: ProofOnly<List<u32>> = proof_only([]),
}
  // No name has two numbers.
  claim every later in 0..@names.items.size {
    every earlier in 0..later { @names.items[earlier] != @names.items[later] }
  }

  // The table leads to each name from its hash.
  claim @codes.size == @names.items.size
  claim every number in 0..@codes.size { @codes[number] == hash(@names.items[number]) }
  claim every number in 0..@codes.size { is_filed(@slots, @codes[number], number) }

// This isn't 0, since new memory that's read before it's written is mapped twice.
const vacant = u32.max_value()

// It grows if it gets more names than expected.
pub fn NameSet.new(expected_count: Size = 0) -> NameSet {
  NameSet { slots: vacant_slots(expected_count) }
}

fn vacant_slots(name_count: Size) -> List<u32> {
  List.filled(2 << u64(name_count).bit_width(), vacant)
}

pub fn NameSet.of(names: [Text]) -> NameSet {
  // Unless one was repeated, each name's number is its position.
  claim if result.count() == names.size {
    every at, name in names { result.names.items[at] == name.bytes }
  }

  var set = NameSet(names.size)
  for next, name in names {
    invariant set.names.items.size <= next
    invariant if set.names.items.size == next {
      every at in 0..next { set.names.items[at] == names[at].bytes }
    }

    _ = set.add(name)
  }

  set
}

pub inline fn NameSet.count(self) -> Size { @names.count() }

pub inline fn NameSet.get(self, at: Size) -> [u8] { @names.get(at) }

pub fn NameSet.find(self, name: [u8]) -> Size? {
  claim if result is some(number) {
    number < @names.items.size and @names.items[number] == name
  } else {
    every other in @names.items { other != name }
  }

  entry = @slots[slot_for(@slots, @names, name, hash(name))]
  if entry == vacant { none } else { entry & low_bits(@slots) }
}

// Returns the name's number, which is a new one unless it was added before.
pub fn NameSet.add(edit self, name: [u8]) -> u32 {
  claim result < @names.items.size and @names.items[result] == name
  claim @names.items == old @names.items or @names.items == old @names.items + [name]

  @make_room(1)
  @enter(name, hash(name))
}

// Adds them in turn, and returns whether each was new. It stops at one that isn't.
pub fn NameSet.add_new(edit self, more: Names) -> Bool {
  claim if result { @names.items == old @names.items + more.items }

  @make_room(more.count())
  first = @count()
  codes = List.filled_by(more.count(), at => hash(more.get(at)))
  for code in codes { @slots.prefetch(code & low_bits(@slots)) }
  for at, code in codes {
    invariant @names.items == old @names.items + more.items[..at]

    _ = @enter(more.get(at), code)
    if @count() == first + at { return false }
  }

  true
}

// The table must have room for another name.
inline fn NameSet.enter(edit self, name: [u8], code: u32) -> u32 {
  proved require code == hash(name)
  claim result < @names.items.size and @names.items[result] == name
  claim @names.items == old @names.items or @names.items == old @names.items + [name]

  slot = slot_for(@slots, @names, name, code)
  if @slots[slot] != vacant { return @slots[slot] & low_bits(@slots) }

  number = u32(@count())
  file(edit @slots, slot, code, number)
  @names.push(name)
  @codes = proof_only(@codes + [code])
  number
}

inline fn NameSet.make_room(edit self, more: Size) {
  if 2 * (@count() + more) > @slots.size { @grow(2 * (@count() + more)) }
}

fn NameSet.grow(edit self, name_count: Size) {
  var slots = vacant_slots(name_count)
  for number in 0..@count() {
    code = hash(@get(number))
    file(edit slots, slot_for(slots, @names, @get(number), code), code, u32(number))
  }

  @slots = slots
}

inline fn low_bits(slots: [u32]) -> u32 { u32(slots.size - 1) }

// Whether a search from one slot gets to the other, going round the end if it must, before it meets
// a vacant one.
spec fn leads_to(slots: [u32], from: Int, to: Int) -> Bool {
  every slot in 0..slots.size {
    if from <= slot < to or (to < from and (slot >= from or slot < to)) { slots[slot] != vacant }
  }
}

spec fn is_entry(entry: u32, mask: u32, code: u32, number: Int) -> Bool {
  entry != vacant and (entry ^ code) <= mask and entry & mask == number
}

spec fn is_found_from(slots: [u32], from: Int, mask: u32, code: u32, number: Int) -> Bool {
  any slot in 0..slots.size {
    is_entry(slots[slot], mask, code, number) and leads_to(slots, from, slot)
  }
}

spec fn is_filed(slots: [u32], code: u32, number: Int) -> Bool {
  opaque
  if not (0 < slots.size <= 1 << 32) { return false }
  mask = u32(slots.size - 1)
  is_found_from(slots, code & mask, mask, code, number)
}

inline fn file(edit slots: [u32], slot: Size, code: u32, number: u32) {
  require 0 < slots.size <= 1 << 32, slot < slots.size, slots[slot] == vacant
  proved require leads_to(slots, code & low_bits(slots), slot)
  claim is_filed(slots, code, number)
  claim every other_code: u32 {
    every other: Int {
      if is_filed(old slots, other_code, other) { is_filed(slots, other_code, other) }
    }
  }

  mask = low_bits(slots)
  slots[slot] = entry_for(number, code, mask)
}

inline fn entry_for(number: u32, code: u32, mask: u32) -> u32 {
  require number < mask, mask & (mask +% 1) == 0
  claim is_entry(result, mask, code, number) by bits

  (code & ~mask) | number
}

// Returns the slot that has the name, or else the vacant one where it belongs.
inline fn slot_for(slots: [u32], names: Names, name: [u8], code: u32) -> Size {
  require 0 < slots.size <= 1 << 32
  claim result < slots.size and leads_to(slots, code & low_bits(slots), result)
  claim if slots[result] == vacant {
    every number in 0..names.items.size {
      names.items[number] != name or not is_filed(slots, code, number)
    }
  } else {
    slots[result] & low_bits(slots) < names.items.size
      and names.items[slots[result] & low_bits(slots)] == name
  }

  mask = low_bits(slots)
  var slot = code & mask
  while slots[slot] != vacant {
    invariant every number in 0..names.items.size {
      if names.items[number] == name and is_filed(slots, code, number) {
        is_found_from(slots, slot, mask, code, number)
      }
    }

    if (slots[slot] ^ code) <= mask and names.get(slots[slot] & mask) == name { break }
    slot = if slot == mask { 0 } else { slot + 1 }
  }

  slot
}

inline fn hash(name: [u8]) -> u32 {
  if name.size < 8 { return u32.wrap(mix(name.load_le64_padded())) }
  var state = u64(name.size)
  for at in 0..name.size - 8 by 8 { state = mix(state ^ name.load_le64(at)) }
  u32.wrap(mix(state ^ name.load_le64(name.size - 8)))
}

inline fn mix(bits: u64) -> u64 {
  odd: u64 = 0x9e37_79b9_7f4a_7c15
  (bits *% odd) ^ bits.mul_high(odd)
}

test "a name keeps the number that it first got" (names: List<Text>, absent: Text) {
  var set = NameSet(), seen = List<Text>()
  for name in names + names {
    seen.push_unique(name)
    expect seen[set.add(name)] == name
  }

  expect set.names.list() == seen
  for name in names + [absent] { expect set.find(name) == seen.find(name) }
}

test "many names are added at once only if all are new" (first: List<Text>, more: List<Text>) {
  var set = NameSet.of(first), names = Names()
  for name in more { names.push(name) }
  all = set.names.list() + more
  is_new = set.add_new(names)
  expect is_new == (Set.of(all).size == all.size)
  if is_new {
    for at, name in all { expect set.find(name) == at }
  }
}
