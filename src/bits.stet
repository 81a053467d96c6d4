// Bits in vectors of 512, and tables of bits that can be turned sideways.
import masks

pub const plane_words = 8
pub const plane_bits = 64 * plane_words

// One bit for each of 512 things. It fills one or two vector registers.
pub type Plane = [u64; plane_words]

pub const empty_plane: Plane = [0; plane_words]

// Returns a word whose first `count` bits are set. It may have none, or all.
pub inline fn first_bits(count: Int) -> u64 {
  if count <= 0 { 0 } else if count >= 64 { ~u64(0) } else { (u64(1) << count) - 1 }
}

pub inline fn first_bits_of_plane(count: Int) -> Plane {
  var plane = empty_plane
  for k in 0..plane_words { plane[k] = first_bits(count - 64 * k) }
  plane
}

pub inline fn has_bit(words: [u64], at: Size) -> Bool { (words[at / 64] >> (at % 64)) & 1 == 1 }

pub inline fn set_bit(edit words: [u64], at: Size) { words[at / 64] |= u64(1) << (at % 64) }

pub inline fn clear_bit(edit words: [u64], at: Size) { words[at / 64] &= ~(u64(1) << (at % 64)) }

// Visits the positions of the word's set bits, from the lowest.
pub inline fn each_bit<E>(word: u64, visit: fn(masks.Lane64) fails E) {
  var rest = word
  while rest != 0 {
    visit(masks.first_set_bit(rest))
    rest = masks.clear_first_set_bit(rest)
  }
}

// Does that for many words, without a branch for each that's empty.
pub inline fn each_bit_of_sparse(words: [u64], visit: fn(Size)) {
  for start in 0..words.size by 64 {
    var used: u64 = 0
    for at, word in words[start..].first_items(64) { used |= u64(word != 0) << at }
    each_bit(used, at => each_bit(words[start + at], bit => visit(64 * (start + at) + bit)))
  }
}

pub inline fn is_clear(plane: Plane) -> Bool {
  var bits: u64 = 0
  for k in 0..plane_words { bits |= plane[k] }
  bits == 0
}

pub inline fn count_in(plane: Plane) -> Int {
  var count = 0
  for k in 0..plane_words { count += plane[k].count_ones() }
  count
}

// Turns up to 512 rows of `width` words into a plane for each column. Bit r of plane c is bit c of
// row r, and the bits for rows that aren't there are clear.
pub simd fn to_planes(rows: [u64], width: Size, edit planes: [Plane]) {
  require width > 0, rows.size <= plane_bits * width, planes.size == 64 * width

  row_count = rows.size / width
  if row_count < plane_bits { planes.fill(empty_plane) }
  for word in 0..width {
    edit square = planes.chunk(word, 64)
    for row in 0..row_count { square[row % 64][row / 64] = rows[row * width + word] }
    transpose(edit square)
  }
}

// Undoes `to_planes`. The bits for columns that aren't there are clear.
pub simd fn to_rows(planes: [Plane], width: Size, edit rows: [u64]) {
  require width > 0, rows.size <= plane_bits * width, planes.size <= 64 * width

  var square = [empty_plane; 64]
  for word in 0..width {
    for column in 0..64 {
      square[column] = if 64 * word + column < planes.size {
        planes[64 * word + column]
      } else {
        empty_plane
      }
    }

    transpose(edit square)
    for row in 0..rows.size / width { rows[row * width + word] = square[row % 64][row / 64] }
  }
}

// Each lane of the 64 planes holds a square of 64 by 64 bits. This flips all eight squares about
// their diagonals, by swapping ever smaller corners.
inline fn transpose(edit square: [Plane]) {
  require square.size == 64

  for start in 0..8 {
    swap_corners(edit square, start, 8, [0xffff_ffff, 0xffff_0000_ffff, 0x00ff_00ff_00ff_00ff])
  }

  for start in 0..8 {
    swap_corners(edit square, 8 * start, 1, [
      0x0f0f_0f0f_0f0f_0f0f, 0x3333_3333_3333_3333, 0x5555_5555_5555_5555,
    ])
  }
}

// Does three rounds of swaps on eight planes that are `stride` apart, while they're in registers.
inline fn swap_corners(edit square: [Plane], start: Size, stride: Size, low_halves: [u64; 3]) {
  require 1 <= stride <= 8, start + 7 * stride < square.size

  var rows = [empty_plane; 8]
  for i in 0..8 { rows[i] = square[start + i * stride] }
  for i in 0..4 { swap_bits(edit rows, i, i + 4, 4 * stride, low_halves[0]) }
  for i in 0..4 {
    swap_bits(edit rows, i + (i & 2), i + (i & 2) + 2, 2 * stride, low_halves[1])
  }

  for i in 0..4 {
    swap_bits(edit rows, 2 * i, 2 * i + 1, stride, low_halves[2])
  }

  for i in 0..8 { square[start + i * stride] = rows[i] }
}

inline fn swap_bits(edit rows: [Plane; 8], upper: Size, lower: Size, shift: Size, low_half: u64) {
  require upper < 8, lower < 8, shift <= 32

  for k in 0..plane_words {
    difference = ((rows[upper][k] >> shift) ^ rows[lower][k]) & low_half
    rows[lower][k] ^= difference
    rows[upper][k] ^= difference <<% shift
  }
}

pub simd fn count_all(planes: [Plane]) -> Int { planes.sum(plane => count_in(plane)) }

pub fn without(planes: [Plane], removed: [Plane]) -> List<Plane> {
  require planes.size == removed.size

  var rest = copy planes
  for at, plane in removed {
    for k in 0..plane_words { rest[at][k] &= ~plane[k] }
  }

  rest
}

// For each word, returns the position of the set bit that has `ranks[k]` set bits below it.
pub inline fn nth_set_bits(words: Plane, ranks: Plane) -> Plane {
  var found = empty_plane
  for round in 0..6 {
    for k in 0..plane_words {
      further = found[k] | (32 >> round)
      below = words[k] & ~(~u64(0) <<% Int(further & 63))
      found[k] = if u64(below.count_ones()) <= ranks[k] { further } else { found[k] }
    }
  }

  found
}
