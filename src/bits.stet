// Bits in vectors of 512, and tables of bits that can be turned sideways.
import masks

pub const plane_words = 8
pub const plane_bits = 64 * plane_words

// One bit for each of 512 things. It fills one or two vector registers.
pub type Plane = [u64; plane_words]

pub const empty_plane: Plane = [0; plane_words]

// Whether a row of words has this bit. It has none past its ends.
pub spec fn is_set(words: [u64], at: Int) -> Bool {
  0 <= at < 64 * words.size and has_bit(words[at / 64], at % 64)
}

// One of the rows of `width` words, or nothing if there's no such row.
pub spec fn row_at(words: [u64], at: Int, width: Int) -> [u64] {
  opaque
  start = at * width
  if 0 <= start <= start + width <= words.size { words[start..start + width] } else { [] }
}

// Adding a row leaves the others as they were.
pub proof fn row_is_added(words: [u64], row: [u64], row_count: Int) {
  require row_count >= 0, words.size == row_count * row.size
  claim row_at(words + row, row_count, row.size) == row
  claim every at in 0..row_count {
    row_at(words + row, at, row.size) == row_at(words, at, row.size)
  }
}

// Returns a word whose first `count` bits are set. It may have none, or all.
pub inline fn first_bits(count: Int) -> u64 {
  claim every bit in 0..64 { has_bit(result, bit) == (bit < count) }

  if count <= 0 { 0 } else if count >= 64 { ~u64(0) } else { (u64(1) << count) - 1 }
}

pub inline fn first_bits_of_plane(count: Int) -> Plane {
  claim every at in 0..plane_bits { is_set(result, at) == (at < count) }

  var plane = empty_plane
  for k in 0..plane_words { plane[k] = first_bits(count - 64 * k) }
  plane
}

pub inline fn get_bit(words: [u64], at: Size) -> Bool {
  claim result == is_set(words, at)

  (words[at / 64] >> (at % 64)) & 1 == 1
}

pub inline fn set_bit(edit words: [u64], at: Size) {
  claim every other in 0..64 * words.size {
    is_set(words, other) == (other == at or is_set(old words, other))
  }

  words[at / 64] |= u64(1) << (at % 64)
}

// This has no branch.
pub inline fn set_bit_when(is_wanted: Bool, edit words: [u64], at: Size) {
  claim at < 64 * words.size
  claim every other in 0..64 * words.size {
    is_set(words, other) == ((is_wanted and other == at) or is_set(old words, other))
  }

  words[at / 64] = with_bit_if(words[at / 64], at % 64, is_wanted)
}

pub inline fn clear_bit(edit words: [u64], at: Size) { words[at / 64] &= ~(u64(1) << (at % 64)) }

pub inline fn remove_all(edit plane: Plane, removed: Plane) {
  claim every at in 0..plane_bits {
    is_set(plane, at) == (is_set(old plane, at) and not is_set(removed, at))
  }

  for k in 0..plane_words { plane[k] &= ~removed[k] }
}

pub inline fn keep_only(edit plane: Plane, kept: Plane) {
  claim every at in 0..plane_bits {
    is_set(plane, at) == (is_set(old plane, at) and is_set(kept, at))
  }

  for k in 0..plane_words { plane[k] &= kept[k] }
}

// Visits the positions of the word's set bits, from the lowest.
pub inline fn each_bit<E>(word: u64, visit: fn(masks.Lane64) fails E) {
  var rest = word
  while rest != 0 { visit(take_first_bit(edit rest)) }
}

// Clears the word's lowest set bit, and returns its position. A loop that has an invariant uses
// this in place of `each_bit`, so that it can name the bits that are left.
pub inline fn take_first_bit(edit word: u64) -> masks.Lane64 {
  require word != 0
  claim has_bit(old word, result)
  claim every bit in 0..result { not has_bit(old word, bit) }
  claim every bit in 0..64 {
    has_bit(word, bit) == (has_bit(old word, bit) and bit != result)
  }

  first = masks.first_set_bit(word)
  word = masks.clear_first_set_bit(word)
  first
}

// Returns which of the 64 words from `start` have any bits, without a branch for each.
pub inline fn used_words(words: [u64], start: Size) -> u64 {
  claim every at in 0..64 {
    has_bit(result, at) == (start + at < words.size and words[start + at] != 0)
  }

  var used: u64 = 0
  for at, word in words[start..].first_items(64) { used = with_bit_if(used, at, word != 0) }

  used
}

pub inline fn with_bit_if(word: u64, at: masks.Lane64, is_wanted: Bool) -> u64 {
  claim every bit in 0..64 {
    has_bit(result, bit) == (has_bit(word, bit) or (is_wanted and bit == at))
  }

  word | (u64(is_wanted) << at)
}

// Returns the bits of eight bytes, from the first.
pub inline fn word_of(bytes: [u8]) -> u64 {
  require bytes.size == 8
  claim every bit in 0..64 { has_bit(result, bit) == has_bit(bytes[bit / 8], bit % 8) }

  bytes.load_le64(0)
}

pub inline fn is_clear(plane: Plane) -> Bool {
  claim if result {
    every at in 0..plane_bits { not is_set(plane, at) }
  }

  var bits: u64 = 0
  for k in 0..plane_words { bits |= plane[k] }
  bits == 0
}

pub inline fn count_in(plane: Plane) -> Int {
  var count = 0
  for k in 0..plane_words { count += plane[k].count_ones() }
  count
}

// Turns up to 512 rows of `width` words into a plane for each column. Bit r of plane c is bit c of
// row r, and the bits for rows that aren't there are clear.
pub simd fn to_planes(rows: [u64], width: Size, edit planes: [Plane]) {
  require width > 0, rows.size <= plane_bits * width, planes.size == 64 * width
  claim every column in 0..planes.size {
    every row in 0..rows.size / width {
      is_set(planes[column], row) == is_set(row_at(rows, row, width), column)
    }
  }

  row_count = rows.size / width
  if row_count < plane_bits { planes.fill(empty_plane) }
  for word in 0..width {
    turn_word(rows, row_count, width, word, edit planes.chunk(word, 64))
  }
}

// Does that for the 64 columns in one word of the rows.
inline fn turn_word(rows: [u64], row_count: Size, width: Size, word: Size, edit square: [Plane]) {
  require square.size == 64, row_count <= plane_bits
  proved require word < width, row_count * width <= rows.size
  claim every bit in 0..64 {
    every row in 0..row_count {
      is_set(square[bit], row) == is_set(row_at(rows, row, width), 64 * word + bit)
    }
  }

  for row in 0..row_count {
    invariant every done in 0..row {
      row_at(rows, done, width).size == width
        and square[done % 64][done / 64] == row_at(rows, done, width)[word]
    }

    square[row % 64][row / 64] = rows[row * width + word]
  }

  transpose(edit square)
}

// Undoes `to_planes`. The bits for columns that aren't there are clear.
pub simd fn to_rows(planes: [Plane], width: Size, edit rows: [u64]) {
  require width > 0, rows.size <= plane_bits * width, planes.size <= 64 * width

  var square = [empty_plane; 64]
  for word in 0..width {
    for column in 0..64 {
      square[column] = if 64 * word + column < planes.size {
        planes[64 * word + column]
      } else {
        empty_plane
      }
    }

    transpose(edit square)
    for row in 0..rows.size / width { rows[row * width + word] = square[row % 64][row / 64] }
  }
}

// Each lane of the 64 planes holds a square of 64 by 64 bits. This flips all eight squares about
// their diagonals, by swapping ever smaller corners.
inline fn transpose(edit square: [Plane]) {
  require square.size == 64
  claim every k in 0..plane_words {
    every row in 0..64 {
      every bit in 0..64 {
        has_bit(square[row][k], bit) == has_bit((old square)[bit][k], row)
      }
    }
  }

  // First whole bytes move to their places, and then the bits within them.
  spec before = square
  for start in 0..8 {
    invariant every k in 0..plane_words {
      every row in 0..64 {
        every bit in 0..64 {
          has_bit(square[row][k], bit)
            == if row % 8 < start {
              has_bit(before[bit / 8 * 8 + row % 8][k], row / 8 * 8 + bit % 8)
            } else {
              has_bit(before[row][k], bit)
            }
        }
      }
    }

    flip_bytes(edit square, start)
  }

  spec halfway = square
  for eighth in 0..8 {
    invariant every k in 0..plane_words {
      every row in 0..64 {
        every bit in 0..64 {
          has_bit(square[row][k], bit)
            == if row / 8 < eighth {
              has_bit(halfway[row / 8 * 8 + bit % 8][k], bit / 8 * 8 + row % 8)
            } else {
              has_bit(halfway[row][k], bit)
            }
        }
      }
    }

    flip_bits(edit square, eighth)
  }
}

// Takes every eighth plane from `start`, and flips the square of 8 by 8 bytes in each lane.
inline fn flip_bytes(edit square: [Plane], start: Size) {
  require square.size == 64, start < 8
  claim every k in 0..plane_words {
    every row in 0..64 {
      every bit in 0..64 {
        has_bit(square[row][k], bit)
          == if row % 8 == start {
            has_bit((old square)[bit / 8 * 8 + start][k], row / 8 * 8 + bit % 8)
          } else {
            has_bit((old square)[row][k], bit)
          }
      }
    }
  }

  var rows = [empty_plane; 8]
  for i in 0..8 { rows[i] = square[8 * i + start] }

  swap_corners(edit rows, 8)
  for i in 0..8 {
    invariant every row in 0..64 {
      square[row]
        == if row % 8 == start and row / 8 < i { rows[row / 8] } else { (old square)[row] }
    }

    square[8 * i + start] = rows[i]
  }
}

// Takes eight planes in a row, and flips each of their squares of 8 by 8 bits.
inline fn flip_bits(edit square: [Plane], eighth: Size) {
  require square.size == 64, eighth < 8
  claim every k in 0..plane_words {
    every row in 0..64 {
      every bit in 0..64 {
        has_bit(square[row][k], bit)
          == if row / 8 == eighth {
            has_bit((old square)[8 * eighth + bit % 8][k], bit / 8 * 8 + row % 8)
          } else {
            has_bit((old square)[row][k], bit)
          }
      }
    }
  }

  var rows = [empty_plane; 8]
  for i in 0..8 { rows[i] = square[8 * eighth + i] }

  swap_corners(edit rows, 1)
  for i in 0..8 { square[8 * eighth + i] = rows[i] }
}

// Does three rounds of swaps on eight planes, while they're in registers. That flips squares of
// 8 by 8 cells, where a cell is a byte or a bit.
inline fn swap_corners(edit rows: [Plane; 8], cell: Size) {
  require cell == 1 or cell == 8
  claim every k in 0..plane_words {
    every i in 0..8 {
      every bit in 0..64 {
        has_bit(rows[i][k], bit)
          == if cell == 8 {
            has_bit((old rows)[bit / 8][k], 8 * i + bit % 8)
          } else {
            has_bit((old rows)[bit % 8][k], bit / 8 * 8 + i)
          }
      }
    }
  }

  for k in 0..plane_words {
    invariant every lane in k..plane_words {
      every i in 0..8 { rows[i][lane] == (old rows)[i][lane] }
    }

    invariant every lane in 0..k {
      every i in 0..8 {
        every bit in 0..64 {
          has_bit(rows[i][lane], bit)
            == if cell == 8 {
              has_bit((old rows)[bit / 8][lane], 8 * i + bit % 8)
            } else {
              has_bit((old rows)[bit % 8][lane], bit / 8 * 8 + i)
            }
        }
      }
    }

    var words = [u64(0); 8]
    for i in 0..8 { words[i] = rows[i][k] }

    flipped = if cell == 8 { with_bytes_flipped(words) } else { with_bits_flipped(words) }
    for i in 0..8 { rows[i][k] = flipped[i] }
  }
}

inline fn with_bytes_flipped(words: [u64; 8]) -> [u64; 8] {
  claim every i in 0..8 {
    every bit in 0..64 {
      has_bit(result[i], bit) == has_bit(words[bit / 8], 8 * i + bit % 8)
    }
  } by bits

  after_swaps(words, 8, [0xffff_ffff, 0xffff_0000_ffff, 0x00ff_00ff_00ff_00ff])
}

inline fn with_bits_flipped(words: [u64; 8]) -> [u64; 8] {
  claim every i in 0..8 {
    every bit in 0..64 {
      has_bit(result[i], bit) == has_bit(words[bit % 8], bit / 8 * 8 + i)
    }
  } by bits

  after_swaps(words, 1, [0x0f0f_0f0f_0f0f_0f0f, 0x3333_3333_3333_3333, 0x5555_5555_5555_5555])
}

inline fn after_swaps(words: [u64; 8], cell: Size, low_halves: [u64; 3]) -> [u64; 8] {
  require cell <= 8

  (a0, a4) = swapped(words[0], words[4], 4 * cell, low_halves[0])
  (a1, a5) = swapped(words[1], words[5], 4 * cell, low_halves[0])
  (a2, a6) = swapped(words[2], words[6], 4 * cell, low_halves[0])
  (a3, a7) = swapped(words[3], words[7], 4 * cell, low_halves[0])
  (b0, b2) = swapped(a0, a2, 2 * cell, low_halves[1])
  (b1, b3) = swapped(a1, a3, 2 * cell, low_halves[1])
  (b4, b6) = swapped(a4, a6, 2 * cell, low_halves[1])
  (b5, b7) = swapped(a5, a7, 2 * cell, low_halves[1])
  (c0, c1) = swapped(b0, b1, cell, low_halves[2])
  (c2, c3) = swapped(b2, b3, cell, low_halves[2])
  (c4, c5) = swapped(b4, b5, cell, low_halves[2])
  (c6, c7) = swapped(b6, b7, cell, low_halves[2])
  [c0, c1, c2, c3, c4, c5, c6, c7]
}

inline fn swapped(upper: u64, lower: u64, shift: Size, low_half: u64) -> (u64, u64) {
  require shift <= 32

  difference = ((upper >> shift) ^ lower) & low_half
  (upper ^ (difference <<% shift), lower ^ difference)
}

pub simd fn count_all(planes: [Plane]) -> Int { planes.sum(plane => count_in(plane)) }

// For each word, returns the position of the set bit that has `ranks[k]` set bits below it.
pub inline fn nth_set_bits(words: Plane, ranks: Plane) -> Plane {
  var found = empty_plane
  for round in 0..6 {
    for k in 0..plane_words {
      further = found[k] | (32 >> round)
      below = words[k] & ~(~u64(0) <<% Int(further & 63))
      found[k] = if u64(below.count_ones()) <= ranks[k] { further } else { found[k] }
    }
  }

  found
}
