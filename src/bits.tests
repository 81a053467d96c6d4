import random

test "a plane holds one column of the rows" {
  (row_count, width) = each((0, 1), (1, 1), (65, 2), (512, 1))
  var rng = random.new(3)
  rows = List.filled_by(row_count * width, _ => u64(rng.below(1 << 62)) *% 0x9e37_79b9_7f4a_7c15)
  var planes = List.filled(64 * width, first_bits_of_plane(plane_bits))
  to_planes(rows, width, edit planes)
  for column, plane in planes {
    for row in 0..plane_bits {
      expect get_bit(plane, row) == (row < row_count and get_bit(rows.chunk(row, width), column))
    }
  }

  var restored = List.filled(rows.size, u64(1))
  to_rows(planes, width, edit restored)
  expect restored == rows
}

test "the nth set bit has n set bits below it" (word: u64) {
  var rank = 0
  each_bit(word, bit => {
    expect nth_set_bits([word; plane_words], [u64(rank); plane_words]) == [u64(bit); plane_words]
    rank += 1
  })

  expect rank == word.count_ones()
}

expect first_bits_of_plane(66) == [~u64(0), 3, 0, 0, 0, 0, 0, 0]
