// Weighs the pairs that an offer separates, hundreds at a time.
//
// The weights are turned sideways, into a plane for each binary digit, so that weighing is a few
// counts of bits. Without weights, it's one.
import parallel
import ./bits { Plane, empty_plane, plane_bits, plane_words }
import ./cover { Cover }
import ./shares
import ./weights { Weights }

// The heaviest weight is under 2 to this power.
const max_digits = 20

// For each of the cover's planes of places, `digits` has its pairs' weights, from the lowest
// digit.
pub type Scales {
  pub readonly cover: Frozen<Cover>,
  pub readonly weights: Weights,
  digits: List<List<Plane>>,
}

pub fn Scales.new(cover: Frozen<Cover>, weights: Weights) -> Scales {
  digits = parallel.filled_by(cover.everything.size, at => digits_at(at, cover, weights))
  Scales { cover, weights, digits }
}

fn digits_at(at: Size, cover: Cover, weights: Weights) -> List<Plane> {
  var rows = [u64(0); plane_bits], heaviest: u64 = 0
  for k, word in cover.everything[at] {
    bits.each_bit(word, bit => {
      weight = u64(weights.of(cover.pair_at(plane_bits * at + 64 * k + bit)))
      rows[64 * k + bit] = weight
      heaviest = max(heaviest, weight)
    })
  }

  var planes = [empty_plane; 64]
  bits.to_planes(rows, 1, edit planes)
  copy planes[..heaviest.bit_width()]
}

// About how many vector steps it takes to weigh what one offer separates.
pub fn Scales.work_to_weigh(self) -> Int {
  work_to_separate = if @cover.has_table() { 4 } else { 24 }
  @digits.sum(digits => work_to_separate + digits.size)
}

pub fn Scales.weigh(self, pairs: [Plane]) -> Int {
  var total = 0
  for at, plane in pairs { total += weight_of(plane, @digits[at]) }
  total
}

pub fn Scales.weigh_separated(self, offer: Size, open: [Plane]) -> Int {
  shares.sum(open, (start, share) => @weigh_from(start, offer, share))
}

simd fn Scales.weigh_from(self, start: Size, offer: Size, open: [Plane]) -> Int {
  digits = @digits[start..start + open.size]
  var total = 0
  @cover.each_reached(offer, start, open.size, at => {
    if bits.is_clear(open[at]) { return }
    var separated = @cover.separated(offer, start + at)
    bits.keep_only(edit separated, open[at])
    if not bits.is_clear(separated) { total += weight_of(separated, digits[at]) }
  })

  total
}

inline fn weight_of(pairs: Plane, digits: [Plane]) -> Int {
  require digits.size <= max_digits

  var sums = [0; plane_words]
  for power, digit in digits {
    // This keeps tests for overflow out of the loop, so that it's vectorized.
    invariant every k in 0..plane_words { 0 <= sums[k] <= power * (64 << max_digits) }

    for k in 0..plane_words { sums[k] += (pairs[k] & digit[k]).count_ones() << power }
  }

  sums.sum()
}
