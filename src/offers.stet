// The extra monitors that could be bought, and the pairs that each would separate.
import ./bits { empty_plane, plane_bits }
import ./faults { Response }
import ./pairs { Group }
import ./signatures

// In any one unit, such as dollars or grams.
pub type Price = Decimal(2)

// There's a response for each fault, in the spacecraft's order.
pub data Offer { name: Text, price: Price, responses: List<Response> } where price.units >= 0

// The offers, packed. For each fault in turn, `responses` has a row of bits for the offers that it
// trips, and then a row for those that it leaves quiet.
pub data PricedList { names: List<Text>, prices: List<Price>, responses: List<u64> }

pub fn PricedList.of(offered: [Offer], fault_count: Size) -> PricedList {
  var responses = List<u64>()
  for fault in 0..fault_count {
    (trips, quiet) = signatures.rows_of(offered.map(offer => offer.responses[fault]))
    responses.extend(trips)
    responses.extend(quiet)
  }

  PricedList {
    names: offered.map(offer => offer.name),
    prices: offered.map(offer => offer.price),
    responses,
  }
}

// Returns how many words a row has.
pub inline fn PricedList.width(self) -> Size { signatures.row_width(@names.size) }

// Fills `need` with the bits of the offers that tell two faults apart.
pub inline fn PricedList.find_need(self, first: Size, second: Size, edit need: [u64]) {
  width = need.size
  (a, b) = (@responses.chunk(first, 2 * width), @responses.chunk(second, 2 * width))
  for k in 0..width { need[k] = (a[k] & b[width + k]) | (a[width + k] & b[k]) }
}

// Returns one word of those bits.
pub inline fn PricedList.separating(self, first: Size, second: Size, word: Size) -> u64 {
  width = @width()
  (a, b) = (2 * width * first + word, 2 * width * second + word)
  (@responses[a] & @responses[b + width]) | (@responses[a + width] & @responses[b])
}

// An offer with a bit for each fault, so that it can test a group of 64 pairs at once.
pub type Separator { trips: List<u64> = [], quiet: List<u64> = [] }

pub fn PricedList.separators(self) -> List<Separator> {
  var separators = List.filled(@names.size, Separator {})
  var planes = List.filled(128 * @width(), empty_plane)
  for rows in @responses.chunks(plane_bits * 2 * @width()) {
    bits.to_planes(rows, 2 * @width(), edit planes)
    for at in 0..separators.size {
      separators[at].trips.extend(planes[at])
      separators[at].quiet.extend(planes[64 * @width() + at])
    }
  }

  separators
}

// Returns the bits of the group's pairs that this monitor tells apart.
pub inline fn Separator.separated(self, group: Group) -> u64 {
  first_bit = u64(1) << (group.first % 64)
  if @trips[group.first / 64] & first_bit != 0 { return group.seconds & @quiet[group.word] }
  if @quiet[group.first / 64] & first_bit != 0 { return group.seconds & @trips[group.word] }
  0
}
