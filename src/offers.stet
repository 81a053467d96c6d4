// The extra monitors that could be bought, and the pairs that each would separate.
import parallel
import ./bits { empty_plane, is_set, plane_bits }
import ./faults { Pair, Response, is_quiet_at, trips_at }
import ./pairs { Group }
import ./signatures
import ./weights { Weights }

// The weights of this many groups' pairs fit in 32 bits, so their sums need no test for overflow.
const groups_per_batch = 64

// In any one unit, such as dollars or grams.
pub type Price = Decimal(2)

// There's a response for each fault, in the spacecraft's order.
pub data Offer { name: Text, price: Price, responses: List<Response> } where price.units >= 0

// The offers, packed. For each fault in turn, `responses` has a row of bits for the offers that it
// trips, and then a row for those that it leaves quiet.
pub data PricedList { names: List<Text>, prices: List<Price>, responses: List<u64> }
  where prices.size == names.size

pub fn PricedList.of(offered: [Offer], fault_count: Size) -> PricedList {
  // Packing changes no offer's name or price.
  claim result.names.size == offered.size
  claim every at, offer in offered {
    result.names[at] == offer.name and result.prices[at] == offer.price
  }

  // The packed offers separate just the faults that their responses do.
  claim every offer in 0..offered.size {
    every first in 0..min(fault_count, offered[offer].responses.size) {
      every second in 0..min(fault_count, offered[offer].responses.size) {
        result.separates(offer, first, second)
          == offered[offer].responses[first].opposes(offered[offer].responses[second])
      }
    }
  }

  var responses = List<u64>()
  spec width = signatures.row_width(offered.size)
  for next in 0..fault_count {
    invariant responses.size == 2 * width * next
    invariant every fault in 0..next { has_rows(responses, 2 * width * fault, offered, fault) }

    add_rows(edit responses, offered, next)
  }

  PricedList {
    names: offered.map(offer => offer.name),
    prices: offered.map(offer => offer.price),
    responses,
  }
}

// The fault's two rows begin at the word `start`.
spec fn has_rows(responses: [u64], start: Int, offered: [Offer], fault: Int) -> Bool {
  opaque
  width = offered.size / 64 + 1
  0 <= start and start + 2 * width <= responses.size and every at, offer in offered {
    has_bit(responses[start + at / 64], at % 64) == trips_at(offer.responses, fault)
      and has_bit(responses[start + width + at / 64], at % 64)
        == is_quiet_at(offer.responses, fault)
  }
}

fn add_rows(edit responses: List<u64>, offered: [Offer], added: Size) {
  claim responses.size == old responses.size + 2 * signatures.row_width(offered.size)
  claim has_rows(responses, old responses.size, offered, added)
  claim every start: Int {
    every fault: Int {
      if has_rows(old responses, start, offered, fault) {
        has_rows(responses, start, offered, fault)
      }
    }
  }

  (trips, quiet) = signatures.rows_of(offered.map(offer => offer.responses[added]))
  responses.extend(trips)
  responses.extend(quiet)
}

// Returns how many words a row has.
pub inline fn PricedList.width(self) -> Size { signatures.row_width(@names.size) }

pub fn PricedList.fault_count(self) -> Size { @responses.size / (2 * @width()) }

// Returns a list of just these offers, with the responses to just these faults.
pub fn PricedList.only(self, offered: [Size], kept: [Size]) -> PricedList {
  width = signatures.row_width(offered.size)
  var responses = List.filled(2 * width * kept.size, u64(0))
  for row in 0..2 * kept.size {
    old_row = @responses.chunk(2 * kept[row / 2] + row % 2, @width())
    for at, offer in offered {
      bits.set_bit_when(bits.get_bit(old_row, offer), edit responses.chunk(row, width), at)
    }
  }

  PricedList {
    names: offered.map(offer => @names[offer]),
    prices: offered.map(offer => @prices[offer]),
    responses,
  }
}

// Whether the row that starts at this word of `responses` has the offer's bit.
pub spec fn PricedList.has(self, start: Int, offer: Int) -> Bool {
  at = start + offer / 64
  0 <= offer < @names.size and 0 <= at < @responses.size and has_bit(@responses[at], offer % 64)
}

// The offer definitely trips for one of the faults, and definitely stays quiet for the other.
pub spec fn PricedList.separates(self, offer: Int, first: Int, second: Int) -> Bool {
  opaque

  claim if result { 0 <= offer < @names.size }

  (a, b) = (2 * @width() * first, 2 * @width() * second)
  (@has(a, offer) and @has(b + @width(), offer)) or (@has(a + @width(), offer) and @has(b, offer))
}

// Returns a row with the bits of these offers.
pub fn PricedList.row_for(self, chosen: [Size]) -> List<u64> {
  claim every offer in 0..@names.size { is_set(result, offer) == chosen.has(offer) }

  var row = List.filled(@width(), u64(0))
  for next in chosen { bits.set_bit(edit row, next) }

  row
}

// Returns the offers that cost no more than `money`, or all of them if there's no limit.
pub fn PricedList.offers_within(self, money: Price?) -> List<Size> {
  claim every offer in 0..@names.size {
    result.has(offer) == not (money is some(most) and @prices[offer] > most)
  }

  List
    .filled_by(@names.size, at => Size(at))
    .filter(at => not (money is some(most) and @prices[at] > most))
}

// Fills `need` with the bits of the offers that tell two faults apart.
pub inline fn PricedList.find_need(self, first: Size, second: Size, edit need: [u64]) {
  width = need.size
  (a, b) = (@responses.chunk(first, 2 * width), @responses.chunk(second, 2 * width))
  for k in 0..width { need[k] = (a[k] & b[width + k]) | (a[width + k] & b[k]) }
}

// Returns one word of those bits.
pub inline fn PricedList.separating(self, first: Size, second: Size, word: Size) -> u64 {
  claim every offer in 64 * word..64 * word + 64 {
    has_bit(result, offer % 64) == @separates(offer, first, second)
  }

  width = @width()
  (a, b) = (2 * width * first + word, 2 * width * second + word)
  opposed = (@responses[a] & @responses[b + width]) | (@responses[a + width] & @responses[b])
  opposed & bits.first_bits(@names.size - 64 * word)
}

// For each offer, returns the weight of the pairs in these groups that it separates.
pub fn PricedList.weigh_each(self, groups: [Group], weights: Weights) -> List<Int> {
  var totals = parallel.fold(
    groups.size.ceil_div(groups_per_batch),
    16,
    List.filled(64 * @width(), 0),
    (edit sums, batch) => {
      @add_weights(groups.chunk_up_to(batch, groups_per_batch), weights, edit sums)
    },
    (edit sums, take later) => {
      for offer, sum in later { sums[offer] += sum }
    },
  )

  totals.truncate(@names.size)
  totals
}

simd fn PricedList.add_weights(self, groups: [Group], weights: Weights, edit sums: [Int]) {
  require groups.size <= groups_per_batch

  var need = List.filled(@width(), u64(0)), lanes = List.filled(2 * @width(), [u32(0); 32])
  for group in groups {
    bits.each_bit(group.seconds, bit => {
      pair = Pair { first: group.first, second: 64 * Int(group.word) + bit }
      weight = u32(weights.of(pair))
      @find_need(pair.first, pair.second, edit need)
      for word, offers in need {
        if offers == 0 { continue }
        for half in 0..2 {
          some_offers = u32.wrap(offers >> (32 * half))
          edit amounts = lanes[2 * word + half]
          for k in 0..32 {
            amounts[k] +%= if (some_offers >> k) & 1 == 1 { weight } else { 0 }
          }
        }
      }
    })
  }

  for band, amounts in lanes {
    edit some_sums = sums.chunk(band, 32)
    for k in 0..32 { some_sums[k] += amounts[k] }
  }
}

// Returns the cheapest offer that tells two faults apart, and the first on the list in a tie.
pub fn PricedList.cheapest_separating(self, first: Size, second: Size) -> Size? {
  claim @is_cheapest_before(@names.size, result, first, second)

  var cheapest: Size? = none
  for word in 0..@width() {
    var rest = @separating(first, second, word)
    spec var done = 64 * word
    while rest != 0 {
      invariant 64 * word <= done <= 64 * word + 64
      invariant @is_cheapest_before(done, cheapest, first, second)
      invariant every offer in 64 * word..64 * word + 64 {
        has_bit(rest, offer % 64) == (offer >= done and @separates(offer, first, second))
      }

      next = 64 * word + bits.take_first_bit(edit rest)
      if not (cheapest is some(found) and @prices[found] <= @prices[next]) { cheapest = next }
      spec done = next + 1
    }
  }

  cheapest
}

// Of the offers before `end` that separate the faults, `found` is the first of the cheapest. It's
// none just when there are no such offers.
pub spec fn PricedList.is_cheapest_before(
  self,
  end: Int,
  found: Size?,
  first: Int,
  second: Int,
) -> Bool {
  if found is some(best) {
    best < end and @separates(best, first, second) and every offer in 0..end {
      if @separates(offer, first, second) {
        @prices[best] < @prices[offer] or (@prices[best] == @prices[offer] and best <= offer)
      }
    }
  } else {
    every offer in 0..end { not @separates(offer, first, second) }
  }
}

// An offer with a bit for each fault, so that it can test a group of 64 pairs at once.
pub type Separator { trips: List<u64> = [], quiet: List<u64> = [] }

pub fn PricedList.separators(self) -> List<Separator> {
  var separators = List.filled(@names.size, Separator {})
  var planes = List.filled(128 * @width(), empty_plane)
  for rows in @responses.chunks(plane_bits * 2 * @width()) {
    bits.to_planes(rows, 2 * @width(), edit planes)
    for at in 0..separators.size {
      separators[at].trips.extend(planes[at])
      separators[at].quiet.extend(planes[64 * @width() + at])
    }
  }

  separators
}

// Returns the bits of the group's pairs that this monitor tells apart.
pub inline fn Separator.separated(self, group: Group) -> u64 {
  first_bit = u64(1) << (group.first % 64)
  if @trips[group.first / 64] & first_bit != 0 { return group.seconds & @quiet[group.word] }
  if @quiet[group.first / 64] & first_bit != 0 { return group.seconds & @trips[group.word] }
  0
}
