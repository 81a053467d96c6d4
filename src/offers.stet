// The extra monitors that could be bought, and the pairs that each would separate.
import ./faults { Response }
import ./pairs { Group, PairSet }

// In any one unit, such as dollars or grams.
pub type Price = Decimal(2)

// There's a response for each fault, in the spacecraft's order.
pub data Offer { name: Text, price: Price, responses: List<Response> } where price.units >= 0

// An offer with its responses packed into bits, so that it can test a group of 64 pairs at once.
pub type Separator {
  pub readonly cost: Int,  // The price, in hundredths.
  trips: List<u64>,
  quiet: List<u64>,
}

pub fn Separator.new(offer: Offer) -> Separator {
  words = List.filled(offer.responses.size.ceil_div(64), u64(0))
  var separator = Separator { cost: offer.price.units, trips: words, quiet: words }
  for fault, response in offer.responses {
    separator.trips[fault / 64] |= u64(response is :trips) << (fault % 64)
    separator.quiet[fault / 64] |= u64(response is :quiet) << (fault % 64)
  }

  separator
}

// Returns the bits of the group's pairs that this monitor tells apart.
pub inline fn Separator.separated(self, group: Group) -> u64 {
  first_bit = u64(1) << (group.first % 64)
  if @trips[group.first / 64] & first_bit != 0 { return group.seconds & @quiet[group.word] }
  if @quiet[group.first / 64] & first_bit != 0 { return group.seconds & @trips[group.word] }
  0
}

// `simd` lets this count bits with the processor's own instruction.
pub simd fn Separator.count_separated(self, pairs: PairSet) -> Int {
  var count = 0
  for group in pairs.groups { count += @separated(group).count_ones() }
  count
}

pub fn Separator.leaves(self, pairs: PairSet) -> PairSet {
  pairs.narrowed(group => ~@separated(group))
}

// Returns the bits of the group's pairs that none of the chosen monitors tells apart.
pub fn unseparated(group: Group, separators: [Separator], chosen: [Size]) -> u64 {
  var left = group.seconds
  for at in chosen {
    if left == 0 { break }
    left &= ~separators[at].separated(group)
  }

  left
}
