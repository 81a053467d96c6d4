// Which offers separate which look-alike pairs.
//
// A set of pairs is a list of planes, with a bit for each pair's place (places.stet), so an offer
// is applied to hundreds of them by one instruction. An offer is its position in the priced list.
part cover/tabled, cover/untabled

import parallel
import ./bits { Plane, each_bit, empty_plane, plane_bits, plane_words }
import ./faults { Pair }
import ./offers { PricedList, Separator }
import ./pairs { Group, PairSet }
import ./places { Places }
import ./shares

// A table of 32 MB. More pairs than that are left in their groups.
pub const default_max_table_bits = 1 << 28

// Groups that are fuller than this, on average, are quicker to test than to put in a table.
const max_pairs_per_group = 16

type Layout = tabled(Tabled) | untabled(Untabled)

pub type Cover {
  pub readonly everything: List<Plane>,  // The places that have a pair.
  pub readonly costs: List<Int>,         // Each offer's price in hundredths.
  pub readonly list: Frozen<PricedList>,
  pub readonly max_table_bits: Int,
  layout: Layout,
}

pub fn Cover.new(pairs: PairSet, list: Frozen<PricedList>, max_table_bits: Int) -> Cover {
  pair_count = pairs.count()
  suits_a_table = pair_count <= max_table_bits / (64 * list.width())
    and pair_count <= max_pairs_per_group * pairs.group_count()
  (layout, everything) = if suits_a_table {
    lay_out_tabled(pairs, pair_count, list)
  } else {
    lay_out_untabled(pairs, list)
  }

  Cover { everything, costs: list.prices.map(price => price.units), list, max_table_bits, layout }
}

// Turns up to 512 rows, with a bit for each offer, into a plane for each offer.
fn planes_by_offer(rows: [u64], list: PricedList) -> List<Plane> {
  var planes = List.filled(64 * list.width(), empty_plane)
  bits.to_planes(rows, list.width(), edit planes)
  planes.truncate(list.names.size)
  planes
}

pub inline fn Cover.offer_count(self) -> Size { @list.names.size }

pub inline fn Cover.has_table(self) -> Bool { @layout is :tabled(_) }

pub inline fn Cover.pair_at(self, place: Size) -> Pair {
  match @layout {
    :tabled(tabled) => tabled.pair_at(place)
    :untabled(untabled) => untabled.pair_at(place)
  }
}

// Returns the first place of each group, in one plane of places.
pub inline fn Cover.group_starts_in(self, at: Size) -> Plane {
  match @layout {
    :tabled(tabled) => tabled.group_starts[at]
    :untabled(_) => [u64(1); plane_words]
  }
}

// For each of the places, finds which of the 64 offers in one word separate its pair.
pub inline fn Cover.find_needs(self, places: [Size], word: Size, edit needs: [u64]) {
  require places.size <= needs.size

  // The search spends much of its time here, so the layout is tested only once.
  list = @list
  match @layout {
    :tabled(tabled) => for at, place in places {
      pair = tabled.pair_at(place)
      needs[at] = list.separating(pair.first, pair.second, word)
    }
    :untabled(untabled) => for at, place in places {
      pair = untabled.pair_at(place)
      needs[at] = list.separating(pair.first, pair.second, word)
    }
  }
}

// Whether the offer might separate a pair in this plane of places.
inline fn Cover.reaches(self, offer: Size, at: Size) -> Bool {
  match @layout {
    :tabled(_) => true
    :untabled(untabled) => untabled.reaches(offer, at)
  }
}

// Visits each plane where the offer might separate a pair, among the `count` from `start`, which
// must be whole blocks of 512 or end with the last plane. `visit` gets its position among those.
pub inline fn Cover.each_reached<E>(
  self,
  offer: Size,
  start: Size,
  count: Size,
  visit: fn(Size) fails E,
) {
  require start % plane_bits == 0

  match @layout {
    :tabled(_) => for at in 0..count { visit(at) }
    :untabled(untabled) => untabled.each_reached(offer, start, count, visit)
  }
}

// Returns the pairs that an offer separates, among those in one plane of places.
pub inline fn Cover.separated(self, offer: Size, at: Size) -> Plane {
  match @layout {
    :tabled(tabled) => tabled.table[at][offer]
    :untabled(untabled) => untabled.separated(offer, at)
  }
}

pub fn Cover.count_separated(self, offer: Size, open: [Plane]) -> Int {
  shares.sum(open, (start, share) => @count_from(start, offer, share))
}

simd fn Cover.count_from(self, start: Size, offer: Size, open: [Plane]) -> Int {
  var counts = [0; plane_words]
  @each_reached(offer, start, open.size, at => {
    separated = @separated(offer, start + at)
    for k in 0..plane_words { counts[k] += (open[at][k] & separated[k]).count_ones() }
  })

  counts.sum()
}

// Removes the pairs that the offer separates.
pub fn Cover.remove_separated(self, offer: Size, edit open: [Plane]) {
  shares.change(edit open, (start, edit share) => @remove_from(start, offer, edit share), _ => {})
}

simd fn Cover.remove_from(self, start: Size, offer: Size, edit open: [Plane]) {
  @each_reached(offer, start, open.size, at => {
    separated = @separated(offer, start + at)
    for k in 0..plane_words { open[at][k] &= ~separated[k] }
  })
}

// Removes the pairs that the offer separates, and returns them.
pub fn Cover.take_separated(self, offer: Size, edit open: [Plane]) -> List<Group> {
  shares.change(
    edit open,
    (start, edit share) => @take_from(start, offer, edit share),
    taken => taken.flatten(),
  )
}

simd fn Cover.take_from(self, start: Size, offer: Size, edit open: [Plane]) -> List<Group> {
  var taken = List<Group>()
  @each_reached(offer, start, open.size, at => {
    if bits.is_clear(open[at]) { return }
    var separated = @separated(offer, start + at)
    bits.keep_only(edit separated, open[at])
    if bits.is_clear(separated) { return }
    bits.remove_all(edit open[at], separated)
    @add_groups(separated, start + at, edit taken)
  })

  taken
}

// Whether every pair that the offer separates is one of these.
pub simd fn Cover.separates_only(self, offer: Size, pairs: [Plane]) -> Bool {
  for at, allowed in pairs {
    if not @reaches(offer, at) { continue }
    var others = @separated(offer, at)
    for k in 0..plane_words { others[k] &= ~allowed[k] }
    if not bits.is_clear(others) { return false }
  }

  true
}

// Returns the pairs that at least one of the offers separates.
pub fn Cover.separated_by_any(self, offers: [Size]) -> List<Plane> {
  parallel.filled_by(@everything.size, at => @tally(offers, at).0)
}

// Returns the pairs in one plane of places that at least one of the offers separates, and those
// that at least two do.
pub simd fn Cover.tally(self, offers: [Size], at: Size) -> (Plane, Plane) {
  // Most offers may not reach the plane, and passing over those is quickest with the layout known.
  match @layout {
    :tabled(tabled) =>
      tally_of(offers, @everything[at], _ => true, offer => tabled.table[at][offer])
    :untabled(untabled) => tally_of(
      offers,
      @everything[at],
      offer => untabled.reaches(offer, at),
      offer => untabled.separated(offer, at),
    )
  }
}

inline fn tally_of(
  offers: [Size],
  all_pairs: Plane,
  reaches: fn(Size) -> Bool,
  separated_by: fn(Size) -> Plane,
) -> (Plane, Plane) {
  var once = empty_plane, twice = empty_plane
  for offer in offers {
    if not reaches(offer) { continue }
    separated = separated_by(offer)
    for k in 0..plane_words {
      twice[k] |= once[k] & separated[k]
      once[k] |= separated[k]
    }

    if twice == all_pairs { break }
  }

  (once, twice)
}

pub fn Cover.pairs_at(self, places: [Plane]) -> PairSet {
  var groups = List<Group>()
  for at, plane in places { @add_groups(plane, at, edit groups) }
  PairSet { parts: [groups] }
}

// Returns the pairs that at least one of the offers separates, looking only where they reach.
pub fn Cover.pairs_separated(self, offers: [Size]) -> PairSet {
  var reached = List.filled(@everything.size.ceil_div(64), u64(0)), groups = List<Group>()
  for offer in offers {
    @each_reached(offer, 0, @everything.size, at => bits.set_bit(edit reached, at))
  }

  for k, word in reached {
    each_bit(word, bit => @add_groups(@tally(offers, 64 * k + bit).0, 64 * k + bit, edit groups))
  }

  PairSet { parts: [groups] }
}

// Adds the groups for some of the pairs in one plane of places.
inline fn Cover.add_groups(self, plane: Plane, at: Size, edit groups: List<Group>) {
  match @layout {
    :tabled(tabled) => tabled.add_groups(plane, at, edit groups)
    :untabled(untabled) => untabled.add_groups(plane, at, edit groups)
  }
}
