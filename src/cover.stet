// Which offers separate which look-alike pairs.
//
// A set of pairs is a list of planes, with a bit for each pair's place (places.stet), so an offer
// is applied to hundreds of them by one instruction. An offer is its position in the priced list.
import parallel
import ./bits { Plane, each_bit, empty_plane, plane_bits, plane_words }
import ./faults { Pair }
import ./offers { PricedList, Separator }
import ./pairs { Group, PairSet }
import ./places { Places }
import ./shares

// A table of 32 MB. More pairs than that are left in their groups.
pub const default_max_table_bits = 1 << 28

// Groups that are fuller than this, on average, are quicker to test than to put in a table.
const max_pairs_per_group = 16

data FaultPair { first: u32, second: u32 }

type Layout =
  // There's no table. Each group has a word, and what an offer separates is worked out as needed,
  // in just the planes that it reaches.
  | groups(List<Group>, List<Separator>)
  // The pair at each place.
  | pairs(List<FaultPair>)

pub type Cover {
  pub readonly everything: List<Plane>,  // The places that have a pair.
  pub readonly costs: List<Int>,         // Each offer's price in hundredths.
  pub readonly list: Frozen<PricedList>,
  pub readonly max_table_bits: Int,
  layout: Layout,
  group_starts: List<Plane>,  // The first place of each group, unless each has a word.
  table: List<List<Plane>>,   // For each plane of places, what each offer separates.

  // Without a table, this has the planes that each offer *reaches*, by separating a pair there. A
  // monitor for one unit reaches few of them. They're in blocks of 512, with a bit for each.
  reach: List<List<Plane>> = [],
}

pub fn Cover.new(pairs: PairSet, list: Frozen<PricedList>, max_table_bits: Int) -> Cover {
  costs = list.prices.map(price => price.units)
  pair_count = pairs.count()
  if pair_count > max_table_bits / (64 * list.width())
      or pair_count > max_pairs_per_group * pairs.group_count() {
    var groups = List<Group>()
    groups.reserve_exact(pairs.group_count())
    for part in pairs.parts { groups.extend(part) }
    var everything = List.filled(groups.size.ceil_div(plane_words), empty_plane)
    for at, group in groups {
      everything[at / plane_words][at % plane_words] = group.seconds
    }

    reach = parallel.filled_by(everything.size.ceil_div(plane_bits), block => {
      reach_in(groups.chunk_up_to(block, plane_bits * plane_words), list)
    })

    layout = Layout.groups(groups, list.separators())
    return Cover {
      everything,
      costs,
      list,
      max_table_bits,
      layout,
      group_starts: [],
      table: [],
      reach,
    }
  }

  var places = Places(), placed = List<FaultPair>()
  placed.reserve(pair_count + pair_count / 8)
  for part in pairs.parts {
    for group in part {
      start = places.add_group(group.seconds.count_ones())
      if start > placed.size { placed.grow_to(start, FaultPair { first: 0, second: 0 }) }
      each_bit(group.seconds, bit => {
        placed.push(FaultPair { first: group.first, second: 64 * group.word + u32(bit) })
      })
    }
  }

  table = parallel.filled_by(places.used.size, at => {
    table_for(placed.chunk_up_to(at, plane_bits), list)
  })

  Cover {
    everything: places.used,
    costs,
    list,
    max_table_bits,
    layout: :pairs(placed),
    group_starts: places.group_starts,
    table,
  }
}

// An unused place holds a fault and itself, which nothing separates.
simd fn table_for(placed: [FaultPair], list: PricedList) -> List<Plane> {
  width = list.width()
  var needs = List.filled(placed.size * width, u64(0))
  for at, pair in placed {
    list.find_need(pair.first, pair.second, edit needs.chunk(at, width))
  }

  by_offer(needs, list)
}

// For each offer, returns the planes that it reaches, among those of one block's groups.
simd fn reach_in(groups: [Group], list: PricedList) -> List<Plane> {
  width = list.width()
  var needs = List.filled(groups.size.ceil_div(plane_words) * width, u64(0))
  var need = List.filled(width, u64(0))
  for at, group in groups {
    edit joined = needs.chunk(at / plane_words, width)
    each_bit(group.seconds, bit => {
      list.find_need(group.first, 64 * Int(group.word) + bit, edit need)
      for k in 0..width { joined[k] |= need[k] }
    })
  }

  by_offer(needs, list)
}

// Turns up to 512 rows, with a bit for each offer, into a plane for each offer.
fn by_offer(rows: [u64], list: PricedList) -> List<Plane> {
  var planes = List.filled(64 * list.width(), empty_plane)
  bits.to_planes(rows, list.width(), edit planes)
  planes.truncate(list.names.size)
  planes
}

pub inline fn Cover.offer_count(self) -> Size { @list.names.size }

pub inline fn Cover.has_table(self) -> Bool { @layout is not :groups(_, _) }

// Returns the first place of each group, in one plane of places.
pub inline fn Cover.group_starts_in(self, at: Size) -> Plane {
  if @layout is :groups(_, _) { [u64(1); plane_words] } else { @group_starts[at] }
}

// For each of the places, finds which of the 64 offers in one word separate its pair.
pub inline fn Cover.find_needs(self, places: [Size], word: Size, edit needs: [u64]) {
  require places.size <= needs.size

  match @layout {
    :pairs(placed) => for at, place in places {
      needs[at] = @list.separating(placed[place].first, placed[place].second, word)
    }
    :groups(groups, _) => for at, place in places {
      group = groups[place / 64]
      needs[at] = @list.separating(group.first, 64 * Int(group.word) + place % 64, word)
    }
  }
}

// Whether the offer might separate a pair in this plane of places.
inline fn Cover.reaches(self, offer: Size, at: Size) -> Bool {
  @has_table() or bits.get_bit(@reach[at / plane_bits][offer], at % plane_bits)
}

// Visits each plane where the offer might separate a pair, among the `count` from `start`, which
// must be whole blocks or end with the last plane. `visit` gets its position among those.
pub inline fn Cover.each_reached<E>(
  self,
  offer: Size,
  start: Size,
  count: Size,
  visit: fn(Size) fails E,
) {
  require start % plane_bits == 0

  if @has_table() {
    for at in 0..count { visit(at) }
    return
  }

  for block in 0..count.ceil_div(plane_bits) {
    for k, word in @reach[start / plane_bits + block][offer] {
      each_bit(word, bit => visit(plane_bits * block + 64 * k + bit))
    }
  }
}

// Returns the pairs that an offer separates, among those in one plane of places.
pub inline fn Cover.separated(self, offer: Size, at: Size) -> Plane {
  if @layout is :groups(groups, separators) {
    return separated_in(groups.chunk_up_to(at, plane_words), separators[offer])
  }

  @table[at][offer]
}

fn separated_in(groups: [Group], separator: Separator) -> Plane {
  var plane = empty_plane
  for k, group in groups { plane[k] = separator.separated(group) }
  plane
}

pub fn Cover.count_separated(self, offer: Size, open: [Plane]) -> Int {
  shares.sum(open, (start, share) => @count_from(start, offer, share))
}

simd fn Cover.count_from(self, start: Size, offer: Size, open: [Plane]) -> Int {
  var counts = [0; plane_words]
  @each_reached(offer, start, open.size, at => {
    separated = @separated(offer, start + at)
    for k in 0..plane_words { counts[k] += (open[at][k] & separated[k]).count_ones() }
  })

  counts.sum()
}

// Removes the pairs that the offer separates.
pub fn Cover.remove_separated(self, offer: Size, edit open: [Plane]) {
  shares.change(edit open, (start, edit share) => @remove_from(start, offer, edit share), _ => {})
}

simd fn Cover.remove_from(self, start: Size, offer: Size, edit open: [Plane]) {
  @each_reached(offer, start, open.size, at => {
    separated = @separated(offer, start + at)
    for k in 0..plane_words { open[at][k] &= ~separated[k] }
  })
}

// Removes the pairs that the offer separates, and returns them.
pub fn Cover.take_separated(self, offer: Size, edit open: [Plane]) -> List<Group> {
  shares.change(
    edit open,
    (start, edit share) => @take_from(start, offer, edit share),
    taken => taken.flatten(),
  )
}

simd fn Cover.take_from(self, start: Size, offer: Size, edit open: [Plane]) -> List<Group> {
  var taken = List<Group>()
  @each_reached(offer, start, open.size, at => {
    if bits.is_clear(open[at]) { return }
    var separated = @separated(offer, start + at)
    bits.keep_only(edit separated, open[at])
    if bits.is_clear(separated) { return }
    bits.remove_all(edit open[at], separated)
    @add_groups(separated, start + at, edit taken)
  })

  taken
}

// Whether every pair that the offer separates is one of these.
pub simd fn Cover.separates_only(self, offer: Size, pairs: [Plane]) -> Bool {
  for at, allowed in pairs {
    if not @reaches(offer, at) { continue }
    var others = @separated(offer, at)
    for k in 0..plane_words { others[k] &= ~allowed[k] }
    if not bits.is_clear(others) { return false }
  }

  true
}

// Returns the pairs that at least one of the offers separates.
pub fn Cover.separated_by_any(self, offers: [Size]) -> List<Plane> {
  parallel.filled_by(@everything.size, at => @tally(offers, at).0)
}

// Returns the pairs in one plane of places that at least one of the offers separates, and those
// that at least two do.
pub simd fn Cover.tally(self, offers: [Size], at: Size) -> (Plane, Plane) {
  var once = empty_plane, twice = empty_plane
  for offer in offers {
    if not @reaches(offer, at) { continue }
    separated = @separated(offer, at)
    for k in 0..plane_words {
      twice[k] |= once[k] & separated[k]
      once[k] |= separated[k]
    }

    if twice == @everything[at] { break }
  }

  (once, twice)
}

pub inline fn Cover.pair_at(self, place: Size) -> Pair {
  match @layout {
    :pairs(placed) => Pair { first: placed[place].first, second: placed[place].second }
    :groups(groups, _) => {
      group = groups[place / 64]
      Pair { first: group.first, second: 64 * Int(group.word) + place % 64 }
    }
  }
}

pub fn Cover.pairs_at(self, places: [Plane]) -> PairSet {
  var groups = List<Group>()
  for at, plane in places { @add_groups(plane, at, edit groups) }
  PairSet { parts: [groups] }
}

// Returns the pairs that at least one of the offers separates, looking only where they reach.
pub fn Cover.pairs_separated(self, offers: [Size]) -> PairSet {
  var reached = List.filled(@everything.size.ceil_div(64), u64(0)), groups = List<Group>()
  for offer in offers {
    @each_reached(offer, 0, @everything.size, at => bits.set_bit(edit reached, at))
  }

  for k, word in reached {
    each_bit(word, bit => @add_groups(@tally(offers, 64 * k + bit).0, 64 * k + bit, edit groups))
  }

  PairSet { parts: [groups] }
}

// Adds the groups for some of the pairs in one plane of places.
inline fn Cover.add_groups(self, plane: Plane, at: Size, edit groups: List<Group>) {
  for k, word in plane {
    if word == 0 { continue }
    match @layout {
      :groups(all, _) => groups.push(Group { ..all[at * plane_words + k], seconds: word })
      :pairs(placed) => each_bit(word, bit => {
        pair = placed[at * plane_bits + 64 * k + bit]
        pairs.add_pair(edit groups, Pair { first: pair.first, second: pair.second })
      })
    }
  }
}
