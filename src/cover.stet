// Which offers separate which look-alike pairs.
//
// Each pair has a *place*, in order, so a set of pairs is a list of planes, and an offer is applied
// to hundreds of them by one instruction. A group's pairs always share a word. Each offer has a
// *column*.
import masks
import parallel
import ./bits { Plane, each_bit, empty_plane, plane_bits, plane_words }
import ./faults { Pair }
import ./offers { PricedList, Separator }
import ./pairs { Group, PairSet }
import ./shares
import ./signatures

// A table of 32 MB. More pairs than that are left in their groups.
pub const default_max_table_bits = 1 << 28

// Groups that are fuller than this, on average, are quicker to test than to put in a table.
const max_pairs_per_group = 16

data FaultPair { first: u32, second: u32 }

// In the first two, an offer's column is its position in the priced list.
type Layout =
  // There's no table. Each group has a word, and what a column separates is worked out as needed,
  // in just the planes that it reaches.
  | groups(List<Group>, List<Separator>)
  // The pair at each place.
  | pairs(List<FaultPair>)
  // For each word of columns, those that separate each place. There are only columns for the
  // offers that are still of use, from the cheapest.
  | needs(List<List<u64>>)

pub type Cover {
  pub readonly everything: List<Plane>,  // The places that have a pair.
  pub readonly offers: List<u32>,  // For each column, its offer's position in the priced list.
  pub readonly costs: List<Int>,  // For each column, its price in hundredths.
  pub readonly highest_cost: Int,
  pub readonly list: Frozen<PricedList>,
  pub readonly max_table_bits: Int,
  layout: Layout,
  group_starts: List<Plane>,  // The first place of each group, unless each has a word.
  table: List<List<Plane>>,   // For each plane of places, what each column separates.

  // Without a table, this has the planes that each column *reaches*, by separating a pair there. A
  // monitor for one unit reaches few of them. They're in blocks of 512, with a bit for each.
  reach: List<List<Plane>> = [],
}

pub fn Cover.new(pairs: PairSet, list: Frozen<PricedList>, max_table_bits: Int) -> Cover {
  offers = List.filled_by(list.names.size, at => u32(at))
  costs = list.prices.map(price => price.units)
  highest_cost = costs.max() else 0
  pair_count = pairs.count()
  if pair_count > max_table_bits / (64 * list.width())
      or pair_count > max_pairs_per_group * pairs.group_count() {
    var groups = List<Group>()
    groups.reserve_exact(pairs.group_count())
    for part in pairs.parts { groups.extend(part) }
    var everything = List.filled(groups.size.ceil_div(plane_words), empty_plane)
    for at, group in groups {
      everything[at / plane_words][at % plane_words] = group.seconds
    }

    reach = parallel.filled_by(everything.size.ceil_div(plane_bits), block => {
      reach_in(groups.chunk_up_to(block, plane_bits * plane_words), list)
    })

    layout = Layout.groups(groups, list.separators())
    return Cover {
      everything,
      offers,
      costs,
      highest_cost,
      list,
      max_table_bits,
      layout,
      group_starts: [],
      table: [],
      reach,
    }
  }

  var places = Places {}, placed = List<FaultPair>()
  placed.reserve(pair_count + pair_count / 8)
  for part in pairs.parts {
    for group in part {
      start = places.add_group(group.seconds.count_ones())
      if start > placed.size { placed.grow_to(start, FaultPair { first: 0, second: 0 }) }
      each_bit(group.seconds, bit => {
        placed.push(FaultPair { first: group.first, second: 64 * group.word + u32(bit) })
      })
    }
  }

  table = parallel.filled_by(places.used.size, at => {
    columns_for(placed.chunk_up_to(at, plane_bits), list)
  })

  Cover {
    everything: places.used,
    offers,
    costs,
    highest_cost,
    list,
    max_table_bits,
    layout: :pairs(placed),
    group_starts: places.starts,
    table,
  }
}

// Hands out places to one group after another.
type Places { used: List<Plane> = [], starts: List<Plane> = [], count: Size = 0 }

// Returns the group's first place.
inline fn Places.add_group(edit self, size: Int) -> Size {
  require 1 <= size <= 64

  start = if @count % 64 + size > 64 { @count.round_up(64) } else { @count }
  if start % plane_bits == 0 {
    @used.push(empty_plane)
    @starts.push(empty_plane)
  }

  bits.set_bit(edit @starts[start / plane_bits], start % plane_bits)
  @used[start / plane_bits][start / 64 % plane_words] |= bits.first_bits(size) <<% (start % 64)
  @count = start + size
  start
}

// An unused place holds a fault and itself, which nothing separates.
simd fn columns_for(placed: [FaultPair], list: PricedList) -> List<Plane> {
  width = list.width()
  var needs = List.filled(placed.size * width, u64(0))
  for at, pair in placed {
    list.find_need(pair.first, pair.second, edit needs.chunk(at, width))
  }

  columns_of(needs, list)
}

// For each column, returns the planes that it reaches, among those of one block's groups.
simd fn reach_in(groups: [Group], list: PricedList) -> List<Plane> {
  width = list.width()
  var needs = List.filled(groups.size.ceil_div(plane_words) * width, u64(0))
  var need = List.filled(width, u64(0))
  for at, group in groups {
    edit joined = needs.chunk(at / plane_words, width)
    each_bit(group.seconds, bit => {
      list.find_need(group.first, 64 * Int(group.word) + bit, edit need)
      for k in 0..width { joined[k] |= need[k] }
    })
  }

  columns_of(needs, list)
}

// Turns up to 512 rows, with a bit for each offer, into a plane for each offer.
fn columns_of(rows: [u64], list: PricedList) -> List<Plane> {
  var planes = List.filled(64 * list.width(), empty_plane)
  bits.to_planes(rows, list.width(), edit planes)
  planes.truncate(list.names.size)
  planes
}

// Returns how many groups or places the pairs take up, if they'd fit in a far smaller cover.
pub simd fn Cover.load_if_sparse(self, pairs: [Plane]) -> Int? {
  if pairs.size <= 1 { return none }
  (load, max_load) = if @layout is :groups(_, _) {
    (pairs.sum(plane => plane.count(word => word != 0)), pairs.size * plane_words / 2)
  } else {
    (bits.count_all(pairs), pairs.size * plane_bits / 4)
  }

  if load <= max_load { load } else { none }
}

// This includes any that have no column.
pub inline fn Cover.offer_count(self) -> Size { @list.names.size }

pub fn Cover.all_columns(self) -> List<u64> {
  List.filled_by(@width(), word => bits.first_bits(@offers.size - 64 * word))
}

inline fn Cover.width(self) -> Size { signatures.row_width(@offers.size) }

pub fn Cover.column_of(self, offer: u32) -> Size {
  if not @is_by_cost() { return offer }
  price = @list.prices[offer].units
  from = @costs.partition_point(cost => cost < price)
  from + (@offers[from..].find(offer) else panic("an offer that's of use has a column"))
}

pub fn Cover.has_table(self) -> Bool { @layout is not :groups(_, _) }

pub inline fn Cover.is_by_cost(self) -> Bool { @layout is :needs(_) }

// Returns a count of columns. All those after them cost `budget` or more.
pub inline fn Cover.affordable_columns(self, budget: Int) -> Size {
  if @is_by_cost() { @costs.partition_point(cost => cost < budget) } else { @costs.size }
}

// Returns a cover of just the open pairs, and the columns in it that are untried.
pub fn Cover.narrowed(self, open: [Plane], untried: [u64]) -> (Cover, List<u64>) {
  // A cover with needs takes longer to make, so it's kept to a part of the largest size.
  if not @is_by_cost() and bits.count_all(open) > @max_table_bits / (32 * 64 * @width()) {
    return (Cover(@pairs_at(open), @list, @max_table_bits), copy untried)
  }

  smaller = @with_needs(open, untried)
  columns = smaller.all_columns()
  (smaller, columns)
}

simd fn Cover.with_needs(self, open: [Plane], untried: [u64]) -> Cover {
  // List the old place that each new one comes from. Unused ones repeat the one before.
  var places = Places {}, sources = List<Size>()
  for at, pairs in open {
    leaders = @leaders(pairs, at)
    for k in 0..plane_words {
      var rest = pairs[k], later_leaders = leaders[k]
      while rest != 0 {
        later_leaders = masks.clear_first_set_bit(later_leaders)
        group = rest & (later_leaders -% 1) & ~later_leaders
        start = places.add_group(group.count_ones())
        if start > sources.size { sources.grow_to(start, sources[sources.size - 1]) }
        each_bit(group, bit => sources.push(plane_bits * at + 64 * k + bit))
        rest &= ~group
      }
    }
  }

  // Turn their needs sideways, a word at a time, to make a table with the old columns.
  var of_use = List.filled(untried.size, u64(0)), words = [u64(0); plane_bits]
  old_table = List.filled_by(places.used.size, at => {
    some_sources = sources.chunk_up_to(at, plane_bits)
    var planes = List.filled(64 * untried.size, empty_plane)
    for word, columns in untried {
      @find_needs(some_sources, word, edit words)
      for need in words[..some_sources.size] { of_use[word] |= need & columns }
      bits.to_planes(words[..some_sources.size], 1, edit planes.chunk(word, 64))
    }

    planes
  })

  var kept = List<Size>()
  for word, columns in of_use { each_bit(columns, bit => kept.push(64 * word + bit)) }
  if not @is_by_cost() { kept.sort_by_int(column => @costs[column]) }

  var table = List<List<Plane>>()
  for planes in take old_table { table.push(kept.map(column => planes[column])) }
  needs = List.filled_by(signatures.row_width(kept.size), word => {
    var rows = List.filled(sources.size, u64(0))
    for at, planes in table {
      bits.to_rows(planes.chunk_up_to(word, 64), 1, edit rows.chunk_up_to(at, plane_bits))
    }

    rows
  })

  Cover {
    everything: places.used,
    offers: kept.map(column => @offers[column]),
    costs: kept.map(column => @costs[column]),
    highest_cost: @highest_cost,
    list: @list,
    max_table_bits: @max_table_bits,
    layout: :needs(needs),
    group_starts: places.starts,
    table,
  }
}

// Returns the first of each group's pairs, among those in one plane of places.
pub inline fn Cover.leaders(self, pairs: Plane, at: Size) -> Plane {
  starts = if @layout is :groups(_, _) { [u64(1); plane_words] } else { @group_starts[at] }

  // Taking one from a group clears its lowest set bit. Its last place is set, to end the borrow.
  var leaders = empty_plane
  for k in 0..plane_words {
    leaders[k] = pairs[k] & ~((pairs[k] | (starts[k] >> 1)) -% starts[k])
  }

  leaders
}

// For each of the places, finds which of the 64 columns in one word separate its pair.
pub inline fn Cover.find_needs(self, places: [Size], word: Size, edit needs: [u64]) {
  require places.size <= needs.size

  match @layout {
    :needs(all) => {
      words = all[word][..]
      for at, place in places { needs[at] = words[place] }
    }
    :pairs(placed) => for at, place in places {
      needs[at] = @list.separating(placed[place].first, placed[place].second, word)
    }
    :groups(groups, _) => for at, place in places {
      group = groups[place / 64]
      needs[at] = @list.separating(group.first, 64 * Int(group.word) + place % 64, word)
    }
  }
}

// Whether the column might separate a pair in this plane of places.
inline fn Cover.reaches(self, column: Size, at: Size) -> Bool {
  @has_table() or bits.get_bit(@reach[at / plane_bits][column], at % plane_bits)
}

// Visits each plane where the column might separate a pair, among the `count` from `start`, which
// must be whole blocks or end with the last plane. `visit` gets its position among those.
pub inline fn Cover.each_reached<E>(
  self,
  column: Size,
  start: Size,
  count: Size,
  visit: fn(Size) fails E,
) {
  require start % plane_bits == 0

  if @has_table() {
    for at in 0..count { visit(at) }
    return
  }

  for block in 0..count.ceil_div(plane_bits) {
    for k, word in @reach[start / plane_bits + block][column] {
      each_bit(word, bit => visit(plane_bits * block + 64 * k + bit))
    }
  }
}

// Returns the pairs that a column separates, among those in one plane of places.
pub inline fn Cover.separated(self, column: Size, at: Size) -> Plane {
  if @layout is :groups(groups, separators) {
    return separated_in(groups.chunk_up_to(at, plane_words), separators[column])
  }

  @table[at][column]
}

fn separated_in(groups: [Group], separator: Separator) -> Plane {
  var plane = empty_plane
  for k, group in groups { plane[k] = separator.separated(group) }
  plane
}

pub fn Cover.count_separated(self, column: Size, open: [Plane]) -> Int {
  shares.sum(open, (start, share) => @count_from(start, column, share))
}

simd fn Cover.count_from(self, start: Size, column: Size, open: [Plane]) -> Int {
  var counts = [0; plane_words]
  @each_reached(column, start, open.size, at => {
    separated = @separated(column, start + at)
    for k in 0..plane_words { counts[k] += (open[at][k] & separated[k]).count_ones() }
  })

  counts.sum()
}

// Removes the pairs that the column separates.
pub fn Cover.remove_separated(self, column: Size, edit open: [Plane]) {
  shares.change(edit open, (start, edit share) => @remove_from(start, column, edit share), _ => {})
}

simd fn Cover.remove_from(self, start: Size, column: Size, edit open: [Plane]) {
  @each_reached(column, start, open.size, at => {
    separated = @separated(column, start + at)
    for k in 0..plane_words { open[at][k] &= ~separated[k] }
  })
}

// Removes the pairs that the column separates, and returns them.
pub fn Cover.take_separated(self, column: Size, edit open: [Plane]) -> List<Group> {
  shares.change(
    edit open,
    (start, edit share) => @take_from(start, column, edit share),
    taken => taken.flatten(),
  )
}

simd fn Cover.take_from(self, start: Size, column: Size, edit open: [Plane]) -> List<Group> {
  var taken = List<Group>()
  @each_reached(column, start, open.size, at => {
    if bits.is_clear(open[at]) { return }
    var separated = @separated(column, start + at)
    bits.keep_only(edit separated, open[at])
    if bits.is_clear(separated) { return }
    bits.remove_all(edit open[at], separated)
    @add_groups(separated, start + at, edit taken)
  })

  taken
}

// Whether every pair that the column separates is one of these.
pub simd fn Cover.separates_only(self, column: Size, pairs: [Plane]) -> Bool {
  for at, allowed in pairs {
    if not @reaches(column, at) { continue }
    var others = @separated(column, at)
    for k in 0..plane_words { others[k] &= ~allowed[k] }
    if not bits.is_clear(others) { return false }
  }

  true
}

// Returns the pairs that at least one of the columns separates.
pub fn Cover.separated_by_any(self, columns: [Size]) -> List<Plane> {
  parallel.filled_by(@everything.size, at => @tally(columns, at).0)
}

// Returns the pairs in one plane of places that at least one of the columns separates, and those
// that at least two do.
pub simd fn Cover.tally(self, columns: [Size], at: Size) -> (Plane, Plane) {
  var once = empty_plane, twice = empty_plane
  for column in columns {
    if not @reaches(column, at) { continue }
    separated = @separated(column, at)
    for k in 0..plane_words {
      twice[k] |= once[k] & separated[k]
      once[k] |= separated[k]
    }

    if twice == @everything[at] { break }
  }

  (once, twice)
}

pub inline fn Cover.pair_at(self, place: Size) -> Pair {
  match @layout {
    :needs(_) => panic("only the search narrows a cover this far, and it doesn't list pairs")
    :pairs(placed) => Pair { first: placed[place].first, second: placed[place].second }
    :groups(groups, _) => {
      group = groups[place / 64]
      Pair { first: group.first, second: 64 * Int(group.word) + place % 64 }
    }
  }
}

pub fn Cover.pairs_at(self, places: [Plane]) -> PairSet {
  var groups = List<Group>()
  for at, plane in places { @add_groups(plane, at, edit groups) }
  PairSet { parts: [groups] }
}

// Returns the pairs that at least one of the columns separates, looking only where they reach.
pub fn Cover.pairs_separated(self, columns: [Size]) -> PairSet {
  var reached = List.filled(@everything.size.ceil_div(64), u64(0)), groups = List<Group>()
  for column in columns {
    @each_reached(column, 0, @everything.size, at => bits.set_bit(edit reached, at))
  }

  for k, word in reached {
    each_bit(word, bit => @add_groups(@tally(columns, 64 * k + bit).0, 64 * k + bit, edit groups))
  }

  PairSet { parts: [groups] }
}

// Adds the groups for some of the pairs in one plane of places.
inline fn Cover.add_groups(self, plane: Plane, at: Size, edit groups: List<Group>) {
  for k, word in plane {
    if word == 0 { continue }
    match @layout {
      :needs(_) => panic("only the search narrows a cover this far, and it doesn't list pairs")
      :groups(all, _) => groups.push(Group { ..all[at * plane_words + k], seconds: word })
      :pairs(placed) => each_bit(word, bit => {
        pair = placed[at * plane_bits + 64 * k + bit]
        pairs.add_pair(edit groups, Pair { first: pair.first, second: pair.second })
      })
    }
  }
}
