// Which offers separate which look-alike pairs.
//
// Each pair has a *place*, in order, so a set of pairs is a list of planes, and an offer is applied
// to hundreds of them by one instruction. A group's pairs always share a word. Each offer has a
// *column*.
import parallel
import ./bits { Plane, each_bit, empty_plane, plane_bits, plane_words }
import ./offers { PricedList, Separator }
import ./pairs { Group, PairSet }

// A table of 32 MB. More pairs than that are left in their groups.
pub const default_max_table_bits = 1 << 28

// Groups that are fuller than this, on average, are quicker to test than to put in a table.
const max_pairs_per_group = 16

data FaultPair { first: u32, second: u32 }

type Layout =
  | groups(List<Group>, Frozen<List<Separator>>)  // Each has a word, which is worked out as needed.
  | pairs(List<FaultPair>)                        // One for each place. The answers are in a table.

pub type Cover {
  pub readonly everything: List<Plane>,  // The places that have a pair.
  pub readonly offers: List<u32>,  // For each column, its offer's position in the priced list.
  pub readonly costs: List<Int>,  // For each column, its price in hundredths.
  list: read PricedList,
  layout: Layout,
  table: List<Plane>,  // For each plane of places in turn, what each column separates.
}

pub fn Cover.new(pairs: PairSet, list: PricedList, max_table_bits: Int) -> Cover {
  offers = List.filled_by(list.names.size, at => u32(at))
  costs = list.prices.map(price => price.units)
  pair_count = pairs.count()
  if pair_count > max_table_bits / (64 * list.width())
      or pair_count > max_pairs_per_group * pairs.groups.size {
    var everything = List.filled(pairs.groups.size.ceil_div(plane_words), empty_plane)
    for at, group in pairs.groups {
      everything[at / plane_words][at % plane_words] = group.seconds
    }

    layout = Layout.groups(pairs.groups, Frozen.of(list.separators()))
    return Cover { everything, offers, costs, list, layout, table: [] }
  }

  var places = Places {}, placed = List<FaultPair>()
  placed.reserve(pair_count + pair_count / 8)
  for group in pairs.groups {
    placed.grow_to(places.add_group(group.seconds.count_ones()), FaultPair { first: 0, second: 0 })
    each_bit(group.seconds, bit => {
      placed.push(FaultPair { first: group.first, second: 64 * group.word + u32(bit) })
    })
  }

  var table = List.filled(places.used.size * offers.size, empty_plane)
  table.parallel_chunks(max(offers.size, 1), (start, edit columns) => {
    fill_columns(edit columns, placed.chunk_up_to(start / columns.size, plane_bits), list)
  })

  Cover { everything: places.used, offers, costs, list, layout: :pairs(placed), table }
}

// Hands out places to one group after another.
type Places { used: List<Plane> = [], count: Size = 0 }

// Returns the group's first place.
inline fn Places.add_group(edit self, size: Int) -> Size {
  require 1 <= size <= 64

  start = if @count % 64 + size > 64 { @count.round_up(64) } else { @count }
  if start % plane_bits == 0 { @used.push(empty_plane) }
  @used[start / plane_bits][start / 64 % plane_words] |= bits.first_bits(size) <<% (start % 64)
  @count = start + size
  start
}

// An unused place holds a fault and itself, which nothing separates.
simd fn fill_columns(edit columns: [Plane], placed: [FaultPair], list: PricedList) {
  width = list.width()
  var needs = List.filled(placed.size * width, u64(0))
  for at, pair in placed {
    list.find_need(pair.first, pair.second, edit needs.chunk(at, width))
  }

  var planes = List.filled(64 * width, empty_plane)
  bits.to_planes(needs, width, edit planes)
  columns.copy_from(planes[..columns.size])
}

// Returns the pairs that a column separates, among those in one plane of places.
pub inline fn Cover.separated(self, column: Size, at: Size) -> Plane {
  if @layout is :groups(groups, separators) {
    return separated_in(groups.chunk_up_to(at, plane_words), separators[column])
  }

  @table[at * @offers.size + column]
}

fn separated_in(groups: [Group], separator: Separator) -> Plane {
  var plane = empty_plane
  for k, group in groups { plane[k] = separator.separated(group) }
  plane
}

pub simd fn Cover.count_separated(self, column: Size, open: [Plane]) -> Int {
  var counts = [0; plane_words]
  for at, pairs in open {
    separated = @separated(column, at)
    for k in 0..plane_words { counts[k] += (pairs[k] & separated[k]).count_ones() }
  }

  counts.sum()
}

// Removes the pairs that the column separates.
pub simd fn Cover.remove_separated(self, column: Size, edit open: [Plane]) {
  for at in 0..open.size {
    separated = @separated(column, at)
    for k in 0..plane_words { open[at][k] &= ~separated[k] }
  }
}

// Whether every pair that the column separates is one of these.
pub simd fn Cover.separates_only(self, column: Size, pairs: [Plane]) -> Bool {
  for at, allowed in pairs {
    var others = @separated(column, at)
    for k in 0..plane_words { others[k] &= ~allowed[k] }
    if not bits.is_clear(others) { return false }
  }

  true
}

// Returns the pairs that at least one of the columns separates.
pub fn Cover.separated_by_any(self, columns: [Size]) -> List<Plane> {
  parallel.filled_by(@everything.size, at => @tally(columns, at).0)
}

// Returns the pairs in one plane of places that at least one of the columns separates, and those
// that at least two do.
pub simd fn Cover.tally(self, columns: [Size], at: Size) -> (Plane, Plane) {
  var once = empty_plane, twice = empty_plane
  for column in columns {
    separated = @separated(column, at)
    for k in 0..plane_words {
      twice[k] |= once[k] & separated[k]
      once[k] |= separated[k]
    }

    if twice == @everything[at] { break }
  }

  (once, twice)
}

pub fn Cover.pairs_at(self, places: [Plane]) -> PairSet {
  var groups = List<Group>()
  for at, plane in places {
    for k, word in plane {
      if word == 0 { continue }
      match @layout {
        :groups(all, _) => groups.push(Group { ..all[at * plane_words + k], seconds: word })
        :pairs(placed) => each_bit(word, bit => {
          add_pair(edit groups, placed[at * plane_bits + 64 * k + bit])
        })
      }
    }
  }

  PairSet { groups }
}

fn add_pair(edit groups: List<Group>, pair: FaultPair) {
  group = Group { first: pair.first, word: pair.second / 64, seconds: u64(1) << (pair.second % 64) }
  if edit groups.last() is some(last) and last.first == group.first and last.word == group.word {
    last.seconds |= group.seconds
    return
  }

  groups.push(group)
}
