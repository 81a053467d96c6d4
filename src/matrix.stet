// The pairs and offers that the search for a cheaper choice is working on. Each offer that's still
// of use has a *column*.
//
// The search begins with a cover, where an offer's column is its position in the priced list. As it
// goes deeper and few pairs are left open, it narrows its matrix to just those.
import masks
import ./bits { Plane, each_bit, empty_plane, plane_bits, plane_words }
import ./cover { Cover }
import ./places { Places, leaders_of }
import ./signatures

pub type Matrix {
  pub readonly offers: List<u32>,  // For each column, its offer's position in the priced list.
  pub readonly costs: List<Int>,   // For each column, its price in hundredths.

  // These two are of the whole priced list, including any offers that have no column.
  pub readonly offer_count: Size,
  pub readonly highest_cost: Int,
  columns: Columns,
}

type Columns = by_offer(Frozen<Cover>) | by_cost(Shortlist)

// Few pairs, and the offers that are of use for them, from the cheapest. It doesn't say which pair
// is at a place, since the search never asks.
type Shortlist {
  places: Places,
  table: List<List<Plane>>,  // For each plane of places, what each column separates.
  needs: List<List<u64>>,    // For each word of columns, those that separate each place.
}

pub fn Matrix.of(cover: Frozen<Cover>) -> Matrix {
  Matrix {
    offers: List.filled_by(cover.offer_count(), at => u32(at)),
    costs: cover.costs,
    offer_count: cover.offer_count(),
    highest_cost: cover.costs.max() else 0,
    columns: :by_offer(cover),
  }
}

pub fn Matrix.all_pairs(self) -> List<Plane> {
  match @columns {
    :by_offer(cover) => cover.everything
    :by_cost(shortlist) => shortlist.places.used
  }
}

pub fn Matrix.all_columns(self) -> List<u64> {
  width = signatures.row_width(@offers.size)
  List.filled_by(width, word => bits.first_bits(@offers.size - 64 * word))
}

pub inline fn Matrix.is_by_cost(self) -> Bool { @columns is :by_cost(_) }

// `cost` is the offer's own, which says where to look.
pub fn Matrix.column_of(self, offer: u32, cost: Int) -> Size {
  if not @is_by_cost() { return offer }
  from = @costs.partition_point(other => other < cost)
  from + (@offers[from..].find(offer) else panic("an offer that's of use has a column"))
}

// Returns a count of columns. All those after them cost `budget` or more.
pub inline fn Matrix.affordable_columns(self, budget: Int) -> Size {
  if @is_by_cost() { @costs.partition_point(cost => cost < budget) } else { @costs.size }
}

// Returns the first of each group's pairs, among those in one plane of places.
pub inline fn Matrix.leaders(self, pairs: Plane, at: Size) -> Plane {
  group_starts = match @columns {
    :by_offer(cover) => cover.group_starts_in(at)
    :by_cost(shortlist) => shortlist.places.group_starts[at]
  }

  leaders_of(pairs, group_starts)
}

// For each of the places, finds which of the 64 columns in one word separate its pair.
pub inline fn Matrix.find_needs(self, places: [Size], word: Size, edit needs: [u64]) {
  require places.size <= needs.size

  match @columns {
    :by_offer(cover) => cover.find_needs(places, word, edit needs)
    :by_cost(shortlist) => {
      words = shortlist.needs[word][..]
      for at, place in places { needs[at] = words[place] }
    }
  }
}

// Removes the pairs that the column separates.
pub inline fn Matrix.remove_separated(self, column: Size, edit open: [Plane]) {
  match @columns {
    :by_offer(cover) => cover.remove_separated(column, edit open)
    :by_cost(shortlist) => shortlist.remove_separated(column, edit open)
  }
}

// A shortlist is too small to share among the cores.
simd fn Shortlist.remove_separated(self, column: Size, edit open: [Plane]) {
  for at in 0..open.size { bits.remove_all(edit open[at], @table[at][column]) }
}

// Returns how many groups or places the pairs take up, if they'd fit in a far smaller matrix.
pub simd fn Matrix.load_if_sparse(self, pairs: [Plane]) -> Int? {
  if pairs.size <= 1 { return none }
  (load, max_load) = if @columns is :by_offer(cover) and not cover.has_table() {
    (pairs.sum(plane => plane.count(word => word != 0)), pairs.size * plane_words / 2)
  } else {
    (bits.count_all(pairs), pairs.size * plane_bits / 4)
  }

  if load <= max_load { load } else { none }
}

// Returns a matrix of just the open pairs, and the columns in it that are untried.
pub fn Matrix.narrowed(self, open: [Plane], untried: [u64]) -> (Matrix, List<u64>) {
  // A shortlist takes longer to make than a cover, so it's kept to a part of the largest size.
  if @columns is :by_offer(cover)
      and bits.count_all(open) > cover.max_table_bits / (32 * 64 * cover.list.width()) {
    smaller = Cover(cover.pairs_at(open), cover.list, cover.max_table_bits)
    return (Matrix.of(Frozen.of(smaller)), copy untried)
  }

  shortlisted = @shortlisted(open, untried)
  columns = shortlisted.all_columns()
  (shortlisted, columns)
}

simd fn Matrix.shortlisted(self, open: [Plane], untried: [u64]) -> Matrix {
  (places, sources) = @places_for(open)

  // Turn their needs sideways, a word at a time, to make a table with the old columns.
  var of_use = List.filled(untried.size, u64(0)), words = [u64(0); plane_bits]
  old_table = List.filled_by(places.used.size, at => {
    some_sources = sources.chunk_up_to(at, plane_bits)
    var planes = List.filled(64 * untried.size, empty_plane)
    for word, columns in untried {
      @find_needs(some_sources, word, edit words)
      for need in words[..some_sources.size] { of_use[word] |= need & columns }
      bits.to_planes(words[..some_sources.size], 1, edit planes.chunk(word, 64))
    }

    planes
  })

  var kept = List<Size>()
  for word, columns in of_use { each_bit(columns, bit => kept.push(64 * word + bit)) }
  if not @is_by_cost() { kept.sort_by_int(column => @costs[column]) }

  var table = List<List<Plane>>()
  for planes in take old_table { table.push(kept.map(column => planes[column])) }
  needs = List.filled_by(signatures.row_width(kept.size), word => {
    var rows = List.filled(sources.size, u64(0))
    for at, planes in table {
      bits.to_rows(planes.chunk_up_to(word, 64), 1, edit rows.chunk_up_to(at, plane_bits))
    }

    rows
  })

  Matrix {
    offers: kept.map(column => @offers[column]),
    costs: kept.map(column => @costs[column]),
    offer_count: @offer_count,
    highest_cost: @highest_cost,
    columns: :by_cost(Shortlist { places, table, needs }),
  }
}

// Gives the open pairs new places, and lists the old place that each comes from. An unused one
// repeats the one before.
inline fn Matrix.places_for(self, open: [Plane]) -> (Places, List<Size>) {
  var places = Places(), sources = List<Size>()
  for at, pairs in open {
    leaders = @leaders(pairs, at)
    for k in 0..plane_words {
      var rest = pairs[k], later_leaders = leaders[k]
      while rest != 0 {
        later_leaders = masks.clear_first_set_bit(later_leaders)
        group = rest & (later_leaders -% 1) & ~later_leaders
        start = places.add_group(group.count_ones())
        if start > sources.size { sources.grow_to(start, sources[sources.size - 1]) }
        each_bit(group, bit => sources.push(plane_bits * at + 64 * k + bit))
        rest &= ~group
      }
    }
  }

  (places, sources)
}
