// One step of the search: whether the open pairs might be separated within a budget, and which
// monitors to try for them.
//
// It looks at a sample of the pairs. A pair's *need* is the untried columns that separate it.
import ./bits { Plane, each_bit, empty_plane, plane_words }
import ./matrix { Matrix }

// The sample has the first pair from each of this many groups, evenly spread.
pub const sample_size = 64

// Columns are taken 32 at a time, as a *band*, so that a need's bits are as wide as its key.
const band_columns = 32

// The key of a need that's met, or isn't in the sample.
const no_key = u32.max_value()

// Working space, which is kept from step to step.
pub type Needs {
  leaders: List<Plane> = [],  // The first open pair of each group.
  group_count: Size = 0,
  places: [Size; sample_size] = [0; sample_size],
  bands: List<[u32; sample_size]> = [],  // For each band, that part of every need.
  unpaid: List<[u32; band_columns]> = [],
}

pub fn Needs.new() -> Needs { Needs {} }

// Begins a step, and returns how many groups have an open pair.
pub simd fn Needs.count_groups(edit self, matrix: Matrix, open: [Plane]) -> Size {
  @leaders.truncate(open.size)
  @leaders.grow_to(open.size, empty_plane)
  var counts = [0; plane_words]
  for at, pairs in open {
    leaders = matrix.leaders(pairs, at)
    @leaders[at] = leaders
    for k in 0..plane_words { counts[k] += leaders[k].count_ones() }
  }

  @group_count = counts.sum()
  @group_count
}

// Returns the columns of the sample's first smallest need, from the cheapest. Returns none if
// meeting all the needs must cost `budget` or more.
pub simd fn Needs.options(edit self, matrix: Matrix, untried: [u64], budget: Int) -> List<Size>? {
  count = min(@group_count, sample_size)
  if @group_count <= sample_size { @place_all() } else { @place_sample() }

  // A key is a need's size and then its place in the sample, so the least is the first smallest.
  step_bits = u64(count - 1).bit_width()
  affordable = matrix.affordable_columns(budget)
  var keys = try @gather(matrix, count, untried, affordable)
  for step in 0..sample_size {
    keys[step] = if step < count { (keys[step] << step_bits) | u32(step) } else { no_key }
  }

  step_mask = u32(bits.first_bits(step_bits))
  smallest = least(keys) & step_mask
  costs = matrix.costs[..affordable]
  might_fit = if matrix.highest_cost < budget / count {
    true  // No need pays more than that.
  } else if u32.of(budget) is some(small_budget) {
    might_fit_in_lanes(@bands, keys, step_mask, costs, small_budget, edit @unpaid)
  } else {
    might_fit_one_by_one(@bands, keys, step_mask, costs, budget)
  }

  if not might_fit { return none }

  var options = List<Size>()
  for band in 0..2 * untried.size {
    each_bit(@bands[band][smallest], bit => options.push(band_columns * band + bit))
  }

  if not matrix.is_by_cost() { options.sort_by(column => matrix.costs[column]) }
  options
}

inline fn Needs.place_all(edit self) {
  var step: Size = 0
  for at, plane in @leaders {
    for k in 0..plane_words {
      each_bit(plane[k], bit => {
        @places[step] = 64 * (plane_words * at + k) + bit
        step += 1
      })
    }
  }
}

inline fn Needs.place_sample(edit self) {
  var words = [u64(0); sample_size], ranks = [u64(0); sample_size]
  var at: Size = 0, before = 0, leaders = @leaders[0][0], after = leaders.count_ones()
  for step in 0..sample_size {
    rank = step * @group_count / sample_size
    while after <= rank {
      at += 1
      leaders = @leaders[at / plane_words][at % plane_words]
      (before, after) = (after, after + leaders.count_ones())
    }

    (@places[step], words[step], ranks[step]) = (64 * at, leaders, u64(rank - before))
  }

  for eighth in 0..8 {
    var some_words = empty_plane, some_ranks = empty_plane
    for k in 0..8 {
      (some_words[k], some_ranks[k]) = (words[8 * eighth + k], ranks[8 * eighth + k])
    }

    found = bits.nth_set_bits(some_words, some_ranks)
    for k in 0..8 { @places[8 * eighth + k] += Int(found[k] & 63) }
  }
}

// Finds the needs, and returns their sizes. Returns none as soon as one is found to have none of
// the first `affordable` columns.
inline fn Needs.gather(
  edit self,
  matrix: Matrix,
  count: Size,
  untried: [u64],
  affordable: Size,
) -> [u32; sample_size]? {
  @bands.grow_to(2 * untried.size, [0; sample_size])
  var sizes = [u32(0); sample_size], found = [u64(0); sample_size], cheap = [u32(0); sample_size]
  for word, columns in untried {
    matrix.find_needs(@places[..count], word, edit found)
    for half in 0..2 {
      band = 2 * word + half
      band_untried = u32.wrap(columns >> (32 * half))
      var needs = [u32(0); sample_size]
      for step in 0..sample_size {
        needs[step] = u32.wrap(found[step] >> (32 * half)) & band_untried
      }

      for step in 0..sample_size { sizes[step] = sizes[step] + u32(needs[step].count_ones()) }
      @bands[band] = needs

      cheap_columns = u32.wrap(bits.first_bits(affordable - band_columns * band))
      for step in 0..sample_size { cheap[step] |= needs[step] & cheap_columns }
    }

    if 64 * word <= affordable < 64 * (word + 1) {
      for step in 0..sample_size {
        cheap[step] = if step < count { cheap[step] } else { 1 }
      }

      if least(cheap) == 0 { return none }
    }
  }

  sizes
}

inline fn least(keys: [u32; sample_size]) -> u32 {
  var lowest = no_key
  for step in 0..sample_size { lowest = min(lowest, keys[step]) }
  lowest
}

// Whether a lower bound on the cost of meeting the needs is under the budget. Each need in turn,
// from the smallest, pays the same share of every monitor that would meet it, until one is paid for
// in full. No monitor is overpaid, so any choice that meets them all costs at least the sum of the
// shares. A need that has a paid monitor would pay nothing, so it's skipped.
//
// A monitor that costs the whole budget is only paid for once the budget is gone, so its exact cost
// doesn't matter. That lets amounts have narrow lanes, and `costs` leave out the dear columns.
inline fn might_fit_in_lanes(
  bands: [[u32; sample_size]],
  take keys: [u32; sample_size],
  step_mask: u32,
  costs: [Int],
  budget: u32,
  edit unpaid: List<[u32; band_columns]>,
) -> Bool {
  unpaid.clear()
  unpaid.grow_to(costs.size.ceil_div(band_columns), [budget; band_columns])
  for band in 0..unpaid.size {
    edit amounts = unpaid[band]
    for k, cost in costs.chunk_up_to(band, band_columns) {
      amounts[k] = u32(min(cost, Int(budget)))
    }
  }

  var left = budget
  loop {
    key = least(keys)
    if key == no_key { return true }
    step = key & step_mask

    var lowest = [budget; band_columns]
    for band, amounts in unpaid {
      need = bands[band][step]
      for k in 0..band_columns {
        lowest[k] = min(lowest[k], if (need >> k) & 1 == 1 { amounts[k] } else { budget })
      }
    }

    var share = budget
    for k in 0..band_columns { share = min(share, lowest[k]) }
    if share >= left { return false }
    left -= share

    for band in 0..unpaid.size {
      needs = bands[band]
      need = needs[step]
      var amounts = copy unpaid[band], paid: u32 = 0
      for k in 0..band_columns {
        amounts[k] -= if (need >> k) & 1 == 1 { share } else { 0 }
      }

      for k in 0..band_columns {
        paid |= if amounts[k] == 0 { u32(1) << k } else { 0 }
      }

      unpaid[band] = amounts
      drop_met(edit keys, needs, paid)
    }
  }
}

// The same, for a budget that's too large for those lanes.
inline fn might_fit_one_by_one(
  bands: [[u32; sample_size]],
  take keys: [u32; sample_size],
  step_mask: u32,
  costs: [Int],
  budget: Int,
) -> Bool {
  var unpaid = copy costs, left = budget, need = List<Size>()
  loop {
    key = least(keys)
    if key == no_key { return true }
    need.clear()
    for band in 0..costs.size.ceil_div(band_columns) {
      columns = bands[band][key & step_mask] & bits.first_bits(costs.size - band_columns * band)
      each_bit(columns, bit => need.push(band_columns * band + bit))
    }

    paid = need.min_by(column => unpaid[column]) else panic("every need has an affordable column")
    share = unpaid[paid]
    if share >= left { return false }
    left -= share
    for column in need { unpaid[column] -= share }
    drop_met(edit keys, bands[paid / band_columns], u32(1) << (paid % band_columns))
  }
}

inline fn drop_met(edit keys: [u32; sample_size], needs: [u32; sample_size], paid: u32) {
  for step in 0..sample_size {
    keys[step] = if needs[step] & paid != 0 { no_key } else { keys[step] }
  }
}
