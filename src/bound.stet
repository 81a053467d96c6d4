// One step of the search: whether the open pairs might be separated within a budget, and which
// monitors to try for them.
//
// It looks at a sample of the pairs. A pair's *need* is the untried columns that separate it.
import masks
import ./bits { Plane, each_bit, empty_plane, plane_words }
import ./cover { Cover }

// The sample has the first pair from each of this many groups, evenly spread.
pub const sample_size = 64

// Working space, which is kept from step to step.
pub type Needs {
  leaders: List<Plane> = [],  // The first open pair of each group.
  group_count: Size = 0,
  places: [Size; sample_size] = [0; sample_size],
  words: List<[u64; sample_size]> = [],  // For each word of columns, that word of every need.
  sizes: [u32; sample_size] = [0; sample_size],
  unpaid: List<Int> = [],
}

pub fn Needs.new() -> Needs { Needs {} }

// Begins a step, and returns how many groups have an open pair.
pub simd fn Needs.count_groups(edit self, cover: Cover, open: [Plane]) -> Size {
  @leaders.truncate(open.size)
  @leaders.grow_to(open.size, empty_plane)
  var counts = [0; plane_words]
  for at, pairs in open {
    leaders = cover.leaders(pairs, at)
    @leaders[at] = leaders
    for k in 0..plane_words { counts[k] += leaders[k].count_ones() }
  }

  @group_count = counts.sum()
  @group_count
}

// Returns the columns of the sample's first smallest need, from the cheapest. Returns none if
// meeting all the needs must cost `budget` or more.
pub simd fn Needs.options(edit self, cover: Cover, untried: [u64], budget: Int) -> List<Size>? {
  count = min(@group_count, sample_size)
  if @group_count <= sample_size { @place_all() } else { @place_sample() }

  affordable = cover.affordable_columns(budget)
  if not @gather(cover, count, untried, affordable) { return none }

  sampled = bits.first_bits(count)
  smallest = masks.first_set_bit(@smallest_of(sampled))
  @unpaid.clear()
  @unpaid.extend(cover.costs[..affordable])
  if not @might_fit(sampled, budget) { return none }

  var options = List<Size>()
  for word in 0..untried.size {
    each_bit(@words[word][smallest], bit => options.push(64 * word + bit))
  }

  if not cover.is_by_cost() { options.sort_by(column => cover.costs[column]) }
  options
}

inline fn Needs.place_all(edit self) {
  var step: Size = 0
  for at, plane in @leaders {
    for k in 0..plane_words {
      each_bit(plane[k], bit => {
        @places[step] = 64 * (plane_words * at + k) + bit
        step += 1
      })
    }
  }
}

inline fn Needs.place_sample(edit self) {
  var word: Size = 0, before: Size = 0, leaders = @leaders[0][0]
  for step in 0..sample_size {
    rank = step * @group_count / sample_size
    while before + leaders.count_ones() <= rank {
      before += leaders.count_ones()
      word += 1
      leaders = @leaders[word / plane_words][word % plane_words]
    }

    @places[step] = 64 * word + bits.nth_set_bit(leaders, rank - before)
  }
}

// Finds the needs and their sizes. Returns false if one has none of the first `affordable` columns.
inline fn Needs.gather(
  edit self,
  cover: Cover,
  count: Size,
  untried: [u64],
  affordable: Size,
) -> Bool {
  @words.grow_to(untried.size, [0; sample_size])
  @sizes = [0; sample_size]
  var unmet = bits.first_bits(count)
  for word, columns in untried {
    if unmet != 0 and 64 * word >= affordable { return false }
    edit needs = @words[word]
    cover.find_needs(@places[..count], word, edit needs)
    cheap = bits.first_bits(affordable - 64 * word)
    for step in 0..sample_size { needs[step] &= columns }
    unmet &= masks.bitmask_x64(step => needs[step] & cheap == 0)
    for step in 0..sample_size { @sizes[step] += u32(needs[step].count_ones()) }
  }

  unmet == 0
}

// Returns those of the steps whose needs are the smallest.
inline fn Needs.smallest_of(self, steps: u64) -> u64 {
  var least = u32.max_value()
  for step in 0..sample_size {
    least = min(least, if (steps >> step) & 1 == 1 { @sizes[step] } else { u32.max_value() })
  }

  steps & masks.bitmask_x64(step => @sizes[step] == least)
}

// Whether a lower bound on the cost of meeting the needs is under the budget. Each need in turn,
// from the smallest, pays the same share of every monitor that would meet it, until one is paid for
// in full. No monitor is overpaid, so any choice that meets them all costs at least the sum of the
// shares.
//
// A monitor that costs the whole budget is only paid for once the budget is gone, so `unpaid` may
// leave it out. A need that has a paid monitor would pay nothing, so it's skipped.
inline fn Needs.might_fit(edit self, sampled: u64, budget: Int) -> Bool {
  words = @words[..@unpaid.size.ceil_div(64)]
  var waiting = sampled, next: u64 = 0, total = 0
  while waiting != 0 {
    if next == 0 { next = @smallest_of(waiting) }
    step = masks.first_set_bit(next)
    var share = Int.max_value(), paid: Size = 0
    for word, needs in words {
      each_bit(needs[step] & bits.first_bits(@unpaid.size - 64 * word), bit => {
        column = 64 * word + bit
        paid = if @unpaid[column] <= share { column } else { paid }
        share = min(share, @unpaid[column])
      })
    }

    total += share
    if total >= budget { return false }
    for word, needs in words {
      each_bit(needs[step] & bits.first_bits(@unpaid.size - 64 * word), bit => {
        @unpaid[64 * word + bit] -= share
      })
    }

    paid_bit = u64(1) << (paid % 64)
    waiting &= masks.bitmask_x64(other => words[paid / 64][other] & paid_bit == 0)
    next &= waiting
  }

  true
}
