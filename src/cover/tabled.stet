// The layout for a moderate number of pairs. They're packed closely, and a table says what each
// offer separates.
part of cover

data FaultPair { first: u32, second: u32 }

type Tabled {
  placed: List<FaultPair>,    // The pair at each place.
  group_starts: List<Plane>,  // The first place of each group.
  table: List<List<Plane>>,   // For each plane of places, what each offer separates.
}

// Also returns the places that have a pair.
fn lay_out_tabled(pairs: PairSet, pair_count: Int, list: PricedList) -> (Layout, List<Plane>) {
  var places = Places(), placed = List<FaultPair>()
  placed.reserve(pair_count + pair_count / 8)
  for part in pairs.parts {
    for group in part {
      start = places.add_group(group.seconds.count_ones())

      // An unused place holds a fault and itself, which nothing separates.
      if start > placed.size { placed.grow_to(start, FaultPair { first: 0, second: 0 }) }
      each_bit(group.seconds, bit => {
        placed.push(FaultPair { first: group.first, second: 64 * group.word + u32(bit) })
      })
    }
  }

  table = parallel.filled_by(places.used.size, at => {
    separated_by_each(placed.chunk_up_to(at, plane_bits), list)
  })

  (:tabled(Tabled { placed, group_starts: places.group_starts, table }), places.used)
}

// For each offer, returns what it separates among the pairs of one plane.
simd fn separated_by_each(placed: [FaultPair], list: PricedList) -> List<Plane> {
  width = list.width()
  var needs = List.filled(placed.size * width, u64(0))
  for at, pair in placed {
    list.find_need(pair.first, pair.second, edit needs.chunk(at, width))
  }

  planes_by_offer(needs, list)
}

inline fn Tabled.pair_at(self, place: Size) -> Pair {
  pair = @placed[place]
  Pair { first: pair.first, second: pair.second }
}

inline fn Tabled.add_groups(self, plane: Plane, at: Size, edit groups: List<Group>) {
  for k, word in plane {
    each_bit(word, bit => pairs.add_pair(edit groups, @pair_at(plane_bits * at + 64 * k + bit)))
  }
}
