// The layout for pairs that are too many for a table, or whose groups are quicker to test. Each
// group has a word of places, and what an offer separates is worked out as it's needed.
part of cover

type Untabled {
  groups: List<Group>,
  separators: List<Separator>,

  // The planes that each offer *reaches*, by separating a pair there. A monitor for one unit
  // reaches few of them. They're in blocks of 512, with a bit for each.
  reach: List<List<Plane>>,
}

// Also returns the places that have a pair.
fn lay_out_untabled(pairs: PairSet, list: PricedList) -> (Layout, List<Plane>) {
  var groups = List<Group>()
  groups.reserve_exact(pairs.group_count())
  for part in pairs.parts { groups.extend(part) }
  var everything = List.filled(groups.size.ceil_div(plane_words), empty_plane)
  for at, group in groups {
    everything[at / plane_words][at % plane_words] = group.seconds
  }

  reach = parallel.filled_by(everything.size.ceil_div(plane_bits), block => {
    reach_in(groups.chunk_up_to(block, plane_bits * plane_words), list)
  })

  (:untabled(Untabled { groups, separators: list.separators(), reach }), everything)
}

// For each offer, returns the planes that it reaches, among those of one block's groups.
simd fn reach_in(groups: [Group], list: PricedList) -> List<Plane> {
  width = list.width()
  var needs = List.filled(groups.size.ceil_div(plane_words) * width, u64(0))
  var need = List.filled(width, u64(0))
  for at, group in groups {
    edit joined = needs.chunk(at / plane_words, width)
    each_bit(group.seconds, bit => {
      list.find_need(group.first, 64 * Int(group.word) + bit, edit need)
      for k in 0..width { joined[k] |= need[k] }
    })
  }

  planes_by_offer(needs, list)
}

inline fn Untabled.pair_at(self, place: Size) -> Pair {
  group = @groups[place / 64]
  Pair { first: group.first, second: 64 * Int(group.word) + place % 64 }
}

inline fn Untabled.reaches(self, offer: Size, at: Size) -> Bool {
  bits.get_bit(@reach[at / plane_bits][offer], at % plane_bits)
}

inline fn Untabled.each_reached<E>(
  self,
  offer: Size,
  start: Size,
  count: Size,
  visit: fn(Size) fails E,
) {
  for block in 0..count.ceil_div(plane_bits) {
    for k, word in @reach[start / plane_bits + block][offer] {
      each_bit(word, bit => visit(plane_bits * block + 64 * k + bit))
    }
  }
}

inline fn Untabled.separated(self, offer: Size, at: Size) -> Plane {
  separated_in(@groups.chunk_up_to(at, plane_words), @separators[offer])
}

fn separated_in(groups: [Group], separator: Separator) -> Plane {
  var plane = empty_plane
  for k, group in groups { plane[k] = separator.separated(group) }
  plane
}

inline fn Untabled.add_groups(self, plane: Plane, at: Size, edit groups: List<Group>) {
  for k, word in plane {
    if word != 0 {
      groups.push(Group { ..@groups[at * plane_words + k], seconds: word })
    }
  }
}
