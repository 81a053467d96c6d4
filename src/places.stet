// Gives each look-alike pair a *place*, so that a set of pairs is a list of planes. The pairs stay
// in order, and those of one group always share a word.
import ./bits { Plane, empty_plane, plane_bits, plane_words }

// Hands out places to one group after another.
pub type Places {
  pub readonly used: List<Plane> = [],
  pub readonly group_starts: List<Plane> = [],  // The first place of each group.
  count: Size = 0,
}

pub fn Places.new() -> Places { Places {} }

// Returns the group's first place.
pub inline fn Places.add_group(edit self, size: Int) -> Size {
  require 1 <= size <= 64

  start = if @count % 64 + size > 64 { @count.round_up(64) } else { @count }
  if start % plane_bits == 0 {
    @used.push(empty_plane)
    @group_starts.push(empty_plane)
  }

  bits.set_bit(edit @group_starts[start / plane_bits], start % plane_bits)
  @used[start / plane_bits][start / 64 % plane_words] |= bits.first_bits(size) <<% (start % 64)
  @count = start + size
  start
}

// Returns the first of each group's pairs, among those in one plane of places.
pub inline fn leaders_of(pairs: Plane, group_starts: Plane) -> Plane {
  // Taking one from a group clears its lowest set bit. Its last place is set, to end the borrow.
  var leaders = empty_plane
  for k in 0..plane_words {
    leaders[k] = pairs[k] & ~((pairs[k] | (group_starts[k] >> 1)) -% group_starts[k])
  }

  leaders
}
