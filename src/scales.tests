import random
import ./fixtures { Many, cover_of }
import ./plain

test "the pairs weigh what they do one by one, with a table or without" (
  seed: u64,
  fault_count: Many,
) {
  var rng = random.new(seed)
  craft = plain.invent_spacecraft(edit rng, fault_count, rng.below(8), 3, 90)
  offered = plain.invent_offers(edit rng, 2, fault_count, 80)
  by_fault = plain.invent_weights(edit rng, fault_count)
  left = [0, 1, 2].map(count => {
    plain.left_after(plain.lookalikes(craft), offered, List.filled_by(count, at => Size(at)))
  })

  for max_table_bits in [0, cover.default_max_table_bits] {
    scales = Scales(cover_of(craft, offered, max_table_bits), Weights { by_fault })
    var open = copy scales.cover.everything
    for offer in 0..2 {
      (before, after) =
        (plain.weight_of(left[offer], by_fault), plain.weight_of(left[offer + 1], by_fault))
      expect scales.weigh(open) == before
      expect scales.weigh_separated(offer, open) == before - after
      scales.cover.remove_separated(offer, edit open)
    }
  }
}
