import random
import ./fixtures { Percent, cover_of }
import ./plain

test "the clusters are the offers that share pairs" (seed: u64, definite: Percent) {
  var rng = random.new(seed)
  offer_counts = List.filled_by(3, _ => Size([1, 4, 13, 66][rng.below(4)]))
  (craft, offered) = plain.invent_subsystems(edit rng, offer_counts, 4, definite)
  whole = cover_of(craft, offered)
  pair_counts = List.filled_by(offered.size, at => whole.count_separated(at, whole.everything))
  expect find(greedy.choose_by_value(whole, pair_counts), pair_counts)
    == plain.clusters(plain.lookalikes(craft), offered).sorted()
}
