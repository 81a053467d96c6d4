import random
import ./fixtures { Cents, Percent, packed }
import ./plain

type OfferCount = Int where 0 <= it <= 12

test "the choice from a short list is the best, with nothing to spare" (
  seed: u64,
  offer_count: OfferCount,
  definite: Percent,
  cents: Cents,
) {
  var rng = random.new(seed)
  fault_count = 2 + rng.below(9)
  craft = plain.invent_spacecraft(edit rng, fault_count, 1, 3, 50)
  offered = plain.invent_offers(edit rng, offer_count, fault_count, definite)
  by_fault = plain.invent_weights(edit rng, fault_count)
  (all_pairs, budget) = (plain.lookalikes(craft), Price.units(cents))

  (lookalikes, list) = packed(craft, offered)
  chosen = best_within(budget, lookalikes, list, Weights { by_fault })
  expect plain.rank_of(all_pairs, offered, by_fault, chosen)
    == plain.best_rank(all_pairs, offered, by_fault, budget)

  left = plain.left_after(all_pairs, offered, chosen)
  for offer in chosen {
    expect plain.left_after(all_pairs, offered, chosen.filter(at => at != offer)) != left
  }
}
