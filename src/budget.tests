import random
import ./fixtures { Percent, packed }
import ./plain

type OfferCount = Int where 0 <= it <= 70

// The budget is within a hundredth of the price, since that's where the answer changes.
test "a budget that covers the proposal without one separates as much, for no more" (
  seed: u64,
  offer_count: OfferCount,
  definite: Percent,
) {
  set_time_limit(120s)
  var rng = random.new(seed)
  craft = plain.invent_spacecraft(edit rng, 8, 1, 3, 50)
  offered = plain.invent_offers(edit rng, offer_count, 8, definite)
  weighed = Weights { by_fault: plain.invent_weights(edit rng, 8) }
  (lookalikes, list) = packed(craft, offered)
  unlimited = propose.propose(lookalikes, list)

  for extra in -1..=1 {
    budget = unlimited.total + Price.units(extra)
    if budget < 0 { continue }
    Purchase { proposal, inseparable } = spend(budget, lookalikes, list, weighed)
    expect proposal.total <= budget and proposal.total <= unlimited.total
    expect (proposal.left.list() == inseparable.list()) == (extra >= 0)
    expect inseparable == unlimited.left
  }
}
