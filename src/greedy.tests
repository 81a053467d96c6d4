import random
import ./compare
import ./design { Design }
import ./faults { Pair }
import ./offers { Offer, PricedList }
import ./plain
import ./weights { Weight }

type Percent = Int where 0 <= it <= 100
type FaultCount = Int where 0 <= it <= 80
type OfferCount = Int where 1 <= it <= 70

fn plain_gains(open: [Pair], offered: [Offer], by_fault: [Weight]) -> List<Int> {
  total = plain.weight_of(open, by_fault)
  List.filled_by(offered.size, offer => {
    total - plain.weight_of(plain.left_after(open, offered, [offer]), by_fault)
  })
}

test "each gain stays the weight of the open pairs that the offer separates, with a table or without" (
  seed: u64,
  fault_count: FaultCount,
  offer_count: OfferCount,
  definite: Percent,
) {
  var rng = random.new(seed)
  craft = plain.invent_spacecraft(edit rng, fault_count, 4, 3, 90)
  offered = plain.invent_offers(edit rng, offer_count, fault_count, definite)
  by_fault = plain.invent_weights(edit rng, fault_count)
  added = List.filled_by(3, _ => Size(rng.below(offer_count)))

  before = plain.lookalikes(craft)
  after = plain.left_after(before, offered, added)

  lookalikes = compare.find_lookalikes(Design.of(craft))
  list = Frozen.of(PricedList.of(offered, fault_count))
  for max_table_bits in [0, cover.default_max_table_bits] {
    whole = Frozen.of(Cover(lookalikes, list, max_table_bits))
    var gains = Gains(whole, Weights { by_fault }, plain_gains(before, offered, by_fault))
    for offer in added { _ = gains.add(offer) }
    expect gains.by_offer == plain_gains(after, offered, by_fault)
    expect gains.gained == plain.weight_of(before, by_fault) - plain.weight_of(after, by_fault)
  }
}
