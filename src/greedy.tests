import random
import ./faults { Pair, Response }
import ./fixtures { Percent, cover_of }
import ./offers { Offer, PricedList }
import ./pairs { Group }
import ./plain
import ./weights { Weight }

type FaultCount = Int where 0 <= it <= 80
type OfferCount = Int where 1 <= it <= 70

fn plain_gains(open: [Pair], offered: [Offer], by_fault: [Weight]) -> List<Int> {
  total = plain.weight_of(open, by_fault)
  List.filled_by(offered.size, offer => {
    total - plain.weight_of(plain.left_after(open, offered, [offer]), by_fault)
  })
}

test "each gain stays the weight of the open pairs that the offer separates, with a table or without" (
  seed: u64,
  fault_count: FaultCount,
  offer_count: OfferCount,
  definite: Percent,
) {
  var rng = random.new(seed)
  craft = plain.invent_spacecraft(edit rng, fault_count, 4, 3, 90)
  offered = plain.invent_offers(edit rng, offer_count, fault_count, definite)
  by_fault = plain.invent_weights(edit rng, fault_count)
  added = List.filled_by(3, _ => Size(rng.below(offer_count)))

  before = plain.lookalikes(craft)
  after = plain.left_after(before, offered, added)

  for max_table_bits in [0, cover.default_max_table_bits] {
    whole = cover_of(craft, offered, max_table_bits)
    var gains = Gains(whole, Weights { by_fault }, plain_gains(before, offered, by_fault))
    for offer in added { _ = gains.add(offer) }
    expect gains.by_offer == plain_gains(after, offered, by_fault)
    expect gains.gained == plain.weight_of(before, by_fault) - plain.weight_of(after, by_fault)
  }
}

test "the heaviest weights add up exactly, over several batches of full groups" {
  set_time_limit(120s)
  responses = List.filled(200, Response.trips) + List.filled(120, Response.quiet)
  list = PricedList.of([Offer { name: "x", price: 1, responses }], 320)
  groups = List.filled_by(200, first => Group { first: u32(first), word: 4, seconds: ~u64(0) })
  expect list.weigh_each(groups, Weights { by_fault: List.filled(320, 1_000_000) })
    == [200 * 64 * 1_000_000]
}
