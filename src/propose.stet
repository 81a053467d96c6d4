// Picks extra monitors that separate every look-alike pair that the priced list can.
import parallel
import ./audit { is_separable }
import ./bits { is_set }
import ./cheapest { Outcome }
import ./clusters { SmallSize }
import ./cover { Cover }
import ./greedy
import ./offers { Price, PricedList }
import ./pairs { PairSet }
import ./spares { without_spares }
import ./subsets

// The search of the whole list gives up after this much work, and its large clusters then share as
// much again. Changing it, or how work is counted, changes some proposals.
const default_max_work = 200_000_000

// `offer` is a position in the priced list. `pair_count` includes pairs that other picks separate
// too.
pub data Pick { offer: Size, pair_count: Int }

// The picks are in the priced list's order. `left` has the pairs that would still look alike.
// The best choice is the cheapest of those that separate the most.
pub data Proposal { picks: List<Pick>, total: Price, is_best: Bool, left: PairSet }

pub spec fn Proposal.has(self, offer: Int) -> Bool {
  any pick in @picks { pick.offer == offer }
}

// The proved claims hold because each choice is audited, and a bad one ends the program. That the
// search makes a good one is only tested.
pub fn propose(
  lookalikes: PairSet,
  list: Frozen<PricedList>,
  max_work: Int = default_max_work,
  max_table_bits: Int = cover.default_max_table_bits,
  max_small: SmallSize = subsets.max_offers,
) -> Proposal {
  // The proposed monitors separate every pair that the priced list can.
  claim every first: Int {
    every second: Int {
      if lookalikes.has(first, second) and is_separable(list, first, second) {
        any offer in 0..list.names.size {
          result.has(offer) and list.separates(offer, first, second)
        }
      }
    }
  }

  // The pairs that are left are just the others.
  claim every first: Int {
    every second: Int {
      result.left.has(first, second)
        == (lookalikes.has(first, second) and not is_separable(list, first, second))
    }
  }

  // They stay in order, so none is repeated.
  claim if pairs.are_parts_in_order(lookalikes.parts) {
    pairs.are_parts_in_order(result.left.parts)
  }

  // Each proposed monitor separates a pair that no other proposed monitor does.
  claim every offer: Int {
    if result.has(offer) {
      any first: Int {
        any second: Int {
          lookalikes.has(first, second) and result.relies_on(offer, list, first, second)
        }
      }
    }
  }

  // No monitor is proposed twice, and the total is what they cost.
  claim every later in 0..result.picks.size {
    every earlier in 0..later { result.picks[earlier].offer < result.picks[later].offer }
  }

  claim every pick in result.picks { pick.offer < list.prices.size }
  claim result.total == result.picks.sum(pick => list.prices[pick.offer])

  // If it's called the cheapest, no subset that does as well costs less. That's tried for short
  // lists.
  tested claim if result.is_best and list.names.size <= 8 {
    every subset in 0..1 << list.names.size {
      price_of(subset, list) >= result.total.units
        or audit.pairs_left(lookalikes, list, [u64(subset)], [~u64(0)]) is none
    }
  }

  whole = Frozen.of(Cover(lookalikes, list, max_table_bits))
  (outcome, pair_counts) = choose(whole, max_work, max_small)
  Proposal.of(outcome, pair_counts, lookalikes, list, none)
}

// Audits a choice, and ends the program if it's a bad one.
pub fn Proposal.of(
  outcome: Outcome,
  pair_counts: [Int],
  lookalikes: PairSet,
  list: PricedList,
  budget: Price?,
) -> Proposal {
  claim result.is_best == outcome.is_best
  claim if budget is some(most) { result.total <= most }

  // The pairs that are left are just those that no proposed monitor separates, in order.
  claim every first: Int {
    every second: Int {
      result.left.has(first, second)
        == (lookalikes.has(first, second) and not result.separates(list, first, second))
    }
  }

  claim if pairs.are_parts_in_order(lookalikes.parts) {
    pairs.are_parts_in_order(result.left.parts)
  }

  // No offer that the money left would buy separates one of them.
  claim every first: Int {
    every second: Int {
      every offer in 0..list.names.size {
        if result.left.has(first, second) and list.separates(offer, first, second) {
          budget is some(most) and result.total + list.prices[offer] > most
        }
      }
    }
  }

  // Each proposed monitor separates a pair that no other proposed monitor does.
  claim every offer: Int {
    if result.has(offer) {
      any first: Int {
        any second: Int {
          lookalikes.has(first, second) and result.relies_on(offer, list, first, second)
        }
      }
    }
  }

  // No monitor is proposed twice, and the total is what they cost.
  claim every later in 0..result.picks.size {
    every earlier in 0..later { result.picks[earlier].offer < result.picks[later].offer }
  }

  claim every pick in result.picks { pick.offer < list.prices.size }
  claim result.total == result.picks.sum(pick => list.prices[pick.offer])

  row = list.row_for(outcome.chosen)
  picks = picks_in(row, pair_counts, list.names.size)
  total = picks.sum(pick => list.prices[pick.offer])
  if budget is some(most) and total > most { panic("the chosen monitors are over the budget") }

  affordable = list.row_for(list.offers_within(budget.map(most => most - total)))
  left = audit.pairs_left(lookalikes, list, row, affordable) else panic(
    "the chosen monitors miss a pair that an affordable offer separates, or one is spare"
  )

  proposal = Proposal { picks, total, is_best: outcome.is_best, left }
  prove every offer: Int {
    proposal.has(offer) == (offer < list.names.size and is_set(row, offer))
  }

  prove every offer: Int {
    every first: Int {
      every second: Int {
        if audit.is_alone(list, row, offer, first, second) {
          proposal.relies_on(offer, list, first, second)
        }
      }
    }
  }

  proposal
}

pub spec fn Proposal.separates(self, list: PricedList, first: Int, second: Int) -> Bool {
  any offer in 0..list.names.size { @has(offer) and list.separates(offer, first, second) }
}

pub spec fn Proposal.relies_on(
  self,
  offer: Int,
  list: PricedList,
  first: Int,
  second: Int,
) -> Bool {
  opaque
  list.separates(offer, first, second) and every other in 0..list.names.size {
    other == offer or not (@has(other) and list.separates(other, first, second))
  }
}

// In hundredths. The subset has a bit for each offer.
spec fn price_of(subset: Int, list: PricedList) -> Int {
  range_list(0, list.prices.size)
    .sum(offer => if subset / (1 << offer) % 2 == 1 { list.prices[offer].units } else { 0 })
}

fn picks_in(row: [u64], pair_counts: [Int], offer_count: Size) -> List<Pick> {
  claim every offer: Int {
    (any pick in result { pick.offer == offer }) == (offer < offer_count and is_set(row, offer))
  }

  // No monitor is proposed twice.
  claim every later in 0..result.size {
    every earlier in 0..later { result[earlier].offer < result[later].offer }
  }

  var picks = List<Pick>()
  for next in 0..offer_count {
    invariant every pick in picks { pick.offer < next and is_set(row, pick.offer) }

    if bits.get_bit(row, next) {
      picks.push(Pick { offer: next, pair_count: pair_counts[next] })
    }
  }

  picks
}

// Makes a good choice quickly, and then searches for a cheaper one: first in the whole list, and if
// that stops early, in each cluster. Also returns how many pairs each offer separates.
fn choose(whole: Frozen<Cover>, max_work: Int, max_small: SmallSize) -> (Outcome, List<Int>) {
  separable = whole.separated_by_any(List.filled_by(whole.offer_count(), at => Size(at)))
  pair_counts = parallel.filled_by(whole.offer_count(), at => whole.count_separated(at, separable))
  steps = greedy.choose_by_value(whole, pair_counts)
  first_try = without_spares(steps.map(step => step.offer), whole)
  var outcome = cheapest.improve(first_try, whole, separable, max_work)
  if outcome.chosen != first_try { outcome.chosen = without_spares(outcome.chosen, whole) }
  if outcome.is_best { return (outcome, pair_counts) }

  // A list that's one large cluster would only get the same search again.
  linked = clusters.find(steps, pair_counts)
  if linked.size == 1 and linked[0].size > max_small { return (outcome, pair_counts) }

  known = outcome.chosen.sorted()
  outcome = clusters.improve(known, linked, whole, max_small, max_work)
  if outcome.chosen != known { outcome.chosen = without_spares(outcome.chosen, whole) }
  (outcome, pair_counts)
}
