// Picks extra monitors that separate every look-alike pair that the priced list can.
import parallel
import ./audit { is_separable }
import ./cheapest { Outcome }
import ./clusters { SmallClusterSize }
import ./cover { Cover }
import ./greedy
import ./offers { PricedList }
import ./pairs { PairSet }
import ./proposal { Proposal }
import ./spares { without_spares }
import ./subsets

// The search of the whole list gives up after this much work, and its large clusters then share as
// much again. Changing it, or how work is counted, changes some proposals.
const default_max_work = 200_000_000

// The claims on what's separated hold because each choice is audited, and a bad one ends the
// program. That the search makes a good one is only tested.
pub fn propose(
  lookalikes: PairSet,
  list: Frozen<PricedList>,
  max_work: Int = default_max_work,
  max_table_bits: Int = cover.default_max_table_bits,
  max_small_cluster: SmallClusterSize = subsets.max_offers,
) -> Proposal {
  // The proposed monitors separate every pair that the priced list can.
  claim every first: Int {
    every second: Int {
      if lookalikes.has(first, second) and is_separable(list, first, second) {
        any offer in 0..list.names.size {
          result.has(offer) and list.separates(offer, first, second)
        }
      }
    }
  }

  // The pairs that are left are just the others.
  claim every first: Int {
    every second: Int {
      result.left.has(first, second)
        == (lookalikes.has(first, second) and not is_separable(list, first, second))
    }
  }

  claim result.left.keeps_order_of(lookalikes)
  claim result.has_no_repeat()
  claim result.adds_up(list)
  claim result.has_no_spare(lookalikes, list)

  // A short list has only small clusters, so its proposal is always called the cheapest.
  claim if list.names.size <= max_small_cluster { result.is_best }

  // If it's called the cheapest, no subset that does as well costs less. That's tried for short
  // lists.
  tested claim if result.is_best and list.names.size <= 8 {
    every subset in 0..1 << list.names.size {
      price_of(subset, list) >= result.total.units
        or audit.pairs_left(lookalikes, list, [u64(subset)], [~u64(0)]) is none
    }
  }

  whole = Frozen.of(Cover(lookalikes, list, max_table_bits))
  (outcome, pair_counts) = choose(whole, max_work, max_small_cluster)
  Proposal.of(outcome, pair_counts, lookalikes, list, none)
}

// In hundredths. The subset has a bit for each offer.
spec fn price_of(subset: Int, list: PricedList) -> Int {
  range_list(0, list.prices.size)
    .sum(offer => if subset / (1 << offer) % 2 == 1 { list.prices[offer].units } else { 0 })
}

// Makes a good choice quickly, and then searches for a cheaper one: first in the whole list, and if
// that stops early, in each cluster. Also returns how many pairs each offer separates.
fn choose(
  whole: Frozen<Cover>,
  max_work: Int,
  max_small_cluster: SmallClusterSize,
) -> (Outcome, List<Int>) {
  claim if whole.offer_count() <= max_small_cluster { result.0.is_best }

  separable = whole.separated_by_any(List.filled_by(whole.offer_count(), at => Size(at)))
  pair_counts = parallel.filled_by(whole.offer_count(), at => whole.count_separated(at, separable))
  steps = greedy.choose_by_value(whole, pair_counts)
  first_try = without_spares(steps.map(step => step.offer), whole)
  var outcome = cheapest.improve(first_try, whole, separable, max_work)
  if outcome.chosen != first_try { outcome.chosen = without_spares(outcome.chosen, whole) }
  if outcome.is_best { return (outcome, pair_counts) }

  // A list that's one large cluster would only get the same search again.
  linked = clusters.find(steps, pair_counts)
  if linked.size == 1 and linked[0].size > max_small_cluster { return (outcome, pair_counts) }

  known = outcome.chosen.sorted()
  outcome = clusters.improve(known, linked, whole, max_small_cluster, max_work)
  if outcome.chosen != known { outcome.chosen = without_spares(outcome.chosen, whole) }
  (outcome, pair_counts)
}
