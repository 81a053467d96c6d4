// Picks the extra monitors that separate the most weight within a budget.
import ./audit { is_separable }
import ./cheapest { Outcome }
import ./cover { Cover }
import ./knapsack
import ./offers { Price, PricedList }
import ./pairs { PairSet }
import ./proposal { Proposal }
import ./propose
import ./scales { Scales }
import ./subsets
import ./weights { Weights }

// `inseparable` has those of the proposal's left pairs that no money would separate.
pub data Purchase { proposal: Proposal, inseparable: PairSet }

// As in propose.stet, the claims hold because each choice is audited.
pub fn spend(
  budget: Price,
  lookalikes: PairSet,
  list: Frozen<PricedList>,
  weights: Weights,
) -> Purchase {
  // The monitors that I'm asked to buy cost no more than my budget.
  claim result.proposal.total <= budget
  claim result.proposal.adds_up(list)

  claim result.proposal.has_no_repeat()
  claim result.proposal.has_no_spare(lookalikes, list)
  claim result.proposal.tells_what_is_left(lookalikes, list)
  claim result.proposal.left.keeps_order_of(lookalikes)
  claim result.proposal.leaves_no_money_idle(list, budget)

  // A pair is called inseparable just when it's left and nothing on the list separates it.
  claim every first: Int {
    every second: Int {
      result.inseparable.has(first, second)
        == (result.proposal.left.has(first, second) and not is_separable(list, first, second))
    }
  }

  claim result.inseparable.keeps_order_of(lookalikes)

  // The choice from a short list is always called the best.
  claim if list.names.size <= 12 { result.proposal.is_best }

  // If the money covers all that the list can do, the best choice is the cheapest that does it all.
  unlimited = propose.propose(lookalikes, list)
  if unlimited.total <= budget {
    return Purchase { proposal: unlimited, inseparable: unlimited.left }
  }

  whole = Frozen.of(Cover(lookalikes, list, cover.default_max_table_bits))
  outcome = if list.names.size <= subsets.max_offers {
    Outcome { chosen: subsets.best_within(budget, lookalikes, list, weights), is_best: true }
  } else {
    knapsack.choose(Scales(whole, weights), budget.units)
  }

  pair_counts = List.filled_by(list.names.size, at => whole.count_separated(at, whole.everything))
  proposal = Proposal.of(outcome, pair_counts, lookalikes, list, budget)
  Purchase { proposal, inseparable: take unlimited.left }
}
