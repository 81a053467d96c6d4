// A choice of monitors that has passed the audit, and the rules that it keeps.
import ./audit
import ./bits { is_set }
import ./cheapest { Outcome }
import ./offers { Price, PricedList }
import ./pairs { PairSet }

// `offer` is a position in the priced list. `pair_count` includes pairs that other picks separate
// too.
pub data Pick { offer: Size, pair_count: Int }

// The picks are in the priced list's order. `left` has the pairs that would still look alike.
// The best choice is the cheapest of those that separate the most.
pub data Proposal { picks: List<Pick>, total: Price, is_best: Bool, left: PairSet }

pub spec fn Proposal.has(self, offer: Int) -> Bool {
  any pick in @picks { pick.offer == offer }
}

pub spec fn Proposal.separates(self, list: PricedList, first: Int, second: Int) -> Bool {
  any offer in 0..list.names.size { @has(offer) and list.separates(offer, first, second) }
}

pub spec fn Proposal.relies_on(
  self,
  offer: Int,
  list: PricedList,
  first: Int,
  second: Int,
) -> Bool {
  opaque
  list.separates(offer, first, second) and every other in 0..list.names.size {
    other == offer or not (@has(other) and list.separates(other, first, second))
  }
}

// No monitor is proposed twice.
pub spec fn Proposal.has_no_repeat(self) -> Bool {
  every later in 0..@picks.size {
    every earlier in 0..later { @picks[earlier].offer < @picks[later].offer }
  }
}

// The proposed monitors are on the list, and the total is what they cost.
pub spec fn Proposal.adds_up(self, list: PricedList) -> Bool {
  (every pick in @picks { pick.offer < list.prices.size })
    and @total == @picks.sum(pick => list.prices[pick.offer])
}

// Each proposed monitor separates a pair that no other proposed monitor does.
pub spec fn Proposal.has_no_spare(self, lookalikes: PairSet, list: PricedList) -> Bool {
  every offer: Int {
    if @has(offer) {
      any first: Int {
        any second: Int {
          lookalikes.has(first, second) and @relies_on(offer, list, first, second)
        }
      }
    }
  }
}

// The pairs that are left are just those that no proposed monitor separates.
pub spec fn Proposal.tells_what_is_left(self, lookalikes: PairSet, list: PricedList) -> Bool {
  every first: Int {
    every second: Int {
      @left.has(first, second)
        == (lookalikes.has(first, second) and not @separates(list, first, second))
    }
  }
}

// No offer that the money left would buy separates a pair that's left. With no budget, that's any
// offer at all.
pub spec fn Proposal.leaves_no_money_idle(self, list: PricedList, budget: Price?) -> Bool {
  every first: Int {
    every second: Int {
      every offer in 0..list.names.size {
        if @left.has(first, second) and list.separates(offer, first, second) {
          budget is some(most) and @total + list.prices[offer] > most
        }
      }
    }
  }
}

// Audits a choice, and ends the program if it's a bad one.
pub fn Proposal.of(
  outcome: Outcome,
  pair_counts: [Int],
  lookalikes: PairSet,
  list: PricedList,
  budget: Price?,
) -> Proposal {
  claim result.is_best == outcome.is_best
  claim if budget is some(most) { result.total <= most }
  claim result.has_no_repeat()
  claim result.adds_up(list)
  claim result.has_no_spare(lookalikes, list)
  claim result.tells_what_is_left(lookalikes, list)
  claim result.left.keeps_order_of(lookalikes)
  claim result.leaves_no_money_idle(list, budget)

  row = list.row_for(outcome.chosen)
  picks = picks_in(row, pair_counts, list.names.size)
  total = picks.sum(pick => list.prices[pick.offer])
  if budget is some(most) and total > most { panic("the chosen monitors are over the budget") }

  affordable = list.row_for(list.offers_within(budget.map(most => most - total)))
  left = audit.pairs_left(lookalikes, list, row, affordable) else panic(
    "the chosen monitors miss a pair that an affordable offer separates, or one is spare"
  )

  proposal = Proposal { picks, total, is_best: outcome.is_best, left }
  prove every offer: Int {
    proposal.has(offer) == (offer < list.names.size and is_set(row, offer))
  }

  prove every offer: Int {
    every first: Int {
      every second: Int {
        if audit.is_alone(list, row, offer, first, second) {
          proposal.relies_on(offer, list, first, second)
        }
      }
    }
  }

  proposal
}

fn picks_in(row: [u64], pair_counts: [Int], offer_count: Size) -> List<Pick> {
  claim every offer: Int {
    (any pick in result { pick.offer == offer }) == (offer < offer_count and is_set(row, offer))
  }

  // No monitor is proposed twice.
  claim every later in 0..result.size {
    every earlier in 0..later { result[earlier].offer < result[later].offer }
  }

  var picks = List<Pick>()
  for next in 0..offer_count {
    invariant every pick in picks { pick.offer < next and is_set(row, pick.offer) }

    if bits.get_bit(row, next) {
      picks.push(Pick { offer: next, pair_count: pair_counts[next] })
    }
  }

  picks
}
