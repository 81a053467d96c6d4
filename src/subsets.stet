// Finds the best choice within a budget from a short priced list, by trying every subset of it.
//
// A subset has a bit for each offer. A pair's *need* is the subset that separates it. Pairs with
// the same need are weighed together, so millions of them take one pass.
import ./offers { Price, PricedList }
import ./pairs { PairSet }
import ./weights { Weights }

// The owner is promised the best choice from a list as long as this.
pub const max_offers = 12

pub fn best_within(
  budget: Price,
  lookalikes: PairSet,
  list: PricedList,
  weights: Weights,
) -> List<Size> {
  require list.names.size <= max_offers

  var weight_within = List.filled(1 << list.names.size, 0)
  lookalikes.for_each(pair => {
    weight_within[Int(list.separating(pair.first, pair.second, 0))] += weights.of(pair)
  })

  // Each subset comes to have its price, and the weight of all the needs that lie within it.
  var totals: List<Price> = [Price.units(0)]
  for offer, price in list.prices {
    totals.append(totals.map(total => total + price))
    for subset in 0..weight_within.size {
      if (subset >> offer) & 1 == 1 {
        weight_within[subset] += weight_within[subset - (1 << offer)]
      }
    }
  }

  // A subset leaves the pairs whose needs lie within the other offers. One with a spare monitor
  // comes after the one without it, so it never takes the lead.
  all = totals.size - 1
  var best = 0
  for subset, total in totals {
    if total <= budget
        and (weight_within[all - subset], total) < (weight_within[all - best], totals[best]) {
      best = subset
    }
  }

  offers_in(best)
}

fn offers_in(subset: Int) -> List<Size> {
  List.filled_by(max_offers, at => Size(at)).filter(at => (subset >> at) & 1 == 1)
}
