// Finds the best choice within a budget from a short priced list, by trying every subset of it.
//
// A subset has a bit for each offer. A pair's *need* is the subset that separates it. Pairs with
// the same need are weighed together, so millions of them take one pass.
import ./offers { Price, PricedList }
import ./pairs { PairSet }
import ./weights { Weights }

// The owner is promised the best choice from a list as long as this.
pub const max_offers = 12

pub fn best_within(
  budget: Price,
  lookalikes: PairSet,
  list: PricedList,
  weights: Weights,
) -> List<Size> {
  require list.names.size <= max_offers

  var weight_by_need = List.filled(1 << list.names.size, 0)
  lookalikes.for_each(pair => {
    weight_by_need[Int(list.separating(pair.first, pair.second, 0))] += weights.of(pair)
  })

  // A subset with a spare monitor comes after the one without it, so it never takes the lead.
  var best = 0, best_weight = 0, best_total = Price.units(0)
  for subset in 1..weight_by_need.size {
    total = offers_in(subset).sum(offer => list.prices[offer])
    if total > budget { continue }
    weight = weight_separated(subset, weight_by_need)
    if weight > best_weight or (weight == best_weight and total < best_total) {
      (best, best_weight, best_total) = (subset, weight, total)
    }
  }

  offers_in(best)
}

fn weight_separated(subset: Int, weight_by_need: [Int]) -> Int {
  var total = 0
  for need, weight in weight_by_need {
    total += if need & subset != 0 { weight } else { 0 }
  }

  total
}

fn offers_in(subset: Int) -> List<Size> {
  List.filled_by(max_offers, at => Size(at)).filter(at => (subset >> at) & 1 == 1)
}
