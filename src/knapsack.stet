// Chooses monitors within a budget from a long priced list. In the cover that's used here, an
// offer's column is its position in that list.
import ./bits { Plane }
import ./cheapest { Outcome }
import ./propose { Bid }
import ./scales { Scales }

// A choice that's being made. A bid's gain is a weight, and its turn is a size of `chosen`.
type Basket {
  chosen: List<Size> = [],
  cost: Int = 0,
  weight: Int = 0,    // What the chosen monitors separate.
  open: List<Plane>,  // The pairs that they leave.
  bids: Heap<Bid>,    // For the offers that might still be added.
}

fn Basket.is_beaten_by(self, weight: Int, cost: Int) -> Bool {
  weight > @weight or (weight == @weight and cost < @cost)
}

type Search { scales: Scales, budget: Int, empty: Basket, best: Basket }

// The budget is in hundredths.
pub fn choose(take scales: Scales, budget: Int) -> Outcome {
  var search = Search(scales, budget)

  // Bargains can use up the money that one dear offer would have done more with, so the heaviest
  // offer gets a start of its own.
  search.consider(search.completed([]))
  if search.empty.bids.unordered().max_by(bid => bid.gain) is some(heaviest) {
    search.consider(search.completed([heaviest.offer]))
  }

  Outcome { chosen: search.best.chosen, is_best: false }
}

fn Search.new(take scales: Scales, budget: Int) -> Search {
  var bids = Heap<Bid>()
  for offer, cost in scales.cover.costs {
    if cost > budget { continue }
    gain = scales.weigh_separated(offer, scales.cover.everything)
    if gain > 0 {
      bids.push(Bid { column: offer, offer, cost, gain, turn: 0 }, Bid.is_better)
    }
  }

  empty = Basket { open: scales.cover.everything, bids }
  Search { scales, budget, empty, best: empty }
}

fn Search.consider(edit self, basket: Basket) {
  if @best.is_beaten_by(basket.weight, basket.cost) { @best = basket }
}

// Adds to a choice for as long as the money left buys anything of use, and drops what's spare. That
// may free more money, so it goes round again.
fn Search.completed(self, take chosen: List<Size>) -> Basket {
  loop {
    var basket = copy @empty
    for offer in chosen {
      @add(edit basket, offer, @scales.weigh_separated(offer, basket.open))
    }

    while @take_leader(edit basket) is some(bid) { @add(edit basket, bid.offer, bid.gain) }
    chosen = propose.without_spares(basket.chosen, @scales.cover)
    if chosen.size == basket.chosen.size { return basket }
  }
}

fn Search.add(self, edit basket: Basket, offer: Size, gain: Int) {
  basket.chosen.push(offer)
  basket.cost += @scales.cover.costs[offer]
  basket.weight += gain
  @scales.cover.remove_separated(offer, edit basket.open)
}

// Removes the affordable bid that gains the most for its price. A gain can only fall as the basket
// fills, so only the one that's in the lead needs weighing again.
fn Search.take_leader(self, edit basket: Basket) -> Bid? {
  loop {
    leader = try basket.bids.pop(Bid.is_better)
    if leader.cost > @budget - basket.cost { continue }
    if leader.turn == basket.chosen.size { return leader }
    gain = @scales.weigh_separated(leader.column, basket.open)
    if gain > 0 {
      basket.bids.push(Bid { ..leader, gain, turn: basket.chosen.size }, Bid.is_better)
    }
  }
}
