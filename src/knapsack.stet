// Chooses monitors within a budget from a long priced list. In the cover that's used here, an
// offer's column is its position in that list.
//
// It makes a good choice quickly, and then searches for a better one by branch and bound. That can
// take exponential time, so it has a limit on its work. Work is counted and not timed, so that
// every machine gives the same answer.
import ./bits { Plane }
import ./cheapest { Outcome }
import ./propose { Bid }
import ./scales { Scales }

// A few tenths of a second. Changing it, or how work is counted, changes some choices.
const default_max_work = 100_000_000

// Handling a bid takes about as long as this many vector steps.
const work_per_bid = 40

// A choice that's being made. A bid's gain is a weight, and its turn is a size of `chosen`.
type Basket {
  chosen: List<Size> = [],
  cost: Int = 0,
  weight: Int = 0,    // What the chosen monitors separate.
  open: List<Plane>,  // The pairs that they leave.
  bids: Heap<Bid>,    // For the offers that might still be added.
}

fn Basket.is_beaten_by(self, weight: Int, cost: Int) -> Bool {
  weight > @weight or (weight == @weight and cost < @cost)
}

type Search {
  scales: Scales,
  budget: Int,
  most_weight: Int,  // What all the affordable offers together would separate.
  empty: Basket,
  best: Basket,
  work_to_weigh: Int,
  work_left: Int,
}

type OutOfWork {}

// The budget is in hundredths.
pub fn choose(take scales: Scales, budget: Int, max_work: Int = default_max_work) -> Outcome {
  var search = Search(scales, budget, max_work)

  // Bargains can use up the money that one dear offer would have done more with, so the heaviest
  // offer gets a start of its own.
  search.consider(search.completed([]))
  if search.empty.bids.unordered().max_by(bid => bid.gain) is some(heaviest) {
    search.consider(search.completed([heaviest.offer]))
  }

  var is_best = true
  search.explore(search.empty) catch OutOfWork(_) { is_best = false }
  Outcome { chosen: search.completed(search.best.chosen).chosen, is_best }
}

fn Search.new(take scales: Scales, budget: Int, max_work: Int) -> Search {
  var bids = Heap<Bid>()
  for offer, cost in scales.cover.costs {
    if cost > budget { continue }
    gain = scales.weigh_separated(offer, scales.cover.everything)
    if gain > 0 {
      bids.push(Bid { column: offer, offer, cost, gain, turn: 0 }, Bid.is_better)
    }
  }

  empty = Basket { open: scales.cover.everything, bids }
  most_weight = scales.weigh(scales.cover.separated_by_any(bids.unordered().map(bid => bid.column)))
  work_to_weigh = scales.work_to_weigh()
  Search { scales, budget, most_weight, empty, best: empty, work_to_weigh, work_left: max_work }
}

fn Search.consider(edit self, basket: Basket) {
  if @best.is_beaten_by(basket.weight, basket.cost) { @best = basket }
}

// Adds to a choice for as long as the money left buys anything of use, and drops what's spare. That
// may free more money, so it goes round again.
fn Search.completed(edit self, take chosen: List<Size>) -> Basket {
  loop {
    var basket = copy @empty
    for offer in chosen {
      @add(edit basket, offer, @scales.weigh_separated(offer, basket.open))
    }

    while @take_leader(edit basket) is some(bid) { @add(edit basket, bid.offer, bid.gain) }
    chosen = propose.without_spares(basket.chosen, @scales.cover)
    if chosen.size == basket.chosen.size { return basket }
  }
}

fn Search.add(self, edit basket: Basket, offer: Size, gain: Int) {
  basket.chosen.push(offer)
  basket.cost += @scales.cover.costs[offer]
  basket.weight += gain
  @scales.cover.remove_separated(offer, edit basket.open)
}

// Removes the affordable bid that gains the most for its price. A gain can only fall as the basket
// fills, so only the one that's in the lead needs weighing again.
fn Search.take_leader(edit self, edit basket: Basket) -> Bid? {
  loop {
    leader = try basket.bids.pop(Bid.is_better)
    @work_left -= work_per_bid
    if leader.cost > @budget - basket.cost { continue }
    if leader.turn == basket.chosen.size { return leader }
    @work_left -= @work_to_weigh
    gain = @scales.weigh_separated(leader.column, basket.open)
    if gain > 0 {
      basket.bids.push(Bid { ..leader, gain, turn: basket.chosen.size }, Bid.is_better)
    }
  }
}

// Tries every way of adding to the basket that might beat the best: first those with its leading
// bid, and then those without.
fn Search.explore(edit self, take basket: Basket) {
  @consider(basket)
  loop {
    leaders = @take_leaders(edit basket)
    if not @might_improve(basket, leaders) { return }
    if @work_left < 0 { fail OutOfWork {} }
    for bid in leaders[1..] { basket.bids.push(bid, Bid.is_better) }

    // Charging for the copy bounds the memory too.
    @work_left -= @work_to_weigh + work_per_bid * basket.bids.size
    var fuller = copy basket
    @add(edit fuller, leaders[0].offer, leaders[0].gain)
    @explore(fuller)

    // Nothing does better for going without a free monitor.
    if leaders[0].cost == 0 { return }
  }
}

// Removes the leading bids, in order, up to the first that overspends.
fn Search.take_leaders(edit self, edit basket: Basket) -> List<Bid> {
  var leaders = List<Bid>(), money = @budget - basket.cost
  while money >= 0 and @take_leader(edit basket) is some(bid) {
    leaders.push(bid)
    money -= bid.cost
  }

  leaders
}

// Whether adding to the basket might separate more than the best does, or as much for less.
fn Search.might_improve(self, basket: Basket, leaders: [Bid]) -> Bool {
  @weight_bound(basket, leaders, @budget) > @best.weight
    or (basket.cost < @best.cost and @weight_bound(basket, leaders, @best.cost - 1) >= @best.weight)
}

// The most that the basket could come to separate for this total cost. It supposes that no two bids
// separate the same pair, and that part of the last could be bought.
fn Search.weight_bound(self, basket: Basket, leaders: [Bid], total: Int) -> i128 {
  var weight = i128(basket.weight), money = total - basket.cost
  for bid in leaders {
    if bid.cost > money {
      weight += i128(bid.gain) * money / bid.cost
      break
    }

    weight += bid.gain
    money -= bid.cost
  }

  min(weight, i128(@most_weight))
}
