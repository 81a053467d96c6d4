// Chooses monitors within a budget from a long priced list.
//
// It makes a good choice quickly, and then searches for a better one by branch and bound. That can
// take exponential time, so it has a limit on its work. Work is counted and not timed, so that
// every machine gives the same answer.
import ./bits { Plane }
import ./cheapest { Outcome }
import ./greedy { Bid, Gains }
import ./scales { Scales }
import ./spares { without_spares }

// A few tenths of a second. Changing it, or how work is counted, changes some choices.
const default_max_work = 100_000_000

// Handling a bid takes about as long as this many vector steps.
const work_per_bid = 40

// The bid was weighed when its basket had `turn` monitors. Once it has more, the gain is only an
// upper bound.
data DatedBid { bid: Bid, turn: Size }

fn DatedBid.is_better(self, other: DatedBid) -> Bool { @bid.is_better(other.bid) }

// A choice that's being made.
type Basket {
  chosen: List<Size> = [],
  cost: Int = 0,
  weight: Int = 0,       // What the chosen monitors separate.
  open: List<Plane>,     // The pairs that they leave.
  bids: Heap<DatedBid>,  // For the offers that might still be added.
}

// The bid's gain must be exact for the basket as it is now.
inline fn Basket.add_bid(edit self, bid: Bid) {
  @bids.push(DatedBid { bid, turn: @chosen.size }, DatedBid.is_better)
}

data WeighedChoice { chosen: List<Size> = [], cost: Int = 0, weight: Int = 0 }

type Search {
  scales: Scales,
  budget: Int,
  most_weight: Int,     // What all the affordable offers together would separate.
  by_offer: List<Int>,  // What each offer would separate by itself.
  empty: Basket,
  best: WeighedChoice = WeighedChoice {},
  work_to_weigh: Int,
  work_left: Int,
}

type OutOfWork {}

// The budget is in hundredths.
pub fn choose(take scales: Scales, budget: Int, max_work: Int = default_max_work) -> Outcome {
  var search = Search(scales, budget, max_work)

  // Bargains can use up the money that one dear offer would have done more with, so the heaviest
  // offer gets a start of its own, unless it's the best bargain too.
  search.consider(search.completed([]))
  if search.empty.bids.unordered().max_by(dated => dated.bid.gain) is some(heaviest)
      and search.empty.bids.peek() != heaviest {
    search.consider(search.completed([heaviest.bid.offer]))
  }

  first_try = search.best
  var is_best = true
  search.explore(search.empty) catch OutOfWork(_) { is_best = false }
  best = if search.best == first_try { first_try } else { search.completed(search.best.chosen) }
  Outcome { chosen: best.chosen, is_best }
}

fn Search.new(take scales: Scales, budget: Int, max_work: Int) -> Search {
  all_pairs = scales.cover.pairs_at(scales.cover.everything)
  by_offer = scales.cover.list.weigh_each(all_pairs.parts.flatten(), scales.weights)
  var empty = Basket { open: scales.cover.everything, bids: Heap() }
  for offer, cost in scales.cover.costs {
    bid = Bid { offer, cost, gain: by_offer[offer] }
    if cost <= budget and bid.gain > 0 { empty.add_bid(bid) }
  }

  affordable = empty.bids.unordered().map(dated => dated.bid.offer)
  most_weight = scales.weigh(scales.cover.separated_by_any(affordable))
  work_to_weigh = scales.work_to_weigh()
  Search { scales, budget, most_weight, by_offer, empty, work_to_weigh, work_left: max_work }
}

fn Search.consider(edit self, choice: WeighedChoice) {
  if choice.weight > @best.weight or (choice.weight == @best.weight and choice.cost < @best.cost) {
    @best = choice
  }
}

// Adds to a choice for as long as the money left buys anything of use, and drops what's spare. That
// may free more money, so it goes round again.
fn Search.completed(self, take chosen: List<Size>) -> WeighedChoice {
  var gains = Gains(@scales.cover, @scales.weights, @by_offer)
  for offer in chosen { _ = gains.add(offer) }
  loop {
    var cost = chosen.sum(offer => @scales.cover.costs[offer])
    while gains.leader(@budget - cost) is some(bid) {
      chosen.push(bid.offer)
      cost += bid.cost
      _ = gains.add(bid.offer)
    }

    needed = without_spares(chosen, @scales.cover)
    if needed.size == chosen.size { return WeighedChoice { chosen, cost, weight: gains.gained } }
    chosen = needed
  }
}

fn Search.add(self, edit basket: Basket, offer: Size, gain: Int) {
  basket.chosen.push(offer)
  basket.cost += @scales.cover.costs[offer]
  basket.weight += gain
  @scales.cover.remove_separated(offer, edit basket.open)
}

// Removes the affordable bid that gains the most for its price. A gain can only fall as the basket
// fills, so only the one that's in the lead needs weighing again. With many ties that's all of
// them, so once the work has run out, old gains stand as bounds.
fn Search.take_leader(edit self, edit basket: Basket) -> Bid? {
  loop {
    DatedBid { bid: leader, turn } = try basket.bids.pop(DatedBid.is_better)
    @work_left -= work_per_bid
    if leader.cost > @budget - basket.cost { continue }
    if turn == basket.chosen.size or @work_left < 0 { return leader }
    @work_left -= @work_to_weigh
    gain = @scales.weigh_separated(leader.offer, basket.open)
    if gain > 0 { basket.add_bid(Bid { ..leader, gain }) }
  }
}

// Tries every way of adding to the basket that might beat the best: first those with its leading
// bid, and then those without.
fn Search.explore(edit self, take basket: Basket) {
  @consider(WeighedChoice { chosen: basket.chosen, cost: basket.cost, weight: basket.weight })
  loop {
    leaders = @take_leaders(edit basket)
    if not @might_improve(basket, leaders) { return }
    if @work_left < 0 { fail OutOfWork {} }

    // The work hasn't run out, so each leader's gain is exact.
    for bid in leaders[1..] { basket.add_bid(bid) }

    // Charging for the copy bounds the memory too.
    @work_left -= @work_to_weigh + work_per_bid * basket.bids.size
    var fuller = copy basket
    @add(edit fuller, leaders[0].offer, leaders[0].gain)
    @explore(fuller)

    // Nothing does better for going without a free monitor.
    if leaders[0].cost == 0 { return }
  }
}

// Removes the leading bids, in order, up to the first that overspends.
fn Search.take_leaders(edit self, edit basket: Basket) -> List<Bid> {
  var leaders = List<Bid>(), money = @budget - basket.cost
  while money >= 0 and @take_leader(edit basket) is some(bid) {
    leaders.push(bid)
    money -= bid.cost
  }

  leaders
}

// Whether adding to the basket might separate more than the best does, or as much for less.
fn Search.might_improve(self, basket: Basket, leaders: [Bid]) -> Bool {
  @weight_bound(basket, leaders, @budget) > @best.weight
    or (basket.cost < @best.cost and @weight_bound(basket, leaders, @best.cost - 1) >= @best.weight)
}

// The most that the basket could come to separate for this total cost. It supposes that no two bids
// separate the same pair, and that part of the last could be bought.
fn Search.weight_bound(self, basket: Basket, leaders: [Bid], total: Int) -> i128 {
  var weight = i128(basket.weight), money = total - basket.cost
  for bid in leaders {
    if bid.cost > money {
      weight += i128(bid.gain) * money / bid.cost
      break
    }

    weight += bid.gain
    money -= bid.cost
  }

  min(weight, i128(@most_weight))
}
