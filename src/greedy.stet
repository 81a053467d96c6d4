// Makes a good choice quickly, by adding the monitor that separates the most for its price, again
// and again.
//
// When a pair is separated, its weight is taken from the gain of each offer that separates it. So
// each pair is handled once, whatever the prices. Counting only the leading offers again would be
// far slower when many of them tie.
import ./bits { Plane }
import ./cover { Cover }
import ./weights { Weights }

// `gain` is the weight of the open pairs that the offer separates.
pub data Bid { offer: Size, cost: Int, gain: Int }

// Of two bids with the same gain for their cost, the earlier offer is the better.
pub fn Bid.is_better(self, other: Bid) -> Bool {
  (mine, theirs) = (i128(@gain) * other.cost, i128(other.gain) * @cost)
  mine > theirs or (mine == theirs and @offer < other.offer)
}

pub type Gains {
  whole: Frozen<Cover>,
  weights: Weights,
  open: List<Plane>,  // The pairs that the monitors added so far leave.
  by_offer: List<Int>,
  pub readonly gained: Int = 0,  // The weight that they separate.
}

// `by_offer` is the weight of all the pairs that each offer separates.
pub fn Gains.new(whole: Frozen<Cover>, weights: Weights, by_offer: [Int]) -> Gains {
  Gains { whole, weights, open: whole.everything, by_offer }
}

// Returns the best bid that gains anything and costs no more than `money`.
pub fn Gains.leader(self, money: Int = Int.max_value()) -> Bid? {
  var leader: Bid? = none
  for offer, gain in @by_offer {
    bid = Bid { offer, cost: @whole.costs[offer], gain }
    if gain == 0 or bid.cost > money { continue }
    if not (leader is some(best) and best.is_better(bid)) { leader = bid }
  }

  leader
}

// Adds a monitor, and returns how much of its gain each offer loses by that.
pub fn Gains.add(edit self, offer: Size) -> List<Int> {
  @gained += @by_offer[offer]
  losses = @whole.list.weigh_each(@whole.take_separated(offer, edit @open), @weights)
  for other, loss in losses { @by_offer[other] -= loss }
  losses
}

// A monitor that's chosen. `rivals` has a bit for each offer that separates any of the pairs that
// this one was the first to, including itself.
pub data Step { offer: Size, rivals: List<u64> }

// Keeps choosing the monitor that separates the most remaining pairs for its price, until none
// separates any. `pair_counts` is how many each offer separates by itself.
pub fn choose_by_value(whole: Frozen<Cover>, pair_counts: [Int]) -> List<Step> {
  var gains = Gains(whole, Weights.equal(whole.list.fault_count()), pair_counts)
  var steps = List<Step>()
  while gains.leader() is some(bid) {
    var rivals = List.filled(whole.list.width(), u64(0))
    for offer, loss in gains.add(bid.offer) {
      if loss > 0 { bits.set_bit(edit rivals, offer) }
    }

    steps.push(Step { offer: bid.offer, rivals })
  }

  steps
}
