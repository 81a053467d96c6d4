import random
import ./faults { Pair, Spacecraft }
import ./fixtures { Cents, Many, Percent, cover_of }
import ./offers { Offer, Price }
import ./plain
import ./sheets
import ./weights { Weight, Weights }

type Work = Int where 0 <= it <= 50_000
type OfferCount = Int where 0 <= it <= 14

data Problem { craft: Spacecraft, offered: List<Offer>, by_fault: List<Weight>, budget: Price }

fn Problem.invent(
  seed: u64,
  fault_count: Size,
  offer_count: Size,
  definite: Int,
  cents: Int,
) -> Problem {
  var rng = random.new(seed)
  Problem {
    craft: plain.invent_spacecraft(edit rng, fault_count, 1, 3, 50),
    offered: plain.invent_offers(edit rng, offer_count, fault_count, definite),
    by_fault: plain.invent_weights(edit rng, fault_count),
    budget: Price.units(cents),
  }
}

fn Problem.solve(self, max_work: Int = default_max_work) -> Outcome {
  choose(
    Scales(cover_of(@craft, @offered), Weights { by_fault: @by_fault }),
    @budget.units,
    max_work,
  )
}

fn Problem.left_after(self, chosen: [Size]) -> List<Pair> {
  plain.left_after(plain.lookalikes(@craft), @offered, chosen)
}

fn Problem.rank_of(self, chosen: [Size]) -> plain.Rank {
  plain.rank_of(plain.lookalikes(@craft), @offered, @by_fault, chosen)
}

test "no money is wasted or left idle, and no one offer would do better, wherever the work runs out" (
  seed: u64,
  offer_count: Many,
  definite: Percent,
  cents: Cents,
  max_work: Work,
) {
  problem = Problem.invent(seed, 12, offer_count, definite, cents)
  chosen = problem.solve(max_work).chosen
  (weight_left, total) = problem.rank_of(chosen)
  left = problem.left_after(chosen)
  expect total <= problem.budget
  for offer in chosen {
    expect problem.left_after(chosen.filter(at => at != offer)) != left
  }

  for at, offer in problem.offered {
    if total + offer.price <= problem.budget { expect problem.left_after(chosen + [at]) == left }
    if offer.price <= problem.budget { expect problem.rank_of([at]).0 >= weight_left }
  }
}

// The fault a has to be told apart from each of b, c, d and e. By default there's no search.
fn names_chosen(priced_list: Str, budget: Price, max_work: Int = 0) -> List<Text> {
  craft = sheets.read_spacecraft("fault,recovery\na,reset\nb,vent\nc,vent\nd,vent\ne,vent")
  offered = sheets.read_offers(priced_list, [], craft.faults.map(fault => fault.name))
  problem = Problem { craft, offered, by_fault: [1, 1, 1, 1, 1], budget }
  problem.solve(max_work).chosen.sorted().map(at => offered[at].name)
}

test "a bargain doesn't crowd out an offer that does more by itself" {
  expect names_chosen("fault,bargain,big\nprice,1,9\na,1,1\nb,0,?\nc,?,0\nd,?,0\ne,?,0", 9)
    == ["big"]
}

test "the money that a spare monitor frees is spent" {
  priced_list = "fault,part,most,last\nprice,1,6,4\na,1,1,1\nb,0,0,?\nc,?,0,?\nd,?,0,?\ne,?,?,0"
  expect names_chosen(priced_list, 10) == ["most", "last"]
}

test "the largest prices don't overflow" {
  priced_list =
    "fault,x,y\nprice,46000000000000000,45000000000000000\na,1,1\nb,0,?\nc,?,0\nd,0,0\ne,0,0"
  expect names_chosen(priced_list, 90_000_000_000_000_000, max_work: 1000) == ["y"]
  expect names_chosen(priced_list, Price.units(Int.max_value()), max_work: 1000) == ["x", "y"]
}

test "the search sees past a bargain, and finds the same weight for less" {
  priced_list = "fault,bargain,left,right\nprice,4,5,5\na,1,1,1\nb,?,0,?\nc,0,0,?\nd,0,?,0\ne,?,?,0"
  expect names_chosen(priced_list, 10) == ["bargain", "left"]
  expect names_chosen(priced_list, 10, max_work: 10_000) == ["left", "right"]

  dearer = "fault,two,third,all\nprice,4,6,9\na,1,1,1\nb,0,?,0\nc,0,?,0\nd,?,0,0\ne,?,?,?"
  expect names_chosen(dearer, 10, max_work: 10_000) == ["all"]
}

test "a choice is only called the best if no subset of the list is better" (
  seed: u64,
  offer_count: OfferCount,
  definite: Percent,
  cents: Cents,
  max_work: Work,
) {
  problem = Problem.invent(seed, 12, offer_count, definite, cents)
  Problem { craft, offered, by_fault, budget } = problem
  best = plain.best_rank(plain.lookalikes(craft), offered, by_fault, budget)

  finished = problem.solve()
  expect finished.is_best and problem.rank_of(finished.chosen) == best
  hurried = problem.solve(max_work / 10)
  expect problem.rank_of(hurried.chosen) == best or not hurried.is_best
}

// Prices that differ by a hundredth try the bound's rounding, and the larger ones need 128 bits.
test "the search is exact on long lists where the first choice isn't the best" {
  set_time_limit(120s)
  (offer_count, unit) = (each(13, 30, 70), each(1, 10_000_000_000_000))
  var improved_count = 0
  for seed in 0..20 {
    var rng = random.new(u64(seed))
    var problem = Problem.invent(u64(seed), 9, offer_count, 50, (6 + rng.below(14)) * unit)
    for edit offer in problem.offered { offer.price = Price.units((4 + rng.below(5)) * unit) }
    Problem { craft, offered, by_fault, budget } = problem
    best = plain.best_rank(plain.lookalikes(craft), offered, by_fault, budget)

    finished = problem.solve()
    expect finished.is_best and problem.rank_of(finished.chosen) == best
    first_try = problem.solve(max_work: 0)
    if problem.rank_of(first_try.chosen) != best {
      expect not first_try.is_best
      improved_count += 1
    }
  }

  expect improved_count > 0
}
