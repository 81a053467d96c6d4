// Searches, by branch and bound, for a cheaper choice of monitors than one that's already known.
//
// Some monitor has to separate each pair. So the search takes a pair with few such monitors, and
// tries each of them in turn. That can take exponential time, so it has a limit on its work.
import ./offers { Separator }
import ./pairs { Group, PairSet }

// How many of the open pairs are looked at in each step, to choose a branch and to bound the cost.
const sample_size = 64

// Each step keeps its own copy of the open pairs. Charging more for that bounds the memory too.
const work_per_copied_group = 8

// `is_cheapest` is false if the search ran out of work, and so may have missed a cheaper choice.
pub data Outcome { chosen: List<Size>, is_cheapest: Bool }

type OutOfWork {}

type Search {
  best: List<Size>,
  best_cost: Int,
  costs: List<Int>,
  chosen: List<Size> = [],
  is_tried: List<Bool>,  // Chosen now, or fully explored by an earlier branch.
  work_left: Int,
}

// The monitors in `known` must separate all of `pairs`. A unit of work is about one test of a
// monitor against a pair. It's counted and not timed, so that every machine gives the same answer.
pub fn improve(
  known: [Size],
  pairs: PairSet,
  separators: [Separator],
  costs: [Int],
  max_work: Int,
) -> Outcome {
  var search = Search {
    best: known,
    best_cost: known.sum(at => costs[at]),
    costs,
    is_tried: List.filled(separators.size, false),
    work_left: max_work,
  }

  search.explore(pairs, separators, 0) catch OutOfWork(_) {
    return Outcome { chosen: search.best, is_cheapest: false }
  }

  Outcome { chosen: search.best, is_cheapest: true }
}

// `open` has the pairs that the chosen monitors leave, and `cost` is what those monitors cost.
fn Search.explore(edit self, open: PairSet, separators: [Separator], cost: Int) {
  if cost >= @best_cost { return }
  if open.is_empty() {
    @best = @chosen
    @best_cost = cost
    return
  }

  @spend(min(open.groups.size, sample_size) * separators.size)
  needs = @sample_needs(open, separators)
  if needs[0].is_empty() or least_cost(needs, @costs) >= @best_cost - cost { return }

  for at in needs[0].sorted_by(at => @costs[at]) {
    @spend(open.groups.size * work_per_copied_group)
    @is_tried[at] = true
    @chosen.push(at)
    @explore(
      open.narrowed(group => ~separators[at].separated(group)),
      separators,
      cost + @costs[at],
    )
    _ = @chosen.pop()
  }

  for at in needs[0] { @is_tried[at] = false }
}

fn Search.spend(edit self, work: Int) {
  if work > @work_left { fail OutOfWork {} }
  @work_left -= work
}

// For each of some open pairs, lists the untried monitors that separate it. The shortest is first.
fn Search.sample_needs(self, open: PairSet, separators: [Separator]) -> List<List<Size>> {
  count = min(open.groups.size, sample_size)
  var needs = List.filled_by(count, step => {
    group = open.groups[step * open.groups.size / count]
    one_pair = Group { ..group, seconds: u64(1) << group.seconds.trailing_zeros() }
    var need = List<Size>()
    for at, separator in separators {
      if not @is_tried[at] and separator.separated(one_pair) != 0 { need.push(at) }
    }

    need
  })

  needs.sort_by(need => need.size)
  needs
}

// Returns a lower bound on the cost of meeting all these needs, of which none is empty. Each need
// in turn pays the same share of every monitor that would meet it, until one is paid for in full.
// No monitor is overpaid, so any choice that meets them all costs at least the sum of the shares.
fn least_cost(needs: [List<Size>], costs: [Int]) -> Int {
  var unpaid = copy costs, total = 0
  for need in needs {
    share = need.map(at => unpaid[at]).min() else panic("no need is empty")
    for at in need { unpaid[at] -= share }
    total += share
  }

  total
}
