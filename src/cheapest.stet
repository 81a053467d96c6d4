// Searches, by branch and bound, for a cheaper choice of monitors than one that's already known.
//
// Some monitor has to separate each pair. So the search takes a pair with few such monitors, and
// tries each of them in turn. That can take exponential time, so it has a limit on its work.
import ./bits { Plane, clear_bit, plane_words }
import ./bound { Needs, sample_size }
import ./cover { Cover }

// Each step keeps its own copy of the open pairs. Charging more for that bounds the memory too.
const work_per_copied_group = 8

// Moving a pair to a smaller cover takes about as long as passing over this many words of pairs.
const words_per_moved_pair = 4

// `is_cheapest` is false if the search ran out of work, and so may have missed a cheaper choice.
pub data Outcome { chosen: List<Size>, is_cheapest: Bool }

type OutOfWork {}

type Search {
  best: List<Size>,
  best_cost: Int,
  chosen: List<Size> = [],
  offer_count: Size,
  work_left: Int,
  words_to_spare: Int,  // What may be spent on smaller covers. It grows as large ones are used.
  needs: Needs = Needs(),
}

// The monitors in `known` must separate all of `pairs`. A unit of work is about one test of a
// monitor against a pair in the plain version. It's counted and not timed, so that every machine
// gives the same answer.
pub fn improve(known: [Size], whole: Cover, pairs: [Plane], max_work: Int) -> Outcome {
  var search = Search {
    best: known,
    best_cost: known.sum(at => whole.costs[at]),
    offer_count: whole.offers.size,
    work_left: max_work,
    words_to_spare: whole.load(pairs) * words_per_moved_pair,
  }

  if search.best_cost > 0 {
    search.explore(whole, pairs, whole.all_columns(), 0) catch OutOfWork(_) {
      return Outcome { chosen: search.best, is_cheapest: false }
    }
  }

  Outcome { chosen: search.best, is_cheapest: true }
}

// `open` has the pairs that the chosen monitors leave, and `cost` is what those monitors cost,
// which is less than the best. A column isn't `untried` if it's chosen now, or an earlier branch
// has fully explored it.
fn Search.explore(edit self, cover: Cover, open: [Plane], untried: [u64], cost: Int) {
  group_count = @needs.count_groups(cover, open)
  if group_count == 0 {
    @best = @chosen
    @best_cost = cost
    return
  }

  @spend(min(group_count, sample_size) * @offer_count)
  @words_to_spare += open.size * plane_words
  options = @needs.options(cover, untried, @best_cost - cost) else return

  if cover.is_sparse(open) and cover.load(open) * words_per_moved_pair <= @words_to_spare {
    @words_to_spare -= cover.load(open) * words_per_moved_pair
    (smaller, still_untried) = cover.narrowed(open, untried)
    columns = options.map(column => smaller.column_of(cover.offers[column]))
    @try_each(columns, smaller, smaller.everything, group_count, still_untried, cost)
  } else {
    @try_each(options, cover, open, group_count, copy untried, cost)
  }
}

fn Search.try_each(
  edit self,
  columns: [Size],
  cover: Cover,
  open: [Plane],
  group_count: Size,
  take untried: List<u64>,
  cost: Int,
) {
  var left = copy open
  for column in columns {
    @spend(group_count * work_per_copied_group)
    if cost + cover.costs[column] >= @best_cost { continue }
    clear_bit(edit untried, column)
    left.copy_from(open)
    cover.remove_separated(column, edit left)
    @chosen.push(cover.offers[column])
    @explore(cover, left, untried, cost + cover.costs[column])
    _ = @chosen.pop()
  }
}

fn Search.spend(edit self, work: Int) {
  if work > @work_left { fail OutOfWork {} }
  @work_left -= work
}
