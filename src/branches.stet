// Explores one part of the search for a cheaper choice of monitors, depth first.
//
// Some monitor has to separate each pair. So a step takes a pair with few such monitors, and tries
// each of them in turn. A part that turns out to be large stops early, and lists what's left of it,
// so that other cores can share that.
import ./bits { Plane, clear_bit, plane_words }
import ./bound { Needs, sample_size }
import ./matrix { Matrix }

// Each step keeps its own copy of the open pairs. Charging more for that bounds the memory too.
const work_per_copied_group = 8

// Making a smaller matrix takes about as long as passing over this many words of pairs.
fn words_to_narrow(load: Int) -> Int { 48 * load + 3000 }

pub data Choice { offers: List<u32>, cost: Int }

// A step that has options still to try.
type Fork {
  matrix: Frozen<Matrix>,
  chosen: Choice,
  open: List<Plane>,  // The pairs that the chosen monitors leave.
  group_count: Size,
  untried: List<u64>,  // The columns that aren't chosen, or fully explored by an earlier branch.
  options: List<Size>,
}

// Some of a fork's options.
pub type Branches { fork: Frozen<Fork>, from: Size, to: Size } where from < to

// Returns the first half, and the rest if there's more than one.
pub fn Branches.halves(self) -> (Branches, Branches?) {
  middle = (@from + @to).ceil_div(2)
  (
    Branches { ..self, to: middle },
    if middle < @to { Branches { ..self, from: middle } } else { none },
  )
}

// A part looks for a choice under `best_cost`. It stops once a step's options have taken
// `work_to_share`, and gives up once it has gone over `max_work`.
pub data Terms { best_cost: Int, max_work: Int, work_to_share: Int }

// A part that finds a better choice stops there. `rest` is what it didn't explore, in order.
pub data Report { work: Int = 0, better: Choice? = none, rest: List<Branches> = [] }

type Explorer {
  terms: Terms,
  chosen: List<u32>,
  report: Report = Report {},
  is_stopping: Bool = false,
  // What may be spent on smaller matrices. It grows as large ones are used.
  words_to_spare: Int = 0,
  needs: Needs = Needs(),
}

type OutOfWork {}

// Begins the search. The best cost must be more than 0.
pub fn explore_from_start(whole: Frozen<Matrix>, pairs: [Plane], terms: Terms) -> Report {
  var explorer = Explorer { terms, chosen: [] }, open = copy pairs
  explorer.step(whole, edit open, whole.all_columns(), 0) catch OutOfWork(_) {}
  take explorer.report
}

pub fn Branches.explore(self, terms: Terms) -> Report {
  fork = @fork
  var explorer = Explorer { terms, chosen: fork.chosen.offers }
  var open = copy fork.open, untried = copy fork.untried
  for column in fork.options[..@from] { clear_bit(edit untried, column) }
  options = fork.options[@from..@to]
  explorer.try_each(
    options,
    fork.matrix,
    edit open,
    fork.group_count,
    untried,
    fork.chosen.cost,
  ) catch OutOfWork(_) {}
  take explorer.report
}

// `cost` is what the chosen monitors cost, which is less than the best. This uses up `open`.
fn Explorer.step(edit self, matrix: Frozen<Matrix>, edit open: [Plane], untried: [u64], cost: Int) {
  group_count = @needs.count_groups(matrix, open)
  if group_count == 0 {
    @report.better = Choice { offers: @chosen, cost }
    @is_stopping = true
    return
  }

  @spend(min(group_count, sample_size) * matrix.offer_count)
  @words_to_spare += open.size * plane_words
  options = @needs.options(matrix, untried, @terms.best_cost - cost) else return

  if words_to_narrow(group_count) <= @words_to_spare
      and matrix.load_if_sparse(open) is some(load)
      and words_to_narrow(load) <= @words_to_spare {
    @words_to_spare -= words_to_narrow(load)
    (smaller, still_untried) = matrix.narrowed(open, untried)
    columns = options.map(column => smaller.column_of(matrix.offers[column], matrix.costs[column]))
    var everything = smaller.all_pairs()
    @try_each(columns, Frozen.of(smaller), edit everything, group_count, still_untried, cost)
  } else {
    @try_each(options, matrix, edit open, group_count, copy untried, cost)
  }
}

fn Explorer.try_each(
  edit self,
  options: [Size],
  matrix: Frozen<Matrix>,
  edit open: [Plane],
  group_count: Size,
  take untried: List<u64>,
  cost: Int,
) {
  var left = List<Plane>()
  work_before = @report.work
  for at, column in options {
    is_affordable = cost + matrix.costs[column] < @terms.best_cost
    if is_affordable and @report.work - work_before > @terms.work_to_share { @is_stopping = true }
    if @is_stopping {
      chosen = Choice { offers: @chosen, cost }
      fork = Fork { matrix, chosen, open, group_count, untried, options: options[at..] }
      @report.rest.push(Branches { fork: Frozen.of(fork), from: 0, to: options.size - at })
      return
    }

    @spend(group_count * work_per_copied_group)
    if not is_affordable { continue }
    clear_bit(edit untried, column)
    @chosen.push(matrix.offers[column])
    if at + 1 == options.size {
      matrix.remove_separated(column, edit open)
      @step(matrix, edit open, untried, cost + matrix.costs[column])
    } else {
      left.clear()
      left.extend(open)
      matrix.remove_separated(column, edit left)
      @step(matrix, edit left, untried, cost + matrix.costs[column])
    }

    _ = @chosen.pop()
  }
}

fn Explorer.spend(edit self, work: Int) {
  @report.work += work
  if @report.work > @terms.max_work { fail OutOfWork {} }
}
