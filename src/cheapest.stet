// Searches, by branch and bound, for a cheaper choice of monitors than one that's already known.
//
// That can take exponential time, so it has a limit on its work. The answer is what one core would
// find by going through the parts in order. Other cores explore the next parts early, but a report
// only counts once all those before it have, and it's thrown away if they found a better choice.
import parallel
import ./bits { Plane }
import ./branches { Branches, Choice, Report, Terms }
import ./cover { Cover }
import ./matrix { Matrix }

// About a tenth of a millisecond's work.
const default_work_to_share = 2_000_000

// More parts than this at once would mostly be ones that the work doesn't reach.
const max_parts_at_once = 8

// `is_best` is false if the search ran out of work, and so may have missed a cheaper choice.
pub data Outcome { chosen: List<Size>, is_best: Bool }

// The monitors in `known` must separate all of `pairs`. A unit of work is about one test of a
// monitor against a pair in the plain version. It's counted and not timed, so that every machine
// gives the same answer.
pub fn improve(known: [Size], whole: Frozen<Cover>, pairs: [Plane], max_work: Int) -> Outcome {
  agenda = Agenda(known, whole, pairs, max_work, default_work_to_share)
  if agenda.parts.is_empty() { return agenda.outcome() }
  parallel
    .work_through(
      agenda,
      at_once: max_parts_at_once,
      next: (edit plan) => plan.next_job(),
      run: (take job) => (job.number, job.branches.explore(job.terms)),
      finish: (edit plan, take done) => plan.finish(done.0, done.1),
    )
    .outcome()
}

type Progress = waiting | running(Size) | explored(Int, Choice?)

// An explored part is followed by what's left of it, at a greater depth.
type Part { branches: Branches, depth: Size, progress: Progress = :waiting }

type Agenda {
  best: Choice,
  work_left: Int,  // It's negative once the search has run out.
  work_to_share: Int,
  parts: List<Part> = [],  // Those that don't count yet. The next in order is the last.
  job_count: Size = 0,
}

data Job { number: Size, branches: Branches, terms: Terms }

fn Agenda.new(
  known: [Size],
  whole: Frozen<Cover>,
  pairs: [Plane],
  max_work: Int,
  work_to_share: Int,
) -> Agenda {
  best = Choice { offers: known.map(at => u32(at)), cost: known.sum(at => whole.costs[at]) }
  var agenda = Agenda { best, work_left: max_work, work_to_share }
  if agenda.best.cost == 0 { return agenda }

  report = branches.explore_from_start(Frozen.of(Matrix.of(whole)), pairs, agenda.terms(max_work))
  agenda.insert(0, report.rest, 0)
  agenda.count(report.work, report.better)
  agenda
}

fn Agenda.terms(self, max_work: Int) -> Terms {
  Terms { best_cost: @best.cost, max_work, work_to_share: @work_to_share }
}

fn Agenda.outcome(self) -> Outcome {
  require @parts.is_empty()

  Outcome { chosen: @best.offers.map(at => Size(at)), is_best: @work_left >= 0 }
}

// Starts on the first part that's waiting, unless the work is known to run out before it.
fn Agenda.next_job(edit self) -> Job? {
  var work_left = @work_left
  for at in reverse 0..@parts.size {
    if @parts[at].progress is :explored(work, better) {
      work_left -= work
      if work_left < 0 or better is not none { return none }
    }

    if @parts[at].progress is not :waiting { continue }
    (first, rest) = @parts[at].branches.halves()
    @job_count += 1
    @parts[at] = Part { branches: first, depth: @parts[at].depth, progress: :running(@job_count) }
    if rest is some(later) { @insert(at, [later], @parts[at].depth) }
    return Job { number: @job_count, branches: first, terms: @terms(work_left) }
  }

  none
}

fn Agenda.finish(edit self, job_number: Size, report: Report) {
  at = @parts.find_last_where(part => part.progress == :running(job_number)) else return
  @parts[at].progress = :explored(report.work, report.better)
  @insert(at, report.rest, @parts[at].depth + 1)

  while @parts.last()?.progress is some(:explored(work, better)) {
    _ = @parts.pop()
    @count(work, better)
  }
}

// Puts new parts straight after the one at `at`, in the search's order.
fn Agenda.insert(edit self, at: Size, in_order: [Branches], depth: Size) {
  @parts.replace_range(at, at, in_order.reversed().map(later => Part { branches: later, depth }))
}

// Counts a report, once all those before it have been counted.
fn Agenda.count(edit self, work: Int, better: Choice?) {
  @work_left -= work
  if @work_left < 0 {
    @parts.clear()
  } else if better is some(choice) {
    @best = choice
    @start_parts_again()
  }
}

// What was done early used the old best cost. Each part waits again, without what was left of it.
fn Agenda.start_parts_again(edit self) {
  var kept = List<Part>()
  for part in reverse @parts {
    is_leftover = kept.last() is some(last) and part.depth > last.depth
    if not is_leftover { kept.push(Part { ..part, progress: :waiting }) }
  }

  kept.reverse()
  @parts = kept
}
