import random
import ./fixtures { cover_of }
import ./plain
import ./plain_proposal

type Work = Int where 0 <= it <= 200_000
type Share = Int where 0 <= it <= 2000
type AtOnce = Int where 1 <= it <= 8

// Tests run `work_through` one job at a time, so this plays several cores that finish in any order.
// It starts from the whole list, so that many better choices are found while other jobs are out.
test "the outcome is the plain version's, however the jobs overlap" (
  seed: u64,
  max_work: Work,
  work_to_share: Share,
  at_once: AtOnce,
) {
  var rng = random.new(seed)
  craft = plain.invent_spacecraft(edit rng, 25, 1, 4, 50)
  offered = plain.invent_offers(edit rng, 16, 25, 90)
  whole = cover_of(craft, offered)
  known = List.filled_by(offered.size, at => Size(at))
  pairs = whole.separated_by_any(known)

  var agenda = Agenda(known, whole, pairs, max_work, work_to_share), running = List<Job>()
  loop {
    while running.size < at_once and agenda.next_job() is some(job) { running.push(job) }
    if running.is_empty() { break }
    job = running.swap_remove(rng.below(running.size))
    agenda.finish(job.number, job.branches.explore(job.terms))
  }

  (expected, work_left) = plain_proposal.improve_on(known, whole.pairs_at(pairs), offered, max_work)
  expect agenda.outcome() == expected
  if expected.is_best { expect agenda.work_left == work_left }
}
