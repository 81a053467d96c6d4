// Finds the chosen monitors that are *spare*, since they separate nothing that the others don't.
import parallel
import ./bits { Plane }
import ./cover { Cover }

// Drops each monitor whose pairs the others all separate, starting with the most expensive.
pub fn without_spares(chosen: [Size], whole: Cover) -> List<Size> {
  twice = parallel.filled_by(whole.everything.size, at => whole.tally(chosen, at).1)
  doubtful = chosen.filter(offer => whole.separates_only(offer, twice))
  if doubtful.is_empty() { return chosen }

  open = left_by(except(chosen, doubtful), twice, whole)
  except(chosen, spares_among(doubtful.sorted_by(offer => -whole.costs[offer]), open, whole))
}

// Between them, the monitors separate all the open pairs. Each in turn is spare if the later ones,
// and the earlier ones that were kept, still do. Taking them by halves saves applying all the
// others again for each.
fn spares_among(monitors: [Size], take open: List<Plane>, whole: Cover) -> List<Size> {
  if bits.count_all(open) == 0 { return monitors }
  if monitors.size == 1 { return [] }

  (earlier, later) = (monitors[..monitors.size / 2], monitors[monitors.size / 2..])
  spares = spares_among(earlier, left_by(later, copy open, whole), whole)
  spares + spares_among(later, left_by(except(earlier, spares), open, whole), whole)
}

fn left_by(monitors: [Size], take open: List<Plane>, whole: Cover) -> List<Plane> {
  for monitor in monitors { whole.remove_separated(monitor, edit open) }
  open
}

fn except(monitors: [Size], dropped: [Size]) -> List<Size> {
  monitors.filter(monitor => not dropped.has(monitor))
}
