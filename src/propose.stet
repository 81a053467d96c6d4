// Picks extra monitors that separate every look-alike pair that the priced list can.
import parallel
import ./cheapest
import ./offers { Offer, Price, Separator, unseparated }
import ./pairs { Group, PairSet }

// The search for the cheapest choice gives up after a second or two.
const default_max_work = 200_000_000

// `offer` is a position in the priced list. `pair_count` includes pairs that other picks separate
// too.
pub data Pick { offer: Size, pair_count: Int }

// The picks are in the priced list's order. `left` has the pairs that would still look alike.
pub data Proposal { picks: List<Pick>, total: Price, is_cheapest: Bool, left: PairSet }

pub fn propose(
  lookalikes: PairSet,
  offered: [Offer],
  max_work: Int = default_max_work,
) -> Proposal {
  separators = parallel.map(offered, offer => Separator(offer))
  everything = List.filled_by(offered.size, at => Size(at))
  separable = lookalikes.narrowed(group => ~unseparated(group, separators, everything))
  first_try = without_spares(choose_by_value(separable, separators), separable, separators)
  outcome = cheapest.improve(first_try, separable, separators, max_work)
  chosen = without_spares(outcome.chosen, separable, separators)

  left = lookalikes.narrowed(group => unseparated(group, separators, chosen))
  if left.count() + separable.count() != lookalikes.count() {
    panic("the chosen monitors miss a pair that the priced list can separate")
  }

  Proposal {
    picks: parallel.map(chosen.sorted(), at => {
      Pick { offer: at, pair_count: separators[at].count_separated(separable) }
    }),
    total: chosen.sum(at => offered[at].price),
    is_cheapest: outcome.is_cheapest,
    left,
  }
}

// Keeps choosing the monitor that separates the most remaining pairs for its price.
//
// A monitor's gain can only fall as others are chosen, so an old count is an upper bound, and only
// the one that's in the lead needs counting again.
fn choose_by_value(pairs: PairSet, separators: [Separator]) -> List<Size> {
  var gains = parallel.map(separators, separator => separator.count_separated(pairs))
  var is_current = List.filled(separators.size, true)
  var open = copy pairs, chosen = List<Size>()
  while not open.is_empty() {
    leader = best_value(gains, separators) else panic("every pair has a monitor that separates it")
    if is_current[leader] {
      chosen.push(leader)
      open = separators[leader].leaves(open)
      gains[leader] = 0
      is_current.fill(false)
    } else {
      gains[leader] = separators[leader].count_separated(open)
      is_current[leader] = true
    }
  }

  chosen
}

// Returns the first monitor with the most gain for its cost, or none if no monitor gains anything.
fn best_value(gains: [Int], separators: [Separator]) -> Size? {
  var best: Size? = none
  for at, gain in gains {
    if gain == 0 { continue }
    if best is some(leader)
        and i128(gain) * separators[leader].cost <= i128(gains[leader]) * separators[at].cost {
      continue
    }

    best = at
  }

  best
}

// Drops each monitor whose pairs the others all separate, starting with the most expensive.
fn without_spares(chosen: [Size], pairs: PairSet, separators: [Separator]) -> List<Size> {
  var kept = copy chosen
  for at in chosen.sorted_by(at => -separators[at].cost) {
    others = kept.filter(other => other != at)
    is_spare = pairs.groups.all(group => {
      unseparated(Group { ..group, seconds: separators[at].separated(group) }, separators, others)
        == 0
    })

    if is_spare { kept = others }
  }

  kept
}
