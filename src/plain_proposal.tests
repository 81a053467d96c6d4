// The plain way to propose monitors, a group of pairs at a time. The fast one must give the same
// proposal wherever the work runs out, so it has to take the same steps and count them the same.
import ./cheapest { Outcome }
import ./faults { Pair }
import ./offers { Offer }
import ./pairs { Group, PairSet }
import ./plain
import ./proposal { Pick, Proposal }

pub fn propose(
  found: PairSet,
  offered: [Offer],
  max_work: Int,
  max_small_cluster: Size,
) -> Proposal {
  lookalikes = Groups.of(found)
  separators = offered.map(offer => Separator(offer))
  everything = List.filled_by(offered.size, at => Size(at))
  separable = lookalikes.narrowed(group => ~unseparated(group, separators, everything))
  first_try = without_spares(choose_by_value(separable, separators), separable, separators)
  var outcome = improve(first_try, separable, separators, max_work).0
  var chosen = without_spares(outcome.chosen, separable, separators)
  if not outcome.is_best {
    outcome = improve_by_cluster(chosen, found.list(), offered, max_work, max_small_cluster)
    chosen = without_spares(outcome.chosen, separable, separators)
  }

  left = lookalikes.narrowed(group => unseparated(group, separators, chosen))
  if left.count() + separable.count() != lookalikes.count() {
    panic("the chosen monitors miss a pair that the priced list can separate")
  }

  Proposal {
    picks: chosen.sorted().map(at => {
      Pick { offer: at, pair_count: separators[at].count_separated(separable) }
    }),
    total: chosen.sum(at => offered[at].price),
    is_best: outcome.is_best,
    left: PairSet { parts: [left.groups] },
  }
}

// Each small cluster gets its cheapest choice, and the large ones share the work equally.
fn improve_by_cluster(
  known: [Size],
  all_pairs: [Pair],
  offered: [Offer],
  max_work: Int,
  max_small_cluster: Size,
) -> Outcome {
  clusters = plain.clusters(all_pairs, offered)
  large_count = clusters.count(cluster => cluster.size > max_small_cluster)
  if clusters.size == 1 and large_count == 1 { return Outcome { chosen: known, is_best: false } }

  var chosen = List<Size>(), is_best = true
  for cluster in clusters {
    own_pairs = all_pairs.filter(pair => plain.left_after([pair], offered, cluster).is_empty())
    if cluster.size <= max_small_cluster {
      chosen.append(first_cheapest(cluster, own_pairs, offered))
      continue
    }

    // The search's steps depend on how the pairs are packed, so the faults are numbered afresh.
    var kept = own_pairs.flat_map(pair => [pair.first, pair.second].map(at => at)).sorted()
    kept.dedup()
    var words = Map<(Size, Size), u64>()
    for pair in own_pairs {
      first = kept.partition_point(at => at < pair.first)
      second = kept.partition_point(at => at < pair.second)
      words.get_or_insert((first, second / 64), 0) |= u64(1) << (second % 64)
    }

    groups = words.entry_list().map(entry => {
      Group { first: u32(entry.key.0), word: u32(entry.key.1), seconds: entry.value }
    })

    separators = cluster.map(at => {
      Separator(Offer { ..offered[at], responses: kept.map(fault => offered[at].responses[fault]) })
    })

    own = List.filled_by(cluster.size, at => Size(at)).filter(at => known.has(cluster[at]))
    (outcome, _) = improve(own, Groups { groups }, separators, max_work / large_count)
    chosen.append(outcome.chosen.map(at => cluster[at]))
    is_best = is_best and outcome.is_best
  }

  Outcome { chosen: chosen.sorted(), is_best }
}

// Goes through the cluster's subsets by counting in binary.
fn first_cheapest(cluster: [Size], own_pairs: [Pair], offered: [Offer]) -> List<Size> {
  var best: List<Size>? = none
  for subset in 0..1 << cluster.size {
    chosen = List
      .filled_by(cluster.size, at => Size(at))
      .filter(at => (subset >> at) & 1 == 1)
      .map(at => cluster[at])
    total = chosen.sum(at => offered[at].price)
    if best is some(found) and found.sum(at => offered[at].price) <= total { continue }
    if own_pairs.all(pair => plain.left_after([pair], offered, chosen).is_empty()) { best = chosen }
  }

  best else panic("the whole cluster is one of the choices")
}

// Keeps choosing the monitor that separates the most remaining pairs for its price.
//
// A monitor's gain can only fall as others are chosen, so an old count is an upper bound, and only
// the one that's in the lead needs counting again.
fn choose_by_value(pairs: Groups, separators: [Separator]) -> List<Size> {
  var gains = separators.map(separator => separator.count_separated(pairs))
  var is_current = List.filled(separators.size, true)
  var open = copy pairs, chosen = List<Size>()
  while not open.is_empty() {
    leader = best_value(gains, separators) else panic("every pair has a monitor that separates it")
    if is_current[leader] {
      chosen.push(leader)
      open = separators[leader].leaves(open)
      gains[leader] = 0
      is_current.fill(false)
    } else {
      gains[leader] = separators[leader].count_separated(open)
      is_current[leader] = true
    }
  }

  chosen
}

// Returns the first monitor with the most gain for its cost, or none if no monitor gains anything.
fn best_value(gains: [Int], separators: [Separator]) -> Size? {
  var best: Size? = none
  for at, gain in gains {
    if gain == 0 { continue }
    if best is some(leader)
        and i128(gain) * separators[leader].cost <= i128(gains[leader]) * separators[at].cost {
      continue
    }

    best = at
  }

  best
}

// Drops each monitor whose pairs the others all separate, starting with the most expensive.
fn without_spares(chosen: [Size], pairs: Groups, separators: [Separator]) -> List<Size> {
  var kept = copy chosen
  for at in chosen.sorted_by(at => -separators[at].cost) {
    others = kept.filter(other => other != at)
    is_spare = pairs.groups.all(group => {
      unseparated(Group { ..group, seconds: separators[at].separated(group) }, separators, others)
        == 0
    })

    if is_spare { kept = others }
  }

  kept
}

// Returns the search's outcome, and the work that's left.
pub fn improve_on(
  known: [Size],
  pairs: PairSet,
  offered: [Offer],
  max_work: Int,
) -> (Outcome, Int) {
  improve(known, Groups.of(pairs), offered.map(offer => Separator(offer)), max_work)
}

// How many of the open pairs are looked at in each step, to choose a branch and to bound the cost.
const sample_size = 64

// Each step keeps its own copy of the open pairs. Charging more for that bounds the memory too.
const work_per_copied_group = 8

type OutOfWork {}

type Search {
  best: List<Size>,
  best_cost: Int,
  chosen: List<Size> = [],
  is_tried: List<Bool>,  // Chosen now, or fully explored by an earlier branch.
  work_left: Int,
}

// The monitors in `known` must separate all of `pairs`. A unit of work is about one test of a
// monitor against a pair. It's counted and not timed, so that every machine gives the same answer.
fn improve(known: [Size], pairs: Groups, separators: [Separator], max_work: Int) -> (Outcome, Int) {
  var search = Search {
    best: known,
    best_cost: known.sum(at => separators[at].cost),
    is_tried: List.filled(separators.size, false),
    work_left: max_work,
  }

  search.explore(pairs, separators, 0) catch OutOfWork(_) {
    return (Outcome { chosen: search.best, is_best: false }, search.work_left)
  }

  (Outcome { chosen: search.best, is_best: true }, search.work_left)
}

// `open` has the pairs that the chosen monitors leave, and `cost` is what those monitors cost.
fn Search.explore(edit self, open: Groups, separators: [Separator], cost: Int) {
  if cost >= @best_cost { return }
  if open.is_empty() {
    @best = @chosen
    @best_cost = cost
    return
  }

  @spend(min(open.groups.size, sample_size) * separators.size)
  needs = @sample_needs(open, separators)
  if needs[0].is_empty() or least_cost(needs, separators) >= @best_cost - cost { return }

  for at in needs[0].sorted_by(at => separators[at].cost) {
    @spend(open.groups.size * work_per_copied_group)
    @is_tried[at] = true
    @chosen.push(at)
    @explore(separators[at].leaves(open), separators, cost + separators[at].cost)
    _ = @chosen.pop()
  }

  for at in needs[0] { @is_tried[at] = false }
}

fn Search.spend(edit self, work: Int) {
  if work > @work_left { fail OutOfWork {} }
  @work_left -= work
}

// For each of some open pairs, lists the untried monitors that separate it. The shortest is first.
fn Search.sample_needs(self, open: Groups, separators: [Separator]) -> List<List<Size>> {
  count = min(open.groups.size, sample_size)
  var needs = List.filled_by(count, step => {
    group = open.groups[step * open.groups.size / count]
    one_pair = Group { ..group, seconds: u64(1) << group.seconds.trailing_zeros() }
    var need = List<Size>()
    for at, separator in separators {
      if not @is_tried[at] and separator.separated(one_pair) != 0 { need.push(at) }
    }

    need
  })

  needs.sort_by(need => need.size)
  needs
}

// Returns a lower bound on the cost of meeting all these needs, of which none is empty. Each need
// in turn pays the same share of every monitor that would meet it, until one is paid for in full.
// No monitor is overpaid, so any choice that meets them all costs at least the sum of the shares.
fn least_cost(needs: [List<Size>], separators: [Separator]) -> Int {
  var unpaid = separators.map(separator => separator.cost), total = 0
  for need in needs {
    share = need.map(at => unpaid[at]).min() else panic("no need is empty")
    for at in need { unpaid[at] -= share }
    total += share
  }

  total
}

// An offer with its responses packed into bits, so that it can test a group of 64 pairs at once.
type Separator {
  cost: Int,  // The price, in hundredths.
  trips: List<u64>,
  quiet: List<u64>,
}

fn Separator.new(offer: Offer) -> Separator {
  words = List.filled(offer.responses.size.ceil_div(64), u64(0))
  var separator = Separator { cost: offer.price.units, trips: words, quiet: words }
  for fault, response in offer.responses {
    separator.trips[fault / 64] |= u64(response is :trips) << (fault % 64)
    separator.quiet[fault / 64] |= u64(response is :quiet) << (fault % 64)
  }

  separator
}

// Returns the bits of the group's pairs that this monitor tells apart.
fn Separator.separated(self, group: Group) -> u64 {
  first_bit = u64(1) << (group.first % 64)
  if @trips[group.first / 64] & first_bit != 0 { return group.seconds & @quiet[group.word] }
  if @quiet[group.first / 64] & first_bit != 0 { return group.seconds & @trips[group.word] }
  0
}

fn Separator.count_separated(self, pairs: Groups) -> Int {
  var count = 0
  for group in pairs.groups { count += @separated(group).count_ones() }
  count
}

fn Separator.leaves(self, pairs: Groups) -> Groups { pairs.narrowed(group => ~@separated(group)) }

// Returns the bits of the group's pairs that none of the chosen monitors tells apart.
fn unseparated(group: Group, separators: [Separator], chosen: [Size]) -> u64 {
  var left = group.seconds
  for at in chosen {
    if left == 0 { break }
    left &= ~separators[at].separated(group)
  }

  left
}

type Groups { groups: List<Group> }

fn Groups.of(pairs: PairSet) -> Groups { Groups { groups: pairs.parts.flatten() } }

fn Groups.is_empty(self) -> Bool { @groups.is_empty() }

fn Groups.count(self) -> Int { @groups.sum(group => group.seconds.count_ones()) }

// Returns a subset. `keep` gives the bits of each group that stay.
fn Groups.narrowed(self, keep: fn(Group) -> u64) -> Groups {
  var groups = List<Group>()
  for group in @groups {
    seconds = group.seconds & keep(group)
    if seconds != 0 { groups.push(Group { ..group, seconds }) }
  }

  Groups { groups }
}
