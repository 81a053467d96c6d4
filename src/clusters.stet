// Finds the clusters of offers, and looks for a cheaper choice of monitors in one at a time.
//
// Two offers are in the same *cluster* if some look-alike pair is separated by both, or if a chain
// of such offers links them. No pair is shared by two clusters, so the cheapest choice for the
// whole list is the cheapest from each.
import graph { UnionFind }
import parallel
import ./bits
import ./cheapest { Outcome }
import ./cover { Cover }
import ./faults { Pair }
import ./greedy { Step }
import ./offers { PricedList }
import ./pairs { Group, PairSet }
import ./subsets
import ./weights { Weights }

// How many offers a cluster may have, and still have every subset of them tried.
pub type SmallClusterSize = Int where 0 <= it <= subsets.max_offers

// Returns the clusters of the offers that separate anything, in the list's order.
//
// It takes the steps of the greedy choice, to save another pass over the pairs. Each pair that can
// be separated is taken by one step, and the offers that separate it are then among that step's
// rivals. So linking each step to its rivals links just the offers that share pairs.
pub fn find(steps: [Step], pair_counts: [Int]) -> List<List<Size>> {
  claim every cluster in result { cluster.size <= pair_counts.size }

  var links = UnionFind()
  for step in steps {
    for word, rivals in step.rivals {
      bits.each_bit(rivals, bit => { _ = links.union(step.offer, 64 * word + bit) })
    }
  }

  of_use = List.filled_by(pair_counts.size, at => Size(at)).filter(at => pair_counts[at] > 0)
  labels = links.labels(pair_counts.size)
  of_use.group_by(offer => labels[offer]).values()
}

// The monitors in `known` must separate every pair that the list can, and the result is no dearer.
// Its monitors are in the list's order, and some may be spare.
//
// A cluster of up to `max_small_cluster` offers has every subset tried. The larger ones share
// `max_work` equally, so that having many of them doesn't multiply the time.
pub fn improve(
  known: [Size],
  clusters: [List<Size>],
  whole: Cover,
  max_small_cluster: SmallClusterSize,
  max_work: Int,
) -> Outcome {
  claim if clusters.all(cluster => cluster.size <= max_small_cluster) { result.is_best }

  large_count = clusters.count(cluster => cluster.size > max_small_cluster)
  known_row = whole.list.row_for(known)
  var chosen = List<Size>(), is_best = true
  for number, (separable, list) in parallel.map(clusters, cluster => by_itself(cluster, whole)) {
    cluster = clusters[number]
    outcome = if cluster.size <= max_small_cluster {
      cheapest_subset(separable, list)
    } else {
      own = List
        .filled_by(cluster.size, at => Size(at))
        .filter(at => bits.get_bit(known_row, cluster[at]))
      part = Frozen.of(Cover(separable, Frozen.of(list), whole.max_table_bits))
      cheapest.improve(own, part, part.everything, max_work / large_count)
    }

    chosen.append(outcome.chosen.map(at => cluster[at]))
    is_best = is_best and outcome.is_best
  }

  Outcome { chosen: chosen.sorted(), is_best }
}

// With money for the whole list, the best choice is the cheapest that separates all the pairs.
fn cheapest_subset(separable: PairSet, list: PricedList) -> Outcome {
  weights = Weights.equal(list.fault_count())
  Outcome {
    chosen: subsets.best_within(list.prices.sum(), separable, list, weights),
    is_best: true,
  }
}

// Returns the pairs that a cluster separates, and a list of just its offers. Both leave out the
// faults that are in none of those pairs, and number the rest afresh.
fn by_itself(cluster: [Size], whole: Cover) -> (PairSet, PricedList) {
  separable = whole.pairs_separated(cluster)
  var is_paired = List.filled(whole.list.fault_count(), false)
  separable.for_each(pair => {
    (is_paired[pair.first], is_paired[pair.second]) = (true, true)
  })

  var kept = List<Size>(), numbers = List<Size>.filled(is_paired.size, 0)
  for fault, is_kept in is_paired {
    numbers[fault] = kept.size
    if is_kept { kept.push(fault) }
  }

  var groups = List<Group>()
  separable.for_each(pair => {
    pairs.add_pair(edit groups, Pair { first: numbers[pair.first], second: numbers[pair.second] })
  })

  (PairSet { parts: [groups] }, whole.list.only(cluster, kept))
}
