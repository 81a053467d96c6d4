import random
import ./faults { Spacecraft }
import ./fixtures { Many, Percent, packed }
import ./offers { Offer, Price }
import ./plain
import ./plain_proposal
import ./sheets

type Work = Int where 0 <= it <= 5000
type OfferCount = Int where 0 <= it <= 8

// With a `max_small_cluster` of 0, even a short list is left to the search that has a limit.
fn propose_from(
  craft: Spacecraft,
  offered: [Offer],
  max_work: Int = default_max_work,
  max_small_cluster: SmallClusterSize = subsets.max_offers,
) -> Proposal {
  (lookalikes, list) = packed(craft, offered)
  propose(lookalikes, list, max_work, max_small_cluster: max_small_cluster)
}

fn Proposal.chosen(self) -> List<Size> { @picks.map(pick => pick.offer) }

// The fault a has to be told apart from each of b, c and d. By default there's no search.
fn names_proposed(priced_list: Str, max_work: Int = 0) -> List<Text> {
  craft = sheets.read_spacecraft("fault,recovery\na,reset\nb,vent\nc,vent\nd,vent")
  offered = sheets.read_offers(priced_list, [], craft.faults.map(fault => fault.name))
  propose_from(craft, offered, max_work, max_small_cluster: 0).chosen().map(at => offered[at].name)
}

test "a proposal separates all that can be, with nothing to spare" (
  seed: u64,
  offer_count: OfferCount,
  definite: Percent,
  max_work: Work,
  max_small_cluster: SmallClusterSize,
) {
  var rng = random.new(seed)
  fault_count = if rng.below(8) == 0 { 70 } else { 2 + rng.below(12) }
  craft = plain.invent_spacecraft(edit rng, fault_count, 4, 3, 80)
  offered = plain.invent_offers(edit rng, offer_count, fault_count, definite)
  pairs = plain.lookalikes(craft)
  inseparable = plain.left_after(pairs, offered, List.filled_by(offer_count, at => Size(at)))

  proposal = propose_from(craft, offered, max_work, max_small_cluster)
  chosen = proposal.chosen()
  expect plain.left_after(pairs, offered, chosen) == inseparable
  expect proposal.left.list() == inseparable
  expect proposal.total == chosen.sum(at => offered[at].price)
  for pick in proposal.picks {
    expect pick.pair_count == pairs.size - plain.left_after(pairs, offered, [pick.offer]).size
    expect plain.left_after(pairs, offered, chosen.filter(at => at != pick.offer)) != inseparable
  }
}

test "a monitor that might do either is no help, even for free" {
  expect names_proposed("fault,vague,sure\nprice,0,9\na,?,1\nb,0,0\nc,1,0\nd,0,0") == ["sure"]
}

test "a bargain is dropped if a later choice does its job" {
  expect names_proposed("fault,part,all\nprice,1,9\na,1,1\nb,0,0\nc,?,0\nd,?,0") == ["all"]
}

test "of two equal offers, the first is chosen" {
  expect names_proposed("fault,x,y\nprice,2,2\na,1,0\nb,0,1\nc,0,1\nd,0,1") == ["x"]
}

test "the search sees past a bargain that leads to a dearer whole" {
  priced_list = "fault,two,third,all\nprice,4,6,9\na,1,1,1\nb,0,?,0\nc,0,?,0\nd,?,0,0"
  expect names_proposed(priced_list) == ["two", "third"]
  expect names_proposed(priced_list, max_work: 1000) == ["all"]
}

test "a proposal is only called the cheapest if no subset of the list is cheaper" (
  seed: u64,
  max_work: Work,
) {
  var rng = random.new(seed)
  craft = plain.invent_spacecraft(edit rng, 7, 1, 4, 30)
  offered = plain.invent_offers(edit rng, 8, 7, 85)
  least = plain.least_total(plain.lookalikes(craft), offered)

  finished = propose_from(craft, offered)
  expect finished.is_best and finished.total == least
  hurried = propose_from(craft, offered, max_work, max_small_cluster: 0)
  expect hurried.total == least or (hurried.total > least and not hurried.is_best)
}

test "the largest prices don't overflow" {
  priced_list = "fault,x,y\nprice,46000000000000000,45000000000000000\na,1,1\nb,0,0\nc,0,0\nd,0,0"
  expect names_proposed(priced_list, max_work: 1000) == ["y"]
}

test "the search is exact when there are too many pairs to look at in one step" {
  set_time_limit(120s)
  var improved_count = 0
  for seed in 0..6 {
    var rng = random.new(u64(seed))
    craft = plain.invent_spacecraft(edit rng, 130, 6, 4, 100)
    offered = plain.invent_offers(edit rng, 10, 130, 100)
    total = propose_from(craft, offered, max_small_cluster: 0).total
    expect total == plain.least_total(plain.lookalikes(craft), offered)
    if total < propose_from(craft, offered, max_work: 0, max_small_cluster: 0).total {
      improved_count += 1
    }
  }

  expect improved_count > 0
}

// The smaller limits on a table leave the pairs in their groups, for all the search or for part.
fn expect_plain_proposal(
  craft: Spacecraft,
  offered: [Offer],
  max_work: Int,
  max_small_cluster: SmallClusterSize,
) {
  (lookalikes, list) = packed(craft, offered)
  expected = plain_proposal.propose(lookalikes, offered, max_work, max_small_cluster)
  for max_table_bits in [0, 1 << 16, 1 << 19, cover.default_max_table_bits] {
    proposal = propose(lookalikes, list, max_work, max_table_bits, max_small_cluster)
    expect Proposal { ..proposal, left: PairSet { parts: [proposal.left.parts.flatten()] } }
      == expected
  }
}

test "the proposal is the plain version's, wherever the work runs out" (
  seed: u64,
  fault_count: Many,
  offer_count: Many,
  definite: Percent,
  work_per_offer: Work,
) {
  set_time_limit(120s)
  var rng = random.new(seed)
  craft = plain.invent_spacecraft(edit rng, fault_count, rng.below(8), 3, 90)
  offered = plain.invent_offers(edit rng, offer_count, fault_count, definite)
  expect_plain_proposal(craft, offered, work_per_offer * offer_count, subsets.max_offers)
}

test "so is the proposal for separate subsystems" (
  seed: u64,
  max_work: Work,
  max_small_cluster: SmallClusterSize,
) {
  set_time_limit(120s)
  var rng = random.new(seed)
  offer_counts = List.filled_by(3, _ => Size([2, 6, 14, 66][rng.below(4)]))
  faults_each = if rng.below(8) == 0 { 24 } else { 5 }
  (craft, offered) = plain.invent_subsystems(edit rng, offer_counts, faults_each, 70)
  expect_plain_proposal(craft, offered, 10 * max_work, max_small_cluster)
}

// One step more or fewer would show here, even if it led to no better choice.
test "the search finishes on just the work that the plain version needs" {
  set_time_limit(120s)
  (fault_count, monitor_count, offer_count, definite) =
    each((40, 1, 12, 90), (150, 3, 14, 70), (130, 7, 70, 25), (300, 7, 12, 100), (90, 0, 9, 100))
  var rng = random.new(2)
  craft = plain.invent_spacecraft(edit rng, fault_count, monitor_count, 4, 100)
  unit = each(1, 10_000_000)  // Some of the larger prices need more than 32 bits.
  offered = plain.invent_offers(edit rng, offer_count, fault_count, definite)
    .map(offer => { Offer { ..offer, price: offer.price * unit } })

  (lookalikes, list) = packed(craft, offered)

  var too_little = 0, enough = 1 << 21
  expect propose(lookalikes, list, enough, max_small_cluster: 0).is_best
  while enough - too_little > 1 {
    work = (too_little + enough) / 2
    if propose(lookalikes, list, work, max_small_cluster: 0).is_best {
      enough = work
    } else {
      too_little = work
    }
  }

  expect_plain_proposal(craft, offered, too_little, max_small_cluster: 0)
  expect_plain_proposal(craft, offered, enough, max_small_cluster: 0)
}

// The plain search shares the fast one's bound, so this uses an answer that has no bound at all.
// The offers fill several words, and the larger prices need more than 32 bits.
test "a proposal from a long list is only called the cheapest if it is" {
  set_time_limit(120s)
  (offer_count, unit) = (each(31, 33, 64, 65, 140), each(1, 100_000_000))
  var improved_count = 0
  for seed in 0..12 {
    var rng = random.new(u64(seed))
    craft = plain.invent_spacecraft(edit rng, 6, 0, 3, 0)
    offered = plain.invent_offers(edit rng, offer_count, 6, 50).map(offer => {
      Offer { ..offer, price: Price.units((20 + rng.below(20)) * unit) }
    })

    least = plain.least_total_for_few_pairs(plain.lookalikes(craft), offered)

    finished = propose_from(craft, offered)
    expect finished.is_best and finished.total == least
    for max_work in [0, 500, 5000] {
      hurried = propose_from(craft, offered, max_work)
      expect hurried.total == least or (hurried.total > least and not hurried.is_best)
      if hurried.total > least { improved_count += 1 }
    }
  }

  expect improved_count > 0
}

type SubsystemCount = Int where 1 <= it <= 4

// A subsystem may fall into several clusters of offers, so they're found from the pairs.
test "a cluster of 12 offers or fewer gets its cheapest choice, however little work is allowed" (
  seed: u64,
  subsystem_count: SubsystemCount,
  definite: Percent,
  max_work: Work,
) {
  set_time_limit(120s)
  var rng = random.new(seed)
  offer_counts = List.filled_by(subsystem_count, _ => Size([1, 3, 7, 12, 13, 40][rng.below(6)]))
  (craft, offered) =
    plain.invent_subsystems(edit rng, offer_counts, 4, max(definite, 100 - definite))
  pairs = plain.lookalikes(craft)
  clusters = plain.clusters(pairs, offered)

  for work in [0, max_work] {
    proposal = propose_from(craft, offered, work)
    if clusters.all(cluster => cluster.size <= 12) { expect proposal.is_best }
    for cluster in clusters {
      if cluster.size > 12 and not proposal.is_best { continue }
      total = proposal.chosen().filter(at => cluster.has(at)).sum(at => offered[at].price)
      expect total == plain.least_total_for_few_pairs(pairs, cluster.map(at => offered[at]))
    }
  }
}
