// Slow, obvious answers that are written from the spec's words and call none of the program's
// rules, and invented spacecraft to try them on.
import random
import ./faults { Fault, Pair, Response, Spacecraft }
import ./offers { Offer, Price }
import ./weights { Weight }

pub fn tells_apart(a: Response, b: Response) -> Bool {
  (a == :trips and b == :quiet) or (a == :quiet and b == :trips)
}

pub fn lookalikes(craft: Spacecraft) -> List<Pair> {
  var pairs = List<Pair>()
  for first, a in craft.faults {
    for second in first + 1..craft.faults.size {
      b = craft.faults[second]
      if a.recovery != b.recovery and not any_tells_apart(a.signature, b.signature) {
        pairs.push(Pair { first, second })
      }
    }
  }

  pairs
}

pub fn any_tells_apart(a: [Response], b: [Response]) -> Bool {
  for monitor in 0..a.size {
    if tells_apart(a[monitor], b[monitor]) { return true }
  }

  false
}

pub fn fitting(faults: [Fault], readings: [Response]) -> List<Fault> {
  faults.filter(fault => not any_tells_apart(fault.signature, readings))
}

// Returns each monitor to read, with the recovery to use if it trips and if it stays quiet.
pub fn requests(craft: Spacecraft, readings: [Response]) -> List<(Size, Text, Text)> {
  candidates = fitting(craft.faults, readings)
  var found = List<(Size, Text, Text)>()
  for monitor, reading in readings {
    if reading != :either { continue }

    // A candidate that might do either is on both sides.
    tripping = recoveries_of(candidates.filter(fault => fault.signature[monitor] != :quiet))
    quiet = recoveries_of(candidates.filter(fault => fault.signature[monitor] != :trips))
    if tripping.size == 1 and quiet.size == 1 and tripping != quiet {
      found.push((monitor, tripping[0], quiet[0]))
    }
  }

  found
}

pub fn recoveries_of(faults: [Fault]) -> List<Text> {
  Set.of(faults.map(fault => fault.recovery)).keys()
}

// Each response is definite with a chance of `definite_percent`.
pub fn invent_responses(
  edit rng: random.Rng,
  count: Size,
  definite_percent: Int,
) -> List<Response> {
  List.filled_by(count, _ => {
    if rng.below(100) >= definite_percent { return Response.either }
    if rng.below(2) == 0 { Response.trips } else { Response.quiet }
  })
}

pub fn invent_spacecraft(
  edit rng: random.Rng,
  fault_count: Size,
  monitor_count: Size,
  recovery_count: Int,
  definite_percent: Int,
) -> Spacecraft {
  Spacecraft {
    monitors: List.filled_by(monitor_count, monitor => "m{monitor}"),
    faults: List.filled_by(fault_count, fault => Fault {
      name: "f{fault}",
      recovery: "r{rng.below(recovery_count)}",
      signature: invent_responses(edit rng, monitor_count, definite_percent),
    }),
  }
}

// The faults are listed by family. Each trips a few of its family's monitors, or none, might do
// either on some others, and leaves the rest quiet.
pub fn invent_families(
  edit rng: random.Rng,
  fault_count: Size,
  monitor_count: Size,
  family_count: Int,
) -> Spacecraft {
  craft = invent_spacecraft(edit rng, fault_count, monitor_count, 3, 0)
  faults = List.filled_by(fault_count, at => {
    family = at * family_count / fault_count
    signature = List.filled_by(monitor_count, monitor => {
      is_own = monitor % family_count == family and monitor / family_count < 10
      roll = rng.below(10)
      if is_own and roll < 3 { return Response.trips }
      if roll == 9 or (is_own and roll < 7) { Response.either } else { Response.quiet }
    })

    Fault { ..craft.faults[at], signature }
  })

  Spacecraft { monitors: craft.monitors, faults }
}

// The faults differ mostly by their recoveries, so one reading often settles a sample. One
// response in about `noise` is drawn afresh.
pub fn invent_rivals(
  edit rng: random.Rng,
  fault_count: Size,
  monitor_count: Size,
  recovery_count: Size,
  noise: Int,
) -> Spacecraft {
  usual = invent_spacecraft(edit rng, recovery_count, monitor_count, 1, 100)
  faults = List.filled_by(fault_count, at => {
    recovery = rng.below(recovery_count)
    signature = usual.faults[recovery].signature.map(response => {
      if rng.below(noise) == 0 { Response.all[rng.below(3)] } else { response }
    })

    Fault { name: "f{at}", recovery: "r{recovery}", signature }
  })

  Spacecraft { monitors: usual.monitors, faults }
}

// The prices are small, so that ties and free monitors are common.
pub fn invent_offers(
  edit rng: random.Rng,
  count: Size,
  fault_count: Size,
  definite_percent: Int,
) -> List<Offer> {
  List.filled_by(count, offer => Offer {
    name: "x{offer}",
    price: Price.units(50 * rng.below(10)),
    responses: invent_responses(edit rng, fault_count, definite_percent),
  })
}

// Each subsystem has its own alarm, and as many offers as `offer_counts` says, which respond alike
// to all other faults. The faults and the offers are in no order.
pub fn invent_subsystems(
  edit rng: random.Rng,
  offer_counts: [Size],
  faults_each: Size,
  definite_percent: Int,
) -> (Spacecraft, List<Offer>) {
  var homes = List.filled_by(offer_counts.size * faults_each, at => at / faults_each)
  rng.shuffle(edit homes)
  var craft = invent_spacecraft(edit rng, homes.size, offer_counts.size, 4, 0)
  var offered = List<Offer>()
  for system, count in offer_counts {
    for at, home in homes {
      craft.faults[at].signature[system] = if home == system { :trips } else { :quiet }
    }

    var own = invent_offers(edit rng, count, homes.size, definite_percent)
    for edit offer in own {
      offer.name.add("_{system}")
      elsewhere = Response.all[rng.below(3)]
      for at, home in homes {
        if home != system { offer.responses[at] = elsewhere }
      }
    }

    offered.append(own)
  }

  rng.shuffle(edit offered)
  (craft, offered)
}

// Two offers are in the same cluster if some pair is separated by both, or if a chain of such
// offers links them. One that separates nothing is in none.
pub fn clusters(pairs: [Pair], offers: [Offer]) -> List<List<Size>> {
  var found = List<List<Size>>()
  for pair in pairs {
    need = List.filled_by(offers.size, at => Size(at)).filter(at => {
      tells_apart(offers[at].responses[pair.first], offers[at].responses[pair.second])
    })

    if need.is_empty() { continue }
    var joined = need + found.filter(cluster => need.any(at => cluster.has(at))).flatten()
    joined.sort()
    joined.dedup()
    found.retain(cluster => not joined.has(cluster[0]))
    found.push(joined)
  }

  found
}

// Returns the pairs that would still look alike with the chosen monitors.
pub fn left_after(pairs: [Pair], offers: [Offer], chosen: [Size]) -> List<Pair> {
  pairs.filter(pair => {
    not chosen.any(
      at => tells_apart(offers[at].responses[pair.first], offers[at].responses[pair.second])
    )
  })
}

// Tries every subset of the offers, and returns the lowest price that does as well as all of them.
pub fn least_total(pairs: [Pair], offers: [Offer]) -> Price {
  everything = List.filled_by(offers.size, at => Size(at))
  inseparable = left_after(pairs, offers, everything)
  var least = offers.sum(offer => offer.price)
  for subset in 0..1 << offers.size {
    chosen = everything.filter(at => (subset >> at) & 1 == 1)
    total = chosen.sum(at => offers[at].price)
    if total < least and left_after(pairs, offers, chosen) == inseparable { least = total }
  }

  least
}

// Gives the same answer for any number of offers, if there are few pairs. It finds the lowest price
// of separating each subset of the pairs.
pub fn least_total_for_few_pairs(pairs: [Pair], offers: [Offer]) -> Price {
  var least = Map.of_pairs([(0, Price.units(0))]), separable = 0
  for offer in offers {
    var separated = 0
    for at, pair in pairs {
      if tells_apart(offer.responses[pair.first], offer.responses[pair.second]) {
        separated |= 1 << at
      }
    }

    separable |= separated
    for entry in least.entry_list() {
      total = entry.value + offer.price
      edit known = least.get_or_insert(entry.key | separated, total)
      if total < known { known = total }
    }
  }

  least.get(separable) else panic("the whole list is one of the choices")
}

// Some sets of weights have many ties, and some use the whole range.
pub fn invent_weights(edit rng: random.Rng, fault_count: Size) -> List<Weight> {
  heaviest = [1, 3, 1_000_000][rng.below(3)]
  List.filled_by(fault_count, _ => if rng.below(3) == 0 {
    1
  } else {
    heaviest - rng.below(heaviest)
  })
}

pub fn weight_of(pairs: [Pair], weights: [Weight]) -> Int {
  pairs.sum(pair => Int(max(weights[pair.first], weights[pair.second])))
}

// The weight that a choice leaves, and then its price. The best choice has the least.
pub type Rank = (Int, Price)

pub fn rank_of(pairs: [Pair], offers: [Offer], weights: [Weight], chosen: [Size]) -> Rank {
  (weight_of(left_after(pairs, offers, chosen), weights), chosen.sum(at => offers[at].price))
}

// Buys the first offer or doesn't, and so on, and returns the best that the budget allows.
pub fn best_rank(pairs: [Pair], offers: [Offer], weights: [Weight], budget: Price) -> Rank {
  first = offers.first() else return (weight_of(pairs, weights), Price.units(0))
  without = best_rank(pairs, offers[1..], weights, budget)
  left = left_after(pairs, offers, [0])
  if first.price > budget or left == pairs { return without }
  (weight, total) = best_rank(left, offers[1..], weights, budget - first.price)
  if (weight, total + first.price) < without { (weight, total + first.price) } else { without }
}
