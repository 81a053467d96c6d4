import random
import ./faults { Fault, Pair, Response, Spacecraft }
import ./fixtures { Few, Percent }
import ./plain

test "the pairs match a plain comparison" (
  seed: u64,
  fault_count: Few,
  monitor_count: Few,
  more_recoveries: Few,
  definite: Percent,
  larger_batches: Few,
) {
  var rng = random.new(seed)
  craft =
    plain.invent_spacecraft(edit rng, fault_count, monitor_count, 1 + more_recoveries, definite)
  listed = craft.faults.map(fault => fault.signature[..])
  batched = Signatures.of(monitor_count, listed, 1 + larger_batches)
  design = Design { ..Design.of(craft), signatures: batched }
  expect find_lookalikes(design).list() == plain.lookalikes(craft)
}

test "the pairs match at the edges of words and blocks" {
  fault_count = each(63, 64, 65, 511, 512, 513, 1025)
  (monitor_count, definite) = each((0, 0), (8, 100), (40, 45))
  var rng = random.new(7)
  craft = plain.invent_spacecraft(edit rng, fault_count, monitor_count, 5, definite)
  expect find_lookalikes(Design.of(craft)).list() == plain.lookalikes(craft)
}

test "any one monitor is enough to tell two faults apart" {
  monitor = each(0..20)
  quiet = List.filled(20, Response.quiet)
  var changed = copy quiet
  changed[monitor] = each(Response.all)
  craft = Spacecraft {
    monitors: List.filled_by(20, number => "m{number}"),
    faults: [
      Fault { name: "a", recovery: "x", signature: quiet },
      Fault { name: "b", recovery: "y", signature: changed },
    ],
  }

  expected: List<Pair> = if changed[monitor] is :trips {
    []
  } else {
    [Pair { first: 0, second: 1 }]
  }

  expect find_lookalikes(Design.of(craft)).list() == expected
}

// Faults of one family trip the same few monitors, so a block has crowds of near misses.
test "the pairs match when faults come in families" {
  (fault_count, monitor_count) = each((600, 64), (130, 130))
  var rng = random.new(11)
  craft = plain.invent_families(edit rng, fault_count, monitor_count, each(1, 3, 12))
  expect find_lookalikes(Design.of(craft)).list() == plain.lookalikes(craft)
}
