import random
import ./faults { Fault, Sample, Spacecraft }
import ./plain
import ./plain_diagnosis

type Few = Int where 1 <= it <= 12
type MonitorCount = Int where 0 <= it <= 130

fn requests_for(craft: Spacecraft, readings: [Response]) -> List<(Size, Text, Text)> {
  design = Design.of(craft)
  found = Candidates(design, Samples.of(craft.monitors.size, [Sample { name: "s", readings }]))
  FaultRows(design.signatures)
    .requests(design.catalog.recoveries, found.for_sample(0))
    .map(
      request => (
        request.monitor,
        craft.faults[request.if_trips].recovery,
        craft.faults[request.if_quiet].recovery,
      )
    )
}

fn with_one_monitor(faults: [(Str, Response)]) -> Spacecraft {
  Spacecraft {
    monitors: ["m"],
    faults: List.filled_by(faults.size, at => {
      Fault { name: "f{at}", recovery: faults[at].0, signature: [faults[at].1] }
    }),
  }
}

test "a monitor that divides the candidates by recovery is asked for, unless it was read" {
  craft = with_one_monitor([("off_b", :quiet), ("off_a", :trips), ("off_b", :quiet)])
  expect requests_for(craft, [:either]) == [(0, "off_a", "off_b")]
  expect requests_for(craft, [each(Response.trips, Response.quiet)]).is_empty()
}

test "a candidate that might do either spoils a monitor, whichever recovery it needs" {
  unsure = (each("off_a", "off_b", "vent"), Response.either)
  expect requests_for(with_one_monitor([("off_a", :trips), ("off_b", :quiet), unsure]), [:either])
    .is_empty()
}

test "any four faults on one monitor get the plain version's requests" {
  craft = with_one_monitor([
    ("x", each(Response.all)),
    (each("x", "y"), each(Response.all)),
    (each("x", "y", "z"), each(Response.all)),
    (each("x", "y", "z"), each(Response.all)),
  ])

  expect requests_for(craft, [:either]) == plain.requests(craft, [:either])
}

test "monitors at the edges of words are asked for in order" {
  count = each(0, 1, 63, 64, 65, 128)
  monitors = List.filled_by(count, at => "m{at}")
  faults: List<Fault> = [
    Fault { name: "a", recovery: "x", signature: List.filled(count, Response.trips) },
    Fault { name: "b", recovery: "y", signature: List.filled(count, Response.quiet) },
  ]

  expect requests_for(Spacecraft { monitors, faults }, List.filled(count, Response.either))
    == List.filled_by(count, at => (Size(at), Text("x"), Text("y")))
}

test "the requests are the plain version's, and either reading then gets the promised recovery" (
  seed: u64,
  fault_count: Few,
  monitor_count: MonitorCount,
) {
  var rng = random.new(seed)
  craft = plain.invent_rivals(edit rng, fault_count, monitor_count, 2 + rng.below(2), 20)
  readings = plain.invent_responses(edit rng, monitor_count, rng.below(4))
  requests = requests_for(craft, readings)
  expect requests == plain.requests(craft, readings)
  for (monitor, if_trips, if_quiet) in requests {
    expect readings[monitor] == :either
    for (reading, recovery) in [(Response.trips, if_trips), (Response.quiet, if_quiet)] {
      var completed = copy readings
      completed[monitor] = reading
      expect plain_diagnosis.diagnose(craft, completed).advice == :recommend(recovery)
    }
  }
}
