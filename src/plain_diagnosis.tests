import random
import ./plain

fn computers() -> Spacecraft {
  Spacecraft {
    monitors: ["a_silent", "outputs_differ"],
    faults: [
      Fault { name: "a_halted", recovery: "off_a", signature: [:trips, :either] },
      Fault { name: "a_corrupt", recovery: "off_a", signature: [:either, :trips] },
      Fault { name: "b_corrupt", recovery: "off_b", signature: [:quiet, :trips] },
    ],
  }
}

expect diagnose(computers(), [:trips, :trips])
  == Diagnosis { candidates: [0, 1], advice: :recommend("off_a") }

expect diagnose(computers(), [:quiet, :trips])
  == Diagnosis { candidates: [1, 2], advice: :candidates_disagree }

expect diagnose(computers(), [:quiet, :quiet])
  == Diagnosis { candidates: [], advice: :no_candidates }

test "a missing reading rules nothing out, and a majority doesn't decide" {
  expect diagnose(computers(), [:either, :either])
    == Diagnosis { candidates: [0, 1, 2], advice: :candidates_disagree }
}

test "a fault with no look-alike always gets its recovery" (seed: u64) {
  var rng = random.new(seed)
  craft = plain.invent_spacecraft(edit rng, 8, 8, 3, 70)
  lookalikes = plain.lookalikes(craft)
  for at, fault in craft.faults {
    if lookalikes.any(pair => pair.first == at or pair.second == at) { continue }
    coin_tosses = plain.invent_responses(edit rng, 8, 100)
    readings = List.filled_by(8, monitor => {
      if fault.signature[monitor] is :either {
        coin_tosses[monitor]
      } else {
        fault.signature[monitor]
      }
    })

    expect diagnose(craft, readings).advice == :recommend(fault.recovery)
  }
}
