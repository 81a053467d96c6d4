// A plain model of diagnosis, which the program never runs. Only tests import it.
//
// The `diagnose` command runs samples.stet. The same rules are proved of both, and samples.tests
// compares them, so they must stay separate.
import ./faults { Fault, Response, Spacecraft, are_distinguishable, could_raise }

pub type PlainAdvice = recommend(Text) | candidates_disagree | no_candidates

// The candidates are positions in the list of faults.
pub data Diagnosis { candidates: List<Size>, advice: PlainAdvice }

pub fn diagnose(craft: Spacecraft, readings: [Response]) -> Diagnosis {
  require readings.size == craft.monitors.size

  // A fault is a candidate just when no reading contradicts it.
  claim every at in result.candidates { at < craft.faults.size }
  claim every at, fault in craft.faults {
    result.candidates.has(at) == not are_distinguishable(fault.signature, readings)
  }

  claim is_right(result.advice, craft.faults, result.candidates)

  var candidates = List<Size>()
  for at, fault in craft.faults {
    invariant every candidate in candidates { candidate < at }

    if not are_distinguishable(fault.signature, readings) { candidates.push(at) }
  }

  advice = plain_advice(craft.faults, candidates)
  Diagnosis { candidates, advice }
}

fn plain_advice(all_faults: [Fault], candidates: [Size]) -> PlainAdvice {
  require every at in candidates { at < all_faults.size }
  claim is_right(result, all_faults, candidates)

  first = candidates.first() else return :no_candidates
  recovery = all_faults[first].recovery
  if candidates.any(at => all_faults[at].recovery != recovery) { return :candidates_disagree }
  :recommend(recovery)
}

// A recovery is recommended just when there are candidates and every one of them needs it.
spec fn is_right(advice: PlainAdvice, all_faults: [Fault], candidates: [Size]) -> Bool {
  (every at in candidates { at < all_faults.size }) and match advice {
    :recommend(recovery) => candidates.size > 0
      and every at in candidates { all_faults[at].recovery == recovery }
    :candidates_disagree => any a in candidates {
      any b in candidates { all_faults[a].recovery != all_faults[b].recovery }
    }
    :no_candidates => candidates.size == 0
  }
}

// The harm that must never happen. Say that the fault at `culprit` really left the monitors in
// `tripped` tripped, and that any of the readings were lost. Nothing else's recovery is
// recommended.
pub proof fn the_model_never_recommends_the_wrong_recovery(
  craft: Spacecraft,
  culprit: Size,
  tripped: [Bool],
  readings: [Response],
) {
  require culprit < craft.faults.size
  require could_raise(craft.faults[culprit].signature, tripped), could_raise(readings, tripped)
  claim diagnose(craft, readings).candidates.has(culprit)
  claim if diagnose(craft, readings).advice is :recommend(recovery) {
    recovery == craft.faults[culprit].recovery
  }
}
