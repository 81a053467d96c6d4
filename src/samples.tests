import random
import ./faults { Response, Spacecraft }
import ./fixtures { Few, Percent }
import ./plain
import ./plain_diagnosis

fn expect_plain_diagnoses(craft: Spacecraft, all_readings: [List<Response>]) {
  design = Design.of(craft)
  listed = List.filled_by(all_readings.size, at => {
    Sample { name: "s{at}", readings: all_readings[at] }
  })

  found = Candidates(design, Samples.of(craft.monitors.size, listed))
  expect found.runs(5).flat_map(((from, to)) => copy listed[from..to]) == listed
  for at, readings in all_readings {
    candidates = found.for_sample(at)
    advice: plain_diagnosis.PlainAdvice = match advise(design.catalog.recoveries, candidates) {
      :recommend(recovery) => :recommend(recovery.utf8_lossy())
      :candidates_disagree => :candidates_disagree
      :no_candidates => :no_candidates
    }

    expect plain_diagnosis.Diagnosis { candidates: candidates.map(fault => Size(fault)), advice }
      == plain_diagnosis.diagnose(craft, readings)
  }
}

test "the diagnoses are those of the plain version" (
  seed: u64,
  fault_count: Few,
  monitor_count: Few,
  sample_count: Few,
  definite: Percent,
  read: Percent,
) {
  var rng = random.new(seed)
  craft = plain.invent_spacecraft(edit rng, fault_count, monitor_count, 2, definite)
  expect_plain_diagnoses(
    craft,
    List.filled_by(sample_count, _ => plain.invent_responses(edit rng, monitor_count, read)),
  )
}

test "the diagnoses match for alarms that listed faults raised" {
  missing_percent = each(0, 30, 100)
  var rng = random.new(5)
  craft = plain.invent_families(edit rng, 530, 64, each(1, 6))
  all_readings = List.filled_by(66, _ => {
    craft.faults[rng.below(530)].signature.map(response => {
      if rng.below(100) < missing_percent { return Response.either }
      if response is not :either { return response }
      if rng.below(2) == 0 { Response.trips } else { Response.quiet }
    })
  })

  expect_plain_diagnoses(craft, all_readings)
}
