// The words that each command prints. A long report is passed to `add` a line at a time.
import ./diagnose { Diagnosis }
import ./faults { Spacecraft }
import ./offers { Offer }
import ./pairs { PairSet }
import ./propose { Proposal }

pub fn pair_lines<E>(craft: Spacecraft, pairs: PairSet, add: fn([u8]) fails E) {
  labels = craft.faults.map(fault => "{fault.name} ({fault.recovery})")
  var line = ""
  pairs.for_each(pair => {
    line.clear()
    line.add("{labels[pair.first]} could look like {labels[pair.second]}\n")
    add(line)
  })
}

pub fn pair_summary(craft: Spacecraft, lookalikes: PairSet) -> Text {
  fault_count = counted(craft.faults.size, "fault")
  monitor_count = counted(craft.monitors.size, "monitor")
  "{fault_count}, {monitor_count}, {counted(lookalikes.count(), "look-alike pair")}\n"
}

pub fn proposal_text(lookalikes: PairSet, offered: [Offer], proposal: Proposal) -> Text {
  var text = ""
  for pick in proposal.picks {
    offer = offered[pick.offer]
    text.add(
      "add {offer.name} for {offer.price}, which separates {counted(pick.pair_count, "pair")}\n"
    )
  }

  if proposal.picks.is_empty() {
    text.add("no monitors are proposed\n")
  } else {
    assurance = if proposal.is_cheapest {
      "the cheapest choice"
    } else {
      "but a cheaper choice may exist"
    }

    text.add("{counted(proposal.picks.size, "monitor")} for {proposal.total} in all, {assurance}\n")
  }

  left = proposal.left.count()
  text.add("{counted(lookalikes.count(), "look-alike pair")} before, {left.with_commas()} after")
  text.add(if left == 0 { "\n" } else { ", which nothing on the list separates\n" })
  text
}

// Gives the advice, and then the candidates, with a line for each recovery that they need.
pub fn diagnosis_text(craft: Spacecraft, sample_name: Str, diagnosis: Diagnosis) -> Text {
  var text = match diagnosis.advice {
    :recommend(recovery) => "{sample_name}: recommend {recovery}\n"
    :candidates_disagree => "{sample_name}: no recommendation, since the candidates disagree\n"
    :no_candidates => "{sample_name}: no recommendation, since no listed fault fits\n"
  }

  var names_by_recovery = Map<Text, List<Str>>()
  for at in diagnosis.candidates {
    names_by_recovery.get_or_insert(craft.faults[at].recovery, []).push(craft.faults[at].name)
  }

  for recovery, names in names_by_recovery {
    text.add("  could be {names.join(", ")} ({recovery})\n")
  }

  text
}

fn counted(count: Int, noun: Str) -> Text {
  "{count.with_commas()} {noun}{if count == 1 { "" } else { "s" }}"
}
