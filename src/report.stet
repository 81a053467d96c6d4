// The words that each command prints. A long report is passed to `add` in pieces.
import ./design { Design }
import ./names { Names }
import ./offers { PricedList }
import ./pairs { PairSet }
import ./propose { Proposal }
import ./samples { Candidates }

const piece_bytes = 64 * 1024

pub fn pair_lines<E>(design: Design, pairs: PairSet, add: fn([u8]) fails E) {
  var text = List<u8>()
  pairs.for_each(pair => {
    add_label(edit text, design, pair.first)
    text.extend(" could look like ")
    add_label(edit text, design, pair.second)
    text.push('\n')
    if text.size >= piece_bytes {
      add(text)
      text.clear()
    }
  })

  add(text)
}

inline fn add_label(edit text: List<u8>, design: Design, fault: Size) {
  text.extend(design.names.get(fault))
  text.extend(" (")
  text.extend(design.recoveries.get(design.recovery_of[fault]))
  text.push(')')
}

pub fn pair_summary(design: Design, lookalikes: PairSet) -> Text {
  fault_count = counted(design.fault_count(), "fault")
  monitor_count = counted(design.monitors.size, "monitor")
  "{fault_count}, {monitor_count}, {counted(lookalikes.count(), "look-alike pair")}\n"
}

pub fn proposal_text(lookalikes: PairSet, list: PricedList, proposal: Proposal) -> Text {
  var text = ""
  for pick in proposal.picks {
    (name, price) = (list.names[pick.offer], list.prices[pick.offer])
    text.add("add {name} for {price}, which separates {counted(pick.pair_count, "pair")}\n")
  }

  if proposal.picks.is_empty() {
    text.add("no monitors are proposed\n")
  } else {
    assurance = if proposal.is_cheapest {
      "the cheapest choice"
    } else {
      "but a cheaper choice may exist"
    }

    text.add("{counted(proposal.picks.size, "monitor")} for {proposal.total} in all, {assurance}\n")
  }

  left = proposal.left.count()
  text.add("{counted(lookalikes.count(), "look-alike pair")} before, {left.with_commas()} after")
  text.add(if left == 0 { "\n" } else { ", which nothing on the list separates\n" })
  text
}

// Gives each sample's advice, and then its candidates, with a line for each recovery that they
// need. Returns whether every sample gets a recovery.
pub fn diagnosis_lines<E>(
  design: Design,
  sample_names: Names,
  found: Candidates,
  add: fn([u8]) fails E,
) -> Bool {
  var text = List<u8>(), is_clear = true, sorter = RecoverySorter(design)
  for sample in 0..sample_names.count() {
    candidates = found.for_sample(sample)
    advice = samples.advise(design.recovery_of, candidates)
    text.extend(sample_names.get(sample))
    match advice {
      :recommend(recovery) => {
        text.extend(": recommend ")
        text.extend(design.recoveries.get(recovery))
        text.push('\n')
        add_candidates(edit text, design, candidates)
      }
      :candidates_disagree => {
        text.extend(": no recommendation, since the candidates disagree\n")
        sorter.sort(design.recovery_of, candidates)
        add_candidates(edit text, design, sorter.sorted)
      }
      :no_candidates => text.extend(": no recommendation, since no listed fault fits\n")
    }

    if advice is not :recommend(_) { is_clear = false }
    if text.size >= piece_bytes {
      add(text)
      text.clear()
    }
  }

  add(text)
  is_clear
}

// Adds a line for each run of candidates that need one recovery.
fn add_candidates(edit text: List<u8>, design: Design, candidates: [u32]) {
  var is_new_line = true
  for at, fault in candidates {
    if is_new_line { text.extend("  could be ") } else { text.extend(", ") }
    text.extend(design.names.get(fault))
    recovery = design.recovery_of[fault]
    is_new_line = at + 1 == candidates.size or design.recovery_of[candidates[at + 1]] != recovery
    if is_new_line {
      text.extend(" (")
      text.extend(design.recoveries.get(recovery))
      text.extend(")\n")
    }
  }
}

// Brings together the faults that need each recovery, in the order that the recoveries come up.
type RecoverySorter {
  sorted: List<u32> = [],
  seen: List<u32> = [],
  places: List<Size>,  // For each recovery. It's 0 between sorts.
}

fn RecoverySorter.new(design: Design) -> RecoverySorter {
  RecoverySorter { places: List.filled(design.recoveries.count(), 0) }
}

fn RecoverySorter.sort(edit self, recovery_of: [u32], faults: [u32]) {
  @seen.clear()
  for fault in faults {
    if @places[recovery_of[fault]] == 0 { @seen.push(recovery_of[fault]) }
    @places[recovery_of[fault]] += 1
  }

  var start: Size = 0
  for recovery in @seen { start += replace(edit @places[recovery], start) }
  @sorted.clear()
  @sorted.grow_to(faults.size, 0)
  for fault in faults {
    @sorted[@places[recovery_of[fault]]] = fault
    @places[recovery_of[fault]] += 1
  }

  for recovery in @seen { @places[recovery] = 0 }
}

fn counted(count: Int, noun: Str) -> Text {
  "{count.with_commas()} {noun}{if count == 1 { "" } else { "s" }}"
}
