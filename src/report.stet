// The words that each command prints. A long report is made in pieces.
import ./bits
import ./budget { Purchase }
import ./design { Catalog }
import ./faults { Pair }
import ./names { Names }
import ./offers { Price, PricedList }
import ./pairs { Group }
import ./proposal { Proposal }
import ./requests { FaultRows, Request }
import ./samples { Candidates }

const max_piece_bytes = 256 * 1024

// Makes the lines that list pairs. `labels` has what follows a fault's name, for each recovery.
pub type PairLines { labels: Names }

// The lines for as many groups as make one piece of a report, and how many that is.
pub data PairPiece { text: List<u8>, group_count: Size }

pub fn PairLines.new(catalog: Catalog) -> PairLines {
  var labels = Names()
  for recovery in 0..catalog.recoveries.known.count() {
    labels.push(concat([" (", catalog.recoveries.known.get(recovery), ")"]))
  }

  PairLines { labels }
}

pub fn PairLines.piece(self, catalog: Catalog, groups: [Group]) -> PairPiece {
  @piece_with(catalog, groups, (edit _text, _pair) => {})
}

// Each line goes on to name the cheapest offer that separates its pair, if there is one.
pub fn PairLines.piece_with_remedies(
  self,
  catalog: Catalog,
  groups: [Group],
  list: PricedList,
) -> PairPiece {
  @piece_with(catalog, groups, (edit text, pair) => {
    offer = list.cheapest_separating(pair.first, pair.second) else return
    text.extend(", which {list.names[offer]} would separate for {list.prices[offer]}")
  })
}

// `add_remark` may add to the end of each line.
inline fn PairLines.piece_with(
  self,
  catalog: Catalog,
  groups: [Group],
  add_remark: fn(edit List<u8>, Pair),
) -> PairPiece {
  var text = List<u8>(), beginning = List<u8>(), done: Size = 0
  text.reserve(min(128 * groups.size, max_piece_bytes))
  while done < groups.size and text.size < max_piece_bytes {
    group = groups[done]
    if done == 0 or group.first != groups[done - 1].first {
      beginning.clear()
      @add_fault(edit beginning, catalog, group.first)
      beginning.extend(" could look like ")
    }

    bits.each_bit(group.seconds, bit => {
      second = 64 * Int(group.word) + bit
      text.extend(beginning)
      @add_fault(edit text, catalog, second)
      add_remark(edit text, Pair { first: group.first, second })
      text.push('\n')
    })

    done += 1
  }

  PairPiece { text, group_count: done }
}

inline fn PairLines.add_fault(self, edit text: List<u8>, catalog: Catalog, fault: Size) {
  text.extend(catalog.names.get(fault))
  text.extend(@labels.get(catalog.recoveries.numbers[fault]))
}

pub fn pair_summary(catalog: Catalog, pair_count: Int) -> Text {
  fault_count = counted(catalog.fault_count(), "fault")
  monitor_count = counted(catalog.monitors.size, "monitor")
  "{fault_count}, {monitor_count}, {counted(pair_count, "look-alike pair")}\n"
}

pub fn proposal_text(pair_count: Int, list: PricedList, proposal: Proposal) -> Text {
  assurance = if proposal.is_best {
    "the cheapest choice"
  } else {
    "but a cheaper choice may exist"
  }

  pick_lines(list, proposal, assurance)
    + count_line(pair_count, proposal.left.count(), ", which nothing on the list separates")
}

pub fn purchase_text(pair_count: Int, list: PricedList, purchase: Purchase, limit: Price) -> Text {
  assurance = if purchase.proposal.is_best {
    "the best choice within {limit}"
  } else {
    "but a better choice within {limit} may exist"
  }

  (left, inseparable) = (purchase.proposal.left.count(), purchase.inseparable.count())
  reasons = ": {(left - inseparable).with_commas()} that more money would separate, "
    + "{inseparable.with_commas()} that nothing on the list separates"
  pick_lines(list, purchase.proposal, assurance) + count_line(pair_count, left, reasons)
}

fn pick_lines(list: PricedList, proposal: Proposal, assurance: Str) -> Text {
  if proposal.picks.is_empty() { return "no monitors are proposed\n" }
  var text = ""
  for pick in proposal.picks {
    (name, price) = (list.names[pick.offer], list.prices[pick.offer])
    text.add("add {name} for {price}, which separates {counted(pick.pair_count, "pair")}\n")
  }

  text + "{counted(proposal.picks.size, "monitor")} for {proposal.total} in all, {assurance}\n"
}

fn count_line(before: Int, after: Int, reasons: Str) -> Text {
  counts = "{counted(before, "look-alike pair")} before, {after.with_commas()} after"
  if after == 0 { "{counts}\n" } else { "{counts}{reasons}\n" }
}

pub fn weight_line(before: Int, after: Int) -> Text {
  "weight {before.with_commas()} before, {after.with_commas()} after\n"
}

// `is_clear` says whether every sample in these lines gets a recovery.
pub data DiagnosisLines { text: List<u8>, is_clear: Bool }

// Gives the advice for a run of samples. Each is followed by its candidates, with a line for each
// recovery that they need.
pub fn diagnosis_lines(
  catalog: Catalog,
  sample_names: Names,
  found: Candidates,
  run: (Size, Size),
) -> DiagnosisLines {
  diagnosis_lines_with(catalog, sample_names, found, run, (edit _text, _candidates) => {})
}

// The same, and then the readings that would settle a sample whose candidates disagree.
pub fn diagnosis_lines_with_requests(
  catalog: Catalog,
  sample_names: Names,
  found: Candidates,
  run: (Size, Size),
  rows: FaultRows,
) -> DiagnosisLines {
  diagnosis_lines_with(catalog, sample_names, found, run, (edit text, candidates) => {
    add_requests(edit text, catalog, rows.requests(catalog.recoveries, candidates))
  })
}

// `follow_up` may add lines below candidates that disagree.
inline fn diagnosis_lines_with(
  catalog: Catalog,
  sample_names: Names,
  found: Candidates,
  run: (Size, Size),
  follow_up: fn(edit List<u8>, [u32]),
) -> DiagnosisLines {
  (from, to) = run
  var text = List<u8>(), is_clear = true, sorter = RecoverySorter(catalog)
  for sample in from..to {
    candidates = found.for_sample(sample)
    advice = samples.advise(catalog.recoveries, candidates)
    text.extend(sample_names.get(sample))
    match advice {
      :recommend(recovery) => {
        text.extend(": recommend ")
        text.extend(recovery)
        text.push('\n')
        add_candidates(edit text, catalog, candidates)
      }
      :candidates_disagree => {
        text.extend(": no recommendation, since the candidates disagree\n")
        sorter.sort(catalog.recoveries.numbers, candidates)
        add_candidates(edit text, catalog, sorter.sorted)
        follow_up(edit text, candidates)
      }
      :no_candidates => text.extend(": no recommendation, since no listed fault fits\n")
    }

    if advice is not :recommend(_) { is_clear = false }
  }

  DiagnosisLines { text, is_clear }
}

// Adds a line for each run of candidates that need one recovery.
fn add_candidates(edit text: List<u8>, catalog: Catalog, candidates: [u32]) {
  var is_new_line = true
  for at, fault in candidates {
    if is_new_line { text.extend("  could be ") } else { text.extend(", ") }
    text.extend(catalog.names.get(fault))
    recovery = catalog.recoveries.numbers[fault]
    is_new_line =
      at + 1 == candidates.size or catalog.recoveries.numbers[candidates[at + 1]] != recovery
    if is_new_line {
      text.extend(" (")
      text.extend(catalog.recoveries.known.get(recovery))
      text.extend(")\n")
    }
  }
}

fn add_requests(edit text: List<u8>, catalog: Catalog, requests: [Request]) {
  for request in requests {
    text.extend("  read ")
    text.extend(catalog.monitors[request.monitor])
    text.extend(": ")
    text.extend(catalog.recoveries.name_for(request.if_trips))
    text.extend(" if it trips, ")
    text.extend(catalog.recoveries.name_for(request.if_quiet))
    text.extend(" if it stays quiet\n")
  }
}

// Brings together the faults that need each recovery, in the order that the recoveries come up.
type RecoverySorter {
  sorted: List<u32> = [],
  seen: List<u32> = [],
  places: List<Size>,  // For each recovery. It's 0 between sorts.
}

fn RecoverySorter.new(catalog: Catalog) -> RecoverySorter {
  RecoverySorter { places: List.filled(catalog.recoveries.known.count(), 0) }
}

fn RecoverySorter.sort(edit self, recovery_of: [u32], faults: [u32]) {
  @seen.clear()
  for fault in faults {
    if @places[recovery_of[fault]] == 0 { @seen.push(recovery_of[fault]) }
    @places[recovery_of[fault]] += 1
  }

  var start: Size = 0
  for recovery in @seen { start += replace(edit @places[recovery], start) }
  @sorted.clear()
  @sorted.grow_to(faults.size, 0)
  for fault in faults {
    @sorted[@places[recovery_of[fault]]] = fault
    @places[recovery_of[fault]] += 1
  }

  for recovery in @seen { @places[recovery] = 0 }
}

fn counted(count: Int, noun: Str) -> Text {
  "{count.with_commas()} {noun}{if count == 1 { "" } else { "s" }}"
}
