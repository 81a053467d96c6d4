// The command line and the exit codes. Only this module, load.stet and pieces.stet use ports.
import cli
import cores
import io
import system
import ./budget
import ./compare
import ./design { Catalog }
import ./load
import ./offers { Price, PricedList }
import ./pairs { Group, PairSet }
import ./propose
import ./report { DiagnosisLines, PairLines, PairPiece }
import ./requests { FaultRows }
import ./samples { Candidates }
import ./sheets
import ./signatures { Signatures }
import ./weights { Weights }

const names_per_piece = 1000

// Finds a spacecraft's faults that could look alike but need different recoveries.
//
// Exits with 0 if all is clear, 1 if something can't be told apart, and 2 for an error.
data Options { command: Command }

type Command =
  | pairs(faults: cli.File, Listing)                      // list the faults that could look alike
  | propose(faults: cli.File, offers: cli.File, Buying)   // pick extra monitors from a priced list
  | diagnose(faults: cli.File, alarms: cli.File, Asking)  // diagnose samples of alarms

data Listing {
  summary: Bool,  // count the look-alike pairs without listing them
}

data Buying {
  summary: Bool,       // count the look-alike pairs without listing them
  budget: Budget?,     // the most to spend, written as a price is
  weights: cli.File?,  // a CSV file that says which faults matter most, for use with --budget
} where weights is none or budget is not none, "--weights needs a --budget"

data Asking {
  next: Bool,  // say which missing reading would settle a sample
}

Options is cli.Cli { command as "COMMAND" }
Buying is cli.Cli { budget as "--budget AMOUNT", weights as "--weights WEIGHTS" }

type Budget { amount: Price }

Budget is Shown {
  fn text(self) -> Text { "{@amount}" }
}

Budget is FromText {
  misfit = "must be 0 or more, and written as a price is, such as 12 or 12.50"

  fn read(text: Str) -> Budget? {
    amount = try sheets.price_of(text.trim())
    if amount < 0 { none } else { Budget { amount } }
  }
}

type BadFile { name: Text, mistake: sheets.Mistake }

fn named<T: Owned>(file: cli.File, read: fn(Path) -> T fails sheets.Mistake | io.Error) -> T {
  read(file.path()) catch sheets.Mistake(mistake) { fail BadFile { name: file.text(), mistake } }
}

// Each command returns whether all is clear. It prints inside `io.with_stdout`, which fails if any
// output was lost.
fn list_pairs(faults_file: cli.File, listing: Listing) -> Bool {
  design = named(faults_file, path => load.read_design(path))
  catalog = design.catalog
  lines = PairLines(catalog)
  blocks = List.filled_by(compare.block_count(design.signatures), block => Size(block))
  var pair_count = 0
  io.with_stdout(add => {
    // One block's pairs are printed while later blocks are compared.
    pair_count = cores.fold(
      blocks,
      :in_order,
      0,
      block => {
        groups = compare.lookalikes_in(block, design)
        first_piece = if listing.summary { none } else { lines.piece(catalog, groups) }
        (groups, first_piece)
      },
      (edit count, take found) => {
        (groups, first_piece) = found
        count += pairs.count_in(groups)
        piece = first_piece else return
        Stdout.write(piece.text)
        print_pieces(groups[piece.group_count..], rest => lines.piece(catalog, rest))
      },
    )

    add(report.pair_summary(catalog, pair_count))
  })

  pair_count == 0
}

fn print_pieces(groups: [Group], next_piece: fn([Group]) -> PairPiece) {
  var done: Size = 0
  while done < groups.size {
    piece = next_piece(groups[done..])
    Stdout.write(piece.text)
    done += piece.group_count
  }
}

// This drops the signatures, so that the priced list can have their memory.
fn read_lookalikes(faults_file: cli.File) -> (Catalog, PairSet) {
  design = named(faults_file, path => load.read_design(path))
  lookalikes = compare.find_lookalikes(design)
  (take design.catalog, lookalikes)
}

fn read_offers(offers_file: cli.File, catalog: Catalog) -> Frozen<PricedList> {
  Frozen.of(named(offers_file, path => load.read_priced_list(path, catalog)))
}

fn propose_monitors(faults_file: cli.File, offers_file: cli.File, buying: Buying) -> Bool {
  (catalog, lookalikes) = read_lookalikes(faults_file)
  list = read_offers(offers_file, catalog)
  proposal = propose.propose(lookalikes, list)
  io.with_stdout(add => {
    add(report.proposal_text(lookalikes.count(), list, proposal))
    if buying.summary { return }
    lines = PairLines(catalog)
    for groups in proposal.left.parts { print_pieces(groups, rest => lines.piece(catalog, rest)) }
  })

  proposal.left.count() == 0
}

fn spend_budget(
  faults_file: cli.File,
  offers_file: cli.File,
  limit: Price,
  buying: Buying,
) -> Bool {
  (catalog, lookalikes) = read_lookalikes(faults_file)
  list = read_offers(offers_file, catalog)
  weighed = if buying.weights is some(file) {
    named(file, path => load.read_weights(path, catalog))
  } else {
    Weights.equal(catalog.fault_count())
  }

  purchase = budget.spend(limit, lookalikes, list, weighed)
  left = purchase.proposal.left
  io.with_stdout(add => {
    add(report.purchase_text(lookalikes.count(), list, purchase, limit))
    if buying.weights is not none {
      add(report.weight_line(weighed.total(lookalikes), weighed.total(left)))
    }

    if buying.summary { return }
    lines = PairLines(catalog)
    for groups in left.parts {
      print_pieces(groups, rest => lines.piece_with_remedies(catalog, rest, list))
    }
  })

  left.count() == 0
}

fn diagnose_samples(faults_file: cli.File, alarms_file: cli.File, asking: Asking) -> Bool {
  design = named(faults_file, path => load.read_design(path))
  catalog = design.catalog
  alarms = named(alarms_file, path => load.read_samples(path, catalog))
  candidates = Candidates(design, alarms)
  names = alarms.names.names
  if asking.next {
    rows = FaultRows(design.signatures)
    print_diagnoses(candidates, run => {
      report.diagnosis_lines_with_requests(catalog, names, candidates, run, rows)
    })
  } else {
    print_diagnoses(candidates, run => report.diagnosis_lines(catalog, names, candidates, run))
  }
}

// One run of samples is printed while the lines for later ones are made.
fn print_diagnoses(
  candidates: Candidates,
  lines_for: concurrent fn((Size, Size)) -> DiagnosisLines,
) -> Bool {
  var is_clear = false
  io.with_stdout(_ => {
    is_clear = cores.fold(
      candidates.runs(names_per_piece),
      :in_order,
      true,
      lines_for,
      (edit all_clear, take lines) => {
        Stdout.write(lines.text)
        all_clear = all_clear and lines.is_clear
      },
    )
  })

  is_clear
}

fn carry_out(command: Command) -> Bool {
  match command {
    :pairs(faults, listing) => list_pairs(faults, listing)
    :propose(faults, offers, buying) => match buying.budget {
      some(limit) => spend_budget(faults, offers, limit.amount, buying)
      none => propose_monitors(faults, offers, buying)
    }
    :diagnose(faults, alarms, asking) => diagnose_samples(faults, alarms, asking)
  }
}

fn main() -> u8 {
  options = cli.read<Options>("lookalike") catch e { return cli.report(e) }
  is_clear = carry_out(options.command) catch failure {
    message = match failure {
      BadFile(bad) => "{bad.name}:{bad.mistake.line}: {bad.mistake.message}"
      io.Error(e) => "{e.unquoted()}"
    }

    return io.report(2, "lookalike: {system.unquoted_line(message)}")
  }

  if is_clear { 0 } else { 1 }
}
