// The command line and the exit codes. Only this module, load.stet and pieces.stet use ports.
import cli
import io
import system
import ./compare
import ./load
import ./propose
import ./report
import ./samples { Candidates }
import ./sheets

// Finds a spacecraft's faults that could look alike but need different recoveries.
//
// Exits with 0 if all is clear, 1 if something can't be told apart, and 2 for an error.
data Options { command: Command }

type Command =
  | pairs(faults: cli.File, Listing)                      // list the faults that could look alike
  | propose(faults: cli.File, offers: cli.File, Listing)  // pick extra monitors from a priced list
  | diagnose(faults: cli.File, alarms: cli.File)          // diagnose samples of alarms

data Listing {
  summary: Bool,  // count the look-alike pairs without listing them
}

Options is cli.Cli { command as "COMMAND" }

type BadFile { name: Text, mistake: sheets.Mistake }

fn named<T: Owned>(file: cli.File, read: fn(Path) -> T fails sheets.Mistake | io.Error) -> T {
  read(file.path()) catch sheets.Mistake(mistake) { fail BadFile { name: file.text(), mistake } }
}

// Each command returns whether all is clear.
fn list_pairs(faults_file: cli.File, listing: Listing) -> Bool {
  design = named(faults_file, path => load.read_design(path))
  lookalikes = compare.find_lookalikes(design)
  io.with_stdout(add => {
    if not listing.summary { report.pair_lines(design, lookalikes, add) }
    add(report.pair_summary(design, lookalikes))
  })

  lookalikes.is_empty()
}

fn propose_monitors(faults_file: cli.File, offers_file: cli.File, listing: Listing) -> Bool {
  design = named(faults_file, path => load.read_design(path))
  list = Frozen.of(named(offers_file, path => load.read_priced_list(path, design)))
  lookalikes = compare.find_lookalikes(design)
  proposal = propose.propose(lookalikes, list)
  io.with_stdout(add => {
    add(report.proposal_text(lookalikes, list, proposal))
    if not listing.summary { report.pair_lines(design, proposal.left, add) }
  })

  proposal.left.is_empty()
}

fn diagnose_samples(faults_file: cli.File, alarms_file: cli.File) -> Bool {
  design = named(faults_file, path => load.read_design(path))
  alarms = named(alarms_file, path => load.read_samples(path, design))
  candidates = Candidates(design, alarms)
  var is_clear = false
  io.with_stdout(add => {
    is_clear = report.diagnosis_lines(design, alarms.names.names, candidates, add)
  })

  is_clear
}

fn run(command: Command) -> Bool {
  match command {
    :pairs(faults, listing) => list_pairs(faults, listing)
    :propose(faults, offers, listing) => propose_monitors(faults, offers, listing)
    :diagnose(faults, alarms) => diagnose_samples(faults, alarms)
  }
}

fn main() -> u8 {
  options = cli.read<Options>("lookalike") catch e { return cli.report(e) }
  is_clear = run(options.command) catch failure {
    message = match failure {
      BadFile(bad) => "{bad.name}:{bad.mistake.line}: {bad.mistake.message}"
      io.Error(e) => "{e.unquoted()}"
    }

    return io.report(2, "lookalike: {system.unquoted_line(message)}")
  }

  if is_clear { 0 } else { 1 }
}
