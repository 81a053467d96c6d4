// The command line, the files and the exit codes. No other module uses a port.
import cli
import io
import system
import ./compare
import ./design { Design }
import ./offers { PricedList }
import ./propose
import ./report
import ./samples { Candidates, Samples }
import ./sheets

// Finds a spacecraft's faults that could look alike but need different recoveries.
//
// Exits with 0 if all is clear, 1 if something can't be told apart, and 2 for an error.
data Options { command: Command }

type Command =
  | pairs(faults: cli.File, Listing)                      // list the faults that could look alike
  | propose(faults: cli.File, offers: cli.File, Listing)  // pick extra monitors from a priced list
  | diagnose(faults: cli.File, alarms: cli.File)          // diagnose samples of alarms

data Listing {
  summary: Bool,  // count the look-alike pairs without listing them
}

Options is cli.Cli { command as "COMMAND" }

type BadFile { name: Text, mistake: sheets.Mistake }

fn load<T: Owned>(file: cli.File, read: fn(Str) -> T fails sheets.Mistake) -> T {
  text = io.read_text(file.path())
  read(text) catch mistake { fail BadFile { name: file.text(), mistake } }
}

// Each command returns whether all is clear.
fn list_pairs(faults_file: cli.File, listing: Listing) -> Bool {
  craft = load(faults_file, sheets.read_spacecraft)
  lookalikes = compare.find_lookalikes(Design.of(craft))
  io.with_stdout(add => {
    if not listing.summary { report.pair_lines(craft, lookalikes, add) }
    add(report.pair_summary(craft, lookalikes))
  })

  lookalikes.is_empty()
}

fn propose_monitors(faults_file: cli.File, offers_file: cli.File, listing: Listing) -> Bool {
  craft = load(faults_file, sheets.read_spacecraft)
  offered =
    load(offers_file, text => PricedList.of(sheets.read_offers(text, craft), craft.faults.size))
  lookalikes = compare.find_lookalikes(Design.of(craft))
  proposal = propose.propose(lookalikes, offered)
  io.with_stdout(add => {
    add(report.proposal_text(lookalikes, offered, proposal))
    if not listing.summary { report.pair_lines(craft, proposal.left, add) }
  })

  proposal.left.is_empty()
}

fn diagnose_samples(faults_file: cli.File, alarms_file: cli.File) -> Bool {
  craft = load(faults_file, sheets.read_spacecraft)
  design = Design.of(craft)
  alarms = load(alarms_file, text => {
    Samples.of(craft.monitors.size, sheets.read_samples(text, craft))
  })

  candidates = Candidates(design, alarms)
  var is_clear = false
  io.with_stdout(add => {
    is_clear = report.diagnosis_lines(design, alarms.names.names, candidates, add)
  })

  is_clear
}

fn run(command: Command) -> Bool {
  match command {
    :pairs(faults, listing) => list_pairs(faults, listing)
    :propose(faults, offers, listing) => propose_monitors(faults, offers, listing)
    :diagnose(faults, alarms) => diagnose_samples(faults, alarms)
  }
}

fn main() -> u8 {
  options = cli.read<Options>("lookalike") catch e { return cli.report(e) }
  is_clear = run(options.command) catch failure {
    message = match failure {
      BadFile(bad) => "{bad.name}:{bad.mistake.line}: {bad.mistake.message}"
      io.Error(e) => "{e.unquoted()}"
    }

    return io.report(2, "lookalike: {system.unquoted_line(message)}")
  }

  if is_clear { 0 } else { 1 }
}
