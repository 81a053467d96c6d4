// Runs the real main on a simulated machine. This has the helpers for that, and the tests of what
// all the commands share. Each command's own tests are in commands/.
import random
import server/scenarios { CommandResult, run_command, write_file }

const example: [(Str, [u8])] = embed "../example/"

pub fn with_empty_disk(scene: fn()) { scenarios.run(main, autostart: false, scene) }

// The files in example/ are in the current folder.
pub fn with_example(scene: fn()) { scenarios.run(main, autostart: false, files: example, scene) }

pub fn refusal(message: Str) -> CommandResult {
  CommandResult { exit_code: 2, stderr: "lookalike: {message}\n" }
}

pub fn csv_line(labels: Str, cells: [Text]) -> Text {
  "{labels}{cells.map(cell => ",{cell}").join("")}\n"
}

test "a file that can't be used is named, and nothing is reported" with scenarios {
  with_empty_disk(() => {
    write_file("typo.csv", "fault,recovery,m\na,reset,1\nb,vent,l\n")
    expect run_command("pairs typo.csv") == refusal("typo.csv:3: m must be 1, 0 or ?, not \"l\"")
    expect run_command("pairs gone.csv") == refusal("gone.csv: no such file or folder")
    expect run_command("pairs").exit_code == 2
  })
}

test "a shortened file is taken as it stands, and its count of faults shows it" with scenarios {
  with_example(() => {
    whole = scenarios.read_file("faults.csv") else panic("the example was written")
    write_file("short.csv", whole.lines()[..5].join("\n") + "\n")
    expect run_command("pairs --summary short.csv")
      == CommandResult { stdout: "4 faults, 5 monitors, 0 look-alike pairs\n" }
    expect run_command("diagnose short.csv alarms.csv").stdout
      .contains("orbit_40: recommend switch_off_a\n")
  })
}

test "a name that was saved as Windows-1252 is refused with its line" with scenarios {
  with_empty_disk(() => {
    write_file("excel.csv", concat([
      "fault,recovery,m\na,reset,1\nover 80",
      [u8(0xb0)],
      "C,vent,1\n",
    ]))
    expect run_command("pairs excel.csv") == refusal("excel.csv:3: the line isn't UTF-8 text")
  })
}

// Bytes that are wrong wherever they land in an ASCII file.
type StrayByte = u8 where it < 9 or 14 <= it < 28 or it >= 127

test "a stray byte anywhere in any file is refused with its line" (seed: u64, stray: StrayByte)
    with scenarios {
  with_example(() => {
    var rng = random.new(seed)
    for (file, command) in [
      ("alarms.csv", "diagnose faults.csv alarms.csv"),
      ("weights.csv", "propose faults.csv offers.csv --budget 50 --weights weights.csv"),
      ("offers.csv", "propose faults.csv offers.csv"),
      ("faults.csv", "pairs faults.csv"),
    ] {
      var bytes = scenarios.read_file_bytes(file) else panic("the example was written")
      at = rng.below(bytes.size + 1)
      line = 1 + bytes[..at].count(byte => byte == '\n')
      bytes.insert(at, stray)
      write_file(file, bytes)

      ran = run_command(command)
      expect ran.exit_code == 2 and ran.stdout == ""
      expect ran.stderr.starts_with("lookalike: {file}:{line}: ")
    }
  })
}
