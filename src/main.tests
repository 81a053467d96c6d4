// These tests run the real main on a simulated machine.
import random
import server/scenarios { CommandResult, run_command, write_file }
import ./faults { Pair, Response, Spacecraft }
import ./offers { Offer }
import ./plain

const example_faults: [u8] = embed "../example/faults.csv"
const example_offers: [u8] = embed "../example/offers.csv"
const example_alarms: [u8] = embed "../example/alarms.csv"
const example_dropouts: [u8] = embed "../example/dropouts.csv"
const example_weights: [u8] = embed "../example/weights.csv"

fn with_example(scene: fn()) {
  scenarios.run(main, autostart: false, () => {
    write_file("faults.csv", example_faults)
    write_file("offers.csv", example_offers)
    write_file("alarms.csv", example_alarms)
    write_file("weights.csv", example_weights)
    scene()
  })
}

fn refusal(message: Str) -> CommandResult {
  CommandResult { exit_code: 2, stderr: "lookalike: {message}\n" }
}

test "pairs lists the example's look-alikes" with scenarios {
  with_example(() => {
    listed = """
      a_bad_memory (switch_off_a) could look like b_bad_memory (switch_off_b)
      a_babbling (switch_off_a) could look like bus_open (use_spare_bus)
      a_power_short (switch_off_a) could look like battery_weak (shed_load)

      """
    summary = "9 faults, 5 monitors, 3 look-alike pairs\n"
    expect run_command("pairs faults.csv")
      == CommandResult { exit_code: 1, stdout: listed + summary }
    expect run_command("pairs faults.csv --summary")
      == CommandResult { exit_code: 1, stdout: summary }
  })
}

test "faults that share a recovery may look alike" with scenarios {
  with_example(() => {
    write_file("same.csv", "fault,recovery,m\na,reset,1\nb,reset,?\n")
    expect run_command("pairs same.csv")
      == CommandResult { stdout: "2 faults, 1 monitor, 0 look-alike pairs\n" }
  })
}

test "a file that can't be used is named, and nothing is reported" with scenarios {
  with_example(() => {
    write_file("typo.csv", "fault,recovery,m\na,reset,1\nb,vent,l\n")
    expect run_command("pairs typo.csv") == refusal("typo.csv:3: m must be 1, 0 or ?, not \"l\"")
    expect run_command("pairs gone.csv") == refusal("gone.csv: no such file or folder")
    expect run_command("pairs").exit_code == 2
  })
}

test "a shortened file is taken as it stands, and its count of faults shows it" with scenarios {
  with_example(() => {
    write_file("short.csv", example_faults.utf8_lossy().lines()[..5].join("\n") + "\n")
    expect run_command("pairs --summary short.csv")
      == CommandResult { stdout: "4 faults, 5 monitors, 0 look-alike pairs\n" }
    expect run_command("diagnose short.csv alarms.csv").stdout
      .contains("orbit_40: recommend switch_off_a\n")
  })
}

test "a name that was saved as Windows-1252 is refused with its line" with scenarios {
  with_example(() => {
    write_file("excel.csv", concat([
      "fault,recovery,m\na,reset,1\nover 80",
      [u8(0xb0)],
      "C,vent,1\n",
    ]))
    expect run_command("pairs excel.csv") == refusal("excel.csv:3: the line isn't UTF-8 text")
  })
}

// Bytes that are wrong wherever they land in an ASCII file.
type StrayByte = u8 where it < 9 or 14 <= it < 28 or it >= 127

test "a stray byte anywhere in any file is refused with its line" (seed: u64, stray: StrayByte)
    with scenarios {
  with_example(() => {
    var rng = random.new(seed)
    for (file, command) in [
      ("alarms.csv", "diagnose faults.csv alarms.csv"),
      ("weights.csv", "propose faults.csv offers.csv --budget 50 --weights weights.csv"),
      ("offers.csv", "propose faults.csv offers.csv"),
      ("faults.csv", "pairs faults.csv"),
    ] {
      var bytes = scenarios.read_file_bytes(file) else panic("the example was written")
      at = rng.below(bytes.size + 1)
      line = 1 + bytes[..at].count(byte => byte == '\n')
      bytes.insert(at, stray)
      write_file(file, bytes)

      ran = run_command(command)
      expect ran.exit_code == 2 and ran.stdout == ""
      expect ran.stderr.starts_with("lookalike: {file}:{line}: ")
    }
  })
}

test "diagnose recommends only what all the candidates need" with scenarios {
  with_example(() => {
    stdout = """
      launch: recommend none
        could be healthy (none)
      orbit_12: recommend switch_off_a
        could be a_halted, a_bad_memory (switch_off_a)
      orbit_40: no recommendation, since the candidates disagree
        could be a_bad_memory (switch_off_a)
        could be b_bad_memory (switch_off_b)
      eclipse: recommend switch_off_b
        could be b_halted, b_bad_memory (switch_off_b)
      flare: no recommendation, since no listed fault fits

      """
    expect run_command("diagnose faults.csv alarms.csv") == CommandResult { exit_code: 1, stdout }
  })
}

test "candidates are grouped by recovery, in the order of the faults" with scenarios {
  with_example(() => {
    write_file("mixed.csv", "fault,recovery,m\na,x,0\nb,y,?\nc,x,1\nd,y,1\ne,x,?\n")
    write_file("two.csv", "sample,m\ndawn,1\ndusk,0\n")
    stdout = """
      dawn: no recommendation, since the candidates disagree
        could be b, d (y)
        could be c, e (x)
      dusk: no recommendation, since the candidates disagree
        could be a, e (x)
        could be b (y)

      """
    expect run_command("diagnose mixed.csv two.csv") == CommandResult { exit_code: 1, stdout }
  })
}

test "diagnose exits with 0 if every sample gets a recovery" with scenarios {
  with_example(() => {
    write_file("two.csv", "fault,recovery,m\na,reset,1\nb,vent,0\n")
    write_file("one.csv", "sample,m\nnoon,0\n")
    expect run_command("diagnose two.csv one.csv")
      == CommandResult { stdout: "noon: recommend vent\n  could be b (vent)\n" }
    expect run_command("diagnose faults.csv one.csv")
      == refusal("one.csv:1: the monitor m isn't in the list of faults")
  })
}

test "--next settles one of the example's dropouts, and not the other" with scenarios {
  with_example(() => {
    write_file("dropouts.csv", example_dropouts)
    stdout = """
      orbit_7: no recommendation, since the candidates disagree
        could be healthy (none)
        could be a_halted (switch_off_a)
        read a_heartbeat: switch_off_a if it trips, none if it stays quiet
      orbit_8: no recommendation, since the candidates disagree
        could be a_halted, a_bad_memory (switch_off_a)
        could be b_bad_memory (switch_off_b)

      """
    expect run_command("diagnose --next faults.csv dropouts.csv")
      == CommandResult { exit_code: 1, stdout }
  })
}

const two_computers = """
  fault,recovery,a_heartbeat,outputs_differ,low_voltage
  healthy,none,0,0,0
  a_halted,switch_off_a,1,1,0
  b_halted,switch_off_b,0,1,0
  b_reset,switch_off_b,0,1,?
  battery_weak,shed_load,0,0,1

  """

const sample_header = "sample,a_heartbeat,outputs_differ,low_voltage\n"

fn diagnose_next(faults: Str, alarms: Str) -> CommandResult {
  write_file("faults.csv", faults)
  write_file("alarms.csv", alarms)
  run_command("diagnose --next faults.csv alarms.csv")
}

test "--next adds the reading that would settle a sample" with scenarios {
  with_example(() => {
    stdout = """
      orbit_7: no recommendation, since the candidates disagree
        could be a_halted (switch_off_a)
        could be b_halted, b_reset (switch_off_b)

      """
    request = "  read a_heartbeat: switch_off_a if it trips, switch_off_b if it stays quiet\n"
    expect diagnose_next(two_computers, sample_header + "orbit_7,?,1,0\n")
      == CommandResult { exit_code: 1, stdout: stdout + request }
    expect run_command("diagnose faults.csv alarms.csv") == CommandResult { exit_code: 1, stdout }
  })
}

test "readings are asked for in the order of the faults file" with scenarios {
  with_example(() => {
    faults = """
      fault,recovery,pressure_low,flow_low,b_current,warm,gyro_drift
      pump_b,use_pump_a,1,0,1,1,0
      pump_a,use_pump_b,1,1,0,1,0
      gyro,use_spare_gyro,0,0,0,0,1

      """
    alarms = "sample,gyro_drift,warm,b_current,flow_low,pressure_low\npass_3,?,?,?,?,1\n"
    stdout = """
      pass_3: no recommendation, since the candidates disagree
        could be pump_b (use_pump_a)
        could be pump_a (use_pump_b)
        read flow_low: use_pump_b if it trips, use_pump_a if it stays quiet
        read b_current: use_pump_a if it trips, use_pump_b if it stays quiet

      """
    expect diagnose_next(faults, alarms) == CommandResult { exit_code: 1, stdout }
  })
}

const three_recoveries = """
  fault,recovery,m1,m2,m3
  a_short,off_a,1,0,0
  b_short,off_b,1,0,1
  a_open,off_a,1,1,0
  bus_open,spare_bus,0,0,1

  """

test "a reading is only asked for if it settles the sample by itself" with scenarios {
  with_example(() => {
    stdout = """
      blackout: no recommendation, since the candidates disagree
        could be a_short, a_open (off_a)
        could be b_short (off_b)
        could be bus_open (spare_bus)
      partial: no recommendation, since the candidates disagree
        could be a_short, a_open (off_a)
        could be b_short (off_b)
        read m3: off_b if it trips, off_a if it stays quiet

      """
    expect diagnose_next(three_recoveries, "sample,m1,m2,m3\nblackout,?,?,?\npartial,1,?,?\n")
      == CommandResult { exit_code: 1, stdout }
  })
}

test "nothing is asked of a sample that's complete, settled or fits no fault" with scenarios {
  with_example(() => {
    faults = two_computers + "a_bad_clock,reset_a,1,1,0\n"
    alarms = sample_header + "flare,1,0,?\norbit_9,1,1,0\neclipse,0,0,?\norbit_10,?,1,1\n"
    stdout = """
      flare: no recommendation, since no listed fault fits
      orbit_9: no recommendation, since the candidates disagree
        could be a_halted (switch_off_a)
        could be a_bad_clock (reset_a)
      eclipse: no recommendation, since the candidates disagree
        could be healthy (none)
        could be battery_weak (shed_load)
        read low_voltage: shed_load if it trips, none if it stays quiet
      orbit_10: recommend switch_off_b
        could be b_reset (switch_off_b)

      """
    expect diagnose_next(faults, alarms) == CommandResult { exit_code: 1, stdout }
  })
}

test "--next still exits with 0 if every sample gets a recovery" with scenarios {
  with_example(() => {
    stdout = """
      pass_1: recommend off_a
        could be a_short, a_open (off_a)
      pass_2: recommend spare_bus
        could be bus_open (spare_bus)

      """
    expect diagnose_next(three_recoveries, "sample,m1,m2,m3\npass_1,1,?,0\npass_2,0,?,?\n")
      == CommandResult { stdout }
  })
}

test "--next still refuses a mistake with its line" with scenarios {
  with_example(() => {
    expect diagnose_next(two_computers, sample_header + "orbit_7,?,1,0\norbit_8,,1,0\n")
      == refusal("alarms.csv:3: a_heartbeat must be 1, 0 or ?, not \"\"")
  })
}

test "a reading isn't asked for if a candidate would survive it either way" with scenarios {
  with_example(() => {
    faults = "fault,recovery,m,n\na,off_a,1,1\nb,off_b,0,0\nc,off_b,?,0\n"
    stdout = """
      dusk: no recommendation, since the candidates disagree
        could be a (off_a)
        could be b, c (off_b)
        read n: off_a if it trips, off_b if it stays quiet

      """
    expect diagnose_next(faults, "sample,m,n\ndusk,?,?\n") == CommandResult { exit_code: 1, stdout }
  })
}

test "no half line is given, even if one of the two readings would settle the sample"
    with scenarios {
  with_example(() => {
    faults = "fault,recovery,m\na,off_a,1\nb,off_b,0\nc,off_a,?\n"
    stdout = """
      s: no recommendation, since the candidates disagree
        could be a, c (off_a)
        could be b (off_b)

      """
    expect diagnose_next(faults, "sample,m\ns,?\n") == CommandResult { exit_code: 1, stdout }
  })
}

test "propose names the monitors to add and the pairs that are left" with scenarios {
  with_example(() => {
    summary = """
      add a_memory_check for 40.00, which separates 1 pair
      add bus_traffic for 25.50, which separates 1 pair
      2 monitors for 65.50 in all, the cheapest choice
      3 look-alike pairs before, 1 after, which nothing on the list separates

      """
    left = "a_power_short (switch_off_a) could look like battery_weak (shed_load)\n"
    expect run_command("propose faults.csv offers.csv")
      == CommandResult { exit_code: 1, stdout: summary + left }
    expect run_command("propose faults.csv offers.csv --summary")
      == CommandResult { exit_code: 1, stdout: summary }
  })
}

test "propose exits with 0 if no pair would be left" with scenarios {
  with_example(() => {
    write_file("alike.csv", "fault,recovery,m\na,reset,1\nb,vent,?\n")
    write_file("apart.csv", "fault,recovery,m\na,reset,1\nb,vent,0\n")
    write_file("x.csv", "fault,x\nprice,3\na,1\nb,0\n")
    stdout = """
      add x for 3.00, which separates 1 pair
      1 monitor for 3.00 in all, the cheapest choice
      1 look-alike pair before, 0 after

      """
    expect run_command("propose alike.csv x.csv") == CommandResult { stdout }
    expect run_command("propose apart.csv x.csv")
      == CommandResult { stdout: "no monitors are proposed\n0 look-alike pairs before, 0 after\n" }
  })
}

// Writes copies of a subsystem with four faults and ten offers. Each copy has its own alarm and
// offers. `columns` has the copy and the number of each offer on the list, and `elsewhere` is an
// offer's cell for any other fault. The `strays` are more faults, with their recoveries, that trip
// no alarm.
fn write_subsystems(count: Size, columns: [(Int, Int)], elsewhere: Text, strays: [(Str, Str)]) {
  prices = [70, 60, 60, 70, 90, 20, 10, 90, 50, 100]
  cells = ["1110000011", "1000110010", "0001001000", "0010001010"]
  var faults = csv_line("fault,recovery", List.filled_by(count, system => "a{system}"))
  var offers = csv_line("fault", columns.map(((system, at)) => "x{system}_{at}"))
    + csv_line("price", columns.map(((_, at)) => "{prices[at]}"))
  for system in 0..count {
    alarms = List.filled_by(count, other => "{Int(other == system)}")
    for fault, row in cells {
      faults.add(csv_line("f{system}_{fault},r{system}_{fault}", alarms))
      responses =
        columns.map(((other, at)) => if other == system { "{Char(row[at])}" } else { elsewhere })
      offers.add(csv_line("f{system}_{fault}", responses))
    }
  }

  for (name, recovery) in strays {
    faults.add(csv_line("{name},{recovery}", List.filled(count, "0")))
    offers.add(csv_line(name, List.filled(columns.size, elsewhere)))
  }

  write_file("faults.csv", faults)
  write_file("offers.csv", offers)
}

// One subsystem's cheapest choice is its offers 2 and 6.
fn subsystem_picks(columns: [(Int, Int)]) -> Text {
  var text = ""
  for (system, at) in columns {
    if at == 2 {
      text.add("add x{system}_2 for 60.00, which separates 4 pairs\n")
    }

    if at == 6 {
      text.add("add x{system}_6 for 10.00, which separates 4 pairs\n")
    }
  }

  text
}

test "separate subsystems cost no more together than apart, with a budget or without"
    with scenarios {
  set_time_limit(120s)
  (count, limit) = each((15, 5000), (30, 2100))
  with_example(() => {
    columns = List.filled_by(10 * count, at => (at / 10, at % 10))
    write_subsystems(count, columns, "0", [])
    head = subsystem_picks(columns) + "{2 * count} monitors for {70 * count}.00 in all"
    counts = "{6 * count} look-alike pairs before, 0 after\n"
    expect run_command("propose faults.csv offers.csv")
      == CommandResult { stdout: "{head}, the cheapest choice\n{counts}" }
    expect run_command("propose --budget {limit} faults.csv offers.csv")
      == CommandResult { stdout: "{head}, the best choice within {limit}.00\n{counts}" }
  })
}

test "subsystems are found though their offers are mixed, and a pair has none" with scenarios {
  set_time_limit(120s)
  with_example(() => {
    columns = List.filled_by(160, at => (at % 16, at / 16))
    write_subsystems(16, columns, "?", [("leak", "close_valve"), ("healthy", "none")])
    rest = """
      32 monitors for 1120.00 in all, the cheapest choice
      97 look-alike pairs before, 1 after, which nothing on the list separates
      leak (close_valve) could look like healthy (none)

      """
    expect run_command("propose faults.csv offers.csv")
      == CommandResult { exit_code: 1, stdout: subsystem_picks(columns) + rest }
  })
}

test "one offer may serve two subsystems" with scenarios {
  with_example(() => {
    faults = """
      fault,recovery,pressure_low,drift,link_lost
      pump_a,use_pump_b,1,0,0
      pump_b,use_pump_a,1,0,0
      gyro_a,use_gyro_b,0,1,0
      gyro_b,use_gyro_a,0,1,0
      radio_a,use_radio_b,0,0,1
      radio_b,use_radio_a,0,0,1
      """
    offers = """
      fault,pump_a_current,gyro_a_spin,side_a_power,radio_a_power,radio_b_lock
      price,30,30,50,20,15.50
      pump_a,1,0,1,0,0
      pump_b,0,0,0,0,0
      gyro_a,0,1,1,0,0
      gyro_b,0,0,0,0,0
      radio_a,0,0,?,1,0
      radio_b,0,0,?,0,1
      """
    stdout = """
      add side_a_power for 50.00, which separates 2 pairs
      add radio_b_lock for 15.50, which separates 1 pair
      2 monitors for 65.50 in all, the cheapest choice
      3 look-alike pairs before, 0 after

      """
    write_file("faults.csv", faults)
    write_file("offers.csv", offers)
    expect run_command("propose faults.csv offers.csv") == CommandResult { stdout }
  })
}

test "among units at one price, a budget goes to the one that weighs most" with scenarios {
  set_time_limit(120s)
  with_example(() => {
    var faults = "fault,recovery,alarm\n"
    var offers = csv_line("fault", List.filled_by(14, at => "x{at}"))
      + csv_line("price", List.filled(14, "10"))
    for unit in 0..14 {
      faults.add("f{unit},reset_{unit},1\n")
      offers.add(csv_line("f{unit}", List.filled_by(14, at => "{Int(at == unit)}")))
    }

    write_file("faults.csv", faults)
    write_file("offers.csv", offers)
    write_file("weights.csv", "fault,weight\nf9,5\n")
    stdout = """
      add x9 for 10.00, which separates 13 pairs
      1 monitor for 10.00 in all, the best choice within 10.00
      91 look-alike pairs before, 78 after: 78 that more money would separate, 0 that nothing on the list separates
      weight 143 before, 78 after

      """
    expect run_command("propose --summary --budget 10 --weights weights.csv faults.csv offers.csv")
      == CommandResult { exit_code: 1, stdout }
  })
}

test "a budget buys what it can, and says what more money would separate" with scenarios {
  with_example(() => {
    stdout = """
      add bus_traffic for 25.50, which separates 1 pair
      1 monitor for 25.50 in all, the best choice within 50.00
      3 look-alike pairs before, 2 after: 1 that more money would separate, 1 that nothing on the list separates
      a_bad_memory (switch_off_a) could look like b_bad_memory (switch_off_b), which a_memory_check would separate for 40.00
      a_power_short (switch_off_a) could look like battery_weak (shed_load)

      """
    expect run_command("propose --budget 50 faults.csv offers.csv")
      == CommandResult { exit_code: 1, stdout }
  })
}

test "weights decide which pairs a budget goes to" with scenarios {
  with_example(() => {
    stdout = """
      add a_memory_check for 40.00, which separates 1 pair
      1 monitor for 40.00 in all, the best choice within 50.00
      3 look-alike pairs before, 2 after: 1 that more money would separate, 1 that nothing on the list separates
      weight 1,701 before, 701 after
      a_babbling (switch_off_a) could look like bus_open (use_spare_bus), which bus_traffic would separate for 25.50
      a_power_short (switch_off_a) could look like battery_weak (shed_load)

      """
    expect run_command("propose --budget 50 --weights weights.csv faults.csv offers.csv")
      == CommandResult { exit_code: 1, stdout }
  })
}

test "a budget that covers everything still gives both counts" with scenarios {
  with_example(() => {
    stdout = """
      add a_memory_check for 40.00, which separates 1 pair
      add bus_traffic for 25.50, which separates 1 pair
      2 monitors for 65.50 in all, the best choice within 5000.00
      3 look-alike pairs before, 1 after: 0 that more money would separate, 1 that nothing on the list separates
      a_power_short (switch_off_a) could look like battery_weak (shed_load)

      """
    expect run_command("propose --budget 5000 faults.csv offers.csv")
      == CommandResult { exit_code: 1, stdout }
  })
}

const four_pairs = """
  fault,recovery,m1,m2
  pump_a,off_a,0,0
  pump_b,off_b,0,0
  valve_a,off_a,0,1
  valve_b,off_b,0,1
  gyro_a,off_a,1,0
  gyro_b,off_b,1,0
  radio_a,off_a,1,1
  radio_b,off_b,1,1

  """

test "a budget may be spent to the last hundredth, and not on the best bargain" with scenarios {
  with_example(() => {
    write_file("faults.csv", four_pairs)
    priced_list = """
      fault,bargain,flow,wide,link,echo
      price,6,10,19,10.50,15
      pump_a,?,1,1,?,?
      pump_b,0,0,0,0,0
      valve_a,1,1,1,?,?
      valve_b,0,0,0,0,0
      gyro_a,1,?,1,1,?
      gyro_b,0,0,0,0,0
      radio_a,?,?,?,1,1
      radio_b,0,0,0,0,0

      """
    write_file("offers.csv", priced_list)
    stdout = """
      add flow for 10.00, which separates 2 pairs
      add link for 10.50, which separates 2 pairs
      2 monitors for 20.50 in all, the best choice within 20.50
      4 look-alike pairs before, 0 after

      """
    expect run_command("propose --budget 20.5 faults.csv offers.csv") == CommandResult { stdout }
  })
}

test "a budget of 0 buys free monitors, but no spare one" with scenarios {
  with_example(() => {
    write_file("faults.csv", four_pairs)
    priced_list = """
      fault,drip,flow,spin,echo
      price,0,0,0,0.01
      pump_a,1,1,1,?
      pump_b,0,0,0,0
      valve_a,?,1,1,?
      valve_b,0,0,0,0
      gyro_a,?,?,1,?
      gyro_b,0,0,0,0
      radio_a,?,?,?,1
      radio_b,0,0,0,0

      """
    write_file("offers.csv", priced_list)
    write_file("weights.csv", "fault,weight\nradio_b,9\n")
    stdout = """
      add spin for 0.00, which separates 3 pairs
      1 monitor for 0.00 in all, the best choice within 0.00
      4 look-alike pairs before, 1 after: 1 that more money would separate, 0 that nothing on the list separates
      weight 12 before, 9 after

      """
    expect run_command("propose --summary --budget 0 --weights weights.csv faults.csv offers.csv")
      == CommandResult { exit_code: 1, stdout }
  })
}

test "a pair that's left names its cheapest offer, and the first in a tie" with scenarios {
  with_example(() => {
    write_file("faults.csv", four_pairs)
    priced_list = """
      fault,wide,flow,drip,idle
      price,30,8,8,1
      pump_a,1,1,1,?
      pump_b,0,0,0,0
      valve_a,1,1,?,?
      valve_b,0,0,0,0
      gyro_a,1,?,?,?
      gyro_b,0,0,0,0
      radio_a,?,?,?,?
      radio_b,0,0,0,0

      """
    write_file("offers.csv", priced_list)
    stdout = """
      no monitors are proposed
      4 look-alike pairs before, 4 after: 3 that more money would separate, 1 that nothing on the list separates
      pump_a (off_a) could look like pump_b (off_b), which flow would separate for 8.00
      valve_a (off_a) could look like valve_b (off_b), which flow would separate for 8.00
      gyro_a (off_a) could look like gyro_b (off_b), which wide would separate for 30.00
      radio_a (off_a) could look like radio_b (off_b)

      """
    expect run_command("propose --budget 7.99 faults.csv offers.csv")
      == CommandResult { exit_code: 1, stdout }
  })
}

test "a budget that isn't written as a price is refused" with scenarios {
  amount = each("1.500", "-1", "-0.01", "1e3", "1,000", "$5", "lots", "99999999999999999999")
  with_example(() => {
    expect run_command("propose --budget {amount} faults.csv offers.csv") == refusal(
      "--budget must be 0 or more, and written as a price is, such as 12 or 12.50 (see --help)"
    )
  })
}

test "weights without a budget are refused before any file is read" with scenarios {
  with_example(() => {
    expect run_command("propose --weights gone.csv gone.csv gone.csv")
      == refusal("--weights needs a --budget (see --help)")
  })
}

test "the weights are read last, and a mistake in them is refused with its line" with scenarios {
  with_example(() => {
    write_file("weights.csv", "fault,weight\nbus_open,5\n\na_babbling,0\n")
    expect run_command("propose --budget 50 --weights weights.csv faults.csv offers.csv")
      == refusal("weights.csv:4: a weight must be in digits, from 1 to 1000000, not \"0\"")
    expect run_command("propose --budget 50 --weights weights.csv faults.csv gone.csv")
      == refusal("gone.csv: no such file or folder")
  })
}

// The proofs start after a file is read and stop before a report is printed, so the tests below
// go all the way from generated files to the printed words.
fn csv_line(labels: Str, cells: [Text]) -> Text {
  "{labels}{cells.map(cell => ",{cell}").join("")}\n"
}

fn symbols(responses: [Response]) -> List<Text> { responses.map(response => Text(response.symbol)) }

fn write_invented_faults(edit rng: random.Rng) -> Spacecraft {
  (monitor_count, definite) = [(3, 90), (8, 80), (70, 30)][rng.below(3)]
  craft = plain.invent_spacecraft(edit rng, 1 + rng.below(80), monitor_count, 3, definite)
  write_faults(craft)
  craft
}

fn write_faults(craft: Spacecraft) {
  rows =
    craft.faults.map(fault => csv_line("{fault.name},{fault.recovery}", symbols(fault.signature)))
  write_file("faults.csv", csv_line("fault,recovery", craft.monitors) + rows.join(""))
}

fn pair_lines(craft: Spacecraft, listed: [Pair]) -> Text {
  var text = ""
  for pair in listed {
    (a, b) = (craft.faults[pair.first], craft.faults[pair.second])
    text.add("{a.name} ({a.recovery}) could look like {b.name} ({b.recovery})\n")
  }

  text
}

fn counted(count: Int, noun: Str) -> Text { count.with_noun(noun, "{noun}s") }

test "pairs prints just what a plain comparison finds" (seed: u64) with scenarios {
  with_example(() => {
    var rng = random.new(seed)
    craft = write_invented_faults(edit rng)
    expected = plain.lookalikes(craft)
    sizes = "{counted(craft.faults.size, "fault")}, {counted(craft.monitors.size, "monitor")}"
    expect run_command("pairs faults.csv") == CommandResult {
      exit_code: if expected.is_empty() { 0 } else { 1 },
      stdout: "{pair_lines(craft, expected)}{sizes}, {counted(expected.size, "look-alike pair")}\n",
    }
  })
}

test "diagnose prints the faults that fit, and only the recovery that they all need" (seed: u64)
    with scenarios {
  with_example(() => {
    var rng = random.new(seed)
    craft = write_invented_faults(edit rng)
    var alarms = csv_line("sample", craft.monitors.reversed()), stdout = "", is_clear = true
    for sample in 0..1 + rng.below(70) {
      readings = plain.invent_responses(edit rng, craft.monitors.size, rng.below(101))
      alarms.add(csv_line("s{sample}", symbols(readings.reversed())))

      fitting = craft.faults.filter(fault => not plain.any_tells_apart(fault.signature, readings))
      by_recovery = fitting.group_by(fault => fault.recovery)
      if by_recovery.size != 1 { is_clear = false }
      stdout.add(match by_recovery.size {
        0 => "s{sample}: no recommendation, since no listed fault fits\n"
        1 => "s{sample}: recommend {fitting[0].recovery}\n"
        else => "s{sample}: no recommendation, since the candidates disagree\n"
      })

      for recovery, group in by_recovery {
        stdout.add("  could be {group.map(fault => fault.name).join(", ")} ({recovery})\n")
      }
    }

    write_file("alarms.csv", alarms)
    expect run_command("diagnose faults.csv alarms.csv")
      == CommandResult { exit_code: if is_clear { 0 } else { 1 }, stdout }
  })
}

test "--next adds the plain version's requests, and changes nothing else" (seed: u64)
    with scenarios {
  with_example(() => {
    var rng = random.new(seed)
    craft = plain.invent_rivals(edit rng, 1 + rng.below(12), [3, 8, 70][rng.below(3)], 3, 10)
    write_faults(craft)
    var alarms = csv_line("sample", craft.monitors.reversed()), requests = List<Text>()
    for sample in 0..1 + rng.below(20) {
      readings = plain.invent_responses(edit rng, craft.monitors.size, rng.below(20))
      alarms.add(csv_line("s{sample}", symbols(readings.reversed())))
      lines = plain.requests(craft, readings).map(((monitor, if_trips, if_quiet)) => {
        "  read {craft.monitors[monitor]}: {if_trips} if it trips, {if_quiet} if it stays quiet\n"
      })

      requests.push(lines.join(""))
    }

    write_file("alarms.csv", alarms)
    without = run_command("diagnose faults.csv alarms.csv")

    // A sample's requests go just before the next line that isn't indented.
    var stdout = "", done = 0
    lines = without.stdout.lines()
    for at, line in lines {
      stdout.add("{line}\n")
      if at + 1 == lines.size or not lines[at + 1].starts_with(" ") {
        stdout.add(requests[done])
        done += 1
      }
    }

    expect done == requests.size
    expect run_command("diagnose faults.csv alarms.csv --next")
      == CommandResult { ..without, stdout }
  })
}

fn write_invented_offers(edit rng: random.Rng, craft: Spacecraft) -> List<Offer> {
  offered = plain.invent_offers(edit rng, rng.below(6), craft.faults.size, 90)
  var rows = List.filled_by(craft.faults.size, at => {
    csv_line(craft.faults[at].name, symbols(offered.map(offer => offer.responses[at])))
  })

  rng.shuffle(edit rows)
  head = csv_line("fault", offered.map(offer => offer.name))
    + csv_line("price", offered.map(offer => "{offer.price}"))
  write_file("offers.csv", head + rows.join(""))
  offered
}

fn add_lines(before: [Pair], offered: [Offer], chosen: [Size]) -> Text {
  var text = ""
  for at in chosen {
    count = counted(before.size - plain.left_after(before, offered, [at]).size, "pair")
    text.add("add {offered[at].name} for {offered[at].price}, which separates {count}\n")
  }

  text
}

test "propose prints a cheapest choice, and every pair that it leaves" (seed: u64) with scenarios {
  with_example(() => {
    var rng = random.new(seed)
    craft = write_invented_faults(edit rng)
    offered = write_invented_offers(edit rng, craft)
    ran = run_command("propose faults.csv offers.csv")

    // Choices may tie, so this takes the printed one, and works out all the rest.
    everything = List.filled_by(offered.size, at => Size(at))
    chosen = everything.filter(at => ran.stdout.contains("add {offered[at].name} "))
    before = plain.lookalikes(craft)
    left = plain.left_after(before, offered, everything)
    expect plain.left_after(before, offered, chosen) == left

    var stdout = add_lines(before, offered, chosen)
    least = plain.least_total(before, offered)
    stdout.add(
      if chosen.is_empty() {
        "no monitors are proposed\n"
      } else {
        "{counted(chosen.size, "monitor")} for {least} in all, the cheapest choice\n"
      }
    )
    stdout.add("{counted(before.size, "look-alike pair")} before, {left.size.with_commas()} after")
    stdout.add(if left.is_empty() { "\n" } else { ", which nothing on the list separates\n" })
    stdout.add(pair_lines(craft, left))
    expect ran == CommandResult { exit_code: if left.is_empty() { 0 } else { 1 }, stdout }
  })
}

test "propose prints a best choice within a budget, and the truth about every pair that it leaves" (
  seed: u64,
) with scenarios {
  set_time_limit(120s)
  with_example(() => {
    var rng = random.new(seed)
    craft = write_invented_faults(edit rng)
    offered = write_invented_offers(edit rng, craft)
    by_fault = plain.invent_weights(edit rng, craft.faults.size)
    var rows = List<Text>()
    for at, weight in by_fault {
      if at == 0 or weight > 1 { rows.push("{craft.faults[at].name},{weight}\n") }
    }

    rng.shuffle(edit rows)
    write_file("weights.csv", "fault,weight\n" + rows.join(""))
    limit = Price.units(25 * rng.below(40))
    ran = run_command("propose faults.csv offers.csv --budget {limit} --weights weights.csv")

    everything = List.filled_by(offered.size, at => Size(at))
    chosen = everything.filter(at => ran.stdout.contains("add {offered[at].name} "))
    before = plain.lookalikes(craft)
    (weight_left, total) = plain.best_rank(before, offered, by_fault, limit)
    expect plain.rank_of(before, offered, by_fault, chosen) == (weight_left, total)

    var stdout = add_lines(before, offered, chosen)
    stdout.add(
      if chosen.is_empty() {
        "no monitors are proposed\n"
      } else {
        "{counted(chosen.size, "monitor")} for {total} in all, the best choice within {limit}\n"
      }
    )

    left = plain.left_after(before, offered, chosen)
    hopeless = plain.left_after(before, offered, everything).size
    stdout.add("{counted(before.size, "look-alike pair")} before, {left.size.with_commas()} after")
    if not left.is_empty() {
      stdout.add(": {(left.size - hopeless).with_commas()} that more money would separate")
      stdout.add(", {hopeless.with_commas()} that nothing on the list separates")
    }

    weight = plain.weight_of(before, by_fault)
    stdout.add("\nweight {weight.with_commas()} before, {weight_left.with_commas()} after\n")
    by_price = everything.sorted_by(at => offered[at].price)
    for pair in left {
      stdout.add(pair_lines(craft, [pair]).trim_end())
      if by_price.first_where(at => plain.left_after([pair], offered, [at]).is_empty())
          is some(at) {
        stdout.add(", which {offered[at].name} would separate for {offered[at].price}")
      }

      stdout.add("\n")
    }

    expect ran == CommandResult { exit_code: if left.is_empty() { 0 } else { 1 }, stdout }
  })
}
