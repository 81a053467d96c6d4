// Cases of `propose` that were worked out by hand.
import server/scenarios { CommandResult, run_command, write_file }
import ../main { csv_line, refusal, with_empty_disk, with_example }

test "propose names the monitors to add and the pairs that are left" with scenarios {
  with_example(() => {
    summary = """
      add a_memory_check for 40.00, which separates 1 pair
      add bus_traffic for 25.50, which separates 1 pair
      2 monitors for 65.50 in all, the cheapest choice
      3 look-alike pairs before, 1 after, which nothing on the list separates

      """
    left = "a_power_short (switch_off_a) could look like battery_weak (shed_load)\n"
    expect run_command("propose faults.csv offers.csv")
      == CommandResult { exit_code: 1, stdout: summary + left }
    expect run_command("propose faults.csv offers.csv --summary")
      == CommandResult { exit_code: 1, stdout: summary }
  })
}

test "propose exits with 0 if no pair would be left" with scenarios {
  with_empty_disk(() => {
    write_file("alike.csv", "fault,recovery,m\na,reset,1\nb,vent,?\n")
    write_file("apart.csv", "fault,recovery,m\na,reset,1\nb,vent,0\n")
    write_file("x.csv", "fault,x\nprice,3\na,1\nb,0\n")
    stdout = """
      add x for 3.00, which separates 1 pair
      1 monitor for 3.00 in all, the cheapest choice
      1 look-alike pair before, 0 after

      """
    expect run_command("propose alike.csv x.csv") == CommandResult { stdout }
    expect run_command("propose apart.csv x.csv")
      == CommandResult { stdout: "no monitors are proposed\n0 look-alike pairs before, 0 after\n" }
  })
}

test "not even a free monitor is proposed if no faults look alike" with scenarios {
  with_empty_disk(() => {
    write_file("faults.csv", "fault,recovery,alarm\npump,use_spare_pump,1\nhealthy,none,0\n")
    write_file("offers.csv", "fault,flow\nprice,0\npump,1\nhealthy,0\n")
    expect run_command("propose faults.csv offers.csv")
      == CommandResult { stdout: "no monitors are proposed\n0 look-alike pairs before, 0 after\n" }
  })
}

const one_alarm = """
  fault,recovery,alarm
  pump,use_spare_pump,1
  valve,close_valve,1
  leak,isolate,1
  sensor,ignore,?

  """

test "a pair that two proposed monitors separate is counted for both" with scenarios {
  with_empty_disk(() => {
    write_file("faults.csv", one_alarm)
    offers = """
      fault,flow,position,camera
      price,12.5,8,30
      sensor,?,?,?
      leak,0,0,1
      pump,1,0,0
      valve,0,1,0

      """
    write_file("offers.csv", offers)
    stdout = """
      add flow for 12.50, which separates 2 pairs
      add position for 8.00, which separates 2 pairs
      2 monitors for 20.50 in all, the cheapest choice
      6 look-alike pairs before, 3 after, which nothing on the list separates

      """
    expect run_command("propose --summary faults.csv offers.csv")
      == CommandResult { exit_code: 1, stdout }
  })
}

test "a priced list that leaves out a fault is refused" with scenarios {
  with_empty_disk(() => {
    write_file("faults.csv", one_alarm)
    write_file("offers.csv", "fault,flow\nprice,5\npump,1\nvalve,0\nsensor,0\n")
    expect run_command("propose faults.csv offers.csv")
      == refusal("offers.csv:5: the fault leak has no row")
  })
}

test "a mistake in the faults is reported before any in the priced list" with scenarios {
  with_empty_disk(() => {
    faults = "fault,recovery,alarm\npump,use_spare_pump,1\n\nvalve,close_valve,1\npump,isolate,0\n"
    write_file("faults.csv", faults)
    write_file("offers.csv", "fault,alarm\nprice,-5\n")
    expect run_command("propose faults.csv offers.csv")
      == refusal("faults.csv:5: the fault pump is listed twice")
  })
}

// Writes copies of a subsystem with four faults and ten offers. Each copy has its own alarm and
// offers. `columns` has the copy and the number of each offer on the list, and `elsewhere` is an
// offer's cell for any other fault. The `strays` are more faults, with their recoveries, that trip
// no alarm.
fn write_subsystems(count: Size, columns: [(Int, Int)], elsewhere: Text, strays: [(Str, Str)]) {
  prices = [70, 60, 60, 70, 90, 20, 10, 90, 50, 100]
  cells = ["1110000011", "1000110010", "0001001000", "0010001010"]
  var faults = csv_line("fault,recovery", List.filled_by(count, system => "a{system}"))
  var offers = csv_line("fault", columns.map(((system, at)) => "x{system}_{at}"))
    + csv_line("price", columns.map(((_, at)) => "{prices[at]}"))
  for system in 0..count {
    alarms = List.filled_by(count, other => "{Int(other == system)}")
    for fault, row in cells {
      faults.add(csv_line("f{system}_{fault},r{system}_{fault}", alarms))
      responses =
        columns.map(((other, at)) => if other == system { "{Char(row[at])}" } else { elsewhere })
      offers.add(csv_line("f{system}_{fault}", responses))
    }
  }

  for (name, recovery) in strays {
    faults.add(csv_line("{name},{recovery}", List.filled(count, "0")))
    offers.add(csv_line(name, List.filled(columns.size, elsewhere)))
  }

  write_file("faults.csv", faults)
  write_file("offers.csv", offers)
}

// One subsystem's cheapest choice is its offers 2 and 6.
fn subsystem_picks(columns: [(Int, Int)]) -> Text {
  var text = ""
  for (system, at) in columns {
    if at == 2 {
      text.add("add x{system}_2 for 60.00, which separates 4 pairs\n")
    }

    if at == 6 {
      text.add("add x{system}_6 for 10.00, which separates 4 pairs\n")
    }
  }

  text
}

test "separate subsystems cost no more together than apart, with a budget or without"
    with scenarios {
  set_time_limit(120s)
  (count, limit) = each((15, 5000), (30, 2100))
  with_empty_disk(() => {
    columns = List.filled_by(10 * count, at => (at / 10, at % 10))
    write_subsystems(count, columns, "0", [])
    head = subsystem_picks(columns) + "{2 * count} monitors for {70 * count}.00 in all"
    counts = "{6 * count} look-alike pairs before, 0 after\n"
    expect run_command("propose faults.csv offers.csv")
      == CommandResult { stdout: "{head}, the cheapest choice\n{counts}" }
    expect run_command("propose --budget {limit} faults.csv offers.csv")
      == CommandResult { stdout: "{head}, the best choice within {limit}.00\n{counts}" }
  })
}

test "subsystems are found though their offers are mixed, and a pair has none" with scenarios {
  set_time_limit(120s)
  with_empty_disk(() => {
    columns = List.filled_by(160, at => (at % 16, at / 16))
    write_subsystems(16, columns, "?", [("leak", "close_valve"), ("healthy", "none")])
    rest = """
      32 monitors for 1120.00 in all, the cheapest choice
      97 look-alike pairs before, 1 after, which nothing on the list separates
      leak (close_valve) could look like healthy (none)

      """
    expect run_command("propose faults.csv offers.csv")
      == CommandResult { exit_code: 1, stdout: subsystem_picks(columns) + rest }
  })
}

test "one offer may serve two subsystems" with scenarios {
  with_empty_disk(() => {
    faults = """
      fault,recovery,pressure_low,drift,link_lost
      pump_a,use_pump_b,1,0,0
      pump_b,use_pump_a,1,0,0
      gyro_a,use_gyro_b,0,1,0
      gyro_b,use_gyro_a,0,1,0
      radio_a,use_radio_b,0,0,1
      radio_b,use_radio_a,0,0,1
      """
    offers = """
      fault,pump_a_current,gyro_a_spin,side_a_power,radio_a_power,radio_b_lock
      price,30,30,50,20,15.50
      pump_a,1,0,1,0,0
      pump_b,0,0,0,0,0
      gyro_a,0,1,1,0,0
      gyro_b,0,0,0,0,0
      radio_a,0,0,?,1,0
      radio_b,0,0,?,0,1
      """
    stdout = """
      add side_a_power for 50.00, which separates 2 pairs
      add radio_b_lock for 15.50, which separates 1 pair
      2 monitors for 65.50 in all, the cheapest choice
      3 look-alike pairs before, 0 after

      """
    write_file("faults.csv", faults)
    write_file("offers.csv", offers)
    expect run_command("propose faults.csv offers.csv") == CommandResult { stdout }
  })
}
