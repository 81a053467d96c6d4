// Cases of `pairs` that were worked out by hand.
import server/scenarios { CommandResult, run_command, write_file }
import ../main { with_empty_disk, with_example }

test "pairs lists the example's look-alikes" with scenarios {
  with_example(() => {
    listed = """
      a_bad_memory (switch_off_a) could look like b_bad_memory (switch_off_b)
      a_babbling (switch_off_a) could look like bus_open (use_spare_bus)
      a_power_short (switch_off_a) could look like battery_weak (shed_load)

      """
    summary = "9 faults, 5 monitors, 3 look-alike pairs\n"
    expect run_command("pairs faults.csv")
      == CommandResult { exit_code: 1, stdout: listed + summary }
    expect run_command("pairs faults.csv --summary")
      == CommandResult { exit_code: 1, stdout: summary }
  })
}

test "faults that share a recovery may look alike" with scenarios {
  with_empty_disk(() => {
    write_file("same.csv", "fault,recovery,m\na,reset,1\nb,reset,?\n")
    expect run_command("pairs same.csv")
      == CommandResult { stdout: "2 faults, 1 monitor, 0 look-alike pairs\n" }
  })
}

test "recoveries that differ only in case are different" with scenarios {
  with_empty_disk(() => {
    faults = """
      fault,recovery,hot,slow
      healthy,none,0,0
      cpu_stuck,reset,?,1
      cpu_loop,reset,0,1
      bus_jam,Reset,1,?
      heater_on,cut_heater,?,0

      """
    write_file("faults.csv", faults)
    stdout = """
      healthy (none) could look like heater_on (cut_heater)
      cpu_stuck (reset) could look like bus_jam (Reset)
      bus_jam (Reset) could look like heater_on (cut_heater)
      5 faults, 2 monitors, 3 look-alike pairs

      """
    expect run_command("pairs faults.csv") == CommandResult { exit_code: 1, stdout }
  })
}

test "a spreadsheet's names are printed without their quotes and spaces" with scenarios {
  with_empty_disk(() => {
    faults = "\u{feff}fault,recovery,hot\r\n\"leak, slow\", close_valve ,\"1\"\r\n,,\r\n"
      + "over 80°C,vent, ? \r\nhealthy,none,0"
    write_file("faults.csv", faults)
    stdout = """
      leak, slow (close_valve) could look like over 80°C (vent)
      over 80°C (vent) could look like healthy (none)
      3 faults, 1 monitor, 2 look-alike pairs

      """
    expect run_command("pairs faults.csv") == CommandResult { exit_code: 1, stdout }
  })
}

test "with no monitors, all faults that need different recoveries look alike" with scenarios {
  with_empty_disk(() => {
    rows = List.filled_by(70, at => "f{at},r{at % 2}\n")
    write_file("faults.csv", "fault,recovery\n" + rows.join(""))
    expect run_command("pairs --summary faults.csv")
      == CommandResult { exit_code: 1, stdout: "70 faults, 0 monitors, 1,225 look-alike pairs\n" }
  })
}
