// Cases of `pairs` that were worked out by hand.
import server/scenarios { CommandResult, run_command, write_file }
import ../main { with_empty_disk, with_example }

test "pairs lists the example's look-alikes" with scenarios {
  with_example(() => {
    listed = """
      a_bad_memory (switch_off_a) could look like b_bad_memory (switch_off_b)
      a_babbling (switch_off_a) could look like bus_open (use_spare_bus)
      a_power_short (switch_off_a) could look like battery_weak (shed_load)

      """
    summary = "9 faults, 5 monitors, 3 look-alike pairs\n"
    expect run_command("pairs faults.csv")
      == CommandResult { exit_code: 1, stdout: listed + summary }
    expect run_command("pairs faults.csv --summary")
      == CommandResult { exit_code: 1, stdout: summary }
  })
}

test "faults that share a recovery may look alike" with scenarios {
  with_empty_disk(() => {
    write_file("same.csv", "fault,recovery,m\na,reset,1\nb,reset,?\n")
    expect run_command("pairs same.csv")
      == CommandResult { stdout: "2 faults, 1 monitor, 0 look-alike pairs\n" }
  })
}
