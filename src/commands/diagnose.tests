// Cases of `diagnose` that were worked out by hand.
import server/scenarios { CommandResult, run_command, write_file }
import ../main { refusal, with_empty_disk, with_example }

test "diagnose recommends only what all the candidates need" with scenarios {
  with_example(() => {
    stdout = """
      launch: recommend none
        could be healthy (none)
      orbit_12: recommend switch_off_a
        could be a_halted, a_bad_memory (switch_off_a)
      orbit_40: no recommendation, since the candidates disagree
        could be a_bad_memory (switch_off_a)
        could be b_bad_memory (switch_off_b)
      eclipse: recommend switch_off_b
        could be b_halted, b_bad_memory (switch_off_b)
      flare: no recommendation, since no listed fault fits

      """
    expect run_command("diagnose faults.csv alarms.csv") == CommandResult { exit_code: 1, stdout }
  })
}

test "candidates are grouped by recovery, in the order of the faults" with scenarios {
  with_empty_disk(() => {
    write_file("mixed.csv", "fault,recovery,m\na,x,0\nb,y,?\nc,x,1\nd,y,1\ne,x,?\n")
    write_file("two.csv", "sample,m\ndawn,1\ndusk,0\n")
    stdout = """
      dawn: no recommendation, since the candidates disagree
        could be b, d (y)
        could be c, e (x)
      dusk: no recommendation, since the candidates disagree
        could be a, e (x)
        could be b (y)

      """
    expect run_command("diagnose mixed.csv two.csv") == CommandResult { exit_code: 1, stdout }
  })
}

test "diagnose exits with 0 if every sample gets a recovery" with scenarios {
  with_example(() => {
    write_file("two.csv", "fault,recovery,m\na,reset,1\nb,vent,0\n")
    write_file("one.csv", "sample,m\nnoon,0\n")
    expect run_command("diagnose two.csv one.csv")
      == CommandResult { stdout: "noon: recommend vent\n  could be b (vent)\n" }
    expect run_command("diagnose faults.csv one.csv")
      == refusal("one.csv:1: the monitor m isn't in the list of faults")
  })
}

test "a monitor with no column is refused, and isn't taken as a missing reading" with scenarios {
  with_empty_disk(() => {
    write_file("faults.csv", "fault,recovery,hot,slow\nhealthy,none,0,0\ncpu_stuck,reset,?,1\n")
    write_file("alarms.csv", "sample,hot\ndawn,0\n")
    expect run_command("diagnose faults.csv alarms.csv")
      == refusal("alarms.csv:1: the monitor slow has no column")
  })
}
