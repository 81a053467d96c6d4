// Cases of `diagnose --next` that were worked out by hand.
import server/scenarios { CommandResult, run_command, write_file }
import ../main { refusal, with_empty_disk, with_example }

test "--next settles one of the example's dropouts, and not the other" with scenarios {
  with_example(() => {
    stdout = """
      orbit_7: no recommendation, since the candidates disagree
        could be healthy (none)
        could be a_halted (switch_off_a)
        read a_heartbeat: switch_off_a if it trips, none if it stays quiet
      orbit_8: no recommendation, since the candidates disagree
        could be a_halted, a_bad_memory (switch_off_a)
        could be b_bad_memory (switch_off_b)

      """
    expect run_command("diagnose --next faults.csv dropouts.csv")
      == CommandResult { exit_code: 1, stdout }
  })
}

const two_computers = """
  fault,recovery,a_heartbeat,outputs_differ,low_voltage
  healthy,none,0,0,0
  a_halted,switch_off_a,1,1,0
  b_halted,switch_off_b,0,1,0
  b_reset,switch_off_b,0,1,?
  battery_weak,shed_load,0,0,1

  """

const sample_header = "sample,a_heartbeat,outputs_differ,low_voltage\n"

fn diagnose_next(faults: Str, alarms: Str) -> CommandResult {
  write_file("faults.csv", faults)
  write_file("alarms.csv", alarms)
  run_command("diagnose --next faults.csv alarms.csv")
}

test "--next adds the reading that would settle a sample" with scenarios {
  with_empty_disk(() => {
    stdout = """
      orbit_7: no recommendation, since the candidates disagree
        could be a_halted (switch_off_a)
        could be b_halted, b_reset (switch_off_b)

      """
    request = "  read a_heartbeat: switch_off_a if it trips, switch_off_b if it stays quiet\n"
    expect diagnose_next(two_computers, sample_header + "orbit_7,?,1,0\n")
      == CommandResult { exit_code: 1, stdout: stdout + request }
    expect run_command("diagnose faults.csv alarms.csv") == CommandResult { exit_code: 1, stdout }
  })
}

test "readings are asked for in the order of the faults file" with scenarios {
  with_empty_disk(() => {
    faults = """
      fault,recovery,pressure_low,flow_low,b_current,warm,gyro_drift
      pump_b,use_pump_a,1,0,1,1,0
      pump_a,use_pump_b,1,1,0,1,0
      gyro,use_spare_gyro,0,0,0,0,1

      """
    alarms = "sample,gyro_drift,warm,b_current,flow_low,pressure_low\npass_3,?,?,?,?,1\n"
    stdout = """
      pass_3: no recommendation, since the candidates disagree
        could be pump_b (use_pump_a)
        could be pump_a (use_pump_b)
        read flow_low: use_pump_b if it trips, use_pump_a if it stays quiet
        read b_current: use_pump_a if it trips, use_pump_b if it stays quiet

      """
    expect diagnose_next(faults, alarms) == CommandResult { exit_code: 1, stdout }
  })
}

const three_recoveries = """
  fault,recovery,m1,m2,m3
  a_short,off_a,1,0,0
  b_short,off_b,1,0,1
  a_open,off_a,1,1,0
  bus_open,spare_bus,0,0,1

  """

test "a reading is only asked for if it settles the sample by itself" with scenarios {
  with_empty_disk(() => {
    stdout = """
      blackout: no recommendation, since the candidates disagree
        could be a_short, a_open (off_a)
        could be b_short (off_b)
        could be bus_open (spare_bus)
      partial: no recommendation, since the candidates disagree
        could be a_short, a_open (off_a)
        could be b_short (off_b)
        read m3: off_b if it trips, off_a if it stays quiet

      """
    expect diagnose_next(three_recoveries, "sample,m1,m2,m3\nblackout,?,?,?\npartial,1,?,?\n")
      == CommandResult { exit_code: 1, stdout }
  })
}

test "nothing is asked of a sample that's complete, settled or fits no fault" with scenarios {
  with_empty_disk(() => {
    faults = two_computers + "a_bad_clock,reset_a,1,1,0\n"
    alarms = sample_header + "flare,1,0,?\norbit_9,1,1,0\neclipse,0,0,?\norbit_10,?,1,1\n"
    stdout = """
      flare: no recommendation, since no listed fault fits
      orbit_9: no recommendation, since the candidates disagree
        could be a_halted (switch_off_a)
        could be a_bad_clock (reset_a)
      eclipse: no recommendation, since the candidates disagree
        could be healthy (none)
        could be battery_weak (shed_load)
        read low_voltage: shed_load if it trips, none if it stays quiet
      orbit_10: recommend switch_off_b
        could be b_reset (switch_off_b)

      """
    expect diagnose_next(faults, alarms) == CommandResult { exit_code: 1, stdout }
  })
}

test "--next still exits with 0 if every sample gets a recovery" with scenarios {
  with_empty_disk(() => {
    stdout = """
      pass_1: recommend off_a
        could be a_short, a_open (off_a)
      pass_2: recommend spare_bus
        could be bus_open (spare_bus)

      """
    expect diagnose_next(three_recoveries, "sample,m1,m2,m3\npass_1,1,?,0\npass_2,0,?,?\n")
      == CommandResult { stdout }
  })
}

test "--next still refuses a mistake with its line" with scenarios {
  with_empty_disk(() => {
    expect diagnose_next(two_computers, sample_header + "orbit_7,?,1,0\norbit_8,,1,0\n")
      == refusal("alarms.csv:3: a_heartbeat must be 1, 0 or ?, not \"\"")
  })
}

test "a reading isn't asked for if a candidate would survive it either way" with scenarios {
  with_empty_disk(() => {
    faults = "fault,recovery,m,n\na,off_a,1,1\nb,off_b,0,0\nc,off_b,?,0\n"
    stdout = """
      dusk: no recommendation, since the candidates disagree
        could be a (off_a)
        could be b, c (off_b)
        read n: off_a if it trips, off_b if it stays quiet

      """
    expect diagnose_next(faults, "sample,m,n\ndusk,?,?\n") == CommandResult { exit_code: 1, stdout }
  })
}

test "no half line is given, even if one of the two readings would settle the sample"
    with scenarios {
  with_empty_disk(() => {
    faults = "fault,recovery,m\na,off_a,1\nb,off_b,0\nc,off_a,?\n"
    stdout = """
      s: no recommendation, since the candidates disagree
        could be a, c (off_a)
        could be b (off_b)

      """
    expect diagnose_next(faults, "sample,m\ns,?\n") == CommandResult { exit_code: 1, stdout }
  })
}
