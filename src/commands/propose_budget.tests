// Cases of `propose --budget` that were worked out by hand.
import server/scenarios { CommandResult, run_command, write_file }
import ../main { csv_line, refusal, with_empty_disk, with_example }

test "a budget buys what it can, and says what more money would separate" with scenarios {
  with_example(() => {
    stdout = """
      add bus_traffic for 25.50, which separates 1 pair
      1 monitor for 25.50 in all, the best choice within 50.00
      3 look-alike pairs before, 2 after: 1 that more money would separate, 1 that nothing on the list separates
      a_bad_memory (switch_off_a) could look like b_bad_memory (switch_off_b), which a_memory_check would separate for 40.00
      a_power_short (switch_off_a) could look like battery_weak (shed_load)

      """
    expect run_command("propose --budget 50 faults.csv offers.csv")
      == CommandResult { exit_code: 1, stdout }
  })
}

test "weights decide which pairs a budget goes to" with scenarios {
  with_example(() => {
    stdout = """
      add a_memory_check for 40.00, which separates 1 pair
      1 monitor for 40.00 in all, the best choice within 50.00
      3 look-alike pairs before, 2 after: 1 that more money would separate, 1 that nothing on the list separates
      weight 1,701 before, 701 after
      a_babbling (switch_off_a) could look like bus_open (use_spare_bus), which bus_traffic would separate for 25.50
      a_power_short (switch_off_a) could look like battery_weak (shed_load)

      """
    expect run_command("propose --budget 50 --weights weights.csv faults.csv offers.csv")
      == CommandResult { exit_code: 1, stdout }
  })
}

test "a budget that covers everything still gives both counts" with scenarios {
  with_example(() => {
    stdout = """
      add a_memory_check for 40.00, which separates 1 pair
      add bus_traffic for 25.50, which separates 1 pair
      2 monitors for 65.50 in all, the best choice within 5000.00
      3 look-alike pairs before, 1 after: 0 that more money would separate, 1 that nothing on the list separates
      a_power_short (switch_off_a) could look like battery_weak (shed_load)

      """
    expect run_command("propose --budget 5000 faults.csv offers.csv")
      == CommandResult { exit_code: 1, stdout }
  })
}

test "among units at one price, a budget goes to the one that weighs most" with scenarios {
  set_time_limit(120s)
  with_empty_disk(() => {
    var faults = "fault,recovery,alarm\n"
    var offers = csv_line("fault", List.filled_by(14, at => "x{at}"))
      + csv_line("price", List.filled(14, "10"))
    for unit in 0..14 {
      faults.add("f{unit},reset_{unit},1\n")
      offers.add(csv_line("f{unit}", List.filled_by(14, at => "{Int(at == unit)}")))
    }

    write_file("faults.csv", faults)
    write_file("offers.csv", offers)
    write_file("weights.csv", "fault,weight\nf9,5\n")
    stdout = """
      add x9 for 10.00, which separates 13 pairs
      1 monitor for 10.00 in all, the best choice within 10.00
      91 look-alike pairs before, 78 after: 78 that more money would separate, 0 that nothing on the list separates
      weight 143 before, 78 after

      """
    expect run_command("propose --summary --budget 10 --weights weights.csv faults.csv offers.csv")
      == CommandResult { exit_code: 1, stdout }
  })
}

const four_pairs = """
  fault,recovery,m1,m2
  pump_a,off_a,0,0
  pump_b,off_b,0,0
  valve_a,off_a,0,1
  valve_b,off_b,0,1
  gyro_a,off_a,1,0
  gyro_b,off_b,1,0
  radio_a,off_a,1,1
  radio_b,off_b,1,1

  """

test "a budget may be spent to the last hundredth, and not on the best bargain" with scenarios {
  with_empty_disk(() => {
    write_file("faults.csv", four_pairs)
    priced_list = """
      fault,bargain,flow,wide,link,echo
      price,6,10,19,10.50,15
      pump_a,?,1,1,?,?
      pump_b,0,0,0,0,0
      valve_a,1,1,1,?,?
      valve_b,0,0,0,0,0
      gyro_a,1,?,1,1,?
      gyro_b,0,0,0,0,0
      radio_a,?,?,?,1,1
      radio_b,0,0,0,0,0

      """
    write_file("offers.csv", priced_list)
    stdout = """
      add flow for 10.00, which separates 2 pairs
      add link for 10.50, which separates 2 pairs
      2 monitors for 20.50 in all, the best choice within 20.50
      4 look-alike pairs before, 0 after

      """
    expect run_command("propose --budget 20.5 faults.csv offers.csv") == CommandResult { stdout }
  })
}

test "a budget of 0 buys free monitors, but no spare one" with scenarios {
  with_empty_disk(() => {
    write_file("faults.csv", four_pairs)
    priced_list = """
      fault,drip,flow,spin,echo
      price,0,0,0,0.01
      pump_a,1,1,1,?
      pump_b,0,0,0,0
      valve_a,?,1,1,?
      valve_b,0,0,0,0
      gyro_a,?,?,1,?
      gyro_b,0,0,0,0
      radio_a,?,?,?,1
      radio_b,0,0,0,0

      """
    write_file("offers.csv", priced_list)
    write_file("weights.csv", "fault,weight\nradio_b,9\n")
    stdout = """
      add spin for 0.00, which separates 3 pairs
      1 monitor for 0.00 in all, the best choice within 0.00
      4 look-alike pairs before, 1 after: 1 that more money would separate, 0 that nothing on the list separates
      weight 12 before, 9 after

      """
    expect run_command("propose --summary --budget 0 --weights weights.csv faults.csv offers.csv")
      == CommandResult { exit_code: 1, stdout }
  })
}

test "a pair that's left names its cheapest offer, and the first in a tie" with scenarios {
  with_empty_disk(() => {
    write_file("faults.csv", four_pairs)
    priced_list = """
      fault,wide,flow,drip,idle
      price,30,8,8,1
      pump_a,1,1,1,?
      pump_b,0,0,0,0
      valve_a,1,1,?,?
      valve_b,0,0,0,0
      gyro_a,1,?,?,?
      gyro_b,0,0,0,0
      radio_a,?,?,?,?
      radio_b,0,0,0,0

      """
    write_file("offers.csv", priced_list)
    stdout = """
      no monitors are proposed
      4 look-alike pairs before, 4 after: 3 that more money would separate, 1 that nothing on the list separates
      pump_a (off_a) could look like pump_b (off_b), which flow would separate for 8.00
      valve_a (off_a) could look like valve_b (off_b), which flow would separate for 8.00
      gyro_a (off_a) could look like gyro_b (off_b), which wide would separate for 30.00
      radio_a (off_a) could look like radio_b (off_b)

      """
    expect run_command("propose --budget 7.99 faults.csv offers.csv")
      == CommandResult { exit_code: 1, stdout }
  })
}

test "a budget that isn't written as a price is refused" with scenarios {
  amount = each("1.500", "-1", "-0.01", "1e3", "1,000", "$5", "lots", "99999999999999999999")
  with_empty_disk(() => {
    expect run_command("propose --budget {amount} faults.csv offers.csv") == refusal(
      "--budget must be 0 or more, and written as a price is, such as 12 or 12.50 (see --help)"
    )
  })
}

test "weights without a budget are refused before any file is read" with scenarios {
  with_empty_disk(() => {
    expect run_command("propose --weights gone.csv gone.csv gone.csv")
      == refusal("--weights needs a --budget (see --help)")
  })
}

test "the weights are read last, and a mistake in them is refused with its line" with scenarios {
  with_example(() => {
    write_file("weights.csv", "fault,weight\nbus_open,5\n\na_babbling,0\n")
    expect run_command("propose --budget 50 --weights weights.csv faults.csv offers.csv")
      == refusal("weights.csv:4: a weight must be in digits, from 1 to 1000000, not \"0\"")
    expect run_command("propose --budget 50 --weights weights.csv faults.csv gone.csv")
      == refusal("gone.csv: no such file or folder")
  })
}
