// The proofs start after a file is read and stop before a report is printed, so these tests go all
// the way from generated files to the printed words.
import random
import server/scenarios { CommandResult, run_command, write_file }
import ../faults { Pair, Response, Spacecraft }
import ../main { csv_line, with_empty_disk }
import ../offers { Offer, Price }
import ../plain

fn symbols(responses: [Response]) -> List<Text> { responses.map(response => Text(response.symbol)) }

fn write_invented_faults(edit rng: random.Rng) -> Spacecraft {
  (monitor_count, definite) = [(3, 90), (8, 80), (70, 30)][rng.below(3)]
  craft = plain.invent_spacecraft(edit rng, 1 + rng.below(80), monitor_count, 3, definite)
  write_faults(craft)
  craft
}

fn write_faults(craft: Spacecraft) {
  rows =
    craft.faults.map(fault => csv_line("{fault.name},{fault.recovery}", symbols(fault.signature)))
  write_file("faults.csv", csv_line("fault,recovery", craft.monitors) + rows.join(""))
}

fn pair_lines(craft: Spacecraft, listed: [Pair]) -> Text {
  var text = ""
  for pair in listed {
    (a, b) = (craft.faults[pair.first], craft.faults[pair.second])
    text.add("{a.name} ({a.recovery}) could look like {b.name} ({b.recovery})\n")
  }

  text
}

fn counted(count: Int, noun: Str) -> Text { count.with_noun(noun, "{noun}s") }

test "pairs prints just what a plain comparison finds" (seed: u64) with scenarios {
  with_empty_disk(() => {
    var rng = random.new(seed)
    craft = write_invented_faults(edit rng)
    expected = plain.lookalikes(craft)
    sizes = "{counted(craft.faults.size, "fault")}, {counted(craft.monitors.size, "monitor")}"
    expect run_command("pairs faults.csv") == CommandResult {
      exit_code: if expected.is_empty() { 0 } else { 1 },
      stdout: "{pair_lines(craft, expected)}{sizes}, {counted(expected.size, "look-alike pair")}\n",
    }
  })
}

test "diagnose prints the faults that fit, and only the recovery that they all need" (seed: u64)
    with scenarios {
  with_empty_disk(() => {
    var rng = random.new(seed)
    craft = write_invented_faults(edit rng)
    var alarms = csv_line("sample", craft.monitors.reversed()), stdout = "", is_clear = true
    for sample in 0..1 + rng.below(70) {
      readings = plain.invent_responses(edit rng, craft.monitors.size, rng.below(101))
      alarms.add(csv_line("s{sample}", symbols(readings.reversed())))

      fitting = craft.faults.filter(fault => not plain.any_tells_apart(fault.signature, readings))
      by_recovery = fitting.group_by(fault => fault.recovery)
      if by_recovery.size != 1 { is_clear = false }
      stdout.add(match by_recovery.size {
        0 => "s{sample}: no recommendation, since no listed fault fits\n"
        1 => "s{sample}: recommend {fitting[0].recovery}\n"
        else => "s{sample}: no recommendation, since the candidates disagree\n"
      })

      for recovery, group in by_recovery {
        stdout.add("  could be {group.map(fault => fault.name).join(", ")} ({recovery})\n")
      }
    }

    write_file("alarms.csv", alarms)
    expect run_command("diagnose faults.csv alarms.csv")
      == CommandResult { exit_code: if is_clear { 0 } else { 1 }, stdout }
  })
}

test "--next adds the plain version's requests, and changes nothing else" (seed: u64)
    with scenarios {
  with_empty_disk(() => {
    var rng = random.new(seed)
    craft = plain.invent_rivals(edit rng, 1 + rng.below(12), [3, 8, 70][rng.below(3)], 3, 10)
    write_faults(craft)
    var alarms = csv_line("sample", craft.monitors.reversed()), requests = List<Text>()
    for sample in 0..1 + rng.below(20) {
      readings = plain.invent_responses(edit rng, craft.monitors.size, rng.below(20))
      alarms.add(csv_line("s{sample}", symbols(readings.reversed())))
      lines = plain.requests(craft, readings).map(((monitor, if_trips, if_quiet)) => {
        "  read {craft.monitors[monitor]}: {if_trips} if it trips, {if_quiet} if it stays quiet\n"
      })

      requests.push(lines.join(""))
    }

    write_file("alarms.csv", alarms)
    without = run_command("diagnose faults.csv alarms.csv")

    // A sample's requests go just before the next line that isn't indented.
    var stdout = "", done = 0
    lines = without.stdout.lines()
    for at, line in lines {
      stdout.add("{line}\n")
      if at + 1 == lines.size or not lines[at + 1].starts_with(" ") {
        stdout.add(requests[done])
        done += 1
      }
    }

    expect done == requests.size
    expect run_command("diagnose faults.csv alarms.csv --next")
      == CommandResult { ..without, stdout }
  })
}

fn write_invented_offers(edit rng: random.Rng, craft: Spacecraft) -> List<Offer> {
  offered = plain.invent_offers(edit rng, rng.below(6), craft.faults.size, 90)
  var rows = List.filled_by(craft.faults.size, at => {
    csv_line(craft.faults[at].name, symbols(offered.map(offer => offer.responses[at])))
  })

  rng.shuffle(edit rows)
  head = csv_line("fault", offered.map(offer => offer.name))
    + csv_line("price", offered.map(offer => "{offer.price}"))
  write_file("offers.csv", head + rows.join(""))
  offered
}

fn add_lines(before: [Pair], offered: [Offer], chosen: [Size]) -> Text {
  var text = ""
  for at in chosen {
    count = counted(before.size - plain.left_after(before, offered, [at]).size, "pair")
    text.add("add {offered[at].name} for {offered[at].price}, which separates {count}\n")
  }

  text
}

test "propose prints a cheapest choice, and every pair that it leaves" (seed: u64) with scenarios {
  with_empty_disk(() => {
    var rng = random.new(seed)
    craft = write_invented_faults(edit rng)
    offered = write_invented_offers(edit rng, craft)
    ran = run_command("propose faults.csv offers.csv")

    // Choices may tie, so this takes the printed one, and works out all the rest.
    everything = List.filled_by(offered.size, at => Size(at))
    chosen = everything.filter(at => ran.stdout.contains("add {offered[at].name} "))
    before = plain.lookalikes(craft)
    left = plain.left_after(before, offered, everything)
    expect plain.left_after(before, offered, chosen) == left

    var stdout = add_lines(before, offered, chosen)
    least = plain.least_total(before, offered)
    stdout.add(
      if chosen.is_empty() {
        "no monitors are proposed\n"
      } else {
        "{counted(chosen.size, "monitor")} for {least} in all, the cheapest choice\n"
      }
    )
    stdout.add("{counted(before.size, "look-alike pair")} before, {left.size.with_commas()} after")
    stdout.add(if left.is_empty() { "\n" } else { ", which nothing on the list separates\n" })
    stdout.add(pair_lines(craft, left))
    expect ran == CommandResult { exit_code: if left.is_empty() { 0 } else { 1 }, stdout }
  })
}

test "propose prints a best choice within a budget, and the truth about every pair that it leaves" (
  seed: u64,
) with scenarios {
  set_time_limit(120s)
  with_empty_disk(() => {
    var rng = random.new(seed)
    craft = write_invented_faults(edit rng)
    offered = write_invented_offers(edit rng, craft)
    by_fault = plain.invent_weights(edit rng, craft.faults.size)
    var rows = List<Text>()
    for at, weight in by_fault {
      if at == 0 or weight > 1 { rows.push("{craft.faults[at].name},{weight}\n") }
    }

    rng.shuffle(edit rows)
    write_file("weights.csv", "fault,weight\n" + rows.join(""))
    limit = Price.units(25 * rng.below(40))
    ran = run_command("propose faults.csv offers.csv --budget {limit} --weights weights.csv")

    everything = List.filled_by(offered.size, at => Size(at))
    chosen = everything.filter(at => ran.stdout.contains("add {offered[at].name} "))
    before = plain.lookalikes(craft)
    (weight_left, total) = plain.best_rank(before, offered, by_fault, limit)
    expect plain.rank_of(before, offered, by_fault, chosen) == (weight_left, total)

    var stdout = add_lines(before, offered, chosen)
    stdout.add(
      if chosen.is_empty() {
        "no monitors are proposed\n"
      } else {
        "{counted(chosen.size, "monitor")} for {total} in all, the best choice within {limit}\n"
      }
    )

    left = plain.left_after(before, offered, chosen)
    hopeless = plain.left_after(before, offered, everything).size
    stdout.add("{counted(before.size, "look-alike pair")} before, {left.size.with_commas()} after")
    if not left.is_empty() {
      stdout.add(": {(left.size - hopeless).with_commas()} that more money would separate")
      stdout.add(", {hopeless.with_commas()} that nothing on the list separates")
    }

    weight = plain.weight_of(before, by_fault)
    stdout.add("\nweight {weight.with_commas()} before, {weight_left.with_commas()} after\n")
    by_price = everything.sorted_by(at => offered[at].price)
    for pair in left {
      stdout.add(pair_lines(craft, [pair]).trim_end())
      if by_price.first_where(at => plain.left_after([pair], offered, [at]).is_empty())
          is some(at) {
        stdout.add(", which {offered[at].name} would separate for {offered[at].price}")
      }

      stdout.add("\n")
    }

    expect ran == CommandResult { exit_code: if left.is_empty() { 0 } else { 1 }, stdout }
  })
}
