// The words that each command prints. A long report is passed to `add` a line at a time.
import ./faults { Spacecraft }
import ./pairs { PairSet }

pub fn pair_lines<E>(craft: Spacecraft, pairs: PairSet, add: fn([u8]) fails E) {
  labels = craft.faults.map(fault => "{fault.name} ({fault.recovery})")
  var line = ""
  pairs.for_each(pair => {
    line.clear()
    line.add("{labels[pair.first]} could look like {labels[pair.second]}\n")
    add(line)
  })
}

pub fn pair_summary(craft: Spacecraft, lookalikes: PairSet) -> Text {
  fault_count = counted(craft.faults.size, "fault")
  monitor_count = counted(craft.monitors.size, "monitor")
  "{fault_count}, {monitor_count}, {counted(lookalikes.count(), "look-alike pair")}\n"
}

fn counted(count: Int, noun: Str) -> Text {
  "{count.with_commas()} {noun}{if count == 1 { "" } else { "s" }}"
}
