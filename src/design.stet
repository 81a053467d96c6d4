// A spacecraft, packed so that thousands of faults take little memory and are quick to compare.
import ./faults { Spacecraft }
import ./names { NameSet }
import ./recoveries { Recoveries }
import ./signatures { Signatures }

// What things are called, which is all that a report needs.
pub data Catalog { monitors: List<Text>, names: NameSet, recoveries: Recoveries }
  where recoveries.numbers.size == names.count()

// Each fault has a name, a recovery and a signature, which has a response for each monitor.
pub data Design { catalog: Catalog, signatures: Signatures }
  where signatures.count == catalog.names.count()
    and signatures.monitor_count == catalog.monitors.size

// The faults' names must all differ.
pub fn Design.of(craft: Spacecraft) -> Design {
  // Packing changes no fault's name, signature or recovery.
  claim result.signatures.count == craft.faults.size
  claim every at, fault in craft.faults {
    result.signatures.responses[at] == fault.signature
      and result.catalog.recoveries.needed[at] == fault.recovery.bytes
      and result.catalog.names.names.items[at] == fault.name.bytes
  }

  var recoveries = Recoveries(craft.faults.size)
  for at, fault in craft.faults {
    invariant recoveries.needed.size == at

    recoveries.push(fault.recovery)
  }

  names = NameSet.of(craft.faults.map(fault => fault.name))
  Design {
    catalog: Catalog { monitors: craft.monitors, names, recoveries },
    signatures: Signatures.of(craft.monitors.size, craft.faults.map(fault => fault.signature[..])),
  }
}

pub inline fn Catalog.fault_count(self) -> Size { @names.count() }
