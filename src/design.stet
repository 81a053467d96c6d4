// A spacecraft, packed so that thousands of faults take little memory and are quick to compare.
import ./faults { Spacecraft }
import ./names { NameSet }
import ./signatures { Signatures }

// `names`, `recovery_of` and `signatures` each have an item for each fault.
pub data Design {
  monitors: List<Text>,
  names: NameSet,
  recoveries: NameSet,
  recovery_of: List<u32>,  // Numbers in `recoveries`.
  signatures: Signatures,
}

// Returns one that has no faults yet.
pub fn Design.new(monitors: [Text], expected_count: Size) -> Design {
  var recovery_of = List<u32>()
  recovery_of.reserve_exact(expected_count)
  Design {
    monitors,
    names: NameSet(expected_count),
    recoveries: NameSet(),
    recovery_of,
    signatures: Signatures(monitors.size),
  }
}

// The faults' names must all differ.
pub fn Design.of(craft: Spacecraft) -> Design {
  var recoveries = NameSet()
  recovery_of = craft.faults.map(fault => recoveries.add(fault.recovery))
  Design {
    monitors: craft.monitors,
    names: NameSet.of(craft.faults.map(fault => fault.name)),
    recoveries,
    recovery_of,
    signatures: Signatures.of(craft.monitors.size, craft.faults.map(fault => fault.signature[..])),
  }
}

pub inline fn Design.fault_count(self) -> Size { @recovery_of.size }
