// Finds the missing readings that would settle a sample whose candidates disagree.
import ./bits { get_bit, set_bit, take_first_bit }
import ./recoveries { Recoveries }
import ./signatures { Batch, Quad, Signatures }

// A monitor to read. Each of the two faults needs the recovery to use after that reading.
pub data Request { monitor: Size, if_trips: u32, if_quiet: u32 }

// The bits of the monitors that definitely trip, and of those that definitely stay quiet.
type Row { trips: List<u64>, quiet: List<u64> }

fn Row.new(faults: Batch, fault: Size) -> Row {
  var trips = List.filled(faults.width(), u64(0))
  add_quad(edit trips, faults.outlines[fault].first_trips)
  for quad in faults.later_trips(fault) { add_quad(edit trips, quad) }

  bits.clear_bit(edit trips, faults.monitor_count)  // The quads' spare places set this.
  Row { trips, quiet: faults.quiet_row(fault) }
}

inline fn add_quad(edit trips: [u64], quad: Quad) {
  for monitor in quad { set_bit(edit trips, monitor) }
}

inline fn Row.keep_shared(edit self, other: Row) {
  keep_only(edit @trips, other.trips)
  keep_only(edit @quiet, other.quiet)
}

inline fn keep_only(edit words: [u64], kept: [u64]) {
  require words.size == kept.size

  for word in 0..words.size { words[word] &= kept[word] }
}

// Every fault's signature, in a form that's quick to look up.
pub type FaultRows { rows: List<Row> }

pub fn FaultRows.new(all: Signatures) -> FaultRows {
  faults = all.joined(0, all.count)
  FaultRows { rows: List.filled_by(faults.count(), fault => Row(faults, fault)) }
}

// Returns the monitors that would settle a sample with these candidates, in the spacecraft's order.
//
// A candidate that might do either would survive both readings, so such a monitor settles nothing.
// The sample itself isn't needed, since a reading that it has leaves no candidate that opposes it.
pub fn FaultRows.requests(self, recoveries: Recoveries, candidates: [u32]) -> List<Request> {
  numbers = recoveries.numbers
  first = candidates.first() else return []
  rival = candidates.first_where(at => numbers[at] != numbers[first]) else return []
  if candidates.any(at => (numbers[at] != numbers[first]) & (numbers[at] != numbers[rival])) {
    return []
  }

  [a, b] = @shared_rows(numbers, candidates, first, rival)
  var requests = List<Request>()
  for word in 0..a.trips.size {
    var rest = (a.trips[word] & b.quiet[word]) | (a.quiet[word] & b.trips[word])
    while rest != 0 {
      monitor = 64 * word + take_first_bit(edit rest)
      (if_trips, if_quiet) = if get_bit(a.trips, monitor) { (first, rival) } else { (rival, first) }
      requests.push(Request { monitor, if_trips, if_quiet })
    }
  }

  requests
}

// Returns the responses that are shared by the candidates that need the recovery of `first`, and
// those that are shared by the others, of which `rival` is one.
simd fn FaultRows.shared_rows(
  self,
  recovery_of: [u32],
  candidates: [u32],
  first: u32,
  rival: u32,
) -> [Row; 2] {
  var sides = [@rows[first], @rows[rival]]
  for at in candidates {
    sides[Int(recovery_of[at] != recovery_of[first])].keep_shared(@rows[at])
  }

  sides
}
