// Finds the missing readings that would settle a sample whose candidates disagree.
import ./bits { set_bit, take_first_bit }
import ./recoveries { Recoveries }
import ./signatures { Batch, Quad, Signatures }

// A monitor to read. Each of the two faults needs the recovery to use after that reading.
pub data Request { monitor: Size, if_trips: u32, if_quiet: u32 }

// Every fault's signature, as a row of bits for the monitors that trip and one for those that stay
// quiet.
pub type FaultRows { faults: Batch, trips: List<List<u64>> }

pub fn FaultRows.new(all: Signatures) -> FaultRows {
  faults = all.joined(0, all.count)
  trips = List.filled_by(faults.count(), fault => trips_row(faults, fault))
  FaultRows { faults, trips }
}

fn trips_row(faults: Batch, fault: Size) -> List<u64> {
  var row = List.filled(faults.width(), u64(0))
  add_quad(edit row, faults.outlines[fault].first_trips)
  for quad in faults.later_trips(fault) { add_quad(edit row, quad) }

  bits.clear_bit(edit row, faults.monitor_count)  // The quads' spare places set this.
  row
}

inline fn add_quad(edit row: [u64], quad: Quad) {
  for monitor in quad { set_bit(edit row, monitor) }
}

// Returns one word of the monitors that tell two faults apart.
inline fn FaultRows.separating(self, a: Size, b: Size, word: Size) -> u64 {
  (@trips[a][word] & @faults.quiet_row(b)[word]) | (@faults.quiet_row(a)[word] & @trips[b][word])
}

// Returns the monitors that would settle a sample with these candidates, in the spacecraft's order.
//
// A candidate that might do either would survive both readings, so such a monitor settles nothing.
// The sample itself isn't needed, since a reading that it has leaves no candidate on the other
// side.
pub fn FaultRows.requests(self, recoveries: Recoveries, candidates: [u32]) -> List<Request> {
  numbers = recoveries.numbers
  first = candidates.first() else return []
  rival = candidates.first_where(at => numbers[at] != numbers[first]) else return []
  if candidates.any(at => numbers[at] != numbers[first] and numbers[at] != numbers[rival]) {
    return []
  }

  var requests = List<Request>()
  for word in 0..@faults.width() {
    var rest = @dividing(numbers, candidates, first, rival, word)
    while rest != 0 {
      monitor = 64 * word + take_first_bit(edit rest)
      (if_trips, if_quiet) = if bits.get_bit(@trips[first], monitor) {
        (first, rival)
      } else {
        (rival, first)
      }

      requests.push(Request { monitor, if_trips, if_quiet })
    }
  }

  requests
}

// Returns one word of the monitors that tell each candidate from whichever of `first` and `rival`
// needs the other recovery.
inline fn FaultRows.dividing(
  self,
  recovery_of: [u32],
  candidates: [u32],
  first: u32,
  rival: u32,
  word: Size,
) -> u64 {
  var monitors = @separating(first, rival, word)
  for at in candidates {
    if monitors == 0 { break }
    opponent = if recovery_of[at] == recovery_of[first] { rival } else { first }
    monitors &= @separating(at, opponent, word)
  }

  monitors
}
