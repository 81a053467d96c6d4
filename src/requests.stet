// Finds the missing readings that would settle a sample whose candidates disagree.
import ./bits { get_bit, is_set, set_bit, take_first_bit }
import ./design { Design }
import ./faults { Response, are_apart, could_raise, is_quiet_at, trips_at }
import ./recoveries { Recoveries, numbers_match_names }
import ./samples { Candidates, Samples, is_among }
import ./signatures { Batch, Quad, Signatures, is_in_quad, is_listed }

// A monitor to read. Each of the two faults needs the recovery to use after that reading.
pub data Request { monitor: Size, if_trips: u32, if_quiet: u32 }

// The bits of the monitors that definitely trip, and of those that definitely stay quiet.
type Row { trips: List<u64>, quiet: List<u64> }

spec fn Row.stands_for(self, signature: [Response]) -> Bool {
  every monitor: Int {
    is_set(@trips, monitor) == trips_at(signature, monitor)
      and is_set(@quiet, monitor) == is_quiet_at(signature, monitor)
  }
}

fn Row.new(faults: Batch, fault: Size) -> Row {
  claim fault < faults.responses.size and result.stands_for(faults.responses[fault])

  var trips = List.filled(faults.width(), u64(0))
  (first, later) = (faults.outlines[fault].first_trips, faults.later_trips(fault))
  add_quad(edit trips, first)
  for at, quad in later {
    invariant every monitor: Int {
      is_set(trips, monitor) == is_listed(first, later[..at], monitor)
    }

    add_quad(edit trips, quad)
  }

  bits.clear_bit(edit trips, faults.monitor_count)  // The quads' spare places set this.
  Row { trips, quiet: faults.quiet_row(fault) }
}

inline fn add_quad(edit trips: [u64], quad: Quad) {
  claim every monitor: Int {
    is_set(trips, monitor) == (is_set(old trips, monitor) or is_in_quad(quad, monitor))
  }

  for monitor in quad { set_bit(edit trips, monitor) }
}

inline fn Row.keep_shared(edit self, other: Row) {
  keep_only(edit @trips, other.trips)
  keep_only(edit @quiet, other.quiet)
}

inline fn keep_only(edit words: [u64], kept: [u64]) {
  require words.size == kept.size
  claim every at: Int {
    is_set(words, at) == (is_set(old words, at) and is_set(kept, at))
  }

  for word in 0..words.size { words[word] &= kept[word] }
}

spec fn Row.opposes(self, other: Row, monitor: Int) -> Bool {
  opaque

  claim if result { 0 <= monitor < 64 * max(@trips.size, @quiet.size) }

  (is_set(@trips, monitor) and is_set(other.quiet, monitor))
    or (is_set(@quiet, monitor) and is_set(other.trips, monitor))
}

// Returns the monitors that trip in one row and stay quiet in the other, in order.
fn Row.opposing(self, other: Row) -> List<Size> {
  require @quiet.size == @trips.size
  claim every monitor in result { @opposes(other, monitor) }
  claim every monitor: Int {
    if @opposes(other, monitor) {
      any listed in result { listed == monitor }
    }
  }

  claim every at in 1..result.size { result[at - 1] < result[at] }

  var monitors = List<Size>()
  for word in 0..@trips.size {
    var rest = @opposing_in(other, word)
    spec var done = 64 * word
    while rest != 0 {
      invariant 64 * word <= done <= 64 * word + 64 and @lists_opposing(other, monitors, done)
      invariant every bit in 0..64 {
        has_bit(rest, bit) == (64 * word + bit >= done and @opposes(other, 64 * word + bit))
      }

      next = 64 * word + take_first_bit(edit rest)
      monitors.push(next)
      spec done = next + 1
    }
  }

  monitors
}

// The list has just those of the monitors that come before `end`, in order.
spec fn Row.lists_opposing(self, other: Row, monitors: [Size], end: Int) -> Bool {
  (every monitor in monitors { monitor < end and @opposes(other, monitor) })
    and (every monitor: Size {
      if monitor < end and @opposes(other, monitor) { monitors.has(monitor) }
    })
    and every at in 1..monitors.size { monitors[at - 1] < monitors[at] }
}

inline fn Row.opposing_in(self, other: Row, word: Size) -> u64 {
  claim every bit in 0..64 { has_bit(result, bit) == @opposes(other, 64 * word + bit) }

  (@trips[word] & other.quiet[word]) | (@quiet[word] & other.trips[word])
}

// Every fault's signature, in a form that's quick to look up.
pub type FaultRows { pub readonly responses: ProofOnly<List<List<Response>>>, rows: List<Row> }
  claim @rows.size == @responses.size
  claim every fault, row in @rows { row.stands_for(@responses[fault]) }

pub fn FaultRows.new(all: Signatures) -> FaultRows {
  claim result.responses == all.responses

  faults = all.joined(0, all.count)
  rows = List.filled_by(faults.count(), fault => Row(faults, fault))
  FaultRows { responses: all.responses, rows }
}

pub spec fn FaultRows.signature(self, fault: Int) -> [Response] {
  if 0 <= fault < @responses.size { @responses[fault] } else { [] }
}

pub spec fn need_the_same(recoveries: Recoveries, a: Int, b: Int) -> Bool {
  0 <= a < recoveries.needed.size
    and 0 <= b < recoveries.needed.size
    and recoveries.needed[a] == recoveries.needed[b]
}

// `if_trips` and `if_quiet` are candidates that need different recoveries. Every candidate either
// definitely trips the monitor and needs the first, or definitely keeps it quiet and needs the
// second.
pub spec fn FaultRows.settles(
  self,
  recoveries: Recoveries,
  candidates: [u32],
  monitor: Int,
  if_trips: Int,
  if_quiet: Int,
) -> Bool {
  opaque

  claim if result {
    is_among(candidates, if_trips)
      and trips_at(@signature(if_trips), monitor)
      and is_among(candidates, if_quiet)
      and is_quiet_at(@signature(if_quiet), monitor)
  }

  is_among(candidates, if_trips)
    and is_among(candidates, if_quiet)
    and not need_the_same(recoveries, if_trips, if_quiet)
    and every at in candidates {
      (trips_at(@signature(at), monitor) and need_the_same(recoveries, at, if_trips))
        or (is_quiet_at(@signature(at), monitor) and need_the_same(recoveries, at, if_quiet))
    }
}

// Returns the monitors that would settle a sample with these candidates, in the spacecraft's order.
//
// A candidate that might do either would survive both readings, so such a monitor settles nothing.
// The sample itself isn't needed, since a reading that it has leaves no candidate that opposes it.
pub fn FaultRows.requests(self, recoveries: Recoveries, candidates: [u32]) -> List<Request> {
  // Each monitor that's asked for settles the sample, with the recoveries that it gives.
  claim every request in result {
    @settles(recoveries, candidates, request.monitor, request.if_trips, request.if_quiet)
  }

  // Every such monitor is asked for. They're in order, so none is repeated.
  claim every monitor: Int {
    every a in candidates {
      every b in candidates {
        if @settles(recoveries, candidates, monitor, a, b) {
          any request in result { request.monitor == monitor }
        }
      }
    }
  }

  claim every at in 1..result.size { result[at - 1].monitor < result[at].monitor }

  proof numbers_match_names(recoveries)
  numbers = recoveries.numbers
  first = candidates.first() else return []
  rival = candidates.first_where(at => numbers[at] != numbers[first]) else return []
  if candidates.any(at => (numbers[at] != numbers[first]) & (numbers[at] != numbers[rival])) {
    return []
  }

  [own, other] = @shared_rows(numbers, candidates, first, rival)

  // A monitor settles the sample just when the two shared rows oppose each other on it.
  prove every monitor: Int {
    (is_set(own.trips, monitor) and is_set(other.quiet, monitor))
      == @settles(recoveries, candidates, monitor, first, rival)
  }

  // The same holds the other way round.
  prove every monitor: Int {
    (is_set(own.quiet, monitor) and is_set(other.trips, monitor))
      == @settles(recoveries, candidates, monitor, rival, first)
  }

  proof any_two_rivals_will_do(self, recoveries, candidates, first, rival)
  requests_between(own, other, first, rival)
}

// If a monitor settles a sample, any two candidates that disagree can stand for its recoveries.
proof fn any_two_rivals_will_do(
  rows: FaultRows,
  recoveries: Recoveries,
  candidates: [u32],
  first: Int,
  rival: Int,
) {
  require is_among(candidates, first), is_among(candidates, rival)
  require not need_the_same(recoveries, first, rival)
  claim every monitor: Int {
    every a in candidates {
      every b in candidates {
        if rows.settles(recoveries, candidates, monitor, a, b) {
          rows.settles(recoveries, candidates, monitor, first, rival)
            or rows.settles(recoveries, candidates, monitor, rival, first)
        }
      }
    }
  }
}

// Returns a request for each monitor on which the rows oppose each other. `own` goes with the
// recovery of `first`, and `other` with that of `rival`.
fn requests_between(own: Row, other: Row, first: u32, rival: u32) -> List<Request> {
  proved require every monitor: Int {
    not (is_set(own.trips, monitor) and is_set(own.quiet, monitor))
  }

  claim every request in result {
    if request.if_trips == first
        and request.if_quiet == rival
        and is_set(own.trips, request.monitor) {
      is_set(other.quiet, request.monitor)
    } else {
      request.if_trips == rival
        and request.if_quiet == first
        and is_set(own.quiet, request.monitor)
        and is_set(other.trips, request.monitor)
    }
  }

  claim every monitor: Int {
    if own.opposes(other, monitor) {
      any request in result { request.monitor == monitor }
    }
  }

  claim every at in 1..result.size { result[at - 1].monitor < result[at].monitor }

  own.opposing(other).map(monitor => if get_bit(own.trips, monitor) {
    Request { monitor, if_trips: first, if_quiet: rival }
  } else {
    Request { monitor, if_trips: rival, if_quiet: first }
  })
}

// Returns the responses that are shared by the candidates that need the recovery of `first`, and
// those that are shared by the others, of which `rival` is one.
simd fn FaultRows.shared_rows(
  self,
  recovery_of: [u32],
  candidates: [u32],
  first: u32,
  rival: u32,
) -> [Row; 2] {
  proved require is_among(candidates, first), is_among(candidates, rival)
  require recovery_of[rival] != recovery_of[first]
  claim every side in 0..2 {
    every monitor: Int {
      is_set(result[side].trips, monitor) == every at in candidates {
        if side_of(recovery_of, first, at) == side { trips_at(@signature(at), monitor) }
      }
    }
  }

  claim every side in 0..2 {
    every monitor: Int {
      is_set(result[side].quiet, monitor) == every at in candidates {
        if side_of(recovery_of, first, at) == side { is_quiet_at(@signature(at), monitor) }
      }
    }
  }

  var sides = [@rows[first], @rows[rival]]
  for done, next in candidates {
    invariant every side in 0..2 {
      every monitor: Int {
        is_set(sides[side].trips, monitor)
          == (trips_at(@signature([first, rival][side]), monitor)
            and every at in candidates[..done] {
              if side_of(recovery_of, first, at) == side { trips_at(@signature(at), monitor) }
            })
      }
    }

    invariant every side in 0..2 {
      every monitor: Int {
        is_set(sides[side].quiet, monitor)
          == (is_quiet_at(@signature([first, rival][side]), monitor)
            and every at in candidates[..done] {
              if side_of(recovery_of, first, at) == side { is_quiet_at(@signature(at), monitor) }
            })
      }
    }

    sides[Int(recovery_of[next] != recovery_of[first])].keep_shared(@rows[next])
  }

  sides
}

spec fn side_of(recovery_of: [u32], first: u32, fault: u32) -> Int {
  if recovery_of.get(fault) == recovery_of.get(first) { 0 } else { 1 }
}

// I'm only asked for a reading that the sample lacks.
pub proof fn only_missing_readings_are_asked_for(design: Design, alarms: Samples, sample: Size) {
  require sample < alarms.readings.count
  claim if Candidates(design, alarms) returns found {
    if FaultRows(design.signatures)
        .requests(design.catalog.recoveries, found.for_sample(sample)) returns asked {
      every request in asked {
        alarms.readings.responses[sample].get(request.monitor) == Response.either
      }
    }
  }

  // A reading that the sample has would rule out the faults that respond the other way.
  prove every signature in design.signatures.responses {
    every monitor, reading in alarms.readings.responses[sample] {
      if (reading is :quiet and trips_at(signature, monitor))
          or (reading is :trips and is_quiet_at(signature, monitor)) {
        are_apart(signature, alarms.readings.responses[sample])
      }
    }
  }
}

// The harm that must never happen. Say that the fault at `culprit` really left the monitors in
// `tripped` tripped, and that any of the sample's readings were lost. Whichever monitor I'm asked
// to read, the recovery that's given for its true reading is that fault's own.
pub proof fn a_reading_never_leads_to_the_wrong_recovery(
  design: Design,
  alarms: Samples,
  sample: Size,
  culprit: Size,
  tripped: [Bool],
) {
  require culprit < design.signatures.count, sample < alarms.readings.count
  require could_raise(design.signatures.responses[culprit], tripped)
  require could_raise(alarms.readings.responses[sample], tripped)
  claim if Candidates(design, alarms) returns found {
    if FaultRows(design.signatures)
        .requests(design.catalog.recoveries, found.for_sample(sample)) returns asked {
      every request in asked {
        told = if tripped[request.monitor] { request.if_trips } else { request.if_quiet }
        design.catalog.recoveries.needed[told] == design.catalog.recoveries.needed[culprit]
      }
    }
  }

  prove not are_apart(design.signatures.responses[culprit], alarms.readings.responses[sample])
}
