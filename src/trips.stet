// What a block of up to 512 faults trips, in the two forms that the comparison uses.
import masks
import ./bits { Plane, empty_plane, is_set, plane_bits, set_bit, take_first_bit }
import ./faults { Response, is_quiet_at, trips_against, trips_at }
import ./signatures { Batch, Folded, Quad, folds_may_trip, is_in_quad, is_listed }

// `responses` has the faults' signatures.
pub type Trips { pub readonly responses: ProofOnly<List<List<Response>>>, tables: Tables }
  claim @responses.size <= plane_bits and @tables.is_consistent()
  claim every fault, signature in @responses {
    every monitor: Int { @tables.has(monitor, fault) == trips_at(signature, monitor) }
  }

type Tables {
  monitor_count: Size,
  planes: List<Plane>,  // For each monitor, the faults that trip it.
  tripped: List<u64>,  // A row of the monitors that any of the faults trips.
  folded: [Folded; plane_bits] = [[0, 0]; plane_bits],  // Each fault's trips.
}

spec fn Tables.has(self, monitor: Int, fault: Int) -> Bool {
  opaque
  0 <= monitor < min(@monitor_count, @planes.size) and is_set(@planes[monitor], fault)
}

// `tripped` has all that the planes do, and `folded` has no more than they do.
spec fn Tables.is_consistent(self) -> Bool {
  opaque
  every fault in 0..plane_bits {
    (every monitor in 0..@monitor_count {
      if @has(monitor, fault) { is_set(@tripped, monitor) }
    })
      and every bit in 0..128 {
        if is_set(@folded[fault], bit) {
          any monitor in 0..@monitor_count { monitor % 128 == bit and @has(monitor, fault) }
        }
      }
  }
}

pub fn Trips.new(batch: Batch) -> Trips {
  require batch.count() <= plane_bits
  claim result.responses == batch.responses

  var tables = Tables {
    monitor_count: batch.monitor_count,
    planes: List.filled(64 * batch.width(), empty_plane),
    tripped: List.filled(batch.width(), 0),
  }

  for next in 0..batch.count() {
    invariant every fault in 0..plane_bits {
      every monitor: Int {
        tables.has(monitor, fault) == (fault < next and trips_at(batch.responses[fault], monitor))
      }
    }

    tables.add_fault(next, batch.outlines[next].first_trips, batch.later_trips(next))
  }

  Trips { responses: batch.responses, tables }
}

inline fn Tables.add_fault(edit self, added: Size, first: Quad, later: [Quad]) {
  proved require @is_consistent()
  claim @is_consistent()
  claim every fault in 0..plane_bits {
    every monitor: Int {
      @has(monitor, fault)
        == ((old self).has(monitor, fault)
          or (fault == added and monitor < @monitor_count and is_listed(first, later, monitor)))
    }
  }

  @add_quad(added, first)
  for quad in later { @add_quad(added, quad) }
}

inline fn Tables.add_quad(edit self, added: Size, quad: Quad) {
  proved require @is_consistent()
  claim @is_consistent()
  claim every fault in 0..plane_bits {
    every monitor: Int {
      @has(monitor, fault)
        == ((old self).has(monitor, fault)
          or (fault == added and monitor < @monitor_count and is_in_quad(quad, monitor)))
    }
  }

  @add(added, quad[0])
  @add(added, quad[1])
  @add(added, quad[2])
  @add(added, quad[3])
}

inline fn Tables.add(edit self, added: Size, trip: Size) {
  proved require @is_consistent()
  claim @is_consistent()
  claim every fault in 0..plane_bits {
    every monitor: Int {
      @has(monitor, fault)
        == ((old self).has(monitor, fault)
          or (fault == added and monitor < @monitor_count and monitor == trip))
    }
  }

  is_real = trip < @monitor_count
  set_bit(edit @planes[trip], added)
  bits.set_bit_when(is_real, edit @tripped, trip)
  bits.set_bit_when(is_real, edit @folded[added], trip % 128)
  prove every fault in 0..plane_bits {
    every monitor in 0..@monitor_count {
      @has(monitor, fault)
        == ((old self).has(monitor, fault) or (fault == added and monitor == trip))
    }
  }
}

// Returns how many monitors any of the faults trips.
pub fn Trips.monitor_count(self) -> Int { @tables.tripped.sum(word => word.count_ones()) }

// A quick test, which is only false if the fault trips a monitor that the probe leaves quiet.
pub inline fn Trips.might_fit(self, fault: Size, may_trip: Folded) -> Bool {
  claim result or fault >= @responses.size or is_ruled_out_by(@responses[fault], may_trip)

  folded = @tables.folded[fault]
  (low, high) = (folded[0] & ~may_trip[0], folded[1] & ~may_trip[1])
  spec bit = if low != 0 { masks.first_set_bit(low) } else { 64 + masks.first_set_bit(high) }
  prove low | high == 0 or (is_set(folded, bit) and not is_set(may_trip, bit))
  low | high == 0
}

pub spec fn is_ruled_out_by(signature: [Response], may_trip: Folded) -> Bool {
  opaque
  any monitor in 0..signature.size {
    trips_at(signature, monitor) and not is_set(may_trip, monitor % 128)
  }
}

pub proof fn folding_is_safe(fault: [Response], probe: [Response], may_trip: Folded) {
  require folds_may_trip(may_trip, probe), fault.size == probe.size
  claim if is_ruled_out_by(fault, may_trip) { trips_against(fault, probe) }
}

// Removes the faults that trip a monitor which the probe at `at` leaves quiet.
pub inline fn Trips.rule_out(self, edit left: Plane, probes: Batch, at: Size) {
  require at < probes.count()
  claim every fault in 0..plane_bits {
    if is_set(left, fault) { is_set(old left, fault) }
  }

  claim every fault in 0..@responses.size {
    is_set(left, fault)
      == (is_set(old left, fault) and not trips_against(@responses[fault], probes.responses[at]))
  }

  row = probes.quiet_row(at)

  @tables.rule_out(edit left, row)
}

inline fn Tables.rule_out(self, edit left: Plane, quiet: [u64]) {
  proved require @is_consistent()
  claim every fault in 0..plane_bits {
    is_set(left, fault)
      == (is_set(old left, fault) and every monitor in 0..64 * quiet.size {
        not (is_set(quiet, monitor) and @has(monitor, fault))
      })
  }

  for word in 0..quiet.size {
    invariant every fault in 0..plane_bits {
      is_set(left, fault)
        == (is_set(old left, fault) and every monitor in 0..64 * word {
          not (is_set(quiet, monitor) and @has(monitor, fault))
        })
    }

    monitors = quiet[word] & @tripped[word] & bits.first_bits(@monitor_count - 64 * word)

    @rule_out_word(edit left, word, monitors)
    if bits.is_clear(left) { return }
  }
}

inline fn Tables.rule_out_word(self, edit left: Plane, word: Size, monitors: u64) {
  proved require every bit in 0..64 {
    if has_bit(monitors, bit) { 64 * word + bit < @monitor_count }
  }

  claim every fault in 0..plane_bits {
    is_set(left, fault)
      == (is_set(old left, fault) and every monitor in 64 * word..64 * word + 64 {
        not (has_bit(monitors, monitor % 64) and @has(monitor, fault))
      })
  }

  var rest = monitors
  while rest != 0 {
    invariant every bit in 0..64 {
      if has_bit(rest, bit) { has_bit(monitors, bit) }
    }

    invariant every fault in 0..plane_bits {
      is_set(left, fault)
        == (is_set(old left, fault) and every monitor in 64 * word..64 * word + 64 {
          has_bit(rest, monitor % 64)
            or not (has_bit(monitors, monitor % 64) and @has(monitor, fault))
        })
    }

    next = 64 * word + take_first_bit(edit rest)
    bits.remove_all(edit left, @planes[next])
    prove every fault in 0..plane_bits { is_set(@planes[next], fault) == @has(next, fault) }
  }
}
