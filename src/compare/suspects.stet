// The first stage: the faults of a block that a probe's own trips don't rule out.
part of compare

spec fn Block.is_suspect(self, run: Run, probe: Int, fault: Int) -> Bool {
  opaque

  claim if result {
    0 <= probe < run.count and 0 <= fault < @faults.responses.size
  }

  0 <= probe < run.count
    and @is_compared(fault, run.first_number + probe)
    and not trips_against(run.signature(probe), @signature(fault))
}

// Each probe's suspects, and which of its words have any.
type Suspects { left: [Plane; 64] = [empty_plane; 64], used: [u8; 64] = [0; 64] }

spec fn Suspects.has(self, probe: Int, fault: Int) -> Bool {
  opaque
  0 <= probe < 64 and is_set(@left[probe], fault) and has_bit(@used[probe], fault / 64)
}

// Whether the probe's plane is current, and not left over from an earlier run.
spec fn Suspects.is_current(self, probe: Int) -> Bool {
  opaque
  0 <= probe < 64
    and every fault in 0..plane_bits { @has(probe, fault) == is_set(@left[probe], fault) }
}

inline fn Suspects.get(self, probe: Size) -> Plane {
  proved require @is_current(probe)
  claim every fault in 0..plane_bits { is_set(result, fault) == @has(probe, fault) }

  @left[probe]
}

inline fn Suspects.set(edit self, probe: Size, left: Plane) {
  claim every other in 0..64 {
    every fault in 0..plane_bits {
      @has(other, fault)
        == if other == probe { is_set(left, fault) } else { (old self).has(other, fault) }
    }
  }

  claim every other in 0..64 {
    if other == probe or (old self).is_current(other) { @is_current(other) }
  }

  var used: u64 = 0
  for k in 0..plane_words {
    invariant every done in 0..k { left[done] == 0 or has_bit(used, done) }

    used |= if left[k] != 0 { u64(1) << k } else { 0 }
  }

  @left[probe] = left
  @used[probe] = u8.wrap(used)
}

// Applies each probe's trips.
simd fn Block.find_suspects(self, edit suspects: Suspects, run: Run) {
  require run.batch.monitor_count == @faults.monitor_count
  claim every probe in 0..64 {
    every fault in 0..plane_bits { suspects.has(probe, fault) == @is_suspect(run, probe, fault) }
  }

  claim every probe in 0..run.count { suspects.is_current(probe) }

  @apply_first_trips(edit suspects, run)
  if @recoveries is not none and run.first_number < @start + plane_bits {
    suspects.keep_earlier(run.count, run.first_number - @start)
  }

  spec before = suspects
  var longer = with_later_trips(run, suspects)
  prove every probe in 0..run.count {
    every fault in 0..@faults.responses.size {
      trips_against(run.signature(probe), @signature(fault))
        == (run.is_first_quiet(probe, @signature(fault))
          or run.is_later_quiet(probe, @signature(fault)))
    }
  } by {
    outline_and_later_trips_decide(run, probe, @signature(fault))
  }

  while longer != 0 {
    invariant every probe in 0..run.count { suspects.is_current(probe) }

    invariant every probe in 0..64 {
      every fault in 0..plane_bits {
        suspects.has(probe, fault)
          == (before.has(probe, fault)
            and (has_bit(longer, probe) or not run.is_later_quiet(probe, @signature(fault))))
      }
    }

    next = take_first_bit(edit longer)
    var left = suspects.get(next)
    @apply_later_trips(edit left, run, next)
    suspects.set(next, left)
  }
}

// Whether a fault with this signature leaves one of the probe's first four trips quiet.
spec fn Run.is_first_quiet(self, probe: Int, signature: [Response]) -> Bool {
  0 <= @from + probe < @batch.outlines.size
    and meets_quiet(@batch.outlines[@from + probe].first_trips, signature)
}

// Or one of the others.
spec fn Run.is_later_quiet(self, probe: Int, signature: [Response]) -> Bool {
  opaque
  any quad in signatures.quads_at(@batch.later_quads, @batch.later_starts, @from + probe) {
    meets_quiet(quad, signature)
  }
}

proof fn outline_and_later_trips_decide(run: Run, probe: Int, signature: [Response]) {
  require 0 <= probe < run.count, signature.size == run.batch.monitor_count
  claim trips_against(run.signature(probe), signature)
    == (run.is_first_quiet(probe, signature) or run.is_later_quiet(probe, signature))
}

inline fn Block.apply_first_trips(self, edit suspects: Suspects, run: Run) {
  claim every probe in 0..run.count { suspects.is_current(probe) }
  claim every probe in 0..64 {
    every fault in 0..plane_bits {
      suspects.has(probe, fault)
        == (probe < run.count
          and fault < @faults.count()
          and not run.is_first_quiet(probe, @signature(fault)))
    }
  }

  everyone = bits.first_bits_of_plane(@faults.count())
  suspects.used = [0; 64]
  for next, outline in run.batch.outlines[run.from..run.from + run.count] {
    invariant every probe in 0..64 {
      every fault in 0..plane_bits {
        suspects.has(probe, fault)
          == (probe < next
            and fault < @faults.count()
            and not run.is_first_quiet(probe, @signature(fault)))
      }
    }

    var left = copy everyone
    @rule_out(edit left, outline.first_trips)
    suspects.set(next, left)
  }
}

// Keeps the faults that come before each probe. The first probe has `earlier_count` before it.
inline fn Suspects.keep_earlier(edit self, probe_count: Size, earlier_count: Int) {
  require probe_count <= 64
  proved require every probe in 0..probe_count { @is_current(probe) }
  claim every probe in 0..probe_count { @is_current(probe) }
  claim every probe in 0..64 {
    every fault in 0..plane_bits {
      @has(probe, fault)
        == ((old self).has(probe, fault)
          and (probe >= probe_count or fault < earlier_count + probe))
    }
  }

  for next in 0..probe_count {
    var left = @get(next)
    bits.keep_only(edit left, bits.first_bits_of_plane(earlier_count + next))
    @set(next, left)
  }
}

// Returns the probes that have suspects, and more trips than their outlines hold.
inline fn with_later_trips(run: Run, suspects: Suspects) -> u64 {
  claim every probe in run.count..64 { not has_bit(result, probe) }
  claim every probe in 0..run.count {
    has_bit(result, probe)
      or signatures.quads_at(run.batch.later_quads, run.batch.later_starts, run.from + probe).size
        == 0
      or every fault in 0..plane_bits { not suspects.has(probe, fault) }
  }

  starts = run.batch.later_starts[run.from..=run.from + run.count]
  if starts[0] == starts[run.count] { return 0 }
  var longer: u64 = 0
  for next in 0..run.count {
    invariant every probe in 0..64 {
      has_bit(longer, probe) == (probe < next and starts[probe] != starts[probe + 1])
    }

    longer = with_bit_if(longer, next, starts[next] != starts[next + 1])
  }

  longer & masks.bitmask_x64(probe => suspects.used[probe] != 0)
}

inline fn Block.apply_later_trips(self, edit left: Plane, run: Run, probe: Size) {
  claim every fault in 0..plane_bits {
    if is_set(left, fault) { is_set(old left, fault) }
  }

  claim every fault in 0..@faults.responses.size {
    is_set(left, fault)
      == (is_set(old left, fault) and not run.is_later_quiet(probe, @signature(fault)))
  }

  later = run.batch.later_trips(run.from + probe)
  for quad in later {
    @rule_out(edit left, quad)
    if is_clear(left) { break }
  }
}

inline fn Block.rule_out(self, edit left: Plane, quad: Quad) {
  claim every fault in 0..plane_bits {
    if is_set(left, fault) { is_set(old left, fault) }
  }

  claim every fault in 0..@faults.responses.size {
    is_set(left, fault) == (is_set(old left, fault) and not meets_quiet(quad, @signature(fault)))
  }

  bits.remove_all(edit left, @quiet[quad[0]])
  bits.remove_all(edit left, @quiet[quad[1]])
  bits.remove_all(edit left, @quiet[quad[2]])
  bits.remove_all(edit left, @quiet[quad[3]])
}
