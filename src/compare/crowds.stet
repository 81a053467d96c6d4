// The second stage for a probe that has many suspects, which are checked all at once.
part of compare

// If a probe has many suspects, applies its quiet monitors by planes, and pairs those that are
// left.
inline fn Block.settle_crowded(
  self,
  edit suspects: Suspects,
  edit found: Found,
  run: Run,
  crowded: u64,
) {
  proved require every probe in 0..64 {
    every fault in 0..plane_bits { suspects.has(probe, fault) == @is_suspect(run, probe, fault) }
  }

  proved require every probe in 0..run.count { suspects.is_current(probe) }
  claim @only_adds_pairs(run, old found, found)
  claim every probe in 0..64 {
    every fault in 0..plane_bits {
      if suspects.has(probe, fault) {
        @is_suspect(run, probe, fault)
      } else {
        not @is_owed(run, found, probe, fault)
      }
    }
  }

  var rest = crowded & bits.first_bits(run.count)
  while rest != 0 {
    invariant every probe in 0..64 {
      if has_bit(rest, probe) { probe < run.count and suspects.is_current(probe) }
    }

    invariant every probe in 0..64 {
      every fault in 0..plane_bits {
        if suspects.has(probe, fault) {
          @is_suspect(run, probe, fault)
        } else {
          not @is_owed(run, found, probe, fault)
        }
      }
    }

    next = take_first_bit(edit rest)
    left = suspects.get(next)
    if bits.count_in(left) <= @max_suspects { continue }
    @settle(edit found, run, next, left)
    suspects.set(next, empty_plane)
  }
}

inline fn Block.settle(self, edit found: Found, run: Run, probe: Size, suspects: Plane) {
  proved require every fault in 0..plane_bits {
    if is_set(suspects, fault) { @is_suspect(run, probe, fault) }
  }

  claim @only_adds_pairs(run, old found, found)
  claim every fault in 0..plane_bits {
    if is_set(suspects, fault) { not @is_owed(run, found, probe, fault) }
  }

  var left = suspects
  @trips.rule_out(edit left, run.batch, run.from + probe)
  prove every fault in 0..plane_bits {
    if is_set(left, fault) {
      @fits(run, probe, fault)
    } else {
      not (is_set(suspects, fault) and @is_pair(run, probe, fault))
    }
  }

  if is_clear(left) { return }
  for k in 0..plane_words { @pair_word(edit found, run, probe, k, left[k]) }
}

spec fn Block.fits(self, run: Run, probe: Int, fault: Int) -> Bool {
  @is_suspect(run, probe, fault) and not trips_against(@signature(fault), run.signature(probe))
}

// `fitting` is word `k` of a plane of faults that no monitor tells apart from the probe.
inline fn Block.pair_word(self, edit found: Found, run: Run, probe: Size, k: Size, fitting: u64) {
  proved require every fault in 64 * k..64 * k + 64 {
    if has_bit(fitting, fault % 64) { @fits(run, probe, fault) }
  }

  claim @only_adds_pairs(run, old found, found)
  claim every fault in 64 * k..64 * k + 64 {
    if has_bit(fitting, fault % 64) { not @is_owed(run, found, probe, fault) }
  }

  var rest = fitting
  if rest.count_ones() >= crowd { rest &= @might_differ(k, run.first_number + probe) }
  while rest != 0 {
    invariant every bit in 0..64 {
      if has_bit(rest, bit) { has_bit(fitting, bit) }
    }

    invariant every fault in 64 * k..64 * k + 64 {
      if has_bit(fitting, fault % 64) and @is_owed(run, found, probe, fault) {
        has_bit(rest, fault % 64)
      }
    }

    @decide(edit found, run, probe, 64 * k + take_first_bit(edit rest), false)
  }
}

// Returns at least the faults in word `k` that need another recovery than the probe does.
inline fn Block.might_differ(self, k: Size, number: Size) -> u64 {
  claim every fault in 64 * k..64 * k + 64 {
    if differ(@recoveries, @start + fault, number) { has_bit(result, fault % 64) }
  }

  recovery_of = @recoveries else return bits.first_bits(64)
  theirs = recovery_of.slice(@start + 64 * k, @start + 64 * k + 64) else return bits.first_bits(64)
  recovery = recovery_of[number]
  masks.bitmask_x64(bit => theirs[bit] != recovery)
}
