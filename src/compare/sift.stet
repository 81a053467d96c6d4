// The second stage: suspects are checked one at a time, first by their folded trips and then in
// full.
part of compare

// The words of a run's planes that have suspects. A word's place is its probe times 8, plus its
// position in the plane.
type Queue {
  words: [u64; plane_bits] = [0; plane_bits],
  places: [u16; plane_bits] = [0; plane_bits],
}

spec fn is_in_word(word: u64, place: Int, probe: Int, fault: Int) -> Bool {
  opaque
  place == 8 * probe + fault / 64 and has_bit(word, fault % 64)
}

spec fn Queue.has(self, count: Int, probe: Int, fault: Int) -> Bool {
  opaque
  any at in 0..plane_bits {
    at < count and is_in_word(@words[at], @places[at], probe, fault)
  }
}

inline fn Queue.put(edit self, at: Size, word: u64, place: u16) {
  claim every other in at + 1..plane_bits {
    @words[other] == (old @words)[other] and @places[other] == (old @places)[other]
  }

  claim every probe in 0..64 {
    every fault in 0..plane_bits { @has(at, probe, fault) == (old self).has(at, probe, fault) }
  }

  claim every probe in 0..64 {
    every fault in 0..plane_bits {
      @has(at + 1, probe, fault)
        == ((old self).has(at, probe, fault) or is_in_word(word, place, probe, fault))
    }
  }

  (@words[at], @places[at]) = (word, place)
}

// Lists the words that have suspects. Returns how many there are, and the probes that have a crowd.
inline fn Queue.fill(edit self, suspects: Suspects) -> (Size, u64) {
  claim every probe in 0..64 {
    every fault in 0..plane_bits { @has(result.0, probe, fault) == suspects.has(probe, fault) }
  }

  var count: Size = 0, crowded: u64 = 0
  for eighth in 0..8 {
    invariant every probe in 0..64 {
      every fault in 0..plane_bits {
        @has(count, probe, fault) == (suspects.has(probe, fault) and probe < 8 * eighth)
      }
    }

    var rest = suspects.used_places(eighth)
    while rest != 0 {
      invariant every bit in 0..64 {
        if has_bit(rest, bit) { suspects.is_used(64 * eighth + bit) }
      }

      invariant every probe in 0..64 {
        every fault in 0..plane_bits {
          @has(count, probe, fault)
            == (suspects.has(probe, fault)
              and probe < 8 * eighth + 8
              and not has_bit(rest, 8 * probe + fault / 64 - 64 * eighth))
        }
      }

      place = 64 * eighth + take_first_bit(edit rest)
      word = suspects.word_at(place)
      @put(count, word, u16(place))
      crowded |= u64(word.count_ones() >= crowd) << (place / 8)
      count += 1
    }
  }

  (count, crowded)
}

spec fn Suspects.is_used(self, place: Int) -> Bool {
  opaque
  0 <= place < plane_bits and has_bit(@used[place / 8], place % 8)
}

// Returns which words of eight probes' planes have suspects.
inline fn Suspects.used_places(self, eighth: Size) -> u64 {
  require eighth < 8
  claim every bit in 0..64 { has_bit(result, bit) == @is_used(64 * eighth + bit) }
  claim every probe in 8 * eighth..8 * eighth + 8 {
    every fault in 0..plane_bits {
      if @has(probe, fault) { has_bit(result, 8 * probe + fault / 64 - 64 * eighth) }
    }
  }

  bits.word_of(@used[8 * eighth..8 * eighth + 8])
}

inline fn Suspects.word_at(self, place: Size) -> u64 {
  proved require @is_used(place)
  claim every probe in 0..64 {
    every fault in 0..plane_bits {
      is_in_word(result, place, probe, fault)
        == (place == 8 * probe + fault / 64 and @has(probe, fault))
    }
  }

  @left[place / 8][place % 8]
}

// Each of the likely suspects is a probe times 512, plus a fault.
spec fn is_likely(likely: [u16], count: Int, probe: Int, fault: Int) -> Bool {
  opaque
  any at in 0..likely.size {
    at < count and likely[at] / plane_bits == probe and likely[at] % plane_bits == fault
  }
}

inline fn put_likely(edit likely: [u16], at: Size, suspect: u16) {
  claim every probe in 0..64 {
    every fault in 0..plane_bits {
      is_likely(likely, at, probe, fault) == is_likely(old likely, at, probe, fault)
    }
  }

  claim every probe in 0..64 {
    every fault in 0..plane_bits {
      is_likely(likely, at + 1, probe, fault)
        == (is_likely(old likely, at, probe, fault) or suspect == plane_bits * probe + fault)
    }
  }

  likely[at] = suspect
}

// Takes one suspect from every word. Most are cleared by their folded trips, and the others become
// likely. Returns the new counts of words and of likely suspects.
inline fn Block.sift(
  self,
  run: Run,
  edit queue: Queue,
  word_count: Size,
  edit likely: [u16],
  likely_count: Size,
) -> (Size, Size) {
  proved require run.batch.monitor_count == @faults.monitor_count
  claim every probe in 0..64 {
    every fault in 0..plane_bits {
      was_there = (old queue).has(word_count, probe, fault)
        or is_likely(old likely, likely_count, probe, fault)
      if queue.has(result.0, probe, fault) or is_likely(likely, result.1, probe, fault) {
        was_there
      } else {
        not (was_there and @is_pair(run, probe, fault))
      }
    }
  }

  outlines = run.batch.outlines[run.from..run.from + run.count]
  var kept: Size = 0, count = likely_count
  for at in 0..word_count {
    invariant kept <= at and every later in at..plane_bits {
      queue.words[later] == (old queue).words[later]
        and queue.places[later] == (old queue).places[later]
    }

    invariant every probe in 0..64 {
      every fault in 0..plane_bits {
        was_there =
          (old queue).has(at, probe, fault) or is_likely(old likely, likely_count, probe, fault)
        if queue.has(kept, probe, fault) or is_likely(likely, count, probe, fault) {
          was_there
        } else {
          not (was_there and @is_pair(run, probe, fault))
        }
      }
    }

    (word, place) = (queue.words[at], queue.places[at])
    prove every probe in 0..64 {
      every fault in 0..plane_bits {
        (old queue).has(at + 1, probe, fault)
          == ((old queue).has(at, probe, fault) or is_in_word(word, place, probe, fault))
      }
    }

    (suspect, rest) = first_suspect(word, place)
    may_trip = outlines[place / 8].may_trip
    might_fit = @trips.might_fit(suspect % plane_bits, may_trip)
    prove if @is_pair(run, place / 8, suspect % plane_bits) { might_fit } by {
      trips.folding_is_safe(@signature(suspect % plane_bits), run.signature(place / 8), may_trip)
    }

    put_likely(edit likely, count, u16(suspect))
    count += Int(might_fit)
    queue.put(kept, rest, place)
    kept += Int(rest != 0)
  }

  (kept, count)
}

// Also returns the rest of the word.
inline fn first_suspect(word: u64, place: u16) -> (Size, u64) {
  claim result.0 / plane_bits == place / 8
  claim every probe in 0..64 {
    every fault in 0..plane_bits {
      is_in_word(word, place, probe, fault)
        == (result.0 == plane_bits * probe + fault or is_in_word(result.1, place, probe, fault))
    }
  }

  var rest = word
  suspect = 64 * Int(place) + take_first_bit(edit rest)
  (suspect, rest)
}

// The probes' rows are seldom in the cache. With no branch between them, they're fetched together.
inline fn Block.check_likely(
  self,
  run: Run,
  likely: [u16],
  count: Size,
  edit is_apart: [Bool],
  edit found: Found,
) {
  require count <= likely.size, count <= is_apart.size
  proved require every probe in 0..64 {
    every fault in 0..plane_bits {
      if is_likely(likely, count, probe, fault) { @is_suspect(run, probe, fault) }
    }
  }

  claim @only_adds_pairs(run, old found, found)
  claim every probe in 0..64 {
    every fault in 0..plane_bits {
      if is_likely(likely, count, probe, fault) { not @is_owed(run, found, probe, fault) }
    }
  }

  for at in 0..count {
    is_apart[at] =
      @faults.trips_against(likely[at] % plane_bits, run.batch, run.from + likely[at] / plane_bits)
  }

  for at in 0..count {
    (probe, fault) = (masks.Lane64(likely[at] / plane_bits), Int(likely[at]) % plane_bits)
    @decide(edit found, run, probe, fault, is_apart[at])
  }
}
