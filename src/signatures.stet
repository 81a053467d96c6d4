// Many signatures, packed for comparing. The monitors that stay quiet are bits, and those that trip
// are listed, since a fault usually trips only a few.
import ./bits { get_bit, is_set, row_at, set_bit, take_first_bit }
import ./faults { Response, is_quiet_at, trips_at }

// Four monitors that trip. Spare places hold the number after the last monitor's, which is never
// quiet, so they tell nothing apart.
pub type Quad = [u32; 4]

// A row of monitors folded into 128 bits. Monitor m has bit m % 128.
pub type Folded = [u64; 2]

// The part of a signature that decides most comparisons. A bit of `may_trip` is clear only if all
// its monitors stay quiet.
pub data Outline { first_trips: Quad, may_trip: Folded }

// Signatures that are together in memory. `responses` is what they stand for.
pub type Batch {
  pub readonly monitor_count: Size,
  pub readonly responses: ProofOnly<List<List<Response>>> = proof_only([]),
  pub readonly outlines: List<Outline> = [],
  pub readonly quiet: List<u64> = [],  // A row of `width()` words for each signature.
  pub readonly later_quads: List<Quad> = [],
  pub readonly later_starts: List<Size> = [0],
}
  claim @outlines.size == @responses.size and @later_starts.size == @responses.size + 1
  claim @quiet.size == @responses.size * row_width(@monitor_count)
  claim @later_starts[@responses.size] == @later_quads.size
  claim every later in 0..@later_starts.size {
    every earlier in 0..later { @later_starts[earlier] <= @later_starts[later] }
  }

  // Each signature has a response for each monitor, and is packed without loss.
  claim every signature in @responses { signature.size == @monitor_count }
  claim every at in 0..@responses.size {
    is_quiet_row(row_at(@quiet, at, row_width(@monitor_count)), @responses[at])
  }

  claim every at in 0..@responses.size {
    lists_trips(
      @outlines[at].first_trips,
      quads_at(@later_quads, @later_starts, at),
      @responses[at],
    )
  }

  claim every at in 0..@responses.size { folds_may_trip(@outlines[at].may_trip, @responses[at]) }

pub spec fn is_quiet_row(row: [u64], signature: [Response]) -> Bool {
  opaque
  signature.size <= 64 * row.size and every monitor in 0..64 * row.size {
    is_set(row, monitor) == is_quiet_at(signature, monitor)
  }
}

pub spec fn quads_at(quads: [Quad], starts: [Size], at: Int) -> [Quad] {
  if 0 <= at < starts.size - 1 and starts[at] <= starts[at + 1] <= quads.size {
    quads[starts[at]..starts[at + 1]]
  } else {
    []
  }
}

pub spec fn is_in_quad(quad: Quad, monitor: Int) -> Bool {
  quad[0] == monitor or quad[1] == monitor or quad[2] == monitor or quad[3] == monitor
}

pub spec fn is_listed(first: Quad, later: [Quad], monitor: Int) -> Bool {
  is_in_quad(first, monitor) or any quad in later { is_in_quad(quad, monitor) }
}

// The quads have the monitors that trip, and otherwise only spare places.
pub spec fn lists_trips(first: Quad, later: [Quad], signature: [Response]) -> Bool {
  opaque
  every monitor: Int {
    if monitor != signature.size {
      is_listed(first, later, monitor) == trips_at(signature, monitor)
    }
  }
}

pub spec fn folds_may_trip(folded: Folded, signature: [Response]) -> Bool {
  opaque
  every monitor in 0..signature.size {
    is_quiet_at(signature, monitor) or has_bit(folded[monitor / 64 % 2], monitor % 64)
  }
}

// The signature that two rows of bits stand for.
pub spec fn responses_in(trips: [u64], quiet: [u64], monitor_count: Size) -> [Response] {
  opaque

  claim result.size == monitor_count
  claim every monitor in 0..monitor_count { result[monitor] == response_in(trips, quiet, monitor) }

  range_list(0, monitor_count).map(monitor => response_in(trips, quiet, monitor))
}

pub spec fn response_in(trips: [u64], quiet: [u64], monitor: Int) -> Response {
  if is_set(trips, monitor) { :trips } else if is_set(quiet, monitor) { :quiet } else { :either }
}

// Returns how many words hold a bit for each monitor, and one for a quad's spare places.
pub fn row_width(monitor_count: Size) -> Size { monitor_count / 64 + 1 }

// Returns the bits of the monitors that trip, and of those that stay quiet.
pub fn rows_of(responses: [Response]) -> (List<u64>, List<u64>) {
  claim responses_in(result.0, result.1, responses.size) == responses
  claim result.0.size == row_width(responses.size) and result.1.size == result.0.size
  claim every monitor, response in responses {
    is_set(result.0, monitor) == (response is :trips)
      and is_set(result.1, monitor) == (response is :quiet)
  }

  var trips = List.filled(row_width(responses.size), u64(0)), quiet = copy trips
  for monitor, response in responses {
    invariant every at in 0..responses.size {
      is_set(trips, at) == (at < monitor and responses[at] is :trips)
    }

    invariant every at in 0..responses.size {
      is_set(quiet, at) == (at < monitor and responses[at] is :quiet)
    }

    if response is :trips { set_bit(edit trips, monitor) }
    if response is :quiet { set_bit(edit quiet, monitor) }
  }

  (trips, quiet)
}

pub fn Batch.new(monitor_count: Size, expected_count: Size) -> Batch {
  claim result.monitor_count == monitor_count and result.responses.size == 0

  var batch = Batch { monitor_count }
  batch.outlines.reserve_exact(expected_count)
  batch.quiet.reserve_exact(expected_count * row_width(monitor_count))
  batch.later_starts.reserve_exact(expected_count)
  batch
}

pub inline fn Batch.count(self) -> Size { @outlines.size }

pub inline fn Batch.width(self) -> Size { row_width(@monitor_count) }

pub inline fn Batch.quiet_row(self, at: Size) -> [u64] {
  require at < @count()
  claim result.size == @width() and is_quiet_row(result, @responses[at])

  @quiet.chunk(at, @width())
}

// Returns the trips that aren't in the signature's outline.
pub inline fn Batch.later_trips(self, at: Size) -> [Quad] {
  claim at < @responses.size and result == quads_at(@later_quads, @later_starts, at)
  claim lists_trips(@outlines[at].first_trips, result, @responses[at])

  @later_quads[@later_starts[at]..@later_starts[at + 1]]
}

pub inline fn Batch.push(edit self, trips: [u64], quiet: [u64]) {
  require trips.size == @width(), quiet.size == @width()
  claim @responses == old @responses + [responses_in(trips, quiet, @monitor_count)]

  if not is_signature(trips, quiet, @monitor_count) { panic("a monitor has just one response") }
  spec signature = responses_in(trips, quiet, @monitor_count)
  prove is_quiet_row(quiet, signature)
  may_trip = fold_may_trip(quiet, @monitor_count)

  spec quads = @later_quads
  first_trips = list_trips(trips, u32(@monitor_count), edit @later_quads)
  prove lists_trips(first_trips, @later_quads[quads.size..], signature)
  proof bits.row_is_added(@quiet, quiet, @responses.size)

  @quiet.extend(quiet)
  @outlines.push(Outline { first_trips, may_trip })
  @later_starts.push(@later_quads.size)
  @responses = proof_only(@responses + [signature])
}

// Whether the rows only have bits for monitors, and none both trips and stays quiet. The proofs
// rest on this, and the reader that makes the rows isn't proved.
inline fn is_signature(trips: [u64], quiet: [u64], monitor_count: Size) -> Bool {
  require trips.size == row_width(monitor_count), quiet.size == trips.size
  claim if result {
    every at in 0..64 * trips.size {
      if at < monitor_count {
        not (is_set(trips, at) and is_set(quiet, at))
      } else {
        not (is_set(trips, at) or is_set(quiet, at))
      }
    }
  }

  var both: u64 = 0
  for word in 0..trips.size {
    invariant if both == 0 {
      every done in 0..word { trips[done] & quiet[done] == 0 }
    }

    both |= trips[word] & quiet[word]
  }

  last = trips.size - 1
  both == 0 and (trips[last] | quiet[last]) & ~bits.first_bits(monitor_count % 64) == 0
}

inline fn fold_may_trip(quiet: [u64], monitor_count: Size) -> Folded {
  require quiet.size == row_width(monitor_count)
  claim every monitor in 0..monitor_count {
    is_set(quiet, monitor) or has_bit(result[monitor / 64 % 2], monitor % 64)
  }

  last = quiet.size - 1
  var (current, other) = (~quiet[last] & bits.first_bits(monitor_count % 64), u64(0))
  for word in reverse 0..last {
    invariant every monitor in 64 * word..monitor_count {
      is_set(quiet, monitor)
        or if monitor / 64 % 2 == word % 2 {
          has_bit(current, monitor % 64)
        } else {
          has_bit(other, monitor % 64)
        }
    }

    (current, other) = (other | ~quiet[word], current)
  }

  [current, other]
}

// Returns the first four monitors in the row, and adds quads for the rest to `later`.
inline fn list_trips(trips: [u64], spare: u32, edit later: List<Quad>) -> Quad {
  claim (old later).is_prefix_of(later)
  claim every monitor: Int {
    if monitor != spare {
      is_listed(result, later[old later.size..], monitor) == is_set(trips, monitor)
    }
  }

  var lister = Lister { first: [spare; 4], spare, from: later.size }
  for part in 0..trips.size.ceil_div(64) {
    invariant (old later).is_prefix_of(later) and lister.is_ready(later)
    invariant every monitor: Int {
      lister.has(later, monitor)
        == (monitor != spare and is_set(trips, monitor) and monitor / 64 < 64 * part)
    }

    var used = bits.used_words(trips, 64 * part)
    while used != 0 {
      invariant (old later).is_prefix_of(later) and lister.is_ready(later)
      invariant every monitor: Int {
        lister.has(later, monitor)
          == (monitor != spare
            and is_set(trips, monitor)
            and monitor / 64 < 64 * part + 64
            and not has_bit(used, monitor / 64 - 64 * part))
      }

      word = 64 * part + take_first_bit(edit used)
      lister.add_word(edit later, word, trips[word])
    }
  }

  lister.first
}

// Lists one signature's trips. Its later quads are at the end of a list, from `from`.
type Lister { first: Quad, count: Size = 0, spare: u32, from: Size }

spec fn Lister.has(self, later: [Quad], monitor: Int) -> Bool {
  opaque
  monitor != @spare
    and (is_in_quad(@first, monitor)
      or any at in @from..later.size { is_in_quad(later[at], monitor) })
}

// The places after the last trip are spare.
spec fn Lister.is_ready(self, later: [Quad]) -> Bool {
  opaque
  later.size == @from + max(@count - 1, 0) / 4
    and (every place in @count..4 { @first[place] == @spare })
    and (@count < 4
      or @count % 4 == 0
      or every place in @count % 4..4 { later[later.size - 1][place] == @spare })
}

inline fn Lister.add_word(edit self, edit later: List<Quad>, word: Size, trips: u64) {
  proved require @is_ready(later)
  claim @is_ready(later) and later.first_items(@from) == (old later).first_items(@from)
  claim every monitor: Int {
    @has(later, monitor)
      == ((old self).has(old later, monitor)
        or (monitor != @spare and has_bit(trips, monitor - 64 * word)))
  }

  var rest = trips
  while rest != 0 {
    invariant every bit in 0..64 {
      if has_bit(rest, bit) { has_bit(trips, bit) }
    }

    invariant every monitor: Int {
      @has(later, monitor)
        == ((old self).has(old later, monitor)
          or (monitor != @spare
            and has_bit(trips, monitor - 64 * word)
            and not has_bit(rest, monitor - 64 * word)))
    }

    @add(edit later, u32(64 * word + take_first_bit(edit rest)))
  }
}

inline fn Lister.add(edit self, edit later: List<Quad>, trip: u32) {
  proved require @is_ready(later)
  claim @is_ready(later) and later.first_items(@from) == (old later).first_items(@from)
  claim every monitor: Int {
    @has(later, monitor)
      == ((old self).has(old later, monitor) or (monitor != @spare and monitor == trip))
  }

  if @count < 4 {
    @first[@count] = trip
  } else if @count % 4 == 0 {
    later.push([trip, @spare, @spare, @spare])
  } else {
    later[later.size - 1][@count % 4] = trip
  }

  @count += 1
}

inline fn Batch.push_from(edit self, other: Batch, at: Size) {
  proved require other.monitor_count == @monitor_count, at < other.responses.size
  claim @responses == old @responses + [other.responses[at]]

  (quiet, later) = (other.quiet_row(at), other.later_trips(at))
  proof bits.row_is_added(@quiet, quiet, @responses.size)
  @later_quads.extend(later)

  @quiet.extend(quiet)
  @outlines.push(other.outlines[at])
  @later_starts.push(@later_quads.size)
  @responses = proof_only(@responses + [other.responses[at]])
}

fn Batch.extend(edit self, other: Batch, from: Size, to: Size) {
  proved require other.monitor_count == @monitor_count, from <= to <= other.responses.size
  claim @responses == old @responses + other.responses[from..to]

  for at in from..to { @push_from(other, at) }
}

// Whether the signature at `at` trips a monitor that one of another batch leaves quiet.
pub inline fn Batch.trips_against(self, at: Size, other: Batch, other_at: Size) -> Bool {
  require at < @count(), other_at < other.count(), other.monitor_count == @monitor_count
  claim result == faults.trips_against(@responses[at], other.responses[other_at])

  (first, later, quiet) = (@outlines[at].first_trips, @later_trips(at), other.quiet_row(other_at))
  spec theirs = other.responses[other_at]
  proof quads_decide(first, later, @responses[at], theirs)
  is_first_quiet = is_any_set(first, quiet)
  for quad in later {
    if is_any_set(quad, quiet) { return true }
  }

  is_first_quiet
}

pub spec fn meets_quiet(quad: Quad, signature: [Response]) -> Bool {
  is_quiet_at(signature, quad[0])
    or is_quiet_at(signature, quad[1])
    or is_quiet_at(signature, quad[2])
    or is_quiet_at(signature, quad[3])
}

// Looking at a signature's quads is as good as looking at every monitor.
pub proof fn quads_decide(first: Quad, later: [Quad], a: [Response], b: [Response]) {
  require lists_trips(first, later, a), a.size == b.size, a.size <= 1 << 56
  claim faults.trips_against(a, b)
    == (meets_quiet(first, b) or any quad in later { meets_quiet(quad, b) })
}

inline fn is_any_set(quad: Quad, row: [u64]) -> Bool {
  claim result
    == (is_set(row, quad[0])
      or is_set(row, quad[1])
      or is_set(row, quad[2])
      or is_set(row, quad[3]))

  get_bit(row, quad[0]) | get_bit(row, quad[1]) | get_bit(row, quad[2]) | get_bit(row, quad[3])
}

// Each batch stays where the core that read it put it, since joining them would take longer than
// reading them did.
pub type Signatures {
  pub readonly monitor_count: Size,
  pub readonly responses: ProofOnly<List<List<Response>>> = proof_only([]),
  pub readonly batches: List<Batch> = [],
  pub readonly starts: ProofOnly<List<Size>> = proof_only([0]),
  pub readonly count: Size = 0,
}
  // Each signature has a response for each monitor.
  claim @count == @responses.size
  claim every signature in @responses { signature.size == @monitor_count }
  claim every batch in @batches { batch.monitor_count == @monitor_count }

  // The batches have them all, in order.
  claim @starts.size == @batches.size + 1 and @starts[0] == 0 and @starts[@batches.size] == @count
  claim every at in 0..@batches.size {
    @starts[at + 1] == @starts[at] + @batches[at].responses.size
      and @starts[at + 1] <= @count
      and @batches[at].responses == @responses[@starts[at]..@starts[at + 1]]
  }

pub fn Signatures.new(monitor_count: Size) -> Signatures { Signatures { monitor_count } }

pub fn Signatures.of(
  monitor_count: Size,
  plain: [[Response]],
  batch_size: Size = 500,
) -> Signatures {
  require batch_size > 0, every responses in plain { responses.size == monitor_count }
  claim result.monitor_count == monitor_count and result.responses == plain

  var signatures = Signatures(monitor_count)
  while signatures.count < plain.size {
    signatures.add(
      Batch.of(
        monitor_count,
        plain[signatures.count..min(signatures.count + batch_size, plain.size)],
      )
    )
  }

  signatures
}

fn Batch.of(monitor_count: Size, plain: [[Response]]) -> Batch {
  proved require every responses in plain { responses.size == monitor_count }
  claim result.monitor_count == monitor_count and result.responses == plain

  var batch = Batch(monitor_count, plain.size)
  for responses in plain {
    (trips, quiet) = rows_of(responses)
    batch.push(trips, quiet)
  }

  batch
}

pub fn Signatures.add(edit self, take batch: Batch) {
  require batch.monitor_count == @monitor_count
  claim @responses == old @responses + batch.responses

  @count += batch.count()
  @responses = proof_only(@responses + batch.responses)
  @starts = proof_only(@starts + [@count])
  @batches.push(batch)
}

// Returns a copy of the signatures from `from` up to `to`.
pub fn Signatures.joined(self, from: Size, to: Size) -> Batch {
  require from <= to <= @count
  claim result.monitor_count == @monitor_count and result.responses == @responses[from..to]

  var joined = Batch(@monitor_count, to - from), start: Size = 0
  for at, batch in @batches {
    invariant start == @starts[at]
    invariant joined.responses == @responses[from..max(from, min(start, to))]

    end = start + batch.count()
    if from < end and start < to {
      (first, last) = (max(from, start), min(to, end))
      joined.extend(batch, first - start, last - start)
    }

    start = end
  }

  joined
}
