// Many signatures, packed for comparing. The monitors that stay quiet are bits, and those that trip
// are listed, since a fault usually trips only a few.
import ./bits { get_bit, set_bit }
import ./faults { Response }

// Four monitors that trip. Spare places hold the number after the last monitor's, which is never
// quiet, so they tell nothing apart.
pub type Quad = [u32; 4]

// A row of monitors folded into 128 bits. Monitor m has bit m % 128.
pub type Folded = [u64; 2]

// The part of a signature that decides most comparisons. A bit of `may_trip` is clear only if all
// its monitors stay quiet.
pub data Outline { first_trips: Quad, may_trip: Folded }

// Signatures that are together in memory.
pub type Batch {
  pub readonly monitor_count: Size,
  pub readonly outlines: List<Outline> = [],
  pub readonly quiet: List<u64> = [],  // A row of `width()` words for each signature.
  later_quads: List<Quad> = [],
  pub readonly later_starts: List<Size> = [0],
}

// Returns how many words hold a bit for each monitor, and one for a quad's spare places.
pub fn row_width(monitor_count: Size) -> Size { monitor_count / 64 + 1 }

// Returns the bits of the monitors that trip, and of those that stay quiet.
pub fn rows_of(responses: [Response]) -> (List<u64>, List<u64>) {
  var trips = List.filled(row_width(responses.size), u64(0)), quiet = copy trips
  for monitor, response in responses {
    if response is :trips { set_bit(edit trips, monitor) }
    if response is :quiet { set_bit(edit quiet, monitor) }
  }

  (trips, quiet)
}

pub fn Batch.new(monitor_count: Size, expected_count: Size) -> Batch {
  var batch = Batch { monitor_count }
  batch.outlines.reserve_exact(expected_count)
  batch.quiet.reserve_exact(expected_count * row_width(monitor_count))
  batch.later_starts.reserve_exact(expected_count)
  batch
}

pub inline fn Batch.count(self) -> Size { @outlines.size }

pub inline fn Batch.width(self) -> Size { row_width(@monitor_count) }

pub inline fn Batch.quiet_row(self, at: Size) -> [u64] { @quiet.chunk(at, @width()) }

// Returns the trips that aren't in the signature's outline.
pub inline fn Batch.later_trips(self, at: Size) -> [Quad] {
  @later_quads[@later_starts[at]..@later_starts[at + 1]]
}

pub inline fn Batch.push(edit self, trips: [u64], quiet: [u64]) {
  require trips.size == @width(), quiet.size == @width()

  @quiet.extend(quiet)
  last = quiet.size - 1
  var (current, other) = (~quiet[last] & bits.first_bits(@monitor_count % 64), u64(0))
  for word in reverse 0..last { (current, other) = (other | ~quiet[word], current) }
  may_trip = [current, other]

  spare = [u32(@monitor_count); 4]
  var first_trips = spare, count: Size = 0
  bits.each_bit_of_sparse(trips, monitor => {
    if count < 4 {
      first_trips[count] = u32(monitor)
    } else {
      if count % 4 == 0 { @later_quads.push(spare) }
      @later_quads[@later_quads.size - 1][count % 4] = u32(monitor)
    }

    count += 1
  })

  @outlines.push(Outline { first_trips, may_trip })
  @later_starts.push(@later_quads.size)
}

fn Batch.extend(edit self, other: Batch, from: Size, to: Size) {
  @outlines.extend(other.outlines[from..to])
  @quiet.extend(other.quiet[from * @width()..to * @width()])
  for at in from..to {
    @later_quads.extend(other.later_trips(at))
    @later_starts.push(@later_quads.size)
  }
}

// Whether the signature at `at` trips a monitor that's in the row of quiet ones.
pub inline fn Batch.trips_any(self, at: Size, quiet: [u64]) -> Bool {
  is_any_quiet(@outlines[at].first_trips, quiet)
    | @later_trips(at).any(quad => is_any_quiet(quad, quiet))
}

inline fn is_any_quiet(quad: Quad, quiet: [u64]) -> Bool {
  get_bit(quiet, quad[0])
    | get_bit(quiet, quad[1])
    | get_bit(quiet, quad[2])
    | get_bit(quiet, quad[3])
}

// Each batch stays where the core that read it put it, since joining them would take longer than
// reading them did.
pub type Signatures {
  pub readonly monitor_count: Size,
  pub readonly batches: List<Batch> = [],
  pub readonly count: Size = 0,
}

pub fn Signatures.new(monitor_count: Size) -> Signatures { Signatures { monitor_count } }

pub fn Signatures.of(
  monitor_count: Size,
  plain: [[Response]],
  batch_size: Size = 500,
) -> Signatures {
  var signatures = Signatures(monitor_count)
  for part in plain.chunks(batch_size) {
    var batch = Batch(monitor_count, part.size)
    for responses in part {
      (trips, quiet) = rows_of(responses)
      batch.push(trips, quiet)
    }

    signatures.add(batch)
  }

  signatures
}

pub fn Signatures.add(edit self, take batch: Batch) {
  require batch.monitor_count == @monitor_count

  @count += batch.count()
  @batches.push(batch)
}

// Returns a copy of the signatures from `from` up to `to`.
pub fn Signatures.joined(self, from: Size, to: Size) -> Batch {
  require from <= to <= @count

  var joined = Batch(@monitor_count, to - from), start: Size = 0
  for batch in @batches {
    end = start + batch.count()
    if from < end and start < to {
      joined.extend(batch, max(from, start) - start, min(to, end) - start)
    }

    start = end
  }

  joined
}

// Returns one signature as a list of responses.
pub fn Signatures.plain(self, at: Size) -> List<Response> {
  one = @joined(at, at + 1)
  quads = [one.outlines[0].first_trips] + copy one.later_trips(0)
  List.filled_by(@monitor_count, monitor => {
    if get_bit(one.quiet, monitor) { return Response.quiet }
    if quads.any(quad => quad.has(u32(monitor))) { Response.trips } else { Response.either }
  })
}
