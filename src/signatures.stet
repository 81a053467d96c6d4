// Many signatures, packed for comparing. The monitors that stay quiet are bits, and those that trip
// are listed, since a fault usually trips only a few.
import ./bits { each_bit, has_bit, set_bit }
import ./faults { Response }

// Four monitors that trip. Spare places hold the number after the last monitor's, which is never
// quiet, so they tell nothing apart.
pub type Quad = [u32; 4]

pub type Signatures {
  pub readonly monitor_count: Size,
  pub readonly quiet: List<u64> = [],  // A row of `width()` words for each signature.
  quads: List<Quad> = [],
  quad_starts: List<Size> = [0],  // Every signature has at least one quad.
}

// Returns how many words hold a bit for each monitor, and one for a quad's spare places.
pub fn row_width(monitor_count: Size) -> Size { monitor_count / 64 + 1 }

pub fn Signatures.new(monitor_count: Size, expected_count: Size) -> Signatures {
  var signatures = Signatures { monitor_count }
  signatures.quiet.reserve_exact(expected_count * row_width(monitor_count))
  signatures.quads.reserve_exact(2 * expected_count)
  signatures.quad_starts.reserve_exact(expected_count)
  signatures
}

pub fn Signatures.of(monitor_count: Size, plain: [[Response]]) -> Signatures {
  var signatures = Signatures(monitor_count, plain.size)
  for responses in plain {
    (trips, quiet) = rows_of(responses)
    signatures.push(trips, quiet)
  }

  signatures
}

// Returns the bits of the monitors that trip, and of those that stay quiet.
pub fn rows_of(responses: [Response]) -> (List<u64>, List<u64>) {
  var trips = List.filled(row_width(responses.size), u64(0)), quiet = copy trips
  for monitor, response in responses {
    if response is :trips { set_bit(edit trips, monitor) }
    if response is :quiet { set_bit(edit quiet, monitor) }
  }

  (trips, quiet)
}

pub inline fn Signatures.count(self) -> Size { @quad_starts.size - 1 }

pub inline fn Signatures.width(self) -> Size { row_width(@monitor_count) }

pub inline fn Signatures.quiet_row(self, at: Size) -> [u64] { @quiet.chunk(at, @width()) }

pub inline fn Signatures.trips(self, at: Size) -> [Quad] {
  @quads[@quad_starts[at]..@quad_starts[at + 1]]
}

pub inline fn Signatures.first_trips(self, at: Size) -> Quad { @quads[@quad_starts[at]] }

pub inline fn Signatures.push(edit self, trips: [u64], quiet: [u64]) {
  require trips.size == @width(), quiet.size == @width()

  @quiet.extend(quiet)
  spare = [u32(@monitor_count); 4]
  var quad = spare, filled: Size = 0
  for word, monitors in trips {
    each_bit(monitors, bit => {
      if filled == 4 {
        @quads.push(quad)
        (quad, filled) = (spare, 0)
      }

      quad[filled] = u32(64 * word + bit)
      filled += 1
    })
  }

  @quads.push(quad)
  @quad_starts.push(@quads.size)
}

pub fn Signatures.extend(edit self, more: Signatures) {
  require more.monitor_count == @monitor_count

  for start in more.quad_starts[1..] { @quad_starts.push(@quads.size + start) }
  @quads.extend(more.quads)
  @quiet.extend(more.quiet)
}

// Whether none of the signature's trips after its first quad is in the row of quiet monitors.
pub inline fn Signatures.later_trips_fit(self, at: Size, quiet: [u64]) -> Bool {
  not @trips(at)[1..].any(quad => is_any_quiet(quad, quiet))
}

// Whether one of the quad's monitors is in the row of quiet ones. It has no branch.
pub inline fn is_any_quiet(quad: Quad, quiet: [u64]) -> Bool {
  has_bit(quiet, quad[0])
    | has_bit(quiet, quad[1])
    | has_bit(quiet, quad[2])
    | has_bit(quiet, quad[3])
}
