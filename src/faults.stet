// Faults, their alarm signatures, and what it means to tell two of them apart.

// What a fault does to one monitor. In a sample of alarms, `either` is a reading that's missing.
pub table Response | symbol: Str {
  trips            | "1"
  quiet            | "0"
  either           | "?"
}

// The signature has a response for each fitted monitor.
pub data Fault { name: Text, recovery: Text, signature: List<Response> }

pub data Spacecraft { monitors: List<Text>, faults: List<Fault> }
  where every fault in faults { fault.signature.size == monitors.size }

// There's a reading for each fitted monitor, in the spacecraft's order.
pub data Sample { name: Text, readings: List<Response> }

// Two faults, by their positions in the list.
pub data Pair { first: Size, second: Size }

pub fn Response.opposes(self, other: Response) -> Bool {
  (self is :trips and other is :quiet) or (self is :quiet and other is :trips)
}

pub spec fn trips_at(signature: [Response], monitor: Int) -> Bool {
  0 <= monitor < signature.size and signature[monitor] is :trips
}

pub spec fn is_quiet_at(signature: [Response], monitor: Int) -> Bool {
  0 <= monitor < signature.size and signature[monitor] is :quiet
}

// Some monitor definitely trips for `a`, and definitely stays quiet for `b`.
pub spec fn trips_against(a: [Response], b: [Response]) -> Bool {
  opaque
  any monitor in 0..a.size { trips_at(a, monitor) and is_quiet_at(b, monitor) }
}

// What the claims on the fast code mean by distinguishable.
pub spec fn are_apart(a: [Response], b: [Response]) -> Bool {
  trips_against(a, b) or trips_against(b, a)
}

pub fn are_distinguishable(a: [Response], b: [Response]) -> Bool {
  require a.size == b.size
  claim result == any monitor in 0..a.size {
    (a[monitor] is :trips and b[monitor] is :quiet)
      or (a[monitor] is :quiet and b[monitor] is :trips)
  }

  claim result == are_apart(a, b)

  for monitor, response in a {
    if response.opposes(b[monitor]) { return true }
  }

  false
}

// Whether a fault with this signature could leave exactly the monitors in `tripped` tripped.
pub spec fn could_raise(signature: [Response], tripped: [Bool]) -> Bool {
  signature.size == tripped.size and every monitor in 0..signature.size {
    if tripped[monitor] {
      signature[monitor] is not :quiet
    } else {
      signature[monitor] is not :trips
    }
  }
}

// Faults that count as distinguishable can never raise the same alarms.
pub proof fn distinguishable_faults_never_look_alike(
  a: [Response],
  b: [Response],
  tripped: [Bool],
) {
  require could_raise(a, tripped), could_raise(b, tripped)
  claim not are_distinguishable(a, b)
}

// Any other two can, so no pair is a false alarm.
pub proof fn other_faults_can_look_alike(a: [Response], b: [Response], tripped: [Bool]) {
  require a.size == b.size, tripped.size == a.size
  require every monitor in 0..a.size {
    tripped[monitor] == (a[monitor] is :trips or b[monitor] is :trips)
  }

  claim if not are_distinguishable(a, b) { could_raise(a, tripped) and could_raise(b, tripped) }
}

test "only a definite trip against a definite quiet tells faults apart" {
  a = each(Response.all)
  b = each(Response.all)
  expect are_distinguishable([:either, a], [:trips, b]) == ["10", "01"].has("{a.symbol}{b.symbol}")
}

expect not are_distinguishable([], [])
