import ./counter { Counter }
import ./line { Sample }

const ms = second / 1000

fn timeline_with(hertz: Int, bits: Int = 32, origin: u64 = 0) -> Timeline {
  Timeline(Counter(hertz, bits), 250 * ms, origin, now: 0)
}

// It's fitted to one sample, so its error there is 10 ms, and grows by 4 ms a second.
fn hop_through(source: Nanos, target: Nanos, is_forward: Bool, doubt: Uncertainty = 0) -> Hop {
  model = Model.fit([Sample { source, target }], resolution: ms, max_delay: 9 * ms)
  Hop { model, doubt, is_forward }
}

// Both of its ends count milliseconds.
fn route_of(hops: List<Hop>) -> Route {
  Route { from: timeline_with(1000), hops, to: timeline_with(1000) }
}

test "a chain's error is the sum of its hops' errors and doubts" {
  route = route_of([
    hop_through(0, 100 * second, is_forward: true),
    hop_through(98 * second, 200 * second, is_forward: true, doubt: 500 * ms),
  ])
  expect route.translate(0) == Estimate { count: 202_000, error: 10 + 18 + 500 }
}

test "a hop has the same error in both directions, however far apart its clocks are" {
  forward = route_of([hop_through(0, 1000 * second, is_forward: true)])
  backward = route_of([hop_through(0, 1000 * second, is_forward: false)])
  expect forward.translate(5000) == Estimate { count: 1_005_000, error: 30 }
  expect backward.translate(1_005_000) == Estimate { count: 5000, error: 30 }
}

test "an error is rounded up to a whole tick" {
  route = route_of([hop_through(0, 0, is_forward: true, doubt: 1)])
  expect route.translate(0) == Estimate { count: 0, error: 11 }
}

test "a tick that leaves the range of times partway along is refused" {
  far = 1 << 61
  route = route_of([hop_through(0, far, is_forward: true), hop_through(0, far, is_forward: false)])
  expect route.translate(0) is some(found) and found.count == 0
  expect route.translate(1) is none
}

fn three_hops() -> Route {
  route_of(List.filled_by(3, n => hop_through(n * second, (n + 7) * second, is_forward: true)))
}

test "the fingerprint changes with either end's rate, width or origin" {
  var route = three_hops()
  changed = each(timeline_with(1001), timeline_with(1000, bits: 31), timeline_with(1000, origin: 1))
  if each(true, false) { route.from = changed } else { route.to = changed }
  expect route.fingerprint() != three_hops().fingerprint()
}

test "the fingerprint changes with any hop's offset, drift or direction" {
  var route = three_hops()
  at = each(0..3)
  through = route.hops[at].model.line.through
  faster = Sample { source: through.source + second, target: through.target + second + 1 }
  tilted = Model.fit([through, faster], resolution: ms, max_delay: 9 * ms)
  expect tilted.line.through == through

  route.hops[at] = each(
    hop_through(through.source + 1, through.target, is_forward: true),
    hop_through(through.source, through.target + 1, is_forward: true),
    hop_through(through.source, through.target, is_forward: false),
    Hop { ..route.hops[at], model: tilted },
  )
  expect route.fingerprint() != three_hops().fingerprint()
}

test "the fingerprint changes with the order of the hops and of the ends" {
  route = Route { ..three_hops(), to: timeline_with(30) }
  changed = each(
    Route { ..route, hops: route.hops.reversed() },
    Route { ..route, from: route.to, to: route.from },
  )
  expect changed.fingerprint() != route.fingerprint()
}

test "the fingerprint ignores errors and new readings, which move no tick" {
  var route = three_hops()
  route.hops[1].doubt = ms
  route.hops[2].model = Model.fit([route.hops[2].model.line.through], ms, max_delay: 50 * ms)
  expect route.from.follow(5000, now: 5 * second) is not none
  expect route.to.follow(6000, now: 6 * second) is not none
  expect route.fingerprint() == three_hops().fingerprint()
}
