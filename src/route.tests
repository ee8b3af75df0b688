import ./counter { Counter }
import ./line { Sample }

const ms = second / 1000

fn timeline_of(hertz: Int, bits: Int = 32, origin: u64 = 0) -> Timeline {
  Timeline(Counter(hertz, bits), 250 * ms, origin, now: 0)
}

// It's fitted to one sample, so its error there is 10 ms, and grows by 4 ms a second.
fn hop_through(source: Nanos, target: Nanos, is_forward: Bool, doubt: Uncertainty = 0) -> Hop {
  model = Model.fit([Sample { source, target }], resolution: ms, max_delay: 9 * ms)
  Hop { model, doubt, is_forward }
}

// Both of its ends count milliseconds.
fn route_of(hops: List<Hop>) -> Route {
  Route { from: timeline_of(1000), hops, to: timeline_of(1000) }
}

test "a chain's error is the sum of its hops' errors and doubts" {
  route = route_of([
    hop_through(0, 100 * second, is_forward: true),
    hop_through(98 * second, 200 * second, is_forward: true, doubt: 500 * ms),
  ])
  expect route.translate(0) == Estimate { count: 202_000, error: 10 + 18 + 500 }
}

test "a hop has the same error in both directions, however far apart its clocks are" {
  forward = route_of([hop_through(0, 1000 * second, is_forward: true)])
  backward = route_of([hop_through(0, 1000 * second, is_forward: false)])
  expect forward.translate(5000) == Estimate { count: 1_005_000, error: 30 }
  expect backward.translate(1_005_000) == Estimate { count: 5000, error: 30 }
}

test "an error is rounded up to a whole tick" {
  route = route_of([hop_through(0, 0, is_forward: true, doubt: 1)])
  expect route.translate(0) == Estimate { count: 0, error: 11 }
}

test "a tick that leaves the range of times partway along is refused" {
  far = 1 << 61
  route = route_of([hop_through(0, far, is_forward: true), hop_through(0, far, is_forward: false)])
  expect route.translate(0) is some(found) and found.count == 0
  expect route.translate(1) is none
}
