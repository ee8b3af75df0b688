import ./units { second }

const ms = 1_000_000
const level = Line { through: Sample { source: 0, target: 0 }, drift: 0 }

// One reading a second, each `offsets` from the level line.
fn readings(offsets: [Int], first: Int = 0) -> List<Sample> {
  List.filled_by(offsets.size, n => {
    Sample { source: (first + n) * second, target: (first + n) * second + offsets[n] }
  })
}

test "a band of readings leaves its half width, and a tilt from one corner to the other" {
  found = around(level, readings([ms; 11]), readings([-ms; 11]), slack: 2)
  expect found.center == 10 * second
  expect ms <= found.spread <= ms + 3
  expect 200 * ppm <= found.drift_spread <= 200 * ppm + 1000
}

test "floors that have stopped leave more room below as time goes on" {
  found = around(level, readings([ms; 21]), readings([-ms; 11]), slack: 2)
  expect 3 * ms <= found.spread <= 3 * ms + 10
}

test "with a wide band, the crystals' limits decide the tilt" {
  found = around(level, readings([100 * ms; 3]), readings([-100 * ms; 3]), slack: 2)
  expect found.drift_spread == 2003 * ppm
}

test "readings that no steady relation agrees with leave no room" {
  found = around(level, readings([-ms; 11]), readings([ms; 11]), slack: 2)
  expect found.spread == 1 and found.drift_spread == 0
}

type Leg = Int where 0 <= it <= 20 * ms
type DriftPpm = Int where -2000 <= it <= 2000

// The extreme relations pass through two readings, or through one at the widest drift. This tries
// them all, with no hulls, and in floats.
test "the envelope is as wide as the widest relation that agrees, and no wider" (
  outs: [Leg; 5],
  backs: [Leg; 7],
  drift: DriftPpm,
) {
  ceilings = readings(List.filled_by(7, n => backs[n] + n * drift * 1000))
  first = each(0, 2)
  floors = readings(List.filled_by(5, n => (first + n) * drift * 1000 - outs[n]), first)
  found = around(level, ceilings, floors, slack: 2)

  // These are in seconds, and in nanoseconds from the level line.
  points = ceilings.map(each => (F64(each.source) / 1e9, F64(each.target - each.source + 2)))
    + floors.map(each => (F64(each.source) / 1e9, F64(each.target - each.source - 2)))
  var widest = 0.0, widest_tilt = 0.0
  for (x, y) in points {
    tilts = points.filter(other => other.0 > x).map(other => (other.1 - y) / (other.0 - x))
    for tilt in tilts + [2.003e6, -2.003e6] {
      heights = points.map(other => other.1 - y - tilt * (other.0 - x))
      if heights[..7].any(it => it < -0.001) or heights[7..].any(it => it > 0.001) { continue }
      if tilt.abs() > 2.003e6 { continue }
      widest = max(widest, (y + tilt * (6.0 - x)).abs())
      widest_tilt = max(widest_tilt, tilt.abs())
    }
  }

  expect widest <= F64(found.spread) <= widest + 2.0
  expect widest_tilt * 1000.0 <= F64(found.drift_spread) <= widest_tilt * 1000.0 + 2.0
}
