// How far a line can be from any steady relation that agrees with a pair's readings. The relation
// passes under each sample, which is a *ceiling*, and over each trip's SENT, which is a *floor*.
part proofs/agreement

import ./line { Line, Sample, are_in_order, lower_hull, max_drift }
import ./units { Nanos, ppm, trillion }

// Crystals that are 1,000 ppm off in opposite directions are a little over 2,002 ppm apart.
const widest_drift = max_drift + 3 * ppm

// At that drift, the slower clock counts just over 498 ticks for each one that the faster gains.
// Rounding this down makes the stretch a little longer than it need be.
const ticks_per_gain = (trillion - widest_drift) / widest_drift

// The longest that a span of one clock's time can be on another, rounded up.
pub fn stretch(span: i128) -> i128 {
  require 0 <= span <= 0x1000_0000_0000_0000_0000

  span + (span + ticks_per_gain - 1) / ticks_per_gain
}

// Slopes and heights are in trillionths. A slope is negative if the readings have been flipped.
type Slope = Int where -trillion - widest_drift <= it <= trillion + widest_drift

// How far a relation may be over a ceiling or under a floor, and still agree with it.
pub type Slack = Int where 0 <= it <= 3_000_000_000

// The steepest that a line can be, and still agree with the readings.
// Readings that contradict each other give a lower slope than any line has, down to `least`.
fn steepest(
  ceilings: [Sample],
  floors: [Sample],
  slack: Slack,
  least: Slope,
  most: Slope,
) -> Slope {
  require least <= most
  claim least <= result <= most
  claim result == most or any ceiling in ceilings {
    any floor in floors { limits_slope(ceiling, floor, slack, result) }
  }

  var slope = most
  for ceiling in ceilings {
    for floor in floors {
      run = ceiling.source - floor.source
      rise = (i128(ceiling.target - floor.target) + 2 * slack) * trillion
      if run > 0 and rise < i128(slope) * run { slope = Int(max(rise.floor_div(run) + 1, least)) }
    }
  }

  slope
}

// The highest that such a line can be at `center`, which is after every ceiling.
fn highest(ceilings: [Sample], slack: Slack, slope: Slope, center: Nanos) -> i128 {
  require not ceilings.is_empty()
  claim any ceiling in ceilings { result == reach_of(ceiling, slack, slope, center) }

  heights = ceilings.map(ceiling => {
    i128(ceiling.target + slack) * trillion + i128(center - ceiling.source) * slope
  })

  heights.min() else panic("there's a ceiling")
}

// Turns the readings upside down, so that floors become ceilings.
fn flipped(samples: [Sample]) -> List<Sample> {
  samples.map(sample => Sample { source: sample.source, target: -sample.target })
}

// At `center`, no relation is over `spread` nanoseconds from the line. Away from there, that grows
// by `drift_spread`.
pub data Envelope {
  center: Nanos,
  spread: i128 where 0 <= it <= 0x1_0000_0000_0000_0000,
  drift_spread: Int where 0 <= it <= widest_drift + max_drift,
}

// The center is the newest reading, since most translations are of the present.
pub fn around(line: Line, ceilings: [Sample], floors: [Sample], slack: Slack) -> Envelope {
  proved require not ceilings.is_empty() and are_in_order(ceilings)
  proved require not floors.is_empty() and are_in_order(floors)
  claim every truth: Relation {
    if truth.agrees_with(ceilings, floors, slack) { result.holds(line, truth) }
  }

  center = max(ceilings[ceilings.size - 1].source, floors[floors.size - 1].source)

  // Only the corners of the hulls can touch a line, and there are usually few.
  above = lower_hull(ceilings)
  below = lower_hull(flipped(floors))
  (least, most) = (trillion - widest_drift, trillion + widest_drift)
  fastest = steepest(above, flipped(below), slack, least, most)
  slowest = -steepest(below, flipped(above), slack, -most, -least)
  top = highest(above, slack, fastest, center)
  bottom = -highest(below, slack, -slowest, center)

  slope = trillion + line.drift
  middle = i128(line.through.target) * trillion + i128(center - line.through.source) * slope
  found = Envelope {
    center,
    spread: max(max(top - middle, middle - bottom), 0) / trillion + 1,
    drift_spread: max(max(fastest - slope, slope - slowest), 0),
  }

  prove every truth: Relation {
    if truth.agrees_with(ceilings, floors, slack) { found.holds(line, truth) }
  } by {
    prove truth.flip().is_under(flipped(floors), slack)
    prove truth.flip().is_under(below, slack)
    stays_under(truth, above, flipped(below), slack, least, most, center)
    stays_under(truth.flip(), below, flipped(above), slack, -most, -least, center)
    fits_between(found, line, truth, (slowest, fastest), (bottom, top))
  }

  found
}
