// The geometry behind rule 10: every steady relation that agrees with the readings is in the
// envelope.
part of envelope

// When the source's time is `source`, the target's is exactly `(offset + rate * source) / scale`.
pub spec data Relation { offset: Int, rate: Int, scale: Int }

// The target's time, multiplied by the scale.
pub spec fn Relation.at(self, source: Int) -> Int { @offset + @rate * source }

spec fn Relation.is_under(self, ceilings: [Sample], slack: Int) -> Bool {
  every ceiling in ceilings { @at(ceiling.source) <= (ceiling.target + slack) * @scale }
}

spec fn Relation.is_over(self, floors: [Sample], slack: Int) -> Bool {
  every floor in floors { @at(floor.source) >= (floor.target - slack) * @scale }
}

// Its rates are within 2,003 ppm, and it misses no reading by more than `slack`.
pub spec fn Relation.agrees_with(self, ceilings: [Sample], floors: [Sample], slack: Int) -> Bool {
  @scale > 0
    and 997_997 * @scale <= 1_000_000 * @rate <= 1_002_003 * @scale
    and @is_under(ceilings, slack)
    and @is_over(floors, slack)
}

// No line that agrees with these two readings is steeper than `slope`.
spec fn limits_slope(ceiling: Sample, floor: Sample, slack: Int, slope: Int) -> Bool {
  run = ceiling.source - floor.source
  run > 0 and (ceiling.target - floor.target + 2 * slack) * trillion <= slope * run
}

// Where a line through the ceiling is at `center`, in trillionths of a nanosecond.
spec fn reach_of(ceiling: Sample, slack: Int, slope: Int, center: Int) -> Int {
  (ceiling.target + slack) * trillion + (center - ceiling.source) * slope
}

// The truth is no steeper than `slope`, and no higher at `center` than `height`.
spec fn Relation.is_limited(self, slope: Int, height: Int, center: Int) -> Bool {
  @rate * trillion <= slope * @scale and @at(center) * trillion <= height * @scale
}

proof fn stays_under(
  truth: Relation,
  ceilings: [Sample],
  floors: [Sample],
  slack: Slack,
  least: Slope,
  most: Slope,
  center: Nanos,
) {
  require truth.scale > 0, truth.is_under(ceilings, slack), truth.is_over(floors, slack)
  require least <= most, truth.rate * trillion <= most * truth.scale
  require not ceilings.is_empty(), every ceiling in ceilings { ceiling.source <= center }

  spec slope = steepest(ceilings, floors, slack, least, most)
  spec height = highest(ceilings, slack, slope, center)
  claim truth.is_limited(slope, height, center)

  prove every ceiling in ceilings {
    every floor in floors {
      if limits_slope(ceiling, floor, slack, slope) { truth.rate * trillion <= slope * truth.scale }
    }
  }

  prove every ceiling in ceilings {
    truth.at(center) * trillion <= reach_of(ceiling, slack, slope, center) * truth.scale
  }
}

spec fn Relation.flip(self) -> Relation {
  Relation { offset: -@offset, rate: -@rate, scale: @scale }
}

// The line's target time before it's rounded, in trillionths of a nanosecond.
pub spec fn exact_target(line: Line, source: Int) -> Int {
  line.through.target * trillion + (source - line.through.source) * (trillion + line.drift)
}

pub spec fn Envelope.holds(self, line: Line, truth: Relation) -> Bool {
  (truth.at(@center) * trillion - exact_target(line, @center) * truth.scale).abs()
      <= @spread * trillion * truth.scale
    and (truth.rate * trillion - (trillion + line.drift) * truth.scale).abs()
      <= @drift_spread * truth.scale
}

// The truth is between two limits, so it's as near to the line as they are.
proof fn fits_between(
  found: Envelope,
  line: Line,
  truth: Relation,
  slopes: (Int, Int),
  heights: (Int, Int),
) {
  spec slope = trillion + line.drift
  spec middle = exact_target(line, found.center)

  require truth.scale > 0, truth.is_limited(slopes.1, heights.1, found.center)
  require truth.flip().is_limited(-slopes.0, -heights.0, found.center)
  require slope - found.drift_spread <= slopes.0, slopes.1 <= slope + found.drift_spread
  require middle - found.spread * trillion <= heights.0,
    heights.1 <= middle + found.spread * trillion

  claim found.holds(line, truth)
}
