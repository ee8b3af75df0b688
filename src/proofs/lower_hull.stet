// The geometry behind rule 5: no sample is below an edge of the lower hull, and the edge that's
// under the middle of the samples lies along the promptest ones.
part of line

// The corners are some of the samples, in order from the first, and no sample is below an edge.
spec fn is_under(hull: [Sample], samples: [Sample]) -> Bool {
  hull.first() == samples.first()
    and are_in_order(hull)
    and (every corner in hull { samples.has(corner) })
    and every at in 1..hull.size { are_promptest(hull[at - 1], hull[at], samples) }
}

// An edge from `top` to `next` would have no sample below it, from `top` on.
spec fn clears_the_rest(top: Sample, next: Sample, samples: [Sample]) -> Bool {
  every sample in samples {
    if sample.source >= top.source { height(top, next, sample) >= 0 }
  }
}

// Turning an edge down about its left end leaves the samples to the right above it.
proof fn turn_down(left: Sample, right: Sample, next: Sample, sample: Sample) {
  require left.source < right.source, left.source < next.source, left.source <= sample.source
  require height(left, right, next) <= 0, height(left, right, sample) >= 0

  claim height(left, next, sample) >= 0

  prove height(left, next, sample) * (right.source - left.source)
    == height(left, right, sample) * (next.source - left.source)
      - height(left, right, next) * (sample.source - left.source)
}

// Turning an edge up about its right end leaves the samples to the left above it.
proof fn turn_up(left: Sample, right: Sample, next: Sample, sample: Sample) {
  require left.source < right.source < next.source, sample.source <= right.source
  require height(left, right, next) >= 0, height(left, right, sample) >= 0

  claim height(right, next, sample) >= 0

  prove height(right, next, sample) * (right.source - left.source)
    == height(left, right, sample) * (next.source - right.source)
      + height(left, right, next) * (right.source - sample.source)
}

// If the line from `top` to `next` passes under `right`, `next` is above the earlier edge too.
proof fn stays_above(left: Sample, right: Sample, top: Sample, next: Sample) {
  require left.source < right.source < top.source < next.source
  require height(left, right, top) >= 0, height(top, next, right) >= 0

  claim height(left, right, next) >= 0

  prove height(left, right, next) * (top.source - right.source)
    == height(left, right, top) * (next.source - right.source)
      + height(top, next, right) * (right.source - left.source)
}

proof fn corner_can_go(hull: [Sample], samples: [Sample], next: Sample) {
  require hull.size >= 2, is_under(hull, samples)
  require every sample in samples { sample.source < next.source }
  require height(hull[hull.size - 2], hull[hull.size - 1], next) <= 0

  claim is_under(hull[..hull.size - 1], samples)
  claim clears_the_rest(hull[hull.size - 2], next, samples)

  left = hull[hull.size - 2]
  top = hull[hull.size - 1]
  prove every sample in samples {
    if sample.source >= left.source { height(left, next, sample) >= 0 }
  } by {
    turn_down(left, top, next, sample)
  }
}

proof fn corner_can_join(hull: [Sample], samples: [Sample], next: Sample) {
  require is_under(hull, samples), are_in_order(samples)
  require every sample in samples { sample.source < next.source }
  require if hull.last() is some(top) { clears_the_rest(top, next, samples) }
  require hull.size < 2 or height(hull[hull.size - 2], hull[hull.size - 1], next) > 0

  claim is_under(hull + [next], samples + [next])

  if hull.last() is some(top) {
    prove every sample in samples { height(top, next, sample) >= 0 } by {
      if hull.size >= 2 and sample.source < top.source {
        turn_up(hull[hull.size - 2], top, next, sample)
      }
    }

    prove every at in 1..hull.size { are_promptest(hull[at - 1], hull[at], samples + [next]) } by {
      if at < hull.size - 1 { stays_above(hull[at - 1], hull[at], top, next) }
    }
  }
}

// Two edges that overlap, with neither below the other's line, lie along one line.
proof fn slopes_agree(a: Sample, b: Sample, left: Sample, right: Sample) {
  require a.source < right.source, left.source < b.source
  require a.source < b.source, left.source < right.source
  require height(a, b, left) >= 0, height(a, b, right) >= 0
  require height(left, right, a) >= 0, height(left, right, b) >= 0

  claim (right.target - left.target) * (b.source - a.source)
    == (b.target - a.target) * (right.source - left.source)

  edge_run = b.source - a.source
  run = right.source - left.source
  excess = (right.target - left.target) * edge_run - (b.target - a.target) * run
  prove excess * (right.source - a.source)
    == run * height(a, b, right) + edge_run * height(left, right, a)
  prove excess * (left.source - b.source)
    == run * height(a, b, left) + edge_run * height(left, right, b)
}

proof fn ratios_agree(gain: Int, run: Int, other_gain: Int, other_run: Int, bound: Int) {
  require run > 0, other_run > 0, gain * other_run == other_gain * run

  claim (gain < bound * run) == (other_gain < bound * other_run)
}

proof fn drifts_agree(a: Sample, b: Sample, left: Sample, right: Sample, drift: Drift) {
  require a.source < b.source, left.source < right.source, is_drift_of(drift, a, b)
  require (right.target - left.target) * (b.source - a.source)
    == (b.target - a.target) * (right.source - left.source)

  claim is_drift_of(drift, left, right)

  edge_run = b.source - a.source
  run = right.source - left.source
  edge_gain = 2 * (b.target - a.target - edge_run) * trillion
  gain = 2 * (right.target - left.target - run) * trillion
  ratios_agree(edge_gain, edge_run, gain, run, 2 * drift + 1)
  ratios_agree(edge_gain, edge_run, gain, run, 2 * drift - 1)
}

proof fn promptest_agree(a: Sample, b: Sample, samples: [Sample], drift: Drift) {
  require straddle(a, b, samples), is_drift_of(drift, a, b)

  claim every left in samples {
    every right in samples {
      if straddle(left, right, samples) { is_drift_of(drift, left, right) }
    }
  } by {
    slopes_agree(a, b, left, right)
    drifts_agree(a, b, left, right, drift)
  }
}

proof fn possible_agree(a: Sample, b: Sample, samples: [Sample]) {
  require straddle(a, b, samples)

  claim if has_prompt_halves(samples) { is_possible(a, b) }

  prove every left in samples {
    every right in samples {
      if straddle(left, right, samples) and is_possible(left, right) { is_possible(a, b) }
    }
  } by {
    slopes_agree(a, b, left, right)
  }
}

proof fn cancel_run(low: Int, high: Int, run: Int) {
  require run > 0, low * run <= high * run

  claim low <= high
}

// Over ten minutes, rounding the drift moves a line by less than half a nanosecond.
proof fn rests_on(line: Line, left: Sample, right: Sample, sample: Sample) {
  spec run = right.source - left.source
  spec span = sample.source - line.through.source

  require run > 0, is_drift_of(line.drift, left, right), span.abs() <= 600 * second
  require (right.target - left.target - run).abs() * trillion <= max_drift * run
  require height(left, right, line.through) >= 0, height(left, right, sample) == 0

  claim line.delay_of(sample) <= 0

  rise = sample.target - line.through.target

  // The line's drift is the nearest whole one to that from `left` to `right`.
  rounding = (right.target - left.target) * trillion - (trillion + line.drift) * run
  prove -run <= 2 * rounding <= run

  prove run * (600 * second - span) >= 0 and run * (600 * second + span) >= 0
  cancel_run(rise * trillion - (trillion + line.drift) * span, 300 * second, run)
}
