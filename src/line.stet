// The straight line that relates two clocks, and how it's fitted to samples.
part proofs/lower_hull

import ./units { Nanos, max_rate_error, second, trillion }

// Two clocks may be off in opposite directions.
pub const max_drift = 2 * max_rate_error

// How much faster the target clock runs than the source. Its range keeps every line rising.
pub type Drift = Int where -max_drift <= it <= max_drift

// Two readings of one event. The target's may have been taken late, but never early.
pub data Sample { source: Nanos, target: Nanos }

pub spec fn are_in_order(samples: [Sample]) -> Bool {
  every a in 0..samples.size {
    every b in a + 1..samples.size { samples[a].source < samples[b].source }
  }
}

// It's positive if the sample is above the line through `left` and `right`, and 0 if it's on it.
spec fn height(left: Sample, right: Sample, sample: Sample) -> Int {
  (right.source - left.source) * (sample.target - left.target)
    - (right.target - left.target) * (sample.source - left.source)
}

// No sample is below the line through these two, so none was prompter by its reckoning.
spec fn are_promptest(left: Sample, right: Sample, samples: [Sample]) -> Bool {
  every sample in samples { height(left, right, sample) >= 0 }
}

// Two of the promptest samples, one on each side of the middle.
spec fn straddle(left: Sample, right: Sample, samples: [Sample]) -> Bool {
  samples.has(left)
    and samples.has(right)
    and left.source < samples[samples.size / 2].source <= right.source
    and are_promptest(left, right, samples)
}

// Two of the promptest samples straddle the middle, and two crystals could have their drift.
pub spec fn has_prompt_halves(samples: [Sample]) -> Bool {
  any left in samples {
    any right in samples { straddle(left, right, samples) and is_possible(left, right) }
  }
}

// Their crystals are within their limits.
spec fn is_possible(left: Sample, right: Sample) -> Bool {
  run = right.source - left.source
  (right.target - left.target - run).abs() * trillion <= max_drift * run
}

// Of all the possible drifts, this is the nearest to that from `left` to `right`.
spec fn is_drift_of(drift: Int, left: Sample, right: Sample) -> Bool {
  run = right.source - left.source
  gain = (right.target - left.target - run) * trillion
  (drift == max_drift or 2 * gain < (2 * drift + 1) * run)
    and (drift == -max_drift or 2 * gain >= (2 * drift - 1) * run)
}

pub data Line { through: Sample, drift: Drift }

// Returns `span * numerator / denominator`, rounded to the nearest nanosecond.
fn scale(span: Int, numerator: Int, denominator: Int) -> i128 {
  require 0 < numerator <= 2 * trillion, 0 < denominator

  (i128(span) * numerator + denominator / 2).floor_div(denominator)
}

pub fn Line.target_at(self, source: Nanos) -> i128 {
  @through.target + scale(source - @through.source, trillion + @drift, trillion)
}

pub fn Line.source_at(self, target: Nanos) -> i128 {
  @through.source + scale(target - @through.target, trillion, trillion + @drift)
}

// Returns none if that would take the line out of the range of times.
pub fn Line.earlier_by(self, span: i128) -> Line? {
  require -0x1_0000_0000_0000_0000 <= span <= 0x1_0000_0000_0000_0000

  Line { ..self, through: Sample { ..@through, target: try Nanos.of(@through.target - span) } }
}

pub proof fn lines_rise(line: Line, earlier: Nanos, later: Nanos) {
  require earlier <= later

  claim line.target_at(earlier) <= line.target_at(later)
  claim line.source_at(earlier) <= line.source_at(later)
}

// How much later the sample's target was read than the line says. It's negative if it was earlier.
pub fn Line.delay_of(self, sample: Sample) -> i128 { sample.target - @target_at(sample.source) }

// Whether `middle` is strictly below the segment from `left` to `right`.
fn is_below(left: Sample, middle: Sample, right: Sample) -> Bool {
  i128(middle.target - left.target) * (right.source - left.source)
    < i128(right.target - left.target) * (middle.source - left.source)
}

pub fn lower_hull(samples: [Sample]) -> List<Sample> {
  proved require are_in_order(samples)
  claim is_under(result, samples)
  claim result.last() == samples.last()

  var hull = List<Sample>()
  for at, sample in samples {
    // This is the hull of the samples so far.
    invariant is_under(hull, samples[..at])

    // The newest of them is always a corner.
    invariant hull.last() == samples[..at].last()

    while hull.size >= 2 and not is_below(hull[hull.size - 2], hull[hull.size - 1], sample) {
      // The corners that have gone are all above the edge that will replace them.
      invariant if hull.last() is some(top) { clears_the_rest(top, sample, samples[..at]) }

      proof corner_can_go(hull, samples[..at], sample)
      _ = hull.pop()
    }

    proof corner_can_join(hull, samples[..at], sample)
    hull.push(sample)
  }

  hull
}

// A slope that no two crystals could have comes from delay, so the nearest possible one is used.
fn drift_between(left: Sample, right: Sample) -> Drift {
  claim is_drift_of(result, left, right)

  run = right.source - left.source
  if run <= 0 { panic("samples are in order of their source times") }
  gain = i128(right.target - left.target) - run
  Int((gain * trillion + run / 2).floor_div(run).clamp(-max_drift, max_drift))
}

// The lower hull's edge that's under the middle of the samples. Moon, Skelly and Towsley (1999) use
// their mean time, but one stray sample can pull that into a silence.
fn middle_edge(samples: [Sample]) -> (Sample, Sample)? {
  proved require not samples.is_empty() and are_in_order(samples)
  claim if result is some((left, right)) {
    straddle(left, right, samples)
  } else {
    samples.size == 1
  }

  hull = lower_hull(samples)
  for at in 1..hull.size {
    if hull[at].source >= samples[samples.size / 2].source { return (hull[at - 1], hull[at]) }
  }

  none
}

// A single sample shows no drift.
fn best_drift(samples: [Sample]) -> Drift {
  proved require not samples.is_empty() and are_in_order(samples)
  claim every left in samples {
    every right in samples {
      if straddle(left, right, samples) { is_drift_of(result, left, right) }
    }
  }

  (left, right) = middle_edge(samples) else return 0
  proof promptest_agree(left, right, samples, drift_between(left, right))
  drift_between(left, right)
}

// Whether the samples' drift is beyond `max_drift` by so much that, within `reach`, the excess adds
// up to more than their scatter and `resolution`. The scatter is measured from a line that has all
// of that drift, since the fitted one would count the excess as delay.
pub fn is_too_steep(samples: [Sample], reach: Int, resolution: Int) -> Bool {
  proved require samples.size >= 3 and are_in_order(samples) and reach > 0 and resolution > 0
  claim if has_prompt_halves(samples) { not result }
  claim never panics

  (left, right) = middle_edge(samples) else panic("there are two samples")
  run = right.source - left.source
  rise = i128(right.target - left.target)
  excess = (rise - run).abs() - i128(run) * max_drift / trillion
  proof possible_agree(left, right, samples)
  if excess <= 0 { return false }

  // The excess is over `run`, so the delays are multiplied by that too.
  delays = samples.map(sample => {
    i128(sample.target - left.target) * run - rise * (sample.source - left.source)
  })

  excess * reach - i128(resolution) * run > delays.sorted()[samples.size / 2 + 1]
}

// Where a line through the sample crosses the target axis, in trillionths of a nanosecond.
fn intercept(sample: Sample, drift: Drift) -> i128 {
  i128(sample.target) * trillion - i128(sample.source) * (trillion + drift)
}

// Of the lines that leave no sample with a negative delay, returns the one that's highest in the
// middle. It rests on the promptest samples, and how late the others were makes no difference.
pub fn fit(samples: [Sample]) -> Line {
  proved require not samples.is_empty() and are_in_order(samples)
  claim samples.has(result.through) and result.delay_of(result.through) == 0
  claim every sample in samples { result.delay_of(sample) >= 0 }
  claim every left in samples {
    every right in samples {
      if straddle(left, right, samples) { is_drift_of(result.drift, left, right) }
    }
  }

  drift = best_drift(samples)
  through = samples.min_by(sample => intercept(sample, drift)) else panic("there's a sample")
  Line { through, drift }
}

// If two prompt samples are on opposite sides of the middle, the fit goes exactly through both,
// however many of the others were delayed, and by however much.
pub proof fn delays_dont_drag_the_fit(samples: [Sample], left: Sample, right: Sample) {
  require are_in_order(samples), straddle(left, right, samples)
  require samples[samples.size - 1].source - samples[0].source <= 600 * second

  require is_possible(left, right)

  claim fit(samples).delay_of(left) == 0 and fit(samples).delay_of(right) == 0

  rests_on(fit(samples), left, right, left)
  rests_on(fit(samples), left, right, right)
}
