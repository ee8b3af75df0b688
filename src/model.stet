// A fitted line, with an estimate of how wrong it may be.
part proofs/coverage

import ./envelope { Envelope, Relation, stretch }
import ./line { Line, Sample, max_drift }
import ./units { MaxDelay, Nanos, StatedDelay, ppm, second, trillion }

// With fewer samples than this, their scatter says too little about their delays.
pub const samples_to_settle = 8

// How far a crystal's rate is assumed to wander from the fitted one, as it warms or cools.
const wander = 2 * ppm

// The fitted drift and the true one may be at opposite ends of their range.
const worst_drift_error = 2 * max_drift

// The nanoseconds that may be lost in carrying a time along a line, and in working out its error.
const rounding = 4

// A tick of each of two clocks, in nanoseconds. No sample can be more exact than that.
pub type Resolution = Int where 1 <= it <= 2 * second

// In nanoseconds. It has room for the distance between any two times.
pub type Uncertainty = i128 where 0 <= it <= max_uncertainty
pub const max_uncertainty: i128 = 0x100_0000_0000_0000_0000

// A bounded model's can be a little over the worst.
type DriftError = Int where 0 <= it <= 2 * worst_drift_error

// The error is least at the source time `center`, and grows by `drift_error` away from it. It means
// nothing if the model is off rate, since the line can't then follow its samples. It's only an
// estimate unless the model is bounded. `is_stated` says that a stated delay has moved the line.
pub type Model {
  pub readonly line: Line,
  pub readonly is_settled: Bool,
  pub readonly is_off_rate: Bool,
  pub readonly is_bounded: Bool = false,
  pub readonly is_stated: Bool = false,
  center: Nanos,
  least_error: i128 where 0 <= it <= 0x20_0000_0000_0000_0000,
  drift_error: DriftError,
}
  claim if not @is_stated { @least_error <= 0x10_0000_0000_0000_0000 }
  claim if not @is_bounded and not @is_stated {
    @least_error <= 0x2_0000_0000_0000_0000 and @drift_error <= worst_drift_error
  }

pub fn Model.fit(samples: [Sample], resolution: Resolution, max_delay: MaxDelay) -> Model {
  proved require not samples.is_empty() and line.are_in_order(samples)
  claim result.line == line.fit(samples)
  claim if samples.size < 8 or line.has_prompt_halves(samples) { not result.is_off_rate }
  claim every source: Nanos { result.error_at(source) >= resolution }

  fitted = line.fit(samples)
  if samples.size < samples_to_settle {
    return Model {
      line: fitted,
      is_settled: false,
      is_off_rate: false,
      center: fitted.through.source,
      least_error: max_delay + resolution,
      drift_error: worst_drift_error,
    }
  }

  // Medians and quartiles keep a few very late or very old samples from deciding the estimate. The
  // median delay leaves out the two samples that the line rests on.
  delays = samples.map(sample => fitted.delay_of(sample)).sorted()
  least_error = delays[delays.size / 2 + 1] + resolution

  // A sample only stops the line from rising, so each side of the center limits just one way that
  // it could tilt. The shorter side decides, however far the other reaches across a silence.
  center = samples[samples.size / 2].source
  reach =
    min(center - samples[samples.size / 4].source, samples[samples.size * 3 / 4].source - center)
  if reach <= 0 { panic("samples are in order of their source times") }
  tilt = least_error * trillion / reach
  Model {
    line: fitted,
    is_settled: true,
    is_off_rate: fitted.drift.abs() == max_drift and line.is_too_steep(samples, reach, resolution),
    center,
    least_error,
    drift_error: Int(min(tilt + wander, worst_drift_error)),
  }
}

spec fn Model.gap_of(self, floor: Sample) -> Int { @line.target_at(floor.source) - floor.target }

spec fn Model.is_moved_from(self, fitted: Model, gap: Int) -> Bool {
  every source: Nanos {
    @line.target_at(source) == fitted.line.target_at(source) - gap / 2
      and 2 * (@error_at(source) - fitted.error_at(source)) >= gap.abs()
  }
}

// The fit of `samples`, moved halfway to the nearest of the `floors`, each of which has a trip's
// TICK and SENT. Returns none if that would take the line out of the range of times.
pub fn Model.bounded_by(
  self,
  samples: [Sample],
  floors: [Sample],
  resolution: Resolution,
) -> Model? {
  proved require not @is_bounded and not @is_stated
  proved require not samples.is_empty() and line.are_in_order(samples)
  proved require not floors.is_empty() and line.are_in_order(floors)
  claim if result is some(model) { model.is_bounded and model.is_off_rate == @is_off_rate }

  // The line is earlier by half of the least gap, and the error is wider by at least that.
  claim any nearest in floors {
    (every floor in floors { @gap_of(nearest) <= @gap_of(floor) })
      and if result is some(model) {
        model.is_moved_from(self, @gap_of(nearest))
      } else {
        (@line.through.target - @gap_of(nearest) / 2).abs() > 1 << 61
      }
  }

  gap = floors.map(floor => -@line.delay_of(floor)).min() else panic("there's a floor")
  moved = try @line.earlier_by(gap / 2)

  // A reading can be from any moment of its two ticks, and so can a request and its answer.
  found = envelope.around(moved, samples, floors, slack: Int(stretch(resolution)))
  certain = found.spread + resolution + rounding
  estimated = @error_at(found.center) + gap.abs() / 2 + rounding

  // It's stretched so that it holds on the source too, or on whichever clock a chain ends at.
  model = Model {
    ..self,
    line: moved,
    is_bounded: true,
    center: found.center,
    least_error: stretch(max(certain, estimated)),
    drift_error: max(Int(stretch(found.drift_spread)), @drift_error),
  }

  prove every source: Nanos {
    2 * (model.error_at(source) - @error_at(source)) >= gap.abs()
  } by {
    stays_wider(model, self, source)
  }

  model
}

// The model with the parallel line that a stated delay gives. That's taken on trust, so the error
// is the same, but is no longer a bound. If one is needed, the error has to allow for the move.
pub fn Model.moved_to(self, stated: Line, needs_bound: Bool) -> Model {
  proved require not @is_stated
  proved require stated.through.source == @line.through.source and stated.drift == @line.drift
  claim result.line == stated and result.is_off_rate == @is_off_rate
  claim result.is_bounded == (@is_bounded and needs_bound)
  claim if not result.is_bounded {
    every source: Nanos { result.error_at(source) == @error_at(source) }
  }

  is_bounded = @is_bounded and needs_bound
  allowance = if is_bounded {
    stretch((stated.through.target - @line.through.target).abs())
  } else {
    0
  }

  Model { ..self, line: stated, is_stated: true, is_bounded, least_error: @least_error + allowance }
}

pub fn Model.error_at(self, source: Nanos) -> Uncertainty {
  @least_error + i128(source - @center).abs() * @drift_error / trillion
}
