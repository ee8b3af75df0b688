// Rule 10, for one pair: a bounded model's error covers every relation that agrees with its
// readings.
part of model

// The truth takes `source` so near to `target` that the error has a tick of each clock to spare,
// and then 0.2% more. That's 499 parts in 498, which is more than one clock can outrun another.
spec fn Model.covers(self, truth: Relation, source: Nanos, target: Int, resolution: Int) -> Bool {
  miss = (truth.at(source) - target * truth.scale).abs()
  499 * (miss + resolution * truth.scale) <= 498 * @error_at(source) * truth.scale
}

spec fn Model.is_around(self, found: Envelope, resolution: Int) -> Bool {
  @center == found.center
    and 498 * @least_error >= 499 * (found.spread + resolution + rounding)
    and 498 * @drift_error >= 499 * found.drift_spread
}

proof fn product_is_small(a: Int, b: Int, limit: Int) {
  require a.abs() <= limit

  claim (a * b).abs() <= limit * b.abs()
}

proof fn scaling_keeps_order(low: Int, high: Int, factor: Int) {
  require low <= high, factor >= 0

  claim low * factor <= high * factor
}

// The target is within a nanosecond of the line, as it is after rounding in either direction.
proof fn envelope_is_covered(
  model: Model,
  found: Envelope,
  truth: Relation,
  source: Nanos,
  target: Int,
  resolution: Int,
) {
  require truth.scale > 0, found.holds(model.line, truth), model.is_around(found, resolution)
  require (envelope.exact_target(model.line, source) - target * trillion).abs() <= trillion

  claim model.covers(truth, source, target, resolution)

  span = source - found.center
  tilt = truth.rate * trillion - (trillion + model.line.drift) * truth.scale
  rounded = envelope.exact_target(model.line, source) - target * trillion
  miss = truth.at(source) - target * truth.scale

  // The miss has three parts: that at the center, the tilt from there, and the rounding.
  at_center = truth.at(found.center) * trillion
    - envelope.exact_target(model.line, found.center) * truth.scale
  prove miss * trillion == at_center + tilt * span + rounded * truth.scale
  product_is_small(tilt, span, found.drift_spread * truth.scale)
  product_is_small(rounded, truth.scale, trillion)

  most = (found.spread + 1 + resolution) * trillion + found.drift_spread * span.abs()
  prove (miss.abs() + resolution * truth.scale) * trillion <= most * truth.scale
  prove 499 * most <= 498 * model.error_at(source) * trillion
}

// Take any steady relation that agrees with the samples and the trips, to within a tick of each
// clock. At any time, past or future, and in either direction, the bounded model is within its
// error of it.
pub proof fn bounds_cover_the_truth(
  fitted: Model,
  samples: [Sample],
  floors: [Sample],
  resolution: Resolution,
  truth: Relation,
  time: Nanos,
) {
  require not fitted.is_bounded and not fitted.is_stated
  require not samples.is_empty(), line.are_in_order(samples)
  require not floors.is_empty(), line.are_in_order(floors)
  require truth.agrees_with(samples, floors, slack: (resolution * 499).ceil_div(498))

  claim if fitted.bounded_by(samples, floors, resolution) is some(model) {
    model.covers(truth, time, model.line.target_at(time), resolution)
      and if Nanos.of(model.line.source_at(time)) is some(source) {
        model.covers(truth, source, time, resolution)
      }
  }

  if fitted.bounded_by(samples, floors, resolution) is some(model) {
    found = envelope.around(model.line, samples, floors, Int(stretch(resolution)))
    envelope_is_covered(model, found, truth, time, model.line.target_at(time), resolution)
    if Nanos.of(model.line.source_at(time)) is some(source) {
      envelope_is_covered(model, found, truth, source, time, resolution)
    }
  }
}

// However wrong a stated delay is, a model that's still bounded after the move covers the truth
// just as well.
pub proof fn bounds_outlast_a_stated_delay(
  fitted: Model,
  samples: [Sample],
  floors: [Sample],
  resolution: Resolution,
  delay: StatedDelay,
  needs_bound: Bool,
  truth: Relation,
  time: Nanos,
) {
  require not fitted.is_bounded and not fitted.is_stated
  require not samples.is_empty(), line.are_in_order(samples)
  require not floors.is_empty(), line.are_in_order(floors)
  require truth.agrees_with(samples, floors, slack: (resolution * 499).ceil_div(498))

  claim if fitted.bounded_by(samples, floors, resolution) is some(bounded)
      and fitted.line.earlier_by(delay) is some(stated)
      and bounded.moved_to(stated, needs_bound).is_bounded {
    model = bounded.moved_to(stated, needs_bound)
    model.covers(truth, time, model.line.target_at(time), resolution)
      and if Nanos.of(model.line.source_at(time)) is some(source) {
        model.covers(truth, source, time, resolution)
      }
  }

  if needs_bound
      and fitted.bounded_by(samples, floors, resolution) is some(bounded)
      and fitted.line.earlier_by(delay) is some(stated) {
    found = envelope.around(bounded.line, samples, floors, Int(stretch(resolution)))
    move_is_covered(bounded, stated, found, truth, time, stated.target_at(time), resolution)
    if Nanos.of(stated.source_at(time)) is some(source) {
      move_is_covered(bounded, stated, found, truth, source, time, resolution)
    }
  }
}

// The target is within a nanosecond of the stated line, so the old one covers it but for the move.
proof fn move_is_covered(
  model: Model,
  stated: Line,
  found: Envelope,
  truth: Relation,
  source: Nanos,
  target: Int,
  resolution: Int,
) {
  require model.is_bounded and not model.is_stated
  require stated.through.source == model.line.through.source and stated.drift == model.line.drift
  require truth.scale > 0, found.holds(model.line, truth), model.is_around(found, resolution)
  require (envelope.exact_target(stated, source) - target * trillion).abs() <= trillion

  claim model.moved_to(stated, true).covers(truth, source, target, resolution)

  shift = stated.through.target - model.line.through.target
  envelope_is_covered(model, found, truth, source, target - shift, resolution)
  scaling_keeps_order(
    499 * shift.abs(),
    498 * (model.moved_to(stated, true).error_at(source) - model.error_at(source)),
    truth.scale,
  )
}

// An error that grows at least as fast as another keeps the lead that it has at its center.
proof fn stays_wider(wide: Model, narrow: Model, source: Nanos) {
  require wide.drift_error >= narrow.drift_error

  claim wide.error_at(source) - narrow.error_at(source)
    >= wide.least_error - narrow.error_at(wide.center) - 1

  span = (source - wide.center).abs()
  scaling_keeps_order(narrow.drift_error, wide.drift_error, span)
}
