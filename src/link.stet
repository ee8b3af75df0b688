// What's known about one ordered pair of clocks: its recent samples, and the model fitted to them.
import ./lateness { Lateness, Widening }
import ./model { Model, Resolution, Uncertainty, max_uncertainty }
import ./observation { Observation }
import ./trips { Trip, Trips }
import ./units { Nanos, StatedDelay, second }
import ./waits { Waits, reading_may_predate }
import ./window { Window }

pub type Outcome =
  | kept     // It's part of the fit.
  | skipped  // Its slot has one that's at least as prompt.
  | late     // It's too delayed to be fitted, or may be from before the link started over.
  | jump     // One of the clocks has jumped, so the link has started over from this sample.

// `confirmed_at` is when the latest sample that bore out the model arrived. `bounded` is what the
// trips make of the window's model, and is only used to translate.
pub type Link {
  pub readonly window: Window,
  pub readonly bounded: Model? = none,
  pub readonly confirmed_at: Nanos,
  trips: Trips,
  lateness: Lateness,
  pub readonly waits: Waits,
}
  claim every trip in @trips.best {
    trip.tick.epoch == @window.source_epoch and trip.sent.epoch == @window.target_epoch
  }
  claim if @bounded is not none { @trips.best.size >= 8 }
  claim @bounded == @trips.bound(@window)
  claim @lateness.is_late_for(@window)
  claim @waits.max_delay == @window.max_delay

pub fn Link.new(
  first: Observation,
  resolution: Resolution,
  waiting: Waits,
  sent: Nanos? = none,
) -> Link {
  claim result.waits == waiting
  claim if waiting.upset_at is some(then) and first.arrival <= then + 2 * waiting.max_delay {
    result.trips.best.is_empty()
  }

  fitted = Window(first, resolution, waiting.max_delay)
  var trips = Trips()
  if sent is some(time) and not waiting.bars_trip(first.arrival) {
    _ = trips.keep(Trip(first, time), fitted.model.line)
  }

  Link { window: fitted, confirmed_at: first.arrival, trips, lateness: Lateness(), waits: waiting }
}

pub fn Link.is_between(self, source_epoch: Int, target_epoch: Int) -> Bool {
  @window.is_between(source_epoch, target_epoch)
}

spec fn Link.delay_of(self, seen: Observation) -> Int { @window.model.line.delay_of(seen.sample()) }

spec fn Link.is_improved_by(self, seen: Observation) -> Bool {
  delay = @window.model.line.delay_of(seen.sample())
  is_in_line = delay.abs() <= second / 1000 + 2 * @window.model.error_at(seen.source.time)
  (is_in_line or not @window.model.is_settled) and @window.is_promptest(seen)
}

spec fn is_trip_of(trip: Trip, seen: Observation, sent: Nanos?) -> Bool {
  sent is some(time) and trip == Trip(seen, time)
}

// For a trip, `sent` is a time on the target from before the source was read.
pub fn Link.add(edit self, seen: Observation, sent: Nanos? = none) -> Outcome {
  proved require @is_between(seen.source.epoch, seen.target.epoch)
  claim @is_between(seen.source.epoch, seen.target.epoch)
    and @window.max_delay == old @window.max_delay
  claim if result is :jump { @window.kept == [seen] }

  // A trip that no delay explains is a jump at once, unless its SENT may be older than the fit.
  claim if old @window.model.is_settled
      and (old @waits.warning is not none or (old self).counts_trip(seen.arrival))
      and not (old @waits.resumes_at is some(start) and seen.source.time < start)
      and sent is some(time)
      and time <= seen.target.time
      and time - (old @window.model).line.target_at(seen.source.time)
        > second / 1000 + 2 * (old @window.model).error_at(seen.source.time) {
    result is :jump
  }

  // No trip outlives its fit, and one that's late or a jump doesn't count.
  claim if result is :jump { @trips.best.is_empty() and @bounded is none }
  claim if result is :late { @trips.best == old @trips.best }
  claim every trip in @trips.best { (old @trips.best).has(trip) or is_trip_of(trip, seen, sent) }

  // No bound begins with a trip that may have been sent before a reset or a jump.
  claim if result is :jump {
    @waits.upset_at == seen.arrival
  } else {
    @waits.upset_at == old @waits.upset_at
  }

  claim if old @bounded is none
      and @waits.upset_at is some(then)
      and seen.arrival <= then + 2 * @window.max_delay {
    every trip in @trips.best { (old @trips.best).has(trip) }
  }

  // After a jump, nothing is fitted that could still have been on its way from before it.
  claim if result is :jump {
    @waits.resumes_at is some(start)
      and @window.max_delay <= start - seen.source.time <= 2 * @window.max_delay
  }

  claim if old @waits.resumes_at is some(start) {
    @waits.resumes_at is some(next)
      and next >= start
      and if seen.source.time < start { self == old self }
  }

  // A sample that's set aside doesn't move the fit, and one that's said to be kept is part of it.
  claim if result is :late | :skipped {
    @window.kept == old @window.kept and @window.model == old @window.model
  }

  claim if result is :kept { @window.kept.has(seen) }

  // A sample never displaces a prompter one, or joins a settled fit that it's out of line with.
  // But after a warning, nothing joins a fit that's too new to tell.
  claim if result is :kept {
    if old @waits.warning is some(warning) and not old @window.model.is_settled {
      @window.kept == [seen] and seen.arrival > warning.at + @window.max_delay
    } else {
      (old self).is_improved_by(seen)
    }
  }

  // Once lateness has widened the error, nothing joins the fit that's as late as one of its
  // samples. That limit never rises, so it goes on holding for those that have left `late`.
  claim if (old self).widening() is not none and any other in old @lateness.by_slot {
    (old self).delay_of(seen) >= (old self).delay_of(other)
  } {
    result is :late | :jump
  }

  claim if result is :late and self != old self { @lateness.limit < @delay_of(seen) }
  claim if not (old @lateness.by_slot).is_empty() and result is :late {
    @lateness.limit <= old @lateness.limit
  }

  claim if (old self).widening() is not none and (old self).delay_of(seen) > old @lateness.limit {
    result is :late | :jump
  }

  // A sample that's on the line is never added to the late ones.
  claim if (old self).delay_of(seen).abs() <= second / 1000 + 2 * old @window.resolution
      and result is :late {
    self == old self
  }

  // A warning outlasts late samples, and any that may be from before the jump.
  claim if old @waits.warning is some(warning)
      and (result is :late or seen.arrival <= warning.at + @window.max_delay) {
    @waits.warning == warning
  }

  // Any sample that a settled fit finds in line confirms it, and a late one never does.
  claim @confirmed_at == old @confirmed_at or @confirmed_at == seen.arrival
  claim if result is :late {
    @confirmed_at == old @confirmed_at
  } else if old @window.model.is_settled {
    @confirmed_at == seen.arrival
  }

  // Lateness dates from the first late sample, and ends with any that isn't late.
  claim if result is not :late {
    @lateness.by_slot.is_empty()
  } else if (old @lateness.by_slot).is_empty() {
    @lateness.by_slot.is_empty() or @lateness.since == seen.arrival
  } else {
    @lateness.since == old @lateness.since
      and @lateness.by_slot.size >= (old @lateness.by_slot).size
  }

  if @waits.bars_sample(seen.source.time) { return :late }
  counted = if @counts_trip(seen.arrival) { sent } else { none }

  // A reset can leave a counter so near to where it would have been that only the model can tell.
  if @window.model.is_settled {
    delay = @window.model.line.delay_of(seen.sample())
    limit = @window.usual_limit(seen)
    if delay < -limit { return @jump_to(seen) }  // Nothing arrives before it was sent.
    if delay > limit {
      // No delay explains a source that was read before it was asked. A fit that has been warned is
      // from before the jump, so an old SENT can't mislead it.
      trusted = if @waits.warning is none { counted } else { sent }
      is_impossible =
        trusted is some(time) and @window.model.line.delay_of(Trip(seen, time).floor()) > limit
      return if is_impossible { @jump_to(seen) } else { @add_late(seen, limit) }
    }

    if @lateness.goes_on_at(delay) { return @add_late(seen, limit) }
  } else if @waits.warning is not none {
    // This fit can't tell whether the jump was one of its own clocks', so it has to assume so.
    if @waits.keeps_warning(seen.arrival) { return :late }
    @start_over(seen, sent)
    return :kept
  }

  if @window.is_past(seen) { return :late }
  @waits.note_sample(seen.arrival)
  if @window.model.is_settled or @is_on_the_line(seen) { @confirmed_at = seen.arrival }
  @lateness.end()
  @keep(seen, counted)
}

// A bound that's still there is from before the upset, and goes with its fit if that was a step.
fn Link.counts_trip(self, arrival: Nanos) -> Bool {
  @bounded is not none or not @waits.bars_trip(arrival)
}

// Takes in a sample that's in line. A trip counts even if its sample is skipped.
fn Link.keep(edit self, seen: Observation, sent: Nanos?) -> Outcome {
  proved require @is_between(seen.source.epoch, seen.target.epoch)
  proved require @lateness.by_slot.is_empty() and not @window.is_past(seen)
  claim self == Link { ..old self, window: @window, trips: @trips, bounded: @bounded }
  claim @window.resolution == old @window.resolution and @window.max_delay == old @window.max_delay
  claim @is_between(seen.source.epoch, seen.target.epoch)
  claim if result is :kept {
    @window.kept.has(seen) and (old self).window.is_promptest(seen)
  } else {
    result is :skipped and @window.kept == old @window.kept and @window.model == old @window.model
  }

  claim every trip in @trips.best { (old @trips.best).has(trip) or is_trip_of(trip, seen, sent) }

  is_best_trip = sent is some(time) and @trips.keep(Trip(seen, time), @window.model.line)
  is_kept = @window.keep(seen)
  if is_kept { @trips.drop_before(@window.kept[0].slot()) }
  if is_kept or is_best_trip { @bounded = @trips.bound(@window) }
  if is_kept { :kept } else { :skipped }
}

// The model that translates the link's ticks, unless it has a stated delay.
pub fn Link.best_model(self) -> Model { @bounded else @window.model }

// A stated delay moves the fit, and not the bounded line, or the delay would be taken out twice.
// Returns none if that would take the line out of the range of times.
pub fn Link.model_with(self, delay: StatedDelay?, needs_bound: Bool) -> Model? {
  claim if delay is some(nanos) {
    if result is some(model) {
      model == @best_model().moved_to(model.line, needs_bound) and every source: Nanos {
        model.line.target_at(source) == @window.model.line.target_at(source) - nanos
      }
    } else {
      @window.model.line.through.target - nanos < -(1 << 61)
    }
  } else {
    result == @best_model()
  }

  stated = delay else return @best_model()
  @best_model().moved_to(try @window.model.line.earlier_by(stated), needs_bound)
}

// A new fit's error is wide enough to hide a jump, so only a sample that needs none of it shows
// that there hasn't been one.
fn Link.is_on_the_line(self, seen: Observation) -> Bool {
  @window.model.line.delay_of(seen.sample()).abs() <= @window.least_limit()
}

fn Link.add_late(edit self, seen: Observation, usual_limit: i128) -> Outcome {
  proved require @window.model.is_settled and usual_limit >= @window.least_limit()
  proved require @delay_of(seen) > usual_limit or @lateness.goes_on_at(@window.delay_of(seen))

  @lateness.add(seen, @window, usual_limit)
  if @lateness.is_jump(@window, usual_limit) { @jump_to(seen) } else { :late }
}

fn Link.jump_to(edit self, seen: Observation) -> Outcome {
  @waits.note_own_jump(seen.source.time, @window.delay_of(seen), seen.arrival)
  @start_over(seen, sent: none)
  :jump
}

// Only the waits carry on. The late samples go too, since the first few may be from before a step.
fn Link.start_over(edit self, seen: Observation, sent: Nanos?) {
  @waits.note_sample(seen.arrival)
  self = Link(seen, @window.resolution, @waits, sent)
}

// The largest jump that could explain the sample, whose own delay may hide part of it.
pub fn Link.largest_jump(self, seen: Observation) -> Uncertainty {
  miss = @window.model.line.delay_of(seen.sample()).abs()
  min(miss + @window.model.error_at(seen.source.time) + @window.max_delay, max_uncertainty)
}

// Says that one of the link's clocks may just have jumped, by up to `size`.
pub fn Link.warn(edit self, size: Uncertainty, now: Nanos) {
  claim @waits.warning is some(warning) and warning.size >= size and warning.at == now
  claim @waits.upset_at == now and @waits.resumes_at == old @waits.resumes_at
  claim self == Link { ..old self, waits: @waits }

  @waits.note_other_jump(size, now)
}

// How much more the model may be wrong by, because of a jump that it hasn't followed. `nearby` is
// the lateness of another link that may be this one's too. One jump could explain both.
pub fn Link.doubt(self, nearby: Uncertainty = 0) -> Uncertainty {
  claim result >= nearby and result >= @waits.warned_size()
  claim result - @waits.warned_size() <= max(@widening()?.size else 0, nearby)

  min(@waits.warned_size() + max(@widening()?.size else 0, nearby), max_uncertainty)
}

pub fn Link.widening(self) -> Widening? { @lateness.widening(@window) }

// Whether a sample has borne out the model, and was taken after a late link's step, if it had one.
pub fn Link.is_spared(self, late: Widening) -> Bool {
  not reading_may_predate(late.since, @confirmed_at, @waits.max_delay)
}
