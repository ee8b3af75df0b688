// What's known about one ordered pair of clocks, and what becomes of each of its samples.
part proofs/link_rules

import ./lateness { Lateness, Widening }
import ./model { Model, Resolution, Uncertainty, max_uncertainty }
import ./observation { Observation }
import ./trips { Trip, Trips }
import ./units { Nanos, StatedDelay, second }
import ./waits { Waits, reading_may_predate }
import ./window { Window }

pub type Outcome =
  | kept     // It's part of the fit.
  | skipped  // Its slot has one that's at least as prompt.
  | late     // It's too delayed to be fitted, or may be from before the link started over.
  | jump     // One of the clocks has jumped, so the link has started over from this sample.

// What a link makes of a sample, before it acts on that.
type Judgment =
  | in_line
  | stale                    // It may be from before a jump, or is older than the window.
  | late(usual_limit: i128)  // It's too delayed to be fitted.
  | jump                     // No delay explains it.
  | first_after_warning      // It can't join a fit that may be from before another link's jump.

// `confirmed_at` is when the latest sample that bore out the model arrived. `bounded` is what the
// trips make of the window's model, and is only used to translate.
pub type Link {
  pub readonly window: Window,
  pub readonly bounded: Model? = none,
  pub readonly confirmed_at: Nanos,
  pub readonly waits: Waits,
  trips: Trips,
  lateness: Lateness,
}
  claim every trip in @trips.best {
    trip.tick.epoch == @window.source_epoch and trip.sent.epoch == @window.target_epoch
  }
  claim if @bounded is not none { @trips.best.size >= 8 }
  claim @bounded == @trips.bound(@window)
  claim @lateness.is_late_for(@window)
  claim @waits.max_delay == @window.max_delay

// The link of a pair that has none. Returns none if its first sample may be from before an upset.
pub fn Link.begin(first: Observation, resolution: Resolution, waits: Waits, sent: Nanos?) -> Link? {
  if waits.bars_new_fit(first.arrival) { none } else { Link(first, resolution, waits, sent) }
}

fn Link.new(first: Observation, resolution: Resolution, waits: Waits, sent: Nanos? = none) -> Link {
  claim result.waits == waits
  claim if waits.upset_at is some(then) and first.arrival <= then + 2 * waits.max_delay {
    result.trips.best.is_empty()
  }

  window = Window(first, resolution, waits.max_delay)
  var trips = Trips()
  if sent is some(time) and not waits.bars_trip(first.arrival) {
    _ = trips.keep(Trip(first, time), window.model.line)
  }

  Link { window, confirmed_at: first.arrival, trips, lateness: Lateness(), waits }
}

pub fn Link.is_between(self, source_epoch: Int, target_epoch: Int) -> Bool {
  @window.is_between(source_epoch, target_epoch)
}

// For a trip, `sent` is a time on the target from before the source was read.
pub fn Link.add(edit self, seen: Observation, sent: Nanos? = none) -> Outcome {
  proved require @is_between(seen.source.epoch, seen.target.epoch)
  claim @is_between(seen.source.epoch, seen.target.epoch)
  claim @window.max_delay == old @window.max_delay

  // proofs/link_rules.stet says what a sample may do to the fit, the trips, the waits and lateness.
  claim Change.of(old self, seen, sent, result, self).fits_only_what_it_keeps()
  claim Change.of(old self, seen, sent, result, self).keeps_only_better_samples()
  claim Change.of(old self, seen, sent, result, self).jumps_at_an_impossible_trip()
  claim Change.of(old self, seen, sent, result, self).counts_only_fitted_trips()
  claim Change.of(old self, seen, sent, result, self).waits_out_old_trips()
  claim Change.of(old self, seen, sent, result, self).waits_out_old_samples()
  claim Change.of(old self, seen, sent, result, self).keeps_its_warning()
  claim Change.of(old self, seen, sent, result, self).is_confirmed_in_line()
  claim Change.of(old self, seen, sent, result, self).dates_its_lateness()
  claim Change.of(old self, seen, sent, result, self).stays_late()
  claim Change.of(old self, seen, sent, result, self).keeps_its_late_limit()

  match @judge(seen, sent) {
    :in_line => if @admit(seen, sent) { :kept } else { :skipped }
    :stale => :late
    :late(usual_limit) => {
      @lateness.add(seen, @window, usual_limit)
      if @lateness.is_jump(@window, usual_limit) { @jump_to(seen) } else { :late }
    }
    :jump => @jump_to(seen)
    :first_after_warning => {
      @start_over(seen, sent)
      :kept
    }
  }
}

fn Link.judge(self, seen: Observation, sent: Nanos?) -> Judgment {
  if @waits.bars_sample(seen.source.time) { return :stale }

  // A reset can leave a counter so near to where it would have been that only the model can tell.
  if @window.model.is_settled {
    delay = @window.delay_of(seen)
    limit = @window.usual_limit(seen)
    if delay < -limit { return :jump }  // Nothing arrives before it was sent.
    if delay > limit and @is_impossible_trip(seen, sent, limit) { return :jump }
    if delay > limit or @lateness.goes_on_at(delay) { return :late(limit) }
  } else if @waits.warning is not none {
    // This fit can't tell whether the jump was one of its own clocks', so it has to assume so.
    return if @waits.keeps_warning(seen.arrival) { :stale } else { :first_after_warning }
  }

  if @window.is_past(seen) { :stale } else { :in_line }
}

// No delay explains a source that was read before it was asked, unless that SENT is an old one. A
// fit that has been warned is from before the jump, so an old SENT can't mislead it.
fn Link.is_impossible_trip(self, seen: Observation, sent: Nanos?, usual_limit: i128) -> Bool {
  sent is some(time)
    and (@waits.warning is not none or @counts_trip(seen.arrival))
    and @window.model.line.delay_of(Trip(seen, time).floor()) > usual_limit
}

// A bound that's still there is from before the upset, and goes with its fit if that was a step.
fn Link.counts_trip(self, arrival: Nanos) -> Bool {
  @bounded is not none or not @waits.bars_trip(arrival)
}

// Takes in a sample that's in line, and returns whether it's fitted. A trip counts even if it
// isn't.
fn Link.admit(edit self, seen: Observation, sent: Nanos?) -> Bool {
  proved require @is_between(seen.source.epoch, seen.target.epoch) and not @window.is_past(seen)

  // A new fit's error is wide enough to hide a jump, so only a sample that needs none of it shows
  // that there hasn't been one.
  if @window.model.is_settled or @window.delay_of(seen).abs() <= @window.least_limit() {
    @confirmed_at = seen.arrival
  }

  @waits.note_sample(seen.arrival)
  @lateness.end()
  is_best_trip = sent is some(time)
    and @counts_trip(seen.arrival)
    and @trips.keep(Trip(seen, time), @window.model.line)
  is_kept = @window.keep(seen)
  if is_kept { @trips.drop_before(@window.kept[0].slot()) }
  if is_kept or is_best_trip { @bounded = @trips.bound(@window) }
  is_kept
}

fn Link.jump_to(edit self, seen: Observation) -> Outcome {
  @waits.note_own_jump(seen.source.time, @window.delay_of(seen), seen.arrival)
  @start_over(seen, sent: none)
  :jump
}

// Only the waits carry on. The late samples go too, since the first few may be from before a step.
fn Link.start_over(edit self, seen: Observation, sent: Nanos?) {
  @waits.note_sample(seen.arrival)
  self = Link(seen, @window.resolution, @waits, sent)
}

// Says that one of the link's clocks may just have jumped, by up to `size`.
pub fn Link.warn(edit self, size: Uncertainty, now: Nanos) {
  claim @waits.warning is some(warning) and warning.size >= size and warning.at == now
  claim @waits.upset_at == now and @waits.resumes_at == old @waits.resumes_at
  claim self == Link { ..old self, waits: @waits }

  @waits.note_other_jump(size, now)
}

// How much more the model may be wrong by, because of a jump that it hasn't followed. `nearby` is
// the lateness of another link that may be this one's too. One jump could explain both.
pub fn Link.doubt(self, nearby: Uncertainty = 0) -> Uncertainty {
  claim result >= nearby and result >= @waits.warned_size()
  claim result - @waits.warned_size() <= max(@widening()?.size else 0, nearby)

  min(@waits.warned_size() + max(@widening()?.size else 0, nearby), max_uncertainty)
}

pub fn Link.widening(self) -> Widening? { @lateness.widening(@window) }

// Whether a sample has borne out the model, and was taken after a late link's step, if it had one.
pub fn Link.is_spared(self, late: Widening) -> Bool {
  not reading_may_predate(late.since, @confirmed_at, @waits.max_delay)
}

// The model that translates the link's ticks, unless it has a stated delay.
pub fn Link.best_model(self) -> Model { @bounded else @window.model }

// A stated delay moves the fit, and not the bounded line, or the delay would be taken out twice.
// Returns none if that would take the line out of the range of times.
pub fn Link.model_with(self, delay: StatedDelay?, needs_bound: Bool) -> Model? {
  claim if delay is some(nanos) {
    if result is some(model) {
      model == @best_model().moved_to(model.line, needs_bound) and every source: Nanos {
        model.line.target_at(source) == @window.model.line.target_at(source) - nanos
      }
    } else {
      @window.model.line.through.target - nanos < -(1 << 61)
    }
  } else {
    result == @best_model()
  }

  stated = delay else return @best_model()
  @best_model().moved_to(try @window.model.line.earlier_by(stated), needs_bound)
}
