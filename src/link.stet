// What's known about one ordered pair of clocks: its recent samples, and the model fitted to them.
import ./device_clock { Reading }
import ./line { Line, Sample }
import ./model { Model, Resolution, Uncertainty, max_uncertainty }
import ./units { MaxDelay, Nanos, StatedDelay, second }

// Only the least delayed sample in each slot of source time is kept, so a fast sensor's samples
// cover as long a time as a slow one's. Old ones are dropped, since drift changes with temperature.
const slot_length = second / 4
const max_samples = 128
const max_age = 600 * second

// A sample is out of line if it misses the model by this much more than twice its error.
const least_jump = second / 1000

// How many slots in a row have to be late before the error is widened, and before it's a jump.
const late_slots_to_doubt = 3
const late_slots_to_jump = 16

// How many slots have to have a trip before the link is bounded.
const trips_to_bound = 8

// `arrival` is on the server's clock.
pub data Pair { source: Reading, target: Reading, arrival: Nanos }

fn Pair.sample(self) -> Sample { Sample { source: @source.time, target: @target.time } }

// The pair with another time in place of its target's.
fn Pair.at(self, time: Nanos) -> Pair { Pair { ..self, target: Reading { ..@target, time } } }

fn Pair.slot(self) -> Int { @source.time.floor_div(slot_length) }

pub type Outcome =
  | kept     // It's part of the fit.
  | skipped  // Its slot has one that's at least as prompt.
  | late     // It's too delayed to be fitted, or may be from before the link started over.
  | jump     // One of the clocks has jumped, so the link has started over from this sample.

// A link has seen what may be a jump of one of its clocks, by up to `size`. Samples that arrive by
// `until` may be from before it.
pub data Warning { size: Uncertainty, until: Int }

// Of the late samples from one slot, the promptest, and the last to arrive.
data LateSlot { promptest: Pair, last: Pair }

// `pairs` is in order of slot, and they're all from these two epochs. `late` has the promptest
// sample from each slot since the last one that was in line, and the first late one arrived at
// `late_since`. `confirmed_at` is when the latest sample that bore out the model arrived. Samples
// whose source time is before `starts_at` may be from before a jump. `trips` has the best trip from
// some of the slots of `pairs`, with SENT in place of RECEIVED. `bounded` is what they make of the
// model, and is only used to translate.
//
// A late sample whose source time goes back is a straggler, or follows a step back. `late` is right
// if it's a straggler. `recent` has the same samples in order of arrival, in case it's a step.
pub type Link {
  pub readonly source_epoch: Int,
  pub readonly target_epoch: Int,
  pub readonly model: Model,
  pub readonly bounded: Model? = none,
  pub readonly max_delay: MaxDelay,
  pub readonly confirmed_at: Nanos,
  pairs: List<Pair>,
  trips: List<Pair> = [],
  late: List<Pair> = [],
  recent: List<LateSlot> = [],
  late_since: Nanos = 0,
  late_limit: i128 = 0,  // Once the error is widened, any more delay than this is late.
  starts_at: i128? = none,
  // When one of its clocks was last reset, or may have jumped.
  pub readonly upset_at: Nanos? = none,
  warning: Warning? = none,
  resolution: Resolution,
}
  claim every pair in @pairs {
    pair.source.epoch == @source_epoch and pair.target.epoch == @target_epoch
  }
  claim 1 <= @pairs.size <= max_samples and is_in_slot_order(@pairs)
  claim span_of(@pairs) <= 600 * second
  claim @model == fit_pairs(@pairs, @resolution, @max_delay)
  claim every trip in @trips {
    trip.source.epoch == @source_epoch and trip.target.epoch == @target_epoch
  }
  claim is_in_slot_order(@trips)
  claim if @bounded is not none { @trips.size >= 8 }
  claim @bounded == bound_pairs(@model, @pairs, @trips, @resolution)
  claim @late.size <= late_slots_to_jump and is_in_slot_order(@late)
  claim @recent.size <= late_slots_to_jump and @recent.is_empty() == @late.is_empty()
  claim @late.is_empty() or @model.is_settled
  claim @late.is_empty() or @late_limit >= 2 * @resolution + second / 1000
  claim every pair in @late { @model.line.delay_of(pair.sample()) > @late_limit }

spec fn is_in_slot_order(pairs: [Pair]) -> Bool {
  every a in 0..pairs.size {
    every b in a + 1..pairs.size { pairs[a].slot() < pairs[b].slot() }
  }
}

fn fit_pairs(pairs: [Pair], resolution: Resolution, max_delay: MaxDelay) -> Model {
  // Samples from opposite sides of a reset are never fitted together.
  proved require every pair in pairs {
    pair.source.epoch == pairs[0].source.epoch and pair.target.epoch == pairs[0].target.epoch
  }

  proved require not pairs.is_empty() and is_in_slot_order(pairs)

  Model.fit(pairs.map(pair => pair.sample()), resolution, max_delay)
}

fn bound_pairs(model: Model, pairs: [Pair], trips: [Pair], resolution: Resolution) -> Model? {
  proved require not model.is_bounded and not model.is_stated
  proved require not pairs.is_empty() and is_in_slot_order(pairs) and is_in_slot_order(trips)

  if trips.size < trips_to_bound { return none }
  model.bounded_by(pairs.map(pair => pair.sample()), trips.map(trip => trip.sample()), resolution)
}

pub fn Link.new(
  first: Pair,
  resolution: Resolution,
  max_delay: MaxDelay,
  sent: Nanos? = none,
  upset_at: Nanos? = none,
) -> Link {
  claim result.upset_at == upset_at
  claim if upset_at is some(then) and first.arrival <= then + 2 * max_delay {
    result.trips.is_empty()
  }

  counted = if may_span_upset(first, upset_at, max_delay) { none } else { sent }
  Link {
    source_epoch: first.source.epoch,
    target_epoch: first.target.epoch,
    model: fit_pairs([first], resolution, max_delay),
    confirmed_at: first.arrival,
    pairs: [first],
    trips: if counted is some(time) { [first.at(time)] } else { [] },
    upset_at,
    resolution,
    max_delay,
  }
}

pub fn Link.is_between(self, source_epoch: Int, target_epoch: Int) -> Bool {
  @source_epoch == source_epoch and @target_epoch == target_epoch
}

spec fn Link.delay_of(self, pair: Pair) -> Int { @model.line.delay_of(pair.sample()) }

spec fn Link.is_improved_by(self, pair: Pair) -> Bool {
  delay = @model.line.delay_of(pair.sample())
  is_in_line = delay.abs() <= second / 1000 + 2 * @model.error_at(pair.source.time)
  (is_in_line or not @model.is_settled) and @is_promptest(pair)
}

spec fn Link.is_promptest(self, pair: Pair) -> Bool {
  delay = @model.line.delay_of(pair.sample())
  every other in @pairs {
    other.slot() != pair.slot() or delay < @model.line.delay_of(other.sample())
  }
}

spec fn is_trip_of(trip: Pair, pair: Pair, sent: Nanos?) -> Bool {
  sent is some(time) and trip == pair.at(time)
}

// For a trip, `sent` is a time on the target from before the source was read.
pub fn Link.add(edit self, pair: Pair, sent: Nanos? = none) -> Outcome {
  proved require @is_between(pair.source.epoch, pair.target.epoch)
  claim @is_between(pair.source.epoch, pair.target.epoch) and @max_delay == old @max_delay
  claim if result is :jump { @pairs == [pair] }

  // A trip that no delay explains is a jump at once, unless its SENT may be older than the fit.
  claim if old @model.is_settled
      and (old @warning is not none or not (old self).may_span_jump(pair))
      and not (old @starts_at is some(start) and pair.source.time < start)
      and sent is some(time)
      and time <= pair.target.time
      and time - (old @model).line.target_at(pair.source.time)
        > second / 1000 + 2 * (old @model).error_at(pair.source.time) {
    result is :jump
  }

  // No trip outlives its fit, and one that's late or a jump doesn't count.
  claim if result is :jump { @trips.is_empty() and @bounded is none }
  claim if result is :late { @trips == old @trips }
  claim every trip in @trips { (old @trips).has(trip) or is_trip_of(trip, pair, sent) }

  // No bound begins with a trip that may have been sent before a reset or a jump.
  claim if result is :jump { @upset_at == pair.arrival } else { @upset_at == old @upset_at }
  claim if old @bounded is none
      and @upset_at is some(then)
      and pair.arrival <= then + 2 * @max_delay {
    every trip in @trips { (old @trips).has(trip) }
  }

  // After a jump, nothing is fitted that could still have been on its way from before it.
  claim if result is :jump {
    @starts_at is some(start) and @max_delay <= start - pair.source.time <= 2 * @max_delay
  }

  claim if old @starts_at is some(start) {
    @starts_at is some(next) and next >= start and if pair.source.time < start { self == old self }
  }

  // A sample that's set aside doesn't move the fit, and one that's said to be kept is part of it.
  claim if result is :late | :skipped { @pairs == old @pairs and @model == old @model }
  claim if result is :kept { @pairs.has(pair) }

  // A sample never displaces a prompter one, or joins a settled fit that it's out of line with.
  // But after a warning, nothing joins a fit that's too new to tell.
  claim if result is :kept {
    if old @warning is some(warning) and not old @model.is_settled {
      @pairs == [pair] and pair.arrival > warning.until
    } else {
      (old self).is_improved_by(pair)
    }
  }

  // Once lateness has widened the error, nothing joins the fit that's as late as one of its
  // samples. That limit never rises, so it goes on holding for those that have left `late`.
  claim if (old self).lateness() is not none
      and any other in old @late { (old self).delay_of(pair) >= (old self).delay_of(other) } {
    result is :late | :jump
  }

  claim if result is :late and self != old self { @late_limit < @delay_of(pair) }
  claim if not (old @late).is_empty() and result is :late { @late_limit <= old @late_limit }
  claim if (old self).lateness() is not none and (old self).delay_of(pair) > old @late_limit {
    result is :late | :jump
  }

  // A sample that's on the line is never added to the late ones.
  claim if (old self).delay_of(pair).abs() <= second / 1000 + 2 * old @resolution
      and result is :late {
    self == old self
  }

  // A warning outlasts late samples, and any that may be from before the jump.
  claim if old @warning is some(warning) and (result is :late or pair.arrival <= warning.until) {
    @warning == warning
  }

  // Any sample that a settled fit finds in line confirms it, and a late one never does.
  claim @confirmed_at == old @confirmed_at or @confirmed_at == pair.arrival
  claim if result is :late {
    @confirmed_at == old @confirmed_at
  } else if old @model.is_settled {
    @confirmed_at == pair.arrival
  }

  // Lateness dates from the first late sample, and ends with any that isn't late.
  claim if result is not :late {
    @late.is_empty()
  } else if (old @late).is_empty() {
    @late.is_empty() or @late_since == pair.arrival
  } else {
    @late_since == old @late_since and @late.size >= (old @late).size
  }

  if @starts_at is some(start) and pair.source.time < start { return :late }
  counted = if @may_span_jump(pair) { none } else { sent }

  // A reset can leave a counter so near to where it would have been that only the model can tell.
  if @model.is_settled {
    delay = @model.line.delay_of(pair.sample())
    limit = 2 * @model.error_at(pair.source.time) + least_jump
    if delay < -limit { return @start_over(pair) }  // Nothing arrives before it was sent.
    if delay > limit {
      // No delay explains a source that was read before it was asked. A fit that has been warned is
      // from before the jump, so an old SENT can't mislead it.
      trusted = if @warning is none { counted } else { sent }
      is_impossible = trusted is some(time) and @model.line.delay_of(pair.at(time).sample()) > limit
      return if is_impossible { @start_over(pair) } else { @add_late(pair, limit) }
    }

    // The error grows while the fit gets no samples, and would end up hiding the step.
    if @late.size >= late_slots_to_doubt and delay > @late_limit { return @add_late(pair, limit) }
  } else if @warning is some(warning) {
    // This fit can't tell whether the jump was one of its own clocks', so it has to assume so.
    if pair.arrival <= warning.until { return :late }
    self = Link { ..Link(pair, @resolution, @max_delay, sent, @upset_at), starts_at: @starts_at }
    return :kept
  }

  if is_too_old(pair, @pairs) { return :late }
  if @warning is some(warning) and pair.arrival > warning.until { @warning = none }
  if @model.is_settled or @is_on_the_line(pair) { @confirmed_at = pair.arrival }
  @late.clear()
  @recent.clear()
  @keep(pair, counted)
}

// If the target stepped back while a trip was on its way, its SENT is too late for the new fit.
// A bound that's still there is from before the upset, and goes with its fit if that was a step.
fn Link.may_span_jump(self, pair: Pair) -> Bool {
  @bounded is none and may_span_upset(pair, @upset_at, @max_delay)
}

// A trip's way out can take the longest delay, and so can its way from the source to the server.
fn may_span_upset(pair: Pair, upset_at: Nanos?, max_delay: MaxDelay) -> Bool {
  upset_at is some(then) and pair.arrival <= then + 2 * max_delay
}

// Takes in a sample that's in line. A trip counts even if its sample is skipped.
fn Link.keep(edit self, pair: Pair, sent: Nanos?) -> Outcome {
  proved require @is_between(pair.source.epoch, pair.target.epoch)
  proved require @late.is_empty() and not is_too_old(pair, @pairs)
  claim self == Link { ..old self, pairs: @pairs, trips: @trips, model: @model, bounded: @bounded }
  claim if result is :kept {
    @pairs.has(pair) and (old self).is_promptest(pair)
  } else {
    result is :skipped and @pairs == old @pairs and @model == old @model
  }

  claim every trip in @trips { (old @trips).has(trip) or is_trip_of(trip, pair, sent) }

  is_best_trip = sent is some(time) and keep_tightest(edit @trips, pair.at(time), @model)
  is_kept = keep_promptest(edit @pairs, pair, @model)
  prove is_in_slot_order(@pairs)
  if is_kept {
    drop_oldest(edit @pairs)
    prove is_in_slot_order(@pairs)
    drop_before(edit @trips, @pairs[0].slot())
    @model = fit_pairs(@pairs, @resolution, @max_delay)
  }

  // Without these steps on order, the proof needs the longer search.
  prove is_in_slot_order(@pairs) and is_in_slot_order(@trips)
  if is_kept or is_best_trip { @bounded = bound_pairs(@model, @pairs, @trips, @resolution) }
  if is_kept { :kept } else { :skipped }
}

// The model that translates the link's ticks, unless it has a stated delay.
pub fn Link.best_model(self) -> Model { @bounded else @model }

// A stated delay moves the fit, and not the bounded line, or the delay would be taken out twice.
// Returns none if that would take the line out of the range of times.
pub fn Link.model_with(self, delay: StatedDelay?, needs_bound: Bool) -> Model? {
  claim if delay is some(nanos) {
    if result is some(model) {
      model == @best_model().moved_to(model.line, needs_bound) and every source: Nanos {
        model.line.target_at(source) == @model.line.target_at(source) - nanos
      }
    } else {
      @model.line.through.target - nanos < -(1 << 61)
    }
  } else {
    result == @best_model()
  }

  stated = delay else return @best_model()
  @best_model().moved_to(try @model.line.earlier_by(stated), needs_bound)
}

// A new fit's error is wide enough to hide a jump, so only a sample that needs none of it shows
// that there hasn't been one.
fn Link.is_on_the_line(self, pair: Pair) -> Bool {
  @model.line.delay_of(pair.sample()).abs() <= @least_limit()
}

fn Link.least_limit(self) -> Int { 2 * @resolution + least_jump }

fn Link.add_late(edit self, pair: Pair, limit: i128) -> Outcome {
  proved require @model.is_settled and limit >= @least_limit()
  proved require @delay_of(pair) > limit or (not @late.is_empty() and @delay_of(pair) > @late_limit)

  // A sample that's nearer to the line than to this one may be prompt. Halving stops at the model's
  // own limit, or a delay that dies away would leave no room for the model's error.
  halfway = max(max(@model.line.delay_of(pair.sample()), limit) / 2, @least_limit())
  if @late.is_empty() {
    @late_since = pair.arrival
    @late_limit = halfway
  }

  @late_limit = min(@late_limit, halfway)
  _ = keep_promptest(edit @late, pair, @model)
  if @late.size > late_slots_to_jump { _ = @late.remove(0) }
  keep_recent(edit @recent, pair, @model)
  is_jump = @shows_jump(@late, limit) or @shows_jump(@latest(late_slots_to_jump), limit)
  if is_jump { @start_over(pair) } else { :late }
}

// The promptest sample of each of the last slots to be heard from, in order of slot. A step may
// have come just before the oldest one's last sample, so none that arrived before that is used.
fn Link.latest(self, count: Size) -> List<Pair> {
  claim is_in_slot_order(result)

  slots = @recent.last_items(count)
  var found = List<Pair>()
  for slot in slots {
    pair = if slot.promptest.arrival > slots[0].last.arrival { slot.promptest } else { slot.last }
    _ = keep_promptest(edit found, pair, @model)
  }

  found
}

// Congestion delays samples by varying amounts, but a step or a new rate leaves them on a straight
// line. The model's own drift is tried too, since a few delays can tilt a line through so few.
fn Link.shows_jump(self, late: [Pair], limit: i128) -> Bool {
  proved require is_in_slot_order(late)

  if late.size < late_slots_to_jump { return false }
  samples = late.map(pair => pair.sample())

  // The limit can outgrow the delays, and any congestion would then pass for a straight line.
  allowed = min(limit, @least_delay(late)) / 2
  scatter(samples, @model.line) <= allowed or scatter(samples, line.fit(samples)) <= allowed
}

// How much later the median sample is than the promptest, at the line's drift.
fn scatter(samples: [Sample], along: Line) -> i128 {
  require not samples.is_empty()

  delays = samples.map(sample => along.delay_of(sample)).sorted()
  delays[delays.size / 2] - delays[0]
}

fn Link.least_delay(self, late: [Pair]) -> i128 {
  late.map(pair => @model.line.delay_of(pair.sample())).min() else panic("there are late samples")
}

// The late samples go too, since the first few may be from before the jump. Stragglers from before
// it can have later source times than this pair: by its delay if the target jumped while it was on
// its way, and by the size of the jump if the source went back. If it went back by over twice the
// longest delay, its clock finds the stragglers suspect, so the link needn't wait any longer. This
// pair may itself be from before another link's jump, and then the warning of that has to stay.
fn Link.start_over(edit self, pair: Pair) -> Outcome {
  delay = @model.line.delay_of(pair.sample())
  self = Link {
    ..Link(pair, @resolution, @max_delay, upset_at: pair.arrival),
    starts_at: pair.source.time + delay.clamp(@max_delay, 2 * @max_delay),
    warning: if @warning is some(warning) and pair.arrival <= warning.until {
      warning
    } else {
      none
    },
  }

  :jump
}

// The largest jump that could explain the pair, whose own delay may hide part of it.
pub fn Link.largest_jump(self, pair: Pair) -> Uncertainty {
  miss = @model.line.delay_of(pair.sample()).abs()
  min(miss + @model.error_at(pair.source.time) + @max_delay, max_uncertainty)
}

// Says that one of the link's clocks may just have jumped, by up to `size`.
pub fn Link.warn(edit self, size: Uncertainty, now: Nanos) {
  claim @warning is some(warning) and warning.size >= size and warning.until == now + @max_delay
  claim self == Link { ..old self, warning: @warning, upset_at: now }

  @upset_at = now
  @warning = Warning { size: min(@warned_size() + size, max_uncertainty), until: now + @max_delay }
}

fn Link.warned_size(self) -> Uncertainty { @warning?.size else 0 }

// How much more the model may be wrong by, because of a jump that it hasn't followed. `nearby` is
// the lateness of another link that may be this one's too. One jump could explain both.
pub fn Link.doubt(self, nearby: Uncertainty = 0) -> Uncertainty {
  claim result >= nearby and result >= @warned_size()
  claim result - @warned_size() <= max(@lateness()?.size else 0, nearby)

  min(@warned_size() + max(@lateness()?.size else 0, nearby), max_uncertainty)
}

// The jump that would explain why the latest samples are late, once enough of them are. Only the
// newest slots give its size, since a sample from before the jump would understate it. That can be
// the newest in either order, so the larger figure counts.
pub fn Link.lateness(self) -> Warning? {
  claim never panics
  claim (result is not none) == (@late.size >= 3)
  claim if result is some(found) { found.until == @late_since + @max_delay }

  if @late.size < late_slots_to_doubt { return none }
  by_slot = @least_delay(@late.last_items(late_slots_to_doubt))
  by_arrival = @least_delay(@latest(late_slots_to_doubt))
  size = Uncertainty.of(max(by_slot, by_arrival)) else panic("a late sample's delay is positive")
  Warning { size, until: @late_since + @max_delay }
}

fn keep_promptest(edit pairs: List<Pair>, pair: Pair, model: Model) -> Bool {
  keep_least(edit pairs, pair, each => model.line.delay_of(each.sample()))
}

// Makes the pair's slot the newest. Samples overtake each other where two slots meet, but a source
// that comes back to an older slot may have stepped back, so that slot begins again.
fn keep_recent(edit recent: List<LateSlot>, pair: Pair, model: Model) {
  var promptest = pair
  if recent.find_where(slot => slot.last.slot() == pair.slot()) is some(at) {
    is_open = at >= recent.size - 2
    earlier = recent.remove(at).promptest
    if is_open and model.line.delay_of(earlier.sample()) < model.line.delay_of(pair.sample()) {
      promptest = earlier
    }
  }

  recent.push(LateSlot { promptest, last: pair })
  if recent.size > late_slots_to_jump { _ = recent.remove(0) }
}

// The best trip is the one with the least gap between its SENT and the line.
fn keep_tightest(edit trips: List<Pair>, trip: Pair, model: Model) -> Bool {
  proved require is_in_slot_order(trips)
  claim is_in_slot_order(trips)
  claim every each in trips { (old trips).has(each) or each == trip }

  keep_least(edit trips, trip, each => -model.line.delay_of(each.sample()))
}

// Puts the pair in its slot, unless the one that's there measures no more.
fn keep_least(edit pairs: List<Pair>, pair: Pair, measure: fn(Pair) -> i128) -> Bool {
  at = pairs.partition_point(each => each.slot() < pair.slot())
  if at == pairs.size or pairs[at].slot() != pair.slot() {
    pairs.insert(at, pair)
  } else if measure(pair) < measure(pairs[at]) {
    pairs[at] = pair
  } else {
    return false
  }

  true
}

// Whether `drop_oldest` would remove it as soon as it was added.
fn is_too_old(pair: Pair, pairs: [Pair]) -> Bool {
  require not pairs.is_empty()

  (pairs.size >= max_samples and pair.slot() < pairs[0].slot())
    or pairs[pairs.size - 1].source.time - pair.source.time > max_age
}

fn drop_oldest(edit pairs: List<Pair>) {
  while pairs.size > 1 and (pairs.size > max_samples or span_of(pairs) > max_age) {
    _ = pairs.remove(0)
  }
}

fn drop_before(edit trips: List<Pair>, slot: Int) {
  proved require is_in_slot_order(trips)
  claim is_in_slot_order(trips)
  claim every trip in trips { (old trips).has(trip) and trip.slot() >= slot }

  trips.remove_range(0, trips.partition_point(trip => trip.slot() < slot))
}

fn span_of(pairs: [Pair]) -> Int {
  require not pairs.is_empty()

  pairs[pairs.size - 1].source.time - pairs[0].source.time
}
