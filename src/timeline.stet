// One unbroken run of a counter. The server's own clock says what the counter should show by now,
// which is how wraps are counted across a silence, and told apart from resets.
import ./counter { Count, Counter, wraps_lose_nothing }
import ./units { MaxDelay, Nanos, max_rate_error, trillion }

// Time 0 is when the counter showed `origin`. The freshest reading so far was `anchor` on this
// timeline, and arrived at `anchor_arrival` on the server's clock.
pub type Timeline {
  pub readonly counter: Counter,
  pub readonly origin: u64,
  max_delay: MaxDelay,
  anchor: Nanos,
  anchor_arrival: Nanos,
}

pub fn Timeline.new(counter: Counter, max_delay: MaxDelay, tick: u64, now: Nanos) -> Timeline {
  Timeline { counter, origin: tick, max_delay, anchor: 0, anchor_arrival: now }
}

pub fn Timeline.time_of(self, count: Count) -> Nanos? { @counter.time_of(count, @origin) }

pub fn Timeline.count_at(self, time: Nanos) -> Count { @counter.count_at(time, @origin) }

// What a reading that arrives now should say.
pub fn Timeline.expected(self, now: Nanos) -> Nanos? { Nanos.of(@anchor + now - @anchor_arrival) }

// How far the crystal may have drifted from the server's since the anchor.
fn Timeline.slack(self, now: Nanos) -> i128 {
  i128(now - @anchor_arrival).abs() * max_rate_error / trillion
}

// How far an honest reading may be from the expected one. Either it or the anchor may be late, and
// the crystal drifted while it was on its way too.
fn Timeline.tolerance(self, now: Nanos) -> i128 {
  longest_lag = @max_delay + @max_delay.ceil_div(trillion / max_rate_error)
  longest_lag + @counter.tick_length() + @slack(now)
}

// Returns the count nearest to the present at which the counter shows `tick`, or none if the clock
// has been silent for so long that its wraps can't be counted.
pub fn Timeline.unwrap(self, tick: u64, now: Nanos) -> Count? {
  if 2 * @tolerance(now) >= @counter.lap_length() { return none }
  @counter.unwrap(tick, @count_at(try @expected(now)))
}

pub spec fn Timeline.time_of_tick(self, tick: u64, now: Nanos) -> Nanos? {
  @time_of(try @unwrap(tick, now))
}

// The reading is as near to the expected one as delay and drift allow.
pub spec fn Timeline.fits(self, tick: u64, now: Nanos) -> Bool {
  @time_of_tick(tick, now) is some(time)
    and @expected(now) is some(due)
    and -@tolerance(now) <= due - time <= @tolerance(now)
}

// Returns the time of a reading that has just arrived, or none if it isn't from this run.
pub fn Timeline.follow(edit self, tick: u64, now: Nanos) -> Nanos? {
  claim (result is not none) == (old self).fits(tick, now)
  claim if result is not none { result == (old self).time_of_tick(tick, now) }
  claim @counter == old @counter and @origin == old @origin

  time = try @time_of(try @unwrap(tick, now))
  lag = try @expected(now) - time
  if lag.abs() > @tolerance(now) { return none }

  // A staler reading mustn't become the anchor, or a stopped counter could be followed forever.
  // With twice the slack, even the slowest crystal catches up with the allowance.
  if lag <= 2 * @slack(now) {
    @anchor = time
    @anchor_arrival = now
  }

  time
}

// A reading that's off by no more than the longest delay, a tick and 1,000 ppm gets its true time,
// however often the counter has wrapped, unless that allowance has grown to about half a lap.
pub proof fn a_wrap_is_not_a_reset(timeline: Timeline, count: Count, time: Nanos, now: Nanos) {
  spec counter = timeline.counter
  spec silence = now - timeline.anchor_arrival
  spec due = timeline.anchor + silence
  spec drift = silence / 1000 + timeline.max_delay.ceil_div(1000)
  spec allowance = timeline.max_delay + counter.tick_length() + drift

  require timeline.time_of(count) == time, silence >= 0, due <= 1 << 61
  require due - allowance <= time <= due + allowance
  require 2 * (allowance + 2 * counter.tick_length()) <= counter.lap_length()

  claim timeline.fits(counter.tick_of(count), now)
  claim timeline.time_of_tick(counter.tick_of(count), now) == time

  // The count is within half a lap of the one that's due, so its tick gives it back.
  counter.near_times_are_near_counts(count, timeline.origin, due, allowance)
  wraps_lose_nothing(counter, count, timeline.count_at(due))
}
