// What arrives just after a reset or a jump, which is an *upset*, may be from before it. These are
// all of the waits for that. Unless it says otherwise, each lasts `--max-delay` on the server's
// clock, and so comes down to `reading_may_predate`.
//
// - After a `reset` request, readings are ignored, so that no old one begins the clock's new run
//   (`DeviceClock.read`).
// - After a first suspect reading, no reset is confirmed, so that a stalled queue doesn't pass for
//   one, and the old run's readings have all arrived (`DeviceClock.read_stray`).
// - After an upset of either clock, a pair without a fit begins none, since it would have nothing
//   to judge an old sample by (`bars_new_fit`).
// - After an upset of either clock, a link without a bound counts no trip, since its SENT may be
//   old. This one lasts twice as long (`bars_trip`).
// - After its own jump, a link calls samples late, so that no old one joins the new fit. This one
//   goes by the source's time, and lasts up to twice as long (`bars_sample`).
// - After another link's jump, a link stays warned, so that no old sample narrows its error again,
//   or joins a fit that's too new to judge it (`keeps_warning`).
// - After another link's first late sample, a link isn't spared, so that no old sample shows that
//   there was no step (`Link.is_spared`).
import ./model { Uncertainty, max_uncertainty }
import ./units { MaxDelay, Nanos }

// Whether a reading that has just arrived may have been taken before the upset.
pub fn reading_may_predate(upset_at: Nanos?, arrival: Nanos, max_delay: MaxDelay) -> Bool {
  upset_at is some(then) and arrival <= then + max_delay
}

// Another link has seen what may be a jump of one of this one's clocks, by up to `size`.
pub data Warning { size: Uncertainty, at: Nanos }

// A link's waits, which outlast its fit. `upset_at` is the last upset of either clock. The link
// gets it from them when it begins, and is told of each jump after that. `resumes_at` is the
// source's time at which the wait after the link's own jump ends.
pub type Waits {
  pub readonly max_delay: MaxDelay,
  pub readonly upset_at: Nanos?,
  pub readonly resumes_at: i128? = none,
  pub readonly warning: Warning? = none,
}

pub fn Waits.new(max_delay: MaxDelay, upset_at: Nanos? = none) -> Waits {
  Waits { max_delay, upset_at }
}

pub fn Waits.bars_new_fit(self, arrival: Nanos) -> Bool {
  reading_may_predate(@upset_at, arrival, @max_delay)
}

// If the target stepped back while a trip was on its way, its SENT is too late for the new fit. A
// trip's way out can take the longest delay, and so can its way from the source to the server.
pub fn Waits.bars_trip(self, arrival: Nanos) -> Bool {
  @upset_at is some(then) and arrival <= then + 2 * @max_delay
}

pub fn Waits.bars_sample(self, source_time: Nanos) -> Bool {
  @resumes_at is some(start) and source_time < start
}

pub fn Waits.keeps_warning(self, arrival: Nanos) -> Bool {
  @warning is some(warning) and reading_may_predate(warning.at, arrival, @max_delay)
}

pub fn Waits.warned_size(self) -> Uncertainty { @warning?.size else 0 }

// The sample that showed the jump had this source time, and missed the old fit by `delay`.
// Stragglers can have later source times than it: by its delay if the target jumped while it was on
// its way, and by the size of the jump if the source went back. If it went back by over twice the
// longest delay, its clock finds the stragglers suspect, so the link needn't wait any longer.
pub fn Waits.note_own_jump(edit self, source_time: Nanos, delay: i128, now: Nanos) {
  @upset_at = now
  @resumes_at = source_time + delay.clamp(@max_delay, 2 * @max_delay)
}

pub fn Waits.note_other_jump(edit self, size: Uncertainty, now: Nanos) {
  @upset_at = now
  @warning = Warning { size: min(@warned_size() + size, max_uncertainty), at: now }
}

// The link has taken a sample, which lifts its warning unless it may be from before that jump.
pub fn Waits.note_sample(edit self, arrival: Nanos) {
  if not @keeps_warning(arrival) { @warning = none }
}
