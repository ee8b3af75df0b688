// A link's run of late samples. It may be congestion or a step, so it first widens the link's
// error, and is only taken for a jump if it goes on along a straight line.
import ./line { Line, Sample }
import ./model { Uncertainty }
import ./observation { Observation, keep_promptest }
import ./slots { is_in_slot_order }
import ./units { Nanos, second }
import ./window { Window }

// How many slots in a row have to be late before the error is widened, and before it's a jump.
const slots_to_widen = 3
const slots_to_jump = 16

// How much wider lateness makes an error. Its first late sample arrived at `since`.
pub data Widening { size: Uncertainty, since: Nanos }

// Of the late samples from one slot, the promptest, and the last to arrive.
data LateSlot { promptest: Observation, last: Observation }

// The late samples since the last one that was in line, of which the first arrived at `since`.
//
// One whose source time goes back is a straggler, or follows a step back, so they're kept in two
// orders. `by_slot` has the promptest from each slot, and is right if it's a straggler.
// `by_arrival` is right if it's a step.
pub type Lateness {
  pub readonly by_slot: List<Observation> = [],
  by_arrival: List<LateSlot> = [],
  pub readonly since: Nanos = 0,
  pub readonly limit: i128 = 0,  // Once the error is widened, any more delay than this is late.
}
  claim @by_slot.size <= slots_to_jump and is_in_slot_order(@by_slot)
  claim @by_arrival.size <= slots_to_jump and @by_arrival.is_empty() == @by_slot.is_empty()

pub fn Lateness.new() -> Lateness { Lateness {} }

// Only a settled fit has late samples. They're all over the limit, which leaves room for its ticks.
pub spec fn Lateness.is_late_for(self, window: Window) -> Bool {
  (@by_slot.is_empty()
      or (window.model.is_settled and @limit >= 2 * window.resolution + second / 1000))
    and every seen in @by_slot { window.model.line.delay_of(seen.sample()) > @limit }
}

// Whether a sample with this delay is late, though it's within the usual limit. That grows while
// the fit gets no samples, and would end up hiding a step.
pub fn Lateness.goes_on_at(self, delay: i128) -> Bool {
  @by_slot.size >= slots_to_widen and delay > @limit
}

pub fn Lateness.add(edit self, seen: Observation, window: Window, usual_limit: i128) {
  proved require @is_late_for(window) and window.model.is_settled
  proved require usual_limit >= window.least_limit()
  proved require window.delay_of(seen) > usual_limit or @goes_on_at(window.delay_of(seen))
  claim @is_late_for(window) and @limit < window.delay_of(seen)
  claim if (old @by_slot).is_empty() {
    @since == seen.arrival
  } else {
    @since == old @since and @limit <= old @limit and @by_slot.size >= (old @by_slot).size
  }

  // A sample that's nearer to the line than to this one may be prompt. Halving stops at the usual
  // limit, or a delay that dies away would leave no room for the model's error.
  halfway = max(max(window.delay_of(seen), usual_limit) / 2, window.least_limit())
  if @by_slot.is_empty() {
    @since = seen.arrival
    @limit = halfway
  }

  @limit = min(@limit, halfway)
  _ = keep_promptest(edit @by_slot, seen, window.model.line)
  if @by_slot.size > slots_to_jump { _ = @by_slot.remove(0) }
  keep_by_arrival(edit @by_arrival, seen, window)
}

// Makes the sample's slot the newest. Samples overtake each other where two slots meet, but a
// source that comes back to an older slot may have stepped back, so that slot begins again.
fn keep_by_arrival(edit recent: List<LateSlot>, seen: Observation, window: Window) {
  var promptest = seen
  if recent.find_where(slot => slot.last.slot() == seen.slot()) is some(at) {
    is_open = at >= recent.size - 2
    earlier = recent.remove(at).promptest
    if is_open and window.delay_of(earlier) < window.delay_of(seen) { promptest = earlier }
  }

  recent.push(LateSlot { promptest, last: seen })
  if recent.size > slots_to_jump { _ = recent.remove(0) }
}

pub fn Lateness.end(edit self) {
  @by_slot.clear()
  @by_arrival.clear()
}

// The step that would explain why the latest samples are late, once enough of them are. Only the
// newest slots give its size, since a sample from before the step would understate it. That can be
// the newest in either order, so the larger figure counts.
pub fn Lateness.widening(self, window: Window) -> Widening? {
  proved require @is_late_for(window)
  claim never panics
  claim (result is not none) == (@by_slot.size >= 3)
  claim if result is some(found) { found.since == @since }

  if @by_slot.size < slots_to_widen { return none }
  delay = max(
    least_delay(@by_slot.last_items(slots_to_widen), window),
    least_delay(@last_to_arrive(slots_to_widen, window), window),
  )
  size = Uncertainty.of(delay) else panic("a late sample's delay is positive")
  Widening { size, since: @since }
}

pub fn Lateness.is_jump(self, window: Window, usual_limit: i128) -> Bool {
  are_straight(@by_slot, window, usual_limit)
    or are_straight(@last_to_arrive(slots_to_jump, window), window, usual_limit)
}

// The promptest sample of each of the last slots to be heard from, in order of slot. A step may
// have come just before the oldest one's last sample, so none that arrived before that is used.
fn Lateness.last_to_arrive(self, count: Size, window: Window) -> List<Observation> {
  claim is_in_slot_order(result)

  recent = @by_arrival.last_items(count)
  var found = List<Observation>()
  for slot in recent {
    seen = if slot.promptest.arrival > recent[0].last.arrival { slot.promptest } else { slot.last }
    _ = keep_promptest(edit found, seen, window.model.line)
  }

  found
}

// Congestion delays samples by varying amounts, but a step or a new rate leaves them on a straight
// line. The model's own drift is tried too, since a few delays can tilt a line through so few.
fn are_straight(late: [Observation], window: Window, usual_limit: i128) -> Bool {
  proved require is_in_slot_order(late)

  if late.size < slots_to_jump { return false }
  samples = late.map(seen => seen.sample())

  // The limit can outgrow the delays, and any congestion would then pass for a straight line.
  allowed = min(usual_limit, least_delay(late, window)) / 2
  scatter(samples, window.model.line) <= allowed or scatter(samples, line.fit(samples)) <= allowed
}

// How much later the median sample is than the promptest, at the line's drift.
fn scatter(samples: [Sample], along: Line) -> i128 {
  require not samples.is_empty()

  delays = samples.map(sample => along.delay_of(sample)).sorted()
  delays[delays.size / 2] - delays[0]
}

fn least_delay(late: [Observation], window: Window) -> i128 {
  require not late.is_empty()
  claim any seen in late { result == window.delay_of(seen) }

  var least = window.delay_of(late[0])
  for seen in late[1..] { least = min(least, window.delay_of(seen)) }
  least
}
