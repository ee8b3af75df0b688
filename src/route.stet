// Carries a tick from one clock to another, through the fitted models between them.
import fnv
import ./counter { Count }
import ./line
import ./model { Model, Uncertainty, max_uncertainty }
import ./timeline { Timeline }
import ./units { Nanos, second }

// A model is used backward to go from its target to its source. `doubt` adds to its error.
pub data Hop { model: Model, doubt: Uncertainty, is_forward: Bool }

fn Hop.carry(self, time: Nanos) -> Nanos? {
  Nanos.of(if @is_forward { @model.line.target_at(time) } else { @model.line.source_at(time) })
}

pub data Route { from: Timeline, hops: List<Hop>, to: Timeline }

pub fn Route.is_bounded(self) -> Bool { @hops.all(hop => hop.model.is_bounded) }

// `error` is in ticks.
pub data Estimate { count: Count, error: i128 }

spec fn carried(hops: [Hop], time: Nanos) -> Nanos? {
  last = hops.last() else return time
  last.carry(try carried(hops[..hops.size - 1], time))
}

// The errors of all the hops, in nanoseconds. A model's error is a function of its source's time,
// which a backward hop only knows once it has been taken.
spec fn total_error(hops: [Hop], time: Nanos) -> Int {
  claim result >= 0

  last = hops.last() else return 0
  rest = hops[..hops.size - 1]
  source_time = carried(if last.is_forward { rest } else { hops }, time) else return 0
  total_error(rest, time) + last.doubt + last.model.error_at(source_time)
}

// Returns none for a tick that's decades away.
pub fn Route.translate(self, count: Count) -> Estimate? {
  claim if result is some(found) {
    @from.time_of(count) is some(start)
      and carried(@hops, start) is some(end)
      and found.count == @to.count_at(end)
      and found.error == (total_error(@hops, start) * @to.counter.hertz).ceil_div(second)
  }

  // A tick is only refused if one of its times, or its error, is out of range.
  claim if @from.time_of(count) is some(start) and carried(@hops, start) is not none {
    result is not none or total_error(@hops, start) > max_uncertainty
  }

  start = try @from.time_of(count)
  var time = start, error: Uncertainty = 0
  for at, hop in @hops {
    invariant carried(@hops[..at], start) == time
    invariant total_error(@hops[..at], start) == error

    proof losses_add_up(@hops, at + 1, start)
    next = try hop.carry(time)
    added = hop.doubt + hop.model.error_at(if hop.is_forward { time } else { next })
    error = try Uncertainty.of(error + added)
    time = next
  }

  Estimate { count: @to.count_at(time), error: (error * @to.counter.hertz + second - 1) / second }
}

// What the first hops lose, the later ones can't win back.
proof fn losses_add_up(hops: [Hop], taken: Int, time: Nanos) {
  require 0 <= taken <= hops.size

  claim if carried(hops, time) is not none {
    carried(hops[..taken], time) is not none
      and total_error(hops[..taken], time) <= total_error(hops, time)
  }

  if taken < hops.size { losses_add_up(hops[..hops.size - 1], taken, time) }
}

spec fn are_alike(a: [Hop], b: [Hop]) -> Bool {
  a.size == b.size and every at in 0..a.size {
    a[at].model.line == b[at].model.line and a[at].is_forward == b[at].is_forward
  }
}

// This is what "one fitted model" means. The routes' errors may differ, and so may the readings
// that their timelines last saw.
pub spec fn Route.has_model_of(self, other: Route) -> Bool {
  @from.counter == other.from.counter
    and @from.origin == other.from.origin
    and @to.counter == other.to.counter
    and @to.origin == other.to.origin
    and are_alike(@hops, other.hops)
}

proof fn hops_rise(one: [Hop], other: [Hop], earlier: Nanos, later: Nanos) {
  require earlier <= later, are_alike(one, other)

  claim if carried(one, earlier) is some(a) and carried(other, later) is some(b) { a <= b }

  if one.last() is some(last) {
    size = one.size - 1
    hops_rise(one[..size], other[..size], earlier, later)
    if carried(one[..size], earlier) is some(a) and carried(other[..size], later) is some(b) {
      line.lines_rise(last.model.line, a, b)
    }
  }
}

// Within one model, however long its chain, a later tick never translates to an earlier one.
pub proof fn later_is_never_earlier(one: Route, other: Route, earlier: Count, later: Count) {
  require earlier <= later, one.has_model_of(other)

  claim if one.translate(earlier) is some(a) and other.translate(later) is some(b) {
    a.count <= b.count
  }

  if one.from.time_of(earlier) is some(a) and other.from.time_of(later) is some(b) {
    hops_rise(one.hops, other.hops, a, b)
  }
}

// A hash of all that `has_model_of` compares, so a client can tell which replies share a model.
pub fn Route.fingerprint(self) -> u64 {
  var text = ""
  for end in [@from, @to] { text.add("{end.counter} {end.origin} ") }
  for hop in @hops { text.add("{hop.model.line} {hop.is_forward} ") }
  fnv.hash_64(text)
}
