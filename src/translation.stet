// Answers a request to translate a tick.
part proofs/reply_order

import ./counter { Count }
import ./device_clock { DeviceClock }
import ./registry { Refusal, Registry, Stamp }
import ./route
import ./timeline { Timeline }
import ./units { Nanos }

// `error` is in ticks. `wraps` is none only for a tick on its own clock, if they can't be counted.
pub data Translation { tick: u64, wraps: i128?, error: i128, hops: Int, model: u64 }

// Translates a tick to the clock `to`. `wraps` says which lap of its counter the tick is from, and
// without that, it's the lap that puts it nearest to the present. With `needs_bound`, the answer
// can only come from bounded links.
pub fn translate(
  registry: Registry,
  stamp: Stamp,
  wraps: Int?,
  to: Str,
  now: Nanos,
  needs_bound: Bool = false,
) -> Translation {
  // A tick translates to its own clock exactly, whatever has or hasn't been learned.
  claim if stamp.clock == to
      and registry.clocks.get(to) is some(own)
      and stamp.tick < own.counter.period {
    succeeds
      and result.tick == stamp.tick
      and result.error == 0
      and if wraps is some(given) { result.wraps == i128(given) }
  }

  // Any other answer is the route's, under that route's fingerprint.
  claim if succeeds and stamp.clock != to {
    route.find(registry, stamp.clock, to, now, needs_bound) returns path
      and (path.is_bounded() or not needs_bound)
      and path.translate(count_of(path.from, stamp.tick, wraps, now)) is some(estimate)
      and result.wraps is some(laps)
      and laps * path.to.counter.period + result.tick == estimate.count
      and result.tick < path.to.counter.period
      and result.error == estimate.error
      and result.hops == path.hops.size
      and result.model == path.fingerprint()
  }

  clock = registry.clock_of(stamp)
  if stamp.clock == to {
    own_wraps = if wraps is some(given) {
      i128(given)
    } else {
      current_wraps(clock, stamp.tick, now)
    }

    return Translation { tick: stamp.tick, wraps: own_wraps, error: 0, hops: 0, model: 0 }
  }

  path = route.find(registry, stamp.clock, to, now, needs_bound)
  estimate =
    path.translate(count_of(path.from, stamp.tick, wraps, now)) else fail Refusal.out_of_range
  if needs_bound and not path.is_bounded() { fail Refusal.unbounded }
  Translation {
    tick: path.to.counter.tick_of(estimate.count),
    wraps: path.to.counter.wraps_of(estimate.count),
    error: estimate.error,
    hops: path.hops.size,
    model: path.fingerprint(),
  }
}

fn current_wraps(clock: DeviceClock, tick: u64, now: Nanos) -> i128? {
  if clock.may_have_reset() { return none }
  clock.counter.wraps_of(try (try clock.timeline).unwrap(tick, now))
}

fn count_of(timeline: Timeline, tick: u64, wraps: Int?, now: Nanos) -> Count {
  claim if succeeds and wraps is some(laps) { result == laps * timeline.counter.period + tick }

  given = wraps else return (timeline.unwrap(tick, now) else fail Refusal.wraps_unknown)
  timeline.counter.count_of(tick, given) else fail Refusal.out_of_range
}
