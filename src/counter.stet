// The hardware counter behind a clock: how it wraps, and how its ticks relate to nanoseconds.
import ./units { Nanos, second }

pub type Hertz = Int where 1 <= it <= 10_000_000_000
pub type Width = Int where 1 <= it <= 64
type Period = i128 where 2 <= it <= 0x1_0000_0000_0000_0000

// What a counter would show if it never wrapped. The range is far wider than that of Nanos.
pub type Count = i128 where -max_count <= it <= max_count
const max_count: i128 = 0x400_0000_0000_0000_0000_0000

// `hertz` is the rate on the data sheet. The counter goes back to 0 after `period` ticks.
pub data Counter { hertz: Hertz, period: Period }

pub fn Counter.new(hertz: Hertz, bits: Width) -> Counter {
  Counter { hertz, period: i128(u64.max_value() >> (64 - bits)) + 1 }
}

pub fn Counter.can_show(self, tick: u64) -> Bool { tick < @period }

pub fn Counter.count_of(self, tick: u64, wraps: Int) -> Count? { Count.of(wraps * @period + tick) }

pub fn Counter.tick_of(self, count: Count) -> u64 { u64(count.floor_mod(@period)) }

pub fn Counter.wraps_of(self, count: Count) -> i128 { count.floor_div(@period) }

// Of all the counts at which the counter shows `tick`, returns the one that's nearest to
// `expected`.
pub fn Counter.unwrap(self, tick: u64, expected: Count) -> Count? {
  half = @period / 2
  Count.of(expected + (tick - expected + half).floor_mod(@period) - half)
}

// However often the counter has wrapped, its tick gives back its count, if that was expected to
// within half a lap.
pub proof fn wraps_lose_nothing(counter: Counter, count: Count, expected: Count) {
  require expected - count < counter.period / 2, count - expected < counter.period / 2

  claim counter.unwrap(counter.tick_of(count), expected) == count
}

// How long it takes to count from `origin` to `count`, rounded down.
pub fn Counter.time_of(self, count: Count, origin: u64) -> Nanos? {
  Nanos.of(((count - origin) * second).floor_div(@hertz))
}

// The count that's nearest to `time` after `origin`.
pub fn Counter.count_at(self, time: Nanos, origin: u64) -> Count {
  origin + (i128(time) * @hertz + second / 2).floor_div(second)
}

// How long it takes to count forward from one tick to another, through a wrap if need be. It's in
// nanoseconds, rounded up.
pub fn Counter.time_between(self, from: u64, to: u64) -> i128 {
  ((i128(to) - from).floor_mod(@period) * second + @hertz - 1) / @hertz
}

// In nanoseconds, rounded up.
pub fn Counter.tick_length(self) -> Int { second.ceil_div(@hertz) }

// The time from one wrap to the next, in nanoseconds.
pub fn Counter.lap_length(self) -> i128 { @period * second / @hertz }

// The two extra ticks cover the rounding between counts and nanoseconds.
pub proof fn Counter.near_times_are_near_counts(
  self,
  count: Count,
  origin: u64,
  due: Nanos,
  allowance: Int,
) {
  require @time_of(count, origin) is some(time) and due - allowance <= time <= due + allowance
  require 2 * (allowance + 2 * @tick_length()) <= @lap_length()

  claim @count_at(due, origin) - count < @period / 2
  claim count - @count_at(due, origin) < @period / 2

  prove (due - allowance) * @hertz <= (count - origin) * second
}
