import ./units { second }

const ms = second / 1000

// It wraps every 65.536 s.
fn started_at(tick: u64) -> Timeline { Timeline(Counter(1000, 16), 250 * ms, tick, now: 0) }

test "time runs on through a wrap, and a straggler from before it still has its place" {
  var timeline = started_at(65_000)
  expect timeline.follow(64, now: 600 * ms) == 600 * ms
  expect timeline.follow(65_500, now: 650 * ms) == 500 * ms
}

test "wraps are counted across a silence" {
  var timeline = started_at(0)
  expect timeline.follow(3_600_700 % 65_536, now: 3600 * second) == 3_600_700 * ms
}

test "after too long a silence, wraps aren't guessed" {
  timeline = started_at(0)
  expect timeline.unwrap(0, now: 32_000 * second) is not none
  expect timeline.unwrap(0, now: 33_000 * second) is none
}

test "a reading has to be within the delay, a tick and the drift of the expected one" {
  var timeline = started_at(0)
  expect timeline.follow(each(u64(9738), 10_262), now: 10 * second) is none
  expect timeline.follow(each(u64(9739), 10_261), now: 10 * second) is not none
}

test "a counter that has stopped isn't followed" {
  var timeline = started_at(0)
  for n in 1..=10 {
    expect (timeline.follow(0, now: n * 100 * ms) is none) == (n > 2)
  }
}

test "a crystal that's as slow as it may be is followed for days" {
  var timeline = started_at(0)
  for n in 1..=200 {
    now_ms = n * 1_000_000 + 1
    ticks = now_ms * 999 / 1000
    expect timeline.follow(u64(ticks % 65_536), now_ms * ms) == ticks * ms
  }
}

test "a crystal that's as fast as it may be is followed after a reading as late as it may be" {
  var timeline = started_at(0)
  expect timeline.follow(87_871 % 65_536, now: (87_784 + 250) * ms) == 87_871 * ms
  expect timeline.follow(801_801 % 65_536, now: 801_000 * ms) == 801_801 * ms
}

type Gap = Int where 0 <= it <= 1_000_000
type Delay = Int where 0 <= it <= 250
type Ppm = Int where -1000 <= it <= 1000

test "every honest reading gets its true time" (start: u16, error: Ppm, steps: [(Gap, Delay)]) {
  var timeline = started_at(start), taken_ms = 0, arrival_ms = 0
  for (gap, delay) in steps {
    taken_ms += gap
    arrival_ms = max(arrival_ms, taken_ms + delay)
    ticks = taken_ms * (1_000_000 + error) / 1_000_000
    expect timeline.follow(u64((start + ticks) % 65_536), now: arrival_ms * ms) == ticks * ms
  }
}

// The worst cases are at the limits, which the test above seldom draws together.
test "every reading at the limits of rate and delay gets its true time" (steps: [(Gap, Bool)]) {
  error = each(-1000, 1000)
  hertz = each(1000, 1_000_000)
  var timeline = Timeline(Counter(hertz, 32), 250 * ms, 0, now: 0), taken_ms = 0, arrival_ms = 0
  for (gap, is_late) in steps {
    taken_ms += gap
    arrival_ms = max(arrival_ms, taken_ms + if is_late { 250 } else { 0 })
    ticks = taken_ms * (hertz / 1000) * (1_000_000 + error) / 1_000_000
    expect timeline.follow(u64(ticks % (1 << 32)), now: arrival_ms * ms) == ticks * (second / hertz)
  }
}
