const ms = 1_000_000

// A millisecond counter that showed 50,000 at the server's time 0.
fn running_clock() -> DeviceClock {
  var clock = DeviceClock(Counter(1000, 16), 250 * ms)
  expect clock.read(50_000, now: 0) == :steady(Reading { epoch: 0, time: 0 })
  clock
}

test "a wrap isn't a reset" {
  var clock = running_clock()
  expect clock.read(4, now: 15_540 * ms) == :steady(Reading { epoch: 0, time: 15_540 * ms })
}

test "a jump either way is a reset, once three readings agree" {
  var clock = running_clock()
  start = each(u64(0), 49_000, 60_000)
  expect clock.read(start, now: 1000 * ms) == :suspect
  expect clock.read(start + 300, now: 1300 * ms) == :suspect
  expect clock.may_have_reset()
  expect clock.read(start + 600, now: 1600 * ms) == :reset(Reading { epoch: 1, time: 600 * ms })
  expect not clock.may_have_reset()
  expect clock.read(start + 700, now: 1700 * ms) == :steady(Reading { epoch: 1, time: 700 * ms })
}

test "a straggler from before a reset never gets the new epoch" {
  var clock = running_clock()
  expect clock.read(0, now: 1000 * ms) == :suspect
  expect clock.read(50_900, now: 1050 * ms) == :steady(Reading { epoch: 0, time: 900 * ms })
  for n in 1..=3 {
    expect clock.read(u64(n * 100), now: (1000 + n * 100) * ms) == :suspect
  }

  expect clock.read(400, now: 1400 * ms) is :reset(_)
  expect clock.read(50_950, now: 1450 * ms) == :suspect
  expect clock.read(500, now: 1500 * ms) == :steady(Reading { epoch: 1, time: 400 * ms })
}

test "a queue that stalls for seconds and then empties isn't a reset" {
  var clock = running_clock()
  for n in 1..=300 {
    _ = clock.read(u64(50_000 + n * 10), now: 3000 * ms + n * 1000)
  }

  expect clock.epoch == 0 and not clock.may_have_reset()
}

test "strays that disagree with each other aren't a reset" {
  var clock = running_clock()
  for n in 1..=9 {
    expect clock.read(u64(n * 5000), now: n * 200 * ms) == :suspect
  }

  expect clock.read(52_000, now: 2000 * ms) == :steady(Reading { epoch: 0, time: 2000 * ms })
}

test "a clock whose wraps could no longer be counted starts a new epoch" {
  var clock = running_clock()
  verdicts = [0, 1, 2].map(n => {
    now_ms = 40_000_000 + n * 200
    clock.read(u64((50_000 + now_ms) % 65_536), now: now_ms * ms)
  })

  expect verdicts == [:suspect, :suspect, :reset(Reading { epoch: 1, time: 400 * ms })]
}

test "suspect readings don't outlive an announced reset" {
  var clock = running_clock()
  expect clock.read(0, now: 1000 * ms) == :suspect
  expect clock.read(300, now: 1300 * ms) == :suspect
  clock.announce_reset(now: 1310 * ms)
  expect not clock.may_have_reset()

  // A straggler that agrees with them would otherwise be their third, and confirm a reset.
  expect clock.read(7, now: 1600 * ms) == :steady(Reading { epoch: 1, time: 0 })
  expect not clock.may_have_reset()
  expect clock.read(1000, now: 2000 * ms) == :suspect
}

test "three suspect readings confirm a reset only once they've outlasted the longest delay" {
  var clock = running_clock()
  for n in 0..=2 {
    expect clock.read(u64(n * 125), now: (1000 + n * 125) * ms) == :suspect
  }

  expect clock.read(251, now: 1250 * ms + 1) == :reset(Reading { epoch: 1, time: 251 * ms })
}

type GapMs = Int where 0 <= it <= 300

// That covers a tool that sends its samples again, and a counter that has stopped.
test "two readings never confirm a reset, however often and late they arrive" (
  ticks: (u8, u8),
  arrivals: [(GapMs, Bool)],
) {
  var clock = DeviceClock(Counter(each(1, 30, 1000), 16), 250 * ms), now = 0
  _ = clock.read(0, now)
  for (gap, is_first) in arrivals {
    now += gap * ms
    expect clock.read(if is_first { ticks.0 } else { ticks.1 }, now) is not :reset(_)
  }
}
