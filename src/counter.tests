expect Counter(1000, 1).period == 2
expect Counter(1000, 16).period == 65_536
expect Counter(1000, 64).can_show(u64.max_value())
expect not Counter(1000, 16).can_show(65_536)

test "a tick is unwrapped to the nearest count, ahead or behind" {
  counter = Counter(1000, 16)
  expect counter.unwrap(3, expected: 65_530) == 65_539
  expect counter.unwrap(65_530, expected: 65_539) == 65_530
  expect counter.unwrap(65_535, expected: 2) == -1
  expect counter.unwrap(7, expected: 5 * 65_536) == 5 * 65_536 + 7
}

test "a count is its tick and its wraps" (bits: Width, count: Int) {
  counter = Counter(1000, bits)
  expect counter.count_of(counter.tick_of(count), Int(counter.wraps_of(count))) == count
}

test "no tick of a clock up to 500 MHz is lost in nanoseconds" (ticks: i32, origin: u64) {
  counter = Counter(each(1, 30, 32_768, 19_200_000, 500_000_000), 64)
  count = i128(origin) + ticks
  time = counter.time_of(count, origin) else panic("2^31 seconds are in range")
  expect counter.count_at(time, origin) == count
}

expect Counter(1, 64).time_of(u64.max_value(), origin: 0) is none

expect Counter(1000, 16).time_between(65_530, 4) == 10 * second / 1000
expect Counter(1000, 16).time_between(4, 4) == 0
expect Counter(3, 16).time_between(4, 5) == 333_333_334
expect Counter(1, 64).time_between(1, 0) == i128(u64.max_value()) * second
