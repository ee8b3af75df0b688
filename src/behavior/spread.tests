// How one pair's lateness widens the errors of its neighbors, and how they're spared.
import ./bench { Bench, fate }
import ./devices { Device, cam, host, imu, ms, rig, wide_rig }

test "while a step back is only late, the clock's older pair gives no answer that looks exact" {
  var bench = Bench([cam, wide_rig, host])
  bench.stream([(cam, host), (cam, wide_rig), (wide_rig, host)], 0, 10_000)
  stepped = Device { ..cam, booted: 100 * ms }
  for now_ms in 10_100..=13_000 by 100 {
    bench.stream([(stepped, host), (wide_rig, host)], now_ms - 100, now_ms)
    if now_ms < 11_000 { continue }
    for to in [host, wide_rig] {
      expect bench.measure(stepped, to, at_ms: now_ms).error >= 99 * ms
    }

    expect bench.measure(wide_rig, host, at_ms: now_ms).is_right(within_us: 999, hops: 1)
  }
}

test "congestion on one pair widens the error of another until it ends" {
  var bench = Bench([cam, wide_rig, host])
  bench.stream([(cam, host), (wide_rig, host)], 0, 10_000)
  bench.stream([(cam, host)], 10_000, 11_500, delay: 20 * ms)
  during = bench.measure(wide_rig, host, at_ms: 11_500)
  expect during.late.abs() < ms and during.error >= 19 * ms

  bench.stream([(cam, host)], 11_500, 12_000, delay: 20 * ms)
  bench.stream([(cam, host)], 12_000, 12_500)
  expect bench.measure(wide_rig, host, at_ms: 12_500).is_right(within_us: 999)
}

test "congestion on one pair spares another that goes on being sampled" {
  var bench = Bench([cam, wide_rig, host])
  bench.stream([(cam, host), (wide_rig, host)], 0, 10_000)
  for now_ms in 10_100..=12_000 by 100 {
    bench.stream([(wide_rig, host)], now_ms - 100, now_ms)
    bench.stream([(cam, host)], now_ms - 100, now_ms, delay: 20 * ms)
    if now_ms < 11_000 { continue }
    expect bench.measure(wide_rig, host, at_ms: now_ms).is_right(within_us: 999)
    expect bench.measure(cam, host, at_ms: now_ms).error >= 19 * ms
  }
}

// Makes the pair late in three slots, whose first sample arrives at `from_ms` plus the delay.
fn Bench.congest(edit self, source: Device, target: Device, from_ms: Int, delay: Int) {
  for n in 0..3 {
    expect fate(@sample(source, target, (from_ms + n * 250) * ms, delay)) == "late"
  }
}

test "of several late pairs, a pair's own included, only the largest amount counts, and only next to it" {
  var bench = Bench()
  bench.stream([(cam, host), (imu, host), (rig, imu)], 0, 10_000)
  bench.congest(cam, host, 10_000, delay: 50 * ms)
  expect bench.measure(rig, imu, at_ms: 10_600).error < ms

  bench.congest(imu, host, 10_600, delay: 20 * ms)
  expect bench.measure(cam, host, at_ms: 11_200).error / ms == 50
  expect bench.measure(imu, host, at_ms: 11_200).error / ms == 50
  expect bench.measure(rig, imu, at_ms: 11_200).error / ms == 20
}

test "a pair is spared by a sample that arrives over the longest delay after the first late one" {
  var bench = Bench()
  bench.stream([(cam, host), (rig, host)], 0, 10_000)
  expect fate(bench.sample(cam, host, 10_000 * ms, back: 20 * ms)) == "late"
  expect fate(bench.sample(cam, host, 10_100 * ms, back: 10 * ms)) == "late"
  (arrival, is_spared) = each((10_270 * ms, false), (10_270 * ms + 1, true))
  _ = bench.sample(rig, host, arrival)

  // The delays vary, so the run outlasts the sixteen slots that the pair remembers.
  for n in 0..10 {
    from_ms = 10_500 + n * 750
    bench.congest(cam, host, from_ms, delay: (20 + n * 5) * ms)
    expect (bench.measure(rig, host, at_ms: from_ms + 700).error < ms) == is_spared
  }
}

test "lateness widens nothing once the late pair is discarded" {
  var bench = Bench()
  bench.stream([(cam, host), (rig, host)], 0, 10_000)
  bench.congest(cam, host, 10_000, delay: 20 * ms)
  expect bench.measure(rig, host, at_ms: 10_600).error >= 20 * ms

  rebooted = Device { ..cam, start: 0, booted: 10_600 * ms }
  match each(0..3) {
    0 => bench.tell("forget cam")
    1 => bench.reset("cam", 10_600 * ms)
    else => bench.stream([(rebooted, imu)], 10_600, 11_000)
  }

  expect bench.measure(rig, host, at_ms: 11_000).is_right(within_us: 50)
}

test "a pair that's too new to notice a step isn't spared by a sample that's off its line" {
  var bench = Bench()
  bench.stream([(cam, host)], 0, 10_000)
  for n in 0..7 { _ = bench.sample(cam, rig, (10_000 + n * 250) * ms) }
  stepped = Device { ..cam, booted: 100 * ms }
  bench.congest(stepped, host, 12_000, delay: 0)
  expect fate(bench.sample(stepped, rig, 12_600 * ms)) == "kept"
  expect bench.measure(stepped, rig, at_ms: 12_600).is_right(within_us: 101_000)
}

test "a new pair is spared by its first sample, or by one that's on its line" {
  var bench = Bench()
  bench.stream([(cam, host)], 0, 10_000)
  if each(true, false) { _ = bench.sample(rig, host, 10_000 * ms) }
  bench.congest(cam, host, 10_000, delay: 20 * ms)
  _ = bench.sample(rig, host, 10_600 * ms)
  expect bench.measure(rig, host, at_ms: 10_600).is_right(within_us: 255_000)
}
