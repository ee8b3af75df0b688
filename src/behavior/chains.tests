// Which chain a translation takes, and the order of its answers.
import /src/units { second }
import ./bench { Bench, fate, field, number }
import ./devices { cam, host, imu, ms, rig, us, wide_devices, wide_imu }

test "every clock translates to every other, along links in either direction" {
  var bench = Bench()
  bench.stream([(cam, host), (imu, host), (rig, cam)], 0, 40_000, :noisy)
  for from in [cam, imu, host, rig] {
    for to in [cam, imu, host, rig] {
      expect bench.measure(from, to, at_ms: 40_000).is_right(within_us: 300)
    }
  }

  expect bench.measure(host, cam, at_ms: 40_000).is_right(within_us: 50, hops: 1)
  expect bench.measure(imu, rig, at_ms: 40_000).is_right(within_us: 300, hops: 3)
}

test "clocks that no chain joins aren't translated" {
  var bench = Bench()
  bench.stream([(cam, host), (imu, rig)], 0, 3000, :noisy)
  expect bench.reply(cam, imu, at_ms: 3000) == "error no_route"
}

test "a chain that's exact is preferred to a direct link that's noisy" {
  var bench = Bench()
  for n in 0..40 {
    _ = bench.sample(cam, host, n * 250 * ms)
    _ = bench.sample(rig, host, n * 250 * ms)
    _ = bench.sample(cam, rig, n * 250 * ms, back: n * 7 % 11 * ms)
  }

  expect bench.measure(cam, rig, at_ms: 10_000).is_right(within_us: 50, hops: 2)
}

test "a chain that's fresh is preferred to a direct link that's stale" {
  var bench = Bench()
  bench.stream([(cam, host), (rig, host), (cam, rig)], 0, 10_000, :noisy)
  expect bench.measure(cam, rig, at_ms: 10_000).is_right(within_us: 50, hops: 1)
  bench.stream([(cam, host), (rig, host)], 10_000, 100_000, :noisy)
  expect bench.measure(cam, rig, at_ms: 100_000).is_right(within_us: 100, hops: 2)
}

test "a link whose error is too large to rank is still worse than a fresh chain" {
  var bench = Bench()
  _ = bench.sample(host, cam, 0)

  // Its error is now just over 2^32 microseconds.
  later_ms = 1_073_690_000
  for source in [cam, host] {
    expect fate(bench.sample(source, rig, later_ms * ms)) == "kept"
  }

  expect bench.registry.clocks["cam"].epoch == 0
  expect bench.measure(host, cam, at_ms: later_ms).is_right(within_us: 501_000, hops: 2)
}

test "a sound chain is preferred to a link that may have jumped" {
  var bench = Bench()
  bench.stream([(cam, host), (rig, host), (cam, rig)], 0, 10_000, :noisy)
  expect bench.measure(cam, rig, at_ms: 10_000).is_right(within_us: 50, hops: 1)
  for n in 0..3 {
    expect fate(bench.sample(cam, rig, (10_000 + n * 250) * ms, back: 20 * ms)) == "late"
  }

  // The chain shares the link's clocks, so it's only known to be sound once it has been sampled.
  expect bench.measure(cam, rig, at_ms: 10_600).is_right(within_us: 20_050, hops: 1)
  for source in [cam, rig] { _ = bench.sample(source, host, 10_600 * ms) }
  expect bench.measure(cam, rig, at_ms: 10_600).is_right(within_us: 50, hops: 2)
}

test "a later tick is never translated to an earlier one, across wraps and along a chain" {
  var bench = Bench()
  bench.stream([(cam, host), (imu, host), (rig, cam)], 0, 10_000, :noisy)
  (from, to) = each((imu, rig), (rig, imu), (cam, imu))
  period = from.period()
  var last = (i128.min_value(), i128(0))
  for step in -2000..2000 {
    count = period + step
    reply = bench.ask("translate {from.name} {count % period} {to.name} wraps={count / period}")
    position = (number(reply, "wraps"), number(reply, "tick"))
    expect position >= last
    last = position
  }
}

test "within one model, a later tick never translates to an earlier one, as trips move the line" {
  var bench = Bench(wide_devices), seen = Map<Text, List<(i128, u64)>>()
  (from, to) = each((wide_imu, host), (host, wide_imu))
  for frame in 0..300 {
    _ = bench.send_frame(wide_imu, host, out: 4 * ms - frame * 10 * us, back: ms)
    bench.frame += 1
    tick = from.tick(5 * second + bench.rng.below(100 * us))
    reply = bench.ask("translate {from.name} {tick} {to.name} wraps=0")
    found = field(reply, "tick").to_u64() else panic("a number")
    seen.get_or_insert(field(reply, "model"), []).push((tick, found))
  }

  for _, results in seen {
    expect results.sorted().map(result => result.1).is_sorted()
    expect results.all(a => results.all(b => a.0 != b.0 or a.1 == b.1))
  }
}
