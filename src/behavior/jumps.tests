// What a jump does to the pair that sees it, and to the other pairs of its clocks.
import ./bench { Bench, fate }
import ./devices { Device, cam, host, imu, ms, rig, us, wide_devices, wide_rig }

test "a reset that lands near where the counter would have been is noticed by the link" {
  var bench = Bench()
  bench.stream([(imu, host)], 0, 10_000, :noisy)
  shift = each(-100, -5, 5, 100) * ms
  rebooted = Device { ..imu, booted: shift }

  bench.stream([(rebooted, host)], 10_000, 11_000, :noisy)
  expect bench.measure(rebooted, host, at_ms: 11_000).is_right(within_us: 260_000)
  bench.stream([(rebooted, host)], 11_000, 18_000, :noisy)
  expect bench.registry.clocks["imu"].epoch == 0
  expect bench.measure(rebooted, host, at_ms: 18_000).is_right(within_us: 150)
}

test "a jump leaves the clock's other links in use, until a tool announces the reset" {
  var bench = Bench()
  bench.stream([(cam, host), (rig, cam)], 0, 10_000, :noisy)
  rebooted = Device { ..cam, booted: -100 * ms }
  expect fate(bench.sample(rebooted, host, 10_000 * ms)) == "jump"
  bench.stream([(rebooted, host)], 10_000, 14_000, :noisy)
  expect bench.measure(rig, host, at_ms: 14_000).hops == 2

  bench.tell("reset cam")
  expect bench.reply(rig, host) == "error no_route"
}

test "after a jump, a pair that hasn't been sampled since gives no answer that looks exact" {
  var bench = Bench()
  bench.stream([(cam, host), (rig, cam)], 0, 10_000, :noisy)
  rebooted = Device { ..cam, booted: -100 * ms }
  expect fate(bench.sample(rebooted, host, 10_000 * ms)) == "jump"
  bench.stream([(rebooted, host)], 10_000, 14_000, :noisy)
  expect bench.measure(rig, host, at_ms: 14_000).is_right(within_us: 360_000, hops: 2)
}

test "after a jump, the pair that saw it is preferred to one from before it" {
  var bench = Bench()
  bench.stream([(cam, host), (host, cam)], 0, 10_000, :noisy)
  rebooted = Device { ..cam, booted: -100 * ms }
  expect fate(bench.sample(rebooted, host, 10_000 * ms)) == "jump"
  expect bench.measure(rebooted, host, at_ms: 10_000).late == 0
}

test "a jump adds its size, as well as the longest delay, to the error of another pair" {
  var bench = Bench([cam, wide_rig, host])
  bench.stream([(cam, host), (cam, wide_rig)], 0, 4000)
  stepped = Device { ..cam, booted: -400 * ms }
  bench.now = 4200 * ms
  expect fate(bench.sample(stepped, host, 4000 * ms)) == "jump"
  found = bench.measure(stepped, wide_rig, at_ms: 4200)
  expect (found.late.abs() / us - 400_000).abs() < 100 and found.error >= 650 * ms
}

test "a pair that's too new to notice a jump isn't fitted across one that another pair saw" {
  var bench = Bench()
  bench.stream([(cam, host)], 0, 9000, :noisy)
  bench.stream([(cam, host), (rig, cam)], 9000, 10_000, :noisy)
  rebooted = Device { ..cam, booted: -100 * ms }
  bench.stream([(rebooted, host), (rig, rebooted)], 10_000, 14_000, :noisy)
  expect bench.measure(rig, rebooted, at_ms: 14_000).is_right(within_us: 50, hops: 1)
}

test "one device's jump costs another's fit nothing, once it has been sampled again" {
  var bench = Bench()
  bench.stream([(cam, host), (imu, host), (rig, imu)], 0, 10_000, :noisy)
  rebooted = Device { ..cam, booted: -100 * ms }
  expect fate(bench.sample(rebooted, host, 10_000 * ms)) == "jump"
  expect bench.measure(rig, imu, at_ms: 10_000).is_right(within_us: 150, hops: 1)
  bench.stream([(imu, host)], 10_000, 10_400, :noisy)
  expect bench.measure(imu, host, at_ms: 10_400).is_right(within_us: 150, hops: 1)
}

test "the first trip after a step back is a jump, which puts the clock's other pairs in doubt" {
  var bench = Bench(wide_devices, seed: each(0..5))
  for _ in 0..300 {
    _ = bench.send_frame(cam, wide_rig, out: none, back: 0)
    _ = bench.send_frames(1, out: ms, back: ms)
  }

  stepped = Device { ..cam, booted: 100 * ms }
  expect bench.send_frames(2, out: ms, back: ms, stepped) == ["jump", "late"]
  found = bench.measure(stepped, wide_rig)
  expect (found.late + 100 * ms).abs() < 100 * us and found.error >= 350 * ms
}

test "after a jump, a pair is unbounded until it has new trips" {
  var bench = Bench(seed: each(0..5))
  _ = bench.send_frames(300, out: ms, back: ms)
  stepped = Device { ..cam, booted: 100 * ms }
  expect bench.send_frames(30, out: ms, back: ms, stepped)[0] == "jump"
  expect bench.reply(stepped, host, "bounded") == "error unbounded"
  _ = bench.send_frames(120, out: ms, back: ms, stepped)
  expect bench.measure(stepped, host, "bounded").late.abs() < 100 * us
}
