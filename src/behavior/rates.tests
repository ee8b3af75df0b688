// Pairs whose clocks don't run at their declared rates.
import random
import ./bench { Bench, fate }
import ./devices { Device, cam, host, ms, rig, wide_imu, wide_rig }

test "a pair whose rates are 1% apart takes samples, but is refused from its eighth" {
  var bench = Bench([])
  for name in ["a", "b"] { expect bench.ask("clock {name} 1000000 32") == "ok" }
  for n in 0..10 {
    bench.now = n * 250 * ms
    expect bench.ask("sample a {n * 252_500} b {n * 250_000}")
      == "ok sample=kept source=steady target=steady"
    expect (bench.ask("translate a 0 b") == "error off_rate") == (n >= 7)
    expect bench.ask("translate a 0 b bounded")
      == if n >= 7 { "error off_rate" } else { "error unbounded" }
  }
}

test "a clock that's declared at the wrong rate is refused, until it's declared at the right one" {
  fifth = Device { ..cam, name: "fifth" }
  var bench = Bench([cam, wide_rig, wide_imu, host, fifth])
  real = Device { ..wide_imu, hertz: 32_000, ppm: 0 }
  bench.stream([(real, host), (cam, host), (wide_rig, fifth)], 0, 4000)
  for (from, to) in [(real, host), (host, real), (real, cam)] {
    expect bench.reply(from, to, at_ms: 4000) == "error off_rate"
  }

  expect bench.reply(real, wide_rig, at_ms: 4000) == "error no_route"
  own = bench.translate("imu 12345 imu")
  expect own.tick == 12_345 and own.error == 0
  expect bench.measure(cam, host, at_ms: 4000).is_right(within_us: 999)

  bench.tell("forget imu")
  bench.declare(real)
  bench.stream([(real, host)], 4000, 8000)
  expect bench.measure(real, host, at_ms: 8000).is_right(within_us: 999)
}

test "a clock that's 1% off is refused, and one that's 1,500 ppm off is followed" {
  var bench = Bench([wide_imu, host])
  real = Device { ..wide_imu, ppm: each(10_000, -10_000, 1500, -1500) }
  bench.stream([(real, host)], 0, 4000)
  if real.ppm.abs() == 1500 {
    expect bench.measure(real, host, at_ms: 4000).is_right(within_us: 999)
  } else {
    expect bench.reply(real, host, at_ms: 4000) == "error off_rate"
  }
}

test "in 95 runs of 100, random delays are never taken for a wrong rate" {
  var rng = random.new(7), clean_runs = 0
  for _ in 0..100 {
    var bench = Bench([cam, host]), is_clean = true
    for now_ms in 0..25_000 by 250 {
      delay = (-5e6 * (1.0 - rng.float()).ln()).to_int_clamped()
      _ = bench.sample(cam, host, now_ms * ms, delay)
      if bench.reply(cam, host, at_ms: now_ms + delay.ceil_div(ms)) == "error off_rate" {
        is_clean = false
      }
    }

    if is_clean { clean_runs += 1 }
  }

  expect clean_runs >= 95
}

test "a chain goes round a pair that's off rate, though that has less error" {
  var bench = Bench([cam, wide_rig, host])
  _ = bench.sample(cam, wide_rig, 0)
  for n in 0..16 { _ = bench.sample(cam, host, n * 250 * ms, back: n * ms) }
  expect bench.reply(cam, host, at_ms: 4000) == "error off_rate"
  _ = bench.sample(wide_rig, host, 4000 * ms)
  expect bench.measure(cam, host, at_ms: 4000).is_right(within_us: 520_000, hops: 2)
}

test "a pair is used again once its samples no longer show a wrong rate" {
  var bench = Bench([cam, host])
  for n in 0..16 { _ = bench.sample(cam, host, n * 250 * ms, back: n * ms) }
  expect bench.reply(cam, host, at_ms: 4000) == "error off_rate"
  expect fate(bench.sample(cam, host, 4000 * ms)) == "kept"
  expect bench.measure(cam, host, at_ms: 4000).is_right(within_us: 30_000)
}

test "a new fit that spans a step is refused while that looks like a wrong rate" {
  var bench = Bench([cam, rig])
  for now_ms in [0, 500, 750, 1000] { _ = bench.sample(rig, cam, now_ms * ms) }
  stepped = Device { ..rig, booted: 20 * ms }
  for now_ms in [5250, 6250, 6500, 6750] { _ = bench.sample(stepped, cam, now_ms * ms) }
  expect bench.reply(stepped, cam, at_ms: 7000) == "error off_rate"

  // The fit rests on the samples from before the step until they leave it.
  bench.stream([(stepped, cam)], 7000, 12_000)
  expect bench.measure(stepped, cam, at_ms: 12_000).is_right(within_us: 20_000)
  bench.stream([(stepped, cam)], 12_000, 40_000)
  expect bench.measure(stepped, cam, at_ms: 40_000).is_right(within_us: 50)
}

test "a suspected reset comes before a wrong rate, and a real one discards the pair" {
  var bench = Bench([cam, wide_imu, host])
  real = Device { ..wide_imu, ppm: 10_000 }
  bench.stream([(real, host)], 0, 4000)
  rebooted = Device { ..real, booted: 4000 * ms }
  _ = bench.sample(rebooted, host, 4000 * ms)
  expect bench.reply(rebooted, host, at_ms: 4000) == "error reset_suspected"

  bench.stream([(rebooted, cam)], 4000, 5000)
  expect bench.reply(rebooted, host, at_ms: 5000) == "error no_route"
  bench.stream([(rebooted, host)], 5000, 6000)
  expect bench.measure(rebooted, host, at_ms: 6000).is_right(within_us: 260_000)
}

type RatePpm = Int where -40_000 <= it <= 40_000

// The odd clock is either end of its pair. A slow one falls behind until it's taken to have reset.
test "whatever a clock's rate, an answer is refused or within its error" (
  rate: RatePpm,
  is_source: Bool,
  is_coarse: Bool,
) {
  sheet = if is_coarse { wide_imu } else { wide_rig }
  odd = Device { ..sheet, ppm: rate }
  var bench = Bench([cam, sheet, host])
  pairs = [if is_source { (odd, host) } else { (host, odd) }, (cam, host)]
  for now_ms in 200..=14_000 by 200 {
    bench.stream(pairs, now_ms - 200, now_ms)
    for (from, to) in [(odd, host), (cam, odd)] {
      reply = bench.reply(from, to, at_ms: now_ms)
      if reply.starts_with("ok ") {
        expect bench.measure(from, to, at_ms: now_ms).is_right(within_us: 600_000)
      }

      if rate.abs() <= 1990 { expect reply.starts_with("ok ") }
      if rate.abs() >= 2200 and now_ms == 4000 { expect reply == "error off_rate" }
    }
  }
}
