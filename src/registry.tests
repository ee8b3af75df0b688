import random
import ./behavior/bench { Bench, fate, field, number }
import ./behavior/devices { Device, cam, host, imu, ms, rig, us, usual_devices, wide_imu, wide_rig }

test "every clock translates to every other, along links in either direction" {
  var bench = Bench()
  bench.stream([(cam, host), (imu, host), (rig, cam)], 0, 40_000, :noisy)
  for from in [cam, imu, host, rig] {
    for to in [cam, imu, host, rig] {
      expect bench.measure(from, to, at_ms: 40_000).is_right(within_us: 300)
    }
  }

  expect bench.measure(host, cam, at_ms: 40_000).is_right(within_us: 50, hops: 1)
  expect bench.measure(imu, rig, at_ms: 40_000).is_right(within_us: 300, hops: 3)
}

test "clocks that no chain joins aren't translated" {
  var bench = Bench()
  bench.stream([(cam, host), (imu, rig)], 0, 3000, :noisy)
  expect bench.reply(cam, imu, at_ms: 3000) == "error no_route"
}

test "a chain that's exact is preferred to a direct link that's noisy" {
  var bench = Bench()
  for n in 0..40 {
    _ = bench.sample(cam, host, n * 250 * ms)
    _ = bench.sample(rig, host, n * 250 * ms)
    _ = bench.sample(cam, rig, n * 250 * ms, back: n * 7 % 11 * ms)
  }

  expect bench.measure(cam, rig, at_ms: 10_000).is_right(within_us: 50, hops: 2)
}

test "a chain that's fresh is preferred to a direct link that's stale" {
  var bench = Bench()
  bench.stream([(cam, host), (rig, host), (cam, rig)], 0, 10_000, :noisy)
  expect bench.measure(cam, rig, at_ms: 10_000).is_right(within_us: 50, hops: 1)
  bench.stream([(cam, host), (rig, host)], 10_000, 100_000, :noisy)
  expect bench.measure(cam, rig, at_ms: 100_000).is_right(within_us: 100, hops: 2)
}

test "a link whose error is too large to rank is still worse than a fresh chain" {
  var bench = Bench()
  _ = bench.sample(host, cam, 0)

  // Its error is now just over 2^32 microseconds.
  later_ms = 1_073_690_000
  for source in [cam, host] {
    expect fate(bench.sample(source, rig, later_ms * ms)) == "kept"
  }

  expect bench.registry.clocks["cam"].epoch == 0
  expect bench.measure(host, cam, at_ms: later_ms).is_right(within_us: 501_000, hops: 2)
}

test "a reset that's seen on one link retires the clock's other links" {
  var bench = Bench()
  bench.stream([(cam, host), (rig, cam)], 0, 10_000, :noisy)
  rebooted = Device { ..cam, start: 0, booted: 11_000 * ms }
  bench.stream([(rebooted, host)], 12_000, 16_000, :noisy)
  expect bench.measure(rebooted, host, at_ms: 16_000).is_right(within_us: 50, hops: 1)
  expect bench.reply(rig, host, at_ms: 16_000) == "error no_route"

  bench.stream([(rig, rebooted)], 16_000, 20_000, :noisy)
  expect bench.measure(rig, host, at_ms: 20_000).is_right(within_us: 50, hops: 2)
}

test "a reset of either clock discards every earlier sample and trip, and keeps the next" {
  var bench = Bench(), fresh = Bench()
  for n in 0..10 { _ = bench.sample(cam, host, n * 250 * ms, out: ms) }
  bench.reset(each("cam", "host"), 2500 * ms)

  // The pair is then just like one that was never sampled before.
  fresh.registry.clocks = bench.registry.clocks
  for n in 16..24 {
    expect fate(bench.sample(cam, host, n * 250 * ms, out: ms)) == "kept"
    _ = fresh.sample(cam, host, n * 250 * ms, out: ms)
    expect bench.registry == fresh.registry
  }

  expect bench.reply(cam, host, "bounded", at_ms: 6000).starts_with("ok ")
}

test "a link whose source or target has been reset is left out of chains, in both directions" {
  var bench = Bench()
  old_link = each((cam, rig), (rig, cam))
  bench.stream([(cam, host), old_link], 0, 10_000, :noisy)
  if each(true, false) { bench.reset("cam", 11_000 * ms) }
  rebooted = Device { ..cam, start: 0, booted: 11_000 * ms }
  bench.stream([(rebooted, host)], 12_000, 16_000, :noisy)

  (from, to) = each((rig, host), (host, rig), (rig, rebooted), (rebooted, rig))
  expect bench.reply(from, to, at_ms: 16_000) == "error no_route"
}

test "a clock that may have been reset can't be either end of a chain, but can be inside one" {
  var bench = Bench()
  bench.stream([(cam, host), (rig, cam)], 0, 10_000, :noisy)
  now = 10_000 * ms
  rebooted = Device { ..cam, start: 0, booted: now }
  expect field(bench.sample(rebooted, host, now), "source") == "suspect"

  (from, to) = each((cam, host), (host, cam), (rig, cam), (cam, rig))
  expect bench.reply(from, to, each("", "wraps=0")) == "error reset_suspected"
  expect bench.measure(rig, host, at_ms: 10_000).is_right(within_us: 100, hops: 2)
}

test "a sound chain is preferred to a link that may have jumped" {
  var bench = Bench()
  bench.stream([(cam, host), (rig, host), (cam, rig)], 0, 10_000, :noisy)
  expect bench.measure(cam, rig, at_ms: 10_000).is_right(within_us: 50, hops: 1)
  for n in 0..3 {
    expect fate(bench.sample(cam, rig, (10_000 + n * 250) * ms, back: 20 * ms)) == "late"
  }

  // The chain shares the link's clocks, so it's only known to be sound once it has been sampled.
  expect bench.measure(cam, rig, at_ms: 10_600).is_right(within_us: 20_050, hops: 1)
  for source in [cam, rig] { _ = bench.sample(source, host, 10_600 * ms) }
  expect bench.measure(cam, rig, at_ms: 10_600).is_right(within_us: 50, hops: 2)
}

test "two devices that restart together are both noticed" {
  var bench = Bench()
  first_cam = Device { ..cam, start: 0 }
  bench.stream([(first_cam, rig)], 0, 5000, :noisy)
  second_cam = Device { ..first_cam, booted: 6000 * ms }
  second_rig = Device { ..rig, booted: 6000 * ms - 300_000 }
  bench.stream([(second_cam, second_rig)], 6100, 10_000, :noisy)
  expect bench.registry.clocks["cam"].epoch == 1 and bench.registry.clocks["rig"].epoch == 1
  expect bench.measure(second_cam, second_rig, at_ms: 10_000).is_right(within_us: 50, hops: 1)
}

test "a later tick is never translated to an earlier one, across wraps and along a chain" {
  var bench = Bench()
  bench.stream([(cam, host), (imu, host), (rig, cam)], 0, 10_000, :noisy)
  (from, to) = each((imu, rig), (rig, imu), (cam, imu))
  period = from.period()
  var last = (i128.min_value(), i128(0))
  for step in -2000..2000 {
    count = period + step
    reply = bench.ask("translate {from.name} {count % period} {to.name} wraps={count / period}")
    position = (number(reply, "wraps"), number(reply, "tick"))
    expect position >= last
    last = position
  }
}

test "a reset that lands near where the counter would have been is noticed by the link" {
  var bench = Bench()
  bench.stream([(imu, host)], 0, 10_000, :noisy)
  shift = each(-100, -5, 5, 100) * ms
  rebooted = Device { ..imu, booted: shift }

  bench.stream([(rebooted, host)], 10_000, 11_000, :noisy)
  expect bench.measure(rebooted, host, at_ms: 11_000).is_right(within_us: 260_000)
  bench.stream([(rebooted, host)], 11_000, 18_000, :noisy)
  expect bench.registry.clocks["imu"].epoch == 0
  expect bench.measure(rebooted, host, at_ms: 18_000).is_right(within_us: 150)
}

test "a jump leaves the clock's other links in use, until a tool announces the reset" {
  var bench = Bench()
  bench.stream([(cam, host), (rig, cam)], 0, 10_000, :noisy)
  rebooted = Device { ..cam, booted: -100 * ms }
  expect fate(bench.sample(rebooted, host, 10_000 * ms)) == "jump"
  bench.stream([(rebooted, host)], 10_000, 14_000, :noisy)
  expect bench.measure(rig, host, at_ms: 14_000).hops == 2

  bench.tell("reset cam")
  expect bench.reply(rig, host) == "error no_route"
}

test "after a jump, a pair that hasn't been sampled since gives no answer that looks exact" {
  var bench = Bench()
  bench.stream([(cam, host), (rig, cam)], 0, 10_000, :noisy)
  rebooted = Device { ..cam, booted: -100 * ms }
  expect fate(bench.sample(rebooted, host, 10_000 * ms)) == "jump"
  bench.stream([(rebooted, host)], 10_000, 14_000, :noisy)
  expect bench.measure(rig, host, at_ms: 14_000).is_right(within_us: 360_000, hops: 2)
}

test "after a jump, the pair that saw it is preferred to one from before it" {
  var bench = Bench()
  bench.stream([(cam, host), (host, cam)], 0, 10_000, :noisy)
  rebooted = Device { ..cam, booted: -100 * ms }
  expect fate(bench.sample(rebooted, host, 10_000 * ms)) == "jump"
  expect bench.measure(rebooted, host, at_ms: 10_000).late == 0
}

test "a jump adds its size, as well as the longest delay, to the error of another pair" {
  var bench = Bench([cam, wide_rig, host])
  bench.stream([(cam, host), (cam, wide_rig)], 0, 4000)
  stepped = Device { ..cam, booted: -400 * ms }
  bench.now = 4200 * ms
  expect fate(bench.sample(stepped, host, 4000 * ms)) == "jump"
  found = bench.measure(stepped, wide_rig, at_ms: 4200)
  expect (found.late.abs() / us - 400_000).abs() < 100 and found.error >= 650 * ms
}

test "a pair that's too new to notice a jump isn't fitted across one that another pair saw" {
  var bench = Bench()
  bench.stream([(cam, host)], 0, 9000, :noisy)
  bench.stream([(cam, host), (rig, cam)], 9000, 10_000, :noisy)
  rebooted = Device { ..cam, booted: -100 * ms }
  bench.stream([(rebooted, host), (rig, rebooted)], 10_000, 14_000, :noisy)
  expect bench.measure(rig, rebooted, at_ms: 14_000).is_right(within_us: 50, hops: 1)
}

test "one device's jump costs another's fit nothing, once it has been sampled again" {
  var bench = Bench()
  bench.stream([(cam, host), (imu, host), (rig, imu)], 0, 10_000, :noisy)
  rebooted = Device { ..cam, booted: -100 * ms }
  expect fate(bench.sample(rebooted, host, 10_000 * ms)) == "jump"
  expect bench.measure(rig, imu, at_ms: 10_000).is_right(within_us: 150, hops: 1)
  bench.stream([(imu, host)], 10_000, 10_400, :noisy)
  expect bench.measure(imu, host, at_ms: 10_400).is_right(within_us: 150, hops: 1)
}

test "while a step back is only late, the clock's older pair gives no answer that looks exact" {
  var bench = Bench([cam, wide_rig, host])
  bench.stream([(cam, host), (cam, wide_rig), (wide_rig, host)], 0, 10_000)
  stepped = Device { ..cam, booted: 100 * ms }
  for now_ms in 10_100..=13_000 by 100 {
    bench.stream([(stepped, host), (wide_rig, host)], now_ms - 100, now_ms)
    if now_ms < 11_000 { continue }
    for to in [host, wide_rig] {
      expect bench.measure(stepped, to, at_ms: now_ms).error >= 99 * ms
    }

    expect bench.measure(wide_rig, host, at_ms: now_ms).is_right(within_us: 999, hops: 1)
  }
}

test "congestion on one pair widens the error of another until it ends" {
  var bench = Bench([cam, wide_rig, host])
  bench.stream([(cam, host), (wide_rig, host)], 0, 10_000)
  bench.stream([(cam, host)], 10_000, 11_500, delay: 20 * ms)
  during = bench.measure(wide_rig, host, at_ms: 11_500)
  expect during.late.abs() < ms and during.error >= 19 * ms

  bench.stream([(cam, host)], 11_500, 12_000, delay: 20 * ms)
  bench.stream([(cam, host)], 12_000, 12_500)
  expect bench.measure(wide_rig, host, at_ms: 12_500).is_right(within_us: 999)
}

test "congestion on one pair spares another that goes on being sampled" {
  var bench = Bench([cam, wide_rig, host])
  bench.stream([(cam, host), (wide_rig, host)], 0, 10_000)
  for now_ms in 10_100..=12_000 by 100 {
    bench.stream([(wide_rig, host)], now_ms - 100, now_ms)
    bench.stream([(cam, host)], now_ms - 100, now_ms, delay: 20 * ms)
    if now_ms < 11_000 { continue }
    expect bench.measure(wide_rig, host, at_ms: now_ms).is_right(within_us: 999)
    expect bench.measure(cam, host, at_ms: now_ms).error >= 19 * ms
  }
}

// Makes the pair late in three slots, whose first sample arrives at `from_ms` plus the delay.
fn Bench.congest(edit self, source: Device, target: Device, from_ms: Int, delay: Int) {
  for n in 0..3 {
    expect fate(@sample(source, target, (from_ms + n * 250) * ms, delay)) == "late"
  }
}

test "of several late pairs, a pair's own included, only the largest amount counts, and only next to it" {
  var bench = Bench()
  bench.stream([(cam, host), (imu, host), (rig, imu)], 0, 10_000)
  bench.congest(cam, host, 10_000, delay: 50 * ms)
  expect bench.measure(rig, imu, at_ms: 10_600).error < ms

  bench.congest(imu, host, 10_600, delay: 20 * ms)
  expect bench.measure(cam, host, at_ms: 11_200).error / ms == 50
  expect bench.measure(imu, host, at_ms: 11_200).error / ms == 50
  expect bench.measure(rig, imu, at_ms: 11_200).error / ms == 20
}

test "a pair is spared by a sample that arrives over the longest delay after the first late one" {
  var bench = Bench()
  bench.stream([(cam, host), (rig, host)], 0, 10_000)
  expect fate(bench.sample(cam, host, 10_000 * ms, back: 20 * ms)) == "late"
  expect fate(bench.sample(cam, host, 10_100 * ms, back: 10 * ms)) == "late"
  (arrival, is_spared) = each((10_270 * ms, false), (10_270 * ms + 1, true))
  _ = bench.sample(rig, host, arrival)

  // The delays vary, so the run outlasts the sixteen slots that the pair remembers.
  for n in 0..10 {
    from_ms = 10_500 + n * 750
    bench.congest(cam, host, from_ms, delay: (20 + n * 5) * ms)
    expect (bench.measure(rig, host, at_ms: from_ms + 700).error < ms) == is_spared
  }
}

test "lateness widens nothing once the late pair is discarded" {
  var bench = Bench()
  bench.stream([(cam, host), (rig, host)], 0, 10_000)
  bench.congest(cam, host, 10_000, delay: 20 * ms)
  expect bench.measure(rig, host, at_ms: 10_600).error >= 20 * ms

  rebooted = Device { ..cam, start: 0, booted: 10_600 * ms }
  match each(0..3) {
    0 => bench.tell("forget cam")
    1 => bench.reset("cam", 10_600 * ms)
    else => bench.stream([(rebooted, imu)], 10_600, 11_000)
  }

  expect bench.measure(rig, host, at_ms: 11_000).is_right(within_us: 50)
}

test "a pair that's too new to notice a step isn't spared by a sample that's off its line" {
  var bench = Bench()
  bench.stream([(cam, host)], 0, 10_000)
  for n in 0..7 { _ = bench.sample(cam, rig, (10_000 + n * 250) * ms) }
  stepped = Device { ..cam, booted: 100 * ms }
  bench.congest(stepped, host, 12_000, delay: 0)
  expect fate(bench.sample(stepped, rig, 12_600 * ms)) == "kept"
  expect bench.measure(stepped, rig, at_ms: 12_600).is_right(within_us: 101_000)
}

test "a new pair is spared by its first sample, or by one that's on its line" {
  var bench = Bench()
  bench.stream([(cam, host)], 0, 10_000)
  if each(true, false) { _ = bench.sample(rig, host, 10_000 * ms) }
  bench.congest(cam, host, 10_000, delay: 20 * ms)
  _ = bench.sample(rig, host, 10_600 * ms)
  expect bench.measure(rig, host, at_ms: 10_600).is_right(within_us: 255_000)
}

test "a clock that's declared at the wrong rate is refused, until it's declared at the right one" {
  fifth = Device { ..cam, name: "fifth" }
  var bench = Bench([cam, wide_rig, wide_imu, host, fifth])
  real = Device { ..wide_imu, hertz: 32_000, ppm: 0 }
  bench.stream([(real, host), (cam, host), (wide_rig, fifth)], 0, 4000)
  for (from, to) in [(real, host), (host, real), (real, cam)] {
    expect bench.reply(from, to, at_ms: 4000) == "error off_rate"
  }

  expect bench.reply(real, wide_rig, at_ms: 4000) == "error no_route"
  own = bench.translate("imu 12345 imu")
  expect own.tick == 12_345 and own.error == 0
  expect bench.measure(cam, host, at_ms: 4000).is_right(within_us: 999)

  bench.tell("forget imu")
  bench.declare(real)
  bench.stream([(real, host)], 4000, 8000)
  expect bench.measure(real, host, at_ms: 8000).is_right(within_us: 999)
}

test "a clock that's 1% off is refused, and one that's 1,500 ppm off is followed" {
  var bench = Bench([wide_imu, host])
  real = Device { ..wide_imu, ppm: each(10_000, -10_000, 1500, -1500) }
  bench.stream([(real, host)], 0, 4000)
  if real.ppm.abs() == 1500 {
    expect bench.measure(real, host, at_ms: 4000).is_right(within_us: 999)
  } else {
    expect bench.reply(real, host, at_ms: 4000) == "error off_rate"
  }
}

test "in 95 runs of 100, random delays are never taken for a wrong rate" {
  var rng = random.new(7), clean_runs = 0
  for _ in 0..100 {
    var bench = Bench([cam, host]), is_clean = true
    for now_ms in 0..25_000 by 250 {
      delay = (-5e6 * (1.0 - rng.float()).ln()).to_int_clamped()
      _ = bench.sample(cam, host, now_ms * ms, delay)
      if bench.reply(cam, host, at_ms: now_ms + delay.ceil_div(ms)) == "error off_rate" {
        is_clean = false
      }
    }

    if is_clean { clean_runs += 1 }
  }

  expect clean_runs >= 95
}

test "a chain goes round a pair that's off rate, though that has less error" {
  var bench = Bench([cam, wide_rig, host])
  _ = bench.sample(cam, wide_rig, 0)
  for n in 0..16 { _ = bench.sample(cam, host, n * 250 * ms, back: n * ms) }
  expect bench.reply(cam, host, at_ms: 4000) == "error off_rate"
  _ = bench.sample(wide_rig, host, 4000 * ms)
  expect bench.measure(cam, host, at_ms: 4000).is_right(within_us: 520_000, hops: 2)
}

test "a pair is used again once its samples no longer show a wrong rate" {
  var bench = Bench([cam, host])
  for n in 0..16 { _ = bench.sample(cam, host, n * 250 * ms, back: n * ms) }
  expect bench.reply(cam, host, at_ms: 4000) == "error off_rate"
  expect fate(bench.sample(cam, host, 4000 * ms)) == "kept"
  expect bench.measure(cam, host, at_ms: 4000).is_right(within_us: 30_000)
}

test "a new fit that spans a step is refused while that looks like a wrong rate" {
  var bench = Bench([cam, rig])
  for now_ms in [0, 500, 750, 1000] { _ = bench.sample(rig, cam, now_ms * ms) }
  stepped = Device { ..rig, booted: 20 * ms }
  for now_ms in [5250, 6250, 6500, 6750] { _ = bench.sample(stepped, cam, now_ms * ms) }
  expect bench.reply(stepped, cam, at_ms: 7000) == "error off_rate"

  // The fit rests on the samples from before the step until they leave it.
  bench.stream([(stepped, cam)], 7000, 12_000)
  expect bench.measure(stepped, cam, at_ms: 12_000).is_right(within_us: 20_000)
  bench.stream([(stepped, cam)], 12_000, 40_000)
  expect bench.measure(stepped, cam, at_ms: 40_000).is_right(within_us: 50)
}

test "a suspected reset comes before a wrong rate, and a real one discards the pair" {
  var bench = Bench([cam, wide_imu, host])
  real = Device { ..wide_imu, ppm: 10_000 }
  bench.stream([(real, host)], 0, 4000)
  rebooted = Device { ..real, booted: 4000 * ms }
  _ = bench.sample(rebooted, host, 4000 * ms)
  expect bench.reply(rebooted, host, at_ms: 4000) == "error reset_suspected"

  bench.stream([(rebooted, cam)], 4000, 5000)
  expect bench.reply(rebooted, host, at_ms: 5000) == "error no_route"
  bench.stream([(rebooted, host)], 5000, 6000)
  expect bench.measure(rebooted, host, at_ms: 6000).is_right(within_us: 260_000)
}

type RatePpm = Int where -40_000 <= it <= 40_000

// The odd clock is either end of its pair. A slow one falls behind until it's taken to have reset.
test "whatever a clock's rate, an answer is refused or within its error" (
  rate: RatePpm,
  is_source: Bool,
  is_coarse: Bool,
) {
  sheet = if is_coarse { wide_imu } else { wide_rig }
  odd = Device { ..sheet, ppm: rate }
  var bench = Bench([cam, sheet, host])
  pairs = [if is_source { (odd, host) } else { (host, odd) }, (cam, host)]
  for now_ms in 200..=14_000 by 200 {
    bench.stream(pairs, now_ms - 200, now_ms)
    for (from, to) in [(odd, host), (cam, odd)] {
      reply = bench.reply(from, to, at_ms: now_ms)
      if reply.starts_with("ok ") {
        expect bench.measure(from, to, at_ms: now_ms).is_right(within_us: 600_000)
      }

      if rate.abs() <= 1990 { expect reply.starts_with("ok ") }
      if rate.abs() >= 2200 and now_ms == 4000 { expect reply == "error off_rate" }
    }
  }
}

type RunMs = Int where 0 <= it <= 3000
type SilenceMs = Int where 0 <= it <= 100_000

// The server's own clock always sees a jump of over twice the longest delay, plus 1,000 ppm of any
// silence. A smaller one may need a `reset` request.
type DownMs = Int where 600 <= it <= 5000

type Event = run(RunMs) | silence(SilenceMs) | reboot(is_cam: Bool, DownMs)

data Datagram { source: Device, target: Device, taken: Int, delay: Int, arrival: Int }

// The test knows every true time, and uses none of the server's rules. Datagrams are delayed, lost,
// duplicated and reordered. Half of the readings are prompt.
test "over a bad network, no fit spans a reboot" (events: [Event; 8], seed: u16) {
  var rng = random.new(seed), time = 0, datagrams = List<Datagram>()
  var source = Device { ..cam, start: 0 }, target = Device { ..wide_rig, start: 0 }
  silent_ms = events.sum(event => if event is :silence(length) { Int(length) } else { 0 })
  for event in events[..] + [Event.run(3000), Event.run(3000)] {
    match event {
      :silence(length) => time += length * ms
      :reboot(is_cam, down_ms) => {
        time += down_ms * ms + silent_ms * ms / 1000
        if is_cam { source.booted = time } else { target.booted = time }
      }
      :run(length) => {
        for _ in 0..length / 20 {
          time += 20 * ms
          delay = if rng.chance(0.5) { rng.below(100 * ms) } else { 0 }
          for _ in 0..rng.below(3) {
            arrival = time + delay + rng.below(150 * ms)
            datagrams.push(Datagram { source, target, taken: time, delay, arrival })
          }
        }
      }
    }
  }

  var bench = Bench([source, target]), boots = Map<(Int, Int), (Int, Int)>()
  for sent in datagrams.sorted_by(each => each.arrival) {
    bench.now = sent.arrival
    if fate(bench.sample(sent.source, sent.target, sent.taken, sent.delay)) == "dropped" {
      continue
    }

    // All the samples that reach the link under the same epochs are from the same boots.
    epochs = (bench.registry.clocks["cam"].epoch, bench.registry.clocks["rig"].epoch)
    booted = (sent.source.booted, sent.target.booted)
    expect boots.get_or_insert(epochs, booted) == booted
  }

  // No reset was made up, and six seconds after the last event, the answer is good again.
  expect bench.registry.clocks["cam"].epoch <= events.count(event => event is :reboot(true, _))
  expect bench.registry.clocks["rig"].epoch <= events.count(event => event is :reboot(false, _))
  bench.now = time + 250 * ms
  found = bench.measure(source, target, at_ms: time / ms)
  expect found.late.abs() <= min(found.error, ms)
}

type Node = Int where 0 <= it <= 3
type Slots = Int where 1 <= it <= 12
type OutMs = Int where 0 <= it <= 50
type CongestionMs = Int where 40 <= it <= 100
type StatedUs = Int where 0 <= it <= 2000

type Action =
  | sample(source: Node, target: Node, Slots)
  | trips(source: Node, target: Node, Slots, OutMs)
  | congest(source: Node, target: Node, CongestionMs)
  | state(source: Node, target: Node, StatedUs)
  | wait(SilenceMs)
  | announce(Node)
  | reboot(Node, witness: Node)
  | forget(Node)

// A sample that a pair has taken. It may be neither late nor in line, if the fit is too new to
// tell.
data Heard {
  pair: (Node, Node),
  slot: Int,
  arrival: Int,
  delay: Int,
  is_late: Bool,
  is_in_line: Bool,
  is_trip: Bool,
}

// A registry, beside the truth: its devices, and the pairs that were sampled in their present runs.
type World {
  registry: Registry,
  devices: List<Device> = usual_devices,
  sampled: List<(Node, Node)> = [],
  heard: List<Heard> = [],
  stated: Map<(Node, Node), Int> = Map(),
  now: Int = 0,
}

fn World.new() -> World { World { registry: Bench().registry } }

fn World.sample(
  edit self,
  source: Node,
  target: Node,
  slots: Int,
  delay: Int = 0,
  out: Int? = none,
) {
  if source == target { return }
  for _ in 0..slots {
    @sample_once(source, target, delay, out)
    @now += 250 * ms
  }

  // Just after a jump, a new pair's samples are late, and give it no fit.
  if @heard.any(each => each.pair == (source, target) and not each.is_late) {
    @sampled.push_unique((source, target))
  }
}

fn Device.stamp(self, time: Int) -> Stamp { Stamp { clock: @name, tick: @tick(time) } }

// It's a trip if it has a way out.
fn World.submit(edit self, source: Node, target: Node, delay: Int, out: Int? = none) -> Receipt {
  (from, to) = (@devices[source], @devices[target])
  sent = out.map(leg => to.tick(@now - leg))
  @registry.submit(from.stamp(@now), to.stamp(@now + delay), now: @now + delay, sent)
}

fn World.link_of(self, pair: (Node, Node)) -> Link {
  @registry.links[LinkName { source: @devices[pair.0].name, target: @devices[pair.1].name }]
}

fn World.sample_once(edit self, source: Node, target: Node, delay: Int, out: Int?) {
  (from, to) = (@devices[source], @devices[target])
  before = copy @registry.links.get(LinkName { source: from.name, target: to.name })
  receipt = @submit(source, target, delay, out)
  a = receipt.source.reading() else return
  b = receipt.target.reading() else return

  is_late = receipt.outcome is some(:late)
  var is_in_line = not is_late
  if before is some(link) and link.is_between(a.epoch, b.epoch) and not link.model.is_settled {
    ticks = from.counter().tick_length() + to.counter().tick_length()
    is_in_line = (b.time - link.model.line.target_at(a.time)).abs() <= ms + 2 * ticks
  }

  slot = a.time.floor_div(250 * ms)
  @heard.push(Heard {
    pair: (source, target),
    slot,
    arrival: @now + delay,
    delay,
    is_late,
    is_in_line,
    is_trip: out is not none,
  })
}

// The first sample of each quarter second, since the pair's last one that wasn't late.
fn World.late_run(self, pair: (Node, Node)) -> List<Heard> {
  var run = List<Heard>()
  for each in @heard.filter(each => each.pair == pair) {
    if not each.is_late { run.clear() } else if run.last()?.slot != each.slot { run.push(each) }
  }

  run
}

// How far the pair's error should be widened for lateness, whether that's its own or a neighbor's.
fn World.widening(self, pair: (Node, Node)) -> Int {
  amounts = @sampled.filter_map(other => {
    if not [other.0, other.1].any(node => node == pair.0 or node == pair.1) { return none }
    late = @late_run(other)
    if late.size < 3 { return none }
    is_spared = @heard.any(each => {
      each.pair == pair and each.is_in_line and each.arrival > late[0].arrival + 250 * ms
    })

    if is_spared { none } else { late.last_items(3).map(each => each.delay).min() }
  })

  amounts.max() else 0
}

// Eight of the 128 quarter seconds in the pair's fit have a trip.
fn World.is_bounded(self, pair: (Node, Node)) -> Bool {
  taken = @heard.filter(each => each.pair == pair and not each.is_late)
  slots = Set.of(taken.map(each => each.slot)).keys().sorted()
  slots.last_items(128).count(slot => taken.any(each => each.slot == slot and each.is_trip)) >= 8
}

// The counter comes back a second behind where it would have been.
fn World.restart(edit self, node: Node) {
  @devices[node].start = @devices[node].tick(@now)
  @now += 1000 * ms
  @devices[node].booted = @now
  @sampled.retain(((source, target)) => source != node and target != node)
  @heard.retain(each => each.pair.0 != node and each.pair.1 != node)
}

fn World.act(edit self, action: Action) {
  match action {
    :sample(source, target, slots) => @sample(source, target, slots)
    :trips(source, target, slots, out_ms) => {
      @now += out_ms * ms
      @sample(source, target, slots + 4, out: out_ms * ms)
    }
    :congest(source, target, delay_ms) => {
      @sample(source, target, slots: 12)
      @sample(source, target, slots: 3, delay: delay_ms * ms)
    }
    :state(source, target, delay_us) => if source != target {
      @registry.state_delay(@devices[source].name, @devices[target].name, u64(delay_us * 1000))
      @stated[(source, target)] = delay_us * 1000
    }
    :wait(length) => @now += length / 10 * ms
    :announce(node) => {
      @registry.announce_reset(@devices[node].name, @now)
      @restart(node)
    }
    :reboot(node, witness) => if node != witness {
      @restart(node)
      @sample(node, witness, slots: 3)
    }
    :forget(node) => {
      @registry.forget(@devices[node].name)
      @stated.retain((pair, _) => pair.0 != node and pair.1 != node)
      @restart(node)
      @registry.declare(@devices[node].name, @devices[node].counter())
    }
  }
}

// `error` is in nanoseconds, and so is `shift`, which is how much later its stated delays make the
// answer on the chain's last clock.
data Chain { error: i128, shift: i128 }

// The pair's error for the present tick. A bound has to allow for the stated delay.
fn World.error_of(self, pair: (Node, Node), needs_bound: Bool) -> i128? {
  if needs_bound and not @is_bounded(pair) { return none }
  (device, link) = (@devices[pair.0], @link_of(pair))
  timeline = try @registry.clocks[device.name].timeline
  time = try timeline.time_of_present(device.tick(@now), @now)
  stated = @stated.get(pair) else 0
  half_gap = link.model.line.target_at(time) - link.best_model().line.target_at(time)
  allowance = if needs_bound and stated > 0 { (stated - half_gap).abs() } else { 0 }
  @widening(pair) + link.best_model().error_at(time) + allowance
}

// Tries every chain of up to `hops` sampled pairs.
fn World.chains(self, from: Node, to: Node, hops: Int, needs_bound: Bool) -> List<Chain> {
  if from == to { return [Chain { error: 0, shift: 0 }] }
  if hops == 0 { return [] }
  @sampled.flat_map(((source, target)) => {
    next = if source == from {
      target
    } else if target == from {
      source
    } else {
      return List<Chain>()
    }

    error = @error_of((source, target), needs_bound) else return List<Chain>()
    stated = i128(@stated.get((source, target)) else 0) * (1_000_000 + @devices[to].ppm)
      / (1_000_000 + @devices[target].ppm)
    shift = if source == from { -stated } else { stated }
    @chains(next, to, hops - 1, needs_bound)
      .map(rest => Chain { error: error + rest.error, shift: shift + rest.shift })
  })
}

fn Timeline.time_of_present(self, tick: u64, now: Int) -> Int? { @time_of(try @unwrap(tick, now)) }

test "whatever has happened, the chain with the least error gives the true tick, less any stated delays" (
  actions: [Action; 14],
) {
  needs_bound = each(false, true)
  var world = World(), results = Map<u64, (i128?, u64)>()
  for action in actions {
    world.act(action)
    for a, from in world.devices {
      for b, to in world.devices {
        if a == b { continue }
        stamp = from.stamp(world.now)
        chains = world.chains(a, b, hops: 3, needs_bound)
        least = chains.map(chain => chain.error).min() else {
          is_joined = not world.chains(a, b, hops: 3, needs_bound: false).is_empty()
          expect world.registry.translate(
            stamp, none, to.name, world.now, needs_bound,
          ) fails refusal
            and refusal == if is_joined { Refusal.unbounded } else { Refusal.no_route }
          continue
        }

        found = world.registry.translate(stamp, none, to.name, world.now, needs_bound)

        // Chains are ranked in whole microseconds, at the server's estimate of the present.
        margin = least / 100 + 3000 + to.counter().tick_length()
        error = found.error * 1_000_000_000 / to.hertz
        expect (error - least).abs() <= margin

        // These samples are prompt, so a plain answer is off by its chain's stated delays.
        expect chains.any(chain => {
          shift = if needs_bound { 0 } else { chain.shift }
          due = to.tick(world.now) + (shift * to.hertz).floor_div(1000 * ms)
          miss = (found.tick - due).floor_mod(to.period())
          chain.error - least <= margin and min(miss, to.period() - miss) <= found.error
        })

        // Replies that name one model agree, here on a tick that's the same throughout the test.
        probe =
          world.registry.translate(usual_devices[a].stamp(0), 0, to.name, world.now, needs_bound)
        position = (probe.wraps, probe.tick)
        expect results.get_or_insert(probe.model, position) == position
      }
    }
  }
}

// Expects every translation of the present to be within its error, and `slack` nanoseconds, of the
// truth. Only the `mixed` pairs, whose fits may span a step, can be refused for their rate. Returns
// the largest of the errors, in nanoseconds.
fn World.check_all(self, slack: i128 = 0, mixed: [(Node, Node)] = []) -> i128 {
  off_rate = @sampled.filter(pair => @link_of(pair).model.is_off_rate)
  expect off_rate.all(pair => mixed.has(pair))

  var largest = i128(0)
  for from in @devices {
    for to in @devices {
      found = @registry.translate(from.stamp(@now), none, to.name, @now) catch refusal {
        expect refusal is :no_route or (refusal is :off_rate and not off_rate.is_empty())
        continue
      }

      miss = (i128(found.tick) - to.tick(@now)).abs()
      expect min(miss, to.period() - miss) <= found.error + slack * to.hertz / (1000 * ms)
      largest = max(largest, found.error * 1_000_000_000 / to.hertz)
    }
  }

  largest
}

type Burst = (Node, Node, Slots)
type JumpMs = Int where 20 <= it.abs() <= 200
type Percent = Int where 0 <= it <= 70

// Either clock of one pair jumps, either way. A delay hides part of that from the next sample.
test "once a jump is noticed, no answer is wrong by more than its error, and sampling mends that" (
  before: [Burst; 5],
  source: Node,
  target: Node,
  is_source: Bool,
  jump: JumpMs,
  hidden: Percent,
  after: [Burst; 5],
) {
  if source == target { return }
  var world = World()
  for (a, b, slots) in before { world.sample(a, b, slots) }
  world.sample(source, target, slots: 12)

  world.devices[if is_source { source } else { target }].booted += jump * ms
  var delay = jump.abs() * ms * hidden / 100
  for slot in 1..=20 {
    receipt = world.submit(source, target, delay)
    world.now += 250 * ms
    if receipt.outcome is some(:jump) { break }
    expect slot < 20
    delay = 0
  }

  _ = world.check_all()
  for (a, b, slots) in after {
    for _ in 0..slots {
      world.sample(a, b, slots: 1)
      _ = world.check_all()
    }
  }

  // The first round lets each pair notice the jump for itself.
  for slots in [20, 10] {
    for (a, b) in copy world.sampled { world.sample(a, b, slots) }
  }

  expect world.check_all() < 10 * ms
}

type StepMs = Int where 20 <= it <= 200

// The source steps back or the target steps ahead, which looks like delay. Other pairs may be of
// any age, and may be sampled again or not.
test "after a step's third late quarter second, no answer is wrong by more than its error" (
  before: [Burst; 5],
  source: Node,
  target: Node,
  is_source: Bool,
  step: StepMs,
  after: [Burst; 5],
) {
  if source == target { return }
  var world = World()
  for (a, b, slots) in before { world.sample(a, b, slots) }
  world.sample(source, target, slots: 12)

  (stepped, stepped_at) = (if is_source { source } else { target }, world.now)
  world.devices[stepped].booted += if is_source { step * ms } else { -step * ms }
  too_new = world.sampled.filter(pair => {
    (pair.0 == stepped or pair.1 == stepped) and not world.link_of(pair).model.is_settled
  })

  // The step is measured on one clock and the miss on another, and they're up to 165 ppm apart.
  // Nor can it be measured more exactly than the late pair's fit allows.
  fit = world.link_of((source, target)).model
  started = world.now - world.heard[world.heard.size - 1].slot * 250 * ms
  world.sample(source, target, slots: 3)

  // A slow crystal can put two of those in one of its quarter seconds.
  if world.late_run((source, target)).size == 2 { world.sample(source, target, slots: 1) }
  _ = world.check_all(slack: step * 165 + fit.error_at(world.now - started))
  for (a, b, slots) in after {
    for _ in 0..slots {
      world.sample(a, b, slots: 1)

      // A fit that has settled across the step can't see it, so from there it takes a `reset`.
      if too_new.has((a, b)) {
        link = world.link_of((a, b))
        if link.model.is_settled and link.confirmed_at >= stepped_at { return }
      }

      _ = world.check_all(slack: step * 165 + fit.error_at(world.now - started), mixed: too_new)
    }
  }
}
