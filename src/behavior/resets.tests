// What a reset retires, whether it's noticed or announced.
import random
import ./bench { Bench, fate, field }
import ./devices { Device, cam, host, imu, ms, quarter, rig, us, wide_rig }

test "a reset that's seen on one link retires the clock's other links" {
  var bench = Bench()
  bench.stream([(cam, host), (rig, cam)], 0, 10_000, :noisy)
  rebooted = Device { ..cam, start: 0, booted: 11_000 * ms }
  bench.stream([(rebooted, host)], 12_000, 16_000, :noisy)
  expect bench.measure(rebooted, host, at_ms: 16_000).is_right(within_us: 50, hops: 1)
  expect bench.reply(rig, host, at_ms: 16_000) == "error no_route"

  bench.stream([(rig, rebooted)], 16_000, 20_000, :noisy)
  expect bench.measure(rig, host, at_ms: 20_000).is_right(within_us: 50, hops: 2)
}

test "a link whose source or target has been reset is left out of chains, in both directions" {
  var bench = Bench()
  old_link = each((cam, rig), (rig, cam))
  bench.stream([(cam, host), old_link], 0, 10_000, :noisy)
  if each(true, false) { bench.reset("cam", 11_000 * ms) }
  rebooted = Device { ..cam, start: 0, booted: 11_000 * ms }
  bench.stream([(rebooted, host)], 12_000, 16_000, :noisy)

  (from, to) = each((rig, host), (host, rig), (rig, rebooted), (rebooted, rig))
  expect bench.reply(from, to, at_ms: 16_000) == "error no_route"
}

test "a clock that may have been reset can't be either end of a chain, but can be inside one" {
  var bench = Bench()
  bench.stream([(cam, host), (rig, cam)], 0, 10_000, :noisy)
  now = 10_000 * ms
  rebooted = Device { ..cam, start: 0, booted: now }
  expect field(bench.sample(rebooted, host, now), "source") == "suspect"

  (from, to) = each((cam, host), (host, cam), (rig, cam), (cam, rig))
  expect bench.reply(from, to, each("", "wraps=0")) == "error reset_suspected"
  expect bench.measure(rig, host, at_ms: 10_000).is_right(within_us: 100, hops: 2)
}

test "`no_route` comes before TO's `reset_suspected` if FROM has no readings" {
  var bench = Bench([cam, host, imu])
  expect bench.send(0, "sample cam 0 host 0") == "kept"
  expect bench.send(0, "sample cam 9000000 host 0") == "dropped"
  expect bench.ask("translate imu 0 cam") == "error no_route"
  expect bench.ask("translate cam 0 imu") == "error reset_suspected"
}

// README.md has this as a limit.
test "a counter that has stopped is suspect, until it passes for steady a lap later" {
  var bench = Bench([cam, host, imu])
  for n in 0..=19 {
    bench.now = n * quarter
    reply = bench.ask("sample imu {8192 * min(n, 12) % 65_536} host {n * quarter}")
    if 14 <= n <= 18 {
      expect reply == "ok sample=dropped source=suspect target=steady"
    }

    if n == 19 { expect reply == "ok sample=jump source=steady target=steady" }
  }
}

test "two devices that restart together are both noticed" {
  var bench = Bench()
  first_cam = Device { ..cam, start: 0 }
  bench.stream([(first_cam, rig)], 0, 5000, :noisy)
  second_cam = Device { ..first_cam, booted: 6000 * ms }
  second_rig = Device { ..rig, booted: 6000 * ms - 300_000 }
  bench.stream([(second_cam, second_rig)], 6100, 10_000, :noisy)
  expect bench.registry.clocks["cam"].epoch == 1 and bench.registry.clocks["rig"].epoch == 1
  expect bench.measure(second_cam, second_rig, at_ms: 10_000).is_right(within_us: 50, hops: 1)
}

test "after a reset, the trips from before it move nothing" {
  var bench = Bench(seed: each(0..5))
  _ = bench.send_frames(300, out: 5 * ms, back: 5 * ms)
  restarted = Device { ..cam, start: 0, booted: bench.now }
  expect bench.ask("reset cam") == "ok"
  _ = bench.send_frames(120, out: none, back: ms, restarted)
  found = bench.measure(restarted, host)
  expect (found.late - ms).abs() < 100 * us and found.error < ms
  expect bench.reply(restarted, host, "bounded") == "error unbounded"
}

type RunMs = Int where 0 <= it <= 3000
type SilenceMs = Int where 0 <= it <= 100_000

// The server's own clock always sees a jump of over twice the longest delay, plus 1,000 ppm of any
// silence. A smaller one may need a `reset` request.
type DownMs = Int where 600 <= it <= 5000

type Event = run(RunMs) | silence(SilenceMs) | reboot(is_cam: Bool, DownMs)

data Datagram { source: Device, target: Device, taken: Int, delay: Int, arrival: Int }

// The test knows every true time, and uses none of the server's rules. Datagrams are delayed, lost,
// duplicated and reordered. Half of the readings are prompt.
test "over a bad network, no fit spans a reboot" (events: [Event; 8], seed: u16) {
  var rng = random.new(seed), time = 0, datagrams = List<Datagram>()
  var source = Device { ..cam, start: 0 }, target = Device { ..wide_rig, start: 0 }
  silent_ms = events.sum(event => if event is :silence(length) { Int(length) } else { 0 })
  for event in events[..] + [Event.run(3000), Event.run(3000)] {
    match event {
      :silence(length) => time += length * ms
      :reboot(is_cam, down_ms) => {
        time += down_ms * ms + silent_ms * ms / 1000
        if is_cam { source.booted = time } else { target.booted = time }
      }
      :run(length) => {
        for _ in 0..length / 20 {
          time += 20 * ms
          delay = if rng.chance(0.5) { rng.below(100 * ms) } else { 0 }
          for _ in 0..rng.below(3) {
            arrival = time + delay + rng.below(150 * ms)
            datagrams.push(Datagram { source, target, taken: time, delay, arrival })
          }
        }
      }
    }
  }

  var bench = Bench([source, target]), boots = Map<(Int, Int), (Int, Int)>()
  for sent in datagrams.sorted_by(each => each.arrival) {
    bench.now = sent.arrival
    if fate(bench.sample(sent.source, sent.target, sent.taken, sent.delay)) == "dropped" {
      continue
    }

    // All the samples that reach the link under the same epochs are from the same boots.
    epochs = (bench.registry.clocks["cam"].epoch, bench.registry.clocks["rig"].epoch)
    booted = (sent.source.booted, sent.target.booted)
    expect boots.get_or_insert(epochs, booted) == booted
  }

  // No reset was made up, and six seconds after the last event, the answer is good again.
  expect bench.registry.clocks["cam"].epoch <= events.count(event => event is :reboot(true, _))
  expect bench.registry.clocks["rig"].epoch <= events.count(event => event is :reboot(false, _))
  bench.now = time + 250 * ms
  found = bench.measure(source, target, at_ms: time / ms)
  expect found.late.abs() <= min(found.error, ms)
}
