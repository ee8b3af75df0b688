// Round trips, and the bounds that they give.
import /src/units { second }
import ./bench { Bench, accuracy_of, fate, field, kept }
import ./devices { Device, cam, host, ms, us, wide_devices, wide_imu, wide_rig }

test "trips with even legs take out the delay that samples leave in" {
  seed = each(0..5)
  var bench = Bench(seed: seed)
  _ = bench.send_frames(300, out: ms, back: ms)
  for (from, to) in [(cam, host), (host, cam)] {
    expect bench.reply(from, to, "bounded") == bench.reply(from, to)
    found = bench.measure(from, to)
    expect found.late.abs() < 100 * us and ms <= found.error <= 2 * ms
  }

  bench = Bench(seed: seed)
  _ = bench.send_frames(300, out: none, back: ms)
  expect (bench.measure(cam, host).late - ms).abs() < 100 * us
  expect bench.reply(cam, host, "bounded") == "error unbounded"
}

test "uneven legs leave half of their difference, and the error covers that" {
  var bench = Bench(seed: each(0..5))
  (out, back, sign) = each((0, 3 * ms, 1), (3 * ms, 0, -1))
  _ = bench.send_frames(300, out, back)
  found = bench.measure(cam, host, "bounded")
  expect 1400 * us <= sign * found.late <= 1600 * us
  expect found.late.abs() <= found.error < 3 * ms
}

test "a way back that grows passes for drift, and the error covers that" {
  var bench = Bench(seed: each(0..5))
  for frame in 0..300 {
    _ = bench.send_frames(1, out: ms, back: ms + frame * ms / 30)
  }

  found = bench.measure(cam, host, "bounded")
  expect (found.late - 10 * ms).abs() < 200 * us and found.late <= found.error
}

test "a way out that turns slow costs nothing but some error" {
  var bench = Bench(seed: each(0..5))
  _ = bench.send_frames(300, out: ms, back: ms)
  fates = bench.send_frames(150, out: 50 * ms, back: ms)
  expect fates.all(each => each is "kept" | "skipped")
  found = bench.measure(cam, host, "bounded")
  expect found.late.abs() < 100 * us and found.error < 5 * ms
}

test "`model` changes when a skipped trip moves the line, and not when one doesn't" {
  var bench = Bench()
  _ = bench.send_frames(300, out: 2 * ms, back: ms)
  before = Text(field(bench.reply(cam, host), "model"))
  (out, is_moved) = each((ms, true), (3 * ms, false))
  expect fate(bench.sample(cam, host, 9950 * ms, back: 1500 * us, out)) == "skipped"
  expect (field(bench.reply(cam, host), "model") != before) == is_moved
}

test "a pair is bounded from its eighth quarter second with a trip, until those leave the fit" {
  var bench = Bench(seed: each(0..5))
  for trips in 1..=8 {
    if trips > 1 { _ = bench.send_frames(29, out: none, back: ms) }
    _ = bench.send_frames(1, out: ms, back: ms)
    if trips < 8 {
      expect bench.reply(cam, host, "bounded") == "error unbounded"
    }
  }

  expect bench.measure(cam, host, "bounded").late.abs() < 100 * us
  _ = bench.send_frames(1200, out: none, back: ms)
  expect bench.reply(cam, host, "bounded") == "error unbounded"
  found = bench.measure(cam, host)
  expect (found.late - ms).abs() < 100 * us and found.error < ms
}

test "trips and `bounded` are refused in the protocol's order" {
  var bench = Bench(wide_devices)
  for (request, reply) in [
    ("trip cam 1000 host 0 250000001", "error slow_trip"),
    ("trip cam 1000 host 5 4", "error slow_trip"),
    ("translate cam 1000 host bounded", "error no_route"),
    ("trip cam 1000 host 0", "error bad_request"),
    ("trip cam 1 cam 5 4", "error same_clock"),
    ("trip rig 7 cam 4294967296 704", "error out_of_range"),
    ("trip rig 7 cam 4294967000 704", kept),
    ("trip imu 9 host 0 250000000", kept),
    ("translate imu 9 host wraps=0 bounded", "error unbounded"),
    ("translate imu 9 host bounded wraps=0", "error bad_request"),
  ] {
    expect bench.ask(request) == reply
  }

  own = bench.ask("translate cam 12345 cam bounded")
  expect field(own, "tick") == "12345" and field(own, "error") == "0"
}

test "`bounded` takes a longer chain of bounded pairs, though a sampled one has less error" {
  var bench = Bench(wide_devices, seed: each(0..5))
  for _ in 0..300 {
    _ = bench.send_frame(wide_imu, host, out: 200 * us, back: 200 * us)
    _ = bench.send_frame(cam, wide_imu, out: none, back: 500 * us)
    _ = bench.send_frame(wide_rig, host, out: none, back: 500 * us)
    _ = bench.send_frames(1, out: ms, back: ms)
  }

  plain = bench.measure(cam, wide_imu)
  expect plain.hops == 1 and (plain.late - 500 * us).abs() < 100 * us
  found = bench.measure(cam, wide_imu, "bounded")
  expect found.hops == 2 and found.late.abs() < 150 * us and found.error < 3 * ms
  expect bench.reply(cam, wide_rig).starts_with("ok ")
  expect bench.reply(cam, wide_rig, "bounded") == "error unbounded"
}

type Node = Int where 0 <= it <= 3
type CrystalPpm = Int where -1000 <= it <= 1000
type LegUs = Int where 0 <= it <= 120_000
type StatedUs = Int where 1 <= it <= 250_000
type Frames = Int where 8 <= it <= 40

// Each leg goes steadily from its first delay to its second, with or without jitter.
data Spell {
  out: (LegUs, LegUs),
  back: (LegUs, LegUs),
  frames: Frames,
  has_jitter: Bool,
  is_sampled: Bool,
  stated: StatedUs?,
}

fn leg_at(leg: (LegUs, LegUs), frame: Int, frames: Int) -> Int {
  leg.0 * us + (leg.1 - leg.0) * us * frame / frames
}

// The clocks are in a line, whose pairs face either way. A spell is four readings a second. Any
// delay that's stated for it has nothing to do with its legs.
test "whatever the crystals and the delays on each leg, a `bounded` answer is within its error" (
  rates: [CrystalPpm; 4],
  is_backward: [Bool; 3],
  spells: [[Spell; 3]; 3],
  first: Node,
  seed: u16,
) {
  devices = List.filled_by(4, n => Device { ..wide_devices[(first + n) % 4], ppm: rates[n] })
  var bench = Bench(wide_devices, seed: seed), time = 0
  for round in spells {
    for frame in 0..40 {
      time += 250 * ms
      for n, spell in round {
        if frame >= spell.frames { continue }
        (source, target) = if is_backward[n] {
          (devices[n + 1], devices[n])
        } else {
          (devices[n], devices[n + 1])
        }

        if frame == 0 {
          expect bench.ask("delay {source.name} {target.name} {(spell.stated else 0) * us}") == "ok"
        }

        jitter = if spell.has_jitter { bench.jitter() } else { 0 }
        out: Int? = if spell.is_sampled and frame % 4 > 0 {
          none
        } else {
          leg_at(spell.out, frame, spell.frames)
        }

        reply =
          bench.sample(source, target, time, leg_at(spell.back, frame, spell.frames) + jitter, out)
        expect reply.ends_with("source=steady target=steady")
      }

      if frame % 8 == 7 { _ = bench.check_bounds(devices, time) }
    }
  }
}

// With all of the delay on one leg, the truth is at the very edge of what the readings allow.
test "a chain's bound holds with crystals near their limits, and all of the delay on one leg" {
  sign = each(1, -1)
  (out, back) = each((0, 0), (240 * ms, 0), (0, 240 * ms))
  signs = each([1, -1, 1, -1], [1, 1, 1, -1])
  devices = List.filled_by(4, n => Device { ..host, name: "c{n}", ppm: sign * signs[n] * 999 })
  var bench = Bench(devices)
  for frame in 0..40 {
    for n in 0..3 {
      _ = bench.sample(devices[n], devices[n + 1], frame * 250 * ms, back, out)
    }
  }

  // Going backward, the error is least for the tick that the moved line takes to the newest
  // reading.
  expect bench.check_bounds(devices, newest: 9750 * ms + each(0, (back - out) / 2)) == 36
}

// The fit sees no drift, and the legs are too long to show any, so only the crystals' limits do.
test "the bound holds far ahead for crystals that are 2,002 ppm apart, though delay hides that" {
  (slow, fast) =
    (Device { ..host, name: "slow", ppm: -1000 }, Device { ..host, name: "fast", ppm: 1000 })
  var bench = Bench([slow, fast])
  for frame in 0..10 {
    _ = bench.sample(slow, fast, frame * 250 * ms, back: 100 * ms - frame * 500 * us, out: 100 * ms)
  }

  time = each(-1_000_000, 1_000_000) * second
  for (from, to) in [(slow, fast), (fast, slow)] {
    found =
      accuracy_of(bench.ask("translate {from.name} {from.tick(time)} {to.name} bounded"), to, time)
    expect 1990 * second <= found.late.abs() <= found.error
  }
}
