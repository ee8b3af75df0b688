// Round trips, as a client sees them. These tests know every true time, and only use the protocol.
import ./behavior/bench { Bench, accuracy_of, fate, field, kept }
import ./behavior/devices { Device, cam, host, ms, us, wide_devices, wide_imu, wide_rig }
import ./units { second }

test "the first trip after a step back is a jump, which puts the clock's other pairs in doubt" {
  var bench = Bench(wide_devices, seed: each(0..5))
  for _ in 0..300 {
    _ = bench.send_frame(cam, wide_rig, out: none, back: 0)
    _ = bench.send_frames(1, out: ms, back: ms)
  }

  stepped = Device { ..cam, booted: 100 * ms }
  expect bench.send_frames(2, out: ms, back: ms, stepped) == ["jump", "late"]
  found = bench.measure(stepped, wide_rig)
  expect (found.late + 100 * ms).abs() < 100 * us and found.error >= 350 * ms
}

test "a trip that's slow on its way back is only late" {
  var bench = Bench()
  _ = bench.send_frames(300, out: ms, back: ms)
  expect bench.send_frames(30, out: 0, back: 100 * ms).all(each => each == "late")
}

test "trips with even legs take out the delay that samples leave in" {
  seed = each(0..5)
  var bench = Bench(seed: seed)
  _ = bench.send_frames(300, out: ms, back: ms)
  for (from, to) in [(cam, host), (host, cam)] {
    expect bench.reply(from, to, "bounded") == bench.reply(from, to)
    found = bench.measure(from, to)
    expect found.late.abs() < 100 * us and ms <= found.error <= 2 * ms
  }

  bench = Bench(seed: seed)
  _ = bench.send_frames(300, out: none, back: ms)
  expect (bench.measure(cam, host).late - ms).abs() < 100 * us
  expect bench.reply(cam, host, "bounded") == "error unbounded"
}

test "uneven legs leave half of their difference, and the error covers that" {
  var bench = Bench(seed: each(0..5))
  (out, back, sign) = each((0, 3 * ms, 1), (3 * ms, 0, -1))
  _ = bench.send_frames(300, out, back)
  found = bench.measure(cam, host, "bounded")
  expect 1400 * us <= sign * found.late <= 1600 * us
  expect found.late.abs() <= found.error < 3 * ms
}

test "a way back that grows passes for drift, and the error covers that" {
  var bench = Bench(seed: each(0..5))
  for frame in 0..300 {
    _ = bench.send_frames(1, out: ms, back: ms + frame * ms / 30)
  }

  found = bench.measure(cam, host, "bounded")
  expect (found.late - 10 * ms).abs() < 200 * us and found.late <= found.error
}

test "a way out that turns slow costs nothing but some error" {
  var bench = Bench(seed: each(0..5))
  _ = bench.send_frames(300, out: ms, back: ms)
  fates = bench.send_frames(150, out: 50 * ms, back: ms)
  expect fates.all(each => each is "kept" | "skipped")
  found = bench.measure(cam, host, "bounded")
  expect found.late.abs() < 100 * us and found.error < 5 * ms
}

test "`model` changes when a skipped trip moves the line, and not when one doesn't" {
  var bench = Bench()
  _ = bench.send_frames(300, out: 2 * ms, back: ms)
  before = Text(field(bench.reply(cam, host), "model"))
  (out, is_moved) = each((ms, true), (3 * ms, false))
  expect fate(bench.sample(cam, host, 9950 * ms, back: 1500 * us, out)) == "skipped"
  expect (field(bench.reply(cam, host), "model") != before) == is_moved
}

test "a pair is bounded from its eighth quarter second with a trip, until those leave the fit" {
  var bench = Bench(seed: each(0..5))
  for trips in 1..=8 {
    if trips > 1 { _ = bench.send_frames(29, out: none, back: ms) }
    _ = bench.send_frames(1, out: ms, back: ms)
    if trips < 8 {
      expect bench.reply(cam, host, "bounded") == "error unbounded"
    }
  }

  expect bench.measure(cam, host, "bounded").late.abs() < 100 * us
  _ = bench.send_frames(1200, out: none, back: ms)
  expect bench.reply(cam, host, "bounded") == "error unbounded"
  found = bench.measure(cam, host)
  expect (found.late - ms).abs() < 100 * us and found.error < ms
}

test "trips and `bounded` are refused in the protocol's order" {
  var bench = Bench(wide_devices)
  for (request, reply) in [
    ("trip cam 1000 host 0 250000001", "error slow_trip"),
    ("trip cam 1000 host 5 4", "error slow_trip"),
    ("translate cam 1000 host bounded", "error no_route"),
    ("trip cam 1000 host 0", "error bad_request"),
    ("trip cam 1 cam 5 4", "error same_clock"),
    ("trip rig 7 cam 4294967296 704", "error out_of_range"),
    ("trip rig 7 cam 4294967000 704", kept),
    ("trip imu 9 host 0 250000000", kept),
    ("translate imu 9 host wraps=0 bounded", "error unbounded"),
    ("translate imu 9 host bounded wraps=0", "error bad_request"),
  ] {
    expect bench.ask(request) == reply
  }

  own = bench.ask("translate cam 12345 cam bounded")
  expect field(own, "tick") == "12345" and field(own, "error") == "0"
}

test "`bounded` takes a longer chain of bounded pairs, though a sampled one has less error" {
  var bench = Bench(wide_devices, seed: each(0..5))
  for _ in 0..300 {
    _ = bench.send_frame(wide_imu, host, out: 200 * us, back: 200 * us)
    _ = bench.send_frame(cam, wide_imu, out: none, back: 500 * us)
    _ = bench.send_frame(wide_rig, host, out: none, back: 500 * us)
    _ = bench.send_frames(1, out: ms, back: ms)
  }

  plain = bench.measure(cam, wide_imu)
  expect plain.hops == 1 and (plain.late - 500 * us).abs() < 100 * us
  found = bench.measure(cam, wide_imu, "bounded")
  expect found.hops == 2 and found.late.abs() < 150 * us and found.error < 3 * ms
  expect bench.reply(cam, wide_rig).starts_with("ok ")
  expect bench.reply(cam, wide_rig, "bounded") == "error unbounded"
}

test "after a jump, a pair is unbounded until it has new trips" {
  var bench = Bench(seed: each(0..5))
  _ = bench.send_frames(300, out: ms, back: ms)
  stepped = Device { ..cam, booted: 100 * ms }
  expect bench.send_frames(30, out: ms, back: ms, stepped)[0] == "jump"
  expect bench.reply(stepped, host, "bounded") == "error unbounded"
  _ = bench.send_frames(120, out: ms, back: ms, stepped)
  expect bench.measure(stepped, host, "bounded").late.abs() < 100 * us
}

test "after a reset, the trips from before it move nothing" {
  var bench = Bench(seed: each(0..5))
  _ = bench.send_frames(300, out: 5 * ms, back: 5 * ms)
  restarted = Device { ..cam, start: 0, booted: bench.now }
  expect bench.ask("reset cam") == "ok"
  _ = bench.send_frames(120, out: none, back: ms, restarted)
  found = bench.measure(restarted, host)
  expect (found.late - ms).abs() < 100 * us and found.error < ms
  expect bench.reply(restarted, host, "bounded") == "error unbounded"
}

test "lateness widens a bounded pair's error on top of its bound" {
  var bench = Bench()
  _ = bench.send_frames(300, out: ms, back: ms)
  _ = bench.send_frames(30, out: ms, back: 21 * ms)
  found = bench.measure(cam, host, "bounded")
  expect found.late.abs() < 100 * us and 21 * ms <= found.error <= 22 * ms
}

type Node = Int where 0 <= it <= 3
type CrystalPpm = Int where -1000 <= it <= 1000
type LegUs = Int where 0 <= it <= 120_000
type StatedUs = Int where 1 <= it <= 250_000
type Frames = Int where 8 <= it <= 40

// Each leg goes steadily from its first delay to its second, with or without jitter.
data Spell {
  out: (LegUs, LegUs),
  back: (LegUs, LegUs),
  frames: Frames,
  has_jitter: Bool,
  is_sampled: Bool,
  stated: StatedUs?,
}

fn leg_at(leg: (LegUs, LegUs), frame: Int, frames: Int) -> Int {
  leg.0 * us + (leg.1 - leg.0) * us * frame / frames
}

// Expects each `bounded` answer to be within its error, for ticks from the time of the `newest`
// reading, where that's tightest, and from up to 200 s each way. Returns how many there were.
fn Bench.check_bounds(edit self, devices: [Device], newest: Int) -> Int {
  var answers = 0
  for from in devices {
    for to in devices {
      if from == to { continue }
      for offset in [0, -3 * second, @rng.below(400 * second) - 200 * second] {
        reply = @ask("translate {from.name} {from.tick(newest + offset)} {to.name} bounded")
        if reply is "error unbounded" | "error no_route" | "error off_rate" { continue }
        found = accuracy_of(reply, to, newest + offset)
        expect found.late.abs() <= found.error
        answers += 1
      }
    }
  }

  answers
}

// The clocks are in a line, whose pairs face either way. A spell is four readings a second. Any
// delay that's stated for it has nothing to do with its legs.
test "whatever the crystals and the delays on each leg, a `bounded` answer is within its error" (
  rates: [CrystalPpm; 4],
  is_backward: [Bool; 3],
  spells: [[Spell; 3]; 3],
  first: Node,
  seed: u16,
) {
  devices = List.filled_by(4, n => Device { ..wide_devices[(first + n) % 4], ppm: rates[n] })
  var bench = Bench(wide_devices, seed: seed), time = 0
  for round in spells {
    for frame in 0..40 {
      time += 250 * ms
      for n, spell in round {
        if frame >= spell.frames { continue }
        (source, target) = if is_backward[n] {
          (devices[n + 1], devices[n])
        } else {
          (devices[n], devices[n + 1])
        }

        if frame == 0 {
          expect bench.ask("delay {source.name} {target.name} {(spell.stated else 0) * us}") == "ok"
        }

        jitter = if spell.has_jitter { bench.jitter() } else { 0 }
        out: Int? = if spell.is_sampled and frame % 4 > 0 {
          none
        } else {
          leg_at(spell.out, frame, spell.frames)
        }

        reply =
          bench.sample(source, target, time, leg_at(spell.back, frame, spell.frames) + jitter, out)
        expect reply.ends_with("source=steady target=steady")
      }

      if frame % 8 == 7 { _ = bench.check_bounds(devices, time) }
    }
  }
}

// With all of the delay on one leg, the truth is at the very edge of what the readings allow.
test "a chain's bound holds with crystals near their limits, and all of the delay on one leg" {
  sign = each(1, -1)
  (out, back) = each((0, 0), (240 * ms, 0), (0, 240 * ms))
  signs = each([1, -1, 1, -1], [1, 1, 1, -1])
  devices = List.filled_by(4, n => Device { ..host, name: "c{n}", ppm: sign * signs[n] * 999 })
  var bench = Bench(devices)
  for frame in 0..40 {
    for n in 0..3 {
      _ = bench.sample(devices[n], devices[n + 1], frame * 250 * ms, back, out)
    }
  }

  // Going backward, the error is least for the tick that the moved line takes to the newest
  // reading.
  expect bench.check_bounds(devices, newest: 9750 * ms + each(0, (back - out) / 2)) == 36
}

// The fit sees no drift, and the legs are too long to show any, so only the crystals' limits do.
test "the bound holds far ahead for crystals that are 2,002 ppm apart, though delay hides that" {
  (slow, fast) =
    (Device { ..host, name: "slow", ppm: -1000 }, Device { ..host, name: "fast", ppm: 1000 })
  var bench = Bench([slow, fast])
  for frame in 0..10 {
    _ = bench.sample(slow, fast, frame * 250 * ms, back: 100 * ms - frame * 500 * us, out: 100 * ms)
  }

  time = each(-1_000_000, 1_000_000) * second
  for (from, to) in [(slow, fast), (fast, slow)] {
    found =
      accuracy_of(bench.ask("translate {from.name} {from.tick(time)} {to.name} bounded"), to, time)
    expect 1990 * second <= found.late.abs() <= found.error
  }
}

type StepMs = Int where 20 <= it.abs() <= 200
type Upset = step(is_cam: Bool, StepMs) | reboot(is_cam: Bool, is_announced: Bool)

// Two servers hear the same readings, but each has its own SENT in the trips from before the upset.
// The last few of those are still on their way when it happens, and arrive among the later ones.
test "once a fit is discarded, no answer depends on the trips from before" (
  upset: Upset,
  outs: [LegUs; 2],
  out_after: LegUs,
  seed: u16,
) {
  var answers = List<List<Text>>()
  for out in outs {
    var bench = Bench(seed: seed), source = cam, target = host
    _ = bench.send_frames(120, out: out * us, back: ms)
    match upset {
      :step(is_cam, step) => if is_cam {
        source.booted += step * ms
      } else {
        target.booted += step * ms
      }
      :reboot(is_cam, is_announced) => {
        if is_cam { source.booted = bench.now } else { target.booted = bench.now }
        if is_announced {
          expect bench.ask("reset {if is_cam { "cam" } else { "host" }}") == "ok"
        }
      }
    }

    var replies = List<Text>(), is_discarded = false
    for frame in 0..120 {
      reply =
        bench.send_frame(source, target, out: if frame == 0 { 0 } else { out_after * us }, back: ms)
      bench.frame += 1
      if fate(reply) is "jump" | "kept" { is_discarded = true }
      if frame < 3 {
        _ = bench.sample(cam, host, (3990 + frame) * ms, back: ms, out: out * us)
      }

      if is_discarded { replies.push(bench.reply(source, target)) }
    }

    found = bench.measure(source, target, "bounded")
    expect found.late.abs() <= found.error
    answers.push(replies)
  }

  expect answers[0] == answers[1]
}

test "within one model, a later tick never translates to an earlier one, as trips move the line" {
  var bench = Bench(wide_devices), seen = Map<Text, List<(i128, u64)>>()
  (from, to) = each((wide_imu, host), (host, wide_imu))
  for frame in 0..300 {
    _ = bench.send_frame(wide_imu, host, out: 4 * ms - frame * 10 * us, back: ms)
    bench.frame += 1
    tick = from.tick(5 * second + bench.rng.below(100 * us))
    reply = bench.ask("translate {from.name} {tick} {to.name} wraps=0")
    found = field(reply, "tick").to_u64() else panic("a number")
    seen.get_or_insert(field(reply, "model"), []).push((tick, found))
  }

  for _, results in seen {
    expect results.sorted().map(result => result.1).is_sorted()
    expect results.all(a => results.all(b => a.0 != b.0 or a.1 == b.1))
  }
}

// The host steps back by 200 ms at 10 s. The first trip is the jump. The second was sent before the
// step too, but its way out was so slow that its TICK is past the wait for stragglers.
test "a trip that was on its way when the target stepped back doesn't count toward the new fit" {
  var bench = Bench(), fates = List<Text>()
  _ = bench.send_frames(280, out: ms, back: ms)
  stepped = Device { ..host, booted: 200 * ms }
  for (sent, read, received) in [(9790, 9901, 10_001), (9995, 10_155, 10_200)] {
    bench.now = received * ms
    ticks = "{host.tick(sent * ms)} {stepped.tick(received * ms)}"
    fates.push(fate(bench.ask("trip cam {cam.tick(read * ms)} host {ticks}")))
  }

  expect fates == ["jump", "kept"]
  for frame in 310..450 {
    _ = bench.sample(cam, stepped, frame * second / 30, back: ms, out: ms)
  }

  expect bench.measure(cam, stepped, "bounded").late.abs() < 100 * us
}

test "a stated delay takes the place of half the gap, and leaves a plain answer's error" {
  var bench = Bench(seed: each(0..5))
  (out, back) = each((ms, ms), (0, 3 * ms))
  _ = bench.send_frames(300, out, back)
  before = bench.measure(cam, host)
  expect bench.ask("delay cam host {back}") == "ok"
  expect bench.measure(cam, host).error == before.error
  for (from, to) in [(cam, host), (host, cam)] {
    expect bench.measure(from, to).late.abs() < 100 * us
  }
}

test "a `bounded` answer moves by a stated delay too, and its error allows for the move" {
  var bench = Bench(seed: each(0..5))
  (out, back) = each((ms, ms), (0, 3 * ms), (3 * ms, 0))
  _ = bench.send_frames(300, out, back)
  (from, to) = each((cam, host), (host, cam))
  before = bench.measure(from, to, "bounded")
  expect bench.ask("delay cam host {each(1, ms, 3 * ms, 250 * ms)}") == "ok"
  found = bench.measure(from, to, "bounded")
  expect found.late == bench.measure(from, to).late and found.late.abs() <= found.error

  // Going backward, the move also changes which of the source's ticks the error is for.
  moved = (found.late - before.late).abs()
  expect (found.error - before.error - moved).abs() <= moved / 200 + 2 * us
}

test "a stated delay doesn't bound a pair" {
  var bench = Bench()
  _ = bench.send_frames(300, out: none, back: ms)
  expect bench.ask("delay cam host {ms}") == "ok"
  expect bench.reply(cam, host, "bounded") == "error unbounded"
}

test "only `bounded` goes round a pair whose stated delay is far from what its trips show" {
  var bench = Bench(wide_devices)
  for _ in 0..300 {
    for (source, target) in [(cam, wide_rig), (wide_rig, host)] {
      _ = bench.send_frame(source, target, out: ms, back: ms)
    }

    _ = bench.send_frames(1, out: ms, back: ms)
  }

  expect bench.measure(cam, host, "bounded").hops == 1
  expect bench.ask("delay cam host {50 * ms}") == "ok"
  expect bench.measure(cam, host).hops == 1 and bench.measure(cam, host, "bounded").hops == 2
}

// The truth is at the very edge of each pair's bound, and each figure moves the line away from it.
test "a chain's bound holds with crystals near their limits, and the worst stated delays" {
  sign = each(1, -1)
  (out, back, stated) = each((0, 0, 250 * ms), (240 * ms, 0, 250 * ms), (0, 240 * ms, 1))
  signs = each([1, -1, 1, -1], [1, 1, 1, -1])
  devices = List.filled_by(4, n => Device { ..host, name: "c{n}", ppm: sign * signs[n] * 999 })
  var bench = Bench(devices)
  for n in 0..3 { expect bench.ask("delay c{n} c{n + 1} {stated}") == "ok" }
  for frame in 0..40 {
    for n in 0..3 {
      _ = bench.sample(devices[n], devices[n + 1], frame * 250 * ms, back, out)
    }
  }

  expect bench.check_bounds(devices, newest: 9750 * ms + each(0, back - stated)) == 36
}
