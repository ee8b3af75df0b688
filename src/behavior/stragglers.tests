// Samples and trips that were on their way at a reset or a jump.
import /src/units { second }
import ./bench { Bench, fate, field }
import ./devices { Device, cam, host, imu, ms, quarter, us }

// This imu counts microseconds, as the camera does.
const declared: List<Device> = [cam, Device { ..imu, hertz: 1_000_000, bits: 32 }, host]

// Sends a trip of the clock and host, with 1 ms on each leg.
fn Bench.trip(edit self, time: Int, clock: Str, tick: Int, middle: Int) -> Text {
  @send(time, "trip {clock} {tick} host {middle - ms} {middle + ms}")
}

test "a trip that was sent before an announced reset doesn't count" {
  var bench = Bench(declared)
  _ = bench.trip(0, "cam", 2_750_000, 2750 * ms)
  bench.now = quarter
  expect bench.ask("reset host") == "ok"
  _ = bench.send(540 * ms, "trip cam 3060000 host 2995000000 3100000000")
  for n in 3..=12 {
    _ = bench.trip(n * quarter, "cam", 2_750_000 + 250_000 * n, 2650 * ms + quarter * n)
  }

  found = bench.translate("cam 5750000 host bounded")
  expect found.tick == 5_650_000_000 and found.error < 1_100_000
}

test "a new pair's trip that was sent before another pair's jump doesn't count" {
  var bench = Bench(declared)
  for n in 1..=11 { _ = bench.trip(n * quarter, "cam", 250_000 * n, quarter * n) }
  _ = bench.send(2800 * ms, "sample imu 2799000 host 2800000000")
  expect bench.send(3005 * ms, "sample cam 3004000 host 2905000000") == "jump"
  _ = bench.send(3290 * ms, "trip imu 3060000 host 2995000000 3100000000")
  for n in 14..=33 {
    _ = bench.trip(n * quarter, "imu", 250_000 * n, quarter * n - 100 * ms)
  }

  found = bench.translate("imu 8250000 host bounded")
  expect found.tick == 8_150_000_000 and found.error < 1_100_000
}

// The host steps back by 200 ms at 3 s. The next readings take 60 ms to arrive, so they're suspect.
test "a trip that was sent before a noticed reset doesn't count" {
  var bench = Bench(declared)
  _ = bench.trip(2750 * ms, "cam", 2_750_000, 2750 * ms)
  for taken in [3000, 3130, 3260] {
    bench.now = (taken + 60) * ms
    reply = bench.ask("sample cam {taken * 1000} host {(taken - 199) * ms}")
    expect field(reply, "target") == if taken < 3260 { "suspect" } else { "reset" }
  }

  _ = bench.send(3340 * ms, "trip cam 3100000 host 2999000000 3040000000")
  for n in 14..=33 {
    _ = bench.trip(n * quarter, "cam", 250_000 * n, quarter * n - 200 * ms)
  }

  found = bench.translate("cam 8250000 host bounded")
  expect found.tick == 8_050_000_000 and found.error < 1_100_000
}

type Percent = Int where 0 <= it <= 100
type StepPercent = Int where 10 <= it <= 90
type Report = announced | by_itself | by_another_pair

// The host steps back at 20 s, just after a trip of imu has been sent. Its legs and its way to the
// server are within the limits. The twin hears that trip as a sample, and all else is the same.
test "a SENT from before a step that was reported changes no later reply" (
  report: Report,
  is_patient: Bool,
  step: StepPercent,
  slowness: Percent,
  way_out: Percent,
  transit: Percent,
  hidden: Percent,
) {
  max_delay = if is_patient { 10_000 * ms } else { quarter }
  (start, size) = (20_000 * ms, max_delay * step / 100)
  length = size + max_delay * slowness / 100
  shortest = max(length - max_delay, 0)
  out = shortest + (length - 2 * shortest) * way_out / 100
  arrival = start + length + (max_delay - (length - out)) * transit / 100
  (tick, received) = ((start + out) / us, start + length - size)

  var runs = List<List<Text>>()
  for straggler in [
    "trip imu {tick} host {start} {received}",
    "sample imu {tick} host {received}",
  ] {
    var bench = Bench(declared, max_delay), replies = List<Text>(), is_due = true
    witness = if report is :by_itself { "imu" } else { "cam" }
    for n in 1..=12 {
      _ = bench.trip(n * quarter, witness, 250_000 * n, quarter * n)
    }

    // The sample that shows the jump may have been delayed, which hides part of it.
    bench.now = start
    if report is :announced {
      expect bench.ask("reset host") == "ok"
    } else {
      taken = start - size * hidden / 200
      expect bench.send(start, "sample {witness} {taken / us} host {start - size}") == "jump"
    }

    end = start + 2 * max_delay + 10 * quarter
    for time in start + quarter..=end by quarter {
      if is_due and arrival <= time {
        replies.push(bench.send(arrival, straggler))
        is_due = false
      }

      replies.push(bench.trip(time, "imu", time / us, time - size))
      replies.push(bench.ask("translate imu {time / us} host bounded"))
    }

    found = bench.translate("imu {end / us} host bounded")
    expect found.covers(end - size)
    runs.push(replies)
  }

  expect runs[0] == runs[1]
}

test "a new pair doesn't fit a sample from before another pair's jump" {
  var bench = Bench(declared)
  _ = bench.film(11, n => (250_000 * n, quarter * n))
  expect bench.send(3000 * ms, "sample cam 3100000 host 3000000000") == "jump"
  _ = bench.send(3020 * ms, "sample imu 2990000 cam 2990000")
  for n in 13..=24 {
    _ = bench.send(n * quarter, "sample cam {250_000 * n + 100_000} host {quarter * n}")
    _ = bench.send(n * quarter, "sample imu {250_000 * n} cam {250_000 * n + 100_000}")
  }

  found = bench.translate("imu 6000000 cam")
  expect found.tick == 6_100_000 and found.error < 100
}

test "a new pair's samples are late for just the longest delay after a jump of either clock" {
  var bench = Bench(declared)
  _ = bench.film(11, n => (250_000 * n, quarter * n))
  expect bench.send(3000 * ms, "sample cam 3100000 host 3000000000") == "jump"
  other = each("cam 3350000", "host 3250000000")
  request = each("sample imu 0 {other}", "sample {other} imu 0")
  expect bench.send(3250 * ms, request) == "late"
  expect bench.ask("translate imu 0 cam") == "error no_route"
  expect bench.send(3250 * ms + 1, request) == "kept"
}

test "a clock that's forgotten forgets a jump, and the other clock of its pair doesn't" {
  var bench = Bench([cam, host, imu])
  _ = bench.film(11, n => (250_000 * n, quarter * n))
  expect bench.send(3000 * ms, "sample cam 3100000 host 3000000000") == "jump"
  bench.tell("forget cam")
  bench.declare(cam)
  expect bench.send(3000 * ms, "sample cam 3100000 imu 0") == "kept"
  expect bench.send(3000 * ms, "sample cam 3100000 host 3000000000") == "late"
  expect bench.send(3500 * ms, "sample cam 3600000 host 3500000000") == "kept"
}

type Past = unsampled | retired | young | settled | jumped

// The camera steps ahead at 20 s, which cam-host reports. A sample of imu and cam was taken just
// before that. If it's a jump itself, then imu stepped too, a little earlier.
test "whatever a pair's past, a sample from before another pair's jump spoils no later fit" (
  past: Past,
  is_cam_first: Bool,
  is_patient: Bool,
  step: StepPercent,
  transit: Percent,
) {
  max_delay = if is_patient { 3000 * ms } else { quarter }
  (start, size) = (20_000 * ms, max_delay * step / 100)
  var bench = Bench(declared, max_delay)
  count = match past {
    :unsampled => 0
    :young => 3
    :retired | :settled | :jumped => 12
  }

  for n in 0..12 {
    _ = bench.shoot(n * quarter, 250_000 * n, quarter * n)
    if n < count {
      _ = bench.send(n * quarter, sample_of(n * quarter, n * quarter, is_cam_first))
    }
  }

  if past is :retired { expect bench.ask("reset imu") == "ok" }
  shift = if past is not :jumped { 0 } else if is_cam_first { -10 * ms } else { 10 * ms }
  expect bench.shoot(start, (start + size) / us, start).fate == "jump"
  taken = start - us
  arrival = start + (max_delay - us) * transit / 100

  var is_due = true
  end = start + 3 * max_delay + 32 * quarter
  for time in start + quarter..=end by quarter {
    if is_due and arrival <= time {
      _ = bench.send(arrival, sample_of(taken + shift, taken, is_cam_first))
      is_due = false
    }

    _ = bench.send(time, sample_of(time + shift, time + size, is_cam_first))
  }

  found = bench.translate("imu {(end + shift) / us} cam")
  expect found.tick == (end + size) / us and found.error < 100
}

// The two times are in nanoseconds.
fn sample_of(imu_time: Int, cam_time: Int, is_cam_first: Bool) -> Text {
  (one, other) = ("imu {imu_time / us}", "cam {cam_time / us}")
  if is_cam_first { "sample {other} {one}" } else { "sample {one} {other}" }
}

type LegUs = Int where 0 <= it <= 120_000
type StepMs = Int where 20 <= it.abs() <= 200
type Upset = step(is_cam: Bool, StepMs) | reboot(is_cam: Bool, is_announced: Bool)

// Two servers hear the same readings, but each has its own SENT in the trips from before the upset.
// The last few of those are still on their way when it happens, and arrive among the later ones.
test "once a fit is discarded, no answer depends on the trips from before" (
  upset: Upset,
  outs: [LegUs; 2],
  out_after: LegUs,
  seed: u16,
) {
  var answers = List<List<Text>>()
  for out in outs {
    var bench = Bench(seed: seed), source = cam, target = host
    _ = bench.send_frames(120, out: out * us, back: ms)
    match upset {
      :step(is_cam, step) => if is_cam {
        source.booted += step * ms
      } else {
        target.booted += step * ms
      }
      :reboot(is_cam, is_announced) => {
        if is_cam { source.booted = bench.now } else { target.booted = bench.now }
        if is_announced {
          expect bench.ask("reset {if is_cam { "cam" } else { "host" }}") == "ok"
        }
      }
    }

    var replies = List<Text>(), is_discarded = false
    for frame in 0..120 {
      reply =
        bench.send_frame(source, target, out: if frame == 0 { 0 } else { out_after * us }, back: ms)
      bench.frame += 1
      if fate(reply) is "jump" | "kept" { is_discarded = true }
      if frame < 3 {
        _ = bench.sample(cam, host, (3990 + frame) * ms, back: ms, out: out * us)
      }

      if is_discarded { replies.push(bench.reply(source, target)) }
    }

    found = bench.measure(source, target, "bounded")
    expect found.late.abs() <= found.error
    answers.push(replies)
  }

  expect answers[0] == answers[1]
}

// The host steps back by 200 ms at 10 s. The first trip is the jump. The second was sent before the
// step too, but its way out was so slow that its TICK is past the wait for stragglers.
test "a trip that was on its way when the target stepped back doesn't count toward the new fit" {
  var bench = Bench(), fates = List<Text>()
  _ = bench.send_frames(280, out: ms, back: ms)
  stepped = Device { ..host, booted: 200 * ms }
  for (sent, read, received) in [(9790, 9901, 10_001), (9995, 10_155, 10_200)] {
    bench.now = received * ms
    ticks = "{host.tick(sent * ms)} {stepped.tick(received * ms)}"
    fates.push(fate(bench.ask("trip cam {cam.tick(read * ms)} host {ticks}")))
  }

  expect fates == ["jump", "kept"]
  for frame in 310..450 {
    _ = bench.sample(cam, stepped, frame * second / 30, back: ms, out: ms)
  }

  expect bench.measure(cam, stepped, "bounded").late.abs() < 100 * us
}
