// Late samples and steps, as a client sees them. These tests only use the protocol.
import ./behavior/bench { Bench, field }
import ./behavior/devices { Device, cam, host, imu, ms, quarter, us }

// This imu counts microseconds, as the camera does.
const declared: List<Device> = [cam, Device { ..imu, hertz: 1_000_000, bits: 32 }, host]

test "after a delay that dies away at the start, answers are exact again within seconds" {
  var bench = Bench(declared)
  shots = bench.film(40, n => (250_000 * n, quarter * n + 250_000 * max(8 - n, 0)))
  expect shots[30..].all(shot => shot.fate == "kept")
  expect shots[40].answer.tick == 10_000_000_000 and shots[40].answer.error < 100_000
}

test "after the host's rate rises by 500 ppm, answers are exact again within seconds" {
  var bench = Bench(declared)
  shots = bench.film(80, n => (250_000 * n, quarter * n + 125_000 * max(n - 40, 0)))
  expect shots[66..].all(shot => shot.fate == "kept")
  expect shots[80].answer.tick == 20_005_000_000 and shots[80].answer.error < 100_000
}

test "uneven congestion, and a delay that grows far faster than crystals drift, stay late" {
  var bench = Bench(declared)
  is_uneven = each(true, false)
  shots = bench.film(71, n => {
    delay = if is_uneven { 20 * ms + 30 * ms * (n % 4) } else { 5 * ms * (n - 39) }
    (250_000 * n, quarter * n + if 40 <= n <= 63 { delay } else { 0 })
  })

  for n, shot in shots {
    expect shot.fate == if 40 <= n <= 63 { "late" } else { "kept" }
    expect shot.answer.tick == quarter * n
  }
}

type CrystalPpm = Int where -1000 <= it <= 1000
type DelayUs = Int where 0 <= it <= 8000
type Slots = Int where 8 <= it <= 24

table Pace | interval: Int {
  fast     | 100 * ms
  regular  | quarter
  slow     | 3000 * ms
}

fn elapsed(time: Int, ppm: Int) -> Int { time + time * ppm / 1_000_000 }

// The first samples mislead the fit. Their delay goes steadily from one figure to another, and the
// host's rate isn't yet the one that it keeps.
test "whatever misled the fit, prompt samples aren't late for over sixteen quarter seconds" (
  cam_ppm: CrystalPpm,
  host_ppm: (CrystalPpm, CrystalPpm),
  delay: (DelayUs, DelayUs),
  misleading: Slots,
  pace: Pace,
) {
  slot = max(pace.interval, quarter)
  steady_from = misleading * slot
  var bench = Bench(declared), late_slots = Set<Int>()
  for time in 0..steady_from + 50 * slot by pace.interval {
    (before, after) = (min(time, steady_from), max(time - steady_from, 0))
    lag = if time < steady_from {
      delay.0 * us + (delay.1 - delay.0) * us * time / steady_from
    } else {
      0
    }

    cam_tick = elapsed(time, cam_ppm) / us
    host_tick = elapsed(before, host_ppm.0) + elapsed(after, host_ppm.1) + lag
    if bench.send(time + lag, "sample cam {cam_tick} host {host_tick}") == "late"
        and time >= steady_from {
      late_slots.add(cam_tick * us / quarter)
    } else {
      late_slots.clear()
    }

    expect late_slots.size <= 16
  }
}

test "one late sample just before a step back hides neither its size nor its jump" {
  (max_delay, step) = each((10_000 * ms, 8_000_000), (1000 * ms, 900_000), (250 * ms, 200_000))
  var bench = Bench(declared, max_delay)
  shots = bench.film(49, n => {
    (250_000 * n - if n >= 32 { step } else { 0 }, quarter * n + if n == 31 { 2 * ms } else { 0 })
  })

  for n, shot in shots {
    if n >= 34 { expect shot.answer.covers(quarter * n) }
    expect (shot.fate == "jump") == (n == 47)
  }
}

type EarlierUs = Int where 0 <= it <= 100_000
type Earlier = List<EarlierUs> where it.size <= 15
type StepMs = Int where 150 <= it <= 9000

// The samples just before the step have any delays, and are too few to be a jump by themselves.
// Quarter seconds are the camera's, and are counted from the first sample after the step.
test "whatever came late before a step, its third quarter second widens the error, and its sixteenth is a jump" (
  earlier: Earlier,
  step: StepMs,
  is_cam: Bool,
  is_fast: Bool,
) {
  interval = if is_fast { 70 * ms } else { quarter }
  stepped_at = 150
  var bench = Bench(declared, max_delay: 10_000 * ms), slots = Set<Int>()
  for n in 0..stepped_at {
    lag = (earlier.get(stepped_at - 1 - n) else 0) * us
    expect bench.shoot(n * interval, n * interval / us, n * interval + lag).fate != "jump"
  }

  for n in stepped_at..stepped_at + 100 {
    cam_tick = (n * interval - if is_cam { step * ms } else { 0 }) / us
    host_tick = n * interval + if is_cam { 0 } else { step * ms }
    slots.add(cam_tick * us / quarter)
    shot = bench.shoot(n * interval, cam_tick, host_tick)
    if slots.size >= 3 { expect shot.answer.covers(host_tick) }
    if shot.fate == "jump" { return }
    expect shot.fate == "late" and slots.size < 16
  }
}

test "a step back stays late until its jump, though a young fit's error outgrows it" {
  (delay, step) = each((ms, 20_000), (2 * ms, 30_000))
  var bench = Bench(declared)
  shots = bench.film(40, n => {
    (1_000_000 + 250_000 * n - if n >= 8 { step } else { 0 }, quarter * n + min(n % 3, 1) * delay)
  })

  for n, shot in shots {
    if 8 <= n <= 22 { expect shot.fate == "late" }
    if n >= 10 { expect shot.answer.covers(quarter * n) }
    expect (shot.fate == "jump") == (n == 23)
  }

  expect shots[40].answer.tick == 10_000_000_000
}

type ScatterUs = Int where 0 <= it <= 2000
type LateMs = Int where 30 <= it <= 100
type Quarters = Int where 4 <= it <= 400
type SilenceMs = Int where 0 <= it <= 1_000_000

// The fit is young and may be scattered, so its error can grow by 4 ms a second. Its line is true.
// The lateness is too uneven to be a jump, and a silence can come after its third quarter second.
test "lateness lasts for as long as samples stay as late, and a prompt one ends it" (
  scatter: ScatterUs,
  least: LateMs,
  length: Quarters,
  silence: SilenceMs,
) {
  var bench = Bench(declared), time = 0
  _ = bench.film(7, n => (250_000 * n, quarter * n + min(n % 3, 1) * scatter * us))
  for n in 8..8 + length {
    time = n * quarter + if n > 10 { silence * ms } else { 0 }
    delay = (least + n % 4 * least / 2) * ms
    shot = bench.shoot(time + delay, time / us, time + delay)
    expect shot.fate == "late"
    if n >= 10 { expect shot.answer.error >= least * ms }
  }

  time += quarter
  expect bench.shoot(time + scatter * us, time / us, time + scatter * us).fate == "kept"
}

// Sends a trip of the clock and host, with 1 ms on each leg.
fn Bench.trip(edit self, time: Int, clock: Str, tick: Int, middle: Int) -> Text {
  @send(time, "trip {clock} {tick} host {middle - ms} {middle + ms}")
}

test "a trip that was sent before an announced reset doesn't count" {
  var bench = Bench(declared)
  _ = bench.trip(0, "cam", 2_750_000, 2750 * ms)
  bench.now = quarter
  expect bench.ask("reset host") == "ok"
  _ = bench.send(540 * ms, "trip cam 3060000 host 2995000000 3100000000")
  for n in 3..=12 {
    _ = bench.trip(n * quarter, "cam", 2_750_000 + 250_000 * n, 2650 * ms + quarter * n)
  }

  found = bench.translate("cam 5750000 host bounded")
  expect found.tick == 5_650_000_000 and found.error < 1_100_000
}

test "a new pair's trip that was sent before another pair's jump doesn't count" {
  var bench = Bench(declared)
  for n in 1..=11 { _ = bench.trip(n * quarter, "cam", 250_000 * n, quarter * n) }
  _ = bench.send(2800 * ms, "sample imu 2799000 host 2800000000")
  expect bench.send(3005 * ms, "sample cam 3004000 host 2905000000") == "jump"
  _ = bench.send(3290 * ms, "trip imu 3060000 host 2995000000 3100000000")
  for n in 14..=33 {
    _ = bench.trip(n * quarter, "imu", 250_000 * n, quarter * n - 100 * ms)
  }

  found = bench.translate("imu 8250000 host bounded")
  expect found.tick == 8_150_000_000 and found.error < 1_100_000
}

// The host steps back by 200 ms at 3 s. The next readings take 60 ms to arrive, so they're suspect.
test "a trip that was sent before a noticed reset doesn't count" {
  var bench = Bench(declared)
  _ = bench.trip(2750 * ms, "cam", 2_750_000, 2750 * ms)
  for taken in [3000, 3130, 3260] {
    bench.now = (taken + 60) * ms
    reply = bench.ask("sample cam {taken * 1000} host {(taken - 199) * ms}")
    expect field(reply, "target") == if taken < 3260 { "suspect" } else { "reset" }
  }

  _ = bench.send(3340 * ms, "trip cam 3100000 host 2999000000 3040000000")
  for n in 14..=33 {
    _ = bench.trip(n * quarter, "cam", 250_000 * n, quarter * n - 200 * ms)
  }

  found = bench.translate("cam 8250000 host bounded")
  expect found.tick == 8_050_000_000 and found.error < 1_100_000
}

type Percent = Int where 0 <= it <= 100
type StepPercent = Int where 10 <= it <= 90
type Report = announced | by_itself | by_another_pair

// The host steps back at 20 s, just after a trip of imu has been sent. Its legs and its way to the
// server are within the limits. The twin hears that trip as a sample, and all else is the same.
test "a SENT from before a step that was reported changes no later reply" (
  report: Report,
  is_patient: Bool,
  step: StepPercent,
  slowness: Percent,
  way_out: Percent,
  transit: Percent,
  hidden: Percent,
) {
  max_delay = if is_patient { 10_000 * ms } else { quarter }
  (start, size) = (20_000 * ms, max_delay * step / 100)
  length = size + max_delay * slowness / 100
  shortest = max(length - max_delay, 0)
  out = shortest + (length - 2 * shortest) * way_out / 100
  arrival = start + length + (max_delay - (length - out)) * transit / 100
  (tick, received) = ((start + out) / us, start + length - size)

  var runs = List<List<Text>>()
  for straggler in [
    "trip imu {tick} host {start} {received}",
    "sample imu {tick} host {received}",
  ] {
    var bench = Bench(declared, max_delay), replies = List<Text>(), is_due = true
    witness = if report is :by_itself { "imu" } else { "cam" }
    for n in 1..=12 {
      _ = bench.trip(n * quarter, witness, 250_000 * n, quarter * n)
    }

    // The sample that shows the jump may have been delayed, which hides part of it.
    bench.now = start
    if report is :announced {
      expect bench.ask("reset host") == "ok"
    } else {
      taken = start - size * hidden / 200
      expect bench.send(start, "sample {witness} {taken / us} host {start - size}") == "jump"
    }

    end = start + 2 * max_delay + 10 * quarter
    for time in start + quarter..=end by quarter {
      if is_due and arrival <= time {
        replies.push(bench.send(arrival, straggler))
        is_due = false
      }

      replies.push(bench.trip(time, "imu", time / us, time - size))
      replies.push(bench.ask("translate imu {time / us} host bounded"))
    }

    found = bench.translate("imu {end / us} host bounded")
    expect found.covers(end - size)
    runs.push(replies)
  }

  expect runs[0] == runs[1]
}

test "a new pair doesn't fit a sample from before another pair's jump" {
  var bench = Bench(declared)
  _ = bench.film(11, n => (250_000 * n, quarter * n))
  expect bench.send(3000 * ms, "sample cam 3100000 host 3000000000") == "jump"
  _ = bench.send(3020 * ms, "sample imu 2990000 cam 2990000")
  for n in 13..=24 {
    _ = bench.send(n * quarter, "sample cam {250_000 * n + 100_000} host {quarter * n}")
    _ = bench.send(n * quarter, "sample imu {250_000 * n} cam {250_000 * n + 100_000}")
  }

  found = bench.translate("imu 6000000 cam")
  expect found.tick == 6_100_000 and found.error < 100
}

test "a new pair's samples are late for just the longest delay after a jump of either clock" {
  var bench = Bench(declared)
  _ = bench.film(11, n => (250_000 * n, quarter * n))
  expect bench.send(3000 * ms, "sample cam 3100000 host 3000000000") == "jump"
  other = each("cam 3350000", "host 3250000000")
  request = each("sample imu 0 {other}", "sample {other} imu 0")
  expect bench.send(3250 * ms, request) == "late"
  expect bench.ask("translate imu 0 cam") == "error no_route"
  expect bench.send(3250 * ms + 1, request) == "kept"
}

type Past = unsampled | retired | young | settled | jumped

// The camera steps ahead at 20 s, which cam-host reports. A sample of imu and cam was taken just
// before that. If it's a jump itself, then imu stepped too, a little earlier.
test "whatever a pair's past, a sample from before another pair's jump spoils no later fit" (
  past: Past,
  is_cam_first: Bool,
  is_patient: Bool,
  step: StepPercent,
  transit: Percent,
) {
  max_delay = if is_patient { 3000 * ms } else { quarter }
  (start, size) = (20_000 * ms, max_delay * step / 100)
  var bench = Bench(declared, max_delay)
  count = match past {
    :unsampled => 0
    :young => 3
    :retired | :settled | :jumped => 12
  }

  for n in 0..12 {
    _ = bench.shoot(n * quarter, 250_000 * n, quarter * n)
    if n < count {
      _ = bench.send(n * quarter, sample_of(n * quarter, n * quarter, is_cam_first))
    }
  }

  if past is :retired { expect bench.ask("reset imu") == "ok" }
  shift = if past is not :jumped { 0 } else if is_cam_first { -10 * ms } else { 10 * ms }
  expect bench.shoot(start, (start + size) / us, start).fate == "jump"
  taken = start - us
  arrival = start + (max_delay - us) * transit / 100

  var is_due = true
  end = start + 3 * max_delay + 32 * quarter
  for time in start + quarter..=end by quarter {
    if is_due and arrival <= time {
      _ = bench.send(arrival, sample_of(taken + shift, taken, is_cam_first))
      is_due = false
    }

    _ = bench.send(time, sample_of(time + shift, time + size, is_cam_first))
  }

  found = bench.translate("imu {(end + shift) / us} cam")
  expect found.tick == (end + size) / us and found.error < 100
}

// The two times are in nanoseconds.
fn sample_of(imu_time: Int, cam_time: Int, is_cam_first: Bool) -> Text {
  (one, other) = ("imu {imu_time / us}", "cam {cam_time / us}")
  if is_cam_first { "sample {other} {one}" } else { "sample {one} {other}" }
}
