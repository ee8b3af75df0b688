// Late samples: when they widen a pair's error, when they're a jump, and when lateness ends.
import ./bench { Bench }
import ./devices { cam, host, ms, quarter, us }

test "after a delay that dies away at the start, answers are exact again within seconds" {
  var bench = Bench([cam, host])
  shots = bench.film(40, n => (250_000 * n, quarter * n + 250_000 * max(8 - n, 0)))
  expect shots[30..].all(shot => shot.fate == "kept")
  expect shots[40].answer.tick == 10_000_000_000 and shots[40].answer.error < 100_000
}

test "after the host's rate rises by 500 ppm, answers are exact again within seconds" {
  var bench = Bench([cam, host])
  shots = bench.film(80, n => (250_000 * n, quarter * n + 125_000 * max(n - 40, 0)))
  expect shots[66..].all(shot => shot.fate == "kept")
  expect shots[80].answer.tick == 20_005_000_000 and shots[80].answer.error < 100_000
}

test "uneven congestion, and a delay that grows far faster than crystals drift, stay late" {
  var bench = Bench([cam, host])
  is_uneven = each(true, false)
  shots = bench.film(71, n => {
    delay = if is_uneven { 20 * ms + 30 * ms * (n % 4) } else { 5 * ms * (n - 39) }
    (250_000 * n, quarter * n + if 40 <= n <= 63 { delay } else { 0 })
  })

  for n, shot in shots {
    expect shot.fate == if 40 <= n <= 63 { "late" } else { "kept" }
    expect shot.answer.tick == quarter * n
  }
}

type CrystalPpm = Int where -1000 <= it <= 1000
type DelayUs = Int where 0 <= it <= 8000
type Slots = Int where 8 <= it <= 24

table Pace | interval: Int {
  fast     | 100 * ms
  regular  | quarter
  slow     | 3000 * ms
}

fn elapsed(time: Int, ppm: Int) -> Int { time + time * ppm / 1_000_000 }

// The first samples mislead the fit. Their delay goes steadily from one figure to another, and the
// host's rate isn't yet the one that it keeps.
test "whatever misled the fit, prompt samples aren't late for over sixteen quarter seconds" (
  cam_ppm: CrystalPpm,
  host_ppm: (CrystalPpm, CrystalPpm),
  delay: (DelayUs, DelayUs),
  misleading: Slots,
  pace: Pace,
) {
  slot = max(pace.interval, quarter)
  steady_from = misleading * slot
  var bench = Bench([cam, host]), late_slots = Set<Int>()
  for time in 0..steady_from + 50 * slot by pace.interval {
    (before, after) = (min(time, steady_from), max(time - steady_from, 0))
    lag = if time < steady_from {
      delay.0 * us + (delay.1 - delay.0) * us * time / steady_from
    } else {
      0
    }

    cam_tick = elapsed(time, cam_ppm) / us
    host_tick = elapsed(before, host_ppm.0) + elapsed(after, host_ppm.1) + lag
    if bench.send(time + lag, "sample cam {cam_tick} host {host_tick}") == "late"
        and time >= steady_from {
      late_slots.add(cam_tick * us / quarter)
    } else {
      late_slots.clear()
    }

    expect late_slots.size <= 16
  }
}

test "one late sample just before a step back hides neither its size nor its jump" {
  (max_delay, step) = each((10_000 * ms, 8_000_000), (1000 * ms, 900_000), (250 * ms, 200_000))
  var bench = Bench([cam, host], max_delay)
  shots = bench.film(49, n => {
    (250_000 * n - if n >= 32 { step } else { 0 }, quarter * n + if n == 31 { 2 * ms } else { 0 })
  })

  for n, shot in shots {
    if n >= 34 { expect shot.answer.covers(quarter * n) }
    expect (shot.fate == "jump") == (n == 47)
  }
}

type EarlierUs = Int where 0 <= it <= 100_000
type Earlier = List<EarlierUs> where it.size <= 15
type StepMs = Int where 150 <= it <= 9000

// The samples just before the step have any delays, and are too few to be a jump by themselves.
// Quarter seconds are the camera's, and are counted from the first sample after the step.
test "whatever came late before a step, its third quarter second widens the error, and its sixteenth is a jump" (
  earlier: Earlier,
  step: StepMs,
  is_cam: Bool,
  is_fast: Bool,
) {
  interval = if is_fast { 70 * ms } else { quarter }
  stepped_at = 150
  var bench = Bench([cam, host], max_delay: 10_000 * ms), slots = Set<Int>()
  for n in 0..stepped_at {
    lag = (earlier.get(stepped_at - 1 - n) else 0) * us
    expect bench.shoot(n * interval, n * interval / us, n * interval + lag).fate != "jump"
  }

  for n in stepped_at..stepped_at + 100 {
    cam_tick = (n * interval - if is_cam { step * ms } else { 0 }) / us
    host_tick = n * interval + if is_cam { 0 } else { step * ms }
    slots.add(cam_tick * us / quarter)
    shot = bench.shoot(n * interval, cam_tick, host_tick)
    if slots.size >= 3 { expect shot.answer.covers(host_tick) }
    if shot.fate == "jump" { return }
    expect shot.fate == "late" and slots.size < 16
  }
}

test "a step back stays late until its jump, though a young fit's error outgrows it" {
  (delay, step) = each((ms, 20_000), (2 * ms, 30_000))
  var bench = Bench([cam, host])
  shots = bench.film(40, n => {
    (1_000_000 + 250_000 * n - if n >= 8 { step } else { 0 }, quarter * n + min(n % 3, 1) * delay)
  })

  for n, shot in shots {
    if 8 <= n <= 22 { expect shot.fate == "late" }
    if n >= 10 { expect shot.answer.covers(quarter * n) }
    expect (shot.fate == "jump") == (n == 23)
  }

  expect shots[40].answer.tick == 10_000_000_000
}

type ScatterUs = Int where 0 <= it <= 2000
type LateMs = Int where 30 <= it <= 100
type Quarters = Int where 4 <= it <= 400
type SilenceMs = Int where 0 <= it <= 1_000_000

// The fit is young and may be scattered, so its error can grow by 4 ms a second. Its line is true.
// The lateness is too uneven to be a jump, and a silence can come after its third quarter second.
test "lateness lasts for as long as samples stay as late, and a prompt one ends it" (
  scatter: ScatterUs,
  least: LateMs,
  length: Quarters,
  silence: SilenceMs,
) {
  var bench = Bench([cam, host]), time = 0
  _ = bench.film(7, n => (250_000 * n, quarter * n + min(n % 3, 1) * scatter * us))
  for n in 8..8 + length {
    time = n * quarter + if n > 10 { silence * ms } else { 0 }
    delay = (least + n % 4 * least / 2) * ms
    shot = bench.shoot(time + delay, time / us, time + delay)
    expect shot.fate == "late"
    if n >= 10 { expect shot.answer.error >= least * ms }
  }

  time += quarter
  expect bench.shoot(time + scatter * us, time / us, time + scatter * us).fate == "kept"
}

test "any prompt sample ends lateness, even a straggler from before a step" {
  var bench = Bench([cam, host], max_delay: 10_000 * ms)
  _ = bench.film(10, n => (250_000 * n, quarter * n))
  for n in 12..=14 {
    expect bench.shoot(n * quarter, 250_000 * n - 20_000, quarter * n).fate == "late"
  }

  request = "translate cam 3480000 host"
  expect bench.ask(request).starts_with("ok tick=3480000000 wraps=0 error=20008437 ")
  expect bench.send(14 * quarter, "sample cam 2750000 host 2750000000") == "kept"
  expect bench.ask(request).starts_with("ok tick=3480000000 wraps=0 error=7603 ")
}

test "a trip that's slow on its way back is only late" {
  var bench = Bench()
  _ = bench.send_frames(300, out: ms, back: ms)
  expect bench.send_frames(30, out: 0, back: 100 * ms).all(each => each == "late")
}

test "lateness widens a bounded pair's error on top of its bound" {
  var bench = Bench()
  _ = bench.send_frames(300, out: ms, back: ms)
  _ = bench.send_frames(30, out: ms, back: 21 * ms)
  found = bench.measure(cam, host, "bounded")
  expect found.late.abs() < 100 * us and 21 * ms <= found.error <= 22 * ms
}
