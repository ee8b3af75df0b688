import random

const max_delay = 250_000_000

// The target gains 30 ppm.
fn truth(source: Nanos) -> Nanos { source + source / 1_000_000 * 30 }

fn model_of(delays: [Int]) -> Model {
  samples = List.filled_by(delays.size, n => {
    Sample { source: n * second, target: truth(n * second) + delays[n] }
  })

  Model.fit(samples, resolution: 2, max_delay)
}

fn is_within_error(model: Model, source: Nanos) -> Bool {
  (model.line.target_at(source) - truth(source)).abs() <= model.error_at(source)
}

// It's exponential, with a mean of 1 ms.
fn random_delay(edit rng: random.Rng) -> Int { (-1e6 * (1.0 - rng.float()).ln()).to_int_clamped() }

type Delay = Int where 0 <= it <= max_delay

test "until it settles, the error covers any delays" (delays: [Delay; 7], seconds: i16) {
  model = model_of(List.filled_by(each(1..=7), n => delays[n]))
  expect not model.is_settled
  expect is_within_error(model, Int(seconds) * second)
}

test "exact samples leave only the resolution and the wander" {
  model = model_of([0, 0, 90_000_000, 0, 0, 0, 5_000_000, 0])
  expect model.is_settled
  expect model.error_at(4 * second) == 2
  expect model.error_at(14 * second) == 20_012
  expect model.error_at(-6 * second) == 20_012
}

test "with random delays, the error covers the truth 19 times in 20, without being huge" {
  count = each(8, 20, 128)
  var rng = random.new(count), covered = 0, total_error = i128(0)
  newest = (count - 1) * second
  for _ in 0..500 {
    model = model_of(List.filled_by(count, _ => random_delay(edit rng)))
    if is_within_error(model, newest) and is_within_error(model, 3 * newest) { covered += 1 }
    total_error += model.error_at(newest)
  }

  expect covered >= 475
  expect total_error / 500 < 3_000_000
}

// Only the first sample of the second burst is prompt, which tilts the fit. The first burst can't
// stop that, since the line passes under it.
test "a drift that rests on one burst of samples doesn't get the error of two" {
  sources = List.filled_by(12, n => (n + if n < 4 { 0 } else { 300 }) * second)
  samples = List.filled_by(12, n => {
    Sample { source: sources[n], target: truth(sources[n]) + if n > 4 { 1_000_000 } else { 0 } }
  })

  model = Model.fit(samples, resolution: 2, max_delay)
  expect is_within_error(model, each(0, 400) * second)
}

// The samples are a quarter of a second apart, except for two silences. Each begins after some
// tenths of them, so there are one, two or three bursts, of any sizes.
test "however the samples are bunched, the error covers the truth 19 times in 20" {
  count = each(8, 15, 40)
  silences = [(each(0..10), 300 * second), (each(0, 3, 7), 20 * second)]
  sources = List.filled_by(count, n => {
    n * second / 4
      + silences.sum(((tenths, length)) => if n * 10 >= count * tenths { length } else { 0 })
  })

  newest = sources[count - 1]
  var rng = random.new(count), covered = 0
  for _ in 0..500 {
    samples =
      sources.map(source => Sample { source, target: truth(source) + random_delay(edit rng) })
    model = Model.fit(samples, resolution: 2, max_delay)
    if [sources[0], newest, newest + 60 * second].all(source => is_within_error(model, source)) {
      covered += 1
    }
  }

  expect covered >= 475
}

// The samples are a second apart, so with eight of them the reach is two seconds.
fn model_at_rate(gain_ppm: Int, delays: [Int], resolution: Resolution) -> Model {
  samples = List.filled_by(delays.size, n => {
    Sample { source: n * second, target: n * (second + gain_ppm * 1000) + delays[n] }
  })

  Model.fit(samples, resolution, max_delay)
}

test "a fit is off rate just when its excess drift adds up to more than its scatter and ticks" {
  (scatter, resolution) = each((0, 1_000_000), (999_999, 1), (600_000, 400_000))
  delays = [0, scatter, scatter, 90_000_000, scatter, scatter, 90_000_000, 0]
  sign = each(1, -1)
  expect not model_at_rate(sign * 2500, delays, resolution).is_off_rate
  expect model_at_rate(sign * 2501, delays, resolution).is_off_rate
}

test "a fit isn't off rate until it has eight samples" {
  expect not model_at_rate(100_000, [0; 7], resolution: 2).is_off_rate
  expect model_at_rate(100_000, [0; 8], resolution: 2).is_off_rate
}

type GainPpm = Int where -2000 <= it <= 2000
type TickLength = Int where 1 <= it <= second / 10

test "ticks of any length never make two sound crystals look off rate" (
  gain: GainPpm,
  source_tick: TickLength,
  target_tick: TickLength,
  phase: Delay,
) {
  samples = List.filled_by(each(8, 9, 20), n => {
    (source, target) = (n * second / 4 + phase, n * (second + gain * 1000) / 4)
    Sample { source: source - source % source_tick, target: target - target % target_tick }
  })

  expect not Model.fit(samples, source_tick + target_tick, max_delay).is_off_rate
}

// Each second has a trip with these ways out and back.
fn trips_of(legs: [(Int, Int)]) -> (Model, Model) {
  samples = List.filled_by(legs.size, n => Sample {
    source: n * second,
    target: truth(n * second) + legs[n].1,
  })

  floors = List.filled_by(legs.size, n => Sample {
    source: n * second,
    target: truth(n * second) - legs[n].0,
  })

  fitted = Model.fit(samples, resolution: 2, max_delay)
  (fitted, fitted.bounded_by(samples, floors, resolution: 2) else panic("the line is in range"))
}

test "a bounded line is earlier by half of the least gap, or later if that's negative" {
  (out, shift) = each((1_000_000, 2_000_000), (-3_000_000, 0), (-5_000_000, -1_000_000))
  (fitted, bounded) =
    trips_of(List.filled_by(8, n => (if n == 5 { out } else { 9_000_000 }, 3_000_000)))
  source = each(-100, 0, 5, 7, 100) * second
  expect bounded.line.target_at(source) == fitted.line.target_at(source) - shift
  expect bounded.error_at(source) >= fitted.error_at(source) + shift.abs()
}

test "a bounded error covers any delays on either leg, in the past and the future" (
  legs: [(Delay, Delay); 8],
  seconds: i16,
) {
  (_, bounded) = trips_of(legs.map(((out, back)) => (Int(out), Int(back))))
  expect is_within_error(bounded, Int(seconds) * second)
}

test "a line isn't moved out of the range of times" {
  samples = [Sample { source: 0, target: 1 << 61 }]
  floors = [Sample { source: -second, target: 1 << 61 }]
  expect Model.fit(samples, 2, max_delay).bounded_by(samples, floors, resolution: 2) is none
}
