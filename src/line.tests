import ./units { ppm, second }

// One sample a second, from a target that starts at 5 s and gains 40 ppm.
fn samples_with(delays: [Int]) -> List<Sample> {
  List.filled_by(delays.size, n => {
    Sample { source: n * second, target: 5 * second + n * (second + 40_000) + delays[n] }
  })
}

test "offset and drift come from the prompt samples, though most are delayed" {
  line = fit(samples_with([900_000, 0, 40_000_000, 7000, 250_000, 3_000_000, 0, 80_000_000]))
  expect line.drift == 40 * ppm
  expect line.target_at(100 * second) == 105 * second + 4_000_000
  expect line.source_at(105 * second + 4_000_000) == 100 * second
}

test "one sample gives an offset and no drift" {
  expect fit(samples_with([0]))
    == Line { through: Sample { source: 0, target: 5 * second }, drift: 0 }
}

test "a delay doesn't pass for an impossible drift" {
  expect fit(samples_with([0, 200_000_000])).drift == max_drift
  expect fit(samples_with([200_000_000, 0])).drift == -max_drift
  expect fit(samples_with([200_000_000, 0])).through.source == second
}

type Delay = Int where 0 <= it <= 1_000_000

test "delaying a delayed sample further changes nothing" (delays: [Delay; 9], extra: Delay) {
  before = samples_with(List.filled_by(9, n => delays[n]))
  line = fit(before)

  // The middle sample is at the mean, where two edges can tie, so leave those cases out.
  after = before.map(sample => {
    is_delayed = line.delay_of(sample) > 1 and line.delay_of(before[4]) > 1
    Sample { ..sample, target: sample.target + if is_delayed { extra } else { 0 } }
  })

  expect fit(after) == line
}

// The plain version tries the line through every two samples, in floats.
fn least_total_delay(samples: [Sample]) -> F64 {
  var least = F64.infinity()
  for at, a in samples {
    for b in samples[at + 1..] {
      slope = F64(b.target - a.target) / F64(b.source - a.source)
      delays = samples.map(s => F64(s.target - a.target) - slope * F64(s.source - a.source))
      if delays.all(delay => delay > -0.001) { least = min(least, delays.sum()) }
    }
  }

  least
}

test "the fit has the least total delay of any line under the samples" (delays: [Delay; 12]) {
  samples = samples_with(List.filled_by(each(2, 3, 7, 12), n => delays[n]))
  line = fit(samples)
  expect samples.all(sample => line.delay_of(sample) >= 0)

  // Each delay is rounded to a nanosecond.
  total = F64(Int(samples.sum(sample => line.delay_of(sample))))
  expect (total - least_total_delay(samples)).abs() <= F64(samples.size)
}
