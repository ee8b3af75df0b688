import ./units { ppm, second }

// One sample a second, from a target that starts at 5 s and gains 40 ppm.
fn samples_with(delays: [Int]) -> List<Sample> {
  List.filled_by(delays.size, n => {
    Sample { source: n * second, target: 5 * second + n * (second + 40_000) + delays[n] }
  })
}

test "offset and drift come from the prompt samples, though most are delayed" {
  line = fit(samples_with([900_000, 0, 40_000_000, 7000, 250_000, 3_000_000, 0, 80_000_000]))
  expect line.drift == 40 * ppm
  expect line.target_at(100 * second) == 105 * second + 4_000_000
  expect line.source_at(105 * second + 4_000_000) == 100 * second
}

test "one sample gives an offset and no drift" {
  expect fit(samples_with([0]))
    == Line { through: Sample { source: 0, target: 5 * second }, drift: 0 }
}

test "a delay doesn't pass for an impossible drift" {
  expect fit(samples_with([0, 200_000_000])).drift == max_drift
  expect fit(samples_with([200_000_000, 0])).drift == -max_drift
  expect fit(samples_with([200_000_000, 0])).through.source == second
}

test "a delayed sample from before a long silence doesn't tilt the fit" {
  stray = Sample { source: -200 * second, target: -195 * second + 90_000_000 }
  expect fit([stray] + samples_with([0; 12])).drift == 40 * ppm
}

// README.md has this as a limit.
test "when every later sample is delayed, that can't be told from drift" {
  line = fit(samples_with([0, 0, 0, 0, 100_000, 200_000, 300_000, 400_000]))
  expect line.drift == 140 * ppm
}

type Delay = Int where 0 <= it <= 1_000_000

test "delaying a delayed sample further changes nothing" (delays: [Delay; 9], extra: Delay) {
  before = samples_with(List.filled_by(9, n => delays[n]))
  line = fit(before)
  after = before.map(sample => {
    is_delayed = line.delay_of(sample) > 1
    Sample { ..sample, target: sample.target + if is_delayed { extra } else { 0 } }
  })

  expect fit(after) == line
}

// The plain version tries the line through every two samples, in floats.
fn greatest_height(samples: [Sample], source: Int) -> F64 {
  var greatest = -F64.infinity()
  for at, a in samples {
    for b in samples[at + 1..] {
      slope = F64(b.target - a.target) / F64(b.source - a.source)
      if samples.all(s => F64(s.target - a.target) - slope * F64(s.source - a.source) > -0.001) {
        greatest = max(greatest, F64(a.target) + slope * F64(source - a.source))
      }
    }
  }

  greatest
}

test "in the middle, the fit is the highest of any line under the samples" (delays: [Delay; 12]) {
  samples = samples_with(List.filled_by(each(2, 3, 7, 12), n => delays[n]))
  line = fit(samples)
  expect samples.all(sample => line.delay_of(sample) >= 0)

  middle = samples.size / 2 * second - second / 2
  expect (F64(Int(line.target_at(middle))) - greatest_height(samples, middle)).abs() <= 1.0
}
