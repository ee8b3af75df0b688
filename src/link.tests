const ms = second / 1000

// The target is a second ahead of the source, and gains 20 ppm.
fn truth(source_ms: Int) -> Int { second + source_ms * (ms + 20) }

fn pair_at(source_ms: Int, delay: Int = 0) -> Pair {
  Pair {
    source: Reading { epoch: 0, time: source_ms * ms },
    target: Reading { epoch: 0, time: truth(source_ms) + delay },
  }
}

// It has an exact sample from each of the first ten seconds.
fn settled_link() -> Link {
  var link = Link(pair_at(0), resolution: 2, max_delay: 250 * ms)
  for n in 1..10 { expect link.add(pair_at(n * 1000)) == :kept }
  link
}

fn Link.miss_at(self, source_ms: Int) -> i128 {
  @model.line.target_at(source_ms * ms) - truth(source_ms)
}

test "each slot keeps its least delayed sample, and a duplicate changes nothing" {
  var link = settled_link()
  expect link.add(pair_at(10_000, delay: 9000)) == :kept
  expect link.add(pair_at(10_100, delay: 9001)) == :skipped
  expect link.add(pair_at(10_200, delay: 400)) == :kept
  expect link.add(pair_at(10_200, delay: 400)) == :skipped
  expect link.pairs[9..] == [pair_at(9000), pair_at(10_200, delay: 400)]
}

test "a sample that arrives out of order takes its place" {
  var link = settled_link()
  expect link.add(pair_at(8900)) == :kept
  expect link.pairs[8..] == [pair_at(8000), pair_at(8900), pair_at(9000)]
  expect link.miss_at(60_000) == 0
}

test "only the newest samples are kept, and none that's ten minutes older than another" {
  var link = settled_link()
  for n in 10..200 { _ = link.add(pair_at(n * 1000)) }
  expect link.pairs.size == 128 and link.pairs[0] == pair_at(72_000)
  _ = link.add(pair_at(798_000))
  expect link.pairs == [pair_at(198_000), pair_at(199_000), pair_at(798_000)]
}

test "a reset of either clock discards every earlier sample" {
  var link = settled_link(), pair = pair_at(10_000)
  if each(true, false) { pair.source.epoch = 1 } else { pair.target.epoch = 1 }
  expect link.add(pair) == :kept
  expect link.pairs == [pair] and link.model.line.through == pair.sample()
  expect link.is_between(pair.source.epoch, pair.target.epoch)
}

test "a sample that's too early for the model starts the link over, without its stragglers" {
  var link = settled_link()
  jumped = pair_at(10_000, delay: -2 * ms)
  expect link.add(jumped) == :jump
  expect link.add(pair_at(9900)) == :late
  expect link.pairs == [jumped]
}

test "samples that stay late by the same amount raise doubt, and then start the link over" {
  var link = settled_link()
  for n in 1..16 {
    expect link.add(pair_at(10_000 + n * 250, delay: 2 * ms)) == :late
    expect link.doubt() == if n < 3 { 0 } else { 2 * ms }
  }

  jumped = pair_at(14_000, delay: 2 * ms)
  expect link.add(jumped) == :jump
  expect link.pairs == [jumped] and link.doubt() == 0
}

test "a minute of congestion costs the model nothing" {
  var link = settled_link()
  for n in 0..240 {
    expect link.add(pair_at(10_000 + n * 250, (20 + n * 37 % 200) * ms)) == :late
  }

  expect link.add(pair_at(70_000)) == :kept
  expect link.miss_at(70_000) == 0 and link.doubt() == 0
}
