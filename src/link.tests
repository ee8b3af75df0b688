import ./device_clock { Reading }
import ./units { MaxDelay }
import ./window { max_samples }

const ms = second / 1000

// The target is a second ahead of the source, and gains 20 ppm.
fn truth(source_ms: Int) -> Int { second + source_ms * (ms + 20) }

fn seen_at(source_ms: Int, delay: Int = 0) -> Observation {
  Observation {
    source: Reading { epoch: 0, time: source_ms * ms },
    target: Reading { epoch: 0, time: truth(source_ms) + delay },
    arrival: source_ms * ms,
  }
}

// It has an exact sample from each of the first ten seconds.
fn settled_link(max_delay: MaxDelay = 250 * ms) -> Link {
  var link = Link(seen_at(0), resolution: 2, Waits(max_delay))
  for n in 1..10 { expect link.add(seen_at(n * 1000)) == :kept }
  link
}

fn Link.miss_at(self, source_ms: Int) -> i128 {
  @window.model.line.target_at(source_ms * ms) - truth(source_ms)
}

test "each slot keeps its least delayed sample, and a duplicate changes nothing" {
  var link = settled_link()
  expect link.add(seen_at(10_000, delay: 9000)) == :kept
  expect link.add(seen_at(10_100, delay: 9001)) == :skipped
  expect link.add(seen_at(10_200, delay: 400)) == :kept
  expect link.add(seen_at(10_200, delay: 400)) == :skipped
  expect link.window.kept[9..] == [seen_at(9000), seen_at(10_200, delay: 400)]
}

test "a sample that arrives out of order takes its place" {
  var link = settled_link()
  expect link.add(seen_at(8900)) == :kept
  expect link.window.kept[8..] == [seen_at(8000), seen_at(8900), seen_at(9000)]
  expect link.miss_at(60_000) == 0
}

test "only the newest samples are kept, and none that's ten minutes older than another" {
  var link = settled_link()
  for n in 10..200 { _ = link.add(seen_at(n * 1000)) }
  expect link.window.kept.size == 128 and link.window.kept[0] == seen_at(72_000)
  _ = link.add(seen_at(798_000))
  expect link.window.kept == [seen_at(198_000), seen_at(199_000), seen_at(798_000)]
}

test "a sample that's too early for the model starts the link over, without its stragglers" {
  var link = settled_link()
  jumped = seen_at(10_000, delay: -2 * ms)
  expect link.add(jumped) == :jump
  expect link.add(seen_at(9900)) == :late
  expect link.window.kept == [jumped]
}

test "samples that stay late by the same amount raise doubt, and then start the link over" {
  var link = settled_link()
  for n in 1..16 {
    expect link.add(seen_at(10_000 + n * 250, delay: 2 * ms)) == :late
    expect link.doubt() == if n < 3 { 0 } else { 2 * ms }
  }

  jumped = seen_at(14_000, delay: 2 * ms)
  expect link.add(jumped) == :jump
  expect link.window.kept == [jumped] and link.doubt() == 0
}

test "late samples are only a jump if half are within half of the limit of a line under them all" {
  var link = settled_link()
  (spread, expected) = each((450_000, Outcome.jump), (600_000, Outcome.late))
  ppm = each(0, 1900, -1900)
  outcomes = List.filled_by(16, n => {
    link.add(seen_at(10_000 + n * 250, delay: 20 * ms + n * 250 * ppm + n % 2 * spread))
  })

  expect outcomes.last() == expected
}

test "late samples on a straight line are only a jump at a rate that two crystals could have" {
  var link = settled_link()
  (ppm, expected) = each((2000, Outcome.jump), (2500, Outcome.late))
  growth = each(1, -1) * ppm - 20  // The fit already has 20 ppm.
  outcomes =
    List.filled_by(16, n => link.add(seen_at(10_000 + n * 250, 20 * ms + n * 250 * growth)))
  expect outcomes.last() == expected
}

test "a steady delay is a jump though congestion in its second half tilts the line under it" {
  var link = settled_link()
  more = List.filled(8, 0) + [450_000] + List.filled(7, 10 * ms)
  outcomes = List.filled_by(16, n => link.add(seen_at(10_000 + n * 250, delay: 5 * ms + more[n])))
  expect outcomes.last() == :jump
}

test "the doubt is the least delay in the last three late slots" {
  var link = settled_link()
  for n, delay_ms in [2, 9, 5, 7] { _ = link.add(seen_at(10_000 + n * 250, delay_ms * ms)) }
  expect link.doubt() == 5 * ms
}

test "once the error is widened, a sample has to be half as late, or on the line, to end that" {
  (delay, longest) = each((20 * ms, 10 * ms), (1500_000, ms + 4))
  var link = settled_link()
  for n in 0..3 { _ = link.add(seen_at(10_000 + n * 250, delay)) }

  // By now the model's own limit is over 20 ms.
  (excess, expected) = each((0, Outcome.kept), (1, Outcome.late))
  expect link.add(seen_at(6_000_000, longest + excess)) == expected
}

test "a late straggler from before a step doesn't narrow the doubt" {
  var link = settled_link()
  for n in 1..=3 { _ = link.add(seen_at(10_000 + n * 250, delay: 50 * ms)) }
  expect link.add(Observation { ..seen_at(10_000, delay: 2 * ms), arrival: 10_800 * ms }) == :late
  expect link.doubt() == 50 * ms
}

test "stragglers among steadily late samples neither hasten their jump nor put it off" {
  var link = settled_link(max_delay: 10 * second)
  for n in 0..12 { _ = link.add(seen_at(10_000 + n * 250)) }
  behind = each(1, 10)
  for n in 0..16 {
    now_ms = 13_000 + n * 250
    expect link.add(seen_at(now_ms, delay: 5 * ms)) == if n < 15 { :late } else { :jump }
    if n < behind { continue }
    straggler = seen_at(now_ms - behind * 250, delay: behind * 250 * ms + 5 * ms)
    expect link.add(Observation { ..straggler, arrival: now_ms * ms + 1 }) == :late
  }
}

// The source steps back by 3 s, over twelve slots of congestion. Each slot's first sample is
// prompt.
test "the slots that a source steps back over are judged by their promptest samples since" {
  var link = settled_link(max_delay: 10 * second)
  for n in 0..12 {
    _ = link.add(seen_at(10_000 + n * 250, delay: (20 + n % 4 * 30) * ms))
  }

  outcomes = List.filled_by(31, n => {
    seen = seen_at(10_000 + n * 125, delay: 3 * second + n % 2 * (n % 7 + 1) * 10 * ms)
    link.add(Observation { ..seen, arrival: (13_000 + n * 125) * ms })
  })

  expect outcomes.find(:jump) == 30
}

test "a minute of congestion costs the model nothing" {
  var link = settled_link()
  for n in 0..240 {
    expect link.add(seen_at(10_000 + n * 250, (20 + n * 37 % 200) * ms)) == :late
  }

  expect link.add(seen_at(70_000)) == :kept
  expect link.miss_at(70_000) == 0 and link.doubt() == 0
}

// The target steps back by 150 ms at 10,020 ms. The first sample to show it was on its way by then.
test "a straggler from before a jump isn't fitted, though its source is newer than the jump's" {
  var link = settled_link()
  jumped = seen_at(9990, delay: 40 * ms - 150 * ms)
  expect link.add(jumped) == :jump
  expect link.add(seen_at(10_010)) == :late
  expect link.window.kept == [jumped]

  expect link.add(seen_at(10_239, delay: -150 * ms)) == :late
  expect link.add(seen_at(10_240, delay: -150 * ms)) == :kept
}

// The source steps back by 10 s at 30 s, and shows 20 s again. Its clock only allows that because
// the readings before it were 4 s late.
test "a straggler from before a jump isn't fitted, though the source has yet to catch up with it" {
  var link = settled_link(max_delay: 6 * second)
  outcomes = List.filled_by(16, n => link.add(seen_at(20_000 + n * 250, delay: 10 * second)))
  expect outcomes.last() == :jump
  expect link.add(seen_at(29_900)) == :late
  expect link.window.kept.size == 1
}

test "a huge jump after a long silence doesn't keep the link waiting" {
  var link = settled_link()
  outcomes = List.filled_by(18, n => link.add(seen_at(900_000_000 + n * 250, delay: 600 * second)))
  expect outcomes[15..] == [:jump, :late, :kept]
}

type JumpMs = Int where 5 <= it.abs() <= 200
type LegMs = Int where 0 <= it <= 120

// One clock jumps at 10 s. A sample is taken every 40 ms, and is delayed both before its target is
// read and after that. The test knows which side of the jump each is from.
test "once a jump is noticed, the fit has nothing from before it" (
  is_source: Bool,
  jump: JumpMs,
  legs: [(LegMs, LegMs); 12],
) {
  var arrivals = List<(Int, Observation, Bool)>(), is_masked = false
  for n in 0..200 {
    taken = 9760 + n * 40
    (first_leg, second_leg) = legs.get(n) else (0, 0)
    is_after = taken + (if is_source { 0 } else { first_leg }) >= 10_000
    shift = if is_after { jump * ms } else { 0 }
    var seen = seen_at(taken, first_leg * ms)
    if is_source { seen.source.time += shift } else { seen.target.time += shift }
    miss = seen.target.time - truth(seen.source.time / ms)
    if is_after and miss.abs() < 2 * ms { is_masked = true }
    arrivals.push((taken + first_leg + second_leg, seen, is_after))
  }

  var link = settled_link(), is_noticed = false
  for (_, seen, is_after) in arrivals.sorted_by(arrival => arrival.0) {
    outcome = link.add(seen)
    if outcome is :jump { is_noticed = true }
    if is_noticed and outcome is :jump | :kept { expect is_after }
  }

  // A sample whose delay cancels the jump can't be told from one that's in line.
  expect is_noticed or is_masked
}

// The source steps ahead by 5 ms, and the next two delays let the fit follow it by small steps.
test "a small jump that delays hide from the link stays within its error" {
  var link = settled_link()
  for n in 0..200 {
    taken = 10_000 + n * 250
    var seen = seen_at(taken, delay: ([4, 1].get(n) else 0) * ms)
    seen.source.time += 5 * ms
    expect link.add(seen) == :kept

    miss = link.window.model.line.target_at(seen.source.time) - truth(taken)
    if n > 0 {
      expect miss.abs() <= link.window.model.error_at(seen.source.time)
    }
  }
}

test "warnings add up, and last until a sample from after the latest one is in line" {
  var link = settled_link()
  link.warn(300 * ms, now: 9900 * ms)
  link.warn(400 * ms, now: 10_000 * ms)
  expect link.add(seen_at(10_250)) == :kept
  expect link.add(seen_at(10_300, delay: 50 * ms)) == :late
  expect link.doubt() == 700 * ms

  expect link.add(seen_at(10_400)) == :skipped
  expect link.doubt() == 0 and link.window.kept.size == 11
}

test "a warning adds to the larger of a link's own lateness and its neighbors'" {
  var link = settled_link()
  link.warn(300 * ms, now: 9900 * ms)
  for n in 0..3 { _ = link.add(seen_at(10_000 + n * 250, delay: 20 * ms)) }
  expect link.doubt(nearby: 5 * ms) == 320 * ms and link.doubt(nearby: 50 * ms) == 350 * ms
}

test "a fit that's too new to check a warning starts over, without its stragglers" {
  var link = Link(seen_at(0), resolution: 2, Waits(250 * ms))
  link.warn(300 * ms, now: 1000 * ms)
  expect link.add(seen_at(1250)) == :late
  expect link.add(seen_at(1251)) == :kept
  expect link.window.kept == [seen_at(1251)] and link.doubt() == 0
}

test "a sample that's older than the window isn't said to be kept" {
  var link = settled_link(max_delay: 60 * second)
  for n in 0..max_samples { _ = link.add(seen_at(10_000 + n * 250)) }
  before = copy link
  expect link.add(seen_at(9900)) == :late
  expect link == before

  link = settled_link()
  expect link.add(seen_at(605_500)) == :kept
  expect link.add(seen_at(5499)) == :late
  expect link.add(seen_at(5500)) == :kept
}

test "a trip is a jump at once just if it would be late with SENT in place of RECEIVED" {
  var link = settled_link()
  limit = Int(2 * link.window.model.error_at(10_000 * ms)) + ms
  (excess, expected) = each((0, Outcome.late), (1, Outcome.jump))
  expect link.add(seen_at(10_000, delay: 5 * ms), sent: truth(10_000) + limit + excess) == expected
}

test "a fit of under eight samples can't tell that a trip is a jump" {
  var link = Link(seen_at(0), resolution: 2, Waits(250 * ms))
  expect link.add(seen_at(1000, delay: 100 * ms), sent: truth(1000) + 99 * ms) == :kept
}

// Its ways out and back take `out` and `back`.
fn Link.add_trip(edit self, source_ms: Int, out: Int, back: Int = 0) -> Outcome {
  @add(seen_at(source_ms, back), sent: truth(source_ms) - out)
}

// It has exact samples, and a trip with 2 ms out from each of the eight seconds from 10 s.
fn bounded_link() -> Link {
  var link = settled_link()
  for n in 10..18 {
    expect link.bounded is none and link.best_model() == link.window.model
    expect link.add_trip(n * 1000, out: 2 * ms) == :kept
  }

  link
}

fn Link.shift(self) -> i128 {
  @window.model.line.target_at(0) - @best_model().line.target_at(0)
}

test "a skipped trip counts, and a late one or a second in its slot adds no slot" {
  var link = settled_link()
  for n in 3..10 {
    for _ in 0..2 { expect link.add_trip(n * 1000, out: ms) == :skipped }
  }

  expect link.add_trip(2000, out: 0, back: 50 * ms) == :late
  expect link.bounded is none
  expect link.add_trip(2000, out: ms) == :skipped
  expect link.shift() == ms / 2
}

test "a slot keeps its trip with the least gap, whichever of its samples is in the fit" {
  var link = bounded_link()
  expect link.add_trip(18_000, out: 3 * ms, back: 5000) == :kept
  expect link.add_trip(18_100, out: ms, back: 9000) == :skipped
  expect link.add_trip(18_200, out: 3 * ms) == :kept
  expect link.shift() == ms / 2
}

test "the gap follows the fit when a sample moves that" {
  var link = bounded_link()
  for n in [0, 17] { expect link.add(seen_at(n * 1000, delay: -ms / 2)) == :kept }
  expect link.miss_at(0) == -ms / 2 and link.shift() == 3 * ms / 4
}

test "a trip counts until its slot leaves the fit, by number or by age" {
  var link = bounded_link()
  times = each(List.filled_by(120, n => 18_000 + n * 250), [610_000])
  for time in times { _ = link.add(seen_at(time)) }
  expect link.shift() == ms
  _ = link.add(seen_at(times[times.size - 1] + 250))
  expect link.bounded is none and link.trips.best.size == 7
}

test "a jump discards every trip, its own too" {
  var link = bounded_link(), seen = seen_at(18_000, each(-5, 5) * ms)
  expect link.add(seen, sent: seen.target.time) == :jump
  expect link.bounded is none and link.trips.best.is_empty()
}

test "a new fit that starts over after a warning keeps only its new trip, if that counts" {
  var link = Link(seen_at(0), resolution: 2, Waits(250 * ms), sent: truth(0))
  link.warn(300 * ms, now: 1000 * ms)
  time = each(1251, 1501)
  expect link.add_trip(time, out: ms) == :kept
  expect if time == 1251 {
    link.trips.best.is_empty()
  } else {
    link.trips.best == [Trip(seen_at(time), sent: truth(time) - ms)]
  }
}

test "after a reset, trips count once they arrive over twice the longest delay after it" {
  (time, count) = each((1500, 0), (1501, 1))
  first = each(time, 1251)
  sent = truth(first)
  var link = Link(seen_at(first), resolution: 2, Waits(250 * ms, upset_at: 1000 * ms), sent)
  if first != time { _ = link.add_trip(time, out: ms) }
  expect link.trips.best.size == count
}

test "another link's jump holds up trips for a link that isn't bounded, and not for one that is" {
  (before, count) = each((settled_link(), 0), (bounded_link(), 9))
  var link = before
  link.warn(300 * ms, now: 18_000 * ms)
  expect link.add_trip(18_500, out: ms) == :kept
  expect link.trips.best.size == count
}

test "just after another link's jump, a trip is still a jump at once for a fit from before it" {
  var link = settled_link()
  link.warn(300 * ms, now: 10_000 * ms)
  expect link.add(seen_at(10_010, delay: 50 * ms), sent: truth(10_010) + 49 * ms) == :jump
}

// The target stepped back by 8 s at 10 s, when this trip was sent. Its way out took 3 s.
test "a SENT from before a link's own jump doesn't make a jump of its next fit" {
  var link = settled_link(max_delay: 10 * second)
  expect link.add(seen_at(3000, delay: -second)) == :jump
  for n in 0..8 {
    expect link.add(seen_at(13_000 + n * 250, delay: -8 * second)) == :kept
  }

  expect link.add(seen_at(13_000, delay: -2 * second), sent: truth(10_000)) == :late
}

test "after a jump, trips count once they arrive over twice the longest delay after it" {
  var link = settled_link()
  expect link.add(seen_at(10_000, delay: -5 * ms)) == :jump
  if each(true, false) { link.warn(300 * ms, now: 10_000 * ms) }
  (time, count) = each((10_500, 0), (10_501, 1))
  seen = seen_at(time, delay: -5 * ms)
  expect link.add(seen, sent: seen.target.time) == :kept
  expect link.trips.best.size == count
}
