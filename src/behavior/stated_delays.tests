// Stated delays, by themselves and on bounded pairs.
import ./bench { Bench, kept }
import ./devices { Device, cam, host, ms, quarter, us, wide_devices, wide_rig }

const declared: List<Device> = [cam, wide_rig, host]

// Sends the camera's samples with these numbers, a quarter second apart and each 1 ms late. Its run
// began at `start_ms`.
fn Bench.send_delayed(edit self, from: Int, to: Int, start_ms: Int = 0) {
  for n in from..to {
    @now = (start_ms + n * 250) * ms
    expect @ask("sample cam {n * 250_000} host {@now + ms}") == kept
  }
}

test "a stated delay moves the pair's answers in both directions, and leaves their error" {
  var bench = Bench(declared)
  bench.send_delayed(0, 10)
  expect bench.ask("translate cam 2250000 host")
    .starts_with("ok tick=2251000000 wraps=0 error=5003 ")
  bench.tell("delay cam host 1000000")
  expect bench.ask("translate cam 2250000 host")
    .starts_with("ok tick=2250000000 wraps=0 error=5003 ")
  expect bench.ask("translate host 2250000000 cam").starts_with("ok tick=2250000 ")
}

test "a new figure replaces the old one, 0 removes it, and the other order's says nothing" {
  var bench = Bench(declared)
  bench.send_delayed(0, 10)
  first = bench.ask("translate cam 2250000 host")
  bench.tell("delay cam host 1000000")
  bench.tell("delay cam host 400000")
  expect bench.ask("translate cam 2250000 host").starts_with("ok tick=2250600000 ")
  bench.tell("delay cam host 2000000")
  expect bench.ask("translate cam 0 host").starts_with("ok tick=18446744073708551616 wraps=-1 ")
  for delay in ["cam host 0", "host cam 1000000"] {
    bench.tell("delay {delay}")
    expect bench.ask("translate cam 2250000 host") == first
  }
}

// README.md has this as a limit.
test "sampling the reverse pair can bypass a stated delay" {
  var bench = Bench([cam, host])
  bench.tell("delay cam host 1000000")
  bench.send_delayed(0, 10)
  expect bench.translate("cam 2250000 host").tick == 2_250_000_000
  for n in 10..=19 {
    _ = bench.send(n * quarter, "sample host {n * quarter} cam {250_000 * n + 1000}")
  }

  expect bench.translate("cam 4750000 host").tick == 4_749_000_000
}

test "`model` changes with the figure, and not when it's stated again" {
  var bench = Bench(declared), models = Set<Text>()
  bench.send_delayed(0, 10)
  for nanos in [0, 1, 2, 2, 0] {
    bench.tell("delay cam host {nanos}")
    models.add(bench.ask("translate cam 0 host").last_bytes(16))
  }

  expect models.size == 3
}

test "a delay makes no route by itself, and each pair of a chain has its own" {
  var bench = Bench(declared)
  for delay in ["cam host 1000000", "rig host 200000"] { bench.tell("delay {delay}") }
  expect bench.ask("translate cam 0 host") == "error no_route"
  for n in 0..10 {
    bench.send_delayed(n, n + 1)
    expect bench.ask("sample rig {n * 4_800_000} host {n * 250 * ms + 200_000}") == kept
  }

  reply = bench.ask("translate cam 2250000 rig")
  expect reply.starts_with("ok tick=43200000 ") and reply.contains(" hops=2 ")
  for delay in ["cam host 0", "rig host 0"] { bench.tell("delay {delay}") }
  expect bench.ask("translate cam 2250000 rig").starts_with("ok tick=43215360 ")
}

test "samples are judged by the unmoved fit, however long the stated delay" {
  var bench = Bench(declared)
  bench.send_delayed(0, 10)
  bench.tell("delay cam host 200000000")
  bench.send_delayed(10, 30)
  expect bench.ask("translate cam 7250000 host").starts_with("ok tick=7051000000 ")
}

test "a delay outlasts a reset, but not `forget` of either clock" {
  var bench = Bench(declared)
  bench.tell("delay cam host 1000000")
  bench.send_delayed(0, 10)
  expect bench.ask("reset cam") == "ok"
  bench.send_delayed(0, 10, start_ms: 3000)
  expect bench.ask("translate cam 2250000 host").starts_with("ok tick=5250000000 ")

  // The camera's counter restarts again, which has to be announced if it isn't forgotten.
  (name, counter) = each(("cam", "1000000 32"), ("host", "1000000000 64"))
  expect bench.ask("forget {name}") == "ok"
  expect bench.ask("clock {name} {counter}") == "ok"
  if name != "cam" { expect bench.ask("reset cam") == "ok" }
  bench.send_delayed(0, 10, start_ms: 6000)
  expect bench.ask("translate cam 2250000 host").starts_with("ok tick=8251000000 ")
}

test "a delay outlasts a jump, and `forget` of another clock" {
  var bench = Bench(declared)
  bench.tell("delay cam host 1000000")
  bench.send_delayed(0, 10)
  bench.now = 2500 * ms
  expect bench.ask("sample cam 2600000 host 2501000000").starts_with("ok sample=jump ")
  expect bench.ask("forget rig") == "ok"
  expect bench.ask("translate cam 2600000 host").starts_with("ok tick=2500000000 ")
}

test "a delay is refused in the protocol's order, and then changes nothing" {
  var bench = Bench(declared)
  expect bench.ask("delay cam host 250000000") == "ok"
  before = bench.registry
  for (arguments, reason) in [
    ("cam host 250000001", "out_of_range"),
    ("cam host -1", "bad_request"),
    ("cam host 1ms", "bad_request"),
    ("cam host", "bad_request"),
    ("cam nope 250000001", "unknown_clock"),
    ("cam cam 250000001", "out_of_range"),
    ("cam cam 5", "same_clock"),
    ("cam cam 0", "same_clock"),
    ("nope host 0", "unknown_clock"),
    ("nope nope +5", "bad_request"),
    ("cam host 5 5", "bad_request"),
    ("cam host 18446744073709551615", "out_of_range"),
    ("cam host 18446744073709551616", "bad_request"),
  ] {
    expect bench.ask("delay {arguments}") == "error {reason}"
    expect bench.registry == before
  }
}

test "a delay can be as long as --max-delay, whatever that is" {
  limit = each(ms, 60_000 * ms)
  var bench = Bench(declared, max_delay: limit)
  expect bench.ask("delay cam host {limit}") == "ok"
  expect bench.ask("delay cam host {limit + 1}") == "error out_of_range"
}

// It has 33 clocks, and a delay for 1,024 of their pairs. None has cam as its source.
fn full_bench() -> Bench {
  var bench = Bench(declared)
  more = List.filled_by(30, n => "c{n}")
  for name in more { expect bench.ask("clock {name} 1000 32") == "ok" }
  sources = more + ["rig", "host"]
  for source in sources {
    for target in sources + ["cam"] {
      if source != target { expect bench.ask("delay {source} {target} 5") == "ok" }
    }
  }

  bench
}

test "there's room for only so many delays, which are counted apart from sampled pairs" {
  var bench = full_bench()
  for (request, reply) in [
    ("delay cam host 5", "error full"),
    ("delay cam cam 5", "error same_clock"),
    ("delay cam host 0", "ok"),
    ("sample cam 0 host 0", kept),
    ("delay c0 c1 6", "ok"),
    ("delay cam host 5", "error full"),
    ("delay c3 c4 0", "ok"),
    ("delay cam host 5", "ok"),
    ("delay c3 c4 5", "error full"),
  ] {
    expect bench.ask(request) == reply
  }
}

test "forgetting a clock frees the room that its delays took" {
  var bench = full_bench()
  expect bench.ask("forget c0") == "ok"
  expect bench.ask("delay cam host 5") == "ok"
}

type Node = Int where 0 <= it <= 2
type Slots = Int where 1 <= it <= 20
type LegMs = Int where 0 <= it <= 100
type StepMs = Int where -2000 <= it <= 2000
type DelayUs = Int where 0 <= it <= 250_000

const names: List<Text> = ["cam", "rig", "host"]
const ticks_per_ms = [1000, 19_200, 1_000_000]

type Event =
  | send(source: Node, target: Node, Slots, out: LegMs?, back: LegMs)
  | step(Node, StepMs)
  | reset(Node)
  | state(source: Node, target: Node, DelayUs)

fn Bench.all_translations(edit self) -> List<Text> {
  var replies = List<Text>()
  for from in names {
    for to in names {
      for word in ["", "bounded"] { replies.push(@ask("translate {from} 12345 {to} {word}")) }
    }
  }

  replies
}

// Both servers hear everything else, but the twin never hears of a delay for cam-host.
test "a delay changes no sample's reply, and leaves no trace once it's removed" (
  rounds: [(DelayUs, [Event; 3]); 4],
) {
  var bench = Bench(declared), twin = Bench(declared), offsets_ms = [100_000; 3], now_ms = 0
  for (stated, events) in rounds {
    bench.tell("delay cam host {stated * 1000}")
    for event in events[..] + [Event.send(0, 2, 10, 1, 1)] {
      var requests = List<(Int, Text)>()
      match event {
        :send(source, target, slots, out, back) => for _ in 0..slots {
          now_ms += 250
          head =
            "{names[source]} {(now_ms + offsets_ms[source]) * ticks_per_ms[source]} {names[target]}"
          (time, rate) = (now_ms + offsets_ms[target], ticks_per_ms[target])
          requests.push(
            (
              now_ms + back,
              if out is some(leg) {
                "trip {head} {(time - leg) * rate} {(time + back) * rate}"
              } else {
                "sample {head} {(time + back) * rate}"
              },
            )
          )
        }
        :step(node, size) => offsets_ms[node] += size
        :reset(node) => requests.push((now_ms, "reset {names[node]}"))
        :state(source, target, delay) => if (source, target) != (0, 2) {
          requests.push((now_ms, "delay {names[source]} {names[target]} {delay * 1000}"))
        }
      }

      for (arrival_ms, request) in requests {
        bench.now = max(bench.now, arrival_ms * ms)
        twin.now = bench.now
        expect bench.ask(request) == twin.ask(request)
      }
    }

    var cleared = copy bench
    cleared.tell("delay cam host 0")
    expect cleared.all_translations() == twin.all_translations()
    expect cleared.registry == twin.registry
  }
}

test "a stated delay takes the place of half the gap, and leaves a plain answer's error" {
  var bench = Bench(seed: each(0..5))
  (out, back) = each((ms, ms), (0, 3 * ms))
  _ = bench.send_frames(300, out, back)
  before = bench.measure(cam, host)
  expect bench.ask("delay cam host {back}") == "ok"
  expect bench.measure(cam, host).error == before.error
  for (from, to) in [(cam, host), (host, cam)] {
    expect bench.measure(from, to).late.abs() < 100 * us
  }
}

test "a `bounded` answer moves by a stated delay too, and its error allows for the move" {
  var bench = Bench(seed: each(0..5))
  (out, back) = each((ms, ms), (0, 3 * ms), (3 * ms, 0))
  _ = bench.send_frames(300, out, back)
  (from, to) = each((cam, host), (host, cam))
  before = bench.measure(from, to, "bounded")
  expect bench.ask("delay cam host {each(1, ms, 3 * ms, 250 * ms)}") == "ok"
  found = bench.measure(from, to, "bounded")
  expect found.late == bench.measure(from, to).late and found.late.abs() <= found.error

  // Going backward, the move also changes which of the source's ticks the error is for.
  moved = (found.late - before.late).abs()
  expect (found.error - before.error - moved).abs() <= moved / 200 + 2 * us
}

test "a stated delay doesn't bound a pair" {
  var bench = Bench()
  _ = bench.send_frames(300, out: none, back: ms)
  expect bench.ask("delay cam host {ms}") == "ok"
  expect bench.reply(cam, host, "bounded") == "error unbounded"
}

test "only `bounded` goes round a pair whose stated delay is far from what its trips show" {
  var bench = Bench(wide_devices)
  for _ in 0..300 {
    for (source, target) in [(cam, wide_rig), (wide_rig, host)] {
      _ = bench.send_frame(source, target, out: ms, back: ms)
    }

    _ = bench.send_frames(1, out: ms, back: ms)
  }

  expect bench.measure(cam, host, "bounded").hops == 1
  expect bench.ask("delay cam host {50 * ms}") == "ok"
  expect bench.measure(cam, host).hops == 1 and bench.measure(cam, host, "bounded").hops == 2
}

// The truth is at the very edge of each pair's bound, and each figure moves the line away from it.
test "a chain's bound holds with crystals near their limits, and the worst stated delays" {
  sign = each(1, -1)
  (out, back, stated) = each((0, 0, 250 * ms), (240 * ms, 0, 250 * ms), (0, 240 * ms, 1))
  signs = each([1, -1, 1, -1], [1, 1, 1, -1])
  devices = List.filled_by(4, n => Device { ..host, name: "c{n}", ppm: sign * signs[n] * 999 })
  var bench = Bench(devices)
  for n in 0..3 { expect bench.ask("delay c{n} c{n + 1} {stated}") == "ok" }
  for frame in 0..40 {
    for n in 0..3 {
      _ = bench.sample(devices[n], devices[n + 1], frame * 250 * ms, back, out)
    }
  }

  expect bench.check_bounds(devices, newest: 9750 * ms + each(0, back - stated)) == 36
}
