import ./behavior/bench { Bench }
import ./behavior/devices { ms }
import ./registry { max_clocks, max_links }

test "a clock can be declared again, but not changed" {
  var bench = Bench([])
  expect bench.ask("clock imu 32768 24") == "ok"
  expect bench.ask("clock imu 32768 24\r\n") == "ok"
  expect bench.ask("clock imu 32768 32") == "error conflict"
  expect bench.ask("clock imu 32000 24") == "error conflict"
}

test "a declaration that's malformed or out of range is refused" {
  var bench = Bench([])
  arguments = each(
    "",
    "imu 1000",
    "imu 1000 32 1",
    "imu 0 32",
    "imu -5 32",
    "imu 10000000001 64",
    "imu 1000 0",
    "imu 1000 65",
    "i/u 1000 32",
    "a23456789012345678901234567890123 1000 32",
  )
  expect bench.ask("clock {arguments}") == "error bad_request"
}

test "there's room for only so many clocks" {
  var bench = Bench([])
  for n in 0..max_clocks { expect bench.ask("clock c{n} 1000 32") == "ok" }
  expect bench.ask("clock extra 1000 32") == "error full"
  expect bench.ask("clock c0 1000 32") == "ok"
}

test "a datagram that isn't a request gets no reply" {
  var bench = Bench([])
  datagram = each("", "7", "7 ok", "7 error full", "? clock imu 1000 32", "GET / HTTP/1.1")
  expect answer(edit bench.registry, datagram, now: 0) is none
  expect answer(edit bench.registry, [0xff, ' ', 0xfe], now: 0) is none
}

test "a request can have up to 512 bytes" {
  var bench = Bench([])
  request = "7 clock imu 32768 24"
  expect answer(edit bench.registry, request.pad_end(513), now: 0) is none
  expect answer(edit bench.registry, request.pad_end(512), now: 0) == "7 ok\n"
}

test "an id can have up to 32 characters, and any blanks can part the words" {
  var bench = Bench([])
  id = "a".repeat(32)
  request = "{id}\tclock  cam\t1000000 32"
  expect answer(edit bench.registry, request, now: 0) == "{id} ok\n"
  expect answer(edit bench.registry, "a{request}", now: 0) is none
}

test "a tick translates to its own clock exactly" (tick: u64) {
  var bench = Bench([])
  expect bench.ask("clock tsc 2994374000 64") == "ok"
  expect bench.ask("translate tsc {tick} tsc").starts_with("ok tick={tick} wraps=unknown error=0")
  expect bench.ask("translate tsc {tick} tsc wraps=-3").starts_with("ok tick={tick} wraps=-3 ")
}

test "a translation needs a known clock, and a tick that it can show" {
  var bench = Bench([])
  expect bench.ask("clock imu 32768 24") == "ok"
  expect bench.ask("translate cam 5 cam") == "error unknown_clock"
  expect bench.ask("translate imu 5 cam") == "error unknown_clock"
  expect bench.ask("translate imu 16777216 imu") == "error out_of_range"
  expect bench.ask("translate imu -1 imu") == "error bad_request"
  expect bench.ask("translate imu 18446744073709551616 imu") == "error bad_request"
  expect bench.ask("translate imu 5 imu 2") == "error bad_request"
}

// The camera counts milliseconds in 16 bits, and wraps at 5.536 s. The host counts microseconds,
// and gains 100 ppm. They're sampled once a second for ten seconds, and every third sample is
// delayed.
fn learned_bench() -> Bench {
  var bench = Bench([])
  expect bench.ask("clock cam 1000 16") == "ok"
  expect bench.ask("clock host 1000000 64") == "ok"
  for n in 0..10 {
    bench.now = n * 1000 * ms
    delay = if n % 3 == 1 { 500 * n } else { 0 }
    expect bench.ask("sample cam {(60_000 + n * 1000) % 65_536} host {n * 1_000_100 + delay}")
      == "ok sample=kept source=steady target=steady"
  }

  bench
}

test "ticks on both sides of a wrap are translated by the prompt samples" {
  var bench = learned_bench()
  expect bench.ask("translate cam 65000 host").starts_with("ok tick=5000500 wraps=0 error=1001 ")
  expect bench.ask("translate cam 4464 host").starts_with("ok tick=10001000 wraps=0 ")
  expect bench.ask("translate cam 4464 host wraps=2").starts_with("ok tick=75543554 wraps=0 ")
  expect bench.ask("translate cam 4464 cam").starts_with("ok tick=4464 wraps=1 error=0 ")
  expect bench.ask("translate cam 0 host wraps=99999999999") == "error out_of_range"
}

test "the model's id changes only when the fit does" {
  var bench = learned_bench()
  before = bench.ask("translate cam 4464 host").last_bytes(22)
  expect bench.ask("translate cam 9 host").ends_with(before)
  expect bench.ask("sample cam 3464 host 9000800").starts_with("ok sample=kept")
  expect not bench.ask("translate cam 4464 host").ends_with(before)
}

test "after a reset, the old model is never used" {
  var bench = learned_bench()
  for n in 0..2 {
    bench.now = (10_000 + n * 200) * ms
    expect bench.ask("sample cam {n * 200} host {10_000_000 + n * 200_000}")
      == "ok sample=dropped source=suspect target=steady"
    expect bench.ask("translate cam 0 host") == "error reset_suspected"
    expect bench.ask("translate cam 0 cam").starts_with("ok tick=0 wraps=unknown error=0 ")
  }

  bench.now = 10_400 * ms
  expect bench.ask("sample cam 400 host 10400000") == "ok sample=kept source=reset target=steady"
  expect bench.ask("translate cam 400 host").starts_with("ok tick=10400000 wraps=0 error=251001 ")
}

test "a sample that's sent again and again isn't taken for a reset" {
  var bench = learned_bench()
  for n in 1..=12 {
    bench.now = (9000 + n * 251 / 5) * ms
    expect not bench.ask("sample cam 3464 host 9000900").contains("=reset")
  }

  bench.now = 10_000 * ms
  expect bench.ask("sample cam 4464 host 10001000") == "ok sample=kept source=steady target=steady"
  expect bench.ask("translate cam 65000 host").starts_with("ok tick=5000500 wraps=0 ")
}

test "after a long silence, a tick needs its wraps" {
  var bench = learned_bench()
  bench.now = 40_000_000 * ms
  expect bench.ask("translate cam 65000 host") == "error wraps_unknown"
  expect bench.ask("translate cam 65000 host wraps=0").starts_with("ok tick=5000500 ")
}

test "a plain request's refusal comes before `unbounded`" {
  var bench = learned_bench()
  expect bench.ask("translate cam 0 host bounded") == "error unbounded"
  expect bench.ask("translate cam 0 gps bounded") == "error unknown_clock"
  expect bench.ask("translate cam 65536 host bounded") == "error out_of_range"
  expect bench.ask("translate cam 0 host wraps=99999999999 bounded") == "error out_of_range"

  bench.now = 40_000_000 * ms
  expect bench.ask("translate cam 0 host bounded") == "error wraps_unknown"
  expect bench.ask("sample cam 0 host 5").contains("target=suspect")
  expect bench.ask("translate cam 0 host bounded") == "error reset_suspected"
}

test "`bounded` can also be a clock's name" {
  var bench = Bench([])
  expect bench.ask("clock bounded 1000 32") == "ok"
  for word in ["", "bounded"] {
    expect bench.ask("translate bounded 5 bounded {word}").starts_with("ok tick=5 ")
  }

  expect bench.ask("translate bounded 5 bounded bounded bounded") == "error bad_request"
}

test "a sample that's refused changes nothing" {
  var bench = learned_bench()
  (arguments, reason) = each(
    ("cam 9 gps 9", "unknown_clock"),
    ("host 9 cam 65536", "out_of_range"),
    ("cam 9 cam 9", "same_clock"),
    ("cam 9 host", "bad_request"),
  )
  expect bench.ask("sample {arguments}") == "error {reason}"
  expect bench.registry == learned_bench().registry
}

test "a trip is refused as its sample would be, or else for being slow, and changes nothing" {
  var bench = learned_bench()
  (arguments, reason) = each(
    ("cam 9 gps 9 8", "unknown_clock"),
    ("cam 65536 host 9 8", "out_of_range"),
    ("host 9 cam 0 65536", "out_of_range"),
    ("host 9 cam 65536 0", "out_of_range"),
    ("cam 9 cam 65536 0", "out_of_range"),
    ("cam 9 cam 9 8", "same_clock"),
    ("cam 9 host 9", "bad_request"),
    ("cam 9 host -1 9", "bad_request"),
    ("cam 9 host 9 8", "slow_trip"),
    ("cam 9 host 0 250001", "slow_trip"),
    ("host 9 cam 65535 250", "slow_trip"),
  )
  expect bench.ask("trip {arguments}") == "error {reason}"
  expect bench.registry == learned_bench().registry
}

test "a trip of any length is answered as its sample would be, unless its SENT is late too" {
  var bench = learned_bench(), twin = learned_bench()
  (tick, received) = each((3464, 9_000_800), (3464, 9_000_900), (3464, 9_100_000), (0, 9_000_900))
  sent = received - each(0, 250_000)
  reply = bench.ask("trip cam {tick} host {sent} {received}")
  if sent == 9_100_000 {
    expect reply == "ok sample=jump source=steady target=steady"
    return
  }

  expect reply == twin.ask("sample cam {tick} host {received}")
  expect bench.ask("translate cam 3464 host") == twin.ask("translate cam 3464 host")
}

test "a counter that wraps too fast for the longest delay is refused" {
  var bench = Bench([])
  expect bench.ask("clock imu 32768 15") == "error wraps_too_fast"
  expect bench.ask("clock imu 32768 16") == "ok"
}

// The laps of a and b are both just long enough, but b's tick isn't a whole number of nanoseconds.
test "a lap's limit counts a tick in whole nanoseconds, rounded up" {
  var bench = Bench([])
  expect bench.ask("clock a 4 3") == "ok"
  expect bench.ask("clock c 59 6") == "ok"
  expect bench.ask("clock b 60 6") == "error wraps_too_fast"
}

test "there's room for only so many links" {
  var bench = Bench([])
  for n in 0..65 { expect bench.ask("clock c{n} 1000 32") == "ok" }
  for n in 0..max_links {
    expect bench.ask("sample c{n / 32} 0 c{32 + n % 32} 0").starts_with("ok")
  }

  expect bench.ask("sample c0 0 c64 0") == "error full"
  expect bench.ask("trip c0 0 c64 1 0") == "error full"
  expect bench.ask("sample c0 0 c32 0").starts_with("ok")
  expect bench.ask("translate c0 0 c64") == "error no_route"
}

test "an announced reset counts though the counter looks the same, and stragglers are ignored" {
  var bench = learned_bench()
  expect bench.ask("reset gps") == "error unknown_clock"
  expect bench.ask("reset cam") == "ok"
  expect bench.ask("translate cam 3464 host") == "error no_route"

  bench.now = 9250 * ms
  expect bench.ask("sample cam 3464 host 9250900")
    == "ok sample=dropped source=ignored target=steady"

  bench.now = 9251 * ms
  expect bench.ask("sample cam 3715 host 9251500").starts_with("ok sample=kept")
  expect bench.ask("translate cam 3715 host").starts_with("ok tick=9251500 wraps=0 error=251001 ")
}

test "a forgotten clock can be declared anew, and keeps nothing" {
  var bench = learned_bench()
  name = each("cam", "host")
  for _ in 0..2 { expect bench.ask("forget {name}") == "ok" }
  expect bench.ask("translate cam 5 host") == "error unknown_clock"
  expect bench.ask("clock {name} 2000 32") == "ok"
  expect bench.ask("clock rig 2000 32") == "ok"
  expect bench.ask("sample rig 0 {name} 0").starts_with("ok sample=kept")
  expect bench.ask("translate cam 5 host") == "error no_route"
}

test "every word of a reply is the registry's" {
  var bench = learned_bench()
  expect bench.ask("clock rig 1000 32") == "ok"
  expect bench.ask("sample rig 70 host 9000900").starts_with("ok sample=kept")
  found = translate(bench.registry, Stamp { clock: "cam", tick: 3464 }, none, "rig", 9000 * ms)
  expect bench.ask("translate cam 3464 rig")
    == "ok tick=70 wraps=0 error={found.error} hops=2 model={found.model.hex(16)}"

  expect bench.ask("sample cam 3464 host 5") == "ok sample=dropped source=steady target=suspect"
  expect bench.ask("translate cam 3464 host") == "error reset_suspected"
}

test "a tick translates to its own clock exactly, whatever state that's in" (tick: u16) {
  var bench = learned_bench()
  match each(0..4) {
    0 => expect bench.ask("reset cam") == "ok"
    1 => expect bench.ask("sample cam 0 host 9000900").contains("source=suspect")
    2 => bench.now = 40_000_000 * ms
    else => {}
  }

  reply = bench.ask("translate cam {tick} cam")
  expect reply.starts_with("ok tick={tick} ") and reply.contains(" error=0 hops=0 ")
}

test "the longest delay is the same for timelines, rivals and fits" {
  var bench = Bench([], max_delay: 2000 * ms)
  for name in ["a", "b"] { expect bench.ask("clock {name} 1000 32") == "ok" }
  expect bench.ask("sample a 50000 b 0").starts_with("ok sample=kept")
  expect bench.ask("translate a 50000 b").starts_with("ok tick=0 wraps=0 error=2002 ")

  // The first of these is 2 s late, and the third nearly so, which is from after a reset.
  steps = [
    (3000, 51_000, "steady"),
    (4000, 0, "suspect"),
    (6000, 1, "suspect"),
    (6001, 2001, "reset"),
  ]
  for (now_ms, tick, verdict) in steps {
    bench.now = now_ms * ms
    expect bench.ask("sample a {tick} b {now_ms}").contains(" source={verdict} ")
  }
}

type Name = a | b | c

type Step =
  | declare(Name, Hertz, Width)
  | sample(Name, u64, Name, u64)
  | trip(Name, u64, Name, u64, u64)
  | delay(Name, Name, u64)
  | translate(Name, u64, Name, Int?, is_bounded: Bool)
  | reset(Name)
  | forget(Name)
  | wait(ms: u32)
  | junk(List<u8>)

test "every request gets one short reply, whatever its numbers and order" (steps: [Step]) {
  var bench = Bench([])
  for name in ["a 1 64", "b 10000000000 64", "c 1000 12"] { _ = bench.ask("clock {name}") }
  for step in steps {
    request = match step {
      :declare(name, hertz, bits) => "clock {name.name} {hertz} {bits}"
      :sample(source, x, target, y) => "sample {source.name} {x} {target.name} {y}"
      :trip(source, x, target, y, z) => "trip {source.name} {x} {target.name} {y} {z}"
      :delay(source, target, nanos) => "delay {source.name} {target.name} {nanos}"
      :translate(
        from, tick, to, wraps, is_bounded,
      ) => "translate {from.name} {tick} {to.name} {wraps.map(n => "wraps={n}") else ""}"
        + if is_bounded { " bounded" } else { "" }
      :reset(name) => "reset {name.name}"
      :forget(name) => "forget {name.name}"
      :wait(pause) => {
        bench.now += pause * ms
        continue
      }
      :junk(bytes) => {
        _ = answer(edit bench.registry, concat(["7 sample ", bytes]), bench.now)
        continue
      }
    }

    reply = bench.ask(request)
    expect (reply.starts_with("ok") or reply.starts_with("error ")) and reply.size < 160
    expect answer(edit bench.registry, "7 {reply}\n", bench.now) is none
  }
}
