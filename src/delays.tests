// Stated delays, as a client sees them. These tests only use the protocol.
import ./protocol
import ./registry { Registry }

const ms = 1_000_000

const kept = "ok sample=kept source=steady target=steady"

type Bench { registry: Registry, now: Int = 0 }

fn Bench.new(max_delay: Int = 250 * ms) -> Bench {
  var bench = Bench { registry: Registry.new(max_delay) }
  for clock in ["cam 1000000 32", "rig 19200000 40", "host 1000000000 64"] {
    expect bench.ask("clock {clock}") == "ok"
  }

  bench
}

fn Bench.ask(edit self, request: Str) -> Text {
  reply = protocol.answer(edit @registry, "7 {request}", @now) else return "no reply"
  reply[2..reply.size - 1]
}

test "a delay is refused in the protocol's order, and then changes nothing" {
  var bench = Bench()
  expect bench.ask("delay cam host 250000000") == "ok"
  before = bench.registry
  for (arguments, reason) in [
    ("cam host 250000001", "out_of_range"),
    ("cam host -1", "bad_request"),
    ("cam host 1ms", "bad_request"),
    ("cam host", "bad_request"),
    ("cam nope 250000001", "unknown_clock"),
    ("cam cam 250000001", "out_of_range"),
    ("cam cam 5", "same_clock"),
    ("cam cam 0", "same_clock"),
    ("nope host 0", "unknown_clock"),
    ("nope nope +5", "bad_request"),
    ("cam host 5 5", "bad_request"),
    ("cam host 18446744073709551615", "out_of_range"),
    ("cam host 18446744073709551616", "bad_request"),
  ] {
    expect bench.ask("delay {arguments}") == "error {reason}"
    expect bench.registry == before
  }
}

test "a delay can be as long as --max-delay, whatever that is" {
  limit = each(ms, 60_000 * ms)
  var bench = Bench(max_delay: limit)
  expect bench.ask("delay cam host {limit}") == "ok"
  expect bench.ask("delay cam host {limit + 1}") == "error out_of_range"
}

// It has 33 clocks, and a delay for 1,024 of their pairs. None has cam as its source.
fn full_bench() -> Bench {
  var bench = Bench()
  more = List.filled_by(30, n => "c{n}")
  for name in more { expect bench.ask("clock {name} 1000 32") == "ok" }
  names = more + ["rig", "host"]
  for source in names {
    for target in names + ["cam"] {
      if source != target { expect bench.ask("delay {source} {target} 5") == "ok" }
    }
  }

  bench
}

test "there's room for only so many delays, which are counted apart from sampled pairs" {
  var bench = full_bench()
  for (request, reply) in [
    ("delay cam host 5", "error full"),
    ("delay cam cam 5", "error same_clock"),
    ("delay cam host 0", "ok"),
    ("sample cam 0 host 0", kept),
    ("delay c0 c1 6", "ok"),
    ("delay cam host 5", "error full"),
    ("delay c3 c4 0", "ok"),
    ("delay cam host 5", "ok"),
    ("delay c3 c4 5", "error full"),
  ] {
    expect bench.ask(request) == reply
  }
}

test "forgetting a clock frees the room that its delays took" {
  var bench = full_bench()
  expect bench.ask("forget c0") == "ok"
  expect bench.ask("delay cam host 5") == "ok"
}
