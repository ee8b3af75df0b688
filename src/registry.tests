// This needs the private fields. The tests in behavior/ try the rest through the protocol.
import ./behavior/bench { Bench, fate }
import ./behavior/devices { cam, host, ms }

test "a reset of either clock discards every earlier sample and trip, and keeps the next" {
  var bench = Bench(), fresh = Bench()
  for n in 0..10 { _ = bench.sample(cam, host, n * 250 * ms, out: ms) }
  bench.reset(each("cam", "host"), 2500 * ms)

  // The pair is then just like one that was never sampled before.
  fresh.registry.clocks = bench.registry.clocks
  for n in 16..24 {
    expect fate(bench.sample(cam, host, n * 250 * ms, out: ms)) == "kept"
    _ = fresh.sample(cam, host, n * 250 * ms, out: ms)
    expect bench.registry == fresh.registry
  }

  expect bench.reply(cam, host, "bounded", at_ms: 6000).starts_with("ok ")
}
