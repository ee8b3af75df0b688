// The example in README.md, with its whole replies. `model` is a hash of some records as they
// print, so this is also what notices if one of those is renamed.
import ./bench { Bench }
import ./devices { cam, host, ms, quarter, wide_imu }

test "README.md's example gets the replies that it shows" {
  var bench = Bench([cam, wide_imu, host])
  for n in 0..10 {
    (cam_tick, host_tick) = ((4_294_000_000 + n * 250_000) % (1 << 32), n * 250_010_000)
    delay = if n == 3 { 30 * ms } else { 0 }
    _ = bench.send(n * quarter, "sample cam {cam_tick} host {host_tick + delay}")
    _ = bench.send(n * quarter, "sample imu {n * 8192} host {host_tick}")
  }

  expect bench.ask("translate cam 1032704 host")
    == "ok tick=2000080000 wraps=0 error=4002 hops=1 model=f27c0d01b70a2230"
  expect bench.ask("translate cam 1032704 imu")
    == "ok tick=65536 wraps=0 error=3 hops=2 model=8b90a0b3cc9b4ea3"

  bench.tell("clock rig 1000000 40")
  bench.tell("reset host")
  start = bench.now + 600 * ms
  for n in 0..10 {
    sent = n * quarter
    _ = bench.send(start + sent, "trip rig {n * 250_000} host {sent} {sent + 2 * ms}")
  }

  expect bench.ask("translate rig 2250000 host bounded")
    == "ok tick=2251000000 wraps=0 error=1007026 hops=1 model=22ff0dd56503a370"

  bench.tell("delay rig host 1500000")
  expect bench.ask("translate rig 2250000 host")
    == "ok tick=2250500000 wraps=0 error=1007026 hops=1 model=bb7d9e3700f223bd"
}
