// A server without its socket, which a test talks to through the protocol. A test either writes out
// its ticks, or has simulated devices read them.
import random
import /src/protocol
import /src/registry { Registry }
import /src/units { second }
import ./devices { Device, cam, host, ms, quarter, us, usual_devices }

pub const kept = "ok sample=kept source=steady target=steady"

// `now` is the true time, and the server's. `frame` and `rng` are for `send_frame`.
pub data Bench { registry: Registry, now: Int = 0, frame: Int = 0, rng: random.Rng }

pub fn Bench.new(
  declared: [Device] = usual_devices,
  max_delay: Int = quarter,
  seed: Int = 0,
) -> Bench {
  var bench = Bench { registry: Registry.new(max_delay), rng: random.new(seed) }
  for device in declared { bench.declare(device) }
  bench
}

pub fn Bench.declare(edit self, device: Device) {
  @tell("clock {device.name} {device.hertz} {device.bits}")
}

// Sends a request under a fixed id, and returns its reply without the id.
pub fn Bench.ask(edit self, request: Str) -> Text {
  reply = protocol.answer(edit @registry, "7 {request}", @now) else return "no reply"
  expect reply.starts_with("7 ") and reply.ends_with("\n")
  reply[2..reply.size - 1]
}

// Sends a request whose reply has to be a bare `ok`.
pub fn Bench.tell(edit self, request: Str) { expect @ask(request) == "ok" }

pub fn Bench.reset(edit self, clock: Str, time: Int) {
  @now = max(@now, time)
  @tell("reset {clock}")
}

pub fn field(reply: Str, name: Str) -> Str {
  expect reply.starts_with("ok ")
  for word in reply.words() {
    if word.cut('=') is (key, some(value)) and key == name { return value }
  }

  panic("the reply has that field")
}

pub fn number(reply: Str, name: Str) -> i128 {
  digits = field(reply, name)
  if digits.to_u64() is some(large) { large } else { digits.to_int() else panic("it's a number") }
}

// What became of a sample or a trip, such as "kept".
pub fn fate(reply: Str) -> Text { field(reply, "sample") }

// Ticks that are written out.

// Sends a sample or a trip that arrives at `time`, and returns its fate.
pub fn Bench.send(edit self, time: Int, request: Str) -> Text {
  @now = time
  fate(@ask(request))
}

// A translation's reply, in ticks.
pub data Answer { tick: i128, error: i128, hops: i128 }

pub fn Answer.covers(self, truth: Int) -> Bool { (@tick - truth).abs() <= @error }

fn answer_of(reply: Str) -> Answer {
  Answer { tick: number(reply, "tick"), error: number(reply, "error"), hops: number(reply, "hops") }
}

pub fn Bench.translate(edit self, arguments: Str) -> Answer {
  answer_of(@ask("translate {arguments}"))
}

pub data Shot { fate: Text, answer: Answer }

// Sends a sample of cam and host at `time`, and then translates its tick of cam.
pub fn Bench.shoot(edit self, time: Int, cam_tick: Int, host_tick: Int) -> Shot {
  outcome = @send(time, "sample cam {cam_tick} host {host_tick}")
  Shot { fate: outcome, answer: @translate("cam {cam_tick} host") }
}

// Shoots in each quarter second up to the `last`. `ticks` gives those of cam and host.
pub fn Bench.film(edit self, last: Int, ticks: fn(Int) -> (Int, Int)) -> List<Shot> {
  List.filled_by(last + 1, n => {
    (cam_tick, host_tick) = ticks(n)
    @shoot(n * quarter, cam_tick, host_tick)
  })
}

// Ticks that devices read.

// Sends the source's reading at `time`, with the target's from `back` later. It's a trip if it has
// a way out. It arrives at once, unless the server's clock is already past that.
pub fn Bench.sample(
  edit self,
  source: Device,
  target: Device,
  time: Int,
  back: Int = 0,
  out: Int? = none,
) -> Text {
  @now = max(@now, time + back)
  head = "{source.name} {source.tick(time)} {target.name}"
  received = target.tick(time + back)
  way_out = out else return @ask("sample {head} {received}")
  @ask("trip {head} {target.tick(time - way_out)} {received}")
}

// How often a stream samples each pair, and whether half of its samples are up to 19 ms late.
pub table Traffic | hertz: Int | is_scattered: Bool {
  clean           | 30         | false
  noisy           | 50         | true
}

// Samples each pair from one time to another, with all of the targets' readings late by `delay`.
pub fn Bench.stream(
  edit self,
  pairs: [(Device, Device)],
  from_ms: Int,
  to_ms: Int,
  traffic: Traffic = :clean,
  delay: Int = 0,
) {
  var rng = random.new(from_ms)
  for n in from_ms * traffic.hertz / 1000..to_ms * traffic.hertz / 1000 {
    for (source, target) in pairs {
      scatter = if traffic.is_scattered and rng.chance(0.5) { rng.below(19 * ms) } else { 0 }
      _ = fate(@sample(source, target, n * second / traffic.hertz, delay + scatter))
    }
  }
}

// It's exponential, with a mean of 100 µs.
pub fn Bench.jitter(edit self) -> Int { (-1e5 * (1.0 - @rng.float()).ln()).to_int_clamped() }

// Sends the reading of this `frame`, of which there are 30 to the second, with jitter on each leg.
pub fn Bench.send_frame(edit self, source: Device, target: Device, out: Int?, back: Int) -> Text {
  (more_out, more_back) = (@jitter(), @jitter())
  @sample(source, target, @frame * second / 30, back + more_back, out.map(leg => leg + more_out))
}

// Sends that many frames of the camera and the host, and returns their fates.
pub fn Bench.send_frames(
  edit self,
  count: Int,
  out: Int?,
  back: Int,
  camera: Device = cam,
) -> List<Text> {
  List.filled_by(count, _ => {
    reply = @send_frame(camera, host, out, back)
    @frame += 1
    fate(reply)
  })
}

// An answer beside the truth, in nanoseconds. `late` is negative if the answer is early.
pub data Accuracy { late: i128, error: i128, hops: i128 }

// The truth is within the error, and that's within the limit. The chain has any length that's
// given.
pub fn Accuracy.is_right(self, within_us: Int, hops: Int? = none) -> Bool {
  @late.abs() <= @error and @error / us <= within_us and (hops is none or hops == Int(@hops))
}

// Compares a translation's reply with what `to` shows at `time`.
pub fn accuracy_of(reply: Str, to: Device, time: Int) -> Accuracy {
  found = answer_of(reply)
  half = to.period() / 2
  miss = (found.tick - to.tick(time) + half).floor_mod(to.period()) - half
  Accuracy {
    late: miss * second / to.hertz,
    error: found.error * second / to.hertz,
    hops: found.hops,
  }
}

// Asks for the tick that `from` shows now, or else at `at_ms`, on `to`.
pub fn Bench.reply(
  edit self,
  from: Device,
  to: Device,
  option: Str = "",
  at_ms: Int? = none,
) -> Text {
  time = @time_at(at_ms)
  @now = max(@now, time)
  @ask("translate {from.name} {from.tick(time)} {to.name} {option}")
}

pub fn Bench.measure(
  edit self,
  from: Device,
  to: Device,
  option: Str = "",
  at_ms: Int? = none,
) -> Accuracy {
  reply = @reply(from, to, option, at_ms)
  accuracy_of(reply, to, @time_at(at_ms))
}

fn Bench.time_at(self, at_ms: Int?) -> Int { at_ms.map(time => time * ms) else @now }

// Expects each `bounded` answer to be within its error, for ticks from the time of the `newest`
// reading, where that's tightest, and from up to 200 s each way. Returns how many there were.
pub fn Bench.check_bounds(edit self, devices: [Device], newest: Int) -> Int {
  var answers = 0
  for from in devices {
    for to in devices {
      if from == to { continue }
      for offset in [0, -3 * second, @rng.below(400 * second) - 200 * second] {
        reply = @ask("translate {from.name} {from.tick(newest + offset)} {to.name} bounded")
        if reply is "error unbounded" | "error no_route" | "error off_rate" { continue }
        found = accuracy_of(reply, to, newest + offset)
        expect found.late.abs() <= found.error
        answers += 1
      }
    }
  }

  answers
}
