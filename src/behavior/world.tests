// A slow model of a whole server, and the generated tests that compare the registry with it. It
// works out chains, lateness and bounds from what it has sent, and shares no code for them.
import /src/link { Link }
import /src/registry { LinkName, Receipt, Refusal, Registry, Stamp }
import /src/timeline { Timeline }
import /src/translation { translate }
import ./bench { Bench }
import ./devices { Device, ms, usual_devices }

type Node = Int where 0 <= it <= 3
type Slots = Int where 1 <= it <= 12
type OutMs = Int where 0 <= it <= 50
type CongestionMs = Int where 40 <= it <= 100
type SilenceMs = Int where 0 <= it <= 100_000
type StatedUs = Int where 0 <= it <= 2000

type Action =
  | sample(source: Node, target: Node, Slots)
  | trips(source: Node, target: Node, Slots, OutMs)
  | congest(source: Node, target: Node, CongestionMs)
  | state(source: Node, target: Node, StatedUs)
  | wait(SilenceMs)
  | announce(Node)
  | reboot(Node, witness: Node)
  | forget(Node)

// A sample that a pair has taken. It may be neither late nor in line, if the fit is too new to
// tell.
data Heard {
  pair: (Node, Node),
  slot: Int,
  arrival: Int,
  delay: Int,
  is_late: Bool,
  is_in_line: Bool,
  is_trip: Bool,
}

// A registry, beside the truth: its devices, and the pairs that were sampled in their present runs.
type World {
  registry: Registry,
  devices: List<Device> = usual_devices,
  sampled: List<(Node, Node)> = [],
  heard: List<Heard> = [],
  stated: Map<(Node, Node), Int> = Map(),
  now: Int = 0,
}

fn World.new() -> World { World { registry: Bench().registry } }

fn World.sample(
  edit self,
  source: Node,
  target: Node,
  slots: Int,
  delay: Int = 0,
  out: Int? = none,
) {
  if source == target { return }
  for _ in 0..slots {
    @sample_once(source, target, delay, out)
    @now += 250 * ms
  }

  // Just after a jump, a new pair's samples are late, and give it no fit.
  if @heard.any(each => each.pair == (source, target) and not each.is_late) {
    @sampled.push_unique((source, target))
  }
}

fn Device.stamp(self, time: Int) -> Stamp { Stamp { clock: @name, tick: @tick(time) } }

// It's a trip if it has a way out.
fn World.submit(edit self, source: Node, target: Node, delay: Int, out: Int? = none) -> Receipt {
  (from, to) = (@devices[source], @devices[target])
  sent = out.map(leg => to.tick(@now - leg))
  @registry.submit(from.stamp(@now), to.stamp(@now + delay), now: @now + delay, sent)
}

fn World.link_of(self, pair: (Node, Node)) -> Link {
  @registry.links[LinkName { source: @devices[pair.0].name, target: @devices[pair.1].name }]
}

fn World.sample_once(edit self, source: Node, target: Node, delay: Int, out: Int?) {
  (from, to) = (@devices[source], @devices[target])
  before = copy @registry.links.get(LinkName { source: from.name, target: to.name })
  receipt = @submit(source, target, delay, out)
  a = receipt.source.reading() else return
  b = receipt.target.reading() else return

  is_late = receipt.outcome is some(:late)
  var is_in_line = not is_late
  if before is some(link)
      and link.is_between(a.epoch, b.epoch)
      and not link.window.model.is_settled {
    ticks = from.counter().tick_length() + to.counter().tick_length()
    is_in_line = (b.time - link.window.model.line.target_at(a.time)).abs() <= ms + 2 * ticks
  }

  slot = a.time.floor_div(250 * ms)
  @heard.push(Heard {
    pair: (source, target),
    slot,
    arrival: @now + delay,
    delay,
    is_late,
    is_in_line,
    is_trip: out is not none,
  })
}

// The first sample of each quarter second, since the pair's last one that wasn't late.
fn World.late_run(self, pair: (Node, Node)) -> List<Heard> {
  var run = List<Heard>()
  for each in @heard.filter(each => each.pair == pair) {
    if not each.is_late { run.clear() } else if run.last()?.slot != each.slot { run.push(each) }
  }

  run
}

// How far the pair's error should be widened for lateness, whether that's its own or a neighbor's.
fn World.widening(self, pair: (Node, Node)) -> Int {
  amounts = @sampled.filter_map(other => {
    if not [other.0, other.1].any(node => node == pair.0 or node == pair.1) { return none }
    late = @late_run(other)
    if late.size < 3 { return none }
    is_spared = @heard.any(each => {
      each.pair == pair and each.is_in_line and each.arrival > late[0].arrival + 250 * ms
    })

    if is_spared { none } else { late.last_items(3).map(each => each.delay).min() }
  })

  amounts.max() else 0
}

// Eight of the 128 quarter seconds in the pair's fit have a trip.
fn World.is_bounded(self, pair: (Node, Node)) -> Bool {
  taken = @heard.filter(each => each.pair == pair and not each.is_late)
  slots = Set.of(taken.map(each => each.slot)).keys().sorted()
  slots.last_items(128).count(slot => taken.any(each => each.slot == slot and each.is_trip)) >= 8
}

// The counter comes back a second behind where it would have been.
fn World.restart(edit self, node: Node) {
  @devices[node].start = @devices[node].tick(@now)
  @now += 1000 * ms
  @devices[node].booted = @now
  @sampled.retain(((source, target)) => source != node and target != node)
  @heard.retain(each => each.pair.0 != node and each.pair.1 != node)
}

fn World.act(edit self, action: Action) {
  match action {
    :sample(source, target, slots) => @sample(source, target, slots)
    :trips(source, target, slots, out_ms) => {
      @now += out_ms * ms
      @sample(source, target, slots + 4, out: out_ms * ms)
    }
    :congest(source, target, delay_ms) => {
      @sample(source, target, slots: 12)
      @sample(source, target, slots: 3, delay: delay_ms * ms)
    }
    :state(source, target, delay_us) => if source != target {
      @registry.state_delay(@devices[source].name, @devices[target].name, u64(delay_us * 1000))
      @stated[(source, target)] = delay_us * 1000
    }
    :wait(length) => @now += length / 10 * ms
    :announce(node) => {
      @registry.announce_reset(@devices[node].name, @now)
      @restart(node)
    }
    :reboot(node, witness) => if node != witness {
      @restart(node)
      @sample(node, witness, slots: 3)
    }
    :forget(node) => {
      @registry.forget(@devices[node].name)
      @stated.retain((pair, _) => pair.0 != node and pair.1 != node)
      @restart(node)
      @registry.declare(@devices[node].name, @devices[node].counter())
    }
  }
}

// `error` is in nanoseconds, and so is `shift`, which is how much later its stated delays make the
// answer on the chain's last clock.
data Chain { error: i128, shift: i128 }

// The pair's error for the present tick. A bound has to allow for the stated delay.
fn World.error_of(self, pair: (Node, Node), needs_bound: Bool) -> i128? {
  if needs_bound and not @is_bounded(pair) { return none }
  (device, link) = (@devices[pair.0], @link_of(pair))
  timeline = try @registry.clocks[device.name].timeline
  time = try timeline.time_of_present(device.tick(@now), @now)
  stated = @stated.get(pair) else 0
  half_gap = link.window.model.line.target_at(time) - link.best_model().line.target_at(time)
  allowance = if needs_bound and stated > 0 { (stated - half_gap).abs() } else { 0 }
  @widening(pair) + link.best_model().error_at(time) + allowance
}

// Tries every chain of up to `hops` sampled pairs.
fn World.chains(self, from: Node, to: Node, hops: Int, needs_bound: Bool) -> List<Chain> {
  if from == to { return [Chain { error: 0, shift: 0 }] }
  if hops == 0 { return [] }
  @sampled.flat_map(((source, target)) => {
    next = if source == from {
      target
    } else if target == from {
      source
    } else {
      return List<Chain>()
    }

    error = @error_of((source, target), needs_bound) else return List<Chain>()
    stated = i128(@stated.get((source, target)) else 0) * (1_000_000 + @devices[to].ppm)
      / (1_000_000 + @devices[target].ppm)
    shift = if source == from { -stated } else { stated }
    @chains(next, to, hops - 1, needs_bound)
      .map(rest => Chain { error: error + rest.error, shift: shift + rest.shift })
  })
}

fn Timeline.time_of_present(self, tick: u64, now: Int) -> Int? { @time_of(try @unwrap(tick, now)) }

test "whatever has happened, the chain with the least error gives the true tick, less any stated delays" (
  actions: [Action; 14],
) {
  needs_bound = each(false, true)
  var world = World(), results = Map<u64, (i128?, u64)>()
  for action in actions {
    world.act(action)
    for a, from in world.devices {
      for b, to in world.devices {
        if a == b { continue }
        stamp = from.stamp(world.now)
        chains = world.chains(a, b, hops: 3, needs_bound)
        least = chains.map(chain => chain.error).min() else {
          is_joined = not world.chains(a, b, hops: 3, needs_bound: false).is_empty()
          expect translate(
            world.registry, stamp, none, to.name, world.now, needs_bound,
          ) fails refusal
            and refusal == if is_joined { Refusal.unbounded } else { Refusal.no_route }
          continue
        }

        found = translate(world.registry, stamp, none, to.name, world.now, needs_bound)

        // Chains are ranked in whole microseconds, at the server's estimate of the present.
        margin = least / 100 + 3000 + to.counter().tick_length()
        error = found.error * 1_000_000_000 / to.hertz
        expect (error - least).abs() <= margin

        // These samples are prompt, so a plain answer is off by its chain's stated delays.
        expect chains.any(chain => {
          shift = if needs_bound { 0 } else { chain.shift }
          due = to.tick(world.now) + (shift * to.hertz).floor_div(1000 * ms)
          miss = (found.tick - due).floor_mod(to.period())
          chain.error - least <= margin and min(miss, to.period() - miss) <= found.error
        })

        // Replies that name one model agree, here on a tick that's the same throughout the test.
        probe =
          translate(world.registry, usual_devices[a].stamp(0), 0, to.name, world.now, needs_bound)
        position = (probe.wraps, probe.tick)
        expect results.get_or_insert(probe.model, position) == position
      }
    }
  }
}

// Expects every translation of the present to be within its error, and `slack` nanoseconds, of the
// truth. Only the `mixed` pairs, whose fits may span a step, can be refused for their rate. Returns
// the largest of the errors, in nanoseconds.
fn World.check_all(self, slack: i128 = 0, mixed: [(Node, Node)] = []) -> i128 {
  off_rate = @sampled.filter(pair => @link_of(pair).window.model.is_off_rate)
  expect off_rate.all(pair => mixed.has(pair))

  var largest = i128(0)
  for from in @devices {
    for to in @devices {
      found = translate(@registry, from.stamp(@now), none, to.name, @now) catch refusal {
        expect refusal is :no_route or (refusal is :off_rate and not off_rate.is_empty())
        continue
      }

      miss = (i128(found.tick) - to.tick(@now)).abs()
      expect min(miss, to.period() - miss) <= found.error + slack * to.hertz / (1000 * ms)
      largest = max(largest, found.error * 1_000_000_000 / to.hertz)
    }
  }

  largest
}

type Burst = (Node, Node, Slots)
type JumpMs = Int where 20 <= it.abs() <= 200
type Percent = Int where 0 <= it <= 70

// Either clock of one pair jumps, either way. A delay hides part of that from the next sample.
test "once a jump is noticed, no answer is wrong by more than its error, and sampling mends that" (
  before: [Burst; 5],
  source: Node,
  target: Node,
  is_source: Bool,
  jump: JumpMs,
  hidden: Percent,
  after: [Burst; 5],
) {
  if source == target { return }
  var world = World()
  for (a, b, slots) in before { world.sample(a, b, slots) }
  world.sample(source, target, slots: 12)

  world.devices[if is_source { source } else { target }].booted += jump * ms
  var delay = jump.abs() * ms * hidden / 100
  for slot in 1..=20 {
    receipt = world.submit(source, target, delay)
    world.now += 250 * ms
    if receipt.outcome is some(:jump) { break }
    expect slot < 20
    delay = 0
  }

  _ = world.check_all()
  for (a, b, slots) in after {
    for _ in 0..slots {
      world.sample(a, b, slots: 1)
      _ = world.check_all()
    }
  }

  // The first round lets each pair notice the jump for itself.
  for slots in [20, 10] {
    for (a, b) in copy world.sampled { world.sample(a, b, slots) }
  }

  expect world.check_all() < 10 * ms
}

type StepMs = Int where 20 <= it <= 200

// The source steps back or the target steps ahead, which looks like delay. Other pairs may be of
// any age, and may be sampled again or not.
test "after a step's third late quarter second, no answer is wrong by more than its error" (
  before: [Burst; 5],
  source: Node,
  target: Node,
  is_source: Bool,
  step: StepMs,
  after: [Burst; 5],
) {
  if source == target { return }
  var world = World()
  for (a, b, slots) in before { world.sample(a, b, slots) }
  world.sample(source, target, slots: 12)

  (stepped, stepped_at) = (if is_source { source } else { target }, world.now)
  world.devices[stepped].booted += if is_source { step * ms } else { -step * ms }
  too_new = world.sampled.filter(pair => {
    (pair.0 == stepped or pair.1 == stepped) and not world.link_of(pair).window.model.is_settled
  })

  // The step is measured on one clock and the miss on another, and they're up to 165 ppm apart.
  // Nor can it be measured more exactly than the late pair's fit allows.
  fit = world.link_of((source, target)).window.model
  started = world.now - world.heard[world.heard.size - 1].slot * 250 * ms
  world.sample(source, target, slots: 3)

  // A slow crystal can put two of those in one of its quarter seconds.
  if world.late_run((source, target)).size == 2 { world.sample(source, target, slots: 1) }
  _ = world.check_all(slack: step * 165 + fit.error_at(world.now - started))
  for (a, b, slots) in after {
    for _ in 0..slots {
      world.sample(a, b, slots: 1)

      // A fit that has settled across the step can't see it, so from there it takes a `reset`.
      if too_new.has((a, b)) {
        link = world.link_of((a, b))
        if link.window.model.is_settled and link.confirmed_at >= stepped_at { return }
      }

      _ = world.check_all(slack: step * 165 + fit.error_at(world.now - started), mixed: too_new)
    }
  }
}
