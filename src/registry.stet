// All that the server knows, and what clients can do with it.
part proofs/reply_order, proofs/sample_replies

import graph { Network }
import ./counter { Count, Counter }
import ./device_clock { DeviceClock, Verdict }
import ./link { Link, Outcome }
import ./model { Uncertainty, max_uncertainty }
import ./observation { Observation }
import ./route { Hop, Route }
import ./spread { Spread, is_widened_by }
import ./timeline { Timeline }
import ./units { MaxDelay, Nanos, StatedDelay }
import ./waits { Waits }

pub const max_clocks = 256
pub const max_links = 1024
pub const max_stated_delays = 1024

pub type Refusal =
  | conflict
  | full
  | wraps_too_fast
  | unknown_clock
  | same_clock
  | out_of_range
  | no_route
  | off_rate
  | reset_suspected
  | wraps_unknown
  | slow_trip
  | unbounded

// A value that the named clock's counter showed.
pub data Stamp { clock: Str, tick: u64 }

// There's no outcome if either reading was set aside.
pub data Receipt { source: Verdict, target: Verdict, outcome: Outcome? }

// `error` is in ticks. `wraps` is none only for a tick on its own clock, if they can't be counted.
pub data Translation { tick: u64, wraps: i128?, error: i128, hops: Int, model: u64 }

pub data LinkName { source: Text, target: Text }

pub fn LinkName.has(self, clock: Str) -> Bool { @source == clock or @target == clock }

fn LinkName.is_next_to(self, other: LinkName) -> Bool {
  self != other and (@has(other.source) or @has(other.target))
}

// A stated delay belongs to the cable, so it's kept apart from the link, which comes and goes.
pub type Registry {
  pub readonly max_delay: MaxDelay,
  pub readonly clocks: Map<Text, DeviceClock> = Map(),
  pub readonly links: Map<LinkName, Link> = Map(),
  delays: Map<LinkName, StatedDelay> = Map(),
}
  claim @clocks.size <= max_clocks and @links.size <= max_links
  claim every _name, link in @links { link.window.max_delay == @max_delay }
  claim @delays.size <= max_stated_delays
  claim every name, delay in @delays {
    delay <= @max_delay and @clocks.has(name.source) and @clocks.has(name.target)
  }

  // No link is ahead of its clocks. As epochs only rise, one that a reset has retired stays
  // retired.
  claim every name, link in @links {
    @clocks.get(name.source) is some(source)
      and @clocks.get(name.target) is some(target)
      and link.window.source_epoch <= source.epoch
      and link.window.target_epoch <= target.epoch
  }
  claim every method {
    every name, before in old @clocks {
      if @clocks.get(name) is some(after) { after.follows(before) }
    }
  }

// Neither of the link's clocks has been reset since its samples were taken.
pub spec fn Registry.is_current(self, name: LinkName, link: Link) -> Bool {
  @clocks.get(name.source) is some(source)
    and @clocks.get(name.target) is some(target)
    and link.window.source_epoch == source.epoch
    and link.window.target_epoch == target.epoch
}

// The hop has the fit, the stated delay and the doubt of a link that's current.
spec fn Registry.may_use(self, hop: Hop, needs_bound: Bool) -> Bool {
  any name, link in @links {
    @is_current(name, link)
      and link.model_with(@delays.get(name), needs_bound) == hop.model
      and any amount: Uncertainty {
        is_widened_by(self, name, link, amount) and hop.doubt == link.doubt(amount)
      }
  }
}

// This is the clock's present run, and nothing suggests that it has ended.
spec fn Registry.is_running(self, name: Str, timeline: Timeline) -> Bool {
  @clocks.get(name) is some(clock) and clock.timeline == timeline and not clock.may_have_reset()
}

pub fn Registry.new(max_delay: MaxDelay) -> Registry { Registry { max_delay } }

// Declaring a clock again changes nothing, so every tool can declare the clocks that it uses.
pub fn Registry.declare(edit self, name: Str, counter: Counter) {
  claim if fails or (old @clocks).has(name) { identical(self, old self) }
  claim if succeeds {
    @clocks.get(name) is some(clock) and clock.counter == counter
  }

  if @clocks.get(name) is some(known) {
    if known.counter != counter { fail Refusal.conflict }
    return
  }

  // A late reading has to stay well within half a lap, or it could be put in the wrong one.
  if counter.lap_length() < 4 * (@max_delay + counter.tick_length()) { fail Refusal.wraps_too_fast }
  if @clocks.size >= max_clocks { fail Refusal.full }
  @clocks[name] = DeviceClock(counter, @max_delay)
}

pub fn Registry.announce_reset(edit self, name: Str, now: Nanos) {
  // It retires every link of the clock.
  claim succeeds == @clocks.has(name)
  claim identical(@delays, old @delays)
  claim every ends, link in @links {
    if ends.source == name or ends.target == name { not @is_current(ends, link) }
  }

  edit clock = @clocks.get(name) else fail Refusal.unknown_clock
  clock.announce_reset(now)
}

// Frees the name, its links and their stated delays. It succeeds for an unknown name too, so that
// it can be retried.
pub fn Registry.forget(edit self, name: Str) {
  claim not @clocks.has(name)
  claim every ends: LinkName {
    if ends.source == name or ends.target == name {
      not @delays.has(ends)
    } else {
      @delays.get(ends) == (old @delays).get(ends)
    }
  }

  _ = @clocks.swap_remove(name)
  @links.retain((ends, _) => not ends.has(name))
  @delays.retain((ends, _) => not ends.has(name))
}

// Says how late the pair's promptest samples are, in place of any earlier figure. 0 removes it.
pub fn Registry.state_delay(edit self, source: Str, target: Str, nanos: u64) {
  spec ends = LinkName { source, target }
  claim if not @clocks.has(source) or not @clocks.has(target) {
    fails :unknown_clock
  } else if nanos > @max_delay {
    fails :out_of_range
  } else if source == target {
    fails :same_clock
  } else if nanos > 0 and not (old @delays).has(ends) and (old @delays).size == 1024 {
    fails :full
  } else {
    succeeds and (@delays.get(ends) else 0) == nanos
  }

  // It touches nothing but that pair's figure.
  claim if fails { identical(self, old self) }
  claim identical(self, Registry { ..old self, delays: @delays })
  claim every other: LinkName {
    other == ends or @delays.get(other) == (old @delays).get(other)
  }

  if not @clocks.has(source) or not @clocks.has(target) { fail Refusal.unknown_clock }
  if nanos > @max_delay { fail Refusal.out_of_range }
  if source == target { fail Refusal.same_clock }
  name = LinkName { source, target }
  if nanos == 0 {
    _ = @delays.swap_remove(name)
    return
  }

  if @delays.size >= max_stated_delays and not @delays.has(name) { fail Refusal.full }
  @delays[name] = Int(nanos)
}

fn Registry.delay_of(self, name: LinkName) -> StatedDelay? {
  if @delays.is_empty() { return none }  // Then the name needn't be hashed.
  @delays.get(name)
}

fn Registry.clock_of(self, stamp: Stamp) -> read DeviceClock {
  clock = @clocks.get(stamp.clock) else fail Refusal.unknown_clock
  if not clock.counter.can_show(stamp.tick) { fail Refusal.out_of_range }
  clock
}

fn Registry.read(edit self, stamp: Stamp, now: Nanos) -> Verdict {
  proved require @clocks.has(stamp.clock)

  edit clock = @clocks.get(stamp.clock) else panic("the caller has found the clock")
  clock.read(stamp.tick, now)
}

// Learns from two readings of one event. For a trip, `sent` is a tick of the target from before
// that event. A sample or trip that's refused changes nothing.
pub fn Registry.submit(
  edit self,
  source: Stamp,
  target: Stamp,
  now: Nanos,
  sent: u64? = none,
) -> Receipt {
  claim if fails { identical(self, old self) }
  claim identical(@delays, old @delays)

  // A trip is slow just when it takes over the longest delay, counting forward at the declared
  // rate.
  claim if succeeds or fails :slow_trip {
    (old @clocks).get(target.clock) is some(clock)
      and fails
        == (sent is some(tick)
          and (i128(target.tick) - tick).floor_mod(clock.counter.period) * 1_000_000_000
            > @max_delay * clock.counter.hertz)
  }

  // A sample reaches its link just when both readings are taken, and does so under the epochs that
  // they've left the clocks in. Only a late one can fail to begin a fit.
  spec ends = LinkName { source: source.clock, target: target.clock }
  claim if succeeds {
    (result.outcome is none) == (result.source.reading() is none or result.target.reading() is none)
  }

  claim if succeeds and result.outcome is not none {
    (@links.get(ends) is some(link) and @is_current(ends, link))
      or (result.outcome is some(:late) and identical(@links, old @links))
  } else {
    identical(@links, old @links)
  }

  // Both clocks remember a jump. A pair that has no fit begins none with a sample that may have
  // been on its way at a reset or jump of either clock, and the fit that it does begin knows of
  // those.
  claim every name, clock in @clocks {
    if succeeds and result.outcome is some(:jump) and ends.has(name) { clock.upset_at == now }
  }

  claim if succeeds
      and result.outcome is some(:kept)
      and not ((old @links).get(ends) is some(before) and @is_current(ends, before)) {
    @links.get(ends) is some(link) and every name, clock in @clocks {
      if ends.has(name) and clock.upset_at is some(then) {
        now > then + @max_delay and link.waits.upset_at is some(told) and told >= then
      }
    }
  }

  // A jump puts the other links of both clocks in doubt. Otherwise a sample touches no other link.
  claim every other: LinkName {
    if succeeds and result.outcome is some(:jump) and other.is_next_to(ends) {
      @links.has(other) == (old @links).has(other)
        and if @links.get(other) is some(link) and (old @links).get(other) is some(before) {
          link.window.model == before.window.model and link.doubt() >= @max_delay
        }
    } else {
      other == ends or @links.get(other) == (old @links).get(other)
    }
  }

  // That doubt covers how far the sample missed the old fit, and a delay that may have hidden more.
  claim if succeeds and result.outcome is some(:jump) {
    (old @links).get(ends) is some(jumped)
      and result.source.reading() is some(shown)
      and result.target.reading() is some(taken)
      and every other: LinkName {
        if other.is_next_to(ends) and @links.get(other) is some(link) {
          link.doubt() >= min(
            (taken.time - jumped.window.model.line.target_at(shown.time)).abs() + @max_delay,
            max_uncertainty,
          )
        }
      }
  }

  resolution = @clock_of(source).counter.tick_length() + @clock_of(target).counter.tick_length()
  length = if sent is some(tick) {
    @clock_of(Stamp { clock: target.clock, tick }).counter.time_between(tick, target.tick)
  } else {
    none
  }

  if source.clock == target.clock { fail Refusal.same_clock }
  name = LinkName { source: source.clock, target: target.clock }
  if @links.size >= max_links and not @links.has(name) { fail Refusal.full }
  if length is some(taken) and taken > @max_delay { fail Refusal.slow_trip }

  var receipt = Receipt { source: @read(source, now), target: @read(target, now), outcome: none }
  seen = Observation {
    source: receipt.source.reading() else return receipt,
    target: receipt.target.reading() else return receipt,
    arrival: now,
  }

  // SENT isn't judged as a reading of its own, so its time comes from RECEIVED's. That's never
  // 73 years before the origin, so it's in range.
  sent_time = if length is some(taken) { Nanos.of(seen.target.time - taken) } else { none }
  if edit @links.get(name) is some(known)
      and known.is_between(seen.source.epoch, seen.target.epoch) {
    size = known.largest_jump(seen)
    receipt.outcome = known.add(seen, sent_time)
    if receipt.outcome is some(:jump) {
      warn_neighbors(edit @links, name, size, now)
      note_jump(edit @clocks, name, now)
    }

    return receipt
  }

  // There's no fit to warn, so the clocks say whether this sample may be from before a jump.
  waiting = Waits(@max_delay, @last_upset(name))
  if waiting.bars_new_fit(now) { return Receipt { ..receipt, outcome: :late } }
  @links[name] = Link(seen, resolution, waiting, sent_time)
  Receipt { ..receipt, outcome: :kept }
}

fn Registry.last_upset(self, name: LinkName) -> Nanos? {
  proved require @clocks.has(name.source) and @clocks.has(name.target)

  (at_source, at_target) = (@clocks[name.source].upset_at, @clocks[name.target].upset_at)
  max(at_source else return at_target, at_target else return at_source)
}

// The clocks remember a jump for the links that have yet to begin.
fn note_jump(edit clocks: Map<Text, DeviceClock>, jumped: LinkName, now: Nanos) {
  claim clocks.size == (old clocks).size
  claim every name: Text {
    if jumped.has(name) and (old clocks).get(name) is some(before) {
      clocks.get(name) is some(clock)
        and clock.upset_at == now
        and clock.epoch == before.epoch
        and clock.follows(before)
    } else {
      clocks.get(name) == (old clocks).get(name)
    }
  }

  for name, edit clock in clocks {
    if jumped.has(name) { clock.note_jump(now) }
  }
}

// A link can't tell which of its clocks jumped, so the other links of both may now be wrong.
fn warn_neighbors(
  edit links: Map<LinkName, Link>,
  jumped: LinkName,
  size: Uncertainty,
  now: Nanos,
) {
  claim every name: LinkName {
    if name.is_next_to(jumped) and (old links).get(name) is some(before) {
      links.get(name) is some(link)
        and link.is_between(before.window.source_epoch, before.window.target_epoch)
        and link.window.model == before.window.model
        and link.window.max_delay == before.window.max_delay
        and link.doubt() >= size
    } else {
      links.get(name) == (old links).get(name)
    }
  }

  for name, edit link in links {
    if name.is_next_to(jumped) { link.warn(size, now) }
  }
}

// Translates a tick to the clock `to`. `wraps` says which lap of its counter the tick is from, and
// without that, it's the lap that puts it nearest to the present. With `needs_bound`, the answer
// can only come from bounded links.
pub fn Registry.translate(
  self,
  stamp: Stamp,
  wraps: Int?,
  to: Str,
  now: Nanos,
  needs_bound: Bool = false,
) -> Translation {
  // A tick translates to its own clock exactly, whatever has or hasn't been learned.
  claim if stamp.clock == to and @clocks.get(to) is some(own) and stamp.tick < own.counter.period {
    succeeds
      and result.tick == stamp.tick
      and result.error == 0
      and if wraps is some(given) { result.wraps == i128(given) }
  }

  // Any other answer is the route's, under that route's fingerprint.
  claim if succeeds and stamp.clock != to {
    @route_for(stamp.clock, to, now, needs_bound) returns path
      and (path.is_bounded() or not needs_bound)
      and path.translate(count_of(path.from, stamp.tick, wraps, now)) is some(estimate)
      and result.wraps is some(laps)
      and laps * path.to.counter.period + result.tick == estimate.count
      and result.tick < path.to.counter.period
      and result.error == estimate.error
      and result.hops == path.hops.size
      and result.model == path.fingerprint()
  }

  clock = @clock_of(stamp)
  if stamp.clock == to {
    own_wraps = if wraps is some(given) {
      i128(given)
    } else {
      current_wraps(clock, stamp.tick, now)
    }

    return Translation { tick: stamp.tick, wraps: own_wraps, error: 0, hops: 0, model: 0 }
  }

  path = @route_for(stamp.clock, to, now, needs_bound)
  estimate =
    path.translate(count_of(path.from, stamp.tick, wraps, now)) else fail Refusal.out_of_range
  if needs_bound and not path.is_bounded() { fail Refusal.unbounded }
  Translation {
    tick: path.to.counter.tick_of(estimate.count),
    wraps: path.to.counter.wraps_of(estimate.count),
    error: estimate.error,
    hops: path.hops.size,
    model: path.fingerprint(),
  }
}

fn current_wraps(clock: DeviceClock, tick: u64, now: Nanos) -> i128? {
  if clock.may_have_reset() { return none }
  clock.counter.wraps_of(try (try clock.timeline).unwrap(tick, now))
}

fn count_of(timeline: Timeline, tick: u64, wraps: Int?, now: Nanos) -> Count {
  claim if succeeds and wraps is some(laps) { result == laps * timeline.counter.period + tick }

  given = wraps else return (timeline.unwrap(tick, now) else fail Refusal.wraps_unknown)
  timeline.counter.count_of(tick, given) else fail Refusal.out_of_range
}

fn Registry.timeline_of(self, name: Str) -> Timeline {
  clock = @clocks.get(name) else fail Refusal.unknown_clock
  if clock.may_have_reset() { fail Refusal.reset_suspected }
  clock.timeline else fail Refusal.no_route
}

// What a hop adds to the error of a tick from the present, in microseconds.
fn cost_of(hop: Hop, source: DeviceClock, now: Nanos) -> u32? {
  error = hop.doubt + hop.model.error_at(try (try source.timeline).expected(now))

  // Links that are over an hour wrong needn't be ranked among themselves.
  u32(min(error / 1000 + 1, u32.max_value()))
}

fn Registry.node_of(self, name: Str) -> Size {
  proved require @clocks.has(name)

  @clocks.position(name) else panic("the clock is declared")
}

// If a bound is needed and no chain has one, this is the plain request's route, since that
// request's refusals come before `unbounded`.
fn Registry.route_for(self, from: Str, to: Str, now: Nanos, needs_bound: Bool) -> Route {
  if not needs_bound { return @route(from, to, now, only_bounded: false) }
  @route(from, to, now, only_bounded: true) catch _ { @route(from, to, now, only_bounded: false) }
}

// Finds the chain of links with the least error. The choice doesn't depend on the tick that's being
// translated, or a later tick could take another chain and come out earlier.
fn Registry.route(self, from: Str, to: Str, now: Nanos, only_bounded: Bool) -> Route {
  // A route never rests on samples from before a reset, or ends at a clock that may have had one.
  claim if succeeds {
    @is_running(from, result.from) and @is_running(to, result.to)
  }

  claim if succeeds {
    every hop in result.hops { @may_use(hop, only_bounded) and not hop.model.is_off_rate }
  }

  claim never panics

  if not @clocks.has(to) { fail Refusal.unknown_clock }
  start = @timeline_of(from)
  end = @timeline_of(to)

  widenings = Spread(self)
  var edges = List<(Int, Int)>(), costs = List<u32>(), hops_forward = List<Hop>()
  var off_rate_edges = List<(Int, Int)>()
  for name, link in @links {
    invariant every hop in hops_forward {
      @may_use(hop, only_bounded) and not hop.model.is_off_rate
    }

    // No link is in both lists, so together they're small enough to search.
    invariant edges.size + off_rate_edges.size + _rest.size() <= @links.size

    if only_bounded and link.bounded is none { continue }
    source = @node_of(name.source)
    target = @node_of(name.target)
    if not link.is_between(@clocks.value_at(source).epoch, @clocks.value_at(target).epoch) {
      continue
    }

    if link.window.model.is_off_rate {
      off_rate_edges.push((source, target))
      continue
    }

    nearby = widenings.reaching(name, link)
    prove is_widened_by(self, name, link, nearby)
    model = link.model_with(@delay_of(name), only_bounded) else continue
    hop = Hop { model, doubt: link.doubt(nearby), is_forward: true }
    costs.push(cost_of(hop, @clocks.value_at(source), now) else continue)
    edges.push((source, target))
    hops_forward.push(hop)
  }

  path = cheapest_path(@clocks.size, edges, costs, @node_of(from), @node_of(to)) else {
    if off_rate_edges.is_empty() { fail Refusal.no_route }
    edges.append(off_rate_edges)
    costs.grow_to(edges.size, 1)
    detour = cheapest_path(@clocks.size, edges, costs, @node_of(from), @node_of(to))
    fail if detour is none { Refusal.no_route } else { Refusal.off_rate }
  }

  var hops = List<Hop>(), node: Int = @node_of(from)
  for edge in path {
    (source, target) = edges[edge]
    hops.push(Hop { ..hops_forward[edge], is_forward: node == source })
    node = if node == source { target } else { source }
  }

  Route { from: start, hops, to: end }
}

// Returns the edges to follow, each of which may be taken in either direction.
fn cheapest_path(
  nodes: Size,
  edges: [(Int, Int)],
  costs: [u32],
  from: Size,
  to: Size,
) -> List<u32>? {
  require from < nodes,
    to < nodes,
    nodes <= max_clocks,
    costs.size == edges.size,
    edges.size <= max_links
  proved require every edge in edges { 0 <= edge.0 < nodes and 0 <= edge.1 < nodes }
  claim if result is some(path) {
    every edge in path { edge < edges.size }
  }

  claim never panics

  network = Network.undirected(nodes, edges) else panic("every edge is between two clocks")
  network.shortest_path(from, to, costs)?.edges
}
