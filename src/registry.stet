// All that the server knows, and the requests that change it.
part proofs/sample_replies, proofs/submit_rules

import ./counter { Counter }
import ./device_clock { DeviceClock, Verdict }
import ./link { Link, Outcome }
import ./model { Model, Resolution, Uncertainty, max_uncertainty }
import ./observation { Observation }
import ./units { MaxDelay, Nanos, StatedDelay }
import ./waits { Waits }

pub const max_clocks = 256
pub const max_links = 1024
pub const max_stated_delays = 1024

pub type Refusal =
  | conflict
  | full
  | wraps_too_fast
  | unknown_clock
  | same_clock
  | out_of_range
  | no_route
  | off_rate
  | reset_suspected
  | wraps_unknown
  | slow_trip
  | unbounded

// A value that the named clock's counter showed.
pub data Stamp { clock: Str, tick: u64 }

// There's no outcome if either reading was set aside.
pub data Receipt { source: Verdict, target: Verdict, outcome: Outcome? }

pub data LinkName { source: Text, target: Text }

pub fn LinkName.has(self, clock: Str) -> Bool { @source == clock or @target == clock }

fn LinkName.is_next_to(self, other: LinkName) -> Bool {
  self != other and (@has(other.source) or @has(other.target))
}

// A stated delay belongs to the cable, so it's kept apart from the link, which comes and goes.
pub type Registry {
  pub readonly max_delay: MaxDelay,
  pub readonly clocks: Map<Text, DeviceClock> = Map(),
  pub readonly links: Map<LinkName, Link> = Map(),
  pub readonly delays: Map<LinkName, StatedDelay> = Map(),
}
  claim @clocks.size <= max_clocks and @links.size <= max_links
  claim every _name, link in @links { link.window.max_delay == @max_delay }
  claim @delays.size <= max_stated_delays
  claim every name, delay in @delays {
    delay <= @max_delay and @clocks.has(name.source) and @clocks.has(name.target)
  }

  // No link is ahead of its clocks. As epochs only rise, one that a reset has retired stays
  // retired.
  claim every name, link in @links {
    @clocks.get(name.source) is some(source)
      and @clocks.get(name.target) is some(target)
      and link.window.source_epoch <= source.epoch
      and link.window.target_epoch <= target.epoch
  }
  claim every method {
    every name, before in old @clocks {
      if @clocks.get(name) is some(after) { after.follows(before) }
    }
  }

// Neither of the link's clocks has been reset since its samples were taken.
pub spec fn Registry.is_current(self, name: LinkName, link: Link) -> Bool {
  @clocks.get(name.source) is some(source)
    and @clocks.get(name.target) is some(target)
    and link.window.source_epoch == source.epoch
    and link.window.target_epoch == target.epoch
}

pub fn Registry.new(max_delay: MaxDelay) -> Registry { Registry { max_delay } }

// Declaring a clock again changes nothing, so every tool can declare the clocks that it uses.
pub fn Registry.declare(edit self, name: Str, counter: Counter) {
  claim if fails or (old @clocks).has(name) { identical(self, old self) }
  claim if succeeds {
    @clocks.get(name) is some(clock) and clock.counter == counter
  }

  if @clocks.get(name) is some(known) {
    if known.counter != counter { fail Refusal.conflict }
    return
  }

  // A late reading has to stay well within half a lap, or it could be put in the wrong one.
  if counter.lap_length() < 4 * (@max_delay + counter.tick_length()) { fail Refusal.wraps_too_fast }
  if @clocks.size >= max_clocks { fail Refusal.full }
  @clocks[name] = DeviceClock(counter, @max_delay)
}

pub fn Registry.announce_reset(edit self, name: Str, now: Nanos) {
  // It retires every link of the clock.
  claim succeeds == @clocks.has(name)
  claim identical(@delays, old @delays)
  claim every ends, link in @links {
    if ends.source == name or ends.target == name { not @is_current(ends, link) }
  }

  edit clock = @clocks.get(name) else fail Refusal.unknown_clock
  clock.announce_reset(now)
}

// Frees the name, its links and their stated delays. It succeeds for an unknown name too, so that
// it can be retried.
pub fn Registry.forget(edit self, name: Str) {
  claim not @clocks.has(name)
  claim every ends: LinkName {
    if ends.source == name or ends.target == name {
      not @delays.has(ends)
    } else {
      @delays.get(ends) == (old @delays).get(ends)
    }
  }

  _ = @clocks.swap_remove(name)
  @links.retain((ends, _) => not ends.has(name))
  @delays.retain((ends, _) => not ends.has(name))
}

// Says how late the pair's promptest samples are, in place of any earlier figure. 0 removes it.
pub fn Registry.state_delay(edit self, source: Str, target: Str, nanos: u64) {
  spec ends = LinkName { source, target }
  claim if not @clocks.has(source) or not @clocks.has(target) {
    fails :unknown_clock
  } else if nanos > @max_delay {
    fails :out_of_range
  } else if source == target {
    fails :same_clock
  } else if nanos > 0 and not (old @delays).has(ends) and (old @delays).size == 1024 {
    fails :full
  } else {
    succeeds and (@delays.get(ends) else 0) == nanos
  }

  // It touches nothing but that pair's figure.
  claim if fails { identical(self, old self) }
  claim identical(self, Registry { ..old self, delays: @delays })
  claim every other: LinkName {
    other == ends or @delays.get(other) == (old @delays).get(other)
  }

  if not @clocks.has(source) or not @clocks.has(target) { fail Refusal.unknown_clock }
  if nanos > @max_delay { fail Refusal.out_of_range }
  if source == target { fail Refusal.same_clock }
  name = LinkName { source, target }
  if nanos == 0 {
    _ = @delays.swap_remove(name)
    return
  }

  if @delays.size >= max_stated_delays and not @delays.has(name) { fail Refusal.full }
  @delays[name] = Int(nanos)
}

pub fn Registry.stated_delay(self, name: LinkName) -> StatedDelay? {
  if @delays.is_empty() { return none }  // Then the name needn't be hashed.
  @delays.get(name)
}

pub fn Registry.clock_of(self, stamp: Stamp) -> read DeviceClock {
  clock = @clocks.get(stamp.clock) else fail Refusal.unknown_clock
  if not clock.counter.can_show(stamp.tick) { fail Refusal.out_of_range }
  clock
}

fn Registry.read(edit self, stamp: Stamp, now: Nanos) -> Verdict {
  proved require @clocks.has(stamp.clock)

  edit clock = @clocks.get(stamp.clock) else panic("the caller has found the clock")
  clock.read(stamp.tick, now)
}

// Learns from two readings of one event. For a trip, `sent` is a tick of the target from before
// that event. A sample or trip that's refused changes nothing.
pub fn Registry.submit(
  edit self,
  source: Stamp,
  target: Stamp,
  now: Nanos,
  sent: u64? = none,
) -> Receipt {
  claim if fails { identical(self, old self) }
  claim identical(@delays, old @delays)

  // A trip is slow just when it takes over the longest delay, counting forward at the declared
  // rate.
  claim if succeeds or fails :slow_trip {
    (old @clocks).get(target.clock) is some(clock)
      and fails
        == (sent is some(tick)
          and (i128(target.tick) - tick).floor_mod(clock.counter.period) * 1_000_000_000
            > @max_delay * clock.counter.hertz)
  }

  // proofs/submit_rules.stet says what a sample may do to its link, its clocks and their other
  // links.
  spec ends = LinkName { source: source.clock, target: target.clock }
  claim fails or Change.of(old self, ends, now, result, self).reaches_its_link()
  claim fails or Change.of(old self, ends, now, result, self).tells_both_clocks_of_a_jump()
  claim fails or Change.of(old self, ends, now, result, self).begins_no_fit_with_a_straggler()
  claim fails or Change.of(old self, ends, now, result, self).leaves_other_links_alone()
  claim fails or Change.of(old self, ends, now, result, self).warns_its_neighbors()
  claim fails or Change.of(old self, ends, now, result, self).warns_by_enough()

  accepted = @accept(source, target, sent)
  receipt = Receipt { source: @read(source, now), target: @read(target, now), outcome: none }
  seen = Observation {
    source: receipt.source.reading() else return receipt,
    target: receipt.target.reading() else return receipt,
    arrival: now,
  }

  Receipt { ..receipt, outcome: @learn(accepted, seen) }
}

// A sample or a trip that wasn't refused. A trip has a `length`, from its SENT to its RECEIVED.
data Submission { name: LinkName, resolution: Resolution, length: Nanos? }

// Fails with the first reason to refuse a sample or a trip.
fn Registry.accept(self, source: Stamp, target: Stamp, sent: u64?) -> Submission {
  (from, to) = (@clock_of(source).counter, @clock_of(target).counter)
  length = if sent is some(tick) {
    if not to.can_show(tick) { fail Refusal.out_of_range }
    to.time_between(tick, target.tick)
  } else {
    none
  }

  if source.clock == target.clock { fail Refusal.same_clock }
  name = LinkName { source: source.clock, target: target.clock }
  if @links.size >= max_links and not @links.has(name) { fail Refusal.full }
  if length is some(taken) and taken > @max_delay { fail Refusal.slow_trip }
  resolution = from.tick_length() + to.tick_length()
  Submission { name, resolution, length: length.map(taken => Int(taken)) }
}

// SENT isn't judged as a reading of its own, so its time comes from RECEIVED's. That's never
// 73 years before the origin, so it's in range.
fn Submission.sent_time(self, seen: Observation) -> Nanos? {
  Nanos.of(seen.target.time - try @length)
}

// Gives the sample to its pair's link, or begins one if that has none from these epochs.
fn Registry.learn(edit self, take accepted: Submission, seen: Observation) -> Outcome {
  proved require @clocks.get(accepted.name.source) is some(source)
    and source.epoch == seen.source.epoch
  proved require @clocks.get(accepted.name.target) is some(target)
    and target.epoch == seen.target.epoch
  proved require @links.size < max_links or @links.has(accepted.name)

  sent = accepted.sent_time(seen)
  Submission { name, resolution, .. } = take accepted
  if edit @links.get(name) is some(known)
      and known.is_between(seen.source.epoch, seen.target.epoch) {
    old_fit = known.window.model
    outcome = known.add(seen, sent)
    if outcome is :jump {
      warn_neighbors(edit @links, name, largest_jump(old_fit, seen, @max_delay), seen.arrival)
      note_jump(edit @clocks, name, seen.arrival)
    }

    return outcome
  }

  // There's no link to warn, so the clocks say whether this sample may be from before a jump.
  waits = Waits(@max_delay, @last_upset(name))
  @links[name] = Link.begin(seen, resolution, waits, sent) else return :late
  :kept
}

fn Registry.last_upset(self, name: LinkName) -> Nanos? {
  proved require @clocks.has(name.source) and @clocks.has(name.target)

  (at_source, at_target) = (@clocks[name.source].upset_at, @clocks[name.target].upset_at)
  max(at_source else return at_target, at_target else return at_source)
}

// The largest jump that could explain the sample, whose own delay may hide part of it.
fn largest_jump(fit: Model, seen: Observation, max_delay: MaxDelay) -> Uncertainty {
  miss = fit.line.delay_of(seen.sample()).abs()
  min(miss + fit.error_at(seen.source.time) + max_delay, max_uncertainty)
}

// The clocks remember a jump for the links that have yet to begin.
fn note_jump(edit clocks: Map<Text, DeviceClock>, jumped: LinkName, now: Nanos) {
  claim clocks.size == (old clocks).size
  claim every name: Text {
    if jumped.has(name) and (old clocks).get(name) is some(before) {
      clocks.get(name) is some(clock)
        and clock.upset_at == now
        and clock.epoch == before.epoch
        and clock.follows(before)
    } else {
      clocks.get(name) == (old clocks).get(name)
    }
  }

  for name, edit clock in clocks {
    if jumped.has(name) { clock.note_jump(now) }
  }
}

// A link can't tell which of its clocks jumped, so the other links of both may now be wrong.
fn warn_neighbors(
  edit links: Map<LinkName, Link>,
  jumped: LinkName,
  size: Uncertainty,
  now: Nanos,
) {
  claim every name: LinkName {
    if name.is_next_to(jumped) and (old links).get(name) is some(before) {
      links.get(name) is some(link)
        and link.is_between(before.window.source_epoch, before.window.target_epoch)
        and link.window.model == before.window.model
        and link.window.max_delay == before.window.max_delay
        and link.doubt() >= size
    } else {
      links.get(name) == (old links).get(name)
    }
  }

  for name, edit link in links {
    if name.is_next_to(jumped) { link.warn(size, now) }
  }
}
