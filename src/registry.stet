// All that the server knows, and the requests that change it.
part proofs/sample_replies

import ./counter { Counter }
import ./device_clock { DeviceClock, Verdict }
import ./link { Link, Outcome }
import ./model { Uncertainty, max_uncertainty }
import ./observation { Observation }
import ./units { MaxDelay, Nanos, StatedDelay }
import ./waits { Waits }

pub const max_clocks = 256
pub const max_links = 1024
pub const max_stated_delays = 1024

pub type Refusal =
  | conflict
  | full
  | wraps_too_fast
  | unknown_clock
  | same_clock
  | out_of_range
  | no_route
  | off_rate
  | reset_suspected
  | wraps_unknown
  | slow_trip
  | unbounded

// A value that the named clock's counter showed.
pub data Stamp { clock: Str, tick: u64 }

// There's no outcome if either reading was set aside.
pub data Receipt { source: Verdict, target: Verdict, outcome: Outcome? }

pub data LinkName { source: Text, target: Text }

pub fn LinkName.has(self, clock: Str) -> Bool { @source == clock or @target == clock }

fn LinkName.is_next_to(self, other: LinkName) -> Bool {
  self != other and (@has(other.source) or @has(other.target))
}

// A stated delay belongs to the cable, so it's kept apart from the link, which comes and goes.
pub type Registry {
  pub readonly max_delay: MaxDelay,
  pub readonly clocks: Map<Text, DeviceClock> = Map(),
  pub readonly links: Map<LinkName, Link> = Map(),
  pub readonly delays: Map<LinkName, StatedDelay> = Map(),
}
  claim @clocks.size <= max_clocks and @links.size <= max_links
  claim every _name, link in @links { link.window.max_delay == @max_delay }
  claim @delays.size <= max_stated_delays
  claim every name, delay in @delays {
    delay <= @max_delay and @clocks.has(name.source) and @clocks.has(name.target)
  }

  // No link is ahead of its clocks. As epochs only rise, one that a reset has retired stays
  // retired.
  claim every name, link in @links {
    @clocks.get(name.source) is some(source)
      and @clocks.get(name.target) is some(target)
      and link.window.source_epoch <= source.epoch
      and link.window.target_epoch <= target.epoch
  }
  claim every method {
    every name, before in old @clocks {
      if @clocks.get(name) is some(after) { after.follows(before) }
    }
  }

// Neither of the link's clocks has been reset since its samples were taken.
pub spec fn Registry.is_current(self, name: LinkName, link: Link) -> Bool {
  @clocks.get(name.source) is some(source)
    and @clocks.get(name.target) is some(target)
    and link.window.source_epoch == source.epoch
    and link.window.target_epoch == target.epoch
}

pub fn Registry.new(max_delay: MaxDelay) -> Registry { Registry { max_delay } }

// Declaring a clock again changes nothing, so every tool can declare the clocks that it uses.
pub fn Registry.declare(edit self, name: Str, counter: Counter) {
  claim if fails or (old @clocks).has(name) { identical(self, old self) }
  claim if succeeds {
    @clocks.get(name) is some(clock) and clock.counter == counter
  }

  if @clocks.get(name) is some(known) {
    if known.counter != counter { fail Refusal.conflict }
    return
  }

  // A late reading has to stay well within half a lap, or it could be put in the wrong one.
  if counter.lap_length() < 4 * (@max_delay + counter.tick_length()) { fail Refusal.wraps_too_fast }
  if @clocks.size >= max_clocks { fail Refusal.full }
  @clocks[name] = DeviceClock(counter, @max_delay)
}

pub fn Registry.announce_reset(edit self, name: Str, now: Nanos) {
  // It retires every link of the clock.
  claim succeeds == @clocks.has(name)
  claim identical(@delays, old @delays)
  claim every ends, link in @links {
    if ends.source == name or ends.target == name { not @is_current(ends, link) }
  }

  edit clock = @clocks.get(name) else fail Refusal.unknown_clock
  clock.announce_reset(now)
}

// Frees the name, its links and their stated delays. It succeeds for an unknown name too, so that
// it can be retried.
pub fn Registry.forget(edit self, name: Str) {
  claim not @clocks.has(name)
  claim every ends: LinkName {
    if ends.source == name or ends.target == name {
      not @delays.has(ends)
    } else {
      @delays.get(ends) == (old @delays).get(ends)
    }
  }

  _ = @clocks.swap_remove(name)
  @links.retain((ends, _) => not ends.has(name))
  @delays.retain((ends, _) => not ends.has(name))
}

// Says how late the pair's promptest samples are, in place of any earlier figure. 0 removes it.
pub fn Registry.state_delay(edit self, source: Str, target: Str, nanos: u64) {
  spec ends = LinkName { source, target }
  claim if not @clocks.has(source) or not @clocks.has(target) {
    fails :unknown_clock
  } else if nanos > @max_delay {
    fails :out_of_range
  } else if source == target {
    fails :same_clock
  } else if nanos > 0 and not (old @delays).has(ends) and (old @delays).size == 1024 {
    fails :full
  } else {
    succeeds and (@delays.get(ends) else 0) == nanos
  }

  // It touches nothing but that pair's figure.
  claim if fails { identical(self, old self) }
  claim identical(self, Registry { ..old self, delays: @delays })
  claim every other: LinkName {
    other == ends or @delays.get(other) == (old @delays).get(other)
  }

  if not @clocks.has(source) or not @clocks.has(target) { fail Refusal.unknown_clock }
  if nanos > @max_delay { fail Refusal.out_of_range }
  if source == target { fail Refusal.same_clock }
  name = LinkName { source, target }
  if nanos == 0 {
    _ = @delays.swap_remove(name)
    return
  }

  if @delays.size >= max_stated_delays and not @delays.has(name) { fail Refusal.full }
  @delays[name] = Int(nanos)
}

pub fn Registry.stated_delay(self, name: LinkName) -> StatedDelay? {
  if @delays.is_empty() { return none }  // Then the name needn't be hashed.
  @delays.get(name)
}

pub fn Registry.clock_of(self, stamp: Stamp) -> read DeviceClock {
  clock = @clocks.get(stamp.clock) else fail Refusal.unknown_clock
  if not clock.counter.can_show(stamp.tick) { fail Refusal.out_of_range }
  clock
}

fn Registry.read(edit self, stamp: Stamp, now: Nanos) -> Verdict {
  proved require @clocks.has(stamp.clock)

  edit clock = @clocks.get(stamp.clock) else panic("the caller has found the clock")
  clock.read(stamp.tick, now)
}

// Learns from two readings of one event. For a trip, `sent` is a tick of the target from before
// that event. A sample or trip that's refused changes nothing.
pub fn Registry.submit(
  edit self,
  source: Stamp,
  target: Stamp,
  now: Nanos,
  sent: u64? = none,
) -> Receipt {
  claim if fails { identical(self, old self) }
  claim identical(@delays, old @delays)

  // A trip is slow just when it takes over the longest delay, counting forward at the declared
  // rate.
  claim if succeeds or fails :slow_trip {
    (old @clocks).get(target.clock) is some(clock)
      and fails
        == (sent is some(tick)
          and (i128(target.tick) - tick).floor_mod(clock.counter.period) * 1_000_000_000
            > @max_delay * clock.counter.hertz)
  }

  // A sample reaches its link just when both readings are taken, and does so under the epochs that
  // they've left the clocks in. Only a late one can fail to begin a fit.
  spec ends = LinkName { source: source.clock, target: target.clock }
  claim if succeeds {
    (result.outcome is none) == (result.source.reading() is none or result.target.reading() is none)
  }

  claim if succeeds and result.outcome is not none {
    (@links.get(ends) is some(link) and @is_current(ends, link))
      or (result.outcome is some(:late) and identical(@links, old @links))
  } else {
    identical(@links, old @links)
  }

  // Both clocks remember a jump. A pair that has no fit begins none with a sample that may have
  // been on its way at a reset or jump of either clock, and the fit that it does begin knows of
  // those.
  claim every name, clock in @clocks {
    if succeeds and result.outcome is some(:jump) and ends.has(name) { clock.upset_at == now }
  }

  claim if succeeds
      and result.outcome is some(:kept)
      and not ((old @links).get(ends) is some(before) and @is_current(ends, before)) {
    @links.get(ends) is some(link) and every name, clock in @clocks {
      if ends.has(name) and clock.upset_at is some(then) {
        now > then + @max_delay and link.waits.upset_at is some(told) and told >= then
      }
    }
  }

  // A jump puts the other links of both clocks in doubt. Otherwise a sample touches no other link.
  claim every other: LinkName {
    if succeeds and result.outcome is some(:jump) and other.is_next_to(ends) {
      @links.has(other) == (old @links).has(other)
        and if @links.get(other) is some(link) and (old @links).get(other) is some(before) {
          link.window.model == before.window.model and link.doubt() >= @max_delay
        }
    } else {
      other == ends or @links.get(other) == (old @links).get(other)
    }
  }

  // That doubt covers how far the sample missed the old fit, and a delay that may have hidden more.
  claim if succeeds and result.outcome is some(:jump) {
    (old @links).get(ends) is some(jumped)
      and result.source.reading() is some(shown)
      and result.target.reading() is some(taken)
      and every other: LinkName {
        if other.is_next_to(ends) and @links.get(other) is some(link) {
          link.doubt() >= min(
            (taken.time - jumped.window.model.line.target_at(shown.time)).abs() + @max_delay,
            max_uncertainty,
          )
        }
      }
  }

  resolution = @clock_of(source).counter.tick_length() + @clock_of(target).counter.tick_length()
  length = if sent is some(tick) {
    @clock_of(Stamp { clock: target.clock, tick }).counter.time_between(tick, target.tick)
  } else {
    none
  }

  if source.clock == target.clock { fail Refusal.same_clock }
  name = LinkName { source: source.clock, target: target.clock }
  if @links.size >= max_links and not @links.has(name) { fail Refusal.full }
  if length is some(taken) and taken > @max_delay { fail Refusal.slow_trip }

  var receipt = Receipt { source: @read(source, now), target: @read(target, now), outcome: none }
  seen = Observation {
    source: receipt.source.reading() else return receipt,
    target: receipt.target.reading() else return receipt,
    arrival: now,
  }

  // SENT isn't judged as a reading of its own, so its time comes from RECEIVED's. That's never
  // 73 years before the origin, so it's in range.
  sent_time = if length is some(taken) { Nanos.of(seen.target.time - taken) } else { none }
  if edit @links.get(name) is some(known)
      and known.is_between(seen.source.epoch, seen.target.epoch) {
    size = known.largest_jump(seen)
    receipt.outcome = known.add(seen, sent_time)
    if receipt.outcome is some(:jump) {
      warn_neighbors(edit @links, name, size, now)
      note_jump(edit @clocks, name, now)
    }

    return receipt
  }

  // There's no fit to warn, so the clocks say whether this sample may be from before a jump.
  waiting = Waits(@max_delay, @last_upset(name))
  if waiting.bars_new_fit(now) { return Receipt { ..receipt, outcome: :late } }
  @links[name] = Link(seen, resolution, waiting, sent_time)
  Receipt { ..receipt, outcome: :kept }
}

fn Registry.last_upset(self, name: LinkName) -> Nanos? {
  proved require @clocks.has(name.source) and @clocks.has(name.target)

  (at_source, at_target) = (@clocks[name.source].upset_at, @clocks[name.target].upset_at)
  max(at_source else return at_target, at_target else return at_source)
}

// The clocks remember a jump for the links that have yet to begin.
fn note_jump(edit clocks: Map<Text, DeviceClock>, jumped: LinkName, now: Nanos) {
  claim clocks.size == (old clocks).size
  claim every name: Text {
    if jumped.has(name) and (old clocks).get(name) is some(before) {
      clocks.get(name) is some(clock)
        and clock.upset_at == now
        and clock.epoch == before.epoch
        and clock.follows(before)
    } else {
      clocks.get(name) == (old clocks).get(name)
    }
  }

  for name, edit clock in clocks {
    if jumped.has(name) { clock.note_jump(now) }
  }
}

// A link can't tell which of its clocks jumped, so the other links of both may now be wrong.
fn warn_neighbors(
  edit links: Map<LinkName, Link>,
  jumped: LinkName,
  size: Uncertainty,
  now: Nanos,
) {
  claim every name: LinkName {
    if name.is_next_to(jumped) and (old links).get(name) is some(before) {
      links.get(name) is some(link)
        and link.is_between(before.window.source_epoch, before.window.target_epoch)
        and link.window.model == before.window.model
        and link.window.max_delay == before.window.max_delay
        and link.doubt() >= size
    } else {
      links.get(name) == (old links).get(name)
    }
  }

  for name, edit link in links {
    if name.is_next_to(jumped) { link.warn(size, now) }
  }
}
