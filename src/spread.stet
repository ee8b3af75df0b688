// A late link can't tell which of its clocks may have stepped, so its lateness spreads to the other
// links of both, until they're spared.
import ./lateness { Widening }
import ./link { Link }
import ./model { Uncertainty }
import ./registry { LinkName, Registry }

// How far lateness on `other` widens the error of `link`. It doesn't once that has been spared.
spec fn widening(
  registry: Registry,
  name: LinkName,
  link: Link,
  ends: LinkName,
  other: Link,
) -> Uncertainty {
  if not registry.is_current(ends, other) or not (ends.has(name.source) or ends.has(name.target)) {
    return 0
  }

  late = other.widening() else return 0
  if link.confirmed_at > late.since + registry.max_delay { 0 } else { late.size }
}

// The amount is the largest by which any link's lateness widens this one's error.
pub spec fn is_widened_by(
  registry: Registry,
  name: LinkName,
  link: Link,
  amount: Uncertainty,
) -> Bool {
  (every ends, other in registry.links { widening(registry, name, link, ends, other) <= amount })
    and (amount == 0 or any ends, other in registry.links {
      widening(registry, name, link, ends, other) == amount
    })
}

// The lateness of each clock's links. It's worked out for each route, so it can't outlast its
// cause.
pub type Spread { by_clock: Map<Text, List<Widening>> = Map() }

// If the link is current and late, both of its clocks have its lateness.
spec fn Spread.lists(self, registry: Registry, name: LinkName, link: Link) -> Bool {
  if registry.is_current(name, link) and link.widening() is some(late) {
    @by_clock.get(name.source) is some(at_source)
      and at_source.has(late)
      and @by_clock.get(name.target) is some(at_target)
      and at_target.has(late)
  }
}

// Each lateness is that of one of the clock's current links.
spec fn Spread.is_real(self, registry: Registry) -> Bool {
  every clock, all in @by_clock {
    every late in all {
      any name, link in registry.links {
        name.has(clock) and registry.is_current(name, link) and link.widening() == late
      }
    }
  }
}

pub fn Spread.new(registry: Registry) -> Spread {
  claim every name, link in registry.links { result.lists(registry, name, link) }
  claim result.is_real(registry)

  var found = Spread {}
  for name, link in registry.links {
    invariant every ends, other in registry.links {
      _rest.has(ends) or found.lists(registry, ends, other)
    }

    invariant found.is_real(registry)

    late = link.widening() else continue
    (source, target) = (registry.clocks[name.source].epoch, registry.clocks[name.target].epoch)
    if not link.is_between(source, target) { continue }
    found.by_clock.get_or_insert(name.source, []).push(late)
    found.by_clock.get_or_insert(name.target, []).push(late)
  }

  found
}

// The largest lateness at either of the link's clocks that it hasn't been spared.
pub fn Spread.reaching(self, name: LinkName, link: Link) -> Uncertainty {
  if @by_clock.is_empty() { return 0 }  // It usually is, and then the names needn't be hashed.
  max(@largest_at(name.source, link), @largest_at(name.target, link))
}

// Rule 7: what reaches a link is just what its late neighbors widen it by.
pub proof fn spreads_exactly(registry: Registry, name: LinkName, link: Link) {
  require link.window.max_delay == registry.max_delay

  claim is_widened_by(registry, name, link, Spread(registry).reaching(name, link))
}

fn Spread.largest_at(self, clock: Str, link: Link) -> Uncertainty {
  spec wait = link.window.max_delay
  claim if @by_clock.get(clock) is some(all) {
    (every late in all { link.confirmed_at > late.since + wait or late.size <= result })
      and (result == 0 or any late in all {
        link.confirmed_at <= late.since + wait and late.size == result
      })
  } else {
    result == 0
  }

  var largest: Uncertainty = 0
  for late in @by_clock.get(clock) else return 0 {
    if not link.is_spared(late) { largest = max(largest, late.size) }
  }

  largest
}
