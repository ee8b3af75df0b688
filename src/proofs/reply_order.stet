// Rule 1, for the replies that a client sees.
part of translation

// A request to translate, with the state and the time that it found.
pub data Query {
  registry: Registry,
  stamp: Stamp,
  wraps: Int,
  to: Str,
  now: Nanos,
  needs_bound: Bool,
}

spec fn is_in_order(wraps: Int, tick: u64, later_wraps: Int, later_tick: u64) -> Bool {
  wraps < later_wraps or (wraps == later_wraps and tick <= later_tick)
}

// Two replies from one model are in the order of their requests, by wraps and then by tick,
// whatever the server has heard between them.
pub proof fn replies_keep_their_order(a: Query, b: Query) {
  require a.stamp.clock != a.to, b.stamp.clock != b.to
  require is_in_order(a.wraps, a.stamp.tick, b.wraps, b.stamp.tick)

  claim if translate(a.registry, a.stamp, a.wraps, a.to, a.now, a.needs_bound) returns earlier
      and translate(b.registry, b.stamp, b.wraps, b.to, b.now, b.needs_bound) returns later
      and route.find(a.registry, a.stamp.clock, a.to, a.now, a.needs_bound) returns one
      and route.find(b.registry, b.stamp.clock, b.to, b.now, b.needs_bound) returns other
      and one.has_model_of(other) {
    earlier.wraps is some(laps)
      and later.wraps is some(later_laps)
      and is_in_order(laps, earlier.tick, later_laps, later.tick)
  }

  if route.find(a.registry, a.stamp.clock, a.to, a.now, a.needs_bound) returns one
      and route.find(b.registry, b.stamp.clock, b.to, b.now, b.needs_bound) returns other
      and one.has_model_of(other)
      and one.from.counter.count_of(a.stamp.tick, a.wraps) is some(earlier)
      and other.from.counter.count_of(b.stamp.tick, b.wraps) is some(later)
      and earlier <= later {
    route.later_is_never_earlier(one, other, earlier, later)
  }
}
