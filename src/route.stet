// Finds the chain of links between two clocks, and carries a tick along it.
import fnv
import graph { Network }
import ./counter { Count }
import ./device_clock { DeviceClock }
import ./line
import ./model { Model, Uncertainty, max_uncertainty }
import ./registry { Refusal, Registry, max_clocks, max_links }
import ./spread { Spread, is_widened_by, spreads_exactly }
import ./timeline { Timeline }
import ./units { Nanos, second }

// A model is used backward to go from its target to its source. `doubt` adds to its error.
pub data Hop { model: Model, doubt: Uncertainty, is_forward: Bool }

fn Hop.carry(self, time: Nanos) -> Nanos? {
  Nanos.of(if @is_forward { @model.line.target_at(time) } else { @model.line.source_at(time) })
}

pub data Route { from: Timeline, hops: List<Hop>, to: Timeline }

pub fn Route.is_bounded(self) -> Bool { @hops.all(hop => hop.model.is_bounded) }

// If a bound is needed and no chain has one, this is the plain request's route, since that
// request's refusals come before `unbounded`.
pub fn find(registry: Registry, from: Str, to: Str, now: Nanos, needs_bound: Bool) -> Route {
  if not needs_bound { return search(registry, from, to, now, needs_bound) }
  search(registry, from, to, now, needs_bound) catch _ {
    search(registry, from, to, now, needs_bound: false)
  }
}

// This is the clock's present run, and nothing suggests that it has ended.
spec fn is_running(registry: Registry, name: Str, timeline: Timeline) -> Bool {
  registry.clocks.get(name) is some(clock)
    and clock.timeline == timeline
    and not clock.may_have_reset()
}

// The hop has the fit, the stated delay and the doubt of a link that's current.
spec fn may_use(registry: Registry, hop: Hop, needs_bound: Bool) -> Bool {
  any name, link in registry.links {
    registry.is_current(name, link)
      and link.model_with(registry.delays.get(name), needs_bound) == hop.model
      and any amount: Uncertainty {
        is_widened_by(registry, name, link, amount) and hop.doubt == link.doubt(amount)
      }
  }
}

// Finds the chain of links with the least error. The choice doesn't depend on the tick that's being
// translated, or a later tick could take another chain and come out earlier.
fn search(registry: Registry, from: Str, to: Str, now: Nanos, needs_bound: Bool) -> Route {
  // A route never rests on samples from before a reset, or ends at a clock that may have had one.
  claim if succeeds {
    is_running(registry, from, result.from) and is_running(registry, to, result.to)
  }

  claim if succeeds {
    every hop in result.hops {
      may_use(registry, hop, needs_bound) and not hop.model.is_off_rate
    }
  }

  claim never panics

  if not registry.clocks.has(to) { fail Refusal.unknown_clock }
  start = timeline_of(registry, from)
  end = timeline_of(registry, to)

  links = Graph(registry, now, needs_bound)
  (first, last) = (node_of(registry, from), node_of(registry, to))
  hops = links.best_chain(first, last) else fail links.refusal(first, last)
  Route { from: start, hops, to: end }
}

fn timeline_of(registry: Registry, name: Str) -> Timeline {
  clock = registry.clocks.get(name) else fail Refusal.unknown_clock
  if clock.may_have_reset() { fail Refusal.reset_suspected }
  clock.timeline else fail Refusal.no_route
}

// A clock's position in the registry.
fn node_of(registry: Registry, name: Str) -> Size {
  proved require registry.clocks.has(name)

  registry.clocks.position(name) else panic("the clock is declared")
}

// A link that a chain can use, as a forward hop. Its ends are the nodes of its source and target.
data Edge { ends: (Int, Int), hop: Hop, cost: u32 }

// The current links that a request can use, and those that it could if they weren't off rate.
type Graph { nodes: Size, edges: List<Edge>, off_rate: List<(Int, Int)> }
  claim @nodes <= max_clocks and @edges.size + @off_rate.size <= max_links
  claim every edge in @edges { 0 <= edge.ends.0 < @nodes and 0 <= edge.ends.1 < @nodes }
  claim every ends in @off_rate { 0 <= ends.0 < @nodes and 0 <= ends.1 < @nodes }

fn Graph.new(registry: Registry, now: Nanos, needs_bound: Bool) -> Graph {
  claim result.nodes == registry.clocks.size
  claim every edge in result.edges {
    may_use(registry, edge.hop, needs_bound) and not edge.hop.model.is_off_rate
  }

  claim never panics

  spread = Spread(registry)
  var edges = List<Edge>(), off_rate = List<(Int, Int)>()
  for name, link in registry.links {
    invariant every edge in edges {
      may_use(registry, edge.hop, needs_bound) and not edge.hop.model.is_off_rate
    }

    // No link is in both lists, so together they're small enough to search.
    invariant edges.size + off_rate.size + _rest.size() <= registry.links.size

    if needs_bound and link.bounded is none { continue }
    (source, target) = (node_of(registry, name.source), node_of(registry, name.target))
    source_clock = registry.clocks.value_at(source)
    if not link.is_between(source_clock.epoch, registry.clocks.value_at(target).epoch) { continue }
    if link.window.model.is_off_rate {
      off_rate.push((source, target))
      continue
    }

    nearby = spread.reaching(name, link)
    proof spreads_exactly(registry, name, link)
    model = link.model_with(registry.stated_delay(name), needs_bound) else continue
    hop = Hop { model, doubt: link.doubt(nearby), is_forward: true }
    cost = cost_of(hop, source_clock, now) else continue
    edges.push(Edge { ends: (source, target), hop, cost })
  }

  Graph { nodes: registry.clocks.size, edges, off_rate }
}

// In nanoseconds. Links that are over an hour wrong needn't be ranked among themselves.
const worst_ranked_error = (Int(u32.max_value()) - 1) * 1000

// What a hop adds to the error of a tick from the present, in microseconds.
fn cost_of(hop: Hop, source: DeviceClock, now: Nanos) -> u32? {
  error = hop.doubt + hop.model.error_at(try (try source.timeline).expected(now))
  u32(u64(min(error, worst_ranked_error)) / 1000 + 1)
}

fn Graph.ends(self) -> List<(Int, Int)> { @edges.map(edge => edge.ends) }

fn Graph.best_chain(self, from: Size, to: Size) -> List<Hop>? {
  proved require from < @nodes and to < @nodes

  path = try cheapest_path(@nodes, @ends(), @edges.map(edge => edge.cost), from, to)
  var hops = List<Hop>(), node: Int = from
  for at in path {
    (source, target) = @edges[at].ends
    hops.push(Hop { ..@edges[at].hop, is_forward: node == source })
    node = if node == source { target } else { source }
  }

  hops
}

// Why there's no chain.
fn Graph.refusal(self, from: Size, to: Size) -> Refusal {
  proved require from < @nodes and to < @nodes

  if @off_rate.is_empty() { return :no_route }
  all = @ends() + @off_rate
  if cheapest_path(@nodes, all, List.filled(all.size, u32(1)), from, to) is none {
    :no_route
  } else {
    :off_rate
  }
}

// Returns the edges to follow, each of which may be taken in either direction.
fn cheapest_path(
  nodes: Size,
  edges: [(Int, Int)],
  costs: [u32],
  from: Size,
  to: Size,
) -> List<u32>? {
  require from < nodes,
    to < nodes,
    nodes <= max_clocks,
    costs.size == edges.size,
    edges.size <= max_links
  proved require every edge in edges { 0 <= edge.0 < nodes and 0 <= edge.1 < nodes }
  claim if result is some(path) {
    every edge in path { edge < edges.size }
  }

  claim never panics

  network = Network.undirected(nodes, edges) else panic("every edge is between two clocks")
  network.shortest_path(from, to, costs)?.edges
}

// `error` is in ticks.
pub data Estimate { count: Count, error: i128 }

spec fn carried(hops: [Hop], time: Nanos) -> Nanos? {
  last = hops.last() else return time
  last.carry(try carried(hops[..hops.size - 1], time))
}

// The errors of all the hops, in nanoseconds. A model's error is a function of its source's time,
// which a backward hop only knows once it has been taken.
spec fn total_error(hops: [Hop], time: Nanos) -> Int {
  claim result >= 0

  last = hops.last() else return 0
  rest = hops[..hops.size - 1]
  source_time = carried(if last.is_forward { rest } else { hops }, time) else return 0
  total_error(rest, time) + last.doubt + last.model.error_at(source_time)
}

// Returns none for a tick that's decades away.
pub fn Route.translate(self, count: Count) -> Estimate? {
  claim if result is some(found) {
    @from.time_of(count) is some(start)
      and carried(@hops, start) is some(end)
      and found.count == @to.count_at(end)
      and found.error == (total_error(@hops, start) * @to.counter.hertz).ceil_div(second)
  }

  // A tick is only refused if one of its times, or its error, is out of range.
  claim if @from.time_of(count) is some(start) and carried(@hops, start) is not none {
    result is not none or total_error(@hops, start) > max_uncertainty
  }

  start = try @from.time_of(count)
  var time = start, error: Uncertainty = 0
  for at, hop in @hops {
    invariant carried(@hops[..at], start) == time
    invariant total_error(@hops[..at], start) == error

    proof losses_add_up(@hops, at + 1, start)
    next = try hop.carry(time)
    added = hop.doubt + hop.model.error_at(if hop.is_forward { time } else { next })
    error = try Uncertainty.of(error + added)
    time = next
  }

  Estimate { count: @to.count_at(time), error: (error * @to.counter.hertz + second - 1) / second }
}

// What the first hops lose, the later ones can't win back.
proof fn losses_add_up(hops: [Hop], taken: Int, time: Nanos) {
  require 0 <= taken <= hops.size

  claim if carried(hops, time) is not none {
    carried(hops[..taken], time) is not none
      and total_error(hops[..taken], time) <= total_error(hops, time)
  }

  if taken < hops.size { losses_add_up(hops[..hops.size - 1], taken, time) }
}

spec fn are_alike(a: [Hop], b: [Hop]) -> Bool {
  a.size == b.size and every at in 0..a.size {
    a[at].model.line == b[at].model.line and a[at].is_forward == b[at].is_forward
  }
}

// This is what "one fitted model" means. The routes' errors may differ, and so may the readings
// that their timelines last saw.
pub spec fn Route.has_model_of(self, other: Route) -> Bool {
  @from.counter == other.from.counter
    and @from.origin == other.from.origin
    and @to.counter == other.to.counter
    and @to.origin == other.to.origin
    and are_alike(@hops, other.hops)
}

proof fn hops_rise(one: [Hop], other: [Hop], earlier: Nanos, later: Nanos) {
  require earlier <= later, are_alike(one, other)

  claim if carried(one, earlier) is some(a) and carried(other, later) is some(b) { a <= b }

  if one.last() is some(last) {
    size = one.size - 1
    hops_rise(one[..size], other[..size], earlier, later)
    if carried(one[..size], earlier) is some(a) and carried(other[..size], later) is some(b) {
      line.lines_rise(last.model.line, a, b)
    }
  }
}

// Within one model, however long its chain, a later tick never translates to an earlier one.
pub proof fn later_is_never_earlier(one: Route, other: Route, earlier: Count, later: Count) {
  require earlier <= later, one.has_model_of(other)

  claim if one.translate(earlier) is some(a) and other.translate(later) is some(b) {
    a.count <= b.count
  }

  if one.from.time_of(earlier) is some(a) and other.from.time_of(later) is some(b) {
    hops_rise(one.hops, other.hops, a, b)
  }
}

// A hash of all that `has_model_of` compares, so a client can tell which replies share a model.
// Records print with their names, so renaming Counter, Line, Sample or a field of one changes it.
pub fn Route.fingerprint(self) -> u64 {
  var text = ""
  for end in [@from, @to] { text.add("{end.counter} {end.origin} ") }
  for hop in @hops { text.add("{hop.model.line} {hop.is_forward} ") }
  fnv.hash_64(text)
}
