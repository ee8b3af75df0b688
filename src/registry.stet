// All that the server knows, and what clients can do with it.
import ./counter { Counter }

pub const max_clocks = 256

pub type Refusal = conflict | full | unknown_clock | out_of_range

// `error` is in ticks.
pub data Translation { tick: u64, wraps: i128, error: i128 }

pub type Registry { clocks: Map<Text, Counter> = Map() }

pub fn Registry.new() -> Registry { Registry {} }

// Declaring a clock again changes nothing, so every tool can declare the clocks that it uses.
pub fn Registry.declare(edit self, name: Str, counter: Counter) {
  if @clocks.get(name) is some(known) {
    if known != counter { fail Refusal.conflict }
    return
  }

  if @clocks.size >= max_clocks { fail Refusal.full }
  @clocks[name] = counter
}

// Translates a tick on the clock `from` to the clock `to`. `wraps` says which lap of the counter
// the tick is from.
pub fn Registry.translate(self, from: Str, tick: u64, wraps: Int?, to: Str) -> Translation {
  source = @clocks.get(from) else fail Refusal.unknown_clock
  if from != to { fail Refusal.unknown_clock }
  if not source.can_show(tick) { fail Refusal.out_of_range }
  Translation { tick, wraps: wraps else 0, error: 0 }
}
