// All that the server knows, and what clients can do with it.
import ./counter { Counter }

pub const max_clocks = 256

pub type Refusal = conflict | full

pub type Registry { clocks: Map<Text, Counter> = Map() }

pub fn Registry.new() -> Registry { Registry {} }

// Declaring a clock again changes nothing, so every tool can declare the clocks that it uses.
pub fn Registry.declare(edit self, name: Str, counter: Counter) {
  if @clocks.get(name) is some(known) {
    if known != counter { fail Refusal.conflict }
    return
  }

  if @clocks.size >= max_clocks { fail Refusal.full }
  @clocks[name] = counter
}
