// The recent samples of one link, and the model that's fitted to them.
import ./line { Sample }
import ./model { Model, Resolution }
import ./observation { Observation, keep_promptest }
import ./slots { is_in_slot_order }
import ./units { MaxDelay, second }

// Old samples are dropped, since drift changes with temperature.
pub const max_samples = 128
const max_age = 600 * second

// A sample is out of line if it misses the model by this much more than twice its error.
const least_jump = second / 1000

// `kept` has the promptest sample of each slot, and they're all from these two epochs.
pub type Window {
  pub readonly source_epoch: Int,
  pub readonly target_epoch: Int,
  pub readonly resolution: Resolution,
  pub readonly max_delay: MaxDelay,
  pub readonly kept: List<Observation>,
  pub readonly model: Model,
}
  claim every seen in @kept {
    seen.source.epoch == @source_epoch and seen.target.epoch == @target_epoch
  }
  claim 1 <= @kept.size <= max_samples and is_in_slot_order(@kept)
  claim span_of(@kept) <= 600 * second
  claim @model == fit_of(@kept, @resolution, @max_delay)

fn fit_of(kept: [Observation], resolution: Resolution, max_delay: MaxDelay) -> Model {
  // Samples from opposite sides of a reset are never fitted together.
  proved require every seen in kept {
    seen.source.epoch == kept[0].source.epoch and seen.target.epoch == kept[0].target.epoch
  }

  proved require not kept.is_empty() and is_in_slot_order(kept)

  Model.fit(kept.map(seen => seen.sample()), resolution, max_delay)
}

pub fn Window.new(first: Observation, resolution: Resolution, max_delay: MaxDelay) -> Window {
  Window {
    source_epoch: first.source.epoch,
    target_epoch: first.target.epoch,
    resolution,
    max_delay,
    kept: [first],
    model: fit_of([first], resolution, max_delay),
  }
}

pub fn Window.is_between(self, source_epoch: Int, target_epoch: Int) -> Bool {
  @source_epoch == source_epoch and @target_epoch == target_epoch
}

pub fn Window.samples(self) -> List<Sample> { @kept.map(seen => seen.sample()) }

// How late the sample is, as the fit measures it. It's negative if the sample is early.
pub fn Window.delay_of(self, seen: Observation) -> i128 { @model.line.delay_of(seen.sample()) }

// A settled fit finds the sample out of line if it misses by more than this, either way.
pub fn Window.usual_limit(self, seen: Observation) -> i128 {
  2 * @model.error_at(seen.source.time) + least_jump
}

// The usual limit of a fit that has no error but its ticks'.
pub fn Window.least_limit(self) -> Int { 2 * @resolution + least_jump }

// Whether `keep` would drop it as soon as it was added.
pub fn Window.is_past(self, seen: Observation) -> Bool {
  (@kept.size >= max_samples and seen.slot() < @kept[0].slot())
    or @kept[@kept.size - 1].source.time - seen.source.time > max_age
}

pub spec fn Window.is_promptest(self, seen: Observation) -> Bool {
  delay = @model.line.delay_of(seen.sample())
  every other in @kept {
    other.slot() != seen.slot() or delay < @model.line.delay_of(other.sample())
  }
}

// Fits the sample, unless its slot has one that's at least as prompt.
pub fn Window.keep(edit self, seen: Observation) -> Bool {
  proved require @is_between(seen.source.epoch, seen.target.epoch) and not @is_past(seen)
  claim self == Window { ..old self, kept: @kept, model: @model }
  claim if result { @kept.has(seen) and (old self).is_promptest(seen) } else { self == old self }

  if not keep_promptest(edit @kept, seen, @model.line) { return false }
  prove is_in_slot_order(@kept)
  drop_oldest(edit @kept)
  prove is_in_slot_order(@kept)
  @model = fit_of(@kept, @resolution, @max_delay)
  true
}

fn drop_oldest(edit kept: List<Observation>) {
  while kept.size > 1 and (kept.size > max_samples or span_of(kept) > max_age) {
    _ = kept.remove(0)
  }
}

fn span_of(kept: [Observation]) -> Int {
  require not kept.is_empty()

  kept[kept.size - 1].source.time - kept[0].source.time
}
