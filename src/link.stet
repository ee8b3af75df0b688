// What's known about one ordered pair of clocks: its recent samples, and the model fitted to them.
import ./device_clock { Reading }
import ./line { Sample }
import ./model { Model, Resolution }
import ./units { MaxDelay, second }

// Only the least delayed sample in each slot of source time is kept, so a fast sensor's samples
// cover as long a time as a slow one's. Old ones are dropped, since drift changes with temperature.
const slot_length = second / 4
const max_samples = 128
const max_age = 600 * second

pub data Pair { source: Reading, target: Reading }

fn Pair.sample(self) -> Sample { Sample { source: @source.time, target: @target.time } }

fn Pair.slot(self) -> Int { @source.time.floor_div(slot_length) }

pub type Outcome =
  | kept     // It's part of the fit.
  | skipped  // Its slot has one that's at least as prompt.

// `pairs` is in order of slot, and they're all from these two epochs.
pub type Link {
  pub readonly source_epoch: Int,
  pub readonly target_epoch: Int,
  pub readonly model: Model,
  pairs: List<Pair>,
  resolution: Resolution,
  max_delay: MaxDelay,
}

fn fit_pairs(pairs: [Pair], resolution: Resolution, max_delay: MaxDelay) -> Model {
  Model.fit(pairs.map(pair => pair.sample()), resolution, max_delay)
}

pub fn Link.new(first: Pair, resolution: Resolution, max_delay: MaxDelay) -> Link {
  Link {
    source_epoch: first.source.epoch,
    target_epoch: first.target.epoch,
    model: fit_pairs([first], resolution, max_delay),
    pairs: [first],
    resolution,
    max_delay,
  }
}

pub fn Link.is_between(self, source_epoch: Int, target_epoch: Int) -> Bool {
  @source_epoch == source_epoch and @target_epoch == target_epoch
}

pub fn Link.add(edit self, pair: Pair) -> Outcome {
  if not @is_between(pair.source.epoch, pair.target.epoch) {
    self = Link(pair, @resolution, @max_delay)
    return :kept
  }

  if not keep_promptest(edit @pairs, pair, @model) { return :skipped }
  drop_oldest(edit @pairs)
  @model = fit_pairs(@pairs, @resolution, @max_delay)
  :kept
}

// Puts the pair in its slot, unless the one that's there is at least as prompt.
fn keep_promptest(edit pairs: List<Pair>, pair: Pair, model: Model) -> Bool {
  at = pairs.partition_point(each => each.slot() < pair.slot())
  if at == pairs.size or pairs[at].slot() != pair.slot() {
    pairs.insert(at, pair)
  } else if model.line.delay_of(pair.sample()) < model.line.delay_of(pairs[at].sample()) {
    pairs[at] = pair
  } else {
    return false
  }

  true
}

fn drop_oldest(edit pairs: List<Pair>) {
  while pairs.size > 1 and (pairs.size > max_samples or span_of(pairs) > max_age) {
    _ = pairs.remove(0)
  }
}

fn span_of(pairs: [Pair]) -> Int {
  require not pairs.is_empty()

  pairs[pairs.size - 1].source.time - pairs[0].source.time
}
