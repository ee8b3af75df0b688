// Carries a tick from one clock to another, through the fitted models between them.
import fnv
import ./counter { Count }
import ./model { Model, Uncertainty }
import ./timeline { Timeline }
import ./units { Nanos, second }

// A model is used backward to go from its target to its source. `doubt` adds to its error.
pub data Hop { model: Model, doubt: Uncertainty, is_forward: Bool }

fn Hop.carry(self, time: Nanos) -> Nanos? {
  Nanos.of(if @is_forward { @model.line.target_at(time) } else { @model.line.source_at(time) })
}

pub data Route { from: Timeline, hops: List<Hop>, to: Timeline }

// `error` is in ticks.
pub data Estimate { count: Count, error: i128 }

// Returns none for a tick that's decades away.
pub fn Route.translate(self, count: Count) -> Estimate? {
  var time = try @from.time_of(count), error = i128(0)
  for hop in @hops {
    next = try hop.carry(time)
    error += hop.doubt + hop.model.error_at(if hop.is_forward { time } else { next })
    time = next
  }

  Estimate { count: @to.count_at(time), error: (error * @to.counter.hertz + second - 1) / second }
}

// A hash of all that decides a translated tick, so a client can tell which replies share a model.
pub fn Route.fingerprint(self) -> u64 {
  var text = ""
  for end in [@from, @to] { text.add("{end.counter} {end.origin} ") }
  for hop in @hops { text.add("{hop.model.line} {hop.is_forward} ") }
  fnv.hash_64(text)
}
