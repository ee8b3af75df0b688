// A sample as a link gets it, once both of its clocks have accepted their readings.
import ./device_clock { Reading }
import ./line { Line, Sample }
import ./slots { Slotted, keep_least, slot_of }
import ./units { Nanos }

// `arrival` is on the server's clock. For a trip, the target's reading is RECEIVED.
pub data Observation { source: Reading, target: Reading, arrival: Nanos }

pub Observation is Slotted {
  fn slot(self) -> Int { slot_of(@source.time) }
}

// Just the two times, which are all that a line is fitted to.
pub fn Observation.sample(self) -> Sample { Sample { source: @source.time, target: @target.time } }

// Puts it in its slot, unless the one that's there is no further above the line.
pub fn keep_promptest(edit kept: List<Observation>, seen: Observation, along: Line) -> Bool {
  keep_least(edit kept, seen, each => along.delay_of(each.sample()))
}
