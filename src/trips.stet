// The round trips that a link remembers, and the bound that they put on its model.
import ./device_clock { Reading }
import ./line { Line, Sample }
import ./model { Model }
import ./observation { Observation }
import ./slots { Slotted, is_in_slot_order, keep_least, slot_of }
import ./units { Nanos }
import ./window { Window }

// How many slots have to have a trip before the link is bounded.
const trips_to_bound = 8

// What a trip adds to its sample: the source showed `tick` after the target showed `sent`.
pub data Trip { tick: Reading, sent: Reading }

pub fn Trip.new(seen: Observation, sent: Nanos) -> Trip {
  Trip { tick: seen.source, sent: Reading { epoch: seen.target.epoch, time: sent } }
}

pub Trip is Slotted {
  fn slot(self) -> Int { slot_of(@tick.time) }
}

// The true line passes over this point.
pub fn Trip.floor(self) -> Sample { Sample { source: @tick.time, target: @sent.time } }

// The best trip from each slot that has had one.
pub type Trips { pub readonly best: List<Trip> = [] }
  claim is_in_slot_order(@best)

pub fn Trips.new() -> Trips { Trips {} }

// The best trip is the one with the least gap between its SENT and the line.
pub fn Trips.keep(edit self, trip: Trip, along: Line) -> Bool {
  claim every each in @best { (old @best).has(each) or each == trip }
  claim result or self == old self

  keep_least(edit @best, trip, each => -along.delay_of(each.floor()))
}

pub fn Trips.drop_before(edit self, slot: Int) {
  claim every trip in @best { (old @best).has(trip) and trip.slot() >= slot }

  @best.remove_range(0, @best.partition_point(trip => trip.slot() < slot))
}

// What the trips make of the window's model, once there are enough of them.
pub fn Trips.bound(self, window: Window) -> Model? {
  if @best.size < trips_to_bound { return none }
  window.model.bounded_by(window.samples(), @best.map(trip => trip.floor()), window.resolution)
}
