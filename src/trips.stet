// The round trips that a link remembers.
import ./device_clock { Reading }
import ./line { Line, Sample }
import ./observation { Observation }
import ./slots { Slotted, is_in_slot_order, keep_least, slot_of }
import ./units { Nanos }

// What a trip adds to its sample: the source showed `tick` after the target showed `sent`.
pub data Trip { tick: Reading, sent: Reading }

pub fn Trip.new(seen: Observation, sent: Nanos) -> Trip {
  Trip { tick: seen.source, sent: Reading { epoch: seen.target.epoch, time: sent } }
}

pub Trip is Slotted {
  fn slot(self) -> Int { slot_of(@tick.time) }
}

// The true line passes over this point.
pub fn Trip.floor(self) -> Sample { Sample { source: @tick.time, target: @sent.time } }

// The best trip from each slot that has had one.
pub type Trips { pub readonly best: List<Trip> = [] }
  claim is_in_slot_order(@best)

pub fn Trips.new() -> Trips { Trips {} }

// The best trip is the one with the least gap between its SENT and the line.
pub fn Trips.keep(edit self, trip: Trip, along: Line) -> Bool {
  claim every each in @best { (old @best).has(each) or each == trip }
  claim result or self == old self

  keep_least(edit @best, trip, each => -along.delay_of(each.floor()))
}

pub fn Trips.drop_before(edit self, slot: Int) {
  claim every trip in @best { (old @best).has(trip) and trip.slot() >= slot }

  @best.remove_range(0, @best.partition_point(trip => trip.slot() < slot))
}
