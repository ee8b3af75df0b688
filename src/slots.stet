// A link keeps one of a thing for each quarter second of its source's time, which is a *slot*. So a
// fast sensor's samples cover as long a time as a slow one's.
import ./units { Nanos, second }

const slot_length = second / 4

pub fn slot_of(source_time: Nanos) -> Int { source_time.floor_div(slot_length) }

pub trait Slotted { slot(self) -> Int }

pub spec fn is_in_slot_order<T: Slotted>(items: [T]) -> Bool {
  every a in 0..items.size {
    every b in a + 1..items.size { items[a].slot() < items[b].slot() }
  }
}

// Puts the item in its slot, unless the one that's there measures no more.
pub fn keep_least<T: Slotted + Plain>(
  edit items: List<T>,
  item: T,
  measure: fn(T) -> i128,
) -> Bool {
  at = items.partition_point(each => each.slot() < item.slot())
  if at == items.size or items[at].slot() != item.slot() {
    items.insert(at, item)
  } else if measure(item) < measure(items[at]) {
    items[at] = item
  } else {
    return false
  }

  true
}
