// Rule 11: samples take no notice of stated delays.
part of registry

// Two servers that differ only in their delays give a sample or a trip the same reply, and then
// still differ only in those.
pub fn samples_ignore_delays(
  edit one: Registry,
  edit other: Registry,
  source: Stamp,
  target: Stamp,
  now: Nanos,
  sent: u64?,
) -> Bool {
  proved require one.max_delay == other.max_delay and identical(one.clocks, other.clocks)
  proved require identical(one.links, other.links)
  claim result
  claim one.max_delay == other.max_delay and identical(one.clocks, other.clocks)
  claim identical(one.links, other.links)

  reply_to(edit one, source, target, now, sent) == reply_to(edit other, source, target, now, sent)
}

type Reply = taken(Receipt) | refused(Refusal)

fn reply_to(
  edit registry: Registry,
  source: Stamp,
  target: Stamp,
  now: Nanos,
  sent: u64?,
) -> Reply {
  :taken(registry.submit(source, target, now, sent) catch refusal { return :refused(refusal) })
}
