// A declared clock, which notices when it has been reset.
import ./counter { Counter }
import ./timeline { Timeline }
import ./units { MaxDelay, Nanos }
import ./waits { reading_may_predate }

const readings_to_confirm = 3

// `epoch` goes up at each reset, so times with different epochs can't be compared.
pub data Reading { epoch: Int, time: Nanos }

pub type Verdict =
  | steady(Reading)  // It's where the clock should be.
  | reset(Reading)   // It confirms a reset, and is the first of the new epoch.
  | suspect          // It's very late or follows a reset, and only later readings can tell which.
  | ignored          // It may have been on its way when a reset was announced.

pub fn Verdict.reading(self) -> Reading? {
  match self {
    :steady(reading) | :reset(reading) => reading
    :suspect | :ignored => none
  }
}

// A run of readings that agree with each other, but not with the clock's timeline. A reading only
// counts if it's past the `latest`, so that copies of one sample are no evidence.
type Rival {
  timeline: Timeline,
  since: Nanos,
  latest: Nanos = 0,
  readings: Int where 1 <= it <= readings_to_confirm = 1,
}

// The clock's last reset, or the last jump that may have been its own, had happened by `upset_at`.
// It keeps that for the waits of links that have yet to begin.
pub type DeviceClock {
  pub readonly counter: Counter,
  pub readonly epoch: Int = 0,
  pub readonly timeline: Timeline? = none,
  pub readonly upset_at: Nanos? = none,
  max_delay: MaxDelay,
  rival: Rival? = none,
  announced_at: Nanos? = none,
}
  claim if @timeline is some(current) { current.counter == @counter }
  claim if @rival is some(rival) { rival.timeline.counter == @counter }

  // Suspect readings never outlive the timeline that they disagreed with.
  claim if @timeline is none { @rival is none }
  claim every method { @follows(old self) }

// An epoch never comes back, and all of its times are measured from one origin.
pub spec fn DeviceClock.follows(self, before: DeviceClock) -> Bool {
  @counter == before.counter
    and @epoch >= before.epoch
    and if @epoch == before.epoch and before.timeline is some(earlier) {
      @timeline is some(later) and later.origin == earlier.origin
    }
}

pub fn DeviceClock.new(counter: Counter, max_delay: MaxDelay) -> DeviceClock {
  DeviceClock { counter, max_delay }
}

pub fn DeviceClock.may_have_reset(self) -> Bool { @rival is not none }

// At a million resets a second, this would panic after 290,000 years.
pub fn next_epoch(epoch: Int) -> Int {
  epoch.checked_add(1) else panic("there are under 2^63 resets")
}

// For a reset that a tool knows of, which then doesn't have to be noticed.
pub fn DeviceClock.announce_reset(edit self, now: Nanos) {
  claim @epoch > old @epoch
  claim @timeline is none and not @may_have_reset() and @announced_at == now and @upset_at == now

  @epoch = next_epoch(@epoch)
  @timeline = none
  @rival = none
  @announced_at = now
  @upset_at = now
}

// Says that a pair of this clock has reported a jump.
pub fn DeviceClock.note_jump(edit self, now: Nanos) { @upset_at = now }

// Judges a reading that has just arrived.
pub fn DeviceClock.read(edit self, tick: u64, now: Nanos) -> Verdict {
  claim @epoch == old @epoch + if result is :reset(_) { 1 } else { 0 }
  claim if result.reading() is some(reading) { reading.epoch == @epoch }

  // A reading that doesn't fit the timeline never gets that timeline's epoch.
  claim if result is :steady(_) and old @timeline is some(before) { before.fits(tick, now) }

  // What may have been on its way when a reset was announced is ignored, and nothing else is.
  claim (result is :ignored) == (old @announced_at is some(then) and now <= then + old @max_delay)
  claim @announced_at == old @announced_at and @max_delay == old @max_delay
  claim result is :reset(_) or @upset_at == old @upset_at
  claim if result is :ignored {
    self == old self
  } else {
    @may_have_reset() == (result is :suspect)
  }

  // A reading that fits is taken at its time on the timeline, in whichever lap that is.
  claim if result is not :ignored and old @timeline is some(before) and before.fits(tick, now) {
    result is :steady(reading) and reading.time == before.time_of_tick(tick, now)
  }

  // A reset is confirmed by the third new reading of a rival that has outlasted the longest delay.
  claim if result is :suspect | :reset(_) {
    (result is :reset(_))
      == (old @rival is some(rival)
        and rival.timeline.fits(tick, now)
        and rival.timeline.time_of_tick(tick, now) is some(time)
        and time > rival.latest
        and rival.readings >= 2
        and now > rival.since + @max_delay)
  }

  claim if result is :reset(reading) and old @rival is some(rival) {
    reading.time == rival.timeline.time_of_tick(tick, now)
      and @timeline is some(after)
      and after.origin == rival.timeline.origin
      and @upset_at == rival.since
  }

  if reading_may_predate(@announced_at, now, @max_delay) { return :ignored }

  edit timeline = @timeline else {
    @timeline = Timeline(@counter, @max_delay, tick, now)
    return :steady(Reading { epoch: @epoch, time: 0 })
  }

  time = timeline.follow(tick, now) else return @read_stray(tick, now)
  @rival = none
  :steady(Reading { epoch: @epoch, time })
}

// A rival has to last for longer than the longest delay. So a stalled queue that empties all at
// once isn't taken for a reset, and readings from before a real one have all arrived when it's
// confirmed.
fn DeviceClock.read_stray(edit self, tick: u64, now: Nanos) -> Verdict {
  proved require @timeline is not none

  if edit @rival is some(rival) and rival.timeline.follow(tick, now) is some(time) {
    if time <= rival.latest { return :suspect }
    rival.latest = time
    rival.readings = min(rival.readings + 1, readings_to_confirm)
    if rival.readings < readings_to_confirm { return :suspect }
    if reading_may_predate(rival.since, now, @max_delay) { return :suspect }
    @timeline = rival.timeline
    @upset_at = rival.since
    @rival = none
    @epoch = next_epoch(@epoch)
    return :reset(Reading { epoch: @epoch, time })
  }

  @rival = Rival { timeline: Timeline(@counter, @max_delay, tick, now), since: now }
  :suspect
}
