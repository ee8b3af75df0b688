// What `Link.add` claims. The limits are written out here, and not taken from the code.
part of link

// One call of `Link.add`.
spec data Change { before: Link, seen: Observation, sent: Nanos?, outcome: Outcome, after: Link }

spec fn Change.of(
  before: Link,
  seen: Observation,
  sent: Nanos?,
  outcome: Outcome,
  after: Link,
) -> Change {
  Change { before, seen, sent, outcome, after }
}

// How late a sample is by the old fit.
spec fn Change.delay_of(self, sample: Observation) -> Int {
  @before.window.model.line.delay_of(sample.sample())
}

spec fn Change.usual_limit(self) -> Int {
  second / 1000 + 2 * @before.window.model.error_at(@seen.source.time)
}

spec fn Change.max_delay(self) -> Int { @before.window.max_delay }

// Rules 2 and 5: a jump leaves only its own sample, and one that's set aside doesn't move the fit.
spec fn Change.fits_only_what_it_keeps(self) -> Bool {
  match @outcome {
    :jump => @after.window.kept == [@seen]
    :kept => @after.window.kept.has(@seen)
    :late | :skipped =>
      @after.window.kept == @before.window.kept and @after.window.model == @before.window.model
  }
}

// Rule 5: a sample never displaces a prompter one, or joins a settled fit that it's out of line
// with. But after a warning, nothing joins a fit that's too new to tell.
spec fn Change.keeps_only_better_samples(self) -> Bool {
  is_settled = @before.window.model.is_settled
  if @outcome is :kept {
    if @before.waits.warning is some(warning) and not is_settled {
      @after.window.kept == [@seen] and @seen.arrival > warning.at + @max_delay()
    } else {
      (@delay_of(@seen).abs() <= @usual_limit() or not is_settled)
        and @before.window.is_promptest(@seen)
    }
  }
}

// Rule 2: a trip that no delay explains is a jump at once, unless its SENT may be older than the
// fit.
spec fn Change.jumps_at_an_impossible_trip(self) -> Bool {
  if @before.window.model.is_settled
      and (@before.waits.warning is not none
        or @before.bounded is not none
        or not @may_have_old_sent(@before))
      and not (@before.waits.resumes_at is some(start) and @seen.source.time < start)
      and @sent is some(time)
      and time <= @seen.target.time
      and time - @before.window.model.line.target_at(@seen.source.time) > @usual_limit() {
    @outcome is :jump
  }
}

spec fn Change.may_have_old_sent(self, link: Link) -> Bool {
  link.waits.upset_at is some(then) and @seen.arrival <= then + 2 * @max_delay()
}

// Rule 2: no trip outlives its fit, and one that's late or a jump doesn't count.
spec fn Change.counts_only_fitted_trips(self) -> Bool {
  (if @outcome is :jump { @after.trips.best.is_empty() and @after.bounded is none })
    and (if @outcome is :late { @after.trips.best == @before.trips.best })
    and every trip in @after.trips.best {
      @before.trips.best.has(trip) or (@sent is some(time) and trip == Trip(@seen, time))
    }
}

// Rule 2: no bound begins with a trip that may have been sent before a reset or a jump.
spec fn Change.waits_out_old_trips(self) -> Bool {
  (if @outcome is :jump {
    @after.waits.upset_at == @seen.arrival
  } else {
    @after.waits.upset_at == @before.waits.upset_at
  })
    and if @before.bounded is none and @may_have_old_sent(@after) {
      every trip in @after.trips.best { @before.trips.best.has(trip) }
    }
}

// Rule 2: after a jump, nothing is fitted that could still have been on its way from before it.
spec fn Change.waits_out_old_samples(self) -> Bool {
  (if @outcome is :jump {
    @after.waits.resumes_at is some(start)
      and @max_delay() <= start - @seen.source.time <= 2 * @max_delay()
  })
    and if @before.waits.resumes_at is some(start) {
      @after.waits.resumes_at is some(next)
        and next >= start
        and if @seen.source.time < start { @after == @before }
    }
}

// Rule 2: a warning outlasts late samples, and any that may be from before the jump.
spec fn Change.keeps_its_warning(self) -> Bool {
  if @before.waits.warning is some(warning)
      and (@outcome is :late or @seen.arrival <= warning.at + @max_delay()) {
    @after.waits.warning == warning
  }
}

// Rule 7: any sample that a settled fit finds in line confirms it, and a late one never does.
spec fn Change.is_confirmed_in_line(self) -> Bool {
  (@after.confirmed_at == @before.confirmed_at or @after.confirmed_at == @seen.arrival)
    and if @outcome is :late {
      @after.confirmed_at == @before.confirmed_at
    } else if @before.window.model.is_settled {
      @after.confirmed_at == @seen.arrival
    }
}

// Rule 7: lateness dates from the first late sample, and ends with any that isn't late.
spec fn Change.dates_its_lateness(self) -> Bool {
  (earlier, later) = (@before.lateness, @after.lateness)
  if @outcome is not :late {
    later.by_slot.is_empty()
  } else if earlier.by_slot.is_empty() {
    later.by_slot.is_empty() or later.since == @seen.arrival
  } else {
    later.since == earlier.since and later.by_slot.size >= earlier.by_slot.size
  }
}

// Rule 8: once lateness has widened the error, nothing joins the fit that's as late as one of its
// samples, or over its limit.
spec fn Change.stays_late(self) -> Bool {
  if @before.lateness.by_slot.size >= 3
      and (@delay_of(@seen) > @before.lateness.limit
        or any other in @before.lateness.by_slot { @delay_of(@seen) >= @delay_of(other) }) {
    @outcome is :late | :jump
  }
}

// Rule 8: that limit is under each late sample and never rises, so it goes on holding for those
// that the link no longer remembers. A sample that's on the line is never one of them.
spec fn Change.keeps_its_late_limit(self) -> Bool {
  if @outcome is :late {
    (@after == @before or @after.lateness.limit < @delay_of(@seen))
      and (@before.lateness.by_slot.is_empty() or @after.lateness.limit <= @before.lateness.limit)
      and if @delay_of(@seen).abs() <= second / 1000 + 2 * @before.window.resolution {
        @after == @before
      }
  }
}
