// What `Registry.submit` claims of a sample or a trip that isn't refused.
part of registry

// One such call, for the pair `ends`.
spec data Change { before: Registry, ends: LinkName, now: Nanos, receipt: Receipt, after: Registry }

spec fn Change.of(
  before: Registry,
  ends: LinkName,
  now: Nanos,
  receipt: Receipt,
  after: Registry,
) -> Change {
  Change { before, ends, now, receipt, after }
}

spec fn Change.is_jump(self) -> Bool { @receipt.outcome is some(:jump) }

// Rule 2: a sample reaches its link just when both readings are taken, and does so under the epochs
// that they've left the clocks in. Only a late one can fail to begin a fit.
spec fn Change.reaches_its_link(self) -> Bool {
  (@receipt.outcome is none)
      == (@receipt.source.reading() is none or @receipt.target.reading() is none)
    and if @receipt.outcome is not none {
      (@after.links.get(@ends) is some(link) and @after.is_current(@ends, link))
        or (@receipt.outcome is some(:late) and identical(@after.links, @before.links))
    } else {
      identical(@after.links, @before.links)
    }
}

// Rule 2: both clocks remember a jump.
spec fn Change.tells_both_clocks_of_a_jump(self) -> Bool {
  every name, clock in @after.clocks {
    if @is_jump() and @ends.has(name) { clock.upset_at == @now }
  }
}

// Rule 2: a pair that has no fit begins none with a sample that may have been on its way at a reset
// or jump of either clock, and the fit that it does begin knows of those.
spec fn Change.begins_no_fit_with_a_straggler(self) -> Bool {
  if @receipt.outcome is some(:kept)
      and not (@before.links.get(@ends) is some(earlier) and @after.is_current(@ends, earlier)) {
    @after.links.get(@ends) is some(link) and every name, clock in @after.clocks {
      if @ends.has(name) and clock.upset_at is some(then) {
        @now > then + @after.max_delay and link.waits.upset_at is some(told) and told >= then
      }
    }
  }
}

// Rule 2: a sample touches no other link, unless it's a jump of one of that link's clocks.
spec fn Change.leaves_other_links_alone(self) -> Bool {
  every other: LinkName {
    other == @ends
      or (@is_jump() and other.is_next_to(@ends))
      or @after.links.get(other) == @before.links.get(other)
  }
}

// Rule 2: a jump puts the other links of both clocks in doubt, and leaves their fits.
spec fn Change.warns_its_neighbors(self) -> Bool {
  every other: LinkName {
    if @is_jump() and other.is_next_to(@ends) {
      @after.links.has(other) == @before.links.has(other)
        and if @after.links.get(other) is some(link) and @before.links.get(other) is some(earlier) {
          link.window.model == earlier.window.model and link.doubt() >= @after.max_delay
        }
    }
  }
}

// Rule 2: that doubt covers how far the sample missed the old fit, and a delay that may have hidden
// more.
spec fn Change.warns_by_enough(self) -> Bool {
  if @is_jump() {
    @before.links.get(@ends) is some(jumped)
      and @receipt.source.reading() is some(shown)
      and @receipt.target.reading() is some(taken)
      and every other: LinkName {
        if other.is_next_to(@ends) and @after.links.get(other) is some(link) {
          miss = (taken.time - jumped.window.model.line.target_at(shown.time)).abs()
          link.doubt() >= min(miss + @after.max_delay, max_uncertainty)
        }
      }
  }
}
