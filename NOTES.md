# Notes

## Open questions
- **Which reading of a pair is the delayed one?** SPEC.md doesn't say. Here it's the second: the
  first is stamped at the device, and the second when that stamp arrives.
- **Do tools submit samples live?** They're assumed to. The server's own clock is the only witness
  that can count wraps across a silence, or notice two devices that restart together. So a recording
  has to be replayed at its real pace.
- **What about a reset that can't be seen?** A narrow counter may restart at about the value that it
  would have had anyway. If it lands within about `--max-delay` plus 1,000 ppm of any silence, only a
  fit with eight samples can notice, and if it lands within 1 ms plus twice that fit's error, nothing
  can. A jump of a few times that can slip by too, if the next samples' delays happen to cancel it.
  Rule 2 then depends on a tool sending `reset`.
- **Which clock made a `jump`?** A pair can't tell, so the other pairs of both clocks are put in
  doubt. One camera's jump thus widens the error of every pair with the host, until each is sampled
  again. Those pairs could be refused instead, or cleared when a third device vouches for the host.
  A tool that knows should send `reset`.
- **Is a steady delay congestion, or a clock that has stepped back?** They look the same, so rules 2
  and 5 conflict, and each gives way for a time. For 16 quarter seconds it's taken for congestion:
  only that pair's error widens, so a chain through the clock's older pairs is preferred, and after a
  real step that's wrong with a small error. Then it's taken for a `jump`, and after real congestion
  the fit is wrong by the delay until a prompt sample comes. Widening the other pairs' errors at once
  would close the first gap, but congestion on one pair would then degrade all of the host's.
- **Should a clock that's over 1,000 ppm off be refused?** Nothing tells its tool. One that's 1% slow
  is wrong by more than its error, and is taken to reset about every half minute.
- **What if only the earlier, or only the later, samples are prompt?** A delay that lasts for half of
  a pair's samples looks just like drift, and tilts the fit unless it's large enough to be `late`. So
  rule 5 needs a prompt sample in each half.
- **Does anyone need ticks from before a reset, or from before the server restarted?** It's assumed
  not. A tick is always read as one from the device's current run, so an older one gets a wrong answer
  with a small error. Nothing is saved.

## Rules that must always hold
1. Within one fitted model, a later tick never translates to an earlier one.
2. Samples from opposite sides of a reset are never fitted together.
3. Translating a tick to its own clock returns exactly that tick.
4. A wrap is not a reset: it loses nothing that the server has learned.
5. A delayed sample never drags the fit away from the prompt ones.
6. No datagram, however malformed, stops the server.

## Other rules that a user would notice
- A crystal has to be within 1,000 ppm of its declared rate.
- A reading is `suspect` if it's further from what the server's clock predicts than `--max-delay`,
  one tick, and 1,000 ppm of the time since the clock's freshest reading could have been taken.
- Three suspect readings that agree, each with a later tick than the last, confirm a reset if they
  arrive over more than `--max-delay` with no steady one among them. So a lasting delay of over
  `--max-delay` counts as one too. A counter that has stopped stays `suspect`.
- A silence of 250 to 500 laps loses a counter's wraps. Its next readings are treated as a reset.
- A pair's fit uses the promptest sample of each quarter second: at most 128, within ten minutes of
  the newest. Without new samples a fit stays in use, and its error grows.
- Until a fit has eight samples, its error is at least `--max-delay`, and it can't notice a jump.
- A sample that misses the fit by more than 1 ms plus twice its error is a `jump` if it's early. If
  it's late, three such quarter seconds in a row widen the error, and 16 that are late by about the
  same amount are a `jump`.
- After a `jump`, samples are `late` until the source has run on for `--max-delay`, or for up to
  twice that after a larger jump. Until then they could be stragglers from before it.
- A `jump` adds its size and `--max-delay` to the error of both clocks' other pairs. That lasts until
  a pair has a sample that's in line, and arrives over `--max-delay` later. A pair whose fit has under
  eight samples calls those before then `late`, and starts over with the next.
- A tick on its own clock has `wraps=unknown` if they weren't given and can't be counted.
