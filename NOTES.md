# Notes

## Open questions
- **When is a sample in line with a fit of under eight samples?** That fit's error is wide enough to
  hide a step, and its eighth sample would then make a wrong answer look exact. So here such a pair is
  spared only by its first sample, or one that misses its line by at most 1 ms and two ticks of each
  clock.
- **Should such a fit start over when a pair next to it turns late?** It doesn't, so if it reaches
  eight samples before the `jump`, it keeps some from each side of the step. While it does, it can be
  off rate, or miss by more than its error (6.5 ms against 6.2, after a step of 20 ms). Starting over
  would cost a new pair two more seconds whenever a neighbor is congested.

## Rules that must always hold
1. Within one fitted model, a later tick never translates to an earlier one.
2. Samples from opposite sides of a reset are never fitted together. A reset or jump that can't be
   seen needs a `reset` request.
3. Translating a tick to its own clock returns exactly that tick.
4. A wrap is not a reset: it loses nothing that the server has learned.
5. A delayed sample never drags the fit away from the prompt ones, if there's a prompt sample in each
   half of the fit. Rule 2 outranks this one: sixteen quarter seconds of steady delay are a `jump`,
   and a lasting delay over `--max-delay` is a reset.
6. No datagram, however malformed, stops the server.
7. While one pair's error is widened for lateness, every pair of its clocks that hasn't been spared
   has at least that much error.
8. Lateness on one pair, short of a `jump`, never widens the error of a pair that has since been
   spared.
9. No translation goes through an off-rate pair, and no pair that meets rule 5's conditions is off
   rate.

## Other rules that a user would notice
- A crystal has to be within 1,000 ppm of its declared rate.
- A reading is `suspect` if it's further from what the server's clock predicts than `--max-delay`,
  one tick, and 1,000 ppm of the time since the clock's freshest reading could have been taken.
- Three suspect readings that agree, each with a later tick than the last, confirm a reset if they
  arrive over more than `--max-delay` with no steady one among them. A counter that has stopped stays
  `suspect`.
- A silence of 250 to 500 laps loses a counter's wraps. Its next readings are treated as a reset.
- A pair's fit uses the promptest sample of each quarter second: at most 128, within ten minutes of
  the newest. Without new samples a fit stays in use, and its error grows.
- Until a fit has eight samples, its error is at least `--max-delay`, and it can't notice a jump.
- A sample that misses the fit by more than 1 ms plus twice its error is a `jump` if it's early. If
  it's late, three such quarter seconds in a row widen the error by the least delay in the last three,
  and 16 that are late by about the same amount are a `jump`.
- After a `jump`, samples are `late` until the source has run on for `--max-delay`, or for up to
  twice that after a larger jump. Until then they could be stragglers from before it.
- A `jump` adds its size and `--max-delay` to the error of both clocks' other pairs, on top of any
  widening for lateness. That lasts until a pair has a sample that's in line, and arrives over
  `--max-delay` later. A pair whose fit has under eight samples calls those before then `late`, and
  starts over with the next.
- A tick on its own clock has `wraps=unknown` if they weren't given and can't be counted.
