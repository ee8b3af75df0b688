# Notes
README.md explains the terms that are used here.

## Rules that must always hold
1. Within one `model`, a later tick never translates to an earlier one.
2. Nothing from before a reset is mixed with what comes after it. A reset or jump that can't be seen
   needs a `reset` request.
   - Samples from opposite sides of a reset are never fitted together.
   - A trip from before a reset or `jump` that discards its pair's fit never affects an answer after it,
     even if only its SENT is from before.
   - A sample or trip that was on its way when a reset was announced or a `jump` was reported, and arrives
     within the limits, never spoils a fit or bound that begins afterwards.
3. Translating a tick to its own clock returns exactly that tick.
4. A wrap is not a reset: it loses nothing that the server has learned.
5. A delayed sample never drags the fit away from the prompt ones, if there's a prompt sample in each
   half of the fit. Rule 2 outranks this one: sixteen late quarter seconds whose delay is steady, or
   changes no faster than crystals drift, are a `jump`. A lasting delay over `--max-delay` is a reset.
6. No datagram, however malformed, stops the server.
7. While one pair's error is widened for lateness, every pair of its clocks that hasn't been spared has
   at least that much error. Short of a `jump`, that lateness never widens a pair that has been spared.
8. Once lateness has widened a pair's error, samples that stay as late never join the fit from before
   them, however long that lasts. Any prompt sample ends the lateness, even a straggler from before a
   step. Apart from the wait after a `jump`, a pair of steady clocks never calls more than sixteen quarter
   seconds of prompt samples `late` in a row.
9. No translation goes through an off-rate pair, and no pair that meets rule 5's conditions is off
   rate.
10. While clocks keep steady rates within their limits and readings are true, a `bounded` answer is
    within its error of the truth, whatever the delays on either leg, and whatever delays are stated.
11. Stating, changing or removing a delay never changes the reply to any sample. Once a pair's delay is
    removed, every reply is what it would have been had none been stated.

## Other rules that a user would notice
**Clocks**
- A reading is `suspect` if it's further from what the server's clock predicts than `--max-delay`,
  one tick, and 1,000 ppm of the time since the clock's freshest reading could have been taken.
- Three suspect readings that agree, each with a later tick than the last, confirm a reset if they
  arrive over more than `--max-delay` with no steady one among them. The reset dates from the first.
- A silence of 250 to 500 laps loses a counter's wraps. Its next readings are treated as a reset.
- A tick on its own clock has `wraps=unknown` if they weren't given and can't be counted.

**Fits**
- A fit's samples are all within ten minutes of its newest. Without new samples it stays in use, and
  its error grows.
- Until a fit has eight samples, its error is at least `--max-delay`, which is wide enough to hide a step.
  So its pair is spared only by its first sample, or one that misses its line by at most 1 ms and two
  ticks of each clock.

**Lateness**
- The usual limit is 1 ms plus twice the fit's error. A sample that misses by more is a `jump` if it's early.
  If it's late, three such quarter seconds in a row widen the error by the least delay in the last three,
  and 16 are a `jump` if they lie close to one straight line. That line is under them all, its drift is
  within 2,000 ppm, and nine of them are above it by at most half of the usual limit, and half of
  their least delay.
- Once a pair's error is widened, a sample also has to be at most half as late as the least late one so
  far, to be in line. A late one that was within the usual limit counts as being at it. Missing by 1 ms
  and two ticks of each clock is never too much.
- Late samples from before a step don't hide it. The last three, or 16, are found both by the source's
  time and by arrival. Either can be a `jump`, and the larger widening counts. By arrival, the oldest
  quarter second counts only from its last sample.

**After a jump**
- The pair's samples are `late` until the source has run on for `--max-delay`, or for up to twice that
  after a larger jump.
- A `jump` adds its size and `--max-delay` to the error of both clocks' other pairs, on top of any
  widening for lateness. That lasts until a pair has a sample that's in line, and arrives over
  `--max-delay` later. A pair whose fit has under eight samples calls those before then `late`, and
  starts over with the next. So does a pair that has a `jump` of its own before then.
- While a pair's trips don't count, none is a `jump` for its SENT, except to a fit from before, whose
  error is still widened for another pair's `jump`. A trip that's itself a `jump` starts the new fit as
  a sample, and doesn't count.

**Bounds**
- Of each quarter second's trips, a pair remembers the one with the least gap, as the fit stood when
  it came.
- A bounded pair's error allows for rates a little over 2,000 ppm apart, since two crystals that are
  each 1,000 ppm off can be 2,002 ppm apart. It's then 0.2% wider, so that it holds on any clock that a
  chain carries it to.
- What a stated delay adds to a `bounded` answer's error is 0.2% wider too, and counts when chains are
  ranked.
