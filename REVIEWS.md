# Reviews

## 2027-01-09, of befb187

Two bugs, neither in `delay`. Both were seen on the built server, in real time, with the default
`--max-delay`, after `clock cam 1000000 32` and `clock host 1000000000 64`.

### Bug 1: a trip that was sent before an announced reset moves the answers after it
Host steps back by 100 ms, and a tool announces that at once. One trip was sent 5 ms before the step.
It takes 205 ms, and its TICK reaches the server 230 ms after it was read, so it's within every limit.

| When | Request |
|-|-|
| 0 s | `trip cam 2750000 host 2749000000 2751000000` |
| 0.25 s | `reset host` |
| 0.54 s | `trip cam 3060000 host 2995000000 3100000000` (the old trip) |
| 0.75 s + n/4, for n from 0 to 9 | `trip cam 3500000+250000×n host 3399000000+250000000×n 3401000000+250000000×n` |
| Then | `translate cam 5750000 host bounded` |

- **Right:** `tick=5650000000`, with an error of about 1 ms, which is the reply without the old trip.
  Rule 11 in NOTES.md says that a trip from before a reset never affects an answer after it, "even if
  only its SENT is from before".
- **Seen:** the old trip is `kept`, and the reply is `tick=5668000000 error=17039320`. That's 18 ms
  wrong, and outside its bound, though the clocks have been steady since the reset (rule 10). A plain
  request misses by as much, and both still did after 10 s of good trips.
- **It also happens with no `reset` request,** to a new pair that starts over for another pair's `jump`.
  Declare imu like cam, and send trips of cam-host for 3 s, 1 ms each way, with both clocks starting at 0.
  Send `sample imu 2799000 host 2800000000` at 2.8 s, `sample cam 3004000 host 2905000000` at 3.005 s
  (a `jump`), and `trip imu 3060000 host 2995000000 3100000000` at 3.29 s. After 5 s of good trips of
  imu-host, imu to host, `bounded`, is 18 ms late with an error of 17.04 ms. Without that trip it's exact.

### Bug 2: a step back that has been seen is forgotten, and the fit spans it
For n from 0, a quarter second apart, send `sample cam 1000000+250000×n host 250000000×n`. Add 1000000
to host's tick unless n is a multiple of 3, as a delay of 1 ms. From n = 8, take 20000 off cam's tick,
as a step back of 20 ms. After each sample, translate its tick of cam to host.

- **Right:** a `jump` at n = 23, the sixteenth quarter second that's late by about the same amount, or
  else an error that goes on covering the step. SPEC.md says that samples from opposite sides of a reset
  are never fitted together. README.md's Limits don't excuse this one: the fit had eight samples, the
  step is eight times its error of 2.5 ms, and no delay cancels it.
- **Seen:** n = 8 to 22 are `late`, and from n = 10 the error covers the step. But n = 23 is `kept`
  with the samples from before the step, and no `jump` comes. At n = 23 to 27, 33 and 34, the answer is
  20 ms wrong with an error of 7.7 to 10.5 ms. With delays of 2 ms and a step of 30 ms, it's 30 ms wrong
  with an error of 12 to 16 ms, at nine of the ten quarter seconds from n = 18.

### For the owner to decide
These follow the rules as they're written, but could hurt a user. The first two aren't spelled out in
README.md. Most of the rest are limits that earlier tickets accepted.

| Case | What was seen |
|-|-|
| The server restarts, and tools declare their clocks and sample again | The stated 1 ms is gone, so answers are 1 ms late, with an error of 5 µs. No request shows the figures, and a tool gets no `unknown_clock` if another declared the clocks first. |
| cam-host has its right figure, and host-cam is sampled too, 1 ms late with no figure | The answer went from exact to 1 ms early, with an error of 7 µs, as the other pair came to have less error. |
| A figure of 100 ms, for a delay of 1 ms | 99 ms wrong, with an error of 5 µs. With trips that contradict the figure, a plain answer's error is still only 1 ms. `bounded` covers it. |
| A step back of 20 ms, after a pair's sixth sample | Every sample is `kept`. At the ninth, 20 ms wrong, with an error of 5 µs. |
| A step back of 100 ms, before the third late quarter second | 100 ms wrong, with an error of 8 µs. |
| A step back of 0.9 ms, with trips | `bounded` is 0.45 ms wrong, with an error of 0.36 ms. |
| A tick from before an announced reset | 4 s wrong, with an error of 7 µs. |
| Congestion of a steady 20 ms, for 7 s | A `jump`, and then 20 ms wrong, with an error of 6 µs. |
| A delay that grows by 1 ms a second, for 10 s | 9.75 ms wrong, with an error of 12 µs. |
| One stale sample of imu-host, and then silence | Cam to host is still `reset_suspected` 3 s later. |

### Tried, with nothing found
- The edges of `delay`'s number and refusals, extreme ticks, rates and `wraps`, an oversized datagram,
  four tools stating and repeating figures at once, and test/run.py's largest sizes.
- A clock that's 0.3% slow, a rate that changes by 20 ppm, and a pair with its delayed reading first. Each
  stayed within its error in the run that was tried. A replay at half speed ended in `reset_suspected`.
- About 3,600 random networks of steady clocks, on a scratch copy that takes its time from the request.
  They had 2 to 6 clocks of 1 Hz to 10 GHz, the shortest laps, crystals at their limits, uneven and
  changing legs, repeats, reordering and wrong figures. Of 320,000 `bounded` answers, from 30 s back to
  a day ahead and some years back, none was outside its error, or out of order within its `model`.
