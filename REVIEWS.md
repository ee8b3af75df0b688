# Reviews

## 2027-01-09, of befb187

Two bugs, neither in `delay`. Both were seen on the built server, in real time, with the default
`--max-delay`, after `clock cam 1000000 32` and `clock host 1000000000 64`.

### Bug 1: a trip that was sent before an announced reset moves the answers after it
Host steps back by 100 ms, and a tool announces that at once. One trip was sent 5 ms before the step.
It takes 205 ms, and its TICK reaches the server 230 ms after it was read, so it's within every limit.

| When | Request |
|-|-|
| 0 s | `trip cam 2750000 host 2749000000 2751000000` |
| 0.25 s | `reset host` |
| 0.54 s | `trip cam 3060000 host 2995000000 3100000000` (the old trip) |
| 0.75 s + n/4, for n from 0 to 9 | `trip cam 3500000+250000×n host 3399000000+250000000×n 3401000000+250000000×n` |
| Then | `translate cam 5750000 host bounded` |

- **Right:** `tick=5650000000`, with an error of about 1 ms, which is the reply without the old trip.
  Rule 11 in NOTES.md says that a trip from before a reset never affects an answer after it, "even if
  only its SENT is from before".
- **Seen:** the old trip is `kept`, and the reply is `tick=5668000000 error=17039320`. That's 18 ms
  wrong, and outside its bound, though the clocks have been steady since the reset (rule 10). A plain
  request misses by as much, and both still did after 10 s of good trips.
- **It also happens with no `reset` request,** to a new pair that starts over for another pair's `jump`.
  Declare imu like cam, and send trips of cam-host for 3 s, 1 ms each way, with both clocks starting at 0.
  Send `sample imu 2799000 host 2800000000` at 2.8 s, `sample cam 3004000 host 2905000000` at 3.005 s
  (a `jump`), and `trip imu 3060000 host 2995000000 3100000000` at 3.29 s. After 5 s of good trips of
  imu-host, imu to host, `bounded`, is 18 ms late with an error of 17.04 ms. Without that trip it's exact.

### Bug 2: a step back that has been seen is forgotten, and the fit spans it
For n from 0, a quarter second apart, send `sample cam 1000000+250000×n host 250000000×n`. Add 1000000
to host's tick unless n is a multiple of 3, as a delay of 1 ms. From n = 8, take 20000 off cam's tick,
as a step back of 20 ms. After each sample, translate its tick of cam to host.

- **Right:** a `jump` at n = 23, the sixteenth quarter second that's late by about the same amount, or
  else an error that goes on covering the step. SPEC.md says that samples from opposite sides of a reset
  are never fitted together. README.md's Limits don't excuse this one: the fit had eight samples, the
  step is eight times its error of 2.5 ms, and no delay cancels it.
- **Seen:** n = 8 to 22 are `late`, and from n = 10 the error covers the step. But n = 23 is `kept`
  with the samples from before the step, and no `jump` comes. At n = 23 to 27, 33 and 34, the answer is
  20 ms wrong with an error of 7.7 to 10.5 ms. With delays of 2 ms and a step of 30 ms, it's 30 ms wrong
  with an error of 12 to 16 ms, at nine of the ten quarter seconds from n = 18.

### For the owner to decide
These follow the rules as they're written, but could hurt a user. The first two aren't spelled out in
README.md. Most of the rest are limits that earlier tickets accepted.

| Case | What was seen |
|-|-|
| The server restarts, and tools declare their clocks and sample again | The stated 1 ms is gone, so answers are 1 ms late, with an error of 5 µs. No request shows the figures, and a tool gets no `unknown_clock` if another declared the clocks first. |
| cam-host has its right figure, and host-cam is sampled too, 1 ms late with no figure | The answer went from exact to 1 ms early, with an error of 7 µs, as the other pair came to have less error. |
| A figure of 100 ms, for a delay of 1 ms | 99 ms wrong, with an error of 5 µs. With trips that contradict the figure, a plain answer's error is still only 1 ms. `bounded` covers it. |
| A step back of 20 ms, after a pair's sixth sample | Every sample is `kept`. At the ninth, 20 ms wrong, with an error of 5 µs. |
| A step back of 100 ms, before the third late quarter second | 100 ms wrong, with an error of 8 µs. |
| A step back of 0.9 ms, with trips | `bounded` is 0.45 ms wrong, with an error of 0.36 ms. |
| A tick from before an announced reset | 4 s wrong, with an error of 7 µs. |
| Congestion of a steady 20 ms, for 7 s | A `jump`, and then 20 ms wrong, with an error of 6 µs. |
| A delay that grows by 1 ms a second, for 10 s | 9.75 ms wrong, with an error of 12 µs. |
| One stale sample of imu-host, and then silence | Cam to host is still `reset_suspected` 3 s later. |

### Tried, with nothing found
- The edges of `delay`'s number and refusals, extreme ticks, rates and `wraps`, an oversized datagram,
  four tools stating and repeating figures at once, and test/run.py's largest sizes.
- A clock that's 0.3% slow, a rate that changes by 20 ppm, and a pair with its delayed reading first. Each
  stayed within its error in the run that was tried. A replay at half speed ended in `reset_suspected`.
- About 3,600 random networks of steady clocks, on a scratch copy that takes its time from the request.
  They had 2 to 6 clocks of 1 Hz to 10 GHz, the shortest laps, crystals at their limits, uneven and
  changing legs, repeats, reordering and wrong figures. Of 320,000 `bounded` answers, from 30 s back to
  a day ahead and some years back, none was outside its error, or out of order within its `model`.

## 2027-01-09, a second review, of a7f66b7

This looked where the first didn't: other values of `--max-delay`, long runs, silences, stalls and
stopped counters. It found six more bugs, of which the last three are small. Each was seen on the built
server, in real time. Unless it says otherwise, `--max-delay` is the default, cam and host are declared
as above, and n counts quarter seconds from 0.

### Bug 3: one late sample just before a step back keeps the error small
Start the server with `--max-delay 10s`. Send `sample cam 250000×n host 250000000×n`. At n = 31 alone,
add 2000000 to host's tick, as a delay of 2 ms. From n = 32, take 8000000 off cam's tick, as cam has
restarted from 0. After each sample, translate its tick of cam to host.

- **Right:** an error of 8 s from n = 34, and a `jump` at n = 47, as happens without the 2 ms delay.
  NOTES.md says that three late quarter seconds in a row "widen the error by the least delay in the last
  three", and README.md that a step back only goes unseen until the third.
- **Seen:** every sample from n = 31 is `late`, but from n = 34 to 65 the answer is **8 s wrong, with an
  error of 2 ms**. At n = 60 it's `tick=7000000000 error=2009127`, for a true 15000000000. The `jump`
  comes at n = 79.
- **It's shorter with a smaller `--max-delay`.** With 1s and a step of 900 ms, the error is 2 ms from
  n = 34 to 37. With the default and 200 ms, that's only so at n = 34.

### Bug 4: a pair turns away prompt samples for minutes, while its answers drift off
Send `sample cam 250000×n host 250000000×n`. For n under 8, add 250000×(8−n) to host's tick, as a delay
of 2 ms that dies away over the first 2 s. The clocks are steady, and every later sample is exact.

- **Right:** the fit comes back to the prompt samples within seconds. SPEC.md says that the server
  "favors the least delayed samples". README.md's Limits allow the first delays to tilt the fit, but not
  for that to outlast many whole fits' worth of prompt samples.
- **Seen:** every sample from n = 13 is `late`, to the end of a run of **seven minutes**. The answer is
  58 ms wrong at n = 240, and 418 ms wrong at n = 1680. The error grows with it, and is under
  2 ms short, so a tool is warned, but has no usable answer. In simulated time, a `jump` ends it at
  n = 1805.
- **A change of rate does the same.** With no delays, add 125000×(n−40) to host's tick from n = 40, as
  when a host's clock is slewed by 500 ppm. Samples are `late` from n = 49 to 879, and the miss reaches
  105 ms.
- **Scatter shortens it.** With 32 samples a second and further delays of mean 0.1 ms, the first case
  lasted 9 to 86 s in ten simulated runs. With a mean of 1 ms, it happened in one run of ten, for 7 s.

### Bug 5: a new pair fits a sample from before a reported `jump` with those after it
Declare imu like cam. Cam steps ahead by 100 ms, while the first sample of imu-cam takes 30 ms to arrive.

| When | Request |
|-|-|
| n from 0 to 11 | `sample cam 250000×n host 250000000×n` |
| 3 s | `sample cam 3100000 host 3000000000`, which is a `jump` |
| 3.02 s | `sample imu 2990000 cam 2990000` (the old sample) |
| n from 13 | `sample cam 250000×n+100000 host 250000000×n` and `sample imu 250000×n cam 250000×n+100000` |

- **Right:** at n = 20, `translate imu 5000000 cam` gives `tick=5100000`, with an error of a few ticks.
  It's exact without the old sample, or if that arrives just before the `jump`. SPEC.md says that samples
  from opposite sides of a reset are never fitted together, and the server has reported this one.
- **Seen:** all are `kept`, and the reply is `tick=5004020 error=101982`. Answers are 36 to 99 ms wrong
  for 32 s, until n = 140. The error covers that. Unlike bug 1, this needs no trip.

### Bug 6: a stopped counter doesn't stay `suspect`
After `clock imu 32768 16`, send `sample imu TICK host 250000000×n`. TICK is 8192×n modulo 65536 until
n = 12, and then stays at 32768.

- **Right:** `suspect` from n = 14 on. NOTES.md says "A counter that has stopped stays `suspect`."
- **Seen:** it's `steady` again in each lap, with a `jump` at n = 19, and `kept` at n = 26, 33, 40 and so
  on. `translate imu 32768 host` is then answered. At n = 61 it gives `tick=15250000000 error=250030519`,
  for a counter that stopped at 3 s. From n = 68 those answers become `off_rate`.

### Bug 7: `no_route` can come before `reset_suspected`
Send `clock imu 32768 24`, `sample cam 0 host 0`, `sample cam 9000000 host 0` (cam is `suspect`) and
`translate imu 0 cam`.

- **Right:** `error reset_suspected`. README.md says that it's for "FROM or TO", and comes before `no_route`.
- **Seen:** `error no_route`. From cam to imu, it's `reset_suspected`.

### Bug 8: a counter whose lap is just long enough is refused
Send `clock frames 60 6`.

- **Right:** `ok`. Its lap of 64 ticks is exactly "four times `--max-delay` and four ticks more".
- **Seen:** `error wraps_too_fast`. A clock of 4 Hz and 3 bits is at the same edge, and gets `ok`.

### For the owner to decide
Each is at or past a limit that README.md or NOTES.md names, but could hurt a user. Here imu is 32768 Hz
and 16 bits, so its lap is 2 s.

| Case | What was seen |
|-|-|
| Imu-host is sampled eight times a second, and the tool's queue stalls for 2.25 s and then empties at once | Imu's stale readings are all `steady`, and **its count of wraps gains one**, with a `jump` but no `reset`. From then on a reply's `wraps` is one too many, and a request with the true `wraps=N` is 2 s wrong, with an error of under 0.1 ms. README.md doesn't warn of this. A stall of 1.25 s did no harm. |
| A tick of imu that's 1.25 s old, without `wraps=N` | 2 s wrong, with an error of 0.12 ms. |
| One false sample, whose host reading is 100 ms early, among exact ones | A `jump`, and then 36 to 100 ms wrong for 32 s. The error covers it. |
| Host's rate rises by 100 ppm, after 10 s of samples | Six seconds later, 0.58 ms wrong, with an error of 18 µs. |

### Tried, with nothing found
- Datagrams of 0, 512 and 513 bytes, tabs, NULs, two lines in one, odd numerals, names that aren't ASCII,
  a clock named `bounded`, and replies sent back as requests.
- The edges of `--max-delay`, a second server on the same port, a chain of 255 hops in mixed directions,
  and 100,000 rounds of declaring, sampling and forgetting a clock, which left memory at 2 MB.
- About 1,400 random networks, on a scratch copy that takes its time from the request. They had 2 to 4
  clocks, a `--max-delay` of 1 ms to 60 s, samples 33 ms to 30 s apart, and either silences of up to a day
  or one large, unannounced reset. None of 398,000 `bounded` answers on steady clocks was outside its error.
  Of 824,000 plain answers, leaving out those while a reset was being noticed, 13 were, and none missed
  by over three times its error.
