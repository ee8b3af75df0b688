# Notes

## Open questions
- **Which reading of a pair is the delayed one?** SPEC.md doesn't say. Here it's the second: the
  first is stamped at the device, and the second when that stamp arrives.
- **Do tools submit samples live?** They're assumed to. The server's own clock is the only witness
  that can count wraps across a silence, or notice two devices that restart together. So a recording
  has to be replayed at its real pace.
- **Does anyone need ticks from before a reset, or from before the server restarted?** It's assumed
  not. A tick is always read as one from the device's current run, and nothing is saved.

## Rules that must always hold
1. Within one fitted model, a later tick never translates to an earlier one.
2. Samples from opposite sides of a reset are never fitted together.
3. Translating a tick to its own clock returns exactly that tick.
4. A wrap is not a reset: it loses nothing that the server has learned.
5. A delayed sample never drags the fit away from the prompt ones.
6. No datagram, however malformed, stops the server.
