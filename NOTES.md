# Notes

## Open questions about the spec
- **When is the rhythm lost?** The spec doesn't say. Stopping at the first missing pulse would make the lamp blink, so the dimmer fires on its estimate through four silent crossings and stops at the fifth. If the mains jumps in phase, those four firings are mistimed, and a half-wave that the jump stretches can get two. Is that the right trade?
- **Is "each lamp" one lamp at a time?** It's taken so, since the spec gives the dimmer one switch. A board with several switches uses a Dimmer for each.
- **Who knows the detector's mean delay?** The pulses show how lopsided the delay is, and that part is learned. Nothing in them shows the part that both directions share, so the caller gives it.

## Rules that must always hold
1. The switch fires at most once in a half-wave.
2. The switch never fires while the rhythm is lost.
3. A pulse outside the expected window doesn't move the estimate.
4. At a steady frequency, a brighter setting never fires later than a dimmer one.
5. A light that's off stays off, and one that's on is never driven below the lowest level learned for its lamp.
6. An interrupt takes a few operations, however slow the fade, and never crashes or allocates.
