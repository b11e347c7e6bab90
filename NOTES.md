# Notes

## Open questions about the spec
None.

## Rules that must always hold
README.md explains the terms, and gives the limits of these rules that the owner has accepted.
1. The switch fires at most once in a half-wave, as the dimmer estimates it. That's once in a true half-wave too, while the estimate is within 500 us of the true crossings. Only a jump of over 400 us in phase, a sudden change of frequency or, rarely, dense noise in a power cut may put more in one, and only until the rhythm is lost.
2. The switch never fires while the rhythm is lost. Noise and glitches alone never make a rhythm, and nor does a supply that's too fast or too slow. Not firing without mains comes before riding out spikes and chatter beside the crossing.
3. A pulse outside the expected window doesn't move the estimate, and never counts against the rhythm.
4. Once locked, the dimmer keeps the detector's jitter out of the light, however many pulses have gone missing. A pulse moves the estimated crossing by an eighth of its error.
5. At a steady frequency, with one share, and with one setup or none, a brighter setting never fires later than a dimmer one, unless a start, a boost, or a higher floor or bottom holds the dimmer one above it.
6. A light that's off stays off. One that's on is never driven below its floor, whatever the share, unless a setup's top is lower or its learning is off.
7. The dimmer never takes a lamp past half brightness unasked, so no floor or boost is higher. A setup's start level counts as asking.
8. With a setup, the lamp is never given more than the top level, whatever the setting, floor, start or boost.
9. A lamp that's being screwed in teaches nothing about its floor, whatever floor is given meanwhile. It counts as missing until it has been lit for 100 half-waves in a row.
10. Repeating the request for a fade that's under way, with the same target and duration, never changes the light.
11. Only the caller changes the setup or the share, and a new dimmer has no setup and a share of 100. One that's out of range, or is already in force, changes nothing, and nor does removing a setup when there's none.
12. A share never takes the level to 0 or from 0. For one floor, bottom, start and boost, a lower share never gives a higher level.
13. An interrupt takes at most 250 instructions on x86-64, whatever the fade, the setup or the share, and never crashes or allocates.

## Other rules
### The rhythm
- A crossing is *clear* if its window has just the expected pulse, *crowded* if it has several pulses, and otherwise *silent*. Spikes are left out, and of three pulses within 200 us of each other, the closer two are the spike.
- If an end of the window splits a spike, so that its other half seems to take back the crossing's pulse, the crossing is *inferred*. That needs this window and the last to show, with no pulse within 200 us of their other end, that the detector's output has changed in between. So two windows of spikes alone infer nothing.
- An inferred crossing counts as clear, but also as the first of the four silent ones. Straight after a clear or crowded crossing it doesn't move the estimate. Otherwise its error is taken as at least 100 us toward the split spike, so steady chatter can make the firing wander by a few tens of microseconds.
- Locking needs one whole cycle with no false pulses but spikes and glitches, where a glitch has no other pulse within 900 us. If it had a glitch, or three glitches have come at an even pace in the last second, the next six crossings have to be heard too, with nothing but spikes beside them, and `rhythm()` is `searching` until then. They count toward the 31.
- The rhythm is lost at the fifth silent crossing in a row, or if more than about a third of the crossings are silent or crowded. A crowded one straight after a silent one counts three times. Dense noise with no mains takes about a fifth of a second to lose it, and sometimes over half a second.
- Of README.md's 200,000 short cuts in strays, at most 35 may flash and 10 fire twice. In flips, the limits are 33 and 5.
- A drift that's much faster than 1 Hz a second loses the rhythm, which is then found again.
- After the rhythm comes back, the light returns to its setting by itself. A fade runs on in the meantime.

### The level
- The switch fires between 20% and 88% of the way through a half-wave, which gives 95% to 1% of full power.
- A new fade starts from where the last has got to, whether or not `poll` has been called.
- With a setup, setting s above 0 asks for the level bottom + (s - 1) x (top - bottom) / 65534, rounded down. The bottom is never over the top. It's worked out at each switch-on, and when a setup or a floor is given. In between, a floor that's learned only holds the level up, and one that's forgotten with its lamp stays in the bottom.
- A switch-on is the brightness leaving 0, whether by a setting or in a fade.
- A start doesn't count a half-wave that doesn't fire, or a firing that was planned before the switch-on.
- A new setup, or its removal, ends any start or boost, and leaves the setting, a fade and the floor alone. A lamp that was still dark just before is boosted again from where it had got to, within the new limit.
- Giving a floor or a share leaves a start running. `level()` has a share's cut at once, and a share doesn't move the slider's bottom.

### The lamp
- The current is sampled once in a half-wave, 200 us after the firing. Nothing is learned from a half-wave with a silent or crowded crossing at either end, or whose firing or sample was over 200 us late.
- A boost begins no lower than the start level. Its limit is the higher of half brightness and the start level, but never over the top. It's let down by 128 in each lit half-wave, once the lamp isn't missing. It ends at switch-off, or when the setting's level after the cut is as high.
- The lamp is missing after 100 dark half-waves in a row at the boost's limit or above. Those in a start don't count, and the count begins again after it.
- If the lamp is lit in a start's last three half-waves, any boost ends with the start, even if the lamp counts as missing. The start's last firing may already be without it. A lamp that's dark in all three is boosted and let down as usual, and one that's lit in some may get either.
- The floor rises when the lamp goes out twice at about one level, even in a start, unless it has held that level or a lower one for 1,000 half-waves between. So a new lamp usually blinks twice, or three times after a quick fade. A setting at the very edge of what a lamp holds can blink some 20 times before two dropouts are that close.
- `set_floor` replaces the floor with a higher or a lower one, and ends any boost. But a lamp that's missing stays so, with its count of lit half-waves, and keeps its boost unless the slider's new bottom takes the level as high.
- Losing the rhythm ends any boost, and a single dropout from before it is forgotten. So a power cut teaches nothing, unless it's too short to lose the rhythm.
- With learning off, a dropout isn't remembered for later. A missing lamp still loses its floor.
