# Notes

## Open questions about the spec
None.

## Rules that must always hold
1. The switch fires at most once in a half-wave, as the dimmer estimates it. That's once in a true half-wave too, while the estimate is within 500 us of the true crossings. Only a jump of over 400 us in phase, a sudden change of frequency or, rarely, dense noise that keeps the lock through a power cut may put more in one, and only until the rhythm is lost.
2. The switch never fires while the rhythm is lost. Not firing without mains comes before riding out spikes right beside the crossing, so those over 100 us, and chatter that can't be told from having no mains, can blink the light or keep it off.
3. A pulse outside the expected window doesn't move the estimate, and never counts against the rhythm.
4. At a steady frequency, with one share, and with one setup or none, a brighter setting never fires later than a dimmer one. A lamp's needs come first, so the one exception is while the dimmer one's lamp is held above the brighter one's level, by a start, a boost, or a higher floor or bottom.
5. A light that's off stays off, and one that's on is never driven below the lowest level learned for its lamp, whatever the share, unless a setup's top is lower or its learning is off. A new floor counts from the next half-wave to be planned, as a new setting does.
6. An interrupt takes a few operations (at most 250 instructions on x86-64), however slow the fade and whatever the setup or the share, and never crashes or allocates.
7. Repeating the request for a fade that's under way, with the same target and duration, never changes the light.
8. A lamp that's being screwed in teaches nothing about its floor, whatever floor is given meanwhile. It counts as missing until it has been lit for 100 half-waves in a row.
9. Once locked, the dimmer keeps the detector's jitter out of the light, however many pulses have gone missing. A pulse moves the estimated crossing by an eighth of its error.
10. Noise and glitches alone never make a rhythm, and nor does a supply that's too fast or too slow. The first two of the other rules give the limits of that, which the owner has accepted.
11. The dimmer never takes a lamp past half brightness unasked. A setup's start level counts as asking. Without one, at a lower setting or share, a lamp that needs more than half to start stays dark, is reported missing and loses its saved floor.
12. With a setup, the lamp is never given more than the top level, whatever the setting, floor, start or boost. That's by the estimated crossings, as in rule 1. A setup, or its removal, counts from the next half-wave to be planned.
13. A setup has 1 <= low <= top <= 65535, a start level from 0 to top, and a start length from 0 to 250. Any other is refused, and changes nothing. Nor does giving the same setup again. Only the caller changes or removes a setup.
14. A share is a whole percentage from 10 to 100, and a new dimmer has 100, which cuts nothing. Any other is refused, and changes nothing. Only the caller changes it.
15. A share never takes the level to 0 or from 0, though the lamp may stay dark, and a lower share never gives a higher level. That's for one floor, bottom, start and boost: a lamp that goes out under a cut is boosted and learned like any other, which can hold it above what a higher share gave it.

## Other rules
- Since a pulse outside the window never counts against the rhythm, the two pulses of a steady glitch can pass by turns for crossings once there's an estimate, and keep the switch firing with no mains. README.md lists the ways to that.
- A fast supply whose pulses go missing may pass for mains, and the lock then lasts. For 150 Hz with 2% missing that takes an hour or two, and with 10%, about a minute.
- A wide flip right beside the crossing may be taken for a glitch. With one in every half-wave the dimmer locks onto its far end, and the lowest setting can then give full power. Such flips in a fixed pattern of half-waves can keep the light off, depending on when the search begins.
- A Dimmer has one lamp. A board with several switches uses a Dimmer for each.
- The caller gives the detector's mean delay, since nothing in the pulses shows it. Only how lopsided it is gets learned.
- The board must keep its alarms under 200 us late. Otherwise an LED lamp at the lowest setting can go on blinking, and never be learned.
- The dimmer fires on its estimate through four silent crossings, and the rhythm is lost at the fifth. After a jump in phase those firings are mistimed, and the lowest setting can flash at full power for 50 ms.
- The switch fires between 20% and 88% of the way through a half-wave, which gives 95% to 1% of full power.
- Each direction of the detector's delay may be up to 600 us from the mean, and the mean up to 500 us either side of the crossing.
- A supply outside about 43 to 67 Hz is no rhythm, and the light stays off. But a lock outlasts a switch to an exact odd multiple of its frequency, in phase.
- Two opposite pulses within 200 us are a spike, and are ignored, unless they're right beside the crossing.
- If an end of the window splits a spike, so that its other half seems to take back the crossing's pulse, the crossing is inferred. That needs this window and the last to show, with no pulse within 200 us of their other end, that the detector's output has changed in between. Otherwise the crossing is silent.
- An inferred crossing counts as clear, but also as the first of the four silent ones. Straight after a clear or crowded crossing it doesn't move the estimate. Otherwise its error is taken as at least 100 us toward the split spike, so steady chatter can make the firing wander by a few tens of microseconds.
- Two opposite pulses within 600 us, with no other within 900 us, are a glitch. Locking needs one whole cycle with no false pulses but spikes and glitches. If it had a glitch, or three glitches have come at an even pace in the last second, the next six crossings have to be heard too, with nothing but spikes beside them, and `rhythm()` is `searching` until then. They count toward the 31.
- The rhythm is also lost if more than about a third of the crossings are silent or crowded. A crowded one straight after a silent one counts three times. Dense noise with no mains takes about a fifth of a second to lose it, and sometimes over half a second.
- Of README.md's 200,000 short cuts in stray pulses, at most 35 may flash and 10 fire twice. In flips, the limits are 33 and 5.
- It follows a drift of 1 Hz a second. A much faster one loses the rhythm, which is then found again.
- After the rhythm comes back, the light returns to its setting by itself. A fade runs on in the meantime.
- A firing whose alarm is late still happens, unless it's within 500 us of the next crossing.
- A lamp that's dark is boosted until it lights, and is then let down by 128 in each half-wave. So for a few seconds it can be brighter than its setting. The boost begins no lower than the start level. Its limit is the higher of half brightness and the start level, but never over the top. The lamp is missing after 100 dark half-waves in a row at that limit or above. Those in a start don't count, and the count begins again after it.
- If the lamp is lit in a start's last three half-waves, any boost ends with the start, even if the lamp counts as missing. The start's last firing may already be without it. A lamp that's dark in all three is boosted and let down as usual, and one that's lit in some may get either.
- The floor rises when the lamp goes out twice at about one level, unless it has held that level or a lower one for 1,000 half-waves between. So a new lamp usually blinks twice, or three times after a quick fade. A loose contact that does the same is taken for a lamp that can't hold, until `set_floor(0)`. A setting at the very edge of what a lamp holds can blink some 20 times before two dropouts are that close.
- The floor is at most half brightness. With no setup, all settings that ask for no more than the floor after the cut look the same, and it changes none of the others.
- The floor never falls by itself, unless the lamp is missing for 100 half-waves with the light on. Then it's forgotten. After changing a lamp with the light off, call `set_floor(0)`.
- A floor that's given while the lamp is missing leaves it missing, with its boost and its count of lit half-waves. That floor is kept as given, and can't rise until the lamp is back. The slider's bottom follows it, and if that takes the level as high as the boost, the boost ends.
- The current is sampled once in a half-wave, 200 us after the firing.
- Nothing is learned from a half-wave with a silent or crowded crossing at either end, or whose firing or current sample was over 200 us late.
- Losing the rhythm ends any boost, and a single dropout from before it is forgotten. So a power cut teaches nothing, unless it's too short to lose the rhythm.
- With a setup, setting s above 0 asks for the level bottom + (s - 1) x (top - bottom) / 65534, rounded down. The bottom is the higher of low and the floor, but never over the top. It's worked out at each switch-on, and when a setup or a floor is given. In between, a floor that's learned only holds the level up, and one that's forgotten with its lamp stays in the bottom.
- The level that the setting asks for is multiplied by the share, and rounded down, but not below a setup's low level, or 1 with no setup. `level()` has the cut at once, and firings from the next half-wave to be planned. The setting, a fade, a start and the slider's bottom are left alone.
- A share never takes a lamp below its floor. With a floor of 32768, the highest there is, no share gives less than that.
- With no start level, a boost stops at half brightness, even for a lamp that a cut put out. So a lamp that needs more to start can stay dark, even once the share is back at 100.
- Starts and boosts aren't cut. A start fires at the higher of the start level and the level after the cut. A boost is let down to the level after the cut, and ends when a setting or a share takes that level as high as the boost.
- A floor that's learned under a cut is kept when the share goes back up.
- A switch-on is the brightness leaving 0, whether by a setting or in a fade.
- At switch-on, and when the rhythm is found with the light on, the first firings are at the start level or higher, as many as the start's length. A half-wave that doesn't fire isn't counted, and nor is a firing that was planned before the switch-on. `set_floor` leaves a start running.
- A new setup, or its removal, ends any start or boost, and leaves the setting, a fade and the floor alone. A dark half-wave from just before still counts, so a lamp that was still dark is boosted again from where it had got to, within the new limit. Removing a setup when there's none changes nothing.
- With learning off, the floor is ignored and never rises by itself, and a dropout isn't remembered for later. A missing lamp still loses its floor.
