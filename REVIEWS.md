# Reviews

## 2027-01-07, of 26b15ad
Three small bugs, and none in the spec's own three rules. Unless it says otherwise, each case begins with a new dimmer on the simulator, locked onto clean 50 Hz mains. A lamp's two numbers are its `to_start` and `to_hold`.

### What was tried
- README.md's four examples, from another package, and the demo and the benchmark. All ran as described.
- 6,000 random worlds: 45 to 65 Hz, detectors at their limits, jitter, spikes, missing pulses, late alarms, slow polls and LED lamps. Each had 30 random settings, fades, shares, setups, power cuts and lamp changes, and then rested at setting 1. None fired twice in a half-wave, all locked within 64 half-waves, and no lamp blinked more than three times in the last 4,000.
- 5,000 supplies out of range (16.7 to 800 Hz, with spikes and no missing pulses), and an hour each of 60 mixes of random noise with no mains. The switch never fired.
- A drift of 1 Hz a second, to and fro between 45 and 65 Hz. No half-wave fired twice. Only 100 us of jitter with 10% of the pulses missing cost any, 40 in 100,000.
- Shares with lamps that drop out, lamps being screwed in, fades that are sent again, calls just before a crossing, and the limits that are listed below.

### Bugs
1. **A share can put a lit lamp out, and it stays out once the dimmer has cooled.**
   - Input: a lamp of 0.45 and 0.2, and no setup. Switch on at 65535 and dim to 30000, where it stays lit. Call `set_share(25)`, run for 10 s, and call `set_share(100)`.
   - Right answer: the lamp is lit again. README.md said of such a lamp, "It lights when the share goes back up", and the ticket says that a share never switches the light off. Rule 11 in NOTES.md allows the dark lamp, so the owner has to say which gives way. For now, README.md says what happens.
   - What it did: the lamp was dark for all of the next ten minutes, with `level()` at 30000 and `is_lamp_missing()` true. It lit when the setting was raised to 65535.
2. **After `set_floor(0)`, a lamp that's being screwed in can get a floor of half brightness.**
   - Input: an empty socket at setting 5000, for 300 half-waves, so that the lamp is missing. Call `set_floor(0)`, as README.md says to for a new lamp. After 40 half-waves, screw in a filament: four times over, it makes contact for 3 half-waves and breaks it for 3, and then it stays in.
   - Right answer: the lamp is missing until it has been lit for 100 half-waves, and the floor stays 0 (rule 8). That's what happens without the call.
   - What it did: `is_lamp_missing()` was false after the call, with the socket still empty. The floor ended at 32768, so setting 5000 gives 29% of full power in place of under 5%, and keeps to it. The gap lasts about 1.3 s with the light on after each call. Firmware that calls `set_floor(0)` whenever the lamp is missing is always in it.
3. **With an early detector, a setup or a share that's given just before a crossing misses the next half-wave.** It's only one half-wave late.
   - Input: a Board of one's own, with `Dimmer.new(-200)`, rising pulses 700 us before their crossings and falling ones 300 us after, at setting 65535. Call `set_setup(Setup { top: 10_000 })` or `set_share(10)` 200 us before a rising crossing.
   - Right answer: the next half-wave fires at 7890 us for the setup, or 8184 us for the share. Rule 12 and the ticket say that they count from the next half-wave, and README.md called that proved.
   - What it did: that half-wave fired at 2000 us, which is full power, and the one after it was right. The setup was in time when it was given 400 us before the crossing.

### For the owner to decide
Each was seen, and the rules allow it, but it could hurt a user.
1. **A cut can make a hot dimmer work harder, and blink for as long as the cut lasts.** README.md said "a few times".
   - With learning off: a lamp of 0.45 and 0.2, at setting 12000, with a low of 5000, a top of 60000 and a start of 42000 for 10. That low is under what the lamp holds, as it may be once a lamp has aged. It's steady at 9% of full power. At a share of 50, it blinks 22 times a minute and averages 21%.
   - With learning on, if the lamp needs over half brightness to hold: a lamp of 0.48 and 0.42, at setting 37000, with a low of 1 and a start of 45000 for 10. It's steady at 36%. At a share of 50, it blinks 83 times a minute and averages 41%.
2. **Tightening a loose bulb can take away the lower half of the slider, and of the share.** Rule 8 only helps once the lamp counts as missing. At setting 20000, a filament that four times made contact for 0.1 s and broke it for 0.2 s got a floor of 32640. At setting 31000, two breaks of one half-wave, 5 s apart, gave a floor of 32024, and a share of 10 then left the level at 32024. This bears on the first question in NOTES.md.
3. **A lamp that needs over half brightness to start doesn't light under a cut.** With a lamp of 0.45 and 0.2, a floor of 10000 and a share of 50, setting 65535 stayed dark and the floor was lost. That's the second question in NOTES.md.
4. **A floor that's learned under a cut can be above the level from before it.** A lamp of 0.3 and 0.22 went from 11500 to 12014 at a share of 90.
5. **A slow fade stalls if it's sent again and again with the time that's left.** A fade from 0 to 10000 over 30 minutes, sent ten times a second, was still off after 10 minutes and at 999 after 15, where one request gives 3333 and 5000. It did arrive on time.
6. **The limits on mains that README.md gives are real.**
   - Crossings that jump 1.3 ms early flash setting 1 at full power for five half-waves. A half-wave of 13 ms fires twice at full brightness.
   - A flip of 1 ms that begins 400 us after each crossing's pulse made setting 1 give full power, and it still did a minute later. A flip of 700 us in the middle of each half-wave kept the light off for that minute.
   - With no mains, that 700 us flip and one stray in a half-wave fired the switch after 19 to 109 s. A supply of 150 Hz with 10% of its pulses missing did after 26 to 46 s.
