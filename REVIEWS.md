# Reviews

## 2027-01-07, of 26b15ad
Three small bugs, and none in the spec's own three rules. Unless it says otherwise, each case begins with a new dimmer on the simulator, locked onto clean 50 Hz mains. A lamp's two numbers are its `to_start` and `to_hold`.

### What was tried
- README.md's four examples, from another package, and the demo and the benchmark. All ran as described.
- 6,000 random worlds: 45 to 65 Hz, detectors at their limits, jitter, spikes, missing pulses, late alarms, slow polls and LED lamps. Each had 30 random settings, fades, shares, setups, power cuts and lamp changes, and then rested at setting 1. None fired twice in a half-wave, all locked within 64 half-waves, and no lamp blinked more than three times in the last 4,000.
- 5,000 supplies out of range (16.7 to 800 Hz, with spikes and no missing pulses), and an hour each of 60 mixes of random noise with no mains. The switch never fired.
- A drift of 1 Hz a second, to and fro between 45 and 65 Hz. No half-wave fired twice. Only 100 us of jitter with 10% of the pulses missing cost any, 40 in 100,000.
- Shares with lamps that drop out, lamps being screwed in, fades that are sent again, calls just before a crossing, and the limits that are listed below.

### Bugs
1. **A share can put a lit lamp out, and it stays out once the dimmer has cooled.**
   - Input: a lamp of 0.45 and 0.2, and no setup. Switch on at 65535 and dim to 30000, where it stays lit. Call `set_share(25)`, run for 10 s, and call `set_share(100)`.
   - Right answer: the lamp is lit again. README.md said of such a lamp, "It lights when the share goes back up", and the ticket says that a share never switches the light off. Rule 11 in NOTES.md allows the dark lamp, so the owner has to say which gives way. For now, README.md says what happens.
   - What it did: the lamp was dark for all of the next ten minutes, with `level()` at 30000 and `is_lamp_missing()` true. It lit when the setting was raised to 65535.
2. **After `set_floor(0)`, a lamp that's being screwed in can get a floor of half brightness.**
   - Input: an empty socket at setting 5000, for 300 half-waves, so that the lamp is missing. Call `set_floor(0)`, as README.md says to for a new lamp. After 40 half-waves, screw in a filament: four times over, it makes contact for 3 half-waves and breaks it for 3, and then it stays in.
   - Right answer: the lamp is missing until it has been lit for 100 half-waves, and the floor stays 0 (rule 8). That's what happens without the call.
   - What it did: `is_lamp_missing()` was false after the call, with the socket still empty. The floor ended at 32768, so setting 5000 gives 29% of full power in place of under 5%, and keeps to it. The gap lasts about 1.3 s with the light on after each call. Firmware that calls `set_floor(0)` whenever the lamp is missing is always in it.
3. **With an early detector, a setup or a share that's given just before a crossing misses the next half-wave.** It's only one half-wave late.
   - Input: a Board of one's own, with `Dimmer.new(-200)`, rising pulses 700 us before their crossings and falling ones 300 us after, at setting 65535. Call `set_setup(Setup { top: 10_000 })` or `set_share(10)` 200 us before a rising crossing.
   - Right answer: the next half-wave fires at 7890 us for the setup, or 8184 us for the share. Rule 12 and the ticket say that they count from the next half-wave, and README.md called that proved.
   - What it did: that half-wave fired at 2000 us, which is full power, and the one after it was right. The setup was in time when it was given 400 us before the crossing.

### For the owner to decide
Each was seen, and the rules allow it, but it could hurt a user.
1. **A cut can make a hot dimmer work harder, and blink for as long as the cut lasts.** README.md said "a few times".
   - With learning off: a lamp of 0.45 and 0.2, at setting 12000, with a low of 5000, a top of 60000 and a start of 42000 for 10. That low is under what the lamp holds, as it may be once a lamp has aged. It's steady at 9% of full power. At a share of 50, it blinks 22 times a minute and averages 21%.
   - With learning on, if the lamp needs over half brightness to hold: a lamp of 0.48 and 0.42, at setting 37000, with a low of 1 and a start of 45000 for 10. It's steady at 36%. At a share of 50, it blinks 83 times a minute and averages 41%.
2. **Tightening a loose bulb can take away the lower half of the slider, and of the share.** Rule 8 only helps once the lamp counts as missing. At setting 20000, a filament that four times made contact for 0.1 s and broke it for 0.2 s got a floor of 32640. At setting 31000, two breaks of one half-wave, 5 s apart, gave a floor of 32024, and a share of 10 then left the level at 32024. This bears on the first question in NOTES.md.
3. **A lamp that needs over half brightness to start doesn't light under a cut.** With a lamp of 0.45 and 0.2, a floor of 10000 and a share of 50, setting 65535 stayed dark and the floor was lost. That's the second question in NOTES.md.
4. **A floor that's learned under a cut can be above the level from before it.** A lamp of 0.3 and 0.22 went from 11500 to 12014 at a share of 90.
5. **A slow fade stalls if it's sent again and again with the time that's left.** A fade from 0 to 10000 over 30 minutes, sent ten times a second, was still off after 10 minutes and at 999 after 15, where one request gives 3333 and 5000. It did arrive on time.
6. **The limits on mains that README.md gives are real.**
   - Crossings that jump 1.3 ms early flash setting 1 at full power for five half-waves. A half-wave of 13 ms fires twice at full brightness.
   - A flip of 1 ms that begins 400 us after each crossing's pulse made setting 1 give full power, and it still did a minute later. A flip of 700 us in the middle of each half-wave kept the light off for that minute.
   - With no mains, that 700 us flip and one stray in a half-wave fired the switch after 19 to 109 s. A supply of 150 Hz with 10% of its pulses missing did after 26 to 46 s.

## 2027-01-07, of 4f4d894
A second look, at what the review above didn't try. Three more bugs, all with noisy mains, and the third breaks the spec's "at most once per half-wave". The code hasn't changed since that review, so its bugs are still open.

A case that says "own Board" uses a scratch Board with `Dimmer.new(200)`, exact 50 Hz mains, each crossing's pulse 200 us after it, alarms on time and a poll every 2 ms. The others use the simulator.

### What was tried
- A detector that chatters at every crossing, with 1 to 8 spikes and gaps of 2 to 150 us. Chatter that was over within about 300 us cost no half-waves. For longer chatter, see bug 1.
- A neighbor's spike at each point near the crossing, during a drift (bug 2). An hour each of 3 to 20 random spikes in a half-wave, 30 or 100 us wide. Only 20 of 100 us cost any, 286 half-waves in 360,000.
- 488,000 power cuts of 4 to 30 half-waves, nearly all noisy, after which the mains came back clean. None flashed or fired twice. Nor did 200,000 bursts of stray pulses with no cut. For both at once, see bug 3.
- Jitter of 100 to 400 us. No half-wave fired twice, and none was lost up to 250 us. At 350 us, 1.5% were.
- Supplies of 42 to 44 Hz and 66 to 68 Hz. Each gave a steady light or none.
- A lamp that needs more in one direction than the other, which was learned in two blinks. Lamps that are slow to strike, a current sensor that errs, and an alarm that's lost (see below).
- The extremes of an Int as a setup and a share, from another package, which were refused. The interrupts' longest paths are 239 and 236 instructions.

### Bugs
1. **A detector that chatters at the crossing keeps the light off, though each spike is under 100 us.**
   - Input: own Board, setting 32768. At every crossing, the true pulse is followed by six more in alternate directions, 70 us apart. That's three spikes of 70 us. Two spikes of 30 us do it too, at 180 and 380 us after the true pulse.
   - Right answer: a firing in every half-wave. README.md says "Spikes of up to 100 us cost no half-waves", and rule 2 only lets those over 100 us keep the light off. Either of the two 30 us spikes costs nothing on its own.
   - What it did: a new dimmer never fired in ten minutes. One that was locked fired five more times, and was then dark for the rest of the ten minutes. With three spikes whose widths and gaps were random from 50 to 100 us, the light came and went, and half of the half-waves after the first lock were dark.
2. **A neighbor's spike of up to 100 us blinks the light while a generator drifts.**
   - Input: `World { rising_delay: 200, falling_delay: 200, neighbor: 0.992, spike_width: 100 }`, at setting 32768. Run 100 half-waves. Then run 400 more, and add 0.01 to `hertz` before each, as the test of a drift does.
   - Right answer: all 400 fire, as they do with just the spike or just the drift. NOTES.md says that it follows 1 Hz a second, and README.md that such a spike costs no half-waves.
   - What it did: 187 of the 400 were dark, and 148 to 250 with seeds 1 to 7. The spike has to be in a narrow band beside the crossing. At the worst point, one of 60 us cost 31. One of 30 us cost none, and nor did a drift of 0.5 Hz a second.
3. **A short power cut in dense noise can flash the lowest setting at full power, and fire twice in a half-wave, with no jump in phase.** It's rare.
   - Input: `Bench.new(World { hertz: 60.0 }, seed: 6885)`, at setting 1. Run 60 half-waves. Set `strays` to 20 and `has_power` to false, and run 22. Set `has_power` to true, and run 30. The mains keeps its phase and its frequency throughout.
   - Right answer: at most one firing in each half-wave, at about 7333 us, or none. The spec says so, and rule 1 allows more only for a jump in phase or a sudden change of frequency. README.md doesn't list this among the ways to a flash.
   - What it did: it stayed locked, and went on firing later and later once the mains was back. The 19th half-wave fired at 14 us and again at 8310 us. With seed 1080, five half-waves in a row fired in their first 220 us, which is full power. Of 200,000 seeds, 70 flashed and 11 fired twice.
   - Glitches do it too. With `spikes: 20.0` and `spike_width: 300` in place of the strays, 66 flashed and 6 fired twice. Seed 12 gave full power in all of the last 12 half-waves, and seed 10764 fired twice in the last.

### For the owner to decide
Each was seen, and the rules allow it or the caller is at fault, but it could hurt a user.
1. **One steady false pulse does no harm until the next power cut, and then the light never comes back.** A board gets that if a neighbor's spike is so short that its two edges make one interrupt. On own Board, with one lone pulse at a fixed point in every half-wave or every second one, a locked dimmer lost nothing. After a cut of 0.1 s it was dark for all of ten minutes, at each of 30 points and in either direction. NOTES.md says that locking needs a clean cycle, but README.md doesn't warn of this.
2. **A current sensor that's rarely wrong walks the floor up to half brightness.** On own Board, a filament at setting 5000 read as dark in one half-wave in 10,000, at random. Its floor was 10120 after an hour, 27528 after eight and 32768 after a day. With one in 1,000 it got there within the hour. The floor never falls again, and README.md says to save it.
3. **A lamp that's slow to strike is boosted, or counts as missing, during its own start.** These are on own Board, with a lamp of 0.45 and 0.2, a floor of 10000, a low of 1, a top of 60000, a start level of 42000 and setting 1.
   - One that draws nothing for its first 3 half-waves took 2.4 s to come down after a start of 10, and not 0.1 s.
   - One that takes 120 was reported missing in a start of 250, and lost its floor. From the next switch-on it blinked six times in 30 s, and learned no floor.
4. **One lost alarm stops the dimmer for good, and `rhythm()` still says `locked`.** On own Board, after one alarm was dropped, nothing fired in ten minutes of clean mains, nor after switching off and on, nor after a power cut. The Board is at fault, but no call on the Dimmer shows it.
5. **Restoring a floor from blank storage crashes the firmware.** `set_floor` with an Int that holds 65535 panics in the caller, while a bad setup or share is refused. `Floor.of` is the safe way, but README.md says to save and restore the floor without naming that, or the floor's range.
6. **Two changes to a simulator's World don't take effect as a caller might expect.** After `poll_interval` went from 60 s back to 2 ms, a fade didn't begin for 59 s. A lamp that replaces a lit one never has to start, so one of 0.9 and 0.2, which no setting can light, was lit in all of 1,000 half-waves.
