# dimmer
A driver for a flicker-free, leading-edge wall dimmer. It locks onto the noisy zero crossings of 45 to 65 Hz mains with an integer phase-locked loop, learns how lopsided the detector's delay is, fires the switch at the right instant, and learns the lowest level that the lamp can hold. An installer can fit it to a lamp with trims and a start, and firmware can turn the light down by a share while it's hot. The driver uses no heap and no floating point. A simulator comes with it, so you need no hardware to start.

Add it with `stet add DIR home/dimmer`. For a tour, build the demo with `stet build demo/main.stet -o tmp/demo`, and run `tmp/demo`.

## On the simulator
```stet
import home/dimmer/simulator { Bench, Lamp, World }

fn main() {
  led = Lamp { to_start: 0.3, to_hold: 0.22 }  // The shares of a half-wave that it needs.
  var bench = Bench.new(World { hertz: 60.0, spikes: 2.0, lamp: led })
  bench.dimmer.set_brightness(1)
  _ = bench.run(600)  // Five seconds, to lock and to learn the lamp.

  is_steady = bench.run(1200).all(half_wave => half_wave.is_lit)
  Console.print("floor {bench.dimmer.floor()}, steady: {is_steady}")
}
```

## On a board
Provide the `Board` port, and make three calls. A Dimmer drives one lamp. The detector's output has to be high for one half-wave and low for the next, `has_current` has to show a lit lamp within 200 us of a firing, and alarms have to be under 200 us late, or the lamp may never be learned.
```stet
import home/dimmer { Board, Dimmer, Edge, Micros }

// This stands in for your hardware.
type MyBoard { time: Micros = 0, alarm: Int? = none, firings: Int = 0 }

MyBoard is Board {
  fn now(self) -> Micros { @time }  // A timer that counts microseconds, and never wraps.
  fn set_alarm(edit self, at: Int) { @alarm = at }  // If `at` has passed, it's due at once.
  fn fire(edit self) { @firings += 1 }
  fn has_current(self) -> Bool { true }
}

fn main() {
  var light = Dimmer.new(200), board = MyBoard {}  // The detector's mean delay is 200 us.
  with Board = edit board { light.fade_to(40_000, 500) }

  for time in 0..1_000_000 {
    board.time = time
    if time % 10_000 == 200 {
      edge: Edge = if time % 20_000 == 200 { :rising } else { :falling }
      with Board = edit board { light.on_pulse(edge) }  // From the detector's interrupt.
    }

    if board.alarm is some(at) and at <= time {
      board.alarm = none
      with Board = edit board { light.on_alarm() }  // From the timer's interrupt.
    }

    if time % 1000 == 0 { with Board = edit board { light.poll() } }  // From the main loop.
  }

  Console.print("{light.rhythm().name} at {light.brightness()}, after {board.firings} firings")
}
```
Calls on one Dimmer mustn't overlap, so give both interrupts one priority, and mask them around the other calls.

| Call | What it does |
|-|-|
| `set_brightness(b)` | Sets the brightness, from 0 (off) to 65535, in steps that look even. |
| `fade_to(b, ms)` | Fades there from the present brightness. Asking again for the fade that's under way, with the same `b` and `ms`, leaves it on its course. |
| `poll()` | Moves a fade on, and learns from the lamp. Call it at least once in a half-wave. |
| `rhythm()` | Is `searching`, `settling` or `locked`. Locking takes 31 clean crossings. |
| `floor()`, `set_floor(f)` | Save and restore the lowest level that the lamp holds. For a new lamp, set 0. Check a saved one's range first (see below). |
| `is_lamp_missing()` | Says that no current flows, even at the boost's limit. That's half brightness, unless a setup has a higher start level or a lower top. A start's half-waves don't count. |
| `set_setup(s)`, `setup()`, `remove_setup()` | Give, read back and remove an installer's setup (see below). |
| `set_share(p)`, `share()` | Cut the level to `p` percent, from 10 to 100, and read that back (see below). |
| `brightness()`, `level()` | The setting, and the level that it now gives after any cut, leaving out any start or boost. |

Take care over these.
- **A lost alarm stops the dimmer.** Each alarm asks for the next, so after one that never comes, nothing fires again, and `rhythm()` can still say `locked`. Neither switching off and on nor a cut in the mains restarts it. A call of `on_alarm` that comes too soon does no harm, so a watchdog may make one.
- **A saved floor has to be checked against its range,** which is 0 to 32768. `set_floor` panics on any other number, such as the 65535 of blank storage. Write `set_floor(Floor.of(saved) else 0)`.
- **A current sensor that errs walks the floor up.** A lit lamp that reads as dark looks like a dropout, and the floor doesn't fall again by itself. With one wrong reading in 10,000, a filament's floor can reach half brightness in a day. Filter the sensor, or turn learning off.
- **A slow fade lags if it's sent again and again with the time that's left.** Each such request starts afresh from the whole step that the fade has reached. A fade from 0 to 10000 over 30 minutes, sent ten times a second, is still off after 10 minutes, though it ends on time. Send it once, or repeat the first duration.

A half-wave takes one pulse and three alarms. On x86-64, neither handler has a loop or a division, and no path through one is over 250 instructions, apart from the Board's own. Fades are worked out in `poll`, so that holds during a fade too. test/short_interrupts.py checks it on the machine code, and prints each handler's longest path. For times on your own machine, build and run bench/main.stet, which has given 20 to 60 ns for all of a half-wave's calls.

## Setting up a lamp
A *setting* is where the slider is, and a *level* is what the lamp is given. Both run from 0 to 65535, and with no setup they're the same, apart from the floor and the share. A setup spreads settings 1 to 65535 evenly over the levels that suit the lamp. Fades and `brightness()` stay in settings.

| In a `Setup` | Range | Default | What it is |
|-|-|-|-|
| `low` | 1 to `top` | 1 | The level of setting 1. |
| `top` | `low` to 65535 | 65535 | The level of setting 65535, and the most that the lamp is ever given. |
| `start_level` | 0 to `top` | 0 | The least that the lamp is given as it starts, and when it's found dark. |
| `start_length` | 0 to 250 | 0 | How many half-waves a start lasts. There's one at each switch-on, and after a power cut. |
| `is_learning` | | true | Whether the floor is learned and kept to. |

1. **Open the whole range.** Fit the lamp, and call `set_share(100)`, `set_floor(0)` and `set_setup(Setup { is_learning: false })`. Each setting is now its own level, and nothing is learned as you try the lamp. Always set up a lamp at a share of 100, since a lower one cuts the levels that you're trying. If the dimmer is hot, let it cool first.
2. **Find the top.** Slide up until the lamp gets no brighter, or takes as much power as you'll allow. Take `level()` for `top`.
3. **Find the low.** Slide down slowly until the lamp first blinks. Take `level()` for `low`, and add about 1000 to spare.
4. **Find the start.** Switch off, and on again at higher and higher settings, until the lamp lights with no delay. Take `level()` for `start_level`, and add about 1000, but stay within the top. A lamp that needs more than the top never lights. Try 10 for `start_length`, and more if the lamp goes out as the start ends. A lamp that's slow to strike should be lit for the start's last three half-waves, or it can take seconds to come down.
5. **Give the setup, and try it.** Switch off, and on at setting 1. The lamp should light at once, drop to its lowest glow and stay lit. Leave learning on, so that a lamp that ages is held up and the slider begins from its new floor at the next switch-on. Turn it off if a loose contact keeps raising the floor.
6. **Save it.** The dimmer stores nothing. At power-up, call `set_setup` and `set_floor` before you switch on, since a new setup ends a start.

```stet
import home/dimmer { Setup }
import home/dimmer/simulator { Bench, Lamp, World }

fn main() {
  var bench = Bench.new(World { lamp: Lamp { to_start: 0.45, to_hold: 0.2 } })
  setup = Setup { low: 10_000, top: 60_000, start_level: 42_000, start_length: 10 }
  bench.dimmer.set_setup(setup) catch _ { Log.line("that setup is out of range") }
  _ = bench.run(50)  // Half a second, to lock.

  bench.dimmer.set_brightness(1)
  is_steady = bench.run(1000).all(half_wave => half_wave.is_lit)
  Console.print("level {bench.dimmer.level()}, lit throughout: {is_steady}")
}
```
A setup that's out of range fails with `InvalidSetup`, and changes nothing. Nor does giving the same one again, so a radio may repeat it.

## Turning it down while it's hot
Call `set_share` with a whole percentage from 10 to 100, and with 100 once the dimmer has cooled. The level that the setting asks for is multiplied by the share, and rounded down. So it's a share of the level, and not of the watts. `level()` has the cut at once, and firings from the next half-wave to be planned. The user's slider and any fade carry on as they were.
```stet
import home/dimmer/simulator { Bench, World }

fn main() {
  var bench = Bench.new(World {})
  bench.dimmer.set_brightness(40_000)
  for percent in [50, 100] {  // It gets hot, and then cools.
    bench.dimmer.set_share(percent) catch _ { Log.line("that share is out of range") }
    _ = bench.run(100)
    light = bench.dimmer
    Console.print("share {light.share()}: setting {light.brightness()}, level {light.level()}")
  }
}
```
- A share that's out of range fails with `InvalidShare`, and changes nothing.
- A new dimmer has 100, and only `set_share` changes that. A share lasts through switching off, a power cut that the board outlives, and a change of setup.
- The cut stops at a setup's low level, or at 1 with no setup. It never takes a lamp below its floor.
- Starts and boosts aren't cut, so a lamp that they can start still lights, and an empty socket is still noticed. Giving a share isn't a switch-on, and doesn't end a start.

So a share isn't a limit on power (see below). If the dimmer stays too hot, switch it off.

## What's proved
These hold for any pulses, any alarms and any readings of the timer. They share four limits.
- **The estimate.** Crossings and half-waves are the dimmer's estimate of them. That it's near the true ones is only tested, and isn't so after a jump in phase, a lock onto a glitch, or noise that keeps the lock through a power cut. Telling a crossing's pulse from spikes, and measuring how early or late it came, are only tested too.
- **The lamp.** The rules are about the switch and the level, and not about whether the lamp is lit. Noticing that a lamp is dark, has dropped out or is missing, and that it does count as back in the end, is only tested.
- **The table.** A higher level never has a later firing time, in half-waves of one length. That each time gives the right brightness is only tested.
- **A firing that's already planned.** It keeps its time, unless the light is switched off. A half-wave is planned 400 us after its first crossing's pulse is due, and a new level, setup or share counts from the next one to be planned. With a pulse that comes over 400 us before its crossing, that can be a half-wave later than you'd expect.

"Where the rules stop", below, has the cases that a user could notice.

### Timing
- **At most one firing in a half-wave.** Between any two firings lies a crossing, at least 500 us from both. So it holds of true half-waves while the estimate is within 500 us of them.
- **No firing without the rhythm.** The switch fires only while the rhythm is locked, and never 60 ms or more after the last pulse. That noise and glitches alone can't make or keep a lock is only tested, and has limits.
- **A pulse outside the window does nothing.** Once there's an estimate, a pulse more than 400 us from its expected time changes nothing at all.
- **A clear crossing keeps the rhythm.** From 45 to 65 Hz, the rhythm is never lost at a crossing that's judged clear, which means that it had just the expected pulse.
- **Jitter is damped.** Once locked, a pulse moves the crossing by an eighth of its measured error, and the half-wave's length by a 64th, to within 2 us, however many pulses have gone missing. A crossing that's only inferred (see below) does the same, or moves nothing. How much of a long run of jitter reaches the light is only tested.
- **It fires when its level says.** While there's an estimate, an alarm is always asked for. Each half-wave that begins locked and on gets one at its level's firing time. The switch never fires before that. It does fire when the alarm comes, unless it's been switched off or isn't 500 us clear of the crossings.
- **Brighter is never later,** unless a floor, a start, a boost or the slider's bottom holds the dimmer setting up. Take two dimmers with the same share, setup and estimate, whose alarms are equally late. If both fire, the one that's set brighter fires no later, even during fades. That two dimmers on one mains keep the same estimate is only tested.

### Settings and fades
- **Off stays off.** The switch never fires while the brightness is 0. After `set_brightness(0)`, only `set_brightness` or `fade_to` can change that.
- **On keeps to the floor.** The lamp is given the highest of the slider's level after any cut, the floor, any boost and any start, up to a setup's top. With learning off, the floor is left out. With no setup, the slider's level is the setting, and neither a floor nor a boost is over half brightness.
- **A fade stays between its ends,** never turns back, and has arrived at the first `poll` after its time is up. A new one starts from where the last has got to, whether or not `poll` has been called. Its even pace is only tested.
- **Repeating a fade never changes the light.** A request with the same target and duration as the fade that's under way changes nothing at all. Any other starts afresh.

### A setup
- **A setup is accepted exactly when it's in range.** One that's refused, or is already in force, changes nothing at all. A new one, or a removal, ends any start or boost, and leaves the setting, a fade and the floor alone. Nothing else changes the setup.
- **The top caps the power.** In a half-wave that's planned with a setup, the switch never fires before the top level's time, whatever the setting, floor, start or boost.
- **The slider works all the way.** Setting s above 0 asks for the level bottom + (s - 1) x (top - bottom) / 65534, rounded down. The bottom is `low`, or the floor if that's higher and learning is on, but never over the top. It's worked out only at a switch-on, and when a new setup or a floor is given.
- **A start is as long as it says.** One begins at each switch-on, and when the rhythm is found. Each firing that's planned in it is at the start level or above, and only those firings use it up. After the last, the lamp is given `level()`, or any boost.

### A share
- **A share is accepted exactly when it's from 10 to 100.** One that's refused, or is already in force, changes nothing at all. A new one leaves the setting, a fade, a start, the floor and the slider's bottom alone. A new dimmer has 100, and nothing else changes the share.
- **A share cuts the level by just what it says.** `level()` is the slider's level x share / 100, rounded down. The cut stops at the setup's low level, or at 1 with no setup, and a floor still holds the level up. Starts and boosts aren't cut.
- **A share never takes the level to 0 or from 0, and a lower one never raises it.** That compares the level just before and just after `set_share`. The cut can still put a lamp out, which may then stay dark or be boosted above its old level.

### Learning the lamp
- **`set_floor` replaces the floor,** with a higher or a lower one. It ends any boost, but a missing lamp keeps its boost unless the slider's level is now as high. Otherwise the floor rises only for a dropout with learning on, and falls only as the lamp goes missing.
- **While the lamp counts as missing, it teaches nothing.** The floor stays at 0, or at what `set_floor` has given since, and no dropout is remembered. It's only back after 100 lit readings in a row, and no call but `poll` changes that count. That covers a lamp that's screwed into a socket that has been empty for about a second and a half with the light on, after any start. It doesn't cover one that's only being tightened.
- **Nothing is learned without the rhythm.** A `poll` then leaves the floor alone, ends any boost and forgets a single dropout.
- **A boost has limits.** It never passes the top, or the higher of half brightness and the start level. The rule for learning begins it no lower than the start level, and lets it down by at most 128 for each reading of the current. That `poll` then gives the lamp that boost, until a start or a setting ends it, is only tested.
- **A start waits for its lamp.** No reading from a start makes the lamp missing, counts toward that or lowers the floor. A `poll` that takes a lit one, with at most one of the start's firings left, ends any boost. That this is in time for the first half-wave after the start is only tested.
- **The current is only read 200 to 400 us after a firing,** and only if that firing was at most 200 us late. A reading is learned from at most once, and only if the crossings at both ends of its half-wave were clear or inferred.

### The work in a call
- Neither interrupt, nor any call that changes a Dimmer, hangs, allocates or panics, given a Board that doesn't.
- A pulse makes at most two calls of the Board, and an alarm at most three. The limit of 250 instructions is only tested, and only on x86-64.

## Where the rules stop
**A jump in phase can put several firings in a true half-wave.** The dimmer fires on its estimate through four silent crossings, so that a missed pulse doesn't blink the lamp, and a jump of over 400 us looks the same.
- A half-wave that's stretched gets a firing for each one that it stands in for, up to five. At 50 Hz and full brightness, it gets two once it's over 12 ms long, and at the lowest setting, 18.8 ms.
- One of the next four half-waves can get two, if the light is brightened just then or the frequency has dropped.
- After those, the rule holds again, unless something keeps the lock for longer. Noise that passes for crossings can, and so can a new frequency whose crossings drift through the window.
- Those firings are mistimed too. If the crossings come 1.3 ms early, the lowest setting flashes at full power for five half-waves. A setup's top can't cap a mistimed firing, here or after a lock onto a flip or a glitch.

**A short power cut in dense noise can, rarely, flash the lowest setting or fire twice in a half-wave.** Noise that passes for crossings can keep the lock and steer the estimate away, so that firings are mistimed once the mains is back, until the rhythm is lost. test/noisy_cuts.sh counts that at setting 1 on 60 Hz, for a cut of 22 half-waves in noise that goes on for 30 more. A flash is a firing before 4000 us, where it belongs at 7333.

| Noise in each half-wave | Cuts | With a flash | With two firings in a half-wave |
|-|-:|-:|-:|
| 20 stray pulses | 200,000 | 19 | 3 |
| 20 flips of 300 us | 200,000 | 24 | 1 |

**A floor, a start or a boost can put a dimmer setting ahead of a brighter one.** Each raises a lamp above its setting to keep it lit. The brighter setting fires later only while one of those is higher for the dimmer one than the brighter one's own level, or while the dimmer one's slider has a higher bottom. So the rule always holds for lamps that have the same floor and bottom, and no start or boost. With no setup, it always holds once the brighter one's level is half brightness or more.
- A boost comes only from a half-wave in which the lamp was dark. It's gone after at most 256 readings in a row of a lit lamp, or 512 with a start level over half brightness, and 100 more if the lamp was missing. Take two lamps that need 0.3 of a half-wave to start and 0.22 to hold, each with a floor of 12046, on 50 Hz. If they're switched on at 1 and at 15000, the first lights later and is let down later. So the brighter one fires later in 50 half-waves, by up to 71 us. While a boost is let down, one dimmer's firing can also get later during a fade up.
- A floor lasts. With such lamps and no saved floor, a dimmer at 1 learns one just over 12000. Another at 11500 never drops out, learns nothing, and goes on firing a little later.

**A lamp's needs come before a share.** A floor or a boost can hold the level at up to half brightness, and a start level or a low level at whatever the setup says.
- A lamp that can't hold the level after the cut goes out, and is boosted and learned as at a low setting. So it can blink a few times, and the floor is kept when the share goes back up. That floor can be above the level from before the cut: a lamp that needs 0.22 of a half-wave holds 11500, but a share of 90 puts it out, and it ends up at a floor of about 12000.
- No floor can stop the blinking if learning is off, or if the lamp needs over half brightness to hold. Such a lamp can blink for as long as the cut lasts, and its boosts can take more power than it took before the cut. Keep the setup's low level above what the lamp holds.
- With no higher start level, a boost stops at half brightness, whatever the setting was before the cut. So a lamp that needs more to start can stay dark under a cut, be reported missing and lose its floor. When the share goes back up, it lights only if the setting is high enough to start it, even if it was lit before the cut. Give such a lamp a setup with a start level.

**A spike right beside the crossing can be taken for it.** Of three pulses within 200 us of each other, the closer two count as the spike. So a neighboring dimmer that switches just there can shift the firing by twice its spike's width, or a little more. One spike of up to 100 us costs no half-waves, wherever it is, even in a drift of 1 Hz a second. A wider one that keeps coming within about 450 us of the crossing's pulse can blink the light or keep it off.

**Some chatter can't be told from having no mains.** Only the pulses within 400 us of the expected one are heard. If an end of that window splits a spike, what's left looks like spikes with no crossing. The dimmer then *infers* the crossing, if the window's other end shows that the detector's output has changed since the last half-wave. So chatter costs no half-waves if its spikes are up to 100 us wide and 200 us apart, it's over within 500 us, and it's the same at every crossing or every second one. That's only tested. These can blink the light or keep it off:
- Chatter that comes within 200 us of both ends of the window, or that lasts over 500 us. Three even spikes on one side of the crossing are still fine.
- Chatter that differs with the direction, so that the window splits a spike at its beginning and at its end by turns. That's just what steady spikes do with no mains.
- Any pulse of the chatter can be taken for the crossing, so the firing can be off by the chatter's length, and for a moment by half as much again. With over 1 ms of chatter, the lowest setting can give full power.

Nothing is inferred from two windows of spikes alone. But half of a spike can still pass for a crossing, so steady spikes can put off the dark in a power cut, usually by a few half-waves. A run of them that's over 400 us long can, rarely, keep the lock for good, in a cut or if a jump in phase puts it where the crossing was.

**A glitch has to be short, and clear of the crossings.** It's a flip of the detector's output for up to 600 us. With one in any or every half-wave, at least 1 ms from each crossing's pulse, the dimmer locks onto the true crossings within half a second. That's only tested.
- A flip that's over 600 us wide, or that's wider than a spike and within 900 us of a crossing's pulse, can spoil its half-wave for the search. Locking needs two half-waves in a row that aren't spoiled, so such a flip can keep the light off if it comes in every half-wave, or in a fixed pattern. A lock that's already made doesn't mind it, unless it comes within 400 us of the crossing's pulse.
- But if a flip is 900 us wide or more, and one end is within 600 us of a crossing's pulse, those two pulses are just like a glitch. With one in every half-wave, the dimmer locks onto the flip's far end, and fires that much early or late. The lowest setting can then give full power, for as long as the lock lasts, since a late firing lands at the beginning of the next half-wave.
- If stray pulses go on until the power comes back, a guess that they've made can settle on the glitch. With one stray in a half-wave, that happened after about one power cut in 25,000.
- With a detector at its very limit of 600 us from the mean, jitter can make a lock a little late, with or without glitches.

**A steady lone false pulse can keep the light off after a power cut.** A board gets one if a neighbor's spike is so short that its two edges make one interrupt. A lock that's already made doesn't mind it outside the window. But a search needs a whole cycle without one, so with one in every half-wave, or every second one, the rhythm isn't found again.

**A steady glitch can pass for mains that isn't there.** Once there's an estimate, a glitch's first and second pulses can be taken by turns for the crossings of a lopsided detector, and the switch goes on firing. Glitches alone never make that estimate. But with a glitch every half-wave and no mains:
- A lock can outlast the power cut, if the glitch's pulses come just where the crossings' were.
- Stray pulses can hide the glitch in the first few half-waves of a search, before it's seen to keep time. With one stray in a half-wave, that made a lock in about one search in 10,000.
- A flip of over 600 us isn't known for a glitch. With one stray in a half-wave, it makes a lock in a minute or two.

**Missing pulses can make a fast supply look like mains.** If two in three go missing for a whole cycle, a supply of 150 Hz is locked onto as 50 Hz.

## What's only tested
That it does lock and stay locked, how near the right instant it fires, how short the interrupts are, that the floor it finds is the right one for the lamp, and that a start lights it. The tests run it against the simulator, with jitter, spikes, chatter, glitches, missing pulses, a neighboring dimmer, drift, jumps in phase, power cuts, late alarms, fades, slow currents and lamps that drop out. They also compare the loop, the table and the fades with plain versions in floating point, and the rules for a setup and a share with a plain model. It hasn't been tried on real hardware. NOTES.md has the finer rules.
