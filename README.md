# dimmer
This package is the driver for a flicker-free, leading-edge wall dimmer on 45 to 65 Hz mains. Such a dimmer *fires* its switch partway through each half-wave, and the earlier it fires, the brighter the lamp is. The driver locks onto the rhythm of the zero crossings from a detector's noisy pulses, fires at the right instant, and learns the lowest level that the lamp can hold, which is its *floor*. It uses no heap and no floating point. A simulator comes with it, so you need no hardware to start.

## Try it
With this package in a folder named dimmer, make a program beside it.
```sh
stet new lights tool empty
cd lights
stet add ../dimmer home/dimmer
```
Put this in src/main.stet, and run it with `stet run src/main.stet`. It dims an LED lamp as far as it will go, on noisy mains.
```stet
import home/dimmer/simulator { Bench, Lamp, World }

fn main() {
  led = Lamp { to_start: 0.3, to_hold: 0.22 }  // The shares of a half-wave that it needs.
  var bench = Bench.new(World { hertz: 60.0, spikes: 2.0, lamp: led })
  bench.dimmer.set_brightness(1)
  _ = bench.run(600)  // Five seconds, to lock and to learn the lamp.

  is_steady = bench.run(1200).all(half_wave => half_wave.is_lit)
  Console.print("floor {bench.dimmer.floor()}, steady: {is_steady}")
}
```
It prints `floor 12161, steady: true`. For a longer tour, run `stet run demo/main.stet` in this package's folder.

## Run it on a board
Provide the `Board` port, and call `on_pulse`, `on_alarm` and `poll`. This program fades a lamp up, and prints `locked at 40000, after 70 firings`.
```stet
import home/dimmer { Board, Dimmer, Edge, Micros }

// This stands in for your hardware.
type MyBoard { time: Micros = 0, alarm: Int? = none, firings: Int = 0 }

MyBoard is Board {
  fn now(self) -> Micros { @time }  // A timer that counts microseconds, and never wraps.
  fn set_alarm(edit self, at: Int) { @alarm = at }  // If `at` has passed, it's due at once.
  fn fire(edit self) { @firings += 1 }
  fn has_current(self) -> Bool { true }
}

fn main() {
  var light = Dimmer.new(200), board = MyBoard {}  // The detector's mean delay is 200 us.
  with Board = edit board { light.fade_to(40_000, 500) }

  for time in 0..1_000_000 {
    board.time = time
    if time % 10_000 == 200 {
      edge: Edge = if time % 20_000 == 200 { :rising } else { :falling }
      with Board = edit board { light.on_pulse(edge) }  // From the detector's interrupt.
    }

    if board.alarm is some(at) and at <= time {
      board.alarm = none
      with Board = edit board { light.on_alarm() }  // From the timer's interrupt.
    }

    if time % 1000 == 0 { with Board = edit board { light.poll() } }  // From the main loop.
  }

  Console.print("{light.rhythm().name} at {light.brightness()}, after {board.firings} firings")
}
```
A Dimmer drives one lamp, and it needs these things from the board.
- Calls on one Dimmer mustn't overlap, so give both interrupts one priority, and mask them around the other calls.
- Call `poll` at least once in each half-wave. It moves fades on, and learns from the lamp.
- The detector's output has to be high for one half-wave and low for the next. Give `Dimmer.new` its mean delay, which may be up to 500 us either side of the crossing. Each direction may be up to 600 us from that mean, and the dimmer learns by how much.
- `has_current` has to show a lit lamp within 200 us of a firing, and alarms have to be under 200 us late. Otherwise a lamp may go on blinking, and never be learned.

## What's proved, and what's only tested
A *setting* is where the user's slider is, and a *level* is what the lamp is given. Both run from 0 (off) to 65535. A lamp that's found dark is *boosted* to a higher level until it lights, and is then let down slowly. An installer's *setup* can give a lamp a *start*, which is a few brighter half-waves at switch-on, and firmware can cut the level to a *share* while the dimmer is hot.

These are proved for any pulses, any alarms and any readings of the timer. Crossings and half-waves here are the dimmer's estimate of them, and a firing that's already planned keeps its time unless the light is switched off.
- **The switch fires at most once in a half-wave.** Between any two firings lies a crossing, at least 500 us from both.
- **It never fires while the rhythm is lost,** nor 60 ms or more after the last pulse, nor while the light is off. After `set_brightness(0)`, only `set_brightness` or `fade_to` can switch it on.
- **It fires when its level says.** Each half-wave that begins locked and on gets an alarm at its level's time. The switch never fires before that, and does fire when the alarm comes, unless it's been switched off or isn't 500 us clear of the crossings.
- **A pulse outside the window changes nothing.** Once there's an estimate, the *window* is the 400 us on either side of the expected pulse.
- **The lock is steady.** From 45 to 65 Hz, it's never lost at a crossing that's judged to have just the expected pulse. Once locked, a pulse moves the estimated crossing by at most an eighth of its measured error, and the half-wave's length by a 64th, to within 2 us.
- **A brighter setting never fires later,** between two dimmers with the same estimate, setup and share, whose alarms are equally late. The exception is while a lamp's needs hold the dimmer one up (see "Limits with lamps").
- **A lamp that's on is given the highest of its setting's level, its floor, any boost and any start,** but never more than a setup's top. A share cuts only the first of those, and with learning off the floor is left out. No floor is over half brightness, and nor is a boost, unless the start level is.
- **A fade stays between its ends,** never turns back, and has arrived at the first `poll` after its time is up. Repeating its target and duration while it's under way changes nothing.
- **A setup or a share is accepted exactly when it's in range,** and gives the levels that are described below. Giving a share never takes the level to 0 or from 0, and giving a lower one never raises it.
- **A start has as many firings as the setup says,** each at the start level or above, unless the light is switched off, the rhythm is lost or the setup changes. Being dark during a start never makes a lamp count as missing.
- **The floor only rises by itself when the lamp is seen to go out,** with learning on, and only falls by itself as the lamp goes missing. Nothing is learned without the rhythm, or from a lamp that counts as missing, and it takes 100 lit readings in a row to bring one back.
- **Neither interrupt hangs, allocates or panics,** and nor does any call that changes a Dimmer, given a Board that doesn't. A pulse makes at most two calls of the Board, and an alarm at most three.

The rest is only tested, mostly on the simulator, and also against plain models of the loop, the table of firing times, the fades and the rules for the level. **Nothing has been tried on real hardware.** These are the main things that rest on tests.
- The dimmer tells a crossing's pulse from false ones, and measures how late it came. It locks, stays locked and keeps its estimate near the true crossings, through jitter, spikes, glitches, missing pulses and a drift of 1 Hz a second. Two dimmers on one mains keep the same estimate, and noise alone doesn't make or keep a lock. "Limits with the mains" says where those stop.
- Each firing time gives the right brightness, and a fade's pace is even.
- The dimmer notices a lamp that's dark, missing or back, boosts it and lets it down, and finds the right floor for it. A start lights the lamp.
- On x86-64, neither interrupt has a loop or a division, or a path of over 250 instructions apart from the Board's own, even during a fade. test/short_interrupts.py checks that on the machine code.

To check it all, run `stet prove --thorough` and `stet test --thorough --scripts`. To time it, build and run bench/main.stet.

## The other calls
| Call | What it does |
|-|-|
| `set_brightness(b)` | Changes the setting, in steps that look even, and ends any fade. |
| `fade_to(b, ms)` | Fades from the present setting. Asking again with the same `b` and `ms` leaves a fade on its course. |
| `brightness()`, `level()` | Return the setting, and the level that it now gives, leaving out any start or boost. |
| `rhythm()` | Returns `searching`, `settling` or `locked`. Locking takes 31 clean crossings. |
| `floor()`, `set_floor(f)` | Save and restore the floor. After changing a lamp with the light off, set 0. |
| `is_lamp_missing()` | Says that no current has flowed for about a second, even with a full boost. The floor is then forgotten. |
| `set_setup(s)`, `setup()`, `remove_setup()` | Give, read back and remove a setup. |
| `set_share(p)`, `share()` | Give and read back a share. |

Switching off takes effect at once. Any other change of setting, floor, setup or share counts from the next half-wave to be planned, which happens 400 us after a crossing's pulse is due. So if your detector's pulse comes over 400 us before its crossing, a change can be a half-wave later than you'd expect.

### Setting up a lamp
With no setup, each setting is its own level, apart from the floor and the share. A setup spreads settings 1 to 65535 evenly from the slider's *bottom* to `top`. The bottom is `low`, or the floor if that's higher and learning is on.

| In a `Setup` | Range | Default | What it is |
|-|-|-|-|
| `low` | 1 to `top` | 1 | The level of setting 1. |
| `top` | `low` to 65535 | 65535 | The level of setting 65535, and the most that the lamp is ever given. |
| `start_level` | 0 to `top` | 0 | The least that the lamp is given as it starts, and when it's found dark. |
| `start_length` | 0 to 250 | 0 | How many half-waves a start lasts. There's one at each switch-on, and after a power cut. |
| `is_learning` | | true | Whether the floor is learned and kept to. |

A setup that's out of range fails with `InvalidSetup`, and changes nothing. Nor does giving the same one again, so a radio may repeat it.

1. **Open the whole range.** Let the dimmer cool, and call `set_share(100)`, `set_floor(0)` and `set_setup(Setup { is_learning: false })`.
2. **Find the top.** Slide up until the lamp gets no brighter, or takes as much power as you'll allow. Take `level()` for `top`.
3. **Find the low.** Slide down slowly until the lamp first blinks. Take `level()` for `low`, and add about 1000.
4. **Find the start.** Switch off, and on again at higher and higher settings, until the lamp lights with no delay. Take `level()` for `start_level`, and add about 1000, but stay within the top. A lamp that needs more than the top never lights. Try 10 for `start_length`, and more if the lamp isn't lit for the last three of those half-waves or goes out as they end.
5. **Give the setup, and switch on at setting 1.** The lamp should light at once, drop to its lowest glow and stay lit. Leave learning on, for when the lamp ages, unless a loose contact keeps raising the floor.
6. **Save it,** since the dimmer stores nothing. At power-up, call `set_setup` and `set_floor` before you switch on, because a new setup ends a start.

```stet
import home/dimmer { Setup }
import home/dimmer/simulator { Bench, Lamp, World }

fn main() {
  var bench = Bench.new(World { lamp: Lamp { to_start: 0.45, to_hold: 0.2 } })
  setup = Setup { low: 10_000, top: 60_000, start_level: 42_000, start_length: 10 }
  bench.dimmer.set_setup(setup) catch _ { Log.line("that setup is out of range") }
  _ = bench.run(50)  // Half a second, to lock.

  bench.dimmer.set_brightness(1)
  is_steady = bench.run(1000).all(half_wave => half_wave.is_lit)
  Console.print("level {bench.dimmer.level()}, lit throughout: {is_steady}")
}
```

### Turning it down while it's hot
Call `set_share` with a whole percentage from 10 to 100, and with 100 once the dimmer has cooled. Any other fails with `InvalidShare`, and changes nothing. The setting's level is multiplied by the share and rounded down, but not below a setup's `low`, or 1 with no setup. The slider and any fade carry on as they were.
```stet
import home/dimmer/simulator { Bench, World }

fn main() {
  var bench = Bench.new(World {})
  bench.dimmer.set_brightness(40_000)
  for percent in [50, 100] {  // It gets hot, and then cools.
    bench.dimmer.set_share(percent) catch _ { Log.line("that share is out of range") }
    _ = bench.run(100)
    light = bench.dimmer
    Console.print("share {light.share()}: setting {light.brightness()}, level {light.level()}")
  }
}
```

## Warnings
- **A lost alarm stops the dimmer,** since each alarm asks for the next. `rhythm()` can still say `locked`, and neither switching off and on nor a power cut restarts it. A call of `on_alarm` that comes too soon does no harm, so a watchdog may make one.
- **Check a saved floor's range.** `set_floor` panics on a number outside 0 to 32768, such as the 65535 of blank storage. Write `set_floor(Floor.of(saved) else 0)`.
- **A current sensor that errs walks the floor up.** With one wrong reading in 10,000, a filament's floor can reach half brightness in a day. A loose contact, or a bulb that's being tightened, can raise it too. Filter the sensor, call `set_floor(0)`, or turn learning off.
- **A slow fade lags if it's sent again and again with the time that's left.** A fade from 0 to 10000 over 30 minutes, sent ten times a second, is still off after 10 minutes, though it ends on time. Send it once, or repeat the first duration.
- **A share isn't a limit on power.** It's a share of the level and not of the watts, and a floor, a start, a boost or a setup's `low` can hold the level above it. If the dimmer stays too hot, switch it off.
- **A simulated lamp that replaces a lit one never has to start.** It only has to hold, so even one that no setting could light stays lit. To test its start, leave the socket empty for a half-wave first.

## Limits with lamps
**A lamp's needs can put a dimmer setting ahead of a brighter one.** That happens only while the dimmer one's floor, start or boost is above the brighter one's level, or its slider has a higher bottom. These examples are of two LED lamps that are alike.
- A boost is gone a few seconds after the lamp lights. If the two are switched on at 1 and at 15000, the first lights later and is let down later, so it's ahead for 50 half-waves, by up to 71 us. A lamp that's being let down can also get dimmer during a fade up.
- A floor lasts. A lamp at 1 learns one just over 12000, while one at 11500 never goes out, learns nothing and fires a little later.

**A share can put a lamp out.** It's then boosted and learned as at a low setting, so it blinks a few times, and keeps a floor that can be above the level from before the cut. If learning is off, or it needs over half brightness to hold, it can blink for as long as the cut lasts, and take more power than it did before. Keep the setup's `low` above what the lamp holds.

**A lamp that needs over half brightness to start needs a start level.** Without one, it stays dark at a low setting or share, is reported missing and loses its floor. Even if it was a cut that put it out, it lights again only once the level is high enough to start it.

## Limits with the mains
A *spike* is a flip of the detector's output that comes back within 200 us, and a *glitch* is a longer one that comes back within 600 us. A *stray* is a lone false pulse. When the estimate is wrong, firings are mistimed, and a setup's top can't cap them.

**A jump in phase can flash the lamp, or put several firings in a true half-wave.** The dimmer fires on its estimate through four silent crossings, so that a missed pulse doesn't blink the lamp, and a jump of over 400 us looks the same.
- If the crossings come 1.3 ms early, the lowest setting flashes at full power for five half-waves.
- A half-wave that's stretched gets a firing for each one that it stands in for, up to five. At 50 Hz and full brightness, it gets two once it's over 12 ms long.
- One of the next four can get two, if the light is brightened just then or the frequency has dropped. That can go on for longer if noise keeps the lock, or a new frequency drifts through the window.

**A short power cut in dense noise can, rarely, do the same,** since noise can keep the lock and steer the estimate away. test/noisy_cuts.sh counts that at setting 1 on 60 Hz, for a cut of 22 half-waves in noise that goes on for 30 more. A flash is a firing before 4000 us, where it belongs at 7333.

| Noise in each half-wave | Cuts | With a flash | With two firings in a half-wave |
|-|-:|-:|-:|
| 20 strays | 200,000 | 19 | 3 |
| 20 flips of 300 us | 200,000 | 24 | 1 |

**A spike right beside the crossing can be taken for it.** A neighboring dimmer that switches just there can shift the firing by a little over twice its spike's width. One spike of up to 100 us costs no half-waves. A wider one that keeps coming within about 450 us of the crossing's pulse can blink the light or keep it off.

**Some chatter can't be told from having no mains.** A run of spikes at the crossing costs no half-waves if they're up to 100 us wide and 200 us apart, it's over within 500 us, and it's the same at every crossing or every second one. Three even spikes on one side of the crossing are fine too.
- Chatter can blink the light or keep it off if it lasts longer, reaches over 200 us both before and after the expected pulse, or comes before it in one direction and after it in the other.
- The firing can be off by the chatter's length, and for a moment by half as much again. With over 1 ms of it, the lowest setting can give full power.

**A glitch has to be clear of the crossings.** With one in any or every half-wave, at least 1 ms from each crossing's pulse, the dimmer locks within half a second. Jitter can make that a little later, if the detector is at its very limit.
- A flip that's over 600 us wide, or a glitch within 900 us of a crossing's pulse, can keep the dimmer from locking if it comes in every half-wave or in a fixed pattern. A lock that's already made doesn't mind it outside the window.
- If every half-wave has a flip of 900 us or more, with one end within 600 us of a crossing's pulse, the dimmer locks onto its far end. The lowest setting can then give full power for as long as the lock lasts.
- If strays go on until the power comes back, the dimmer can lock onto the glitch. With one stray in a half-wave, that happened after about one power cut in 25,000.

**A steady stray can keep the light off after a power cut.** A board gets one if a neighbor's spike is so short that its two edges make one interrupt. With one in every half-wave, or every second one, a lock lasts but is never found again.

**Steady noise can keep the switch firing with no mains.**
- Steady spikes can put off the dark in a power cut, usually by a few half-waves. A run of them that's over 400 us long can, rarely, keep the lock for good, in a cut or if a jump in phase puts it where the crossing was.
- A glitch in every half-wave can keep the lock through a cut, if it comes just where the crossings' pulses did.
- Glitches alone never make a lock. But with one stray in a half-wave as well, a steady glitch made one in about one search in 10,000, and a steady flip of over 600 us makes one in a minute or two.

**A fast supply can pass for mains.** One outside about 43 to 67 Hz leaves the light off. But if its pulses go missing, 150 Hz is locked onto as 50 Hz, and the lock lasts. That takes an hour or two with 2% missing, and about a minute with 10%. A lock also outlasts a switch to an exact odd multiple of its frequency, in phase.

NOTES.md has the finer rules.
