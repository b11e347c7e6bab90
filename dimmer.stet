// A driver for a leading-edge wall dimmer, which switches a lamp on partway through each half-wave.
//
// Provide a Board, call `on_pulse` and `on_alarm` from its two interrupts, and call `poll` from the
// main loop. Calls on one Dimmer mustn't overlap, so give both interrupts one priority, and mask
// them around any other call.

pub module

import ./driver/curve { Phase, firing_time, phase_of }
import ./driver/fade { Fade }
import ./driver/gate { Gate }
import ./driver/pll
import ./driver/pulse { Pulse }
import ./driver/tracker { Tracker }

must not panic

pub type Micros = pulse.Micros
pub type Edge = pulse.Edge
pub type Brightness = curve.Brightness
pub type DetectorDelay = pll.DetectorDelay
pub type Rhythm = tracker.Rhythm

pub const full_brightness = curve.full_brightness

// The hardware that the driver runs on.
pub port Board {
  // Reads a timer that counts microseconds, and never wraps.
  now() readonly -> Micros

  // Asks for one call of `on_alarm` at this time, or at once if it has passed. This replaces any
  // earlier request.
  set_alarm(at: Int)

  // Sends the switch a short pulse. It then conducts until its current stops.
  fire()
}

// What the next alarm is for.
type Stage = close_window | fire(Int)

pub type Dimmer {
  // The interrupts' own state.
  tracker: Tracker,
  gate: Gate,
  stage: Stage,

  // What the main loop has worked out for them.
  level: Brightness,
  phase: Phase,

  // The main loop's own state.
  fade: Fade,

  // The setting, or how far a fade had got at the last `poll`.
  pub readonly brightness: Brightness,
}
  claim @phase == phase_of(@level)
  claim @stage is :close_window or @tracker.rhythm() is :locked

// Makes a dimmer that's off. `detector_delay` is how long after a crossing the detector's pulse
// comes, in microseconds, as the mean of its two directions.
pub fn Dimmer.new(detector_delay: DetectorDelay) -> Dimmer {
  Dimmer {
    tracker: Tracker.new(detector_delay),
    gate: Gate.new(),
    stage: :close_window,
    level: 0,
    phase: phase_of(0),
    fade: Fade.steady(0),
    brightness: 0,
  }
}

// The switch fires only while this is `locked`.
pub fn Dimmer.rhythm(self) -> Rhythm { @tracker.rhythm() }

// Changes the brightness from the next half-wave on, and ends any fade. Off takes effect at once.
pub fn Dimmer.set_brightness(edit self, brightness: Brightness) {
  @fade = Fade.steady(brightness)
  @show(brightness)
}

// Starts a fade from the present brightness, in place of any other fade.
pub fn Dimmer.fade_to(edit self, target: Brightness, duration_ms: u32) uses Board {
  now = Board.now()
  @fade = Fade.new(@brightness, target, now, duration_ms)
  @show(@fade.at(now))
}

// Does the work that's kept out of the interrupts. Call it at least once in each half-wave, or a
// fade will move in larger steps. The switch fires on time whether it's called or not.
pub fn Dimmer.poll(edit self) uses Board { @show(@fade.at(Board.now())) }

fn Dimmer.show(edit self, brightness: Brightness) {
  @brightness = brightness
  @level = brightness
  @phase = phase_of(brightness)
}

// Call this when the detector's output changes, with the direction that it changed in.
pub fn Dimmer.on_pulse(edit self, edge: Edge) uses Board {
  claim Board.fire never called

  was_searching = @tracker.rhythm() is :searching
  @tracker.hear(Pulse { edge, at: Board.now() })
  if was_searching { @set_alarm() }
}

// Call this when the alarm goes off. A call that comes too soon does no harm.
pub fn Dimmer.on_alarm(edit self) uses Board {
  claim before Board.fire() { old @rhythm() is :locked and old @level > 0 }

  now = Board.now()
  match @stage {
    :close_window => @close_window(now)
    :fire(at) => if now >= at { @fire(now) }
  }

  @set_alarm()
}

fn Dimmer.close_window(edit self, now: Micros) {
  proved require @stage is :close_window

  if not @tracker.close_window(now) or @level == 0 { return }
  if @tracker.rhythm() is :locked and @tracker.half_wave() is some(wave) {
    @stage = :fire(firing_time(wave, @phase))
  }
}

fn Dimmer.fire(edit self, now: Micros) {
  @stage = :close_window
  if @level > 0 and @tracker.half_wave() is some(wave) and @gate.admit(wave, now) { Board.fire() }
}

fn Dimmer.set_alarm(self) {
  match @stage {
    :close_window => if @tracker.window_closes_at() is some(at) { Board.set_alarm(at) }
    :fire(at) => Board.set_alarm(at)
  }
}
