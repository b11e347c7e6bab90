// A driver for a leading-edge wall dimmer, which switches a lamp on partway through each half-wave.
//
// Provide a Board, call `on_pulse` and `on_alarm` from its two interrupts, and call `poll` from the
// main loop. Calls on one Dimmer mustn't overlap, so give both interrupts one priority, and mask
// them around any other call.

pub module

import ./driver/curve { firing_time }
import ./driver/fade { Fade }
import ./driver/feedback { Feedback }
import ./driver/gate { Firing, Gate }
import ./driver/lamp { Lamp, boost_limit }
import ./driver/output { Output }
import ./driver/pll
import ./driver/pulse { Pulse }
import ./driver/setup { Trims }
import ./driver/share { full_share }
import ./driver/slider { Slider }
import ./driver/start { Start }
import ./driver/tracker { Tracker }

pub type Micros = pulse.Micros
pub type Edge = pulse.Edge
pub type Brightness = curve.Brightness
pub type DetectorDelay = pll.DetectorDelay
pub type Floor = lamp.Floor
pub type Rhythm = tracker.Rhythm
pub type Setup = setup.Setup
pub type Share = share.Share

// A setup needs 1 <= low <= top <= 65535, a start level from 0 to top, and a length from 0 to 250.
pub data InvalidSetup {}

// A share has to be from 10 to 100.
pub data InvalidShare {}

pub const full_brightness = curve.full_brightness

// How long the current takes to settle after a firing, in microseconds.
const settling_time = 200

// If a firing or its sample is later than this, the current doesn't show what the level does.
const max_lateness = 200

// The hardware that the driver runs on.
pub port Board {
  // Reads a timer that counts microseconds, and never wraps.
  now() readonly -> Micros

  // Asks for one call of `on_alarm` at this time, or at once if it has passed. This replaces any
  // earlier request.
  set_alarm(at: Int)

  // Sends the switch a short pulse. It then conducts until its current stops.
  fire()

  // Says whether current is flowing through the lamp.
  has_current() readonly -> Bool
}

// What the next alarm is for.
type Stage = close_window | fire(Plan) | sample(Fired)

// When this half-wave's firing is due, and which level it's for.
type Plan { due_at: Int, level: Brightness } where due_at <= 2 * pulse.max_time

// When the switch really fired for that level.
type Fired { at: Micros, level: Brightness }

pub type Dimmer {
  // The interrupts' own state.
  tracker: Tracker,
  gate: Gate,
  stage: Stage,
  feedback: Feedback,

  // The main loop begins or ends this too.
  start: Start,

  // The main loop's, of which the interrupts read only `output`.
  fade: Fade,
  output: Output,
}
  // A firing is only planned or sampled while the rhythm is locked.
  claim @stage is :close_window or @tracker.rhythm() is :locked

  // No start is longer than the setup says.
  claim @start.firings_left <= @output.slider.trims().start_length

  // A firing is planned for the instant that its level calls for.
  claim if @stage is :fire(plan) { @due_at(plan.level) == plan.due_at }

  // A sample follows the latest firing, and only if that was on time, after a crossing that was
  // heard.
  claim if @stage is :sample(fired) {
    @fired_at() == fired.at
      and @tracker.heard_crossing()
      and @due_at(fired.level) is some(due)
      and due <= fired.at <= due + 200
  }

  // Only an alarm fires the switch, and only a pulse counts as hearing from the mains.
  claim every pub method except [on_alarm] {
    Board.fire never called and identical(@gate, old @gate)
  }

  claim every pub method except [on_pulse] {
    @tracker.heard_at() is none or @tracker.heard_at() == (old @tracker).heard_at()
  }

  // The main loop can't disturb the timing, and an interrupt can't change the light.
  claim every pub method except [on_pulse, on_alarm] {
    identical(@tracker, old @tracker) and Board.set_alarm never called
  }

  claim every pub method except [
    set_setup,
    remove_setup,
    set_floor,
    set_share,
    set_brightness,
    fade_to,
    poll,
  ] { identical(@output, old @output) }

  // Only `set_brightness` and `fade_to` switch the light on.
  claim every pub method except [set_brightness, fade_to] {
    identical(@fade, old @fade) and if (old self).is_off() { @is_off() }
  }

  // Only an alarm changes the plan, reads the current or passes on a reading.
  claim every pub method except [on_alarm] {
    @stage == old @stage
      and @start.covers_half_wave() == (old @start).covers_half_wave()
      and Board.has_current never called
      and @feedback.pending == old @feedback.pending
      and (@feedback.ready is none or @feedback.ready == old @feedback.ready)
  }

  // A setup only comes and goes by hand.
  claim every pub method except [set_setup, remove_setup] { @setup() == old @setup() }

  // Only the caller changes the share.
  claim every pub method except [set_share] { @share() == old @share() }

  // Each switch-on works out the slider's bottom, and begins a start.
  claim every pub method {
    if old @brightness() == 0 and @brightness() > 0 {
      @has_fresh_bottom()
        and @start.firings_left == @trims().start_length
        and not @start.counts_firing()
    }
  }

  // In between, nothing that's learned moves the bottom, and no setting or fade disturbs the start.
  claim every pub method except [set_setup, remove_setup, set_floor] {
    (old @brightness() == 0 and @brightness() > 0) or @bottom() == (old self).bottom()
  }

  claim every pub method except [set_setup, remove_setup, on_alarm] {
    (old @brightness() == 0 and @brightness() > 0) or @start == old @start
  }

  // Only the current shows whether there's a lamp. No other call finds or loses one, or disturbs
  // the count toward its being back.
  claim every pub method except [poll] {
    @is_lamp_missing() == old @is_lamp_missing() and @lit_run() == (old self).lit_run()
  }

  // A floor or a boost only comes by hand, or from what the lamp does.
  claim every pub method except [set_floor, poll] {
    @floor() == old @floor() and @boost() <= (old self).boost()
  }

// Makes a dimmer that's off. `detector_delay` is how long after a crossing the detector's pulse
// comes, in microseconds, as the mean of its two directions.
pub fn Dimmer.new(detector_delay: DetectorDelay) -> Dimmer {
  claim result.is_off() and result.floor() == 0 and result.rhythm() is :searching
  claim result.setup() is none and result.share() == 100

  Dimmer {
    tracker: Tracker.new(detector_delay),
    gate: Gate.new(),
    stage: :close_window,
    feedback: Feedback.new(),
    start: Start.new(0),
    fade: Fade.steady(0),
    output: Output.new(Lamp.new(0), Slider.new(none, 0), full_share, 0),
  }
}

// The switch fires only while this is `locked`.
pub fn Dimmer.rhythm(self) -> Rhythm { @tracker.rhythm() }

// The setting, or how far a fade had got at the last `poll`. A new fade updates it too.
pub fn Dimmer.brightness(self) -> Brightness { @output.brightness }

// The level that the setting and the share now give, leaving out any start or boost. At a share of
// 100, it can be taken for a trim.
pub fn Dimmer.level(self) -> Brightness {
  claim result
    == if @brightness() == 0 {
      0
    } else if @setup() is some(given) {
      on_slider = @bottom() + (@brightness() - 1) * (given.top - @bottom()) / 65_534
      asked = max(on_slider * @share() / 100, given.low)
      min(max(asked, if given.is_learning { @floor() } else { 0 }), given.top)
    } else {
      max(max(@brightness() * @share() / 100, 1), @floor())
    }

  // It's what the lamp is given, once any start or boost is over.
  claim result <= @driven_level()
  claim if @boost() == 0 and not @is_starting() { result == @driven_level() }

  @output.steady_level()
}

// The setup that's in force, as it was given.
pub fn Dimmer.setup(self) -> Setup? { try @output.slider.setup }

// Fits the dimmer to a lamp from the next half-wave to be planned. It ends any start or boost,
// unless it's the setup that's already in force.
pub fn Dimmer.set_setup(edit self, new_setup: Setup) fails InvalidSetup {
  claim succeeds
    == (1 <= new_setup.low <= new_setup.top <= 65_535
      and 0 <= new_setup.start_level <= new_setup.top
      and 0 <= new_setup.start_length <= 250)

  claim @brightness() == old @brightness()
  claim if fails or old @setup() == new_setup {
    identical(self, old self)
  } else {
    @setup() == new_setup and @has_fresh_bottom() and @boost() == 0 and not @is_starting()
  }

  @change_setup(Trims.of(new_setup) else fail InvalidSetup {})
}

// Goes back to having no setup from the next half-wave to be planned, and ends any start or boost
// if it had one.
pub fn Dimmer.remove_setup(edit self) {
  claim @setup() is none and @brightness() == old @brightness()
  claim if old @setup() is none {
    identical(self, old self)
  } else {
    @boost() == 0 and not @is_starting()
  }

  @change_setup(none)
}

fn Dimmer.change_setup(edit self, trims: Trims?) {
  if trims == @output.slider.setup { return }
  var lamp = @output.lamp
  lamp.end_boost()
  @start.end()
  @output = Output.new(lamp, Slider.new(trims, lamp.floor), @share(), @brightness())
}

// The percentage of its level that the setting is given.
pub fn Dimmer.share(self) -> Share { @output.share }

// Cuts the level to this percentage from the next half-wave to be planned, but not below a setup's
// low level or the lamp's floor. The setting and any fade carry on as they were, and starts and
// boosts aren't cut.
pub fn Dimmer.set_share(edit self, percent: Int) fails InvalidShare {
  claim succeeds == (10 <= percent <= 100)
  claim if fails or old @share() == percent {
    identical(self, old self)
  } else {
    @share() == percent
  }

  // It never switches the light on or off.
  claim @brightness() == old @brightness()
  claim (@driven_level() == 0) == ((old self).driven_level() == 0)

  // A lower share never gives a higher level, with or without any start or boost.
  claim if @share() <= old @share() {
    @level() <= old @level() and @driven_level() <= (old self).driven_level()
  } else {
    @level() >= old @level() and @driven_level() >= (old self).driven_level()
  }

  // It takes nothing from what the lamp needs.
  claim @brightness() == 0 or @driven_level() >= (old self).held_level()
  claim @boost() == (old self).boost() or @asked_level() >= (old self).boost()

  new_share = Share.of(percent) else fail InvalidShare {}
  @output = Output.new(@output.lamp, @output.slider, new_share, @brightness())
}

// The lowest level that the lamp is known to hold. While it's on, it's given no less, unless a
// setup's top is lower or its learning is off.
pub fn Dimmer.floor(self) -> Floor { @output.lamp.floor }

// Restores a floor that was saved, in place of all that was learned. For a new lamp, pass 0. A lamp
// that's missing stays so, and keeps its boost.
pub fn Dimmer.set_floor(edit self, floor: Floor) {
  claim @floor() == floor and @brightness() == old @brightness()
  claim if old @is_lamp_missing() {
    @boost() == if @asked_level() < (old self).boost() { (old self).boost() } else { 0 }
  } else {
    identical(@output.lamp, Lamp.new(floor))
  }

  // Nothing of the old floor is left to keep the light too bright.
  claim @has_fresh_bottom()
  claim if @setup() is none {
    asked = max(@brightness() * @share() / 100, 1)
    @driven_level() == if @brightness() == 0 { 0 } else { max(max(asked, floor), @boost()) }
  }

  var lamp = @output.lamp
  lamp.set_floor(floor)
  @output = Output.new(lamp, Slider.new(@output.slider.setup, floor), @share(), @brightness())
}

// Whether the lamp has drawn no current for about a second, even at the boost's limit. The time in
// a start isn't counted.
pub fn Dimmer.is_lamp_missing(self) -> Bool { @output.lamp.is_missing() }

// Changes the brightness from the next half-wave to be planned, and ends any fade. Off takes effect
// at once.
pub fn Dimmer.set_brightness(edit self, brightness: Brightness) {
  claim @brightness() == brightness and @fade.from == brightness and @fade.to == brightness

  // Only off, or a setting that's as bright after the cut, ends a boost.
  claim @boost() == (old self).boost()
    or (@boost() == 0 and (brightness == 0 or @asked_level() >= (old self).boost()))

  @fade = Fade.steady(brightness)
  @drive(@output.lamp, brightness)
}

// Starts a fade from the present brightness. It replaces any other, from where that has got to now.
// But a fade that's under way, with this target and this duration, is left on its course.
pub fn Dimmer.fade_to(edit self, target: Brightness, duration_ms: u32) uses Board {
  claim @fade.to == target and @fade.duration_ms == duration_ms
  claim last Board.now() returned now
    and if (old self).is_fading_to(target, duration_ms, now) {
      identical(self, old self)
    } else {
      @fade.start == now
        and @fade.from == (old @fade).at(now)
        and @brightness() == if duration_ms == 0 { target } else { @fade.from }
    }

  now = Board.now()
  if @fade.to == target and @fade.duration_ms == duration_ms and not @fade.is_over(now) { return }
  @fade = Fade.new(@fade.at(now), target, now, duration_ms)
  @drive(@output.lamp, @fade.at(now))
}

// Does the work that's kept out of the interrupts. Call it at least once in each half-wave, or
// fades get coarser and learning slower. The switch fires on time whether it's called or not.
pub fn Dimmer.poll(edit self) uses Board {
  // A fade is brought up to the present.
  claim last Board.now() returned now and @brightness() == @fade.at(now)

  // The lamp learns from the reading that's ready, by the setup that's in force. A reading counts
  // once, so one dropout can't pass for two.
  claim before Lamp.learn(_, reading, trims) {
    old @feedback.ready == reading and trims == (old self).trims()
  }

  claim @feedback.ready is none and Lamp.learn.calls.size <= 1

  // The floor only rises for a dropout, with learning on. It only falls as the lamp goes missing,
  // and is then forgotten.
  claim if @floor() > old @floor() {
    old @feedback.ready?.outcome == :dropped and @trims().is_learning
  }

  claim if @is_lamp_missing() and not old @is_lamp_missing() {
    @floor() == 0
  } else {
    @floor() >= old @floor()
  }

  // A boost only rises for a half-wave that was dark.
  claim if @boost() > (old self).boost() {
    old @feedback.ready is some(seen) and seen.outcome != :lit
  }

  // A lamp that's being screwed in teaches nothing, so any floor that's been given is kept. It's
  // only back once it has been lit for 100 half-waves in a row.
  claim if old @is_lamp_missing() {
    @floor() == old @floor()
      and (@is_lamp_missing()
        or ((old self).lit_run() == 99 and old @feedback.ready?.outcome == :lit))
  }

  claim if old @feedback.ready is some(seen) and seen.outcome != :lit {
    @lit_run() == 0
  } else {
    @lit_run() <= (old self).lit_run() + Int(old @feedback.ready is not none)
  }

  // A start never loses the lamp or its floor. If the lamp is lit as it ends, no boost outlasts it.
  claim if old @feedback.ready is some(seen) and seen.is_in_start {
    @floor() >= old @floor()
      and (old @is_lamp_missing() or not @is_lamp_missing())
      and if seen.outcome is :lit and old @start.firings_left <= 1 { @boost() == 0 }
  }

  // Without the rhythm, the mains may be what failed, so nothing is held against the lamp.
  claim if @rhythm() is not :locked {
    @floor() == old @floor()
      and @is_lamp_missing() == old @is_lamp_missing()
      and @output.lamp.has_clean_record()
  }

  var lamp = @output.lamp
  latest = @feedback.take_reading()
  if @rhythm() is not :locked {
    // Noise can pass for the first crossings of a power cut, in which any lamp is dark.
    lamp.clear_record()
  } else if latest is some(reading) {
    lamp.learn(reading, @output.slider.trims())
  }

  lamp.end_boost_with(@start, @feedback.last_taken)
  @drive(lamp, @fade.at(Board.now()))
}

// A floor that's learned only moves the slider's bottom at a switch-on, so the light doesn't jump.
fn Dimmer.drive(edit self, take lamp: Lamp, brightness: Brightness) {
  proved require lamp.boost <= boost_limit(@output.slider.trims())

  if @brightness() == 0 and brightness > 0 {
    @output = Output.new(lamp, Slider.new(@output.slider.setup, lamp.floor), @share(), brightness)
    @start.restart(@output.slider.trims().start_length)
  } else {
    @output.update(lamp, brightness)
  }
}

// Call this when the detector's output changes, with the direction that it changed in.
pub fn Dimmer.on_pulse(edit self, edge: Edge) uses Board {
  // A pulse outside the window changes nothing at all.
  claim every Board.now() returned now {
    if (old @tracker).expected_at() is some(expected) and (now - expected).abs() > 400 {
      identical(self, old self) and Board.set_alarm never called
    }
  }

  // The mains only counts as heard from at the time of a pulse.
  claim every Board.now() returned now {
    @tracker.heard_at() == (old @tracker).heard_at() or @tracker.heard_at() == now
  }

  // However slow the board is, there's little to wait for.
  claim Board.now.calls.size == 1 and Board.set_alarm.calls.size <= 1

  // A pulse can't replace an alarm that's been asked for.
  claim old @rhythm() is :searching or Board.set_alarm never called

  // The pulse that ends a search asks for the first one.
  claim if old @rhythm() is :searching and @tracker.expected_at() is some(expected) {
    last Board.set_alarm(at) returned _ and at == expected + 401
  }

  was_searching = @tracker.rhythm() is :searching
  @tracker.hear(Pulse { edge, at: Board.now() })
  if was_searching { @set_alarm() }
}

// Call this when the alarm goes off. A call that comes too soon does no harm.
pub fn Dimmer.on_alarm(edit self) uses Board {
  // The switch only fires with the rhythm locked and the light on. Whatever the tracker believes,
  // it never fires 60 ms after the last pulse.
  claim before Board.fire() {
    old @rhythm() is :locked
      and old @brightness() > 0
      and last Board.now() returned now
      and (old @tracker).heard_at() is some(at)
      and now < at + 60_000
  }

  // It fires at most once in a half-wave, since each firing goes in the gate's list, which has a
  // crossing between any two.
  claim if Board.fire never called {
    identical(@gate, old @gate)
  } else {
    last Board.now() returned now
      and (old @tracker).half_wave() is some(wave)
      and @gate.firings == old @gate.firings + [Firing { at: now, next_crossing: wave.end }]
  }

  // Each half-wave that begins with the light on and the rhythm locked has a firing planned at its
  // level. With a setup, none is planned above the top.
  claim if @half_wave() != (old self).half_wave() and @rhythm() is :locked and @brightness() > 0 {
    @stage is :fire(plan) and plan.level == @driven_level()
  }

  claim if @stage is :fire(plan) and @stage != old @stage and @setup() is some(given) {
    plan.level <= given.top
  }

  // The switch never fires before the plan's time, and until then nothing changes. It does fire
  // then, unless it's been switched off or isn't clear of the crossings.
  claim before Board.fire() {
    old @stage is :fire(plan) and last Board.now() returned now and now >= plan.due_at
  }

  claim every Board.now() returned now {
    if old @stage is :fire(plan) {
      if now < plan.due_at {
        identical(self, old self)
      } else if @brightness() > 0 and (old self).is_clear_at(now) {
        Board.fire.calls.size == 1
      }
    }
  }

  // Each stage asks for its alarm, or the dimmer would stop.
  claim match @stage {
    :fire(plan) => last Board.set_alarm(at) returned _ and at == plan.due_at
    :sample(fired) => last Board.set_alarm(at) returned _ and at == fired.at + 200
    :close_window => if @tracker.expected_at() is some(expected) {
      last Board.set_alarm(at) returned _ and at == expected + 401
    }
  }

  // Finding the rhythm begins a start. Each firing that's planned in a start is at its level or
  // above, and only those firings use it up.
  claim if old @rhythm() is :locked {
    used = if (old @start).counts_firing() { Board.fire.calls.size } else { 0 }
    @start.firings_left == old @start.firings_left - used
  } else if @rhythm() is :locked {
    @start.firings_left == @trims().start_length
  }

  claim if @stage is :fire(plan) and @stage != old @stage {
    @start.counts_firing() == @is_starting()
      and @start.covers_half_wave() == @is_starting()
      and if @is_starting() { plan.level >= @trims().start_level }
  }

  // Whether a half-wave was planned in a start is kept until its reading, which says so.
  claim if old @stage is not :close_window {
    @start.covers_half_wave() == (old @start).covers_half_wave()
      and if Board.has_current.calls.size == 1 {
        @feedback.pending?.is_in_start == @start.covers_half_wave()
      }
  }

  // The current is read once it has settled, and never long after.
  claim before Board.has_current() {
    old @stage is :sample(_)
      and last Board.now() returned now
      and (old self).fired_at() is some(fired_at)
      and fired_at + 200 <= now <= fired_at + 400
  }

  // A reading comes only from that, and is only passed on if the next crossing is heard too.
  claim if Board.has_current never called {
    @feedback.pending is none or @feedback.pending == old @feedback.pending
  }

  claim @half_wave() == (old self).half_wave() or @feedback.pending is none
  claim @feedback.ready == old @feedback.ready
    or (@feedback.ready == old @feedback.pending
      and @tracker.heard_crossing()
      and @half_wave() != (old self).half_wave())

  // However slow the board is, there's little to wait for.
  claim Board.now.calls.size == 1
    and Board.set_alarm.calls.size <= 1
    and Board.fire.calls.size + Board.has_current.calls.size <= 1

  now = Board.now()
  match @stage {
    :close_window => @close_window(now)
    :fire(plan) => if now >= plan.due_at { @fire(plan, now) }
    :sample(fired) => if now >= fired.at + settling_time { @sample(fired, now) }
  }

  @set_alarm()
}

fn Dimmer.close_window(edit self, now: Micros) {
  proved require @stage is :close_window

  // The start is kept ready until the rhythm is found.
  if @tracker.rhythm() is not :locked { @start = Start.new(@output.slider.trims().start_length) }
  if not @tracker.close_window(now) { return }
  @feedback.end_half_wave(@tracker.heard_crossing())
  if @output.level > 0 and @tracker.rhythm() is :locked and @tracker.half_wave() is some(wave) {
    @start.plan_half_wave()
    (level, phase) = if @start.covers_half_wave() {
      (@output.start_level, @output.start_phase)
    } else {
      (@output.level, @output.phase)
    }

    @stage = :fire(Plan { due_at: firing_time(wave, phase), level })
  }
}

fn Dimmer.fire(edit self, plan: Plan, now: Micros) {
  proved require @stage == :fire(plan) and now >= plan.due_at

  @stage = :close_window
  if @output.level > 0 and @tracker.half_wave() is some(wave) and @gate.admit(wave, now) {
    Board.fire()
    @start.note_firing()
    if @tracker.heard_crossing() and now <= plan.due_at + max_lateness {
      @stage = :sample(Fired { at: now, level: plan.level })
    }
  }
}

fn Dimmer.sample(edit self, fired: Fired, now: Micros) {
  @stage = :close_window
  if now <= fired.at + settling_time + max_lateness {
    @feedback.sample(fired.level, @start.covers_half_wave(), Board.has_current())
  }
}

fn Dimmer.set_alarm(self) {
  match @stage {
    :close_window => if @tracker.window_closes_at() is some(at) { Board.set_alarm(at) }
    :fire(plan) => Board.set_alarm(plan.due_at)
    :sample(fired) => Board.set_alarm(fired.at + settling_time)
  }
}

// Whether the light was switched off, and hasn't been faded up since.
spec fn Dimmer.is_off(self) -> Bool { @brightness() == 0 and @fade.from == 0 and @fade.to == 0 }

// Whether the latest fade was asked for with this target and duration, and still has time to run.
spec fn Dimmer.is_fading_to(self, target: Brightness, duration_ms: u32, now: Int) -> Bool {
  @fade.to == target and @fade.duration_ms == duration_ms and now < @fade.start + 1000 * duration_ms
}

// Whether the slider's bottom is what the setup and the present floor call for.
spec fn Dimmer.has_fresh_bottom(self) -> Bool {
  given = @setup() else return true
  @bottom() == min(max(given.low, if given.is_learning { @floor() } else { 0 }), given.top)
}

spec fn Dimmer.trims(self) -> Trims { @output.slider.trims() }
spec fn Dimmer.bottom(self) -> Brightness { @output.slider.bottom }
spec fn Dimmer.lit_run(self) -> Int { @output.lamp.lit_run() }
spec fn Dimmer.is_starting(self) -> Bool { @start.firings_left > 0 }

// When a firing at this level belongs in the present half-wave.
spec fn Dimmer.due_at(self, level: Brightness) -> Int? {
  firing_time(try @half_wave(), curve.phase_of(level))
}

// When the switch last fired.
spec fn Dimmer.fired_at(self) -> Int? { (try @gate.firings.last()).at }

// Whether this is 500 us past the half-wave that last fired, and 500 us short of the next crossing.
spec fn Dimmer.is_clear_at(self, now: Int) -> Bool {
  spent_until = @gate.firings.last()?.next_crossing else 0
  @half_wave() is some(wave) and spent_until + 500 <= now <= wave.end - 500
}

// These are for the proofs in proved.stet.
internal spec fn Dimmer.boost(self) -> Brightness { @output.lamp.boost }
internal spec fn Dimmer.latest_fade(self) -> Fade { @fade }
internal spec fn Dimmer.half_wave(self) -> pll.HalfWave? { @tracker.half_wave() }

// The level that the next firing will be planned for.
internal spec fn Dimmer.driven_level(self) -> Brightness {
  if @is_starting() { @output.start_level } else { @output.level }
}

// The least that its floor, its boost and its start give the lamp, whatever the setting.
internal spec fn Dimmer.held_level(self) -> Int {
  floor = if @trims().is_learning { min(@floor(), @trims().top) } else { 0 }
  max(max(floor, @boost()), if @is_starting() { @trims().start_level } else { 0 })
}

internal spec fn Dimmer.asked_level(self) -> Brightness { @output.asked_level() }
internal spec fn Dimmer.slider(self) -> Slider { @output.slider }

// Whether both have the same idea of the mains, and are waiting for its next crossing.
internal spec fn Dimmer.is_in_step_with(self, other: Dimmer) -> Bool {
  identical(@tracker, other.tracker) and @awaits_crossing() and other.awaits_crossing()
}

internal spec fn Dimmer.awaits_crossing(self) -> Bool { @stage is :close_window }
