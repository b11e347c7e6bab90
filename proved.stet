// Rules that need a board, or more than one call. This file is only here for its proofs.
import ./dimmer { Board, Brightness, DetectorDelay, Dimmer, Edge, Floor, Micros, Setup }
import ./driver/curve { firing_time, phase_of }
import ./driver/share { a_cut_keeps_the_order }
import ./driver/slider { brighter_has_no_lower_level }

// A board whose operations only read or write a register, so that any work is the driver's own.
pub data Registers {
  time: Micros,
  is_lit: Bool = true,
  alarm: Int? = none,
  has_fired: Bool = false,
}

Registers is Board {
  fn now(self) -> Micros { @time }
  fn set_alarm(edit self, at: Int) { @alarm = at }
  fn fire(edit self) { @has_fired = true }
  fn has_current(self) -> Bool { @is_lit }
}

pub type Call =
  | on_pulse(Edge)
  | on_alarm
  | poll
  | set_brightness(Brightness)
  | fade_to(Brightness, u32)
  | set_floor(Floor)
  | set_setup(Setup)
  | remove_setup
  | set_share(Int)
  | start_over(DetectorDelay)

// No call, in any state and at any time, hangs, uses the heap or crashes.
pub fn any_call(edit dimmer: Dimmer, edit board: Registers, call: Call) {
  claim never panics
  claim never allocates
  claim terminates

  with Board = edit board {
    match call {
      :on_pulse(edge) => dimmer.on_pulse(edge)
      :on_alarm => dimmer.on_alarm()
      :poll => dimmer.poll()
      :set_brightness(brightness) => dimmer.set_brightness(brightness)
      :fade_to(target, duration_ms) => dimmer.fade_to(target, duration_ms)
      :set_floor(floor) => dimmer.set_floor(floor)
      :set_setup(setup) => dimmer.set_setup(setup) catch _ {}
      :remove_setup => dimmer.remove_setup()
      :set_share(percent) => dimmer.set_share(percent) catch _ {}
      :start_over(delay) => dimmer = Dimmer.new(delay)
    }
  }
}

// A new fade takes the same course whether or not the main loop got to poll just before it.
pub fn a_fade_needs_no_poll_first(
  edit polled: Dimmer,
  edit unpolled: Dimmer,
  target: Brightness,
  duration_ms: u32,
  now: Micros,
  later: Micros,
) -> Bool {
  proved require identical(polled, unpolled)
  claim result

  poll_at(edit polled, now)
  var board = Registers { time: now }
  with Board = edit board {
    polled.fade_to(target, duration_ms)
    unpolled.fade_to(target, duration_ms)
  }

  poll_at(edit polled, later)
  poll_at(edit unpolled, later)
  polled.brightness() == unpolled.brightness()
}

// Takes twin dimmers that are asked for one fade. If one is asked again, during the fade or after
// it, its light is still the same as the other's from then on.
pub fn asking_twice_is_asking_once(
  edit once: Dimmer,
  edit twice: Dimmer,
  target: Brightness,
  duration_ms: u32,
  now: Micros,
  again: Micros,
  later: Micros,
) -> Bool {
  proved require identical(once, twice)
  proved require now <= again <= later
  claim result

  var board = Registers { time: now }
  with Board = edit board {
    once.fade_to(target, duration_ms)
    twice.fade_to(target, duration_ms)
  }

  board.time = again
  with Board = edit board { twice.fade_to(target, duration_ms) }

  poll_at(edit once, later)
  poll_at(edit twice, later)
  once.brightness() == twice.brightness()
}

// Takes twin dimmers in any state, with whatever they've learned of their lamp. The one that's then
// set brighter asks for its next alarm, which is what times a firing, no later than the other.
pub fn brighter_is_no_later(
  edit dim_twin: Dimmer,
  edit bright_twin: Dimmer,
  dim: Brightness,
  bright: Brightness,
  now: Micros,
) -> Bool {
  proved require identical(dim_twin, bright_twin)
  require 0 < dim <= bright
  claim result

  dim_twin.set_brightness(dim)
  bright_twin.set_brightness(bright)
  proof brighter_has_no_lower_level(dim_twin.slider(), dim, bright_twin.slider(), bright)
  prove dim_twin.slider() == bright_twin.slider() and dim_twin.floor() == bright_twin.floor()
  proof a_cut_keeps_the_order(
    dim_twin.slider().level_for(dim),
    bright_twin.slider().level_for(bright),
    dim_twin.share(),
    dim_twin.slider().trims().low,
  )
  prove dim_twin.asked_level() <= bright_twin.asked_level()
  prove dim_twin.boost() <= max(bright_twin.boost(), bright_twin.asked_level())

  var dim_board = Registers { time: now }, bright_board = Registers { time: now }
  with Board = edit dim_board { dim_twin.on_alarm() }
  with Board = edit bright_board { bright_twin.on_alarm() }
  proof {
    curve.brighter_has_no_later_phase(dim_twin.driven_level(), bright_twin.driven_level())
    if bright_twin.half_wave() is some(wave) {
      curve.earlier_phase_fires_no_later(
        wave,
        phase_of(bright_twin.driven_level()),
        phase_of(dim_twin.driven_level()),
      )
    }
  }

  dim_alarm = dim_board.alarm else return bright_board.alarm is none
  bright_board.alarm is some(bright_alarm) and bright_alarm <= dim_alarm
}

// Takes two dimmers that are in step, with one share and one setup or none, whatever their fades
// and lamps have done, into a half-wave. The brighter one really fires no later, unless the other
// has a higher bottom, or a floor, boost or start that's higher than all that the brighter one is
// given. That's where the rule stops.
pub fn brighter_fires_first(
  edit dim: Dimmer,
  edit bright: Dimmer,
  now: Micros,
  latency: u32,
) -> Bool {
  proved require dim.is_in_step_with(bright)
  proved require dim.brightness() <= bright.brightness() and dim.share() == bright.share()
  proved require dim.setup() == bright.setup() and dim.slider().bottom <= bright.slider().bottom
  proved require dim.held_level() <= bright.driven_level()
  claim result

  proof brighter_has_no_lower_level(
    dim.slider(),
    dim.brightness(),
    bright.slider(),
    bright.brightness(),
  )
  proof a_cut_keeps_the_order(
    dim.slider().level_for(dim.brightness()),
    bright.slider().level_for(bright.brightness()),
    dim.share(),
    dim.slider().trims().low,
  )

  var dim_board = Registers { time: now }, bright_board = Registers { time: now }
  with Board = edit dim_board { dim.on_alarm() }
  with Board = edit bright_board { bright.on_alarm() }
  proof {
    curve.brighter_has_no_later_phase(dim.driven_level(), bright.driven_level())
    if bright.half_wave() is some(wave) {
      curve.earlier_phase_fires_no_later(
        wave,
        phase_of(bright.driven_level()),
        phase_of(dim.driven_level()),
      )
    }
  }

  ring(edit dim, edit dim_board, latency)
  ring(edit bright, edit bright_board, latency)
  not (dim_board.has_fired and bright_board.has_fired) or bright_board.time <= dim_board.time
}

// Takes a dimmer with a setup into a half-wave, whatever its setting, floor, start or boost. The
// lamp gets no more of that half-wave than the top level would give it.
pub fn the_top_caps_the_power(edit dimmer: Dimmer, edit board: Registers, latency: u32) {
  proved require dimmer.awaits_crossing() and not board.has_fired
  claim if board.has_fired and dimmer.setup() is some(setup) {
    dimmer.half_wave() is some(wave) and board.time >= firing_time(wave, phase_of(setup.top))
  }

  with Board = edit board { dimmer.on_alarm() }
  proof {
    if dimmer.setup() is some(setup) and dimmer.half_wave() is some(wave) {
      curve.brighter_fires_no_later(wave, dimmer.driven_level(), wave, setup.top)
    }
  }

  ring(edit dimmer, edit board, latency)
}

// Polls at this time. Its claims spare the proofs about fades all that a poll does for the lamp.
fn poll_at(edit dimmer: Dimmer, time: Micros) {
  claim identical(dimmer.latest_fade(), (old dimmer).latest_fade())
  claim dimmer.brightness() == dimmer.latest_fade().at(time)

  var board = Registers { time }
  with Board = edit board { dimmer.poll() }
}

// Rings the alarm that the dimmer has asked for, `latency` late.
fn ring(edit dimmer: Dimmer, edit board: Registers, latency: u32) {
  due = board.alarm else return
  board.time = Micros.of(max(due, board.time) + latency) else return
  with Board = edit board { dimmer.on_alarm() }
}
