// Rules that need a board, or more than one call. This file is only here for its proofs.
import cost
import ./dimmer { Board, Brightness, DetectorDelay, Dimmer, Edge, Floor, Micros }

// A board whose operations only read or write a register, so that any work is the driver's own.
pub data Registers { time: Micros, is_lit: Bool, alarm: Int?, fired_at: Micros? }

Registers is Board {
  fn now(self) -> Micros { @time }
  fn set_alarm(edit self, at: Int) { @alarm = at }
  fn fire(edit self) { @fired_at = @time }
  fn has_current(self) -> Bool { @is_lit }
}

pub type Call =
  | on_pulse(Edge)
  | on_alarm
  | poll
  | set_brightness(Brightness)
  | fade_to(Brightness, u32)
  | set_floor(Floor)
  | start_over(DetectorDelay)

// No call, in any state and at any time, runs a loop, uses the heap or crashes.
pub fn any_call(edit dimmer: Dimmer, edit board: Registers, call: Call) {
  claim never panics
  claim never allocates
  claim cost.steps() == 0

  with Board = edit board {
    match call {
      :on_pulse(edge) => dimmer.on_pulse(edge)
      :on_alarm => dimmer.on_alarm()
      :poll => dimmer.poll()
      :set_brightness(brightness) => dimmer.set_brightness(brightness)
      :fade_to(target, duration_ms) => dimmer.fade_to(target, duration_ms)
      :set_floor(floor) => dimmer.set_floor(floor)
      :start_over(delay) => dimmer = Dimmer.new(delay)
    }
  }
}
