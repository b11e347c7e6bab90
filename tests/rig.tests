// Helpers for tests that give a dimmer each pulse and alarm by hand, where the simulator can't.
import dimmer { Board, Brightness, DetectorDelay, Dimmer, Edge, Micros }

// A board whose clock the test sets.
pub data FakeBoard {
  time: Micros = 0,
  alarm: Int? = none,
  firings: List<Int> = [],
  is_lit: Bool = true,
}

pub FakeBoard is Board {
  fn now(self) -> Micros { @time }
  fn set_alarm(edit self, at: Int) { @alarm = at }
  fn fire(edit self) { @firings.push(@time) }
  fn has_current(self) -> Bool { @is_lit }
}

// A dimmer on that board.
pub data Rig { dimmer: Dimmer, board: FakeBoard }

pub fn Rig.new(detector_delay: DetectorDelay = 200) -> Rig {
  Rig { dimmer: Dimmer.new(detector_delay), board: FakeBoard {} }
}

// A rig that has heard crossings 1 to 99 while off, and crossing 100 at this brightness.
pub fn Rig.locked(brightness: Brightness) -> Rig {
  var rig = Rig.new()
  for n in 1..100 { rig.cross(n) }
  rig.dimmer.set_brightness(brightness)
  rig.cross(100)
  rig
}

// Crossing n is at n * 10 ms. Rising pulses come 500 us late, and falling ones 100 us early.
pub fn Rig.cross(edit self, n: Int) {
  @run_until(n * 10_000 + if n % 2 == 1 { 500 } else { -100 })
  @pulse(if n % 2 == 1 { :rising } else { :falling })
  @run_until(n * 10_000 + 1000)
}

// Rings each alarm that's due by this time, on time.
pub fn Rig.run_until(edit self, time: Micros) {
  while @board.alarm is some(at) and at <= time { @ring_at(max(at, @board.time)) }
  @board.time = time
}

// Rings the alarm at this time, whether or not it's due.
pub fn Rig.ring_at(edit self, time: Micros) {
  @board.time = time
  @board.alarm = none
  with Board = edit @board { @dimmer.on_alarm() }
}

pub fn Rig.pulse(edit self, edge: Edge) {
  with Board = edit @board { @dimmer.on_pulse(edge) }
}

pub fn Rig.poll(edit self) {
  with Board = edit @board { @dimmer.poll() }
}

pub fn Rig.fade_to(edit self, target: Brightness, duration_ms: u32) {
  with Board = edit @board { @dimmer.fade_to(target, duration_ms) }
}
