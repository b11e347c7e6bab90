// Times the driver on a board that does nothing, with the light steady and then during a slow fade.
import dimmer { Board, Dimmer, Micros, full_brightness }

// A day of 50 Hz mains.
const half_waves = 8_640_000

type Registers { time: Micros = 0, alarm: Int? = none, firings: Int = 0 }

Registers is Board {
  fn now(self) -> Micros { @time }
  fn set_alarm(edit self, at: Int) { @alarm = at }
  fn fire(edit self) { @firings += 1 }
  fn has_current(self) -> Bool { true }
}

fn time_a_day(title: Str, fade_ms: u32) {
  var light = Dimmer.new(200), board = Registers {}
  with Board = edit board { light.fade_to(full_brightness, fade_ms) }

  start = Clock.monotonic()
  for n in 1..=half_waves {
    jitter = n * 7 % 31
    pulse_at = n * 10_000 + jitter + if n % 2 == 1 { 450 } else { -50 }
    while board.alarm is some(at) and at < pulse_at {
      board.time = max(at, board.time)
      board.alarm = none
      with Board = edit board { light.on_alarm() }
    }

    board.time = pulse_at
    with Board = edit board {
      light.on_pulse(if n % 2 == 1 { :rising } else { :falling })
      light.poll()
    }
  }

  nanos = (Clock.monotonic() - start).micros() * 1000 / half_waves
  Console.print("{title}: {board.firings} firings, {nanos} ns a half-wave")
}

fn main() {
  time_a_day("steady", 0)
  time_a_day("fading all day", 86_400_000)
}
