// A change of brightness at an even pace. It's worked out from the time, and not by adding up
// steps, so a fade of any length ends when it should, however seldom it's read.
import ./curve { Brightness }
import ./pulse { Micros }

pub type Fade {
  pub readonly from: Brightness,
  pub readonly to: Brightness,
  pub readonly start: Micros,
  pub readonly duration_ms: u32,
}

pub fn Fade.new(from: Brightness, to: Brightness, start: Micros, duration_ms: u32) -> Fade {
  Fade { from, to, start, duration_ms }
}

pub fn Fade.steady(brightness: Brightness) -> Fade { Fade.new(brightness, brightness, 0, 0) }

pub fn Fade.is_over(self, now: Micros) -> Bool { now - @start >= 1000 * Int(@duration_ms) }

pub fn Fade.at(self, now: Micros) -> Brightness {
  claim min(@from, @to) <= result <= max(@from, @to)
  claim if now >= @start + 1000 * @duration_ms { result == @to }

  duration = 1000 * Int(@duration_ms)
  elapsed = now - @start
  if elapsed >= duration { return @to }
  if elapsed <= 0 { return @from }
  @from + (@to - @from) * elapsed / duration
}

pub proof fn a_fade_never_turns_back(fade: Fade, earlier: Micros, later: Micros) {
  require earlier <= later

  claim if fade.from <= fade.to {
    fade.at(earlier) <= fade.at(later)
  } else {
    fade.at(earlier) >= fade.at(later)
  }
}
