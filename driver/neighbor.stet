// Notices glitches that keep time, as other equipment's do. Noise seldom does.
import ./pll { max_period }
import ./pulse { Micros }

// How much two gaps between glitches may differ and still be steady, in microseconds.
const tolerance = 200

// How long a steady beat is remembered, in microseconds. Noise can hide it for many half-waves.
const memory = 1_000_000

pub type Neighbor { last_glitch: Micros? = none, last_gap: Int? = none, heard_until: Int = 0 }

pub fn Neighbor.new() -> Neighbor { Neighbor {} }

pub fn Neighbor.is_about(self, now: Micros) -> Bool { now < @heard_until }

// It takes three glitches at an even pace, which are no more than a half-wave apart.
pub fn Neighbor.hear_glitch(edit self, at: Micros) {
  gap = at - (replace(edit @last_glitch, at) else return)
  if @last_gap is some(last) and gap <= max_period and gap - tolerance <= last <= gap + tolerance {
    @heard_until = at + memory
  }

  @last_gap = gap
}
