// Converts a brightness to the point in a half-wave at which the switch fires.
import ./pll { HalfWave }

// 0 is off, and 65535 is as bright as the dimmer goes.
pub type Brightness = Int where 0 <= it <= full_brightness

// How far into a half-wave the switch fires, in 65536ths of its length.
pub type Phase = Int where earliest_phase <= it <= latest_phase

pub const full_brightness = 65535

// 20%, which leaves time to hear from the slowest detector before the switch fires.
const earliest_phase = 13107

// 88%, which keeps the firing well clear of the next crossing.
const latest_phase = 57672

const phase_bits = 16
const segment_size = 2048

// The eye sees roughly the square root of a lamp's power, so these are even steps in that root. A
// switch that fires at the fraction f of a half-wave passes 1 - f + sin(2 pi f) / (2 pi) of it.
const phases: [Phase; 33] = [
  57672, 56336, 55075, 53870, 52707, 51577, 50471, 49386, 48315, 47255, 46202, 45152, 44103, 43052,
  41995, 40931, 39854, 38763, 37654, 36521, 35362, 34170, 32938, 31659, 30323, 28915, 27420, 25812,
  24054, 22090, 19817, 17026, 13107,
]

pub fn phase_of(level: Brightness) -> Phase {
  claim never panics

  segment = level / segment_size
  fall = phases[segment] - phases[segment + 1]
  phases[segment] - fall * (level % segment_size) / segment_size
}

pub fn firing_time(wave: HalfWave, phase: Phase) -> Int {
  wave.start + (((wave.end - wave.start) * phase) >> phase_bits)
}

// At a steady frequency, this holds from one half-wave to another.
pub proof fn brighter_fires_no_later(
  a: HalfWave,
  dim: Brightness,
  b: HalfWave,
  bright: Brightness,
) {
  require dim <= bright, a.end - a.start == b.end - b.start

  claim firing_time(b, phase_of(bright)) - b.start <= firing_time(a, phase_of(dim)) - a.start

  brighter_has_no_later_phase(dim, bright)
}

pub proof fn brighter_has_no_later_phase(dim: Brightness, bright: Brightness) {
  require dim <= bright

  claim phase_of(bright) <= phase_of(dim)
}

pub proof fn earlier_phase_fires_no_later(wave: HalfWave, earlier: Phase, later: Phase) {
  require earlier <= later

  claim firing_time(wave, earlier) <= firing_time(wave, later)
}
