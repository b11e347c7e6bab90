// What an installer gives, to fit the dimmer to a lamp.
import ./curve { full_brightness }

// A level is a brightness on the scale of a dimmer that has no setup. The numbers may come from
// storage or a radio, so this holds any, and the dimmer checks them.
pub data Setup {
  // The levels at the two ends of the slider. The lamp is never given more than `top`.
  low: Int = 1,
  top: Int = full_brightness,

  // The least that the lamp is given as it starts, and for how many half-waves.
  start_level: Int = 0,
  start_length: Int = 0,

  // Whether the lamp's floor is learned and kept to.
  is_learning: Bool = true,
}

pub const max_start_length = 250

// A setup that has been checked.
pub type Trims = Setup
  where 1 <= it.low <= it.top <= full_brightness
    and 0 <= it.start_level <= it.top
    and 0 <= it.start_length <= max_start_length

// What a lamp gets when there's no setup.
pub const untrimmed: Trims = Setup {}
