// What the crossing detector reports. Its output is high for one half-wave and low for the next.

// A reading of a timer that counts microseconds. The limit, 142 years, leaves bits for fractions.
pub type Micros = Int where 0 <= it <= max_time

pub const max_time = 1 << 52

pub type Edge = rising | falling

pub fn Edge.opposite(self) -> Edge {
  if self is :rising { :falling } else { :rising }
}

// One change of the detector's output.
pub data Pulse { edge: Edge, at: Micros }

// Two opposite pulses within this many microseconds are a spike, since the output ends up where it
// was. Two in the same direction are one pulse that bounced.
pub const max_spike = 200
