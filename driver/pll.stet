// An integer phase-locked loop, which predicts the next zero crossing of the mains.
//
// A pulse is taken to come at its crossing + delay + skew. The delay is the same for every pulse,
// so it can't be measured here. The skew changes sign with each crossing, so the loop learns it.
import ./pulse { Edge, Pulse, max_time }

// The mean of the detector's rising and falling delays, in microseconds.
pub type DetectorDelay = Int where -500 <= it <= 500

// The lengths of a half-wave at about 67 Hz and 43 Hz, in microseconds.
pub const min_period = 7500
pub const max_period = 11_500

// How far each direction's delay may be from the mean, in microseconds.
pub const max_skew = 600

// How far a pulse may be from its expected time, in microseconds.
pub const half_window = 400

// How late a pulse was, in microseconds.
pub type Error = Int where -half_window <= it <= half_window

// The loop counts in 256ths of a microsecond, so that small corrections add up.
const fraction_bits = 8
const scale = 1 << fraction_bits

type FineTime = Int where 0 <= it <= (max_time + 2 * max_period) * scale
type FinePeriod = Int where min_period * scale <= it <= max_period * scale
type FineSkew = Int where -max_skew * scale <= it <= max_skew * scale

// How much of an error goes to each part of the estimate, in 256ths. The fast gear pulls in a rough
// first guess, and the slow one keeps the detector's jitter out of the light.
pub table Gear | crossing_gain: Int | period_gain: Int | skew_gain: Int {
  fast         | 128                | 24               | 32
  slow         | 32                 | 4                | 6
}

// The next crossing, and the pulse that it should cause.
pub type Estimate {
  crossing: FineTime,
  period: FinePeriod,
  skew: FineSkew,
  delay: DetectorDelay,
  pub readonly edge: Edge,
}

// The time from one estimated crossing to the next, in microseconds.
pub data HalfWave { start: Int, end: Int }
  where -max_period <= start <= max_time + 2 * max_period
    and start + min_period <= end <= start + max_period

// Makes a first guess from the pulses of three crossings in a row, if mains could have made them.
pub fn Estimate.from_cycle(
  first: Pulse,
  second: Pulse,
  third: Pulse,
  delay: DetectorDelay,
) -> Estimate? {
  if second.edge == first.edge or third.edge != first.edge { return none }

  period = try FinePeriod.of((third.at - first.at) * (scale / 2))
  skew = try FineSkew.of((first.at - 2 * second.at + third.at) * (scale / 4))
  crossing = (third.at - delay) * scale - skew + period
  Estimate { crossing, period, skew: -skew, delay, edge: second.edge }
}

pub fn Estimate.expected_at(self) -> Int { ((@crossing + @skew) >> fraction_bits) + @delay }

// The first microsecond that's too late for the expected pulse.
pub fn Estimate.window_closes_at(self) -> Int { @expected_at() + half_window + 1 }

// The half-wave that the next crossing will end.
pub fn Estimate.half_wave(self) -> HalfWave {
  HalfWave { start: (@crossing - @period) >> fraction_bits, end: @crossing >> fraction_bits }
}

// Moves on by one crossing. Returns none if the result is no rhythm that mains could have.
pub fn Estimate.next(self, error: Error, gear: Gear) -> Estimate? {
  require @expected_at() <= max_time

  period = try FinePeriod.of(@period + error * gear.period_gain)

  // Jitter can push the skew past its limit, which says nothing against the rhythm.
  skew = (@skew + error * gear.skew_gain).clamp(-max_skew * scale, max_skew * scale)
  crossing = @crossing + error * gear.crossing_gain + period
  Estimate { crossing, period, skew: -skew, delay: @delay, edge: @edge.opposite() }
}
