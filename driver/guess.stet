// First estimates of the rhythm, and the pulses that they're made from.
import ./burst { Burst }
import ./pll { DetectorDelay, Error, Estimate, half_window }
import ./pulse { Pulse }

// How many crossings in a row have to bear out a guess that's on trial.
const trial_length = 6

type Confirmations = Int where 0 <= it <= trial_length

// An estimate, and how many crossings have already come just when it said.
pub data Guess { estimate: Estimate, confirmations: Confirmations }

pub fn Guess.has_passed(self) -> Bool { @confirmations == trial_length }

// How late this burst is, if it's just the one pulse that the guess expects.
pub fn Guess.error_of(self, burst: Burst) -> Error? {
  if burst.shape is not :lone or burst.first.edge != @estimate.edge { return none }
  Error.of(burst.first.at - @estimate.expected_at())
}

pub fn Guess.is_due_by(self, burst: Burst) -> Bool {
  burst.last.at >= @estimate.expected_at() - half_window
}

// Moves on by one crossing, as a tracker that's settling would.
pub fn Guess.confirmed(self, error: Error) -> Guess? {
  require not @has_passed()

  Guess { estimate: try @estimate.next(error, :fast), confirmations: @confirmations + 1 }
}

// The last two pulses. `first` is none if the second wasn't on its own.
pub type Row { pub readonly first: Pulse? = none, second: Pulse? = none }

pub fn Row.new() -> Row { Row {} }

// Makes a guess if those two and the first pulse of this burst look like a cycle of mains.
pub inline fn Row.guess(self, burst: Burst, delay: DetectorDelay) -> Guess? {
  estimate = try Estimate.from_cycle(try @first, try @second, burst.first, delay)
  Guess { estimate, confirmations: 0 }
}

pub fn Row.add(edit self, burst: Burst) {
  @first = if burst.shape is :lone { @second } else { none }
  @second = burst.last
}
