// Looks for the rhythm while there's no estimate.
//
// Spikes are left out, or the search could settle on those of a neighboring dimmer, which keep time
// as well as the crossings do. Other pulses have to be in a row, or it could settle on every third
// crossing of a faster supply.
//
// Glitches may never leave three in a row, so it also guesses with those left out. But a Window
// can't tell a glitch's pulse from a crossing's, since it may not hear the other half. So such a
// guess stays here on trial, until lone pulses have borne it out.
import ./burst { Burst, Grouper }
import ./guess { Guess, Row }
import ./neighbor { Neighbor }
import ./pll { DetectorDelay }
import ./pulse { Pulse }

pub type Search {
  grouper: Grouper = Grouper.new(),
  row: Row = Row.new(),
  row_without_glitches: Row = Row.new(),
  trial: Guess? = none,
  neighbor: Neighbor = Neighbor.new(),

  // When the last glitch ended.
  glitch_end: Int = -1,

  // Whether `row` may make a guess that begins or ends with half of a glitch. With just mains and
  // glitches, that's always wrong. But a crossing with a false pulse beside it looks like a glitch
  // too. So one such guess is allowed after each sign that there's more than mains and glitches.
  is_lenient: Bool = false,
}
  claim if @trial is some(guess) { not guess.has_passed() }

pub fn Search.new() -> Search { Search {} }

// The search that follows this one, if its guess doesn't settle.
pub fn Search.retry(self) -> Search { Search { neighbor: @neighbor, is_lenient: @is_lenient } }

// Returns a guess once the pulses before this one look like mains. The guess is of the crossing
// after those, so this pulse may be the one that it expects.
pub fn Search.hear(edit self, pulse: Pulse, delay: DetectorDelay) -> Guess? {
  burst = try @grouper.hear(pulse)
  if burst.shape is :crowd { @is_lenient = true }

  // Each branch works out at most one estimate, which keeps the interrupt short.
  if burst.shape is :glitch {
    @glitch_end = burst.last.at
    @neighbor.hear_glitch(burst.first.at)
    if @is_lenient and @row.guess(burst, delay) is some(guess) {
      @is_lenient = false
      return guess
    }
  } else {
    is_clean = @row.first is some(first) and first.at > @glitch_end
    if not is_clean and @trial is some(guess) and guess.error_of(burst) is some(error) {
      confirmed = guess.confirmed(error)
      if confirmed?.has_passed() == true { return confirmed }
      @trial = confirmed
      @is_lenient = false
    } else if is_clean or (@is_lenient and @row.first is not none) {
      guess = @row.guess(burst, delay)
      @is_lenient = is_clean or guess is none
      if guess is not none { return guess }
    } else {
      @start_or_end_trial(burst, delay)
    }

    @row_without_glitches.add(burst)
  }

  // Noise can cancel one pulse of a glitch, and three such leftovers look like mains. So while
  // glitches keep time, every guess has to stand trial.
  if @neighbor.is_about(burst.first.at) { @row = Row.new() } else { @row.add(burst) }
  none
}

// Takes a burst that's no glitch, and that no trial was waiting for.
fn Search.start_or_end_trial(edit self, burst: Burst, delay: DetectorDelay) {
  if @trial is some(guess) {
    if guess.is_due_by(burst) { @trial = none }
    @is_lenient = true
  } else if @row_without_glitches.first is not none {
    @trial = @row_without_glitches.guess(burst, delay)
    if @trial is none { @is_lenient = true }
  }
}
