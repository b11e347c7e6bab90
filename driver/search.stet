// Looks for the rhythm while there's no estimate.
//
// Spikes are left out, or the search could settle on those of a neighboring dimmer, which keep time
// as well as the crossings do. Other pulses have to be in a row, or it could settle on every third
// crossing of a faster supply.
//
// Glitches may never leave three in a row, so it also guesses with those left out. But a Window
// can't tell a glitch's pulse from a crossing's, since it may not hear the other half. So such a
// guess stays here on trial, until lone pulses have borne it out.
import ./burst { Burst, Grouper }
import ./guess { Guess, Row }
import ./neighbor { Neighbor }
import ./pll { DetectorDelay }
import ./pulse { Pulse }

// A crossing with a false pulse beside it looks like a glitch too. So when this many glitches have
// come in a run, a guess may begin or end with half of one. Mains that has only glitches is found
// sooner than that, and so is a neighbor that keeps time. A cycle that ends in a crowd needn't
// wait, since glitches alone don't make crowds.
const patience = 13

// A run of glitches ends after this many microseconds without one.
const max_lull = 150_000

type Run = Int where 0 <= it <= patience

pub type Search {
  grouper: Grouper = Grouper.new(),
  row: Row = Row.new(),
  row_without_glitches: Row = Row.new(),
  trial: Guess? = none,
  neighbor: Neighbor = Neighbor.new(),

  // When the last glitch ended, and how many its run has had.
  glitch_end: Int = -1,
  run: Run = 0,
}
  claim if @trial is some(guess) { not guess.has_passed() }

pub fn Search.new() -> Search { Search {} }

// The search that follows this one, if its guess doesn't settle.
pub fn Search.retry(self) -> Search {
  Search { neighbor: @neighbor, glitch_end: @glitch_end, run: @run }
}

// Returns a guess once the pulses before this one look like mains. The guess is of the crossing
// after those, so this pulse may be the one that it expects.
pub fn Search.hear(edit self, pulse: Pulse, delay: DetectorDelay) -> Guess? {
  burst = try @grouper.hear(pulse)

  // Each branch works out at most one estimate, which keeps the interrupt short.
  if burst.shape is :glitch {
    @note_glitch(burst)
    if @run == patience and @row.guess(burst, delay) is some(guess) {
      @run = 0
      return guess
    }
  } else {
    is_clean = @row.first is some(first) and first.at > @glitch_end
    if not is_clean and @trial is some(guess) and guess.error_of(burst) is some(error) {
      confirmed = guess.confirmed(error)
      if confirmed?.has_passed() == true { return confirmed }
      @trial = confirmed
    } else if @row.first is not none and (is_clean or @run == patience or burst.shape is :crowd) {
      if @row.guess(burst, delay) is some(guess) {
        if not is_clean { @run = 0 }
        return guess
      }
    } else if @trial is some(guess) {
      if guess.is_due_by(burst) { @trial = none }
    } else {
      @trial = @row_without_glitches.guess(burst, delay)
    }

    @row_without_glitches.add(burst)
  }

  // Noise can cancel one pulse of a glitch, and three such leftovers look like mains. So while
  // glitches keep time, every guess has to stand trial.
  if @neighbor.is_about(burst.first.at) { @row = Row.new() } else { @row.add(burst) }
  none
}

fn Search.note_glitch(edit self, glitch: Burst) {
  @run = if glitch.first.at - max_lull > @glitch_end { 1 } else { min(@run + 1, patience) }
  @glitch_end = glitch.last.at
  @neighbor.hear_glitch(glitch.first.at)
}
