// Looks for the rhythm while there's no estimate.
//
// Spikes are left out, or the search could settle on those of a neighboring dimmer, which keep time
// as well as the crossings do. Other pulses have to be in a row, or it could settle on every third
// crossing of a faster supply.
//
// Glitches may never leave three in a row, so it also guesses with those left out. But a Window
// can't tell a glitch's pulse from a crossing's, since it may not hear the other half. So such a
// guess stays here on trial, until lone pulses have borne it out.
import ./burst { Burst, Grouper }
import ./guess { Guess, Row }
import ./neighbor { Neighbor }
import ./pll { DetectorDelay, Error }
import ./pulse { Pulse }

// A crossing with a false pulse beside it looks like a glitch too. So when this many glitches have
// come in a run, a guess may begin or end with half of one. Mains that has only glitches is found
// sooner than that, and so is a neighbor that keeps time. A cycle that ends in a crowd needn't
// wait, since glitches alone don't make crowds.
const patience = 13

// A run of glitches ends after this many microseconds without one.
const max_lull = 150_000

type Run = Int where 0 <= it <= patience

pub type Search {
  grouper: Grouper = Grouper.new(),
  row: Row = Row.new(),
  row_without_glitches: Row = Row.new(),
  trial: Guess? = none,
  neighbor: Neighbor = Neighbor.new(),

  // When the last glitch ended, and how many its run has had.
  glitch_end: Int = -1,
  run: Run = 0,
}
  claim if @trial is some(guess) { not guess.has_passed() }

pub fn Search.new() -> Search { Search {} }

// The search that follows this one, if its guess doesn't settle.
pub fn Search.retry(self) -> Search {
  Search { neighbor: @neighbor, glitch_end: @glitch_end, run: @run }
}

// Returns a guess once the pulses before this one look like mains. The guess is of the crossing
// after those, so this pulse may be the one that it expects.
pub fn Search.hear(edit self, pulse: Pulse, delay: DetectorDelay) -> Guess? {
  burst = try @grouper.hear(pulse)

  if burst.shape is :glitch {
    @note_glitch(burst)
    if @is_out_of_patience() and @take_doubtful_cycle(burst, delay) is some(guess) { return guess }
  } else {
    if @weigh(burst, delay) is some(guess) { return guess }
    @row_without_glitches.add(burst)
  }

  // Noise can cancel one pulse of a glitch, and three such leftovers look like mains. So while
  // glitches keep time, every guess has to stand trial.
  if @neighbor.is_about(burst.first.at) { @row = Row.new() } else { @row.add(burst) }
  none
}

// Does one thing with a burst that may be a crossing, and returns any guess that's ready. The first
// that applies is the only one that's tried, even if it gives no guess, since the interrupt has
// time to work out just one estimate.
fn Search.weigh(edit self, burst: Burst, delay: DetectorDelay) -> Guess? {
  // A cycle with no glitch in it needs no trial, so it doesn't wait for one that's under way.
  if @has_clean_row() { return @row.guess(burst, delay) }

  // A trial is better evidence than a doubtful cycle, so it has the pulse that it expects.
  if @trial is some(guess) and guess.error_of(burst) is some(error) {
    return @advance_trial(guess, error)
  }

  // A doubtful cycle comes next. Its trials may never pass, so it can't wait for one to end.
  if @row.first is not none and (@is_out_of_patience() or burst.shape is :crowd) {
    return @take_doubtful_cycle(burst, delay)
  }

  // A trial ends if its crossing has come with no lone pulse, and only then may another begin.
  if @trial is some(guess) {
    if guess.is_due_by(burst) { @trial = none }
  } else {
    @trial = @row_without_glitches.guess(burst, delay)
  }

  none
}

// Whether the row has two pulses, and both came after the last glitch.
fn Search.has_clean_row(self) -> Bool { @row.first is some(first) and first.at > @glitch_end }

fn Search.is_out_of_patience(self) -> Bool { @run == patience }

// Counts a crossing toward the trial, and returns the guess if it has now passed.
fn Search.advance_trial(edit self, guess: Guess, error: Error) -> Guess? {
  require not guess.has_passed()

  confirmed = guess.confirmed(error)
  if confirmed?.has_passed() == true { return confirmed }
  @trial = confirmed
  none
}

// Guesses from a cycle that may begin or end with half of a glitch. The run of glitches is then
// counted afresh, so that a wrong guess isn't made over and over.
fn Search.take_doubtful_cycle(edit self, burst: Burst, delay: DetectorDelay) -> Guess? {
  guess = try @row.guess(burst, delay)
  @run = 0
  guess
}

fn Search.note_glitch(edit self, glitch: Burst) {
  @run = if glitch.first.at - max_lull > @glitch_end { 1 } else { min(@run + 1, patience) }
  @glitch_end = glitch.last.at
  @neighbor.hear_glitch(glitch.first.at)
}
