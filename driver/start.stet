// Counts the firings of a start. The interrupts do that, so its length doesn't depend on polling.
import ./setup { max_start_length }

pub type Length = Int where 0 <= it <= max_start_length

pub type Start {
  pub readonly firings_left: Length,

  // Whether the firing that's planned is one of them. One from before the start began isn't.
  pub readonly is_planned: Bool = false,
} where firings_left > 0 or not is_planned

pub fn Start.new(length: Length) -> Start { Start { firings_left: length } }

// Says whether the firing that's being planned belongs to the start.
pub fn Start.plan(edit self) -> Bool {
  @is_planned = @firings_left > 0
  @is_planned
}

pub fn Start.note_firing(edit self) {
  if @is_planned { self = Start.new(@firings_left - 1) }
}

// Whether no more than one firing is left. That's the main loop's last sure chance to change the
// level of the first half-wave after the start.
pub fn Start.is_ending_or_over(self) -> Bool { @firings_left <= 1 }
