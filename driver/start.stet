// Counts the firings of a start, and knows whether the present half-wave is in one. The interrupts
// do that, so its length doesn't depend on polling.
import ./setup { max_start_length }

pub type Length = Int where 0 <= it <= max_start_length

// A half-wave that's planned in a start is `to_count` until it fires, or that start is ended or
// replaced. It's then `settled`: it uses up nothing more, but its reading is still from a start.
type Standing = outside | to_count | settled

// `standing` is that of the half-wave that was planned last.
pub type Start { pub readonly firings_left: Length, standing: Standing }
  where firings_left > 0 or standing is not :to_count

pub fn Start.new(length: Length) -> Start { Start { firings_left: length, standing: :outside } }

// Begins a start in place of any other. A firing that's already planned isn't one of its own.
pub fn Start.restart(edit self, length: Length) {
  standing: Standing = if @covers_half_wave() { :settled } else { :outside }
  self = Start { firings_left: length, standing }
}

pub fn Start.end(edit self) { @restart(0) }

pub fn Start.plan_half_wave(edit self) {
  @standing = if @firings_left > 0 { :to_count } else { :outside }
}

// Whether the half-wave that was planned last was planned in a start, even one that's now over.
pub fn Start.covers_half_wave(self) -> Bool { @standing is not :outside }

// Whether the firing that's planned will use up one of those that are left.
pub fn Start.counts_firing(self) -> Bool { @standing is :to_count }

pub fn Start.note_firing(edit self) {
  if @counts_firing() {
    self = Start { firings_left: @firings_left - 1, standing: :settled }
  }
}
