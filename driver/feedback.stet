// Carries what the current sensor saw from the interrupts to the main loop.
import ./curve { Brightness }
import ./lamp { Outcome, Reading }

pub type Feedback {
  // This half-wave's reading, which isn't believed until the half-wave has ended well.
  pub readonly pending: Reading? = none,
  was_lit: Bool = false,
  pub readonly ready: Reading? = none,

  // The last reading that the main loop took.
  pub readonly last_taken: Reading? = none,
}

pub fn Feedback.new() -> Feedback { Feedback {} }

pub fn Feedback.sample(edit self, level: Brightness, is_in_start: Bool, has_current: Bool) {
  outcome: Outcome = if has_current { :lit } else if @was_lit { :dropped } else { :dark }
  @pending = Reading { outcome, level, is_in_start }
}

// If the closing crossing wasn't heard, the power may have failed, and the lamp isn't to blame.
pub fn Feedback.end_half_wave(edit self, heard_crossing: Bool) {
  reading = if heard_crossing { @pending } else { none }
  @pending = none
  @was_lit = reading?.outcome == :lit

  // A dropout happens in just one half-wave, so it's kept for a main loop that has fallen behind.
  if reading is not none and @ready?.outcome != :dropped { @ready = reading }
}

pub fn Feedback.take_reading(edit self) -> Reading? {
  reading = try @ready
  @ready = none
  @last_taken = reading
  reading
}
