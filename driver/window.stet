// Collects the pulses that come near one expected crossing, and judges them.
import ./pll { Error, half_window }
import ./pulse { max_spike }

// `is_expected` says whether a pulse is in the direction that this crossing should cause.
pub data Arrival { is_expected: Bool, error: Error }

// Leaving out spikes, `clear` is just one pulse, in the expected direction. Several are `unclear`,
// since dense noise would put some in every window. `inferred` would be clear, if a pulse near one
// end is half of a spike whose other half is outside, and the last window bears that out.
pub type Verdict = silent | unclear | clear(Error) | inferred(Error)

// A spike that's split by an end of the window has no pulse within this of the middle.
const inner_window = half_window - max_spike

// An inferred crossing's error is at least this, toward the spike that's split. So the window moves
// until it hears the other half, and can't rest on a neighbor's spikes that have none.
const nudge = 100

// Whether the detector's output is known to have rested as it should before the crossing as the
// window opened, and as it should after the crossing as the window closed. With no mains it always
// rests at one level, so neither can be true of two windows in a row.
type Ends { opened_right: Bool = false, closed_right: Bool = false }

// A spike takes back only one pulse, so a count that has reached 3 never gets back to 1.
const many = 3

type Count = Int where 0 <= it <= many

pub type Window {
  count: Count = 0,
  first: Arrival? = none,

  // The pulse that the next one could turn into a spike.
  newest: Arrival? = none,

  // When the last spike that took back a pulse ended.
  spike_end: Error = 0,

  // Whether the first pulse was taken for the end of a spike from before the window.
  opened_in_spike: Bool = false,

  ends: Ends = Ends {},
  last_ends: Ends = Ends {},
}
  claim if @newest is some(arrival) and arrival.counts() { @count > 0 }

pub fn Window.new() -> Window { Window {} }

// The window for the crossing after this one.
pub fn Window.next(self) -> Window { Window { last_ends: @ends } }

// A backward pulse near either end of the window may be half of a spike, whose other half is
// outside. If that counted, a neighboring dimmer that fired just there would keep the light off.
fn Arrival.counts(self) -> Bool { @is_expected or @error.abs() <= inner_window }

pub inline fn Window.hear(edit self, arrival: Arrival) {
  if @first is none and @newest is none {
    @ends.opened_right = arrival.is_expected and arrival.error >= -inner_window
  }

  @ends.closed_right = arrival.is_expected and arrival.error <= inner_window
  if @newest is some(newest) and arrival.error - newest.error <= max_spike {
    if arrival.is_expected == newest.is_expected { return }
    if not newest.counts() and newest.error < 0 and @last_ends.closed_right {
      @opened_in_spike = true
    } else {
      if newest.counts() {
        @count -= 1
        @spike_end = arrival.error
      }

      @newest = none
      return
    }
  }

  if arrival.counts() {
    if @count == 0 and not @restores_first(arrival) { @first = arrival }
    @count = min(@count + 1, many)
  }

  @newest = arrival
}

// Of three pulses close together, the closer two are the spike. So a spike just after the real
// pulse doesn't make that seem late.
fn Window.restores_first(self, arrival: Arrival) -> Bool {
  first = @first else return false
  arrival.is_expected == first.is_expected
    and arrival.error - @spike_end <= @spike_end - first.error
}

pub fn Window.verdict(self) -> Verdict {
  if @count > 1 { return :unclear }
  first = @first else return :silent
  if not first.is_expected { return :silent }
  if @count == 1 {
    if not @opened_in_spike { return :clear(first.error) }
    if @ends.closed_right { return :inferred(min(first.error, -nudge)) }
  } else if @spike_end > inner_window and @ends.opened_right and @last_ends.opened_right {
    return :inferred(max(first.error, nudge))
  }

  :silent
}
