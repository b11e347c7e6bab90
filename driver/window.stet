// Collects the pulses that come near one expected crossing, and judges them.
//
// An end of the window can split a spike. The half that's inside then seems to take back the
// crossing's pulse, and what's left looks like a spike with no mains. The other end tells the two
// apart. With no mains, the detector's output always rests at one level, so it can't rest as the
// crossing calls for in two windows in a row. If it has, the crossing is inferred.
import ./pll { Error, half_window }
import ./pulse { max_spike }

// `is_expected` says whether a pulse is in the direction that this crossing should cause. Any other
// is backward.
pub data Arrival { is_expected: Bool, error: Error }

// Leaving out spikes, `clear` is just one pulse, in the expected direction. Several are `crowded`,
// which shows nothing, since dense noise would put some in every window. `inferred` would be clear,
// but for a spike that's split.
pub type Verdict = silent | crowded | clear(Error) | inferred(Error)

// A spike that's split by an end of the window has no pulse within this of the middle.
const inner_window = half_window - max_spike

// An inferred crossing's error is at least this, toward the spike that's split. So the window moves
// until it hears the other half, and can't rest on a neighbor's spikes that have none.
const nudge = 100

type End = opening | closing

fn End.other(self) -> End {
  if self is :opening { :closing } else { :opening }
}

// Whether something is true of each end of a window.
type Ends { opening: Bool = false, closing: Bool = false }

fn Ends.at(self, end: End) -> Bool {
  if end is :opening { @opening } else { @closing }
}

// A spike takes back only one pulse, so a count that has reached 3 never gets back to 1.
const many = 3

type Count = Int where 0 <= it <= many

pub type Window {
  count: Count = 0,
  first: Arrival? = none,

  // The pulse that the next one could turn into a spike.
  newest: Arrival? = none,

  // When the last spike that took back a pulse ended.
  spike_end: Error = 0,

  // Where a pulse that seemed to make a spike with the crossing's may be half of a split one.
  split: Ends = Ends {},

  // Where the detector's output is known to have rested as the crossing calls for, in this window
  // and in the last.
  rested: Ends = Ends {},
  last_rested: Ends = Ends {},
}
  claim if @newest is some(arrival) and arrival.counts() { @count > 0 }

pub fn Window.new() -> Window { Window {} }

// The window for the crossing after this one.
pub fn Window.next(self) -> Window { Window { last_rested: @rested } }

// A backward pulse near either end of the window may be half of a spike, whose other half is
// outside. If that counted, a neighboring dimmer that fired just there would keep the light off.
fn Arrival.counts(self) -> Bool { @is_expected or @error.abs() <= inner_window }

fn Arrival.is_near_opening(self) -> Bool { @error < -inner_window }
fn Arrival.is_near_closing(self) -> Bool { @error > inner_window }

pub inline fn Window.hear(edit self, arrival: Arrival) {
  if @first is none and @newest is none {
    @rested.opening = arrival.is_expected and not arrival.is_near_opening()
  }

  @rested.closing = arrival.is_expected and not arrival.is_near_closing()
  if @newest is some(newest) and arrival.error - newest.error <= max_spike {
    if arrival.is_expected == newest.is_expected { return }

    // The two are a spike, unless the first is the end of one that began before the opening. That
    // can't wait for the verdict, since the second has to be kept as the crossing's. So it goes by
    // the half of the evidence that's already in.
    if not newest.is_expected and newest.is_near_opening() and @last_rested.closing {
      @split.opening = true
    } else {
      if newest.counts() {
        @count -= 1
        @spike_end = arrival.error

        // Likewise, the second may begin a spike that ends after the closing.
        @split.closing = arrival.is_near_closing()
      }

      @newest = none
      return
    }
  }

  if arrival.counts() {
    if @count == 0 and not @restores_first(arrival) { @first = arrival }
    @count = min(@count + 1, many)
  }

  @newest = arrival
}

// Of three pulses close together, the closer two are the spike. So a spike just after the real
// pulse doesn't make that seem late.
fn Window.restores_first(self, arrival: Arrival) -> Bool {
  first = @first else return false
  arrival.is_expected == first.is_expected
    and arrival.error - @spike_end <= @spike_end - first.error
}

pub fn Window.verdict(self) -> Verdict {
  if @count > 1 { return :crowded }
  first = @first else return :silent
  if not first.is_expected { return :silent }
  if @count == 1 and not @split.opening { return :clear(first.error) }

  // A split at the opening leaves the first pulse in the count, and one at the closing doesn't.
  if @count == 1 { @infer(:opening, first.error) } else { @infer(:closing, first.error) }
}

// Believes in a crossing if this end split a spike, and the other has rested in both windows.
fn Window.infer(self, end: End, error: Error) -> Verdict {
  if not (@split.at(end) and @rested.at(end.other()) and @last_rested.at(end.other())) {
    return :silent
  }

  :inferred(if end is :opening { min(error, -nudge) } else { max(error, nudge) })
}
