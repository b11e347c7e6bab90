// Collects the pulses that come near one expected crossing, and judges them.
import ./pll { Error, half_window }
import ./pulse { max_spike }

// `is_expected` says whether a pulse is in the direction that this crossing should cause.
pub data Arrival { is_expected: Bool, error: Error }

// Leaving out spikes, `clear` is just one pulse, in the expected direction. Several are `unclear`,
// since dense noise would put some in every window.
pub type Verdict = silent | unclear | clear(Error)

// A spike takes back only one pulse, so a count that has reached 3 never gets back to 1.
const many = 3

type Count = Int where 0 <= it <= many

pub type Window {
  count: Count = 0,
  first: Arrival? = none,

  // The pulse that the next one could turn into a spike.
  newest: Arrival? = none,

  // When the last spike that took back a pulse ended.
  spike_end: Error = 0,
}
  claim if @newest is some(arrival) and arrival.counts() { @count > 0 }

pub fn Window.new() -> Window { Window {} }

// A backward pulse near either end of the window may be half of a spike, whose other half is
// outside. If that counted, a neighboring dimmer that fired just there would keep the light off.
fn Arrival.counts(self) -> Bool { @is_expected or @error.abs() <= half_window - max_spike }

pub inline fn Window.hear(edit self, arrival: Arrival) {
  if @newest is some(newest) and arrival.error - newest.error <= max_spike {
    if arrival.is_expected == newest.is_expected { return }
    if newest.counts() {
      @count -= 1
      @spike_end = arrival.error
    }

    @newest = none
    return
  }

  if arrival.counts() {
    if @count == 0 and not @restores_first(arrival) { @first = arrival }
    @count = min(@count + 1, many)
  }

  @newest = arrival
}

// Of three pulses close together, the closer two are the spike. So a spike just after the real
// pulse doesn't make that seem late.
fn Window.restores_first(self, arrival: Arrival) -> Bool {
  first = @first else return false
  arrival.is_expected == first.is_expected
    and arrival.error - @spike_end <= @spike_end - first.error
}

pub fn Window.verdict(self) -> Verdict {
  if @count > 1 { return :unclear }
  if @count == 1 and @first is some(only) and only.is_expected { return :clear(only.error) }
  :silent
}
