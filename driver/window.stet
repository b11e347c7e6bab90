// Collects the pulses that come near one expected crossing, and judges them.
import ./pll { Error }
import ./pulse { Edge, max_spike }

pub data Arrival { edge: Edge, error: Error }

// Leaving out spikes, `clear` is just one pulse, in the right direction. Several are `unclear`,
// since dense noise would put some in every window. No pulse, or one in the wrong direction, is
// `silent`.
pub type Verdict = silent | unclear | clear(Error)

// A spike takes back only one pulse, so a count that has reached 3 never gets back to 1.
const many = 3

type Count = Int where 0 <= it <= many

pub type Window { count: Count, first: Arrival?, newest: Arrival? }

pub fn Window.new() -> Window { Window { count: 0, first: none, newest: none } }

pub fn Window.hear(edit self, arrival: Arrival) {
  if @count > 0 and @newest is some(newest) and arrival.error - newest.error <= max_spike {
    if arrival.edge != newest.edge {
      @count -= 1
      @newest = none
    }

    return
  }

  if @count == 0 { @first = arrival }
  @count = min(@count + 1, many)
  @newest = arrival
}

pub fn Window.verdict(self, expected: Edge) -> Verdict {
  if @count > 1 { return :unclear }
  if @count == 1 and @first is some(only) and only.edge == expected { return :clear(only.error) }
  :silent
}
