// Looks for the rhythm while there's no estimate.
//
// Spikes are left out, or the search could settle on those of a neighboring dimmer, which keep time
// as well as the crossings do. Other pulses have to be in a row, or it could settle on every third
// crossing of a faster supply.
import ./pll { DetectorDelay, Estimate }
import ./pulse { Pulse, max_spike }

// The last three pulses. The newest may yet turn out to be the start of a spike.
pub type Search { first: Pulse? = none, second: Pulse? = none, newest: Pulse? = none }

pub fn Search.new() -> Search { Search {} }

// Returns a guess once the three pulses before this one look like a cycle of mains. The guess is of
// the crossing after those three, so this pulse may be the one that it expects.
pub fn Search.hear(edit self, pulse: Pulse, delay: DetectorDelay) -> Estimate? {
  if @newest is some(newest) and pulse.at - newest.at <= max_spike {
    if pulse.edge != newest.edge { @newest = none }
    return none
  }

  third = try replace(edit @newest, pulse)
  second = try replace(edit @second, third)
  first = try replace(edit @first, second)
  Estimate.from_cycle(first, second, third, delay)
}
