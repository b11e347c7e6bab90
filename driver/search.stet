// Looks for the rhythm while there's no estimate.
//
// Spikes are left out, or the search could settle on those of a neighboring dimmer, which keep time
// as well as the crossings do. Other pulses have to be in a row, or it could settle on every third
// crossing of a faster supply.
import ./pll { DetectorDelay, Estimate }
import ./pulse { Micros, Pulse, max_spike }

pub type Search {
  // The last three pulses. The third may yet turn out to be the start of a spike.
  first: Pulse? = none,
  second: Pulse? = none,
  third: Pulse? = none,

  // The pulse that the next one could turn into a spike. It's none just after a spike.
  newest: Pulse? = none,

  // When the last spike ended.
  spike_end: Micros = 0,
}
  // So a guess never comes from the future, even if the timer has gone backward.
  claim if @third is some(third) and @newest is some(newest) { third.at <= newest.at }

pub fn Search.new() -> Search { Search {} }

// Returns a guess once the three pulses before this one look like a cycle of mains. The guess is of
// the crossing after those three, so this pulse may be the one that it expects.
pub fn Search.hear(edit self, pulse: Pulse, delay: DetectorDelay) -> Estimate? {
  if @newest is some(newest) and pulse.at - newest.at <= max_spike {
    if pulse.edge != newest.edge {
      @newest = none
      @spike_end = pulse.at
    }

    return none
  }

  if @newest is none {
    if not @restores_third(pulse) { @third = pulse }
    @newest = pulse
    return none
  }

  @newest = pulse
  third = try replace(edit @third, pulse)
  second = try replace(edit @second, third)
  first = try replace(edit @first, second)
  Estimate.from_cycle(first, second, third, delay)
}

// Of three pulses close together, the closer two are the spike, as they are in a Window.
fn Search.restores_third(self, pulse: Pulse) -> Bool {
  third = @third else return false
  pulse.edge == third.edge
    and third.at <= pulse.at
    and pulse.at - @spike_end <= @spike_end - third.at
}
