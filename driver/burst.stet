// Leaves the spikes out of the detector's pulses, and groups the rest into bursts.
//
// A crossing is usually a pulse on its own. A glitch's pulses each look like one, so a pulse can't
// be judged until it's known what came beside it.
import ./pulse { Micros, Pulse, max_spike }

// Two opposite pulses on their own, within this many microseconds, are a glitch.
const max_glitch = 600

// A pause of this many microseconds ends a burst. A glitch may be 1 ms from a crossing's pulse, and
// the rest is for jitter. If it were as short as a glitch, a supply whose pulses were about that
// far apart would look like glitches with a crossing now and then.
const min_pause = 900

pub type Shape = lone | glitch | crowd

pub data Burst { first: Pulse, last: Pulse, shape: Shape }

fn Burst.add(edit self, pulse: Pulse) {
  is_glitch = @shape is :lone and pulse.edge != @first.edge and pulse.at - @first.at <= max_glitch
  @shape = if is_glitch { :glitch } else { :crowd }
  @last = pulse
}

pub type Grouper {
  // The burst that hasn't ended yet.
  open: Burst? = none,

  // The pulse after those, which may yet turn out to be the start of a spike.
  held: Pulse? = none,

  // The pulse that the next one could turn into a spike. It's none just after a spike.
  newest: Pulse? = none,

  // When the last spike ended.
  spike_end: Micros = 0,
}

pub fn Grouper.new() -> Grouper { Grouper {} }

// Returns the burst before this pulse, if this one shows that it has ended.
pub fn Grouper.hear(edit self, pulse: Pulse) -> Burst? {
  // So a guess never comes from the future, even if the timer has gone backward.
  claim if result is some(burst) { burst.first.at <= pulse.at }

  if @newest is some(newest) {
    if pulse.at - newest.at <= max_spike {
      if pulse.edge != newest.edge {
        @newest = none
        @spike_end = pulse.at
      }

      return none
    }

    if @held is some(held) { @keep(held) }
  } else if @restores_held(pulse) {
    @newest = pulse
    return none
  }

  @held = pulse
  @newest = pulse
  burst = try @open
  if pulse.at - max(burst.first.at, burst.last.at) < min_pause { return none }
  @open.take()
}

fn Grouper.keep(edit self, pulse: Pulse) {
  if edit @open is some(burst) {
    burst.add(pulse)
  } else {
    @open = Burst { first: pulse, last: pulse, shape: :lone }
  }
}

// Of three pulses close together, the closer two are the spike, as they are in a Window.
fn Grouper.restores_held(self, pulse: Pulse) -> Bool {
  held = @held else return false
  pulse.edge == held.edge and held.at <= pulse.at and pulse.at - @spike_end <= @spike_end - held.at
}
