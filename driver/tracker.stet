// Follows the mains from the detector's pulses, and decides whether it has the rhythm.
import ./pll { DetectorDelay, Error, Estimate, Gear, HalfWave, max_period }
import ./pulse { Micros, Pulse, max_time }
import ./search { Search }
import ./window { Arrival, Window }

// Each crossing earns or costs trust. The rhythm is locked when that's first full, and lost when it
// runs out.
const first_trust = 4
const full_trust = 32

// A crossing that's clear or inferred earns 1. One that's silent or crowded usually costs this,
// since random noise makes under half of the crossings look clear.
const doubt = 2

// A crowded crossing straight after a silent one costs this instead. Mains with missing pulses
// seldom has both, and nor does mains with false ones. Noise alone often does, and steers the
// estimate astray for as long as it keeps the lock.
const noise_doubt = 6

// The number of silent crossings in a row that the estimate may stand in for.
const max_silence = 4

type Trust = Int where 1 <= it <= full_trust
type Silence = Int where 0 <= it <= max_silence

// `settling` is following a guess that isn't trusted yet.
pub type Rhythm = searching | settling | locked

// What came of the crossing that began a half-wave. It's `heard` if it was clear or inferred, and a
// new track's was only `guessed`.
type Crossing = guessed | heard | crowded | silent

type Track {
  estimate: Estimate,
  window: Window,
  trust: Trust,
  silence: Silence,
  last_crossing: Crossing,
  is_locked: Bool,

  // The time of the last pulse that came inside a window, or else of the one that ended the search.
  heard_at: ProofOnly<Int>,
}
  // The estimate can only run so far ahead of that pulse.
  claim @estimate.half_wave().end <= @heard_at + 1800 + (@silence + 1) * (max_period + 1)
  claim @window.verdict() is :silent or @estimate.half_wave().end <= @heard_at + 1501

pub type Tracker { delay: DetectorDelay, search: Search, track: Track? }

pub fn Tracker.new(delay: DetectorDelay) -> Tracker {
  claim result.rhythm() is :searching

  Tracker { delay, search: Search.new(), track: none }
}

pub fn Tracker.rhythm(self) -> Rhythm {
  track = @track else return :searching
  if track.is_locked { :locked } else { :settling }
}

// When the next pulse should come. It's none while searching, as are the next two.
pub fn Tracker.expected_at(self) -> Int? { (try @track).estimate.expected_at() }

pub fn Tracker.window_closes_at(self) -> Int? { (try @track).estimate.window_closes_at() }

// The half-wave that began at the last crossing whose window has closed.
pub fn Tracker.half_wave(self) -> HalfWave? { (try @track).estimate.half_wave() }

// Whether that crossing was clear or inferred, and not just estimated.
pub fn Tracker.heard_crossing(self) -> Bool {
  @track is some(track) and track.last_crossing is :heard
}

pub spec fn Tracker.heard_at(self) -> Int? { (try @track).heard_at }

// Only notes the pulse. The estimate moves when the window closes, and all of its pulses are known.
pub fn Tracker.hear(edit self, pulse: Pulse) {
  claim if (old self).expected_at() is some(expected) and (pulse.at - expected).abs() > 400 {
    identical(self, old self)
  }

  claim @heard_at() == (old self).heard_at() or @heard_at() == pulse.at

  if edit @track is some(track) {
    track.hear(pulse)
  } else if @search.hear(pulse, @delay) is some(guess) {
    var track = Track {
      estimate: guess.estimate,
      window: Window.new(),
      trust: first_trust + guess.confirmations,
      silence: 0,
      last_crossing: :guessed,
      is_locked: false,
      heard_at: proof_only(pulse.at),
    }

    track.hear(pulse)
    @track = track
  }
}

// It's inlined, as Window.hear is, so that a new track's empty window costs the interrupt little.
inline fn Track.hear(edit self, pulse: Pulse) {
  error = Error.of(pulse.at - @estimate.expected_at()) else return
  @heard_at = proof_only(pulse.at)
  @window.hear(Arrival { is_expected: pulse.edge == @estimate.edge, error })
}

// Moves on to the next crossing if the window for this one has closed, and says whether it had.
pub fn Tracker.close_window(edit self, now: Micros) -> Bool {
  claim result == ((old self).window_closes_at() is some(closes_at) and now >= closes_at)
  claim result or identical(self, old self)

  // The window stays open for every pulse that `hear` would take, and no longer.
  claim result == ((old self).expected_at() is some(expected) and now > expected + 400)

  // A crowded window is no sign of the mains, since noise alone can fill one.
  claim if result and @heard_crossing() {
    old @track is some(track) and track.window.verdict() is :clear(_) | :inferred(_)
  }

  // A clear crossing never loses a rhythm of 45 to 65 Hz, whatever the detector is like.
  claim if old @track is some(track)
      and track.window.verdict() is :clear(_)
      and (old self).half_wave() is some(wave)
      and 7692 <= wave.end - wave.start <= 11_112 {
    @rhythm() is not :searching and (old @rhythm() is :settling or @rhythm() is :locked)
  }

  // Once locked, little of a pulse's error reaches the light, whatever has gone before. The
  // crossing moves by an eighth of it and the half-wave's length by a 64th, give or take the
  // rounding.
  claim if result
      and old @rhythm() is :locked
      and old @track is some(track)
      and (old self).half_wave() is some(ended)
      and @half_wave() is some(begun) {
    error = match track.window.verdict() {
      :clear(late_by) => late_by
      :inferred(late_by) if track.silence > 0 => late_by
      else => 0
    }

    (8 * (begun.start - ended.end) - error).abs() < 8
      and (64 * ((begun.end - begun.start) - (ended.end - ended.start)) - error).abs() < 128
  }

  track = @track else return false
  if now < track.estimate.window_closes_at() { return false }
  @track = track.next()

  // The search is reset here, since the pulse that ends one has enough to do.
  if @track is none {
    @search = if track.is_locked { Search.new() } else { @search.retry() }
  }

  true
}

// Returns none if the rhythm is lost.
fn Track.next(self) -> Track? {
  require @estimate.expected_at() <= max_time

  (crossing, silent_for, earned, error) = match @window.verdict() {
    :clear(late_by) => (Crossing.heard, 0, 1, late_by)

    // This shows that the last crossing came, but may itself be spikes as the power fails. So it
    // begins a silence, and doesn't steer until one is under way.
    :inferred(late_by) => (Crossing.heard, 1, 1, if @silence > 0 { late_by } else { 0 })
    :crowded if @last_crossing is :silent => (Crossing.crowded, 0, -noise_doubt, 0)
    :crowded => (Crossing.crowded, 0, -doubt, 0)
    :silent => (Crossing.silent, @silence + 1, -doubt, 0)
  }

  silence = try Silence.of(silent_for)
  trust = try Trust.of(min(@trust + earned, full_trust))

  // A guess shifts down halfway to its lock, so that it has steadied before the lamp shows it.
  gear: Gear = if @is_locked or @trust > full_trust / 2 { :slow } else { :fast }
  Track {
    estimate: try @estimate.next(error, gear),
    window: @window.next(),
    trust,
    silence,
    last_crossing: crossing,
    is_locked: @is_locked or trust == full_trust,
    heard_at: @heard_at,
  }
}
