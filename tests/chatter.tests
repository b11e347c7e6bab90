// Runs the whole dimmer on exact 50 Hz mains, with a detector that chatters at the crossings.
import dimmer { Board, Dimmer, Edge, Micros }

type Registers { time: Micros = 0, alarm: Int? = none, firings: List<Int> = [] }

Registers is Board {
  fn now(self) -> Micros { @time }
  fn set_alarm(edit self, at: Int) { @alarm = at }
  fn fire(edit self) { @firings.push(@time) }
  fn has_current(self) -> Bool { true }
}

type Rig { dimmer: Dimmer, board: Registers, crossing: Int, edge: Edge }

// A dimmer at half brightness, which belongs 6081 us into each half-wave.
fn Rig.new() -> Rig {
  var dimmer = Dimmer.new(200)
  dimmer.set_brightness(32_768)
  Rig { dimmer, board: Registers {}, crossing: 10_000, edge: :falling }
}

fn Rig.locked() -> Rig {
  var rig = Rig.new()
  _ = rig.run(100, [0])
  rig
}

// Runs half-waves in which the detector's output changes at these times, counted from when the
// crossing's pulse is due. Returns the firings in each.
fn Rig.run(edit self, count: Size, pulses: [Int]) -> List<List<Int>> {
  List.filled_by(count, _ => @run_half_wave(pulses))
}

fn Rig.run_half_wave(edit self, pulses: [Int]) -> List<Int> {
  for offset in pulses {
    @run_until(@crossing + 200 + offset)
    @edge = @edge.opposite()
    with Board = edit @board { @dimmer.on_pulse(@edge) }
  }

  for offset in 1500..10_000 by 2000 {
    @run_until(max(@crossing + offset, @board.time))
    with Board = edit @board { @dimmer.poll() }
  }

  firings = replace(edit @board.firings, []).map(at => at - @crossing)
  @crossing += 10_000
  firings
}

fn Rig.run_until(edit self, time: Micros) {
  while @board.alarm is some(at) and at <= time {
    @board.time = max(at, @board.time)
    @board.alarm = none
    with Board = edit @board { @dimmer.on_alarm() }
  }

  @board.time = time
}

fn expect_steady(half_waves: [List<Int>], tolerance: Int) {
  for firings in half_waves {
    expect firings.size == 1 and (firings[0] - 6081).abs() <= tolerance
  }
}

const three_spikes: List<Int> = [0, 70, 140, 210, 280, 350, 420]
const two_spikes: List<Int> = [0, 180, 210, 380, 410]

test "a new dimmer locks through chatter, and fires on time" {
  pulses = each(three_spikes, two_spikes)
  var rig = Rig.new()
  _ = rig.run(50, pulses)
  expect rig.dimmer.rhythm() == :locked
  expect_steady(rig.run(1000, pulses), 0)
}

test "a dimmer that's locked misses no half-wave when chatter begins" {
  var rig = Rig.locked()
  expect_steady(rig.run(1000, each(three_spikes, two_spikes)), 0)
}

type Gap = Int where 1 <= it <= 200
type Width = Int where 1 <= it <= 100

// Each spike begins a gap after the pulse before it.
type Spikes = List<(Gap, Width)> where it.size <= 3

// The times of the spikes' pulses, if the first gap begins at `from`.
fn pulses_of(spikes: [(Gap, Width)], from: Int = 0) -> List<Int> {
  var pulses = List<Int>(), at = from
  for (gap, width) in spikes {
    pulses.extend([at + gap, at + gap + width])
    at += gap + width
  }

  pulses
}

// Any pulse of the chatter may be taken for the crossing, and the loop can overshoot that.
fn expect_no_half_wave_lost(rising: Spikes, falling: Spikes, is_before: Bool, is_locked: Bool) {
  chatter = [rising, falling].map(spikes => [0] + pulses_of(spikes))
  length = max(chatter[0].max() else 0, chatter[1].max() else 0)
  var rig = if is_locked { Rig.locked() } else { Rig.new() }
  half_waves = List.filled_by(250, n => {
    pulses = chatter[n % 2]
    rig.run_half_wave(if is_before { pulses.reversed().map(at => -at) } else { pulses })
  })

  expect_steady(half_waves[if is_locked { 0 } else { 50 }..], length * 3 / 2)
}

test "up to three spikes on one side of each crossing cost no half-wave" (
  rising: Spikes,
  falling: Spikes?,
  is_before: Bool,
  is_locked: Bool,
) {
  expect_no_half_wave_lost(rising, falling else rising, is_before, is_locked)
}

test "nor do they if they're evenly spaced, whether at both crossings or at one" {
  (is_before, is_locked) = (each(false, true), each(false, true))
  for gap in 20..=200 by 30 {
    for width in 10..=100 by 30 {
      spikes = Spikes(List.filled(3, (Gap(gap), Width(width))))
      expect_no_half_wave_lost(spikes, spikes, is_before, is_locked)
      expect_no_half_wave_lost(spikes, [], is_before, is_locked)
    }
  }
}

// A spike that's only half in the window leaves a lone pulse, which passes for a crossing.
fn is_split_by_window(pulses: [Int]) -> Bool {
  pulses.count(at => at < -400) % 2 == 1 or pulses.count(at => at > 400) % 2 == 1
}

test "with no mains, whole spikes anywhere in the window don't put off the dark" (spikes: Spikes) {
  locked = Rig.locked()
  for from in -1000..400 by 25 {
    pulses = pulses_of(spikes, from)
    if is_split_by_window(pulses) { continue }
    var rig = copy locked
    half_waves = rig.run(20, pulses)
    expect_steady(half_waves[..4], 0)
    expect half_waves[4..].all(firings => firings.is_empty())
  }
}

// In every second half-wave, the window hears just what it did with the mains.
test "chatter that outlasts the mains doesn't put off the dark" {
  pulses = each(three_spikes, two_spikes)
  var rig = Rig.locked()
  _ = rig.run(each(0, 50, 51), pulses)
  expect rig.run(200, pulses.first_items(pulses.size - 1))[4..].all(firings => firings.is_empty())
}
