// Runs the whole dimmer on exact 50 Hz mains, with a detector that chatters at the crossings.
import dimmer { Edge }
import ./rig { Rig }

// A rig, with the next crossing and the direction of the detector's last pulse.
type Mains { rig: Rig, crossing: Int, edge: Edge }

// The dimmer is at half brightness, which belongs 6081 us into each half-wave.
fn Mains.new() -> Mains {
  var rig = Rig.new()
  rig.dimmer.set_brightness(32_768)
  Mains { rig, crossing: 10_000, edge: :falling }
}

fn Mains.locked() -> Mains {
  var mains = Mains.new()
  _ = mains.run(100, [0])
  mains
}

// Runs half-waves in which the detector's output changes at these times, counted from when the
// crossing's pulse is due. Returns the firings in each.
fn Mains.run(edit self, count: Size, pulses: [Int]) -> List<List<Int>> {
  List.filled_by(count, _ => @run_half_wave(pulses))
}

fn Mains.run_half_wave(edit self, pulses: [Int]) -> List<Int> {
  for offset in pulses { @pulse_at(offset, @edge.opposite()) }
  @finish_half_wave()
}

fn Mains.pulse_at(edit self, offset: Int, edge: Edge) {
  @rig.run_until(@crossing + 200 + offset)
  @rig.pulse(edge)
  @edge = edge
}

fn Mains.finish_half_wave(edit self) -> List<Int> {
  for offset in 1500..10_000 by 2000 {
    @rig.run_until(max(@crossing + offset, @rig.board.time))
    @rig.poll()
  }

  firings = replace(edit @rig.board.firings, []).map(at => at - @crossing)
  @crossing += 10_000
  firings
}

fn expect_steady(half_waves: [List<Int>], tolerance: Int) {
  for firings in half_waves {
    expect firings.size == 1 and (firings[0] - 6081).abs() <= tolerance
  }
}

const three_spikes: List<Int> = [0, 70, 140, 210, 280, 350, 420]
const two_spikes: List<Int> = [0, 180, 210, 380, 410]

test "a new dimmer locks through chatter, and fires on time" {
  pulses = each(three_spikes, two_spikes)
  var mains = Mains.new()
  _ = mains.run(50, pulses)
  expect mains.rig.dimmer.rhythm() == :locked
  expect_steady(mains.run(1000, pulses), 50)
}

test "a dimmer that's locked misses no half-wave when chatter begins" {
  var mains = Mains.locked()
  expect_steady(mains.run(1000, each(three_spikes, two_spikes)), 50)
}

test "the lamp is still watched through chatter" {
  var mains = Mains.locked()
  mains.rig.board.is_lit = false
  _ = mains.run(110, three_spikes)
  expect mains.rig.dimmer.is_lamp_missing()
}

type Gap = Int where 1 <= it <= 200
type Width = Int where 1 <= it <= 100

// Each spike begins a gap after the pulse before it.
type Spikes = List<(Gap, Width)> where it.size <= 8

// The times of the spikes' pulses, if the first gap begins at `from`.
fn pulses_of(spikes: [(Gap, Width)], from: Int = 0) -> List<Int> {
  var pulses = List<Int>(), at = from
  for (gap, width) in spikes {
    pulses.extend([at + gap, at + gap + width])
    at += gap + width
  }

  pulses
}

// The crossing's pulse, and those of the spikes that are over within `length` of it.
fn chatter_of(spikes: [(Gap, Width)], length: Int) -> List<Int> {
  count = pulses_of(spikes).count(at => at <= length) / 2
  [0] + pulses_of(spikes[..count])
}

fn mirrored(pulses: [Int]) -> List<Int> { pulses.reversed().map(at => -at) }

fn Mains.run_by_turns(edit self, count: Size, rising: [Int], falling: [Int]) -> List<List<Int>> {
  List.filled_by(count, n => @run_half_wave(if n % 2 == 0 { rising } else { falling }))
}

// Any pulse of the chatter may be taken for the crossing, and the loop can overshoot that by half.
fn expect_no_half_wave_lost(rising: [Int], falling: [Int]) {
  tolerance = ((rising + falling).map(at => at.abs()).max() else 0) * 3 / 2
  var fresh = Mains.new(), locked = Mains.locked()
  expect_steady(fresh.run_by_turns(250, rising, falling)[50..], tolerance)
  expect_steady(locked.run_by_turns(250, rising, falling), tolerance)
}

test "chatter of up to 500 us costs no half-wave, wherever in it the crossing is" (
  spikes: Spikes,
  spikes_before: u8,
) {
  chatter = chatter_of(spikes, 500)
  crossing = chatter[spikes_before % (chatter.size / 2 + 1) * 2]
  pulses = chatter.map(at => at - crossing)
  expect_no_half_wave_lost(pulses, pulses)
  expect_no_half_wave_lost(pulses, [0])
}

test "nor do three spikes that are evenly spaced, before or after the crossing" {
  for gap in 20..=200 by 30 {
    for width in 10..=100 by 30 {
      after = [0] + pulses_of(List.filled(3, (Gap(gap), Width(width))))
      for pulses in [after, mirrored(after)] {
        expect_no_half_wave_lost(pulses, pulses)
        expect_no_half_wave_lost(pulses, [0])
      }
    }
  }
}

// The search takes the first pulse for the crossing, so a gap of 101 us is left for a spike.
test "nor does chatter whose gaps are wider than its spikes" {
  expect_no_half_wave_lost([0], [-401, -301, -201, -101, 0])
}

test "a new dimmer locks through chatter of up to 400 us that differs with the direction" (
  rising: Spikes,
  falling: Spikes,
  is_mirrored: Bool,
) {
  other = chatter_of(falling, 400)
  var mains = Mains.new()
  half_waves = mains.run_by_turns(
    250,
    chatter_of(rising, 400),
    if is_mirrored { mirrored(other) } else { other },
  )
  expect_steady(half_waves[50..], 400)
}

// README.md gives these limits.
test "chatter keeps the light off if it's split by both ends of the window, at once or by turns" {
  long: List<Int> = [-410, -310, -205, -105, 0, 105, 205, 310, 410]
  (rising, falling) = each((long, long), (three_spikes, mirrored(two_spikes)))
  var mains = Mains.locked()
  expect mains.run_by_turns(200, rising, falling)[6..].all(firings => firings.is_empty())
}

test "crowded crossings lose the rhythm more slowly between inferred ones than between silent ones" {
  (is_inferred, lost_at) = each((true, 62), (false, 8))
  var mains = Mains.locked()
  for n in 1..=lost_at {
    expected: Edge = if n % 2 == 1 { :rising } else { :falling }
    if n % 2 == 0 {
      mains.pulse_at(-150, expected)
      mains.pulse_at(150, expected)
    } else if is_inferred {
      mains.pulse_at(150, expected)
      mains.pulse_at(250, expected.opposite())
    }

    firings = mains.finish_half_wave()
    if n < lost_at {
      expect firings == [6081] and mains.rig.dimmer.rhythm() == :locked
    } else {
      expect firings == [] and mains.rig.dimmer.rhythm() == :searching
    }
  }
}

// A spike that's only half in the window leaves a lone pulse, which passes for a crossing.
fn is_split_by_window(pulses: [Int]) -> Bool {
  pulses.count(at => at < -400) % 2 == 1 or pulses.count(at => at > 400) % 2 == 1
}

test "with no mains, whole spikes anywhere in the window don't put off the dark" (spikes: Spikes) {
  locked = Mains.locked()
  for from in -2000..400 by 25 {
    pulses = pulses_of(spikes, from)
    if is_split_by_window(pulses) { continue }
    var mains = copy locked
    half_waves = mains.run(20, pulses)
    expect_steady(half_waves[..4], 0)
    expect half_waves[4..].all(firings => firings.is_empty())
  }
}

// In every second half-wave, the window hears just what it did with the mains.
test "chatter that outlasts the mains doesn't put off the dark" {
  pulses = each(three_spikes, two_spikes)
  var mains = Mains.locked()
  _ = mains.run(each(0, 50, 51), pulses)
  expect mains.run(200, pulses.first_items(pulses.size - 1))[4..].all(firings => firings.is_empty())
}

// The window hears just what it would of chatter, until it has moved.
test "after a jump in phase, it doesn't stay on a neighbor's spikes that are where the crossing was" (
  spikes: Spikes,
) {
  ringing = pulses_of(spikes).map(at => at - spikes[0].0)
  short = ringing[..ringing.count(at => at < 400) / 2 * 2]
  locked = Mains.locked()
  for from in -800..400 by 50 {
    var mains = copy locked
    half_waves = mains.run(120, short.map(at => from + at) + [2000])
    expect half_waves[100..].all(firings => firings == [8081])
  }
}
