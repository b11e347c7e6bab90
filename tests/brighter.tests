// Compares the real firings of two dimmers on the same mains, one set brighter than the other.
import dimmer { Brightness, Floor, Share, full_brightness }
import ../simulator { Bench, HalfWave, World }
import ./helpers { bench_at, lamp_needing, led }

// What a dimmer learns of `led` at 50 Hz.
const led_floor = 12_046

type Twins { dim: Bench, bright: Bench }

// Makes two dimmers that have locked, and are still off.
fn Twins.new(take world: World, floor: Floor, seed: Int = 0) -> Twins {
  var bench = Bench.new(world, seed: seed)
  bench.dimmer.set_floor(floor)
  _ = bench.run(100)
  Twins { dim: bench, bright: bench }
}

// Starts both fades afresh. If only one kept its course, it could overtake the other, and the twin
// with the higher target wouldn't be the one with the brighter setting.
fn Twins.fade_to(edit self, dim: Brightness, bright: Brightness, duration_ms: u32 = 0) {
  for ms in [duration_ms + 1, duration_ms] {
    @dim.fade_to(dim, ms)
    @bright.fade_to(bright, ms)
  }
}

// Returns how much later the brighter one fires in each half-wave, in microseconds.
fn Twins.lags(edit self, count: Size) -> List<F64> {
  List.filled_by(count, _ => lag(@dim.run(1)[0], @bright.run(1)[0]))
}

fn lag(dim: HalfWave, bright: HalfWave) -> F64 { (bright.firings[0] - dim.firings[0]).round() }

type Setting = Int where 1 <= it <= full_brightness
type Hertz = Int where 45 <= it <= 65
type FadeMs = u32 where it <= 4000
type Wait = Int where 1 <= it <= 400

// Both dimmers start a fade, the brighter one to the higher setting, and run for `half_waves`.
data Step { a: Setting, b: Setting, duration_ms: FadeMs, half_waves: Wait }

type Steps = List<Step> where it.size <= 6

test "while the lamps stay lit, a brighter setting never fires later, through any fades" (
  steps: Steps,
  seed: u8,
) {
  var twins = Twins.new(World { lamp: led, spikes: 1.0, miss_chance: 0.02 }, led_floor, seed)
  twins.fade_to(full_brightness, full_brightness)
  for step in steps + [Step { a: 1, b: 15_000, duration_ms: 2000, half_waves: 300 }] {
    expect twins.lags(1)[0] <= 0.0
    twins.fade_to(min(step.a, step.b), max(step.a, step.b), step.duration_ms)
    expect twins.lags(step.half_waves).all(lag => lag <= 0.0)
  }
}

test "between dimmers with one share, a brighter setting never fires later, as that share changes" (
  steps: Steps,
  shares: (Share, Share),
  seed: u8,
) {
  var twins = Twins.new(World { lamp: led, spikes: 1.0, miss_chance: 0.02 }, led_floor, seed)
  twins.fade_to(full_brightness, full_brightness)
  expect twins.lags(1)[0] <= 0.0
  for step in steps + [Step { a: 1, b: 60_000, duration_ms: 2000, half_waves: 150 }] {
    twins.fade_to(min(step.a, step.b), max(step.a, step.b), step.duration_ms)
    for share in [shares.0, shares.1] {
      twins.dim.dimmer.set_share(share)
      twins.bright.dimmer.set_share(share)
      expect twins.lags(step.half_waves).all(lag => lag <= 0.0)
    }
  }
}

test "a fade that keeps its course can overtake one to a higher target that starts afresh" {
  var twins = Twins.new(World {}, 0)
  twins.fade_to(30_000, 30_000, 1000)
  _ = twins.dim.run(50)
  _ = twins.bright.run(50)
  twins.dim.fade_to(30_000, 1000)
  twins.bright.fade_to(30_001, 1000)
  expect twins.lags(50)[49] > 0.0
  expect twins.dim.dimmer.brightness() > twins.bright.dimmer.brightness()
}

// The percent of a half-wave that a lamp needs. Half brightness gives it 39.
type Need = Int where 0 <= it <= 38

test "with any lamp, only a boost or a higher floor puts the dimmer setting ahead" (
  needs: (Need, Need),
  floor: Floor,
  steps: Steps,
  hertz: Hertz,
  seed: u8,
) {
  lamp = lamp_needing(needs.0, needs.1)
  var twins = Twins.new(World { hertz: F64(hertz), lamp }, floor, seed)
  twins.fade_to(1, 15_000)

  // A boost is gone 260 half-waves after the lamp was last dark.
  var boost_left = 0
  for step in steps + [Step { a: 1, b: 20_000, duration_ms: 3000, half_waves: 400 }] {
    twins.fade_to(min(step.a, step.b), max(step.a, step.b), step.duration_ms)
    for _ in 0..step.half_waves {
      // The firing is planned at about the crossing, from the state before or after it.
      was_excused = twins.is_excused(boost_left > 0)
      dim = twins.dim.run(1)[0]
      bright = twins.bright.run(1)[0]
      expect lag(dim, bright) <= 0.0 or was_excused or twins.is_excused(boost_left > 0)
      boost_left = if dim.is_lit { max(boost_left - 1, 0) } else { 260 }
    }
  }
}

fn Twins.is_excused(self, may_be_boosted: Bool) -> Bool {
  dim_lifted_to = if may_be_boosted { 32_768 } else { @dim.dimmer.floor() }
  dim_lifted_to > max(@bright.dimmer.brightness(), @bright.dimmer.floor())
}

// README.md gives these two as examples of where the rule stops.
test "a lamp that starts from a dimmer setting lights later, and so is let down later" {
  var twins = Twins.new(World { lamp: led }, led_floor)
  twins.fade_to(1, 15_000)
  lags = twins.lags(1000)
  expect lags.count(lag => lag > 0.0) == 50 and lags.max() == 71.0
  expect lags[100..].all(lag => lag < 0.0)
}

test "a floor is ahead of a brighter setting that just holds, on a dimmer that has no floor" {
  var twins = Twins.new(World { lamp: led, jitter: 0 }, 0)
  twins.fade_to(1, 11_500)
  _ = twins.lags(500)
  expect twins.dim.dimmer.floor() > 11_500 and twins.bright.dimmer.floor() == 0
  expect twins.lags(100).all(lag => 0.0 < lag < 90.0)
}

test "in one dimmer's fade, a learned lamp's firing only moves the way of the setting" {
  var bench = bench_at(1, World { lamp: led, jitter: 0 }, warm_up: 500)

  duration_ms = each(50, 3000)
  for (target, direction) in [(full_brightness, -1.0), (1, 1.0)] {
    bench.fade_to(target, u32(duration_ms))
    delays = bench.run(400).map(wave => wave.firings[0].round())
    for n in 1..delays.size { expect (delays[n] - delays[n - 1]) * direction >= 0.0 }
    expect (delays[399] - delays[0]) * direction > 5000.0
  }
}
