// Runs the whole dimmer with a neighbor that flips the detector's output for longer than a spike.
import ../simulator { Bench, HalfWave, World }
import ./helpers { bench_at }

// The same world, with a glitch that begins this many microseconds after every crossing.
fn with_glitch(world: World, begins: Int, width: Size) -> World {
  World { ..world, neighbor: F64(begins) * world.hertz / 500_000.0, spike_width: width }
}

fn half_a_second(world: World) -> Size { world.hertz.to_int_clamped(0, 1000) }

// Expects one firing in every half-wave, within 50 us of its twin's.
fn expect_alike(half_waves: [HalfWave], twins: [HalfWave]) {
  for n, wave in half_waves {
    expect wave.firings.size == 1 and (wave.firings[0] - twins[n].firings[0]).abs() <= 50.0
  }
}

fn expect_never_locks(edit bench: Bench, half_waves: Size) {
  for _ in 0..half_waves {
    expect bench.run(1)[0].firings.is_empty() and bench.dimmer.rhythm() != :locked
  }
}

test "it locks within half a second, with a glitch after every crossing" {
  (hertz, begins, width) = each(
    (50.0, 4000, 300),
    (50.0, 1500, 600),
    (50.0, 4000, 600),
    (50.0, 8000, 600),
    (45.0, 4000, 600),
    (60.0, 4000, 600),
    (65.0, 4000, 600),
  )

  world = World { hertz }
  var bench = bench_at(30_000, with_glitch(world, begins, width)), calm = bench_at(30_000, world)
  _ = bench.run(half_a_second(world))
  _ = calm.run(half_a_second(world))
  expect bench.dimmer.rhythm() == :locked
  expect_alike(bench.run(1000), calm.run(1000))
}

test "the light comes back after a power cut, with a glitch after every crossing" {
  var bench = bench_at(30_000, World {})
  _ = bench.run(100)
  glitchy = with_glitch(World {}, 4000, 300)
  bench.world = glitchy
  before = bench.run(100)

  bench.world = World { has_power: false }
  _ = bench.run(100)
  expect bench.dimmer.rhythm() == :searching

  bench.world = glitchy
  expect_alike(bench.run(149)[49..], before)
  expect bench.dimmer.brightness() == 30_000
}

test "glitches alone never start it" {
  var bench = bench_at(30_000, with_glitch(World { has_power: false }, 4000, each(300, 600)))
  expect_never_locks(edit bench, 6000)
}

// A stray can cancel one pulse of a glitch, and leave the other looking like a crossing.
test "a neighbor's glitch and stray pulses never start it in a power cut" {
  world = with_glitch(World { has_power: false, strays: 1.0, poll_interval: 1_000_000 }, 4000, 600)
  var bench = bench_at(30_000, world, each(0..10))
  expect_never_locks(edit bench, 6000)
}

test "a supply that's too fast never starts it, with or without glitches" {
  world = World { hertz: each(100.0, 150.0, 400.0), neighbor: each(none, 0.5) }
  var bench = bench_at(30_000, World { ..world, spike_width: each(300, 600) })
  expect_never_locks(edit bench, 120 * half_a_second(world))
}

type Hertz = Int where 45 <= it <= 65
type Skew = Int where -550 <= it <= 550
type Width = Int where 1 <= it <= 600
type Percent = Int where 0 <= it <= 100

// `place` runs from 1 ms after one crossing's pulse to 1 ms before the next.
data Glitch { place: Percent, width: Width }

// What each half-wave has, over and over.
type Pattern = List<Glitch?> where 1 <= it.size <= 12

// Runs the half-waves of a new bench that have these numbers, each with its glitch if any.
fn run_pattern(edit bench: Bench, pattern: [Glitch?], from: Size, to: Size) -> List<HalfWave> {
  world = bench.world
  delays = [world.rising_delay, world.falling_delay]
  length = (500_000.0 / world.hertz).to_int_clamped(0, 20_000)
  var half_waves = List<HalfWave>()
  for n in from..to {
    if pattern[n % pattern.size] is some(glitch) {
      earliest = delays[n % 2] + world.jitter + 1001
      latest = length + delays[1 - n % 2] - world.jitter - 1001 - glitch.width
      begins = earliest + (latest - earliest) * glitch.place / 100
      bench.world = with_glitch(world, begins, glitch.width)
    }

    half_waves.append(bench.run(1))
    bench.world = world
  }

  half_waves
}

fn expect_locks_through(pattern: [Glitch?], world: World, seed: Int = 0) {
  var bench = bench_at(30_000, world, seed), calm = bench_at(30_000, world, seed)
  lock_by = half_a_second(world)
  _ = run_pattern(edit bench, pattern, 0, lock_by)
  _ = calm.run(lock_by)
  expect bench.dimmer.rhythm() == :locked
  expect_alike(run_pattern(edit bench, pattern, lock_by, lock_by + 30), calm.run(30))
}

test "it locks onto the true crossings within half a second, whichever half-waves have a glitch" (
  pattern: Pattern,
  hertz: Hertz,
  skew: Skew,
  seed: u8,
) {
  world = World { hertz: F64(hertz), rising_delay: 200 + skew, falling_delay: 200 - skew }
  expect_locks_through(pattern, world, seed)
}

// One edge of such a glitch and the two crossings beside it can look just like a cycle of mains.
test "it isn't misled by a glitch that only comes every few half-waves" {
  world = World { hertz: each(45.0, 65.0) }
  width = each(201, 600)
  for place in 0..=100 by 5 {
    for pause in 0..4 {
      var pattern = List<Glitch?>.filled(pause, none)
      pattern.push(Glitch { place, width })
      expect_locks_through(pattern, world)
      expect_locks_through(pattern.reversed(), world)
    }
  }
}

type NoiseRate = Int where 0 <= it <= 6
type CutLength = Int where 80 <= it <= 200

fn expect_back_after(cut: World, length: Size, pattern: [Glitch?], seed: Int) {
  var bench = bench_at(30_000, World {}, seed)
  before = bench.run(100)[70..]
  bench.world = cut
  _ = bench.run(length)
  bench.world = World {}
  expect_alike(run_pattern(edit bench, pattern, length, length + 80)[50..], before)
}

test "with stray pulses and glitches in a power cut, it's back within half a second" (
  pattern: Pattern,
  strays: NoiseRate,
  has_glitches: Bool,
  length: CutLength,
  seed: u8,
) {
  cut = World { has_power: false, strays: F64(strays) }
  expect_back_after(
    if has_glitches { with_glitch(cut, 4000, 300) } else { cut },
    length,
    pattern,
    seed,
  )
}

// A long run of glitches lets it guess from half of one, but that mustn't happen over and over.
test "after a power cut that's full of glitches, it's back within half a second" {
  cut = World { has_power: false, spikes: 0.3, spike_width: 300 }
  pause = each(0..4)
  for place in 0..=100 by 10 {
    var pattern = List<Glitch?>.filled(pause, none)
    pattern.push(Glitch { place, width: 300 })
    for length in 100..104 { expect_back_after(cut, length, pattern, place) }
  }
}

test "a power cut's last stray and the first glitch after it don't make a guess" {
  pattern: List<Glitch?> = [none, Glitch { place: 98, width: 201 }]
  expect_back_after(World { has_power: false, strays: 3.0 }, 128, pattern, 30)
}

type GlitchWidth = Int where 201 <= it <= 600
type Tenths = Int where 3 <= it <= 40

test "with no mains, no steady glitch and no mix of noise makes a rhythm" (
  hertz: Hertz,
  width: GlitchWidth,
  strays: Tenths,
  spikes: NoiseRate,
  seed: u8,
) {
  world = World {
    hertz: F64(hertz),
    has_power: false,
    strays: F64(strays) / 10.0,
    spikes: F64(spikes) / 10.0,
    poll_interval: 1_000_000,
  }

  var bench = bench_at(30_000, with_glitch(world, 4000, width), seed)
  expect_never_locks(edit bench, 6000)
}

test "a glitch and the leftovers of two more don't make a guess as a search begins" {
  world = World { has_power: false, strays: 1.0, spikes: 0.3, poll_interval: 1_000_000 }
  var bench = bench_at(30_000, with_glitch(world, 4000, 589), 245)
  expect_never_locks(edit bench, 100)
}

test "glitches don't delay the lock" {
  var bench = bench_at(30_000, with_glitch(World {}, 4000, 300)), calm = bench_at(30_000, World {})
  expect bench.run(50).map(wave => wave.is_lit) == calm.run(50).map(wave => wave.is_lit)
}

// Its near end and the crossing look like a glitch, and its far end like a crossing.
test "it locks with a wide flip right beside every third crossing" {
  (begins, width) = each((500, 1200), (8400, 1200), (500, 2000), (7600, 2000))
  start = each(0..6)
  var bench = bench_at(30_000, World {}), calm = bench_at(30_000, World {})
  half_waves = List.filled_by(200, n => {
    bench.world = if (n + start) % 3 == 0 { with_glitch(World {}, begins, width) } else { World {} }
    bench.run(1)[0]
  })

  expect_alike(half_waves[150..], calm.run(200)[150..])
}

// README.md gives these limits. Each pulse is 200 us after its crossing.
test "a flip in every half-wave keeps the light off if it's too wide or too near" {
  world = World { rising_delay: 200, falling_delay: 200, jitter: 0 }
  (begins, width, locks) = each(
    (4000, 600, true),
    (4000, 602, false),
    (4000, 2000, false),
    (1101, 300, true),
    (1098, 300, false),
    (500, 300, false),
    (8999, 300, true),
    (9002, 300, false),
  )

  var bench = bench_at(30_000, with_glitch(world, begins, width))
  expect bench.run(300).any(wave => wave.is_lit) == locks
}

test "the far end of a wide flip right beside every crossing is taken for the crossing" {
  world = World { rising_delay: 200, falling_delay: 200, jitter: 0 }
  var bench = bench_at(30_000, with_glitch(world, 500, 1000)), calm = bench_at(30_000, world)
  expect (bench.run(100)[99].firings[0] - calm.run(100)[99].firings[0]).round() == 1300.0
}

test "locked onto the far end of a wide flip, the lowest setting can give full power" {
  world = World { rising_delay: 200, falling_delay: 200, jitter: 0 }
  var bench = bench_at(1, with_glitch(world, 500, 1000))
  expect bench.run(300)[100..].all(wave => wave.firings[0].round() == 100.0)
}

// Its pulses are about as far apart as a glitch's, or as the pause that ends a burst.
test "a fast supply is never taken for crossings with glitches between them" {
  gap = each(600.0, 900.0)
  jitter = each(0, 20)
  for hundredths in -100..=100 by 2 {
    hertz = 500_000.0 / (gap + F64(hundredths) / 100.0)
    var bench = bench_at(30_000, World { hertz, rising_delay: 200, falling_delay: 200, jitter })
    expect_never_locks(edit bench, 1000)
  }
}
