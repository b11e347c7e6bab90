// Runs the whole dimmer with a neighbor that flips the detector's output for longer than a spike.
import ../simulator { Bench, HalfWave, World }

fn bench_at_30_000(take world: World, seed: Int = 0) -> Bench {
  var bench = Bench.new(world, seed: seed)
  bench.dimmer.set_brightness(30_000)
  bench
}

// The same world, with a glitch that begins this many microseconds after every crossing.
fn with_glitch(world: World, begins: Int, width: Size) -> World {
  World { ..world, neighbor: F64(begins) * world.hertz / 500_000.0, spike_width: width }
}

fn half_a_second(world: World) -> Size { world.hertz.to_int_clamped(0, 1000) }

// Expects one firing in every half-wave, within 50 us of its twin's.
fn expect_alike(half_waves: [HalfWave], twins: [HalfWave]) {
  for n, wave in half_waves {
    expect wave.firings.size == 1 and (wave.firings[0] - twins[n].firings[0]).abs() <= 50.0
  }
}

fn expect_never_locks(edit bench: Bench, half_waves: Size) {
  for _ in 0..half_waves {
    expect bench.run(1)[0].firings.is_empty() and bench.dimmer.rhythm() != :locked
  }
}

test "it locks within half a second, with a glitch after every crossing" {
  (hertz, begins, width) = each(
    (50.0, 4000, 300),
    (50.0, 1500, 600),
    (50.0, 4000, 600),
    (50.0, 8000, 600),
    (45.0, 4000, 600),
    (60.0, 4000, 600),
    (65.0, 4000, 600),
  )

  world = World { hertz }
  var bench = bench_at_30_000(with_glitch(world, begins, width)), calm = bench_at_30_000(world)
  _ = bench.run(half_a_second(world))
  _ = calm.run(half_a_second(world))
  expect bench.dimmer.rhythm() == :locked
  expect_alike(bench.run(1000), calm.run(1000))
}

test "the light comes back after a power cut, with a glitch after every crossing" {
  var bench = bench_at_30_000(World {})
  _ = bench.run(100)
  glitchy = with_glitch(World {}, 4000, 300)
  bench.world = glitchy
  before = bench.run(100)

  bench.world = World { has_power: false }
  _ = bench.run(100)
  expect bench.dimmer.rhythm() == :searching

  bench.world = glitchy
  expect_alike(bench.run(149)[49..], before)
  expect bench.dimmer.brightness() == 30_000
}

test "glitches alone never start it" {
  var bench = bench_at_30_000(with_glitch(World { has_power: false }, 4000, each(300, 600)))
  expect_never_locks(edit bench, 6000)
}

test "a supply that's too fast never starts it, with or without glitches" {
  world = World { hertz: each(100.0, 150.0, 400.0), neighbor: each(none, 0.5) }
  var bench = bench_at_30_000(World { ..world, spike_width: each(300, 600) })
  expect_never_locks(edit bench, 120 * half_a_second(world))
}
