// Runs the whole dimmer with a lamp that's slow to strike, which is what a start is for.
import dimmer { Setup }
import ../simulator { Bench, HalfWave, World }
import ./levels { even, expect_at, fitted, locked_bench, stubborn }

// A dimmer with a floor of 10_000 that has just been switched on at 1, with no lamp.
fn switched_on(start_length: Int) -> Bench {
  var bench = locked_bench(Setup { ..fitted, low: 1, start_length }, World { ..even, lamp: none })
  bench.dimmer.set_floor(10_000)
  bench.dimmer.set_brightness(1)
  bench
}

test "a lamp that strikes during its start comes down as the start ends, and keeps its floor" {
  (length, dark_for) = each((10, 3), (250, 120))
  var bench = switched_on(length), waves = List<HalfWave>()
  for n in 0..length + 1000 {
    if n == dark_for { bench.world.lamp = stubborn.lamp }
    waves += bench.run(1)
    expect not bench.dimmer.is_lamp_missing() and bench.dimmer.floor() == 10_000
  }

  expect waves[dark_for..].all(wave => wave.is_lit)
  expect_at(waves[..length], 42_000)
  expect_at(waves[length..], 10_000)
}

test "an empty socket is only missing 100 half-waves after its start" {
  var bench = switched_on(250)
  expect_at(bench.run(340), 42_000)
  expect not bench.dimmer.is_lamp_missing() and bench.dimmer.floor() == 10_000
  expect_at(bench.run(20), 42_000)
  expect bench.dimmer.is_lamp_missing() and bench.dimmer.floor() == 0
  expect_at(bench.run(40), 42_000)
}
