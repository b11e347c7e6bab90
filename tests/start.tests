// Runs the whole dimmer with a lamp that's slow to strike, which is what a start is for.
import dimmer { Setup }
import ../simulator { Bench, HalfWave, Lamp, World }
import ./helpers { even, expect_at, fitted, locked_bench, stubborn }

// A dimmer with a floor of 10_000 that has just been switched on at 1, with no lamp.
fn switched_on(start_length: Int) -> Bench {
  var bench = locked_bench(Setup { ..fitted, low: 1, start_length }, World { ..even, lamp: none })
  bench.dimmer.set_floor(10_000)
  bench.dimmer.set_brightness(1)
  bench
}

test "a lamp that strikes during its start comes down as the start ends, and keeps its floor" {
  (length, dark_for) = each((10, 3), (250, 120))
  var bench = switched_on(length), waves = List<HalfWave>()
  for n in 0..length + 1000 {
    if n == dark_for { bench.world.lamp = stubborn.lamp }
    waves += bench.run(1)
    expect not bench.dimmer.is_lamp_missing() and bench.dimmer.floor() == 10_000
  }

  expect waves[dark_for..].all(wave => wave.is_lit)
  expect_at(waves[..length], 42_000)
  expect_at(waves[length..], 10_000)
}

test "an empty socket is only missing 100 half-waves after its start" {
  var bench = switched_on(250)
  expect_at(bench.run(340), 42_000)
  expect not bench.dimmer.is_lamp_missing() and bench.dimmer.floor() == 10_000
  expect_at(bench.run(20), 42_000)
  expect bench.dimmer.is_lamp_missing() and bench.dimmer.floor() == 0
  expect_at(bench.run(40), 42_000)
}

type Level = Int where 1 <= it <= 65_535
type Length = Int where 3 <= it <= 250
type Percent = Int where 0 <= it <= 100
type PollInterval = Int where 500 <= it <= 10_000

test "whatever the start, a lamp that strikes in time is none the worse for having been slow" (
  start_level: Level,
  start_length: Length,
  setting: Level,
  slowness: Percent,
  poll_interval: PollInterval,
  was_missing: Bool,
) {
  world = World { ..even, lamp: none, poll_interval }
  var bench = locked_bench(Setup { start_level, start_length }, world)
  bench.dimmer.set_brightness(Int(was_missing))
  _ = bench.run(400)
  bench.dimmer.set_brightness(0)
  _ = bench.run(5)
  bench.dimmer.set_floor(3000)

  bench.dimmer.set_brightness(setting)
  dark_for = (start_length - 3) * slowness / 100
  _ = bench.run(dark_for)
  bench.world.lamp = Lamp {}
  _ = bench.run(start_length - dark_for)
  expect was_missing or not bench.dimmer.is_lamp_missing()
  expect_at(bench.run(110), bench.dimmer.level())
  expect not bench.dimmer.is_lamp_missing() and bench.dimmer.floor() == 3000
}

// Nothing is learned from the half-waves on either side of it.
test "a missing pulse doesn't keep a boost from ending with the start" {
  var bench = locked_bench(Setup { start_level: each(15_000, 42_000), start_length: 10 }, even)
  bench.dimmer.set_brightness(1)
  missed = each(4..10)
  for n in 0..10 {
    bench.world.lamp = if n < 3 { none } else { Lamp {} }
    bench.world.miss_chance = if n == missed { 1.0 } else { 0.0 }
    _ = bench.run(1)
  }

  bench.world.miss_chance = 0.0
  expect_at(bench.run(10), 1)
}

test "a lamp that's still dark as its start ends is boosted, and let down slowly" {
  var bench = switched_on(10)
  _ = bench.run(each(10, 50))
  bench.world.lamp = stubborn.lamp
  expect_at(bench.run(2), 42_000)
  for n in 1..=250 { expect_at(bench.run(1), 42_000 - 128 * n) }
}
