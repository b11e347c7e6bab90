// Runs the whole dimmer through its starts: when one begins and ends, and what it does for a lamp
// that's slow to strike.
import dimmer { Brightness, Setup, full_brightness }
import ../simulator { Bench, HalfWave, Lamp, World }
import ./helpers {
  bench_at, clean, even, expect_at, expect_delay, first_firing, fitted, locked_bench, lose_contact,
  stubborn,
}
import ./rig { Rig }

// Expects a start of `fitted`, of which `waves` have already run, and then this level. The lamp is
// lit and the level is reported throughout.
fn expect_start_then(edit bench: Bench, level: Brightness, take waves: List<HalfWave> = []) {
  while waves.size < 1010 {
    expect bench.dimmer.level() == level
    waves += bench.run(1)
  }

  expect waves.all(wave => wave.is_lit)
  expect_at(waves[..10], 42_000)
  expect_at(waves[10..], level)
}

test "a lamp gets its start at switch-on and after a power cut, however seldom it's polled" {
  var bench = locked_bench(fitted, World { ..stubborn, poll_interval: each(2000, 60_000_000) })
  bench.dimmer.set_brightness(1)
  expect_start_then(edit bench, 10_000)

  bench.world.has_power = false
  _ = bench.run(100)
  bench.world.has_power = true
  expect_start_then(edit bench, 10_000, first_firing(edit bench))

  bench.dimmer.set_brightness(0)
  bench.dimmer.set_brightness(full_brightness)
  expect_at(bench.run(100), 60_000)
}

test "a setup that's given before the lock, with the light on, has its start" {
  var bench = bench_at(1, stubborn, warm_up: each(0, 20, 29))
  bench.dimmer.set_setup(fitted)
  expect_start_then(edit bench, 10_000, first_firing(edit bench))
}

test "a fade from off has a start, and runs on meanwhile" {
  var bench = locked_bench(fitted, stubborn)
  var twin = locked_bench(Setup { ..fitted, start_length: 0 })
  bench.fade_to(30_000, 1000)
  twin.fade_to(30_000, 1000)
  expect_at(first_firing(edit bench) + bench.run(9), 42_000)
  _ = first_firing(edit twin) + twin.run(9)
  expect bench.run(100).map(wave => wave.firings) == twin.run(100).map(wave => wave.firings)
}

test "off, a new setup and a removal end a start, and nothing else does" {
  var bench = locked_bench(fitted)
  bench.dimmer.set_brightness(1)
  _ = bench.run(3)
  bench.dimmer.set_setup(fitted)
  bench.dimmer.set_setup(Setup { low: 0 }) catch _ {}
  bench.dimmer.set_floor(0)
  bench.dimmer.set_brightness(2)
  var off = copy bench, changed = copy bench, removed = copy bench
  expect_at(bench.run(7), 42_000)
  expect_at(bench.run(7), 10_000)

  off.dimmer.set_brightness(0)
  expect_at(off.run(7), 0)
  changed.dimmer.set_setup(Setup { ..fitted, start_length: 20 })
  expect_at(changed.run(7), 10_000)
  removed.dimmer.remove_setup()
  expect_at(removed.run(7), 2)
}

test "a start isn't cut, at switch-on or after a power cut" {
  var bench = locked_bench(fitted, stubborn)
  bench.dimmer.set_share(50)
  bench.dimmer.set_brightness(65_535)
  expect_start_then(edit bench, 30_000)

  bench.world.has_power = false
  _ = bench.run(100)
  bench.world.has_power = true
  expect_start_then(edit bench, 30_000, first_firing(edit bench))
}

test "giving a share doesn't end a start, or begin one" {
  var bench = locked_bench(fitted, stubborn)
  bench.dimmer.set_share(60)
  bench.dimmer.set_brightness(65_535)
  waves = bench.run(4)
  bench.dimmer.set_share(50)
  expect_start_then(edit bench, 30_000, waves)
}

const two_full_firings = Setup { start_level: full_brightness, start_length: 2 }

test "a firing that was planned before a switch-on isn't counted in its start" {
  var rig = Rig.locked(32_768)
  rig.dimmer.set_setup(two_full_firings)
  rig.dimmer.set_brightness(0)
  rig.dimmer.set_brightness(1)
  for n in 101..=104 { rig.cross(n) }
  expect rig.board.firings == [1_006_081, 1_012_000, 1_022_000, 1_038_800]
}

test "a half-wave whose alarm is too late to fire isn't counted in a start" {
  var rig = Rig.locked(0)
  rig.dimmer.set_setup(two_full_firings)
  rig.dimmer.set_brightness(1)
  rig.cross(101)
  rig.ring_at(1_019_600)
  for n in 102..=105 { rig.cross(n) }
  expect rig.board.firings == [1_022_000, 1_032_000, 1_048_800]
}

test "a lamp that's dark at a low start level is boosted past it during the start" {
  setup = Setup { low: 10_000, start_level: 15_000, start_length: 250 }
  var bench = locked_bench(setup, World { ..clean, lamp: Lamp { to_start: 0.35, to_hold: 0.2 } })
  bench.dimmer.set_brightness(1)
  waves = bench.run(300)
  expect not waves[10].is_lit and waves[30..].all(wave => wave.is_lit)
  expect_at(waves[200..250], 15_000)
  expect_at(waves[250..], 10_000)
}

// A dimmer with a floor of 10_000 that has just been switched on at 1, with no lamp.
fn switched_on(start_length: Int) -> Bench {
  var bench = locked_bench(Setup { ..fitted, low: 1, start_length }, World { ..even, lamp: none })
  bench.dimmer.set_floor(10_000)
  bench.dimmer.set_brightness(1)
  bench
}

test "a lamp that strikes during its start comes down as the start ends, and keeps its floor" {
  (length, dark_for) = each((10, 3), (250, 120))
  var bench = switched_on(length), waves = List<HalfWave>()
  for n in 0..length + 1000 {
    if n == dark_for { bench.world.lamp = stubborn.lamp }
    waves += bench.run(1)
    expect not bench.dimmer.is_lamp_missing() and bench.dimmer.floor() == 10_000
  }

  expect waves[dark_for..].all(wave => wave.is_lit)
  expect_at(waves[..length], 42_000)
  expect_at(waves[length..], 10_000)
}

test "an empty socket is only missing 100 half-waves after its start" {
  var bench = switched_on(250)
  expect_at(bench.run(340), 42_000)
  expect not bench.dimmer.is_lamp_missing() and bench.dimmer.floor() == 10_000
  expect_at(bench.run(20), 42_000)
  expect bench.dimmer.is_lamp_missing() and bench.dimmer.floor() == 0
  expect_at(bench.run(40), 42_000)
}

type Level = Int where 1 <= it <= 65_535
type Length = Int where 3 <= it <= 250
type Percent = Int where 0 <= it <= 100
type PollInterval = Int where 500 <= it <= 10_000

test "whatever the start, a lamp that strikes in time is none the worse for having been slow" (
  start_level: Level,
  start_length: Length,
  setting: Level,
  slowness: Percent,
  poll_interval: PollInterval,
  was_missing: Bool,
) {
  world = World { ..even, lamp: none, poll_interval }
  var bench = locked_bench(Setup { start_level, start_length }, world)
  bench.dimmer.set_brightness(Int(was_missing))
  _ = bench.run(400)
  bench.dimmer.set_brightness(0)
  _ = bench.run(5)
  bench.dimmer.set_floor(3000)

  bench.dimmer.set_brightness(setting)
  dark_for = (start_length - 3) * slowness / 100
  _ = bench.run(dark_for)
  bench.world.lamp = Lamp {}
  _ = bench.run(start_length - dark_for)
  expect was_missing or not bench.dimmer.is_lamp_missing()
  expect_at(bench.run(110), bench.dimmer.level())
  expect not bench.dimmer.is_lamp_missing() and bench.dimmer.floor() == 3000
}

// Nothing is learned from the half-waves on either side of it.
test "a missing pulse doesn't keep a boost from ending with the start" {
  var bench = locked_bench(Setup { start_level: each(15_000, 42_000), start_length: 10 }, even)
  bench.dimmer.set_brightness(1)
  missed = each(4..10)
  for n in 0..10 {
    bench.world.lamp = if n < 3 { none } else { Lamp {} }
    bench.world.miss_chance = if n == missed { 1.0 } else { 0.0 }
    _ = bench.run(1)
  }

  bench.world.miss_chance = 0.0
  expect_at(bench.run(10), 1)
}

test "a lamp that's still dark as its start ends is boosted, and let down slowly" {
  var bench = switched_on(10)
  _ = bench.run(each(10, 50))
  bench.world.lamp = stubborn.lamp
  expect_at(bench.run(2), 42_000)
  for n in 1..=250 { expect_at(bench.run(1), 42_000 - 128 * n) }
}

test "a lamp that drops out twice during its start is learned" {
  var bench = locked_bench(Setup { start_level: 20_000, start_length: 100 }, even)
  bench.dimmer.set_brightness(1)
  _ = bench.run(5) + lose_contact(edit bench) + bench.run(44)
  expect bench.dimmer.floor() == 0
  _ = lose_contact(edit bench) + bench.run(9)
  expect bench.dimmer.floor() == 21_024 and bench.dimmer.level() == 21_024
  expect_delay(bench.run(240)[239..], 7007)
}
