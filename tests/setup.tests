// Runs the whole dimmer with an installer's setup, and judges it by when the switch fires.
import dimmer { Brightness, InvalidSetup, Setup, full_brightness }
import ../simulator { Bench, HalfWave, World }

const clean = World { jitter: 0 }
const trimmed = Setup { low: 10_000, top: 50_000 }

// A dimmer that has locked, and is still off.
fn locked_bench(setup: Setup?, world: World = clean) -> Bench {
  var bench = Bench.new(world)
  if setup is some(given) { bench.dimmer.set_setup(given) }
  _ = bench.run(200)
  bench
}

// When a dimmer with no setup and no floor fires for a filament, if it's set to this level.
fn firings_at(level: Brightness) -> List<F64> {
  var bench = locked_bench(none)
  bench.dimmer.set_brightness(level)
  bench.run(1)[0].rounded_firings()
}

fn HalfWave.rounded_firings(self) -> List<F64> { @firings.map(at => at.round()) }

fn expect_at(half_waves: [HalfWave], level: Brightness) {
  expected = firings_at(level)
  for wave in half_waves { expect wave.rounded_firings() == expected }
}

// Expects each setting to report its level, and to fire at it from the next half-wave.
fn expect_levels(edit bench: Bench, levels: [(Brightness, Brightness)]) {
  for (setting, level) in levels {
    bench.dimmer.set_brightness(setting)
    expect bench.dimmer.level() == level and bench.dimmer.brightness() == setting
    expect_at(bench.run(5), level)
  }
}

test "the slider runs from the low level to the top, until the setup is removed" {
  var bench = locked_bench(trimmed)
  expect bench.dimmer.setup() == trimmed
  expect_levels(edit bench, [(1, 10_000), (3, 10_001), (32_768, 30_000), (65_535, 50_000), (0, 0)])
  expect bench.run(50).all(wave => wave.firings.is_empty())

  bench.dimmer.remove_setup()
  expect bench.dimmer.setup() is none
  expect_levels(edit bench, [(32_768, 32_768)])
}

test "a floor raises the slider's bottom, unless learning is off or the top is lower" {
  var bench = locked_bench(trimmed)
  bench.dimmer.set_brightness(each(0, 1))
  bench.dimmer.set_floor(20_000)
  expect_levels(edit bench, [(1, 20_000), (32_768, 35_000), (65_535, 50_000)])

  bench.dimmer.set_setup(Setup { ..trimmed, is_learning: false })
  expect_levels(edit bench, [(1, 10_000), (32_768, 30_000), (65_535, 50_000)])
  expect bench.dimmer.floor() == 20_000

  bench.dimmer.set_setup(Setup { ..trimmed, top: 15_000 })
  expect_levels(edit bench, [(1, 15_000), (32_768, 15_000), (65_535, 15_000)])
}

test "with no setup, a floor only holds the level up, even after a switch-on" {
  var bench = locked_bench(none)
  bench.dimmer.set_floor(20_000)
  expect_levels(edit bench, [(1, 20_000), (0, 0), (20_001, 20_001), (32_768, 32_768)])
}

test "a setup that's out of range is refused, and changes nothing" {
  var bench = locked_bench(trimmed)
  expect bench.dimmer.set_setup(
    each(
      Setup { ..trimmed, low: 0 },
      Setup { ..trimmed, low: 50_001 },
      Setup { ..trimmed, top: 65_536 },
      Setup { ..trimmed, start_level: 50_001 },
      Setup { ..trimmed, start_length: 251 },
      Setup { ..trimmed, start_level: -1 },
      Setup { ..trimmed, start_length: -1 },
      Setup { ..trimmed, low: Int.min_value(), top: Int.max_value() },
    )
  ) fails InvalidSetup {}

  expect bench.dimmer.setup() == trimmed
  expect_levels(edit bench, [(1, 10_000), (full_brightness, 50_000)])
}

test "a setup may leave just one level" {
  var bench = locked_bench(trimmed)
  fixed = Setup { low: 20_000, top: 20_000, start_level: 20_000, start_length: 250 }
  bench.dimmer.set_setup(fixed)
  expect bench.dimmer.setup() == fixed
  expect_levels(edit bench, [(1, 20_000), (32_768, 20_000), (65_535, 20_000), (0, 0)])
}
