// Runs the whole dimmer with an installer's setup, and judges it by when the switch fires.
import dimmer { Brightness, InvalidSetup, Setup, full_brightness }
import ../simulator { Bench, Lamp, World }
import ./helpers {
  clean, even, expect_at, expect_delay, expect_levels, expect_never_above, fitted, locked_bench,
  lose_contact, stubborn, trimmed,
}

test "the slider runs from the low level to the top, until the setup is removed" {
  var bench = locked_bench(trimmed)
  expect bench.dimmer.setup() == trimmed
  expect_levels(edit bench, [(1, 10_000), (3, 10_001), (32_768, 30_000), (65_535, 50_000), (0, 0)])
  expect bench.run(50).all(wave => wave.firings.is_empty())

  bench.dimmer.remove_setup()
  expect bench.dimmer.setup() is none
  expect_levels(edit bench, [(32_768, 32_768)])
}

test "a floor raises the slider's bottom, unless learning is off or the top is lower" {
  var bench = locked_bench(trimmed)
  bench.dimmer.set_brightness(each(0, 1))
  bench.dimmer.set_floor(20_000)
  expect_levels(edit bench, [(1, 20_000), (32_768, 35_000), (65_535, 50_000)])

  bench.dimmer.set_setup(Setup { ..trimmed, is_learning: false })
  expect_levels(edit bench, [(1, 10_000), (32_768, 30_000), (65_535, 50_000)])
  expect bench.dimmer.floor() == 20_000

  bench.dimmer.set_setup(Setup { ..trimmed, top: 15_000 })
  expect_levels(edit bench, [(1, 15_000), (32_768, 15_000), (65_535, 15_000)])
}

test "with no setup, a floor only holds the level up, even after a switch-on" {
  var bench = locked_bench(none)
  bench.dimmer.set_floor(20_000)
  expect_levels(edit bench, [(1, 20_000), (0, 0), (20_001, 20_001), (32_768, 32_768)])
}

test "a setup that's out of range is refused, and changes nothing" {
  var bench = locked_bench(trimmed)
  expect bench.dimmer.set_setup(
    each(
      Setup { ..trimmed, low: 0 },
      Setup { ..trimmed, low: 50_001 },
      Setup { ..trimmed, top: 65_536 },
      Setup { ..trimmed, start_level: 50_001 },
      Setup { ..trimmed, start_length: 251 },
      Setup { ..trimmed, start_level: -1 },
      Setup { ..trimmed, start_length: -1 },
      Setup { ..trimmed, low: Int.min_value(), top: Int.max_value() },
    )
  ) fails InvalidSetup {}

  expect bench.dimmer.setup() == trimmed
  expect_levels(edit bench, [(1, 10_000), (full_brightness, 50_000)])
}

test "a setup may leave just one level" {
  var bench = locked_bench(trimmed)
  fixed = Setup { low: 20_000, top: 20_000, start_level: 20_000, start_length: 250 }
  bench.dimmer.set_setup(fixed)
  expect bench.dimmer.setup() == fixed
  expect_levels(edit bench, [(1, 20_000), (32_768, 20_000), (65_535, 20_000), (0, 0)])
}

test "a lamp that goes out is relit at the start level, and let down again" {
  var bench = locked_bench(fitted, stubborn)
  bench.dimmer.set_brightness(1)
  _ = bench.run(500)

  var waves = lose_contact(edit bench)
  for _ in 1..300 {
    waves += bench.run(1)
    expect not bench.dimmer.is_lamp_missing() and bench.dimmer.level() == 10_000
  }

  expect waves.count(wave => not wave.is_lit) == 2
  expect_at(waves[2..3], 42_000)
  expect_never_above(waves, 42_000)
  expect_at(bench.run(10), 10_000)
}

test "an empty socket is boosted no higher than the top, and loses the floor but not the setup" {
  setup = Setup { low: 5000, top: 20_000, is_learning: each(true, false) }
  var bench = locked_bench(setup, World { ..clean, lamp: none })
  bench.dimmer.set_floor(8000)
  bench.dimmer.set_brightness(1)
  expect_never_above(bench.run(300), 20_000)
  expect_at(bench.run(1), 20_000)
  expect bench.dimmer.is_lamp_missing() and bench.dimmer.floor() == 0
  expect bench.dimmer.setup() == setup

  // The slider's bottom waits for the next switch-on.
  expect bench.dimmer.level() == if setup.is_learning { 8000 } else { 5000 }
  bench.dimmer.set_brightness(0)
  bench.dimmer.set_brightness(1)
  expect bench.dimmer.level() == 5000
}

test "a floor that's given while the lamp is missing can take the level past the boost" {
  var bench = locked_bench(Setup {}, World { ..even, lamp: none })
  bench.dimmer.set_brightness(16_384)
  expect_delay(bench.run(300)[299..], 6081)
  expect bench.dimmer.is_lamp_missing()

  bench.dimmer.set_floor(30_000)
  expect bench.dimmer.level() == 38_883
  expect_delay(bench.run(100), 5575)
  expect bench.dimmer.is_lamp_missing() and bench.dimmer.floor() == 30_000
}

// A dimmer at 25_000 whose lamp has been out of contact twice.
fn bench_after_two_dropouts(setup: Setup) -> Bench {
  var bench = locked_bench(setup)
  bench.dimmer.set_brightness(25_000)
  _ = bench.run(10)
  for _ in 0..2 {
    _ = lose_contact(edit bench)
    _ = bench.run(500)
  }

  bench
}

test "a floor that's learned holds the level up, and moves the bottom at the next switch-on" {
  var bench = bench_after_two_dropouts(Setup {})
  expect bench.dimmer.floor() == 26_024
  expect_levels(edit bench, [(25_000, 26_024), (32_768, 32_768)])

  // The same setup again doesn't move it.
  bench.dimmer.set_setup(Setup {})
  expect_levels(edit bench, [(32_768, 32_768), (0, 0), (1, 26_024), (32_768, 45_779)])
}

test "with learning off, dropouts teach no floor" {
  var bench = bench_after_two_dropouts(Setup { is_learning: false })
  expect bench.dimmer.floor() == 0
  expect_levels(edit bench, [(25_000, 25_000), (0, 0), (1, 1), (32_768, 32_768)])
}

test "a new setup or a removal ends a boost, and the same setup again doesn't" {
  var bench = locked_bench(fitted, stubborn)
  bench.dimmer.set_brightness(1)
  _ = bench.run(500)
  _ = lose_contact(edit bench)
  _ = bench.run(10)

  var twin = copy bench
  bench.dimmer.set_setup(fitted)
  expect bench.run(10).map(wave => wave.firings) == twin.run(10).map(wave => wave.firings)

  bench.dimmer.set_setup(Setup { ..fitted, top: 59_999 })
  expect_at(bench.run(10), 10_000)

  twin.world = clean
  twin.dimmer.remove_setup()
  expect_at(twin.run(10), 1)
}

// Whether the lamp is lit in every half-wave, from the first at this setting.
fn is_lit_at(edit bench: Bench, setting: Brightness) -> Bool {
  bench.dimmer.set_brightness(setting)
  bench.run(20).all(wave => wave.is_lit)
}

test "an installer who follows README.md gets a lamp that starts at once and never blinks" {
  lamp = Lamp { to_start: each(0.3, 0.45), to_hold: each(0.15, 0.28) }
  var bench = locked_bench(Setup { is_learning: false }, World { lamp, spikes: 1.0 })
  bench.dimmer.set_share(100)
  bench.dimmer.set_floor(0)

  var setting = 60_000
  expect is_lit_at(edit bench, setting)
  top = bench.dimmer.level()

  while is_lit_at(edit bench, setting) { setting -= 250 }
  low = bench.dimmer.level() + 1000

  while is_lit_at(edit bench, 0) or not is_lit_at(edit bench, setting) { setting += 250 }
  start_level = bench.dimmer.level() + 1000

  bench.dimmer.set_setup(Setup { low, top, start_level, start_length: 10 })
  expect not is_lit_at(edit bench, 0)
  bench.dimmer.set_brightness(1)
  expect bench.run(2000).all(wave => wave.is_lit) and bench.dimmer.level() == low
}
