// Runs the whole dimmer with a share, and judges it by when the switch fires.
import dimmer { InvalidShare, Setup }
import ../simulator { World }
import ./helpers {
  clean, even, expect_at, expect_delay, expect_levels, expect_never_above, fitted, led,
  locked_bench, lose_contact, stubborn, trimmed,
}

test "a share cuts the level and not the setting, and lasts through switching off" {
  var bench = locked_bench(none)
  bench.dimmer.set_share(50)
  expect_levels(edit bench, [(65_535, 32_767), (40_000, 20_000), (1, 1), (0, 0)])
  expect bench.run(50).all(wave => wave.firings.is_empty())
  expect_levels(edit bench, [(40_000, 20_000)])

  bench.dimmer.set_share(100)
  expect_at(bench.run(5), 40_000)
}

test "the cut stops at a setup's low level, and the share outlasts the setup" {
  var bench = locked_bench(none)
  bench.dimmer.set_share(60)
  bench.dimmer.set_setup(trimmed)
  expect_levels(edit bench, [(65_535, 30_000), (32_768, 18_000), (1, 10_000)])

  bench.dimmer.remove_setup()
  expect bench.dimmer.share() == 60
  expect_levels(edit bench, [(32_768, 19_660)])
}

test "an empty socket is still noticed" {
  var bench = locked_bench(none, World { ..clean, lamp: none })
  bench.dimmer.set_share(10)
  bench.dimmer.set_brightness(60_000)
  waves = bench.run(300)
  expect_at(waves[..1], 6000)
  expect_never_above(waves, 32_768)
  expect bench.dimmer.is_lamp_missing() and bench.dimmer.share() == 10
}

test "a share that's out of range is refused, and changes nothing" {
  var bench = locked_bench(none)
  expect bench.dimmer.share() == 100
  bench.dimmer.set_share(70)
  expect_levels(edit bench, [(65_535, 45_874)])

  for percent in [9, 101, 0, -1, Int.min_value(), Int.max_value()] {
    expect bench.dimmer.set_share(percent) fails InvalidShare {}
    expect bench.dimmer.share() == 70 and bench.dimmer.level() == 45_874
  }

  bench.dimmer.set_share(10)
  expect bench.dimmer.share() == 10 and bench.dimmer.level() == 6553
}

test "the cut stops at the floor, unless learning is off" {
  var bench = locked_bench(none)
  bench.dimmer.set_share(50)
  bench.dimmer.set_floor(20_000)
  expect_levels(edit bench, [(1, 20_000), (40_000, 20_000), (40_002, 20_001)])

  // The floor is the slider's bottom now, so the middle setting asks for 35_000.
  bench.dimmer.set_setup(trimmed)
  expect_levels(edit bench, [(1, 20_000), (32_768, 20_000), (65_535, 25_000)])

  bench.dimmer.set_setup(Setup { ..trimmed, is_learning: false })
  expect_levels(edit bench, [(1, 10_000), (32_768, 15_000), (65_535, 25_000)])
}

test "with the highest floor, the lowest share leaves half brightness" {
  var bench = locked_bench(none, even)
  bench.dimmer.set_floor(32_768)
  bench.dimmer.set_brightness(65_535)
  bench.dimmer.set_share(10)
  expect bench.dimmer.level() == 32_768
  expect_delay(bench.run(10), 6081)
}

test "a boost isn't cut, and is let down to the level after the cut" {
  var bench = locked_bench(fitted, stubborn)
  bench.dimmer.set_share(50)
  bench.dimmer.set_brightness(65_535)
  _ = bench.run(50)
  waves = lose_contact(edit bench) + bench.run(2)
  expect_at(waves[2..], 42_000)

  bench.dimmer.set_share(40)
  expect bench.dimmer.level() == 24_000
  expect_at(bench.run(2)[1..], 42_000 - 128)
  expect bench.run(200).all(wave => wave.is_lit)
  expect_at(bench.run(10), 24_000)
}

test "a lamp that goes out under a cut is relit and learned, and the floor outlasts the cut" {
  var bench = locked_bench(Setup {}, World { ..clean, lamp: led })
  bench.dimmer.set_brightness(60_000)
  _ = bench.run(10)
  bench.dimmer.set_share(10)
  _ = bench.run(500)
  floor = bench.dimmer.floor()
  expect 12_000 < floor < 12_500 and bench.dimmer.level() == floor
  expect bench.run(1000).all(wave => wave.is_lit)

  // A share isn't a switch-on, so the slider's bottom hasn't moved.
  bench.dimmer.set_share(100)
  expect bench.dimmer.floor() == floor and bench.dimmer.level() == 60_000
}

// README.md gives these three as limits.
test "a floor that's learned under a cut can be above the level from before it" {
  var bench = locked_bench(none, World { ..clean, lamp: led })
  bench.dimmer.set_brightness(30_000)
  _ = bench.run(10)
  bench.dimmer.set_brightness(11_500)
  expect bench.run(500).all(wave => wave.is_lit) and bench.dimmer.level() == 11_500
  bench.dimmer.set_share(90)
  _ = bench.run(500)
  expect bench.dimmer.level() == bench.dimmer.floor() and bench.dimmer.floor() > 11_500
}

test "with no start level, a lamp that needs over half brightness to start stays dark under a cut" {
  var bench = locked_bench(none, stubborn)
  bench.dimmer.set_floor(10_000)
  bench.dimmer.set_share(50)
  bench.dimmer.set_brightness(65_535)
  waves = bench.run(300)
  expect_never_above(waves, 32_768)
  expect waves.all(wave => wave.firings.size == 1 and not wave.is_lit)
  expect bench.dimmer.is_lamp_missing() and bench.dimmer.floor() == 0

  bench.dimmer.set_share(100)
  expect bench.run(10).all(wave => wave.is_lit)
}

test "such a lamp that a cut puts out stays dark after it, until the setting is enough to start it" {
  var bench = locked_bench(none, World { ..even, lamp: stubborn.lamp })
  for setting in [65_535, 30_000] {
    bench.dimmer.set_brightness(setting)
    expect bench.run(100).all(wave => wave.is_lit)
  }

  bench.dimmer.set_share(25)
  expect bench.run(1000).all(wave => not wave.is_lit) and bench.dimmer.is_lamp_missing()

  bench.dimmer.set_share(100)
  expect bench.dimmer.level() == 30_000
  waves = bench.run(1000)
  expect waves.all(wave => not wave.is_lit)
  expect_delay(waves, 6081)

  bench.dimmer.set_brightness(65_535)
  expect bench.run(10).all(wave => wave.is_lit)
}
