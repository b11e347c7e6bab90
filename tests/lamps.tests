// Runs the whole dimmer with simulated lamps, and judges it by whether they stay lit.
import dimmer { Brightness, Floor, full_brightness }
import ../simulator { Bench, HalfWave, Lamp, World }
import ./helpers { bench_at, even, expect_at, lamp_needing, led, locked_bench, lose_contact }

fn dropouts(half_waves: [HalfWave]) -> Int {
  var count = 0
  for n in 1..half_waves.size {
    count += Int(half_waves[n - 1].is_lit and not half_waves[n].is_lit)
  }

  count
}

// Expects the lamp to stay lit, on no more than 1.5% of a half-wave over what it needs.
fn expect_just_held(half_waves: [HalfWave], lamp: Lamp) {
  for wave in half_waves {
    expect wave.is_lit and 1.0 - wave.firings[0] / wave.length <= lamp.to_hold + 0.015
  }
}

test "it finds the lowest level that each lamp can hold, at the cost of two blinks" {
  to_hold = each(0.13, 0.18, 0.25, 0.33)
  lamp = Lamp { to_start: to_hold + each(0.0, 0.05), to_hold }
  var bench = bench_at(1, World { hertz: each(50.0, 60.0), lamp })
  expect dropouts(bench.run(500)) == 2
  expect_just_held(bench.run(2000), lamp)
}

test "a lamp that drops out in a quick fade doesn't flash for one half-wave as it's relit" {
  var bench =
    bench_at(full_brightness, World { lamp: Lamp { to_start: 0.31, to_hold: 0.3 } }, warm_up: 200)
  bench.fade_to(1, 100)
  waves = bench.run(200)
  for n in 2..waves.size {
    expect waves[n - 2].is_lit or not waves[n - 1].is_lit or waves[n].is_lit
  }
}

test "it learns through noise, late alarms and a slow main loop" {
  world = World {
    lamp: led,
    spikes: 2.0,
    miss_chance: 0.02,
    alarm_latency: 20,
    poll_interval: each(2000, 35_000),
  }

  var bench = bench_at(1, world, each(0..5))
  _ = bench.run(2000)
  expect_just_held(bench.run(2000), led)
}

test "a filament keeps the whole range" {
  var bench = bench_at(1, World {})
  expect_just_held(bench.run(1000)[40..], Lamp { to_hold: 0.12 })
  expect bench.dimmer.floor() == 0
}

test "a current that takes up to 200 us to show isn't taken for a dark lamp" {
  (current_delay, is_seen) = each((0, true), (200, true), (201, false))
  var bench = bench_at(1, World { current_delay, lamp: led })
  _ = bench.run(500)
  expect bench.dimmer.is_lamp_missing() != is_seen
  if is_seen { expect_just_held(bench.run(100), led) }
}

test "a learned lamp fades down, and starts from off, without a blink" {
  var bench = bench_at(1, World { lamp: led })
  _ = bench.run(500)
  bench.dimmer.set_brightness(full_brightness)
  bench.fade_to(1, 3000)
  expect bench.run(500).all(wave => wave.is_lit)

  bench.dimmer.set_brightness(0)
  expect bench.run(50).all(wave => wave.firings.is_empty())
  bench.dimmer.set_brightness(1)
  expect dropouts(bench.run(300)) == 0
  expect_just_held(bench.run(100), led)
}

// Leaves the light on at this setting, and then fades it out. Returns how often the lamp came back
// on as it faded.
fn evening(edit bench: Bench, setting: Brightness, half_waves: Size, fade_ms: u32) -> Int {
  bench.dimmer.set_brightness(setting)
  _ = bench.run(half_waves)
  bench.fade_to(0, fade_ms)
  dropouts(bench.run(fade_ms / 10 + 5)) - 1
}

test "a lamp that only drops out as it fades out is learned on the second evening" {
  var bench = Bench.new(World { lamp: led })
  flashes = List.filled_by(4, _ => evening(edit bench, full_brightness, 2000, 3000))
  expect flashes == [1, 1, 0, 0]
}

// The percent of a half-wave that a lamp needs.
type Need = Int where 14 <= it <= 36
type BrightSetting = Int where 36_000 <= it <= full_brightness
type Stay = Int where 100 <= it <= 3000
type SlowFadeMs = u32 where 1000 <= it <= 6000

test "however long a lamp is used between fade-outs, it soon stops flashing in them" (
  needs: (Need, Need),
  setting: BrightSetting,
  stay: Stay,
  fade_ms: SlowFadeMs,
) {
  lamp = lamp_needing(needs.0, needs.1)
  var bench = Bench.new(World { lamp })
  flashes = List.filled_by(4, _ => evening(edit bench, setting, stay, fade_ms))
  expect flashes[2..] == [0, 0]
}

test "a floor that was saved spares the next start its blinks" {
  var first = bench_at(1, World { lamp: led })
  _ = first.run(500)

  var second = bench_at(1, World { lamp: led })
  second.dimmer.set_floor(first.dimmer.floor())
  expect dropouts(second.run(500)) == 0
  expect_just_held(second.run(100), led)
}

test "a saved floor that's out of range is restored as 0, in the way that README.md gives" {
  (saved, floor) = each((0, 0), (32_768, 32_768), (-1, 0), (32_769, 0), (65_535, 0))
  var bench = locked_bench(none, even)
  bench.dimmer.set_floor(5000)
  bench.dimmer.set_floor(Floor.of(saved) else 0)
  expect bench.dimmer.floor() == floor
}

test "clearing the floor gives a lamp that was changed in the dark its whole range" {
  var bench = bench_at(1, World { lamp: led })
  _ = bench.run(500)
  bench.dimmer.set_brightness(0)
  bench.world.lamp = Lamp {}
  bench.dimmer.set_floor(0)
  expect bench.run(10).all(wave => wave.firings.is_empty())

  bench.dimmer.set_brightness(1)
  expect_just_held(bench.run(100)[1..], Lamp { to_hold: 0.12 })
  expect bench.dimmer.floor() == 0
}

test "a floor that's too high can be lowered with the light on, and is learned again if too low" {
  var bench = bench_at(1, World { lamp: led })
  bench.dimmer.set_floor(30_000)
  _ = bench.run(100)
  bench.dimmer.set_floor(each(0, 5000, 12_046))
  _ = bench.run(500)
  expect_just_held(bench.run(100), led)
}

test "power cuts aren't blamed on the lamp" {
  length = each(1, 2, 3, 4, 5, 50)
  var bench = bench_at(1, World { lamp: each(led, Lamp {}) })
  _ = bench.run(500)
  floor = bench.dimmer.floor()
  for _ in 0..5 {
    bench.world.has_power = false
    _ = bench.run(length)
    bench.world.has_power = true
    _ = bench.run(200)
  }

  expect bench.dimmer.floor() == floor
}

// Cuts the power, which leaves the detector to pick up noise, and then brings it back. Returns the
// two seconds that follow.
fn noisy_power_cut(edit bench: Bench, length: Size, strays: F64, spikes: F64) -> List<HalfWave> {
  usual = replace(edit bench.world, World { has_power: false, strays, spikes })
  _ = bench.run(length)
  bench.world = usual
  bench.run(200)
}

test "two power cuts with a chattering detector don't raise a filament's floor" {
  var bench = bench_at(10_000, World {}, each(0..20), warm_up: 100)
  for _ in 0..2 { _ = noisy_power_cut(edit bench, 100, 50.0, 0.0) }
  expect bench.dimmer.floor() == 0
}

type NoiseRate = Int where 0 <= it <= 100
type DimSetting = Int where 1 <= it <= 30_000

test "after power cuts with any noise, the floor and the light are as they were" (
  setting: DimSetting,
  floor: Floor,
  strays: NoiseRate,
  spikes: NoiseRate,
  seed: u8,
) {
  var bench = Bench.new(World {}, seed: seed)
  bench.dimmer.set_floor(floor)
  bench.dimmer.set_brightness(setting)
  usual = bench.run(100)[99].firings[0]
  for _ in 0..4 {
    after = noisy_power_cut(edit bench, 100, F64(strays), F64(spikes))
    expect after.all(wave => wave.firings.all(at => (at - usual).abs() <= 40.0))
    expect after[50..].all(wave => wave.is_lit) and bench.dimmer.floor() == floor
  }
}

test "late alarms aren't blamed on the lamp" {
  var bench = bench_at(20_000, World { lamp: led }, warm_up: 200)
  bench.world.alarm_latency = 4000
  _ = bench.run(3000)
  expect bench.dimmer.floor() == 0
}

test "a lamp that's changed with the light on gets a floor of its own" {
  var bench = bench_at(1, World { lamp: led })
  _ = bench.run(500)
  bench.world.lamp = none
  _ = bench.run(200)
  expect bench.dimmer.is_lamp_missing()

  better = Lamp { to_start: 0.2, to_hold: 0.15 }
  bench.world.lamp = better
  _ = bench.run(700)
  expect not bench.dimmer.is_lamp_missing()
  expect_just_held(bench.run(500), better)
}

// README.md warns of this.
test "a simulated lamp that replaces a lit one never has to start" {
  var bench = bench_at(30_000, World {}, warm_up: 200)
  bench.world.lamp = Lamp { to_start: 0.9, to_hold: 0.2 }
  expect bench.run(1000).all(wave => wave.is_lit)
  _ = lose_contact(edit bench)
  expect bench.run(1000).all(wave => not wave.is_lit)
}

test "a lamp that makes and breaks contact as it's screwed in gets no floor" {
  var bench = bench_at(20_000, World { lamp: none }, warm_up: 300)
  expect bench.dimmer.is_lamp_missing()

  bench.dimmer.set_brightness(0)
  _ = bench.run(20)
  bench.dimmer.set_brightness(20_000)
  for _ in 0..2 {
    bench.world.lamp = Lamp {}
    _ = bench.run(20)
    bench.world.lamp = none
    _ = bench.run(1)
  }

  bench.world.lamp = Lamp {}
  _ = bench.run(600)
  expect not bench.dimmer.is_lamp_missing()
  expect bench.dimmer.floor() == 0
}

// Screws a filament into a socket that's been empty, and runs 1,000 half-waves once it stays in.
fn screw_in(edit bench: Bench) -> List<HalfWave> {
  var waves = bench.run(40)
  for _ in 0..4 {
    bench.world.lamp = Lamp {}
    waves += bench.run(3)
    bench.world.lamp = none
    waves += bench.run(3)
  }

  // The dimmer only hears of a half-wave in the next.
  bench.world.lamp = Lamp {}
  for _ in 0..=100 {
    expect bench.dimmer.is_lamp_missing()
    waves += bench.run(1)
  }

  expect not bench.dimmer.is_lamp_missing()
  waves + bench.run(899)
}

test "a floor that's given while the lamp is missing is kept as the next is screwed in" {
  (floor, level) = each((0, 5000), (8000, 8000))
  var bench = locked_bench(none, World { ..even, lamp: none })
  bench.dimmer.set_brightness(5000)
  _ = bench.run(300)

  var twin = copy bench
  bench.dimmer.set_floor(floor)
  expect bench.dimmer.is_lamp_missing() and bench.dimmer.floor() == floor
  waves = screw_in(edit bench)
  expect bench.dimmer.floor() == floor
  expect_at(bench.run(10), level)
  if floor == 0 { expect waves == screw_in(edit twin) }
}
