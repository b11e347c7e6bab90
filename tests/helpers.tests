// The worlds, lamps, benches and expectations that the tests on the simulator share.
import dimmer { Brightness, Setup }
import ../simulator { Bench, HalfWave, Lamp, World }

pub const clean = World { jitter: 0 }
pub const even = World { ..clean, rising_delay: 200, falling_delay: 200 }
pub const trimmed = Setup { low: 10_000, top: 50_000 }

pub const led = Lamp { to_start: 0.3, to_hold: 0.22 }

// A lamp that needs over half brightness to start, and a setup that fits it.
pub const stubborn = World { ..clean, lamp: Lamp { to_start: 0.45, to_hold: 0.2 } }
pub const fitted = Setup { low: 10_000, top: 60_000, start_level: 42_000, start_length: 10 }

// A lamp that needs the higher of these percentages of a half-wave to start, and the lower to hold.
pub fn lamp_needing(a: Int, b: Int) -> Lamp {
  Lamp { to_start: F64(max(a, b)) / 100.0, to_hold: F64(min(a, b)) / 100.0 }
}

// A new dimmer that's been given this setting, and has then run for `warm_up` half-waves.
pub fn bench_at(
  setting: Brightness,
  take world: World,
  seed: Int = 0,
  warm_up: Size = 0,
  setup: Setup? = none,
) -> Bench {
  var bench = Bench.new(world, seed: seed)
  if setup is some(given) { bench.dimmer.set_setup(given) }
  bench.dimmer.set_brightness(setting)
  _ = bench.run(warm_up)
  bench
}

// One that has locked, and is still off.
pub fn locked_bench(setup: Setup?, world: World = clean) -> Bench {
  bench_at(0, world, warm_up: 200, setup: setup)
}

// When a dimmer with no setup and no floor fires for a filament, if it's set to this level.
fn firings_at(level: Brightness) -> List<F64> {
  var bench = locked_bench(none)
  bench.dimmer.set_brightness(level)
  bench.run(1)[0].rounded_firings()
}

fn HalfWave.rounded_firings(self) -> List<F64> { @firings.map(at => at.round()) }

// Expects the firings of this level, on clean mains.
pub fn expect_at(half_waves: [HalfWave], level: Brightness) {
  expected = firings_at(level)
  for wave in half_waves { expect wave.rounded_firings() == expected }
}

// Expects one firing in each, this many microseconds after its crossing.
pub fn expect_delay(half_waves: [HalfWave], delay: Int) {
  for wave in half_waves { expect wave.rounded_firings() == [F64(delay)] }
}

pub fn expect_never_above(half_waves: [HalfWave], level: Brightness) {
  earliest = firings_at(level)[0]
  for wave in half_waves { expect wave.rounded_firings().all(at => at >= earliest) }
}

// Puts the lamp out of contact for one half-wave.
pub fn lose_contact(edit bench: Bench) -> List<HalfWave> {
  lamp = bench.world.lamp.take()
  dark = bench.run(1)
  bench.world.lamp = lamp
  dark
}

// Expects each setting to report its level, and to fire at it from the next half-wave.
pub fn expect_levels(edit bench: Bench, levels: [(Brightness, Brightness)]) {
  for (setting, level) in levels {
    bench.dimmer.set_brightness(setting)
    expect bench.dimmer.level() == level and bench.dimmer.brightness() == setting
    expect_at(bench.run(5), level)
  }
}

// Runs until the rhythm is found, and returns the half-wave that has the first firing.
pub fn first_firing(edit bench: Bench) -> List<HalfWave> {
  for _ in 0..50 {
    waves = bench.run(1)
    if not waves[0].firings.is_empty() { return waves }
  }

  panic("it never fired")
}
