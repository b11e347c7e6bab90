// Runs the whole dimmer on simulated mains, and judges it by the true crossings.
import dimmer { Brightness, full_brightness }
import ../simulator { Bench, HalfWave, World }
import ./helpers { bench_at }

const half_brightness = 32_768

// Half brightness fires this far into a half-wave.
const half_phase = 0.6081

// Expects one firing in every half-wave, within `tolerance` microseconds of the right instant.
fn expect_steady(half_waves: [HalfWave], tolerance: F64) {
  for wave in half_waves {
    expect wave.firings.size == 1
    expect (wave.firings[0] - half_phase * wave.length).abs() <= tolerance
  }
}

fn is_dark(half_waves: [HalfWave]) -> Bool { half_waves.all(wave => wave.firings.is_empty()) }

fn fire_at_most_once(half_waves: [HalfWave]) -> Bool {
  half_waves.all(wave => wave.firings.size <= 1)
}

// Runs one half-wave of this length, which shifts the phase of all those that follow.
fn jump(edit bench: Bench, length: F64) -> HalfWave {
  usual = replace(edit bench.world.hertz, 500_000.0 / length)
  wave = bench.run(1)[0]
  bench.world.hertz = usual
  wave
}

test "it fires on time at any mains frequency, however lopsided the detector" {
  hertz = each(45.0, 50.0, 57.3, 60.0, 65.0)
  skew = each(-550, 0, 550)
  world = World { hertz, rising_delay: 200 + skew, falling_delay: 200 - skew, jitter: 0 }
  var bench = bench_at(half_brightness, world, warm_up: 35)
  expect_steady(bench.run(300), 3.0)
}

test "it fires on time at both ends of its range, with the earliest and the slowest detectors" {
  (delay, skew) = (each(-500, 500), each(-590, 590))
  (brightness, phase) = each((1, 0.88), (full_brightness, 0.2))
  hertz = each(45.0, 65.0)
  world = World { hertz, rising_delay: delay + skew, falling_delay: delay - skew, jitter: 0 }
  var bench = Bench.new(world, delay)
  bench.dimmer.set_brightness(brightness)
  for wave in bench.run(200)[35..] {
    expect wave.firings.size == 1 and (wave.firings[0] - phase * wave.length).abs() <= 3.0
  }
}

test "jitter doesn't lose the rhythm of a detector that's as lopsided as it may be" {
  skew = each(-600, -590, 590, 600)
  jitter = each(0, 20, 100)
  world = World { hertz: 60.0, rising_delay: 200 + skew, falling_delay: 200 - skew, jitter }
  var bench = bench_at(half_brightness, world, warm_up: 150)
  expect_steady(bench.run(1000), 100.0)
}

test "less than the detector's jitter reaches the lamp" {
  var bench = bench_at(half_brightness, World { jitter: 100 }, each(0..5), warm_up: 150)
  expect_steady(bench.run(3000), 100.0)
}

test "a late pulse hardly moves the firing, even after many have gone missing" {
  var bench = bench_at(10_000, World { jitter: 0 })
  usual = bench.run(600)[599].firings[0]
  for n in 0..36 {
    bench.world.miss_chance = if n % 2 == 0 { 1.0 } else { 0.0 }
    _ = bench.run(1)
  }

  _ = bench.run(1)
  on_time = replace(edit bench.world, World { jitter: 0, rising_delay: 750, falling_delay: 250 })
  _ = bench.run(1)
  bench.world = on_time
  for _ in 0..6 {
    expect (bench.run(1)[0].firings[0] - usual).abs() <= 60.0
    expect bench.dimmer.rhythm() == :locked
  }
}

test "spikes, strays and missing pulses don't cost a single half-wave" {
  world = World { hertz: 60.0, spikes: 3.0, strays: 0.5, miss_chance: 0.02, alarm_latency: 10 }
  var bench = bench_at(half_brightness, world, each(0..5), warm_up: 150)
  expect_steady(bench.run(3000), 120.0)
}

test "nor do three strays in a half-wave, with pulses missing too" {
  var bench = bench_at(half_brightness, World {}, each(0..5), warm_up: 150)
  bench.world = World { strays: 3.0, miss_chance: 0.02 }
  expect_steady(bench.run(3000), 200.0)
}

test "it locks onto the mains, and not onto a neighboring dimmer" {
  for micros in 0..10_000 by 10 {
    var bench =
      bench_at(half_brightness, World { neighbor: F64(micros) / 10_000.0, jitter: 0 }, warm_up: 150)
    expect_steady(bench.run(10), 35.0)
  }
}

test "it locks with a neighbor's wide spike just after each crossing" {
  world = World {
    rising_delay: 200,
    falling_delay: 200,
    jitter: 0,
    neighbor: 0.038,
    spike_width: 150,
  }

  var bench = bench_at(half_brightness, world, warm_up: 150)
  expect_steady(bench.run(100), 3.0)
}

test "with a steady detector, it locks wherever a neighbor's spike is, and however wide" {
  spike_width = each(1, 60, 125, 150, 180, 200)
  for offset in -700..700 by 10 {
    neighbor = F64((10_200 + offset) % 10_000) / 10_000.0
    world = World { rising_delay: 200, falling_delay: 200, jitter: 0, neighbor, spike_width }
    var bench = bench_at(half_brightness, world, warm_up: 50)

    // The far end of a spike can be taken for a crossing that's closer to it than its own width.
    expect_steady(bench.run(20), F64(2 * spike_width + 3))
  }
}

// README.md says that a wider one may.
test "a neighbor's spike of 100 us never costs a half-wave, even with 100 us of jitter" {
  for offset in -700..700 by 10 {
    neighbor = F64((10_200 + offset) % 10_000) / 10_000.0
    world = World { rising_delay: 200, falling_delay: 200, jitter: 100, neighbor, spike_width: 100 }
    var bench = bench_at(half_brightness, world, warm_up: 150)
    expect_steady(bench.run(100), 300.0)
  }
}

// Runs four seconds in which the frequency changes by this much before each half-wave.
fn drift(edit bench: Bench, change: F64) -> List<HalfWave> {
  List.filled_by(400, _ => {
    bench.world.hertz += change
    bench.run(1)[0]
  })
}

test "it follows a generator that drifts by 1 Hz a second" {
  change = each(-0.01, 0.01)
  var bench = bench_at(half_brightness, World {}, warm_up: 150)
  expect_steady(drift(edit bench, change), 250.0)
}

test "a neighbor's spike beside the crossing costs no half-wave in a drift" {
  (neighbor, change) = each((0.992, 0.01), (0.036, -0.01))
  world = World { rising_delay: 200, falling_delay: 200, neighbor, spike_width: 100 }
  var bench = bench_at(half_brightness, world, each(0..4), warm_up: 100)
  expect_steady(drift(edit bench, change), 250.0)
}

test "wherever a neighbor's spike of 100 us is, it costs no half-wave in a drift" {
  (skew, change) = (each(0, 250), each(-0.01, 0.01))
  for offset in -700..700 by 20 {
    neighbor = F64((10_200 + offset) % 10_000) / 10_000.0
    world = World { rising_delay: 200 + skew, falling_delay: 200 - skew, spike_width: 100 }
    var bench = bench_at(half_brightness, World { ..world, neighbor }, offset, warm_up: 100)
    expect_steady(drift(edit bench, change), 450.0)
  }
}

test "in a power cut it stops within five half-waves, and it comes back by itself" {
  var bench = bench_at(half_brightness, World { spikes: each(0.0, 2.0) }, warm_up: 150)
  bench.world.has_power = false
  expect is_dark(bench.run(200)[5..])
  bench.world.has_power = true
  expect_steady(bench.run(200)[50..], 40.0)
}

test "noise alone never starts it" {
  (spikes, strays) = each((5.0, 0.0), (50.0, 0.0), (0.0, 1.0), (0.0, 3.0), (0.0, 25.0), (5.0, 5.0))
  var bench = bench_at(half_brightness, World { has_power: false, spikes, strays })
  expect is_dark(bench.run(3000))
}

test "noise alone can't keep it going for 0.7 s" {
  var bench = bench_at(half_brightness, World {}, each(0..4), warm_up: 150)
  bench.world = World { has_power: false, strays: each(3.0, 12.0, 25.0, 100.0) }
  expect is_dark(bench.run(300)[70..])
}

test "after these short power cuts in dense noise, the lowest setting doesn't flash or fire twice" {
  (seed, strays, spikes) = each((1080, 20.0, 0.0), (6885, 20.0, 0.0), (10_764, 0.0, 20.0))
  var bench = bench_at(1, World { hertz: 60.0 }, seed, warm_up: 60)
  bench.world = World { hertz: 60.0, has_power: false, strays, spikes, spike_width: 300 }
  _ = bench.run(22)
  bench.world.has_power = true
  after = bench.run(30)
  expect fire_at_most_once(after) and after.all(wave => wave.firings.all(at => at >= 4000.0))
}

test "it never fires on a supply that's out of range" {
  var bench =
    bench_at(half_brightness, World { hertz: each(16.7, 40.0, 70.0, 100.0, 150.0, 400.0) })
  expect is_dark(bench.run(1000))
}

test "after a jump in phase it stops, and then finds the new phase" {
  var bench = bench_at(half_brightness, World {}, warm_up: 150)
  (hertz, firings) = each((26.0, 2), (33.0, 1), (45.0, 1), (56.0, 1), (100.0, 0), (400.0, 0))
  expect jump(edit bench, 500_000.0 / hertz).firings.size == firings
  after = bench.run(150)
  expect fire_at_most_once(after[..5]) and is_dark(after[5..25])
  expect_steady(after[50..], 40.0)
}

// Until a pulse comes, a stretched half-wave looks just like a missed pulse. So this is where "at
// most once in a half-wave" stops, as README.md says.
test "a stretched half-wave gets a firing for each one that it stands in for, up to five" {
  (brightness, delay) = each((1, 8800), (half_brightness, 6081), (full_brightness, 2000))
  var steady = bench_at(half_brightness, World { jitter: 0 }, warm_up: 150)
  steady.dimmer.set_brightness(brightness)
  for length in 250..70_000 by 250 {
    var bench = copy steady
    due = List.filled_by(5, n => F64(n * 10_000 + delay)).filter(at => at < F64(length))
    expect jump(edit bench, F64(length)).firings.map(at => at.round()) == due
    expect fire_at_most_once(bench.run(50))
  }
}

test "brightening just after a jump can put two mistimed firings in one half-wave" {
  var bench = bench_at(half_brightness, World {}, warm_up: 150)
  bench.dimmer.set_brightness(1)
  _ = jump(edit bench, 5000.0)
  bench.dimmer.set_brightness(full_brightness)
  expect bench.run(6).map(wave => wave.firings.size) == [2, 1, 1, 1, 0, 0]
}

test "a jump in phase can make the lowest setting flash at full power" {
  var bench = bench_at(half_brightness, World {}, warm_up: 150)
  bench.dimmer.set_brightness(1)
  _ = jump(edit bench, 8700.0)
  after = bench.run(6)
  expect after[..5].all(wave => wave.firings[0] < 120.0) and is_dark(after[5..])
}

test "a jump to another frequency can drift through the window, and so keep the lock for longer" {
  var bench = bench_at(half_brightness, World { jitter: 0 }, warm_up: 150)
  bench.dimmer.set_brightness(full_brightness)
  _ = jump(edit bench, 7450.0)
  bench.world.hertz = 47.4
  after = bench.run(150)
  expect after[8].firings.size == 2 and fire_at_most_once(after[9..])
}

// Jumps between the dimmest and the brightest setting, which brings firings closest together.
fn flicker(edit bench: Bench, count: Size) -> List<HalfWave> {
  List.filled_by(count, n => {
    bench.dimmer.set_brightness(if n % 2 == 0 { 1 } else { full_brightness })
    bench.run(1)[0]
  })
}

test "whatever the settings, no half-wave fires twice from the fifth after a jump" {
  steady = bench_at(half_brightness, World {}, warm_up: 150)
  lead_in = each(1, 2)
  for length in 100..70_000 by 100 {
    var bench = copy steady
    _ = flicker(edit bench, lead_in)
    _ = jump(edit bench, F64(length))
    expect fire_at_most_once(flicker(edit bench, 50)[4..])
  }
}

test "a jump of up to 400 us fires no half-wave twice, whatever the settings and the alarms" {
  var bench = bench_at(half_brightness, World { hertz: each(45.0, 65.0) }, each(0..3), warm_up: 150)
  bench.world.alarm_latency = each(0, 1000)
  expect jump(edit bench, 500_000.0 / bench.world.hertz + each(-400.0, 400.0)).firings.size == 1
  expect fire_at_most_once(flicker(edit bench, 100))
}

test "it follows a switch between 50 Hz and 60 Hz" {
  (from, to) = each((50.0, 60.0), (60.0, 50.0))
  var bench = bench_at(half_brightness, World { hertz: from }, warm_up: 150)
  bench.world.hertz = to
  after = bench.run(150)
  expect fire_at_most_once(after[5..])
  expect_steady(after[50..], 40.0)
}

type Hertz = Int where 45 <= it <= 65

test "no half-wave fires twice, whatever the settings and however late the alarms" (
  settings: List<Brightness>,
  hertz: Hertz,
  latency: u16,
  seed: u8,
) {
  world = World { hertz: F64(hertz), spikes: 1.0, miss_chance: 0.05 }
  var bench = bench_at(half_brightness, world, seed, warm_up: 150)
  bench.world.alarm_latency = latency
  for brightness in settings + [1, full_brightness, 1, full_brightness] {
    bench.dimmer.set_brightness(brightness)
    expect bench.run(2).all(wave => wave.firings.size <= 1)
  }
}

test "on the same mains, a brighter setting never fires later" (
  a: Brightness,
  b: Brightness,
  hertz: Hertz,
  seed: u8,
) {
  world = World { hertz: F64(hertz), jitter: 60, spikes: 1.0 }
  var dim = bench_at(half_brightness, world, seed, warm_up: 150)
  var bright = copy dim
  dim.dimmer.set_brightness(max(min(a, b), 1))
  bright.dimmer.set_brightness(max(max(a, b), 1))
  dim_waves = dim.run(20)
  for n, wave in bright.run(20) { expect wave.firings[0] <= dim_waves[n].firings[0] }
}

test "a slow fade moves the firing one way, by at most 3 us in a half-wave" {
  var bench = bench_at(half_brightness, World { jitter: 0 }, warm_up: 150)
  bench.fade_to(full_brightness, 60_000)
  delays = bench.run(6002).map(wave => wave.firings[0])
  for n in 1..delays.size { expect -0.01 < delays[n - 1] - delays[n] < 3.01 }
  expect (delays[6001] - 2000.0).abs() < 2.0
}

test "a fade out ends in the dark, on time" {
  var bench = bench_at(half_brightness, World {}, warm_up: 150)
  bench.fade_to(0, 1000)
  expect bench.run(100).all(wave => wave.firings.size == 1)
  expect is_dark(bench.run(100))
}

test "a fade out ends in the dark, though a controller asks for it ten times a second" {
  var bench = bench_at(half_brightness, World {}, warm_up: 150)
  bench.dimmer.set_brightness(40_000)
  for tenth in 0..600 {
    bench.fade_to(0, 2000)
    expect bench.run(10).all(wave => wave.firings.size == Int(tenth < 20))
  }
}

type FadeMs = u32 where it <= 2000
type Pause = Int where 1 <= it <= 20
type PollInterval = Int where 500 <= it <= 50_000

test "repeating the request for a fade that's under way moves no firing" (
  target: Brightness,
  duration_ms: FadeMs,
  pause: Pause,
  poll_interval: PollInterval,
) {
  var once = bench_at(half_brightness, World { poll_interval }, warm_up: 40)
  once.fade_to(target, duration_ms)
  var repeated = copy once
  for _ in 0..Int(duration_ms).ceil_div(10 * pause) {
    repeated.fade_to(target, duration_ms)
    expect repeated.run(pause) == once.run(pause)
  }
}

test "the light stays steady when the main loop stalls" {
  var bench = bench_at(half_brightness, World { poll_interval: 60_000_000 }, warm_up: 150)
  expect_steady(bench.run(500), 40.0)
}
