// Counts how often a short power cut in dense noise mistimes the lowest setting. Noise can't always
// be told from crossings, so this is a limit, and README.md gives the counts.
import ../simulator { Bench, World }

const runs = 200_000

// The limits are half of the flashes, and one less than the double firings, that it once had.
table Noise | lone: F64 | paired: F64 | max_flashed: Int | max_doubled: Int {
  strays    | 20.0      | 0.0         | 35               | 10
  flips     | 0.0       | 20.0        | 33               | 5
}

fn main() -> u8 {
  noise = Noise.from_name(Env.args().first() else "") else {
    Log.line("usage: noisy_cuts strays|flips")
    return 2
  }

  var flashed = 0, doubled = 0
  for seed in 0..runs {
    var bench = Bench.new(World { hertz: 60.0 }, seed: seed)
    bench.dimmer.set_brightness(1)
    _ = bench.run(60)

    noisy = World { hertz: 60.0, strays: noise.lone, spikes: noise.paired, spike_width: 300 }
    bench.world = World { ..noisy, has_power: false }
    _ = bench.run(22)
    bench.world = noisy
    after = bench.run(30)

    // A firing belongs at about 7333 us.
    flashed += Int(after.any(wave => wave.firings.any(at => at < 4000.0)))
    doubled += Int(after.any(wave => wave.firings.size > 1))
  }

  Console.print("{noise.name}: of {runs} cuts, {flashed} flashed and {doubled} fired twice")
  if flashed <= noise.max_flashed and doubled <= noise.max_doubled { 0 } else { 1 }
}
