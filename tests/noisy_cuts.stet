// Counts how often a short power cut in dense noise mistimes the lowest setting, and fails unless
// the counts are README.md's. Noise can't always be told from crossings, so they aren't 0.
//
// It's a program that test/noisy_cuts.sh builds, since so many cuts need optimized code.
import ../simulator { Bench, World }

const runs = 200_000

// The seeds are fixed, so only a change to the dimmer or the simulator moves these counts. Then put
// the new ones here and in README.md, so long as they're within the limits in NOTES.md.
table Noise | lone: F64 | paired: F64 | flashed: Int | doubled: Int {
  strays    | 20.0      | 0.0         | 19           | 3
  flips     | 0.0       | 20.0        | 24           | 1
}

fn main() -> u8 {
  noise = Noise.from_name(Env.args().first() else "") else {
    Log.line("usage: noisy_cuts strays|flips")
    return 2
  }

  var flashed = 0, doubled = 0
  for seed in 0..runs {
    var bench = Bench.new(World { hertz: 60.0 }, seed: seed)
    bench.dimmer.set_brightness(1)
    _ = bench.run(60)

    noisy = World { hertz: 60.0, strays: noise.lone, spikes: noise.paired, spike_width: 300 }
    bench.world = World { ..noisy, has_power: false }
    _ = bench.run(22)
    bench.world = noisy
    after = bench.run(30)

    // A firing belongs at about 7333 us.
    flashed += Int(after.any(wave => wave.firings.any(at => at < 4000.0)))
    doubled += Int(after.any(wave => wave.firings.size > 1))
  }

  Console.print("{noise.name}: of {runs} cuts, {flashed} flashed and {doubled} fired twice")
  if flashed == noise.flashed and doubled == noise.doubled { return 0 }
  Log.line("README.md gives {noise.flashed} and {noise.doubled}")
  1
}
