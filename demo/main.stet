// An evening in the life of a dimmer, with a fussy LED lamp on noisy mains.
import dimmer { full_brightness }
import ../simulator { Bench, HalfWave, Lamp, World }

const half_waves_per_second = 100

// From dark to bright. Each mark stands for five half-waves, and shows the darkest of them.
const marks = [" ", "▁", "▂", "▃", "▄", "▅", "▆", "▇", "█"]

fn mark(wave: HalfWave) -> Int {
  if not wave.is_lit { return 0 }
  conducting = 1.0 - wave.firings[0] / wave.length
  (conducting * 10.0).round().to_int_clamped(1, marks.size - 1)
}

fn show(edit bench: Bench, title: Str, seconds: Size) {
  var strip = ""
  for group in bench.run(seconds * half_waves_per_second).chunks(5) {
    strip.add(marks[group.map(mark).min() else 0])
  }

  Console.print("{title}\n  |{strip}|")
  Console.print("  {bench.dimmer.rhythm().name}, floor {bench.dimmer.floor()}")
}

fn main() {
  lamp = Lamp { to_start: 0.32, to_hold: 0.22 }
  var bench = Bench.new(World { lamp, spikes: 2.0, miss_chance: 0.02 })

  bench.dimmer.set_brightness(full_brightness)
  show(edit bench, "Power on. It waits until it has the rhythm.", 1)

  bench.fade_to(1, 1000)
  show(edit bench, "Fade to the lowest setting. The lamp goes out twice, and that's learned.", 4)

  bench.fade_to(full_brightness, 1500)
  show(edit bench, "Fade up.", 2)

  bench.fade_to(1, 1000)
  show(edit bench, "Fade down again. This time it holds.", 4)

  bench.world.has_power = false
  show(edit bench, "A power cut.", 1)

  bench.world.has_power = true
  show(edit bench, "The power is back. It locks, coaxes the lamp alight, and lets it down.", 3)
}
