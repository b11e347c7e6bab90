import ./pulse { max_spike }
import ./window { Arrival, Window }

// Gives the search a pulse at each time, rising and falling by turns. Returns the time at which its
// first guess expects a pulse.
fn first_guess(times: [Int]) -> Int? {
  var search = Search.new()
  for n, at in times {
    pulse = Pulse { edge: if n % 2 == 0 { :rising } else { :falling }, at }
    if search.hear(pulse, 0) is some(guess) { return guess.estimate.expected_at() }
  }

  none
}

test "a guess takes three crossings, and a later pulse to show that the third was no spike" {
  expect first_guess([0, 10_000, 20_000]) is none
  expect first_guess([0, 10_000, 20_000, 30_000]) == 30_000
}

test "spikes that keep time with the mains are passed over" {
  offset = each(300, 2000, 8000, 9500)
  times = [0, 10_000, 20_000, 30_000].flat_map(at => [at, at + offset, at + offset + 200])
  expect first_guess(times) == 30_000
}

test "spikes alone are no rhythm" {
  expect first_guess(List.filled_by(40, n => n / 2 * 10_000 + n % 2 * 30)) is none
}

test "a pulse that bounces counts once" {
  expect first_guess([0, 10_000, 20_000, 30_000].flat_map(at => [at, at + 10, at + 20])) == 30_000
}

// The time from one pulse to the next, where the two could be a spike.
type Gap = Int where 1 <= it <= max_spike
type Bursts = List<(Gap, Gap)> where it.size <= 3

// Otherwise the first guess is wrong by the width of the burst, and may never settle.
test "of a burst of pulses, it takes the same one for the crossing as a window does" (
  gaps: Bursts,
) {
  var burst: List<Int> = [0]
  for (a, b) in gaps {
    last = burst[burst.size - 1]
    if last + a + b <= 800 { burst.extend([last + a, last + a + b]) }
  }

  var window = Window.new()
  for n, at in burst {
    window.hear(Arrival { is_expected: n % 2 == 0, error: at - 400 })
  }

  times = [0, 10_000, 20_000, 30_000].flat_map(crossing => burst.map(at => crossing + at))
  expect first_guess(times) is some(guess) and window.verdict() == :clear(guess - 30_400)
}

test "a timer that jumps back during a spike leaves no guess in the future" {
  expect first_guess([100_000, 110_000, 120_000, 120_010, 0, 10_000]) is none
}

test "a long glitch only delays the guess" {
  expect first_guess([0, 4000, 5000, 10_000, 20_000, 30_000, 40_000]) == 40_000
}

// Crossings 10 ms apart, each followed by false pulses at these offsets.
fn crossings(from: Int, to: Int, offsets: [Int]) -> List<Int> {
  List
    .filled_by(to - from, n => (from + n) * 10_000)
    .flat_map(at => ([0] + offsets).map(by => at + by))
}

test "among glitches, a guess takes nine crossings" {
  offsets = each([1000, 1600], [4000, 4201], [8400, 9000], [2000, 2300, 6000, 6300])
  expect first_guess(crossings(0, 20, offsets)) == 90_000
}

test "a false pulse on each side of a glitch doesn't end a trial" {
  times = crossings(0, 3, [4000, 4300]) + crossings(3, 20, [2000, 4000, 4300, 6000])
  expect first_guess(times) == 90_000
}

test "a trial ends at a crossing that's crowded, or that has just a glitch" {
  (fifth, guess) = each(([50_000, 50_300, 50_600], 160_000), ([50_000, 50_300], 150_000))
  times = crossings(0, 5, [4000, 4300]) + fifth + crossings(6, 30, [4000, 4300])
  expect first_guess(times) == guess
}

test "for a second after glitches have kept time, even a clean cycle has to stand trial" {
  (from, guess) = each((3, 120_000), (110, 1_130_000))
  glitches = [4000, 14_000, 24_000].flat_map(at => [at, at + 300])
  expect first_guess(glitches + crossings(from, from + 20, [])) == guess
}

test "a clean cycle doesn't wait for a trial that's under way" {
  expect first_guess(crossings(0, 1, [4000, 4300]) + crossings(1, 20, [])) == 40_000
}

test "a cycle that ends in a crowd may begin with half of a glitch" {
  expect first_guess([0, 300, 10_300, 20_300, 20_550, 20_800, 30_300]) == 30_300
}

test "any other cycle may do so only after thirteen glitches in a run" {
  (count, gap, guess) = each((12, 149_000, none), (13, 149_000, 30_000), (13, 151_000, none))
  start = 2_000_000
  glitches =
    List.filled_by(count, n => start - (count - 1 - n) * gap).flat_map(at => [at - 300, at])
  times = glitches + [start + 10_000, start + 20_000, start + 30_000]
  expect first_guess(times).map(at => at - start) == guess
}

test "a retry remembers that glitches have kept time" {
  var search = Search.new()
  for at in [0, 10_000, 20_000] { search.neighbor.hear_glitch(at) }
  expect search.retry().neighbor.is_about(30_000)
}

test "glitches alone give no guess" {
  width = each(201, 300, 600)
  expect first_guess(List.filled_by(400, n => n / 2 * 10_000 + n % 2 * width)) is none
}

test "a supply that's too fast or too slow gives no guess" {
  period = each(1250, 3333, 5000, 7400, 11_600, 30_000)
  expect first_guess(List.filled_by(100, n => n * period)) is none
}
