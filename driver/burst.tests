// The shapes of the bursts that these pulses make, rising and falling by turns.
fn shapes(times: [Int]) -> List<Shape> {
  var grouper = Grouper.new(), found = List<Shape>()
  for n, at in times + [1_000_000] {
    pulse = Pulse { edge: if n % 2 == 0 { :rising } else { :falling }, at }
    if grouper.hear(pulse) is some(burst) { found.push(burst.shape) }
  }

  found
}

test shapes {
  [0, 200]           => []
  [0, 201]           => [:glitch]
  [0, 600]           => [:glitch]
  [0, 601]           => [:crowd]
  [0, 899]           => [:crowd]
  [0, 900]           => [:lone, :lone]
  [0, 899, 1200]     => [:crowd]
  [0, 900, 1200]     => [:lone, :glitch]
  [0, 300, 1199]     => [:crowd]
  [0, 300, 1200]     => [:glitch, :lone]
  [0, 250, 500]      => [:crowd]
  [0, 300, 330]      => [:lone]
  [0, 280, 310, 600] => [:glitch]
}

test "two pulses in one direction are no glitch" {
  var grouper = Grouper.new()
  for at in [0, 300] { expect grouper.hear(Pulse { edge: :rising, at }) is none }
  expect grouper.hear(Pulse { edge: :falling, at: 5000 })?.shape == :crowd
}
