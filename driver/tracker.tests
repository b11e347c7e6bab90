import ./pulse { Edge }

// Crossing n is at n * 10 ms. Rising pulses come 500 us late, and falling ones 100 us early.
fn true_pulse(n: Int, late_by: Int = 0) -> Pulse {
  if n % 2 == 1 {
    return Pulse { edge: :rising, at: n * 10_000 + 500 + late_by }
  }

  Pulse { edge: :falling, at: n * 10_000 - 100 + late_by }
}

fn Tracker.cross(edit self, n: Int, pulses: [Pulse]) {
  for each_pulse in pulses { @hear(each_pulse) }
  _ = @close_window(n * 10_000 + 5000)
}

// A tracker that has heard crossings 1 to 100.
fn locked_tracker() -> Tracker {
  var tracker = Tracker.new(200)
  for n in 1..=100 { tracker.cross(n, [true_pulse(n)]) }
  tracker
}

test "it locks at the 31st clean crossing" {
  var tracker = Tracker.new(200)
  for n in 1..=31 {
    tracker.cross(n, [true_pulse(n)])
    expect tracker.rhythm() == if n < 4 { :searching } else if n < 31 { :settling } else { :locked }
  }

  expect tracker.half_wave() == HalfWave { start: 310_000, end: 320_000 }
}

test "it keeps time through four silent crossings, and gives up at the fifth" {
  var tracker = locked_tracker()
  for n in 101..=104 {
    tracker.cross(n, [])
    expect tracker.rhythm() == :locked and tracker.half_wave()?.start == n * 10_000
  }

  tracker.cross(105, [])
  expect tracker.rhythm() == :searching and tracker.half_wave() is none
}

test "once the rhythm is lost, nothing that it heard before counts toward the next lock" {
  var tracker = locked_tracker()
  for n in 101..=105 { tracker.cross(n, []) }
  for n in 1..=31 {
    tracker.cross(105 + n, [true_pulse(105 + n)])
    expect tracker.rhythm() == if n < 4 { :searching } else if n < 31 { :settling } else { :locked }
  }
}

test "a pulse moves the estimate by an eighth of its error, but only inside the window" {
  (late_by, moved_by) = each((-401, 0), (-400, -50), (80, 10), (400, 50), (401, 0))
  var tracker = locked_tracker()
  tracker.cross(101, [true_pulse(101, late_by)])
  expect tracker.half_wave()?.start == 1_010_000 + moved_by
}

test "crowded windows don't steer, and sixteen in a row lose the rhythm" {
  var tracker = locked_tracker()
  for n in 101..=116 {
    expect tracker.half_wave()?.end == n * 10_000
    tracker.cross(n, [true_pulse(n, -300), true_pulse(n)])
  }

  expect tracker.rhythm() == :searching
}

test "crossings that are silent and crowded by turns lose the rhythm in eight" {
  var tracker = locked_tracker()
  for n in 101..=108 {
    expect tracker.rhythm() == :locked
    tracker.cross(n, if n % 2 == 1 { [] } else { [true_pulse(n, -300), true_pulse(n)] })
  }

  expect tracker.rhythm() == :searching
}

test "a detector that has lost one direction loses the rhythm" {
  var tracker = locked_tracker()
  for n in 101..=170 {
    tracker.cross(n, if n % 2 == 0 { [true_pulse(n)] } else { [] })
  }

  expect tracker.rhythm() == :searching
}

type StrayOffset = Int where 400 < it < 9000

test "any number of stray pulses leave it as it was" (strays: List<(Edge, StrayOffset, Bool)>) {
  var tracker = locked_tracker()
  for (edge, offset, is_early) in strays {
    tracker.hear(Pulse { edge, at: true_pulse(101, if is_early { -offset } else { offset }).at })
  }

  var calm = locked_tracker()
  tracker.cross(101, [true_pulse(101, 80)])
  calm.cross(101, [true_pulse(101, 80)])
  expect tracker.half_wave() == calm.half_wave() and tracker.expected_at() == calm.expected_at()
}

// The half that it hears looks like a crossing, and may make its first guess wrong.
test "started in the middle of a glitch, it still locks by the 45th crossing" {
  every = each(1, 2, 3, 4)
  for ends in 2100..=8900 by 100 {
    var tracker = Tracker.new(200)
    for n in 1..=45 {
      crossing = true_pulse(n)
      var pulses: List<Pulse> = [crossing]
      if (n - 1) % every == 0 {
        pulses.push(Pulse { edge: crossing.edge.opposite(), at: n * 10_000 + ends - 600 })
        pulses.push(Pulse { edge: crossing.edge, at: n * 10_000 + ends })
      }

      for heard in pulses[if n == 1 { 2 } else { 0 }..] {
        while tracker.close_window(heard.at) {}
        tracker.hear(heard)
      }
    }

    while tracker.close_window(455_000) {}
    expect tracker.rhythm() == :locked and tracker.half_wave()?.start == 450_000
  }
}

// README.md gives this as a limit.
test "a steady lone false pulse doesn't lose the rhythm, but keeps it from being found again" {
  (every, edge) = (each(1, 2), each(Edge.all))
  var tracker = locked_tracker()
  for n in 101..=1000 {
    if not (200 <= n < 210) { tracker.hear(true_pulse(n)) }
    _ = tracker.close_window(n * 10_000 + 1000)
    if n % every == 0 { tracker.hear(Pulse { edge, at: n * 10_000 + 4000 }) }
    expect (tracker.rhythm() == :locked) == (n < 204)
  }
}
