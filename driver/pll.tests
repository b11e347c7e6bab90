import ./pulse { Micros }

fn guess(first: Micros, second: Micros, third: Micros, delay: DetectorDelay = 0) -> Estimate? {
  Estimate.from_cycle(
    Pulse { edge: :rising, at: first },
    Pulse { edge: :falling, at: second },
    Pulse { edge: :rising, at: third },
    delay,
  )
}

test "three pulses give away a lopsided delay" {
  // Crossings are 10 ms apart. Rising pulses come 500 us late, and falling ones 100 us early.
  estimate = guess(10_500, 19_900, 30_500, delay: 200) else panic("it's 50 Hz")
  expect estimate.half_wave() == HalfWave { start: 30_000, end: 40_000 }
  expect estimate.expected_at() == 39_900 and estimate.edge == :falling
}

test "pulses that no mains could make give no guess" {
  expect guess(0, 7500, 15_000) is not none and guess(0, 7499, 14_999) is none
  expect guess(0, 11_500, 23_000) is not none and guess(0, 11_500, 23_001) is none
  expect guess(0, 11_200, 20_000) is not none and guess(0, 11_201, 20_000) is none
  expect guess(20_000, 10_000, 0) is none and guess(5, 5, 5) is none
}

test "the pulses of a guess have to alternate" {
  second = Pulse { edge: each(Edge.all), at: 10_000 }
  third = Pulse { edge: each(Edge.all), at: 20_000 }
  estimate = Estimate.from_cycle(Pulse { edge: :rising, at: 0 }, second, third, 0)
  expect (estimate is not none) == (second.edge == :falling and third.edge == :rising)
}

test "a wrong guess settles on the true crossings" {
  gear = each(Gear.all)
  var estimate = guess(10_440, 19_950, 30_480, delay: 200) else panic("it's about 50 Hz")
  for n in 4..400 {
    at = n * 10_000 + if n % 2 == 1 { 500 } else { -100 }
    estimate = estimate.next(at - estimate.expected_at(), gear) else panic("it's in range")
  }

  expect (estimate.half_wave().start - 3_990_000).abs() <= 1
  expect (estimate.half_wave().end - 4_000_000).abs() <= 1
}

test "an estimate that's pulled out of range is given up" {
  estimate = guess(0, 11_500, 23_000) else panic("it's just in range")
  expect estimate.next(0, :slow) is not none and estimate.next(1, :slow) is none
}

// The same loop as a textbook has it: floats, and a delay for each direction.
test "it agrees with a plain loop in floating point" (errors: List<Error>) {
  var estimate = guess(10_500, 19_900, 30_500, delay: 200) else panic("it's 50 Hz")
  var crossing = 40_000.0, period = 10_000.0, delays = [-100.0, 500.0]
  for n, error in errors.first_items(30) {
    expect F64(estimate.expected_at()) == (crossing + delays[n % 2]).floor()
    estimate = estimate.next(error, :slow) else panic("30 errors can't pull it out of range")

    period += F64(error) / 64.0
    crossing += F64(error) / 8.0 + period
    delays[n % 2] += F64(error) * 3.0 / 128.0
    delays[1 - n % 2] -= F64(error) * 3.0 / 128.0
    expect F64(estimate.half_wave().end) == crossing.floor()
  }
}
