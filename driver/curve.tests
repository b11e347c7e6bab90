import math { tau }

// The square root of the share of full power that a resistive lamp gets.
fn seen_light(phase: Int) -> F64 {
  fraction = F64(phase) / 65536.0
  (1.0 - fraction + (tau * fraction).sin() / tau).sqrt()
}

test "even steps of brightness look even, to 0.2% of full light" {
  dimmest = seen_light(latest_phase)
  brightest = seen_light(earliest_phase)
  for level in 0..=full_brightness {
    wanted = dimmest + (brightest - dimmest) * F64(level) / 65536.0
    expect (seen_light(phase_of(level)) - wanted).abs() < 0.002
  }
}

test "each step of brightness moves the firing earlier, by too little to see" {
  for level in 0..full_brightness { expect 0 <= phase_of(level) - phase_of(level + 1) <= 2 }
}
