const wave = HalfWave { start: 10_000, end: 20_000 }

test "a firing keeps clear of both crossings" {
  (now, is_admitted) = each((10_499, false), (10_500, true), (19_500, true), (19_501, false))
  var gate = Gate.new()
  expect gate.admit(wave, now) == is_admitted
}

test "a half-wave fires once, even if the estimate of it has moved" {
  var gate = Gate.new()
  expect gate.admit(wave, 12_000)
  expect not gate.admit(wave, 18_000)
  expect not gate.admit(HalfWave { start: 15_000, end: 25_000 }, 18_000)
  expect gate.admit(HalfWave { start: 19_950, end: 29_950 }, 21_950)
}
