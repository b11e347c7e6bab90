test "a fade moves at an even pace" {
  fade = Fade.new(1000, 3000, 5_000_000, 2000)
  times = [0, 5_000_000, 5_500_000, 6_999_999, 7_000_000, 9_000_000]
  expect times.map(now => fade.at(now)) == [1000, 1000, 1500, 2999, 3000, 3000]
}

test "a fade out is on until its last moment" {
  fade = Fade.new(65_535, 0, 0, 1000)
  expect fade.at(999_999) == 1 and fade.at(1_000_000) == 0
}

test "the longest fade is still exact" {
  fade = Fade.new(0, 65_535, 0, 0xffff_ffff)
  expect fade.at(0xffff_ffff * 200) == 13_107 and fade.at(0xffff_ffff * 1000 - 1) == 65_534
}

test "it agrees with floating point" (from: Brightness, to: Brightness, ms: u32, percent: u8) {
  share = if ms == 0 { 1.0 } else { min(F64(percent) / 100.0, 1.0) }
  level = Fade.new(from, to, 0, ms).at(Int(ms) * 10 * percent)
  expect (F64(level) - F64(from) - F64(to - from) * share).abs() < 1.0
}
