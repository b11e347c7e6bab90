fn Feedback.half_wave(edit self, has_current: Bool, heard_crossing: Bool = true) {
  @sample(5000, false, has_current)
  @end_half_wave(heard_crossing)
}

test "only the first dark half-wave after a lit one is a dropout" {
  var feedback = Feedback.new()
  for (has_current, outcome) in [
    (false, "dark"),
    (true, "lit"),
    (false, "dropped"),
    (false, "dark"),
  ] {
    feedback.half_wave(has_current)
    expect feedback.take_reading()?.outcome.name == outcome
    expect feedback.take_reading() is none
  }
}

test "a lamp that goes out with the power hasn't dropped out" {
  var feedback = Feedback.new()
  feedback.half_wave(true)
  _ = feedback.take_reading()
  feedback.half_wave(false, heard_crossing: false)
  expect feedback.take_reading() is none
  feedback.half_wave(false)
  expect feedback.take_reading()?.outcome == :dark
}

test "a dropout waits for the main loop" {
  var feedback = Feedback.new()
  for has_current in [true, false, false, true] { feedback.half_wave(has_current) }
  expect feedback.take_reading()?.outcome == :dropped
}
