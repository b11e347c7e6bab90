fn verdict_on(arrivals: [(Edge, Error)]) -> Verdict {
  var window = Window.new()
  for (edge, error) in arrivals { window.hear(Arrival { edge, error }) }
  window.verdict(:rising)
}

test "one pulse in the right direction is clear" {
  expect verdict_on([]) == :silent
  expect verdict_on([(:rising, -400)]) == :clear(-400)
  expect verdict_on([(:falling, 0)]) == :silent
}

test "a spike doesn't count, and doesn't hide the real pulse" {
  expect verdict_on([(:rising, 0), (:falling, 200)]) == :silent
  expect verdict_on([(:rising, -390), (:falling, -350), (:rising, 7)]) == :clear(7)
  expect verdict_on([(:rising, 7), (:falling, 300), (:rising, 340)]) == :clear(7)
}

test "a pulse that bounces counts once" {
  expect verdict_on([(:rising, 0), (:falling, 10), (:rising, 20)]) == :clear(20)
  expect verdict_on([(:rising, 0), (:rising, 20)]) == :clear(0)
}

test "pulses that are far apart are unclear" {
  expect verdict_on([(:rising, 0), (:falling, 201)]) == :unclear
  expect verdict_on([(:rising, -300), (:falling, 0), (:rising, 300)]) == :unclear
}

test "it agrees with a list of the pulses that are left" (arrivals: List<(Edge, Error)>) {
  in_order = arrivals.sorted_by(arrival => arrival.1)
  var left = List<(Edge, Error)>(), follows_spike = false
  for (edge, error) in in_order {
    if not follows_spike and left.last() is some(last) and error - last.1 <= 200 {
      follows_spike = edge != last.0
      if follows_spike { _ = left.pop() }
    } else {
      left.push((edge, error))
      follows_spike = false
    }
  }

  expected: Verdict = match left {
    [] | [(:falling, _)] => :silent
    [(:rising, error)] => :clear(error)
    else => :unclear
  }

  expect verdict_on(in_order) == expected
}
