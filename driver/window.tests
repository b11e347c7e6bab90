import ./pulse { Edge }

fn verdict_on(arrivals: [(Edge, Error)]) -> Verdict {
  var window = Window.new()
  for (edge, error) in arrivals { window.hear(Arrival { is_expected: edge is :rising, error }) }
  window.verdict()
}

test "one pulse in the right direction is clear" {
  expect verdict_on([]) == :silent
  expect verdict_on([(:rising, -400)]) == :clear(-400)
  expect verdict_on([(:falling, 0)]) == :silent
}

test "a spike doesn't count, and doesn't hide the real pulse" {
  expect verdict_on([(:rising, 0), (:falling, 200)]) == :silent
  expect verdict_on([(:rising, -390), (:falling, -350), (:rising, 7)]) == :clear(7)
  expect verdict_on([(:rising, 7), (:falling, 300), (:rising, 340)]) == :clear(7)
}

type SpikeWidth = Int where 1 <= it <= 50

test "a spike on either side doesn't move the real pulse" (width: SpikeWidth, gap: u8) {
  near = width + 1 + gap
  expect verdict_on([(:rising, 0), (:falling, near), (:rising, near + width)]) == :clear(0)
  expect verdict_on([(:rising, -near - width), (:falling, -near), (:rising, 0)]) == :clear(0)
}

test "a pulse that bounces counts once" {
  expect verdict_on([(:rising, 0), (:falling, 10), (:rising, 20)]) == :clear(0)
  expect verdict_on([(:rising, 0), (:rising, 20)]) == :clear(0)
}

test "half of a spike at either end of the window doesn't hide the real pulse" {
  expect verdict_on([(:falling, -390), (:rising, 0), (:falling, 390)]) == :clear(0)
}

test "pulses that are far apart are unclear" {
  expect verdict_on([(:rising, 0), (:rising, 201)]) == :unclear
  expect verdict_on([(:falling, -200), (:rising, 1)]) == :unclear
  expect verdict_on([(:rising, -300), (:falling, 0), (:rising, 300)]) == :unclear
}

test "it agrees with a list of the pulses that are left" (arrivals: List<(Edge, Error)>) {
  in_order = arrivals.sorted_by(arrival => arrival.1)
  var left = List<(Edge, Error)>(), last_at: Int? = none, spike: (Edge, Error, Error)? = none
  for (edge, error) in in_order {
    if last_at is some(at) and error - at <= 200 and left.last() is some(last) {
      if edge == last.0 { continue }
      if matters(last) { spike = (last.0, last.1, error) }
      _ = left.pop()
      last_at = none
    } else {
      if spike is some((direction, from, to)) and direction == edge and error - to <= to - from {
        left.push((edge, if edge is :rising { from } else { error }))
      } else {
        left.push((edge, error))
      }

      last_at = error
    }
  }

  expected: Verdict = match left.filter(matters) {
    [] | [(:falling, _)] => :silent
    [(:rising, error)] => :clear(error)
    else => :unclear
  }

  expect verdict_on(in_order) == expected
}

fn matters(arrival: (Edge, Error)) -> Bool { arrival.0 is :rising or -200 <= arrival.1 <= 200 }
