import ./pulse { Edge }

// A rising pulse is the one that's expected.
fn Window.after(take self, arrivals: [(Edge, Error)]) -> Window {
  for (edge, error) in arrivals { @hear(Arrival { is_expected: edge is :rising, error }) }
  self
}

fn verdict_on(arrivals: [(Edge, Error)]) -> Verdict { Window.new().after(arrivals).verdict() }

test "one pulse in the right direction is clear" {
  expect verdict_on([]) == :silent
  expect verdict_on([(:rising, -400)]) == :clear(-400)
  expect verdict_on([(:falling, 0)]) == :silent
}

test "a spike doesn't count, and doesn't hide the real pulse" {
  expect verdict_on([(:rising, 0), (:falling, 200)]) == :silent
  expect verdict_on([(:rising, -390), (:falling, -350), (:rising, 7)]) == :clear(7)
  expect verdict_on([(:rising, 7), (:falling, 300), (:rising, 340)]) == :clear(7)
}

type SpikeWidth = Int where 1 <= it <= 50

test "a spike on either side doesn't move the real pulse" (width: SpikeWidth, gap: u8) {
  near = width + 1 + gap
  expect verdict_on([(:rising, 0), (:falling, near), (:rising, near + width)]) == :clear(0)
  expect verdict_on([(:rising, -near - width), (:falling, -near), (:rising, 0)]) == :clear(0)
}

test "a pulse that bounces counts once" {
  expect verdict_on([(:rising, 0), (:falling, 10), (:rising, 20)]) == :clear(0)
  expect verdict_on([(:rising, 0), (:rising, 20)]) == :clear(0)
}

test "half of a spike at either end of the window doesn't hide the real pulse" {
  expect verdict_on([(:falling, -390), (:rising, 0), (:falling, 390)]) == :clear(0)
}

fn second_verdict(last: [(Edge, Error)], arrivals: [(Edge, Error)]) -> Verdict {
  Window.new().after(last).next().after(arrivals).verdict()
}

test second_verdict {
  [(:rising, -200)], [(:rising, 150), (:falling, 201)]                 => :inferred(150)
  [(:rising, 0)], [(:rising, 99), (:falling, 201)]                     => :inferred(100)
  [(:rising, 0)], [(:falling, -201), (:rising, -99)]                   => :inferred(-100)
  [(:rising, -200)], [(:rising, 150), (:falling, 200)]                 => :silent
  [(:rising, -201)], [(:rising, 150), (:falling, 201)]                 => :silent
  [(:falling, 0)], [(:rising, 150), (:falling, 201)]                   => :silent
  [], [(:rising, 150), (:falling, 201)]                                => :silent
  [(:rising, 200)], [(:falling, -201), (:rising, -150)]                => :inferred(-150)
  [(:rising, 200)], [(:falling, -200), (:rising, -150)]                => :silent
  [(:rising, 201)], [(:falling, -201), (:rising, -150)]                => :silent
  [(:falling, 0)], [(:falling, -201), (:rising, -150)]                 => :silent
  [], [(:falling, -201), (:rising, -150)]                              => :silent
  [(:rising, 0)], [(:falling, -201), (:rising, -150), (:falling, 201)] => :silent
}

// The gap before each spike, and its width.
type Gap = Int where 1 <= it <= 400
type Width = Int where 1 <= it <= 200

// What a window hears of spikes that flip the output in this direction and back.
fn arrivals_of(spikes: [(Gap, Width)], edge: Edge, from: Int) -> List<(Edge, Error)> {
  var arrivals = List<(Edge, Error)>(), at = from
  for (gap, width) in spikes {
    if Error.of(at + gap) is some(error) { arrivals.push((edge, error)) }
    at += gap + width
    if Error.of(at) is some(error) { arrivals.push((edge.opposite(), error)) }
  }

  arrivals
}

test "no crossing is inferred from two windows of spikes alone" (
  a: List<(Gap, Width)>,
  b: List<(Gap, Width)>,
  edge: Edge,
) {
  for last_from in -600..400 by 50 {
    last = arrivals_of(a, edge, last_from)
    for from in -600..400 by 50 {
      expect second_verdict(last, arrivals_of(b, edge.opposite(), from)) is not :inferred(_)
    }
  }
}

test "pulses that are far apart are crowded" {
  expect verdict_on([(:rising, 0), (:rising, 201)]) == :crowded
  expect verdict_on([(:falling, -200), (:rising, 1)]) == :crowded
  expect verdict_on([(:rising, -300), (:falling, 0), (:rising, 300)]) == :crowded
}

test "it agrees with a list of the pulses that are left" (arrivals: List<(Edge, Error)>) {
  in_order = arrivals.sorted_by(arrival => arrival.1)
  var left = List<(Edge, Error)>(), last_at: Int? = none, spike: (Edge, Error, Error)? = none
  for (edge, error) in in_order {
    if last_at is some(at) and error - at <= 200 and left.last() is some(last) {
      if edge == last.0 { continue }
      if matters(last) { spike = (last.0, last.1, error) }
      _ = left.pop()
      last_at = none
    } else {
      if spike is some((direction, from, to)) and direction == edge and error - to <= to - from {
        left.push((edge, if edge is :rising { from } else { error }))
      } else {
        left.push((edge, error))
      }

      last_at = error
    }
  }

  expected: Verdict = match left.filter(matters) {
    [] | [(:falling, _)] => :silent
    [(:rising, error)] => :clear(error)
    else => :crowded
  }

  expect verdict_on(in_order) == expected
}

fn matters(arrival: (Edge, Error)) -> Bool { arrival.0 is :rising or -200 <= arrival.1 <= 200 }
