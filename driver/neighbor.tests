fn after_glitches(times: [Int]) -> Neighbor {
  var neighbor = Neighbor.new()
  for at in times { neighbor.hear_glitch(at) }
  neighbor
}

fn is_steady(times: [Int]) -> Bool { after_glitches(times).is_about(30_000) }

test is_steady {
  [10_000, 20_000]    => false
  [0, 10_000, 19_799] => false
  [0, 10_000, 19_800] => true
  [0, 10_000, 20_200] => true
  [0, 10_000, 20_201] => false
  [0, 11_500, 23_000] => true
  [0, 11_501, 23_002] => false
}

test "a neighbor is remembered for a second, whatever glitches follow" {
  neighbor = after_glitches([0, 10_000, 20_000, 23_000])
  expect neighbor.is_about(1_019_999) and not neighbor.is_about(1_020_000)
}
