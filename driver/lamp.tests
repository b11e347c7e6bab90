import ./setup { Setup, untrimmed }

// Takes readings from outside any start.
fn Lamp.see(
  edit self,
  outcome: Outcome,
  level: Brightness,
  times: Size = 1,
  trims: Trims = untrimmed,
) {
  for _ in 0..times {
    @learn(Reading { outcome, level, is_in_start: false }, trims)
  }
}

test "a dark lamp is boosted, and let down again once it has lit" {
  var lamp = Lamp.new(0)
  lamp.see(:dark, 500)
  expect lamp.level_for(500, untrimmed) == 1524
    and lamp.level_for(2000, untrimmed) == 2000
    and lamp.level_for(0, untrimmed) == 0
  lamp.see(:lit, 1524)
  expect lamp.level_for(500, untrimmed) == 1396
  lamp.see(:lit, 1396, times: 7)
  expect lamp.level_for(500, untrimmed) == 500 and lamp.floor == 0
}

test "two dropouts teach a floor only if they're at about the same level" {
  (second, floor) = each((3975, 0), (3976, 6024), (5000, 6024), (6024, 7048), (6025, 0))
  var lamp = Lamp.new(0)
  lamp.see(:dropped, 5000)
  expect lamp.floor == 0
  lamp.see(:dropped, second)
  expect lamp.floor == floor
}

test "each rise of the floor takes two more dropouts" {
  var lamp = Lamp.new(0)
  lamp.see(:dropped, 5000, times: 2)
  lamp.see(:dropped, 6024)
  expect lamp.floor == 6024
  lamp.see(:dropped, 6024)
  expect lamp.floor == 7048
}

test "a dropout is forgotten after a thousand lit half-waves, at about its level or below" {
  (lit, level, floor) =
    each((999, 5000, 6024), (1000, 5000, 0), (1000, 1, 0), (1000, 6024, 0), (1000, 6025, 6024))
  var lamp = Lamp.new(0)
  lamp.see(:dropped, 5000)
  lamp.see(:lit, level, times: lit)
  lamp.see(:dropped, 5000)
  expect lamp.floor == floor
}

test "the floor stays in the lower half of the range" {
  (level, floor) = each((32_767, 32_768), (32_768, 0), (65_535, 0))
  var lamp = Lamp.new(0)
  lamp.see(:dropped, level, times: 2)
  expect lamp.floor == floor
}

test "a lamp that stays dark at half brightness is missing, and its floor is forgotten" {
  var lamp = Lamp.new(9000)
  lamp.see(:dark, 32_767, times: 500)
  lamp.see(:dark, 32_768, times: 99)
  expect not lamp.is_missing() and lamp.floor == 9000
  lamp.see(:dark, 32_768)
  expect lamp.is_missing() and lamp.floor == 0
}

test "a lamp that's being screwed in teaches nothing until it has been lit for a while" {
  var lamp = Lamp.new(0)
  lamp.see(:dark, 32_768, times: 100)
  for _ in 0..5 {
    lamp.see(:lit, lamp.level_for(1, untrimmed), times: 99)
    lamp.see(:dropped, lamp.level_for(1, untrimmed))
  }

  expect lamp.is_missing() and lamp.floor == 0
  lamp.see(:lit, 32_768, times: 100)
  expect not lamp.is_missing()
}

test "a boost doesn't outlast switching off, or a brighter setting" {
  var lamp = Lamp.new(0)
  lamp.see(:dark, 20_000)
  lamp.follow(each(0, 30_000))
  expect lamp.level_for(500, untrimmed) == 500
}

test "a boost begins at the start level, and stops at that or half brightness, or at the top" {
  (start_level, top, first, limit) = each(
    (0, 65_535, 1524, 32_768),
    (20_000, 65_535, 20_000, 32_768),
    (42_000, 65_535, 42_000, 42_000),
    (9000, 20_000, 9000, 20_000),
    (0, 600, 600, 600),
  )

  trims = Trims(Setup { top, start_level })
  var lamp = Lamp.new(0)
  lamp.see(:dark, 500, trims: trims)
  expect lamp.boost == first

  lamp.see(:dark, limit - 1, times: 500, trims: trims)
  lamp.see(:dark, limit, times: 99, trims: trims)
  expect lamp.boost == limit and not lamp.is_missing()
  lamp.see(:dark, limit, trims: trims)
  expect lamp.is_missing()
}

test "a dropout with learning off isn't remembered once it's on" {
  var lamp = Lamp.new(0)
  lamp.see(:dropped, 5000, trims: Trims(Setup { is_learning: false }))
  lamp.see(:dropped, 5000)
  expect lamp.floor == 0
}
