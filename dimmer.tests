import ./tests/rig { Rig }

test "it fires at the same point after each true crossing, though the detector is lopsided" {
  (brightness, delay) = each((1, 8800), (32_768, 6081), (65_535, 2000))
  var rig = Rig.locked(brightness)
  for n in 101..=103 { rig.cross(n) }
  expect rig.board.firings == [1_000_000 + delay, 1_010_000 + delay, 1_020_000 + delay]
}

test "it's as exact at the end of the timer's 142 years" {
  last = pulse.max_time / 10_000 - 1
  var rig = Rig.new()
  rig.dimmer.set_brightness(32_768)
  for n in last - 32..last { rig.cross(n) }
  expect rig.board.firings == [(last - 2) * 10_000 + 6081]
}

test "it doesn't fire until it has locked" {
  var rig = Rig.new()
  rig.dimmer.set_brightness(32_768)
  for n in 1..=32 { rig.cross(n) }
  expect rig.board.firings == [316_081]
}

test "when the pulses stop, it fires through four crossings and then rests" {
  var rig = Rig.locked(32_768)
  rig.run_until(2_000_000)
  expect rig.board.firings == [1_006_081, 1_016_081, 1_026_081, 1_036_081, 1_046_081]
  expect rig.dimmer.rhythm() == :searching and rig.board.alarm is none
}

test "switching off calls off a firing that's already planned" {
  var rig = Rig.locked(32_768)
  rig.dimmer.set_brightness(0)
  for n in 101..=103 { rig.cross(n) }
  expect rig.board.firings == []
}

test "brightening after a firing doesn't fire that half-wave again" {
  var rig = Rig.locked(32_768)
  rig.run_until(1_007_000)
  rig.dimmer.set_brightness(full_brightness)
  for n in 101..=102 { rig.cross(n) }
  expect rig.board.firings == [1_006_081, 1_012_000]
}

test "alarms that nobody asked for change nothing" {
  var rig = Rig.locked(32_768)
  for time in [1_002_000, 1_006_080, 1_006_081, 1_006_081, 1_009_000] { rig.ring_at(time) }
  expect rig.board.firings == [1_006_081]
}

test "an alarm that comes too soon doesn't close the window on a late pulse" {
  var rig = Rig.locked(32_768)
  rig.run_until(1_010_000)
  rig.ring_at(1_010_900)
  rig.pulse(:rising)
  rig.run_until(1_020_000)

  // The pulse is 400 us late, which moves the crossing by 50 us, and adds 6 us to the half-wave.
  expect rig.board.firings == [1_006_081, 1_016_134]
}

test "an alarm that comes too late for its half-wave doesn't fire" {
  var rig = Rig.locked(32_768)
  rig.ring_at(each(1_009_501, 1_010_200, 9_000_000))
  expect rig.board.firings == []
}

test "after a long stall it finds that the rhythm is lost, and doesn't catch up on firings" {
  var rig = Rig.locked(32_768)
  rig.ring_at(9_000_000)
  rig.run_until(10_000_000)
  expect rig.board.firings == [] and rig.dimmer.rhythm() == :searching
}

// A rig whose lamp is dark, and which is to fire at 1_008_800.
fn rig_with_dark_lamp() -> Rig {
  var rig = Rig.locked(1)
  rig.board.is_lit = false
  rig
}

// Whether it has heard of the dark lamp, which it then boosts.
fn Rig.has_learned(edit self) -> Bool {
  @poll()
  @dimmer.output.level > 1
}

test "the current is sampled once, 200 us after the real firing" {
  var rig = Rig.locked(32_768)
  fired_at = 1_006_081 + each(0, 200)
  rig.ring_at(fired_at)
  rig.ring_at(fired_at + 199)
  expect Board.has_current.calls.size == 0 and rig.board.alarm == fired_at + 200
  for _ in 0..2 {
    rig.ring_at(fired_at + 200)
    expect Board.has_current.calls.size == 1
  }
}

test "nothing is learned if the firing or its sample is over 200 us late" {
  firing_late_by = each(0, 200, 201)
  sample_late_by = each(0, 200, 201, 450)
  var rig = rig_with_dark_lamp()
  rig.ring_at(1_008_800 + firing_late_by)
  rig.ring_at(rig.board.time + 200 + sample_late_by)
  rig.cross(101)
  expect rig.board.firings == [1_008_800 + firing_late_by]
  expect rig.has_learned() == (firing_late_by <= 200 and sample_late_by <= 200)
}

test "nothing is learned from a sample that's 5 ms late" {
  var rig = Rig.locked(full_brightness)
  rig.board.is_lit = false
  rig.ring_at(1_002_000)
  rig.ring_at(1_007_200)
  rig.cross(101)
  expect rig.board.firings == [1_002_000] and rig.dimmer.feedback.take_reading() is none
}

test "nothing is learned from the half-waves on either side of a silent crossing" {
  var rig = rig_with_dark_lamp()
  rig.run_until(1_011_000)
  expect not rig.has_learned()
  rig.cross(102)
  expect not rig.has_learned()
  rig.cross(103)
  expect rig.has_learned() and rig.board.firings == [1_008_800, 1_018_800, 1_028_800]
}

test "a new fade starts from where the last had got to, and a setting ends it" {
  var rig = Rig.new(0)
  rig.fade_to(40_000, 1000)
  rig.board.time = 500_000
  rig.poll()
  expect rig.dimmer.brightness() == 20_000

  rig.fade_to(0, 1000)
  rig.board.time = 750_000
  rig.poll()
  expect rig.dimmer.brightness() == 15_000

  rig.dimmer.set_brightness(7)
  rig.board.time = 1_000_000
  rig.poll()
  expect rig.dimmer.brightness() == 7
}

test "the light follows a knob that starts a new fade before each poll" {
  var rig = Rig.new(0)
  for turn in 1..=200 {
    rig.fade_to(turn * 200, 100)
    rig.poll()
    rig.board.time += 5000
  }

  // The knob is at 40_000, and the light trails it by about the 100 ms of a fade.
  expect 35_500 < rig.dimmer.brightness() < 36_500
}

fn Rig.fade_at(edit self, ms: Int, target: Brightness, duration_ms: u32) {
  @board.time = ms * 1000
  @fade_to(target, duration_ms)
}

fn Rig.poll_at(edit self, ms: Int) -> Brightness {
  @board.time = ms * 1000
  @poll()
  @dimmer.brightness()
}

// A rig that began a fade from 40_000 to 0 at 0 ms, to take 2000 ms.
fn fading_rig() -> Rig {
  var rig = Rig.new()
  rig.dimmer.set_brightness(40_000)
  rig.fade_at(0, 0, 2000)
  rig
}

test "a fade that's asked for again keeps its course" {
  var rig = fading_rig()
  for ms in 100..=3000 by 100 {
    rig.fade_at(ms, 0, 2000)
    expect rig.poll_at(ms) == max(40_000 - 20 * ms, 0)
  }
}

test "a fade to the same target in another time starts afresh" {
  var rig = fading_rig()
  rig.fade_at(1000, 0, 500)
  expect rig.poll_at(1250) == 10_000
  expect rig.poll_at(1500) == 0
}

test "a fade that a setting has ended starts afresh when it's asked for again" {
  var rig = fading_rig()
  rig.board.time = 1_000_000
  rig.dimmer.set_brightness(30_000)
  rig.fade_at(1100, 0, 2000)
  expect rig.poll_at(2100) == 15_000
  expect rig.poll_at(3100) == 0
}

test "setting the floor, higher or lower, leaves a fade running" {
  var rig = Rig.new(0)
  rig.fade_to(40_000, 1000)
  for floor in [9000, 32_768, 100, 0] {
    rig.dimmer.set_floor(floor)
    rig.board.time += 250_000
    rig.poll()
    expect rig.dimmer.floor() == floor and rig.dimmer.brightness() == rig.board.time / 25
  }
}

test "a fade that takes no time is a plain setting" {
  var rig = Rig.new(0)
  rig.fade_to(40_000, 0)
  expect rig.dimmer.brightness() == 40_000
}

test "a fade stays in settings, and runs on through a new setup" {
  var rig = Rig.new()
  rig.dimmer.set_setup(Setup { low: 10_000, top: 50_000 })
  rig.dimmer.set_brightness(full_brightness)
  rig.fade_at(0, 1, 2000)
  expect rig.poll_at(1000) == 32_768 and rig.dimmer.level() == 30_000
  rig.dimmer.set_setup(Setup { low: 10_000, top: 20_000 })
  expect rig.dimmer.brightness() == 32_768 and rig.dimmer.level() == 15_000
  expect rig.poll_at(2000) == 1 and rig.dimmer.level() == 10_000
}

test "a setup, and its removal, count from the next half-wave" {
  var rig = Rig.locked(full_brightness)
  rig.dimmer.set_setup(Setup { top: 32_768 })
  rig.cross(101)
  rig.dimmer.remove_setup()
  for n in 102..=103 { rig.cross(n) }
  expect rig.board.firings == [1_002_000, 1_016_081, 1_022_000]
}

// Runs on with a poll every 2 ms, until this long after `Rig.locked` returned.
fn Rig.poll_until(edit self, ms: Int) {
  while @board.time < 1_001_000 + ms * 1000 {
    next = @board.time + 2000
    if next % 10_000 == 1000 { @cross(next / 10_000) } else { @run_until(next) }
    @poll()
  }
}

test "a share cuts the level at once, and leaves a fade on its course" {
  var rig = Rig.locked(60_000)
  rig.fade_to(20_000, 2000)
  rig.poll_until(1000)
  expect rig.dimmer.brightness() == 40_000 and rig.dimmer.level() == 40_000
  rig.dimmer.set_share(25)
  expect rig.dimmer.brightness() == 40_000 and rig.dimmer.level() == 10_000
  rig.poll_until(2000)
  expect rig.dimmer.brightness() == 20_000 and rig.dimmer.level() == 5000
}

test "a share counts from the next half-wave, with no poll" {
  var rig = Rig.locked(full_brightness)
  rig.dimmer.set_share(50)
  rig.cross(101)
  rig.dimmer.set_share(100)
  for n in 102..=103 { rig.cross(n) }
  expect rig.board.firings == [1_002_000, 1_016_081, 1_022_000]
}

test "with an early detector, a share that's given just before a crossing is a half-wave late" {
  (lead, first_delay) = each((200, 2000), (400, 8184))
  var rig = Rig.new(-200)
  rig.dimmer.set_brightness(full_brightness)
  for n in 1..=102 {
    crossing = n * 10_000
    rig.run_until(crossing + if n % 2 == 1 { -700 } else { 300 })
    rig.pulse(if n % 2 == 1 { :rising } else { :falling })
    if n == 101 {
      rig.run_until(crossing - lead)
      rig.dimmer.set_share(10)
    }

    for offset in 1000..10_000 by 2000 {
      rig.run_until(crossing + offset)
      rig.poll()
    }
  }

  expect rig.board.firings.last_items(2) == [1_010_000 + first_delay, 1_028_184]
}

// Returns the firings as a filament is screwed into a socket that's been empty.
fn firings_for_new_lamp(keeps_clearing_floor: Bool) -> List<Int> {
  var rig = Rig.locked(5000)
  for ms in 0..13_640 by 2 {
    n = ms / 10
    rig.board.is_lit = n >= 364 or (n >= 340 and (n - 340) % 6 < 3)
    rig.poll_until(ms + 2)
    if keeps_clearing_floor and rig.dimmer.is_lamp_missing() { rig.dimmer.set_floor(0) }
  }

  expect rig.dimmer.floor() == 0
  rig.board.firings
}

test "clearing the floor after every poll, while the lamp is missing, moves no firing" {
  expect firings_for_new_lamp(true) == firings_for_new_lamp(false)
}

// README.md warns of these two.
test "a lost alarm stops the dimmer, until `on_alarm` is called" {
  var rig = Rig.locked(32_768)
  rig.board.alarm = none
  for n in 101..=200 { rig.cross(n) }
  expect rig.board.firings == [] and rig.dimmer.rhythm() == :locked

  rig.ring_at(rig.board.time)
  for n in 201..=250 { rig.cross(n) }
  expect rig.board.firings.last() == 2_496_081
}

test "a slow fade lags if it's sent again and again with the time that's left" {
  var rig = Rig.new()
  for ms in 0..1_800_000 by 100 {
    rig.fade_at(ms, 10_000, u32(1_800_000 - ms))
    if ms == 600_000 { expect rig.poll_at(ms) == 0 }
  }

  expect rig.poll_at(1_800_000) == 10_000
}
