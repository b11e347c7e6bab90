// A board whose clock the test sets by hand.
shared type FakeBoard {
  time: Micros = 0,
  alarm: Int? = none,
  firings: List<Int> = [],
  is_lit: Bool = true,
}

FakeBoard is Board {
  fn now(self) -> Micros { @time }
  fn set_alarm(edit self, at: Int) { @alarm = at }
  fn fire(edit self) { @firings.push(@time) }
  fn has_current(self) -> Bool { @is_lit }
}

with Board = FakeBoard {}

fn Dimmer.ring_at(edit self, time: Micros) {
  Board.time = time
  Board.alarm = none
  @on_alarm()
}

fn Dimmer.run_until(edit self, time: Micros) {
  while Board.alarm is some(at) and at <= time { @ring_at(max(at, Board.time)) }
  Board.time = time
}

// Crossing n is at n * 10 ms. Rising pulses come 500 us late, and falling ones 100 us early.
fn Dimmer.cross(edit self, n: Int) {
  @run_until(n * 10_000 + if n % 2 == 1 { 500 } else { -100 })
  @on_pulse(if n % 2 == 1 { :rising } else { :falling })
  @run_until(n * 10_000 + 1000)
}

// A dimmer that has heard crossings 1 to 99 while off, and crossing 100 at this brightness.
fn locked_dimmer(brightness: Brightness) -> Dimmer {
  var dimmer = Dimmer.new(200)
  for n in 1..100 { dimmer.cross(n) }
  dimmer.set_brightness(brightness)
  dimmer.cross(100)
  dimmer
}

test "it fires at the same point after each true crossing, though the detector is lopsided" {
  (brightness, delay) = each((1, 8800), (32_768, 6081), (65_535, 2000))
  var dimmer = locked_dimmer(brightness)
  for n in 101..=103 { dimmer.cross(n) }
  expect Board.firings == [1_000_000 + delay, 1_010_000 + delay, 1_020_000 + delay]
}

test "it's as exact at the end of the timer's 142 years" {
  last = pulse.max_time / 10_000 - 1
  var dimmer = Dimmer.new(200)
  dimmer.set_brightness(32_768)
  for n in last - 32..last { dimmer.cross(n) }
  expect Board.firings == [(last - 2) * 10_000 + 6081]
}

test "it doesn't fire until it has locked" {
  var dimmer = Dimmer.new(200)
  dimmer.set_brightness(32_768)
  for n in 1..=32 { dimmer.cross(n) }
  expect Board.firings == [316_081]
}

test "when the pulses stop, it fires through four crossings and then rests" {
  var dimmer = locked_dimmer(32_768)
  dimmer.run_until(2_000_000)
  expect Board.firings == [1_006_081, 1_016_081, 1_026_081, 1_036_081, 1_046_081]
  expect dimmer.rhythm() == :searching and Board.alarm is none
}

test "switching off calls off a firing that's already planned" {
  var dimmer = locked_dimmer(32_768)
  dimmer.set_brightness(0)
  for n in 101..=103 { dimmer.cross(n) }
  expect Board.firings == []
}

test "brightening after a firing doesn't fire that half-wave again" {
  var dimmer = locked_dimmer(32_768)
  dimmer.run_until(1_007_000)
  dimmer.set_brightness(full_brightness)
  for n in 101..=102 { dimmer.cross(n) }
  expect Board.firings == [1_006_081, 1_012_000]
}

test "alarms that nobody asked for change nothing" {
  var dimmer = locked_dimmer(32_768)
  for time in [1_002_000, 1_006_080, 1_006_081, 1_006_081, 1_009_000] { dimmer.ring_at(time) }
  expect Board.firings == [1_006_081]
}

test "an alarm that comes too soon doesn't close the window on a late pulse" {
  var dimmer = locked_dimmer(32_768)
  dimmer.run_until(1_010_000)
  dimmer.ring_at(1_010_900)
  dimmer.on_pulse(:rising)
  dimmer.run_until(1_020_000)

  // The pulse is 400 us late, which moves the crossing by 50 us, and adds 6 us to the half-wave.
  expect Board.firings == [1_006_081, 1_016_134]
}

test "an alarm that comes too late for its half-wave doesn't fire" {
  var dimmer = locked_dimmer(32_768)
  dimmer.ring_at(each(1_009_501, 1_010_200, 9_000_000))
  expect Board.firings == []
}

test "after a long stall it finds that the rhythm is lost, and doesn't catch up on firings" {
  var dimmer = locked_dimmer(32_768)
  dimmer.ring_at(9_000_000)
  dimmer.run_until(10_000_000)
  expect Board.firings == [] and dimmer.rhythm() == :searching
}

// A dimmer whose lamp is dark, and which is to fire at 1_008_800.
fn dimmer_with_dark_lamp() -> Dimmer {
  Board.is_lit = false
  locked_dimmer(1)
}

// Whether it has heard of the dark lamp, which it then boosts.
fn Dimmer.has_learned(edit self) -> Bool {
  @poll()
  @output.level > 1
}

test "the current is sampled once, 200 us after the real firing" {
  var dimmer = locked_dimmer(32_768)
  fired_at = 1_006_081 + each(0, 200)
  dimmer.ring_at(fired_at)
  dimmer.ring_at(fired_at + 199)
  expect Board.has_current.calls.size == 0 and Board.alarm == fired_at + 200
  for _ in 0..2 {
    dimmer.ring_at(fired_at + 200)
    expect Board.has_current.calls.size == 1
  }
}

test "nothing is learned if the firing or its sample is over 200 us late" {
  firing_late_by = each(0, 200, 201)
  sample_late_by = each(0, 200, 201, 450)
  var dimmer = dimmer_with_dark_lamp()
  dimmer.ring_at(1_008_800 + firing_late_by)
  dimmer.ring_at(Board.time + 200 + sample_late_by)
  dimmer.cross(101)
  expect Board.firings == [1_008_800 + firing_late_by]
  expect dimmer.has_learned() == (firing_late_by <= 200 and sample_late_by <= 200)
}

test "nothing is learned from a sample that's 5 ms late" {
  Board.is_lit = false
  var dimmer = locked_dimmer(full_brightness)
  dimmer.ring_at(1_002_000)
  dimmer.ring_at(1_007_200)
  dimmer.cross(101)
  expect Board.firings == [1_002_000] and dimmer.feedback.take_reading() is none
}

test "nothing is learned from the half-waves on either side of a silent crossing" {
  var dimmer = dimmer_with_dark_lamp()
  dimmer.run_until(1_011_000)
  expect not dimmer.has_learned()
  dimmer.cross(102)
  expect not dimmer.has_learned()
  dimmer.cross(103)
  expect dimmer.has_learned() and Board.firings == [1_008_800, 1_018_800, 1_028_800]
}

test "a new fade starts from where the last had got to, and a setting ends it" {
  var dimmer = Dimmer.new(0)
  dimmer.fade_to(40_000, 1000)
  Board.time = 500_000
  dimmer.poll()
  expect dimmer.brightness() == 20_000

  dimmer.fade_to(0, 1000)
  Board.time = 750_000
  dimmer.poll()
  expect dimmer.brightness() == 15_000

  dimmer.set_brightness(7)
  Board.time = 1_000_000
  dimmer.poll()
  expect dimmer.brightness() == 7
}

test "the light follows a knob that starts a new fade before each poll" {
  var dimmer = Dimmer.new(0)
  for turn in 1..=200 {
    dimmer.fade_to(turn * 200, 100)
    dimmer.poll()
    Board.time += 5000
  }

  // The knob is at 40_000, and the light trails it by about the 100 ms of a fade.
  expect 35_500 < dimmer.brightness() < 36_500
}

fn Dimmer.fade_at(edit self, ms: Int, target: Brightness, duration_ms: u32) {
  Board.time = ms * 1000
  @fade_to(target, duration_ms)
}

fn Dimmer.poll_at(edit self, ms: Int) -> Brightness {
  Board.time = ms * 1000
  @poll()
  @brightness()
}

// A dimmer that began a fade from 40_000 to 0 at 0 ms, to take 2000 ms.
fn fading_dimmer() -> Dimmer {
  var dimmer = Dimmer.new(200)
  dimmer.set_brightness(40_000)
  dimmer.fade_at(0, 0, 2000)
  dimmer
}

test "a fade that's asked for again keeps its course" {
  var dimmer = fading_dimmer()
  for ms in 100..=3000 by 100 {
    dimmer.fade_at(ms, 0, 2000)
    expect dimmer.poll_at(ms) == max(40_000 - 20 * ms, 0)
  }
}

test "a fade to the same target in another time starts afresh" {
  var dimmer = fading_dimmer()
  dimmer.fade_at(1000, 0, 500)
  expect dimmer.poll_at(1250) == 10_000
  expect dimmer.poll_at(1500) == 0
}

test "a fade that a setting has ended starts afresh when it's asked for again" {
  var dimmer = fading_dimmer()
  Board.time = 1_000_000
  dimmer.set_brightness(30_000)
  dimmer.fade_at(1100, 0, 2000)
  expect dimmer.poll_at(2100) == 15_000
  expect dimmer.poll_at(3100) == 0
}

test "setting the floor, higher or lower, leaves a fade running" {
  var dimmer = Dimmer.new(0)
  dimmer.fade_to(40_000, 1000)
  for floor in [9000, 32_768, 100, 0] {
    dimmer.set_floor(floor)
    Board.time += 250_000
    dimmer.poll()
    expect dimmer.floor() == floor and dimmer.brightness() == Board.time / 25
  }
}

test "a fade that takes no time is a plain setting" {
  var dimmer = Dimmer.new(0)
  dimmer.fade_to(40_000, 0)
  expect dimmer.brightness() == 40_000
}

test "a fade stays in settings, and runs on through a new setup" {
  var dimmer = Dimmer.new(200)
  dimmer.set_setup(Setup { low: 10_000, top: 50_000 })
  dimmer.set_brightness(full_brightness)
  dimmer.fade_at(0, 1, 2000)
  expect dimmer.poll_at(1000) == 32_768 and dimmer.level() == 30_000
  dimmer.set_setup(Setup { low: 10_000, top: 20_000 })
  expect dimmer.brightness() == 32_768 and dimmer.level() == 15_000
  expect dimmer.poll_at(2000) == 1 and dimmer.level() == 10_000
}

test "a setup, and its removal, count from the next half-wave" {
  var dimmer = locked_dimmer(full_brightness)
  dimmer.set_setup(Setup { top: 32_768 })
  dimmer.cross(101)
  dimmer.remove_setup()
  for n in 102..=103 { dimmer.cross(n) }
  expect Board.firings == [1_002_000, 1_016_081, 1_022_000]
}

const two_full_firings = Setup { start_level: full_brightness, start_length: 2 }

test "a firing that was planned before a switch-on isn't counted in its start" {
  var dimmer = locked_dimmer(32_768)
  dimmer.set_setup(two_full_firings)
  dimmer.set_brightness(0)
  dimmer.set_brightness(1)
  for n in 101..=104 { dimmer.cross(n) }
  expect Board.firings == [1_006_081, 1_012_000, 1_022_000, 1_038_800]
}

test "a half-wave whose alarm is too late to fire isn't counted in a start" {
  var dimmer = locked_dimmer(0)
  dimmer.set_setup(two_full_firings)
  dimmer.set_brightness(1)
  dimmer.cross(101)
  dimmer.ring_at(1_019_600)
  for n in 102..=105 { dimmer.cross(n) }
  expect Board.firings == [1_022_000, 1_032_000, 1_048_800]
}

// Runs on with a poll every 2 ms, until this long after `locked_dimmer` returned.
fn Dimmer.poll_until(edit self, ms: Int) {
  while Board.time < 1_001_000 + ms * 1000 {
    next = Board.time + 2000
    if next % 10_000 == 1000 { @cross(next / 10_000) } else { @run_until(next) }
    @poll()
  }
}

test "a share cuts the level at once, and leaves a fade on its course" {
  var dimmer = locked_dimmer(60_000)
  dimmer.fade_to(20_000, 2000)
  dimmer.poll_until(1000)
  expect dimmer.brightness() == 40_000 and dimmer.level() == 40_000
  dimmer.set_share(25)
  expect dimmer.brightness() == 40_000 and dimmer.level() == 10_000
  dimmer.poll_until(2000)
  expect dimmer.brightness() == 20_000 and dimmer.level() == 5000
}

test "a share counts from the next half-wave, with no poll" {
  var dimmer = locked_dimmer(full_brightness)
  dimmer.set_share(50)
  dimmer.cross(101)
  dimmer.set_share(100)
  for n in 102..=103 { dimmer.cross(n) }
  expect Board.firings == [1_002_000, 1_016_081, 1_022_000]
}

// Returns the firings as a filament is screwed into a socket that's been empty.
fn firings_for_new_lamp(keeps_clearing_floor: Bool) -> List<Int> {
  Board.time = 0
  Board.alarm = none
  Board.firings.clear()
  var dimmer = locked_dimmer(5000)
  for ms in 0..13_640 by 2 {
    n = ms / 10
    Board.is_lit = n >= 364 or (n >= 340 and (n - 340) % 6 < 3)
    dimmer.poll_until(ms + 2)
    if keeps_clearing_floor and dimmer.is_lamp_missing() { dimmer.set_floor(0) }
  }

  expect dimmer.floor() == 0
  Board.firings
}

test "clearing the floor after every poll, while the lamp is missing, moves no firing" {
  expect firings_for_new_lamp(true) == firings_for_new_lamp(false)
}

// README.md warns of these two.
test "a lost alarm stops the dimmer, until `on_alarm` is called" {
  var dimmer = locked_dimmer(32_768)
  Board.alarm = none
  for n in 101..=200 { dimmer.cross(n) }
  expect Board.firings == [] and dimmer.rhythm() == :locked

  dimmer.on_alarm()
  for n in 201..=250 { dimmer.cross(n) }
  expect Board.firings.last() == 2_496_081
}

test "a slow fade lags if it's sent again and again with the time that's left" {
  var dimmer = Dimmer.new(200)
  for ms in 0..1_800_000 by 100 {
    dimmer.fade_at(ms, 10_000, u32(1_800_000 - ms))
    if ms == 600_000 { expect dimmer.poll_at(ms) == 0 }
  }

  expect dimmer.poll_at(1_800_000) == 10_000
}
