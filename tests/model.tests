// Compares the whole dimmer, one half-wave at a time, with a plain model of the rules for its
// level: the setting, a setup, a share, starts, boosts, floors and a missing lamp.
import dimmer { Brightness, Floor, Setup, Share }
import ../driver/curve { phase_of }
import ../simulator { Bench, HalfWave }
import ./helpers { bench_at, clean, lamp_needing }

data Seen { level: Int, is_lit: Bool, was_lit: Bool, is_in_start: Bool }

type Model {
  setup: Setup? = none,
  setting: Int = 0,
  share: Int = 100,
  bottom: Int = 1,
  floor: Int = 0,
  boost: Int = 0,
  start_left: Int = 0,
  is_lit_in_start: Bool = false,
  is_missing: Bool = false,
  doubts: Int = 0,
  dropout: Int? = none,
  lit_since_dropout: Int = 0,

  // The dimmer only hears of a half-wave once it has planned the next.
  last: Seen? = none,
}

fn Model.rules(self) -> Setup {
  @setup else Setup { low: 1, top: 65_535, start_level: 0, start_length: 0, is_learning: true }
}

fn Model.floor_in_use(self) -> Int {
  if @rules().is_learning { @floor } else { 0 }
}

fn Model.work_out_bottom(edit self) {
  @bottom = if @setup is some(setup) { min(max(setup.low, @floor_in_use()), setup.top) } else { 1 }
}

fn Model.slider_level(self) -> Int { @bottom + (@setting - 1) * (@rules().top - @bottom) / 65_534 }

fn Model.cut_level(self) -> Int { max(@slider_level() * @share / 100, @rules().low) }

fn Model.level(self) -> Int {
  if @setting == 0 { 0 } else { min(max(@cut_level(), @floor_in_use()), @rules().top) }
}

fn Model.end_needless_boost(edit self) {
  if @setting == 0 or @cut_level() >= @boost { @boost = 0 }
}

fn Model.set_brightness(edit self, setting: Int) {
  if @setting == 0 and setting > 0 {
    @work_out_bottom()
    @start_left = @rules().start_length
  }

  @setting = setting
  @end_needless_boost()
}

fn Model.set_setup(edit self, setup: Setup?) {
  if setup == @setup { return }
  self = Model { ..self, setup, boost: 0, start_left: 0 }
  @work_out_bottom()
}

fn Model.set_share(edit self, share: Int) {
  @share = share
  @end_needless_boost()
}

fn Model.set_floor(edit self, floor: Int) {
  if not @is_missing { self = Model { ..self, boost: 0, doubts: 0, dropout: none } }
  @floor = floor
  @work_out_bottom()
  @end_needless_boost()
}

fn Model.find_rhythm(edit self) {
  start_left = @rules().start_length
  self = Model { ..self, start_left, boost: 0, doubts: 0, dropout: none, last: none }
}

// Returns the level that's fired at, or 0.
fn Model.half_wave(edit self, is_lit: Bool) -> Int {
  is_in_start = @start_left > 0
  start = if is_in_start { @rules().start_level } else { 0 }
  level = if @setting == 0 { 0 } else { max(@level(), max(@boost, start)) }
  @start_left = max(@start_left - 1, 0)
  if @last is some(seen) { @learn(seen) }
  if @is_lit_in_start and @start_left <= 1 { @boost = 0 }

  was_lit = @last?.is_lit == true
  @last = if level == 0 { none } else { Seen { level, is_lit, was_lit, is_in_start } }
  level
}

fn Model.learn(edit self, seen: Seen) {
  rules = @rules()
  limit = min(max(32_768, rules.start_level), rules.top)
  if seen.is_lit {
    if not @is_missing { @boost = max(@boost - 128, 0) }
    if @dropout is some(level) and seen.level <= level + 1024 { @lit_since_dropout += 1 }
    if @lit_since_dropout == 1000 { @dropout = none }
  } else {
    @boost = max(@boost, min(max(seen.level + 1024, rules.start_level), limit))
    if seen.was_lit and rules.is_learning and not @is_missing and seen.level < 32_768 {
      @drop_out(seen.level)
    }
  }

  @is_lit_in_start = seen.is_lit and seen.is_in_start
  seems_gone = not seen.is_lit and not seen.is_in_start and seen.level >= limit
  is_doubt = if @is_missing { seen.is_lit } else { seems_gone }
  @doubts = if is_doubt { @doubts + 1 } else { 0 }
  if @doubts == 100 {
    if not @is_missing { @floor = 0 }
    self = Model { ..self, is_missing: not @is_missing, doubts: 0, dropout: none }
  }

  @end_needless_boost()
}

fn Model.drop_out(edit self, level: Int) {
  if @dropout is some(earlier) and (level - earlier).abs() <= 1024 {
    @floor = max(@floor, min(max(level, earlier) + 1024, 32_768))
    @dropout = none
  } else {
    @dropout = level
    @lit_since_dropout = 0
  }
}

type Level = Int where 1 <= it <= 65_535
type Length = Int where 0 <= it <= 250
type Wait = Int where 1 <= it <= 300

// The percent of a half-wave that a lamp needs.
type Need = Int where 0 <= it <= 60

// Each step is followed by some half-waves.
type Action =
  | set(Level)
  | switch_off
  | switch_off_and_on(Level)
  | give(Level, Level, Brightness, Length, Bool)
  | give_again
  | remove
  | set_floor(Floor)
  | set_share(Share)
  | fit_lamp(Need, Need)
  | take_lamp_out
  | cut_power

type Steps = List<(Action, Wait)> where it.size <= 24

type Pair { bench: Bench, model: Model }

fn Pair.set_brightness(edit self, setting: Brightness) {
  @bench.dimmer.set_brightness(setting)
  @model.set_brightness(setting)
}

fn Pair.give(edit self, setup: Setup) {
  @bench.dimmer.set_setup(setup)
  @model.set_setup(setup)
}

fn Pair.act(edit self, action: Action) {
  match action {
    :set(setting) => @set_brightness(setting)
    :switch_off => @set_brightness(0)
    :switch_off_and_on(setting) => {
      @set_brightness(0)
      @set_brightness(setting)
    }
    :give(a, b, start, start_length, is_learning) => {
      top = max(a, b)
      @give(Setup { low: min(a, b), top, start_level: min(start, top), start_length, is_learning })
    }
    :give_again => if @model.setup is some(setup) { @give(setup) }
    :remove => {
      @bench.dimmer.remove_setup()
      @model.set_setup(none)
    }
    :set_floor(floor) => {
      @bench.dimmer.set_floor(floor)
      @model.set_floor(floor)
    }
    :set_share(share) => {
      @bench.dimmer.set_share(share)
      @model.set_share(share)
    }
    :fit_lamp(a, b) => @bench.world.lamp = lamp_needing(a, b)
    :take_lamp_out => @bench.world.lamp = none
    :cut_power => @cut_power()
  }
}

fn Pair.cut_power(edit self) {
  // The crossing that ends this half-wave is the first that isn't heard.
  @bench.world.has_power = false
  @run(1)
  _ = @bench.run(20)
  @bench.world.has_power = true
  @model.find_rhythm()
  loop {
    wave = @bench.run(1)[0]
    if @bench.dimmer.rhythm() is :locked { return @compare(wave) }
  }
}

fn Pair.run(edit self, count: Size) {
  for _ in 0..count { @compare(@bench.run(1)[0]) }
}

fn Pair.compare(edit self, wave: HalfWave) {
  level = @model.half_wave(wave.is_lit)
  expect level <= @model.rules().top
  expected: List<F64> = if level == 0 { [] } else { [F64(10_000 * phase_of(level) / 65_536)] }
  expect wave.firings.map(at => at.round()) == expected

  light = @bench.dimmer
  expect light.brightness() == @model.setting and light.level() == @model.level()
  expect light.floor() == @model.floor and light.is_lamp_missing() == @model.is_missing
  expect light.setup() == @model.setup and light.share() == @model.share
}

fn expect_as_modeled(steps: [(Action, Wait)]) {
  var pair = Pair { bench: bench_at(0, clean, warm_up: 100), model: Model {} }
  for (action, wait) in steps {
    pair.act(action)
    pair.run(wait)
  }
}

test "with any setups, settings, floors, lamps and power cuts, it fires as the model does" (
  steps: Steps,
) {
  // Generated numbers lean toward small ones, so each run begins with a real lamp and its setup.
  opening: List<(Action, Wait)> = [
    (:fit_lamp(45, 22), 1),
    (:give(8000, 60_000, 42_000, 10, true), 1),
    (:set(1), 300),
  ]

  expect_as_modeled(opening + steps)
}

test "after a bright lamp is cut by any share, it fires as the model does" (
  share: Share,
  wait: Wait,
  steps: Steps,
) {
  opening: List<(Action, Wait)> = [
    (:fit_lamp(30, 22), 1),
    (:set(50_000), 5),
    (:set_share(share), wait),
  ]
  expect_as_modeled(opening + steps)
}

test "whatever is done while a lamp is missing or being screwed in, it fires as the model does" (
  floor: Floor,
  lit_for: Wait,
  steps: Steps,
) {
  opening: List<(Action, Wait)> = [
    (:set(5000), 1),
    (:take_lamp_out, 200),
    (:fit_lamp(30, 22), lit_for),
    (:set_floor(floor), 1),
  ]

  expect_as_modeled(opening + steps)
}

test "whatever is done during a start that finds the lamp dark, it fires as the model does" (
  start_level: Level,
  start_length: Length,
  dark_for: Wait,
  steps: Steps,
) {
  opening: List<(Action, Wait)> = [
    (:take_lamp_out, 1),
    (:give(8000, 60_000, start_level, start_length, true), 1),
    (:set(1), dark_for),
    (:fit_lamp(30, 22), 1),
  ]

  expect_as_modeled(opening + steps)
}
