// What the main loop works out ahead of time, so that an interrupt only has to read it.
import ./curve { Brightness, Phase, phase_of }
import ./lamp { Lamp, boost_limit }
import ./slider { Slider }

// `brightness` is the setting, and `level` is what the lamp is given for it once it has started.
pub type Output {
  pub readonly lamp: Lamp,
  pub readonly slider: Slider,
  pub readonly brightness: Brightness,
  pub readonly level: Brightness,
  pub readonly phase: Phase,
  pub readonly start_level: Brightness,
  pub readonly start_phase: Phase,
}
  claim @phase == phase_of(@level) and @start_phase == phase_of(@start_level)
  claim @start_level == if @brightness == 0 { 0 } else { max(@level, @slider.trims().start_level) }

  // Off is off, and on is the highest of the slider's level, the floor and the boost, up to the
  // top.
  claim @level
    == if @brightness == 0 {
      0
    } else {
      floor = if @slider.trims().is_learning { @lamp.floor } else { 0 }
      min(max(@slider.level_for(@brightness), max(floor, @lamp.boost)), @slider.trims().top)
    }

  // A boost doesn't outlast switching off, or a setting that's as bright.
  claim @lamp.boost == 0 or 0 < @slider.level_for(@brightness) < @lamp.boost

  claim @lamp.boost <= boost_limit(@slider.trims())

  // Nothing that a lamp does can take a dim setting past half brightness, or a higher start level.
  claim @level <= max(@slider.level_for(@brightness), max(32_768, @slider.trims().start_level))

pub fn Output.new(take lamp: Lamp, slider: Slider, brightness: Brightness) -> Output {
  proved require lamp.boost <= boost_limit(slider.trims())

  asked = slider.level_for(brightness)
  lamp.follow(asked)
  level = lamp.level_for(asked, slider.trims())
  phase = phase_of(level)
  var start_level = level, start_phase = phase
  if 0 < level < slider.trims().start_level {
    start_level = slider.trims().start_level
    start_phase = phase_of(start_level)
  }

  Output { lamp, slider, brightness, level, phase, start_level, start_phase }
}

// Takes in the lamp and the setting as they now are. Most polls change no level, and skip the rest.
pub fn Output.update(edit self, take lamp: Lamp, brightness: Brightness) {
  proved require lamp.boost <= boost_limit(@slider.trims())
  claim identical(self, Output.new(lamp, old @slider, brightness))

  if brightness == @brightness and lamp.floor == @lamp.floor and lamp.boost == @lamp.boost {
    @lamp = lamp
  } else {
    self = Output.new(lamp, @slider, brightness)
  }
}

// The level, leaving out any start or boost.
pub fn Output.steady_level(self) -> Brightness {
  @lamp.steady_level_for(@slider.level_for(@brightness), @slider.trims())
}
