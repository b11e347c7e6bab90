// What the main loop works out ahead of time, so that an interrupt only has to read it.
import ./curve { Brightness, Phase, phase_of }
import ./lamp { Lamp, boost_limit }
import ./share { Share, cut }
import ./slider { Slider }

// `brightness` is the setting, and `level` is what the lamp is given for it once it has started.
pub type Output {
  pub readonly lamp: Lamp,
  pub readonly slider: Slider,
  pub readonly share: Share,
  pub readonly brightness: Brightness,
  pub readonly level: Brightness,
  pub readonly phase: Phase,
  pub readonly start_level: Brightness,
  pub readonly start_phase: Phase,
}
  claim @phase == phase_of(@level) and @start_phase == phase_of(@start_level)
  claim @start_level == if @brightness == 0 { 0 } else { max(@level, @slider.trims().start_level) }

  // Off is off, and on is the highest of the level that's asked for, the floor and the boost, up to
  // the top.
  claim @level
    == if @brightness == 0 {
      0
    } else {
      floor = if @slider.trims().is_learning { @lamp.floor } else { 0 }
      min(max(@asked_level(), max(floor, @lamp.boost)), @slider.trims().top)
    }

  // A boost doesn't outlast switching off, or a setting that's as bright after the cut.
  claim @lamp.boost == 0 or 0 < @asked_level() < @lamp.boost

  claim @lamp.boost <= boost_limit(@slider.trims())

  // Nothing that a lamp does can take a dim light past half brightness, or a higher start level.
  claim @level <= max(@asked_level(), max(32_768, @slider.trims().start_level))

pub fn Output.new(take lamp: Lamp, slider: Slider, share: Share, brightness: Brightness) -> Output {
  proved require lamp.boost <= boost_limit(slider.trims())

  asked = cut(slider.level_for(brightness), share, slider.trims().low)
  lamp.follow(asked)
  level = lamp.level_for(asked, slider.trims())
  phase = phase_of(level)
  var start_level = level, start_phase = phase
  if 0 < level < slider.trims().start_level {
    start_level = slider.trims().start_level
    start_phase = phase_of(start_level)
  }

  Output { lamp, slider, share, brightness, level, phase, start_level, start_phase }
}

// Takes in the lamp and the setting as they now are. Most polls change no level, and skip the rest.
pub fn Output.update(edit self, take lamp: Lamp, brightness: Brightness) {
  proved require lamp.boost <= boost_limit(@slider.trims())
  claim identical(self, Output.new(lamp, old @slider, old @share, brightness))

  if brightness == @brightness and lamp.floor == @lamp.floor and lamp.boost == @lamp.boost {
    @lamp = lamp
  } else {
    self = Output.new(lamp, @slider, @share, brightness)
  }
}

// The slider's level after the cut, before anything that the lamp needs.
pub fn Output.asked_level(self) -> Brightness {
  cut(@slider.level_for(@brightness), @share, @slider.trims().low)
}

// The level, leaving out any start or boost.
pub fn Output.steady_level(self) -> Brightness {
  @lamp.steady_level_for(@asked_level(), @slider.trims())
}
