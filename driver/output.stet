// What the main loop works out ahead of time, so that an interrupt only has to read it.
import ./curve { Brightness, Phase, phase_of }
import ./lamp { Lamp }

// `brightness` is the setting, and `level` is what the lamp is given for it.
pub type Output {
  pub readonly lamp: Lamp,
  pub readonly brightness: Brightness,
  pub readonly level: Brightness,
  pub readonly phase: Phase,
}
  claim @phase == phase_of(@level)

  // Off is off, and on is the highest of the setting, the floor and the boost.
  claim @level == if @brightness == 0 { 0 } else { max(@brightness, max(@lamp.floor, @lamp.boost)) }

  // A boost doesn't outlast switching off, or a setting that's as bright.
  claim @lamp.boost == 0 or 0 < @brightness < @lamp.boost

  // Nothing that a lamp does can take a dim setting past half brightness.
  claim @level <= max(@brightness, 32_768)

pub fn Output.new(take lamp: Lamp, brightness: Brightness) -> Output {
  lamp.follow(brightness)
  level = lamp.level_for(brightness)
  Output { lamp, brightness, level, phase: phase_of(level) }
}
