// Spreads the settings over the levels that a setup allows, so that none of them is wasted.
import ./curve { Brightness, full_brightness }
import ./lamp { Floor }
import ./setup { Trims, untrimmed }

// `bottom` is the level of the lowest setting.
pub type Slider { pub readonly setup: Trims?, pub readonly bottom: Brightness }
  claim @trims().low <= @bottom <= @trims().top
  claim if @setup is none { @bottom == 1 }

pub fn Slider.new(setup: Trims?, floor: Floor) -> Slider {
  trims = setup else return Slider { setup, bottom: 1 }
  bottom = if trims.is_learning { max(trims.low, floor) } else { trims.low }
  Slider { setup, bottom: min(bottom, trims.top) }
}

pub fn Slider.trims(self) -> Trims { @setup else untrimmed }

// With no setup, each setting is its own level.
pub fn Slider.level_for(self, brightness: Brightness) -> Brightness {
  claim if brightness == 0 { result == 0 } else { @bottom <= result <= @trims().top }

  // The slider reaches both of its ends.
  claim if brightness == 1 { result == @bottom }
  claim if brightness == 65_535 { result == @trims().top }

  trims = @setup else return brightness
  if brightness == 0 { return 0 }
  @bottom + (brightness - 1) * (trims.top - @bottom) / (full_brightness - 1)
}

pub proof fn brighter_has_no_lower_level(
  a: Slider,
  dim: Brightness,
  b: Slider,
  bright: Brightness,
) {
  require a.setup == b.setup, a.bottom <= b.bottom, dim <= bright

  claim a.level_for(dim) <= b.level_for(bright)
}
