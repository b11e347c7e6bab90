// Turns the light down while the dimmer is hot, without touching the setting.
import ./curve { Brightness }

pub const min_share = 10
pub const full_share = 100

// The percentage of its level that a setting is given.
pub type Share = Int where min_share <= it <= full_share

// Takes the share of a level, but stops at `low`. Off stays off.
pub fn cut(level: Brightness, share: Share, low: Brightness) -> Brightness {
  if level == 0 { 0 } else { max(level * share / full_share, low) }
}

pub proof fn a_cut_keeps_the_order(
  dim: Brightness,
  bright: Brightness,
  share: Share,
  low: Brightness,
) {
  require dim <= bright

  claim cut(dim, share, low) <= cut(bright, share, low)
}
