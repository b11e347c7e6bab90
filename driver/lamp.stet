// Learns the lowest level that a lamp can hold, which is its floor.
//
// Many lamps need more to start than to stay lit. So a dark lamp is boosted until it lights, and is
// then let down slowly. If it goes out twice at about the same level, the floor is put just above.
import ./curve { Brightness }
import ./setup { Trims }
import ./start { Start }

// Half brightness. A lamp that can't hold that is broken, and mustn't use up the whole range.
pub const max_floor = 32_768

pub type Floor = Int where 0 <= it <= max_floor

// How far the boost goes up for a dark half-wave, and down for a lit one.
const climb = 1024
const glide = 128

// How close two dropouts have to be, and how far above them the floor goes. It's about 80 us of
// firing time, which is more than the estimate wanders.
const margin = 1024

// How many lit half-waves make up for one dropout. Those at a brighter level don't count, since
// they don't show that the lamp can hold the level that it dropped out at.
const memory = 1000

// How many half-waves in a row it takes to decide that the lamp has gone, or has come back.
const patience = 100

// `dropped` is a dark half-wave straight after a lit one.
pub type Outcome = lit | dropped | dark

// What came of firing one half-wave at this level.
pub data Reading { outcome: Outcome, level: Brightness, is_in_start: Bool }

type Dropout { level: Floor, lit_since: Int } where 0 <= lit_since < memory

type Run = Int where 0 <= it < patience

// A lamp that's present counts the readings in a row in which it seems to have gone. One that's
// missing counts those that show it lit.
type Presence = present(Run) | missing(Run)

pub type Lamp {
  pub readonly floor: Floor,
  presence: Presence = :present(0),
  pub readonly boost: Brightness = 0,
  last_dropout: Dropout? = none,
}
  // Until a new lamp has been lit for a while, nothing that it does counts toward a floor.
  claim if @is_missing() { @last_dropout is none }

pub fn Lamp.new(floor: Floor) -> Lamp { Lamp { floor } }

pub fn Lamp.is_missing(self) -> Bool { @presence is :missing(_) }

// The most that a lamp is boosted to. One that stays dark there is broken or gone.
pub fn boost_limit(trims: Trims) -> Brightness { min(max(max_floor, trims.start_level), trims.top) }

// Whether no dark half-wave still counts toward a boost, a new floor or a missing lamp.
pub spec fn Lamp.has_clean_record(self) -> Bool {
  @boost == 0 and @last_dropout is none and @presence is :present(0) | :missing(0)
}

// How many readings in a row have shown a missing lamp lit.
pub spec fn Lamp.lit_run(self) -> Int {
  if @presence is :missing(run) { run } else { 0 }
}

// The level to fire at when the slider asks for this one.
pub fn Lamp.level_for(self, asked: Brightness, trims: Trims) -> Brightness {
  if asked == 0 { 0 } else { max(@steady_level_for(asked, trims), @boost) }
}

// The same, once any boost is over.
pub fn Lamp.steady_level_for(self, asked: Brightness, trims: Trims) -> Brightness {
  if asked == 0 or not trims.is_learning { asked } else { min(max(asked, @floor), trims.top) }
}

// Ends a boost that the setting has made needless, so that it can't come back with a later one.
pub fn Lamp.follow(edit self, asked: Brightness) {
  if asked == 0 or asked >= @boost { @end_boost() }
}

// A lamp that a start has lit needs no letting down, so its boost ends with the start. That's done
// with one firing left, which is the main loop's last sure chance to change the level of the
// half-wave after it. It goes by the last reading, since a missing pulse may cost the next.
pub fn Lamp.end_boost_with(edit self, start: Start, last_reading: Reading?) {
  if @boost == 0 { return }  // Most polls stop here.
  last = last_reading else return
  if last.is_in_start and last.outcome is :lit and start.firings_left <= 1 { @end_boost() }
}

pub fn Lamp.end_boost(edit self) { @boost = 0 }

// Takes this floor in place of all that was learned. A missing lamp stays missing, since the next
// may not be screwed in yet.
pub fn Lamp.set_floor(edit self, floor: Floor) {
  if @is_missing() { @floor = floor } else { self = Lamp.new(floor) }
}

// Forgets its dark half-waves, but not what they've already taught.
pub fn Lamp.clear_record(edit self) {
  self = Lamp { floor: @floor, presence: if @is_missing() { :missing(0) } else { :present(0) } }
}

pub fn Lamp.learn(edit self, reading: Reading, trims: Trims) {
  // The floor only rises for a dropout, and never far above it.
  claim if @floor > old @floor {
    trims.is_learning and reading.outcome is :dropped and @floor <= reading.level + 2048
  }

  // What has been learned is only forgotten with its lamp.
  claim if @floor < old @floor { @is_missing() }

  // A start is for waiting, so the count toward a missing lamp only begins after it.
  claim if reading.is_in_start and not old @is_missing() { @presence is :present(0) }

  // A lamp is only boosted for being dark, and is let down in each half-wave that it's lit.
  claim if reading.outcome is :lit {
    @boost == if old @is_missing() { old @boost } else { max(old @boost - 128, 0) }
  }

  // Nothing lets it down any faster, which could put it out just as it had lit.
  claim @boost >= old @boost - 128

  // A boost begins no lower than the start level. It stops at that or half brightness, and at the
  // top.
  claim reading.outcome is :lit or @boost >= trims.start_level
  claim @boost <= max(old @boost, min(max(32_768, trims.start_level), trims.top))

  match reading.outcome {
    :lit => @note_lit(reading.level)
    :dropped => if trims.is_learning { @note_dropout(reading.level) }
    :dark => {}
  }

  // A reading is a half-wave behind, so it may be of a level that the boost has already passed.
  limit = boost_limit(trims)
  if reading.outcome is not :lit {
    @boost = max(@boost, min(max(reading.level + climb, trims.start_level), limit))
  }

  @note_presence(reading, limit)
}

fn Lamp.note_lit(edit self, level: Brightness) {
  if not @is_missing() { @boost = max(@boost - glide, 0) }
  if @last_dropout is some(last) and level <= last.level + margin {
    is_forgiven = last.lit_since + 1 == memory
    @last_dropout = if is_forgiven {
      none
    } else {
      Dropout { ..last, lit_since: last.lit_since + 1 }
    }
  }
}

fn Lamp.note_dropout(edit self, level: Brightness) {
  // A lamp that's being screwed in makes and breaks contact, which says nothing about its floor.
  if @is_missing() or level >= max_floor { return }

  if @last_dropout is some(last) and (level - last.level).abs() <= margin {
    @floor = max(@floor, min(max(level, last.level) + margin, max_floor))
    @last_dropout = none
  } else {
    @last_dropout = Dropout { level, lit_since: 0 }
  }
}

fn Lamp.note_presence(edit self, reading: Reading, limit: Brightness) {
  is_lit = reading.outcome is :lit
  seems_gone = not is_lit and not reading.is_in_start and reading.level >= limit
  match @presence {
    :present(_) if not seems_gone => @presence = :present(0)
    :present(run) if run + 1 < patience => @presence = :present(run + 1)

    // The next lamp may not be like the last, so it starts with nothing learned.
    :present(_) => self = Lamp { floor: 0, presence: :missing(0), boost: @boost }
    :missing(_) if not is_lit => @presence = :missing(0)
    :missing(run) if run + 1 < patience => @presence = :missing(run + 1)
    :missing(_) => @presence = :present(0)
  }
}
