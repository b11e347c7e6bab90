// Runs the whole dimmer on exact 50 Hz mains, with a detector that chatters at the crossings.
import dimmer { Board, Dimmer, Edge, Micros }

type Registers { time: Micros = 0, alarm: Int? = none, firings: List<Int> = [] }

Registers is Board {
  fn now(self) -> Micros { @time }
  fn set_alarm(edit self, at: Int) { @alarm = at }
  fn fire(edit self) { @firings.push(@time) }
  fn has_current(self) -> Bool { true }
}

type Rig { dimmer: Dimmer, board: Registers, crossing: Int, edge: Edge }

// A dimmer at half brightness, which belongs 6081 us into each half-wave.
fn Rig.new() -> Rig {
  var dimmer = Dimmer.new(200)
  dimmer.set_brightness(32_768)
  Rig { dimmer, board: Registers {}, crossing: 10_000, edge: :falling }
}

fn Rig.locked() -> Rig {
  var rig = Rig.new()
  _ = rig.run(100, [0])
  rig
}

// Runs half-waves in which the detector's output changes at these times, counted from when the
// crossing's pulse is due. Returns the firings in each.
fn Rig.run(edit self, count: Size, pulses: [Int]) -> List<List<Int>> {
  List.filled_by(count, _ => @run_half_wave(pulses))
}

fn Rig.run_half_wave(edit self, pulses: [Int]) -> List<Int> {
  for offset in pulses {
    @run_until(@crossing + 200 + offset)
    @edge = @edge.opposite()
    with Board = edit @board { @dimmer.on_pulse(@edge) }
  }

  for offset in 1500..10_000 by 2000 {
    @run_until(max(@crossing + offset, @board.time))
    with Board = edit @board { @dimmer.poll() }
  }

  firings = replace(edit @board.firings, []).map(at => at - @crossing)
  @crossing += 10_000
  firings
}

fn Rig.run_until(edit self, time: Micros) {
  while @board.alarm is some(at) and at <= time {
    @board.time = max(at, @board.time)
    @board.alarm = none
    with Board = edit @board { @dimmer.on_alarm() }
  }

  @board.time = time
}

fn expect_steady(half_waves: [List<Int>], tolerance: Int) {
  for firings in half_waves {
    expect firings.size == 1 and (firings[0] - 6081).abs() <= tolerance
  }
}

const three_spikes: List<Int> = [0, 70, 140, 210, 280, 350, 420]
const two_spikes: List<Int> = [0, 180, 210, 380, 410]

test "a new dimmer locks through chatter, and fires on time" {
  pulses = each(three_spikes, two_spikes)
  var rig = Rig.new()
  _ = rig.run(50, pulses)
  expect rig.dimmer.rhythm() == :locked
  expect_steady(rig.run(1000, pulses), 0)
}

test "a dimmer that's locked misses no half-wave when chatter begins" {
  var rig = Rig.locked()
  expect_steady(rig.run(1000, each(three_spikes, two_spikes)), 0)
}
