// Simulates mains, a crossing detector, a lamp and a board, to try a Dimmer without any hardware.
//
//     var bench = Bench.new(World { hertz: 60.0, spikes: 2.0 })
//     bench.dimmer.set_brightness(20_000)
//     for half_wave in bench.run(120) { … }

pub module

import random
import ./dimmer { Board, Brightness, DetectorDelay, Dimmer, Edge, Micros }
import ./driver/pulse { max_time }

// The world outside the dimmer, which may be changed between runs. Times are in microseconds.
pub data World {
  hertz: F64 = 50.0,
  has_power: Bool = true,

  // How long after a crossing the detector's output changes, give or take `jitter`.
  rising_delay: Int = 450,
  falling_delay: Int = -50,
  jitter: Size = 20,

  // The chance that a crossing causes no pulse.
  miss_chance: F64 = 0.0,

  // How many times in a half-wave, on average, the output flips and comes straight back.
  spikes: F64 = 0.0,

  // How many lone false pulses a half-wave has, on average.
  strays: F64 = 0.0,

  // The point in each half-wave, from 0 to 1, at which a neighboring dimmer causes a spike.
  neighbor: F64? = none,

  // How long each spike lasts, including the neighbor's.
  spike_width: Size = 30,

  // It's none if the socket is empty.
  lamp: Lamp? = Lamp {},

  // How long after a firing the board can first see the lamp's current.
  current_delay: Size = 150,

  // The most that an alarm comes late by.
  alarm_latency: Size = 0,

  // How often the main loop calls `poll`.
  poll_interval: Size = 2000,
}

// The share of a half-wave, from 0 to 1, that a lamp needs in order to light, and to stay lit. The
// default is a filament, which draws current however little it gets.
pub data Lamp { to_start: F64 = 0.0, to_hold: F64 = 0.0 }

// What really happened between two crossings. `firings` are in microseconds after the first.
pub data HalfWave { length: F64, firings: List<F64>, is_lit: Bool }

pub type Bench {
  pub dimmer: Dimmer,
  pub world: World,
  board: SimulatedBoard,
  rng: random.Rng,

  // The crossing that begins the next half-wave.
  crossing: F64,
  edge: Edge,

  detector: Detector,

  // What's still to happen to the detector, with the soonest last.
  events: List<Event>,
  next_poll: Int,
}

// The board doesn't start its timer at a crossing.
const first_crossing = 12_345.6

// Makes a bench with a dimmer that's off. The same seed gives the same noise.
pub fn Bench.new(take world: World, detector_delay: DetectorDelay = 200, seed: Int = 0) -> Bench {
  Bench {
    dimmer: Dimmer.new(detector_delay),
    world,
    board: SimulatedBoard {},
    rng: random.new(seed),
    crossing: first_crossing,
    edge: :rising,
    detector: Detector { last_crossing: :rising, is_flipped: false },
    events: [],
    next_poll: 0,
  }
}

// Runs this many half-waves of the mains. Without power, they still mark the time.
pub fn Bench.run(edit self, count: Size) -> List<HalfWave> {
  require @world.hertz > 0.0, @world.poll_interval > 0

  var half_waves = List<HalfWave>()
  for _ in 0..count { half_waves.push(@run_half_wave()) }
  half_waves
}

// Calls the dimmer's `fade_to`, which needs the bench's board for the time.
pub fn Bench.fade_to(edit self, target: Brightness, duration_ms: u32) {
  with Board = edit @board { @dimmer.fade_to(target, duration_ms) }
}

fn Bench.run_half_wave(edit self) -> HalfWave {
  start = @crossing
  length = 500_000.0 / @world.hertz
  @add_noise(start, length)
  @crossing += length
  @edge = @edge.opposite()
  @add_crossing_pulse()
  @events.sort_by(event => -event.at)

  @board.begin_half_wave(@world, @crossing, length)
  end = tick(@crossing)
  while @next_poll < end {
    @run_until(@next_poll)
    with Board = edit @board { @dimmer.poll() }
    @next_poll += @world.poll_interval
  }

  @run_until(end)
  HalfWave { length, firings: @board.firings.map(at => F64(at) - start), is_lit: @board.is_lit }
}

// Runs the interrupts that are due before `end`, in order.
fn Bench.run_until(edit self, end: Micros) {
  loop {
    alarm_at = @board.alarm else end
    if @events.last() is some(next) and next.at < min(alarm_at, end) {
      @board.time = max(@board.time, next.at)
      if @detector.react(next.cause) is some(edge) {
        with Board = edit @board { @dimmer.on_pulse(edge) }
      }

      _ = @events.pop()
    } else if alarm_at < end {
      @board.time = max(@board.time, alarm_at)
      @board.alarm = none
      @board.latency = @rng.between(0, @world.alarm_latency)
      with Board = edit @board { @dimmer.on_alarm() }
    } else {
      break
    }
  }

  @board.time = end
}

fn Bench.add_crossing_pulse(edit self) {
  if not @world.has_power { return }
  delay = if @edge is :rising { @world.rising_delay } else { @world.falling_delay }
  at = tick(@crossing) + delay + @rng.between(-@world.jitter, @world.jitter)
  is_missed = @rng.chance(@world.miss_chance)
  @events.push(Event { at, cause: if is_missed { :missed(@edge) } else { :crossing(@edge) } })
}

fn Bench.add_noise(edit self, start: F64, length: F64) {
  for at in @random_times(start, length, @world.spikes) { @add_spike(at) }
  if @world.neighbor is some(point) { @add_spike(tick(start + point * length)) }
  for at in @random_times(start, length, @world.strays) {
    @events.push(Event { at, cause: :stray(if @rng.chance(0.5) { :rising } else { :falling }) })
  }
}

fn Bench.add_spike(edit self, at: Micros) {
  @events.push(Event { at, cause: :flip })
  @events.push(Event { at: at + @world.spike_width, cause: :flip })
}

// Returns times that are independent of each other, and `mean_count` in number on average.
fn Bench.random_times(edit self, start: F64, length: F64, mean_count: F64) -> List<Micros> {
  var times = List<Micros>(), point = 0.0
  while mean_count > 0.0 {
    point -= (1.0 - @rng.float()).ln() / mean_count
    if point >= 1.0 { break }
    times.push(tick(start + point * length))
  }

  times
}

// The timer's first reading at or after this time.
fn tick(time: F64) -> Micros {
  time.ceil().to_int(0, max_time) else panic("the simulation has outrun the timer")
}

type Cause = crossing(Edge) | missed(Edge) | flip | stray(Edge)
type Event { at: Micros, cause: Cause }

// Its output follows the mains, and is upside down during a spike.
type Detector { last_crossing: Edge, is_flipped: Bool }

// Returns the direction of the pulse that the board hears, if any.
fn Detector.react(edit self, cause: Cause) -> Edge? {
  match cause {
    :crossing(edge) | :missed(edge) => @last_crossing = edge
    :flip => @is_flipped = not @is_flipped
    :stray(edge) => return edge
  }

  if cause is :missed(_) { return none }
  if @is_flipped { @last_crossing.opposite() } else { @last_crossing }
}

type SimulatedBoard {
  time: Micros = 0,
  alarm: Int? = none,
  latency: Int = 0,
  firings: List<Int> = [],
  is_lit: Bool = false,
  current_delay: Size = 0,

  // When the current can first be seen, if the lamp is lit.
  current_at: Int = 0,

  // The latest firing that would light the lamp in this half-wave, if any would.
  last_chance: F64? = none,
}

fn SimulatedBoard.begin_half_wave(edit self, world: World, end: F64, length: F64) {
  @last_chance = none
  if world.has_power and world.lamp is some(lamp) {
    needed = if @is_lit { lamp.to_hold } else { lamp.to_start }
    @last_chance = end - length * needed
  }

  @current_delay = world.current_delay
  @is_lit = false
  @firings.clear()
}

SimulatedBoard is Board {
  fn now(self) -> Micros { @time }
  fn set_alarm(edit self, at: Int) { @alarm = max(at, @time) + @latency }
  fn has_current(self) -> Bool { @is_lit and @time >= @current_at }

  fn fire(edit self) {
    @firings.push(@time)
    if not @is_lit and @last_chance is some(latest) and F64(@time) <= latest {
      @is_lit = true
      @current_at = @time + @current_delay
    }
  }
}
