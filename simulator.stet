// Simulates brushed motors that turn louvers, for trying the driver without hardware. It works from
// the physics, and shares no model with the driver.

pub module

import math { tau }
import random
import ./driver/bridge { block_size }

pub type Drive = bridge.Drive

// Samples are whole milliamps and millivolts, taken this many times a second.
pub const sample_rate = 10_000

const sample_time = 1.0 / F64(sample_rate)
const segments = 6  // The commutator makes this many ripples in each turn.
const hum_hertz = 100.0

// The deceleration for each ripple by which a louver is pressed into a stop.
const stop_stiffness = 100_000.0

// Static friction holds a rotor that's slower than this.
const sticking_speed = 0.01

// A motor and its louver. Distances are in ripples, and speeds in ripples a second. Torques are
// given as the current that balances them. The defaults match the driver's default settings.
pub data Physics {
  supply_volts: F64 = 24.0,
  ohms: F64 = 8.0,
  henries: F64 = 0.0016,
  volts_per_speed: F64 = 24.0 / 660.0,
  acceleration_per_amp: F64 = 18_000.0,
  friction_amps: F64 = 0.35,
  // The louver's weight, which pulls it closed. The gears hold it while this is less than friction.
  weight_amps: F64 = 0.04,
  travel: F64 = 1800.0,
  // How much the back-EMF and the resistance vary across a segment, as a share of each.
  emf_ripple: F64 = 0.008,
  ohms_ripple: F64 = 0.02,
  // The supply's mains hum as a share of it, and the standard deviation of each reading.
  hum: F64 = 0.003,
  noise_amps: F64 = 0.004,
  noise_volts: F64 = 0.03,
  // A steady error in each reading.
  offset_amps: F64 = 0.0,
  offset_volts: F64 = 0.0,
  // From 0 to 1. Worn segments are uneven, faint or doubled, and their brushes bounce and foul.
  wear: F64 = 0.0,
}

// `skew` moves a segment's ripple, and `echo` is the strength of a false second one.
data Segment { strength: F64, skew: F64, echo: F64 }

pub data Sample { milliamps: i16, millivolts: i16 }

pub type Motor {
  pub physics: Physics,
  // The range that an obstruction leaves the louver.
  blocked: (F64, F64)? = none,
  pub is_connected: Bool = true,
  // The truth, which the driver never sees.
  pub readonly position: F64,
  pub readonly speed: F64 = 0.0,
  amps: F64 = 0.0,
  seconds: F64 = 0.0,
  commutator: List<Segment>,
  bounce_samples: Int = 0,
  fouled_segments: Int = 0,
  rng: random.Rng,
}

// The same seed gives the same commutator and the same noise.
pub fn Motor.new(physics: Physics, position: F64, seed: Int) -> Motor {
  var rng = random.new(seed), commutator = List<Segment>()
  for _ in 0..segments {
    commutator.push(Segment {
      strength: if rng.chance(0.25 * physics.wear) { 0.0 } else { 1.0 + 0.2 * spread(edit rng) },
      skew: 0.1 * physics.wear * spread(edit rng),
      echo: if rng.chance(0.25 * physics.wear) { 0.8 } else { 0.0 },
    })
  }

  Motor { physics, position, commutator, rng }
}

// A number from -1 to 1.
fn spread(edit rng: random.Rng) -> F64 { 2.0 * rng.float() - 1.0 }

// Puts something in the louver's way, which it can't get past from the side that it's on.
pub fn Motor.obstruct(edit self, at: F64) {
  @blocked = if at < @position { (at, @physics.travel) } else { (0.0, at) }
}

pub fn Motor.clear_obstruction(edit self) { @blocked = none }

// Runs for one sample's time, and returns what the converters read.
pub fn Motor.step(edit self, drive: Drive) -> Sample {
  @seconds += sample_time
  supply = @physics.supply_volts * (1.0 + @physics.hum * (tau * hum_hertz * @seconds).sin())
  volts = @conduct(F64(drive.sign) * supply, supply)
  @turn()

  (amps_noise, volts_noise) = @rng.normal32_pair()
  Sample {
    milliamps: digitize(@amps + @physics.offset_amps + @physics.noise_amps * F64(amps_noise)),
    millivolts: digitize(volts + @physics.offset_volts + @physics.noise_volts * F64(volts_noise)),
  }
}

// A converter saturates at the ends of its range.
fn digitize(value: F64) -> i16 { i16((value * 1000.0).round().to_int_clamped(-32768, 32767)) }

// Updates the current, and returns the voltage at the bridge. `applied` is 0 if the bridge is open.
fn Motor.conduct(edit self, applied: F64, supply: F64) -> F64 {
  if not @is_connected or @bounce_samples > 0 {
    @bounce_samples = max(@bounce_samples - 1, 0)
    @amps = 0.0
    return applied
  }

  smooth_emf = @physics.volts_per_speed * @speed
  if applied == 0.0 and @amps == 0.0 { return smooth_emf }

  // When the bridge opens, the current runs down through its diodes, against the supply.
  volts = if applied == 0.0 { -@amps.sign() * supply } else { applied }
  ripple = @ripple()
  ohms = @physics.ohms * (1.0 + @physics.ohms_ripple * ripple)
  steady = (volts - smooth_emf * (1.0 + @physics.emf_ripple * ripple)) / ohms
  amps = steady + (@amps - steady) * (-sample_time * ohms / @physics.henries).exp()
  if applied == 0.0 and amps * @amps <= 0.0 {
    conducting = @amps / (@amps - amps)
    @amps = 0.0
    return conducting * volts + (1.0 - conducting) * smooth_emf
  }

  @amps = amps
  volts
}

// The ripple's shape at the rotor's angle, from about -1 to 1.
fn Motor.ripple(self) -> F64 {
  if @fouled_segments > 0 { return 0.0 }
  segment = @commutator[segment_at(@position).floor_mod(segments)]
  angle = tau * (@position + segment.skew)
  segment.strength * angle.sin() + (0.25 + segment.echo) * (2.0 * angle).sin()
}

fn segment_at(position: F64) -> Int {
  position.floor().to_int() else panic("a motor's physics must keep its position finite")
}

fn Motor.turn(edit self) {
  (low, high) = @blocked else (0.0, @physics.travel)
  pressed = @position - @position.clamp(low, high)

  // A stop is a stiff spring. It's damped so heavily that the louver doesn't bounce.
  push = @physics.acceleration_per_amp * (@amps - @physics.weight_amps) - stop_stiffness * pressed
  damping = if pressed == 0.0 { 0.0 } else { 2.0 * stop_stiffness.sqrt() }
  free = @speed + (push - damping * @speed) * sample_time
  friction = @physics.acceleration_per_amp * @physics.friction_amps * sample_time
  @speed = free - free.clamp(-friction, friction)
  if @speed.abs() < sticking_speed { @speed = 0.0 }

  before = segment_at(@position)
  @position += @speed * sample_time
  if segment_at(@position) != before { @commutate() }
}

fn Motor.commutate(edit self) {
  @fouled_segments = max(@fouled_segments - 1, 0)
  if @rng.chance(0.004 * @physics.wear) { @fouled_segments = @rng.between(3, 30) }
  if @amps != 0.0 and @rng.chance(0.03 * @physics.wear) { @bounce_samples = @rng.between(1, 3) }
}

// Motors that are sampled together. `currents` and `voltages` hold the latest block, laid out as
// the driver takes it.
pub type Rig {
  pub motors: List<Motor>,
  pub readonly currents: List<i16> = [],
  pub readonly voltages: List<i16> = [],
}

pub fn Rig.new(take motors: List<Motor>) -> Rig { Rig { motors } }

// Runs every motor for one block, with its bridge set as `drive_of` says for its index.
pub fn Rig.run_block(edit self, drive_of: fn(Size) -> Drive) {
  @currents.clear()
  @voltages.clear()
  for _ in 0..block_size {
    for index in 0..@motors.size {
      sample = @motors[index].step(drive_of(index))
      @currents.push(sample.milliamps)
      @voltages.push(sample.millivolts)
    }
  }
}
