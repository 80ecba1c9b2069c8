// Draws simulated motors at random. Tests name the seeds that once found a bug, so a change to
// what's drawn here, or in what order, would leave those bugs untested.

import random
import ../../simulator { Motor, Physics }

// Nearly the whole range that the default settings allow for.
pub fn random_physics(wear: F64, edit rng: random.Rng) -> Physics {
  Physics {
    wear,
    ohms: 5.8 + 4.4 * rng.float(),
    volts_per_speed: 24.0 / (590.0 + 140.0 * rng.float()),
    supply_volts: 21.0 + 6.0 * rng.float(),
    friction_amps: 0.25 + 0.4 * rng.float(),
    acceleration_per_amp: 10_000.0 + 16_000.0 * rng.float(),
  }
}

// A motor that takes from `least` to `most` seconds to gain most of its speed, with any constants
// that the default settings allow, and any load up to about a third of the nominal stall current.
pub fn any_physics(least: F64, most: F64, edit rng: random.Rng) -> Physics {
  loop {
    (ohms, free_speed) = (any_in(5.61, 10.39, edit rng), any_in(582.0, 738.0, edit rng))
    friction_amps = any_in(0.25, 1.0, edit rng)
    physics = Physics {
      ohms,
      volts_per_speed: 24.0 / free_speed,
      supply_volts: any_in(21.0, 27.0, edit rng),
      acceleration_per_amp: ohms * free_speed / 24.0 / any_in(least, most, edit rng),
      friction_amps,
      weight_amps: any_in(0.0, min(0.5 * friction_amps, 0.3), edit rng),
    }

    if physics.weight_amps + friction_amps <= 1.05 and coast_of(physics) <= 100.0 { return physics }
  }
}

// The edges of the range come up often.
fn any_in(low: F64, high: F64, edit rng: random.Rng) -> F64 {
  low + (high - low) * (1.4 * rng.float() - 0.2).clamp(0.0, 1.0)
}

fn coast_of(physics: Physics) -> F64 {
  load = physics.friction_amps - physics.weight_amps
  speed = (physics.supply_volts - physics.ohms * load) / physics.volts_per_speed
  speed * speed / (2.0 * physics.acceleration_per_amp * load)
}

// A motor with any wear and any offsets in its readings, which is `share` of the way open.
pub fn any_motor(travel: F64, share: F64, edit rng: random.Rng) -> Motor {
  var physics = random_physics(rng.float(), edit rng)
  physics.travel = travel
  physics.offset_amps = 0.18 * rng.float() - 0.09
  physics.offset_volts = 1.44 * rng.float() - 0.72
  Motor.new(physics, share * travel, rng.below(1 << 32))
}

// Now and then brings an obstruction, a broken wire or a wind, or takes them all away.
pub fn disturb(edit motor: Motor, edit rng: random.Rng) {
  match rng.below(4000) {
    0 => motor.obstruct(motor.physics.travel * rng.float())
    1 => motor.is_connected = false
    2 => motor.physics.weight_amps = 2.0 * rng.float() - 1.0
    3..=50 => {
      motor.clear_obstruction()
      motor.is_connected = true
      motor.physics.weight_amps = 0.04
    }
    else => {}
  }
}
