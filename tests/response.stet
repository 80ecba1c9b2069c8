// Takes motors from all over README.md's limits through a day of small steps.

import louvers { Angle, Bank, Settings }
import random
import ../simulator { Motor, Physics, Rig }
import ./day { Day, follow, steps }

// A motor that takes from `least` to `most` seconds to gain most of its speed, with any constants
// that the default settings allow, and any load up to about a third of the nominal stall current.
pub fn any_physics(least: F64, most: F64, edit rng: random.Rng) -> Physics {
  loop {
    (ohms, free_speed) = (any_in(5.61, 10.39, edit rng), any_in(582.0, 738.0, edit rng))
    friction_amps = any_in(0.25, 1.0, edit rng)
    physics = Physics {
      ohms,
      volts_per_speed: 24.0 / free_speed,
      supply_volts: any_in(21.0, 27.0, edit rng),
      acceleration_per_amp: ohms * free_speed / 24.0 / any_in(least, most, edit rng),
      friction_amps,
      weight_amps: any_in(0.0, min(0.5 * friction_amps, 0.3), edit rng),
    }

    if physics.weight_amps + friction_amps <= 1.05 and coast_of(physics) <= 100.0 { return physics }
  }
}

// The edges of the range come up often.
fn any_in(low: F64, high: F64, edit rng: random.Rng) -> F64 {
  low + (high - low) * (1.4 * rng.float() - 0.2).clamp(0.0, 1.0)
}

fn coast_of(physics: Physics) -> F64 {
  load = physics.friction_amps - physics.weight_amps
  speed = (physics.supply_volts - physics.ohms * load) / physics.volts_per_speed
  speed * speed / (2.0 * physics.acceleration_per_amp * load)
}

// A motor that takes 6 to 10 ms, with a friction of at least 0.5 A, opens or closes by 80° in even
// steps of 0.25° to 4°.
pub fn quick_day(seed: Int) -> Day {
  var rng = random.new(seed), physics = any_physics(0.006, 0.010, edit rng)
  while physics.friction_amps < 0.5 { physics = any_physics(0.006, 0.010, edit rng) }
  (first, last) = if rng.chance(0.5) { (5.0, 85.0) } else { (85.0, 5.0) }
  var rig = Rig.new([Motor.new(physics, first * 20.0, seed)])
  var bank = Bank.resume(Settings {}, [Angle { degrees: first, uncertainty: 0.2 }])
  follow(edit bank, edit rig, steps(first, last, 0.25 * F64(16.0).pow(rng.float())))
}
