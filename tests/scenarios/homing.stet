// Homes a random motor that hasn't been measured, and sends it on errands.

import random
import ../../simulator { Motor }
import ../support/motors { random_physics }
import ../support/site { new_site }

// Its travel is up to 200 ripples from the nominal one, and small differences are likeliest.
// Returns whether it homed.
pub fn home_any(seed: Int, wear: F64) -> Bool {
  var rng = random.new(seed), physics = random_physics(wear, edit rng)
  physics.travel += F64(200.0).pow(rng.float()) * if rng.chance(0.5) { 1.0 } else { -1.0 }
  var site = new_site([Motor.new(physics, physics.travel * rng.float(), seed)])
  if site.home() is not :idle { return false }

  // A wrong travel shows most just before the far stop renews the reference.
  for degrees in [90.0, 0.0, 90.0 * rng.float()] {
    if rng.chance(0.3) {
      site.restart()
      site.run(5)
    }

    if site.has_position() { _ = site.send_to(degrees) }
  }

  true
}
