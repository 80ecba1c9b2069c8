// Takes motors from all over README.md's limits through a day of small steps.

import random
import ./day { Day, follow }
import ./support/motors { any_physics }
import ./support/site { site_at }
import ./support/units { steps }

// A motor that takes 6 to 10 ms, with a friction of at least 0.5 A, opens or closes by 80° in even
// steps of 0.25° to 4°.
pub fn quick_day(seed: Int) -> Day {
  var rng = random.new(seed), physics = any_physics(0.006, 0.010, edit rng)
  while physics.friction_amps < 0.5 { physics = any_physics(0.006, 0.010, edit rng) }
  (first, last) = if rng.chance(0.5) { (5.0, 85.0) } else { (85.0, 5.0) }
  var site = site_at(first, physics, seed)
  follow(edit site, steps(first, last, 0.25 * F64(16.0).pow(rng.float())))
}
