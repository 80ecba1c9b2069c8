// Sends a random motor on errands from a saved angle. Unlike a wander or a day, this needs no
// homing and carries on after a fault, so it reaches the motors whose count is badly wrong.

import random
import ../support/motors { random_physics }
import ../support/site { site_at }

// Most moves are steps of one size, from 0.25° to 10°. The rest go anywhere, or to a stop. Returns
// the mean uncertainty at the end of a move, in ripples.
pub fn run_errands(seed: Int, wear: F64, moves: Size) -> F64 {
  var rng = random.new(seed), total = 0, done = 0
  start = 90.0 * rng.float()
  var site = site_at(start, random_physics(wear, edit rng), seed)
  step = 0.25 * F64(40.0).pow(rng.float()) * if start < 45.0 { 1.0 } else { -1.0 }
  for _ in 0..moves {
    now = site.bank.angle(0) else break
    target = if rng.chance(0.3) { 100.0 * rng.float() - 5.0 } else { now.degrees + step }
    site.bank.move_to(0, target.clamp(0.0, 90.0))
    site.finish()
    if site.bank.count(0) is some(count) {
      total += count.uncertainty
      done += 1
    }
  }

  F64(total) / F64(max(done, 1))
}
