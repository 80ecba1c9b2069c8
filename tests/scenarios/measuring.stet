// Measures a random motor's travel, and then checks it against the truth as it's used.

import louvers { Settings, Status }
import random
import ../../simulator { Motor }
import ../support/motors { random_physics }
import ../support/site { Site, new_site }
import ../support/units { steps }
import ./day { Day, follow }

// Its true travel is anywhere in the tolerance, but for the few ripples that a count can be out.
pub fn any_unmeasured(wear: F64, settings: Settings, seed: Int, edit rng: random.Rng) -> Site {
  var physics = random_physics(wear, edit rng)
  leeway = settings.travel_tolerance * F64(settings.travel) - 6.0
  physics.travel = F64(settings.travel) + leeway * (2.0 * rng.float() - 1.0)
  var site = new_site([Motor.new(physics, physics.travel * rng.float(), seed)], settings)
  site.most_blocks *= 2  // A slow motor takes over 20 seconds to sweep a long travel four times.
  site
}

// Measures a louver that has the nominal travel, and returns how that ends. It has to get the right
// travel, or else fault and keep the old one.
pub fn measure_or_fault(edit site: Site) -> Status {
  status = site.measure()
  if status is :idle {
    site.check(site.is_measured_well(), "it wasn't measured well")
    is_covered = travel_miss(site) <= F64(site.bank.save(0).travel_error)
    site.check(is_covered, "its travel is further out than its error")
    site.check(site.rig.motors[0].position <= 1.0, "it isn't at the closed stop")
  } else {
    is_clean = not site.has_position() and site.bank.travel(0) == site.settings.travel
    site.check(is_clean, "it didn't fail cleanly")
  }

  status
}

// How many ripples the driver's travel is from the true one.
pub fn travel_miss(site: Site) -> F64 {
  (F64(site.bank.travel(0)) - site.rig.motors[0].physics.travel).abs()
}

// Restarts a measured louver, and takes it through the last steps of a day, where the travel's
// error shows most.
pub fn end_day(edit site: Site, moves: Size, edit rng: random.Rng) -> Day {
  angles = steps(0.0, 80.0, 0.25 * F64(16.0).pow(rng.float()))
  site.restart()
  follow(edit site, angles.last_items(moves))
}
