// Louvers that are started with a travel of their own.

import louvers { Angle, Bank, Refusal, Saved, Settings }
import random
import ../simulator { Motor, Physics }
import ./scenarios/day { follow }
import ./support/motors { random_physics }
import ./support/site { Site, new_site }
import ./support/units { steps }

fn site_from(saved: Saved, true_travel: F64, share: F64) -> Site {
  var site = new_site([Motor.new(Physics { travel: true_travel }, share * true_travel, 1)])
  site.bank = Bank.restore(Settings {}, [saved])
  site
}

test "a louver has the nominal travel unless it's given another" {
  expect Bank.new(Settings {}, 1).travel(0) == 1800
  expect Bank.resume(Settings { travel: 2000 }, [none]).travel(0) == 2000
  bank = Bank.restore(Settings {}, [Saved { travel: 1710 }, Saved { travel: 1890 }])
  expect bank.travel(0) == 1710 and bank.travel(1) == 1890 and bank.angle(0) is none
}

test "a travel that isn't allowed is refused, and so is an error that makes no sense" {
  saved = each(
    Saved { travel: 1709 },
    Saved { travel: 1891 },
    Saved { travel: Int.min_value() },
    Saved { travel: 1800, travel_error: -1 },
    Saved { travel: 1800, travel_error: 1801 },
  )

  expect Bank.restore(Settings {}, [saved]) fails Refusal.travel_out_of_range
}

test "a louver homes by a travel that's supplied, if it's within its error" {
  var site = site_from(Saved { travel: 1850 }, each(1844.0, 1850.0, 1856.0), 0.5)
  site.bank.home(0)
  site.finish()
  expect site.status() == :idle and site.count().position == 0 and site.error() < 1.0
  site.reaches(45.0)
  site.reaches_stop(90.0)
  expect site.count().position == 1850 and site.degrees() == 90.0
}

test "an angle is in proportion to the louver's own travel, and covers that travel's error" {
  saved = Saved { travel: 1730, angle: Angle { degrees: 45.0, uncertainty: 0.0 } }
  site = site_from(saved, 1730.0, 0.5)
  expect site.count().position == 865 and site.count().uncertainty == 10 and site.degrees() == 45.0
}

test "a louver overruns by its own travel, and keeps that travel" {
  travel = each(1710, 1890)
  var site = site_from(Saved { travel, angle: Angle { degrees: 0.0, uncertainty: 0.0 } }, 1e9, 0.0)
  site.is_checking = false  // Its shaft is broken.
  site.bank.move_to(0, 90.0)
  site.finish()
  expect site.status() == :overran and site.bank.travel(0) == travel
  expect site.rig.motors[0].position.is_near(F64(travel + 62), 4.0)
}

test "a sound louver keeps in line, though its travel is as far out as its error allows" (
  seed: u16,
) {
  set_time_limit(120s)
  var rng = random.new(seed)
  (travel, travel_error) = (rng.between(1710, 1890), rng.below(7))
  var physics = random_physics(0.0, edit rng)
  physics.travel = F64(travel + if rng.chance(0.5) { travel_error } else { -travel_error })
  var site = new_site([Motor.new(physics, 0.0, seed)])
  angle = Angle { degrees: 0.0, uncertainty: 0.0 }
  site.bank = Bank.restore(Settings {}, [Saved { travel, travel_error, angle }])
  expect follow(edit site, steps(70.0, 85.0, 0.5 + rng.float())) succeeds
}
