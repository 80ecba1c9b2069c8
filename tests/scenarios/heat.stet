// Runs a louver for hours, while its readings drift with the day's heat.

import louvers { Settings }
import random
import ../support/motors { random_physics }
import ../support/site { Site, site_at }
import ./day { step_to }

// While a louver rests, only one block in this many is simulated.
const repeats = 50

// Fails if the louver doesn't keep its count.
pub fn rest_for(edit site: Site, hours: F64) {
  until = site.hours + hours

  // It may have to spring back from a stop first.
  site.run(20)
  before = site.bank.count(0)
  while site.hours < until {
    site.run(1)
    site.repeat_block(repeats - 1)
  }

  site.check(site.bank.count(0) == before, "its count changed while it stood still")
}

// Any sound motor, with any errors in its readings, which drift either way at up to the limit. It
// rests for `pause` hours between its moves.
pub fn drifting_day(seed: Int, settings: Settings, hours: F64, pause: F64) {
  var rng = random.new(seed)
  var physics = random_physics(0.0, edit rng)
  physics.offset_amps = 0.18 * rng.float() - 0.09
  physics.offset_volts = 1.44 * rng.float() - 0.72
  var site = site_at(90.0 * rng.float(), physics, seed, settings)
  site.warming.amps_rate = (0.06 * rng.float() - 0.03).clamp(-0.01, 0.01)
  site.warming.volts_rate = (0.06 * rng.float() - 0.03).clamp(-0.01, 0.01)
  while site.hours < hours {
    reach = if rng.chance(0.7) { 2.0 } else { 90.0 }
    step_to(edit site, (site.true_degrees() + reach * (2.0 * rng.float() - 1.0)).clamp(0.0, 90.0))
    if pause > 0.0 { rest_for(edit site, pause) }
  }
}
