// Sound motors that gain their speed quickly, and turn stiff louvers.

import ../simulator { Physics }
import ./scenarios/day { quick_day }
import ./support/site { rested_at }
import ./support/units { steps }

test "a quick motor with a stiff louver keeps in line through a day" {
  set_time_limit(120s)
  quick = Physics { ohms: 10.0, acceleration_per_amp: 40_000.0, friction_amps: 0.65 }
  (physics, step) = each(
    (Physics { ..quick, ohms: 9.0, weight_amps: 0.3 }, 0.5),
    (Physics { ..quick, friction_amps: 0.8 }, 1.0),
    (Physics { ..quick, acceleration_per_amp: 30_000.0, supply_volts: 21.0 }, 1.0),
  )

  var site = rested_at(5.0, physics, each(0..40))
  for degrees in steps(5.0, 85.0, step) { site.reaches(degrees) }
  expect site.has_arrived(85.0)
}

test "any quick motor with any stiff louver keeps in line, with few visits" (seed: u16) {
  set_time_limit(120s)
  expect quick_day(seed).visits <= 20
}

// The first is only seen to be stiff after its gain is measured. The others' pulses all end in the
// last block of the fit, so no start shows it.
test "a quick motor keeps in line though its louver's stiffness shows late, or never" {
  expect quick_day(each(1039, 14_825, 20_967, 21_348)) succeeds
}
