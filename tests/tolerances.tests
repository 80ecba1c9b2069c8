// Sound motors at the edges of what their settings allow, before anything has been measured.

import ../simulator { Motor, Physics }
import ./site { site_of }

test "a cold, fast motor with some friction arrives on its first move, and so does a hot, slow one" {
  (ohms, free_speed, supply_volts) = each((5.7, 730.0, 24.0), (10.3, 590.0, 21.0))
  physics = Physics {
    ohms,
    volts_per_speed: 24.0 / free_speed,
    supply_volts,
    friction_amps: 0.6,
    acceleration_per_amp: 25_000.0,
  }

  var site = site_of([Motor.new(physics, each(900.0, 900.4), 1)])
  site.bank.move_to(0, 60.0)
  site.settle()
  expect site.bank.status(0) == :idle and site.true_degrees().is_near(60.0, 0.3)
}
