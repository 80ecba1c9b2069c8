// Boards whose converters read a little off zero.

import louvers { Angle }
import ../simulator { Physics }
import ./site { site_at }

const ten_seconds = 3125

fn off_by(milliamps: Int, millivolts: Int, physics: Physics = Physics {}) -> Physics {
  Physics {
    ..physics,
    offset_amps: F64(milliamps) / 1000.0,
    offset_volts: F64(millivolts) / 1000.0,
  }
}

test "a louver whose readings are off zero keeps its angle, and then moves and closes" {
  (milliamps, millivolts) = each((40, 0), (0, 300), (90, -720), (-90, 720))
  var site = site_at(45.0, off_by(milliamps, millivolts))
  site.run(ten_seconds)
  expect site.bank.angle(0) == Angle { degrees: 45.0, uncertainty: 0.2 }

  site.bank.move_to(0, 60.0)
  site.finish()
  expect site.bank.status(0) == :idle and site.true_degrees().is_near(60.0, 0.3)

  site.bank.move_to(0, 0.0)
  site.finish()
  expect site.bank.status(0) == :idle and site.true_degrees().is_near(0.0, 0.05)
}

test "a gust is counted though the readings are off zero" {
  var site = site_at(45.0, off_by(40, 300))
  site.run(each(ten_seconds, 1))
  site.rig.motors[0].physics.weight_amps = 0.8
  site.run(20)
  site.rig.motors[0].physics.weight_amps = 0.04
  site.settle()
  site.run(ten_seconds)
  expect site.true_degrees().is_near(43.0, 0.5) and site.error() <= 4.0
}
