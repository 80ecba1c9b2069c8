// Simulated rows that are so long that a louver waits over 4 seconds for its turn.

import louvers { Settings }
import ../simulator { Motor, Physics }
import ./support/site { Site, site_of }
import ./support/units { blocks_in }

// The louvers start one at a time, and have just been sent from 45° to 60°.
fn long_row(motors: Size, physics: Physics = Physics {}) -> Site {
  row = List.filled_by(motors, seed => Motor.new(physics, 900.0, seed))
  var site = site_of(row, Settings { most_starts: 1 })
  site.run(100)
  for motor in 0..motors { site.bank.move_to(motor, 60.0) }
  site
}

fn Site.count_late(edit self) -> Int {
  @settle()
  List.filled_by(@bank.size(), motor => @has_arrived(60.0, motor)).count(arrived => not arrived)
}

test "a short gust doesn't end the moves of louvers that are waiting for their turn" {
  set_time_limit(120s)
  var site = long_row(96)
  site.run(1313)
  for edit motor in site.rig.motors { motor.physics.weight_amps = 0.5 }
  site.run(31)
  for edit motor in site.rig.motors { motor.physics.weight_amps = Physics {}.weight_amps }
  expect site.count_late() == 0
}

test "noise in the voltage doesn't end the moves of louvers that are waiting for their turn" {
  set_time_limit(120s)
  var site = long_row(120, Physics { noise_volts: 0.4 })
  expect site.count_late() == 0
}

test "a held louver that the wind keeps rocking ends as not_still, and is never started" {
  set_time_limit(120s)
  var site = long_row(96)
  for block in 0..=blocks_in(4s) {
    expect site.bank.status(95) == :moving
    site.rig.motors[95].physics.weight_amps = if block / 10 % 2 == 0 { 1.0 } else { -1.0 }
    site.run(1)
    expect site.bank.drive(95) == :off
  }

  expect site.bank.status(95) == :not_still
}
