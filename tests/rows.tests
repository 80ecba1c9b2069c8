// Simulated rows that are so long that a louver waits over 4 seconds for its turn.

import louvers { Angle, Bank, Settings }
import ../simulator { Motor, Physics, Rig }
import ./support/units { blocks_in }
import ./trial { Trial }

// The louvers start one at a time, and have just been sent from 45° to 60°.
fn long_row(motors: Size, physics: Physics = Physics {}) -> Trial {
  settings = Settings { most_starts: 1 }
  saved = List.filled(motors, some(Angle { degrees: 45.0, uncertainty: 0.2 }))
  rig = Rig.new(List.filled_by(motors, seed => Motor.new(physics, 900.0, seed)))
  var trial = Trial { bank: Bank.resume(settings, saved), rig, settings }
  trial.run(100)
  for motor in 0..motors { trial.bank.move_to(motor, 60.0) }
  trial
}

fn Trial.count_late(edit self) -> Int {
  _ = @settle()
  List.filled_by(@bank.size(), motor => @has_arrived(60.0, motor)).count(arrived => not arrived)
}

test "a short gust doesn't end the moves of louvers that are waiting for their turn" {
  set_time_limit(120s)
  var trial = long_row(96)
  trial.run(1313)
  for edit motor in trial.rig.motors { motor.physics.weight_amps = 0.5 }
  trial.run(31)
  for edit motor in trial.rig.motors { motor.physics.weight_amps = Physics {}.weight_amps }
  expect trial.count_late() == 0
}

test "nor does noise in the voltage" {
  set_time_limit(120s)
  var trial = long_row(120, Physics { noise_volts: 0.4 })
  expect trial.count_late() == 0
}

test "one that the wind keeps rocking ends as not_still after 4 seconds, and is never started" {
  set_time_limit(120s)
  var trial = long_row(96)
  for block in 0..=blocks_in(4s) {
    expect trial.bank.status(95) == :moving
    trial.rig.motors[95].physics.weight_amps = if block / 10 % 2 == 0 { 1.0 } else { -1.0 }
    trial.run(1)
    expect trial.bank.drive(95) == :off
  }

  expect trial.bank.status(95) == :not_still
}
