// Single moves, and what's counted on the way.

import louvers { Angle, Bank, Settings }
import ../simulator { Motor, Physics }
import ./scenarios/wander { wander }
import ./support/site { site_at, site_of }

test "a louver coasts to the angle that it's given, near or far" {
  var site = site_at(45.0)
  target = each(10.0, 44.0, 45.3, 47.0, 80.0)
  site.bank.move_to(0, target)
  site.settle()
  expect site.status() == :idle and site.bank.drive(0) == :off
  expect site.true_degrees().is_near(target, 0.2)
}

test "a long move is mostly observed, and its start and its coast are inferred" {
  var site = site_at(10.0)
  site.bank.move_to(0, 70.0)
  site.settle()
  count = site.count()
  expect count.reference == 200 and count.observed > 1140 and 25 < count.inferred < 60
  expect count.uncertainty <= 10
}

test "worn, hot and cold motors line up" {
  var site = site_of([
    Motor.new(Physics { wear: 1.0 }, 100.0, 1),
    Motor.new(Physics { wear: 0.5, ohms: 10.0, volts_per_speed: 24.0 / 720.0 }, 400.0, 2),
    Motor.new(Physics { wear: 0.5, ohms: 6.0, volts_per_speed: 24.0 / 600.0 }, 1700.0, 3),
  ])

  for motor in 0..3 { site.bank.move_to(motor, 50.0) }
  site.settle()
  for motor in 0..3 { expect site.true_degrees(motor).is_near(50.0, 0.3) }
}

test "a louver that's sent back comes to rest before it reverses" {
  var site = site_at(45.0)
  site.bank.move_to(0, 80.0)
  site.run(100)
  site.bank.move_to(0, 40.0)
  while site.bank.drive(0) is not :closing { site.run(1) }
  expect site.rig.motors[0].speed == 0.0
  site.settle()
  expect site.true_degrees().is_near(40.0, 0.2)
}

test "a stop cuts the power at once, and the coast is counted" {
  var site = site_at(45.0)
  site.bank.move_to(0, 80.0)
  site.run(100)
  site.bank.stop(0)
  before = site.count().position
  expect site.bank.drive(0) == :off
  site.settle()
  expect site.count().position - before > 20 and site.error() < 2.0
}

test "a move is refused if the angle is out of range or the position is unknown" {
  var bank = Bank.resume(Settings {}, [Angle { degrees: 5.0, uncertainty: 1.0 }, none])
  expect bank.move_to(0, each(-0.01, 90.01, F64.nan())) fails :angle_out_of_range
  expect bank.move_to(1, 45.0) fails :position_unknown
  expect bank.status(0) == :idle and bank.status(1) == :idle and bank.angle(1) is none
}

test "a sound motor has no faults, and stays within a few ripples" {
  outcome = wander(each(1, 2, 3), 0.0, 10)
  expect outcome.moves == 10 and outcome.faults == 0
  expect outcome.error / 10.0 < 3.0 and outcome.uncertainty / 10 < 40
}

test "a gust that turns an idle louver is counted" {
  var site = site_at(45.0)
  site.rig.motors[0].physics.weight_amps = 0.8
  site.run(20)
  site.rig.motors[0].physics.weight_amps = 0.04
  site.settle()
  expect site.true_degrees() < 44.0 and site.error() < 2.0
}
