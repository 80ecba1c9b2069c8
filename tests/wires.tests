// Motors whose wires break, and are mended.

import ./site { site_at }

test "a louver with a broken wire keeps its angle, and moves again once it's mended" {
  (degrees, target) = each((45.0, 70.0), (5.0, 0.0))
  var site = site_at(degrees)
  site.rig.motors[0].is_connected = false
  site.bank.move_to(0, target)
  site.settle()
  expect site.bank.status(0) == :no_ripples and site.error() == 0.0

  site.rig.motors[0].is_connected = true
  site.bank.move_to(0, target)
  site.settle()
  expect site.bank.status(0) == :idle and site.true_degrees().is_near(target, 0.2)
}

test "the uncertainty covers a coast that a broken wire hid" {
  var site = site_at(45.0)
  site.bank.move_to(0, 60.0)
  site.run(10)
  while site.bank.drive(0) is not :off { site.run(1) }
  site.rig.motors[0].is_connected = false
  site.settle()
  expect site.bank.status(0) == :no_ripples and site.error() <= F64(site.count().uncertainty)
}
