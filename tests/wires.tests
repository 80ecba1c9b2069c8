// Motors whose wires break, and are mended.

import random
import ../simulator { Motor }
import ./site { site_at, site_of }
import ./wander { random_physics }

test "a louver with a broken wire keeps its angle, and moves again once it's mended" {
  (degrees, target) = each((45.0, 70.0), (5.0, 0.0))
  var site = site_at(degrees)
  site.rig.motors[0].is_connected = false
  site.bank.move_to(0, target)
  site.settle()
  expect site.bank.status(0) == :no_ripples and site.error() == 0.0

  site.rig.motors[0].is_connected = true
  site.bank.move_to(0, target)
  site.settle()
  expect site.bank.status(0) == :idle and site.true_degrees().is_near(target, 0.2)
}

test "the uncertainty covers a coast that a broken wire hid" {
  var site = site_at(45.0)
  site.bank.move_to(0, 60.0)
  site.run(10)
  while site.bank.drive(0) is not :off { site.run(1) }
  site.rig.motors[0].is_connected = false
  site.settle()
  expect site.bank.status(0) == :no_ripples and site.error() <= F64(site.count().uncertainty)
}

test "wherever a wire breaks, the louver finds its way once it's mended" (seed: u16) {
  set_time_limit(120s)
  var rng = random.new(seed)
  start = 1800.0 * rng.float()
  var site = site_of([Motor.new(random_physics(0.0, edit rng), start, seed)])
  target = (start / 20.0 + 30.0 * (2.0 * rng.float() - 1.0).powi(3)).clamp(0.0, 90.0)
  site.bank.move_to(0, target)
  site.run(rng.below(each(10, 100)))
  site.rig.motors[0].is_connected = false
  site.settle()

  // The caller tries again, a few times.
  for _ in 0..rng.below(3) {
    before = site.count().position
    site.bank.move_to(0, target)
    site.settle()
    expect site.count().position == before
  }

  expect site.bank.status(0) is (:idle | :no_ripples)
  expect site.error() <= F64(site.count().uncertainty)

  site.rig.motors[0].is_connected = true
  site.bank.move_to(0, target)
  site.settle()
  expect site.bank.status(0) == :idle and site.true_degrees().is_near(target, 1.5)
}
