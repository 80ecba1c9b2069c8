// Motors whose wires break, and are mended.

import random
import ../simulator { Motor, Physics }
import ./support/motors { random_physics }
import ./support/site { Site, site_at, site_of }
import ./support/units { blocks_in }

// A broken wire hides a coast from the driver, so this waits until the louver is truly still.
fn Site.coast_out(edit self) {
  @run_until(site => not site.is_moving() and site.rig.motors[0].speed == 0.0)
}

test "a louver with a broken wire keeps its angle, and moves again once it's mended" {
  (degrees, target) = each((45.0, 70.0), (5.0, 0.0))
  var site = site_at(degrees)
  site.rig.motors[0].is_connected = false
  site.bank.move_to(0, target)
  site.settle()
  expect site.status() == :no_ripples and site.error() == 0.0

  site.rig.motors[0].is_connected = true
  site.bank.move_to(0, target)
  site.settle()
  expect site.status() == :idle and site.true_degrees().is_near(target, 0.2)
}

test "the uncertainty covers a coast that a broken wire hid" {
  var site = site_at(45.0)
  site.bank.move_to(0, 60.0)
  site.run(10)
  while site.bank.drive(0) is not :off { site.run(1) }
  site.rig.motors[0].is_connected = false
  site.coast_out()
  expect site.status() == :no_ripples and site.error() <= F64(site.count().uncertainty)
}

// No motor coasts further than this, in ripples.
fn longest_coast(physics: Physics) -> F64 {
  speed = physics.supply_volts / physics.volts_per_speed
  slowing = physics.acceleration_per_amp * (physics.friction_amps - physics.weight_amps)
  speed * speed / (2.0 * slowing)
}

test "wherever a wire breaks, the louver finds its way once it's mended" (seed: u16) {
  set_time_limit(120s)
  var rng = random.new(seed)
  start = 1800.0 * rng.float()
  physics = random_physics(0.0, edit rng)
  var site = site_of([Motor.new(physics, start, seed)])
  site.bank.move_to(0, (start / 20.0 + 30.0 * (2.0 * rng.float() - 1.0).powi(3)).clamp(0.0, 90.0))
  site.run(rng.below(each(10, 100)))
  site.rig.motors[0].is_connected = false
  site.is_checking = false  // A coast is hidden until the next move ends as `no_ripples`.
  site.coast_out()
  expect site.status() is (:idle | :no_ripples)

  // A wire that breaks in a coast can't be noticed until the motor is next driven.
  target = if site.true_degrees() < 45.0 { 60.0 } else { 30.0 }
  before = site.count().position
  for _ in 0..=rng.below(3) {
    site.bank.move_to(0, target)
    site.settle()
    expect site.status() == :no_ripples and site.error() <= F64(site.count().uncertainty)

    // A ripple that was overdue when the wire broke may still be entered.
    expect (site.count().position - before).abs() <= 1
  }

  // Nothing shows how far it coasted, so a longer coast can put its stop outside the window.
  if longest_coast(physics) > 60.0 { return }
  site.is_checking = true
  site.rig.motors[0].is_connected = true
  site.bank.move_to(0, target)
  site.settle()
  expect site.status() == :idle and site.true_degrees().is_near(target, 1.5)
}

test "a broken wire stops the drive, and the uncertainty covers what was wrongly inferred" {
  var site = site_at(10.0)
  site.bank.move_to(0, 80.0)
  site.run(each(0, 100))
  site.rig.motors[0].is_connected = false
  site.settle()
  expect site.status() == :no_ripples
  expect site.error() <= F64(site.count().uncertainty)
}

test "a small step ends in a fault if its motor's wire is broken" {
  var site = site_at(45.0)
  site.rig.motors[0].is_connected = false
  site.bank.move_to(0, each(45.25, 46.0, 44.0))
  site.run(blocks_in(5s))
  expect site.status() == :no_ripples and site.bank.drive(0) == :off
  expect site.error() <= F64(site.count().uncertainty)
}
