// Louvers that meet an end stop or an obstruction, or run past where the stop should be.

import louvers { Angle, Bank, Count, Settings }
import random
import ../simulator { Motor, Physics }
import ./support/motors { random_physics }
import ./support/site { Site, site_at, site_of }

test "an end stop becomes the reference, and takes away the doubt" {
  var site = site_at(45.0, Physics { wear: 1.0, ohms: each(6.0, 10.0) })
  site.bank.move_to(0, 30.0)
  site.settle()
  expect site.count().uncertainty > 4
  end = each(0, 1800)
  site.bank.move_to(0, F64(end) / 20.0)
  site.finish()
  expect site.status() == :idle and site.bank.drive(0) == :off
  expect site.count()
    == Count { position: end, reference: end, observed: 0, inferred: 0, uncertainty: 4 }
  expect site.error() < 1.0
}

test "a louver that's already at a stop can be sent to it again" {
  var site = site_at(0.0, Physics { ohms: each(5.8, 10.2) })
  for _ in 0..3 {
    site.bank.move_to(0, 0.0)
    site.finish()
    expect site.status() == :idle and site.count().position == 0
  }
}

test "a stall far from the end is an obstruction, and the position is kept" {
  var site = site_at(45.0)
  blocked_at = each(901.0, 1000.0, 1770.0)
  site.rig.motors[0].obstruct(blocked_at)
  site.bank.move_to(0, 90.0)
  site.settle()
  expect site.status() == :obstructed
  expect site.count().reference == 900 and site.error() < 4.0

  // It stays off until it's told to move, even once the way is clear.
  site.rig.motors[0].clear_obstruction()
  site.run(200)
  expect site.bank.drive(0) == :off and site.rig.motors[0].position.is_near(blocked_at, 1.0)
  site.bank.move_to(0, 90.0)
  site.settle()
  expect site.status() == :idle and site.count().reference == 1800
}

test "a stalled motor is switched off within 70 ms" {
  var site = site_at(45.0, Physics { wear: 1.0, ohms: each(5.8, 10.2) })
  site.rig.motors[0].obstruct(1100.0)
  site.bank.move_to(0, 80.0)
  while site.rig.motors[0].position < 1100.0 { site.run(1) }
  site.run(21)
  expect site.bank.drive(0) == :off
}

test "however uncertain a louver is, a stall outside the window resets nothing" {
  var site = site_at(10.0)
  site.bank = Bank.resume(Settings {}, [Angle { degrees: 10.0, uncertainty: 90.0 }])
  site.rig.motors[0].obstruct(70.0)
  site.bank.move_to(0, 0.0)
  site.settle()
  expect site.status() == :obstructed and site.count().reference == 200
}

test "a louver that meets a stop early takes it as the reference, and goes on to its angle" {
  var site = site_at(10.0)

  // The first is doubtful enough to visit the stop, and the second meets it by surprise.
  (degrees, uncertainty) = each((12.5, 3.0), (11.2, 1.25))
  site.bank = Bank.resume(Settings {}, [Angle { degrees, uncertainty }])
  site.bank.move_to(0, 1.0)
  site.settle()
  expect site.count().reference == 0 and site.true_degrees().is_near(1.0, 0.2)
}

test "a stiff louver that still turns isn't obstructed" {
  var site = site_at(45.0, Physics { friction_amps: 1.8 })
  site.bank.move_to(0, 60.0)
  site.settle()
  expect site.status() == :idle and site.true_degrees().is_near(60.0, 0.3)
}

test "a motor that stops for lack of supply isn't taken to be at its end stop" {
  var site = site_at(0.2, Physics { supply_volts: each(0.0, 2.0) })
  site.bank.move_to(0, 0.0)
  site.settle()
  expect site.status() == :no_ripples and site.count().reference == 4
}

test "a louver that runs past its end is stopped, and its position is lost" {
  var site = site_at(80.0, Physics { travel: 1e9 })
  site.is_checking = false  // Its shaft is broken.
  site.bank.move_to(0, 90.0)
  site.settle()
  expect site.status() == :overran and site.bank.angle(0) is none
}

test "the real stop mends a false one" {
  (degrees, thing, end) = each((10.0, 2.5, 0.0), (80.0, 87.5, 90.0))
  var site = site_at(degrees)
  site.bank = Bank.resume(Settings {}, [Angle { degrees, uncertainty: 3.0 }])
  site.rig.motors[0].obstruct(thing * 20.0)
  site.is_checking = false  // The thing passes for the stop.
  expect site.send_to(end) == :idle

  site.rig.motors[0].clear_obstruction()
  expect site.send_to(45.0) == :idle
  site.reaches_stop(end)
  site.is_checking = true
  site.reaches(45.0)
}

fn saved_as_halfway(true_degrees: F64) -> Site {
  var site = site_at(true_degrees)
  site.bank = Bank.resume(Settings {}, [Angle { degrees: 45.0, uncertainty: 0.2 }])
  site.is_checking = false  // The saved angle is wrong.
  site
}

test "a wrongly saved louver knows its stop if it comes a little late, but not early or far late" {
  var late = saved_as_halfway(47.0), early = saved_as_halfway(43.0), far = saved_as_halfway(50.0)
  late.reaches_stop(0.0)
  expect early.send_to(0.0) == :obstructed and early.degrees().is_near(2.0, 0.2)
  expect far.send_to(0.0) == :overran
}

// In ripples. The rest of the window is left for the error in the count.
type Lateness = Int where 0 <= it <= 50

test "any sound motor takes a stop that comes late for the stop" (seed: u16, late_by: Lateness) {
  var rng = random.new(seed)
  (degrees, end, inward) = each((5.0, 0.0, 1), (85.0, 90.0, -1))
  position = degrees * 20.0 + F64(inward * late_by)
  var site = site_of([Motor.new(random_physics(0.0, edit rng), position, seed)])
  site.bank = Bank.resume(Settings {}, [Angle { degrees, uncertainty: 0.2 }])
  site.is_checking = false  // The saved angle is wrong.
  site.reaches_stop(end)
}
