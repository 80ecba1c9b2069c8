// Moves that go by way of an end stop, since the count may have drifted.

import louvers { Angle, Bank, Settings }
import ./support/site { Site, site_at }

// A louver whose saved angle is right, but too uncertain to go on from.
fn doubtful_site(degrees: F64) -> Site {
  var site = site_at(degrees)
  site.bank = Bank.resume(Settings {}, [Angle { degrees, uncertainty: 2.0 }])
  site
}

test "a doubtful louver goes by way of the nearer stop, and is moving until it's at its angle" {
  (degrees, end) = each((40.0, 0), (50.0, 1800))
  var site = doubtful_site(degrees)
  site.bank.move_to(0, 45.0)
  site.finish()
  expect site.status() == :idle and site.count().reference == end
  expect site.true_degrees().is_near(45.0, 0.2)
}

test "a visit carries on while the angle keeps changing" {
  var site = doubtful_site(10.0)
  site.bank.move_to(0, 11.0)
  site.run(5)
  var angle = 11.0
  while site.true_degrees() > 0.0 {
    expect site.bank.drive(0) == :closing
    angle += 0.05
    site.bank.move_to(0, angle)
    site.run(1)
  }

  site.finish()
  expect site.count().reference == 0 and site.true_degrees().is_near(angle, 0.2)
}

test "a visit that's stopped is made on the next move" {
  var site = doubtful_site(20.0)
  site.bank.move_to(0, 21.0)
  site.run(50)
  site.bank.stop(0)
  site.settle()
  expect site.count().reference == 400
  site.bank.move_to(0, 21.0)
  site.finish()
  expect site.count().reference == 0 and site.true_degrees().is_near(21.0, 0.2)
}

test "a visit that's obstructed is a fault, and the next move visits the other stop" {
  (degrees, blocked_at, other_end) = each((60.0, 1500.0, 0), (30.0, 300.0, 1800))
  var site = doubtful_site(degrees)
  site.rig.motors[0].obstruct(blocked_at)
  site.bank.move_to(0, 45.0)
  site.settle()
  expect site.status() == :obstructed and F64(site.count().reference) == degrees * 20.0

  site.bank.move_to(0, 45.0)
  site.finish()
  expect site.status() == :idle and site.count().reference == other_end
  expect site.true_degrees().is_near(45.0, 0.2)
}

test "ten long moves need no visit" {
  var site = site_at(45.0)
  for move in 0..10 {
    site.bank.move_to(0, if move % 2 == 0 { 70.0 } else { 20.0 })
    site.finish()
  }

  expect site.count().reference == 900 and site.error() < 4.0
}
