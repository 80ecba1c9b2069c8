import louvers { Angle, Bank, Settings }
import ../simulator { Motor, Physics }
import ./support/site { Site, new_site, site_at }

fn unhomed_at(
  degrees: F64,
  physics: Physics = Physics {},
  settings: Settings = Settings {},
) -> Site {
  new_site([Motor.new(physics, degrees * 20.0, 1)], settings)
}

test "a new louver sweeps to both stops, and has no angle until the second" {
  var site = unhomed_at(each(0.0, 33.0, 90.0), Physics { wear: 1.0 })
  site.bank.home(0)
  while site.status() is :moving {
    expect site.bank.angle(0) is none
    site.bank.home(0)  // Asking again doesn't start the sweep again.
    site.run(1)
  }

  expect site.status() == :idle and site.count().position == 0 and site.error() < 1.0
}

// Each of these once gained a ripple on every turn, and overran, since its model never calibrated.
test "a badly worn motor that's 10% slower than its settings say still homes" {
  physics = Physics { wear: 1.0, volts_per_speed: 24.0 / 595.0 }
  var site = new_site([Motor.new(physics, 900.0, each(11, 16, 22, 38))])
  site.bank.home(0)
  site.finish()
  expect site.status() == :idle and site.error() < 1.0
}

test "an obstruction on either leg of the sweep gives no position, until it's cleared" {
  var site = unhomed_at(45.0)
  site.rig.motors[0].obstruct(each(40.0, 1760.0))
  site.bank.home(0)
  site.settle()
  expect site.status() == :obstructed and site.bank.angle(0) is none

  site.rig.motors[0].clear_obstruction()
  site.bank.home(0)
  site.finish()
  expect site.count().position == 0 and site.error() < 1.0
}

test "a sweep that meets no stop gives up after a full travel" {
  var site = unhomed_at(0.0, Physics { travel: 1e9 })
  site.bank.home(0)
  site.settle()
  expect site.status() == :overran and site.rig.motors[0].position < 1920.0
}

test "a louver with a position homes to the nearer stop" {
  (degrees, end) = each((40.0, 0), (50.0, 1800))
  var site = site_at(degrees)
  site.bank.home(0)
  site.finish()
  expect site.count().reference == end and site.count().position == end
}

test "a position that's badly wrong is only mended by forgetting it" {
  var site = site_at(10.0)
  site.bank = Bank.resume(Settings {}, [Angle { degrees: 30.0, uncertainty: 0.0 }])
  site.is_checking = false  // The saved angle is wrong.
  site.bank.home(0)
  site.settle()
  expect site.status() == :obstructed and site.count().reference == 600

  site.bank.forget(0)
  site.is_checking = true
  site.bank.home(0)
  site.finish()
  expect site.count().position == 0 and site.error() < 1.0
}

test "forgetting a position during a coast doesn't spoil later moves" {
  var site = site_at(45.0)
  site.bank.move_to(0, 60.0)
  site.run(10)
  while site.bank.drive(0) is not :off { site.run(1) }
  site.bank.forget(0)
  site.bank.home(0)
  site.settle()
  site.bank.move_to(0, 20.0)
  while site.status() is :moving {
    site.run(1)
    expect site.true_degrees() < 20.5
  }
}

test "a louver homes though each of its stops is as far out as stop_play allows" {
  var site = unhomed_at(45.0, Physics { travel: 1820.0 }, Settings { stop_play: 10 })
  site.bank.home(0)
  site.settle()
  expect site.status() == :idle and site.count().reference == 0
}

type Play = Int where 1 <= it <= 20

test "a stop is known for one wherever it is within its play" (stop_play: Play) {
  set_time_limit(120s)
  (play, side) = (F64(stop_play), each(-1.0, 1.0))
  settings = Settings { travel: 300, open_degrees: 15.0, stop_play }
  var site = unhomed_at(10.0, Physics { travel: 300.0 + side * 2.0 * play }, settings)
  site.bank.home(0)
  site.settle()
  expect site.status() == :idle

  // The open stop then halts it at one edge of its play, and at the other.
  for travel in [300.0 + side * 2.0 * play, 300.0] {
    site.rig.motors[0].physics.travel = travel
    for degrees in [15.0, 10.0] {
      site.bank.move_to(0, degrees)
      site.settle()
      expect site.status() == :idle
    }
  }
}
