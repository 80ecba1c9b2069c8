// Louvers that home, with a position or without, and whatever their true travels are.

import louvers { Angle, Bank, Saved, Settings }
import random
import ../simulator { Motor, Physics }
import ./scenarios/homing { home_any }
import ./support/motors { random_physics }
import ./support/site { Site, new_site, site_at }

fn unhomed_at(
  degrees: F64,
  physics: Physics = Physics {},
  settings: Settings = Settings {},
) -> Site {
  new_site([Motor.new(physics, degrees * 20.0, 1)], settings)
}

test "a new louver sweeps to both stops, and has no angle until the second" {
  var site = unhomed_at(each(0.0, 33.0, 90.0), Physics { wear: 1.0 })
  site.bank.home(0)
  while site.status() is :moving {
    expect site.bank.angle(0) is none
    site.bank.home(0)  // Asking again doesn't start the sweep again.
    site.run(1)
  }

  expect site.status() == :idle and site.count().position == 0 and site.error() < 1.0
}

// Each of these once gained a ripple on every turn, and overran, since its model never calibrated.
test "a badly worn motor that's 10% slower than its settings say still homes" {
  physics = Physics { wear: 1.0, volts_per_speed: 24.0 / 595.0 }
  var site = new_site([Motor.new(physics, 900.0, each(11, 16, 22, 38))])
  site.bank.home(0)
  site.finish()
  expect site.status() == :idle and site.error() < 1.0
}

test "an obstruction on either leg of the sweep gives no position, until it's cleared" {
  var site = unhomed_at(45.0)
  site.rig.motors[0].obstruct(each(40.0, 1760.0))
  site.bank.home(0)
  site.settle()
  expect site.status() == :obstructed and site.bank.angle(0) is none

  site.rig.motors[0].clear_obstruction()
  site.bank.home(0)
  site.finish()
  expect site.count().position == 0 and site.error() < 1.0
}

test "a sweep that meets no stop gives up after a full travel" {
  var site = unhomed_at(0.0, Physics { travel: 1e9 })
  site.bank.home(0)
  site.settle()
  expect site.status() == :overran and site.rig.motors[0].position < 1920.0
}

test "a louver with a position homes to the nearer stop" {
  (degrees, end) = each((40.0, 0), (50.0, 1800))
  var site = site_at(degrees)
  site.bank.home(0)
  site.finish()
  expect site.count().reference == end and site.count().position == end
}

test "a position that's badly wrong is only mended by forgetting it" {
  var site = site_at(10.0)
  site.bank = Bank.resume(Settings {}, [Angle { degrees: 30.0, uncertainty: 0.0 }])
  site.is_checking = false  // The saved angle is wrong.
  site.bank.home(0)
  site.settle()
  expect site.status() == :obstructed and site.count().reference == 600

  site.bank.forget(0)
  site.is_checking = true
  site.bank.home(0)
  site.finish()
  expect site.count().position == 0 and site.error() < 1.0
}

test "forgetting a position during a coast doesn't spoil later moves" {
  var site = site_at(45.0)
  site.bank.move_to(0, 60.0)
  site.run(10)
  while site.bank.drive(0) is not :off { site.run(1) }
  site.bank.forget(0)
  site.bank.home(0)
  site.settle()
  site.bank.move_to(0, 20.0)
  while site.status() is :moving {
    site.run(1)
    expect site.true_degrees() < 20.5
  }
}

test "a louver homes though each of its stops is as far out as stop_play allows" {
  var site = unhomed_at(45.0, Physics { travel: 1820.0 }, Settings { stop_play: 10 })
  site.bank.home(0)
  site.settle()
  expect site.status() == :idle and site.count().reference == 0
}

type Play = Int where 1 <= it <= 20

test "a stop is known for one wherever it is within its play" (stop_play: Play) {
  set_time_limit(120s)
  (play, side) = (F64(stop_play), each(-1.0, 1.0))
  settings = Settings { travel: 300, open_degrees: 15.0, stop_play }
  var site = unhomed_at(10.0, Physics { travel: 300.0 + side * 2.0 * play }, settings)
  site.bank.home(0)
  site.settle()
  expect site.status() == :idle

  // The open stop then halts it at one edge of its play, and at the other.
  for travel in [300.0 + side * 2.0 * play, 300.0] {
    site.rig.motors[0].physics.travel = travel
    for degrees in [15.0, 10.0] {
      site.bank.move_to(0, degrees)
      site.settle()
      expect site.status() == :idle
    }
  }
}

fn unhomed_with(wear: F64, travel: F64, seed: Int) -> Site {
  new_site([Motor.new(Physics { wear, travel }, 700.0, seed)])
}

// It may fail to home, or lose its position on the way, but it's never outside its uncertainty.
fn Site.homes_and_moves(edit self) {
  _ = @home()
  for degrees in [85.0, 90.0, 0.0] {
    if @has_position() { _ = @send_to(degrees) }
  }

  @restart()
  @run(5)
  if @has_position() { _ = @send_to(85.0) }
}

test "a worn louver that homes with another travel stays within its uncertainty" {
  set_time_limit(120s)
  (wear, travel) = each((0.5, 1750.0), (0.5, 1850.0), (0.3, 1780.0))
  var site = unhomed_with(wear, travel, each(0..100))
  site.homes_and_moves()
}

test "a worn louver that homes after a failed measurement stays within its uncertainty" {
  set_time_limit(120s)
  var site = unhomed_with(0.5, 1750.0, each(0..100))
  if site.measure() is :idle { return }
  expect not site.has_position()
  site.homes_and_moves()
}

test "a worn louver with the nominal travel homes, and is in line" {
  set_time_limit(120s)
  var site = unhomed_with(0.5, 1800.0, each(0..100))
  expect site.home() == :idle
  site.reaches(85.0)
}

test "a sound louver whose travel is far from the nominal one doesn't home" {
  var site = unhomed_with(0.0, 1750.0, 0)
  expect site.home() == :obstructed and not site.has_position()
}

test "a sound louver with the nominal travel homes with no error in it" (seed: u16) {
  var rng = random.new(seed)
  var site = new_site([Motor.new(random_physics(0.0, edit rng), 700.0, seed)])
  expect site.home() == :idle and site.bank.save(0).travel_error == 0
}

test "a sound louver that's a little off the nominal travel homes, and allows for the difference" {
  travel = each(1787.0, 1790.0, 1794.0, 1806.0)
  var site = unhomed_with(0.0, travel, 0)
  expect site.home() == :idle
  expect 0.0 <= F64(site.bank.save(0).travel_error) - (travel - 1800.0).abs() <= 6.0
  site.homes_and_moves()
}

// Each counts 5 ripples over the nominal travel, and is just outside what a stop covers.
test "a sound louver whose sweep is just too long for a stop to cover gets a travel error" {
  expect home_any(each(2007, 2221), 0.0)
}

test "the error that homing gives a travel stays until the louver is measured" {
  var site = unhomed_with(0.0, 1790.0, 0)
  expect site.home() == :idle
  homed = site.travel_and_error()
  expect homed is (1800, 12 | 13)

  expect site.home() == :idle and site.travel_and_error() == homed
  site.bank.forget(0)
  expect site.home() == :idle and site.travel_and_error() == homed
  site.restart()
  expect site.travel_and_error() == homed

  expect site.measure() == :idle and site.travel_and_error() is (1791 | 1792, 6 | 7)
}

fn Site.travel_and_error(self) -> (Int, Int) {
  saved = @bank.save(0)
  (saved.travel, saved.travel_error)
}

test "homing leaves a travel that was supplied as it is, however worn the motor" {
  var site = unhomed_with(1.0, 1750.0, 3)
  site.bank = Bank.restore(Settings {}, [Saved { travel: 1750 }])
  expect site.home() == :idle and site.bank.save(0).travel_error == 6
}

test "any louver that homes stays within its uncertainty, whatever its wear and travel" (
  seed: u16,
) {
  set_time_limit(120s)
  _ = home_any(seed, each(0.0, 0.3, 1.0))
}
