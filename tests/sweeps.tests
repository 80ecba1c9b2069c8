// Louvers that are homed without having been measured, whatever their travels are.

import louvers { Bank, Saved, Settings }
import random
import ../simulator { Motor, Physics }
import ./scenarios/homing { home_any }
import ./support/motors { random_physics }
import ./support/site { Site, new_site }

fn unmeasured(wear: F64, travel: F64, seed: Int) -> Site {
  new_site([Motor.new(Physics { wear, travel }, 700.0, seed)])
}

// It may fail to home, or lose its position on the way, but it's never outside its uncertainty.
fn Site.homes_and_moves(edit self) {
  _ = @home()
  for degrees in [85.0, 90.0, 0.0] {
    if @has_position() { _ = @send_to(degrees) }
  }

  @restart()
  @run(5)
  if @has_position() { _ = @send_to(85.0) }
}

test "a worn louver that homes with another travel stays within its uncertainty" {
  set_time_limit(120s)
  (wear, travel) = each((0.5, 1750.0), (0.5, 1850.0), (0.3, 1780.0))
  var site = unmeasured(wear, travel, each(0..100))
  site.homes_and_moves()
}

test "a worn louver that homes after a failed measurement stays within its uncertainty" {
  set_time_limit(120s)
  var site = unmeasured(0.5, 1750.0, each(0..100))
  if site.measure() is :idle { return }
  expect not site.has_position()
  site.homes_and_moves()
}

test "a worn louver with the nominal travel homes, and is in line" {
  set_time_limit(120s)
  var site = unmeasured(0.5, 1800.0, each(0..100))
  expect site.home() == :idle
  site.reaches(85.0)
}

test "a sound louver whose travel is far from the nominal one doesn't home" {
  var site = unmeasured(0.0, 1750.0, 0)
  expect site.home() == :obstructed and not site.has_position()
}

test "a sound louver with the nominal travel homes with no error in it" (seed: u16) {
  var rng = random.new(seed)
  var site = new_site([Motor.new(random_physics(0.0, edit rng), 700.0, seed)])
  expect site.home() == :idle and site.bank.save(0).travel_error == 0
}

test "a sound louver that's a little off the nominal travel homes, and allows for the difference" {
  travel = each(1787.0, 1790.0, 1794.0, 1806.0)
  var site = unmeasured(0.0, travel, 0)
  expect site.home() == :idle
  expect 0.0 <= F64(site.bank.save(0).travel_error) - (travel - 1800.0).abs() <= 6.0
  site.homes_and_moves()
}

// Each counts 5 ripples over the nominal travel, and is just outside what a stop covers.
test "a sound louver whose sweep is just too long for a stop to cover gets a travel error" {
  expect home_any(each(2007, 2221), 0.0)
}

test "homing leaves a travel that was supplied as it is, however worn the motor" {
  var site = unmeasured(1.0, 1750.0, 3)
  site.bank = Bank.restore(Settings {}, [Saved { travel: 1750 }])
  expect site.home() == :idle and site.bank.save(0).travel_error == 6
}

test "any louver that homes stays within its uncertainty, whatever its wear and travel" (
  seed: u16,
) {
  set_time_limit(120s)
  _ = home_any(seed, each(0.0, 0.3, 1.0))
}
