// Louvers that are homed without having been measured, whatever their travels are.

import louvers { Bank, Saved, Settings }
import random
import ../simulator { Physics }
import ./trial { Trial }

fn unmeasured(wear: F64, travel: F64, seed: Int) -> Trial {
  new_trial(Motor.new(Physics { wear, travel }, 700.0, seed))
}

fn Trial.is_honest_once_homed(edit self) {
  _ = @home()
  for degrees in [85.0, 90.0, 0.0] { _ = @send_to(degrees) }
  @restart()
  _ = @send_to(85.0)
}

test "a worn louver that homes with another travel stays within its uncertainty" {
  set_time_limit(120s)
  (wear, travel) = each((0.5, 1750.0), (0.5, 1850.0), (0.3, 1780.0))
  var trial = unmeasured(wear, travel, each(0..100))
  trial.is_honest_once_homed()
}

test "so does one that homes after a measurement that failed" {
  set_time_limit(120s)
  var trial = unmeasured(0.5, 1750.0, each(0..100))
  trial.bank.measure(0)
  if trial.settle() is :idle { return }
  expect not trial.has_position()
  trial.is_honest_once_homed()
}

test "a worn louver with the nominal travel homes, and is in line" {
  set_time_limit(120s)
  var trial = unmeasured(0.5, 1800.0, each(0..100))
  expect trial.home() == :idle
  trial.reaches(85.0)
}

test "a sound louver whose travel is far from the nominal one doesn't home" {
  var trial = unmeasured(0.0, 1750.0, 0)
  expect trial.home() == :obstructed and not trial.has_position()
}

test "a sound louver with the nominal travel homes with no error in it" (seed: u16) {
  var rng = random.new(seed)
  var trial = new_trial(Motor.new(random_physics(0.0, edit rng), 700.0, seed))
  expect trial.home() == :idle and trial.bank.save(0).travel_error == 0
}

test "a sound louver that's a little off the nominal travel homes, and allows for the difference" {
  travel = each(1787.0, 1790.0, 1794.0, 1806.0)
  var trial = unmeasured(0.0, travel, 0)
  expect trial.home() == :idle
  expect 0.0 <= F64(trial.bank.save(0).travel_error) - (travel - 1800.0).abs() <= 6.0
  trial.is_honest_once_homed()
}

// Each counts 5 ripples over the nominal travel, and is just outside what a stop covers.
test "so do two that a long search found" { expect home_any(each(2007, 2221), 0.0) }

test "homing leaves a travel that was supplied as it is, however worn the motor" {
  var trial = unmeasured(1.0, 1750.0, 3)
  trial.bank = Bank.restore(Settings {}, [Saved { travel: 1750 }])
  expect trial.home() == :idle and trial.bank.save(0).travel_error == 6
}

test "any louver that homes stays within its uncertainty, whatever its wear and travel" (
  seed: u16,
) {
  set_time_limit(120s)
  _ = home_any(seed, each(0.0, 0.3, 1.0))
}
