// Louvers that are homed without having been measured, whatever their travels are.

import ../simulator { Motor, Physics }
import ./trial { Trial, new_trial }

fn unmeasured(wear: F64, travel: F64, seed: Int) -> Trial {
  new_trial(Motor.new(Physics { wear, travel }, 700.0, seed))
}

fn Trial.is_honest_once_homed(edit self) {
  _ = @home()
  for degrees in [85.0, 90.0, 0.0] { _ = @send_to(degrees) }
  @restart()
  _ = @send_to(85.0)
}

test "a worn louver that homes with another travel stays within its uncertainty" {
  set_time_limit(120s)
  (wear, travel) = each((0.5, 1750.0), (0.5, 1850.0), (0.3, 1780.0))
  var trial = unmeasured(wear, travel, each(0..100))
  trial.is_honest_once_homed()
}

test "so does one that homes after a measurement that failed" {
  set_time_limit(120s)
  var trial = unmeasured(0.5, 1750.0, each(0..100))
  trial.bank.measure(0)
  if trial.settle() is not :idle { trial.is_honest_once_homed() }
}

test "a worn louver with the nominal travel homes, and is in line" {
  set_time_limit(120s)
  var trial = unmeasured(0.5, 1800.0, each(0..100))
  expect trial.home() == :idle
  trial.reaches(85.0)
}

test "a sound louver whose travel is far from the nominal one doesn't home" {
  var trial = unmeasured(0.0, 1750.0, 0)
  expect trial.home() == :obstructed and not trial.has_position()
}

test "any louver that homes stays within its uncertainty, whatever its wear and travel" (
  seed: u16,
) {
  set_time_limit(120s)
  _ = home_any(seed, each(0.0, 0.3, 1.0))
}
