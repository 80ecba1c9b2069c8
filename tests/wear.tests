// Motors with worn commutators, whose counts may be wrong.

import random
import ../simulator { Motor, Physics }
import ./scenarios/errands { run_errands }
import ./scenarios/wander { wander }
import ./support/motors { random_physics }
import ./support/site { site_at, site_of }

// Each of these gains or loses a ripple on most turns.
test "a worn motor's uncertainty covers a count that's wrong" {
  var site =
    site_of([Motor.new(Physics { wear: 1.0 }, 200.0, each(270, 477, 663, 1022, 1263, 1692))])
  expect site.send_to(70.0) succeeds
}

test "a slow, worn motor's uncertainty covers a wrong count that suits its settings" {
  physics = Physics { wear: 0.5, ohms: 8.616, volts_per_speed: 24.0 / 603.7 }
  var site = site_of([Motor.new(physics, 200.0, 1998)])
  expect site.send_to(70.0) succeeds
}

test "a sound motor's uncertainty stays small" {
  var site = site_at(10.0)
  expect site.send_to(70.0) == :idle and site.count().uncertainty < 12
}

test "no sound motor is taken for a worn one" (seed: u16) {
  var rng = random.new(seed)
  var site = site_of([Motor.new(random_physics(0.0, edit rng), 200.0, seed)])
  expect site.send_to(30.0) == :idle and site.count().uncertainty < 30
}

test "any worn motor is within its uncertainty, on long moves and small steps" (seed: u16) {
  set_time_limit(120s)
  expect run_errands(seed, each(0.5, 1.0), 5) succeeds
}

test "the rules hold for any motor, however worn" (seed: u16) {
  set_time_limit(120s)
  expect wander(seed, F64(seed % 3) / 2.0, 4) succeeds
}

// On these two, the lock slips a ripple on most turns, which once went unnoticed.
test "a lock that slips on a ruined commutator shows in the uncertainty" {
  expect wander(1037, 1.0, 4) succeeds
  expect wander(1121, 1.0, 14) succeeds
}
