import ./scenarios/wander { wander }

test "the rules hold for any motor, however worn" (seed: u16) {
  set_time_limit(120s)
  expect wander(seed, F64(seed % 3) / 2.0, 4) succeeds
}

test "a sound motor has no faults, and stays within a few ripples" {
  outcome = wander(each(1, 2, 3), 0.0, 10)
  expect outcome.moves == 10 and outcome.faults == 0
  expect outcome.error / 10.0 < 3.0 and outcome.uncertainty / 10 < 40
}

// On these two, the lock slips a ripple on most turns, which once went unnoticed.
test "a lock that slips on a ruined commutator shows in the uncertainty" {
  expect wander(1037, 1.0, 4) succeeds
  expect wander(1121, 1.0, 14) succeeds
}
