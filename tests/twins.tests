// Compares the driver with the plain one in tests/plain/.

import ./scenarios/twins { garbage_difference, simulated_difference }

test "simulated louvers get the plain driver's answers" (seed: u16) {
  set_time_limit(120s)
  expect simulated_difference(seed, 1 + seed % 3, 500) is none
}

test "garbage gets the plain driver's answers" (seed: u16) {
  set_time_limit(120s)
  expect garbage_difference(seed, 1 + seed % 3, 500) is none
}

test "a bank of any size gets the plain driver's answers" {
  motors = each(0, 7, 8, 9, 16, 17, 32, 47, 48, 49, 100)
  expect simulated_difference(motors, motors, 100) is none
  expect garbage_difference(motors, motors, 100) is none
}

test "louvers that start in lots get the plain driver's answers" (seed: u16) {
  set_time_limit(120s)
  (motors, most_starts) = (2 + seed % 3, 1 + seed / 3 % 2)
  expect simulated_difference(seed, motors, 300, most_starts) is none
  expect garbage_difference(seed, motors, 300, most_starts) is none
}

test "lots of any size get the plain driver's answers" {
  set_time_limit(120s)
  most_starts = each(1, 3, 7, 8, 9, 18, 19, 20, Int.max_value())
  expect simulated_difference(most_starts, 19, 400, most_starts) is none
  expect garbage_difference(most_starts, 19, 400, most_starts) is none
}
