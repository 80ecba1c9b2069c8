test "simulated louvers get the plain driver's answers" (seed: u16) {
  set_time_limit(120s)
  expect simulated_difference(seed, 1 + seed % 3, 500) is none
}

test "garbage gets the plain driver's answers" (seed: u16) {
  set_time_limit(120s)
  expect garbage_difference(seed, 1 + seed % 3, 500) is none
}

test "a bank of any size gets the plain driver's answers" {
  motors = each(0, 7, 8, 9, 16, 17, 32, 47, 48, 49, 100)
  expect simulated_difference(motors, motors, 100) is none
  expect garbage_difference(motors, motors, 100) is none
}
