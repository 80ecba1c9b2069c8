// Compares the driver with its plain version, on as many banks of each kind as the argument says,
// on half as many again with a limit on starts, and through each kind of night.

import ../tests/scenarios/nights { Night, night_difference }
import ../tests/scenarios/twins { garbage_difference, simulated_difference }

fn main() -> u8 {
  banks = Env.args().first()?.to_int() else 3000
  for seed in 0..banks {
    motors = 1 + seed * 7 % 67
    difference =
      simulated_difference(seed, motors, 2000) else garbage_difference(seed, motors, 1000)
    if difference is some(text) {
      Console.print("{motors} motors, {text}")
      return 1
    }
  }

  for seed in banks..banks + banks / 2 {
    motors = 1 + seed * 7 % 67
    limit = 1 + seed / 2 % (if seed % 2 == 0 { 3 } else { motors })
    difference = simulated_difference(seed, motors, 2000, limit)
      else garbage_difference(seed, motors, 2000, limit)
    if difference is some(text) {
      Console.print("{motors} motors in lots of {limit}, {text}")
      return 1
    }
  }

  for night in Night.all {
    if night_difference(night) is some(text) {
      Console.print("a {night.name} night, {text}")
      return 1
    }
  }

  Console.print("{banks} banks of each kind, and every night, gave the plain driver's answers")
  0
}
