// Compares the driver with its plain version, on as many banks of each kind as the argument says.

import ../tests/twins { garbage_difference, simulated_difference }

fn main() -> u8 {
  banks = Env.args().first()?.to_int() else 3000
  for seed in 0..banks {
    motors = 1 + seed * 7 % 67
    difference =
      simulated_difference(seed, motors, 2000) else garbage_difference(seed, motors, 1000)
    if difference is some(text) {
      Console.print("{motors} motors, {text}")
      return 1
    }
  }

  Console.print("{banks} banks of each kind gave the plain driver's answers")
  0
}
