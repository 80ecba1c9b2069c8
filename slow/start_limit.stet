// Takes rows of random sound motors through a day under a limit on starts, and then one row that's
// so long that a louver is held back for nearly a minute.

import louvers { Settings }
import random
import ../simulator { Motor }
import ../tests/scenarios/day { follow, step_to }
import ../tests/support/motors { random_physics }
import ../tests/support/site { Site, site_of }
import ../tests/support/units { steps }

const rows = 100
const long_row = 1000

fn row_at_10(motors: Size, most_starts: Int, edit rng: random.Rng) -> Site {
  all = List.filled_by(
    motors,
    _ => Motor.new(random_physics(0.0, edit rng), 200.0, rng.below(1 << 32)),
  )
  site_of(all, Settings { most_starts })
}

fn main() -> u8 {
  var rng = random.new(1), worst = 0.0
  for row in 0..rows {
    var site = row_at_10(20, 1 + row % 10, edit rng)
    day = follow(edit site, steps(10.0, 80.0, 0.25 * F64(16.0).pow(rng.float()))) catch e {
      Console.print("row {row}: {e}")
      return 1
    }

    worst = max(worst, day.worst_degrees)
  }

  Console.print("{rows} rows of 20 broke no rule, and were at most {worst.to_fixed(2)}° out")

  var site = row_at_10(long_row, 1, edit rng)
  site.most_blocks *= 25  // Each of a move's 8 tries may be held back.
  step_to(edit site, 45.0)
  Console.print("all {long_row} arrived, one at a time")
  0
}
