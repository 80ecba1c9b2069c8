// Runs random motors for hours while their readings drift, with long rests, short ones and none.

import louvers { Settings }
import ../tests/scenarios/heat { drifting_day }

fn main() -> u8 {
  var broken = 0
  for (motors, hours, pause) in [(20, 3.0, 0.0), (100, 8.0, 1.0 / 60.0), (10, 100.0, 5.0)] {
    for seed in 0..motors {
      drifting_day(seed, Settings {}, hours, pause) catch e {
        Log.line("{hours} hours, seed {seed}: {e}")
        broken += 1
      }
    }
  }

  Console.print("{broken} motors broke a rule")
  if broken == 0 { 0 } else { 1 }
}
