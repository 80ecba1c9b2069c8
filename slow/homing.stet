// Homes as many unmeasured motors at each level of wear as the argument says, and checks their
// uncertainties.

import ../tests/scenarios/homing { home_any }

fn main() -> u8 {
  motors = Env.args().first()?.to_int() else 10_000
  var broken = 0
  for wear in [0.0, 0.3, 0.5, 1.0] {
    var homed = 0
    for seed in 0..motors {
      has_homed = home_any(seed, wear) catch e {
        Log.line("wear {wear}, seed {seed}: {e}")
        broken += 1
        true
      }

      homed += Int(has_homed)
    }

    Console.print("wear {wear}: {homed} of {motors} homed")
  }

  if broken == 0 { 0 } else { 1 }
}
