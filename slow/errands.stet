// Checks the uncertainty of as many motors at each level of wear as the argument says.

import ../tests/scenarios/errands { run_errands }

fn main() -> u8 {
  motors = Env.args().first()?.to_int() else 20_000
  var broken = 0
  for wear in [0.0, 0.5, 1.0] {
    var uncertainties = List<F64>()
    for seed in 0..motors {
      ripples = run_errands(seed, wear, 8) catch e {
        Log.line("wear {wear}, seed {seed}: {e}")
        broken += 1
        continue
      }

      uncertainties.push(ripples / 20.0)
    }

    wide = uncertainties.count(degrees => degrees > 3.0)
    mean = uncertainties.sum() / F64(uncertainties.size)
    Console.print("wear {wear}: {motors - uncertainties.size} of {motors} motors broke a rule")
    Console.print("  mean uncertainty {mean.to_fixed(2)}°, and over 3° for {wide} motors")
  }

  if broken == 0 { 0 } else { 1 }
}
