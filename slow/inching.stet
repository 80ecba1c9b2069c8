// Inches as many random louvers in each of four ways as the argument says.

import ../tests/inching { inch_against, inch_freely }

fn main() -> u8 {
  motors = Env.args().first()?.to_int() else 10_000
  var broken = 0
  for (title, is_blocked) in [("blocked", true), ("free", false)] {
    for (taps, is_few) in [("few", true), ("many", false)] {
      var lost = 0
      for seed in 0..motors {
        has_kept_position = (if is_blocked {
          inch_against(seed, is_few)
        } else {
          inch_freely(seed, is_few)
        }) catch e {
          Log.line("{title}, {taps} taps, seed {seed}: {e}")
          broken += 1
          true
        }

        lost += Int(not has_kept_position)
      }

      if is_few { broken += lost }
      Console.print("{title}, {taps} taps: {lost} of {motors} gave up their position")
    }
  }

  if broken == 0 { 0 } else { 1 }
}
