// Inches as many random louvers in each of four ways as the argument says.

import ../tests/scenarios/inching { inch_against, inch_freely }

fn main() -> u8 {
  motors = Env.args().first()?.to_int() else 5000
  var broken = 0
  for (title, is_blocked) in [("blocked", true), ("free", false)] {
    for (taps, is_few) in [("few", true), ("many", false)] {
      var lost = 0
      for seed in 0..motors {
        has_kept_position = (if is_blocked {
          inch_against(seed, is_few)
        } else {
          inch_freely(seed, is_few)
        }) catch e {
          Log.line("{title}, {taps} taps, seed {seed}: {e}")
          broken += 1
          true
        }

        lost += Int(not has_kept_position)
        if is_few and not has_kept_position {
          Log.line("{title}, seed {seed}: a few taps cost it its position")

          // They may, if they creep from an obstruction to within their drift of the end.
          broken += Int(not is_blocked)
        }
      }

      Console.print("{title}, {taps} taps: {lost} of {motors} gave up their position")
    }
  }

  if broken == 0 { 0 } else { 1 }
}
