// Takes random motors through whole days of small steps, and prints how well they kept in line.

import louvers { BadSetting, Refusal }
import ../tests/scenarios/day { Day, even_day, uneven_day }
import ../tests/support/site { Broken }

// A minute, after which a day of the smallest steps has lasted five hours.
const pause = 18_750

fn main() -> u8 {
  var broken = 0
  for wear in [0.0, 0.5, 1.0] {
    counts = [
      report("wear {wear}, even steps", 1000, seed => even_day(seed, wear)),
      report("wear {wear}, even steps a minute apart", 100, seed => even_day(seed, wear, pause)),
      report("wear {wear}, uneven steps", 1000, seed => uneven_day(seed, wear, 400)),
    ]

    // Only a sound motor is promised to keep in line.
    if wear == 0.0 { broken += counts.sum() }
  }

  if broken == 0 { 0 } else { 1 }
}

// Returns how many of the days broke a rule.
fn report(
  title: Str,
  motors: Size,
  day_of: fn(Int) -> Day fails Broken | Refusal | BadSetting,
) -> Int {
  var sound = List<Day>()
  for seed in 5000..5000 + motors {
    day = day_of(seed) catch e {
      Log.line("{title}, seed {seed}: {e}")
      continue
    }

    sound.push(day)
  }

  worst = sound.map(day => day.worst_degrees).max() else 0.0
  visits = sound.map(day => day.visits)
  mean_visits = F64(visits.sum()) / F64(visits.size)
  Console.print("{title}: {motors - sound.size} of {motors} motors broke a rule")
  Console.print(
    "  the rest were at most {worst.to_fixed(2)}° out, with {mean_visits.to_fixed(1)} visits, and at most {visits.max() else 0}"
  )

  motors - sound.size
}
