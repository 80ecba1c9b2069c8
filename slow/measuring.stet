// Measures as many motors at each level of wear as the argument says, and takes a tenth of them
// through a day.

import louvers { Settings }
import random
import ../tests/scenarios/day { Day }
import ../tests/scenarios/measuring { any_unmeasured, end_day, measure_or_fault, travel_miss }

// `worst_miss` is the furthest that any measured travel was out, in ripples.
data Totals { measured: Int = 0, worst_miss: F64 = 0.0, days: List<Day> = [], failed_days: Int = 0 }

fn Totals.add(edit self, seed: Int, wear: F64) {
  var rng = random.new(seed), site = any_unmeasured(wear, Settings {}, seed, edit rng)
  if measure_or_fault(edit site) is not :idle {
    site.check(wear > 0.0, "a sound louver wasn't measured")
    return
  }

  @measured += 1
  @worst_miss = max(@worst_miss, travel_miss(site))
  if seed % 10 != 0 { return }

  // A worn motor may fault, or end a move out of line.
  day = end_day(edit site, 320, edit rng) catch e {
    @failed_days += 1
    if wear == 0.0 { fail e }
    Log.line("wear {wear}, seed {seed}: {e}")
    return
  }

  @days.push(day)
}

fn main() -> u8 {
  motors = Env.args().first()?.to_int() else 20_000
  var broken = 0
  for wear in [0.0, 0.5, 1.0] {
    var totals = Totals {}
    for seed in 0..motors {
      totals.add(seed, wear) catch e {
        Log.line("wear {wear}, seed {seed}: {e}")
        broken += 1
      }
    }

    Totals { measured, worst_miss, days, failed_days } = totals
    visits = days.map(day => day.visits).max() else 0
    worst_degrees = days.map(day => day.worst_degrees).max() else 0.0
    Console.print(
      "wear {wear}: {measured} of {motors} measured, at most {worst_miss.to_fixed(1)} out"
    )
    Console.print(
      "  {failed_days} of {days.size + failed_days} days failed, with at most {visits} visits"
    )
    Console.print("  no move ended more than {worst_degrees.to_fixed(2)}° out")
  }

  if broken == 0 { 0 } else { 1 }
}
