// Measures as many motors at each level of wear as the argument says, and takes a tenth of them
// through a day.

import louvers { Settings }
import ../tests/surveys { measure_any }

fn main() -> u8 {
  motors = Env.args().first()?.to_int() else 20_000
  var broken = 0
  for wear in [0.0, 0.5, 1.0] {
    var done = 0, worst_error = 0.0, days = 0, failed_days = 0, visits = 0, worst_degrees = 0.0
    for seed in 0..motors {
      has_day = seed % 10 == 0
      measured = measure_any(seed, wear, Settings {}, if has_day { 320 } else { 0 }) catch e {
        panic("{e}")
      }

      is_done = measured.status is :idle
      if (measured.broken_rule else measured.day.broken_rule) is some(rule) {
        Log.line("wear {wear}, seed {seed}: {rule}")
      }

      // A worn motor may fault, or end a move out of line.
      has_faulted = not is_done or measured.day.broken_rule is not none
      if measured.broken_rule is not none or (wear == 0.0 and has_faulted) { broken += 1 }
      done += Int(is_done)
      worst_error = max(worst_error, measured.error.abs())
      days += Int(has_day and is_done)
      failed_days += Int(measured.day.broken_rule is not none)
      visits = max(visits, measured.day.visits)
      worst_degrees = max(worst_degrees, measured.day.worst_degrees)
    }

    Console.print("wear {wear}: {done} of {motors} measured, at most {worst_error.to_fixed(1)} out")
    Console.print("  {failed_days} of {days} days failed, with at most {visits} visits")
    Console.print("  no move ended more than {worst_degrees.to_fixed(2)}° out")
  }

  if broken == 0 { 0 } else { 1 }
}
