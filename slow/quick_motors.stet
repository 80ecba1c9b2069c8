// Takes as many quick motors with stiff louvers through a day as the argument says.

import ../tests/scenarios/day { Day, quick_day }

fn main() -> u8 {
  motors = Env.args().first()?.to_int() else 20_000
  var days = List<Day>()
  for seed in 0..motors {
    day = quick_day(seed) catch e {
      Log.line("seed {seed}: {e}")
      continue
    }

    days.push(day)
  }

  broken = motors - days.size
  worst = days.map(day => day.worst_degrees).max() else 0.0
  visits = days.map(day => day.visits)
  Console.print("{broken} of {motors} broke a rule")
  Console.print("no move ended more than {worst.to_fixed(2)}° out")
  Console.print(
    "{(F64(visits.sum()) / F64(days.size)).to_fixed(1)} visits, and at most {visits.max() else 0}"
  )
  if broken == 0 { 0 } else { 1 }
}
