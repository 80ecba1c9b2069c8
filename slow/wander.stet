// Checks the rules on thousands of random motors, and prints how well they were followed.

import ../tests/scenarios/wander { wander }

const motors = 2000

fn main() -> u8 {
  var broken = 0
  for wear in [0.0, 0.5, 1.0] {
    var moves = 0, faulty = 0, error = 0.0, uncertainty = 0
    for seed in 5000..5000 + motors {
      outcome = wander(seed, wear, 24) catch e {
        Log.line("wear {wear}, seed {seed}: {e}")
        broken += 1
        continue
      }

      moves += outcome.moves
      faulty += Int(outcome.faults > 0)
      error += outcome.error
      uncertainty += outcome.uncertainty
    }

    Console.print("wear {wear}: {moves} moves, {faulty} of {motors} motors had a fault")
    Console.print(
      "  mean error {(error / F64(moves)).to_fixed(1)} ripples, mean uncertainty {uncertainty / moves}"
    )
  }

  if broken == 0 { 0 } else { 1 }
}
