// Sends a random motor on errands from a saved angle, and checks its uncertainty after every block.
// Unlike a wander or a day, this needs no homing and carries on after a fault, so it reaches the
// motors whose count is badly wrong.

import louvers { Angle, Bank, Settings }
import random
import ../simulator { Motor, Rig }
import ./support/motors { random_physics }
import ./wander { broken_rule }

// `uncertainty` is the mean at the end of a move, in ripples.
pub data Errands { broken_rule: Text? = none, uncertainty: F64 = 0.0 }

// Most moves are steps of one size, from 0.25° to 10°. The rest go anywhere, or to a stop.
pub fn run_errands(seed: Int, wear: F64, moves: Size) -> Errands {
  var rng = random.new(seed), total = 0, done = 0
  start = 90.0 * rng.float()
  var rig = Rig.new([Motor.new(random_physics(wear, edit rng), start * 20.0, seed)])
  var bank = Bank.resume(Settings {}, [Angle { degrees: start, uncertainty: 0.2 }])
  step = 0.25 * F64(40.0).pow(rng.float()) * if start < 45.0 { 1.0 } else { -1.0 }
  for move in 0..moves {
    now = bank.angle(0) else break
    target = if rng.chance(0.3) { 100.0 * rng.float() - 5.0 } else { now.degrees + step }
    bank.move_to(0, target.clamp(0.0, 90.0))
    while bank.status(0) is :moving {
      before = bank.count(0)
      rig.run_block(motor => bank.drive(motor))
      bank.update(rig.currents, rig.voltages)
      if broken_rule(before, bank.count(0), rig.motors[0].position) is some(rule) {
        return Errands { broken_rule: "seed {seed}, move {move}: {rule}" }
      }
    }

    if bank.count(0) is some(count) {
      total += count.uncertainty
      done += 1
    }
  }

  Errands { uncertainty: F64(total) / F64(max(done, 1)) }
}
