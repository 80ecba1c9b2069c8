// Takes rows of random sound motors through a day under a limit on starts, and then one row that's
// so long that a louver is held back for nearly a minute.

import louvers { Angle, Bank, Settings }
import random
import ../simulator { Motor, Rig }
import ../tests/day { follow }
import ../tests/support/motors { random_physics, true_degrees }
import ../tests/support/units { steps }

const rows = 100
const long_row = 1000

fn row_at_10(motors: Size, most_starts: Int, edit rng: random.Rng) -> (Bank, Rig) {
  saved = List.filled(motors, some(Angle { degrees: 10.0, uncertainty: 0.2 }))
  all = List.filled_by(
    motors,
    _ => Motor.new(random_physics(0.0, edit rng), 200.0, rng.below(1 << 32)),
  )
  (Bank.resume(Settings { most_starts }, saved), Rig.new(all))
}

fn main() -> u8 {
  var rng = random.new(1), worst = 0.0
  for row in 0..rows {
    var (bank, rig) = row_at_10(20, 1 + row % 10, edit rng)
    day = follow(edit bank, edit rig, steps(10.0, 80.0, 0.25 * F64(16.0).pow(rng.float())))
    if day.broken_rule is some(rule) {
      Console.print("row {row}, {rule}")
      return 1
    }

    worst = max(worst, day.worst_degrees)
  }

  Console.print("{rows} rows of 20 broke no rule, and were at most {worst.to_fixed(2)}° out")

  var (bank, rig) = row_at_10(long_row, 1, edit rng)
  for motor in 0..long_row { bank.move_to(motor, 45.0) }
  while any motor in 0..long_row { bank.status(motor) is :moving } {
    rig.run_block(motor => bank.drive(motor))
    bank.update(rig.currents, rig.voltages)
  }

  arrived = List
    .filled_by(long_row, motor => {
      bank.status(motor) is :idle and true_degrees(rig.motors[motor]).is_near(45.0, 1.5)
    })
    .count(has_arrived => has_arrived)
  Console.print("{arrived} of {long_row} arrived, one at a time")
  if arrived == long_row { 0 } else { 1 }
}
