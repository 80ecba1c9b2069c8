// Lines up a row of simulated louvers, from new motors to badly worn ones, through a short day.

import louvers { Bank, Settings }
import random
import ../simulator { Motor, Physics, Rig }

const motors = 36

fn main() {
  var rng = random.new(7), row = List<Motor>()
  for motor in 0..motors {
    physics = Physics {
      ohms: 6.5 + 3.0 * rng.float(),
      volts_per_speed: 24.0 / (620.0 + 80.0 * rng.float()),
      friction_amps: 0.25 + 0.25 * rng.float(),
      wear: F64(motor) / F64(motors),
    }

    row.push(Motor.new(physics, physics.travel * rng.float(), motor))
  }

  var rig = Rig.new(row), bank = Bank.new(Settings {}, motors)
  for motor in 0..motors { bank.home(motor) }
  run("Homed from unknown angles", edit bank, edit rig)

  for degrees in [20.0, 35.0, 50.0] { turn_all("Following the sun", degrees, edit bank, edit rig) }

  rig.motors[11].obstruct(1240.0)
  turn_all("A branch is in louver 11's way", 75.0, edit bank, edit rig)
  rig.motors[11].clear_obstruction()
  turn_all("The branch is gone", 75.0, edit bank, edit rig)
  turn_all("Closed for the night", 0.0, edit bank, edit rig)
}

fn turn_all(title: Str, degrees: F64, edit bank: Bank, edit rig: Rig) {
  for motor in 0..motors { bank.move_to(motor, degrees) }
  run("{title}: {degrees}°", edit bank, edit rig)
}

// On real hardware, this loop would take its samples from the converters, and set the bridges.
fn run(title: Str, edit bank: Bank, edit rig: Rig) {
  while any motor in 0..motors { bank.status(motor) is :moving } {
    rig.run_block(motor => bank.drive(motor))
    bank.update(rig.currents, rig.voltages)
  }

  Console.print(title)
  var worst_error = 0.0, worst_uncertainty = 0.0
  for motor in 0..motors {
    angle = bank.angle(motor) else {
      Console.print("  louver {motor} has no position ({bank.status(motor).name})")
      continue
    }

    truth = rig.motors[motor].position / rig.motors[motor].physics.travel * 90.0
    worst_error = max(worst_error, (angle.degrees - truth).abs())
    worst_uncertainty = max(worst_uncertainty, angle.uncertainty)
    if bank.status(motor) is not :idle {
      Console.print(
        "  louver {motor} is {bank.status(motor).name} at {angle.degrees.to_fixed(2)}° ± {angle.uncertainty.to_fixed(2)}°, and truly at {truth.to_fixed(2)}°"
      )
    }
  }

  Console.print(
    "  largest error {worst_error.to_fixed(2)}°, largest uncertainty {worst_uncertainty.to_fixed(2)}°"
  )
}
