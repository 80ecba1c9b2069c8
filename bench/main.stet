// Times the driver alone, by replaying samples that were recorded while every motor was turning.

import louvers { Angle, Bank, Settings }
import ../simulator { Motor, Physics, Rig, sample_rate }

const blocks = 750
const rounds = 200

fn moving_bank(motors: Size) -> Bank {
  var bank =
    Bank.resume(Settings {}, List.filled(motors, some(Angle { degrees: 5.0, uncertainty: 0.0 })))
  for motor in 0..motors { bank.move_to(motor, 85.0) }
  bank
}

fn main() {
  for motors in [12, 36, 48, 96] {
    var rig = Rig.new(List.filled_by(motors, seed => Motor.new(Physics { wear: 0.5 }, 100.0, seed)))
    var live = moving_bank(motors), recording = List<(List<i16>, List<i16>)>()
    for _ in 0..blocks {
      rig.run_block(motor => live.drive(motor))
      live.update(rig.currents, rig.voltages)
      recording.push((rig.currents, rig.voltages))
    }

    start = Clock.monotonic()
    for _ in 0..rounds {
      var bank = moving_bank(motors)
      for (currents, voltages) in recording { bank.update(currents, voltages) }
      if bank.count(0) != live.count(0) { panic("the replay differs from the recording") }
    }

    seconds = (Clock.monotonic() - start).float_seconds() / F64(rounds * blocks * rig.currents.size)
    load = 100.0 * seconds * F64(motors * sample_rate)
    Console.print(
      "{motors} motors: {(seconds * 1e9).to_fixed(2)} ns a sample, {load.to_fixed(3)}% of a core"
    )
  }
}
