// Measures a random motor's travel, and then checks it against the truth as it's used.

import louvers { Bank, Settings, Status }
import random
import ../simulator { Motor, Rig }
import ./day { Day, follow }
import ./support/motors { random_physics }
import ./support/units { steps }

// This is more than twice what the slowest measurement takes.
const most_blocks = 15_000

// `error` is the measured travel less the true one, in ripples.
pub data Measured { status: Status, error: F64 = 0.0, broken_rule: Text? = none, day: Day = Day {} }

// Its true travel is anywhere in the tolerance, but for the few ripples that a count can be out.
pub fn measure_any(seed: Int, wear: F64, settings: Settings, moves: Size) -> Measured {
  var rng = random.new(seed)
  var physics = random_physics(wear, edit rng)
  leeway = settings.travel_tolerance * F64(settings.travel) - 6.0
  physics.travel = F64(settings.travel) + leeway * (2.0 * rng.float() - 1.0)
  var rig = Rig.new([Motor.new(physics, physics.travel * rng.float(), seed)])
  var bank = Bank.new(settings, 1)
  measured = measure(edit bank, edit rig, settings)
  if measured.status is not :idle or moves == 0 { return measured }

  // It steps through a day, or through the end of one, where the travel's error shows most.
  angles = steps(0.0, 80.0, 0.25 * F64(16.0).pow(rng.float()))
  bank = Bank.restore(settings, [bank.save(0)])
  Measured { ..measured, day: follow(edit bank, edit rig, angles.last_items(moves)) }
}

// Measures a bank's one louver, which has the nominal travel, and lets it come to rest.
pub fn measure(edit bank: Bank, edit rig: Rig, settings: Settings) -> Measured {
  bank.measure(0)
  for _ in 0..most_blocks {
    rig.run_block(motor => bank.drive(motor))
    bank.update(rig.currents, rig.voltages)
    if bank.is_at_rest(0) { break }
  }

  status = bank.status(0)
  if status is not :idle {
    is_clean = status is not :moving and bank.angle(0) is none and bank.travel(0) == settings.travel
    return Measured { status, broken_rule: if is_clean { none } else { "it didn't fail cleanly" } }
  }

  error = F64(bank.travel(0)) - rig.motors[0].physics.travel
  broken_rule: Text? = if error.abs() > 6.0 {
    "its travel is {error.to_fixed(1)} ripples out"
  } else if error.abs() > F64(bank.save(0).travel_error) {
    "its travel is further out than its error"
  } else if rig.motors[0].position > 1.0 {
    "it isn't at the closed stop"
  } else {
    none
  }

  Measured { status, error, broken_rule }
}
