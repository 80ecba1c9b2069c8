// Takes louvers through a day of following the sun, and checks them against the truth.

import louvers { Angle, Bank, Settings }
import random
import ../simulator { Motor, Rig }
import ./support/motors { random_physics, true_degrees }
import ./support/units { steps }
import ./wander { broken_rule }

// This is more than twice what the slowest visit takes.
const most_blocks = 10_000

// `visits` is the most times that any louver came to an end stop, counting the night.
// `worst_degrees` is the furthest that any move truly ended from its angle.
pub data Day { broken_rule: Text? = none, visits: Int = 0, worst_degrees: F64 = 0.0 }

// A random motor opens or closes by 80°, in even steps of 0.25° to 4°.
pub fn even_day(seed: Int, wear: F64, pause: Size = 0) -> Day {
  var rng = random.new(seed)
  (first, last) = if rng.chance(0.5) { (0.0, 80.0) } else { (90.0, 10.0) }
  angles = steps(first, last, 0.25 * F64(16.0).pow(rng.float()))
  follow_from(first, angles, wear, pause, edit rng)
}

// A random motor takes uneven steps, from tiny to small, and now and then turns back.
pub fn uneven_day(seed: Int, wear: F64, moves: Size) -> Day {
  var rng = random.new(seed), angles = List<F64>()
  first = 90.0 * rng.float()
  largest = 0.1 * F64(30.0).pow(rng.float())
  var angle = first, direction = 1.0
  for _ in 0..moves {
    step = largest * rng.float()
    if rng.chance(0.02) { direction = -direction }
    if not (0.0 < angle + direction * step < 90.0) { direction = -direction }
    angle += direction * step
    angles.push(angle)
  }

  follow_from(first, angles, wear, 0, edit rng)
}

fn follow_from(degrees: F64, angles: [F64], wear: F64, pause: Size, edit rng: random.Rng) -> Day {
  physics = random_physics(wear, edit rng)
  var rig = Rig.new([Motor.new(physics, degrees * 20.0, rng.below(1 << 32))])
  var bank = Bank.resume(Settings {}, [Angle { degrees, uncertainty: 0.2 }])
  follow(edit bank, edit rig, angles, pause)
}

// Moves every louver to each angle in turn, waits for `pause` blocks at each, and then closes it.
pub fn follow(edit bank: Bank, edit rig: Rig, angles: [F64], pause: Size = 0) -> Day {
  var day = Day {}, visits = List.filled(bank.size(), 0)
  for angle in angles + [0.0] {
    for motor in 0..bank.size() { bank.move_to(motor, angle) }
    if finish(edit bank, edit rig, edit visits) is some(rule) {
      return Day { ..day, broken_rule: "on the way to {angle}°: {rule}" }
    }

    day.visits = visits.max() else 0
    for motor in 0..bank.size() {
      truth = true_degrees(rig.motors[motor])
      day.worst_degrees = max(day.worst_degrees, (truth - angle).abs())
      if not has_arrived(bank, motor, angle, truth) {
        status = bank.status(motor).name
        return Day { ..day, broken_rule: "sent to {angle}°, {status} at {truth.to_fixed(2)}°" }
      }
    }

    // The louvers are at rest, so repeating their last block spares the simulator.
    if angle > 0.0 {
      for _ in 0..pause { bank.update(rig.currents, rig.voltages) }
    }
  }

  day
}

// Runs until no louver is moving, and returns the first rule that any block breaks.
fn finish(edit bank: Bank, edit rig: Rig, edit visits: [Int]) -> Text? {
  for _ in 0..most_blocks {
    if every motor in 0..bank.size() { bank.status(motor) is not :moving } { return none }
    before = List.filled_by(bank.size(), motor => (bank.count(motor), rig.motors[motor].position))
    rig.run_block(motor => bank.drive(motor))
    bank.update(rig.currents, rig.voltages)
    for motor, (count, was) in before {
      (now, travel) = (rig.motors[motor].position, rig.motors[motor].physics.travel)
      if 0.0 < was < travel and not (0.0 < now < travel) { visits[motor] += 1 }

      // The driver's travel stands for the true one, so the truth is put in proportion to it.
      own_travel = F64(bank.travel(motor))
      truth = now * (own_travel / travel)
      if broken_rule(count, bank.count(motor), truth, own_travel) is some(rule) { return rule }
    }
  }

  "it never finished"
}

fn has_arrived(bank: Bank, motor: Size, angle: F64, truth: F64) -> Bool {
  reported = bank.angle(motor) else return false
  if bank.status(motor) is not :idle { return false }
  if angle > 0.0 { return truth.is_near(angle, 1.5) }

  // A strong motor presses a little way into the stop.
  truth <= 0.05 and reported.degrees.is_near(0.0, 0.1)
}
