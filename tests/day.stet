// Takes louvers through a day of following the sun, and checks them against the truth.

import louvers { Bank }
import ../simulator { Rig }
import ./wander { broken_rule }

// `visits` is the most times that any louver came to an end stop, counting the night.
// `worst_degrees` is the furthest that any move truly ended from its angle.
pub data Day { broken_rule: Text? = none, visits: Int = 0, worst_degrees: F64 = 0.0 }

// The angles after `first`, up to and including `last`.
pub fn steps(first: F64, last: F64, step: F64) -> List<F64> {
  count = ((last - first) / step).abs().round().to_int() else panic("the step is 0")
  List.filled_by(count, done => first + (last - first) * F64(done + 1) / F64(count))
}

// Moves every louver to each angle in turn, and then closes it.
pub fn follow(edit bank: Bank, edit rig: Rig, angles: [F64]) -> Day {
  var day = Day {}, visits = List.filled(bank.size(), 0)
  for angle in angles + [0.0] {
    for motor in 0..bank.size() { bank.move_to(motor, angle) }
    if finish(edit bank, edit rig, edit visits) is some(rule) {
      return Day { ..day, broken_rule: "on the way to {angle}°: {rule}" }
    }

    day.visits = visits.max() else 0
    for motor in 0..bank.size() {
      truth = rig.motors[motor].position / 20.0
      day.worst_degrees = max(day.worst_degrees, (truth - angle).abs())
      if not has_arrived(bank, motor, angle, truth) {
        status = bank.status(motor).name
        return Day { ..day, broken_rule: "sent to {angle}°, {status} at {truth.to_fixed(2)}°" }
      }
    }
  }

  day
}

// Runs until no louver is moving, and returns the first rule that any block breaks.
fn finish(edit bank: Bank, edit rig: Rig, edit visits: [Int]) -> Text? {
  while any motor in 0..bank.size() { bank.status(motor) is :moving } {
    before = List.filled_by(bank.size(), motor => (bank.count(motor), rig.motors[motor].position))
    rig.run_block(motor => bank.drive(motor))
    bank.update(rig.currents, rig.voltages)
    for motor, (count, was) in before {
      truth = rig.motors[motor].position
      if broken_rule(count, bank.count(motor), truth) is some(rule) { return rule }
      if 0.0 < was < 1800.0 and not (0.0 < truth < 1800.0) { visits[motor] += 1 }
    }
  }

  none
}

fn has_arrived(bank: Bank, motor: Size, angle: F64, truth: F64) -> Bool {
  reported = bank.angle(motor) else return false
  if bank.status(motor) is not :idle { return false }
  if angle > 0.0 { return truth.is_near(angle, 1.5) }
  truth.is_near(0.0, 0.05) and reported.degrees.is_near(0.0, 0.1)
}
