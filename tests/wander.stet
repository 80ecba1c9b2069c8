// Sends a random motor on random errands, and checks the rules against the truth after every block.

import louvers { Bank, Count, Settings }
import random
import ../simulator { Motor, Rig }
import ./support/motors { random_physics }

// Errors and uncertainties are in ripples, and are summed over the moves.
pub data Outcome {
  broken_rule: Text? = none,
  moves: Int = 0,
  // The moves that ended in a fault, though nothing was in the way.
  faults: Int = 0,
  error: F64 = 0.0,
  uncertainty: Int = 0,
}

// It starts with no position, and homes on every twelfth move. It ends early if that gives it none.
pub fn wander(seed: Int, wear: F64, moves: Size) -> Outcome {
  var rng = random.new(seed), outcome = Outcome {}, obstructed_at = List<Int>()
  physics = random_physics(wear, edit rng)
  var rig = Rig.new([Motor.new(physics, 1800.0 * rng.float(), seed)])
  var bank = Bank.new(Settings {}, 1)
  for move in 0..moves {
    now = rig.motors[0].position / 20.0
    kind = rng.below(10)
    is_blocked = kind == 9 and move > 0
    spread = rng.float()
    target = if kind < 3 { (now + 4.0 * spread - 2.0).clamp(0.0, 90.0) } else { 90.0 * spread }
    rig.motors[0].clear_obstruction()
    if is_blocked {
      rig.motors[0].obstruct(((now + (target - now) * rng.float()) * 20.0).clamp(100.0, 1700.0))
    }

    if move % 12 == 0 { bank.home(0) } else { bank.move_to(0, target) }
    while bank.status(0) is :moving {
      (before, truth_before) = (bank.count(0), rig.motors[0].position)
      rig.run_block(motor => bank.drive(motor))
      bank.update(rig.currents, rig.voltages)
      (after, truth) = (bank.count(0), rig.motors[0].position)
      is_put_back =
        bank.status(0) is :obstructed and after is some(count) and obstructed_at.has(count.position)
      most = largest_jump + if is_put_back { same_place } else { 0.0 }
      broken = broken_rule(before, after, truth) else jump(before, after, truth_before, truth, most)
      if broken is some(rule) {
        return Outcome { ..outcome, broken_rule: "seed {seed}, move {move}: {rule}" }
      }
    }

    status = bank.status(0)
    if status is not :idle and not (is_blocked and status is :obstructed) { outcome.faults += 1 }
    count = bank.count(0) else break
    if status is :obstructed { obstructed_at.push(count.position) }
    outcome.moves += 1
    outcome.error += (F64(count.position) - rig.motors[0].position).abs()
    outcome.uncertainty += count.uncertainty
  }

  outcome
}

pub fn broken_rule(before: Count?, after: Count?, truth: F64, travel: F64 = 1800.0) -> Str? {
  now = try after
  if now.position != now.reference + now.observed + now.inferred {
    return "the totals don't add up"
  }

  if not truth.is_near(F64(now.position), F64(now.uncertainty)) {
    return "it's further out than its uncertainty"
  }

  if is_at_stop(truth, travel) { return none }
  was = before else return "it gained a position away from a stop"
  if now.uncertainty < was.uncertainty { return "its uncertainty shrank away from a stop" }
  if now.reference != was.reference { return "its reference changed away from a stop" }
  none
}

// In ripples. A count may lag until a ripple is overdue, or a start is measured, and then catch up.
const largest_jump = 4.0

// A thing that's this near an earlier one is taken for the same, and the count is put back there.
const same_place = 8.0

// A jump can hide within a wide uncertainty, so each block's count is compared with its true
// travel.
fn jump(before: Count?, after: Count?, truth_before: F64, truth: F64, most: F64) -> Str? {
  counted = F64((try after).position - (try before).position)
  if is_at_stop(truth, 1800.0) or counted.is_near(truth - truth_before, most) { return none }
  "its position jumped away from a stop"
}

fn is_at_stop(truth: F64, travel: F64) -> Bool { truth <= 0.0 or truth >= travel }
