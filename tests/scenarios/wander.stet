// Sends a random motor on random errands, some of them blocked, and checks that its count never
// jumps.

import random
import ../../simulator { Motor }
import ../support/motors { random_physics }
import ../support/site { Site, new_site }

// Errors and uncertainties are in ripples, and are summed over the moves.
pub data Outcome {
  moves: Int = 0,
  // The moves that ended in a fault, though nothing was in the way.
  faults: Int = 0,
  error: F64 = 0.0,
  uncertainty: Int = 0,
}

// It starts with no position, and homes on every twelfth move. It ends early if that gives it none.
pub fn wander(seed: Int, wear: F64, moves: Size) -> Outcome {
  var rng = random.new(seed), outcome = Outcome {}, obstructed_at = List<Int>()
  physics = random_physics(wear, edit rng)
  var site = new_site([Motor.new(physics, 1800.0 * rng.float(), seed)])
  for move in 0..moves {
    now = site.rig.motors[0].position / 20.0
    kind = rng.below(10)
    is_blocked = kind == 9 and move > 0
    spread = rng.float()
    target = if kind < 3 { (now + 4.0 * spread - 2.0).clamp(0.0, 90.0) } else { 90.0 * spread }
    site.rig.motors[0].clear_obstruction()
    if is_blocked {
      thing = ((now + (target - now) * rng.float()) * 20.0).clamp(100.0, 1700.0)
      site.rig.motors[0].obstruct(thing)
    }

    if move % 12 == 0 { site.bank.home(0) } else { site.bank.move_to(0, target) }
    while site.is_moving() { run_without_jump(edit site, obstructed_at) }

    status = site.status()
    if status is not :idle and not (is_blocked and status is :obstructed) { outcome.faults += 1 }
    count = site.bank.count(0) else break
    if status is :obstructed { obstructed_at.push(count.position) }
    outcome.moves += 1
    outcome.error += site.error()
    outcome.uncertainty += count.uncertainty
  }

  outcome
}

// In ripples. A count may lag until a ripple is overdue, or a start is measured, and then catch up.
const largest_jump = 4.0

// A thing that's this near an earlier one is taken for the same, and the count is put back there.
const same_place = 8.0

// Runs a block. A jump can hide within a wide uncertainty, so this compares the block's count with
// its true travel.
fn run_without_jump(edit site: Site, obstructed_at: [Int]) {
  (before, truth_before) = (site.bank.count(0), site.rig.motors[0].position)
  site.run(1)
  was = before else return
  now = site.bank.count(0) else return
  if site.is_truly_at_stop() { return }

  is_put_back = site.status() is :obstructed and obstructed_at.has(now.position)
  most = largest_jump + if is_put_back { same_place } else { 0.0 }
  moved = site.rig.motors[0].position - truth_before
  site.check(F64(now.position - was.position).is_near(moved, most), "its position jumped")
}
