// Inches random sound motors in every way that a caller can, with and without something in the way.

import louvers { Status }
import random
import ./support/motors { any_physics }
import ./trial { Trial, trial_at }

// How a caller cuts a move short: by `stop`, by sending it to where it is, or by turning it round.
type Way = stop | hold | turn

// A caller that gives `taps` of this many blocks before each move that it leaves to finish.
data Habit { way: Way, blocks: Size, taps: Size, rounds: Size, restarts: Bool }

// A few taps are all by `stop`, since the other ways can cut two tries short at a time.
fn any_habit(is_few: Bool, edit rng: random.Rng) -> Habit {
  most_taps = if is_few { 8.0 } else { 150.0 }
  Habit {
    way: if is_few { :stop } else { Way.all[rng.below(3)] },
    blocks: rng.between(1, if rng.chance(0.7) { 8 } else { 30 }),
    taps: most_taps.pow(rng.float()).round().to_int() else panic("it's small"),
    rounds: rng.between(1, 8),
    restarts: rng.chance(0.2),
  }
}

// Returns the statuses that the louver had on the way.
fn inch(edit trial: Trial, habit: Habit, end: F64) -> List<Status> {
  var seen = List<Status>()
  for _ in 0..habit.taps {
    if not trial.has_position() { break }
    trial.bank.move_to(0, end)
    trial.run(habit.blocks)
    seen.push(trial.bank.status(0))
    now = trial.bank.angle(0) else break
    match habit.way {
      :stop => trial.bank.stop(0)
      :hold => trial.bank.move_to(0, now.degrees.clamp(0.1, 89.9))
      :turn => trial.bank.move_to(0, 90.0 - end)
    }

    trial.run(if habit.way is :turn { 2 } else { 40 })
    seen.push(trial.bank.status(0))
    if not trial.has_position() { break }
    if habit.way is :turn or habit.restarts { trial.bank.stop(0) }
    if habit.restarts {
      // A new Bank needs its louvers to be truly at rest.
      trial.run(50)
      trial.restart()
    }
  }

  seen
}

// Something is 2° to 20° short of an end. The louver starts within 1° of it, and touching it if
// it's within the window, so that it's first met while the uncertainty is small. Returns whether
// the louver kept its position.
pub fn inch_against(seed: Int, is_few: Bool) -> Bool {
  var rng = random.new(seed)
  (end, inward) = if rng.chance(0.5) { (0.0, 1.0) } else { (90.0, -1.0) }
  gap = 2.0 * F64(10.0).pow(rng.float())
  (thing, room) = (end + inward * gap, if gap < 3.5 { 0.0 } else { rng.float() })
  physics = any_physics(0.006, 0.030, edit rng)
  var trial = trial_at(thing + inward * (0.01 + room), physics, seed)
  trial.rig.motors[0].obstruct(thing * 20.0)
  var habit = any_habit(is_few, edit rng)

  // A restart takes all of the uncertainty for drift, which may then reach the end from the thing.
  if is_few { habit.restarts = false }
  for _ in 0..habit.rounds {
    seen = inch(edit trial, habit, end)
    trial.check(not seen.has(:overran), "it overran")
    for _ in 0..rng.between(1, 2) { trial.is_kept_from(end) }
  }

  has_kept_position = trial.has_position()
  trial.rig.motors[0].clear_obstruction()
  trial.recovers_to(90.0 - end)
  trial.recovers_to(end)
  has_kept_position
}

// The louver has nothing in its way. Returns whether it kept its position.
pub fn inch_freely(seed: Int, is_few: Bool) -> Bool {
  var rng = random.new(seed), has_kept_position = true
  var trial = trial_at(any_angle(edit rng), any_physics(0.006, 0.030, edit rng), seed)
  habit = any_habit(is_few, edit rng)
  for _ in 0..habit.rounds {
    for status in inch(edit trial, habit, if rng.chance(0.5) { 0.0 } else { 90.0 }) {
      trial.check_unhindered(status)
    }

    degrees = any_angle(edit rng)
    trial.check_unhindered(trial.send_to(degrees))
    if trial.has_position() {
      trial.check(trial.truth().is_near(degrees, 1.5), "it's out of line")
    } else {
      has_kept_position = false
      trial.check(trial.home() is :idle, "it didn't home")
    }
  }

  has_kept_position
}

// Half of these are at an end, or near one.
fn any_angle(edit rng: random.Rng) -> F64 {
  inward = if rng.chance(0.5) { 45.0 * rng.float() } else { max(6.0 * rng.float() - 3.0, 0.0) }
  if rng.chance(0.5) { inward } else { 90.0 - inward }
}
