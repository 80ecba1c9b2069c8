// Inches random sound motors in every way that a caller can, with and without something in the way.

import louvers { Status }
import random
import ../support/motors { any_physics }
import ../support/site { Site, rested_at }

// Starts a move to 90°, and stops it after this many blocks. Returns the status that it had by
// then. A louver that has lost its position is left alone.
pub fn tap(edit site: Site, blocks: Size) -> Status {
  if not site.has_position() { return site.status() }
  site.bank.move_to(0, 90.0)
  site.run(blocks)
  status = site.status()
  site.bank.stop(0)
  site.run(50)
  status
}

fn send_unless_lost(edit site: Site, degrees: F64) -> Status {
  if site.has_position() { site.send_to(degrees) } else { site.status() }
}

// Sends a sound louver that has nothing in its way. If it has given up its position, or does so
// now, it's homed and sent again.
pub fn recovers_to(edit site: Site, degrees: F64) {
  status = send_unless_lost(edit site, degrees)
  check_unhindered(site, status)
  if not site.has_position() {
    site.check(site.home() is :idle, "it didn't home")
    _ = site.send_to(degrees)
  }

  site.check(site.has_arrived(degrees), "it didn't reach {degrees}°")
}

pub fn check_unhindered(site: Site, status: Status) {
  site.check(
    status is not (:obstructed | :overran),
    "it said {status.name} with nothing in its way",
  )
}

// Sends it to an end that something is blocking.
pub fn is_kept_from(edit site: Site, end: F64) {
  status = send_unless_lost(edit site, end)
  has_given_up = status is :lost_track and not site.has_position()
  site.check(status is :obstructed or has_given_up, "it wasn't obstructed")
}

// How a caller cuts a move short: by `stop`, by sending it to where it is, or by turning it round.
type Way = stop | hold | turn

// A caller that gives `taps` of this many blocks before each move that it leaves to finish.
data Habit { way: Way, blocks: Size, taps: Size, rounds: Size, restarts: Bool }

// A few taps are all by `stop`, since the other ways can cut two tries short at a time.
fn any_habit(is_few: Bool, edit rng: random.Rng) -> Habit {
  most_taps = if is_few { 8.0 } else { 150.0 }
  Habit {
    way: if is_few { :stop } else { Way.all[rng.below(3)] },
    blocks: rng.between(1, if rng.chance(0.7) { 8 } else { 30 }),
    taps: most_taps.pow(rng.float()).round().to_int() else panic("it's small"),
    rounds: rng.between(1, 8),
    restarts: rng.chance(0.2),
  }
}

// Returns the statuses that the louver had on the way.
fn inch(edit site: Site, habit: Habit, end: F64) -> List<Status> {
  var seen = List<Status>()
  for _ in 0..habit.taps {
    if not site.has_position() { break }
    site.bank.move_to(0, end)
    site.run(habit.blocks)
    seen.push(site.status())
    now = site.bank.angle(0) else break
    match habit.way {
      :stop => site.bank.stop(0)
      :hold => site.bank.move_to(0, now.degrees.clamp(0.1, 89.9))
      :turn => site.bank.move_to(0, 90.0 - end)
    }

    site.run(if habit.way is :turn { 2 } else { 40 })
    seen.push(site.status())
    if not site.has_position() { break }
    if habit.way is :turn or habit.restarts { site.bank.stop(0) }
    if habit.restarts {
      // A new Bank needs its louvers to be truly at rest.
      site.run(50)
      site.restart()
      site.run(5)
    }
  }

  seen
}

// Something is 2° to 20° short of an end. The louver starts within 1° of it, and touching it if
// it's within the window, so that it's first met while the uncertainty is small. Returns whether
// the louver kept its position.
pub fn inch_against(seed: Int, is_few: Bool) -> Bool {
  var rng = random.new(seed)
  (end, inward) = if rng.chance(0.5) { (0.0, 1.0) } else { (90.0, -1.0) }
  gap = 2.0 * F64(10.0).pow(rng.float())
  (thing, room) = (end + inward * gap, if gap < 3.5 { 0.0 } else { rng.float() })
  physics = any_physics(0.006, 0.030, edit rng)
  var site = rested_at(thing + inward * (0.01 + room), physics, seed)
  site.rig.motors[0].obstruct(thing * 20.0)
  var habit = any_habit(is_few, edit rng)

  // A restart takes all of the uncertainty for drift, which may then reach the end from the thing.
  if is_few { habit.restarts = false }
  for _ in 0..habit.rounds {
    seen = inch(edit site, habit, end)
    site.check(not seen.has(:overran), "it overran")
    for _ in 0..rng.between(1, 2) { is_kept_from(edit site, end) }
  }

  has_kept_position = site.has_position()
  site.rig.motors[0].clear_obstruction()
  recovers_to(edit site, 90.0 - end)
  recovers_to(edit site, end)
  has_kept_position
}

// The louver has nothing in its way. Returns whether it kept its position.
pub fn inch_freely(seed: Int, is_few: Bool) -> Bool {
  var rng = random.new(seed), has_kept_position = true
  var site = rested_at(any_angle(edit rng), any_physics(0.006, 0.030, edit rng), seed)
  habit = any_habit(is_few, edit rng)
  for _ in 0..habit.rounds {
    for status in inch(edit site, habit, if rng.chance(0.5) { 0.0 } else { 90.0 }) {
      check_unhindered(site, status)
    }

    degrees = any_angle(edit rng)
    status = send_unless_lost(edit site, degrees)
    check_unhindered(site, status)
    if site.has_position() {
      site.check(site.true_degrees().is_near(degrees, 1.5), "it's out of line")
    } else {
      has_kept_position = false
      site.check(site.home() is :idle, "it didn't home")
    }
  }

  has_kept_position
}

// Half of these are at an end, or near one.
fn any_angle(edit rng: random.Rng) -> F64 {
  inward = if rng.chance(0.5) { 45.0 * rng.float() } else { max(6.0 * rng.float() - 3.0, 0.0) }
  if rng.chance(0.5) { inward } else { 90.0 - inward }
}
