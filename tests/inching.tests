// Callers that inch a louver, by starting a move and cutting it short a moment later.

import louvers { Status }
import ../simulator { Physics }
import ./scenarios/inching {
  check_unhindered, inch_against, inch_freely, is_kept_from, recovers_to, tap,
}
import ./support/site { Site, rested_at }

const slow_motor = Physics { volts_per_speed: 24.0 / 600.0 }

fn blocked_at(degrees: F64, thing: F64, physics: Physics = Physics {}) -> Site {
  var site = rested_at(degrees, physics)
  site.rig.motors[0].obstruct(thing * 20.0)
  site
}

fn Site.is_blocked_until_cleared(edit self) {
  is_kept_from(edit self, 90.0)
  @rig.motors[0].clear_obstruction()
  recovers_to(edit self, 45.0)
  expect @has_arrived(45.0)
}

test "taps against an obstruction don't turn it into the end stop" {
  (degrees, thing, taps, blocks, restarts) = each(
    (80.0, 85.0, 300, 4, false),
    (80.0, 85.0, 300, 4, true),
    (80.0, 85.0, 300, 12, false),
    (84.0, 86.0, 150, 4, false),
  )

  var site = blocked_at(degrees, thing)
  for _ in 0..taps {
    _ = tap(edit site, blocks)
    if restarts {
      site.restart()
      site.run(5)
    }
  }

  site.is_blocked_until_cleared()
}

test "taps don't turn an obstruction that's remembered into the end stop" {
  var site = blocked_at(80.0, 88.0, Physics { ohms: 7.0, acceleration_per_amp: 10_000.0 })
  expect site.send_to(90.0) == :obstructed
  for _ in 0..400 { _ = tap(edit site, 4) }
  site.is_blocked_until_cleared()
}

test "taps don't make a louver with nothing in its way say obstructed or overran" {
  (physics, degrees, taps, blocks) = each((slow_motor, 10.0, 40, 6), (Physics {}, 80.0, 100, 5))
  var site = rested_at(degrees, physics)
  for _ in 0..taps {
    status = tap(edit site, blocks)
    check_unhindered(site, status)
  }

  recovers_to(edit site, 90.0)
  recovers_to(edit site, 45.0)
  expect site.has_arrived(45.0)
}

test "a few taps between finished moves never cost the position" {
  set_time_limit(120s)
  var site = rested_at(20.0, each(Physics {}, slow_motor))
  blocks = each(1..=30)
  for round in 0..20 {
    for _ in 0..5 { _ = tap(edit site, blocks) }
    expect site.has_position()
    site.reaches(if round % 2 == 0 { 45.0 } else { 20.0 })
  }
}

test "eight taps at a stop leave it a stop, and nine cost the position until it's homed" {
  (taps, status) = each((8, Status.idle), (9, :lost_track))
  var site = rested_at(90.0)
  for _ in 0..taps { _ = tap(edit site, 4) }
  expect site.has_position()
  expect site.send_to(90.0) == status and site.has_position() == (status is :idle)
  recovers_to(edit site, 45.0)
}

fn tapped_at(degrees: F64, taps: Size) -> Site {
  var site = rested_at(degrees)
  for _ in 0..taps { _ = tap(edit site, 4) }
  site
}

test "after nine taps, homing has to be given twice, unless the position is forgotten first" {
  var site = tapped_at(90.0, 9)
  if each(false, true) {
    site.bank.forget(0)
  } else {
    expect site.home() == :lost_track and not site.has_position()
  }

  expect site.home() == :idle and site.is_seated_at(0.0)
}

test "a move that arrives with no need of a stop starts the taps again" {
  var site = tapped_at(45.0, 9)
  expect site.bank.save(0).inching.taps == 9
  var unchecked = copy site
  expect unchecked.send_to(90.0) == :lost_track

  expect site.send_to(60.0) == :idle and site.count().reference == 900
  expect site.bank.save(0).inching.taps == 0
  site.reaches_stop(90.0)
}

test "after many taps, a broken shaft is only reported by the homing that follows" {
  (taps, status) = each((40, Status.lost_track), (0, :overran))
  var site = tapped_at(80.0, taps)
  site.rig.motors[0].physics.travel = 1e9
  site.is_checking = false  // Its shaft is broken.
  expect site.send_to(90.0) == status
  expect site.home() == :overran
}

test "a restart after each of a few taps can leave a stall near the end unclear" {
  (restarts, status) = each((true, Status.lost_track), (false, Status.obstructed))
  var site = blocked_at(87.9, 88.0)
  for _ in 0..6 {
    _ = tap(edit site, 15)
    site.run(50)
    if restarts { site.restart() }
    site.run(5)
  }

  expect site.send_to(90.0) == status and site.has_position() == (status is :obstructed)
  expect site.true_degrees().is_near(88.0, 0.05)
}

test "a few taps don't bring an obstruction within the uncertainty of the end" {
  var site = blocked_at(87.9, 88.0)
  for _ in 0..6 { _ = tap(edit site, 15) }
  expect site.send_to(90.0) == :obstructed and site.bank.count(0)?.uncertainty is some(41..)
}

test "longer taps on the way to an obstruction don't let it pass for the stop" {
  set_time_limit(120s)
  var site = blocked_at(70.0, each(87.1, 87.5))
  blocks = each(8, 10, 12)
  for _ in 0..each(9..=16) { _ = tap(edit site, blocks) }
  site.is_blocked_until_cleared()
}

test "a few taps between retries don't cost the position, however uncertain it becomes" {
  set_time_limit(120s)
  var site = blocked_at(80.0, each(85.0, 88.0))
  blocks = each(2, 4, 5, 12)
  for _ in 0..50 {
    expect site.send_to(90.0) == :obstructed
    for _ in 0..5 { _ = tap(edit site, blocks) }
  }

  site.rig.motors[0].clear_obstruction()
  site.reaches(90.0)
}

test "a stall that's beyond the uncertainty is an obstruction, however many taps there were" {
  var site = blocked_at(44.0, 45.0)
  for _ in 0..100 { _ = tap(edit site, 4) }
  expect site.send_to(90.0) == :obstructed and site.bank.count(0)?.reference == 880
}

test "a louver whose angle keeps changing visits its stops, and keeps its position" {
  set_time_limit(120s)
  var site = rested_at(10.0)
  (is_creeping, blocks) = each((true, 1), (true, 3), (true, 10), (false, 8), (false, 40))
  for step in 1..1000 {
    degrees = if is_creeping { 10.0 + 0.07 * F64(step) } else { 10.0 + 30.0 * F64(step % 2) }
    site.bank.move_to(0, degrees)
    site.run(blocks)
  }

  site.reaches(90.0)
  expect site.has_position()
}

test "however its moves are cut short, an obstruction never becomes an end stop" (seed: u16) {
  set_time_limit(120s)
  _ = inch_against(seed, is_few: false)
}

test "however its moves are cut short, a free louver never says obstructed or overran" (seed: u16) {
  set_time_limit(120s)
  _ = inch_freely(seed, is_few: false)
}

test "a few taps don't cost any sound louver its position, whatever is in its way" (seed: u16) {
  set_time_limit(120s)
  expect inch_freely(seed, is_few: true)
  expect inch_against(seed, is_few: true)
}

// Each of its taps creeps back 2 ripples, so five take it too far for a plain retry to be put back.
test "a cold motor whose taps creep back from an obstruction keeps its position" {
  expect inch_against(49_589, is_few: true)
}
