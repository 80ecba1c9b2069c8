// Callers that inch a louver, by starting a move and cutting it short a moment later.

import ../simulator { Physics }
import ./trial { Trial, trial_at }

const slow_motor = Physics { volts_per_speed: 24.0 / 600.0 }

fn blocked_trial(degrees: F64, thing: F64, physics: Physics = Physics {}) -> Trial {
  var trial = trial_at(degrees, physics)
  trial.rig.motors[0].obstruct(thing * 20.0)
  trial
}

fn Trial.is_blocked_until_cleared(edit self) {
  @is_kept_from(90.0)
  @rig.motors[0].clear_obstruction()
  @recovers_to(45.0)
  expect @has_arrived(45.0)
}

test "taps against an obstruction don't turn it into the end stop" {
  (degrees, thing, taps, blocks, restarts) = each(
    (80.0, 85.0, 300, 4, false),
    (80.0, 85.0, 300, 4, true),
    (80.0, 85.0, 300, 12, false),
    (84.0, 86.0, 150, 4, false),
  )

  var trial = blocked_trial(degrees, thing)
  for _ in 0..taps {
    _ = trial.tap(blocks)
    if restarts { trial.restart() }
  }

  trial.is_blocked_until_cleared()
}

test "nor one that it remembers" {
  var trial = blocked_trial(80.0, 88.0, Physics { ohms: 7.0, acceleration_per_amp: 10_000.0 })
  expect trial.send_to(90.0) == :obstructed
  for _ in 0..400 { _ = trial.tap(4) }
  trial.is_blocked_until_cleared()
}

test "taps don't make a louver with nothing in its way say obstructed or overran" {
  (physics, degrees, taps, blocks) = each((slow_motor, 10.0, 40, 6), (Physics {}, 80.0, 100, 5))
  var trial = trial_at(degrees, physics)
  for _ in 0..taps { trial.check_unhindered(trial.tap(blocks)) }
  trial.recovers_to(90.0)
  trial.recovers_to(45.0)
  expect trial.has_arrived(45.0)
}

test "a few taps between finished moves never cost the position" {
  set_time_limit(120s)
  var trial = trial_at(20.0, each(Physics {}, slow_motor))
  blocks = each(1..=30)
  for round in 0..20 {
    for _ in 0..5 { _ = trial.tap(blocks) }
    expect trial.has_position()
    trial.reaches(if round % 2 == 0 { 45.0 } else { 20.0 })
  }
}

test "however its moves are cut short, an obstruction never becomes an end stop" (seed: u16) {
  set_time_limit(120s)
  _ = inch_against(seed, 150.0)
}

test "and a sound louver with nothing in its way never says obstructed or overran" (seed: u16) {
  set_time_limit(120s)
  _ = inch_freely(seed, 150.0)
}

test "a few taps don't cost any sound louver its position, whatever is in its way" (seed: u16) {
  set_time_limit(120s)
  expect inch_freely(seed, 5.0)
  expect inch_against(seed, 5.0)
}
