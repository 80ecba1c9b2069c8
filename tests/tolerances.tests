// Sound motors at the edges of what their settings allow, before anything has been measured.

import random
import ../simulator { Motor, Physics }
import ./support/motors { random_physics }
import ./support/site { Site, site_of }

test "a cold, fast motor with some friction arrives on its first move, and so does a hot, slow one" {
  (ohms, free_speed, supply_volts) = each((5.7, 730.0, 24.0), (10.3, 590.0, 21.0))
  physics = Physics {
    ohms,
    volts_per_speed: 24.0 / free_speed,
    supply_volts,
    friction_amps: 0.6,
    acceleration_per_amp: 25_000.0,
  }

  var site = site_of([Motor.new(physics, each(900.0, 900.4), 1)])
  site.bank.move_to(0, 60.0)
  site.settle()
  expect site.status() == :idle and site.true_degrees().is_near(60.0, 0.3)
}

// A motor with each constant nearly as far out as it may be, and any friction up to a third of its
// stall current.
fn extreme_physics(edit rng: random.Rng) -> Physics {
  Physics {
    ..random_physics(0.0, edit rng),
    ohms: each(5.61, 10.39),
    volts_per_speed: 24.0 / each(582.0, 738.0),
    supply_volts: each(21.0, 27.0),
    friction_amps: 0.25 + 0.75 * rng.float(),
  }
}

// A motor like these may end a move as `off_target`, but it's still in line.
fn Site.ends_in_line_at(edit self, degrees: F64) {
  @bank.move_to(0, degrees)
  @finish()
  expect @status() is (:idle | :off_target) and @true_degrees().is_near(degrees, 1.5)
}

fn makes_two_moves(seed: Int) {
  var rng = random.new(seed)
  var site = site_of([Motor.new(extreme_physics(edit rng), 900.0 + rng.float(), seed)])
  site.ends_in_line_at(55.0)
  site.ends_in_line_at(45.0)
}

test "any motor at the edges of its tolerances makes its first two moves" (seed: u16) {
  set_time_limit(120s)
  makes_two_moves(seed)
}

// The first's resistance once went unmeasured, and the second's was measured high enough to put its
// gain out of tolerance.
test "a motor makes its first two moves though its resistance is missed, or measured too high" {
  makes_two_moves(each(2783, 25_483))
}

test "a hot motor on a high supply knows a stop that it meets as it starts" {
  var site = site_of([Motor.new(Physics { ohms: 10.3, supply_volts: 27.0 }, 3.0, 1)])
  site.bank.home(0)
  site.settle()
  expect site.status() == :idle and site.error() <= 2.0
}

test "any extreme motor is switched off within 100 ms of starting toward something close" (
  seed: u16,
) {
  var rng = random.new(seed)
  (physics, gap) = (extreme_physics(edit rng), 0.1 + 5.0 * rng.float())
  is_stop = each(true, false)
  var site = site_of([Motor.new(physics, if is_stop { gap } else { 900.0 }, seed)])
  if not is_stop { site.rig.motors[0].obstruct(900.0 - gap) }
  site.bank.move_to(0, 0.0)
  site.run(3 + 31)
  expect site.status() == if is_stop { :idle } else { :obstructed }
  expect site.error() <= F64(site.count().uncertainty)
}

test "a slow, stiff louver on a low supply stays in line after a visit to its stop" {
  physics = Physics {
    ohms: 9.3,
    volts_per_speed: 24.0 / 590.0,
    supply_volts: 21.0,
    friction_amps: 1.05,
    acceleration_per_amp: 24_000.0,
  }

  var site = site_of([Motor.new(physics, 900.0, 1)])
  for degrees in [30.0, 0.0, 30.0, 90.0, 50.0] {
    site.bank.move_to(0, degrees)
    site.settle()
    expect site.status() == :idle and site.true_degrees().is_near(degrees, 1.5)
  }
}
