// Louvers that follow the sun in small steps, and have to stay in line.

import ../simulator { Motor, Physics }
import ./scenarios/day { even_day, follow, quick_day, uneven_day }
import ./support/site { Site, new_site, rested_at, site_at, site_of }
import ./support/units { steps }

fn Site.keeps_in_line(edit self, angles: [F64], pause: Size = 0) {
  expect follow(edit self, angles, pause).visits <= 10
}

// A slow, a nominal and a fast motor, which the settings all allow.
fn row_at(degrees: F64) -> Site {
  site_of([600.0, 660.0, 720.0].map(free_speed => {
    Motor.new(Physics { volts_per_speed: 24.0 / free_speed }, degrees * 20.0, 1)
  }))
}

test "a row that's opened in small steps stays in line, and closes at night" {
  set_time_limit(120s)
  var site = row_at(0.0)
  site.keeps_in_line(steps(0.0, 80.0, each(1.0, 0.5, 0.25)))
}

test "a row that's closed in small steps stays in line" {
  var site = row_at(90.0)
  site.keeps_in_line(steps(90.0, 10.0, 1.0))
}

test "a cold, stiff motor that has just been homed stays in line through small steps" {
  var site = new_site([Motor.new(Physics { ohms: 7.0, friction_amps: 0.5 }, 900.0, 1)])
  expect site.home() == :idle
  site.keeps_in_line(steps(0.0, 80.0, 0.5))
}

test "the first small step that meets an obstruction reports it, and resets nothing" {
  var site = site_at(0.0)
  site.rig.motors[0].obstruct(1010.0)
  for angle in steps(0.0, 80.0, 1.0) {
    site.bank.move_to(0, angle)
    while site.status() is :moving and site.true_degrees() < 50.5 { site.run(1) }
    if site.true_degrees() >= 50.5 { break }
    expect site.status() == :idle
  }

  reference = site.count().reference
  site.settle()
  expect site.status() == :obstructed and site.count().reference == reference
  expect (site.count().position - 1010).abs() <= site.count().uncertainty
  for _ in 0..500 {
    site.run(1)
    expect site.bank.drive(0) == :off
  }
}

test "any sound motor stays in line through a day of even steps, with few visits" (seed: u16) {
  set_time_limit(120s)
  expect even_day(seed, 0.0).visits <= 10
}

test "any sound motor stays in line through uneven steps, forward and back" (seed: u16) {
  set_time_limit(120s)
  expect uneven_day(seed, 0.0, 200) succeeds
}

// The driver trusts its measurements less as time passes, and a real day has hours of it.
test "waiting between the steps doesn't make visits frequent" {
  set_time_limit(120s)
  var site = row_at(0.0)
  site.keeps_in_line(steps(0.0, 80.0, 0.25), pause: 1500)
}

// Each of these once jumped to and fro across one of its targets, until it gave up.
test "a louver that keeps overshooting a small step aims short, and arrives" {
  expect uneven_day(each(5242, 5374), 0.0, 400) succeeds
}

test "a quick motor with a stiff louver keeps in line through a day" {
  set_time_limit(120s)
  quick = Physics { ohms: 10.0, acceleration_per_amp: 40_000.0, friction_amps: 0.65 }
  (physics, step) = each(
    (Physics { ..quick, ohms: 9.0, weight_amps: 0.3 }, 0.5),
    (Physics { ..quick, friction_amps: 0.8 }, 1.0),
    (Physics { ..quick, acceleration_per_amp: 30_000.0, supply_volts: 21.0 }, 1.0),
  )

  var site = rested_at(5.0, physics, each(0..40))
  for degrees in steps(5.0, 85.0, step) { site.reaches(degrees) }
  expect site.has_arrived(85.0)
}

test "any quick motor with any stiff louver keeps in line, with few visits" (seed: u16) {
  set_time_limit(120s)
  expect quick_day(seed).visits <= 20
}

// The first is only seen to be stiff after its gain is measured. The others' pulses all end in the
// last block of the fit, so no start shows it.
test "a quick motor keeps in line though its louver's stiffness shows late, or never" {
  expect quick_day(each(1039, 14_825, 20_967, 21_348)) succeeds
}
