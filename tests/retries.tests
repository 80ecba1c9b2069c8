// Controllers that keep sending a louver against the same obstruction.

import louvers { Refusal, Settings }
import random
import ../simulator { Motor }
import ./support/motors { random_physics }
import ./support/site { Site, site_at, site_of }
import ./support/units { steps }

test "a thousand tries end at the same obstruction, and the stop is found once it's cleared" {
  set_time_limit(120s)
  (thing, end) = each((2.5, 0.0), (87.5, 90.0), (20.0, 0.0))
  is_homing = each(false, true)
  var site = site_at(45.0)
  site.rig.motors[0].obstruct(thing * 20.0)
  expect site.send_to(end) == :obstructed and site.degrees().is_near(thing, 0.15)
  first = site.degrees()
  for _ in 1..1000 {
    if is_homing { site.bank.home(0) } else { site.bank.move_to(0, end) }
    while site.status() is :moving {
      site.run(1)
      expect site.true_degrees().is_near(thing, 0.1)
    }

    expect site.status() == :obstructed and site.count().reference == 900
    expect site.degrees().is_near(first, 0.5)
  }

  site.rig.motors[0].clear_obstruction()
  site.reaches_stop(end)
  site.reaches(45.0)
}

// A louver that has just been obstructed on its way to `end`, by something that it puts at `thing`.
data Blocked { site: Site, thing: F64, end: F64 }

// The thing is from 1.5° to 30° short of either end, and the louver starts within 3° of it. Returns
// none if it passes for the stop when it's first met, which only a worn motor's uncertainty allows.
fn any_blocked(seed: Int, wear: F64, edit rng: random.Rng) -> Blocked? {
  (end, inward) = if rng.chance(0.5) { (0.0, 1.0) } else { (90.0, -1.0) }
  thing = end + inward * 1.5 * F64(20.0).pow(rng.float())
  degrees = thing + inward * (0.01 + 3.0 * rng.float())
  var site = site_at(degrees, random_physics(wear, edit rng), seed)
  site.rig.motors[0].obstruct(thing * 20.0)
  site.bank.move_to(0, end)
  site.is_checking = wear == 0.0  // A worn motor may take the thing for the stop.
  var last = site.count()
  while site.status() is :moving {
    last = site.count()
    site.run(1)
  }

  if wear > 0.0 and site.status() is :idle {
    // The block in which it stalls may add a ripple to either.
    expect (F64(last.position) - end * 20.0).abs() <= F64(min(last.uncertainty, 60) + 2)
    return none
  }

  site.is_checking = true
  site.settle()
  expect site.status() == :obstructed
  Blocked { thing: site.degrees(), site, end }
}

// The angle that's this much nearer to the end than the thing is.
fn Blocked.beyond(self, degrees: F64) -> F64 {
  (@thing + degrees * (@end - @thing).sign()).clamp(0.0, 90.0)
}

test "no tries move a blocked louver or its angle, whatever its motor and its commands" (
  seed: u16,
) {
  set_time_limit(120s)
  var rng = random.new(seed)
  var blocked = any_blocked(seed, F64(seed % 3) / 2.0, edit rng) else return
  first = blocked.site.count()
  for _ in 0..30 {
    target = if rng.chance(0.5) { blocked.end } else { blocked.beyond(0.5 + 0.9 * rng.float()) }
    edit site = blocked.site
    if rng.chance(0.3) { site.bank.home(0) } else { site.bank.move_to(0, target) }
    site.finish()
    expect site.status() == :obstructed and site.count().reference == first.reference
    expect (site.count().position - first.position).abs() <= 3
    expect site.error() <= F64(site.count().uncertainty)
    site.run(rng.below(2) * 10)
  }
}

fn restart_after_each_try(seed: Int) {
  var rng = random.new(seed)
  var blocked = any_blocked(seed, F64(seed % 3) / 2.0, edit rng) else return
  first = blocked.site.count()
  for _ in 0..30 {
    target = if rng.chance(0.5) { blocked.end } else { blocked.beyond(0.5 + 0.9 * rng.float()) }
    edit site = blocked.site
    site.restart()
    if rng.chance(0.3) { site.bank.home(0) } else { site.bank.move_to(0, target) }
    site.finish()
    expect site.status() == :obstructed and (site.count().position - first.position).abs() <= 3
    expect site.error() <= F64(site.count().uncertainty)
  }
}

test "tries with a restart after each don't move a blocked louver or its angle" (seed: u16) {
  set_time_limit(120s)
  restart_after_each_try(seed)
}

// Its brush bounces as it starts, so that try can't measure the resistance.
test "a restarted motor whose winding is hot doesn't creep past its obstruction" {
  restart_after_each_try(17)
}

test "tries that are held for a long time don't move a blocked louver's angle" (seed: u16) {
  set_time_limit(120s)
  var rng = random.new(seed)
  var site = site_at(45.0, random_physics(0.0, edit rng), seed, Settings { stall_time: 400ms })
  site.rig.motors[0].obstruct(890.0)
  expect site.send_to(0.0) == :obstructed
  first = site.degrees()
  for _ in 0..8 {
    expect site.send_to(0.0) == :obstructed and site.degrees().is_near(first, 0.15)
  }
}

test "an obstruction is still one after the louver has been elsewhere" (seed: u16) {
  set_time_limit(120s)
  var rng = random.new(seed)
  var blocked = any_blocked(seed, 0.0, edit rng) else panic("it's sound")
  for _ in 0..3 {
    (near, far) = (blocked.beyond(-1.0), blocked.beyond(-2.0 - 4.0 * rng.float()))
    for degrees in steps(near, far, 0.5 + rng.float()) { blocked.site.reaches(degrees) }
    expect blocked.site.send_to(blocked.end) == :obstructed
    expect blocked.site.error() <= F64(blocked.site.count().uncertainty)
  }

  blocked.site.rig.motors[0].clear_obstruction()
  blocked.site.reaches_stop(blocked.end)
}

test "a thing that gives way is followed, or covered by the uncertainty, and isn't the stop" {
  step = each(0.1, 0.3, 0.6, 1.0)
  var site = site_at(10.0), thing = 5.0
  while thing >= 2.0 {
    site.rig.motors[0].obstruct(thing * 20.0)
    expect site.send_to(0.0) == :obstructed and site.error() <= F64(site.count().uncertainty)
    if step > 0.5 { expect site.degrees().is_near(thing, 0.2) }
    thing -= step
  }
}

test "a hundred tries with a restart after each end at the same obstruction" {
  set_time_limit(120s)
  (thing, end) = each((2.5, 0.0), (87.5, 90.0))
  var site = site_at(45.0)
  site.rig.motors[0].obstruct(thing * 20.0)
  expect site.send_to(end) == :obstructed and site.degrees().is_near(thing, 0.15)
  first = site.degrees()
  for _ in 1..100 {
    site.restart()
    expect site.send_to(end) == :obstructed and site.degrees().is_near(first, 0.5)
  }

  site.restart()
  saved = site.bank.save(0)
  expect site.bank.measure(0) fails Refusal.obstruction_remembered
  site.run(20)
  expect site.bank.save(0) == saved and site.status() == :idle

  site.rig.motors[0].clear_obstruction()
  site.reaches_stop(end)
  expect site.bank.travel(0) == 1800
  expect site.measure() == :idle and site.is_measured_well()
}

test "a louver that keeps being sent against an obstruction keeps its angle, and then gets past" {
  var site = site_at(45.0)
  site.rig.motors[0].obstruct(1000.0)
  for _ in 0..30 {
    site.bank.move_to(0, 90.0)
    site.settle()
    expect site.status() == :obstructed
  }

  expect site.error() < 30.0
  site.rig.motors[0].clear_obstruction()
  site.bank.move_to(0, 90.0)
  site.settle()
  expect site.status() == :idle and site.count().reference == 1800
}

test "pushing at an obstruction hardly moves any sound motor's count" (seed: u16) {
  var rng = random.new(seed)
  var site = site_of([Motor.new(random_physics(0.0, edit rng), 900.0, seed)])
  (sign, end) = each((1.0, 90.0), (-1.0, 0.0))
  site.rig.motors[0].obstruct(900.0 + sign * (1.0 + 50.0 * rng.float()))
  site.bank.move_to(0, end)
  site.finish()
  first = site.count().position
  for _ in 0..10 {
    // It springs back a little once the power is cut.
    site.run(15)
    expect -4.0 <= F64(site.count().position - first) * sign <= 1.0

    site.bank.move_to(0, end)
    site.finish()
    expect site.status() == :obstructed and site.count().position == first
  }
}
