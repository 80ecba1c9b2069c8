// Louvers that measure their own travel.

import louvers { Refusal, Settings, Status }
import random
import ../simulator { Motor, Physics }
import ./scenarios/day { follow }
import ./scenarios/measuring { any_unmeasured, end_day, measure_or_fault }
import ./support/site { Site, new_site, site_at }
import ./support/units { blocks_in, steps }

fn unmeasured(travel: F64, settings: Settings = Settings {}) -> Site {
  new_site([Motor.new(Physics { travel }, 900.0, 1)], settings)
}

fn measured_site() -> Site {
  var site = unmeasured(1850.0)
  expect site.measure() == :idle and site.is_measured_well()
  site
}

fn Site.has_failed(self) -> Bool {
  @bank.angle(0) is none and @bank.drive(0) is :off and @bank.travel(0) == 1800
}

fn Site.homes(edit self) {
  @bank.home(0)
  @finish()
  expect @is_measured_well()
}

test "a louver that can't be homed is measured, and then goes by its own travel" {
  (travel, fault) = each((1850.0, Status.obstructed), (1730.0, :obstructed), (1870.0, :overran))
  var site = unmeasured(travel)
  site.bank.home(0)
  site.settle()
  expect site.status() == fault and site.has_failed()

  expect site.measure() == :idle and site.is_measured_well()
  measured = site.bank.travel(0)
  site.reaches(45.0)
  expect site.true_degrees().is_near(site.degrees(), site.angle().uncertainty)
  site.reaches_stop(90.0)
  site.bank.forget(0)
  site.homes()
  expect site.bank.travel(0) == measured
}

test "a row of 48 louvers is measured at once, and then follows the sun" {
  set_time_limit(300s)
  row = List.filled_by(48, n => Motor.new(Physics { travel: F64(1730 + 3 * n) }, 900.0, n))
  var site = new_site(row)
  for motor in 0..48 { site.bank.measure(motor) }
  site.settle()
  for motor in 0..48 { expect site.is_measured_well(motor) }

  expect follow(edit site, steps(0.0, 80.0, 0.5)).visits <= 10
}

test "a travel that isn't allowed ends in a fault, until the tolerance is widened" {
  (travel, fault) = each((1600.0, Status.obstructed), (1920.0, :unmeasured), (2000.0, :overran))
  var site = unmeasured(travel)
  expect site.measure() == fault and site.has_failed()

  site = unmeasured(travel, Settings { travel_tolerance: 0.15 })
  expect site.measure() == :idle and site.is_measured_well()
}

test "a sweep overruns just past the window beyond the longest travel, whatever its own travel" {
  var site = measured_site()
  measured = site.bank.travel(0)
  site.rig.motors[0].physics.travel = 1e9
  site.bank.measure(0)
  site.finish()
  expect site.status() == :overran and site.rig.motors[0].position.is_near(1952.0, 4.0)
  expect site.bank.angle(0) is none and site.bank.travel(0) == measured
}

// Runs until the motor has been switched off for that many stalls.
fn Site.run_to_stall(edit self, stalls: Size) {
  for _ in 0..stalls {
    while @bank.drive(0) is :off { @run(1) }
    while @bank.drive(0) is not :off { @run(1) }
  }
}

test "something that's in the way of one sweep spoils the measurement" {
  var site = unmeasured(1850.0)
  site.rig.motors[0].obstruct(1810.0)
  site.bank.measure(0)
  site.run_to_stall(1)
  site.rig.motors[0].clear_obstruction()
  site.finish()
  expect site.status() == :unmeasured and site.has_failed()
  expect site.measure() == :idle and site.is_measured_well()
}

test "something that's too thin to spoil it is covered by the uncertainty" {
  stall = each(0..4)
  var site = unmeasured(1850.0)
  site.bank.measure(0)
  site.run_to_stall(stall)
  site.run(100)
  site.rig.motors[0].obstruct(if stall % 2 == 0 { 1843.0 } else { 7.0 })
  site.is_checking = false  // At the last stall, the thing passes for the stop.
  site.run_to_stall(1)
  site.rig.motors[0].clear_obstruction()
  site.settle()
  site.is_checking = true
  expect site.status() == :idle and (site.bank.travel(0) - 1850).abs() <= 6
  expect follow(edit site, [88.0, 3.0]) succeeds
}

test "a sweep that's far too short ends the measurement at once" {
  var site = unmeasured(1850.0)
  site.rig.motors[0].obstruct(600.0)
  site.bank.measure(0)
  site.run_to_stall(2)
  expect site.status() == :obstructed and site.has_failed()
}

test "a broken wire ends a measurement as it does a move" {
  var site = unmeasured(1850.0)
  site.bank.measure(0)
  site.run(blocks_in(5s))
  site.rig.motors[0].is_connected = false
  site.finish()
  expect site.status() == :no_ripples and site.has_failed()
}

test "a measurement that's given up leaves no position, and the travel as it was" {
  var site = measured_site()
  measured = site.bank.travel(0)
  site.bank.measure(0)
  site.run(blocks_in(5s))
  expect site.status() == :moving and site.bank.angle(0) is none
  expect site.bank.move_to(0, 45.0) fails Refusal.position_unknown

  if each(true, false) { site.bank.stop(0) } else { site.bank.forget(0) }
  site.settle()
  expect site.status() == :idle and site.bank.angle(0) is none
  site.homes()
  expect site.bank.travel(0) == measured
}

test "a louver that's told to measure or to home carries on measuring" {
  is_homing = each(false, true)
  var site = measured_site()
  site.rig.motors[0].physics.travel = 1820.0
  site.bank.measure(0)
  for _ in 0..20 {
    site.run(blocks_in(1s))
    if site.status() is not :moving { break }
    if is_homing { site.bank.home(0) } else { site.bank.measure(0) }
  }

  expect site.is_measured_well()
}

test "a measurement can take the place of a move, even as that's about to stall" {
  end = each(0.0, 90.0)
  var site = site_at(if end == 0.0 { 1.0 } else { 89.0 })
  site.bank.move_to(0, end)
  var ahead = copy site
  ahead.run(each(1, 20))
  while ahead.bank.status(0) is :moving {
    site.run(1)
    ahead.run(1)
  }

  expect site.measure() == :idle and site.is_measured_well()
}

test "a louver that has been told to forget an obstruction can be measured" {
  var site = site_at(45.0)
  site.rig.motors[0].obstruct(600.0)
  expect site.send_to(0.0) == :obstructed
  site.rig.motors[0].clear_obstruction()
  site.reaches_stop(90.0)
  expect site.bank.measure(0) fails Refusal.obstruction_remembered
  site.bank.forget(0)
  expect site.measure() == :idle and site.is_measured_well()
}

test "a measured louver is the same after a thousand restarts" {
  var site = measured_site()
  site.reaches(60.0)
  for _ in 0..1000 { site.restart() }
  expect site.true_degrees().is_near(site.degrees(), site.angle().uncertainty)
  site.reaches_stop(90.0)
}

fn measure_any(seed: Int, wear: F64, settings: Settings = Settings {}) -> Status {
  var rng = random.new(seed), site = any_unmeasured(wear, settings, seed, edit rng)
  measure_or_fault(edit site)
}

test "any sound louver is measured well, and then keeps in line" (seed: u16) {
  set_time_limit(120s)
  settings = Settings { travel_tolerance: if seed % 2 == 0 { 0.05 } else { 0.25 } }
  var rng = random.new(seed), site = any_unmeasured(0.0, settings, seed, edit rng)
  expect measure_or_fault(edit site) == :idle
  expect end_day(edit site, 10, edit rng) succeeds
}

test "a measured louver is at its stop, though it counts 2 ripples as it springs back" {
  expect measure_any(each(6605, 7768), 0.0) == :idle
}

test "a long stall's creep isn't taken for travel" {
  expect measure_any(each(0..6), 0.0, Settings { stall_time: 400ms }) == :idle
}

test "any worn louver is measured well, or ends in a fault" (seed: u16) {
  set_time_limit(120s)
  expect measure_any(seed, F64(1 + seed % 2) / 2.0) succeeds
}

// Their sweeps agree, on travels that are from 7 to 116 ripples out.
test "worn motors that miscount every sweep alike aren't trusted" {
  expect measure_any(each(4513, 9052, 9668, 14_695), 1.0) == :unmeasured
}

test "badly worn motors with a travel of 1850 are measured well, or end in a fault" {
  seed = each(270, 477, 663, 1022, 1263, 1692)
  var site = new_site([Motor.new(Physics { travel: 1850.0, wear: 1.0 }, 900.0, seed)])
  expect measure_or_fault(edit site) succeeds
}
