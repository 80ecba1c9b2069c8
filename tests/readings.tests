// Boards whose converters read a little off zero, or drift with the day's heat.

import louvers { Angle, Bank, Settings }
import random
import ../simulator { Motor, Physics }
import ./scenarios/day { follow, step_to }
import ./scenarios/heat { drifting_day, rest_for }
import ./support/motors { random_physics }
import ./support/site { Site, Warming, site_at, site_of }
import ./support/units { blocks_in, steps }

fn off_by(milliamps: Int, millivolts: Int, physics: Physics = Physics {}) -> Physics {
  Physics {
    ..physics,
    offset_amps: F64(milliamps) / 1000.0,
    offset_volts: F64(millivolts) / 1000.0,
  }
}

test "a louver whose readings are off zero keeps its angle, and then moves and closes" {
  (milliamps, millivolts) = each((40, 0), (0, 300), (90, -720), (-90, 720))
  var site = site_at(45.0, off_by(milliamps, millivolts))
  site.run(blocks_in(10s))
  expect site.bank.angle(0) == Angle { degrees: 45.0, uncertainty: 0.2 }

  site.bank.move_to(0, 60.0)
  site.finish()
  expect site.status() == :idle and site.true_degrees().is_near(60.0, 0.3)

  site.bank.move_to(0, 0.0)
  site.finish()
  expect site.status() == :idle and site.true_degrees().is_near(0.0, 0.05)
}

test "a gust is counted though the readings are off zero" {
  var site = site_at(45.0, off_by(40, 300))
  site.run(each(blocks_in(10s), 1))
  site.rig.motors[0].physics.weight_amps = 0.8
  site.run(20)
  site.rig.motors[0].physics.weight_amps = 0.04
  site.settle()
  site.run(blocks_in(10s))
  expect site.true_degrees().is_near(43.0, 0.5) and site.error() <= 4.0
}

test "a louver that creeps steadily at 2% of the free speed isn't taken for an offset" {
  var site = site_at(45.0, off_by(40, 300))
  site.run(10)
  site.rig.motors[0].physics.weight_amps = 0.58
  site.run(1)
  site.rig.motors[0].physics.weight_amps = site.rig.motors[0].physics.friction_amps
  site.run(1000)
  expect site.true_degrees().is_near(43.0, 0.5) and site.error() <= 2.0
}

test "a driver that starts while its louver coasts finds the zero once it's at rest" {
  var site = site_at(45.0, off_by(40, 300))
  site.bank.move_to(0, 80.0)
  site.run(100)
  site.bank = Bank.new(Settings {}, 1)
  site.bank.home(0)
  site.settle()
  site.run(blocks_in(10s))
  expect site.status() == :idle and site.error() <= 2.0
}

// Up to 3% of the stall current, and of the supply.
type Milliamps = Int where -90 <= it <= 90
type Millivolts = Int where -720 <= it <= 720

test "no offsets within the limit do any harm" (seed: u16, offsets: [(Milliamps, Millivolts); 2]) {
  set_time_limit(120s)
  var rng = random.new(seed)
  var site = site_of(offsets.map(((milliamps, millivolts)) => {
    Motor.new(off_by(milliamps, millivolts, random_physics(0.0, edit rng)), 100.0, seed)
  }))

  // It's at rest before its first command, if there's time for that, and after its last.
  site.keeps_still(rng.below(2) * 200)
  expect follow(edit site, steps(5.0, 10.0, 0.5)) succeeds
  site.run(30)
  site.keeps_still(200)
}

fn Site.keeps_still(edit self, blocks: Size) {
  before = [@count(0), @count(1)]
  @run(blocks)
  expect [@count(0), @count(1)] == before
  expect every motor in 0..2 { @error(motor) <= F64(@count(motor).uncertainty) }
}

// A louver that has rested for a second, and whose readings now start to drift.
fn warming_at(degrees: F64, amps_rate: F64, volts_rate: F64) -> Site {
  var site = site_at(degrees)
  rest_for(edit site, 1.0 / 3600.0)
  site.warming = Warming { amps_rate, volts_rate }
  site
}

test "a resting louver keeps its angle while its readings drift, and then moves and closes" {
  set_time_limit(120s)
  (amps_rate, volts_rate, hours) = each((0.0, 0.01, 1.0), (0.01, 0.0, 1.0), (0.01, -0.01, 3.0))
  var site = warming_at(45.0, amps_rate, volts_rate)
  expect rest_for(edit site, hours) succeeds
  expect site.degrees() == 45.0
  expect step_to(edit site, 60.0) succeeds
  expect step_to(edit site, 0.0) succeeds
  expect site.degrees() == 0.0
}

test "a louver follows the sun while its readings drift" {
  set_time_limit(120s)
  var site = warming_at(0.0, 0.01, 0.01)
  for degrees in 1..=80 {
    expect rest_for(edit site, 1.0 / 60.0) succeeds
    expect step_to(edit site, F64(degrees)) succeeds
  }

  expect step_to(edit site, 0.0) succeeds
  expect site.degrees() == 0.0
}

test "a light gust is still counted after the readings have drifted" {
  set_time_limit(120s)
  var site = warming_at(45.0, 0.0, 0.01)
  expect rest_for(edit site, 1.0) succeeds
  site.rig.motors[0].physics.weight_amps = 0.4
  site.run(150)
  site.rig.motors[0].physics.weight_amps = 0.04
  site.run(100)
  angle = site.angle()
  expect site.status() == :idle and site.true_degrees().is_near(39.0, 0.5)
  expect site.true_degrees().is_near(angle.degrees, min(angle.uncertainty, 1.5))
}

// The simulator's time is scaled, so that an hour takes a tenth of the blocks.
const tenfold = Settings {
  sample_rate: 1000.0,
  free_speed: 66.0,
  stall_time: 500ms,
  silence_time: 5s,
}

// Each run is long, so slow/heat.stet tries more of them, in real time.
type Seed = Int where 0 <= it < 6

test "no drift within the limit does any harm, however seldom the louver rests" (seed: Seed) {
  set_time_limit(120s)
  pause = [0.0, 0.01, 0.7][seed % 3]
  expect drifting_day(seed, tenfold, 1.5, pause) succeeds
}
