// Boards whose converters read a little off zero.

import louvers { Angle, Bank, Settings }
import random
import ../simulator { Motor, Physics }
import ./scenarios/day { follow }
import ./support/motors { random_physics }
import ./support/site { Site, site_at, site_of }
import ./support/units { blocks_in, steps }

fn off_by(milliamps: Int, millivolts: Int, physics: Physics = Physics {}) -> Physics {
  Physics {
    ..physics,
    offset_amps: F64(milliamps) / 1000.0,
    offset_volts: F64(millivolts) / 1000.0,
  }
}

test "a louver whose readings are off zero keeps its angle, and then moves and closes" {
  (milliamps, millivolts) = each((40, 0), (0, 300), (90, -720), (-90, 720))
  var site = site_at(45.0, off_by(milliamps, millivolts))
  site.run(blocks_in(10s))
  expect site.bank.angle(0) == Angle { degrees: 45.0, uncertainty: 0.2 }

  site.bank.move_to(0, 60.0)
  site.finish()
  expect site.status() == :idle and site.true_degrees().is_near(60.0, 0.3)

  site.bank.move_to(0, 0.0)
  site.finish()
  expect site.status() == :idle and site.true_degrees().is_near(0.0, 0.05)
}

test "a gust is counted though the readings are off zero" {
  var site = site_at(45.0, off_by(40, 300))
  site.run(each(blocks_in(10s), 1))
  site.rig.motors[0].physics.weight_amps = 0.8
  site.run(20)
  site.rig.motors[0].physics.weight_amps = 0.04
  site.settle()
  site.run(blocks_in(10s))
  expect site.true_degrees().is_near(43.0, 0.5) and site.error() <= 4.0
}

test "a louver that creeps steadily at 2% of the free speed isn't taken for an offset" {
  var site = site_at(45.0, off_by(40, 300))
  site.run(10)
  site.rig.motors[0].physics.weight_amps = 0.58
  site.run(1)
  site.rig.motors[0].physics.weight_amps = site.rig.motors[0].physics.friction_amps
  site.run(1000)
  expect site.true_degrees().is_near(43.0, 0.5) and site.error() <= 2.0
}

test "a driver that starts while its louver coasts finds the zero once it's at rest" {
  var site = site_at(45.0, off_by(40, 300))
  site.bank.move_to(0, 80.0)
  site.run(100)
  site.bank = Bank.new(Settings {}, 1)
  site.bank.home(0)
  site.settle()
  site.run(blocks_in(10s))
  expect site.status() == :idle and site.error() <= 2.0
}

// Up to 3% of the stall current, and of the supply.
type Milliamps = Int where -90 <= it <= 90
type Millivolts = Int where -720 <= it <= 720

test "no offsets within the limit do any harm" (seed: u16, offsets: [(Milliamps, Millivolts); 2]) {
  set_time_limit(120s)
  var rng = random.new(seed)
  var site = site_of(offsets.map(((milliamps, millivolts)) => {
    Motor.new(off_by(milliamps, millivolts, random_physics(0.0, edit rng)), 100.0, seed)
  }))

  // It's at rest before its first command, if there's time for that, and after its last.
  site.keeps_still(rng.below(2) * 200)
  expect follow(edit site, steps(5.0, 10.0, 0.5)) succeeds
  site.run(30)
  site.keeps_still(200)
}

fn Site.keeps_still(edit self, blocks: Size) {
  before = [@count(0), @count(1)]
  @run(blocks)
  expect [@count(0), @count(1)] == before
  expect every motor in 0..2 { @error(motor) <= F64(@count(motor).uncertainty) }
}
