import random
import ../simulator { Motor, Physics }
import ../tests/support/motors { random_physics }
import ./bridge { Drive, block_size }
import ./estimate { rough_resistance }

// The trials use the first lane.
const timing = Timing { free_ripples: 660.0 * 0.0032, block_seconds: 0.0032 }

type Trial { motor: Motor, model: Model = Model.new(), position: F64 = 900.0, doubt: F64 = 0.0 }

fn trial_of(physics: Physics) -> Trial { Trial { motor: Motor.new(physics, 900.0, 1) } }

fn Trial.run(edit self, drive: Drive, blocks: Size) {
  for _ in 0..blocks {
    var signals = Signals {}
    for _ in 0..block_size {
      sample = @motor.step(drive)
      signals.volts[0] += F64(sample.millivolts) / 24_000.0 / F64(block_size)
      signals.amps[0] += F64(sample.milliamps) / 3000.0 / F64(block_size)
    }

    motion = @model.advance(signals, Mask(Int(drive is not :off)), timing)
    @position += motion.ripples[0] + motion.correction[0]
    @doubt += motion.doubt[0]
  }
}

test "a start measures the resistance of a cold or a hot winding" {
  ohms = each(5.8, 8.0, 10.2)
  var trial = trial_of(Physics { ohms })
  trial.run(each(Drive.opening, :closing), 6)
  expect trial.model.resistance.value[0].is_near(ohms / 8.0, 0.06)
}

test "every free start of a sound motor measures its resistance" (seed: u16) {
  var rng = random.new(seed)
  physics = Physics { ..random_physics(0.0, edit rng), friction_amps: 0.25 + 0.75 * rng.float() }
  var trial = Trial { motor: Motor.new(physics, 900.0 + rng.float(), seed) }
  trial.run(each(Drive.opening, :closing), 6)
  resistance = trial.model.resistance
  expect resistance.error[0].is_near(rough_resistance.error, 0.001)
  expect resistance.value[0].is_near(physics.ohms / 8.0, rough_resistance.error)
}

test "friction doesn't pass for resistance in a quick motor, which is marked as stiff" {
  physics = Physics { ohms: 10.0, acceleration_per_amp: 40_000.0, friction_amps: each(0.65, 1.0) }
  var trial = trial_of(physics)
  trial.run(each(Drive.opening, :closing), 6)
  expect trial.model.loads.stiff == 1 and trial.model.resistance.value[0].is_near(1.25, 0.08)
}

test "no pulse marks the default motor as stiff" {
  var trial = trial_of(Physics {})
  blocks = each(1..=10)
  for _ in 0..30 {
    trial.run(:opening, blocks)
    trial.run(:off, 40)
    expect trial.model.loads.stiff == 0
  }
}

test "the model follows a start, a run and a coast to within its doubt" {
  physics = Physics { ohms: each(5.8, 10.2), volts_per_speed: 24.0 / each(590.0, 660.0, 730.0) }
  var trial = trial_of(physics)
  trial.run(:opening, each(2, 50))
  trial.run(:off, 60)
  expect trial.model.active == 0
  expect trial.position.is_near(trial.motor.position, trial.doubt)
  expect trial.doubt < 3.0 + 0.25 * (trial.motor.position - 900.0)
}

test "a pulse's travel is right whatever the resistance, even if it hardly coasts" {
  var trial = trial_of(Physics { ohms: each(5.8, 10.2), friction_amps: each(0.25, 0.65) })
  trial.run(each(Drive.opening, :closing), each(1..=10))
  trial.run(:off, 60)
  expect trial.position.is_near(trial.motor.position, 0.1)
}

test "a pulse whose coast hits something doesn't spoil the resistance" {
  var trial = trial_of(Physics {})
  trial.motor.obstruct(900.0 + F64(each(1..80)) / 5.0)
  trial.run(:opening, each(2, 4, 8))
  trial.run(:off, 60)
  expect trial.model.resistance.value[0].is_near(1.0, fine_resistance.error)
}

test "a gust isn't taken for a pulse" {
  var trial = trial_of(Physics { weight_amps: 0.8 })
  trial.run(:off, 20)
  expect trial.model.resistance.value[0] == 1.0
}

test "noise at rest moves nothing" {
  var trial = trial_of(Physics {})
  trial.run(:off, 500)
  expect trial.position == 900.0 and trial.doubt == 0.0
}

test "counted ripples teach the model its gain, which it trusts less as time passes" {
  var model = Model.new()
  for _ in 0..10 { model.calibrate(1, [1.1 / model.gain.value[0]; lanes]) }
  expect model.gain.value[0].is_near(1.1, 0.001) and model.gain.error[0] < 0.03
  for _ in 0..3600 {
    _ = model.advance(Signals {}, 0, Timing { free_ripples: 2.0, block_seconds: 1.0 })
  }

  expect model.gain.error[0].is_near(0.22, 0.001)
}
