import louvers { Settings }
import ./scenarios/day { step_to }
import ./scenarios/heat { drifting_day, rest_for }
import ./support/site { Site, Warming, site_at }

// A louver that has rested for a second, and whose readings now start to drift.
fn warming_at(degrees: F64, amps_rate: F64, volts_rate: F64) -> Site {
  var site = site_at(degrees)
  rest_for(edit site, 1.0 / 3600.0)
  site.warming = Warming { amps_rate, volts_rate }
  site
}

test "a resting louver keeps its angle while its readings drift, and then moves and closes" {
  set_time_limit(120s)
  (amps_rate, volts_rate, hours) = each((0.0, 0.01, 1.0), (0.01, 0.0, 1.0), (0.01, -0.01, 3.0))
  var site = warming_at(45.0, amps_rate, volts_rate)
  expect rest_for(edit site, hours) succeeds
  expect site.degrees() == 45.0
  expect step_to(edit site, 60.0) succeeds
  expect step_to(edit site, 0.0) succeeds
  expect site.degrees() == 0.0
}

test "a louver follows the sun while its readings drift" {
  set_time_limit(120s)
  var site = warming_at(0.0, 0.01, 0.01)
  for degrees in 1..=80 {
    expect rest_for(edit site, 1.0 / 60.0) succeeds
    expect step_to(edit site, F64(degrees)) succeeds
  }

  expect step_to(edit site, 0.0) succeeds
  expect site.degrees() == 0.0
}

test "a light gust is still counted after the readings have drifted" {
  set_time_limit(120s)
  var site = warming_at(45.0, 0.0, 0.01)
  expect rest_for(edit site, 1.0) succeeds
  site.rig.motors[0].physics.weight_amps = 0.4
  site.run(150)
  site.rig.motors[0].physics.weight_amps = 0.04
  site.run(100)
  angle = site.angle()
  expect site.status() == :idle and site.true_degrees().is_near(39.0, 0.5)
  expect site.true_degrees().is_near(angle.degrees, min(angle.uncertainty, 1.5))
}

// The simulator's time is scaled, so that an hour takes a tenth of the blocks.
const tenfold = Settings {
  sample_rate: 1000.0,
  free_speed: 66.0,
  stall_time: 500ms,
  silence_time: 5s,
}

// Each run is long, so slow/heat.stet tries more of them, in real time.
type Seed = Int where 0 <= it < 6

test "no drift within the limit does any harm, however seldom the louver rests" (seed: Seed) {
  set_time_limit(120s)
  pause = [0.0, 0.01, 0.7][seed % 3]
  expect drifting_day(seed, tenfold, 1.5, pause) succeeds
}
