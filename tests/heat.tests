import ../simulator { Physics }

// A louver that has rested for a second, and whose readings now start to drift.
fn warming(degrees: F64, amps_rate: F64, volts_rate: F64) -> Heat {
  var heat = Heat.new(Motor.new(Physics {}, degrees * 20.0, 1))
  expect heat.rest(1.0 / 3600.0) == none
  Heat { ..heat, amps_rate, volts_rate }
}

test "a resting louver keeps its angle while its readings drift, and then moves and closes" {
  set_time_limit(120s)
  (amps_rate, volts_rate, hours) = each((0.0, 0.01, 1.0), (0.01, 0.0, 1.0), (0.01, -0.01, 3.0))
  var heat = warming(45.0, amps_rate, volts_rate)
  expect heat.rest(hours) == none and heat.bank.angle(0)?.degrees == 45.0
  expect heat.move_to(60.0) == none
  expect heat.move_to(0.0) == none and heat.bank.angle(0)?.degrees == 0.0
}

test "a louver follows the sun while its readings drift" {
  set_time_limit(120s)
  var heat = warming(0.0, 0.01, 0.01)
  for degrees in 1..=80 {
    expect heat.rest(1.0 / 60.0) == none
    expect heat.move_to(F64(degrees)) == none
  }

  expect heat.move_to(0.0) == none and heat.bank.angle(0)?.degrees == 0.0
}

test "a light gust is still counted after the readings have drifted" {
  set_time_limit(120s)
  var heat = warming(45.0, 0.0, 0.01)
  expect heat.rest(1.0) == none
  heat.rig.motors[0].physics.weight_amps = 0.4
  for _ in 0..150 { heat.run() }
  heat.rig.motors[0].physics.weight_amps = 0.04
  for _ in 0..100 { heat.run() }
  angle = heat.bank.angle(0) else panic("a gust keeps the position")
  expect heat.bank.status(0) == :idle and heat.truth().is_near(39.0, 0.5)
  expect heat.truth().is_near(angle.degrees, min(angle.uncertainty, 1.5))
}

// The simulator's time is scaled, so that an hour takes a tenth of the blocks.
const tenfold = Settings {
  sample_rate: 1000.0,
  free_speed: 66.0,
  stall_time: 500ms,
  silence_time: 5s,
}

// Each run is long, so slow/heat.stet tries more of them, in real time.
type Seed = Int where 0 <= it < 6

test "no drift within the limit does any harm, however seldom the louver rests" (seed: Seed) {
  set_time_limit(120s)
  pause = [0.0, 0.01, 0.7][seed % 3]
  expect drifting_day(seed, tenfold, 1.5, pause) == none
}
