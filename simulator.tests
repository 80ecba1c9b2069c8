const quiet = Physics { hum: 0.0, noise_amps: 0.0, noise_volts: 0.0 }

fn Motor.run(edit self, drive: Drive, samples: Size) -> List<Sample> {
  var taken = List<Sample>()
  for _ in 0..samples { taken.push(@step(drive)) }
  taken
}

test "a motor settles where its back-EMF and its load balance the supply" {
  var motor = Motor.new(quiet, 0.0, 1)
  _ = motor.run(:opening, 2000)
  expect motor.speed.is_near((24.0 - 8.0 * 0.39) / 24.0 * 660.0, 1.0)
}

test "the current ripples once for each segment that passes" {
  var motor = Motor.new(quiet, 0.0, 1)
  _ = motor.run(:opening, 2000)
  start = motor.position
  samples = motor.run(:opening, 2000)
  var rises = 0
  for at in 1..samples.size {
    if samples[at - 1].milliamps < 390 <= samples[at].milliamps { rises += 1 }
  }

  expect F64(rises).is_near(motor.position - start, 1.0)
}

test "a motor that's switched off coasts, with a voltage and no current" {
  var motor = Motor.new(quiet, 0.0, 1)
  _ = motor.run(:opening, 2000)
  start = motor.position
  samples = motor.run(:off, 2000)
  expect samples[100].milliamps == 0 and samples[100].millivolts > 15_000
  expect motor.speed == 0.0 and 20.0 < motor.position - start < 30.0
}

test "a stop or an obstruction stalls the motor" {
  var motor = Motor.new(quiet, 50.0, 1)
  expect 2900 < -motor.run(:closing, 3000)[2999].milliamps < 3100
  expect motor.position.is_near(0.0, 1.0)

  motor.obstruct(70.0)
  expect 2900 < motor.run(:opening, 3000)[2999].milliamps < 3100
  expect motor.position.is_near(70.0, 1.0)
}

test "a rig interleaves its motors' samples" {
  var rig = Rig.new([Motor.new(quiet, 900.0, 1), Motor.new(quiet, 900.0, 2)])
  rig.run_block(index => if index == 0 { :opening } else { :closing })
  expect rig.currents.size == 2 * block_size
  expect rig.voltages[..4] == [24_000, -24_000, 24_000, -24_000]
}
