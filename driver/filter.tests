import random

const levels = Levels.new(20.0, 0.066)

// Counts the ripples that the filter finds in 3,200 samples of one motor's current.
fn ripples_found(tuned_to: F64, current_at: fn(F64) -> F64) -> Int {
  var filters = Filters.new(1, levels), found = 0
  filters.tune(0, tuned_to)
  for block in 0..110 {
    currents = List.filled_by(block_size, at => {
      i16(current_at(F64(block * block_size + at)).round().to_int() else panic("not finite"))
    })

    filters.run(currents, currents)
    if block >= 10 { found += filters.reading(0).ripples.count_ones() }
  }

  found
}

test "it finds each ripple on a falling current, at the speed that it's tuned to" {
  count = each(64, 190, 400)
  speed = F64(count) / 3200.0
  expect ripples_found(speed, t => 900.0 - 0.1 * t + 20.0 * (tau * speed * t).sin()) == count
}

test "it ignores mains hum, and ripples that are too faint" {
  expect ripples_found(0.06, t => 400.0 + 30.0 * (tau * 0.01 * t).sin()) == 0
  expect ripples_found(0.06, t => 400.0 + 3.0 * (tau * 0.06 * t).sin()) == 0
}

// The same filter for one motor, a sample at a time.
type PlainFilter { mean: F32 = 0.0, low: F32 = 0.0, band: F32 = 0.0, is_cresting: Bool = false }

fn PlainFilter.run(edit self, speed: F64, currents: [i16], voltages: [i16]) -> Reading {
  tuning = F32(tau * speed)
  var reading = Reading { ripples: 0, current_sum: 0, voltage_sum: 0 }
  for at in 0..block_size {
    reading.current_sum += currents[at]
    reading.voltage_sum += voltages[at]
    clipped = (F32(currents[at]) - @mean).clamp(-levels.clip, levels.clip)
    @mean = levels.mean_rate.mul_add(clipped, @mean)
    @low = tuning.mul_add(@band, @low)
    @band = tuning.mul_add(F32(-0.6).mul_add(@band, clipped) - @low, @band)
    if @is_cresting and @band <= 0.0 {
      @is_cresting = false
      reading.ripples += u32(1) << at
    } else if @band > levels.threshold {
      @is_cresting = true
    }
  }

  reading
}

test "every motor gets the plain filter's answers, however many there are" (seed: u16) {
  motors = each(0, 1, 15, 16, 17, 37)
  loudness = each(40, 32_767)
  var rng = random.new(seed), filters = Filters.new(motors, levels)
  var plain = List.filled(motors, PlainFilter {})
  for _ in 0..4 {
    currents = List.filled_by(motors * block_size, _ => i16(rng.between(-loudness - 1, loudness)))
    voltages = List.filled_by(motors * block_size, _ => i16(rng.between(-32_768, 32_767)))
    speeds = List.filled_by(motors, _ => 0.01 + 0.15 * rng.float())
    for motor, speed in speeds { filters.tune(motor, speed) }
    filters.run(currents, voltages)
    for motor, speed in speeds {
      own_currents = List.filled_by(block_size, at => currents[at * motors + motor])
      own_voltages = List.filled_by(block_size, at => voltages[at * motors + motor])
      expect filters.reading(motor) == plain[motor].run(speed, own_currents, own_voltages)
    }
  }
}
