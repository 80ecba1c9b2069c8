import random
import /tests/plain/filter as plain_filter

const levels = Levels.new(20.0, 0.066)

// Counts the ripples that the filter finds in 3,200 samples of one motor's current.
fn ripples_found(tuned_to: F64, current_at: fn(F64) -> F64) -> Int {
  var filters = Filters.new(1, levels), found = 0
  filters.tune(0, [tuned_to; rows.lanes])
  for block in 0..110 {
    currents = List.filled_by(block_size, at => {
      i16(current_at(F64(block * block_size + at)).round().to_int() else panic("not finite"))
    })

    filters.run(currents, currents)
    if block >= 10 { found += filters.readings(0).ripples[0].count_ones() }
  }

  found
}

test "it finds each ripple on a falling current, at the speed that it's tuned to" {
  count = each(64, 190, 400)
  speed = F64(count) / 3200.0
  expect ripples_found(speed, t => 900.0 - 0.1 * t + 20.0 * (tau * speed * t).sin()) == count
}

test "it ignores mains hum, and ripples that are too faint" {
  expect ripples_found(0.06, t => 400.0 + 30.0 * (tau * 0.01 * t).sin()) == 0
  expect ripples_found(0.06, t => 400.0 + 3.0 * (tau * 0.06 * t).sin()) == 0
}

test "every motor gets the plain filter's answers, however many there are" (seed: u16) {
  motors = each(0, 1, 15, 16, 17, 37, 48, 49)
  loudness = each(40, 32_767)
  var rng = random.new(seed), filters = Filters.new(motors, levels)
  var plain = List.filled(motors, plain_filter.Filter.new())
  for _ in 0..4 {
    currents = List.filled_by(motors * block_size, _ => i16(rng.between(-loudness - 1, loudness)))
    voltages = List.filled_by(motors * block_size, _ => i16(rng.between(-32_768, 32_767)))
    speeds = List.filled_by(motors, _ => 0.01 + 0.15 * rng.float())
    for row in 0..motors.ceil_div(rows.lanes) {
      filters.tune(row, rows.row_of(k => speeds.get(row * rows.lanes + k) else 0.0))
    }

    filters.run(currents, voltages)
    for motor, speed in speeds {
      own_currents = List.filled_by(block_size, at => currents[at * motors + motor])
      own_voltages = List.filled_by(block_size, at => voltages[at * motors + motor])
      expected = plain[motor].run(levels, speed, own_currents, own_voltages)
      (readings, k) = (filters.readings(motor / rows.lanes), motor % rows.lanes)
      expect readings.ripples[k] == expected.ripples
      expect readings.current_sum[k] == expected.current_sum
      expect readings.voltage_sum[k] == expected.voltage_sum
    }
  }
}
