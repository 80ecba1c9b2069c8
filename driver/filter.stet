// Finds ripples in many motors' currents at once. This is the only code that runs for every sample.
//
// Each current has its running mean taken off, is clipped so that a bouncing brush can't make the
// filter ring, and goes through a state-variable band-pass filter that's retuned for each block.

import math { tau }
import ./bridge { block_size }

// Motors are filtered side by side, this many to a vector.
const lanes = 16

// One over the band-pass filter's Q. The band is wide enough to follow a motor that's speeding up.
const damping: F32 = 0.6

// `mean_rate` is the share of its distance that the mean moves at each sample. The others are in
// the converter's counts. A ripple has to lift the filter's output above `threshold`.
pub data Levels { mean_rate: F32, clip: F32, threshold: F32 }

// `ripple` is the ripple's amplitude in counts, and `top_speed` is in ripples a sample.
pub fn Levels.new(ripple: F64, top_speed: F64) -> Levels {
  Levels {
    mean_rate: F32(0.5 * tau * top_speed),
    clip: F32(2.0 * ripple),
    threshold: F32(0.3 * ripple / F64(damping)),
  }
}

// What one motor did in one block. Bit n of `ripples` is set if one ended at sample n.
pub data Reading { ripples: u32, current_sum: i32, voltage_sum: i32 }

type Group {
  tuning: [F32; lanes] = [0.0; lanes],
  mean: [F32; lanes] = [0.0; lanes],
  low: [F32; lanes] = [0.0; lanes],
  band: [F32; lanes] = [0.0; lanes],
  // Bit n says that at sample n the output had passed the threshold, and not yet fallen to zero.
  crests: [u32; lanes] = [0; lanes],
  ripples: [u32; lanes] = [0; lanes],
  current_sum: [i32; lanes] = [0; lanes],
  voltage_sum: [i32; lanes] = [0; lanes],
}

pub type Filters { motors: Size, levels: Levels, groups: List<Group> }

pub fn Filters.new(motors: Size, levels: Levels) -> Filters {
  Filters { motors, levels, groups: List.filled(motors.ceil_div(lanes), Group {}) }
}

// In ripples a sample. The filter would be unstable from about 0.23.
pub const fastest_tuning = 0.2

// Centers a motor's band on `speed`, in ripples a sample.
pub fn Filters.tune(edit self, motor: Size, speed: F64) {
  @groups[motor / lanes].tuning[motor % lanes] = F32(tau * speed)
}

pub fn Filters.reading(self, motor: Size) -> Reading {
  group = @groups[motor / lanes]
  lane = motor % lanes
  Reading {
    ripples: group.ripples[lane],
    current_sum: group.current_sum[lane],
    voltage_sum: group.voltage_sum[lane],
  }
}

// Filters one block, in which each moment has one sample for every motor.
pub fn Filters.run(edit self, currents: [i16], voltages: [i16]) {
  require currents.size == @motors * block_size, voltages.size == currents.size

  for index in 0..@groups.size {
    first = index * lanes
    if first + lanes <= @motors {
      @groups[index].run(currents[first..], voltages[first..], @motors, @levels)
    } else {
      padded_currents = padded(currents, first, @motors)
      padded_voltages = padded(voltages, first, @motors)
      @groups[index].run(padded_currents, padded_voltages, lanes, @levels)
    }
  }
}

// Copies out the samples of the last few motors, so that a whole vector can be loaded from them.
fn padded(samples: [i16], first: Size, motors: Size) -> [i16; lanes * block_size] {
  var out = [i16(0); lanes * block_size]
  for moment in 0..block_size {
    row = samples[moment * motors + first..(moment + 1) * motors]
    out[moment * lanes..][..row.size].copy_from(row)
  }

  out
}

simd fn Group.run(edit self, currents: [i16], voltages: [i16], stride: Size, levels: Levels) {
  var tuning = @tuning, mean = copy @mean, low = copy @low, band = copy @band, crests = @crests
  var current_sum = [i32(0); lanes], voltage_sum = [i32(0); lanes]
  for moment in 0..block_size {
    current = currents[moment * stride..][..lanes]
    voltage = voltages[moment * stride..][..lanes]
    for k in 0..lanes {
      // A block of i16s can't overflow these sums, and `+%` spares the vector code a guard.
      current_sum[k] = current_sum[k] +% i32(current[k])
      voltage_sum[k] = voltage_sum[k] +% i32(voltage[k])

      offset = F32(current[k]) - mean[k]
      floored = if offset > -levels.clip { offset } else { -levels.clip }
      clipped = if floored < levels.clip { floored } else { levels.clip }
      mean[k] = levels.mean_rate.mul_add(clipped, mean[k])
      low[k] = tuning[k].mul_add(band[k], low[k])
      band[k] = tuning[k].mul_add((-damping).mul_add(band[k], clipped) - low[k], band[k])

      level = if crests[k] >= 1 << 31 { F32(0) } else { levels.threshold }
      crests[k] = (crests[k] >> 1) | (if band[k] > level { u32(1) << 31 } else { 0 })
    }
  }

  for k in 0..lanes {
    @ripples[k] = ((crests[k] <<% 1) | (@crests[k] >> 31)) & ~crests[k]
    @mean[k] = flushed(mean[k])
    @low[k] = flushed(low[k])
    @band[k] = flushed(band[k])
  }

  @crests = crests
  @current_sum = current_sum
  @voltage_sum = voltage_sum
}

// With a silent input the state would decay into subnormal floats, which are many times slower.
inline fn flushed(value: F32) -> F32 {
  if value.abs() < 1e-6 { 0.0 } else { value }
}
