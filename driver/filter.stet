// Finds ripples in many motors' currents at once. This is the only code that runs for every sample.
//
// Each current has its running mean taken off, is clipped so that a bouncing brush can't make the
// filter ring, and goes through a state-variable band-pass filter that's retuned for each block.

import math { tau }
import ./bridge { block_size }
import ./rows { Row }

// Motors are filtered side by side, in groups of two rows, since the filter's floats are half as
// wide.
const lanes = 2 * rows.lanes

// One over the band-pass filter's Q. The band is wide enough to follow a motor that's speeding up.
const damping: F32 = 0.6

// `mean_rate` is the share of its distance that the mean moves at each sample. The others are in
// the converter's counts. A ripple has to lift the filter's output above `threshold`.
pub data Levels { mean_rate: F32, clip: F32, threshold: F32 }

// `ripple` is the ripple's amplitude in counts, and `top_speed` is in ripples a sample.
pub fn Levels.new(ripple: F64, top_speed: F64) -> Levels {
  Levels {
    mean_rate: F32(0.5 * tau * top_speed),
    clip: F32(2.0 * ripple),
    threshold: F32(0.3 * ripple / F64(damping)),
  }
}

// What a row of motors did in one block. Bit n of `ripples` is set if one ended at sample n.
pub data Readings {
  ripples: [u32; rows.lanes] = [0; rows.lanes],
  current_sum: [i32; rows.lanes] = [0; rows.lanes],
  voltage_sum: [i32; rows.lanes] = [0; rows.lanes],
}

type Group {
  tuning: [F32; lanes] = [0.0; lanes],
  mean: [F32; lanes] = [0.0; lanes],
  low: [F32; lanes] = [0.0; lanes],
  band: [F32; lanes] = [0.0; lanes],
  // Bit n says that at sample n the output had fallen to zero, and not yet passed the threshold.
  troughs: [u32; lanes] = [u32.max_value(); lanes],
  ripples: [u32; lanes] = [0; lanes],
  current_sum: [i32; lanes] = [0; lanes],
  voltage_sum: [i32; lanes] = [0; lanes],
}

pub type Filters {
  motors: Size,
  levels: Levels,
  groups: List<Group>,
  // If the last group isn't full, its vectors reach past the end of a block, so they read a copy.
  padded_currents: List<i16>,
  padded_voltages: List<i16>,
}

pub fn Filters.new(motors: Size, levels: Levels) -> Filters {
  padded_size = if motors % lanes == 0 { 0 } else { motors * block_size + lanes }
  Filters {
    motors,
    levels,
    groups: List.filled(motors.ceil_div(lanes), Group {}),
    padded_currents: List.filled(padded_size, i16(0)),
    padded_voltages: List.filled(padded_size, i16(0)),
  }
}

// In ripples a sample. The filter would be unstable from about 0.23.
pub const fastest_tuning = 0.2

// Centers the bands of a row of motors on `speeds`, in ripples a sample.
pub inline fn Filters.tune(edit self, row: Size, speeds: Row) {
  edit tuning = @groups[row / 2].tuning[row % 2 * rows.lanes..]
  for k in 0..rows.lanes { tuning[k] = F32(tau * speeds[k]) }
}

pub inline fn Filters.readings(self, row: Size) -> Readings {
  group = @groups[row / 2]
  first = row % 2 * rows.lanes
  var readings = Readings {}
  for k in 0..rows.lanes {
    readings.ripples[k] = group.ripples[first + k]
    readings.current_sum[k] = group.current_sum[first + k]
    readings.voltage_sum[k] = group.voltage_sum[first + k]
  }

  readings
}

// Filters one block, in which each moment has one sample for every motor.
pub fn Filters.run(edit self, currents: [i16], voltages: [i16]) {
  require currents.size == @motors * block_size, voltages.size == currents.size

  if @motors % lanes == 0 {
    run_groups(edit @groups, currents, voltages, @motors, @levels)
  } else {
    @padded_currents[..currents.size].copy_from(currents)
    @padded_voltages[..voltages.size].copy_from(voltages)
    run_groups(edit @groups, @padded_currents, @padded_voltages, @motors, @levels)
  }
}

// Each sample's work waits for the last sample's, so it takes three groups to keep a core busy.
simd fn run_groups(
  edit groups: [Group],
  currents: [i16],
  voltages: [i16],
  stride: Size,
  levels: Levels,
) {
  require voltages.size == currents.size

  for index in 0..groups.size by 3 {
    first = index * lanes
    edit rest = groups[index..]
    match rest.size {
      1 => run_abreast<1>(edit rest, currents[first..], voltages[first..], stride, levels)
      2 => run_abreast<2>(edit rest, currents[first..], voltages[first..], stride, levels)
      else => run_abreast<3>(edit rest, currents[first..], voltages[first..], stride, levels)
    }
  }
}

// Filters the first `n` groups. A lane that has no motor filters whatever samples come next.
inline fn run_abreast<n>(
  edit groups: [Group],
  currents: [i16],
  voltages: [i16],
  stride: Size,
  levels: Levels,
) {
  require groups.size >= n, voltages.size == currents.size

  // These are separate arrays, since a record of them is twice as slow without AVX-512.
  // `level` is what the output has to be above to be on a crest.
  var tuning = [[F32(0); lanes]; n], mean = copy tuning, low = copy tuning, band = copy tuning
  var level = copy tuning, troughs = [[u32(0); lanes]; n]
  var current_sum = [[i32(0); lanes]; n], voltage_sum = copy current_sum
  for g in 0..n {
    for k in 0..lanes {
      tuning[g][k] = groups[g].tuning[k]
      mean[g][k] = flushed(groups[g].mean[k])
      low[g][k] = flushed(groups[g].low[k])
      band[g][k] = flushed(groups[g].band[k])
      level[g][k] = if groups[g].troughs[k] >= 1 << 31 { levels.threshold } else { 0.0 }
    }
  }

  // `bit` marks the moment. A `for` would be unrolled, and then it's twice as slow to read memory.
  var at: Size = 0, bit = 1
  while 0 < bit < 1 << block_size {
    currents_now = currents[at..][..n * lanes]
    voltages_now = voltages[at..][..n * lanes]
    for g in 0..n {
      for k in 0..lanes {
        // A block of i16s can't overflow these sums, and `+%` spares the vector code a guard.
        current = i32(currents_now[g * lanes + k])
        current_sum[g][k] = current_sum[g][k] +% current
        voltage_sum[g][k] = voltage_sum[g][k] +% i32(voltages_now[g * lanes + k])

        offset = F32(current) - mean[g][k]
        floored = if offset > -levels.clip { offset } else { -levels.clip }
        clipped = if floored < levels.clip { floored } else { levels.clip }
        mean[g][k] = levels.mean_rate.mul_add(clipped, mean[g][k])
        low[g][k] = tuning[g][k].mul_add(band[g][k], low[g][k])
        high = (-damping).mul_add(band[g][k], clipped) - low[g][k]
        band[g][k] = tuning[g][k].mul_add(high, band[g][k])

        is_in_trough = not band[g][k] > level[g][k]
        level[g][k] = if is_in_trough { levels.threshold } else { 0.0 }
        if is_in_trough { troughs[g][k] |= u32(bit) }
      }
    }

    at += stride
    bit *= 2
  }

  for g in 0..n {
    edit group = groups[g]
    before = copy group.troughs
    group.mean = mean[g]
    group.low = low[g]
    group.band = band[g]
    group.troughs = troughs[g]
    group.current_sum = current_sum[g]
    group.voltage_sum = voltage_sum[g]
    for k in 0..lanes {
      group.ripples[k] = group.troughs[k] & ~((group.troughs[k] <<% 1) | (before[k] >> 31))
    }
  }
}

// With a silent input the state would decay into subnormal floats, which are many times slower.
inline fn flushed(value: F32) -> F32 {
  if value.abs() < 1e-6 { 0.0 } else { value }
}
