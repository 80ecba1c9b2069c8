// Finds the ripples in one motor's current, a sample at a time.

import math { tau }
import /driver/bridge { block_size }
import /driver/filter { Levels }

pub const fastest_tuning = 0.2

// What one motor did in one block. Bit n of `ripples` is set if one ended at sample n.
pub data Reading { ripples: u32, current_sum: i32, voltage_sum: i32 }

pub type Filter { mean: F32 = 0.0, low: F32 = 0.0, band: F32 = 0.0, is_cresting: Bool = false }

pub fn Filter.new() -> Filter { Filter {} }

// The band is centered on `speed`, in ripples a sample.
pub fn Filter.run(
  edit self,
  levels: Levels,
  speed: F64,
  currents: [i16],
  voltages: [i16],
) -> Reading {
  tuning = F32(tau * speed)
  var reading = Reading { ripples: 0, current_sum: 0, voltage_sum: 0 }
  for at in 0..block_size {
    reading.current_sum += currents[at]
    reading.voltage_sum += voltages[at]
    clipped = (F32(currents[at]) - @mean).clamp(-levels.clip, levels.clip)
    @mean = levels.mean_rate.mul_add(clipped, @mean)
    @low = tuning.mul_add(@band, @low)
    @band = tuning.mul_add(F32(-0.6).mul_add(@band, clipped) - @low, @band)
    if @is_cresting and @band <= 0.0 {
      @is_cresting = false
      reading.ripples += u32(1) << at
    } else if @band > levels.threshold {
      @is_cresting = true
    }
  }

  (@mean, @low, @band) = (flushed(@mean), flushed(@low), flushed(@band))
  reading
}

fn flushed(value: F32) -> F32 {
  if value.abs() < 1e-6 { 0.0 } else { value }
}
