// Spells out times and angles.

import louvers { block_size }
import ../../simulator { sample_rate }

// The whole blocks in this time, at the simulator's sample rate. A second is 312 and a half.
pub fn blocks_in(time: Duration) -> Size { time.ms() * sample_rate / (1000 * block_size) }

// The angles after `first`, up to and including `last`.
pub fn steps(first: F64, last: F64, step: F64) -> List<F64> {
  count = ((last - first) / step).abs().round().to_int() else panic("the step is 0")
  List.filled_by(count, done => first + (last - first) * F64(done + 1) / F64(count))
}
