// Works out what a motor did in each block, and reports it. The louver decides what that means.

import ./bridge { block_size }
import ./counter { Counter, slowest_heard }
import ./filter { Reading, fastest_tuning }
import ./glide { Pace }
import ./louver { Report }
import ./model { Model }
import ./settings { Scale }
import ./watch { Watch }
import ./zero { Zero }

// A motor is only started once it has been still for this many blocks, so that it's never reversed
// while it turns, and so that each start can be measured.
const blocks_to_settle = 3

pub type Tracker {
  zero: Zero = Zero.new(),
  counter: Counter,
  watch: Watch = Watch.new(),
  pace: Pace = Pace {},
  still_blocks: Int = 0,
}

pub fn Tracker.new(scale: Scale) -> Tracker {
  Tracker { counter: Counter.new(Model.new(scale.free_ripples, scale.block_seconds)) }
}

pub fn Tracker.track(edit self, reading: Reading, is_driven: Bool, scale: Scale) -> Report {
  signals = @zero.correct(scale.signals(reading))
  tally = @counter.count(signals, reading.ripples, is_driven)
  @pace = @pace.next(@counter.motion.emf)
  is_still = not is_driven and @counter.is_at_rest()
  @still_blocks = if is_still { min(@still_blocks + 1, blocks_to_settle) } else { 0 }
  if not is_driven { @watch = Watch.new() }
  alarm = if is_driven {
    @watch.check(signals, @counter.motion, tally.observed != 0, scale)
  } else {
    none
  }

  Report {
    tally,
    pace: @pace,
    alarm,
    is_held: @watch.is_held(),
    is_open_circuit: @watch.is_open_circuit(),
    is_settled: @still_blocks == blocks_to_settle,
  }
}

// Where the filter should listen next, in ripples a sample. That's the model's speed, within the
// range in which ripples can be heard and the filter is stable.
pub fn Tracker.band_center(self, scale: Scale) -> F64 {
  slowest = slowest_heard * scale.free_ripples / F64(block_size)
  min(max(@counter.motion.ripples.abs() / F64(block_size), slowest), fastest_tuning)
}
