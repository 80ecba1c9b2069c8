// Works out what a row of motors did in each block. Each one's louver decides what that means.

import ./bridge { block_size }
import ./counter { Counter, slowest_heard }
import ./filter { Readings, fastest_tuning }
import ./glide { Pace }
import ./louver { Report }
import ./model { Model }
import ./rows { Lane, Mask, Row, at_least, at_most, has, lanes, lanes_where, row_of, zeros }
import ./settings { Scale }
import ./watch { Watch }
import ./zero { Signals, Zero }

pub type Tracker {
  zero: Zero,
  model: Model = Model.new(),
  counter: Counter = Counter.new(),
  watch: Watch = Watch.new(),
  // Each motor's Pace.
  emf: Row = zeros,
  growth: Row = zeros,
  // The lanes that have a motor.
  motors: Mask,
  // The motors that were still in each of the last three blocks. One is only started after that
  // long, so that it's never reversed while it turns, and so that each start can be measured.
  still: [Mask; 3] = [0; 3],
}

pub fn Tracker.new(count: Size) -> Tracker {
  motors = lanes_where(k => k < count)
  Tracker { zero: Zero.new(motors), motors }
}

// Returns where the filters should listen next.
pub inline fn Tracker.track(edit self, readings: Readings, driven: Mask, scale: Scale) -> Row {
  signals = @zero.correct(signals_of(readings, @motors, scale))
  motion = @model.advance(signals, driven, scale.timing())
  heard = @counter.count(edit @model, motion, readings.ripples, driven)
  for k in 0..lanes {
    pace = @pace(k).next(motion.emf[k])
    @emf[k] = pace.emf
    @growth[k] = pace.growth
  }

  @still = [~(@model.active | driven), @still[0], @still[1]]
  @watch.check(signals, motion.emf, driven, heard, scale)
  row_of(k => band_center(motion.ripples[k], scale))
}

// Lanes that have no motor read as 0.
inline fn signals_of(readings: Readings, motors: Mask, scale: Scale) -> Signals {
  Signals {
    volts: row_of(k => if has(motors, k) {
      F64(readings.voltage_sum[k]) * scale.volts_per_sum
    } else {
      0.0
    }),
    amps: row_of(k => if has(motors, k) {
      F64(readings.current_sum[k]) * scale.amps_per_sum
    } else {
      0.0
    }),
  }
}

// The model's speed in ripples a sample, within the range in which ripples can be heard and the
// filter is stable.
inline fn band_center(ripples: F64, scale: Scale) -> F64 {
  slowest = slowest_heard * scale.free_ripples / F64(block_size)
  at_most(at_least(ripples.abs() / F64(block_size), slowest), fastest_tuning)
}

inline fn Tracker.pace(self, k: Lane) -> Pace { Pace { emf: @emf[k], growth: @growth[k] } }

inline fn Tracker.settled(self) -> Mask { @still[0] & @still[1] & @still[2] }

pub fn Tracker.report(edit self, k: Lane, scale: Scale) -> Report {
  Report {
    tally: @counter.take_tally(k),
    pace: @pace(k),
    alarm: @watch.alarm(k, scale),
    is_held: @watch.is_held(k),
    is_open_circuit: @watch.is_open_circuit(k),
    is_settled: has(@settled(), k),
  }
}
