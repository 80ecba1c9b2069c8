// Finds what each motor's converters read when it's at rest, and takes that off every reading.
//
// The first block is taken for the zero, so that there's one from the start. The first few steady
// blocks then give a better one, which also mends it if the louver was turning after all. From then
// on it follows a still motor's readings, but so slowly that it can't hide a gust.

import ./rows { Lane, Mask, Row, at_least, at_most, has, lanes, lanes_where, only, row_of, zeros }

// A block's means. `volts` is a share of the nominal supply, and `amps` of the nominal stall
// current.
pub data Signals { volts: Row = zeros, amps: Row = zeros }

// Below this share of their nominal values, the signals may be only noise, or a zero that's out.
const signal_floor = 0.01

pub inline fn Signals.with_current(self) -> Mask {
  lanes_where(k => @amps[k].abs() >= signal_floor)
}

pub inline fn Signals.with_voltage(self) -> Mask {
  lanes_where(k => @volts[k].abs() >= signal_floor)
}

pub spec fn Signals.is_quiet(self, k: Lane) -> Bool {
  not @amps[k].abs() >= signal_floor and not @volts[k].abs() >= signal_floor
}

// A reading may be off by this share of the supply, or of the stall current.
const largest_offset = 0.03

// In the same shares, each second. A reading may drift by 1% an hour, and the zero can go twice as
// fast, so that it keeps up through the noise.
const fastest_drift = 0.02 / 3600.0

const steady_blocks = 3

pub type Zero {
  offsets: Signals = Signals {},
  // The latest run of blocks that read alike.
  run_mean: Signals = Signals {},
  run_blocks: [u8; lanes] = [0; lanes],
  // The lanes that haven't had enough of those yet.
  measuring: Mask,
  // How far each zero may move, for the time since it last did. So it keeps up with a busy motor.
  leeway: Row = zeros,
}

pub fn Zero.new(motors: Mask) -> Zero { Zero { measuring: motors } }

// Takes each block as it was read, and returns what the motors really did.
pub inline fn Zero.correct(edit self, raw: Signals) -> Signals {
  if @measuring != 0 { @measure(raw) }
  Signals {
    volts: row_of(k => raw.volts[k] - @offsets.volts[k]),
    amps: row_of(k => raw.amps[k] - @offsets.amps[k]),
  }
}

// Takes each block as it was corrected. What's left in the `settled` lanes is drift and noise.
pub inline fn Zero.follow(edit self, signals: Signals, settled: Mask, block_seconds: F64) {
  for k in 0..lanes {
    leeway = @leeway[k] + fastest_drift * block_seconds
    most = if has(settled, k) { leeway } else { 0.0 }
    @offsets.volts[k] += at_most(at_least(signals.volts[k], -most), most)
    @offsets.amps[k] += at_most(at_least(signals.amps[k], -most), most)
    @leeway[k] = leeway - most
  }
}

fn Zero.measure(edit self, raw: Signals) {
  var left = @measuring
  while left != 0 {
    k = left.trailing_zeros()
    @measure_lane(k, raw.volts[k], raw.amps[k])
    left &= left - 1
  }
}

fn Zero.measure_lane(edit self, k: Lane, volts: F64, amps: F64) {
  is_first = @run_blocks[k] == 0
  (volts_change, amps_change) = (volts - @run_mean.volts[k], amps - @run_mean.amps[k])
  is_steady = are_within(volts_change, amps_change, signal_floor)
    and are_within(volts, amps, largest_offset + signal_floor)
  @run_blocks[k] = if is_steady { @run_blocks[k] + 1 } else { 1 }
  @run_mean.volts[k] += volts_change / F64(@run_blocks[k])
  @run_mean.amps[k] += amps_change / F64(@run_blocks[k])

  is_measured = @run_blocks[k] == steady_blocks
  if is_measured { @measuring &= ~only(k) }
  if is_first or is_measured {
    @offsets.volts[k] = @run_mean.volts[k]
    @offsets.amps[k] = @run_mean.amps[k]
  }
}

fn are_within(volts: F64, amps: F64, limit: F64) -> Bool {
  volts.abs() < limit and amps.abs() < limit
}
