// Finds what one motor's converters read when it's at rest, and takes that off every reading.
//
// The first block is taken for the zero, so that there's one from the start. The first few steady
// blocks then give a better one, which also mends it if the louver was turning after all. From then
// on it follows a still motor's readings, but so slowly that it can't hide a gust.

import ./model { Signals, signal_floor }

// A reading may be off by this share of the supply, or of the stall current.
const largest_offset = 0.03

// The zero moves by at most this much each second.
const fastest_drift = 0.02 / 3600.0

const steady_blocks = 3

pub type Zero {
  offsets: Signals? = none,
  // The latest run of blocks that read alike.
  run_mean: Signals = Signals { volts: 0.0, amps: 0.0 },
  run_blocks: Int = 0,
  // How far it may move, for the time since it last did.
  leeway: F64 = 0.0,
}

pub fn Zero.new() -> Zero { Zero {} }

// Takes each block as it was read, and returns what the motor really did.
pub fn Zero.correct(edit self, raw: Signals) -> Signals {
  if @run_blocks < steady_blocks { @measure(raw) }
  difference(raw, @offsets else panic("the first block sets them"))
}

// Takes each block as it was corrected.
pub fn Zero.follow(edit self, signals: Signals, is_settled: Bool, block_seconds: F64) {
  @leeway += fastest_drift * block_seconds
  if not is_settled { return }
  edit offsets = @offsets else panic("the first block sets them")
  offsets.volts += signals.volts.clamp(-@leeway, @leeway)
  offsets.amps += signals.amps.clamp(-@leeway, @leeway)
  @leeway = 0.0
}

fn Zero.measure(edit self, raw: Signals) {
  change = difference(raw, @run_mean)
  is_steady = is_within(change, signal_floor) and is_within(raw, largest_offset + signal_floor)
  @run_blocks = if is_steady { @run_blocks + 1 } else { 1 }
  @run_mean.volts += change.volts / F64(@run_blocks)
  @run_mean.amps += change.amps / F64(@run_blocks)
  if @offsets is none or @run_blocks == steady_blocks { @offsets = @run_mean }
}

fn difference(a: Signals, b: Signals) -> Signals {
  Signals { volts: a.volts - b.volts, amps: a.amps - b.amps }
}

fn is_within(signals: Signals, limit: F64) -> Bool {
  signals.volts.abs() < limit and signals.amps.abs() < limit
}
