// Measures a motor's resistance as it starts.
//
// Its speed then grows with the charge that has passed, so volts = resistance * amps + k * charge.
// A least-squares fit of the first few blocks gives the resistance. The units are the model's.

import ./pulse { inrush_amps }
import ./rows { Lane, Mask, Row, at_least, has, lanes, lanes_where, row_of, zeros }
import ./zero { Signals }

// The sums for the fit.
pub type Start {
  pub readonly charge: Row = zeros,
  blocks_rising: Row = zeros,
  blocks: Row = zeros,
  amps_amps: Row = zeros,
  amps_charge: Row = zeros,
  charge_charge: Row = zeros,
  volts_amps: Row = zeros,
  volts_charge: Row = zeros,
  volts_volts: Row = zeros,
  // These are for a second fit, in which friction takes the speed away as time passes.
  time_amps: Row = zeros,
  time_charge: Row = zeros,
  time_volts: Row = zeros,
  time_time: Row = zeros,
  // The block in which the current rises is left out, since the inductance distorts it.
  risen: Mask = 0,
}

pub fn Start.new() -> Start { Start {} }

// A current has risen once a block's mean is over this share of the stall current. That's under
// half the inrush of a hot winding on a low supply, so any start gets there, though not in a block
// that has only its first few samples.
const risen_amps = 0.3

// A start is measured for this long, and for enough blocks to judge the fit.
const start_seconds = 0.012
const start_blocks = 4.0

// The share of the voltage's square that a good fit may leave unexplained. The fit leaves friction
// out, which accounts for nearly this much in a stiff louver.
const most_residue = 7e-4

// Leaving friction out steadies the fit, but puts a quick, stiff motor's resistance up to a quarter
// too high. The second fit shows that *bias*, and all but this much of it is taken off.
const most_bias = 0.05

// `resistance` still has the bias in it, unless the motor is `held`. A fit isn't `good` when a
// brush bounces or the louver hits something. It's `cut` if the power was cut in its last block,
// which gives any motor a bias.
pub data Fit { resistance: Row = zeros, bias: Row = zeros, good: Mask = 0, held: Mask, cut: Mask }

// The resistance, less the bias that's too much. That's left in the lanes that are `exempt`.
pub inline fn Fit.corrected(self, exempt: Mask) -> Row {
  row_of(k => {
    excess = if has(exempt | @held, k) { 0.0 } else { at_least(@bias[k] - most_bias, 0.0) }
    @resistance[k] - excess
  })
}

// Starts again on the lanes that were at rest. Returns those that still have an inrush to measure,
// which a motor that was already turning doesn't.
pub inline fn Start.add(edit self, signals: Signals, woken: Mask) -> Mask {
  Signals { volts, amps } = signals
  risen = @risen & ~woken
  inrush = signals.with_current() & (woken | lanes_where(k => @blocks_rising[k] < start_blocks))
  for k in 0..lanes {
    if has(woken, k) {
      @charge[k] = 0.0
      @blocks_rising[k] = 0.0
    }

    charge = @charge[k] + 0.5 * amps[k]
    @charge[k] += amps[k]
    has_risen = has(risen, k)
    if not has_risen { @blocks_rising[k] += 1.0 }
    @blocks[k] = if has_risen { @blocks[k] + 1.0 } else { 0.0 }
    @amps_amps[k] = if has_risen { @amps_amps[k] + amps[k] * amps[k] } else { 0.0 }
    @amps_charge[k] = if has_risen { @amps_charge[k] + amps[k] * charge } else { 0.0 }
    @charge_charge[k] = if has_risen { @charge_charge[k] + charge * charge } else { 0.0 }
    @volts_amps[k] = if has_risen { @volts_amps[k] + volts[k] * amps[k] } else { 0.0 }
    @volts_charge[k] = if has_risen { @volts_charge[k] + volts[k] * charge } else { 0.0 }
    @volts_volts[k] = if has_risen { @volts_volts[k] + volts[k] * volts[k] } else { 0.0 }

    time = @blocks_rising[k] + @blocks[k] - 0.5
    @time_amps[k] = if has_risen { @time_amps[k] + time * amps[k] } else { 0.0 }
    @time_charge[k] = if has_risen { @time_charge[k] + time * charge } else { 0.0 }
    @time_volts[k] = if has_risen { @time_volts[k] + time * volts[k] } else { 0.0 }
    @time_time[k] = if has_risen { @time_time[k] + time * time } else { 0.0 }
  }

  @risen = risen | lanes_where(k => amps[k].abs() > risen_amps)
  inrush
}

pub inline fn Start.is_complete(self, k: Lane, block_seconds: F64) -> Bool {
  @blocks[k] >= start_blocks and @blocks[k] * block_seconds >= start_seconds
}

// A motor whose current hasn't fallen isn't gaining speed, but is pressing on something. The fit
// would take what that gave for resistance. By now it has no back-EMF, so Ohm's law is enough.
inline fn Start.is_held(self, k: Lane, last: Signals) -> Bool {
  last.volts[k].abs() * @amps_amps[k] <= last.amps[k].abs() * @volts_amps[k]
}

// Fits a quantity to the current and the charge, from the sums of its products with each.
inline fn Start.solve(self, k: Lane, by_amps: F64, by_charge: F64) -> (F64, F64) {
  determinant = @amps_amps[k] * @charge_charge[k] - @amps_charge[k] * @amps_charge[k]
  (
    (by_amps * @charge_charge[k] - by_charge * @amps_charge[k]) / determinant,
    (by_charge * @amps_amps[k] - by_amps * @amps_charge[k]) / determinant,
  )
}

// `last` is the latest block. Only a start that's `complete` can have a good fit.
pub inline fn Start.fit(self, last: Signals, complete: Mask) -> Fit {
  held = lanes_where(k => @is_held(k, last))
  cut = lanes_where(k => last.amps[k].abs() < inrush_amps)
  var fit = Fit { held, cut }, residue = zeros
  for k in 0..lanes {
    (resistance, per_charge) = @solve(k, @volts_amps[k], @volts_charge[k])
    residue[k] = @volts_volts[k] - resistance * @volts_amps[k] - per_charge * @volts_charge[k]

    // Friction is fitted to what the current and the charge leave of the voltage, and of the time.
    (time_per_amp, time_per_charge) = @solve(k, @time_amps[k], @time_charge[k])
    volts_left = @time_volts[k] - resistance * @time_amps[k] - per_charge * @time_charge[k]
    time_left = @time_time[k] - time_per_amp * @time_amps[k] - time_per_charge * @time_charge[k]
    fit.bias[k] = time_per_amp * volts_left / time_left
    fit.resistance[k] = if has(held, k) { last.volts[k] / last.amps[k] } else { resistance }
  }

  fit.good = complete & lanes_where(k => residue[k] < most_residue * @volts_volts[k])
  fit
}
