// Estimates how far a motor turns from its back-EMF, which is its voltage less the drop across its
// winding. The winding's resistance and the magnets' strength both drift with temperature, so the
// model measures them as it goes, and keeps a bound on how wrong each may be.

import ./pulse { Pulse }

// A block's means. `volts` is a share of the nominal supply, and `amps` of the nominal stall
// current.
pub data Signals { volts: F64, amps: F64 }

// What the model makes of a block. `emf` is a share of the nominal supply, and the rest are
// ripples. `doubt` bounds the error in `ripples`, and `drift` bounds it for a motor that only
// changes with the weather. `correction` revises the blocks since the motor started.
pub data Motion {
  emf: F64 = 0.0,
  ripples: F64 = 0.0,
  doubt: F64 = 0.0,
  drift: F64 = 0.0,
  correction: F64 = 0.0,
}

// Below this share of their nominal values, the signals may be only noise, or a zero that's out.
pub const signal_floor = 0.01
const offset_error = 0.003

// A motor's constant as a multiple of its nominal value. It's within `tolerance` of 1, and within
// `error` of `value`. Without measurements the error grows, by `aging` each second, which allows
// for a motor that heats fast. One that only changes with the weather stays within `calm_error`.
data Estimate { value: F64 = 1.0, error: F64, calm_error: F64, tolerance: F64, aging: F64 }

fn unmeasured(tolerance: F64, aging: F64) -> Estimate {
  Estimate { error: tolerance, calm_error: tolerance, tolerance, aging }
}

const nominal_gain = unmeasured(0.12, 0.02 / 60.0)
const nominal_resistance = unmeasured(0.3, 0.1 / 60.0)

// The errors that each kind of measurement leaves. A gain may have to last for hours, but a start
// or a pulse corrects its own travel with the resistance that it finds.
table Measurement  | error: F64 | calm_error: F64 {
  exact_gain       | 0.025      | 0.06
  rough_gain       | 0.06       | 0.08
  fine_resistance  | 0.15       | 0.03
  rough_resistance | 0.15       | 0.08
  stiff_resistance | 0.15       | 0.12
  blind_resistance | 0.3        | 0.2
}

// Moves `weight` of the way to a measurement. One that's far out of tolerance is a glitch.
fn Estimate.learn(edit self, measured: F64, kind: Measurement, weight: F64) {
  if not (measured - 1.0).is_near(0.0, 1.5 * @tolerance) { return }
  @value += weight * (measured - @value)
  @error += weight * (kind.error - @error)
  @calm_error += weight * (kind.calm_error - @calm_error)
}

fn Estimate.age(edit self, seconds: F64) {
  if @error < @tolerance + (@value - 1.0).abs() { @error += @aging * seconds }
}

// Measures the resistance as a motor starts. Its speed then grows with the charge that has passed,
// so volts = resistance * amps + k * charge. These are the sums for a least-squares fit of that.
data Start {
  charge: F64 = 0.0,
  // The block in which the current rises is left out, since the inductance distorts it.
  has_risen: Bool = false,
  blocks_rising: Int = 0,
  blocks: Int = 0,
  amps_amps: F64 = 0.0,
  amps_charge: F64 = 0.0,
  charge_charge: F64 = 0.0,
  volts_amps: F64 = 0.0,
  volts_charge: F64 = 0.0,
  volts_volts: F64 = 0.0,
  time_amps: F64 = 0.0,
  time_charge: F64 = 0.0,
  time_volts: F64 = 0.0,
  time_time: F64 = 0.0,
}

fn Start.add(edit self, signals: Signals) {
  Signals { volts, amps } = signals
  charge = @charge + 0.5 * amps
  @charge += amps
  if not @has_risen {
    @has_risen = amps.abs() > 0.3
    @blocks_rising += 1
    return
  }

  @blocks += 1
  @amps_amps += amps * amps
  @amps_charge += amps * charge
  @charge_charge += charge * charge
  @volts_amps += volts * amps
  @volts_charge += volts * charge
  @volts_volts += volts * volts

  time = F64(@blocks_rising + @blocks) - 0.5
  @time_amps += time * amps
  @time_charge += time * charge
  @time_volts += time * volts
  @time_time += time * time
}

// Returns the resistance, and how much lower a fit with friction put it if the motor ran free.
// Returns none if the fit is poor, as it is when a brush bounces or the louver hits something.
fn Start.fit(self, last: Signals, is_supple: Bool) -> (F64, F64?)? {
  determinant = @amps_amps * @charge_charge - @amps_charge * @amps_charge
  resistance = (@volts_amps * @charge_charge - @volts_charge * @amps_charge) / determinant
  k = (@volts_charge * @amps_amps - @volts_amps * @amps_charge) / determinant
  residue = @volts_volts - resistance * @volts_amps - k * @volts_charge
  if not residue < 7e-4 * @volts_volts { return none }

  // A motor whose current hasn't fallen is pressing on something, and has no back-EMF by now.
  is_held = last.volts.abs() * @amps_amps <= last.amps.abs() * @volts_amps
  if is_held { return (last.volts / last.amps, none) }

  time_per_amp = (@time_amps * @charge_charge - @time_charge * @amps_charge) / determinant
  time_per_charge = (@time_charge * @amps_amps - @time_amps * @amps_charge) / determinant
  volts_left = @time_volts - resistance * @time_amps - k * @time_charge
  time_left = @time_time - time_per_amp * @time_amps - time_per_charge * @time_charge
  bias = time_per_amp * volts_left / time_left
  is_free = last.amps.abs() >= 0.1
  excess = if bias > 0.05 and (is_free or not is_supple) { bias - 0.05 } else { 0.0 }
  (resistance - excess, if is_free { some(bias) } else { none })
}

// A start is measured for this long, and for enough blocks to judge the fit.
const start_seconds = 0.012
const start_blocks = 4

pub type Model {
  // The ripples in a block, for a nominal motor whose back-EMF is the whole supply.
  free_ripples: F64,
  block_seconds: F64,
  gain: Estimate = nominal_gain,
  resistance: Estimate,
  start: Start = Start {},
  pulse: Pulse = Pulse.new(),
  load: Load = :unknown,
  last_bias: F64 = 0.0,
  pub readonly phase: Phase = :at_rest,
}

// What the starts have shown of the louver's friction.
type Load = unknown | supple | stiff

pub type Phase = at_rest | starting | turning

pub fn Model.new(free_ripples: F64, block_seconds: F64, saved_resistance: F64) -> Model {
  error = nominal_resistance.tolerance + (saved_resistance - 1.0).abs()
  resistance = Estimate { ..nominal_resistance, value: saved_resistance, error, calm_error: error }
  Model { free_ripples, block_seconds, resistance }
}

pub fn Model.advance(edit self, signals: Signals, is_driven: Bool) -> Motion {
  @gain.age(@block_seconds)
  @resistance.age(@block_seconds)
  has_current = signals.amps.abs() >= signal_floor
  if not has_current and signals.volts.abs() < signal_floor and not @pulse.is_reading_coast() {
    @phase = :at_rest
    return Motion {}
  }

  if @phase is :at_rest {
    @start = Start {}
    @pulse = Pulse.new()
  }

  scale = @free_ripples * @gain.value
  emf = signals.volts - @resistance.value * signals.amps
  emf_error = @resistance.error * signals.amps.abs() + offset_error
  calm_emf_error = @resistance.calm_error * signals.amps.abs()

  // A driven motor that draws nothing has an open circuit, and the voltage is only the bridge's.
  is_open_circuit = is_driven and not has_current
  gain_error = if @load is :stiff { max(@gain.error, 0.05) } else { @gain.error }
  speed_error = if is_open_circuit { @gain.value } else { gain_error }
  calm_speed_error = if is_open_circuit { @gain.value } else { min(gain_error, @gain.calm_error) }
  doubt = @free_ripples * speed_error * emf.abs() + scale * emf_error
  drift = @free_ripples * calm_speed_error * emf.abs() + scale * calm_emf_error
  correction = scale * (@measure_start(signals) + @measure_pulse(signals, is_driven))
  Motion { emf, ripples: scale * emf, doubt, drift, correction }
}

// Returns what a new resistance adds to the back-EMF of all the blocks since the motor was at rest.
fn Model.measure_start(edit self, signals: Signals) -> F64 {
  if @phase is :turning { return 0.0 }

  // There's nothing to measure without an inrush, as when the motor was already turning.
  has_inrush = signals.amps.abs() >= signal_floor and @start.blocks_rising < start_blocks
  @phase = if has_inrush { :starting } else { :turning }
  @start.add(signals)
  if @start.blocks < start_blocks or F64(@start.blocks) * @block_seconds < start_seconds {
    return 0.0
  }

  @phase = :turning
  before = @resistance.value
  (measured, shown) = @start.fit(signals, @load is :supple) else return 0.0
  if @load is :stiff or (@load is :unknown and signals.amps.abs() < 0.1) {
    @resistance.learn(measured, :stiff_resistance, 0.5)
  } else {
    @resistance.learn(measured, :rough_resistance, 1.0)
  }

  if shown is some(bias) {
    is_stiff = bias > 0.1 or (@load is :stiff and not (bias < 0.0 and @last_bias < 0.0))
    @load = if is_stiff { :stiff } else { :supple }
    @last_bias = bias
  }

  (before - @resistance.value) * @start.charge
}

// The same for a pulse, early in its coast. Most of a pulse's voltage is the drop across the
// winding, so a resistance that's a little out would miscount every small step in the same way.
fn Model.measure_pulse(edit self, signals: Signals, is_driven: Bool) -> F64 {
  measured = @pulse.add(signals.volts, signals.amps, is_driven, @block_seconds) else return 0.0
  before = @resistance.value
  if @pulse.has_clean_coast() {
    @resistance.learn(measured, :fine_resistance, 1.0)
  } else if @load is :supple {
    @resistance.learn(measured, :rough_resistance, 1.0)
  } else {
    @resistance.learn(if measured < 1.3 { measured } else { 1.3 }, :blind_resistance, 1.0)
  }

  (before - @resistance.value) * @pulse.charge
}

// Takes how many ripples were counted for certain, for each one that the model predicted.
pub fn Model.calibrate(edit self, ratio: F64) { @gain.learn(@gain.value * ratio, :exact_gain, 0.5) }

// The same for a count that may have slipped, which is only used for want of a better one. The
// resistance's error can make it seem far out of tolerance, so it's cut down and not dropped.
pub fn Model.calibrate_roughly(edit self, ratio: F64, is_steady: Bool) {
  rough_error = Measurement.rough_gain.error
  if @gain.error >= rough_error or (is_steady and (ratio - 1.0).abs() > rough_error) {
    widest = 1.4 * @gain.tolerance
    @gain.learn((@gain.value * ratio).clamp(1.0 - widest, 1.0 + widest), :rough_gain, 0.5)
  }
}
