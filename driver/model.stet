// Estimates how far a motor turns from its back-EMF, which is its voltage less the drop across its
// winding. The winding's resistance and the magnets' strength both drift with temperature, so the
// model measures them as it goes, and keeps a bound on how wrong each may be.

import ./pulse { Pulse }
import ./rows { Lane, Mask, Row, at_least, at_most, has, lanes, lanes_where, row_of, zeros }
import ./start { Start }
import ./zero { Signals }

// What the model makes of a block. `emf` is a share of the nominal supply, and the rest are
// ripples. `doubt` bounds the error in `ripples`, and `drift` bounds it for a motor that only
// changes with the weather. `correction` revises the blocks since the motor started. They're all 0
// for a motor that's at rest.
pub data Motion {
  emf: Row = zeros,
  ripples: Row = zeros,
  doubt: Row = zeros,
  drift: Row = zeros,
  correction: Row = zeros,
}

// Says that no doubt or drift is negative. One that isn't a number is left for the tally to refuse.
pub spec fn Motion.adds_no_certainty(self) -> Bool {
  every k in 0..lanes { not @doubt[k] < 0.0 and not @drift[k] < 0.0 }
}

// Takes the `chosen` motors to be standing still, with the same doubt as if they were turning.
pub inline fn Motion.halted(self, chosen: Mask) -> Motion {
  Motion {
    ..self,
    emf: row_of(k => if has(chosen, k) { 0.0 } else { @emf[k] }),
    ripples: row_of(k => if has(chosen, k) { 0.0 } else { @ripples[k] }),
  }
}

// The share of the supply by which a back-EMF may be out for what's left of the readings' offsets.
// Their zero is only followed while a motor is still, so it can fall behind during a move.
const offset_error = 0.003

// As a multiple of its nominal value, each of a motor's constants is within `tolerance` of 1.
// Without measurements its error grows by `aging` each second, which allows for a motor that heats
// fast.
data Constant { tolerance: F64, aging: F64 }

const gain_constant = Constant { tolerance: 0.12, aging: 0.02 / 60.0 }
const resistance_constant = Constant { tolerance: 0.3, aging: 0.1 / 60.0 }

// A constant is within `error` of `value`. One that only changes with the weather stays within
// `calm_error`.
type Estimate { value: Row = [1.0; lanes], error: Row, calm_error: Row }
  claim are_in_range(@value, @error, @calm_error)

// No run of measurements can make an error negative, or a value change its sign.
spec fn are_in_range(value: Row, error: Row, calm_error: Row) -> Bool {
  every k in 0..lanes {
    0.5 <= value[k] <= 1.5 and 0.0 <= error[k] <= 1e7 and 0.0 <= calm_error[k] <= 1.0
  }
}

spec fn Estimate.at(self, k: Lane) -> [F64; 3] { [@value[k], @error[k], @calm_error[k]] }

fn unmeasured(constant: Constant) -> Estimate {
  proved require 0.0 <= constant.tolerance <= 0.3

  Estimate { error: [constant.tolerance; lanes], calm_error: [constant.tolerance; lanes] }
}

// The errors that each kind of measurement leaves, and the share of the way that an estimate moves
// to it. A gain may have to last for hours, but a start or a pulse corrects its own travel with the
// resistance that it finds.
data Measurement { of: Constant, error: F64, calm_error: F64, weight: F64 }

const exact_gain = Measurement { of: gain_constant, error: 0.025, calm_error: 0.06, weight: 0.5 }
const rough_gain = Measurement { of: gain_constant, error: 0.06, calm_error: 0.08, weight: 0.5 }

const fine_resistance = Measurement {
  of: resistance_constant,
  error: 0.15,
  calm_error: 0.03,
  weight: 1.0,
}

const rough_resistance = Measurement { ..fine_resistance, calm_error: 0.08 }

// A stiff louver's starts are harder to fit, above all from a stop, so they're averaged. It draws
// so much current that its gain takes on the resistance's error too, and its briefest pulse may be
// over before its coast can be read.
const stiff_resistance = Measurement { ..fine_resistance, calm_error: 0.12, weight: 0.5 }
const stiff_gain_error = 0.05
const blind_resistance = Measurement { ..fine_resistance, error: 0.3, calm_error: 0.2 }

// A measurement that's far out of tolerance is a glitch. Each weight is a power of two, so fusing
// its product with the sum changes no answer.
inline fn Estimate.learn(edit self, chosen: Mask, measured: Row, kind: Measurement) {
  proved require kind.weight == 0.5 or kind.weight == 1.0
  proved require 0.0 <= kind.of.tolerance <= 0.3,
    0.01 <= kind.error <= 0.5,
    0.01 <= kind.calm_error <= 0.5
  claim every k in 0..lanes { has(chosen, k) or identical(@at(k), (old self).at(k)) }

  for k in 0..lanes {
    invariant are_in_range(@value, @error, @calm_error)
    invariant every lane in 0..lanes {
      has(chosen, lane) or identical(@at(lane), (old self).at(lane))
    }

    if has(chosen, k) and (measured[k] - 1.0).abs() <= 1.5 * kind.of.tolerance {
      @value[k] = kind.weight.mul_add(measured[k] - @value[k], @value[k])
      @error[k] = kind.weight.mul_add(kind.error - @error[k], @error[k])
      @calm_error[k] = kind.weight.mul_add(kind.calm_error - @calm_error[k], @calm_error[k])
    }
  }
}

inline fn Estimate.age(edit self, constant: Constant, seconds: BlockSeconds) {
  proved require 0.0 <= constant.tolerance <= 0.3, 0.0 <= constant.aging <= 0.002

  for k in 0..lanes {
    invariant are_in_range(@value, @error, @calm_error)

    if @error[k] < constant.tolerance + (@value[k] - 1.0).abs() {
      @error[k] += constant.aging * seconds
    }
  }
}

// What the starts have shown of each louver's friction. Until one has, it's in neither set.
data Loads { stiff: Mask = 0, supple: Mask = 0, was_unbiased: Mask = 0 }

// Ripples can hide the bias for many starts, and a stop can reverse it for one. So a louver is
// stiff from a start that shows more than this, until two in a row show none at all.
const stiff_bias = 0.1

inline fn Loads.judge(edit self, chosen: Mask, bias: Row) {
  unbiased = chosen & lanes_where(k => bias[k] < 0.0)
  @stiff |= chosen & lanes_where(k => bias[k] > stiff_bias)
  @stiff &= ~(unbiased & @was_unbiased)
  @supple = (@supple | chosen) & ~@stiff
  @was_unbiased = (@was_unbiased & ~chosen) | unbiased
}

// `free_ripples` is the ripples in a block, for a nominal motor whose back-EMF is the whole supply.
pub data Timing { free_ripples: BlockRipples, block_seconds: BlockSeconds }

// A ripple lasts at least 8 samples.
pub type BlockRipples = F64 where 0.0 <= it <= 4.0

// With no limit, an error could age so far in a block that rounding would hide its next
// measurement.
pub type BlockSeconds = F64 where 0.0 <= it <= 1e9

pub type Model {
  gain: Estimate = unmeasured(gain_constant),
  resistance: Estimate,
  start: Start = Start.new(),
  pulse: Pulse = Pulse.new(),
  loads: Loads = Loads {},
  // The motors that aren't at rest, and those of them whose start is being measured.
  pub readonly active: Mask = 0,
  starting: Mask = 0,
}

// A winding's resistance, as a multiple of the nominal one.
pub type Resistance = F64 where 0.5 <= it <= 1.5

// A resistance from before a restart is only a guess, since the winding may have warmed or cooled.
pub fn Model.new(resistance: [Resistance; lanes] = [1.0; lanes]) -> Model {
  error = row_of(k => resistance_constant.tolerance + (resistance[k] - 1.0).abs())
  Model { resistance: Estimate { value: row_of(k => resistance[k]), error, calm_error: error } }
}

pub fn Model.resistance_at(self, k: Lane) -> Resistance { @resistance.value[k] }

// Says that nothing has changed but the gains of the `chosen` lanes.
pub spec fn Model.differs_only_in_gains(self, chosen: Mask, was: Model) -> Bool {
  identical(self, Model { ..was, gain: @gain })
    and every k in 0..lanes { has(chosen, k) or identical(@gain.at(k), was.gain.at(k)) }
}

pub inline fn Model.turning(self) -> Mask { @active & ~@starting }

// This is all that `advance` does while every motor stays at rest.
pub inline fn Model.age(edit self, seconds: BlockSeconds) {
  @gain.age(gain_constant, seconds)
  @resistance.age(resistance_constant, seconds)
}

pub inline fn Model.advance(edit self, signals: Signals, driven: Mask, timing: Timing) -> Motion {
  claim result.adds_no_certainty()

  Signals { volts, amps } = signals
  @age(timing.block_seconds)
  with_current = signals.with_current()
  active = with_current | signals.with_voltage() | @pulse.reading_coast()
  woken = active & ~@active
  @active = active

  // A driven motor that draws nothing has an open circuit, and the voltage is only the bridge's.
  open_circuit = driven & ~with_current
  scale = row_of(k => timing.free_ripples * @gain.value[k])
  var motion = Motion {}
  for k in 0..lanes {
    invariant motion.adds_no_certainty()

    is_active = has(active, k)
    emf = if is_active { volts[k] - @resistance.value[k] * amps[k] } else { 0.0 }
    emf_error = @resistance.error[k] * amps[k].abs() + offset_error
    calm_emf_error = @resistance.calm_error[k] * amps[k].abs()
    is_open = has(open_circuit, k)
    gain_error = at_least(@gain.error[k], if has(@loads.stiff, k) { stiff_gain_error } else { 0.0 })
    speed_error = if is_open { @gain.value[k] } else { gain_error }
    calm_speed_error = if is_open {
      @gain.value[k]
    } else {
      at_most(gain_error, @gain.calm_error[k])
    }

    doubt = timing.free_ripples * speed_error * emf.abs() + scale[k] * emf_error
    drift = timing.free_ripples * calm_speed_error * emf.abs() + scale[k] * calm_emf_error
    motion.emf[k] = emf
    motion.ripples[k] = scale[k] * emf
    motion.doubt[k] = if is_active { doubt } else { 0.0 }
    motion.drift[k] = if is_active { drift } else { 0.0 }
  }

  @starting = (@starting & active) | woken
  if @pulse.follow(active, woken) or @starting != 0 {
    by_start = @measure_start(signals, woken, timing.block_seconds)
    by_pulse = @measure_pulse(signals, woken, driven, timing.block_seconds)
    motion.correction = row_of(k => scale[k] * (by_start[k] + by_pulse[k]))
  }

  motion
}

// Returns what a new resistance adds to the back-EMF of all the blocks since the motor was at rest.
inline fn Model.measure_start(edit self, signals: Signals, woken: Mask, block_seconds: F64) -> Row {
  if @starting == 0 { return zeros }
  inrush = @start.add(signals, woken)
  complete = @starting & lanes_where(k => @start.is_complete(k, block_seconds))
  @starting &= inrush & ~complete
  if complete == 0 { return zeros }

  // Cutting the power distorts the last block, and gives any motor a bias. Such a start says
  // nothing of the louver, which is taken to be stiff unless it's known not to be.
  fit = @start.fit(signals, complete)
  stiff = @loads.stiff | (fit.cut & ~@loads.supple)

  before = copy @resistance.value
  measured = fit.corrected(exempt: fit.cut & @loads.supple)
  @resistance.learn(fit.good & ~stiff, measured, rough_resistance)
  @resistance.learn(fit.good & stiff, measured, stiff_resistance)
  @loads.judge(fit.good & ~fit.cut & ~fit.held, fit.bias)
  row_of(k => (before[k] - @resistance.value[k]) * @start.charge[k])
}

// The same for a pulse, early in its coast. Most of a pulse's voltage is the drop across the
// winding, so a resistance that's a little out would miscount every small step in the same way.
inline fn Model.measure_pulse(
  edit self,
  signals: Signals,
  woken: Mask,
  driven: Mask,
  block_seconds: F64,
) -> Row {
  finished = @pulse.add(signals, woken, driven, block_seconds)
  if finished == 0 { return zeros }

  before = copy @resistance.value
  measured = row_of(k => @pulse.resistance(k))
  clean = @pulse.clean_coasts(signals.volts)
  @resistance.learn(finished & clean, measured, fine_resistance)

  // The back-EMF of a coast that wasn't read passes for resistance, so this may be far too high.
  brief = finished & ~clean & @pulse.briefest()
  capped = row_of(k => at_most(measured[k], 1.0 + resistance_constant.tolerance))
  @resistance.learn(brief & @loads.supple, measured, rough_resistance)
  @resistance.learn(brief & ~@loads.supple, capped, blind_resistance)
  row_of(k => (before[k] - @resistance.value[k]) * @pulse.charge[k])
}

// Takes how many ripples were counted for certain, for each one that the model predicted.
pub inline fn Model.calibrate(edit self, chosen: Mask, ratio: Row) {
  claim @differs_only_in_gains(chosen, old self)

  @gain.learn(chosen, row_of(k => @gain.value[k] * ratio[k]), exact_gain)
}

// The resistance's error can make a gain seem far out of tolerance. If that were dropped as a
// glitch, the model would never come near enough to hold a lock, so it's cut down to this.
const widest_rough_gain = 1.4 * gain_constant.tolerance

// Calibrates on a count that may have slipped, which is only used for want of a better one. That
// includes when `steady` ripples show the gain to be out, as a new resistance can leave it.
pub inline fn Model.calibrate_roughly(edit self, chosen: Mask, ratio: Row, steady: Mask) {
  claim @differs_only_in_gains(chosen, old self)

  unsure = lanes_where(k => @gain.error[k] >= rough_gain.error)
  refuted = steady & lanes_where(k => (ratio[k] - 1.0).abs() > rough_gain.error)
  wanting = chosen & (unsure | refuted)
  if wanting != 0 {
    (low, high) = (1.0 - widest_rough_gain, 1.0 + widest_rough_gain)
    measured = row_of(k => at_most(at_least(@gain.value[k] * ratio[k], low), high))
    @gain.learn(wanting, measured, rough_gain)
  }
}
