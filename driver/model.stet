// Estimates how far a motor turns from its back-EMF, which is its voltage less the drop across its
// winding. The winding's resistance and the magnets' strength both drift with temperature, so the
// model measures them as it goes, and keeps a bound on how wrong each may be.

import ./estimate {
  BlockSeconds, Estimate, Resistance, exact_gain, fine_resistance, gain_constant, remembered,
  resistance_constant, rough_gain, unmeasured,
}
import ./loads { Loads }
import ./pulse { Pulse }
import ./rows { Lane, Mask, Row, at_least, at_most, has, lanes, lanes_where, row_of, zeros }
import ./start { Start }
import ./zero { Signals }

// What the model makes of a block. `emf` is a share of the nominal supply, and the rest are
// ripples. `doubt` bounds the error in `ripples`, and `drift` bounds it for a motor that only
// changes with the weather. `correction` revises the blocks since the motor started. They're all 0
// for a motor that's at rest.
pub data Motion {
  emf: Row = zeros,
  ripples: Row = zeros,
  doubt: Row = zeros,
  drift: Row = zeros,
  correction: Row = zeros,
}

// Says that no doubt or drift is negative. One that isn't a number is left for the tally to refuse.
pub spec fn Motion.adds_no_certainty(self) -> Bool {
  every k in 0..lanes { not @doubt[k] < 0.0 and not @drift[k] < 0.0 }
}

// Takes the `chosen` motors to be standing still, with the same doubt as if they were turning.
pub inline fn Motion.halted(self, chosen: Mask) -> Motion {
  Motion {
    ..self,
    emf: row_of(k => if has(chosen, k) { 0.0 } else { @emf[k] }),
    ripples: row_of(k => if has(chosen, k) { 0.0 } else { @ripples[k] }),
  }
}

// The share of the supply by which a back-EMF may be out for what's left of the readings' offsets.
// Their zero is only followed while a motor is still, so it can fall behind during a move.
const offset_error = 0.003

// `free_ripples` is the ripples in a block, for a nominal motor whose back-EMF is the whole supply.
pub data Timing { free_ripples: BlockRipples, block_seconds: BlockSeconds }

// A ripple lasts at least 8 samples.
pub type BlockRipples = F64 where 0.0 <= it <= 4.0

pub type Model {
  gain: Estimate = unmeasured(gain_constant),
  resistance: Estimate,
  start: Start = Start.new(),
  pulse: Pulse = Pulse.new(),
  loads: Loads = Loads.new(),
  // The motors that aren't at rest, and those of them whose start is being measured.
  pub readonly active: Mask = 0,
  starting: Mask = 0,
}

pub fn Model.new(resistance: [Resistance; lanes] = [1.0; lanes]) -> Model {
  Model { resistance: remembered(resistance) }
}

pub fn Model.resistance_at(self, k: Lane) -> Resistance { @resistance.value[k] }

// Says that nothing has changed but the gains of the `chosen` lanes.
pub spec fn Model.differs_only_in_gains(self, chosen: Mask, was: Model) -> Bool {
  identical(self, Model { ..was, gain: @gain })
    and every k in 0..lanes { has(chosen, k) or identical(@gain.at(k), was.gain.at(k)) }
}

pub inline fn Model.turning(self) -> Mask { @active & ~@starting }

// This is all that `advance` does while every motor stays at rest.
pub inline fn Model.age(edit self, seconds: BlockSeconds) {
  @gain.age(gain_constant, seconds)
  @resistance.age(resistance_constant, seconds)
}

pub inline fn Model.advance(edit self, signals: Signals, driven: Mask, timing: Timing) -> Motion {
  claim result.adds_no_certainty()

  Signals { volts, amps } = signals
  @age(timing.block_seconds)
  with_current = signals.with_current()
  active = with_current | signals.with_voltage() | @pulse.reading_coast()
  woken = active & ~@active
  @active = active

  // A driven motor that draws nothing has an open circuit, and the voltage is only the bridge's.
  open_circuit = driven & ~with_current
  scale = row_of(k => timing.free_ripples * @gain.value[k])
  var motion = Motion {}
  for k in 0..lanes {
    invariant motion.adds_no_certainty()

    is_active = has(active, k)
    emf = if is_active { volts[k] - @resistance.value[k] * amps[k] } else { 0.0 }
    emf_error = @resistance.error[k] * amps[k].abs() + offset_error
    calm_emf_error = @resistance.calm_error[k] * amps[k].abs()
    is_open = has(open_circuit, k)
    gain_error = at_least(@gain.error[k], @loads.least_gain_error(k))
    speed_error = if is_open { @gain.value[k] } else { gain_error }
    calm_speed_error = if is_open {
      @gain.value[k]
    } else {
      at_most(gain_error, @gain.calm_error[k])
    }

    doubt = timing.free_ripples * speed_error * emf.abs() + scale[k] * emf_error
    drift = timing.free_ripples * calm_speed_error * emf.abs() + scale[k] * calm_emf_error
    motion.emf[k] = emf
    motion.ripples[k] = scale[k] * emf
    motion.doubt[k] = if is_active { doubt } else { 0.0 }
    motion.drift[k] = if is_active { drift } else { 0.0 }
  }

  @starting = (@starting & active) | woken
  if @pulse.follow(active, woken) or @starting != 0 {
    by_start = @measure_start(signals, woken, timing.block_seconds)
    by_pulse = @measure_pulse(signals, woken, driven, timing.block_seconds)
    motion.correction = row_of(k => scale[k] * (by_start[k] + by_pulse[k]))
  }

  motion
}

// Returns what a new resistance adds to the back-EMF of all the blocks since the motor was at rest.
inline fn Model.measure_start(edit self, signals: Signals, woken: Mask, block_seconds: F64) -> Row {
  if @starting == 0 { return zeros }
  inrush = @start.add(signals, woken)
  complete = @starting & lanes_where(k => @start.is_complete(k, block_seconds))
  @starting &= inrush & ~complete
  if complete == 0 { return zeros }

  before = copy @resistance.value
  @loads.learn_from_start(edit @resistance, @start.fit(signals, complete))
  row_of(k => (before[k] - @resistance.value[k]) * @start.charge[k])
}

// The same for a pulse, early in its coast. Most of a pulse's voltage is the drop across the
// winding, so a resistance that's a little out would miscount every small step in the same way.
inline fn Model.measure_pulse(
  edit self,
  signals: Signals,
  woken: Mask,
  driven: Mask,
  block_seconds: F64,
) -> Row {
  finished = @pulse.add(signals, woken, driven, block_seconds)
  if finished == 0 { return zeros }

  before = copy @resistance.value
  measured = row_of(k => @pulse.resistance(k))
  clean = @pulse.clean_coasts(signals.volts)
  @resistance.learn(finished & clean, measured, fine_resistance)
  @loads.learn_from_brief_pulse(edit @resistance, finished & ~clean & @pulse.briefest(), measured)
  row_of(k => (before[k] - @resistance.value[k]) * @pulse.charge[k])
}

// Takes how many ripples were counted for certain, for each one that the model predicted.
pub inline fn Model.calibrate(edit self, chosen: Mask, ratio: Row) {
  claim @differs_only_in_gains(chosen, old self)

  @gain.learn(chosen, row_of(k => @gain.value[k] * ratio[k]), exact_gain)
}

// The resistance's error can make a gain seem far out of tolerance. If that were dropped as a
// glitch, the model would never come near enough to hold a lock, so it's cut down to this.
const widest_rough_gain = 1.4 * gain_constant.tolerance

// Calibrates on a count that may have slipped, which is only used for want of a better one. That
// includes when `steady` ripples show the gain to be out, as a new resistance can leave it.
pub inline fn Model.calibrate_roughly(edit self, chosen: Mask, ratio: Row, steady: Mask) {
  claim @differs_only_in_gains(chosen, old self)

  unsure = lanes_where(k => @gain.error[k] >= rough_gain.error)
  refuted = steady & lanes_where(k => (ratio[k] - 1.0).abs() > rough_gain.error)
  wanting = chosen & (unsure | refuted)
  if wanting != 0 {
    (low, high) = (1.0 - widest_rough_gain, 1.0 + widest_rough_gain)
    measured = row_of(k => at_most(at_least(@gain.value[k] * ratio[k], low), high))
    @gain.learn(wanting, measured, rough_gain)
  }
}
