// Sorts louvers by their friction, and says how far the model can be trusted for each kind.
//   stiff    Friction has biased the fit of one of its starts, so it's trusted less.
//   supple   A start has run free, and it isn't stiff.
//   neither  No start has run free yet. Its cut starts and brief pulses are weighed as if it's stiff.

import ./estimate { Estimate, Measurement, fine_resistance, resistance_constant, rough_resistance }
import ./rows { Lane, Mask, Row, at_most, has, lanes_where, row_of }
import ./start { Fit }

// `was_unbiased` has the louvers whose last free start showed no bias at all.
pub type Loads { pub readonly stiff: Mask = 0, supple: Mask = 0, was_unbiased: Mask = 0 }

pub fn Loads.new() -> Loads { Loads {} }

// Ripples can hide the bias for many starts, and a stop can reverse it for one. So a louver is
// stiff from a start that shows more than this, until two in a row show none at all.
const stiff_bias = 0.1

inline fn Loads.judge(edit self, chosen: Mask, bias: Row) {
  unbiased = chosen & lanes_where(k => bias[k] < 0.0)
  @stiff |= chosen & lanes_where(k => bias[k] > stiff_bias)
  @stiff &= ~(unbiased & @was_unbiased)
  @supple = (@supple | chosen) & ~@stiff
  @was_unbiased = (@was_unbiased & ~chosen) | unbiased
}

// A stiff louver's starts are harder to fit, above all from a stop, so they're averaged.
const stiff_resistance = Measurement { ..fine_resistance, calm_error: 0.12, weight: 0.5 }

// Takes what a start shows of the resistance, and then of the louver. One that was cut says nothing
// of the louver, which is taken to be stiff unless it's known not to be.
pub inline fn Loads.learn_from_start(edit self, edit resistance: Estimate, fit: Fit) {
  as_stiff = @stiff | (fit.cut & ~@supple)
  measured = fit.corrected(exempt: fit.cut & @supple)
  resistance.learn(fit.good & ~as_stiff, measured, rough_resistance)
  resistance.learn(fit.good & as_stiff, measured, stiff_resistance)
  @judge(fit.good & ~fit.cut & ~fit.held, fit.bias)
}

// A stiff louver's briefest pulse may be over before its coast can be read. That coast's back-EMF
// then passes for resistance, so the measurement may be far too high.
const blind_resistance = Measurement { ..fine_resistance, error: 0.3, calm_error: 0.2 }

// Takes the resistance that was `measured` from the `chosen` pulses, whose coasts weren't read.
pub inline fn Loads.learn_from_brief_pulse(
  self,
  edit resistance: Estimate,
  chosen: Mask,
  measured: Row,
) {
  capped = row_of(k => at_most(measured[k], 1.0 + resistance_constant.tolerance))
  resistance.learn(chosen & @supple, measured, rough_resistance)
  resistance.learn(chosen & ~@supple, capped, blind_resistance)
}

// A stiff louver draws so much current that its gain takes on the resistance's error too.
const stiff_gain_error = 0.05

pub inline fn Loads.least_gain_error(self, k: Lane) -> F64 {
  if has(@stiff, k) { stiff_gain_error } else { 0.0 }
}
