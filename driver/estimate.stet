// Keeps an estimate of one of a motor's constants, with a bound on how wrong it may be.

import ./rows { Lane, Mask, Row, has, lanes, row_of }

// As a multiple of its nominal value, each of a motor's constants is within `tolerance` of 1.
// Without measurements its error grows by `aging` each second, which allows for a motor that heats
// fast.
pub data Constant { tolerance: F64, aging: F64 }

pub const gain_constant = Constant { tolerance: 0.12, aging: 0.02 / 60.0 }
pub const resistance_constant = Constant { tolerance: 0.3, aging: 0.1 / 60.0 }

// A constant is within `error` of `value`. One that only changes with the weather stays within
// `calm_error`.
pub type Estimate {
  pub readonly value: Row = [1.0; lanes],
  pub readonly error: Row,
  pub readonly calm_error: Row,
}
  claim are_in_range(@value, @error, @calm_error)

// No run of measurements can make an error negative, or a value change its sign.
spec fn are_in_range(value: Row, error: Row, calm_error: Row) -> Bool {
  every k in 0..lanes {
    0.5 <= value[k] <= 1.5 and 0.0 <= error[k] <= 1e7 and 0.0 <= calm_error[k] <= 1.0
  }
}

pub spec fn Estimate.at(self, k: Lane) -> [F64; 3] { [@value[k], @error[k], @calm_error[k]] }

pub fn unmeasured(constant: Constant) -> Estimate {
  proved require 0.0 <= constant.tolerance <= 0.3

  Estimate { error: [constant.tolerance; lanes], calm_error: [constant.tolerance; lanes] }
}

// A winding's resistance, as a multiple of the nominal one.
pub type Resistance = F64 where 0.5 <= it <= 1.5

// A resistance from before a restart is only a guess, since the winding may have warmed or cooled.
pub fn remembered(resistance: [Resistance; lanes]) -> Estimate {
  error = row_of(k => resistance_constant.tolerance + (resistance[k] - 1.0).abs())
  Estimate { value: row_of(k => resistance[k]), error, calm_error: error }
}

// The errors that each kind of measurement leaves, and the share of the way that an estimate moves
// to it. A gain may have to last for hours, but a start or a pulse corrects its own travel with the
// resistance that it finds.
pub data Measurement { of: Constant, error: F64, calm_error: F64, weight: F64 }

pub const exact_gain = Measurement {
  of: gain_constant,
  error: 0.025,
  calm_error: 0.06,
  weight: 0.5,
}

pub const rough_gain = Measurement { of: gain_constant, error: 0.06, calm_error: 0.08, weight: 0.5 }

pub const fine_resistance = Measurement {
  of: resistance_constant,
  error: 0.15,
  calm_error: 0.03,
  weight: 1.0,
}

pub const rough_resistance = Measurement { ..fine_resistance, calm_error: 0.08 }

// A measurement that's far out of tolerance is a glitch. Each weight is a power of two, so fusing
// its product with the sum changes no answer.
pub inline fn Estimate.learn(edit self, chosen: Mask, measured: Row, kind: Measurement) {
  proved require kind.weight == 0.5 or kind.weight == 1.0
  proved require 0.0 <= kind.of.tolerance <= 0.3,
    0.01 <= kind.error <= 0.5,
    0.01 <= kind.calm_error <= 0.5
  claim every k in 0..lanes { has(chosen, k) or identical(@at(k), (old self).at(k)) }

  for k in 0..lanes {
    invariant are_in_range(@value, @error, @calm_error)
    invariant every lane in 0..lanes {
      has(chosen, lane) or identical(@at(lane), (old self).at(lane))
    }

    if has(chosen, k) and (measured[k] - 1.0).abs() <= 1.5 * kind.of.tolerance {
      @value[k] = kind.weight.mul_add(measured[k] - @value[k], @value[k])
      @error[k] = kind.weight.mul_add(kind.error - @error[k], @error[k])
      @calm_error[k] = kind.weight.mul_add(kind.calm_error - @calm_error[k], @calm_error[k])
    }
  }
}

// With no limit, an error could age so far in a block that rounding would hide its next
// measurement.
pub type BlockSeconds = F64 where 0.0 <= it <= 1e9

pub inline fn Estimate.age(edit self, constant: Constant, seconds: BlockSeconds) {
  proved require 0.0 <= constant.tolerance <= 0.3, 0.0 <= constant.aging <= 0.002

  for k in 0..lanes {
    invariant are_in_range(@value, @error, @calm_error)

    if @error[k] < constant.tolerance + (@value[k] - 1.0).abs() {
      @error[k] += constant.aging * seconds
    }
  }
}
