// Motors are tracked side by side. Each has a *lane*, which is its place in a row of numbers or in
// a mask, and a `for` over the lanes becomes vector instructions.

pub const lanes = 8

pub type Lane = Int where 0 <= it < lanes
pub type Row = [F64; lanes]

// A set of lanes, with a bit for each.
pub type Mask = u8

pub const zeros: Row = [0.0; lanes]

pub inline fn has(mask: Mask, lane: Lane) -> Bool { (mask >> lane) & 1 != 0 }

pub inline fn only(lane: Lane) -> Mask { Mask(1) << lane }

pub inline fn lanes_where(is_in: fn(Lane) -> Bool) -> Mask {
  claim every k in 0..lanes { has(result, k) == is_in(k) }

  var mask: Mask = 0
  for k in 0..lanes {
    mask |= if is_in(k) { only(k) } else { 0 }
  }

  mask
}

pub inline fn row_of(value_at: fn(Lane) -> F64) -> Row {
  var row = zeros
  for k in 0..lanes { row[k] = value_at(k) }
  row
}

// `max` and `min` take several more instructions, to put NaNs and signed zeros in order.
pub inline fn at_least(value: F64, low: F64) -> F64 {
  if value > low { value } else { low }
}

pub inline fn at_most(value: F64, high: F64) -> F64 {
  if value < high { value } else { high }
}

// The ripples in a float, for claims. A doubt that isn't a number is as large as can be.
pub spec fn count_of(ripples: F64) -> Int {
  if ripples.is_nan() { Int.max_value() } else { ripples.to_int_clamped() }
}

// Whole numbers that are kept in floats add up exactly, while they're small enough.
pub proof fn adds_exactly(x: F64, a: Int, b: Int) {
  require a.abs() <= 1 << 52, b.abs() <= 1 << 52, x == F64(a)
  claim x + F64(b) == F64(a + b)

  prove x + F64(b) == F64(a) + F64(b)
  prove F64(a) + F64(b) == F64(a + b)
}
