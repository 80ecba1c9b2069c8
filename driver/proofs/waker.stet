// Shows that the waker's floats compare distances as whole numbers would.

part of waker

spec fn is_compared_exactly(standby: Standby, moved: F64, forward: F64) -> Bool {
  ripples = count_of(moved) * standby.drive.sign
  if standby.is_exact(count_of(moved)) {
    (forward > F64(standby.most_ripples)) == (ripples > standby.most_ripples)
      and if standby.aim is some(aim) {
        F64(aim.remaining) - forward == F64(aim.remaining - ripples)
      }
  }
}

proof fn compares_exactly(standby: Standby, moved: F64) {
  spec forward = moved.trunc() * F64(standby.drive.sign)
  claim is_compared_exactly(standby, moved, forward)

  if standby.is_exact(count_of(moved)) {
    ripples = count_of(moved) * standby.drive.sign
    prove moved.abs() < 1e15
    prove moved.trunc() == F64(moved.to_int_clamped())
    prove identical(F64(moved.to_int_clamped()), F64(count_of(moved)))
    prove moved.trunc() == F64(count_of(moved))
    signs_exactly(moved.trunc(), count_of(moved), standby.drive.sign)
    if standby.aim is some(aim) {
      prove F64(aim.remaining) - forward == F64(aim.remaining) - F64(ripples)
      prove F64(aim.remaining) - F64(ripples) == F64(aim.remaining - ripples)
    }
  }
}

proof fn signs_exactly(x: F64, n: Int, sign: Int) {
  require n.abs() < exact_distance, sign.abs() <= 1, x == F64(n)
  claim x * F64(sign) == F64(n * sign)

  if sign == 1 {
    prove x * F64(sign) == x
    prove identical(F64(n * sign), F64(n))
  } else if sign == -1 {
    prove x * F64(sign) == -F64(n)
    adds_exactly(F64(n), n, -n)
    prove F64(n) + F64(-n) == 0.0
    prove -F64(n) == F64(-n)
    prove identical(F64(n * sign), F64(-n))
  } else {
    prove x * F64(sign) == 0.0
    prove F64(n * sign) == 0.0
  }
}
