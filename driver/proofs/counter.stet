// Lemmas and terms that only the proofs inside the counter use.

part of counter

// Says that no lane's doubt or drift has fallen since `was`.
spec fn Counter.is_no_surer_than(self, was: Counter) -> Bool {
  every k in 0..lanes {
    has_grown(was.doubt(k), @doubt(k)) and has_grown(was.tallies.drift[k], @tallies.drift[k])
  }
}

// Once a tally isn't a number it stays so, and reading it panics.
spec fn has_grown(was: F64, now: F64) -> Bool { now.is_nan() or was <= now }

// Says that lane k's tally has taken on all of its gap's doubt, or else hasn't changed.
spec fn Counter.has_charged(self, was: Counter, k: Lane, is_chosen: Bool) -> Bool {
  if is_chosen {
    has_grown(was.doubt(k), @tallies.doubt[k])
  } else {
    identical(@tallies.doubt[k], was.tallies.doubt[k])
  }
}

proof fn charge_covers_gap(tallied: F64, gap: F64, miss: F64, reversal: F64) {
  require not gap < 0.0, reversal >= 0.0

  spec charge = gap + jitter + miss.abs() + reversal
  claim has_grown(tallied + (gap + jitter).floor(), tallied + charge.floor())

  prove has_grown(gap + jitter, charge)
}

// Says that lane k has observed one ripple since `was` if it's `heard`, and otherwise hasn't moved.
spec fn Counter.has_believed(self, was: Counter, k: Lane, heard: Mask, direction: Row) -> Bool {
  if has(heard, k) {
    identical(@tallies.observed[k], was.tallies.observed[k] + direction[k])
  } else {
    identical(@tallies.observed[k], was.tallies.observed[k])
      and identical(@tallies.moved[k], was.tallies.moved[k])
  }
}

proof fn one_more(was: F64, now: F64, most: Int) {
  require is_within(was, now, most), 0 <= most <= block_size
  claim is_within(was, now + 1.0, most + 1)
    and is_within(was, now + -1.0, most + 1)
    and is_within(was, now, most + 1)

  if is_whole(was) and count_of(was).abs() <= 1 << 40 {
    n = now.to_int_clamped()
    adds_exactly(now, n, 1)
    adds_exactly(now, n, -1)
  }
}

// Says that lane k has observed at most this many ripples since `was`, if floats can count them.
spec fn Counter.has_observed(self, was: Counter, k: Lane, most: Int) -> Bool {
  is_within(was.tallies.observed[k], @tallies.observed[k], most)
}

spec fn is_within(was: F64, now: F64, most: Int) -> Bool {
  opaque

  if is_whole(was) and count_of(was).abs() <= 1 << 40 {
    is_whole(now) and (count_of(now) - count_of(was)).abs() <= most
  }
}

// Says that every lane that isn't `chosen` is exactly as it was.
spec fn Counter.differs_only_in(self, chosen: Mask, was: Counter) -> Bool {
  @gaps.differs_only_in(chosen, was.gaps)
    and @spaces.differs_only_in(chosen, was.spaces)
    and every k in 0..lanes {
      has(chosen, k)
        or (identical(@at(k), was.at(k)) and identical(@tallies.at(k), was.tallies.at(k)))
    }
}

spec fn Counter.at(self, k: Lane) -> [F64; 11] {
  [
    @phase[k],
    @since_found[k],
    @streak[k],
    @direction[k],
    @gap_doubt[k],
    @gap_inferred[k],
    @stray_share[k],
    @drift[k],
    @spell[k],
    @uneven_share[k],
    @wear_doubt[k],
  ]
}

spec fn Run.differs_only_in(self, chosen: Mask, was: Run) -> Bool {
  every k in 0..lanes {
    has(chosen, k)
      or (identical(@counted[k], was.counted[k]) and identical(@predicted[k], was.predicted[k]))
  }
}

// A run is used up as soon as it's full, so it's never another lane's ripple that completes it.
spec fn Run.is_short(self) -> Bool {
  every k in 0..lanes { not @counted[k] >= ripples_per_calibration }
}
