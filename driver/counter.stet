// Checks the filter's ripples against the model, and fills in those that are missing.
//
// A *gap* runs from one believed ripple to the next. A whole number of ripples fits in it, so while
// the model's doubt over the gap is small, rounding gives the exact count and costs no certainty.

part proofs/counter

import ./bridge { block_size }
import ./ledger { Counts, Tally }
import ./model { Model, Motion }
import ./rows { Lane, Mask, Row, has, lanes, adds_exactly, count_of, lanes_where, row_of, zeros }

// Below this back-EMF, as a share of the supply, ripples are too faint and too close to mains hum.
pub const slowest_heard = 0.25

// In ripples: how far one may be from where it's expected, and how far uneven segments and noise
// may have moved it from its true place.
const gate = 0.3
const jitter = 0.25

// The model's doubt up to which it can say where the next ripple belongs.
const lock_limit = 0.4

// How much each ripple counts in the share of strays, and the share at which a lock is suspect.
const stray_weight = 0.05
const most_strays = 0.3

// Outside a lock, a ripple is believed after this many even spaces in a row.
const streak_to_lock = 3.0
const shortest_space = 0.65
const longest_space = 4.0

// In a lock, each ripple pulls the phase this share of the way, so that a stray one does little
// harm.
const pull = 0.4

const ripples_per_calibration = 24.0

// A worn commutator can make five or seven ripples in a turn of six, and a lock and the model will
// agree with them. But they're never evenly spaced. So while too many spaces are this far from one
// ripple, each ripple of travel costs `worn_doubt`. The worst counts are out by about a quarter.
const uneven_gate = 0.2
const uneven_weight = 0.02
const most_uneven = 0.06
const worn_doubt = 0.4

// Even a sound motor's first few ripples are uneven, while the filter settles.
const settling_ripples = 3.0

// Compares counted ripples with the model's travel.
data Run { counted: Row = zeros, predicted: Row = zeros }

// Returns the lanes that now have enough ripples, and how many were counted for each that was
// predicted.
inline fn Run.add(edit self, chosen: Mask, counted: Row, predicted: Row) -> (Mask, Row) {
  proved require @is_short()
  claim @is_short() and @differs_only_in(chosen, old self)
  claim every k in 0..lanes { has(chosen, k) or not has(result.0, k) }

  for k in 0..lanes {
    if has(chosen, k) {
      @counted[k] += counted[k]
      @predicted[k] += predicted[k]
    }
  }

  full = lanes_where(k => @counted[k] >= ripples_per_calibration)
  ratio = row_of(k => @counted[k] / @predicted[k])
  @clear(full)
  (full, ratio)
}

inline fn Run.clear(edit self, chosen: Mask) {
  claim @differs_only_in(chosen, old self)
  claim every k in 0..lanes {
    if has(chosen, k) { @counted[k] == 0.0 }
  }

  for k in 0..lanes {
    if has(chosen, k) {
      @counted[k] = 0.0
      @predicted[k] = 0.0
    }
  }
}

// What has been counted since each lane's Tally was last taken. These are whole numbers, kept as
// floats to spare converting them. `moved` is the sum of the observed and inferred ripples.
data Tallies { moved: Row = zeros, observed: Row = zeros, doubt: Row = zeros, drift: Row = zeros }

pub type Counter {
  // The model's travel since the last ripple that was tallied, and since the last one that the
  // filter found, whether or not it was believed.
  phase: Row = zeros,
  since_found: Row = zeros,
  streak: Row = zeros,
  // The direction of the last ripple that was believed, or 0 if there's been none.
  direction: Row = zeros,
  // The current gap's doubt, which isn't in `tallies` until it ends, and its inferred ripples.
  gap_doubt: Row = zeros,
  gap_inferred: Row = zeros,
  // The gaps since the lock began, which are exact, and the spaces between found ripples.
  gaps: Run = Run {},
  spaces: Run = Run {},
  // The share of recent ripples in a lock that were out of place.
  stray_share: Row = zeros,
  // The drift that hasn't been tallied. Unlike doubt, it's carried from one gap to the next.
  drift: Row = zeros,
  // The ripples found since it began to listen, the share of recent ones that were uneven, and the
  // doubt for that which hasn't been tallied.
  spell: Row = zeros,
  uneven_share: Row = zeros,
  wear_doubt: Row = zeros,
  tallies: Tallies = Tallies {},
}
  claim every k in 0..lanes { not @gap_doubt[k] < 0.0 and not @drift[k] < 0.0 }
  claim every k in 0..lanes { not @wear_doubt[k] < 0.0 }
  claim @gaps.is_short() and @spaces.is_short()

pub fn Counter.new() -> Counter {
  claim every k in 0..lanes { result.waiting(k) == Counts {} and result.is_exact(k) }

  Counter {}
}

// What has been counted since `take_tally` was last called.
pub fn Counter.tally(self, k: Lane) -> Tally {
  claim result.counts() == @waiting(k)

  observed = to_count(@tallies.observed[k])
  Tally {
    observed,
    inferred: to_count(@tallies.moved[k]) - observed,
    doubt: to_count(@doubt(k)),
    drift: to_count(@tallies.drift[k]),
  }
}

// The same for claims. It has a value even where `tally` would panic.
pub spec fn Counter.waiting(self, k: Lane) -> Counts {
  observed = count_of(@tallies.observed[k])
  Counts {
    observed,
    inferred: count_of(@tallies.moved[k]) - observed,
    doubt: count_of(@doubt(k)),
    drift: count_of(@tallies.drift[k]),
  }
}

pub inline fn Counter.moved(self) -> Row { @tallies.moved }

// The lanes whose travel is being charged for wear.
pub inline fn Counter.worn(self) -> Mask { lanes_where(k => @uneven_share[k] > most_uneven) }

pub fn Counter.take_tally(edit self, k: Lane) -> Tally {
  claim result.counts() == (old self).waiting(k) and @waiting(k) == Counts {} and @is_exact(k)
  claim @differs_only_at(k, old self)

  tally = @tally(k)
  @tallies.moved[k] = 0.0
  @tallies.observed[k] = 0.0
  @tallies.doubt[k] = -@doubt_of_gap(k)
  @tallies.drift[k] = 0.0
  tally
}

// Says that nothing has changed but lane k's tallies.
pub spec fn Counter.differs_only_at(self, k: Lane, was: Counter) -> Bool {
  identical(self, Counter { ..was, tallies: @tallies }) and every other in 0..lanes {
    other == k or identical(@tallies.at(other), was.tallies.at(other))
  }
}

spec fn Tallies.at(self, k: Lane) -> [F64; 4] { [@moved[k], @observed[k], @doubt[k], @drift[k]] }

// Says that lane k's position hasn't changed since `was`.
pub spec fn Counter.has_stood_still(self, was: Counter, k: Lane) -> Bool {
  is_same(was.tallies.moved[k], @tallies.moved[k])
    and identical(was.tallies.observed[k], @tallies.observed[k])
}

spec fn is_same(was: F64, now: F64) -> Bool { now == was or (now.is_nan() and was.is_nan()) }

// Says that the ripples that lane k has observed are a whole number, as they are until there are
// too many for a float.
pub spec fn Counter.is_exact(self, k: Lane) -> Bool { is_whole(@tallies.observed[k]) }

spec fn is_whole(ripples: F64) -> Bool { ripples == F64(ripples.to_int_clamped()) }

fn Counter.doubt(self, k: Lane) -> F64 { @tallies.doubt[k] + @doubt_of_gap(k) }

// The whole ripples of doubt that the current gap has come to. In a lock there are none.
fn Counter.doubt_of_gap(self, k: Lane) -> F64 { (@gap_doubt[k] + jitter).floor() }

fn to_count(ripples: F64) -> Int {
  ripples.to_int() else panic("a block's signals are finite and bounded")
}

// Bit n of `found` is set if the filter found a ripple at the block's sample n. Returns the lanes
// in which one was believed.
pub inline fn Counter.count(
  edit self,
  edit model: Model,
  motion: Motion,
  found: [u32; lanes],
  driven: Mask,
) -> Mask {
  proved require motion.adds_no_certainty()
  claim every k in 0..lanes {
    @waiting(k).doubt >= (old self).waiting(k).doubt
      and @waiting(k).drift >= (old self).waiting(k).drift
  }

  claim every k in 0..lanes {
    before = (old self).waiting(k).observed
    if (old self).is_exact(k) and before.abs() <= 1 << 40 {
      @is_exact(k)
        and (@waiting(k).observed - before).abs() <= if has(driven, k) { block_size } else { 0 }
    }
  }

  claim model.active == old model.active
  claim every k in 0..lanes { has(model.active, k) or @has_stood_still(old self, k) }

  listening = driven & model.turning() & lanes_where(k => motion.emf[k].abs() >= slowest_heard)
  direction = row_of(k => if motion.emf[k] > 0.0 { 1.0 } else { -1.0 })
  var left = [u32(0); lanes], elapsed = zeros, heard: Mask = 0
  for k in 0..lanes {
    left[k] = if has(listening, k) { found[k] } else { 0 }
  }

  for k in 0..lanes { @phase[k] += motion.correction[k] }

  // Each pass takes every lane to its next ripple, or to the end of the block if it has no more.
  for pass in 0..block_size {
    invariant @is_no_surer_than(old self)
    invariant every k in 0..lanes { 0.0 <= elapsed[k] <= next_at(left[k]) <= 1.0 }
    invariant model.active == old model.active
    invariant every k in 0..lanes { @has_observed(old self, k, pass) }
    invariant every k in 0..lanes {
      has(listening, k) or (left[k] == 0 and @has_stood_still(old self, k))
    }

    at_ripple = lanes_where(k => left[k] != 0)
    if at_ripple == 0 { break }
    at = row_of(k => next_at(left[k]))
    @travel(motion, row_of(k => at[k] - elapsed[k]))
    elapsed = at
    for k in 0..lanes { left[k] &= left[k] -% 1 }
    prove every k in 0..lanes {
      @has_observed(old self, k, pass + 1)
        and is_within(old @tallies.observed[k], @tallies.observed[k] + direction[k], pass + 1)
    } by {
      one_more(old @tallies.observed[k], @tallies.observed[k], pass)
    }

    heard |= @consider_ripple(edit model, at_ripple, direction)
  }

  @travel(motion, row_of(k => 1.0 - elapsed[k]))
  @infer(model.active, listening)
  @charge_drift(motion.drift)
  @charge_wear(motion.ripples)
  for k in 0..lanes {
    if has(model.active & ~listening, k) {
      @streak[k] = 0.0
      @spell[k] = 0.0
    }
  }

  heard
}

// The share of the block that comes before the first of these ripples, or all of it if there's
// none.
inline fn next_at(ripples: u32) -> F64 { F64(i32(ripples.trailing_zeros())) / F64(block_size) }

// Moves on by a share of the latest block.
inline fn Counter.travel(edit self, motion: Motion, share: Row) {
  proved require motion.adds_no_certainty(), every k in 0..lanes { share[k] >= 0.0 }
  claim @is_no_surer_than(old self)

  for k in 0..lanes {
    @phase[k] += share[k] * motion.ripples[k]
    @since_found[k] += share[k] * motion.ripples[k]
    @gap_doubt[k] += share[k] * motion.doubt[k]
  }
}

// Returns the lanes whose ripple is believed.
inline fn Counter.consider_ripple(
  edit self,
  edit model: Model,
  at_ripple: Mask,
  direction: Row,
) -> Mask {
  // One motor's ripple does nothing to another's count or model.
  claim @differs_only_in(at_ripple, old self) and model.differs_only_in_gains(at_ripple, old model)
  claim @is_no_surer_than(old self)
  claim every k in 0..lanes { @has_believed(old self, k, result, direction) }
  claim every k in 0..lanes { has(at_ripple, k) or not has(result, k) }

  @watch_for_wear(at_ripple, direction)
  in_streak = @measure_space(edit model, at_ripple, direction)
  whole = row_of(k => @phase[k].round_half_even())
  miss = row_of(k => @phase[k] - whole[k])
  in_lock = lanes_where(
    k => has(at_ripple, k) and direction[k] == @direction[k] and @gap_doubt[k] <= lock_limit
  )
  in_place =
    lanes_where(k => has(in_lock, k) and whole[k] * direction[k] > 0.0 and miss[k].abs() <= gate)
  @watch_for_slip(in_lock, in_place)

  counted = row_of(k => (@gap_inferred[k] + whole[k]) * direction[k])
  predicted = row_of(k => (pull * miss[k]).mul_add(direction[k], counted[k]))
  (full, ratio) = @gaps.add(in_place, counted, predicted)
  model.calibrate(full, ratio)

  for k in 0..lanes {
    if has(in_place, k) { @phase[k] = (1.0 - pull) * miss[k] }
  }

  @believe(in_place, whole, direction)
  prove @is_no_surer_than(old self)
  locking = in_streak & ~in_lock
  if locking != 0 {
    spec unlocked = self
    @begin_lock(locking, direction, miss)
    @believe(locking, whole, direction)
    prove @is_no_surer_than(unlocked)
  }

  in_place | locking
}

inline fn Counter.believe(edit self, chosen: Mask, whole: Row, direction: Row) {
  claim identical(@tallies.drift, old @tallies.drift)
  claim @differs_only_in(chosen, old self)
  claim every k in 0..lanes { @has_believed(old self, k, chosen, direction) }

  // This ends a gap, whose doubt is lost unless it's in a lock, or has been tallied.
  claim every k in 0..lanes {
    if has(chosen, k) { has_grown(old @tallies.doubt[k], @doubt(k)) }
  }

  claim every k in 0..lanes {
    if not has(chosen, k) or old @gap_doubt[k] <= lock_limit {
      has_grown((old self).doubt(k), @doubt(k))
    }
  }

  for k in 0..lanes {
    if has(chosen, k) {
      @tallies.moved[k] += whole[k]
      @tallies.observed[k] += direction[k]
      @gap_doubt[k] = 0.0
      @gap_inferred[k] = 0.0
    }
  }
}

inline fn Counter.begin_lock(edit self, chosen: Mask, direction: Row, miss: Row) {
  claim @differs_only_in(chosen, old self)
  claim identical(@gap_doubt, old @gap_doubt) and identical(@tallies.drift, old @tallies.drift)
  claim every k in 0..lanes { @has_charged(old self, k, has(chosen, k)) }

  @gaps.clear(chosen)
  for k in 0..lanes {
    invariant every lane in 0..lanes {
      @has_charged(old self, lane, lane < k and has(chosen, lane))
    }

    // The filter's lag puts a ripple at another angle of the rotor when it turns the other way.
    reversal = if direction[k] == @direction[k] { 0.0 } else { 0.5 }
    proof charge_covers_gap(@tallies.doubt[k], @gap_doubt[k], miss[k], reversal)
    if has(chosen, k) {
      @tallies.doubt[k] += (@gap_doubt[k] + jitter + miss[k].abs() + reversal).floor()
      @drift[k] += miss[k].abs()
      @phase[k] = 0.0
      @direction[k] = direction[k]
    }
  }
}

// Takes the model's travel since the last ripple that was found, and returns the lanes in which
// this one ends a streak. On a worn commutator no three ripples in a row may be sound, so it passes
// over one that comes too soon, and allows for a few that are missing.
inline fn Counter.measure_space(
  edit self,
  edit model: Model,
  at_ripple: Mask,
  direction: Row,
) -> Mask {
  claim every k in 0..lanes { has(at_ripple, k) or not has(result, k) }
  claim @differs_only_in(at_ripple, old self) and model.differs_only_in_gains(at_ripple, old model)

  space = row_of(k => @since_found[k] * direction[k])
  whole = row_of(k => space[k].round_half_even())
  late = lanes_where(k => has(at_ripple, k) and space[k] >= shortest_space)
  backward = lanes_where(k => has(at_ripple, k) and space[k] < 0.0)

  // The longest space is even, so half a ripple more still rounds to it.
  plausible = lanes_where(k => has(late, k) and space[k] <= longest_space + 0.5)
  even = lanes_where(k => has(plausible, k) and (space[k] - whole[k]).abs() <= gate)

  // A model that's far out can't hold a lock on such a motor, so it first learns from the spaces.
  (full, ratio) = @spaces.add(plausible, whole, space)
  model.calibrate_roughly(full, ratio, lanes_where(k => @streak[k] >= ripples_per_calibration))
  for k in 0..lanes {
    if has(late, k) or has(backward, k) {
      @since_found[k] = 0.0
      @streak[k] = if has(even, k) { @streak[k] + 1.0 } else { 0.0 }
    }
  }

  lanes_where(k => has(even, k) and @streak[k] >= streak_to_lock)
}

// A ruined commutator makes so many false ripples that a lock can slip, and still find enough of
// them in place to hold. So while many are out of place, every few of those cost a ripple of doubt.
inline fn Counter.watch_for_slip(edit self, in_lock: Mask, in_place: Mask) {
  claim @is_no_surer_than(old self) and @differs_only_in(in_lock, old self)

  for k in 0..lanes {
    strays = if has(in_place, k) { 0.0 } else { 1.0 }
    if has(in_lock, k) { @stray_share[k] += stray_weight * (strays - @stray_share[k]) }
  }

  slipping = lanes_where(k => has(in_lock, k) and @stray_share[k] > most_strays)
  if slipping == 0 { return }
  @gaps.clear(slipping)
  for k in 0..lanes {
    invariant @is_no_surer_than(old self)

    if has(slipping, k) {
      @tallies.doubt[k] += 1.0
      @tallies.drift[k] += 1.0
      @stray_share[k] -= 2.0 * stray_weight
    }
  }
}

inline fn Counter.watch_for_wear(edit self, at_ripple: Mask, direction: Row) {
  claim @differs_only_in(at_ripple, old self)

  for k in 0..lanes {
    uneven = if (@since_found[k] * direction[k] - 1.0).abs() > uneven_gate { 1.0 } else { 0.0 }
    if has(at_ripple, k) and @spell[k] >= settling_ripples {
      @uneven_share[k] += uneven_weight * (uneven - @uneven_share[k])
    }

    if has(at_ripple, k) { @spell[k] += 1.0 }
  }
}

// Travel that isn't heard is charged too, since the model was calibrated on the same ripples.
inline fn Counter.charge_wear(edit self, ripples: Row) {
  claim @is_no_surer_than(old self)

  for k in 0..lanes {
    invariant @is_no_surer_than(old self)

    if @uneven_share[k] > most_uneven { @wear_doubt[k] += worn_doubt * ripples[k].abs() }
    whole = @wear_doubt[k].floor()
    prove not whole < 0.0 and not @wear_doubt[k] < whole
    @tallies.doubt[k] += whole
    @wear_doubt[k] -= whole
  }
}

inline fn Counter.infer(edit self, active: Mask, listening: Mask) {
  claim every k in 0..lanes { has(active, k) or @has_stood_still(old self, k) }

  for k in 0..lanes {
    // A ripple that may still be heard isn't inferred until it's half a ripple overdue.
    patience = if has(listening, k) { 1.0 } else { 0.0 }
    due = if @phase[k] > 0.0 { @phase[k] - patience } else { @phase[k] + patience }
    is_overdue = has(active, k) and @phase[k].abs() > patience + 0.5
    missed = if is_overdue { due.round_half_even() } else { 0.0 }
    @tallies.moved[k] += missed
    @gap_inferred[k] += missed
    @phase[k] -= missed
  }
}

// A count only drifts outside a lock.
inline fn Counter.charge_drift(edit self, drift: Row) {
  proved require every k in 0..lanes { not drift[k] < 0.0 }
  claim @is_no_surer_than(old self)

  for k in 0..lanes {
    invariant @is_no_surer_than(old self)

    if @gap_doubt[k] > lock_limit { @drift[k] += drift[k] }
    whole = @drift[k].floor()
    prove not whole < 0.0 and not @drift[k] < whole
    @tallies.drift[k] += whole
    @drift[k] -= whole
  }
}
