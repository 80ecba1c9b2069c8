// Checks the filter's ripples against the model, and fills in those that are missing.
//
// A *gap* runs from one believed ripple to the next. A whole number of ripples fits in it, so while
// the model's doubt over the gap is small, rounding gives the exact count and costs no certainty.

import /driver/bridge { block_size }
import /driver/ledger { Tally }
import ./model { Model, Motion, Signals }

// Below this back-EMF, as a share of the supply, ripples are too faint and too close to mains hum.
pub const slowest_heard = 0.25

// In ripples: how far one may be from where it's expected, and how far uneven segments and noise
// may have moved it from its true place.
const gate = 0.3
const jitter = 0.25

// The model's doubt up to which it can say where the next ripple belongs.
const lock_limit = 0.4

// How much each ripple counts in the share of strays, and the share at which a lock is suspect.
const stray_weight = 0.05
const most_strays = 0.3

// Outside a lock, a ripple is believed after this many even spaces in a row.
const streak_to_lock = 3
const shortest_space = 0.65
const longest_space = 4.0

// In a lock, each ripple pulls the phase this share of the way, so that a stray one does little
// harm.
const pull = 0.4

const ripples_per_calibration = 24.0

// While too many spaces are this far from one ripple, each ripple of travel costs `worn_doubt`.
const uneven_gate = 0.2
const uneven_weight = 0.02
const most_uneven = 0.06
const worn_doubt = 0.4

// The first few ripples that it listens to say nothing of wear.
const settling_ripples = 3

// Compares counted ripples with the model's travel.
data Run { counted: F64 = 0.0, predicted: F64 = 0.0 }

// Once there are enough ripples, returns how many were counted for each that was predicted.
fn Run.add(edit self, counted: F64, predicted: F64) -> F64? {
  @counted += counted
  @predicted += predicted
  if @counted < ripples_per_calibration { return none }
  ratio = @counted / @predicted
  self = Run {}
  ratio
}

pub type Counter {
  model: Model,
  // The model's travel since the last ripple that was tallied, and since the last one that the
  // filter found, whether or not it was believed.
  phase: F64 = 0.0,
  since_found: F64 = 0.0,
  streak: Int = 0,
  // The direction of the last ripple that was believed, or 0 if there's been none.
  direction: Int = 0,
  // The current gap's doubt, the whole ripples of it that were tallied, and the ripples inferred.
  gap_doubt: F64 = 0.0,
  gap_charged: Int = 0,
  gap_inferred: Int = 0,
  // The gaps since the lock began, which are exact, and the spaces between found ripples.
  gaps: Run = Run {},
  spaces: Run = Run {},
  // The share of recent ripples in a lock that were out of place.
  stray_share: F64 = 0.0,
  // The drift that hasn't been tallied. Unlike doubt, it's carried from one gap to the next.
  drift: F64 = 0.0,
  // The ripples found since it began to listen, the share of recent ones that were uneven, and the
  // doubt for that which hasn't been tallied.
  spell: Int = 0,
  uneven_share: F64 = 0.0,
  wear_doubt: F64 = 0.0,
  // The latest block's motion, and what it seemed to be, which differs if the motor is
  // disconnected.
  pub readonly motion: Motion = Motion {},
  pub readonly apparent: Motion = Motion {},
}

pub fn Counter.new(model: Model) -> Counter { Counter { model } }

pub fn Counter.is_at_rest(self) -> Bool { @model.phase is :at_rest }

pub fn Counter.is_worn(self) -> Bool { @uneven_share > most_uneven }

// Bit n of `found` is set if the filter found a ripple at the block's sample n.
pub fn Counter.count(
  edit self,
  signals: Signals,
  found: u32,
  is_driven: Bool,
  is_disconnected: Bool,
) -> Tally {
  @motion = @model.advance(signals, is_driven)
  @apparent = @motion
  if is_disconnected { @motion = Motion { ..@motion, emf: 0.0, ripples: 0.0 } }
  var tally = Tally {}
  if @is_at_rest() { return tally }

  @phase += @motion.correction
  is_listening = is_driven and @model.phase is :turning and @motion.emf.abs() >= slowest_heard
  var left = if is_listening { found } else { 0 }, elapsed = 0.0
  while left != 0 {
    at = F64(left.trailing_zeros()) / F64(block_size)
    left &= left - 1
    @travel(at - elapsed)
    elapsed = at
    @consider_ripple(edit tally)
  }

  @travel(1.0 - elapsed)
  if not is_listening {
    @streak = 0
    @spell = 0
  }

  // A ripple that may still be heard isn't inferred until it's half a ripple overdue.
  patience = if is_listening { 1.5 } else { 0.5 }
  if @phase.abs() > patience {
    missed = nearest(@phase - (patience - 0.5).copysign(@phase))
    tally.inferred += missed
    @gap_inferred += missed
    @phase -= F64(missed)
  }

  @charge(@gap_doubt + jitter, edit tally)
  @charge_drift(edit tally)
  @charge_wear(edit tally)
  tally
}

// Moves on by a share of the latest block.
fn Counter.travel(edit self, share: F64) {
  @phase += share * @motion.ripples
  @since_found += share * @motion.ripples
  @gap_doubt += share * @motion.doubt
}

fn Counter.consider_ripple(edit self, edit tally: Tally) {
  direction = if @motion.emf > 0.0 { 1 } else { -1 }
  @watch_for_wear(@since_found * F64(direction))
  is_in_streak = @measure_space(@since_found * F64(direction))

  whole = nearest(@phase)
  miss = @phase - F64(whole)
  is_in_lock = direction == @direction and @gap_doubt <= lock_limit
  is_believed = if is_in_lock { whole * direction > 0 and miss.abs() <= gate } else { is_in_streak }
  if is_in_lock { @watch_for_slip(not is_believed, edit tally) }
  if not is_believed { return }

  tally.observed += direction
  tally.inferred += whole - direction
  if is_in_lock {
    @phase = (1.0 - pull) * miss
    counted = F64((@gap_inferred + whole) * direction)
    predicted = counted + pull * miss * F64(direction)
    if @gaps.add(counted, predicted) is some(ratio) { @model.calibrate(ratio) }
  } else {
    // The filter's lag puts a ripple at another angle of the rotor when it turns the other way.
    reversal = if direction == @direction { 0.0 } else { 0.5 }
    @charge(@gap_doubt + jitter + miss.abs() + reversal, edit tally)
    @drift += miss.abs()
    @phase = 0.0
    @gaps = Run {}
  }

  @direction = direction
  @gap_doubt = 0.0
  @gap_charged = 0
  @gap_inferred = 0
}

// Takes the model's travel since the last ripple that was found, and says whether this one ends a
// streak. On a worn commutator no three ripples in a row may be sound, so it passes over one that
// comes too soon, and allows for a few that are missing.
fn Counter.measure_space(edit self, space: F64) -> Bool {
  if 0.0 <= space < shortest_space { return false }
  @since_found = 0.0
  whole = space.round_half_even()
  if not (1.0 <= whole <= longest_space) {
    @streak = 0
    return false
  }

  // A model that's far out can't hold a lock on such a motor, so it first learns from the spaces.
  if @spaces.add(whole, space) is some(ratio) {
    @model.calibrate_roughly(ratio, F64(@streak) >= ripples_per_calibration)
  }

  @streak = if space.is_near(whole, gate) { @streak + 1 } else { 0 }
  @streak >= streak_to_lock
}

// A ruined commutator makes so many false ripples that a lock can slip, and still find enough of
// them in place to hold. So while many are out of place, every few of those cost a ripple of doubt.
fn Counter.watch_for_slip(edit self, is_stray: Bool, edit tally: Tally) {
  @stray_share += stray_weight * (F64(Int(is_stray)) - @stray_share)
  if @stray_share <= most_strays { return }
  tally.doubt += 1
  tally.drift += 1
  @stray_share -= 2.0 * stray_weight
  @gaps = Run {}
}

fn Counter.watch_for_wear(edit self, space: F64) {
  @spell += 1
  if @spell <= settling_ripples { return }
  is_uneven = (space - 1.0).abs() > uneven_gate
  @uneven_share += uneven_weight * (F64(Int(is_uneven)) - @uneven_share)
}

fn Counter.charge_wear(edit self, edit tally: Tally) {
  if not @is_worn() { return }
  @wear_doubt += worn_doubt * @motion.ripples.abs()
  whole = @wear_doubt.floor()
  tally.doubt += nearest(whole)
  @wear_doubt -= whole
}

// Tallies the whole ripples of `doubt` that this gap hasn't been charged yet.
fn Counter.charge(edit self, doubt: F64, edit tally: Tally) {
  if doubt < F64(@gap_charged + 1) { return }
  whole = nearest(doubt.floor())
  tally.doubt += whole - @gap_charged
  @gap_charged = whole
}

// A count only drifts outside a lock.
fn Counter.charge_drift(edit self, edit tally: Tally) {
  if @gap_doubt > lock_limit { @drift += @motion.drift }
  if @drift < 1.0 { return }
  whole = @drift.floor()
  tally.drift += nearest(whole)
  @drift -= whole
}

fn nearest(ripples: F64) -> Int {
  ripples.round_half_even().to_int() else panic("a block's signals are finite and bounded")
}
