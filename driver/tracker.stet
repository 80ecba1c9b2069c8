// Works out what a row of motors did in each block. Each one's louver decides what that means.

part proofs/tracker

import ./bridge { block_size }
import ./counter { Counter, slowest_heard }
import ./estimate { Resistance }
import ./filter { Filters, Readings, fastest_tuning }
import ./glide { Paces }
import ./ledger { Counts, Tally }
import ./louver { Block, Louver, Report, State, Step, is_plausible }
import ./model { Model }
import ./rows { Lane, Mask, Row, at_least, at_most, has, lanes, lanes_where, row_of, zeros }
import ./settings { Scale }
import ./waker { Standby, Waker }
import ./watch { Watch }
import ./zero { Signals, Zero }

pub type Tracker {
  zero: Zero,
  model: Model,
  counter: Counter = Counter.new(),
  watch: Watch = Watch.new(),
  waker: Waker = Waker.new(),
  paces: Paces = Paces {},
  // The lanes that have a motor.
  motors: Mask,
  // The motors that were still in each of the last three blocks. One is only started after that
  // long, so that it's never reversed while it turns, and so that each start can be measured.
  still: [Mask; 3] = [0; 3],
  // The motors whose turn it was to start, in the latest block.
  turns: Mask = 0,
  // The counter as the latest block left it, before any louver took its tally.
  counted: ProofOnly<Counter> = proof_only(Counter.new()),
}

// Tracks the first `lanes` motors, or all of them if there are fewer.
pub fn Tracker.new(resistances: [Resistance]) -> Tracker {
  claim every k in 0..lanes {
    result.counter.waiting(k) == Counts {}
      and identical(result.waker.standbys[k], Standby {})
      and if k < resistances.size { result.is_in_order(k) }
  }

  motors = lanes_where(k => k < resistances.size)
  var row: [Resistance; lanes] = [1.0; lanes]
  for k, resistance in resistances.first_items(lanes) { row[k] = resistance }
  Tracker { zero: Zero.new(motors), model: Model.new(row), motors }
}

// Takes the block that `filters` has just run, and retunes them. Returns the louvers to wake.
pub inline fn Tracker.track(edit self, edit filters: Filters, row: Size, scale: Scale) -> Mask {
  claim @motors == old @motors and identical(@waker.standbys, old @waker.standbys)
  claim every k in 0..lanes {
    if (old self).is_in_order(k) { @has_tracked(old self, k, has(result, k), scale) }
  }

  readings = filters.readings(row)
  driven = @waker.driven
  signals = @zero.correct(signals_of(readings, @motors, scale))
  if @is_idle(signals) {
    @model.age(scale.block_seconds)
    @zero.follow(signals, @settled(), scale.block_seconds)
    return 0
  }

  apparent = @model.advance(signals, driven, scale.timing())
  motion = apparent.halted(@watch.disconnected(signals, readings.ripples, driven, scale))
  filters.tune(row, row_of(k => band_center(apparent.ripples[k], scale)))
  heard = @counter.count(edit @model, motion, readings.ripples, driven)
  @paces.follow(motion.emf)
  @still = [~(@model.active | driven), @still[0], @still[1]]
  @zero.follow(signals, @settled(), scale.block_seconds)
  @watch.check(signals, apparent.emf, driven, heard, scale)
  @watch.note_wear(@counter.worn(), driven)
  due = @waker.check(@counter.moved(), @paces, @settled(), scale.free_ripples)
  (due | @watch.alarmed(scale)) & @motors
}

// Tracks the block that `filters` has just run, and wakes the row's louvers if they need it.
// Only those in `turns` may start.
pub inline fn Tracker.update(
  edit self,
  edit filters: Filters,
  row: Size,
  edit louvers: [Louver],
  turns: Mask,
  scale: Scale,
) {
  proved require louvers.size <= lanes
  proved require every k in 0..louvers.size { @watches(k, louvers[k], scale) }
  claim every k in 0..lanes { @report(k, scale).has_turn == has(turns, k) }
  claim every k in 0..louvers.size {
    @watches(k, louvers[k], scale)
      and block_of(k, old self, (old louvers)[k], self, louvers[k], scale).keeps_rules(scale)
  }

  var due = @track(edit filters, row, scale)
  @turns = turns
  @counted = proof_only(@counter)
  proof sleepers_are_done(due, old self, self, louvers, scale)
  while due != 0 {
    invariant @turns == turns

    // Each louver is either still due, or has kept the rules for this block.
    invariant are_pending_or_done(due, old self, old louvers, self, louvers, scale)

    k = due.trailing_zeros()
    spec (asleep, sleepers) = (self, louvers)
    @wake(k, edit louvers[k], scale)
    proof one_more_is_done(k, due, old self, old louvers, asleep, sleepers, self, louvers, scale)
    due &= due - 1
  }
}

// Lanes that have no motor read as 0.
inline fn signals_of(readings: Readings, motors: Mask, scale: Scale) -> Signals {
  Signals {
    volts: row_of(k => if has(motors, k) {
      F64(readings.voltage_sum[k]) * scale.volts_per_sum
    } else {
      0.0
    }),
    amps: row_of(k => if has(motors, k) {
      F64(readings.current_sum[k]) * scale.amps_per_sum
    } else {
      0.0
    }),
  }
}

// The model's speed in ripples a sample, within the range in which ripples can be heard and the
// filter is stable.
inline fn band_center(ripples: F64, scale: Scale) -> F64 {
  slowest = slowest_heard * scale.free_ripples / F64(block_size)
  at_most(at_least(ripples.abs() / F64(block_size), slowest), fastest_tuning)
}

inline fn Tracker.settled(self) -> Mask { @still[0] & @still[1] & @still[2] }

// Once every motor has settled and no louver is waiting, a quiet block only ages the model and
// moves the zero.
inline fn Tracker.is_idle(self, signals: Signals) -> Bool {
  // No motor is passed over because of what the others are doing.
  claim result == every k in 0..lanes {
    standby = @waker.standbys[k]
    has(@settled(), k) and signals.is_quiet(k) and standby.drive is :off and not standby.awaits_rest
  }

  ~@settled() | @waker.driven | @waker.awaiting_rest == 0
    and signals.with_current() | signals.with_voltage() == 0
}

// Says that lane k's motor showed a current or a speed in the latest block.
pub fn Tracker.is_active(self, k: Lane) -> Bool { has(@model.active, k) }

pub fn Tracker.resistance(self, k: Lane) -> Resistance { @model.resistance_at(k) }

// What lane k's louver has yet to catch up on.
pub fn Tracker.tally(self, k: Lane) -> Tally { @counter.tally(k) }

pub fn Tracker.blocks_slept(self, k: Lane) -> Size { @waker.blocks[k] }

// Lane k's louver, with the counts and the blocks that are waiting for it.
pub spec fn Tracker.state(self, k: Lane, louver: Louver) -> State {
  louver.state().plus(@counter.waiting(k), @waker.blocks[k])
}

// What the update that took a tracker from `was` to `now` did to lane k's louver.
pub spec fn block_of(
  k: Lane,
  was: Tracker,
  before: Louver,
  now: Tracker,
  after: Louver,
  scale: Scale,
) -> Block {
  waiting = now.counted.waiting(k)
  Block {
    was: was.state(k, before),
    counts: waiting.minus(was.counter.waiting(k)),
    report: now.report(k, scale),
    now: now.state(k, after),
    is_exact: was.waker.standbys[k].is_exact(waiting.observed + waiting.inferred),
  }
}

// Says that lane k is set to wake `louver` when it has to be.
pub spec fn Tracker.watches(self, k: Lane, louver: Louver, scale: Scale) -> Bool {
  @is_in_order(k) and louver.is_safe_with(@waker.standbys[k], scale)
}

// Says that lane k has a motor, isn't late, and has observed too few ripples for floats to round.
spec fn Tracker.is_in_order(self, k: Lane) -> Bool {
  has(@motors, k)
    and @waker.is_on_time(k)
    and @counter.is_exact(k)
    and @counter.waiting(k).observed.abs() <= block_size * @waker.blocks[k]
}

// Lets lane k's louver decide on the latest block.
pub fn Tracker.wake(edit self, k: Lane, edit louver: Louver, scale: Scale) {
  claim @has_woken(old self, k, old louver, louver, scale)
  claim @differs_only_at(k, old self)

  louver.catch_up(@counter.take_tally(k), @blocks_slept(k) - 1)
  louver.update(@report(k, scale), scale)
  @waker.set(k, louver.standby(scale))
}

inline fn Tracker.report(self, k: Lane, scale: Scale) -> Report {
  Report {
    pace: @paces.at(k),
    alarm: @watch.alarm(k, scale),
    forward_emf: @watch.forward_emf[k],
    is_held: @watch.is_held(k),
    is_open_circuit: @watch.is_open_circuit(k),
    is_worn: @watch.is_worn(k),
    is_settled: has(@settled(), k),
    has_turn: has(@turns, k),
  }
}

// Brings lane k's louver up to date for a command, which may change what it's woken for.
pub fn Tracker.command(
  edit self,
  k: Lane,
  edit louver: Louver,
  scale: Scale,
  give: fn(edit Louver),
) {
  louver.catch_up(@counter.take_tally(k), @blocks_slept(k))
  give(edit louver)
  @waker.set(k, louver.standby(scale))
}

// Says that nothing has changed but lane k's tallies, and what it's woken for.
pub spec fn Tracker.differs_only_at(self, k: Lane, was: Tracker) -> Bool {
  identical(self, Tracker { ..was, counter: @counter, waker: @waker })
    and @counter.differs_only_at(k, was.counter)
    and every other in 0..lanes { other == k or @waker.has_same_lane(was.waker, other) }
}
