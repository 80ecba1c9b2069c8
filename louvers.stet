// Positions sun louvers by counting the ripples in their motors' current, with no shaft sensors.
//
// The caller owns the hardware. It passes each block of samples to `Bank.update`, and then sets
// each motor's bridge as `Bank.drive` says.

pub module

part bank/restoring, bank/tracking, bank/terms

import json { Json }
import ./driver/bridge
import ./driver/estimate { Resistance }
import ./driver/filter { Filters }
import ./driver/ledger { Books, Ledger, Span, most_taps }
import ./driver/louver { Block, Louver, State }
import ./driver/rota { Rota }
import ./driver/rows { lanes, lanes_where }
import ./driver/settings as configuration { Scale, is_as_set }
import ./driver/tracker { Tracker, block_of }
import ./driver/waker { Standby }

pub type Settings = configuration.Settings
pub type BadSetting = configuration.BadSetting
pub type Drive = bridge.Drive
pub type End = ledger.End
pub type Inching = ledger.Inching
pub type Obstruction = ledger.Obstruction
pub type Status = louver.Status

// The samples of each motor that one call of `update` takes.
pub const block_size = bridge.block_size

// The louver is within `uncertainty` degrees of `degrees`. Closed is 0.
pub data Angle { degrees: F64, uncertainty: F64 }

// The same in ripples, with where they came from. `observed` and `inferred` are signed totals since
// the louver was at `reference`.
pub data Count { position: Int, reference: Int, observed: Int, inferred: Int, uncertainty: Int }

// All that a louver keeps over a restart. For one that was never saved, give just what you know.
pub data Saved {
  // In ripples. Its stops are within `travel_error` of `travel` apart.
  travel: Int,
  travel_error: Int = 6,
  angle: Angle? = none,
  // What it has met on its way to each end, and the end that its visits keep away from.
  toward_closed: Obstruction? = none,
  toward_open: Obstruction? = none,
  blocked_end: End? = none,
  // The winding's, as a multiple of `ohms`. Without it, a try after a restart can creep so far that
  // it seems to get past an obstruction.
  resistance: F64 = 1.0,
  // The tries that were cut short. Without them, taps between restarts could hide an obstruction.
  inching: Inching = Inching {},
}

Saved is Json { is_saved = true }

pub type Refusal =
  | position_unknown
  | angle_out_of_range
  | travel_out_of_range
  | impossible_obstruction
  | impossible_inching
  | resistance_out_of_range
  | not_at_rest
  | obstruction_remembered

Refusal is Shown {
  fn text(self) -> Text {
    match self {
      :position_unknown => "the louver's position isn't known until it has been homed"
      :angle_out_of_range => "the angle is outside the louver's travel"
      :travel_out_of_range => "the travel, or its error, is outside what the settings allow"
      :impossible_obstruction => "the louver can't have met the obstruction that was saved"
      :impossible_inching => "the louver's taps can't have added more uncertainty than it has"
      :resistance_out_of_range => "the resistance isn't from 0.5 to 1.5 times the nominal one"
      :not_at_rest => "the louver can't be saved until it has come to rest"
      :obstruction_remembered => "the louver can't be measured while it remembers an obstruction"
    }
  }
}

// Louvers of one kind, whose motors are sampled together. They're numbered from 0.
pub type Bank {
  scale: Scale,
  rota: Rota,
  filters: Filters,
  trackers: List<Tracker>,
  louvers: List<Louver>,
}
  // Each tracker is watching for what its louvers need to be woken for.
  claim @trackers.size == @louvers.size.ceil_div(lanes) and every motor in 0..@louvers.size {
    @trackers[motor / lanes].watches(motor % lanes, @louvers[motor], @scale)
  }

  // However a louver came by its travel, it's one that the settings allow.
  claim every one in @louvers { @scale.allows(one.span) }

  // Every louver is in a lot, and the lots are as large and as far apart as the settings say.
  claim @rota.lot_size == @scale.lot_size
    and @rota.gap == @scale.lot_blocks
    and @rota.lots == @louvers.size.ceil_div(@scale.lot_size)

// Starts with no positions, so each louver has to be homed.
pub fn Bank.new(settings: Settings, motors: Size) -> Bank fails BadSetting {
  claim if succeeds { is_as_set(result.scale.nominal, settings) }
  claim if succeeds { result.scale.limits_starts_as(settings) }

  scale = Scale.new(settings)
  louvers = List.filled(motors, Louver.new(scale.nominal, Ledger.unknown(), scale))
  bank_of(scale, louvers, List<Resistance>.filled(motors, 1.0))
}

// Starts from angles that were saved while the louvers were at rest, or none for one that wasn't.
// Each has the nominal travel.
pub fn Bank.resume(settings: Settings, saved: [Angle?]) -> Bank fails Refusal | BadSetting {
  claim if succeeds { is_as_set(result.scale.nominal, settings) }
  claim if succeeds { result.scale.limits_starts_as(settings) }

  // A restart is no end stop, so it makes no louver more certain.
  claim if succeeds {
    result.size() == saved.size and every motor in 0..saved.size {
      if saved[motor] is some(was) {
        result.angle(motor) is some(now) and now.uncertainty >= was.uncertainty
      }
    }
  }

  nominal = Saved { travel: settings.travel, travel_error: 0 }
  Bank.restore(settings, saved.map(angle => Saved { ..nominal, angle }))
}

// Starts each louver from what `save` gave for it, or from a travel that you know.
pub fn Bank.restore(settings: Settings, saved: [Saved]) -> Bank fails Refusal | BadSetting {
  claim if succeeds { is_as_set(result.scale.nominal, settings) }
  claim if succeeds { result.scale.limits_starts_as(settings) }
  claim if succeeds {
    result.size() == saved.size and every motor in 0..saved.size {
      result.travel(motor) == saved[motor].travel
        and result.books(motor).obstructions
          == [saved[motor].toward_closed, saved[motor].toward_open]
        and if saved[motor].angle is some(was) {
          result.books(motor).inching == saved[motor].inching
            and result.angle(motor) is some(now)
            and now.uncertainty >= was.uncertainty
        }
    }
  }

  scale = Scale.new(settings)
  louvers = saved.map(one => louver_of(one, scale))
  bank_of(scale, louvers, saved.map(one => resistance_of(one)))
}

pub fn Bank.size(self) -> Size { @louvers.size }

// Takes the next `block_size` samples of every motor. Motor m's sample n is at `n * size() + m`.
// The voltage is the one across the motor, and both are positive when it's driven open. The first
// block sets each reading's zero, so the louvers have to be at rest for it.
pub fn Bank.update(edit self, currents: [i16], voltages: [i16]) {
  require currents.size == @size() * block_size, voltages.size == currents.size
  claim @size() == (old self).size()
  claim every motor in 0..@size() { @block_since(old self, motor).keeps_rules(@scale) }

  // The uncertainty that the caller reads never shrinks, except at an end stop.
  claim every motor in 0..@size() {
    if (old self).angle(motor) is some(was) and @angle(motor) is some(now) {
      now.uncertainty >= was.uncertainty or @block_since(old self, motor).step().is_end_stop()
    }
  } by {
    @scale.degrees_keep_order(
      (old self).books(motor).uncertainty,
      @books(motor).uncertainty,
      @louvers[motor].span,
    )
  }

  // A stall that's outside the window is an obstruction. It leaves the position as it was counted,
  // unless it's the same obstruction again, or taps have left it unclear.
  claim every motor in 0..@size() {
    block = @block_since(old self, motor)
    counted = (old self).books(motor).plus(block.counts)
    (drive, span) = ((old self).drive(motor), block.was.span)
    end = if drive is :opening { span.travel } else { 0 }
    has_stalled = drive is not :off and block.report.alarm is some(:stall)
    is_far = counted.standing is :known and (counted.position() - end).abs() > span.window
    if has_stalled and is_far and not block.step().is_unclear_stall() {
      heading = if drive is :opening { End.open } else { :closed }
      @status(motor) is :obstructed
        and @drive(motor) is :off
        and @books(motor).has_met_obstruction(counted, heading, block.was.started_at, span)
    }
  }

  // However uncertain a louver is, a try that gets no further than an obstruction isn't the stop.
  claim every motor in 0..@size() {
    step = @block_since(old self, motor).step()
    counted = step.was.books
    if step.stalled_toward() is some(end) and counted.obstructions[Int(end)] is some(met) {
      if counted.standing is :known
          and counted.gap_to(end, step.was.span) >= max(met.least_gap, 1) {
        (@status(motor) is :obstructed and @books(motor).reference == counted.reference)
          or (@status(motor) is :lost_track and step.is_unclear_stall())
      }
    }
  }

  // After many taps, nothing that a louver meets becomes its reference. And it only reports an
  // obstruction that's further from the end than its count can be out.
  claim every motor in 0..@size() {
    step = @block_since(old self, motor).step()
    counted = step.was.books
    if counted.inching.taps > most_taps and step.stalled_toward() is some(end) {
      if counted.gap_to(end, step.was.span) > counted.uncertainty {
        @status(motor) is :obstructed and @books(motor).reference == counted.reference
      } else {
        @status(motor) is :lost_track and @angle(motor) is none
      }
    }
  }

  // A louver that's switched off and reads as still keeps its position, whatever the others do.
  claim every motor in 0..@size() {
    (was, now) = ((old self).books(motor), @books(motor))
    is_still = (old self).drive(motor) is :off and @block_since(old self, motor).report.is_settled
    if was.standing is :known and is_still {
      now.standing is :known and now.position() == was.position()
    }
  }

  // A travel only changes as a measurement ends, idle at the closed stop. Until then, and after any
  // other end to it, the louver has no position.
  claim every motor in 0..@size() {
    if (old @louvers)[motor].survey is not none and @status(motor) is :idle {
      @books(motor).standing is :known and @books(motor).position() == 0
    } else {
      @travel(motor) == (old self).travel(motor)
        and if (old @louvers)[motor].survey is not none { @books(motor).standing is not :known }
    }
  }

  // A motor is only switched on in its turn, and one that's still doesn't wait beyond that. The
  // rota proves how few have a turn together, and how soon each one's comes.
  claim @rota == (old @rota).next()
  claim every motor in 0..@size() {
    is_still = (old self).drive(motor) is :off and @block_since(old self, motor).report.is_settled
    if not @rota.lets_start(motor) {
      @drive(motor) is :off or @drive(motor) == (old self).drive(motor)
    } else if is_still {
      @drive(motor) is not :off or @status(motor) is not :moving
    }
  }

  claim never allocates

  @rota = @rota.next()
  @filters.run(currents, voltages)
  @track(currents, voltages)
}

// What the motor's bridge should do until the next update.
pub fn Bank.drive(self, motor: Size) -> Drive {
  require motor < @size()
  claim @status(motor) is :moving or result is :off

  @louvers[motor].drive
}

pub fn Bank.status(self, motor: Size) -> Status {
  require motor < @size()

  @louvers[motor].status
}

// Returns none while the position is unknown.
pub fn Bank.count(self, motor: Size) -> Count? {
  require motor < @size()
  claim (result is not none) == (@louvers[motor].ledger.standing is :known)
  claim if result is some(count) {
    count.position == count.reference + count.observed + count.inferred
  }

  claim if result is some(count) {
    kept = @books(motor)
    count.reference == kept.reference
      and count.observed == kept.observed
      and count.inferred == kept.inferred
      and count.uncertainty == kept.uncertainty
  }

  ledger = @ledger(motor)
  if ledger.standing is not :known { return none }
  Count {
    position: ledger.position(),
    reference: ledger.reference,
    observed: ledger.observed,
    inferred: ledger.inferred,
    uncertainty: ledger.uncertainty,
  }
}

// Returns none while the position is unknown.
pub fn Bank.angle(self, motor: Size) -> Angle? {
  require motor < @size()

  count = try @count(motor)
  span = @louvers[motor].span
  Angle {
    degrees: @scale.degrees(count.position, span),
    uncertainty: @scale.degrees(count.uncertainty, span),
  }
}

// The ripples from its closed stop, which is 0 degrees, to its open one, which is `open_degrees`.
pub fn Bank.travel(self, motor: Size) -> Size {
  require motor < @size()

  @louvers[motor].span.travel
}

// Says that it has no command, and that its motor has stopped coasting or springing back.
pub fn Bank.is_at_rest(self, motor: Size) -> Bool {
  require motor < @size()

  @status(motor) is not :moving and not @trackers[motor / lanes].is_active(motor % lanes)
}

// Returns what `restore` needs to start a louver as it is now. It's refused unless it's at rest.
pub fn Bank.save(self, motor: Size) -> Saved fails Refusal {
  require motor < @size()
  claim succeeds == @is_at_rest(motor)
  claim if succeeds {
    result.travel == @travel(motor)
      and if result.angle is not none {
        identical(result.angle, @angle(motor))
          and [result.toward_closed, result.toward_open] == @books(motor).obstructions
          and result.inching == @books(motor).inching
      }
  }

  if not @is_at_rest(motor) { fail :not_at_rest }
  (ledger, span) = (@ledger(motor), @louvers[motor].span)
  resistance = @trackers[motor / lanes].resistance(motor % lanes)
  bare = Saved { travel: span.travel, travel_error: span.travel_error, resistance }

  // A count that has run far past an end is wrong, and `restore` would refuse the whole row for it.
  if not (ledger.is_within_reach(ledger.position(), span)
      and ledger.has_possible_obstructions(span)) {
    return bare
  }

  Saved {
    ..bare,
    angle: @angle(motor),
    toward_closed: ledger.obstructions[Int(End.closed)],
    toward_open: ledger.obstructions[Int(End.open)],
    blocked_end: @louvers[motor].blocked_end,
    inching: ledger.inching,
  }
}

// Starts a move, in place of any that's under way. A move to either end renews the reference. Any
// other goes by way of an end stop if the louver may have drifted out of line.
pub fn Bank.move_to(edit self, motor: Size, degrees: F64) fails Refusal {
  require motor < @size()
  claim same_books(old self, self) and leaves_others_alone(old self, self, motor)
  claim succeeds
    == (0.0 <= degrees <= @scale.open_degrees and (old self).books(motor).standing is :known)
  claim if succeeds { @status(motor) is :moving } else { identical(self, old self) }
  claim if succeeds {
    @scale.ripples(degrees, @louvers[motor].span).round().to_int() is some(nearest)
      and @louvers[motor].is_bound_for(nearest)
  }

  // Only `update` starts a motor, since that has to wait until it's still and has its turn.
  claim @drive(motor) == (old self).drive(motor)

  if not (0.0 <= degrees <= @scale.open_degrees) { fail :angle_out_of_range }
  if @louvers[motor].ledger.standing is not :known { fail :position_unknown }
  target = @scale.ripples(degrees, @louvers[motor].span).round().to_int()
    else panic("it's within the travel")
  @command(motor, (edit one) => one.move_to(target))
}

// Drives to the nearer end stop, to renew the reference. If the position is unknown, it drives open
// and then closed, and only accepts the two stalls as stops if they're a full travel apart. A
// louver that's being measured carries on.
pub fn Bank.home(edit self, motor: Size) {
  require motor < @size()
  claim same_books(old self, self) and leaves_others_alone(old self, self, motor)
  claim @status(motor) is :moving and @drive(motor) == (old self).drive(motor)
  claim @louvers[motor].survey == (old @louvers)[motor].survey
  claim if @louvers[motor].survey is not none { identical(@state(motor), (old self).state(motor)) }

  @command(motor, (edit one) => one.home())
}

// Drops the position, drives open, closed, open and closed, and counts the three sweeps between
// those stalls. If they agree on a travel that's allowed, the louver takes it, and ends idle at the
// closed stop. Otherwise it ends in a fault, with no position and the travel that it had.
pub fn Bank.measure(edit self, motor: Size) fails Refusal {
  require motor < @size()
  claim same_spans(old self, self) and leaves_others_alone(old self, self, motor)
  claim succeeds == ((old self).books(motor).obstructions == [none, none])
  claim if succeeds {
    @status(motor) is :moving
      and @books(motor).standing is :unknown
      and @louvers[motor].survey is not none
  } else {
    identical(self, old self)
  }

  // A measurement that's under way carries on, and only `update` starts a motor.
  claim if (old @louvers)[motor].survey is not none {
    identical(@state(motor), (old self).state(motor))
  }

  claim @drive(motor) is :off or @drive(motor) == (old self).drive(motor)

  // The obstruction could be taken for the stop, and would be forgotten with the position.
  if @louvers[motor].ledger.remembers_obstruction() { fail :obstruction_remembered }
  scale = @scale
  @command(motor, (edit one) => one.measure(scale))
}

// Switches the motor off and drops its position, as after the louver has been turned by hand.
pub fn Bank.forget(edit self, motor: Size) {
  require motor < @size()
  claim same_spans(old self, self) and leaves_others_alone(old self, self, motor)
  claim @books(motor).standing is :unknown and @drive(motor) is :off
  claim @louvers[motor].survey is none

  @command(motor, (edit one) => one.forget())
}

// Switches the motor off. Its coast is still counted. Cutting too many moves short costs the
// position.
pub fn Bank.stop(edit self, motor: Size) {
  require motor < @size()
  claim same_spans(old self, self) and leaves_others_alone(old self, self, motor)
  claim @books(motor).differs_only_by_taps((old self).books(motor))
  claim @drive(motor) is :off and @louvers[motor].survey is none

  scale = @scale
  @command(motor, (edit one) => one.stop(scale))
}
