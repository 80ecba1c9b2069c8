// Runs one louver: enters what its motor did in its ledger, and decides what its bridge does next.

part rules

import ./bridge { Drive, block_size }
import ./glide { Glide, Pace, is_short_of }
import ./ledger { Books, Counts, End, Inching, Ledger, Span, Tally, most_taps }
import ./settings { Scale }
import ./survey { Survey, Sweep }
import ./waker { Aim, Standby }
import ./watch { Alarm }

// After any status but `moving`, the motor stays off until it's given another command.
//   obstructed  It stalled far from an end. Its position is kept.
//   no_ripples  It was driven and nothing was heard, as with a broken wire. Its position is kept.
//   overran     It ran past an end without stalling, as with a broken shaft. Its position is lost.
//   off_target  It couldn't be brought to rest close enough to its angle.
//   not_still   It couldn't be started, since it didn't stay still. Its position is kept.
//   unmeasured  Its sweeps gave no travel that's allowed and can be trusted. It has no position.
//   lost_track  After too many tries were cut short, it couldn't tell a stop. Its position is lost.
pub type Status =
  | idle
  | moving
  | obstructed
  | no_ripples
  | overran
  | off_target
  | not_still
  | unmeasured
  | lost_track

type Goal = stay | reach(Int) | seat(End)

// A small step ends before a ripple can be heard, so the count drifts. A move then goes by way of
// an end stop, which renews the reference and calibrates the model. It does so at most once. Visits
// are timed by the ledger's drift, since its uncertainty is so cautious that they'd be frequent.
type Visit = not_yet | under_way | done

// The shortest pulse moves a louver by a few ripples, so it can't be placed closer than this.
const tolerance = 2
const max_tries = 8

// In ripples. A count that has gone no further in a try may only have crept, with its motor held.
const most_creep = 4

// What the signal processing makes of a motor. `is_worn` means that it has shown wear since it was
// started, `is_settled` that it's still enough to start, and `has_turn` that the limit on starts
// would let it.
pub data Report {
  pace: Pace,
  alarm: Alarm?,
  forward_emf: F64,
  is_held: Bool,
  is_open_circuit: Bool,
  is_worn: Bool,
  is_settled: Bool,
  has_turn: Bool,
}

pub type Louver {
  pub readonly span: Span,
  pub readonly ledger: Ledger,
  pub readonly status: Status = :idle,
  pub readonly end_stops: Size = 0,
  pub readonly drive: Drive = :off,
  goal: Goal = :stay,
  // The tries that this command has had, toward each end.
  tries: [u8; 2] = [0, 0],
  visit: Visit = :not_yet,
  // Its position and uncertainty when its motor was last started.
  started_at: Int = 0,
  started_uncertainty: Size = 0,
  // Says that a command has since sent it less far than it was going.
  is_shortened: Bool = false,
  // The end that it was heading for when it was obstructed, until a command next ends at a stop.
  pub readonly blocked_end: End? = none,
  // The blocks that it has been moving with its motor off, but for those in which it was held back.
  // A start resets it, and a new command doesn't.
  waited_blocks: Size = 0,
  glide: Glide,
  // While it's being measured, its goal is the stop that it's sweeping to.
  pub readonly survey: Survey? = none,
}
  // A motor is only powered while a command is under way.
  claim if @status is :moving { @goal is not :stay } else { @drive is :off and @goal is :stay }

  // A louver that's being measured has no position, and is only driven the way of its sweep.
  claim if @survey is some(survey) {
    @ledger.standing is :unknown
      and survey.stalls <= 3
      and @goal == :seat(survey.heading())
      and (@drive is :off or heading_of(@drive) == survey.heading())
  }

pub fn Louver.new(span: Span, ledger: Ledger, scale: Scale, blocked_end: End? = none) -> Louver {
  Louver { span, ledger, blocked_end, glide: Glide.new(scale.coast) }
}

// The end that the motor is being driven toward.
table heading_of(drive: Drive) -> End? {
  :off     => none
  :closing => :closed
  :opening => :open
}

// A move to either end drives into its stop, which renews the reference.
pub fn Louver.move_to(edit self, target: Int) {
  proved require @ledger.standing is :known
  claim @ledger == old @ledger and @is_bound_for(target)

  @pursue(
    if target == 0 {
      :seat(:closed)
    } else if target == @span.travel {
      :seat(:open)
    } else {
      :reach(target)
    }
  )
}

pub spec fn Louver.is_bound_for(self, target: Int) -> Bool {
  match @goal {
    :stay => false
    :reach(position) => position == target and position != 0 and position != @span.travel
    :seat(end) => @span.position_of(end) == target
  }
}

// With no position, this sweeps to the open stop and then to the closed one.
pub fn Louver.home(edit self) {
  claim @ledger == old @ledger
    or (old @ledger.standing is not :known and @ledger.standing is not :known)

  if @ledger.standing is :known {
    @pursue(:seat(@span.nearer_end(@ledger.position())))
  } else if @status is not :moving {
    // The count starts again from 0, so the sweep overruns once it has gone a whole travel.
    @ledger = Ledger.unknown()
    @pursue(:seat(:open))
  }
}

// Drops the position, and starts to sweep between the stops, unless it's doing that already.
pub fn Louver.measure(edit self, scale: Scale) {
  if @survey is not none { return }

  // If it's being driven, a stall before it could turn round would be taken for the first stop.
  @drive = :off
  @glide.abandon_coast()
  @pursue(:seat(:open))
  @sweep_to(Survey.new(), scale)
}

// The count starts the longest travel short of the end, so that the usual rule finds an overrun.
fn Louver.sweep_to(edit self, survey: Survey, scale: Scale) {
  proved require @status is :moving and @drive is :off and survey.stalls <= 3

  end = survey.heading()
  @ledger = Ledger.unknown(@span.position_of(end) - end.sign * scale.longest_travel)
  @goal = :seat(end)
  @survey = survey
}

pub fn Louver.forget(edit self) {
  @ledger = Ledger.unknown()
  @glide.abandon_coast()
  @halt(:idle)
}

pub fn Louver.stop(edit self, scale: Scale) {
  claim @ledger.books().differs_only_by_taps((old @ledger).books())

  if heading_of(@drive) is some(heading) { @cut_short(heading, scale) }
  @halt(:idle)
}

// Notes a try that a command is ending early. It's no tap if the louver clearly moved and is still
// in line, since it's then no worse off than after a step.
fn Louver.cut_short(edit self, heading: End, scale: Scale) {
  if @ledger.standing is not :known { return }
  has_moved = (@ledger.position() - @started_at) * heading.sign > most_creep
  is_in_line = @ledger.drift <= scale.most_drift(@span, 0)
  @ledger.cut_short(@ledger.uncertainty - @started_uncertainty, not (has_moved and is_in_line))
}

fn Louver.pursue(edit self, goal: Goal) {
  proved require goal is not :stay and @survey is none
  claim @waited_blocks == old @waited_blocks
  claim if @visit is :done { old @visit is :done and goal == old @goal }

  if goal != @goal {
    @tries = [0, 0]

    // A new angle needs the visit that's under way just as much as the old one did.
    if not (@visit is :under_way and goal is :reach(_)) { @visit = :not_yet }
  }

  if (@target_of(goal) - @target_of(@goal)) * @drive.sign < 0 { @is_shortened = true }
  @goal = goal
  @status = :moving
}

fn Louver.target_of(self, goal: Goal) -> Int {
  match goal {
    :stay => @ledger.position()
    :reach(target) => target
    :seat(end) => @span.position_of(end)
  }
}

fn Louver.halt(edit self, status: Status) {
  proved require status is not :moving

  @drive = :off
  @goal = :stay
  @visit = :not_yet
  @survey = none
  @waited_blocks = 0
  @status = status
}

fn Louver.lose_position(edit self, status: Status) {
  proved require status is not :moving

  @halt(status)
  @ledger = Ledger.unknown()
}

// Says what `update` has to be called for. In any other block it would only do as `catch_up` does.
pub fn Louver.standby(self, scale: Scale) -> Standby {
  claim @is_safe_with(result, scale)

  heading = heading_of(@drive) else {
    if @status is not :moving { return Standby { awaits_rest: @glide.is_coasting() } }
    return Standby { awaits_rest: true, most_blocks: max(scale.wait_blocks - @waited_blocks, 0) }
  }

  driving = Standby { drive: @drive, most_ripples: @room(heading) }
  match @goal {
    :reach(_) if @visit is :under_way => driving
    :reach(target) => Standby { ..driving, aim: @aim(heading, target) }
    :seat(end) if end == heading => driving
    :seat(_) | :stay => Standby { ..driving, most_blocks: 0 }
  }
}

// Says that `standby` names the louver's direction, and asks for it to be woken no later than it
// would overrun, have to cut the power, be able to start, or have waited too long.
pub spec fn Louver.is_safe_with(self, standby: Standby, scale: Scale) -> Bool {
  position = @ledger.books().position()
  standby.drive == @drive
    and if heading_of(@drive) is some(heading) {
      to_end = (@span.position_of(heading) - position) * heading.sign
      standby.most_ripples <= to_end + @span.window and match @goal {
        :reach(target) => @visit is :under_way
          or (standby.aim is some(aim)
            and aim.remaining == (target - position) * heading.sign - Int(@is_hunting())
            and identical(aim.coast, @glide.coast(heading)))
        :seat(end) => end == heading or standby.most_blocks == 0
        :stay => false
      }
    } else if @status is :moving {
      standby.awaits_rest and standby.most_blocks <= max(scale.wait_blocks - @waited_blocks, 0)
    } else {
      standby.awaits_rest or not @glide.is_coasting()
    }
}

// Enters the blocks that it has slept through.
pub fn Louver.catch_up(edit self, tally: Tally, blocks: Size) {
  claim identical(@state(), (old self).state().plus(tally.counts(), blocks))

  @ledger.record(tally)
  if @is_waiting() { @waited_blocks += blocks }
}

// Decides on the latest block, whose counts it has caught up on.
pub fn Louver.update(edit self, report: Report, scale: Scale) {
  claim Step { was: (old self).state(), report, now: @state() }.keeps_rules(scale)
  claim Step { was: (old self).state(), report, now: @state() }.cuts_in_time(scale)

  if heading_of(@drive) is some(heading) {
    match report.alarm {
      some(:stall) => match @survey {
        none => @handle_stall(heading, report, scale)
        some(survey) => @end_sweep(heading, survey, report, scale)
      }
      some(:silence) => @halt(:no_ripples)
      // While a motor is held, the model may creep. That's left for the stall to settle.
      none => if not report.is_held and @room(heading) < 0 {
        @lose_position(if @ledger.could_taps_hide(heading, @span) { :lost_track } else { :overran })
      } else {
        @steer(heading, report, scale)
      }
    }
  } else if report.is_settled {
    @resume(report.has_turn, scale)
  }

  // Time that it spends still, and held back for its turn, never counts toward a fault.
  if not @is_waiting() {
    @waited_blocks = 0
  } else if not report.is_settled or report.has_turn {
    @waited_blocks += 1
    if @waited_blocks > scale.wait_blocks { @halt(:not_still) }
  }
}

fn Louver.is_waiting(self) -> Bool { @status is :moving and @drive is :off }

fn Louver.handle_stall(edit self, heading: End, report: Report, scale: Scale) {
  proved require @status is :moving and @survey is none

  spec was = old @ledger
  spec gap = was.books().gap_to(heading, old @span)
  spec is_unclear = was.books().is_stall_unclear(heading, old @started_at, old @span)

  claim @drive is :off
  claim if was.standing is :known and not is_unclear {
    @ledger.standing is :known
      and if gap > was.uncertainty or gap.abs() > @span.window {
        @status is :obstructed
          and @ledger.reference == was.reference
          and @end_stops == old @end_stops
      }
  }

  @drive = :off
  match @ledger.judge_stall(heading, @started_at, @span) {
    :end_stop => @reach_stop(heading, report, scale)
    :maybe_open_stop => {
      @ledger = Ledger.provisional(@span)
      @goal = :seat(:closed)
    }
    :obstruction => {
      @ledger.meet_obstruction(heading, @started_at, @span)
      @blocked_end = heading
      @halt(:obstructed)
    }
    :unclear => @lose_position(:lost_track)
  }
}

// Renews the reference, which ends a visit, or a command that was bound for this stop.
fn Louver.reach_stop(edit self, end: End, report: Report, scale: Scale) {
  proved require @status is :moving and @survey is none

  // A homing sweep is all that's known of a travel that nobody has measured or supplied.
  if @ledger.standing is :provisional and @span == scale.nominal {
    @span = @sweep(end, report, scale).homed_span(@span, report.is_worn)
  }

  @ledger.reach_stop(end, @span)
  @end_stops += 1
  if @visit is :under_way {
    @visit = :done
    @tries = [0, 0]
  }

  if @goal == :seat(end) {
    @blocked_end = none
    @halt(:idle)
  }
}

fn Louver.end_sweep(edit self, heading: End, so_far: Survey, report: Report, scale: Scale) {
  proved require @survey == so_far

  @drive = :off
  var survey = so_far
  match survey.add(@sweep(heading, report, scale), scale) {
    :go_on => @sweep_to(survey, scale)
    :too_short => @halt(:obstructed)
    :inconclusive => @halt(:unmeasured)
    :measured(span) => {
      @halt(:idle)
      @span = span
      @ledger = Ledger.seated(:closed, span)
      @end_stops += 1
      @blocked_end = none
    }
  }
}

// What was counted on the way to a stall.
fn Louver.sweep(self, heading: End, report: Report, scale: Scale) -> Sweep {
  // A motor that's held has no back-EMF. What it seems to have is the model's error, by which the
  // count has crept all through the stall.
  blocks_held = scale.stall_seconds / scale.block_seconds
  creep = (report.forward_emf * scale.free_ripples * blocks_held).round().to_int()
    else panic("a block's signals are finite and bounded")
  count = (@ledger.position() - @ledger.reference) * heading.sign - creep
  Sweep { count, uncertainty: @ledger.uncertainty, drift: @ledger.drift }
}

// How much further it can go without having overrun.
fn Louver.room(self, heading: End) -> Int {
  @span.window + @span.gap_to(heading, @ledger.position())
}

fn Louver.steer(edit self, heading: End, report: Report, scale: Scale) {
  should_cut = match @goal {
    :stay => true
    :reach(_) if @visit is :under_way => false
    :reach(target) => {
      aim = @aim(heading, target)
      aim.coast.should_cut(report.pace, F64(aim.remaining), scale.free_ripples)
    }
    :seat(end) => end != heading
  }

  if should_cut and report.is_open_circuit {
    // It never turned, and the shortest move is over before its silence would be noticed.
    @halt(:no_ripples)
  } else if should_cut {
    if @is_shortened { @cut_short(heading, scale) }
    @glide.start_coast(heading, @ledger.position(), report.pace)
    @drive = :off
  }
}

// Goes on with the command, now that the louver is still. A start has to wait for its turn, and
// nothing is settled about it until then, since the command may change.
fn Louver.resume(edit self, has_turn: Bool, scale: Scale) {
  @glide.end_coast(@ledger.position())
  match @goal {
    :stay => {}
    :reach(target) => @approach(target, has_turn, scale)
    :seat(end) => if has_turn { @start(end) }
  }
}

fn Louver.aim(self, heading: End, target: Int) -> Aim {
  remaining = (target - @ledger.position()) * heading.sign
  Aim { remaining: remaining - Int(@is_hunting()), coast: @glide.coast(heading) }
}

// Pulses can jump to and fro across a target, so the later tries then aim a ripple short.
fn Louver.is_hunting(self) -> Bool {
  @tries[0] > 0 and @tries[1] > 0 and Int(@tries[0]) + @tries[1] > max_tries / 2
}

fn Louver.approach(edit self, target: Int, has_turn: Bool, scale: Scale) {
  proved require @status is :moving and @survey is none

  distance = target - @ledger.position()
  heading = if distance > 0 { End.open } else { :closed }

  // Tries against an obstruction add drift. A visit for that waits until it has got past.
  is_retry = @tries.sum() < max_tries
    and distance.abs() > tolerance
    and @ledger.is_blocked(heading, target, @span)
  most_drift = scale.most_drift(@span, target - @ledger.reference)
  if @ledger.drift > most_drift and @visit is not :done and not is_retry {
    if not has_turn { return }
    @visit = :under_way
    @start(@end_to_visit())
  } else if distance.abs() <= tolerance {
    @ledger.clear_taps()
    @halt(:idle)
  } else if @tries.sum() == max_tries {
    @ledger.clear_taps()
    @halt(:off_target)
  } else if has_turn {
    @tries[Int(heading)] += 1
    @start(heading)
  }
}

// A louver that's told to back away from an obstruction mustn't be driven into it again.
fn Louver.end_to_visit(self) -> End {
  match @blocked_end {
    none => @span.nearer_end(@ledger.position())
    some(:closed) => :open
    some(:open) => :closed
  }
}

fn Louver.start(edit self, heading: End) {
  proved require @status is :moving and (@survey is none or @goal == :seat(heading))

  @started_at = @ledger.position()
  @started_uncertainty = @ledger.uncertainty
  @is_shortened = false
  @drive = if heading is :open { :opening } else { :closing }
}
