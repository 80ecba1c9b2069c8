// Runs one louver: counts each block into its ledger, and decides what its bridge does next.

import louvers { Saved }
import /driver/bridge { Drive, block_size }
import ./counter { Counter, slowest_heard }
import ./filter { Reading, fastest_tuning }
import ./glide { Glide }
import /driver/ledger { End, Ledger, Span }
import ./model { Model, Signals }
import /driver/settings { Scale }
import ./watch { Watch }
import ./zero { Zero }

// After any status but `moving`, the motor stays off until it's given another command.
//   obstructed  It stalled far from an end. Its position is kept.
//   no_ripples  It was driven and nothing was heard, as with a broken wire. Its position is kept.
//   overran     It ran past an end without stalling, as with a broken shaft. Its position is lost.
//   off_target  It couldn't be brought to rest close enough to its angle.
//   not_still   It couldn't be started, since it never read as still. Its position is kept.
//   unmeasured  Its sweeps gave no travel that's allowed and can be trusted. It has no position.
//   lost_track  After too many tries were cut short, it couldn't tell a stop. Its position is lost.
pub type Status =
  | idle
  | moving
  | obstructed
  | no_ripples
  | overran
  | off_target
  | not_still
  | unmeasured
  | lost_track

type Goal = stay | reach(Int) | seat(End)

// A small step ends before a ripple can be heard, so the count drifts. A move then goes by way of
// an end stop, which renews the reference and calibrates the model. It does so at most once. Visits
// are timed by the ledger's drift, since its uncertainty is so cautious that they'd be frequent.
type Visit = not_yet | under_way | done

// The shortest pulse moves a louver by a few ripples, so it can't be placed closer than this.
const tolerance = 2
const max_tries = 8

// A motor is only started once it has been still for this many blocks, so that it's never reversed
// while it turns, and so that each start can be measured.
const blocks_to_settle = 3

data Leg { count: Int, uncertainty: Int, drift: Int }

pub type Louver {
  pub readonly span: Span,
  pub readonly ledger: Ledger,
  pub readonly status: Status = :idle,
  // The end that the motor is being driven toward.
  pub readonly heading: End? = none,
  goal: Goal = :stay,
  // The tries that this command has had, toward each end.
  tries: [Int; 2] = [0, 0],
  visit: Visit = :not_yet,
  started_at: Int = 0,
  started_uncertainty: Size = 0,
  // Whether a command has sent it less far, since its motor was started.
  is_shortened: Bool = false,
  // Whether its motor has shown wear since it was started.
  is_worn: Bool = false,
  // The end that it was heading for when it was obstructed, until a command next ends at a stop.
  blocked_end: End? = none,
  still_blocks: Int = 0,
  // The blocks since it was last driven that it has been moving, unless it was still and held back.
  waited_blocks: Size = 0,
  // While it's being measured, what was counted on the way to each stall so far.
  legs: List<Leg>? = none,
  zero: Zero = Zero.new(),
  counter: Counter,
  glide: Glide,
  watch: Watch = Watch.new(),
}

pub fn Louver.new(span: Span, ledger: Ledger, saved: Saved, scale: Scale) -> Louver {
  model = Model.new(scale.free_ripples, scale.block_seconds, saved.resistance)
  Louver {
    span,
    ledger,
    blocked_end: saved.blocked_end,
    counter: Counter.new(model),
    glide: Glide.new(scale.coast),
  }
}

pub fn Louver.drive(self) -> Drive {
  match @heading {
    none => :off
    some(:closed) => :closing
    some(:open) => :opening
  }
}

// Where the filter should listen next, in ripples a sample. That's the model's speed, within the
// range in which ripples can be heard and the filter is stable.
pub fn Louver.band_center(self, scale: Scale) -> F64 {
  slowest = slowest_heard * scale.free_ripples / F64(block_size)
  min(max(@counter.apparent.ripples.abs() / F64(block_size), slowest), fastest_tuning)
}

// A move to either end drives into its stop, which renews the reference.
pub fn Louver.move_to(edit self, target: Int) {
  @pursue(
    if target == 0 {
      :seat(:closed)
    } else if target == @span.travel {
      :seat(:open)
    } else {
      :reach(target)
    }
  )
}

// With no position, this sweeps to the open stop and then to the closed one.
pub fn Louver.home(edit self) {
  if @ledger.standing is :known {
    @pursue(:seat(@span.nearer_end(@ledger.position())))
  } else if @status is not :moving {
    // The count starts again from 0, so the sweep overruns once it has gone a whole travel.
    @ledger = Ledger.unknown()
    @pursue(:seat(:open))
  }
}

pub fn Louver.measure(edit self) {
  if @legs is not none { return }
  @ledger = Ledger.unknown()
  @glide.abandon_coast()
  @heading = none
  @pursue(:seat(:open))
  @legs = List<Leg>()
}

pub fn Louver.forget(edit self) {
  @ledger = Ledger.unknown()
  @glide.abandon_coast()
  @halt(:idle)
}

pub fn Louver.stop(edit self, scale: Scale) {
  @cut_short(scale)
  @halt(:idle)
}

// A try that's cut short is a tap if it hardly moved, or if the louver is due to visit a stop.
fn Louver.cut_short(edit self, scale: Scale) {
  heading = @heading else return
  has_moved = (@ledger.position() - @started_at) * heading.sign > 4
  is_tap = not has_moved or @ledger.drift > scale.most_drift(@span, 0)
  if @ledger.standing is :known {
    @ledger.cut_short(@ledger.uncertainty - @started_uncertainty, is_tap)
  }
}

fn Louver.gap_from(self, goal: Goal, end: End) -> Int {
  match goal {
    :stay => panic("a driven louver has a goal")
    :reach(target) => @span.gap_to(end, target)
    :seat(seat) => if seat == end { 0 } else { @span.travel }
  }
}

fn Louver.pursue(edit self, goal: Goal) {
  if @heading is some(end) and @gap_from(goal, end) > @gap_from(@goal, end) { @is_shortened = true }
  if goal != @goal {
    @tries = [0, 0]

    // A new angle needs the visit that's under way just as much as the old one did.
    if not (@visit is :under_way and goal is :reach(_)) { @visit = :not_yet }
  }

  @goal = goal
  @status = :moving
}

fn Louver.halt(edit self, status: Status) {
  @heading = none
  @goal = :stay
  @visit = :not_yet
  @legs = none
  @waited_blocks = 0
  @status = status
}

pub fn Louver.update(edit self, reading: Reading, has_turn: Bool, scale: Scale) {
  is_driven = @heading is not none
  signals = @zero.correct(Signals {
    volts: F64(reading.voltage_sum) * scale.volts_per_sum,
    amps: F64(reading.current_sum) * scale.amps_per_sum,
  })

  is_disconnected = is_driven and @watch.is_disconnected(signals, reading.ripples, scale)
  tally = @counter.count(signals, reading.ripples, is_driven, is_disconnected)
  @ledger.record(tally)
  @glide.follow(@counter.motion)
  is_still = not is_driven and @counter.is_at_rest()
  @still_blocks = if is_still { min(@still_blocks + 1, blocks_to_settle) } else { 0 }
  @zero.follow(signals, @still_blocks == blocks_to_settle, scale.block_seconds)
  @is_worn = is_driven and (@is_worn or @counter.is_worn())
  if @heading is some(heading) {
    match @watch.check(signals, @counter.apparent.emf, tally.observed != 0, scale) {
      some(:stall) if @legs is not none => @end_leg(heading, signals, scale)
      some(:stall) => @handle_stall(heading, signals, scale)
      some(:silence) => @halt(:no_ripples)
      none => if @has_overrun(heading, scale) {
        @halt(if @ledger.could_taps_hide(heading, @span) { :lost_track } else { :overran })
        @ledger = Ledger.unknown()
      }
    }
  }

  // A start that's out of turn is undone, with all that was decided for it.
  before = (@heading, @visit, @tries, @started_at)
  @steer(scale)
  is_held_back = not is_driven and @heading is not none and not has_turn
  if is_held_back { (@heading, @visit, @tries, @started_at) = before }

  @waited_blocks = if @is_waiting() { @waited_blocks + Int(not is_held_back) } else { 0 }
  if @waited_blocks > scale.wait_blocks { @halt(:not_still) }
}

fn Louver.is_waiting(self) -> Bool { @status is :moving and @heading is none }

fn Louver.handle_stall(edit self, heading: End, signals: Signals, scale: Scale) {
  was = @ledger
  @heading = none
  match @ledger.judge_stall(heading, @started_at, @span) {
    :unclear => {
      @ledger = Ledger.unknown()
      @halt(:lost_track)
    }
    :obstruction => {
      @ledger.meet_obstruction(heading, @started_at, @span)
      @blocked_end = heading
      @halt(:obstructed)
    }
    :maybe_open_stop => {
      @ledger = Ledger.provisional(@span)
      @goal = :seat(:closed)
    }
    :end_stop => {
      if was.standing is not :known and @span == scale.nominal {
        @set_travel_error(@span.travel - was.position() - @creep(signals, scale), was)
      }

      @ledger.reach_stop(heading, @span)
      if @visit is :under_way {
        @visit = :done
        @tries = [0, 0]
      }

      if @goal == :seat(heading) {
        @blocked_end = none
        @halt(:idle)
      }
    }
  }
}

fn Louver.set_travel_error(edit self, count: Int, sweep: Ledger) {
  miss = (count - (@span.travel + 1)).abs()
  if @is_worn {
    @span.travel_error = min(miss + sweep.uncertainty, @span.travel)
  } else if miss >= @span.at_stop {
    @span.travel_error = min(miss + sweep.drift, @span.travel)
  }
}

// How far the count has crept in a stall.
fn Louver.creep(self, signals: Signals, scale: Scale) -> Int {
  emf = if signals.volts < 0.0 { -@counter.apparent.emf } else { @counter.apparent.emf }
  creep = (emf * scale.free_ripples * (scale.stall_seconds / scale.block_seconds)).round()
  creep.to_int() else panic("it's bounded")
}

fn Louver.end_leg(edit self, heading: End, signals: Signals, scale: Scale) {
  count = @ledger.position() * heading.sign - @creep(signals, scale)
  leg = Leg { count, uncertainty: @ledger.uncertainty, drift: @ledger.drift }
  legs = (@legs else panic("it's being measured")) + [leg]
  @heading = none
  @ledger = Ledger.unknown()
  if legs.size > 1 and count < scale.shortest_travel {
    @halt(:obstructed)
  } else if legs.size < 4 {
    @goal = :seat(if legs.size == 2 { :open } else { :closed })
    @legs = legs
  } else if measured_span(legs[1..], scale) is some(span) {
    @span = span
    @ledger = Ledger.seated(:closed, span)
    @blocked_end = none
    @halt(:idle)
  } else {
    @halt(:unmeasured)
  }
}

fn measured_span(sweeps: [Leg], scale: Scale) -> Span? {
  if sweeps.any(one => sweeps.any(other => one.count - other.count > 8)) { return none }
  if sweeps.any(sweep => 10 * sweep.uncertainty > sweep.count) { return none }
  travel = try sweeps.sum(sweep => sweep.count).mul_div(1, 3, :half_even)
  spread = try sweeps.map(sweep => (sweep.count - travel).abs()).max()
  drift = try sweeps.map(sweep => sweep.drift).max()
  scale.span_with(travel, spread + drift + 2 * scale.stop_play)
}

// While a motor is held, the model may creep. That's left for the stall to settle.
fn Louver.has_overrun(self, heading: End, scale: Scale) -> Bool {
  beyond = if @legs is none {
    (@ledger.position() - @span.position_of(heading)) * heading.sign
  } else {
    @ledger.position() * heading.sign - scale.longest_travel
  }

  not @watch.is_held() and beyond > @span.window
}

fn Louver.steer(edit self, scale: Scale) {
  position = @ledger.position()
  if @heading is some(heading) {
    should_cut = match @goal {
      :stay => true
      :reach(_) if @visit is :under_way => false
      :reach(target) =>
        @glide.should_cut(heading, @aim((target - position) * heading.sign), scale.free_ripples)
      :seat(end) => end != heading
    }

    if should_cut and @watch.is_open_circuit() {
      // It never turned, and the shortest move is over before its silence would be noticed.
      @halt(:no_ripples)
    } else if should_cut {
      if @is_shortened { @cut_short(scale) }
      @glide.start_coast(heading, position)
      @heading = none
    }
  } else if @still_blocks == blocks_to_settle {
    @glide.end_coast(position)
    match @goal {
      :stay => {}
      :reach(target) => @approach(target - position, scale)
      :seat(end) => @start(end)
    }
  }
}

// Pulses can jump to and fro across a target, so the later tries then aim a ripple short.
fn Louver.aim(self, remaining: Int) -> Int {
  is_hunting = @tries.sum() > max_tries / 2 and @tries.all(count => count > 0)
  if is_hunting { remaining - 1 } else { remaining }
}

fn Louver.approach(edit self, distance: Int, scale: Scale) {
  heading = if distance > 0 { End.open } else { :closed }

  // A move that has to get past an obstruction tries that before it visits a stop.
  is_blocked = @ledger.is_blocked(heading, @ledger.position() + distance, @span)
  is_retry = is_blocked and @tries.sum() < max_tries and distance.abs() > tolerance
  most_drift = scale.most_drift(@span, @ledger.position() + distance - @ledger.reference)
  if @ledger.drift > most_drift and @visit is not :done and not is_retry {
    @visit = :under_way
    @start(@end_to_visit())
  } else if distance.abs() <= tolerance {
    @ledger.clear_taps()
    @halt(:idle)
  } else if @tries.sum() == max_tries {
    @ledger.clear_taps()
    @halt(:off_target)
  } else {
    @tries[Int(heading)] += 1
    @start(heading)
  }
}

// A louver that's told to back away from an obstruction mustn't be driven into it again.
fn Louver.end_to_visit(self) -> End {
  match @blocked_end {
    none => @span.nearer_end(@ledger.position())
    some(:closed) => :open
    some(:open) => :closed
  }
}

fn Louver.start(edit self, heading: End) {
  @heading = heading
  @started_at = @ledger.position()
  @started_uncertainty = @ledger.uncertainty
  @is_shortened = false
  @watch = Watch.new()
}
