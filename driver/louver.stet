// Runs one louver: counts each block into its ledger, and decides what its bridge does next.

import ./bridge { Drive, block_size }
import ./counter { Counter, slowest_heard }
import ./filter { Reading, fastest_tuning }
import ./glide { Glide }
import ./ledger { End, Ledger }
import ./model { Model }
import ./settings { Scale }

// After any status but `moving`, the motor stays off until it's given another command.
pub type Status = idle | moving | off_target

type Goal = stay | reach(Int)

// The shortest pulse moves a louver by a few ripples, so it can't be placed closer than this.
const tolerance = 2
const max_tries = 8

// A motor is only started once it has been still for this many blocks, so that it's never reversed
// while it turns, and so that each start can be measured.
const blocks_to_settle = 3

pub type Louver {
  pub readonly ledger: Ledger,
  pub readonly status: Status = :idle,
  // The end that the motor is being driven toward.
  heading: End? = none,
  goal: Goal = :stay,
  tries: Int = 0,
  still_blocks: Int = 0,
  counter: Counter,
  glide: Glide,
}

pub fn Louver.new(ledger: Ledger, scale: Scale) -> Louver {
  model = Model.new(scale.free_ripples, scale.block_seconds)
  Louver { ledger, counter: Counter.new(model), glide: Glide.new(scale.coast) }
}

pub fn Louver.drive(self) -> Drive {
  match @heading {
    none => :off
    some(:closed) => :closing
    some(:open) => :opening
  }
}

// Where the filter should listen next, in ripples a sample. That's the model's speed, within the
// range in which ripples can be heard and the filter is stable.
pub fn Louver.band_center(self, scale: Scale) -> F64 {
  slowest = slowest_heard * scale.free_ripples / F64(block_size)
  min(max(@counter.motion.ripples.abs() / F64(block_size), slowest), fastest_tuning)
}

pub fn Louver.move_to(edit self, target: Int) { @pursue(:reach(target)) }

pub fn Louver.stop(edit self) { @halt(:idle) }

fn Louver.pursue(edit self, goal: Goal) {
  if goal != @goal { @tries = 0 }
  @goal = goal
  @status = :moving
}

fn Louver.halt(edit self, status: Status) {
  @heading = none
  @goal = :stay
  @status = status
}

pub fn Louver.update(edit self, reading: Reading, scale: Scale) {
  is_driven = @heading is not none
  tally = @counter.count(scale.signals(reading), reading.ripples, is_driven)
  @ledger.record(tally)
  @glide.follow(@counter.motion)
  is_still = not is_driven and @counter.is_at_rest()
  @still_blocks = if is_still { min(@still_blocks + 1, blocks_to_settle) } else { 0 }
  @steer(scale)
}

fn Louver.steer(edit self, scale: Scale) {
  position = @ledger.position()
  if @heading is some(heading) {
    :reach(target) = @goal else return
    if @glide.should_cut(heading, (target - position) * heading.sign, scale.free_ripples) {
      @glide.start_coast(heading, position)
      @heading = none
    }
  } else if @still_blocks == blocks_to_settle {
    @glide.end_coast(position)
    match @goal {
      :stay => {}
      :reach(target) => @approach(target - position)
    }
  }
}

fn Louver.approach(edit self, distance: Int) {
  if distance.abs() <= tolerance {
    @halt(:idle)
  } else if @tries == max_tries {
    @halt(:off_target)
  } else {
    @tries += 1
    @heading = if distance > 0 { :open } else { :closed }
  }
}
