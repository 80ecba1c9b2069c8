// A driver wired to simulated louvers, which fails in the first block that leaves one outside its
// uncertainty. Unlike a Site, it serves the programs in slow/ too.

import json
import louvers { Angle, Bank, Saved, Settings, Status }
import ../simulator { Motor, Physics, Rig }
import ./support/motors { true_degrees }

// This is more than twice what the slowest measurement takes.
const most_blocks = 20_000

pub data Broken { rule: Text }

Broken is Shown {
  fn text(self) -> Text { @rule }
}

pub data Trial { bank: Bank, rig: Rig, settings: Settings = Settings {} }

// A louver that has no position.
pub fn new_trial(take motor: Motor) -> Trial {
  Trial { bank: Bank.new(Settings {}, 1), rig: Rig.new([motor]) }
}

// A louver that starts from its true angle, and has had a rest.
pub fn trial_at(
  degrees: F64,
  physics: Physics = Physics {},
  seed: Int = 0,
  settings: Settings = Settings {},
) -> Trial {
  bank = Bank.resume(settings, [Angle { degrees, uncertainty: 0.2 }])
  var trial = Trial { bank, rig: Rig.new([Motor.new(physics, degrees * 20.0, seed)]), settings }
  trial.run(100)
  trial
}

pub fn Trial.run(edit self, blocks: Size) {
  for _ in 0..blocks {
    @rig.run_block(motor => @bank.drive(motor))
    @bank.update(@rig.currents, @rig.voltages)
    for motor in 0..@bank.size() {
      if @bank.angle(motor) is some(angle) {
        @check(@truth(motor).is_near(angle.degrees, angle.uncertainty), "it's too certain", motor)
      }
    }
  }
}

// Runs until every louver is at rest, and returns the first one's status.
pub fn Trial.settle(edit self) -> Status {
  for _ in 0..most_blocks {
    @run(1)
    if every motor in 0..@bank.size() { @bank.is_at_rest(motor) } { return @bank.status(0) }
  }

  fail Broken { rule: "it never came to rest" }
}

pub fn Trial.home(edit self) -> Status {
  @bank.home(0)
  @settle()
}

// A louver with no position refuses the move, and keeps its status.
pub fn Trial.send_to(edit self, degrees: F64) -> Status {
  if not @has_position() { return @bank.status(0) }
  @bank.move_to(0, degrees)
  @settle()
}

pub fn Trial.reaches(edit self, degrees: F64) {
  _ = @send_to(degrees)
  @check(@has_arrived(degrees), "it didn't reach {degrees}°")
}

// Starts a move, and stops it after this many blocks. Returns the status that it had by then.
pub fn Trial.tap(edit self, blocks: Size, degrees: F64 = 90.0) -> Status {
  if not @has_position() { return @bank.status(0) }
  @bank.move_to(0, degrees)
  @run(blocks)
  status = @bank.status(0)
  @bank.stop(0)
  @run(50)
  status
}

// Sends a sound louver that has nothing in its way. If it has given up its position, or does so
// now, it's homed and sent again.
pub fn Trial.recovers_to(edit self, degrees: F64) {
  @check_unhindered(@send_to(degrees))
  if not @has_position() {
    @check(@home() is :idle, "it didn't home")
    _ = @send_to(degrees)
  }

  @check(@has_arrived(degrees), "it didn't reach {degrees}°")
}

pub fn Trial.check_unhindered(self, status: Status) {
  @check(status is not (:obstructed | :overran), "it said {status.name} with nothing in its way")
}

// Sends it to an end that something is blocking.
pub fn Trial.is_kept_from(edit self, end: F64) {
  status = @send_to(end)
  has_given_up = status is :lost_track and not @has_position()
  @check(status is :obstructed or has_given_up, "it wasn't obstructed")
}

// Saves the first louver as text, and starts a new driver from that.
pub fn Trial.restart(edit self) {
  _ = @settle()
  saved = @bank.save(0)
  @bank = Bank.restore(@settings, [json.decode<Saved>(json.encode(saved))])
  @check(@bank.save(0) == saved, "a restart changed it")
  @run(5)
}

pub fn Trial.has_position(self) -> Bool { @bank.angle(0) is not none }

pub fn Trial.has_arrived(self, degrees: F64, motor: Size = 0) -> Bool {
  @bank.status(motor) is :idle
    and @bank.angle(motor) is not none
    and @truth(motor).is_near(degrees, 1.5)
}

pub fn Trial.truth(self, motor: Size = 0) -> F64 { true_degrees(@rig.motors[motor]) }

pub fn Trial.check(self, holds: Bool, rule: Str, motor: Size = 0) {
  if holds { return }
  (status, truth) = (@bank.status(motor).name, @truth(motor).to_fixed(2))
  place = match @bank.angle(motor) {
    some(angle) => "at {angle.degrees.to_fixed(2)}° ± {angle.uncertainty.to_fixed(2)}°"
    none => "with no position"
  }

  fail Broken { rule: "{rule}: louver {motor} is {status} {place}, and truly at {truth}°" }
}
