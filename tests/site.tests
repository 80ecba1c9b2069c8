// A driver wired to simulated louvers, for the other tests to use.

import json
import louvers { Angle, Bank, Count, Saved, Settings, Status }
import ../simulator { Motor, Physics, Rig }
import ./support/motors { true_degrees }

// This is more than twice what the slowest sweep takes, and just under 20 seconds.
const most_blocks = 6000

pub data Site { bank: Bank, rig: Rig }

// The driver is told where the louvers start.
pub fn site_of(take motors: List<Motor>) -> Site {
  saved = motors.map(motor => some(Angle { degrees: motor.position / 20.0, uncertainty: 0.0 }))
  Site { bank: Bank.resume(Settings {}, saved), rig: Rig.new(motors) }
}

pub fn site_at(degrees: F64, physics: Physics = Physics {}) -> Site {
  site_of([Motor.new(physics, degrees * 20.0, 1)])
}

pub fn Site.run(edit self, blocks: Size) {
  for _ in 0..blocks {
    @rig.run_block(motor => @bank.drive(motor))
    @bank.update(@rig.currents, @rig.voltages)
  }
}

// Runs until every louver has finished, and has come to rest.
pub fn Site.settle(edit self) {
  for _ in 0..most_blocks {
    @run(1)
    if every motor in 0..@bank.size() { @is_settled(motor) } { return }
  }

  panic("the louvers never settled")
}

// Runs until the first louver's command ends. At a stop, it has yet to spring back.
pub fn Site.finish(edit self) {
  for _ in 0..most_blocks {
    @run(1)
    if @bank.status(0) is not :moving { return }
  }

  panic("the louver never finished")
}

// Sends the first louver to an angle, and returns how that ends.
pub fn Site.send_to(edit self, degrees: F64) -> Status {
  @bank.move_to(0, degrees)
  @settle()
  @bank.status(0)
}

pub fn Site.reaches(edit self, degrees: F64) {
  expect @send_to(degrees) == :idle and @true_degrees().is_near(degrees, 1.5)
}

pub fn Site.reaches_stop(edit self, end: F64) {
  expect @send_to(end) == :idle

  // A strong motor presses a little way into the stop.
  expect @true_degrees().clamp(0.0, 90.0).is_near(end, 0.05) and @degrees().is_near(end, 0.2)
}

// Says that it's at the closed stop, with a travel that's within 6 ripples of the true one.
pub fn Site.is_measured_well(self, motor: Size = 0) -> Bool {
  @bank.status(motor) is :idle
    and @true_degrees(motor) <= 0.05
    and @angle(motor).degrees.is_near(0.0, 0.2)
    and @rig.motors[motor].physics.travel.is_near(F64(@bank.travel(motor)), 6.0)
}

// Tells the first louver to measure itself, and returns how that ends.
pub fn Site.measure(edit self) -> Status {
  @bank.measure(0)
  @finish()
  @bank.status(0)
}

// Waits until every louver is at rest, saves them as text, and starts a new driver from that.
pub fn Site.restart(edit self, settings: Settings = Settings {}) {
  while any motor in 0..@bank.size() { not @bank.is_at_rest(motor) } { @run(1) }
  before = @reports()
  text = json.encode(List.filled_by(@bank.size(), motor => @bank.save(motor)))
  @bank = Bank.restore(settings, json.decode<List<Saved>>(text))
  expect @reports() == before
}

fn Site.reports(self) -> List<(Size, Angle?, Saved)> {
  List.filled_by(
    @bank.size(),
    motor => (@bank.travel(motor), @bank.angle(motor), @bank.save(motor)),
  )
}

pub fn Site.is_settled(self, motor: Size) -> Bool {
  @bank.status(motor) is not :moving and @rig.motors[motor].speed == 0.0
}

pub fn Site.count(self, motor: Size = 0) -> Count {
  @bank.count(motor) else panic("the position is unknown")
}

pub fn Site.angle(self, motor: Size = 0) -> Angle {
  @bank.angle(motor) else panic("the position is unknown")
}

pub fn Site.degrees(self) -> F64 { @angle().degrees }

pub fn Site.true_degrees(self, motor: Size = 0) -> F64 { true_degrees(@rig.motors[motor]) }

// How many ripples the driver's position is from the truth.
pub fn Site.error(self, motor: Size = 0) -> F64 {
  (F64(@count(motor).position) - @rig.motors[motor].position).abs()
}
