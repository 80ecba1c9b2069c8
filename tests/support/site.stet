// A driver that's wired to simulated louvers, for the tests and for the programs in slow/.
//
// After every block that it simulates, a Site checks each louver against the truth. It fails if one
// is outside its uncertainty, or if its count has changed in a way that only an end stop allows. So
// every test that runs a Site checks that, unless it turns off `is_checking`.

import json
import louvers { Angle, Bank, Count, Saved, Settings, Status, block_size }
import ../../simulator { Motor, Physics, Rig }

pub data Broken { rule: Text }

Broken is Shown {
  fn text(self) -> Text { @rule }
}

// How fast the first motor's readings drift, as shares of the stall current and of the supply, each
// hour. Each turns back at 3%.
pub data Warming { amps_rate: F64 = 0.0, volts_rate: F64 = 0.0 }

// Methods that take no motor's number are about the first louver.
pub type Site {
  pub bank: Bank,
  pub rig: Rig,
  // The longest that it waits for anything. That's just under 20 seconds, which is more than twice
  // what the slowest sweep takes.
  pub most_blocks: Size = 6000,
  // A test turns this off while it goes beyond README.md's limits, and says how it does.
  pub is_checking: Bool = true,
  pub warming: Warming = Warming {},
  pub readonly settings: Settings,
  pub readonly hours: F64 = 0.0,
  // How many times each louver has truly come to an end stop.
  pub readonly stops_met: List<Int>,
}

fn wired(take bank: Bank, take motors: List<Motor>, settings: Settings) -> Site {
  Site { stops_met: List.filled(motors.size, 0), bank, rig: Rig.new(motors), settings }
}

// The louvers have no positions.
pub fn new_site(take motors: List<Motor>, settings: Settings = Settings {}) -> Site {
  wired(Bank.new(settings, motors.size), motors, settings)
}

// The driver is told exactly where the louvers start. They have the default travel.
pub fn site_of(take motors: List<Motor>, settings: Settings = Settings {}) -> Site {
  saved = motors.map(motor => some(Angle { degrees: motor.position / 20.0, uncertainty: 0.0 }))
  wired(Bank.resume(settings, saved), motors, settings)
}

// One louver, which starts from its true angle ± 0.2°.
pub fn site_at(
  degrees: F64,
  physics: Physics = Physics {},
  seed: Int = 1,
  settings: Settings = Settings {},
) -> Site {
  bank = Bank.resume(settings, [Angle { degrees, uncertainty: 0.2 }])
  wired(bank, [Motor.new(physics, degrees * 20.0, seed)], settings)
}

// The same, once it has rested for 100 blocks.
pub fn rested_at(degrees: F64, physics: Physics = Physics {}, seed: Int = 0) -> Site {
  var site = site_at(degrees, physics, seed)
  site.run(100)
  site
}

pub fn Site.run(edit self, blocks: Size) {
  for _ in 0..blocks {
    before = List.filled_by(@bank.size(), motor => (@bank.count(motor), @is_truly_at_stop(motor)))
    @pass_time(1)
    @rig.run_block(motor => @bank.drive(motor))
    @bank.update(@rig.currents, @rig.voltages)
    for motor, (count, was_at_stop) in before {
      if @is_truly_at_stop(motor) and not was_at_stop { @stops_met[motor] += 1 }
      if @is_checking { @check_block(motor, count) }
    }
  }
}

// Gives the driver the latest block again, which spares the simulator while the louvers are at
// rest.
pub fn Site.repeat_block(edit self, times: Size) {
  @pass_time(times)
  for _ in 0..times { @bank.update(@rig.currents, @rig.voltages) }
}

fn Site.pass_time(edit self, blocks: Size) {
  hours = F64(blocks * block_size) / @settings.sample_rate / 3600.0
  @hours += hours
  edit physics = @rig.motors[0].physics
  warm(edit physics.offset_amps, edit @warming.amps_rate, 3.0, hours)
  warm(edit physics.offset_volts, edit @warming.volts_rate, 24.0, hours)
}

fn warm(edit offset: F64, edit rate: F64, full_scale: F64, hours: F64) {
  if (offset / full_scale + rate * hours).abs() > 0.03 { rate = -rate }
  offset += full_scale * rate * hours
}

fn Site.check_block(self, motor: Size, before: Count?) {
  now = @bank.count(motor) else return
  @check(now.position == now.reference + now.observed + now.inferred, "its totals are wrong", motor)

  // The driver's travel stands for the true one, so the truth is put in proportion to it.
  (real, angle) = (@rig.motors[motor], @angle(motor))
  truth = real.position * (F64(@bank.travel(motor)) / real.physics.travel)
  is_covered = truth.is_near(F64(now.position), F64(now.uncertainty))
    and @true_degrees(motor).is_near(angle.degrees, angle.uncertainty)
  @check(is_covered, "it's further out than its uncertainty", motor)

  if @is_truly_at_stop(motor) { return }
  was = before else fail @broken("it gained a position away from a stop", motor)
  @check(now.uncertainty >= was.uncertainty, "its uncertainty shrank away from a stop", motor)
  @check(now.reference == was.reference, "its reference changed away from a stop", motor)
}

pub fn Site.check(self, holds: Bool, rule: Str, motor: Size = 0) {
  if not holds { fail @broken(rule, motor) }
}

fn Site.broken(self, rule: Str, motor: Size) -> Broken {
  (status, truth) = (@bank.status(motor).name, @true_degrees(motor).to_fixed(2))
  place = match @bank.angle(motor) {
    some(angle) => "at {angle.degrees.to_fixed(2)}° ± {angle.uncertainty.to_fixed(2)}°"
    none => "with no position"
  }

  Broken { rule: "{rule}: louver {motor} is {status} {place}, and truly at {truth}°" }
}

pub fn Site.run_until(edit self, is_done: fn(Site) -> Bool) {
  var blocks = 0
  while not is_done(self) {
    @check(blocks < @most_blocks, "it took too long")
    @run(1)
    blocks += 1
  }
}

// Runs until every command has ended. A louver may still be coasting, or pressed into a stop.
pub fn Site.finish(edit self) { @run_until(site => not site.is_moving()) }

// Runs until the driver says that every louver is at rest.
pub fn Site.settle(edit self) {
  @run_until(site => every motor in 0..site.bank.size() { site.bank.is_at_rest(motor) })
}

// These three give a command, settle, and return how it ended.
pub fn Site.send_to(edit self, degrees: F64) -> Status {
  @bank.move_to(0, degrees)
  @settle()
  @status()
}

pub fn Site.home(edit self) -> Status {
  @bank.home(0)
  @settle()
  @status()
}

pub fn Site.measure(edit self) -> Status {
  @bank.measure(0)
  @settle()
  @status()
}

// Fails unless a move to this angle arrives.
pub fn Site.reaches(edit self, degrees: F64) {
  _ = @send_to(degrees)
  @check(@has_arrived(degrees), "it didn't reach {degrees}°")
}

pub fn Site.reaches_stop(edit self, end: F64) {
  @reaches(end)
  @check(@is_seated_at(end), "it isn't at its stop")
}

// Settles, saves every louver as text, and starts a new driver from that, which has to report the
// same.
pub fn Site.restart(edit self) {
  @settle()
  before = @reports()
  text = json.encode(List.filled_by(@bank.size(), motor => @bank.save(motor)))
  @bank = Bank.restore(@settings, json.decode<List<Saved>>(text))
  @check(@reports() == before, "a restart changed it")
}

fn Site.reports(self) -> List<(Size, Angle?, Saved)> {
  List.filled_by(
    @bank.size(),
    motor => (@bank.travel(motor), @bank.angle(motor), @bank.save(motor)),
  )
}

pub fn Site.status(self) -> Status { @bank.status(0) }

pub fn Site.is_moving(self) -> Bool {
  any motor in 0..@bank.size() { @bank.status(motor) is :moving }
}

pub fn Site.has_position(self, motor: Size = 0) -> Bool { @bank.angle(motor) is not none }

pub fn Site.count(self, motor: Size = 0) -> Count {
  @bank.count(motor) else panic("the position is unknown")
}

pub fn Site.angle(self, motor: Size = 0) -> Angle {
  @bank.angle(motor) else panic("the position is unknown")
}

pub fn Site.degrees(self) -> F64 { @angle().degrees }

pub fn Site.true_degrees(self, motor: Size = 0) -> F64 {
  @settings.open_degrees * @rig.motors[motor].position / @rig.motors[motor].physics.travel
}

// How many ripples the driver's position is from the truth.
pub fn Site.error(self, motor: Size = 0) -> F64 {
  (F64(@count(motor).position) - @rig.motors[motor].position).abs()
}

pub fn Site.is_truly_at_stop(self, motor: Size = 0) -> Bool {
  not (0.0 < @rig.motors[motor].position < @rig.motors[motor].physics.travel)
}

// Says that it's idle, and truly in line with this angle.
pub fn Site.has_arrived(self, degrees: F64, motor: Size = 0) -> Bool {
  @bank.status(motor) is :idle
    and @has_position(motor)
    and @true_degrees(motor).is_near(degrees, 1.5)
}

// Says that it's idle at this end's stop, and knows it. A strong motor presses a little way in,
// and the count may gain a ripple or two as it springs back.
pub fn Site.is_seated_at(self, end: F64, motor: Size = 0) -> Bool {
  @has_arrived(end, motor)
    and @true_degrees(motor).clamp(0.0, @settings.open_degrees).is_near(end, 0.05)
    and @angle(motor).degrees.is_near(end, 0.2)
}

// Says that it's at the closed stop, with a travel that's within 6 ripples of the true one.
pub fn Site.is_measured_well(self, motor: Size = 0) -> Bool {
  @is_seated_at(0.0, motor)
    and @rig.motors[motor].physics.travel.is_near(F64(@bank.travel(motor)), 6.0)
}
