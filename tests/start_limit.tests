// The limit on how many motors start together, and the louvers that it holds back.

import louvers { Angle, BadSetting, Bank, Count, Drive, Saved, Settings, Status, block_size }
import random
import ../simulator { Motor, Physics }
import ./support/site { Site, new_site, site_of }
import ./support/units { blocks_in, steps }

const row_size = 48

// 50 ms, rounded up. Starts are together if they're within this many blocks in a row.
const lot_blocks = 16

data Start { block: Int, motor: Size }

// Blocks are counted from the end of the first second's rest.
data Row { site: Site, block: Int = 0, starts: List<Start> = [] }

fn row_of(take site: Site, rest: Size = blocks_in(1s)) -> Row {
  site.run(rest)
  Row { site }
}

fn row_at_10(limit: Int? = 6, rest: Size = blocks_in(1s)) -> Row {
  all = List.filled_by(row_size, seed => Motor.new(Physics {}, 200.0, seed))
  row_of(site_of(all, Settings { most_starts: limit }), rest)
}

// Runs a block, and checks it against the limit. One of the whole row holds nothing back, so a
// motor's quick second try isn't counted against that.
fn Row.step(edit self) {
  before = List.filled_by(row_size, motor => @site.bank.drive(motor))
  @site.run(1)
  @block += 1
  for motor, was in before {
    drive = @site.bank.drive(motor)
    if drive is not :off and drive != was { @starts.push(Start { block: @block, motor }) }
  }

  if @site.settings.most_starts is some(limit) and limit < row_size and @starts.size > limit {
    expect @starts[@starts.size - 1 - limit].block <= @block - lot_blocks
  }
}

fn Row.send_to(edit self, degrees: F64) {
  for motor in 0..row_size { @site.bank.move_to(motor, degrees) }
}

fn Row.finish(edit self, limit: Duration = 20s) {
  deadline = @block + blocks_in(limit)
  while @site.is_moving() {
    expect @block < deadline
    @step()
  }
}

fn Row.is_idle_at(self, degrees: F64) -> Bool {
  every motor in 0..row_size { @site.has_arrived(degrees, motor) }
}

fn Row.has_started(self, motor: Size, by_block: Int) -> Bool {
  @starts.any(start => start.motor == motor and start.block <= by_block)
}

// The most milliamps that the motors drew between them, at any sample of the latest block.
fn Row.current(self) -> Int {
  @site.rig.currents.chunks(row_size).map(sample => sample.sum(one => Int(one).abs())).max() else 0
}

test "a row starts in lots, on a third of the current, wherever the turns have got to" {
  set_time_limit(120s)
  var row = row_at_10(rest: blocks_in(1s) + each(0, 1, 7, 8, 72))
  row.send_to(45.0)
  while row.site.is_moving() {
    row.step()
    expect row.current() <= 45_000 and row.block < blocks_in(3s)
  }

  expect row.is_idle_at(45.0)
  for motor in 0..row_size { expect row.has_started(motor, 8 * lot_blocks) }
}

test "a row follows the sun in lots, and closes" {
  set_time_limit(300s)
  var row = row_at_10()
  for angle in steps(10.0, 80.0, 1.0) + [0.0] {
    row.send_to(angle)
    row.finish()
    expect row.is_idle_at(angle)
  }

  for motor in 0..row_size {
    expect row.site.true_degrees(motor) <= 0.05 and row.site.count(motor).reference == 0
  }
}

test "a row is measured in lots" {
  set_time_limit(120s)
  all = List.filled_by(row_size, n => Motor.new(Physics { travel: F64(1730 + 3 * n) }, 900.0, n))
  var row = row_of(new_site(all, Settings { most_starts: 6 }))
  for motor in 0..row_size { row.site.bank.measure(motor) }
  row.finish(limit: 20s)
  for motor in 0..row_size { expect row.site.is_measured_well(motor) }
}

test "a stop reaches every louver at once, even those that are held back" {
  var row = row_at_10()
  row.send_to(45.0)
  for _ in 0..31 { row.step() }
  started = row.starts.size
  expect 0 < started <= 12
  for motor in 0..row_size {
    expect row.site.bank.status(motor) == :moving
    row.site.bank.stop(motor)
    expect row.site.bank.status(motor) == :idle and row.site.bank.drive(motor) == :off
  }

  for _ in 0..blocks_in(2s) { row.step() }
  expect row.starts.size == started
  for motor in 0..row_size {
    expect row.has_started(motor, 31) or row.site.angle(motor).degrees == 10.0
  }
}

test "commands before every block cost no louver its turn" {
  set_time_limit(120s)
  var row = row_at_10()
  for angle in [45.0, 20.0] {
    for _ in 0..blocks_in(5s) {
      row.send_to(angle)
      row.step()
    }

    expect row.is_idle_at(angle)
  }

  row.finish()
  expect row.is_idle_at(20.0)
}

test "a row starts one motor at a time" {
  set_time_limit(120s)
  var row = row_at_10(limit: 1)
  row.send_to(45.0)
  row.finish()
  expect row.is_idle_at(45.0)
  for motor in 0..row_size { expect row.has_started(motor, row_size * lot_blocks) }
}

fn Row.reports(self) -> List<(Drive, Status, Count?)> {
  bank = @site.bank
  List.filled_by(row_size, motor => (bank.drive(motor), bank.status(motor), bank.count(motor)))
}

test "a limit of the whole row changes nothing" {
  set_time_limit(300s)
  var row = row_at_10(limit: row_size), free = row_at_10(limit: none)
  for angle in steps(10.0, 80.0, 1.0) + [0.0] {
    row.send_to(angle)
    free.send_to(angle)
    while free.site.is_moving() {
      row.step()
      free.step()
      expect row.reports() == free.reports()
    }
  }
}

test "a limit under 1 is refused" {
  expect Bank.new(Settings { most_starts: each(0, -1) }, row_size) fails BadSetting {
    name: "most_starts",
  }
}

// Louvers at 45° that start one at a time. The last has just had its turn. Their readings are made
// up, and no motor draws a current.
fn bank_of(motors: Size) -> Bank {
  saved = List.filled(motors, some(Angle { degrees: 45.0, uncertainty: 0.2 }))
  var bank = Bank.resume(Settings { most_starts: 1 }, saved)
  bank.read(motors * lot_blocks)
  bank
}

// A gust turns every louver.
fn Bank.read(edit self, blocks: Size, is_gusty: Bool = false) {
  currents = List.filled(@size() * block_size, i16(0))
  voltages = List.filled(@size() * block_size, i16(if is_gusty { 500 } else { 0 }))
  for _ in 0..blocks { @update(currents, voltages) }
}

fn Bank.is_held_back(self, motor: Size) -> Bool {
  @status(motor) is :moving and @drive(motor) is :off
}

test "a hold of over 5 seconds is no fault, and uses up no try" {
  var bank = bank_of(100)
  match each(0..4) {
    0 => bank.move_to(99, 60.0)
    1 => bank.move_to(99, 90.0)
    2 => bank.home(99)
    else => bank.measure(99)
  }

  bank.read(100 * lot_blocks - 1)
  expect bank.is_held_back(99)
  bank.read(1)
  expect bank.drive(99) != :off
}

test "a louver that needs no start doesn't wait for its turn" {
  var bank = bank_of(48)
  bank.move_to(47, 45.05)
  bank.read(1)
  expect bank.status(47) == :idle
}

test "a louver that's held back makes the visit that its latest angle needs, and no other" {
  // Its travel's error calls for a visit before a long move, but not before a short one.
  saved = Saved { travel: 1800, angle: Angle { degrees: 20.0, uncertainty: 1.25 } }
  (first, latest, drive) = each((85.0, 21.0, Drive.opening), (21.0, 85.0, :closing))
  var bank = Bank.restore(Settings { most_starts: 1 }, [saved, saved])
  bank.move_to(1, first)
  bank.read(2 * lot_blocks - 1)
  expect bank.is_held_back(1)
  bank.move_to(1, latest)
  bank.read(1)
  expect bank.drive(1) == drive

  // A visit would carry on, whatever the angle.
  bank.move_to(1, 20.0)
  bank.read(1)
  expect bank.drive(1) == if drive is :closing { Drive.closing } else { :off }
}

test "a gust that passes only costs a louver its turn, even if the next is after 4 seconds" {
  var bank = bank_of(48)
  bank.move_to(47, 60.0)
  bank.read(blocks_in(3s), is_gusty: true)
  bank.read(2 * 48 * lot_blocks - blocks_in(3s) - 1)
  expect bank.is_held_back(47)
  bank.read(1)
  expect bank.drive(47) == :opening
}

test "a louver faults once it hasn't been still for 4 seconds, however long it was held back" {
  var bank = bank_of(100)
  bank.move_to(99, 60.0)
  calm = each(0, 700, blocks_in(4s), 1500)
  bank.read(calm)
  bank.read(blocks_in(4s), is_gusty: true)
  expect bank.is_held_back(99)
  bank.read(1, is_gusty: true)
  expect bank.status(99) == :not_still
}

test "a louver that's still at all times but its turn ends in a fault, once those add up" {
  var bank = bank_of(8)

  // Each gust leaves it not still for 3 blocks.
  for block in 1..=(blocks_in(4s) / 3 + 1) * 8 * lot_blocks + 2 {
    expect block == 1 or bank.status(7) == :moving
    bank.move_to(7, 60.0)
    bank.read(1, is_gusty: block % (8 * lot_blocks) == 0)
    expect bank.drive(7) == :off
  }

  expect bank.status(7) == :not_still
}

test "only the time that a louver isn't still counts toward its fault, in any weather" (seed: u16) {
  set_time_limit(120s)
  var rng = random.new(seed), is_gusty = false, calm = 3, restless = 0
  (motors, fickleness) = (rng.between(2, 100), 0.3 * rng.float().powi(3))
  var bank = bank_of(motors)
  bank.move_to(motors - 1, 60.0)
  for block in 1..=blocks_in(12s) {
    if rng.chance(fickleness) { is_gusty = not is_gusty }
    bank.read(1, is_gusty)
    calm = if is_gusty { 0 } else { calm + 1 }
    restless += Int(calm < 3)
    if calm >= 3 and block % (motors * lot_blocks) == 0 {
      expect bank.drive(motors - 1) == :opening
      return
    }

    if restless > blocks_in(4s) {
      expect bank.status(motors - 1) == :not_still
      return
    }

    expect bank.is_held_back(motors - 1)
  }
}

test "every broken wire in a row of 48 is found within 5 seconds" {
  var bank = bank_of(48)
  for motor in 0..48 { bank.move_to(motor, 60.0) }
  currents = List.filled(48 * block_size, i16(0))
  for _ in 0..blocks_in(5s) {
    voltages = List.filled_by(currents.size, at => i16(24_000 * bank.drive(at % 48).sign))
    bank.update(currents, voltages)
  }

  for motor in 0..48 { expect bank.status(motor) == :no_ripples }
}

test "a new bank starts nothing in its first 50 ms" {
  var bank = Bank.new(Settings { most_starts: 1 }, 2)
  bank.home(0)
  bank.read(lot_blocks - 1)
  expect bank.is_held_back(0)
  bank.read(1)
  expect bank.drive(0) == :opening
}

test "a louver that's alone under a limit of 1 can be started again at once" {
  var bank = bank_of(1)
  for _ in 0..3 {
    bank.move_to(0, 60.0)
    bank.read(1)
    expect bank.drive(0) == :opening
    bank.stop(0)
  }
}

// A simulated row that's so long that a louver waits over 4 seconds for its turn. They start one at
// a time, and have just been sent from 45° to 60°.
fn long_row(motors: Size, physics: Physics = Physics {}) -> Site {
  row = List.filled_by(motors, seed => Motor.new(physics, 900.0, seed))
  var site = site_of(row, Settings { most_starts: 1 })
  site.run(100)
  for motor in 0..motors { site.bank.move_to(motor, 60.0) }
  site
}

fn Site.count_late(edit self) -> Int {
  @settle()
  List.filled_by(@bank.size(), motor => @has_arrived(60.0, motor)).count(arrived => not arrived)
}

test "a short gust doesn't end the moves of louvers that are waiting for their turn" {
  set_time_limit(120s)
  var site = long_row(96)
  site.run(1313)
  for edit motor in site.rig.motors { motor.physics.weight_amps = 0.5 }
  site.run(31)
  for edit motor in site.rig.motors { motor.physics.weight_amps = Physics {}.weight_amps }
  expect site.count_late() == 0
}

test "noise in the voltage doesn't end the moves of louvers that are waiting for their turn" {
  set_time_limit(120s)
  var site = long_row(120, Physics { noise_volts: 0.4 })
  expect site.count_late() == 0
}

test "a held louver that the wind keeps rocking ends as not_still, and is never started" {
  set_time_limit(120s)
  var site = long_row(96)
  for block in 0..=blocks_in(4s) {
    expect site.bank.status(95) == :moving
    site.rig.motors[95].physics.weight_amps = if block / 10 % 2 == 0 { 1.0 } else { -1.0 }
    site.run(1)
    expect site.bank.drive(95) == :off
  }

  expect site.bank.status(95) == :not_still
}
