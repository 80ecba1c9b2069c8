// Rows of louvers with a limit on how many motors start together.

import louvers { BadSetting, Bank, Count, Drive, Settings, Status }
import ../simulator { Motor, Physics }
import ./support/site { Site, new_site, site_of }
import ./support/units { blocks_in, steps }

const motors = 48

// Starts are together if they're within this many blocks in a row.
const together = 16

data Start { block: Int, motor: Size }

// Blocks are counted from the end of the first second's rest.
data Row { site: Site, limit: Int?, block: Int = 0, starts: List<Start> = [] }

fn row_of(take site: Site, limit: Int?, rest: Size = blocks_in(1s)) -> Row {
  site.run(rest)
  Row { site, limit }
}

fn row_at_10(limit: Int? = 6, rest: Size = blocks_in(1s)) -> Row {
  all = List.filled_by(motors, seed => Motor.new(Physics {}, 200.0, seed))
  row_of(site_of(all, Settings { most_starts: limit }), limit, rest)
}

// Runs a block, and checks it against the limit. One of the whole row holds nothing back, so a
// motor's quick second try isn't counted against that.
fn Row.step(edit self) {
  before = List.filled_by(motors, motor => @site.bank.drive(motor))
  @site.run(1)
  @block += 1
  for motor, was in before {
    drive = @site.bank.drive(motor)
    if drive is not :off and drive != was { @starts.push(Start { block: @block, motor }) }
  }

  if @limit is some(limit) and limit < motors and @starts.size > limit {
    expect @starts[@starts.size - 1 - limit].block <= @block - together
  }
}

fn Row.send_to(edit self, degrees: F64) {
  for motor in 0..motors { @site.bank.move_to(motor, degrees) }
}

fn Row.finish(edit self, limit: Duration = 20s) {
  deadline = @block + blocks_in(limit)
  while @site.is_moving() {
    expect @block < deadline
    @step()
  }
}

fn Row.is_idle_at(self, degrees: F64) -> Bool {
  every motor in 0..motors { @site.has_arrived(degrees, motor) }
}

fn Row.has_started(self, motor: Size, by_block: Int) -> Bool {
  @starts.any(start => start.motor == motor and start.block <= by_block)
}

// The most milliamps that the motors drew between them, at any sample of the latest block.
fn Row.current(self) -> Int {
  @site.rig.currents.chunks(motors).map(sample => sample.sum(one => Int(one).abs())).max() else 0
}

test "a row starts in lots, on a third of the current, wherever the turns have got to" {
  set_time_limit(120s)
  var row = row_at_10(rest: blocks_in(1s) + each(0, 1, 7, 8, 72))
  row.send_to(45.0)
  while row.site.is_moving() {
    row.step()
    expect row.current() <= 45_000 and row.block < blocks_in(3s)
  }

  expect row.is_idle_at(45.0)
  for motor in 0..motors { expect row.has_started(motor, 8 * together) }
}

test "a row follows the sun in lots, and closes" {
  set_time_limit(300s)
  var row = row_at_10()
  for angle in steps(10.0, 80.0, 1.0) + [0.0] {
    row.send_to(angle)
    row.finish()
    expect row.is_idle_at(angle)
  }

  for motor in 0..motors {
    expect row.site.true_degrees(motor) <= 0.05 and row.site.count(motor).reference == 0
  }
}

test "a row is measured in lots" {
  set_time_limit(120s)
  all = List.filled_by(motors, n => Motor.new(Physics { travel: F64(1730 + 3 * n) }, 900.0, n))
  var row = row_of(new_site(all, Settings { most_starts: 6 }), 6)
  for motor in 0..motors { row.site.bank.measure(motor) }
  row.finish(limit: 20s)
  for motor in 0..motors { expect row.site.is_measured_well(motor) }
}

test "a stop reaches every louver at once, even those that are held back" {
  var row = row_at_10()
  row.send_to(45.0)
  for _ in 0..31 { row.step() }
  started = row.starts.size
  expect 0 < started <= 12
  for motor in 0..motors {
    expect row.site.bank.status(motor) == :moving
    row.site.bank.stop(motor)
    expect row.site.bank.status(motor) == :idle and row.site.bank.drive(motor) == :off
  }

  for _ in 0..blocks_in(2s) { row.step() }
  expect row.starts.size == started
  for motor in 0..motors {
    expect row.has_started(motor, 31) or row.site.angle(motor).degrees == 10.0
  }
}

test "commands before every block cost no louver its turn" {
  set_time_limit(120s)
  var row = row_at_10()
  for angle in [45.0, 20.0] {
    for _ in 0..blocks_in(5s) {
      row.send_to(angle)
      row.step()
    }

    expect row.is_idle_at(angle)
  }

  row.finish()
  expect row.is_idle_at(20.0)
}

test "a row starts one motor at a time" {
  set_time_limit(120s)
  var row = row_at_10(limit: 1)
  row.send_to(45.0)
  row.finish()
  expect row.is_idle_at(45.0)
  for motor in 0..motors { expect row.has_started(motor, motors * together) }
}

fn Row.reports(self) -> List<(Drive, Status, Count?)> {
  bank = @site.bank
  List.filled_by(motors, motor => (bank.drive(motor), bank.status(motor), bank.count(motor)))
}

test "a limit of the whole row changes nothing" {
  set_time_limit(300s)
  var row = row_at_10(limit: motors), free = row_at_10(limit: none)
  for angle in steps(10.0, 80.0, 1.0) + [0.0] {
    row.send_to(angle)
    free.send_to(angle)
    while free.site.is_moving() {
      row.step()
      free.step()
      expect row.reports() == free.reports()
    }
  }
}

test "a limit under 1 is refused" {
  expect Bank.new(Settings { most_starts: each(0, -1) }, motors) fails BadSetting {
    name: "most_starts",
  }
}
