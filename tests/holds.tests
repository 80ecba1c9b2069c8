// Louvers that are held back for their turn to start. Their readings are made up, and no motor
// draws a current.

import louvers { Angle, Bank, Drive, Saved, Settings, block_size }
import random
import ./support/units { blocks_in }

const lot_blocks = 16

// Louvers at 45° that start one at a time. The last has just had its turn.
fn bank_of(motors: Size) -> Bank {
  saved = List.filled(motors, some(Angle { degrees: 45.0, uncertainty: 0.2 }))
  var bank = Bank.resume(Settings { most_starts: 1 }, saved)
  bank.read(motors * lot_blocks)
  bank
}

// A gust turns every louver.
fn Bank.read(edit self, blocks: Size, is_gusty: Bool = false) {
  currents = List.filled(@size() * block_size, i16(0))
  voltages = List.filled(@size() * block_size, i16(if is_gusty { 500 } else { 0 }))
  for _ in 0..blocks { @update(currents, voltages) }
}

fn Bank.is_held_back(self, motor: Size) -> Bool {
  @status(motor) is :moving and @drive(motor) is :off
}

test "a hold of over 5 seconds is no fault, and uses up no try" {
  var bank = bank_of(100)
  match each(0..4) {
    0 => bank.move_to(99, 60.0)
    1 => bank.move_to(99, 90.0)
    2 => bank.home(99)
    else => bank.measure(99)
  }

  bank.read(100 * lot_blocks - 1)
  expect bank.is_held_back(99)
  bank.read(1)
  expect bank.drive(99) != :off
}

test "a louver that needs no start doesn't wait for its turn" {
  var bank = bank_of(48)
  bank.move_to(47, 45.05)
  bank.read(1)
  expect bank.status(47) == :idle
}

test "a louver that's held back makes the visit that its latest angle needs, and no other" {
  // Its travel's error calls for a visit before a long move, but not before a short one.
  saved = Saved { travel: 1800, angle: Angle { degrees: 20.0, uncertainty: 1.25 } }
  (first, latest, drive) = each((85.0, 21.0, Drive.opening), (21.0, 85.0, :closing))
  var bank = Bank.restore(Settings { most_starts: 1 }, [saved, saved])
  bank.move_to(1, first)
  bank.read(2 * lot_blocks - 1)
  expect bank.is_held_back(1)
  bank.move_to(1, latest)
  bank.read(1)
  expect bank.drive(1) == drive

  // A visit would carry on, whatever the angle.
  bank.move_to(1, 20.0)
  bank.read(1)
  expect bank.drive(1) == if drive is :closing { Drive.closing } else { :off }
}

test "a gust that passes only costs a louver its turn, even if the next is after 4 seconds" {
  var bank = bank_of(48)
  bank.move_to(47, 60.0)
  bank.read(blocks_in(3s), is_gusty: true)
  bank.read(2 * 48 * lot_blocks - blocks_in(3s) - 1)
  expect bank.is_held_back(47)
  bank.read(1)
  expect bank.drive(47) == :opening
}

test "a louver faults once it hasn't been still for 4 seconds, however long it was held back" {
  var bank = bank_of(100)
  bank.move_to(99, 60.0)
  calm = each(0, 700, blocks_in(4s), 1500)
  bank.read(calm)
  bank.read(blocks_in(4s), is_gusty: true)
  expect bank.is_held_back(99)
  bank.read(1, is_gusty: true)
  expect bank.status(99) == :not_still
}

test "a louver that's still at all times but its turn ends in a fault, once those add up" {
  var bank = bank_of(8)

  // Each gust leaves it not still for 3 blocks.
  for block in 1..=(blocks_in(4s) / 3 + 1) * 8 * lot_blocks + 2 {
    expect block == 1 or bank.status(7) == :moving
    bank.move_to(7, 60.0)
    bank.read(1, is_gusty: block % (8 * lot_blocks) == 0)
    expect bank.drive(7) == :off
  }

  expect bank.status(7) == :not_still
}

test "only the time that a louver isn't still counts toward its fault, in any weather" (seed: u16) {
  set_time_limit(120s)
  var rng = random.new(seed), is_gusty = false, calm = 3, restless = 0
  (motors, fickleness) = (rng.between(2, 100), 0.3 * rng.float().powi(3))
  var bank = bank_of(motors)
  bank.move_to(motors - 1, 60.0)
  for block in 1..=blocks_in(12s) {
    if rng.chance(fickleness) { is_gusty = not is_gusty }
    bank.read(1, is_gusty)
    calm = if is_gusty { 0 } else { calm + 1 }
    restless += Int(calm < 3)
    if calm >= 3 and block % (motors * lot_blocks) == 0 {
      expect bank.drive(motors - 1) == :opening
      return
    }

    if restless > blocks_in(4s) {
      expect bank.status(motors - 1) == :not_still
      return
    }

    expect bank.is_held_back(motors - 1)
  }
}

test "every broken wire in a row of 48 is found within 5 seconds" {
  var bank = bank_of(48)
  for motor in 0..48 { bank.move_to(motor, 60.0) }
  currents = List.filled(48 * block_size, i16(0))
  for _ in 0..blocks_in(5s) {
    voltages = List.filled_by(currents.size, at => i16(24_000 * bank.drive(at % 48).sign))
    bank.update(currents, voltages)
  }

  for motor in 0..48 { expect bank.status(motor) == :no_ripples }
}

test "a new bank starts nothing in its first 50 ms" {
  var bank = Bank.new(Settings { most_starts: 1 }, 2)
  bank.home(0)
  bank.read(lot_blocks - 1)
  expect bank.is_held_back(0)
  bank.read(1)
  expect bank.drive(0) == :opening
}

test "a louver that's alone under a limit of 1 can be started again at once" {
  var bank = bank_of(1)
  for _ in 0..3 {
    bank.move_to(0, 60.0)
    bank.read(1)
    expect bank.drive(0) == :opening
    bank.stop(0)
  }
}
