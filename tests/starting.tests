// Commands that can't get their motor started.

import louvers { Angle, Bank, Settings, block_size }
import random
import ../simulator { Motor }
import ./support/motors { random_physics }
import ./support/site { site_of }
import ./support/units { blocks_in }

fn Bank.read(edit self, current: i16, voltage: i16) {
  @update(List.filled(block_size, current), List.filled(block_size, voltage))
}

// A louver at 45° whose readings have been 0 for a second.
fn quiet_bank() -> Bank {
  var bank = Bank.resume(Settings {}, [Angle { degrees: 45.0, uncertainty: 0.2 }])
  for _ in 0..blocks_in(1s) { bank.read(0, 0) }
  bank
}

fn Bank.has_fault(self) -> Bool { @status(0) is not (:idle | :moving) and @drive(0) is :off }

test "a move ends in a fault if its louver never reads as still" {
  var bank = quiet_bank()
  bank.read(0, 5000)
  bank.move_to(0, 60.0)
  for _ in 0..blocks_in(5s) { bank.read(0, 5000) }
  expect bank.status(0) == :not_still and bank.drive(0) == :off
}

test "a move waits for a gust to pass" {
  var bank = quiet_bank()
  bank.read(0, 500)
  bank.move_to(0, 60.0)
  for _ in 0..blocks_in(3s) { bank.read(0, 500) }
  for _ in 0..3 { bank.read(0, 0) }
  expect bank.drive(0) == :opening
}

type Degrees = Int where 0 <= it <= 90
type Command = move_to(Degrees) | home | sweep

fn Bank.obey(edit self, command: Command) {
  match command {
    // Moves are refused once the position is lost.
    :move_to(degrees) => if @angle(0) is not none { @move_to(0, F64(degrees)) }
    :home => @home(0)
    :sweep => {
      if @status(0) is not :moving { @forget(0) }
      @home(0)
    }
  }
}

test "no readings keep a louver moving with its motor off, however often it's commanded" (
  spells: [(i16, i16, Command); 4],
) {
  var bank = quiet_bank(), unpowered = 0
  for (current, voltage, command) in spells {
    for _ in 0..blocks_in(2s) {
      bank.obey(command)
      bank.read(current, voltage)
      unpowered = if bank.status(0) is :moving and bank.drive(0) is :off {
        unpowered + 1
      } else {
        0
      }

      expect unpowered < blocks_in(5s)
    }
  }
}

type Trouble = broken_wire | no_supply | wrong_readings

test "a motor that never turns always ends in a fault" (seed: u16, command: Command) {
  var rng = random.new(seed)
  var site = site_of([Motor.new(random_physics(0.0, edit rng), 910.0, seed)])
  site.run(3)
  match each(Trouble.all) {
    :broken_wire => site.rig.motors[0].is_connected = false
    :no_supply => site.rig.motors[0].physics.supply_volts = 0.0
    :wrong_readings => {
      site.rig.motors[0].is_connected = false
      site.rig.motors[0].physics.offset_amps = 2.0 * rng.float() - 1.0
      site.rig.motors[0].physics.offset_volts = 20.0 * rng.float() - 10.0
      site.is_checking = false  // The readings jump.
    }
  }

  site.run(1)
  if each(true, false) {
    site.bank.obey(command)
  } else {
    site.bank.move_to(0, 45.5 + each(-1.0, 1.0) * (0.15 + 2.0 * rng.float()))
  }

  for _ in 0..blocks_in(5s) {
    site.run(1)
    if site.status() is not :moving { break }
  }

  expect site.bank.has_fault()
}
