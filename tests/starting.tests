// Commands that can't get their motor started.

import louvers { Angle, Bank, Settings, block_size }
import ./site { site_at }

const one_second = 313
const five_seconds = 1562

fn Bank.read(edit self, current: i16, voltage: i16) {
  @update(List.filled(block_size, current), List.filled(block_size, voltage))
}

// A louver at 45° whose readings have been 0 for a second.
fn quiet_bank() -> Bank {
  var bank = Bank.resume(Settings {}, [Angle { degrees: 45.0, uncertainty: 0.2 }])
  for _ in 0..one_second { bank.read(0, 0) }
  bank
}

fn Bank.has_fault(self) -> Bool { @status(0) is not (:idle | :moving) and @drive(0) is :off }

test "a move ends in a fault if its louver never reads as still" {
  var bank = quiet_bank()
  bank.read(0, 5000)
  bank.move_to(0, 60.0)
  for _ in 0..five_seconds { bank.read(0, 5000) }
  expect bank.has_fault()
}

test "a small step ends in a fault if its motor's wire is broken" {
  var site = site_at(45.0)
  site.rig.motors[0].is_connected = false
  site.bank.move_to(0, each(45.25, 46.0, 44.0))
  site.run(five_seconds)
  expect site.bank.has_fault()
  expect site.error() <= F64(site.count().uncertainty)
}
