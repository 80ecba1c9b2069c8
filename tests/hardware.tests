// Boards and signals that are less kind than the simulator's defaults.

import louvers { Angle, Bank, Drive, Settings, block_size }
import random
import ../simulator { Motor, Physics }
import ./support/site { new_site, site_at }

// This wires the driver to the rig in its own way, so it has to check each block itself.
test "a board may set its bridges a block late, and read a little high" {
  var site = site_at(45.0, Physics { wear: 0.5 }), pending = Drive.off
  for target in [70.0, 20.0, 21.0, 0.0, 30.0] {
    site.bank.move_to(0, target)
    while site.is_moving() or site.rig.motors[0].speed != 0.0 {
      site.rig.run_block(_ => pending)
      pending = site.bank.drive(0)
      site.bank.update(
        site.rig.currents.map(amps => amps + 5),
        site.rig.voltages.map(volts => volts + 40),
      )
      expect site.error() <= F64(site.count().uncertainty)
    }

    expect site.status() == :idle and site.true_degrees().is_near(target, 0.3)
  }
}

test "a small 12 V motor works with its own settings" {
  physics = Physics {
    supply_volts: 12.0,
    ohms: 6.0,
    volts_per_speed: 12.0 / 1100.0,
    acceleration_per_amp: 30_000.0,
    friction_amps: 0.2,
    travel: 3000.0,
    wear: 0.3,
  }

  settings = Settings {
    supply_volts: 12.0,
    ohms: 6.5,
    free_speed: 1150.0,
    ripple_amps: 0.012,
    travel: 3000,
    open_degrees: 120.0,
    coast: 80.0,
  }

  var site = new_site([Motor.new(physics, 2000.0, 1)], settings)
  site.bank.home(0)
  site.settle()
  site.bank.move_to(0, 40.0)
  site.settle()
  expect site.status() == :idle and site.rig.motors[0].position.is_near(1000.0, 5.0)
}

type Signal = noise | lowest | highest | silent

fn block_of(signal: Signal, edit rng: random.Rng) -> List<i16> {
  List.filled_by(block_size, _ => match signal {
    :noise => i16(rng.between(-32_768, 32_767))
    :lowest => -32_768
    :highest => 32_767
    :silent => 0
  })
}

test "no samples make the driver panic" (seed: u16, spells: [(Signal, Signal, u8)]) {
  coarse = Settings {
    volts_per_count: 0.24,
    amps_per_count: 0.03,
    ripple_amps: 0.03,
    free_speed: 1250.0,
  }

  var rng = random.new(seed)
  var bank = Bank.resume(each(Settings {}, coarse), [Angle { degrees: 45.0, uncertainty: 0.0 }])
  for (current, voltage, blocks) in spells {
    if bank.angle(0) is none { bank.home(0) } else { bank.move_to(0, F64(blocks % 91)) }
    for _ in 0..blocks % 32 {
      bank.update(block_of(current, edit rng), block_of(voltage, edit rng))
    }
  }

  bank.stop(0)
  expect bank.drive(0) == :off
}
