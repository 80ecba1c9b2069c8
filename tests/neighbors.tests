// One motor's signals and commands never change what's reported for another.

import louvers { Angle, Bank, Count, Drive, Settings, Status, block_size }
import random
import ../simulator { Motor, Physics, Rig }
import ./support/garbage { Spell, any_spell }
import ./support/kinds { kinds }
import ./support/motors { any_motor, disturb }
import ./support/site { site_of }

type Command = forget | stop | home | measure | move_to(F64)

// An angle is a share of the travel.
fn any_command(edit rng: random.Rng) -> Command {
  match rng.below(13) {
    0 => :forget
    1 | 2 => :stop
    3 => :home
    4 => :measure
    else => :move_to(0.4 + 0.1 * rng.float())
  }
}

fn Bank.obey(edit self, motor: Size, command: Command, open_degrees: F64) {
  match command {
    :forget => @forget(motor)
    :stop => @stop(motor)
    :measure => @measure(motor) catch :obstruction_remembered {}
    :move_to(share) if @angle(motor) is not none => @move_to(motor, share * open_degrees)
    :home | :move_to(_) => @home(motor)
  }
}

fn Bank.reports(self, motor: Size) -> (Status, Drive, Count?, Size) {
  (@status(motor), @drive(motor), @count(motor), @travel(motor))
}

fn among_zeros(samples: [i16], motor: Size, motors: Size) -> List<i16> {
  List.filled_by(motors * block_size, at => if at % motors == motor {
    samples[at / motors]
  } else {
    0
  })
}

// Up to three rows, which reach into a second group of filters.
type Motors = Int where 2 <= it <= 18

test "nothing that the others read or are told changes what's reported for a louver" (
  seed: u16,
  motors: Motors,
) {
  set_time_limit(120s)
  compare(seed, motors, none)
}

test "under a limit on starts, the others still change nothing that's reported for a louver" (
  seed: u16,
  motors: Motors,
) {
  set_time_limit(120s)
  compare(seed, motors, 1 + seed % (motors - 1))
}

// Runs one louver twice, alone and among others, and expects the same reports after every block.
// The others read as garbage and get their own commands, so their row is seldom idle when its own
// is. Under a limit on starts, its number and the bank's size set its turn, so it's then run among
// louvers that do nothing, in place of alone.
fn compare(seed: Int, motors: Motors, most_starts: Int?) {
  var rng = random.new(seed)
  settings = Settings { ..kinds[rng.below(kinds.size)], most_starts }
  open = settings.open_degrees
  chosen = rng.below(motors)
  saved = some(Angle { degrees: 0.45 * open, uncertainty: 0.0 })
  (own, size) = if most_starts is none { (0, 1) } else { (chosen, motors) }
  var alone = Bank.resume(settings, List.filled(size, saved))
  var crowd = Bank.resume(settings, List.filled(motors, saved))
  var rig = Rig.new([any_motor(F64(settings.travel), 0.45, edit rng)])
  var spells = List.filled(motors, Spell {})
  var currents = List.filled(motors * block_size, i16(0)), voltages = copy currents
  for block in 0..400 {
    disturb(edit rig.motors[0], edit rng)
    rig.run_block(_ => alone.drive(own))
    for motor in 0..motors {
      if rng.chance(0.03) { spells[motor] = any_spell(edit rng) }
      for at in 0..block_size {
        (current, voltage) = if motor == chosen {
          (rig.currents[at], rig.voltages[at])
        } else {
          spells[motor].sample(block * block_size + at, edit rng)
        }

        currents[at * motors + motor] = current
        voltages[at * motors + motor] = voltage
      }
    }

    alone.update(among_zeros(rig.currents, own, size), among_zeros(rig.voltages, own, size))
    crowd.update(currents, voltages)
    expect crowd.reports(chosen) == alone.reports(own)

    for motor in 0..motors {
      if not rng.chance(if crowd.status(motor) is :moving { 0.004 } else { 0.04 }) { continue }
      command = any_command(edit rng)
      crowd.obey(motor, command, open)
      if motor == chosen { alone.obey(own, command, open) }
      expect crowd.reports(chosen) == alone.reports(own)
    }
  }
}

test "a motor gets the same reports alone as among twenty others" {
  chosen = each(3, 18)
  motors = List.filled_by(21, seed => Motor.new(Physics { wear: 0.7 }, 900.0, seed))
  var crowd = site_of(copy motors), alone = site_of([motors[chosen]])
  for motor in 0..21 { crowd.bank.move_to(motor, 36.0 + F64(motor)) }
  alone.bank.move_to(0, 36.0 + F64(chosen))
  for _ in 0..150 {
    crowd.run(1)
    alone.run(1)
    expect crowd.count(chosen) == alone.count() and crowd.bank.drive(chosen) == alone.bank.drive(0)
  }
}
