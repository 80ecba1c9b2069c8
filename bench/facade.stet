// Times the driver on a facade's working day, cut down to 40 seconds. The louvers home, follow the
// sun, make two long moves and close, each on its own timing. That's recorded once, and replayed.
//
// The arguments are the number of louvers and of replays.

import louvers { Bank, Settings, block_size }
import random
import ../simulator { Motor, Physics, Rig }

const blocks = 12_500
const blocks_between_polls = 31
const sun_steps = 40

type Command = home | move_to(F64)

// A command is given `rest` blocks after the one before it has ended.
data Errand { rest: Int, command: Command }

data Order { block: Int, motor: Size, command: Command }

// `checksum` covers everything that the caller read.
data Recording {
  currents: List<i16> = [],
  voltages: List<i16> = [],
  orders: List<Order> = [],
  checksum: u64 = 0,
  moving_blocks: Int = 0,
}

fn any_motor(edit rng: random.Rng) -> Motor {
  physics = Physics {
    ohms: 6.5 + 3.0 * rng.float(),
    volts_per_speed: 24.0 / (590.0 + 120.0 * rng.float()),
    friction_amps: 0.3 + 0.35 * rng.float(),
    offset_amps: 0.12 * rng.float() - 0.06,
    offset_volts: 1.0 * rng.float() - 0.5,
    wear: 0.5 * rng.float(),
  }

  Motor.new(physics, 1800.0 * rng.float(), rng.below(1 << 32))
}

fn any_errands(edit rng: random.Rng) -> Deque<Errand> {
  var errands = Deque<Errand>(), angle = 0.0
  errands.push_back(Errand { rest: rng.below(600), command: :home })
  for _ in 0..sun_steps {
    angle += 0.25 + 0.75 * rng.float()
    errands.push_back(Errand { rest: rng.between(20, 170), command: :move_to(angle) })
  }

  for target in [2.0 + 3.0 * rng.float(), 80.0 + 8.0 * rng.float(), 0.0] {
    errands.push_back(Errand { rest: rng.between(100, 400), command: :move_to(target) })
  }

  errands
}

fn obey(edit bank: Bank, order: Order) {
  match order.command {
    :home => bank.home(order.motor)
    :move_to(degrees) => bank.move_to(order.motor, degrees)
  }
}

// Reads every drive, and ten times a second every status and angle.
fn read_all(bank: Bank, block: Int, checksum: u64) -> u64 {
  var sum = checksum *% 31
  for motor in 0..bank.size() { sum = sum +% u64.wrap(bank.drive(motor).sign *% (motor + 1)) }
  if block % blocks_between_polls != 0 { return sum }

  for motor in 0..bank.size() {
    sum = sum *% 31 +% u64(Int(bank.status(motor)))
    if bank.angle(motor) is some(angle) {
      sum = sum +% (angle.degrees.bits() ^ angle.uncertainty.bits())
    }
  }

  sum
}

fn record(motors: Size) -> Recording {
  var rng = random.new(1), recording = Recording {}
  var rig = Rig.new(List.filled_by(motors, _ => any_motor(edit rng)))
  var plans = List.filled_by(motors, _ => any_errands(edit rng))
  var bank = Bank.new(Settings {}, motors)
  recording.currents.reserve(blocks * block_size * motors)
  recording.voltages.reserve(blocks * block_size * motors)
  for block in 0..blocks {
    for motor in 0..motors {
      if bank.status(motor) is :moving {
        recording.moving_blocks += 1
      } else if next_command(edit plans[motor]) is some(command) {
        // A louver that has no position can only be homed.
        order = Order {
          block,
          motor,
          command: if bank.angle(motor) is none { :home } else { command },
        }

        obey(edit bank, order)
        recording.orders.push(order)
      }
    }

    rig.run_block(motor => bank.drive(motor))
    bank.update(rig.currents, rig.voltages)
    recording.currents.extend(rig.currents)
    recording.voltages.extend(rig.voltages)
    recording.checksum = read_all(bank, block, recording.checksum)
  }

  recording
}

// Rests for a block, and returns a command if that ends the rest.
fn next_command(edit errands: Deque<Errand>) -> Command? {
  if errands.is_empty() { return none }
  errands[0].rest -= 1
  if errands[0].rest >= 0 { none } else { errands.pop_front()?.command }
}

fn replay(recording: Recording, motors: Size) -> u64 {
  var bank = Bank.new(Settings {}, motors), next = 0, checksum: u64 = 0
  size = motors * block_size
  for block in 0..blocks {
    while recording.orders.get(next) is some(order) and order.block == block {
      obey(edit bank, order)
      next += 1
    }

    first = block * size
    bank.update(recording.currents[first..][..size], recording.voltages[first..][..size])
    checksum = read_all(bank, block, checksum)
  }

  checksum
}

fn argument(index: Size, default: Size) -> Size {
  text = Env.args().get(index) else return default
  Size.of(text.to_int() else -1) else panic("the arguments are counts")
}

fn main() {
  motors = argument(0, 48)
  replays = argument(1, 200)
  recording = record(motors)
  moving = 100 * recording.moving_blocks / (blocks * motors)
  Console.print(
    "{recording.orders.size} commands, moving {moving}% of the time, checksum {recording.checksum}"
  )

  start = Clock.monotonic()
  for _ in 0..replays {
    if replay(recording, motors) != recording.checksum {
      panic("the replay differs from the recording")
    }
  }

  seconds = (Clock.monotonic() - start).float_seconds()
  nanoseconds = 1e9 * seconds / F64(replays * blocks)
  Log.line(
    "{replays} replays took {seconds.to_fixed(3)} s, or {nanoseconds.to_fixed(0)} ns a block"
  )
}
