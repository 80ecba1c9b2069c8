# louvers
Positions sun louvers with no sensors on their shafts, by counting the ripples in each brushed motor's current. A band-pass filter follows the ripple, a model of the motor checks it against the voltage, and the model fills in what's missed: worn contacts, the start and the coast. Each louver reports an angle and an uncertainty.

Add it to a program with `stet add PATH/TO/louvers facade/louvers`. This one turns a simulated louver:

```stet
import facade/louvers { Bank, Settings }
import facade/louvers/simulator { Motor, Physics, Rig }

fn main() {
  var rig = Rig.new([Motor.new(Physics { wear: 0.5 }, 700.0, 1)])
  var bank = Bank.new(Settings {}, 1)
  bank.home(0)
  run(edit bank, edit rig)
  bank.move_to(0, 45.0)  // This fails if homing found no position.
  run(edit bank, edit rig)
  if bank.angle(0) is some(angle) {
    Console.print("{bank.status(0).name} at {angle.degrees.to_fixed(1)}° ± {angle.uncertainty.to_fixed(1)}°")
  }
}

// With real motors, set the bridges and read the converters in place of the rig, and never stop.
fn run(edit bank: Bank, edit rig: Rig) {
  while bank.status(0) is :moving {
    rig.run_block(motor => bank.drive(motor))
    bank.update(rig.currents, rig.voltages)
  }
}
```

For a row of 36 louvers and an obstruction, run `stet build demo/main.stet -o tmp/demo && tmp/demo`.

## Using it
| Call | What it does |
|-|-|
| `Bank.new(settings, motors)` | Starts with no positions. driver/settings.stet explains each setting. |
| `Bank.resume(settings, angles)` | Starts from angles that you saved while the louvers were at rest. |
| `update(currents, voltages)` | Takes the next 32 samples of every motor, interleaved. Keep calling it while the motors are off, so that coasting is counted. |
| `drive(motor)` | Says how to set the bridge: `opening`, `closing` or `off`, which must leave the terminals open. |
| `move_to(motor, degrees)` | Starts a move. A move to either end drives into the stop, which renews the reference. |
| `home(motor)` | Drives to the nearer stop. With no position, it sweeps to both. |
| `stop(motor)`, `forget(motor)` | Both cut the power, and `forget` drops the position too. |
| `status(motor)` | `moving`, `idle`, or a fault: `obstructed`, `no_ripples`, `overran` or `off_target`. |
| `angle(motor)`, `count(motor)` | The position and its uncertainty, in degrees or in ripples, or none if it's unknown. |

Uncertainty grows by about 0.2° a move with the default settings, so close the louvers each night, or call `home` when it's more than you can accept.

## What's proved
For any samples at all:
- The position in `count` is the last reference plus the signed totals of observed and inferred ripples.
- A known position keeps its reference, and its uncertainty never shrinks, unless the driver has just found an end stop, or drops the position after an overrun or a `forget`. `move_to`, `home` and `stop` never change it.
- A stall that's further from the end than the louver's uncertainty, or than `end_window`, is reported as an obstruction, cuts the power and leaves a known position as it was.
- A motor is only powered while its status is `moving`, and only a command can give it that status.
- `update` never allocates.

## What's only tested
Finding and tallying ripples, noticing stalls, converting to degrees, and whether the uncertainty really covers the error. These are tested on the simulator, and **never on a real motor.** The vector filter is tested against a plain one.

slow/soak.stet sends 2,000 random motors at each level of wear on 24 moves each, with resistance, magnets, supply and friction all varied. In that run, no error ever exceeded its uncertainty:

| Wear | Mean error | Mean uncertainty | Motors with a fault |
|-|-|-|-|
| 0 | 0.06° | 1.1° | 0 |
| 0.5 | 0.07° | 1.3° | 1 |
| 1 | 0.07° | 1.6° | 48 |

At wear 1, each commutator segment has one chance in four of being dead, and the same of making a false ripple. The worst such motors usually fault by failing to home.

## Speed
Each sample takes about 15 operations, done for 16 motors at once. The rest runs once a ripple or once a block. In bench/main.stet, 48 moving motors at 10 kHz take about 2.5 ns a sample in all, or 0.12% of one Xeon core.
