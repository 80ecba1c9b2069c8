# louvers
This package turns a building's sun louvers to the angles that you ask for, with no sensors on their shafts. A brushed motor's current has a small ripple for each step of its rotor. The driver counts those ripples, and fills in the ones that it misses from a model of the motor. Each louver reports an angle, and an uncertainty that says how far out that angle may be.

Your program owns the hardware. It passes the driver samples of each motor's current and voltage, and switches the motors as the driver says. The package comes with a simulator, and **has never been tried on a real motor.**

## A first program
Make a program, and add this package to it:

```sh
stet new row tool empty
cd row
stet add PATH/TO/louvers facade/louvers
```

Put this in src/main.stet. It finds where one simulated louver is, and turns it to 45°.

```stet
import facade/louvers { Bank, Settings }
import facade/louvers/simulator { Motor, Physics, Rig }

fn main() {
  var rig = Rig.new([Motor.new(Physics {}, position: 700.0, seed: 1)])
  var bank = Bank.new(Settings {}, motors: 1)
  bank.home(0)
  run(edit bank, edit rig)
  bank.move_to(0, 45.0)  // This fails if homing found no position.
  run(edit bank, edit rig)
  if bank.angle(0) is some(angle) {
    (degrees, uncertainty) = (angle.degrees.to_fixed(1), angle.uncertainty.to_fixed(1))
    Console.print("{bank.status(0).name} at {degrees}° ± {uncertainty}°")
  }
}

// With real motors, set the bridges and read the converters in place of the rig, and never stop.
fn run(edit bank: Bank, edit rig: Rig) {
  while bank.status(0) is :moving {
    rig.run_block(motor => bank.drive(motor))
    bank.update(rig.currents, rig.voltages)
  }
}
```

Then `stet run` prints:

```text
idle at 45.0° ± 0.3°
```

## Terms
The figures on this page are for the default `Settings`, which driver/settings.stet explains.

- A **bank** is a set of like louvers whose motors are sampled together. A **block** is 32 samples of each motor, which is 3.2 ms.
- A louver moves between two **end stops,** at 0° (closed) and 90° (open). Its **travel** is the distance between them, which is nominally 1800 ripples. So a ripple is 0.05°.
- Its **position** is counted in ripples from its **reference,** which is the last stop that it reached, or the angle that it was started from. **Homing** drives it to a stop, to get a new reference.
- A motor **stalls** when something holds it. The driver takes that for the stop if it comes where one is expected, which is never more than `end_window` (3°) from an end. Otherwise it's an **obstruction.**
- A **try** is one run of the motor, from switching on to switching off. A move may take up to 8.
- **Drift** is the driver's estimate of how far out a count has become. It's less cautious than the uncertainty. When it grows too large, a move makes a **visit,** which means that it goes by way of an end stop.
- A **tap** is a try that you cut short, with `stop` or a nearer angle, before the louver has clearly moved or when it's due for a visit.
- A **sound** motor has no wear. The simulator's `wear` goes from 0 to 1. At 1, each commutator segment has one chance in four of making no ripple, and the same of making a false one.

## Installing a row
No two louvers have quite the same travel, and a sound one that's more than about 10 ripples from the nominal travel can't be homed. So measure each row once, and start it from what you saved after that:

```stet
import io
import json
import facade/louvers { Bank, Saved, Settings }
import facade/louvers/simulator { Motor, Physics, Rig }

fn main() {
  var rig = Rig.new([1750.0, 1850.0].map(travel => Motor.new(Physics { travel }, 900.0, 1)))

  // Measure the row, once you've seen that nothing is in its way.
  var bank = Bank.new(Settings {}, motors: 2)
  for motor in 0..bank.size() { bank.measure(motor) }
  run(edit bank, edit rig)
  for motor in 0..bank.size() {
    // One that isn't idle has kept its old travel. Clear or mend it, and measure it again.
    Console.print("louver {motor} is {bank.status(motor).name}, with travel {bank.travel(motor)}")
  }

  // Save it now, and again whenever it has moved, since an old angle would be wrong.
  io.save("row.json", json.encode(List.filled_by(bank.size(), motor => bank.save(motor))))

  // Start it again.
  bank = Bank.restore(Settings {}, json.decode<List<Saved>>(io.read("row.json")))
  for motor in 0..bank.size() { bank.move_to(motor, 45.0) }
  run(edit bank, edit rig)
  for motor in 0..bank.size() {
    if bank.angle(motor) is some(angle) {
      Console.print("louver {motor} is at {angle.degrees.to_fixed(1)}°")
    }
  }
}

fn run(edit bank: Bank, edit rig: Rig) {
  while any motor in 0..bank.size() { not bank.is_at_rest(motor) } {
    rig.run_block(motor => bank.drive(motor))
    bank.update(rig.currents, rig.voltages)
  }
}
```

This program has to be allowed to read and edit row.json. So first run `stet needs --fix`, which adds `may edit row.json` to package.stet. Then `stet run` prints:

```text
louver 0 is idle, with travel 1752
louver 1 is idle, with travel 1852
louver 0 is at 44.9°
louver 1 is at 45.0°
```

Measuring sweeps a louver between its stops three times, which takes about 12 seconds. It finds the travel to within 6 ripples, and accepts one that's within `travel_tolerance` (5%) of the nominal travel. The louver's uncertainty includes that travel's error from then on, which is usually about 0.35°.

If you know a travel, pass `Saved { travel: 1850 }` to `restore`. It has to be within 6 ripples of the truth, or within the `travel_error` that you give with it, and any angle's uncertainty has to include that error. If a louver may have moved since it was saved, restore just its `travel` and `travel_error`, and home it.

## The calls
| Call | What it does |
|-|-|
| `Bank.new(settings, motors)` | It starts a bank whose louvers have no positions. |
| `Bank.restore(settings, saved)` | It starts from what `save` gave for each louver, and refuses values that make no sense. |
| `Bank.resume(settings, angles)` | It starts from angles alone. Each travel is taken to be exactly the nominal one, and no obstructions or taps are remembered. |
| `update(currents, voltages)` | It takes the next block, with the motors' samples interleaved. Keep calling it while they're off, so that coasting is counted. |
| `drive(motor)` | It says how to set the motor's bridge: `opening`, `closing` or `off`, which must leave the terminals open. |
| `move_to(motor, degrees)` | It starts a move. A move to either end drives into the stop. |
| `home(motor)` | It drives to the nearer stop. With no position, it drives open and then closed. |
| `measure(motor)` | It drops the position, and finds the louver's own travel. It's refused while the louver remembers an obstruction. |
| `stop(motor)`, `forget(motor)` | Both cut the power, and `forget` drops the position too. |
| `angle(motor)`, `count(motor)` | They give the position and its uncertainty, in degrees or in ripples, or none if it's unknown. |
| `travel(motor)` | It gives the louver's travel, in ripples. |
| `save(motor)`, `is_at_rest(motor)` | `save` gives plain values to start a louver again from. It's refused until the louver is at rest. |
| `status(motor)` | It gives `moving`, `idle` or a fault. |

After a fault, the motor stays off until its next command.

| Fault | What happened | Position |
|-|-|-|
| `obstructed` | It stalled away from a stop. | kept |
| `no_ripples` | It was driven and nothing was heard, as with a broken wire. | kept |
| `off_target` | Its tries didn't bring it within 2 ripples of its angle. | kept |
| `not_still` | It waited 4 seconds to be still enough to start, as in a wind. | kept |
| `overran` | It ran past an end without stalling, as with a broken shaft. | lost |
| `lost_track` | After taps, it couldn't tell whether it had reached a stop. | lost |
| `unmeasured` | Its sweeps gave no travel that's allowed and can be trusted. | lost |

## What to expect
NOTES.md has the exact rules behind this section.

### Keeping in line
A sound louver ends every move truly within 1.5° of its angle, and you needn't watch its uncertainty for that. A small step is over before a ripple can be heard, so the count drifts. Once the drift passes 1.3°, the next move visits the nearer stop, and is `moving` until it's at its angle.

A day of 80° in steps of 0.25° to 1° takes about 4 visits, or 7 with minutes between the steps. In tests it hardly ever took more than 10, though a short or poorly known travel adds a few, and a stiff louver took up to 18. Long moves need about one visit in a dozen.

### Obstructions and taps
You can retry an obstructed move as often as you like. A try that gets no more than 0.4° further ends as `obstructed` at the same angle, and only the uncertainty grows. A visit can be obstructed too, even by something beyond the angle that you asked for.

Each tap lets the count creep, with no stall or visit to check it. **After more than 8 taps since a move last finished, a louver can't tell a stop from an obstruction.** It keeps its angle until it stalls or overruns within its uncertainty of an end, and then ends as `lost_track`. That's no sign of a jam, and `home` finds it again. A `home` that's given before then ends that way too, so give it twice, or `forget` first. A move that arrives with no need of a stop starts the taps again.

### Worn motors
A worn commutator can make five or seven ripples in a turn of six, and the readings can't settle whether such a count is right. So **while a motor's ripples are uneven, its uncertainty grows by 40% of all that it travels.** That's 24° on a move of 60°, though few such motors are really out.

An end stop takes that away only if the louver's travel is well known. **A worn louver that was homed without being measured keeps much of it, even at its stops.** Its travel was checked by one uncertain sweep, which can leave an error of 40°. Measuring is the remedy where it succeeds, and so is giving it a travel that you know. In tests, 7 in 10 motors could be measured at a wear of 0.5, and 2 in 10 at a wear of 1.

The demo shows this with 36 unmeasured louvers, from new to badly worn. In this package's folder, `stet build demo/main.stet -o tmp/demo && tmp/demo` prints:

```text
Homed from unknown angles
  largest error 0.06°, largest uncertainty 37.35°
Following the sun: 20°
  largest error 0.10°, largest uncertainty 45.75°
Following the sun: 35°
  largest error 0.13°, largest uncertainty 52.25°
Following the sun: 50°
  largest error 0.11°, largest uncertainty 58.55°
A branch is in louver 11's way: 75°
  louver 11 is obstructed at 62.05° ± 11.20°, and truly at 62.00°
  largest error 0.12°, largest uncertainty 68.85°
The branch is gone: 75°
  largest error 0.12°, largest uncertainty 68.85°
Closed for the night: 0°
  largest error 0.05°, largest uncertainty 37.35°
```

### Readings that are off zero
Each reading may be off by up to 3% of the stall current or of the supply, and that may change by up to 1% an hour. The driver measures it from the first blocks, so **make the bank while the louvers are at rest, with their bridges off.** You can give commands at once.

### Choosing a supply
A motor draws nearly 3 A as it starts and 0.4 A once it's running. With `Settings { most_starts: 6 }`, no more than 6 of a bank's motors are switched on less than 50 ms apart. By default there's no limit. To choose one, work this out and round it down:

    most_starts = (supply's amps - louvers × running amps) / (starting amps - running amps)

For 48 louvers on 36 A, that's (36 - 19.2) / 2.6, so 6. The starting current is the supply's voltage over a cold winding's resistance. Add a quarter to it if a motor takes as long as 30 ms to gain most of its speed. Banks that share a supply each need their own share of it.

The louvers are split by number into **lots** of that size, which take turns. A louver is **held back** for its lot's turn before every start, even if no other is moving. Meanwhile it's `moving` with its motor off. This is what 48 simulated motors did from 10° to 45°:

| `most_starts` | Peak current | Longest hold | All there within |
|-|-|-|-|
| none | 138 A | none | 1.3 s |
| 12 | 49 A | 0.20 s | 1.5 s |
| 6 | 34 A | 0.41 s | 1.7 s |
| 2 | 24 A | 1.23 s | 2.5 s |
| 1 | 12 A | 2.46 s | 3.7 s |

**The limit doesn't cover stalls.** A motor draws its starting current for 50 ms at every obstruction and end stop, and a whole row can stall at once. The supply has to ride through that. If it limits its current, it has to keep half its voltage, or stalls end as `no_ripples`.

## Limits
Within these limits, a louver is truly within its uncertainty of the angle that it reports.

- **Something near an end** passes for the stop if it's within both the uncertainty and `end_window` when it's first met. After a few taps, that can be about 2° from the end. The angle is then out by that much, and the other stop may read as `obstructed`, until the thing is cleared and the louver goes to the real stop.
- **A saved angle** that's really out by more than `end_window` makes its visit end as `obstructed` or `overran`, however wide its saved uncertainty. `forget` and `home` mend it. After a tap, wait a tenth of a second before you save and restart, since a louver can read as at rest while it springs back.
- **Measuring** can't notice something that lies near an end throughout, up to 9° from it, and the travel is then short by that much. A travel comes out a ripple or two long, so one at the top of the tolerance may end as `unmeasured`. So may one of under about 200 ripples, or 750 with a `stall_time` of 400 ms.
- **Retries** don't follow something that gives way by 0.4° or less each time, though the uncertainty covers it. That, or a count that has drifted halfway to an old obstruction, can make the real stop read as `obstructed` until the louver has been to its other stop.
- **A worn motor** may fault, or end more than 1.5° out. If its count is far out, something beyond `end_window` can pass for the stop. Until its wear shows, about 1 in 100,000 is a ripple or two outside its uncertainty.
- **The motor** has to be within its settings' tolerances, and its free speed mustn't change by more than about 4% between visits. Its winding's L/R has to be under about 0.5 ms. It has to gain most of its speed in 6 to 30 ms, and coast no more than about 100 ripples. Near those edges, or if it coasts twice as far as `coast` says, up to 1 day in 100 has a step that ends as `off_target`, still in line. Beyond them that's common, long moves can fail from an L/R of 1 ms, and a quicker motor can be slightly outside its uncertainty at a stop.
- **Steps** of under 0.25° keep in line, but can take about 15 visits a day. A louver that's within 0.1° of its angle stays where it is.
- **At high sample rates,** small steps end as `off_target`, with the angle still right. Of 80 steps of 0.25°, none did at 24 kHz, 7 at 32 kHz and 28 at 40 kHz.
- **A `silence_time`** within about 20 ms of `stall_time` can make a stop read as `no_ripples`. A `stall_time` of several hundred milliseconds can very rarely make one read as an obstruction.
- **With other distances,** 1.5° has to be at least 19 ripples more than `stop_play`, and `end_window` at least 19 more than twice `stop_play`. Add to both as much as the travel is really out, which is up to 4 ripples for a measured one. A window of under 1.5° makes visits more frequent.
- **A reading's error** mustn't change by more than 0.3% within one move. If it gets 1% ahead of the driver, a still louver's angle runs away and its commands end as `not_still`, until you make a new bank and home it.
- **Very noisy readings** make a long row miss its turns. With 0.8 V of noise and a limit of 1, 21 of 120 louvers ended as `not_still`. Noise, or the lowest sample rate, can also make a sound motor seem worn for a while.
- **The wind** should be held by the gears. A louver that it turns is counted, unless it creeps at under 1% of the free speed, or spins too fast for its voltage to be read. But light gusts are partly missed even above that 1%. A thousand left a louver 3.1° out, with an uncertainty of 2.25°. Strong ones just after a restart can make the next move end as `overran`. A gust during a move can leave it out of line, or make a later step end as `off_target`.
- **A broken wire** hides any coast or gust. It can leave a louver `idle` and out by a whole coast, which its uncertainty only covers once the next move has ended as `no_ripples`. If the coast was longer than `end_window`, `forget` the position and `home`.

## What's proved
These hold of a whole bank, for any samples and commands, in every call that doesn't panic. They're stated in louvers.stet and driver/rules.stet. **Every position here is the one that the driver counted, and "still" means that a motor reads as still.** That those match the real louver is only tested.

**Position and uncertainty**
- A position is the last reference plus the signed totals of observed and inferred ripples.
- In each block, those totals, the uncertainty and the drift change by exactly what was counted. The only exceptions are reaching a stop, losing the position, meeting the same obstruction again, and a ripple of uncertainty and drift for a tap. How much is counted in a moving motor is only tested.
- A known position's uncertainty and drift never shrink, except at an end stop. `restore` and `resume` check on every call that they report no less uncertainty than was saved.
- A louver that's off and still keeps its position. `move_to`, `home` and `stop` leave a known one as it is.

**Stalls.** Noticing a stall is only tested, and so is which tries count as taps.
- Only a stall renews the reference. Unless it completes a measurement, the louver has to be heading for that end, and within `end_window` of it. Short of the end, it has to be within its uncertainty too.
- With a known position and no more than 8 taps, a stall from the end to `end_window` past it is always the stop.
- A stall short of the end that gets no further than an obstruction that's remembered is never the stop, whatever the uncertainty.
- After more than 8 taps, no stall renews the reference. One that's within the uncertainty of the end, or past it, ends as `lost_track`. No louver ends that way unless a try has been cut short since it was last at a stop.
- With a known position, a stall that's neither the stop nor `lost_track` ends as `obstructed`, and keeps the reference. The position stays as it was counted, unless it's the same obstruction again. Then it goes back to where the last try left it, and the uncertainty grows by the difference.

**Moves**
- `move_to` is accepted exactly when its angle is in range and the position is known, and `measure` exactly when no obstruction is remembered. A refusal changes nothing.
- A move that's left to finish only ends `idle` within 2 ripples of its angle, and after a visit or with its drift inside a limit. One to an end only does so at that stop. That this keeps it within 1.5° is only tested, and so are where `home` goes and that a move ever ends.
- A motor is only powered while its status is `moving`, which only a command can give it. It's only started while it's still, and is never reversed without being switched off.
- It's switched off in the very block in which a stall or a silence is noticed. For distances under 2^48 ripples, the same goes for the start of its coast, and for an overrun unless it seems to be held. Predicting the coast is only tested.
- A louver only stays `moving` with its motor off for a fixed time, not counting the blocks in which it's still and held back. It never ends as `not_still` any sooner. That this time is 4 seconds, however often a command is repeated, is only tested.

**Travels and saving**
- A travel only changes as a measurement ends `idle` at the closed stop. Until then, and after any other end to it, the louver has no position.
- A travel is always between the shortest and the longest that are allowed. The function that weighs a measurement only gives one from three counts that are within 8 ripples of each other, and within 5 of that travel. Making those counts, acting on its answer and working out what's allowed are only tested.
- A travel's error only changes by measuring, or as a louver with the nominal travel and no error gets its position by homing. If the motor showed wear, the error is then at least that sweep's uncertainty, up to the whole travel. That it covers the true travel is only tested.
- `save` gives the travel that's reported. If it gives an angle, that's the reported one, with the obstructions and taps. `restore` starts with the travel and obstructions that it's given, and the taps if there's an angle. That the angle comes back exactly is only tested, and so is which values are refused.

**Sharing a bank**
- Under a limit that's smaller than the bank, a motor is only switched on in its lot's turn. Turns come at a fixed gap, whatever the commands and readings are, and no more than `most_starts` motors share one. That the gap is 50 ms is only tested.
- Every louver has a turn within one gap for each lot. If it's waiting and still then, it's started or its command ends. Waiting uses up no try.
- A command for one louver changes nothing of any other's, and nor does what the driver decides for it. The whole rule, that one motor's signals never change what's reported for another, is only tested.
- `update` never allocates.

## What's only tested
All that ties the count to a real louver is only tested, on the simulator. That includes finding and counting ripples, noticing stalls, stillness and wear, following the readings' zero, and converting to degrees. It also includes the two main promises, that the uncertainty covers the error and that a sound louver ends within 1.5°. That no samples cause a panic is only tested too.

`stet test` runs the tests in tests/ and driver/. They also compare the driver, block by block, with a plain one that takes every step for one louver at a time. The programs in slow/ try many more random motors. All but twins.stet check every simulated block against the truth, and none found a louver outside its uncertainty:

| Program | What it tries | What it found |
|-|-|-|
| wander.stet | 2,000 motors at each wear make 24 moves. | The mean error was about 0.06° at any wear. |
| days.stet | 2,100 motors at each wear follow the sun. | No sound one was over 0.97° out. |
| quick_motors.stet | 20,000 quick motors with stiff louvers do the same. | None was over 1.43° out. |
| start_limit.stet | 2,000 sound motors do it in lots. | All kept in line. |
| heat.stet | 130 sound motors run for up to 100 hours as their readings change. | All kept in line. |
| errands.stet | 20,000 motors at each wear carry on after faults. | All kept within their uncertainty. |
| homing.stet | 10,000 motors at each wear home with travels up to 200 ripples off. | All that homed kept within their uncertainty. |
| measuring.stet | 20,000 motors at each wear are measured. | No travel was over 4.2 ripples out. |
| inching.stet | 20,000 sound motors get taps, and half are obstructed. | None mistook a stop or an obstruction. Of the 10,000 with few taps, one lost its position. |
| twins.stet | 9,000 banks, and four long nights, run on both drivers. | Their answers were the same. |

Wear made this much difference:

| Wear | Mean uncertainty in wander.stet | Motors with a fault there | Days that faulted or were out of line | Measured |
|-|-|-|-|-|
| 0 | 1.0° | 0 of 2,000 | 0 of 2,100 | 20,000 of 20,000 |
| 0.5 | 15.4° | 2 | 1 | 14,359 |
| 1 | 38.0° | 50 | 58 | 3,951 |

## Speed
Each sample takes about 16 operations, which are done for 16 motors at once. A bank takes about 860 bytes a louver, or 130 more if their number isn't a multiple of 16.

bench/facade.stet replays 40 seconds in which louvers home, follow the sun and close. On one core of an AMD EPYC (Zen 5), a block takes this long:

| Louvers | With AVX-512 | With only AVX2 |
|-|-|-|
| 1 | 170 ns | 300 ns |
| 48 | 650 ns | 1,500 ns |

For 48 louvers, that's 0.02% or 0.05% of the core. Time what `stet build` makes, since a development build uses no vectors. If you replay a large recording, keep its blocks one after another in memory, since the driver fetches ahead.
