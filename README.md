# louvers
Positions sun louvers with no sensors on their shafts, by counting the ripples in each brushed motor's current. A band-pass filter follows the ripple, a model of the motor checks it against the voltage, and the model fills in what's missed: worn contacts, the start and the coast. Each louver reports an angle and an uncertainty.

Add it to a program with `stet add PATH/TO/louvers facade/louvers`. This one turns a simulated louver:

```stet
import facade/louvers { Bank, Settings }
import facade/louvers/simulator { Motor, Physics, Rig }

fn main() {
  var rig = Rig.new([Motor.new(Physics { wear: 0.5 }, 700.0, 1)])
  var bank = Bank.new(Settings {}, 1)
  bank.home(0)
  run(edit bank, edit rig)
  bank.move_to(0, 45.0)  // This fails if homing found no position.
  run(edit bank, edit rig)
  if bank.angle(0) is some(angle) {
    Console.print("{bank.status(0).name} at {angle.degrees.to_fixed(1)}° ± {angle.uncertainty.to_fixed(1)}°")
  }
}

// With real motors, set the bridges and read the converters in place of the rig, and never stop.
fn run(edit bank: Bank, edit rig: Rig) {
  while bank.status(0) is :moving {
    rig.run_block(motor => bank.drive(motor))
    bank.update(rig.currents, rig.voltages)
  }
}
```

For a row of 36 louvers and an obstruction, run `stet build demo/main.stet -o tmp/demo && tmp/demo`.

## Using it
| Call | What it does |
|-|-|
| `Bank.new(settings, motors)` | Starts with no positions. driver/settings.stet explains each setting. |
| `Bank.restore(settings, saved)` | Starts from what `save` gave for each louver, or from travels that you know. An uncertainty is rounded up to whole ripples. |
| `Bank.resume(settings, angles)` | The same from angles alone, with no obstructions or taps. The travel is taken to be exactly the nominal one. |
| `update(currents, voltages)` | Takes the next 32 samples of every motor, interleaved. Keep calling it while the motors are off, so that coasting is counted. The louvers have to be at rest for the first block. |
| `drive(motor)` | Says how to set the bridge: `opening`, `closing` or `off`, which must leave the terminals open. |
| `move_to(motor, degrees)` | Starts a move. A move to either end drives into the stop, which renews the reference. Any other may visit a stop on its way. |
| `home(motor)` | Drives to the nearer stop. With no position, it sweeps to both. |
| `measure(motor)` | Drops the position, and finds the louver's own travel. |
| `stop(motor)`, `forget(motor)` | Both cut the power, and `forget` drops the position too. |
| `status(motor)` | `moving`, `idle`, or a fault: `obstructed`, `no_ripples`, `overran`, `off_target`, `not_still`, `unmeasured` or `lost_track`. |
| `angle(motor)`, `count(motor)` | The position and its uncertainty, in degrees or in ripples, or none if it's unknown. |
| `travel(motor)` | The ripples from its closed stop, which is 0°, to its open one, which is `open_degrees`. |
| `save(motor)`, `is_at_rest(motor)` | Plain values to start it again from. `save` is refused until it has no command and has stopped coasting. |

## Installing a row
No two louvers have their stops exactly as far apart, and a sound one that's more than about 10 ripples from the nominal `travel` can't be homed. So measure each row once, and start it from what you saved after that:

```stet
import io
import json
import facade/louvers { Bank, Saved, Settings }
import facade/louvers/simulator { Motor, Physics, Rig }

fn main() {
  var rig = Rig.new([1750.0, 1850.0].map(travel => Motor.new(Physics { travel }, 900.0, 1)))

  // Measure the row, once you've seen that nothing is in its way.
  var bank = Bank.new(Settings {}, 2)
  for motor in 0..bank.size() { bank.measure(motor) }
  run(edit bank, edit rig)
  for motor in 0..bank.size() {
    // One that isn't idle has kept its old travel. Clear or mend it, and measure it again.
    Console.print("louver {motor} is {bank.status(motor).name}, with travel {bank.travel(motor)}")
  }

  // Save it now, and again whenever it has moved, since an old angle would be wrong.
  io.save("row.json", json.encode(List.filled_by(bank.size(), motor => bank.save(motor))))

  // Start it again.
  bank = Bank.restore(Settings {}, json.decode<List<Saved>>(io.read("row.json")))
  for motor in 0..bank.size() { bank.move_to(motor, 45.0) }
  run(edit bank, edit rig)
}

fn run(edit bank: Bank, edit rig: Rig) {
  while any motor in 0..bank.size() { not bank.is_at_rest(motor) } {
    rig.run_block(motor => bank.drive(motor))
    bank.update(rig.currents, rig.voltages)
  }
}
```

**Measuring** drives a louver open, closed, open and closed, which takes about 12 seconds, and counts the three sweeps between those stalls. Meanwhile it's `moving`, has no angle and refuses moves. `measure` and `home` let it carry on, and `stop` and `forget` give it up. A travel is *allowed* if it's within `travel_tolerance` of the nominal one (5% by default), edges included, and is more than twice `end_window`.

| It ends as | If |
|-|-|
| `idle`, at the closed stop | The counts are within 8 ripples of each other, and their mean is allowed. That's now its travel, which is within 6 ripples of the truth with the default settings. |
| `obstructed` | A sweep stalls short of the shortest allowed travel. |
| `overran` | It runs more than `end_window` beyond the longest. |
| `unmeasured` | The counts disagree, or their mean is too long. Or **a sweep added more uncertainty than a tenth of its count,** as it does if the rule for worn motors is on for a quarter of the way. |

The other faults apply as ever. Any end but the first leaves no position, and the travel as it was. A louver that remembers an obstruction refuses to be measured until it has reached that stop, or been told to `forget`. Measuring also bounds the travel's error, usually at about 7 ripples (0.35°), and the louver's uncertainty includes that from then on.

**Homing a louver that was never measured** keeps the nominal travel, and counts just one sweep. **If the rule for worn motors was on at any time in that sweep, the travel's error becomes the count's distance from the nominal travel, plus all the uncertainty that the sweep ended with.** That can be 40°. It's part of the louver's uncertainty from then on, at the stops too, until it's measured or you give it a travel. A sound louver only gets an error if it counts over 2 ripples short or over 4 long, and then it's that distance plus the few ripples that the count may have drifted. A travel that was measured or supplied keeps its own error.

**Saving** keeps a louver's travel and its error, its angle and uncertainty, and the obstructions and taps that it remembers. A restart changes none of them. It also keeps the winding's resistance, so that a try after a restart counts as well as one before it. `restore` refuses a travel that isn't allowed, and other values that make no sense. If a louver may have moved since it was saved, restore just its `travel` and `travel_error`, and home it.

**A travel that you know** goes in as `Saved { travel: 1850 }`, with or without an `angle`. **It has to be within 6 ripples of the truth,** or within the `travel_error` that you give with it. An angle's uncertainty has to include that error as well as its own.

## Choosing a supply
A motor draws nearly 3 A as it starts and 0.4 A once it's running, so 48 that start together draw 137 A. With `Settings { most_starts: 6 }`, no more than 6 of a Bank's motors are switched on less than 50 ms apart, whether for a command, a further try, a visit or a sweep. By default there's no limit, and one that's at least the number of louvers changes nothing. A limit under 1 is refused.

**To choose the limit,** allow for the whole row running, and see how many starts the rest of the supply covers, rounding down:

    most_starts = (supply's amps - louvers × running amps) / (starting amps - running amps)

For 48 louvers on 36 A, that's (36 - 19.2) / 2.6, so 6. The starting current is the supply's voltage over the resistance of a cold winding. If a motor takes as long as 30 ms to gain most of its speed, add a quarter to that, since one lot is still speeding up as the next starts. Each Bank keeps its own limit, so Banks that share a supply each need their own share of it.

**The limit doesn't cover what motors draw when they stall.** A stalled motor draws its full starting current for `stall_time`, at an obstruction and at every end stop, so whenever it homes, visits, sweeps or goes to an end. Any number can stall at once, even if they started apart. The supply has to ride through that, or limit its current.

**What it costs.** The louvers are split by number into lots of `most_starts`, which take turns 50 ms apart, rounded up to whole blocks. A louver waits for its lot's turn before every start, even if no other is moving, so that none depends on what another does. Meanwhile it's `moving` with its motor off, and takes commands as ever. That's no fault, and uses up no try. Switching off never waits. For 48 of the simulator's motors:

| `most_starts` | Peak from 10° to 45° | Longest hold | All there within |
|-|-|-|-|
| none | 138 A | none | 1.3 s |
| 12 | 49 A | 0.20 s | 1.5 s |
| 6 | 34 A | 0.41 s | 1.7 s |
| 2 | 24 A | 1.23 s | 2.5 s |
| 1 | 12 A | 2.46 s | 3.7 s |

## Keeping in line
A sound louver ends every move truly within 1.5° of its angle, and you needn't watch its uncertainty for that. A small step is over before a ripple can be heard, so the driver keeps a second, less cautious estimate of how far the count may have drifted. When that passes 1.3°, the move goes by way of the nearer end stop. The louver is `moving` until it's at its angle, and no move makes more than one visit.

- **How often.** An 80° day in steps of 0.25° to 1° takes about 4 visits, or 7 with minutes between the steps, counting the night. In tests it was hardly ever more than 10 for a sound motor with a friction of up to 0.65 A, steps of 0.25° or more and the nominal travel. A shorter travel or a larger error in it takes a few more, and about 1 day in 250 took 11 to 13 at a measured 1712. Long moves need about one visit in a dozen.
- **With a quick motor and a stiff louver.** Their starts are harder to measure, so the driver trusts its count less. For a motor that gains most of its speed in 6 to 10 ms, against 0.5 to 1 A of friction, such a day takes about 5 visits, and in tests it was never more than 18. A slow motor that's as stiff can take as many.
- **After a restart.** The first move visits a stop if the saved uncertainty is over 1.3°.
- **With something in the way.** A visit that meets it ends as `obstructed`, even if it lies beyond the angle that was asked for. Later visits go to the other stop, until a command next ends at a stop.

## Trying again
You can retry an obstructed move as often as you like. A try that gets no more than **8 ripples (0.4°)** further has met the same obstruction. It ends as `obstructed`, at the angle where the first one did, and only the uncertainty grows. If the louver has backed away in between, a stall that's more than 8 ripples sooner is a new obstruction, at the angle that was counted.

A louver that's sent past an obstruction tries that way before it visits any stop. And until it has reached that end, a stall short of it is only the stop if it's over 8 ripples past every obstruction that was met on the way, and nearer to the end than to any of them.

## Inching
You can cut a move short with `stop`, or with a new angle that's less far. The count creeps a little each time, and no stall or visit checks it. Such a try is a **tap** if it had gone no more than 4 ripples (0.2°), or if the louver was already due to visit a stop. Each tap adds a ripple to the uncertainty, besides what it counted.

**The limit is 8 taps since a move last finished.** After more, the louver can't tell a stop from an obstruction. It keeps its angle until it stalls or overruns within its uncertainty of an end, and then it ends as **`lost_track`**, with no position. That's no sign of a jam or a broken shaft, and `home` finds it again. A `home` that's given before then ends that way too, so give it twice, or `forget` first. A move that arrives before then, with no need of a stop, starts the taps again.

With 8 or fewer, stops and obstructions are found as ever, but for three things:
- The uncertainty that any try added before it was cut short doesn't help a stall to pass for the stop, beyond 4 ripples in all.
- Each tap adds 2 ripples to the 8 within which a retry has met the same obstruction.
- If a stall is neither the stop nor the same obstruction, but the count may have drifted as far as the end, it ends as `lost_track`. So does an overrun that's within that drift.

## Worn motors
A worn commutator can make five or seven ripples in a turn of six, and the readings can't settle whether such a count is right. So there's one cautious rule. **While over 6% of a motor's recent ripples are more than a fifth of a ripple early or late, its uncertainty grows by 40% of all that it travels.** That's 24° on a move of 60°, and an end stop takes it away. It applies to most motors at a wear of 1, though few of them are really out. Very noisy readings, or the lowest sample rate, can bring it on briefly in a sound one.

## Readings that are off zero
Each motor's current and voltage may each read high or low, by up to 3% of the stall current and of the supply. That's 90 and 720 counts by default. The driver measures this from the first blocks that a Bank is given, so **make the Bank while the louvers are at rest, with their bridges off.** You can give commands at once.

Within that 3%, each error may drift by up to 1% an hour, either way. The driver follows it whenever a louver is still, even for the moment between two moves.

A motor isn't started until it reads as still. Whatever the readings are, a command that has waited 4 seconds for that ends as `not_still`. One whose motor then draws no current ends in a fault within `silence_time`, usually `no_ripples`. Under a limit on starts, time that it spends still and held back doesn't count toward those 4 seconds. One that isn't still at its turn waits for its next, so a fault can come that much later: after minutes, if gusts only ever come at its turn.

## Limits
Within these limits, a louver is truly within its uncertainty of the angle that's reported. **The one exception is something that blocks it too near an end to be told from the stop,** which means within both its uncertainty and `end_window` when it's first met. That's taken for the stop, and the angle is then out by that much until the thing is cleared and the louver next goes to that stop. Until then, its other stop may read as `obstructed`.

- **Measuring.** Something that lies near a stop for a whole measurement can't be told from the stop. That's anywhere that leaves an allowed travel, so up to 9° from an end by default. The travel is then short by that much, until the thing is cleared and the louver is measured again. A travel comes out a ripple or two long, since the louver presses into each stop, so one at the very top of the tolerance may end as `unmeasured`. So may a sound louver whose sweep is less than ten times what its start and stall leave uncertain: about 200 ripples by default, or 750 with a `stall_time` of 400 ms.
- **Wear.** A motor with a wear of up to 1 keeps within its uncertainty, but may fault or end more than 1.5° out. It takes a few uneven ripples to show the wear, and until then about 1 such motor in 100,000 is a ripple or two outside its uncertainty. And if its count is far out, a thing that's further from the end than `end_window` can be counted as near it, and pass for the stop.
- **Step size.** There's no smallest step, but a louver that's within 2 ripples (0.1°) of its angle stays where it is. Steps under 0.25° keep in line too, but can take about 15 visits a day.
- **The motor.** It has to be within the tolerances that its settings give. To keep within 1.5°, its free speed mustn't change by more than about 4% from one visit to the next. If it coasts twice as far as `coast` says, one of its first steps may very rarely end as `off_target`.
- **Its speed of response.** No setting describes this. The promises are for a winding whose L/R is under about 0.5 ms, and a motor that gains most of its speed in 6 to 30 ms and coasts up to about 100 ripples. Near those edges, up to 1 day in 100 has a step that ends as `off_target`, still in line, though hardly ever for a quick motor with a stiff louver. With more inductance, more inertia or less friction, small steps often do, and from an L/R of 1 ms long moves can fail too. A quicker motor can be slightly outside its uncertainty as it meets a stop.
- **Stalls.** The count can creep while a motor is held. With a `stall_time` of several hundred milliseconds, that can very rarely make a stop read as an obstruction.
- **Retries.** Something that gives way by 0.4° or less at each try isn't followed, though the uncertainty covers it. That, or a count that has drifted halfway to an old obstruction, can make the real stop read as `obstructed`, until the louver has been to its other stop. `restore` keeps obstructions and taps, but an angle alone doesn't, so after `resume` each one is met for the first time.
- **Inching.** A few taps can creep a count by up to 1°, and their coasts widen the uncertainty, so something that's up to about 2° from an end may still pass for the stop. After a tap, wait a tenth of a second before you save and restart, since a louver can read as at rest for a moment as it springs back.
- **The readings.** Their error mustn't change faster than 1% an hour, or by more than 0.3% within one move. If it gets 1% ahead of the driver, a still louver's angle runs away and its commands end as `not_still`, until you make a new Bank and home it.
- **The wind.** A louver that it turns is counted, unless it creeps at under 1% of the free speed, or spins so fast that its voltage can't be read. A gust during a move can leave it out of line, or make a later step end as `off_target`. The gears are expected to hold it.
- **A broken wire.** It hides any coast or gust until it's mended. So one that breaks in a coast can leave a louver `idle` and out by that coast, which its uncertainty only covers once the next move has ended as `no_ripples`. If the coast was longer than `end_window`, `forget` the position and `home`.
- **Other settings.** To keep within 1.5°, that angle has to be at least 19 ripples more than `stop_play`, and `end_window` at least 19 more than twice `stop_play`. For a louver with its own travel, add to both as much as that travel is really out, which is up to about 4 ripples for a sound one that was measured. A window of less than 1.5° makes visits more frequent.

## What's proved
These hold of a whole Bank, for any samples and commands. driver/rules.stet states the rules for a block. They say nothing of a call that panics.

**Every position and distance here is the one that the driver counted, and "still" means that it reads as still.** That those match the real louver is only tested.

**The travel**
- A louver's travel only changes at the fourth stall of a measurement that ends `idle` at the closed stop. No command changes it, and only `measure` starts a measurement.
- Its error only changes then, or as a louver with the nominal travel and no error gets its position by homing. If the motor showed wear, the error is then at least the sweep's uncertainty, up to the whole travel. **Noticing the wear, and that the error covers the true travel, are only tested.**
- It's always between the shortest and the longest allowed, and more than twice `end_window`. That those two are right for `travel_tolerance` is only tested.
- The function that weighs a measurement's counts only gives a travel if all three are within 8 ripples of each other, and that travel is within 5 of each. **Making those counts, accepting good ones, acting on its answer and the rule for a worn motor's sweeps are only tested.**
- A louver has no position while it's being measured, or after that ends in any other way. `measure` and `home` then change nothing of its state.
- `measure` is accepted exactly when the louver remembers no obstruction. A refusal changes nothing.
- `save` gives the travel that's reported, and with any angle that it gives, the reported angle, the obstructions and the taps. `restore` starts with the travel and obstructions that it's given, and the taps if there's an angle. **That the angle and uncertainty come back exactly is only tested,** and so is which values are refused.

**The position**
- The position in `count` is the last reference plus the signed totals of observed and inferred ripples.
- In each block, a known position's totals, uncertainty and drift change by exactly what the counter found. The only exceptions are an end stop, which starts them again, an overrun or `lost_track`, which drop the position, meeting the same obstruction again, and the ripple of uncertainty and drift that a tap adds.
- The counter observes at most one ripple for each sample, and none while the motor is off. A louver that's off and still keeps its position. **How much it infers in a moving motor is only tested.**

**The uncertainty**
- The uncertainty in `count` and `angle` never shrinks, except at an end stop. Nor does the estimated drift.
- `move_to` and `home` change neither of those, nor a known position. Nor does `stop`, but for a tap's ripple.
- `restore` and `resume` never report less uncertainty than was saved, since they check that on every call. That it also covers the rounding of the angle is only tested.

**Stalls.** These start from a stall that has been noticed. Noticing it is only tested.
- A stall is an end stop only if the louver was heading for that end, and is within `end_window` of it. Short of the end, it has to be within its uncertainty too. Nothing else renews the reference, but for a measurement that succeeds.
- With a known position and no more than 8 taps, a stall at the end, or past it by no more than `end_window`, is always the stop.
- With a known position, a stall that isn't taken for the stop, and that taps haven't left unclear, is reported as an obstruction, cuts the power and keeps the reference. It leaves the position as it was counted, unless it's the same obstruction again. Then the position is the one that the last try left, and the uncertainty grows by the difference.
- A stall short of the end that gets no further than an earlier obstruction is never the stop, whatever the uncertainty, until that end has been reached or the position is lost.

**Taps. Which tries count as taps is only tested,** and so is that 8 can't creep too far.
- After more than 8, no stall renews the reference. One that's within the uncertainty of the end, or past it, ends as `lost_track` with no position, and any other as `obstructed`.
- A louver only ends as `lost_track` if a try has been cut short since it was last at a stop.
- A block only clears taps at a stall, as a move finishes, or with the position. An obstruction never clears more than 8.

**The motor**
- A motor is only powered while its status is `moving`, and only a command can give it that status.
- It's only started in a block in which it's still, and is never reversed without being switched off.
- It's switched off in the very block in which a stall or a silence is noticed.
- The same goes for an overrun, unless the motor seems to be held, and for the block in which it has to start coasting to its target. Those two are proved for distances of under 2^48 ripples. Predicting the coast is only tested.
- A move to an angle only finishes as `idle` within 2 ripples of its target. By then it has visited a stop, or its estimated drift is within a limit. That the estimate and the limit keep it within 1.5° is only tested, and so is that a move ever finishes.
- A move keeps the target that `move_to` gave it until another command. A move to an end only finishes as `idle` at that end stop, and a measurement at the closed one. **Where `home` sends a louver is only tested.**
- A louver only stays `moving` with its motor off for a fixed time, not counting the blocks in which it's still and is waiting for its turn. That this time is 4 seconds, and that repeating a command doesn't start it again, is only tested.
- `move_to` is accepted exactly when its angle is in range and the position is known. A refusal changes nothing.

**Starting together**
- A motor is only switched on by `update`, in its lot's turn. The turns come at the same blocks, whatever the commands and readings are.
- If `most_starts` is less than the number of louvers, no more than that many start in one turn, and there's a fixed gap between turns. **That the gap is 50 ms, rounded up to whole blocks, is only tested.**
- A louver never waits longer for its next turn than one gap for each lot. If it's waiting and still then, it's started or its command ends.
- Waiting uses up no try. While a waiting louver is still, it can only fault by having had all its tries. The blocks in which it's still and held back never count toward `not_still`.
- The rules above for switching off hold whoever's turn it is. **That no limit, or one of the whole bank, gives the answers that it always did is only tested,** and so is the current that a row draws.

**Other motors**
- A command, including `forget`, changes nothing of any other louver's. Nor does what the driver decides for one louver in a block.
- When the counter weighs one motor's ripple, it changes no other's count or model. The driver only skips its work on a group of motors if every one of them is off, still and quiet.
- **The whole rule, that one motor's signals never change what's reported for another, is only tested.** The proofs leave out the filter, the rest of the model, and that skipping a group gives the same answers as not skipping it.

`update` is also proved never to allocate.

## What's only tested
Finding ripples and counting the right number, noticing stalls and stillness, converting to degrees, finding and following the readings' zero, noticing wear, whether the uncertainty really covers the error, whether a louver is truly within 1.5°, and that no samples cause a panic. These are tested on the simulator, and **never on a real motor.** There, away from a stop, no block's count has been more than 4 ripples from how far the louver really went, except to put it back at an earlier obstruction.

tests/neighbors.tests runs a louver alone, and again among others that read garbage and get their own commands. It has to report the same after every block. Under a limit on starts, it's compared with the same louver among others that do nothing.

tests/plain/ holds a plain driver, which takes every step for one louver at a time. The real one is tested to give exactly its drives, statuses, counts and travels after every block, on simulated louvers and on garbage. slow/twins.stet does that for 6,000 banks of 1 to 67 louvers, for 3,000 more with a limit on starts, and through four nights of 1.3 million blocks, which outlast a louver's longest sleep.

slow/wander.stet sends 2,000 random motors at each level of wear on 24 moves each, with resistance, magnets, supply and friction all varied. In that run, no error ever exceeded its uncertainty:

| Wear | Mean error | Mean uncertainty | Motors with a fault |
|-|-|-|-|
| 0 | 0.06° | 1.0° | 0 |
| 0.5 | 0.05° | 15.4° | 2 |
| 1 | 0.06° | 38.0° | 50 |

slow/days.stet takes 2,100 such motors at each level through a day of small steps, from a saved angle. A day fails on any fault, any move that ends over 1.5° out, or any error beyond the uncertainty:

| Wear | Days that failed | Furthest out on the others |
|-|-|-|
| 0 | 0 | 0.97° |
| 0.5 | 1 | 1.01° |
| 1 | 58 | 1.24° |

None of those failed for its uncertainty. Nor did any of the 20,000 motors at each level that slow/errands.stet sends on steps and long moves, carrying on after faults. slow/heat.stet runs 130 sound motors for 3 to 100 hours each while their readings drift, and none broke a rule. Nor did any of the 2,000 that slow/start_limit.stet takes through a day under a limit on starts.

slow/inching.stet inches 20,000 sound motors from all over the limits above, half of them against something that's 2° to 20° from an end. None was outside its uncertainty, or mistook a stop or an obstruction. Of the half that had only a few taps at a time, one lost its position, at something 2.2° from an end.

slow/quick_motors.stet takes 20,000 quick motors with stiff louvers through a day, from all over the same limits. Every step ended `idle`, within its uncertainty and at most 1.43° out.

slow/homing.stet homes 10,000 unmeasured motors at each of four levels of wear, with travels up to 200 ripples off the nominal one, and none that homed was then outside its uncertainty.

slow/measuring.stet measures 20,000 such motors at each level, with true travels from 1716 to 1884, and takes a tenth of them through a day from what was saved:

| Wear | Measured | Travel furthest out, in ripples | Days that failed | Move furthest out |
|-|-|-|-|-|
| 0 | 20,000 | 4.0 | 0 | 0.91° |
| 0.5 | 14,359 | 4.2 | 0 | 0.82° |
| 1 | 3,951 | 4.1 | 0 | 0.78° |

At wear 1, each commutator segment has one chance in four of being dead, and the same of making a false ripple. The worst such motors usually fault by failing to home.

## Speed
Each sample takes about 16 operations, done for 16 motors at once. The model and the count run for 8 motors at once, and the rest only when a louver has something to decide. A Bank takes about 860 bytes a louver, and 130 more if their number isn't a multiple of 16.

bench/facade.stet replays 40 seconds in which louvers home, follow the sun and close. On one core of an AMD EPYC (Zen 5), a block takes:

| Louvers | With AVX-512 | With only AVX2 |
|-|-|-|
| 1 | 170 ns | 300 ns |
| 48 | 650 ns | 1,500 ns |

Those are with no limit on starts. For 48 louvers at 10 kHz, that's 0.02% or 0.05% of the core. bench/main.stet times motors that are all turning. If you replay a recording that's too large for the caches, keep its blocks one after another in memory, since the driver fetches ahead. Time what `stet build` makes, as a development build uses no vectors.
