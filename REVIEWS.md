# Reviews

## 2027-01-09, after the limit on starts
All of this is on the simulator, with the default `Settings` and `Physics` unless it says otherwise.

**Tried:** about 7,000 rows of four motors, mostly random ones, under limits of 1 to 5, checked against the truth after every block. They got new angles in mid-move, a creeping target, moves near the ends and frequent `stop`s, with wear, obstructions, heavy louvers, hum and other settings. Also rows of 48 under six limits, an empty bank, the largest limit, the README's two programs, and the gaps that are listed below.

The limit on starts always held, and the README's peaks and times for it are right. Without `stop`, no louver was outside its uncertainty, and no sound one ended over 1.5° out. Two heavy ones ended a move near the open end as `off_target`, within 0.4° of their angles.

### Bugs
Both come from inching a louver. Each case starts from `Bank.resume` at the true angle ± 0.2°, with motor seed 0 and 100 blocks of rest. A *tap of n* is `move_to(0, 90.0)`, n blocks, `stop(0)`, and 50 blocks more.

**1. Tapping against an obstruction turns it into the end stop, with no fault.**
- **Input:** start at 80°, with `obstruct(1700.0)`, which is 85°. Give 300 taps of 4, which take 52 seconds. Then `move_to(0, 90.0)`, and let it finish.
- **Right answer:** `obstructed`, with the reference kept and the truth within the uncertainty, by rules 3, 4 and 10 of NOTES.md. The thing is 5° from the end and `end_window` is 3°, so rule 4's exception doesn't apply.
- **What it did:** the taps took the angle to 87.75° while the louver stood at 85°. The move then ended `idle` at **90.00° ± 0.20°, truly 85.00°**, with a new reference of 1800. With the thing cleared, a move to 45° ended `idle` at 45.10° ± 0.50°, truly 40.10°. All of seeds 0 to 39 take the thing for the stop. From 84°, with the thing at 86°, 150 taps are enough.
- It can also happen to an obstruction that's remembered. Take `random_physics(0.0, …)` from `random.new(6)`, motor seed 6, a start at 80° and a thing at 88°. A first move ends `obstructed`. After 400 taps of 4, the next ends `idle` at 90.00° ± 0.20°.

**2. After some taps, a sound louver with nothing in its way ends as `obstructed` or `overran`.**
- **Input A:** `Physics { volts_per_speed: 24.0 / 600.0 }`, which is 9% slow and so within tolerance. Start at 10°, and give 40 taps of 6, which leave it in mid-travel. Then `move_to(0, 90.0)`.
- **Input B:** the default motor. Start at 80°, and give 100 taps of 5, most of them against the open stop. Then `move_to(0, 90.0)`, and then `move_to(0, 45.0)`.
- **Right answer:** each move ends `idle`, truly within 1.5°, by rule 7. README.md's limits say nothing of `stop`, and say that you needn't watch the uncertainty.
- **What it did:** A ended as `overran` at the open stop, and lost its position. B ended as `obstructed` at the open stop, reading 86.70°, and then as `overran` at the closed one, and lost its position.

### For the owner to decide
README.md or NOTES.md names each of these gaps. I saw each one, and each could hurt a user.
1. **Stalls can take the whole current that the limit was meant to save.** At a limit of 6, which README.md picks for a 36 A supply, 48 louvers drew 38 A on 1° steps, 46 A to close from 80° and 47 A to measure. If each lot starts 1.5° nearer the closed stop than the last, from 45°, closing draws **145 A**. Away from the stops they kept under 35 A.
2. **A saved uncertainty over `end_window` is accepted, but the visit can't mend it.** Resumed at 45° ± 5° and truly at 41°, a move to 30° ends `obstructed` at the closed stop, and a second one `overran`. Truly at 49°, the first ends `overran`. Rule 7 doesn't allow for this.
3. **A thing that's near a stop during a measurement spoils every angle.** With one at 86°, `measure` ends `idle` with a travel of 1722 for 1800. Once it's cleared, 80° reads 80.02° ± 0.73° and is truly 76.51°, and a move to 90° ends `overran`.
4. **A thing within the uncertainty of an end is taken for the stop.** After 15 steps of 1°, one at 89° gave `idle` at 89.95° ± 0.20°, and the next move was 0.9° out.
5. **`resume` lets retries turn an obstruction into the stop.** With one at 88° and a `resume` after each try, the sixth ended `idle` at 90.00° ± 0.25°.
6. **After a long hold, the slightest gust ends a command.** The last of 100 louvers at a limit of 1 had waited 4.2 s. A gust of 10 ms moved it 0.01°, and it ended as `not_still`. A broken wire there took 5.6 s to find. See open question 2 in NOTES.md.
7. **Two hardware faults give a wrong angle with the status `idle`.** A wire that broke as the power was cut left 18.70° ± 0.40°, truly 19.92°. A sudden 0.3 V error in the voltage reading took a still louver at 45° to 49.10° ± 1.70° in 10 seconds.

## 2027-01-09, a second look at other motors and settings
The code is the same, so the two bugs above stand. This is on the simulator too, with the default `Settings` and `Physics` unless it says otherwise. Nothing here uses `stop`.

**Tried:** about 10,000 days of steps on motors from all over README.md's limits, some with readings off zero or a restart after every move. Sample rates of 5 to 100 kHz, coarse converters, other speeds, supplies, travels and time limits, and a board that's a block late. About 3,000 measurements, and homing without one. About 2,500 obstructions near a stop, with 150 moves each, among restarts, changes of resistance, backing away and gusts. Also wind, and a supply that limits its current.

No restart made a louver wrong, no measured travel was over 6 ripples out, and no retry turned an obstruction into the stop.

### Bugs
Each command is left to finish, until `is_at_rest`. Except in bug 1, each case starts from `Bank.resume` at the true angle ± 0.2°, and 100 blocks of rest.

**1. A worn louver homes though its travel isn't the nominal one, and then reports a wrong angle as certain.**
- **Input:** `Motor.new(Physics { travel: 1750.0, wear: 0.5 }, 700.0, 3)` and `Bank.new`. Then `home(0)`, `move_to(0, 85.0)` and `move_to(0, 90.0)`. That travel is within `travel_tolerance`.
- **Right answer:** homing gives no position, since README.md says that a louver that's more than about 10 ripples from nominal "can't be homed". A sound one with this travel never is. Or else the uncertainty covers the error, by rule 4, which holds "sound or worn" and "whatever a louver's travel is".
- **What it did:** homing ended `idle`. The first move ended `idle` at **85.00° ± 0.40°, truly 87.36°**. The second ended `obstructed` at the open stop, reading 87.50° ± 0.70°. Of seeds 0 to 99, 47 homed, and 21 were outside their uncertainty at 85°.
- Trying to measure it first doesn't help. Of those 100, 37 couldn't be measured. All 37 then homed, and 14 were outside their uncertainty at 85°.

**2. A quick, sound motor with a stiff louver goes out of line on an ordinary day, and outside its uncertainty.**
- **Input:** motor seed 0, from 5° toward 85° in even steps. Each time below is what the motor takes to reach 63% of its speed, and is within README.md's 6 to 30 ms. The resistance, friction and supply are within what tests/tolerances.tests allows.
  - A: `Physics { ohms: 9.0, acceleration_per_amp: 40_000.0, friction_amps: 0.65, weight_amps: 0.3 }`, which takes 6.2 ms. Steps of 0.5°.
  - B: `Physics { ohms: 10.0, acceleration_per_amp: 40_000.0, friction_amps: 0.8 }`, which takes 6.8 ms. Steps of 1°.
  - C: `Physics { ohms: 10.0, acceleration_per_amp: 30_000.0, friction_amps: 0.65, supply_volts: 21.0 }`, which takes 9.2 ms. Steps of 1°.
- **Right answer:** every step ends `idle`, truly within 1.5° and within the uncertainty, by rules 4 and 7.
- **What it did:** A's step to 28.5° ended `idle` at **28.55° ± 2.00°, truly 31.78°**. The next ended as `overran`, and lost the position. B's step to 45° ended `idle` at 45.05° ± 1.65°, truly 46.85°, and the next ended `obstructed` at the open stop. C's step to 59° ended `idle`, truly at 60.70°.
- Each goes wrong in the same way on all of seeds 0 to 39, and all 40 still go out of line if they're measured first.

**3. At a high sample rate, the default motor's small steps end as `off_target`.**
- **Input:** `Settings { sample_rate: 40_000.0 }`, with each of the simulator's samples given four times, so 8 calls of `Motor.step` make a block. Motor seed 0, from 5° to 85° in steps of 0.25°.
- **Right answer:** every step ends `idle`, as at 10 and 20 kHz. The setting is accepted, and nothing names a highest rate.
- **What it did:** the step to 6° ended `off_target`, truly at 5.84°. Over seeds 0 to 19, so did 1,399 of 6,400 steps, and half of them at 80 kHz. In steps of 1°, 19 of the 20 days had such a fault. The angles stayed right. A copy of the simulator that really samples at 32 or 48 kHz shows it too.

**4. A `silence_time` that's just over `stall_time` is accepted, but makes an end stop read as `no_ripples`.**
- **Input:** `Settings { silence_time: 51ms }`, motor seed 0, a start at 45° and `move_to(0, 0.0)`.
- **Right answer:** `idle` at the closed stop, since driver/settings.stet only asks for it to be longer than `stall_time`. Or else the setting is refused.
- **What it did:** it ended as `no_ripples` at the stop, on 17 of seeds 0 to 19. With `ohms: 6.0` in `Physics`, `forget` and `home` then failed that way on all 20. A few random motors did it at up to 70 ms, and with a `stall_time` of 490 ms and the default `silence_time`.

### For the owner to decide
README.md or NOTES.md names each of these gaps, or comes near to it. I saw each one, and each could hurt a user.
1. **README.md says that the supply may "limit its current" in a stall, but below half its voltage no stall is noticed.** Before each block, I lowered `supply_volts` to what kept 48 louvers at 36 A. Closing the staggered row of the first review, at a limit of 6, took it to 6.3 V, and 36 louvers ended as `no_ripples`. With no limit on starts, even a 60 A supply couldn't close, home or measure any of a row that started level. A level row at a limit of 6 was fine on 36 A.
2. **Light gusts are partly missed, though they peak above the 1% of the free speed that README.md names.** A gust here is `weight_amps: 0.38` for 8 blocks, which peaks at 2.1%, and 50 blocks of calm. From 80°, 1,000 of them left `idle` at 73.40° ± 2.25°, truly 70.30°. A move to 60° then made no visit, and ended `idle`, truly at 56.82°.
3. **Strong wind just after a restart can cost the position.** Take `volts_per_speed: 24.0 / 600.0`, resumed at 80°, and 20 gusts of `weight_amps: 0.8` for 20 blocks. They left 35.25° ± 5.85°, truly 39.33°, and a move to 60° then ended as `overran`. After two long moves, the same gusts did no harm.
