# Reviews

## 2027-01-09, after the limit on starts
All of this is on the simulator, with the default `Settings` and `Physics` unless it says otherwise.

**Tried:** about 7,000 rows of four motors, mostly random ones, under limits of 1 to 5, checked against the truth after every block. They got new angles in mid-move, a creeping target, moves near the ends and frequent `stop`s, with wear, obstructions, heavy louvers, hum and other settings. Also rows of 48 under six limits, an empty bank, the largest limit, the README's two programs, and the gaps that are listed below.

The limit on starts always held, and the README's peaks and times for it are right. Without `stop`, no louver was outside its uncertainty, and no sound one ended over 1.5° out. Two heavy ones ended a move near the open end as `off_target`, within 0.4° of their angles.

### Bugs
Both come from inching a louver. Each case starts from `Bank.resume` at the true angle ± 0.2°, with motor seed 0 and 100 blocks of rest. A *tap of n* is `move_to(0, 90.0)`, n blocks, `stop(0)`, and 50 blocks more.

**1. Tapping against an obstruction turns it into the end stop, with no fault.**
- **Input:** start at 80°, with `obstruct(1700.0)`, which is 85°. Give 300 taps of 4, which take 52 seconds. Then `move_to(0, 90.0)`, and let it finish.
- **Right answer:** `obstructed`, with the reference kept and the truth within the uncertainty, by rules 3, 4 and 10 of NOTES.md. The thing is 5° from the end and `end_window` is 3°, so rule 4's exception doesn't apply.
- **What it did:** the taps took the angle to 87.75° while the louver stood at 85°. The move then ended `idle` at **90.00° ± 0.20°, truly 85.00°**, with a new reference of 1800. With the thing cleared, a move to 45° ended `idle` at 45.10° ± 0.50°, truly 40.10°. All of seeds 0 to 39 take the thing for the stop. From 84°, with the thing at 86°, 150 taps are enough.
- It can also happen to an obstruction that's remembered. Take `random_physics(0.0, …)` from `random.new(6)`, motor seed 6, a start at 80° and a thing at 88°. A first move ends `obstructed`. After 400 taps of 4, the next ends `idle` at 90.00° ± 0.20°.

**2. After some taps, a sound louver with nothing in its way ends as `obstructed` or `overran`.**
- **Input A:** `Physics { volts_per_speed: 24.0 / 600.0 }`, which is 9% slow and so within tolerance. Start at 10°, and give 40 taps of 6, which leave it in mid-travel. Then `move_to(0, 90.0)`.
- **Input B:** the default motor. Start at 80°, and give 100 taps of 5, most of them against the open stop. Then `move_to(0, 90.0)`, and then `move_to(0, 45.0)`.
- **Right answer:** each move ends `idle`, truly within 1.5°, by rule 7. README.md's limits say nothing of `stop`, and say that you needn't watch the uncertainty.
- **What it did:** A ended as `overran` at the open stop, and lost its position. B ended as `obstructed` at the open stop, reading 86.70°, and then as `overran` at the closed one, and lost its position.

### For the owner to decide
README.md or NOTES.md names each of these gaps. I saw each one, and each could hurt a user.
1. **Stalls can take the whole current that the limit was meant to save.** At a limit of 6, which README.md picks for a 36 A supply, 48 louvers drew 38 A on 1° steps, 46 A to close from 80° and 47 A to measure. If each lot starts 1.5° nearer the closed stop than the last, from 45°, closing draws **145 A**. Away from the stops they kept under 35 A.
2. **A saved uncertainty over `end_window` is accepted, but the visit can't mend it.** Resumed at 45° ± 5° and truly at 41°, a move to 30° ends `obstructed` at the closed stop, and a second one `overran`. Truly at 49°, the first ends `overran`. Rule 7 doesn't allow for this.
3. **A thing that's near a stop during a measurement spoils every angle.** With one at 86°, `measure` ends `idle` with a travel of 1722 for 1800. Once it's cleared, 80° reads 80.02° ± 0.73° and is truly 76.51°, and a move to 90° ends `overran`.
4. **A thing within the uncertainty of an end is taken for the stop.** After 15 steps of 1°, one at 89° gave `idle` at 89.95° ± 0.20°, and the next move was 0.9° out.
5. **`resume` lets retries turn an obstruction into the stop.** With one at 88° and a `resume` after each try, the sixth ended `idle` at 90.00° ± 0.25°.
6. **After a long hold, the slightest gust ends a command.** The last of 100 louvers at a limit of 1 had waited 4.2 s. A gust of 10 ms moved it 0.01°, and it ended as `not_still`. A broken wire there took 5.6 s to find. See open question 2 in NOTES.md.
7. **Two hardware faults give a wrong angle with the status `idle`.** A wire that broke as the power was cut left 18.70° ± 0.40°, truly 19.92°. A sudden 0.3 V error in the voltage reading took a still louver at 45° to 49.10° ± 1.70° in 10 seconds.
