# Notes

## Rules that must always hold
1. A louver's position is its last reference plus the signed total of the ripples observed and inferred since.
2. Its uncertainty never shrinks unless it reaches an end stop.
3. A stall far from an expected end is an obstruction, and never resets the position. After taps, far means further than they may have put the count out. No number of tries, however they're cut short, or of restarts from all that was saved, turns an obstruction into an end stop.
4. A louver really is within its uncertainty of the angle that's reported, whatever its wear and travel, within the limits in README.md. So even a sound one comes out of homing less certain if it's 4 to 14 ripples off the nominal travel. The one exception is something that blocks it too near an end to be told from the stop.
5. A sound louver with nothing in its way ends every move truly within 1.5° of its angle, and never reports `obstructed` or `overran`, whatever its travel, within the same limits. However its moves are cut short, the worst that it does is to give up its position, as `lost_track`.
6. Retries that are left to finish never cost the position, unless too many taps came first. Nor do a few taps between finished moves, unless a stall could then be either the stop or an obstruction, since rules 3 and 5 forbid a guess. That takes a new obstruction within the drift of the end. One that's 2° or 3° from it can be, with a hot motor or a restart after each tap.
7. A louver that stands still keeps its angle, within the limits in README.md.
8. While the driver runs, a louver's travel changes only when a measurement of it succeeds. Saving it and starting it again never changes its travel, angle, uncertainty, obstructions or taps.
9. A stalled motor is switched off, and one that's obstructed stays off until it's told to move.
10. No command stays `moving` for ever without powering its motor. One that can't get its motor started ends in a fault within 5 seconds, with the motor off, if `silence_time` is under a second. Time that it spends still and held back for its turn never counts toward a fault, and uses up no try.
11. Under a limit that's smaller than the bank, and however the louvers are commanded, no more motors of a bank start together than `most_starts`. Starts are together if they're all less than 50 ms apart. Only such a limit holds a louver back, and for at most 50 ms, rounded up to whole blocks, for each lot in its bank. Switching off is never held back.
12. One motor's signals never change what's reported for another.

## Other rules
These are the ones that README.md doesn't give. Its terms are used here, and its default settings.

**Moves and visits**
- A motor is never started or reversed until it has been still for three blocks.
- Coasting means that the bridge is open. No current flows, so those ripples are all inferred, from the voltage that the motor makes.
- A move makes at most one visit, which starts its tries again. A new angle doesn't interrupt a visit that's under way. `stop` does, and the next move then makes it.
- After a restart, all of the saved uncertainty counts as drift. A worn motor's extra uncertainty doesn't otherwise bring a visit any sooner, but its travel's error does.
- An obstructed louver doesn't back away by itself. Its visits go to the other stop until a command next ends at a stop, but one that's sent past an obstruction tries that way before it visits any.

**Stalls and faults**
- A stall is `stall_time` at less than a quarter of the free speed, with no ripple heard, on at least half the supply. So a load that slows a motor that much counts as one. A supply above the nominal one raises that speed in proportion.
- A driven motor that draws no current is taken to stand still, though its uncertainty grows as if it ran. If it was running, that starts once it has been unheard for `stall_time`. It ends in a fault within `silence_time`, usually `no_ripples`.
- A louver has overrun once it's driven more than `end_window` past an end.
- If a position is so wrong that one stop looks like an obstruction, the other stop mends it, or is overrun if it's out by more than `end_window`.

**Retries**
- A louver remembers what obstructed it on the way to each end, until it reaches that stop or loses its position. Meanwhile, a stall short of that end is only the stop if it's over 8 ripples past every one of them, and nearer to the end than to any.
- When a try ends at the same obstruction, the ripples that it seemed to gain or lose are taken back as inferred ones. That isn't a reset under rule 3, since the reference and the observed ripples stay.
- If the louver has backed away since its last try, a stall that's more than 8 ripples sooner is a new obstruction, at the angle that was counted.

**Taps**
- A louver has clearly moved once a try has taken it more than 4 ripples. Each tap adds a ripple to its uncertainty, besides what it counted, and 2 ripples to the 8 within which a retry has met the same obstruction.
- The uncertainty that tries added before they were cut short doesn't help a stall to pass for the stop, beyond 4 ripples in all.
- With 8 taps or fewer, a stall that's neither the stop nor the same obstruction ends as `lost_track` if a try has been cut short since the last stop, and the drift reaches the end.
- An overrun ends as `lost_track` if it's within that drift of the end, or comes after more than 8 taps. So after many, a broken shaft is only reported by the homing that follows.
- A move that ends `idle` or `off_target` clears any number of taps, since its drift has been checked. One that ends `obstructed` only clears up to 8, and other faults clear none.

**Wear and homing**
- A motor shows wear while over 6% of its recent ripples are more than a fifth of a ripple early or late.
- At power-on, one stall could be anything. So homing only gives a first position if its two stalls are a full travel apart, to within both the uncertainty and `end_window`.
- That sweep gives an error to a nominal travel that has none. If the motor showed wear in it, the error is the count's distance from the travel, plus all the uncertainty that it ended with. A sound one only gets an error if it counts over 2 ripples short or over 4 long, and then it's that distance plus the drift.
- That error is never more than the travel. Homing again doesn't change it, or the error of a travel that was measured or supplied.

**Measuring**
- `measure` takes the place of a move or a homing that's under way, and cuts the power at once. It drives open, closed, open and closed. Meanwhile the louver refuses moves, `measure` and `home` let it carry on, and `stop` and `forget` give it up.
- A louver whose homing was just obstructed may be measured, since with no position it remembers no obstruction.
- A travel is allowed if it's within `travel_tolerance`, edges included, and is more than twice `end_window`.
- A measured travel is the mean of the three sweeps, to the nearest ripple, leaving out what each crept while the motor was held. Its error is the most that any sweep may have drifted, plus the furthest that any is from the mean, plus twice `stop_play`.
- A measurement ends as `obstructed` if a sweep stalls short of the shortest allowed travel, and as `overran` if one runs more than `end_window` beyond the longest.
- Otherwise it makes all three sweeps. It then ends as `unmeasured` if they differ by over 8 ripples, if their mean is too long, or if one added more uncertainty than a tenth of its count.

**Saving**
- A saved louver also keeps which end its visits avoid. And it keeps its winding's resistance, as a first guess, which is refused outside 0.5 to 1.5 times `ohms`.
- A saved travel is refused if it isn't allowed, or if its error is negative or more than the travel.
- A saved angle is rounded to the nearest ripple. Its uncertainty grows by as much as that moved it, is rounded up to whole ripples, and is never less than an end stop leaves. A negative one is refused.
- So is an angle that's more than `end_window` past an end, unless its uncertainty reaches back to the stop. A louver whose count is that far out is saved with no position.
- A saved obstruction is refused without an angle, at or past the end that it blocks, further past the other end than an angle may be, or if its least gap is more than its gap.
- Saved taps are refused if they've added more uncertainty than the angle has, and are dropped if there's no angle.

**The limit on starts**
- Every start counts toward the limit, whether it's for a command, a further try, a visit or a sweep. But with a limit of the whole bank, a motor that starts twice in 50 ms counts once.
- A new bank's first turn comes after 50 ms, so that it isn't together with the last starts of a bank that it replaces.
- A louver that's held back takes commands as ever, and decides where to go when its turn comes, so a visit isn't under way until then. One that needs no start finishes without waiting.
- One that isn't still at its turn waits for its next. So `not_still` can take minutes, if gusts only ever come at its turn.

**Settings and calls**
- A reading's zero moves by at most 2% an hour, and only while its motor is off and reads as still.
- A sample rate is refused if a block would last over 10^9 seconds, and so is a `most_starts` under 1.
- A motor's number out of range, or a block of the wrong size, is the caller's bug, and panics.
