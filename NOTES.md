# Notes

## Rules that must always hold
1. A louver's position is its last reference plus the signed total of the ripples observed and inferred since.
2. Its uncertainty never shrinks unless it reaches an end stop.
3. A stall far from an expected end is an obstruction, and never resets the position. After taps, far means further than they may have put the count out. No number of tries, however they're cut short, or of restarts from all that was saved, turns an obstruction into an end stop.
4. A louver really is within its uncertainty of the angle that's reported, whatever its wear and travel, within the limits in README.md. So even a sound one comes out of homing less certain if it's 4 to 14 ripples off the nominal travel. The one exception is something that blocks it too near an end to be told from the stop.
5. A sound louver with nothing in its way ends every move truly within 1.5° of its angle, and never reports `obstructed` or `overran`, whatever its travel, within the same limits. However its moves are cut short, the worst that it does is to give up its position, as `lost_track`.
6. Retries that are left to finish never cost the position, unless too many taps came first. Nor do a few taps between finished moves, unless a stall could then be either the stop or an obstruction, since rules 3 and 5 forbid a guess. That takes a new obstruction within the drift of the end. One that's 2° or 3° from it can be, with a hot motor or a restart after each tap.
7. A louver that stands still keeps its angle, within the limits in README.md.
8. While the driver runs, a louver's travel changes only when a measurement of it succeeds. Saving it and starting it again never changes its travel, angle, uncertainty, obstructions or taps.
9. A stalled motor is switched off, and one that's obstructed stays off until it's told to move.
10. No command stays `moving` for ever without powering its motor. One that can't get its motor started ends in a fault within 5 seconds, with the motor off, if `silence_time` is under a second. Time that it spends still and held back for its turn never counts toward a fault, and uses up no try.
11. Under a limit that's smaller than the bank, and however the louvers are commanded, no more motors of a bank start together than `most_starts`. Starts are together if they're all less than 50 ms apart. Only such a limit holds a louver back, and for at most 50 ms, rounded up to whole blocks, for each lot in its bank. Switching off is never held back.
12. One motor's signals never change what's reported for another.

## Other rules
- A stall is an end stop only if the louver was heading for that end, and its position is within `end_window` of it. Short of the end, or in a sweep, it also has to be within its uncertainty.
- A stall that's counted at or past the end is the stop even if an obstruction was met just before it.
- A louver has no position until it has stalled open and then closed, a full travel apart, unless it's measured, or the caller passes in one that it saved. At power-on, one stall could be anything.
- A worn motor's extra uncertainty doesn't make it visit a stop any sooner, but the error that homing gives its travel does.
- The error that homing gives a travel is never more than that travel. Homing again doesn't change it, and only a measurement replaces it.
- Coasting means that the bridge is open. No current flows, so those ripples are all inferred, from the voltage that the motor makes.
- A move ends within 2 ripples of its target. After 8 tries it gives up, as `off_target`. A visit to a stop starts the tries again.
- A new angle doesn't interrupt a visit that's under way. `stop` does, and the next move then makes it.
- A reading's zero moves by at most 2% an hour, and only while its motor is off and reads as still.
- A motor is never started or reversed until it has been still for three blocks.
- With a limit of the whole bank, a motor that starts twice in 50 ms counts once. Under any smaller limit, every start counts.
- Under a limit on starts, a new Bank's first turn comes after 50 ms, so that it isn't together with the last starts of a Bank that it replaces.
- A louver that's held back decides where to go when its turn comes, so a visit isn't under way until then. One that needs no start finishes without waiting for its turn.
- A stall is `stall_time` at less than a quarter of the free speed, with no ripple heard, on at least half the supply. So a load that slows a motor that much counts as one. A supply above the nominal one raises that speed in proportion.
- A driven motor that draws no current is taken to stand still, though its uncertainty grows as if it ran. If it was running, that starts once it has been unheard for `stall_time`.
- An obstructed louver doesn't back away by itself.
- When a try ends at the same obstruction, the ripples that it seemed to gain or lose are taken back as inferred ones, and added to the uncertainty. That isn't a reset under rule 3, since the reference and the observed ripples stay.
- A louver remembers what obstructed it on the way to each end, until it reaches that stop or loses its position.
- A louver that's driven more than `end_window` past an end has overrun, and loses its position.
- An overrun reads as `lost_track` if taps could account for it, so after many a broken shaft is only reported by the homing that follows.
- A move that ends `idle` or `off_target` clears any number of taps, since its drift has been checked. One that ends `obstructed` only clears up to 8, and other faults clear none.
- If a position is so wrong that one stop looks like an obstruction, the other stop mends it, or is overrun if it's out by more than `end_window`. `forget` and then `home` always mend it.
- A saved angle is rounded to the nearest ripple. Its uncertainty grows by as much as that moved it, is rounded up, and is never less than an end stop leaves. A negative one is refused. So is an angle that's more than `end_window` past an end, unless its uncertainty reaches back to the stop.
- A measured travel is the mean of the three sweeps, to the nearest ripple. What the count crept while the motor was held is left out of each.
- Its error is taken to be the most that any sweep may have drifted, plus the furthest that any is from the mean, plus twice `stop_play`.
- A sweep can't be trusted if it adds more uncertainty than a tenth of its count.
- A measurement whose sweeps disagree, or can't be trusted, still makes all three before it ends as `unmeasured`.
- A louver whose homing was just obstructed may be measured, since with no position it remembers no obstruction.
- `measure` takes the place of a move or a homing that's under way, and cuts the power at once.
- A louver is only saved while it has no command and reads as still.
- A saved louver also keeps which end its visits avoid, so that it can back away from an obstruction after a restart. And it keeps its winding's resistance, as a first guess, which is refused outside 0.5 to 1.5 times `ohms`.
- A saved obstruction is refused without an angle, at or past the end that it blocks, further past the other end than an angle may be, or if its least gap is more than its gap. A travel's error is refused if it's negative or more than the travel.
- Saved taps are refused if they've added more uncertainty than the angle has, and are dropped if there's no angle.
- A louver whose count is so far past an end that a restart would refuse it is saved with no position.
- A sample rate is refused if a block would last over 10^9 seconds.
- A motor's number out of range, or a block of the wrong size, is the caller's bug, and panics.
